// Reads the trees on all cores, a piece of the file at a time.
//
// A row is one line, so the file is divided at line feeds. After any trouble, the plain reader
// starts again from the top, so it alone says what's wrong with a file.
import cores
import io
import parallel
import ./scanner { Layout, Scanner, batch_bytes, buffer_bytes, margin, max_text_end }
import ./stand { Draft, Section, Stand }

const section_bytes = 1 << 20

// Returns none if the file isn't a regular one, or may have anything wrong with it.
pub fn from_file(path: Path) -> Stand? {
  {
    // Opening a named pipe only to look at it could end its writer.
    if (try io.stat(path)).kind is not :file { return none }
    file = io.open(path)
    Stand.of_sections(file.fail_if_changed(() => {
      size = file.size()
      header = Header.read((at, edit into) => file.read_at(at, edit into))
      cores.map(header.spans(size, section_bytes), span => {
        read_section(header, span, (at, edit into) => file.read_at(at, edit into))
      })
    }))
  } catch _ {
    none
  }
}

pub fn parse(text: Str, bytes_each: Size = section_bytes) -> Stand {
  require bytes_each > 0

  from_text(text, bytes_each) else stand.parse(text)
}

fn from_text(text: Str, bytes_each: Size) -> Stand? {
  require bytes_each > 0

  {
    header = Header.read((at, edit into) => copy_out(text, at, edit into))
    Stand.of_sections(parallel.map(header.spans(text.size, bytes_each), span => {
      read_section(header, span, (at, edit into) => copy_out(text, at, edit into))
    }))
  } catch _ {
    none
  }
}

fn copy_out(text: [u8], at: Size, edit into: [u8]) -> Int {
  part = text[at..].first_items(into.size)
  into[..part.size].copy_from(part)
  part.size
}

// The failure that sends the file to the plain reader.
type GivenUp {}

data Header { line: Text, layout: Layout }

// `fetch` fills a slice from a place in the file, as far as the file goes, and returns how far.
fn Header.read<E>(fetch: fn(Size, edit [u8]) -> Int fails E) -> Header {
  var buffer = List.filled(batch_bytes, u8(0))
  size = fetch(0, edit buffer)
  end = buffer[..size].find('\n') else fail GivenUp {}
  line = buffer[..end + 1].utf8() else fail GivenUp {}
  Header { line, layout: Layout.of(line) else fail GivenUp {} }
}

// A section has the lines that begin in `from..to`.
data Span { from: Size, to: Size }

fn Header.spans(self, file_size: Size, bytes_each: Size) -> List<Span> {
  require bytes_each > 0

  var spans = List<Span>()
  for from in @line.size..file_size by bytes_each {
    spans.push(Span { from, to: min(from + bytes_each, file_size) })
  }

  spans
}

fn read_section<E>(
  header: Header,
  span: Span,
  fetch: fn(Size, edit [u8]) -> Int fails E,
) -> Section {
  var buffer = List.filled(buffer_bytes, u8('\n')), scanner = Scanner.new(header.layout)
  var draft = Draft {}
  draft.trees.reserve((span.to - span.from) / 16)

  // Each read begins a byte early, with the line feed before its first line. The first read has to
  // look for that.
  var at: Size = span.from
  while at < span.to {
    // This leaves room to end the file's last line.
    room = max_text_end - margin
    size = fetch(at - 1, edit buffer[margin - 1..][..room])
    var end = margin - 1 + size
    if size < room {
      if buffer[end - 1] == '\r' { fail GivenUp {} }
      buffer[end] = '\n'
      end += 1
    }

    first = margin + (buffer[margin - 1..end].find('\n') else fail GivenUp {})
    limit = margin + span.to - at
    if first >= limit { break }
    last = if limit <= end and buffer[limit - 1..end].find('\n') is some(more) {
      limit + more
    } else {
      first + 1 + (buffer[first..end].find_last('\n') else fail GivenUp {})
    }

    read_lines(header, buffer, first, last, edit scanner, edit draft)
    at += last - margin
  }

  draft.finish()
}

fn read_lines(
  header: Header,
  buffer: [u8],
  first: Size,
  last: Size,
  edit scanner: Scanner,
  edit draft: Draft,
) {
  var from = first
  while from < last {
    to = from
      + 1
      + (buffer[from..min(from + batch_bytes, last)].find_last('\n') else last - from - 1)
    if not scanner.scan(buffer, from, to, edit draft) {
      stand.read_rows(header.line + (buffer[from..to].utf8() else fail GivenUp {}), edit draft)
    }

    from = to
  }
}
