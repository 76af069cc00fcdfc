import sim
import ./prices { PriceList }
import ./taper { Taper }

const price_list = PriceList.parse("length_cm,diameter_cm,price\n200,1,1\n300,1,1\n400,1,1")
const cone = Conditions { taper: Taper.parse("x", 0), price_list, stump_cm: 20, kerf_cm: 1 }

fn routes_of(text: Str, tallest_cm: Int) -> Routes {
  Routes.new(patterns.parse(text, price_list), cone, tallest_cm)
}

fn Routes.length_cm(self, step: Size) -> Int { @lengths_cm[@steps[step].length] }

// The lengths along every path from this fork that can go no further.
fn Routes.paths(self, fork: Size) -> List<List<Int>> {
  if @choices[fork].is_empty() { return [[]] }
  @choices[fork].flat_map(step => {
    @paths(@steps[step].to).map(rest => [@length_cm(step)] + rest)
  })
}

test "patterns that meet again share the logs above" {
  routes = routes_of("200 300 400 ...\n300 200 400 ...", 1400)
  expect routes.steps.map(step => step.end_cm) == [221, 321, 522, 522, 923, 1324]
  expect routes.by_pattern[0][2..] == routes.by_pattern[1][2..]
}

// The lengths along every path from this fork that may end where it does.
fn Routes.endings(self, fork: Size) -> List<List<Int>> {
  further = @choices[fork].flat_map(step => {
    @endings(@steps[step].to).map(rest => [@length_cm(step)] + rest)
  })

  if @may_end[fork] { [List<Int>()].list() + further } else { further }
}

test "a log needs room for the saw cut above it" {
  expect routes_of("400", 422).by_pattern[0].size == 1
  expect routes_of("400", 421).by_pattern[0].is_empty()
}

test "the paths are the patterns, and nothing else" (
  tallest: u8,
  kerf_cm: cutting.KerfCm,
  is_hauled: Bool,
) {
  tallest_cm = 10 * Int(tallest)
  listed = List.filled_by(1 + Sim.below(12), _ => Pattern {
    lengths_cm: List<LengthCm>.filled_by(1 + Sim.below(4), _ => sim.one_of([200, 300, 400])),
    repeats_last: Sim.below(2) == 0,
  })

  costs = cutting.Costs { hauling: if is_hauled { 1 } else { 0 } }
  routes = Routes.new(listed, Conditions { ..cone, kerf_cm, costs }, tallest_cm)
  cut = routes.by_pattern.map(route => route.map(step => routes.length_cm(step)))
  for i, pattern in listed {
    var end_cm = 20
    for below, length_cm in cut[i] {
      end_cm += kerf_cm + length_cm
      expect pattern.length_cm(below) == LengthCm.of(length_cm)
      expect routes.steps[routes.by_pattern[i][below]].end_cm == end_cm
    }

    if pattern.length_cm(cut[i].size) is some(next_cm) {
      expect end_cm + next_cm + 2 * kerf_cm > tallest_cm
    }
  }

  expect routes.paths(stump).all(path => cut.has(path))
  if is_hauled { expect Set.of(routes.endings(stump)) == Set.of(cut) }
  expect routes.steps.is_sorted_by(step => step.end_cm)
  for i, step in routes.steps { expect routes.choices[step.from][step.choice] == i }
}
