// The patterns as one graph, in which a log that many of them cut appears only once.
//
// A fork is a place on the trunk together with the choices that the patterns leave there. A step is
// a log, which leads from one fork to another. Every path from the stump is the start of a pattern.
import ./cutting { Conditions }
import ./patterns { Pattern }
import ./prices { LengthCm }

pub const stump: Size = 0

// `length` is an index into `Routes.lengths_cm`, and `choice` is the step's place among its fork's.
pub data Step { end_cm: Int, length: Size, from: Size, to: Size, choice: Size }

pub type Routes {
  pub readonly lengths_cm: List<LengthCm>,
  pub readonly steps: List<Step>,  // from the lowest end to the highest
  pub readonly choices: List<List<Size>>,  // each fork's steps, in the same order
  pub readonly may_end: List<Bool>,  // by fork, whether cutting may end there though it could go on
  pub readonly by_pattern: List<List<Size>>,  // each pattern's steps, from the stump up
}

// A log in a tree of patterns, where those that begin alike share their first logs. Its children
// are a linked list, in rising order of length. The root is branch 0, so 0 also ends a list.
data Branch {
  end_cm: Int,
  length_cm: Int,
  child: Size = 0,
  sibling: Size = 0,
  may_end: Bool = false,
}

// Branches that have the same number leave the same choices, of which one may be to end.
fn Branch.outlook(self, twins: [Size]) -> Size { 2 * twins[@child] + Int(@may_end) }

// Leaves out the logs that end above the tallest tree. Forks are numbered in the order that the
// steps first reach them.
pub fn Routes.new(patterns: [Pattern], conditions: Conditions, tallest_cm: Int) -> Routes {
  var branches: List<Branch> = [Branch { end_cm: conditions.stump_cm, length_cm: 0 }]
  paths = patterns.map(pattern => add_path(edit branches, pattern, conditions.kerf_cm, tallest_cm))

  // If no log can lose money, ending early never earns more. Allowing it lets more forks merge.
  if conditions.hauling() == 0 {
    for edit branch in branches { branch.may_end = true }
  }

  twins = find_twins(branches)

  // Of the branches whose outlooks are alike, only one becomes a fork.
  var kept = List<(Size, Size)>(), is_seen = List.filled(2 * branches.size, false)
  for parent in branches {
    outlook = parent.outlook(twins)
    if is_seen[outlook] { continue }
    is_seen[outlook] = true
    var child = parent.child
    while child != 0 {
      kept.push((outlook, child))
      child = branches[child].sibling
    }
  }

  kept.sort_by_int(pair => branches[pair.1].end_cm)
  var routes = Routes {
    lengths_cm: [],
    steps: [],
    choices: [[]],
    may_end: [branches[0].may_end],
    by_pattern: [],
  }

  var fork_by_outlook = Map.of_pairs([(branches[0].outlook(twins), stump)])
  for (outlook, child) in kept {
    branch = branches[child]
    to = fork_by_outlook.get_or_insert(branch.outlook(twins), routes.choices.size)
    routes.add_step(branch, from: fork_by_outlook[outlook], to)
  }

  routes.by_pattern = paths.map(path => routes.steps_ending_at(path))
  routes
}

// Adds the pattern's logs to the tree, and returns where each of them ends.
fn add_path(
  edit branches: List<Branch>,
  pattern: Pattern,
  kerf_cm: Int,
  tallest_cm: Int,
) -> List<Int> {
  var ends_cm = List<Int>(), parent: Size = 0
  while pattern.length_cm(ends_cm.size) is some(length_cm) {
    end_cm = branches[parent].end_cm + kerf_cm + length_cm
    if end_cm + kerf_cm > tallest_cm { break }
    ends_cm.push(end_cm)

    var before: Size = 0, at = branches[parent].child
    while at != 0 and branches[at].length_cm < length_cm {
      (before, at) = (at, branches[at].sibling)
    }

    if at == 0 or branches[at].length_cm != length_cm {
      branches.push(Branch { end_cm, length_cm, sibling: at })
      at = branches.size - 1
      if before == 0 { branches[parent].child = at } else { branches[before].sibling = at }
    }

    parent = at
  }

  branches[parent].may_end = true
  ends_cm
}

// Numbers the lists that start at each branch, so that lists have the same number if they allow the
// same logs and endings all the way up. The empty list is 0.
fn find_twins(branches: [Branch]) -> List<Size> {
  var twins = List<Size>.filled(branches.size, 0), numbers = Map<(Int, Int, Size, Size), Size>()

  // A branch's children and later siblings all end higher than it does.
  var order = List<Size>.filled_by(branches.size - 1, i => i + 1)
  order.sort_by_int(at => -branches[at].end_cm)
  for at in order {
    branch = branches[at]
    key = (branch.end_cm, branch.length_cm, branch.outlook(twins), twins[branch.sibling])
    twins[at] = numbers.get_or_insert(key, numbers.size + 1)
  }

  twins
}

fn Routes.add_step(edit self, branch: Branch, from: Size, to: Size) {
  length_cm = LengthCm.of(branch.length_cm) else panic("only the root has no length")
  @lengths_cm.push_unique(length_cm)
  length = @lengths_cm.find(length_cm) else panic("it was just added")
  choice = @choices[from].size
  @choices.grow_to(to + 1, [])
  @may_end.grow_to(to + 1, branch.may_end)
  @choices[from].push(@steps.size)
  @steps.push(Step { end_cm: branch.end_cm, length, from, to, choice })
}

fn Routes.steps_ending_at(self, ends_cm: [Int]) -> List<Size> {
  var fork = stump
  ends_cm.map(end_cm => {
    step = @choices[fork].first_where(step => @steps[step].end_cm == end_cm)
      else panic("every pattern is a path")
    fork = @steps[step].to
    step
  })
}
