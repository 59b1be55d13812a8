// Refuses a problem that's too large to write out. It counts without following any path, since a
// short list can have more paths than could ever be followed.
import ./network
import ./paths { derivative_count, path_count }
import ./problem { Problem }
import ./tree

const most_derivatives = 100_000
const most_worked_derivatives = 200
const most_branches = 1000

// Counting stops at this number, which is past every limit, so that no count overflows.
const ceiling = most_derivatives + 1

type Count = Int where 0 <= it <= ceiling

// What lies below a variable.
data Counts { paths: Count = 0, derivatives: Count = 0, tree_branches: Count = 0 }

// Whether these are the counts for `at`, if what's after its first `done` inputs is added.
spec fn Counts.add_up(self, problem: Problem, at: Int, done: Int) -> Bool {
  min(@paths + path_count(problem, at, done), ceiling) == min(path_count(problem, at, 0), ceiling)
    and min(@derivatives + derivative_count(problem, at, done), ceiling)
      == min(derivative_count(problem, at, 0), ceiling)
    and min(@tree_branches + tree.branch_count(problem, at, done), ceiling)
      == min(tree.branch_count(problem, at, 0), ceiling)
}

spec fn Counts.are_right(self, problem: Problem, at: Int) -> Bool {
  @paths == min(path_count(problem, at, 0), ceiling)
    and @derivatives == min(derivative_count(problem, at, 0), ceiling)
    and @tree_branches == min(tree.branch_count(problem, at, 0), ceiling)
}

fn count_variable(problem: Problem, counted: [Counts], at: Int) -> Counts {
  proved require 0 <= at < problem.variables.size and counted.size == problem.variables.size
  proved require every input in problem.variables[at].inputs {
    counted[input].are_right(problem, input)
  }

  claim result.are_right(problem, at)

  if at == problem.wanted { return Counts { paths: 1 } }
  variable = problem.variables[at]
  var sum = Counts {}
  for done, input in variable.inputs {
    invariant sum.add_up(problem, at, done)

    below = counted[input]
    sum.tree_branches = min(sum.tree_branches + 1 + below.tree_branches, ceiling)
    if not variable.is_held {
      sum.paths = min(sum.paths + below.paths, ceiling)
      sum.derivatives = min(sum.derivatives + below.paths + below.derivatives, ceiling)
    }
  }

  sum
}

fn count(problem: Problem) -> Counts {
  claim result.are_right(problem, problem.top)

  var counted = List.filled(problem.variables.size, Counts {})
  for done, at in problem.inputs_first {
    invariant every each in 0..counted.size {
      if problem.rank(each) < done { counted[each].are_right(problem, each) }
    }

    counted[at] = count_variable(problem, counted, at)
  }

  counted[problem.top]
}

fn network_branches(problem: Problem) -> Int { problem.variables.sum(each => each.inputs.size) }

pub type TooLarge = long_form | picture | both

fn derivative_limit(problem: Problem) -> Int {
  if problem.givens.is_empty() { most_derivatives } else { most_worked_derivatives }
}

pub fn TooLarge.message(self, problem: Problem) -> Text {
  long_form =
    "the formula is too large{if problem.givens.is_empty() { "" } else { " to work out" }}: "
      + "it would have more than {derivative_limit(problem).with_commas()} derivatives"
  picture = "a picture would have more than {most_branches.with_commas()} branches"
  match self {
    :long_form => long_form
    :picture => "the worksheet is too large: {picture}; use --text for just the formulas"
    :both => "{long_form}, and {picture}"
  }
}

pub fn refusal(problem: Problem, with_pictures: Bool) -> TooLarge? {
  claim (result is some(:long_form | :both))
    == (derivative_count(problem, problem.top, 0)
      > if problem.givens.is_empty() { 100_000 } else { 200 })
  claim (result is some(:picture | :both))
    == (with_pictures
      and (tree.branch_count(problem, problem.top, 0) > 1000
        or network.branch_count(problem) > 1000))

  counts = count(problem)
  is_picture_too_large =
    with_pictures and max(counts.tree_branches, network_branches(problem)) > most_branches
  if counts.derivatives > derivative_limit(problem) {
    if is_picture_too_large { :both } else { :long_form }
  } else {
    if is_picture_too_large { :picture } else { none }
  }
}
