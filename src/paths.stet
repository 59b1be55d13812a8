// The paths from the function to the wanted variable. Each is one term of the chain rule.
import ./problem { Branch, Problem }

part proofs/paths

// The branches of a path, in order. As a term, it's the product of their derivatives.
pub type Term = List<Branch>

// Whether `path` leads from `start` to the wanted variable along listed dependencies, and leaves no
// held variable on the way.
pub spec fn is_path(problem: Problem, start: Int, path: [Branch]) -> Bool {
  if start == problem.wanted { return path.size == 0 }
  variable = problem.variables.get(start) else return false
  first = path.first() else return false
  not variable.is_held
    and first.function == start
    and variable.inputs.has(first.input)
    and is_path(problem, first.input, path[1..])
}

// How many paths lead from `start`, not counting those through its first `skipped` inputs.
pub spec fn path_count(problem: Problem, start: Int, skipped: Int) -> Int {
  decreases (problem.rank(start), problem.inputs_left(start, skipped))
  claim result >= 0

  if start == problem.wanted { return 1 }
  variable = problem.variables.get(start) else return 0
  input = variable.inputs.get(skipped) else return 0
  if variable.is_held { return 0 }
  path_count(problem, input, skipped: 0) + path_count(problem, start, skipped + 1)
}

// How many derivatives those paths have in all. A branch is in each path that goes on from it.
pub spec fn derivative_count(problem: Problem, start: Int, skipped: Int) -> Int {
  decreases (problem.rank(start), problem.inputs_left(start, skipped))
  claim result >= 0

  variable = problem.variables.get(start) else return 0
  input = variable.inputs.get(skipped) else return 0
  if start == problem.wanted or variable.is_held { return 0 }
  path_count(problem, input, skipped: 0)
    + derivative_count(problem, input, skipped: 0)
    + derivative_count(problem, start, skipped + 1)
}

pub spec fn avoids_held(problem: Problem, path: [Branch]) -> Bool {
  every branch in path {
    problem.variables.get(branch.function) is some(variable) and not variable.is_held
  }
}

// Whether each branch goes on from the one before it, and no variable is left twice.
pub spec fn is_chain(term: [Branch]) -> Bool {
  term.size > 0
    and (every i in 1..term.size { term[i - 1].input == term[i].function })
    and every i in 0..term.size {
      every j in 0..i { term[j].function != term[i].function }
    }
}

pub spec fn have_same_ends(a: [Branch], b: [Branch]) -> Bool {
  a.size > 0
    and b.size > 0
    and a[0].function == b[0].function
    and a[a.size - 1].input == b[b.size - 1].input
}

// Whether you can change from `a` to `b` wherever they meet, and still be on one of the terms.
pub spec fn can_cross_over(terms: [Term], a: [Branch], b: [Branch]) -> Bool {
  opaque
  every i in 0..a.size {
    every j in 0..b.size {
      if a[i].function == b[j].function { terms.has(a[..i] + b[j..]) }
    }
  }
}

// A bundle is all the paths between two variables that their branches allow, each once.
pub spec fn is_bundle(terms: [Term]) -> Bool {
  terms.all_distinct(term => term)
    and (every term in terms { is_chain(term) and have_same_ends(term, terms[0]) })
    and every a in terms {
      every b in terms { can_cross_over(terms, a, b) }
    }
}

// Whether `at` is the wanted variable, or isn't held and has an input that's marked in `has_path`.
spec fn leads_on(problem: Problem, has_path: [Bool], at: Int) -> Bool {
  variable = problem.variables[at]
  at == problem.wanted
    or (not variable.is_held and any input in variable.inputs { has_path[input] })
}

spec fn marks_paths(problem: Problem, has_path: [Bool]) -> Bool {
  has_path.size == problem.variables.size
    and every at in 0..has_path.size { has_path[at] == leads_on(problem, has_path, at) }
}

// Says of each variable whether any path leads from it.
fn mark_paths(problem: Problem) -> List<Bool> {
  claim marks_paths(problem, result)

  var has_path = List.filled(problem.variables.size, false)
  for done, at in problem.inputs_first {
    invariant every each in 0..has_path.size {
      if problem.rank(each) < done { has_path[each] == leads_on(problem, has_path, each) }
    }

    variable = problem.variables[at]
    has_path[at] = at == problem.wanted
      or (not variable.is_held and variable.inputs.any(input => has_path[input]))
  }

  has_path
}

// Each branch that's in a term, once. This takes no longer if there are very many terms.
pub fn branches_in_terms(problem: Problem) -> List<Branch> {
  has_path = mark_paths(problem)

  // allow(slow-guard): the list has one item.
  is_met = problem.graph().reached_along([problem.top], (function, _) => {
    function != problem.wanted and has_path[function]
  })

  var found = List<Branch>()
  for function, variable in problem.variables {
    if function == problem.wanted or not is_met[function] or not has_path[function] { continue }
    for input in variable.inputs {
      if has_path[input] { found.push(Branch { function, input }) }
    }
  }

  found
}

fn paths_from(problem: Problem, has_path: [Bool], start: Int) -> List<Term> {
  proved require marks_paths(problem, has_path)
  proved require 0 <= start < problem.variables.size and has_path[start]
  decreases problem.rank(start)
  claim every path: Term { result.has(path) == is_path(problem, start, path) }
  claim every i in 0..result.size {
    every j in 0..i { result[j] != result[i] }
  }

  claim result.size == path_count(problem, start, skipped: 0)
  claim result.sum(path => path.size) == derivative_count(problem, start, skipped: 0)

  // The search never enters a dead end, so each call adds to the answer.
  claim result.size > 0

  if start == problem.wanted { return [[]] }
  variable = problem.variables[start]
  var paths = List<Term>()
  for done, input in variable.inputs {
    // The paths so far begin with earlier inputs, so none of the new ones repeats them.
    invariant every path in paths { path.size > 0 and variable.inputs[..done].has(path[0].input) }
    invariant every path in paths { is_path(problem, start, path) }
    invariant every path: Term {
      if is_path(problem, start, path) and variable.inputs[..done].has(path[0].input) {
        paths.has(path)
      }
    }

    invariant paths.size > 0 or every earlier in variable.inputs[..done] { not has_path[earlier] }
    invariant paths.size + path_count(problem, start, done)
      == path_count(problem, start, skipped: 0)
    invariant paths.sum(path => path.size) + derivative_count(problem, start, done)
      == derivative_count(problem, start, skipped: 0)

    if not has_path[input] {
      proof dead_end_has_no_path(problem, has_path, input)
      proof dead_end_counts_nothing(problem, has_path, input, skipped: 0)
      continue
    }

    first: Term = [Branch { function: start, input }]
    rests = paths_from(problem, has_path, input)
    added = rests.map(rest => first + rest)

    // The new paths differ from each other because their rests do.
    prove every i in 0..added.size { added[i][1..] == rests[i] and added[i][0].input == input }
    proof all_go_on(problem, start, input, rests)
    paths.append(added)
  }

  paths
}

// Returns the terms in the order of the tree's leaves, from left to right.
pub fn terms(problem: Problem) -> List<Term> {
  // There's exactly one term for each path, and no other.
  claim every path: Term { result.has(path) == is_path(problem, problem.top, path) }
  claim every i in 0..result.size {
    every j in 0..i { result[j] != result[i] }
  }

  // The long form's size is known without finding its terms.
  claim result.sum(term => term.size) == derivative_count(problem, problem.top, skipped: 0)

  // No term passes through a held variable.
  claim every term in result { avoids_held(problem, term) } by {
    path_avoids_held(problem, problem.top, term)
  }

  // No term goes through a variable twice, and the terms are fit for factoring.
  claim is_bundle(result)
  claim terminates
  claim never panics except ["deep recursion"]

  has_path = mark_paths(problem)
  if not has_path[problem.top] {
    proof dead_end_has_no_path(problem, has_path, problem.top)
    proof dead_end_counts_nothing(problem, has_path, problem.top, skipped: 0)
    return []
  }

  found = paths_from(problem, has_path, problem.top)
  proof paths_are_a_bundle(problem, found)
  found
}
