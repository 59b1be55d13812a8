// The paths from the function to the wanted variable. Each is one term of the chain rule.
import ./problem { Branch, Problem }

// The branches of a path, in order. As a term, it's the product of their derivatives.
pub type Term = List<Branch>

// Whether `path` leads from `start` to the wanted variable along listed dependencies, and leaves no
// held variable on the way.
pub spec fn is_path(problem: Problem, start: Int, path: [Branch]) -> Bool {
  if start == problem.wanted { return path.size == 0 }
  variable = problem.variables.get(start) else return false
  first = path.first() else return false
  not variable.is_held
    and first.function == start
    and variable.inputs.has(first.input)
    and is_path(problem, first.input, path[1..])
}

pub spec fn avoids_held(problem: Problem, path: [Branch]) -> Bool {
  every branch in path {
    problem.variables.get(branch.function) is some(variable) and not variable.is_held
  }
}

proof fn path_avoids_held(problem: Problem, start: Int, path: [Branch]) {
  require is_path(problem, start, path)
  claim avoids_held(problem, path)

  if path.first() is some(first) { path_avoids_held(problem, first.input, path[1..]) }
}

fn paths_from(problem: Problem, start: Int) -> List<Term> {
  claim every path: Term { result.has(path) == is_path(problem, start, path) }
  claim every i in 0..result.size {
    every j in 0..i { result[j] != result[i] }
  }

  if start == problem.wanted { return [[]] }
  variable = problem.variables[start]
  if variable.is_held { return [] }

  var paths = List<Term>()
  for done, input in variable.inputs {
    // The paths so far begin with earlier inputs, so none of the new ones repeats them.
    invariant every path in paths { path.size > 0 and variable.inputs[..done].has(path[0].input) }

    first: Term = [Branch { function: start, input }]
    rests = paths_from(problem, input)
    added = rests.map(rest => first + rest)
    prove every i in 0..added.size { added[i][1..] == rests[i] and added[i][0].input == input }
    paths.append(added)
  }

  paths
}

// Returns the terms in the order of the tree's leaves, from left to right.
pub fn terms(problem: Problem) -> List<Term> {
  // There's exactly one term for each path, and no other.
  claim every path: Term { result.has(path) == is_path(problem, problem.top, path) }
  claim every i in 0..result.size {
    every j in 0..i { result[j] != result[i] }
  }

  // No term passes through a held variable.
  claim every term in result { avoids_held(problem, term) } by {
    path_avoids_held(problem, problem.top, term)
  }

  paths_from(problem, problem.top)
}
