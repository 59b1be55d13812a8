part of paths

proof fn path_avoids_held(problem: Problem, start: Int, path: [Branch]) {
  require is_path(problem, start, path)
  claim avoids_held(problem, path)

  if path.first() is some(first) { path_avoids_held(problem, first.input, path[1..]) }
}

proof fn path_is_marked(problem: Problem, has_path: [Bool], start: Int, path: [Branch]) {
  require marks_paths(problem, has_path)
  claim if is_path(problem, start, path) { has_path[start] }

  if path.first() is some(first) { path_is_marked(problem, has_path, first.input, path[1..]) }
}

proof fn dead_end_has_no_path(problem: Problem, has_path: [Bool], start: Int) {
  require marks_paths(problem, has_path), 0 <= start < has_path.size, not has_path[start]
  claim every path: Term { not is_path(problem, start, path) } by {
    path_is_marked(problem, has_path, start, path)
  }
}

proof fn dead_end_counts_nothing(problem: Problem, has_path: [Bool], start: Int, skipped: Int) {
  require marks_paths(problem, has_path), 0 <= start < has_path.size, not has_path[start]
  decreases (problem.rank(start), problem.inputs_left(start, skipped))
  claim path_count(problem, start, skipped) == 0 and derivative_count(problem, start, skipped) == 0

  variable = problem.variables[start]
  if not variable.is_held and variable.inputs.get(skipped) is some(input) {
    dead_end_counts_nothing(problem, has_path, input, skipped: 0)
    dead_end_counts_nothing(problem, has_path, start, skipped + 1)
  }
}

proof fn all_go_on(problem: Problem, start: Int, input: Int, rests: [Term]) {
  require start != problem.wanted
  require every rest: Term { rests.has(rest) == is_path(problem, input, rest) }

  spec first = [Branch { function: start, input }]
  claim every path: Term {
    if is_path(problem, start, path) and path[0].input == input {
      rests.map(rest => first + rest).has(path)
    }
  }
}

// Ranks fall along a path, so it can't come back to a variable.
proof fn path_descends(problem: Problem, start: Int, path: [Branch]) {
  require is_path(problem, start, path)
  claim path.size <= problem.rank(start)
  claim every i in 0..path.size { problem.rank(path[i].function) + i <= problem.rank(start) }
  claim if path.size > 0 {
    is_chain(path) and path[0].function == start and path[path.size - 1].input == problem.wanted
  }

  if path.first() is some(first) { path_descends(problem, first.input, path[1..]) }
}

proof fn rest_is_a_path(problem: Problem, start: Int, path: [Branch], at: Int) {
  require is_path(problem, start, path), 0 <= at < path.size
  claim is_path(problem, path[at].function, path[at..])

  if at > 0 { rest_is_a_path(problem, path[0].input, path[1..], at - 1) }
}

proof fn crossover_is_a_path(
  problem: Problem,
  start: Int,
  path: [Branch],
  at: Int,
  rest: [Branch],
) {
  require is_path(problem, start, path), 0 <= at < path.size
  require is_path(problem, path[at].function, rest)
  claim is_path(problem, start, path[..at] + rest)

  if at > 0 {
    crossover_is_a_path(problem, path[0].input, path[1..], at - 1, rest)
  }
}

proof fn paths_are_a_bundle(problem: Problem, found: [Term]) {
  require every term in found { is_path(problem, problem.top, term) }
  require every path: Term { found.has(path) == is_path(problem, problem.top, path) }
  require every i in 0..found.size {
    every j in 0..i { found[j] != found[i] }
  }

  claim is_bundle(found)

  prove every term in found {
    is_chain(term)
      and term[0].function == problem.top
      and term[term.size - 1].input == problem.wanted
  } by {
    path_descends(problem, problem.top, term)
  }

  prove every a in found {
    every b in found { can_cross_over(found, a, b) }
  } by {
    paths_cross_over(problem, found, a, b)
  }
}

proof fn paths_cross_over(problem: Problem, found: [Term], a: [Branch], b: [Branch]) {
  require every path: Term { found.has(path) == is_path(problem, problem.top, path) }
  require is_path(problem, problem.top, a), is_path(problem, problem.top, b)
  claim can_cross_over(found, a, b)

  prove every i in 0..a.size {
    every j in 0..b.size {
      if a[i].function == b[j].function { found.has(a[..i] + b[j..]) }
    }
  } by {
    rest_is_a_path(problem, problem.top, b, j)
    crossover_is_a_path(problem, problem.top, a, i, b[j..])
    path_descends(problem, problem.top, a[..i] + b[j..])
  }
}
