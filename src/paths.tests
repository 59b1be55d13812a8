import ./samples { Sample, letters, problem_of }

// Writes each path as the names along it, such as "zxt".
fn routes(problem: Problem) -> List<Text> {
  terms(problem).map(term => {
    "{problem.name(problem.top)}" + term.map(branch => "{problem.name(branch.input)}").join("")
  })
}

test "each route is a term, in the order that the inputs were listed" {
  expect routes(problem_of("z on x, y, t; x, y on s, t; find dz/dt")) == ["zxt", "zyt", "zt"]
  expect routes(problem_of(samples.diamonds)) == ["zxupt", "zxuqt", "zyupt", "zyuqt"]
}

test "a path ends at the wanted variable, even if that has inputs" {
  expect routes(problem_of("z on x, y; y on x; x on t; find dz/dx")) == ["zx", "zyx"]
}

test "held variables block their paths" {
  expect routes(problem_of("{samples.diamonds}; hold x, q")) == ["zyupt"]
  expect routes(problem_of("{samples.diamonds}; hold u")).is_empty()
}

test "the terms are the sets of variables that form a path" (sample: Sample) {
  problem = sample.problem() else return
  var expected = List<Text>()
  for chosen in 0..32 {
    stops = [0] + [1, 2, 3, 4, 5].filter(stop => (chosen >> (stop - 1)) & 1 == 1) + [6]
    var is_open = not stops.any(stop => sample.holds(stop))
    for at in 1..stops.size {
      is_open = is_open and sample.depends(stops[at - 1], stops[at])
    }

    if is_open { expected.push(stops.map(stop => letters[stop]).join("")) }
  }

  expect routes(problem).sorted() == expected.sorted()
}

test "the branches in terms are found without following the paths" (sample: Sample) {
  problem = sample.problem() else return
  expect Set.of(branches_in_terms(problem)) == Set.of(terms(problem).flat_map(term => term))
}
