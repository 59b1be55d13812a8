import ./paths
import ./samples { Sample, letters, wanted }

fn sorted_names(names: [Name]) -> List<Text> { names.map(name => "{name}").sorted() }

// The held variables, and each one at which a route turns away from g before it meets a held one.
fn expected_still(sample: Sample) -> List<Text> {
  var found = Set.of([1, 2, 3, 4, 5, 7].filter(variable => sample.holds(variable)))
  for route in sample.routes() {
    if route.first_where(stop => sample.holds(stop) or not sample.reaches(stop, wanted))
        is some(stop) {
      found.add(stop)
    }
  }

  found.keys().sorted().map(variable => letters[variable])
}

test "the wanted derivative's sign and subscript say what stays still" (sample: Sample) {
  question = of_question(sample.problem() else return)
  still = expected_still(sample)
  is_any_held = [1, 2, 3, 4, 5, 7].any(variable => sample.holds(variable))
  looks_like_a_term = sample.depends(0, wanted) and sample.paths().size > 1
  expect (question.sign == :ordinary) == still.is_empty()
  expect sorted_names(question.kept_still)
    == if is_any_held or looks_like_a_term { still } else { [] }
}

test "the wanted derivative is never written like just a part of itself" (sample: Sample) {
  problem = sample.problem() else return
  terms = paths.terms(problem)
  for term in terms {
    for branch in term {
      expect of_branch(problem, branch) != of_question(problem) or terms == [[branch]]
    }
  }
}

test "only a direct branch has a subscript, which names the other inputs" (sample: Sample) {
  problem = sample.problem() else return
  others = sample.inputs(0).filter(input => input != wanted)
  has_detour = others.any(input => sample.reaches(input, wanted) and not sample.holds(input))
  needs_subscript = has_detour and not expected_still(sample).is_empty()
  for term in paths.terms(problem) {
    expected = if term.size == 1 and needs_subscript {
      others.map(input => letters[input])
    } else {
      []
    }

    for branch in term {
      expect of_branch(problem, branch).kept_still.map(name => "{name}") == expected
    }
  }
}
