import ./samples { problem_of }

fn refusal_of(text: Str) -> Text {
  _ = problem_of(text) catch e { return "{e}" }
  "accepted"
}

test "statements may come in any order, and a function's inputs add up" {
  problem = problem_of("hold y; find dz/dt; x on t; z on x; z on y; title Heat")
  expect problem.variables == [
    Variable { name: Name { base: "x" }, inputs: [1] },
    Variable { name: Name { base: "t" } },
    Variable { name: Name { base: "z" }, inputs: [0, 3] },
    Variable { name: Name { base: "y" }, is_held: true },
  ]
  expect problem.top == 2 and problem.wanted == 1 and problem.title == "Heat"
}

test "a circle is refused, even one that the derivative doesn't touch" {
  expect refusal_of("z on z, t; find dz/dt") == "the dependencies go in a circle: z on z"
  expect refusal_of("z on t; a on b; b on c; c on a; find dz/dt")
    == "the dependencies go in a circle: a on b on c on a"
}

test "an input can't be counted twice, however it's spelled" {
  expect refusal_of("z on x1, x_1") == "z is already listed as depending on x_1"
  expect refusal_of("z on theta; z on θ") == "z is already listed as depending on θ"
}

test "there's one question, about two related variables" {
  expect problem_of(each("", "z on t")) fails Refusal.no_question
  expect problem_of("z on t; find dz/dt; find dz/dt") fails Refusal.second_question
  expect problem_of("title A; title B") fails Refusal.second_title
  expect refusal_of("z on t; find dz/ds") == "s isn't in any of the dependencies"
  expect problem_of("z on t; find dz/dz") fails Refusal.by_itself(_)
  expect refusal_of("z on t; find dt/dz") == "t doesn't depend on z by any path"
  expect refusal_of("x, y on t; find dy/dx") == "y doesn't depend on x by any path"
}

test "only a variable that the function depends on can be held" {
  expect problem_of("z on t; find dz/dt; hold {each("z", "t")}") fails Refusal.held_in_question(_)
  expect problem_of("z on t; find dz/dt; hold q") fails Refusal.unknown(_)
  expect problem_of("z, w on x, y; find dz/dx; hold w") fails Refusal.held_unrelated(_, _)
}
