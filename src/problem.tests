import ./samples { problem_of }

fn refusal_of(text: Str) -> Text {
  _ = problem_of(text) catch e { return "{e}" }
  "accepted"
}

test "statements may come in any order, and a function's inputs add up" {
  problem = problem_of("hold y; find dz/dt; x on t; z on x; z on y; title Heat")
  expect problem.variables == [
    Variable { name: Name { base: "x" }, inputs: [1] },
    Variable { name: Name { base: "t" } },
    Variable { name: Name { base: "z" }, inputs: [0, 3] },
    Variable { name: Name { base: "y" }, is_held: true },
  ]
  expect problem.top == 2 and problem.wanted == 1 and problem.title == "Heat"
}

test "a circle is refused, even one that the derivative doesn't touch" {
  expect refusal_of("z on z, t; find dz/dt") == "the dependencies go in a circle: z on z"
  expect refusal_of("z on t; a on b; b on c; c on a; find dz/dt")
    == "the dependencies go in a circle: a on b on c on a"
}

test "an input can't be counted twice, however it's spelled" {
  expect refusal_of("z on x1, x_1") == "z is already listed as depending on x_1"
  expect refusal_of("z on theta; z on θ") == "z is already listed as depending on θ"
}

test "there's one question, about two related variables" {
  expect problem_of(each("", "z on t")) fails Refusal.no_question
  expect problem_of("z on t; find dz/dt; find dz/dt") fails Refusal.second_question
  expect problem_of("title A; title B") fails Refusal.second_title
  expect refusal_of("z on t; find dz/ds") == "s isn't in any of the dependencies"
  expect problem_of("z on t; find dz/dz") fails Refusal.by_itself(_)
  expect refusal_of("z on t; find dt/dz") == "t doesn't depend on z by any path"
  expect refusal_of("x, y on t; find dy/dx") == "y doesn't depend on x by any path"
}

test "only a variable that the function depends on can be held" {
  expect problem_of("z on t; find dz/dt; hold {each("z", "t")}") fails Refusal.held_in_question(_)
  expect problem_of("z on t; find dz/dt; hold q") fails Refusal.unknown(_)
  expect problem_of("z, w on x, y; find dz/dx; hold w") fails Refusal.held_unrelated(_, _)
}

// Any dependencies at all among four variables, with one bit for each ordered pair.
data Tangle { bits: Int }

const four_names: List<Name> = ["a", "b", "c", "d"].map(base => Name { base })

fn Tangle.lists(self, function: Int, input: Int) -> Bool {
  (@bits >> (4 * function + input)) & 1 == 1
}

fn Tangle.leads(self, from: Int, to: Int, steps: Int = 4) -> Bool {
  for next in 0..4 {
    if steps > 0 and @lists(from, next) and (next == to or @leads(next, to, steps - 1)) {
      return true
    }
  }

  false
}

// Asks for da/db, with c held if `holds_c`.
fn Tangle.problem(self, holds_c: Bool) -> Problem {
  var draft = Draft.new()
  for function, name in four_names {
    for input in 0..4 {
      if @lists(function, input) { draft.add(:depend([name], [four_names[input]])) }
    }
  }

  draft.add(:find(four_names[0], four_names[1]))
  if holds_c { draft.add(:hold([four_names[2]])) }
  draft.finish()
}

fn Tangle.expect_fair_verdict(self, holds_c: Bool) {
  has_circle = [0, 1, 2, 3].any(variable => @leads(variable, variable))
  makes_sense = not has_circle and @leads(0, 1) and (not holds_c or @leads(0, 2))
  _ = @problem(holds_c) catch refusal {
    expect not makes_sense and (refusal is :circle(_)) == has_circle
    :circle(circle) = refusal else return
    stops = circle.filter_map(name => four_names.find(name))
    expect stops.size > 1 and stops.first() == stops.last()
    for at in 1..stops.size { expect @lists(stops[at - 1], stops[at]) }
    return
  }

  expect makes_sense
}

test "every list about four variables is accepted if it makes sense, and only then" {
  // Those in which b, c or d is its own input are left to the next test.
  for bits in 0..1 << 16 {
    if bits & 0b1000_0100_0010_0000 != 0 { continue }
    for holds_c in [false, true] { Tangle { bits }.expect_fair_verdict(holds_c) }
  }
}

test "a variable that's its own input is a circle, wherever it is" (bits: u16, holds_c: Bool) {
  Tangle { bits: Int(bits) | 1 << (5 * each(0..4)) }.expect_fair_verdict(holds_c)
}
