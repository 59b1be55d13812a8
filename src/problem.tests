import ./samples { problem_of, refusal_of }

test "statements may come in any order, and a function's inputs add up" {
  problem = problem_of("hold y; find dz/dt; x on t; z on x; z on y; title Heat")
  expect problem.variables == [
    Variable { name: Name { base: "x" }, inputs: [1] },
    Variable { name: Name { base: "t" } },
    Variable { name: Name { base: "z" }, inputs: [0, 3] },
    Variable { name: Name { base: "y" }, is_held: true },
  ]
  expect problem.top == 2 and problem.wanted == 1 and problem.title == "Heat"
}

test "a circle is refused, even one that the derivative doesn't touch" {
  expect refusal_of(problem_of, "z on z, t; find dz/dt")
    == "the dependencies go in a circle: z on z"
  expect refusal_of(problem_of, "z on t; a on b; b on c; c on a; find dz/dt")
    == "the dependencies go in a circle: a on b on c on a"
}

test "an input can't be counted twice, however it's spelled" {
  expect refusal_of(problem_of, "z on x1, x_1") == "z is already listed as depending on x_1"
  expect refusal_of(problem_of, "z on theta; z on θ") == "z is already listed as depending on θ"
}

test "there's one question, about two related variables" {
  expect problem_of(each("", "z on t")) fails Refusal.no_question
  expect problem_of("z on t; find dz/dt; find dz/dt") fails Refusal.second_question
  expect problem_of("title A; title B") fails Refusal.second_title
  expect refusal_of(problem_of, "z on t; find dz/ds") == "s isn't in any of the dependencies"
  expect problem_of("z on t; find dz/dz") fails Refusal.by_itself(_)
  expect refusal_of(problem_of, "z on t; find dt/dz") == "t doesn't depend on z by any path"
  expect refusal_of(problem_of, "x, y on t; find dy/dx") == "y doesn't depend on x by any path"
}

test "only a variable that the function depends on can be held" {
  expect problem_of("z on t; find dz/dt; hold {each("z", "t")}") fails Refusal.held_in_question(_)
  expect problem_of("z on t; find dz/dt; hold q") fails Refusal.unknown(_)
  expect problem_of("z, w on x, y; find dz/dx; hold w") fails Refusal.held_unrelated(_, _)
}

// Any dependencies at all among four variables, with one bit for each ordered pair.
data Tangle { bits: Int }

const four_names: List<Name> = ["a", "b", "c", "d"].map(base => Name { base })

fn Tangle.lists(self, function: Int, input: Int) -> Bool {
  (@bits >> (4 * function + input)) & 1 == 1
}

fn Tangle.leads(self, from: Int, to: Int, steps: Int = 4) -> Bool {
  for next in 0..4 {
    if steps > 0 and @lists(from, next) and (next == to or @leads(next, to, steps - 1)) {
      return true
    }
  }

  false
}

// Asks for da/db, with c held if `holds_c`.
fn Tangle.problem(self, holds_c: Bool) -> Problem {
  var draft = Draft.new()
  for function, name in four_names {
    for input in 0..4 {
      if @lists(function, input) { draft.add(:depend([name], [four_names[input]])) }
    }
  }

  draft.add(:find(four_names[0], four_names[1]))
  if holds_c { draft.add(:hold([four_names[2]])) }
  Problem.of(draft)
}

fn Tangle.expect_fair_verdict(self, holds_c: Bool) {
  has_circle = [0, 1, 2, 3].any(variable => @leads(variable, variable))
  makes_sense = not has_circle and @leads(0, 1) and (not holds_c or @leads(0, 2))
  _ = @problem(holds_c) catch refusal {
    expect not makes_sense and (refusal is :circle(_)) == has_circle
    :circle(circle) = refusal else return
    stops = circle.filter_map(name => four_names.find(name))
    expect stops.size > 1 and stops.first() == stops.last()
    for at in 1..stops.size { expect @lists(stops[at - 1], stops[at]) }
    return
  }

  expect makes_sense
}

test "every list about four variables is accepted if it makes sense, and only then" {
  // Those in which b, c or d is its own input are left to the next test.
  for bits in 0..1 << 16 {
    if bits & 0b1000_0100_0010_0000 != 0 { continue }
    for holds_c in [false, true] { Tangle { bits }.expect_fair_verdict(holds_c) }
  }
}

test "a variable that's its own input is a circle, wherever it is" (bits: u16, holds_c: Bool) {
  Tangle { bits: Int(bits) | 1 << (5 * each(0..4)) }.expect_fair_verdict(holds_c)
}

// Each group is a Latin letter with its Greek twin, its Cyrillic twin, or both.
const twin_groups = """
  A\u{391}\u{410} B\u{392}\u{412} C\u{421} E\u{395}\u{415} H\u{397}\u{41d} I\u{399} K\u{39a}\u{41a}
  M\u{39c}\u{41c} N\u{39d} O\u{39f}\u{41e} P\u{3a1}\u{420} T\u{3a4}\u{422} X\u{3a7}\u{425} Y\u{3a5}
  Z\u{396} a\u{430} c\u{441} e\u{435} o\u{3bf}\u{43e} p\u{440} x\u{445} y\u{443}
  """

fn letters_of_three_alphabets() -> List<(Text, Char)> {
  var letters = List<(Text, Char)>()
  for code in 0..0x460 {
    c = Char.of(u32(code)) else continue
    if c is 'A'..='Z' | 'a'..='z' { letters.push(("Latin", c)) }
    if c is 'Α'..='Ρ' | 'Σ'..='Ω' | 'α'..='ω' { letters.push(("Greek", c)) }
    if c is 'Ѐ'..='џ' { letters.push(("Cyrillic", c)) }
  }

  letters
}

test "two names are refused just when they differ by a letter's twin" {
  set_time_limit(120s)
  (before, after) = each(("", ""), ("w", "w′_2"), ("w_", ""))
  groups = twin_groups.words().map(group => group.char_list())
  letters = letters_of_three_alphabets()
  for (alphabet, a) in letters {
    for (other_alphabet, b) in letters {
      if a == b { continue }
      (first, second) = ("{before}{a}{after}", "{before}{b}{after}")
      expected = if groups.any(group => group.has(a) and group.has(b)) {
        "{first} and {second} look alike, but differ in alphabet: "
          + "{alphabet} {a} and {other_alphabet} {b}"
      } else {
        "accepted"
      }

      expect refusal_of(problem_of, "top on {first}, {second}; find dtop/d{first}") == expected
    }
  }
}

test "a look-alike is named as the mistake, wherever it is" {
  text = each(
    "z on x, t; w on \u{445}; find dz/dt",
    "z on x; \u{445} on t; find dz/dt",
    "z on x; find dz/d\u{445}",
    "x on t; find d\u{445}/dt",
    "z on x, t; hold \u{445}; find dz/dt",
    "z on t; hold x, \u{445}",
  )
  expect refusal_of(problem_of, text).starts_with("x and \u{445} look alike")
}

test "the message on look-alikes has each pair of letters that differ, once" {
  expect refusal_of(problem_of, "z on Tau_oxo, \u{422}_\u{43e}x\u{43e}")
    .ends_with("alphabet: Greek \u{3a4} and Cyrillic \u{422}, Latin o and Cyrillic \u{43e}")
}

test "a Greek letter that's spelled out has look-alikes too" {
  expect refusal_of(problem_of, "z on chi', \u{441}hi'")
    .starts_with("chi′ and \u{441}hi′ look alike")
  expect refusal_of(problem_of, "z on v_Rh\u{43e}, v_Rho")
    .starts_with("v_Rh\u{43e} and v_Rho look alike")
  expect refusal_of(problem_of, "z on P, Rh\u{43e}; find dz/dP") == "accepted"
}

test "names that differ in more than their alphabets are accepted" {
  other = each("\u{445}'", "\u{445}1", "\u{425}", "\u{445}x", "x_\u{445}")
  expect refusal_of(problem_of, "z on x, {other}; find dz/dx") == "accepted"
}
