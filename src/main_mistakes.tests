// Runs the real main on lists that it has to refuse, and checks the reason that it gives.
import server/scenarios { read_file, run_command }
import ./main { expect_refusal, failure, with_tool }

test "a mistake in the statements exits with 1, and says where it is" with scenarios {
  with_tool(() => {
    expect run_command("-f -", input: "z on x\n\nx on\n")
      == failure(1, "line 3: a variable's name is missing")
    expect run_command("-f lesson 'find dz/dt' 'z on y'")
      == failure(1, "statement 2: z is already listed as depending on y")
    expect run_command("-f lesson 'find dz/dt' 't on z'")
      == failure(1, "the dependencies go in a circle: z on x on t on z")
  })
}

test "an unreadable statement or a wrong question gets its reason, and no formula" with scenarios {
  (arguments, reason) = each(
    ("'z of x'", "statement 1: expected a statement like 'z on x and y', 'find dz/dt' or 'hold y'"),
    (
      "'z on 2x'",
      "statement 1: '2x' can't be a variable's name; try one like x, x1, v_max or theta",
    ),
    ("'find z'", "statement 1: expected one derivative, as in 'find dz/dt'"),
    ("title", "statement 1: the title is missing"),
    ("'title A' 'title B'", "statement 2: the worksheet already has a title"),
    (
      "'find dz/dt' 'find dz/dx'",
      "statement 2: a worksheet has one derivative, and this is a second 'find'",
    ),
    ("'title A'", "name the derivative that you want, as in 'find dz/dt'"),
    ("'find dz/dz'", "the derivative needs two different variables, but both are z"),
    ("'find dz/dt' 'hold t'", "t is part of the derivative, so it can't be held fixed"),
    ("'find dx/dt' 'hold y'", "x doesn't depend on y, so there's no path through y to leave out"),
  )
  expect_refusal("-f lesson {arguments}", reason)
}

test "a stray word is refused, and doesn't become a variable" with scenarios {
  with_tool(() => {
    advice = "have no comma between them; add one if they're two variables"
    expect run_command("--text 'z on x, y' 'x on t only' 'y on t' 'find dz/dt'")
      == failure(1, "statement 2: 't' and 'only' {advice}")
    expect run_command("-f - -o sheet", input: "find dcost/dvolume\ncost on unit price, volume")
      == failure(1, "line 2: 'unit' and 'price' {advice}")
    expect read_file("sheet") is none
  })
}

test "two names that look alike are refused, so that no term is lost" with scenarios {
  with_tool(() => {
    expect run_command("--text 'z on x, Rho' 'x, P on t' 'find dz/dt'")
      == failure(1, "\u{3a1} and P look alike, but differ in alphabet: Greek \u{3a1} and Latin P")
    expect run_command("'z on x, y' '\u{445}, y on t' 'find dz/dt' -o sheet") == failure(
      1,
      "x and \u{445} look alike, but differ in alphabet: Latin x and Cyrillic \u{445}",
    )
    expect read_file("sheet") is none
  })
}

test "two variables that are run together are refused as a product" with scenarios {
  expect_refusal(
    "--text 'z = x^2 + xy' 'x = cos(t)' 'y = sin(t)' 'find dz/dt'",
    "'xy' looks like a product; write x*y, or give the variable another name",
  )
}

test "a missing * is refused, though the letters aren't all variables" with scenarios {
  (arguments, word) = each(
    ("'w = xe^(y/z)' 'x = t^2' 'y = 1 - t' 'z = 1 + 2*t'", "xe"),
    ("'w = πr^2*h' 'r, h on t'", "πr"),
    ("'w = x*siny' 'x, y on t'", "siny"),
    ("'w = v_0t + g*t^2/2' 'constant g'", "v_0t"),
    ("'w = prce*q' 'price, q on t'", "prce"),
  )
  reason = "'{word}' is only on the right of formulas; add the * if it's a product, "
    + "or else list it with 'on' or 'constant'"
  expect_refusal("--text {arguments} 'find dw/dt'", reason)
}

test "a mistake with a constant is refused by name" with scenarios {
  (arguments, reason) = each(
    (
      "'K = mass*v^2/2' 'v = 3*t' 'constant mass' 'find dK/dt' 'at t = 2'",
      "the point has no value for mass; give one with 'at'",
    ),
    (
      "'z on x, k' 'z = k*x' 'x on t' 'find dz/dt' 'constant k'",
      "k is a constant, so it can't be listed as an input with 'on'",
    ),
    (
      "'F = k*x^3 + kx' 'x on t' 'constant k' 'find dF/dt'",
      "'kx' looks like a product; write k*x, or give the variable another name",
    ),
    (
      "'U = m*g*h' 'h on t' 'constants m, gravity' 'find dU/dt'",
      "gravity is listed as a constant, but no formula uses it",
    ),
    (
      "'U = weight*h' 'weight = m*g' 'h on t' 'constants m, g' 'find dU/dt'",
      "the formula for weight has constants but no variable; write it out where weight is used, "
        + "or make weight a constant instead",
    ),
  )
  expect_refusal("--text {arguments}", reason)
}

test "a formula that's undefined is refused, with or without a point" with scenarios {
  (formula, flaw) = each(
    ("x/(2 - 2)", "divides by 2 - 2, which is 0"),
    ("x*0^0", "has 0^0"),
    ("(-8)^(1/3)*x", "has (-8)^(1/3)"),
    ("0*x/0", "divides by 0"),
  )
  rest = each("", "--text", "--text 'at x = 1'")
  expect_refusal("'y = {formula}' 'find dy/dx' {rest}", "y is undefined, since its formula {flaw}")
}

test "a point at which something has no value is refused" with scenarios {
  expect_refusal(
    "--text 'z = sqrt(x)' 'x = t^2 - 4' 'find dz/dt' 'at t = 2'",
    "at this point, dz/dx is undefined or infinite",
  )
  expect_refusal(
    "--text 'z = x*y' 'x = t^2' 'y on speed, t' 'y = speed*t' 'find dz/dt' 'at t = 1'",
    "the point has no value for speed; give one with 'at'",
  )
}
