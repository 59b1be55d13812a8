import random
import ./samples { problem_of, refusal_of }

test "a formula's inputs are its variables, in order of first appearance" {
  expect problem_of("z = y^2*x + y; y = s*t; x on t; find dz/dt").variables
    == problem_of("z on y, x; y on s, t; x on t; find dz/dt").variables
}

test "'on' statements give the inputs instead, before or after the formula" {
  text = each("z on y; z on x; z = x^2", "z = x^2; z on y, x", "z on y; z = x^2; z on x")
  problem = problem_of("{text}; find dz/dy")
  expect problem.variables[problem.top].inputs.map(input => problem.name(input).base) == ["y", "x"]
  expect refusal_of(problem_of, "{text.replace("^2", "*u")}; find dz/dy")
    == "the formula for z uses u, which isn't one of the inputs listed with 'on'"
}

test "a function has one formula, which can't go in a circle" {
  expect refusal_of(problem_of, "x1 = t; x_1 = t") == "x_1 already has a formula"
  expect refusal_of(problem_of, "z = z + t; find dz/dt")
    == "the dependencies go in a circle: z on z"
}

test "a formula's own words are variables only in a list with no formula" {
  word = each("pi", "e", "sin", "cos", "tan", "atan", "exp", "ln", "sqrt")
  expect refusal_of(problem_of, "z on t, {word}; find dz/dt") == "accepted"
  for use in ["w on {word}", "{word} on t", "{word} = t", "hold {word}"] {
    expect refusal_of(problem_of, "z = t; {use}; find dz/dt")
      .starts_with("{word} has its own meaning")
  }
}

test "a formula's names can't look like each other, or like its own words" {
  expect refusal_of(problem_of, "z = x*\u{445}; find dz/dx").starts_with("x and \u{445} look alike")
  expect refusal_of(problem_of, "z = e^x + \u{435}; find dz/dx")
    .starts_with("\u{435} and e look alike")
}

test "one-letter variables that are run together are refused, before the mistakes that follow" {
  (text, product) = each(
    ("z = xy; x, y on t", "x*y"),
    ("z on x, y; z = 1 + yxx", "y*x*x"),
    ("z = rθ + r*theta", "r*θ"),
    ("z = rtheta; w on r, θ", "r*θ"),
    ("z = at; a = t", "a*t"),
  )
  expect refusal_of(problem_of, "{text}; find dz/dt")
    .contains("looks like a product; write {product},")
}

test "a long name that isn't a product of variables is a variable, once it's listed" {
  text = each(
    "z = xu*y*x; xu on s",
    "z = x_y*x*y; x_y on s",
    "z = xy1*x*y; xy1 on s",
    "z = xy'*x*y; xy' on s",
    "z = tau*t*a*u*x",
    "z = x*y; xy = x",
  )
  expect refusal_of(problem_of, "{text}; find dz/dx") == "accepted"
}

// Each name is given with how many letters it has.
const sample_names: List<(Text, Int)> = [
  ("u", 1),
  ("u1", 1),
  ("v_0", 1),
  ("u''", 1),
  ("theta", 1),
  ("Omega'_12", 1),
  ("\u{b5}", 1),
  ("e\u{301}", 1),
  ("温", 1),
  ("ue", 2),
  ("u_k", 2),
  ("v_0t", 2),
  ("uv'", 2),
  ("uv1", 2),
  ("πr", 2),
  ("u_phi", 2),
  ("eˣ", 2),
  ("温度", 2),
  ("sinu", 4),
  ("thetas", 6),
]

test "a name of several letters has to stand somewhere besides the right of formulas" {
  (name, letters) = sample_names[each(0..sample_names.size)]
  start = "z = x*{name}; x on t"
  for place in ["", "w = {name}^2", "title {name}", "# {name} on t"] {
    verdict = refusal_of(problem_of, "{start}; {place}; find dz/dt")
    expect if letters > 1 { verdict.contains("add the *") } else { verdict == "accepted" }
  }

  for place in [
    "{name} on t",
    "z on x, {name}",
    "{name} = t",
    "constant {name}",
    "hold {name}",
    "at {name} = 1",
  ] {
    expect refusal_of(problem_of, "{start}; {place}; find dz/dt") == "accepted"
    expect refusal_of(problem_of, "{place}; {start}; find dz/dt") == "accepted"
  }

  expect refusal_of(problem_of, "{start}; find dz/d{name}") == "accepted"
}

test "a point gives each value and rate once, and only where there's no formula" {
  (point, verdict) = each(
    ("at x = 1, t = 2; at dx/dt = 3, dt/ds1 = 4, s1 = 5", "accepted"),
    ("at s1 = 1; at s_1 = 1", "the point already gives s_1"),
    ("at dx/dt = 1, ∂x/∂t = 1", "the point already gives dx/dt"),
    ("at z = 1", "the point can't give z, since that comes from the formula for z"),
    ("at dz/dx = 1", "the point can't give dz/dx, since that comes from the formula for z"),
    ("at dx/ds1 = 1", "the point can't give dx/ds_1, since s_1 isn't an input of x"),
    ("at dt/dx = 1", "the point can't give dt/dx, since x isn't an input of t"),
    ("at q = 1", "q isn't in any of the dependencies"),
    ("at dx/dq = 1", "q isn't in any of the dependencies"),
  )
  expect refusal_of(problem_of, "{point}; z = x^2; x on t; t on s1; find dz/dt") == verdict
}

test "a point's names are checked, even with no formula" {
  expect refusal_of(problem_of, "z on e; at dz/de = 1; find dz/de")
    .starts_with("e has its own meaning")
  expect refusal_of(problem_of, "z on x; at \u{445} = 1; find dz/dx")
    .starts_with("x and \u{445} look alike")
  expect refusal_of(problem_of, "z = xy; at x = 1, y = 2; find dz/dx").contains("write x*y")
}

test "a constant is no variable, wherever it's named, and the others keep their order" {
  before = each(0..5)
  var lines: List<Text> = ["y = k*s*L", "z on y, x", "z = L*x", "x on t, s"]
  lines.insert(before, "constant L")
  problem = problem_of("{lines.join(";")}; hold y; constants k, L; find dz/dt")
  typed = problem_of("y = 2*s*3; z on y, x; z = 3*x; x on t, s; hold y; find dz/dt")
  expect problem.variables == typed.variables
  expect (problem.top, problem.wanted) == (typed.top, typed.wanted)
  expect problem.givens.constants.map(name => name.base) == ["L", "k"]
}

test "a constant can't do what a variable does" {
  (text, reason) = each(
    ("z on x, k; find dz/dt", "be listed as an input with 'on'"),
    ("w on k; find dz/dt", "be listed as an input with 'on'"),
    ("k on t; find dz/dt", "depend on anything"),
    ("k = 2*t; find dz/dt", "have a formula"),
    ("hold k; find dz/dt", "be held fixed"),
    ("find dz/dk", "be part of a derivative"),
    ("find dk/dt", "be part of a derivative"),
    ("at dk/dt = 0; find dz/dt", "be part of a derivative"),
    ("at dx/dk = 0; find dz/dt", "be part of a derivative"),
  )
  expect refusal_of(problem_of, "z = k*x; x on t; {text}; constant k")
    == "k is a constant, so it can't {reason}"
}

test "of several mistakes, the same one is always reported first" {
  // Each is reported while it's there, though those after it are there too, and are listed first.
  mistakes: List<(Text, Text)> = [
    ("hold P, Rho", "P and \u{3a1} look alike"),
    ("hold sin", "sin has its own meaning"),
    ("a = xt", "'xt' looks like a product"),
    ("b = word", "'word' is only on the right"),
    ("c = k", "the formula for c has constants but no variable"),
    ("constant m", "m is listed as a constant, but"),
    ("x on k", "k is a constant, so it can't be listed as an input"),
    ("k on t", "k is a constant, so it can't depend on anything"),
    ("f on x; f = t", "the formula for f uses t"),
    ("at z = 1", "the point can't give z"),
    ("g = t/0", "g is undefined"),
    ("h on h", "the dependencies go in a circle"),
    ("hold q", "q isn't in any of the dependencies"),
  ]
  first = each(0..mistakes.size)
  listed = mistakes[first..].reversed().map(((text, _)) => text).join("; ")
  expect refusal_of(problem_of, "z = x*k; x on t; constant k; find dz/dt; {listed}")
    .starts_with(mistakes[first].1)
}

test "a constant needs a formula, and a formula needs a variable" {
  expect refusal_of(
    problem_of,
    "{each("z on t", "z = t", "z = t; at k = 1")}; constant k; find dz/dt",
  ) == "k is listed as a constant, but no formula uses it"
  expect refusal_of(
    problem_of,
    "z = w*t; {each("w = m*g", "w on t; w = m*g")}; constants m, g; find dz/dt",
  ).starts_with("the formula for w has constants but no variable")
}

test "a constant's name is checked as a variable's is" {
  expect refusal_of(problem_of, "z = kx; x on t; constant k; find dz/dt").contains("write k*x")
  expect refusal_of(problem_of, "z = nR*t; constants n, R; find dz/dt").contains("write n*R")
  expect refusal_of(problem_of, "z = P*t; constant Rho; find dz/dt")
    .starts_with("P and \u{3a1} look alike")
  expect refusal_of(problem_of, "z = e*t; constant e; find dz/dt")
    == "e has its own meaning in a list with a "
      + "formula or point, so it can't be one of your constants"
  expect refusal_of(problem_of, "z = omega*k1*t; constants ω, k_1; find dz/dt") == "accepted"
}

// Puts the part at a random depth of a formula that's otherwise defined for some x.
fn around(part: Str, edit rng: random.Rng) -> Text {
  frames: List<Text> = [
    "0*#", "x - #", "-#", "x^#", "#^x", "#^3", "x/(x + #)", "atan(#)", "(x - x)*#", "k*#",
    "10^400 + #", "sin(10^20)*#", "# - 9^9^9^9",
  ]
  var formula: Text = part
  for _ in 0..rng.below(4) {
    formula = frames[rng.below(frames.size)].replace("#", "({formula})")
  }

  "w = {formula} + k*x; constant k; z = x^2; find dz/dx"
}

test "a numeric part that's undefined, or a divisor that's 0, is refused wherever it is" (
  seed: u64,
) {
  var rng = random.new(seed)
  for part in [
    "0^0",
    "0^-pi",
    "(-8)^(1/3)",
    "(-2)^pi",
    "sqrt(-1)",
    "ln(0)",
    "ln(1 - e)",
    "tan(pi/2)",
    "1/0",
    "ln(-10^400)",
    "sqrt(-10^-400)",
    "sqrt(1 - (1 + 10^-40))",
    "x/0",
    "k/-0.0",
    "x/sin(pi)",
    "x/ln(1)",
    "x/(0.1 + 0.2 - 0.3)",
    "x/(sqrt(2)^2 - 2)",
    "x/(10^400 - 10^400)",
    "x/(0*9^9^9^9)",
    "sin(10^20)/0",
  ] {
    expect refusal_of(problem_of, around(part, edit rng))
      .starts_with("w is undefined, since its formula ")
  }
}

test "a part that isn't surely undefined is accepted, however large or small" (seed: u64) {
  var rng = random.new(seed)
  for part in [
    "0^2",
    "0/2",
    "sqrt(0)",
    "(-8)^(6/3)",
    "10^400",
    "9^9^9^9",
    "x/10^400",
    "x/10^-400",
    "ln(10^-400)",
    "(10^-400)^0",
    "x/exp(-10^20)",
    "x/sin(10^20)",
    "x/(1 + 10^-40 - 1)",
    "ln(10^20 + 1 - 10^20)",
    "x/(x - x)",
    "x/(0*k)",
    "ln(k - k)",
    "0^x",
  ] {
    expect refusal_of(problem_of, around(part, edit rng)) == "accepted"
  }
}
