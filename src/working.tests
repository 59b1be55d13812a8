import random
import ./plain_text
import ./point
import ./refusals { Refusal }
import ./sample_formulas
import ./samples { problem_of, refusal_of }

// What --text prints after the chain rule.
fn added(text: Str) -> List<Text> {
  problem = problem_of(text)
  printed = plain_text.sheet(problem, of(problem, point.of(problem)))
  printed.lines()[plain_text.chain_rule(problem).lines().size..].map(line => "{line}")
}

test "each branch with a formula is differentiated once, in order of first use" {
  expect added("u = t^2; y = 1 - u; z = x*y*s; x on u; w = z^2; s = r; find dz/dt") == [
    "∂z/∂x = y*s",
    "du/dt = 2*t",
    "∂z/∂y = x*s",
    "dy/du = -1",
    "∂z/∂t = y*s · dx/du · 2*t + x*s · (-1) · 2*t",
  ]
}

test "only a factor that's a sum or starts with a minus gets parentheses" {
  expect added("z = x^2 - x; x = 1/y; y = ln(u + 1); u = t^2 + t; find dz/dt").last()
    == "dz/dt = (2*x - 1) · (-1/y^2) · 1/(u + 1) · (2*t + 1)"
  expect added("z = x - t; x = t; find dz/dt").last() == "dz/dt = 1 · 1 + (-1)"
}

test "a direct branch keeps its subscript" {
  expect added("z = x*t; x = s + t; find dz/dt")
    == ["∂z/∂x = t", "∂x/∂t = 1", `(∂z/∂t)_{x} = x`, `(∂z/∂t)_{s} = t · 1 + x`]
}

test "the long formula isn't given again if nothing is new" {
  expect added("y = x^2 + x; find dy/dx") == ["dy/dx = 2*x + 1"]
  expect added("z on x; x on t; w = t; find dz/dt") == []
  expect added("z = x^2; x = t; hold x; find dz/dt") == []
  expect added("z = x - t; x = t; hold x; find dz/dt") == ["∂z/∂t = -1", `(∂z/∂t)_{x} = -1`]
}

test "a value or a total is left out if it only repeats an earlier step" {
  expect added("y = x^2; find dy/dx; at x = 3") == ["y = 9", "dy/dx = 2*x = 6"]
  expect added("y on x; find dy/dx; at dy/dx = -1/4") == ["dy/dx = -0.25"]
  expect added("z = x^2; x = t; hold x; find dz/dt; at t = 2") == ["z = 4", "x = 2"]
  expect added("z = 2*x; x = 3*t; find dz/dt; at t = 1")[2..]
    == ["dz/dx = 2", "dx/dt = 3", "dz/dt = 2 · 3", "dz/dt = 6"]
  expect added("z = x - t; x = t; hold x; find dz/dt; at t = 1")[2..]
    == ["∂z/∂t = -1", `(∂z/∂t)_{x} = -1`]
  expect added("z = -x*t; x = t; hold x; find dz/dt; at t = 1")[2..]
    == ["∂z/∂t = -x = -1", `(∂z/∂t)_{x} = -x`, `(∂z/∂t)_{x} = -1`]
}

test "the total is rounded only when it's shown, and has no noise" {
  rates = "z on x, y; x, y on t; find dz/dt; at dx/dt = 1, dy/dt = -1"
  expect added("{rates}; at dz/dx = 1.0000004, dz/dy = 1") == ["dz/dt = 1 · 1 + 1 · (-1) = 4*10^-7"]
  expect added("{rates}; at dz/dx = 0.1 + 0.2, dz/dy = 0.3") == ["dz/dt = 0.3 · 1 + 0.3 · (-1) = 0"]
}

test "all that's missing is named, and nothing that isn't needed" {
  expect refusal_of(added, "z = x*y; x, y on t; x on s; w = k*z; find dz/dt; at y = 1, dy/dt = 1")
    == "the point has no value for x, k, ∂x/∂t; give one with 'at'"
  expect refusal_of(
    added,
    "z on x, y; x, y on t; t on s; hold y; find dz/dt; at dz/dx = 1, dx/dt = 1",
  ) == "accepted"
}

test "what's undefined is named, whether or not a term has it" {
  (text, what) = each(
    ("z = tan(t); at t = pi/2", "z"),
    ("z = t/t; at t = 0", "z"),
    ("z = t; w = ln(t); at t = 0", "w"),
    ("z on t; at dz/dt = 1, t = 1/0", "t"),
    ("z on t; at dz/dt = sqrt(-1)", "dz/dt"),
    ("z = sqrt(t^2); at t = 0", "dz/dt"),
    ("z = x^t; at x = -2, t = 2", "∂z/∂t"),
    ("z = x^(1/3); x = t^3; at t = 0", "dz/dx"),
  )
  expect refusal_of(added, "{text}; find dz/dt") == "at this point, {what} is undefined or infinite"
}

test "a branch that's in no term needs no value" {
  expect added("z = sqrt(x) + t; x = t; hold x; find dz/dt; at t = 0").last() == `(∂z/∂t)_{x} = 1`
  expect added("z = t^n; find dz/dt; at t = -2, n = 3").last() == "∂z/∂t = n*t^(n - 1) = 12"
}

test "a derivative or a term may have a part that's too large to show" {
  expect added("y = (x/a)^102; find dy/dx; at x = 8900, a = 10000").last()
    == "∂y/∂x = 102*x^101/a^102 = 7.88843*10^-8"
  rates = "dz/dx = 10^200, dx/du = 10^200, du/dt = 10^-300"
  expect added("z on x; x on u; u on t; find dz/dt; at {rates}")[0].ends_with(" = 1*10^100")
}

test "a total that's too large is refused" {
  expect refusal_of(added, "z on x; x on t; find dz/dt; at dz/dx = 10^200, dx/dt = 10^200")
    == "at this point, dz/dt is too large to work out"
}

// Takes x0 to the variable with the number `steps`.
fn logistic(rate: Str, start: Str, steps: Int) -> Text {
  chain = List.filled_by(steps, at => "x{at + 1} = {rate}*x{at}*(1 - x{at})")
  "{chain.join("; ")}; at x0 = {start}; find dx{steps}/dx0"
}

test "a long chain of formulas has the right digits" {
  (rate, steps, last, total) = each(
    ("3.9", 20, "0.292551", "38190.3"),
    ("3.9", 50, "0.368233", "4.44977*10^12"),
    ("2.5", 100, "0.6", "2.36658*10^-30"),
  )
  lines = added(logistic(rate, "0.2", steps))
  expect lines[steps - 1] == "x_{steps} = {last}"
  expect lines[lines.size - 1].ends_with(" = {total}")
}

test "a chain that loses too many digits is refused, but one that's exact loses none" {
  expect refusal_of(added, logistic("3.9", "0.2", 200))
    == "at this point, x_90 loses too many digits to rounding"
  expect added(logistic("4", "0.75", 200)).last()?.ends_with(" = 1.60694*10^60") == true
}

test "a formula doesn't make wrong digits out of another's small difference" {
  energy = "g = 1/sqrt(1 - v^2/c^2) - 1; K = m*c^2*g; find dK/dv; at m = 1, c = 299792458, v = 100"
  expect added(energy)[..2] == ["g = 5.56325*10^-14", "K = 5000"]
  expect added("{logistic("2.5", "0.3", 30)}; g = x30 - 0.6")[30] == "g = 9.29388*10^-11"
}

test "a derivative of ordinary size isn't 0 because a part of it is tiny" {
  (power, point, slope) =
    each((102, "x = 0.00089, a = 0.001", "0.788843"), (12, "x = 10^-29, a = 10^-25", "1.2*10^-18"))
  expect added("y = (x/a)^{power}; find dy/dx; at {point}").last()
    == "∂y/∂x = {power}*x^{power - 1}/a^{power} = {slope}"
}

test "a value that's itself tiny is 0, and doesn't stop a sum" {
  x = each("40", "10^10", "10^100")
  expect added("y = x + exp(-x^2); find dy/dx; at x = {x}").last()
    == "dy/dx = 1 - 2*x*exp(-x^2) = 1"
  expect added("y = x*exp(-x^2); find dy/dx; at x = {x}")
    == ["y = 0", "dy/dx = exp(-x^2) - 2*x^2*exp(-x^2) = 0"]
}

test "constants that nearly cancel lose no more digits than typed numbers do" {
  (values, total) =
    each(("a = 10^16 + 1, b = 10^16", "1"), ("a = 1.00000000000123456, b = 1", "1.23456*10^-12"))
  expect added("z = (a - b)*t; constants a, b; find dz/dt; at t = 1, {values}").last()
    == "dz/dt = a - b = {total}"
}

test "a derivative with a constant has to be defined as it's shown" {
  power = "z = t^n; constant n; find dz/dt"
  expect added("{power}; at t = -2, n = 1 + 2").last() == "dz/dt = n*t^(n - 1) = 12"
  expect refusal_of(added, "{power}; at t = 0, n = 1")
    == "at this point, dz/dt is undefined or infinite"
}

fn total_for(text: Str) -> Expression? {
  problem = problem_of(text) catch Refusal.undefined(_, _) { return none }
  of(problem, point.of(problem)).total?.value catch _ { none }
}

test "a total is the same as with the constant's value typed in" (seed: u64) {
  var rng = random.new(seed)
  amounts: List<Text> = ["0", "1", "-2", "0.5", "1/3", "1 - pi", "10^16 + 1", "1.0000000000012345"]
  for amount in amounts {
    top = "z = ({sample_formulas.expression(edit rng, depth: 3)})*x + y"
    rest = "x on t; find dz/dt; at x = {amounts[rng.below(amounts.size)]}, dx/dt = 3"
    total = total_for("{top}; constant y; at y = {amount}; {rest}") else continue
    if top.replace("y", "({amount})").size > 200 { continue }
    expect total_for("{top.replace("y", "({amount})")}; {rest}") == total
  }
}

const extremes: List<Text> = [
  "0",
  "-1",
  "1/3",
  "pi/2",
  "2^53",
  "10^16",
  "10^-16",
  "10^308",
  "-10^-308",
  "10^-400",
  "exp(-10^20)",
  "1.003958333333333",
  "9".repeat(60),
  "0.{"0".repeat(60)}7",
]

test "no formula or value crashes the working, however extreme" (seed: u64) {
  var rng = random.new(seed)
  for amount in extremes {
    for operator in ["+", "-", "*", "/", "^"] {
      operand = if rng.below(2) == 0 { "y" } else { "({sample_formulas.expression(edit rng, 2)})" }
      step = operator + operand
      formula = "x{step.repeat(min(1 + rng.below(40), 190 / step.size))} + y"
      point = "at y = {amount}, x = {extremes[rng.below(extremes.size)]}"
      verdict = refusal_of(added, "z = {formula}; constant y; find dz/dx; {point}")
      expect verdict == "accepted"
        or verdict.starts_with("at this point, ")
        or verdict.starts_with("z is undefined, ")
    }
  }
}
