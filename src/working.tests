import ./plain_text
import ./samples { problem_of }

// What --text prints after the chain rule.
fn added(text: Str) -> List<Text> {
  problem = problem_of(text)
  printed = plain_text.sheet(problem, of(problem))
  printed.lines()[plain_text.chain_rule(problem).lines().size..].map(line => "{line}")
}

test "each branch with a formula is differentiated once, in order of first use" {
  expect added("u = t^2; y = 1 - u; z = x*y*s; x on u; w = z^2; s = r; find dz/dt") == [
    "∂z/∂x = y*s",
    "du/dt = 2*t",
    "∂z/∂y = x*s",
    "dy/du = -1",
    "∂z/∂t = y*s · dx/du · 2*t + x*s · (-1) · 2*t",
  ]
}

test "only a factor that's a sum or starts with a minus gets parentheses" {
  expect added("z = x^2 - x; x = 1/y; y = ln(u + 1); u = t^2 + t; find dz/dt").last()
    == "dz/dt = (2*x - 1) · (-1/y^2) · 1/(u + 1) · (2*t + 1)"
  expect added("z = x - t; x = t; find dz/dt").last() == "dz/dt = 1 · 1 + (-1)"
}

test "a direct branch keeps its subscript" {
  expect added("z = x*t; x = s + t; find dz/dt")
    == ["∂z/∂x = t", "∂x/∂t = 1", `(∂z/∂t)_{x} = x`, `(∂z/∂t)_{s} = t · 1 + x`]
}

test "the long formula isn't given again if nothing is new" {
  expect added("y = x^2 + x; find dy/dx") == ["dy/dx = 2*x + 1"]
  expect added("z on x; x on t; w = t; find dz/dt") == []
  expect added("z = x^2; x = t; hold x; find dz/dt") == []
  expect added("z = x - t; x = t; hold x; find dz/dt") == ["∂z/∂t = -1", `(∂z/∂t)_{x} = -1`]
}
