// Random expressions for the other modules' tests, and a plain model of their values.
import math
import random
import ./expressions { Expression, Function }
import ./names { Name }
import ./undefined

const numbers: List<Text> = ["0", "1", "1", "2", "2", "3", "10", "0.5", "1.25"]

fn leaf(edit rng: random.Rng) -> Expression {
  match rng.below(12) {
    0..=3 => :name(Name { base: "x" })
    4 | 5 => :name(Name { base: "y" })
    6 => :named_number(if rng.below(2) == 0 { :pi } else { :e })
    else => :number(numbers[rng.below(numbers.size)])
  }
}

// An expression in x and y, with up to `depth` levels of operators.
pub fn expression(edit rng: random.Rng, depth: Int) -> Expression {
  if depth == 0 or rng.below(6) == 0 { return leaf(edit rng) }
  left = expression(edit rng, depth - 1)
  right = expression(edit rng, depth - 1)
  match rng.below(10) {
    0 => :sum(left, right)
    1 => :difference(left, right)
    2 | 3 => :product(left, right)
    4 => :quotient(left, right)
    5 => :power(left, right)
    6 => :power(left, leaf(edit rng))
    7 => :negative(left)
    else => :call(Function.all[rng.below(Function.all.size)], left)
  }
}

// Like `expression`, but never one that the program refuses as undefined at every point.
pub fn defined_expression(edit rng: random.Rng, depth: Int) -> Expression {
  loop {
    drawn = expression(edit rng, depth)
    if undefined.find(drawn) is none { return drawn }
  }
}

pub const points: List<(F64, F64)> = [(0.73, 1.37), (-1.21, 0.59), (1.83, -0.67), (-0.41, -2.17)]

// A value, and how fast it changes with x.
pub data Dual { value: F64, slope: F64 = 0.0 }

fn Dual.through(self, value: F64, slope: F64) -> Dual {
  Dual { value, slope: if @slope == 0.0 { 0.0 } else { slope * @slope } }
}

fn called(function: Function, a: Dual) -> Dual {
  u = a.value
  match function {
    :sin => a.through(u.sin(), u.cos())
    :cos => a.through(u.cos(), -u.sin())
    :tan => a.through(u.tan(), 1.0 + u.tan() * u.tan())
    :atan => a.through(u.atan(), u.atan().cos().powi(2))
    :exp => a.through(u.exp(), u.exp())
    :ln => a.through(u.ln(), 1.0 / u)
    :sqrt => a.through(u.sqrt(), 0.5 / u.sqrt())
  }
}

fn raised(a: Dual, b: Dual) -> Dual {
  // Rounding noise mustn't make a whole power of a negative number undefined.
  is_whole = a.value < 0.0 and b.value.is_near(b.value.round(), 0.000_000_000_001)
  value = a.value.pow(if is_whole { b.value.round() } else { b.value })
  by_base = a.through(value, b.value * value / a.value)
  Dual { value, slope: by_base.slope + b.through(value, value * a.value.ln()).slope }
}

// Works with plain floats, and gives up if `is_usable` refuses any step.
fn dual(expression: Expression, x: F64, y: F64, is_usable: fn(Dual) -> Bool) -> Dual? {
  found: Dual = match expression {
    :number(digits) => Dual { value: try digits.to_float() }
    :named_number(named) => Dual { value: if named == :pi { math.pi } else { F64(1).exp() } }
    :name(name) => if name.base == "x" { Dual { value: x, slope: 1.0 } } else { Dual { value: y } }
    :call(function, a) => called(function, try dual(a, x, y, is_usable))
    :negative(a) => {
      inner = try dual(a, x, y, is_usable)
      inner.through(-inner.value, -1.0)
    }
    :power(l, r) | :product(l, r) | :quotient(l, r) | :sum(l, r) | :difference(l, r) => {
      (a, b) = (try dual(l, x, y, is_usable), try dual(r, x, y, is_usable))
      match expression {
        :power(_, _) => raised(a, b)
        :product(_, _) => Dual {
          value: a.value * b.value,
          slope: a.slope * b.value + a.value * b.slope,
        }
        :quotient(_, _) => Dual {
          value: a.value / b.value,
          slope: (a.slope - a.value / b.value * b.slope) / b.value,
        }
        :sum(_, _) => Dual { value: a.value + b.value, slope: a.slope + b.slope }
        else => Dual { value: a.value - b.value, slope: a.slope - b.slope }
      }
    }
  }

  if is_usable(found) { found } else { none }
}

// A model of values and derivatives, with no algebra. It returns none where a step is undefined,
// or is so large or so near 0 that plain floats couldn't be trusted.
pub fn slope_at(expression: Expression, x: F64, y: F64) -> Dual? {
  dual(expression, x, y, step => {
    (step.value == 0.0 or 0.0001 < step.value.abs() < 10_000.0) and step.slope.abs() < 10_000.0
  })
}

pub fn expect_value(expression: Expression, x: F64, y: F64, expected: F64) {
  found = dual(expression, x, y, _ => true)?.value else panic("every step is usable")
  if not found.is_near(expected, 0.000001 * (1.0 + expected.abs())) {
    panic("{expression} is {found} at ({x}, {y}), and not {expected}")
  }
}
