// Random expressions for the other modules' tests.
import random
import ./expressions { Expression, Function }
import ./names { Name }

const numbers: List<Text> = ["0", "1", "1", "2", "2", "3", "10", "0.5", "1.25"]

fn leaf(edit rng: random.Rng) -> Expression {
  match rng.below(12) {
    0..=3 => :variable(Name { base: "x" })
    4 | 5 => :variable(Name { base: "y" })
    6 => :constant(if rng.below(2) == 0 { :pi } else { :e })
    else => :number(numbers[rng.below(numbers.size)])
  }
}

// An expression in x and y, with up to `depth` levels of operators.
pub fn expression(edit rng: random.Rng, depth: Int) -> Expression {
  if depth == 0 or rng.below(6) == 0 { return leaf(edit rng) }
  left = expression(edit rng, depth - 1)
  right = expression(edit rng, depth - 1)
  match rng.below(10) {
    0 => :sum(left, right)
    1 => :difference(left, right)
    2 | 3 => :product(left, right)
    4 => :quotient(left, right)
    5 => :power(left, right)
    6 => :power(left, leaf(edit rng))
    7 => :negative(left)
    else => :call(Function.all[rng.below(Function.all.size)], left)
  }
}
