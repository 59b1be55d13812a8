import random
import ./formulas
import ./legibility { flaw, reading }
import ./math_reader { typed }
import ./sample_formulas

fn picture_of(text: Str) -> Drawing {
  Face { color: "black" }.set(formulas.parse(text).expression()).picture
}

test "a product has no sign unless its factors would run together" {
  expect reading(picture_of("2*pi*x*sin(y)*(x + 1)")) == "2πxsin(y)(x+1)"
  expect reading(picture_of("3*2^x*speed*t*-y")) == "3·2x·speed·t(−y)"
  expect reading(picture_of("-1.5*10^-7")) == "−1.5×10−7"
}

test "powers are raised, and fractions are stacked, with their minus in front" {
  expect typed(picture_of("x1^y^2")) == "x_1^(y^(2))"
  expect typed(picture_of("-2*x/sqrt(x + 1)")) == "-((2*x)/(sqrt(x+1)))"
  expect typed(picture_of("(1/x)^(2/3)")) == "(((1)/(x)))^(2/3)"
  expect reading(picture_of("cos(x)^2")) == "cos2(x)"
}

test "what's drawn is legible, and reads back with the same value" (seed: u64) {
  var rng = random.new(seed)
  for _ in 0..5 {
    expression = sample_formulas.expression(edit rng, depth: 4)
    picture = picture_of("{expression}")
    expect flaw(picture) is none
    read_back = formulas.parse(typed(picture)).expression()
    for (x, y) in sample_formulas.points {
      model = sample_formulas.slope_at(expression, x, y) else continue
      sample_formulas.expect_value(read_back, x, y, model.value)
    }
  }
}

test "the deepest nesting is legible too, and takes room in step with its length" {
  (before, after) = each(("y_g^", ""), ("1/(1+", ")"), ("sqrt(", ")"), ("(", "/y_g)^2"), ("-", ""))
  count = 199 / (before.size + after.size)
  picture = picture_of("{before.repeat(count)}x{after.repeat(count)}")
  expect flaw(picture) is none and picture.height < 200 * 10 and picture.width < 200 * 30
}

test "a product that's regrouped around a fraction keeps its value" {
  read_back = formulas.parse(typed(picture_of("y^(2/x*10*x)"))).expression()
  expect sample_formulas.slope_at(read_back, 1.83, -1.0)?.value == 1.0
}
