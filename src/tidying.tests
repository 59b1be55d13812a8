import random
import ./formulas
import ./sample_formulas { slope_at }

fn tidied(text: Str, style: Style = :fractions) -> Text {
  "{style.sum(algebra.of(formulas.parse(text).expression()))}"
}

test "numbers are combined, and come first" {
  expect tidied("x*2*y*3") == "6*x*y"
  expect tidied("sin(x)*y*pi*10^23*4/6") == "2*10^23*pi*y*sin(x)/3"
  expect tidied("3*(2*x + 1) + 1") == "6*x + 4"
  expect tidied("x/4 + y/3", :decimals) == "0.25*x + y/3"
}

test "like terms and like factors are combined, in any order" {
  expect tidied("x*y + y*x - sin(x + y) + sin(y + x)") == "2*x*y"
  expect tidied("x*y*x/y^3") == "x^2/y^2"
  expect tidied("sqrt(2*x)*3*sqrt(2*x)") == "6*x"
}

test "there's no needless 0, 1, double minus or parenthesis" {
  expect tidied("0*y + 1*x^1/1 - 0 + ln(1)") == "x"
  expect tidied("y^0*ln(e)*cos(0)*1^x") == "1"
  expect tidied("--x - -y + -(2*u)") == "x + y - 2*u"
  expect tidied("-y*(-x + 1)") == "y*(x - 1)"
  expect tidied("(-2*(-x - 1))") == "2*(x + 1)"
}

test "a root isn't cancelled where that would lose a sign" {
  expect tidied(each("sqrt(x^2)", "(x^2)^0.5")) == "sqrt(x^2)"
  expect tidied("sqrt(x*y)") == "sqrt(x*y)"
}

test "what's undefined or enormous is left as it is" {
  text = each("1/0", "9^387420489", "sqrt(-1)", "ln(0)")
  expect tidied(text) == text
}

test "tidying keeps the value wherever there was one" (seed: u64, style: Style) {
  var rng = random.new(seed)
  for _ in 0..20 {
    expression = sample_formulas.expression(edit rng, depth: 4)
    tidy = style.sum(algebra.of(expression))
    for (x, y) in sample_formulas.points {
      before = slope_at(expression, x, y) else continue
      sample_formulas.expect_value(tidy, x, y, before.value)
    }
  }
}
