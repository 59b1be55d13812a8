import random
import ./formulas
import ./sample_formulas { expect_value, slope_at }

fn by_x(text: Str) -> Text { "{derivative(formulas.parse(text), Name { base: "x" })}" }

test "derivatives are written as in a textbook" {
  for (formula, expected) in [
    ("x^2*y", "2*x*y"),
    ("y^2", "0"),
    ("x^2 + 5*x - 7", "2*x + 5"),
    ("-x^2", "-2*x"),
    ("1/x", "-1/x^2"),
    ("y/x^2", "-2*y/x^3"),
    ("4/3*pi*x^3", "4*pi*x^2"),
    ("pi*x^2*y/3", "2*pi*x*y/3"),
    ("4.9*x^2", "9.8*x"),
    ("0.123456789*x^2", "0.246913578*x"),
    ("0.1*x + 0.2*x - 0.3*x", "0"),
    ("(x^2 + 1)^3", "6*x*(x^2 + 1)^2"),
    ("(1 - x)^2", "-2*(1 - x)"),
    ("sqrt(x)", "1/(2*sqrt(x))"),
    ("sqrt(x^2 + y^2)", "x/sqrt(x^2 + y^2)"),
    ("x*sqrt(x)", "3*sqrt(x)/2"),
    ("x^(1/3)", "1/(3*x^(2/3))"),
    ("sin(x^2)", "2*x*cos(x^2)"),
    ("-y*cos(x)", "y*sin(x)"),
    ("tan(x)", "1/cos(x)^2"),
    ("atan(2*x)", "2/(1 + 4*x^2)"),
    ("ln(3*x)", "1/x"),
    ("x*ln(x)", "ln(x) + 1"),
    ("exp(x*y)", "y*exp(x*y)"),
    ("e^(-x)", "-e^-x"),
    ("3*2^x", "3*ln(2)*2^x"),
    ("x^y", "y*x^(y - 1)"),
    ("x^x", "x^x + x^x*ln(x)"),
    ("sin(x)^2 + cos(x)^2", "0"),
  ] {
    expect by_x(formula) == expected
  }
}

test "a derivative, typed back in, has the slope that the model finds" (seed: u64) {
  var rng = random.new(seed)
  for _ in 0..20 {
    expression = sample_formulas.expression(edit rng, depth: 4)
    text = by_x("{expression}")
    if text.size > 200 { continue }
    typed = formulas.parse(text).expression()
    for (x, y) in sample_formulas.points {
      if slope_at(expression, x, y) is some(model) { expect_value(typed, x, y, model.slope) }
    }
  }
}

test "no derivative has a needless 0, 1 or minus" (seed: u64) {
  var rng = random.new(seed)
  for _ in 0..20 {
    text = " {by_x("{sample_formulas.expression(edit rng, depth: 4)}")} "
    for needless in [
      "--", "- -", "+ -", "*-", "/-", " 1*", "(1*", "-1*", "*1 ", "/1 ", "^1 ", "^0 ", " 0*",
      "+ 0 ",
    ] {
      expect not text.contains(needless)
    }
  }
}
