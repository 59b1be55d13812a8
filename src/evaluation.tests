// These follow a value from its digits, through the arithmetic, to how it's shown.
import random
import ./formulas
import ./rounding
import ./sample_formulas

type HasNames {}

// Like the program, this refuses a value with a name in it.
fn worked_out(text: Str) -> Value {
  formula = formulas.parse(text)
  if not formula.names.is_empty() { fail HasNames {} }
  rounding.checked(value_of(formula.expression(), Map(), :limited))
}

fn shown(text: Str) -> Text { "{rounding.shown(worked_out(text))}" }

test "a value has six significant digits, and a power of ten if it's very large or small" {
  for (text, expected) in [
    ("0", "0"),
    ("-0.0", "0"),
    ("2.50", "2.5"),
    (".5 + 5.", "5.5"),
    ("-2/3", "-0.666667"),
    ("120000", "120000"),
    ("999999.4", "999999"),
    ("999999.5", "1*10^6"),
    ("-exp(14)", "-1.2026*10^6"),
    ("0.0001", "0.0001"),
    ("0.00009999996", "0.0001"),
    ("0.0000999999", "9.99999*10^-5"),
    ("1.5/10^7", "1.5*10^-7"),
    ("1.234565", "1.23457"),
    ("1.234555 + 0.00001", "1.23457"),
    ("1.797693*10^308", "1.79769*10^308"),
    ("00{"123456789".repeat(20)}.5", "1.23457*10^179"),
    ("0.{"0".repeat(60)}{"987654321".repeat(9)}", "9.87654*10^-61"),
    ("1.0000000000000012345678900000000000000000000000009 - 1", "1.23457*10^-15"),
  ] {
    expect shown(text) == expected
  }
}

test "rounding noise is 0" {
  text = each(
    "sin(pi)",
    "cos(pi/2)",
    "tan(pi)",
    "sin(1000000*pi)",
    "0.1 + 0.2 - 0.3",
    "sqrt(0.3 - 0.2 - 0.1)",
    "sqrt(2)^2 - 2",
    "ln(e) - 1",
    "ln(49*(1/49))",
    "1000000.1 - 1000000 - 0.1",
    "sin(pi)*10^30",
    "4*atan(1) - pi",
  )
  expect shown(text) == "0"
}

test "rounding noise doesn't show in the last digits, or make a whole power undefined" {
  expect shown("1 + 10^-12 - 1") == "1*10^-12"
  expect shown("(-2)^(0.1*3*10)") == "-8"
  expect shown("(-1)^{each("(2/1.83*10*1.83)", "(2/1.83*(10*1.83))")}") == "1"
}

test "a small value isn't noise" {
  expect shown(each("10^-20", "sin(10^-20)", "atan(10^-20)", "3*10^-20 - 2*10^-20")) == "1*10^-20"
  expect shown("10^15 + 1 - 10^15") == "1"
  expect shown("sin(3.14159265)") == "3.58979*10^-9"
  expect shown("sin(10^15)") == "0.858273"
}

test "a tiny part keeps its digits, or at least a bound on its size" {
  expect shown(each("10^-400*10^200*10^200", "exp(-10^6)/exp(-10^6)", "10^200*sqrt(10^-400)"))
    == "1"
  expect shown("ln(exp(-1000))") == "-1000"
  expect worked_out(each("sqrt(-10^-400)", "(-2)^10^-400")) fails :undefined
  expect worked_out(each("1/10^-400", "10^400/10^399")) fails :too_large

  faint = "exp(-10^20)"
  expect shown(each(faint, "sqrt({faint})", "10^300*sin({faint})", "{faint} - {faint}^2")) == "0"
  expect shown(each("1 - {faint}", "2^{faint}")) == "1"
  expect worked_out(each("{faint}/{faint}^2", "ln({faint})", "{faint}^10^-20")) fails :too_inexact
}

test "values have the limits on noise, size and digits that README.md gives" {
  expect shown(each("1 + 10^-16 - 1", "exp(-1000)")) == "0"
  expect shown("1 + pi/10^12 - 1") == "3.14159*10^-12"
  expect shown("(1 + 10^-17)^10^17") == "2.71828"
  expect worked_out(each("exp(1000)", "9^9^9", "10^308 + 10^308")) fails :too_large
  expect worked_out(each("sin(10^20)", "(1 + 10^-27)^10^27", "(-1)^3^40")) fails :too_inexact
}

test "a difference is noise only if its terms are known well enough" {
  expect shown(each("1 + 10^-12 - 1 - 10^-12", "sin(10^12*pi)")) == "0"
  expect worked_out("(1 + 10^-25)^10^25 - 2.718281828") fails :too_inexact
  expect worked_out("(1 + 10^-40)^10^40 - 1") fails :too_inexact
}

test "a power never magnifies noise into 0, or into a size that's too large" {
  count = each(2..40)
  expect worked_out("(sqrt({count})^2/{count})^10^40") fails :too_inexact
}

test "a part that has lost its digits matters only if it's large enough to" {
  lost = "(exp(10^-14) - 1 - 10^-14)"
  expect shown(each("1 + {lost}", "1 - {lost}^2", "cos({lost})", "2^{lost}")) == "1"
  expect worked_out(
    each(lost, "1 + 10^28*{lost}", "1/{lost}", "ln({lost})", "{lost}^-1", "0^{lost}", "(-1)^{lost}")
  ) fails :too_inexact
}

test "what's undefined has no value, even by noise" {
  text = each(
    "tan(pi/2)",
    "tan(-7*pi/2)",
    "1/sin(pi)",
    "0/0",
    "0^0",
    "0^-1",
    "0*ln(0)",
    "ln(-1)",
    "sqrt(-1)",
    "(-8)^(1/3)",
    "atan(1/(0.1 + 0.2 - 0.3))",
  )
  expect worked_out(text) fails :undefined
}

test "a long chain of formulas doesn't lose a value that's accurate" {
  step = formulas.parse("2.5*x*(1 - x)").expression()
  var x = worked_out("0.1")
  for _ in 0..200 {
    x = value_of(step, Map.of_pairs([(Name { base: "x" }, x)]), :limited)
  }

  expect "{rounding.shown(x)}" == "0.6"
}

test "what's shown is what the model finds, to six digits" (seed: u64) {
  var rng = random.new(seed)
  for _ in 0..20 {
    expression = sample_formulas.expression(edit rng, depth: 4)
    for (x, y) in sample_formulas.points {
      model = sample_formulas.slope_at(expression, x, y) else continue
      known =
        Map.of([("x", x), ("y", y)], ((base, amount)) => (Name { base }, worked_out("{amount}")))
      found = value_of(expression, known, :limited) catch reason {
        // The model takes 0^0 to be 1.
        expect reason == :undefined and "{expression}".has('^')
        continue
      }

      read_back = worked_out("{rounding.shown(found)}").to_float()
      expect read_back.is_near(model.value, model.value.abs() * 0.000005)
    }
  }
}
