// Works expressions out in floats, and keeps rounding noise from showing. Each value carries a
// bound on its rounding error, and stands for the shortest decimal within that bound, such as 0.
import math
import ./expressions { Expression, Function }
import ./names { Name }

// Either it's exactly 0, or its error is less than its size.
pub type Value { amount: F64, error: F64 = 0.0 }

pub table NoValue | reason: Str {
  undefined       | "is undefined or infinite"
  too_large       | "is too large to work out"
  too_inexact     | "loses all its digits to rounding"
}

pub const zero: Value = Value { amount: 0.0 }
pub const one: Value = Value { amount: 1.0 }

// Floats have every whole number below this.
const wholes_end = 9_007_199_254_740_992.0

// An angle that's less certain than this has no sine worth showing.
const most_angle_error = 0.001

// `carried` is the error that comes from the operands.
fn rounded(amount: F64, carried: F64 = 0.0, is_exact: Bool = false) -> Value {
  if not amount.is_finite() { fail NoValue.too_large }
  if amount.abs() < F64.smallest_normal() { return zero }
  error = carried + if is_exact { 0.0 } else { amount.abs() * F64.epsilon() }
  if not (error < amount.abs()) { fail NoValue.too_inexact }
  Value { amount, error }
}

// Like `rounded`, for a step that can give 0 though none of its operands is 0.
fn rounded_or_zero(amount: F64, carried: F64, is_exact: Bool = false) -> Value {
  if amount.abs() * (1.0 - F64.epsilon()) <= carried {
    zero
  } else {
    rounded(amount, carried, is_exact)
  }
}

fn Value.negated(self) -> Value { Value { ..self, amount: -@amount } }

pub fn Value.plus(self, other: Value) -> Value {
  sum = @amount + other.amount
  is_exact = sum - @amount == other.amount and sum - other.amount == @amount
  rounded_or_zero(sum, @error + other.error, is_exact)
}

pub fn Value.times(self, other: Value) -> Value {
  product = @amount * other.amount
  carried = @error * other.amount.abs() + other.error * @amount.abs() + @error * other.error
  rounded(product, carried, is_exact: @amount.mul_add(other.amount, -product) == 0.0)
}

fn Value.over(self, other: Value) -> Value {
  if other.amount == 0.0 { fail NoValue.undefined }
  quotient = @amount / other.amount
  carried = (@error + other.error * quotient.abs()) / (other.amount.abs() - other.error)
  rounded(quotient, carried, is_exact: quotient.mul_add(other.amount, -@amount) == 0.0)
}

// How far off the logarithm of its size may be.
fn Value.log_error(self) -> F64 { -(-@error / @amount.abs()).log1p() }

fn Value.raised(self, exponent: Value) -> Value {
  if @amount == 0.0 {
    if exponent.amount <= 0.0 { fail NoValue.undefined }
    return zero
  }

  count = exponent.amount.round()
  if @amount < 0.0 {
    if (count - exponent.amount).abs() > exponent.error { fail NoValue.undefined }
    if exponent.error >= 0.5 { fail NoValue.too_inexact }
    size = @negated().raised(Value { amount: count })
    return if count.floor_mod(2.0) == 0.0 { size } else { size.negated() }
  }

  power = @amount.pow(exponent.amount)
  log_error =
    (exponent.amount.abs() + exponent.error) * @log_error() + @amount.ln().abs() * exponent.error
  is_exact = @amount == @amount.round() and exponent.amount == count and 1.0 <= power < wholes_end
  rounded(power, power * log_error.expm1(), is_exact)
}

fn Value.through(self, function: Function) -> Value {
  if function is :sin | :cos and @error > most_angle_error { fail NoValue.too_inexact }
  if function == :ln and @amount <= 0.0 { fail NoValue.undefined }
  match function {
    :sin => rounded_or_zero(@amount.sin_full_range(), @error)
    :cos => rounded_or_zero(@amount.cos_full_range(), @error)
    :tan => @through(:sin).over(@through(:cos))
    :atan => rounded(@amount.atan(), @error / (1.0 + (@amount.abs() - @error).powi(2)))
    :exp => rounded(@amount.exp(), @amount.exp() * @error.expm1())
    :ln => rounded_or_zero(@amount.ln(), @log_error())
    :sqrt => @raised(Value { amount: 0.5 })
  }
}

// `known` has to have every variable in the expression.
pub fn of(expression: Expression, known: Map<Name, Value>) -> Value {
  match expression {
    :number(digits) => {
      amount = digits.to_float() else fail NoValue.too_large
      rounded(amount, is_exact: not digits.has('.') and amount < wholes_end)
    }
    :constant(:pi) => rounded(math.pi)
    :constant(:e) => one.through(:exp)
    :variable(name) => known.get(name) else panic("every variable has a value")
    :call(function, argument) => of(argument, known).through(function)
    :power(base, exponent) => of(base, known).raised(of(exponent, known))
    :negative(inner) => of(inner, known).negated()
    :product(left, right) => of(left, known).times(of(right, known))
    :quotient(left, right) => of(left, known).over(of(right, known))
    :sum(left, right) => of(left, known).plus(of(right, known))
    :difference(left, right) => of(left, known).plus(of(right, known).negated())
  }
}

// A size of `digits` × 10^`exponent`.
data Digits { digits: Int, exponent: Int }

fn Digits.count(self) -> Int { "{@digits}".size }

fn Digits.amount(self) -> F64 { F64.from_decimal(@digits, @exponent) }

// A half is rounded up.
fn Digits.rounded_to(self, kept: Int) -> Digits {
  dropped = max(@count() - kept, 0)
  unit = Int(10).pow(dropped)
  Digits { digits: (@digits + unit / 2) / unit, exponent: @exponent + dropped }
}

fn Value.shortest(self) -> Digits {
  (digits, exponent) = @amount.abs().decimal_digits() else panic("a value is finite")
  all = Digits { digits, exponent }
  for kept in 1..all.count() {
    if (all.rounded_to(kept).amount() - @amount.abs()).abs() <= @error {
      return all.rounded_to(kept)
    }
  }

  all
}

// The bounds are worst cases, so down a long chain of formulas they could outgrow a value that's
// really accurate, and turn it into 0. So no more than this share of error is passed on.
const most_passed_on = 0.000_000_000_01

// The value as other formulas get it.
pub fn Value.passed_on(self) -> Value {
  most = @amount.abs() * most_passed_on
  if @error <= most { return self }
  Value { amount: @shortest().amount().copysign(@amount), error: most }
}

fn signed(take size: Expression, is_negative: Bool) -> Expression {
  if is_negative { :negative(size) } else { size }
}

// It has six significant digits, without trailing zeros.
pub fn Value.shown(self) -> Expression {
  six = @shortest().rounded_to(6)
  magnitude = six.exponent + six.count() - 1
  is_plain = -4 <= magnitude < 6
  scaled = Digits { ..six, exponent: six.exponent - if is_plain { 0 } else { magnitude } }
  digits = signed(:number("{scaled.amount()}"), @amount < 0.0)
  if is_plain { return digits }
  :product(digits, :power(:number("10"), signed(:number("{magnitude.abs()}"), magnitude < 0)))
}
