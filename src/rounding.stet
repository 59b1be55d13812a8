// Decides whether a value can be shown, and rounds it to six digits.
import ./expressions { Expression }
import ./values { NoValue, Value }

// It's well below the sixth digit, so that no earlier one can be off.
const most_uncertainty = 1e-7

fn is_shown_as_zero(value: Value) -> Bool { value.to_float().abs() < F64.smallest_normal() }

// Why it can't be shown.
fn flaw(value: Value) -> NoValue? {
  if is_shown_as_zero(value) { return none }
  if value.is_too_large() { return :too_large }
  if value.uncertainty() > most_uncertainty { :too_inexact } else { none }
}

// Fails unless it can be shown.
pub fn checked(value: Value) -> Value {
  if flaw(value) is some(reason) { fail reason }
  value
}

// A size of `digits` × 10^`exponent`.
data Digits { digits: Int, exponent: Int }

fn Digits.count(self) -> Int { "{@digits}".size }

fn Digits.amount(self) -> F64 { F64.from_decimal(@digits, @exponent) }

// A half is rounded up.
fn Digits.rounded_to(self, kept: Int) -> Digits {
  dropped = max(@count() - kept, 0)
  unit = Int(10).pow(dropped)
  Digits { digits: (@digits + unit / 2) / unit, exponent: @exponent + dropped }
}

fn signed(take size: Expression, is_negative: Bool) -> Expression {
  if is_negative { :negative(size) } else { size }
}

// It has six significant digits, without trailing zeros.
pub fn shown(value: Value) -> Expression {
  require flaw(value) is none

  amount = if is_shown_as_zero(value) { 0.0 } else { value.to_float() }
  (all, exponent) = amount.abs().decimal_digits() else panic("a value is finite")
  six = Digits { digits: all, exponent }.rounded_to(6)
  magnitude = six.exponent + six.count() - 1
  is_plain = -4 <= magnitude < 6
  scaled = Digits { ..six, exponent: six.exponent - if is_plain { 0 } else { magnitude } }
  digits = signed(:number("{scaled.amount()}"), amount < 0.0)
  if is_plain { return digits }
  :product(digits, :power(:number("10"), signed(:number("{magnitude.abs()}"), magnitude < 0)))
}
