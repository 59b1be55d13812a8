// Exact numbers, so that nothing in a derivative's formula is rounded.
import big { Integer }
import unicode

// It's in lowest terms, with a positive denominator, so equal numbers have equal fields.
pub type Fraction { pub readonly numerator: Integer, pub readonly denominator: Integer }

fn quotient(dividend: Integer, divisor: Integer) -> Integer {
  (dividend.div_rem_truncated(divisor) else panic("the divisor isn't 0")).quotient
}

fn reduced(numerator: Integer, denominator: Integer) -> Fraction {
  common = numerator.magnitude.gcd(denominator.magnitude).to_integer().mul_int(denominator.sign())
  Fraction { numerator: quotient(numerator, common), denominator: quotient(denominator, common) }
}

pub fn whole(number: Int) -> Fraction {
  Fraction { numerator: Integer.from_int(number), denominator: Integer.from_int(1) }
}

pub const zero: Fraction = whole(0)
pub const one: Fraction = whole(1)
pub const half: Fraction = reduced(Integer.from_int(1), Integer.from_int(2))

fn ten_to(power: Int) -> Integer { Integer.from_int(10).pow(power) }

pub fn of_decimal(digits: Str) -> Fraction {
  (before, after) = digits.cut('.')
  places = after else ""
  numerator = Integer.parse_decimal(before + places) else panic("it's a decimal number")
  reduced(numerator, ten_to(places.size))
}

pub fn Fraction.is_whole(self) -> Bool { @denominator == one.denominator }

pub fn Fraction.is_negative(self) -> Bool { @numerator.negative }

pub fn Fraction.negated(self) -> Fraction {
  Fraction { numerator: @numerator.neg(), denominator: copy @denominator }
}

pub fn Fraction.plus(self, other: Fraction) -> Fraction {
  numerator = @numerator.mul(other.denominator).add(other.numerator.mul(@denominator))
  reduced(numerator, @denominator.mul(other.denominator))
}

pub fn Fraction.times(self, other: Fraction) -> Fraction {
  reduced(@numerator.mul(other.numerator), @denominator.mul(other.denominator))
}

// A power with more bits than this reads better as it was typed, and 9^9^9 would take hours.
const most_bits = 64

// Returns none unless the power is a fraction that's short enough to write out.
pub fn Fraction.raised(self, exponent: Fraction) -> Fraction? {
  if self == one { return one }
  if self == one.negated() and exponent.is_whole() {
    return if exponent.numerator.magnitude.is_odd() { self } else { one }
  }

  if exponent.denominator == half.denominator {
    return (try @square_root()).raised(exponent.times(whole(2)))
  }

  if not exponent.is_whole() or (self == zero and exponent.is_negative()) { return none }
  count = try exponent.numerator.abs().to_int()
  bits = max(@numerator.magnitude.bit_length(), @denominator.magnitude.bit_length())
  if count > 1 and bits > most_bits / count { return none }
  (above, below) = (@numerator.pow(count), @denominator.pow(count))
  if exponent.is_negative() { reduced(below, above) } else { reduced(above, below) }
}

fn Fraction.square_root(self) -> Fraction? {
  root =
    reduced(@numerator.magnitude.sqrt().to_integer(), @denominator.magnitude.sqrt().to_integer())
  if root.times(root) == self { root } else { none }
}

// Its size as a decimal, if that comes out even.
pub fn Fraction.decimal(self) -> Text? {
  // A denominator of twos and fives has no more of either than it has bits.
  places = @denominator.magnitude.bit_length()
  scaled = reduced(@numerator.abs().mul(ten_to(places)), @denominator)
  if not scaled.is_whole() { return none }
  digits = scaled.numerator.decimal().pad_start(places + 1, '0')
  point = digits.size - places
  after = unicode.split_suffix_where(digits[point..], c => c == '0').0
  if after.is_empty() { digits[..point] } else { "{digits[..point]}.{after}" }
}

test "sums and products are exact" {
  expect of_decimal("0.1").plus(of_decimal(".20")).plus(of_decimal("0.3").negated()) == zero
  expect of_decimal("2.").times(of_decimal("00.25")) == half
}

test "a decimal is written out only if it comes out even" {
  digits = each("0", "100", "1.5", "0.0009765625", "123456789012345678901234567890.000000000001")
  expect of_decimal(digits).decimal() == digits
  expect whole(3).raised(whole(-1))?.decimal() is none
}

test "a power is worked out only if it's exact and short" {
  expect whole(-2).raised(whole(-1)) == half.negated()
  expect of_decimal("2.25").raised(of_decimal("1.5")) == of_decimal("3.375")
  expect whole(-1).raised(whole(1001)) == whole(-1)
  expect whole(10).raised(whole(each(23, -34, 1 << 62))) is none
  expect whole(each(2, -4)).raised(half) is none
  expect zero.raised(whole(-1)) is none
}
