// Floats with about 32 digits, and with room for sizes far beyond 10^308 and 10^-308.

// It's (high + low) × 2^exponent. Unless it's 0, `high` has a size from 1/2 up to 1, and `low` is
// what's left after rounding to that.
pub type Wide { high: F64, low: F64, exponent: Int }

// A result that would go past this stays at it, as a float's would at infinity.
const most_exponent = 1 << 40

pub const zero: Wide = Wide { high: 0.0, low: 0.0, exponent: 0 }
pub const one: Wide = of(1.0)

// The rounded sum, and exactly what rounding left out of it.
fn split_sum(a: F64, b: F64) -> (F64, F64) {
  sum = a + b
  from_b = sum - a
  (sum, (a - (sum - from_b)) + (b - from_b))
}

fn joined(a: F64, b: F64, exponent: Int) -> Wide {
  (sum, rest) = split_sum(a, b)
  if sum == 0.0 { return zero }
  (high, shift) = sum.frexp()
  Wide {
    high,
    low: rest.ldexp(-shift),
    exponent: (exponent + shift).clamp(-most_exponent, most_exponent),
  }
}

pub fn of(amount: F64) -> Wide {
  require amount.is_finite()

  joined(amount, 0.0, 0)
}

// It may be infinite, or 0.
pub fn Wide.to_float(self) -> F64 { @high.ldexp(@exponent) }

pub fn Wide.is_zero(self) -> Bool { @high == 0.0 }

pub fn Wide.is_negative(self) -> Bool { @high < 0.0 }

// The true size may be any larger one.
pub fn Wide.is_at_ceiling(self) -> Bool { @exponent == most_exponent }

// The true size may be any smaller one.
pub fn Wide.is_at_floor(self) -> Bool { @exponent == -most_exponent }

pub fn Wide.negated(self) -> Wide { Wide { high: -@high, low: -@low, exponent: @exponent } }

pub fn Wide.abs(self) -> Wide {
  if @is_negative() { @negated() } else { self }
}

pub fn Wide.plus(self, other: Wide) -> Wide {
  if @is_zero() { return other }
  if other.is_zero() { return self }
  (large, small) = if @exponent < other.exponent { (other, self) } else { (self, other) }
  shift = small.exponent - large.exponent
  (highs, highs_rest) = split_sum(large.high, small.high.ldexp(shift))
  (lows, lows_rest) = split_sum(large.low, small.low.ldexp(shift))
  (sum, rest) = split_sum(highs, highs_rest + lows)
  joined(sum, rest + lows_rest, large.exponent)
}

pub fn Wide.minus(self, other: Wide) -> Wide { @plus(other.negated()) }

pub fn Wide.times(self, other: Wide) -> Wide {
  product = @high * other.high
  rest = @high.mul_add(other.high, -product) + (@high * other.low + @low * other.high)
  joined(product, rest, @exponent + other.exponent)
}

pub fn Wide.over(self, other: Wide) -> Wide {
  require not other.is_zero()

  quotient = @high / other.high
  remainder = (-quotient).mul_add(other.high, @high) + (@low - quotient * other.low)
  joined(quotient, remainder / other.high, @exponent - other.exponent)
}

pub fn Wide.power(self, count: Int) -> Wide {
  var product = one, square = if count < 0 { one.over(self) } else { self }, left = count.abs()
  while left > 0 {
    if left % 2 == 1 { product = product.times(square) }
    square = square.times(square)
    left /= 2
  }

  product
}

// Floats have every whole number up to a little past this.
const most_whole = 9_000_000_000_000_000

// Returns none if it's larger than `most_whole`.
pub fn Wide.nearest_whole(self) -> Int? {
  rough = @to_float().round()
  if not (rough.abs() <= F64(most_whole)) { return none }
  try (rough + @minus(of(rough)).to_float().round()).to_int()
}
