// Floats with about 32 digits, and with room for sizes far beyond 10^308 and 10^-308.

// It's (high + low) × 2^exponent. Unless it's 0, `high` has a size from 1/2 up to 1, and `low` is
// what's left after rounding to that.
pub type Wide { high: F64, low: F64, exponent: Int }

// A result that would go past this stays at it, as a float's would at infinity.
const most_exponent = 1 << 40

pub const zero: Wide = Wide { high: 0.0, low: 0.0, exponent: 0 }
pub const one: Wide = of(1.0)

// The rounded sum, and exactly what rounding left out of it.
fn split_sum(a: F64, b: F64) -> (F64, F64) {
  sum = a + b
  from_b = sum - a
  (sum, (a - (sum - from_b)) + (b - from_b))
}

fn joined(a: F64, b: F64, exponent: Int) -> Wide {
  (sum, rest) = split_sum(a, b)
  if sum == 0.0 { return zero }
  (high, shift) = sum.frexp()
  Wide {
    high,
    low: rest.ldexp(-shift),
    exponent: (exponent + shift).clamp(-most_exponent, most_exponent),
  }
}

pub fn of(amount: F64) -> Wide {
  require amount.is_finite()

  joined(amount, 0.0, 0)
}

// It may be infinite, or 0.
pub fn Wide.to_float(self) -> F64 { @high.ldexp(@exponent) }

pub fn Wide.is_zero(self) -> Bool { @high == 0.0 }

pub fn Wide.is_negative(self) -> Bool { @high < 0.0 }

// The true size may be any larger one.
pub fn Wide.is_at_ceiling(self) -> Bool { @exponent == most_exponent }

// The true size may be any smaller one.
pub fn Wide.is_at_floor(self) -> Bool { @exponent == -most_exponent }

// Two exponents within this differ by less than 800. Past about 1,000, `plus` would shift digits of
// the smaller number out of a float's range, and a sum that had lost them would pass for exact.
const most_short_exponent = 400

// Whether it's just a float of moderate size. Arithmetic that takes two of those to a third is
// exact.
pub fn Wide.is_short(self) -> Bool { @low == 0.0 and @exponent.abs() < most_short_exponent }

// Adds a share of itself, which has to be too small for a float to notice.
pub fn Wide.nudged(self, share: F64) -> Wide { joined(@high, @low + @high * share, @exponent) }

// Mixes it into a seed for random numbers.
pub fn Wide.mixed_into(self, seed: u64) -> u64 {
  var mixed = seed
  for part in [@high.bits(), @low.bits(), u64.wrap(@exponent)] {
    mixed = (mixed ^ (mixed >> 32) ^ part) *% 0x9e37_79b9_7f4a_7c15
  }

  mixed
}

pub fn Wide.negated(self) -> Wide { Wide { high: -@high, low: -@low, exponent: @exponent } }

pub fn Wide.abs(self) -> Wide {
  if @is_negative() { @negated() } else { self }
}

pub fn Wide.plus(self, other: Wide) -> Wide {
  if @is_zero() { return other }
  if other.is_zero() { return self }
  (large, small) = if @exponent < other.exponent { (other, self) } else { (self, other) }
  shift = small.exponent - large.exponent
  (highs, highs_rest) = split_sum(large.high, small.high.ldexp(shift))
  (lows, lows_rest) = split_sum(large.low, small.low.ldexp(shift))
  (sum, rest) = split_sum(highs, highs_rest + lows)
  joined(sum, rest + lows_rest, large.exponent)
}

pub fn Wide.minus(self, other: Wide) -> Wide { @plus(other.negated()) }

pub fn Wide.times(self, other: Wide) -> Wide {
  product = @high * other.high
  rest = @high.mul_add(other.high, -product) + (@high * other.low + @low * other.high)
  joined(product, rest, @exponent + other.exponent)
}

pub fn Wide.over(self, other: Wide) -> Wide {
  require not other.is_zero()

  quotient = @high / other.high
  remainder = (-quotient).mul_add(other.high, @high) + (@low - quotient * other.low)
  joined(quotient, remainder / other.high, @exponent - other.exponent)
}

pub fn Wide.power(self, count: Int) -> Wide {
  var product = one, square = if count < 0 { one.over(self) } else { self }, left = count.abs()
  while left > 0 {
    if left % 2 == 1 { product = product.times(square) }
    square = square.times(square)
    left /= 2
  }

  product
}

// Floats have every whole number up to a little past this.
const most_whole = 9_000_000_000_000_000

// Returns none if it's larger than `most_whole`.
pub fn Wide.nearest_whole(self) -> Int? {
  rough = @to_float().round()
  if not (rough.abs() <= F64(most_whole)) { return none }
  try (rough + @minus(of(rough)).to_float().round()).to_int()
}

pub const pi: Wide = joined(3.141592653589793, 1.2246467991473532e-16, 0)
const half_pi: Wide = pi.over(of(2.0))
const ln_2: Wide = joined(0.6931471805599453, 2.3190468138462996e-17, 0)

// The two floats that add up to it.
fn Wide.unscaled(self) -> (F64, F64) { (@high.ldexp(@exponent), @low.ldexp(@exponent)) }

// 1/n! for each n in steps of `stride`, as far as the functions below need.
fn series(first: Int, stride: Int, last: Int) -> List<(F64, F64)> {
  var coefficients = List<(F64, F64)>(), factorial = one
  for n in 0..=last {
    if n >= first and (n - first) % stride == 0 {
      coefficients.push(one.over(factorial).unscaled())
    }

    factorial = factorial.times(of(F64(n + 1)))
  }

  coefficients
}

const exp_series = series(first: 0, stride: 1, last: 23)
const sin_series = series(first: 1, stride: 2, last: 27)
const cos_series = series(first: 0, stride: 2, last: 28)

// The size of x is below 1 and the sum is near 1, so this needs no exponents, and is several times
// as fast as `times` and `plus` would be.
fn polynomial(coefficients: [(F64, F64)], x: Wide) -> Wide {
  (x_high, x_low) = x.unscaled()
  var high = 0.0, low = 0.0
  for (term_high, term_low) in reverse coefficients {
    product = high * x_high
    (sum, rest) = split_sum(product, term_high)
    low = rest + term_low + high.mul_add(x_high, -product) + (high * x_low + low * x_high)
    high = sum
  }

  joined(high, low, 0)
}

// Each function's error is no more than a change in the 31st digit of its argument and of its
// result would make.
pub fn Wide.exp(self) -> Wide {
  doublings = @over(ln_2).nearest_whole()
    else return joined(0.5, 0.0, if @is_negative() { -most_exponent } else { most_exponent })

  rest = polynomial(exp_series, @minus(ln_2.times(of(F64(doublings)))))
  joined(rest.high, rest.low, rest.exponent + doublings)
}

// One step of Newton's method doubles the digits of a float's answer, here and in `atan`.
pub fn Wide.ln(self) -> Wide {
  require not @is_zero() and not @is_negative()

  guess = of(@high.ln())
  correction = Wide { ..self, exponent: 0 }.times(guess.negated().exp()).minus(one)
  guess.plus(correction).plus(ln_2.times(of(F64(@exponent))))
}

pub fn Wide.atan(self) -> Wide {
  guess = of(@to_float().atan())
  (sine, cosine) = (guess.sin(), guess.cos())
  guess.plus(@times(cosine).minus(sine).over(cosine.plus(@times(sine))))
}

// Whether `sin` and `cos` can take it.
pub fn Wide.is_angle(self) -> Bool { @over(half_pi).nearest_whole() is not none }

fn Wide.sin_after(self, quarter_turns: Int) -> Wide {
  turns = @over(half_pi).nearest_whole() else panic("it's an angle")
  rest = @minus(half_pi.times(of(F64(turns))))
  quarter = (turns + quarter_turns).floor_mod(4)
  negative_square = rest.times(rest).negated()
  found = if quarter % 2 == 0 {
    rest.times(polynomial(sin_series, negative_square))
  } else {
    polynomial(cos_series, negative_square)
  }

  if quarter < 2 { found } else { found.negated() }
}

pub fn Wide.sin(self) -> Wide { @sin_after(quarter_turns: 0) }

pub fn Wide.cos(self) -> Wide { @sin_after(quarter_turns: 1) }
