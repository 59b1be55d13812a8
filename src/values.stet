// Arithmetic that finds how many of its digits can be trusted. Each step is also taken in a few
// trials, with far more rounding error than it really has, put in at random. The trials go through
// every later formula, so they grow apart just where errors grow, and close up where those cancel.
// A bound for each value couldn't do that, and would soon outgrow a value that's accurate.
import random
import ./expressions { Function }
import ./wide { Wide }

// Either the trials are near the amount, or they're all 0 and the amount is just a bound on the
// value's size. Such a value is vague. It has no digits, but may be too small to matter in a sum.
pub type Value { amount: Wide, trials: [Wide; 3] }

pub table NoValue | reason: Str {
  undefined       | "is undefined or infinite"
  too_large       | "is too large to work out"
  too_inexact     | "loses too many digits to rounding"
}

fn exactly(amount: Wide) -> Value { Value { amount, trials: [amount; 3] } }

pub fn whole(number: Int) -> Value { exactly(wide.of(F64(number))) }

pub const zero: Value = whole(0)
pub const one: Value = whole(1)

// It has been rounded, so its trials differ.
pub fn pi() -> Value { exactly(wide.pi).unary_step(x => x) }

// The share by which a trial may move each operand and result. It's at least 100 times their error.
const most_nudge = 1e-29

// The share by which the trials may differ from a value that isn't vague.
const most_spread = 0.01

// A difference that's a smaller share of its terms than this is beyond about 16 digits.
const noise = F64.epsilon() / 2.0

// It's taken for noise only if it's known that well. The trials exaggerate, so they get more room.
const most_noise_spread = 1e-14

// An angle that's less certain than this has no sine worth showing.
const most_angle_spread = 0.001

pub fn Value.is_zero(self) -> Bool { @amount.is_zero() }

fn Value.is_positive(self) -> Bool { not @is_zero() and not @amount.is_negative() }

fn Value.is_vague(self) -> Bool { @trials[0].is_zero() and not @is_zero() }

// How far the trials are from the amount, as a share of `scale`.
fn Value.spread(self, scale: Wide) -> F64 {
  var most = 0.0
  for trial in @trials {
    most = max(most, trial.minus(@amount).over(scale).to_float().abs())
  }

  most
}

fn larger_size(a: Wide, b: Wide) -> Wide {
  if a.abs().minus(b.abs()).is_negative() { b.abs() } else { a.abs() }
}

// Takes a step in the amount and in each trial. The result has yet to be `settled`.
fn binary_step(a: Value, b: Value, may_be_exact: Bool, step: fn(Wide, Wide) -> Wide) -> Value {
  amount = step(a.amount, b.amount)
  is_exact = may_be_exact and a.amount.is_short() and b.amount.is_short() and amount.is_short()
  reach = if is_exact { 0.0 } else { most_nudge }

  // A step that's repeated has the same error each time, and so it has the same nudges.
  var rng = random.new(amount.mixed_into(a.amount.mixed_into(b.amount.mixed_into(0))))
  var value = exactly(amount)
  for at, edit trial in value.trials {
    (left, right) = (nudged(a.trials[at], reach, edit rng), nudged(b.trials[at], reach, edit rng))
    trial = nudged(step(left, right), reach, edit rng)
  }

  value
}

fn nudged(number: Wide, reach: F64, edit rng: random.Rng) -> Wide {
  number.nudged(reach * (2.0 * rng.float() - 1.0))
}

// Like `binary_step`, for a function of one value. It never counts as exact.
fn Value.unary_step(self, step: fn(Wide) -> Wide) -> Value {
  binary_step(self, zero, may_be_exact: false, (x, _) => step(x))
}

fn vague(bound: Wide) -> Value {
  if bound.is_at_ceiling() { fail NoValue.too_inexact }
  Value { ..zero, amount: bound }
}

// A vague value's bound is this many times the largest of its amount and trials. If it's a + b,
// where b is vague, those are a + b and a, but it could really be a - b. That's up to 3 times the
// larger of them, and 4 is the next factor that needs no rounding.
const bound_factor = 4.0

// Makes the value vague unless its trials agree. However small it is, it doesn't become 0, since a
// later step could make it large again.
fn Value.settled(self) -> Value {
  if @is_zero() or @amount.is_at_floor() or @spread(@amount) > most_spread {
    var size = @amount
    for trial in @trials { size = larger_size(size, trial) }
    return vague(size.times(wide.of(bound_factor)))
  }

  if @amount.is_at_ceiling() { fail NoValue.too_large }
  self
}

// Like `settled`, for a step that's a difference between terms of the size `scale`.
fn Value.settled_or_zero(self, scale: Wide) -> Value {
  is_noise = @amount.over(scale).to_float().abs() < noise and @spread(scale) < most_noise_spread
  if is_noise { zero } else { @settled() }
}

pub fn Value.negated(self) -> Value {
  if @is_vague() { return self }
  var value = Value { ..self, amount: @amount.negated() }
  for edit trial in value.trials { trial = trial.negated() }
  value
}

pub fn Value.plus(self, other: Value) -> Value {
  if @is_zero() { return other }
  if other.is_zero() { return self }
  sum = binary_step(self, other, may_be_exact: true, (a, b) => a.plus(b))
  sum.settled_or_zero(scale: larger_size(@amount, other.amount))
}

pub fn Value.times(self, other: Value) -> Value {
  binary_step(self, other, may_be_exact: true, (a, b) => a.times(b)).settled()
}

pub fn Value.over(self, other: Value) -> Value {
  if other.is_zero() { fail NoValue.undefined }
  if other.is_vague() { fail NoValue.too_inexact }
  binary_step(self, other, may_be_exact: true, (a, b) => a.over(b)).settled()
}

// Multiplying a power out is quicker, and may be exact. A higher one could magnify an error so much
// that the trials only show it in the logarithm.
const most_multiplied_out = 1000

// Returns none unless it's exactly a whole number, and small enough to multiply out.
fn Value.as_small_count(self) -> Int? {
  count = try @amount.nearest_whole()
  if self == whole(count) and count.abs() <= most_multiplied_out { count } else { none }
}

pub fn Value.raised(self, exponent: Value) -> Value {
  if self == one { return one }
  if @is_zero() { return power_of_zero(exponent) }
  if @is_vague() { return power_of_vague(@amount, exponent) }
  if exponent.as_small_count() is some(count) {
    return binary_step(self, exponent, may_be_exact: true, (x, _) => x.power(count)).settled()
  }

  if @amount.is_negative() { return power_of_negative(self, exponent) }
  @unary_step(x => x.ln()).settled().times(exponent).through(:exp)
}

fn power_of_zero(exponent: Value) -> Value {
  if exponent.is_vague() { fail NoValue.too_inexact }
  if not exponent.is_positive() { fail NoValue.undefined }
  zero
}

// Only a positive power of a bound is still a bound.
fn power_of_vague(bound: Wide, exponent: Value) -> Value {
  if exponent.is_vague() or not exponent.is_positive() { fail NoValue.too_inexact }
  vague(bound.ln().times(exponent.amount).exp())
}

// It's defined only if the exponent is whole, apart from noise.
fn power_of_negative(base: Value, exponent: Value) -> Value {
  count = exponent.amount.nearest_whole() else fail NoValue.too_inexact
  rest = exponent.plus(whole(-count))
  if rest.is_vague() { fail NoValue.too_inexact }
  if not rest.is_zero() { fail NoValue.undefined }
  size = base.negated().raised(whole(count))
  if count % 2 == 0 { size } else { size.negated() }
}

// `wave` is the sine or the cosine.
fn Value.as_angle(self, wave: fn(Wide) -> Wide) -> Value {
  is_known = @spread(wide.one) <= most_angle_spread
  if not is_known or not @amount.is_angle() or not @trials.all(trial => trial.is_angle()) {
    fail NoValue.too_inexact
  }

  // Near 0, it's the angle's difference from a multiple of π/2. If all of a huge angle counted as
  // that difference's size, any result would be noise.
  scale = if @amount.to_float().abs() < 1000.0 { @amount } else { wide.of(1000.0) }
  @unary_step(wave).settled_or_zero(scale)
}

pub fn Value.through(self, function: Function) -> Value {
  match function {
    :sin | :atan if @is_zero() => zero
    :cos | :exp if @is_zero() => one
    :sin => @as_angle(x => x.sin())
    :cos => @as_angle(x => x.cos())
    :tan => @through(:sin).over(@through(:cos))
    :atan => @unary_step(x => x.atan()).settled()
    :exp => @unary_step(x => x.exp()).settled()
    :ln if @is_zero() or @amount.is_negative() => fail NoValue.undefined
    :ln if @is_vague() => fail NoValue.too_inexact
    :ln => @unary_step(x => x.ln()).settled_or_zero(scale: wide.one)
    :sqrt => @raised(exactly(wide.of(0.5)))
  }
}

pub fn Value.to_float(self) -> F64 { @amount.to_float() }

// How far the trials are from the value, as a share of it.
pub fn Value.uncertainty(self) -> F64 { @spread(@amount) }

pub fn Value.is_too_large(self) -> Bool { not @is_vague() and not @amount.to_float().is_finite() }
