// Works expressions out, and finds how many of their digits can be trusted. Each step is also taken
// in a few trials, with far more rounding error than it really has, put in at random. The trials go
// through every later formula, so they grow apart just where errors grow, and close up where those
// cancel. A bound for each value couldn't do that, and would soon outgrow a value that's accurate.
import random
import ./expressions { Expression, Function }
import ./names { Name }
import ./wide { Wide }

// Either the trials are near the amount, or they're all 0 and the amount is just a bound on the
// value's size. Such a value is vague. It has no digits, but may be too small to matter in a sum.
pub type Value { amount: Wide, trials: [Wide; 3] }

pub table NoValue | reason: Str {
  undefined       | "is undefined or infinite"
  too_large       | "is too large to work out"
  too_inexact     | "loses too many digits to rounding"
}

fn exactly(amount: Wide) -> Value { Value { amount, trials: [amount; 3] } }

fn whole(number: Int) -> Value { exactly(wide.of(F64(number))) }

pub const zero: Value = whole(0)
pub const one: Value = whole(1)

// The share by which a trial may move each operand and result. It's at least 100 times their error.
const most_nudge = 1e-29

// The shares by which the trials may differ from a value that's shown, and from one that isn't
// vague.
const most_shown_spread = 1e-7
const most_spread = 0.01

// A difference that's a smaller share of its terms than this is beyond about 16 digits.
const noise = F64.epsilon() / 2.0

// It's taken for noise only if it's known that well. The trials exaggerate, so they get more room.
const most_noise_spread = 1e-14

// An angle that's less certain than this has no sine worth showing.
const most_angle_spread = 0.001

fn Value.is_zero(self) -> Bool { @amount.is_zero() }

fn Value.is_vague(self) -> Bool { @trials[0].is_zero() and not @is_zero() }

// How far the trials are from the amount, as a share of `scale`.
fn Value.spread(self, scale: Wide) -> F64 {
  var most = 0.0
  for trial in @trials {
    most = max(most, trial.minus(@amount).over(scale).to_float().abs())
  }

  most
}

fn larger_size(a: Wide, b: Wide) -> Wide {
  if a.abs().minus(b.abs()).is_negative() { b.abs() } else { a.abs() }
}

// Takes a step in the amount and in each trial. The result has yet to be `settled`.
fn tried(a: Value, b: Value, may_be_exact: Bool, step: fn(Wide, Wide) -> Wide) -> Value {
  amount = step(a.amount, b.amount)
  is_exact = may_be_exact and a.amount.is_short() and b.amount.is_short() and amount.is_short()
  reach = if is_exact { 0.0 } else { most_nudge }

  // A step that's repeated has the same error each time, and so it has the same nudges.
  var rng = random.new(amount.mixed_into(a.amount.mixed_into(b.amount.mixed_into(0))))
  var value = exactly(amount)
  for at, edit trial in value.trials {
    (left, right) = (nudged(a.trials[at], reach, edit rng), nudged(b.trials[at], reach, edit rng))
    trial = nudged(step(left, right), reach, edit rng)
  }

  value
}

fn nudged(number: Wide, reach: F64, edit rng: random.Rng) -> Wide {
  number.nudged(reach * (2.0 * rng.float() - 1.0))
}

fn Value.tried(self, step: fn(Wide) -> Wide) -> Value {
  tried(self, zero, may_be_exact: false, (x, _) => step(x))
}

fn vague(bound: Wide) -> Value {
  if bound.is_at_ceiling() { fail NoValue.too_inexact }
  Value { ..zero, amount: bound }
}

// Makes the value vague unless its trials agree. However small it is, it doesn't become 0, since a
// later step could make it large again.
fn Value.settled(self) -> Value {
  if @is_zero() or @amount.is_at_floor() or @spread(@amount) > most_spread {
    var size = @amount
    for trial in @trials { size = larger_size(size, trial) }
    return vague(size.times(wide.of(4.0)))
  }

  if @amount.is_at_ceiling() { fail NoValue.too_large }
  self
}

// Like `settled`, for a step that's a difference between terms of the size `scale`.
fn Value.settled_or_zero(self, scale: Wide) -> Value {
  is_noise = @amount.over(scale).to_float().abs() < noise and @spread(scale) < most_noise_spread
  if is_noise { zero } else { @settled() }
}

fn Value.negated(self) -> Value {
  if @is_vague() { return self }
  var value = Value { ..self, amount: @amount.negated() }
  for edit trial in value.trials { trial = trial.negated() }
  value
}

pub fn Value.plus(self, other: Value) -> Value {
  if @is_zero() { return other }
  if other.is_zero() { return self }
  sum = tried(self, other, may_be_exact: true, (a, b) => a.plus(b))
  sum.settled_or_zero(scale: larger_size(@amount, other.amount))
}

pub fn Value.times(self, other: Value) -> Value {
  tried(self, other, may_be_exact: true, (a, b) => a.times(b)).settled()
}

fn Value.over(self, other: Value) -> Value {
  if other.is_zero() { fail NoValue.undefined }
  if other.is_vague() { fail NoValue.too_inexact }
  tried(self, other, may_be_exact: true, (a, b) => a.over(b)).settled()
}

// Multiplying a power out is quicker, and may be exact. A higher one could magnify an error so much
// that the trials only show it in the logarithm.
const most_multiplied_out = 1000

fn Value.raised(self, exponent: Value) -> Value {
  if self == one { return one }
  if @is_zero() or @is_vague() {
    is_positive = not exponent.is_zero() and not exponent.amount.is_negative()
    if exponent.is_vague() or (@is_vague() and not is_positive) { fail NoValue.too_inexact }
    if not is_positive { fail NoValue.undefined }
    return if @is_zero() { zero } else { vague(@amount.ln().times(exponent.amount).exp()) }
  }

  nearest = exponent.amount.nearest_whole()
  if nearest is some(count) and exponent == whole(count) and count.abs() <= most_multiplied_out {
    return tried(self, exponent, may_be_exact: true, (x, _) => x.power(count)).settled()
  }

  if @amount.is_negative() {
    count = nearest else fail NoValue.too_inexact
    rest = exponent.plus(whole(-count))
    if rest.is_vague() { fail NoValue.too_inexact }
    if not rest.is_zero() { fail NoValue.undefined }
    size = @negated().raised(whole(count))
    return if count % 2 == 0 { size } else { size.negated() }
  }

  @tried(x => x.ln()).settled().times(exponent).through(:exp)
}

// `wave` is the sine or the cosine.
fn Value.as_angle(self, wave: fn(Wide) -> Wide) -> Value {
  is_known = @spread(wide.one) <= most_angle_spread
  if not is_known or not @amount.is_angle() or not @trials.all(trial => trial.is_angle()) {
    fail NoValue.too_inexact
  }

  // Near 0, it's the angle's difference from a multiple of π/2. If all of a huge angle counted as
  // that difference's size, any result would be noise.
  scale = if @amount.to_float().abs() < 1000.0 { @amount } else { wide.of(1000.0) }
  @tried(wave).settled_or_zero(scale)
}

fn Value.through(self, function: Function) -> Value {
  match function {
    :sin | :atan if @is_zero() => zero
    :cos | :exp if @is_zero() => one
    :sin => @as_angle(x => x.sin())
    :cos => @as_angle(x => x.cos())
    :tan => @through(:sin).over(@through(:cos))
    :atan => @tried(x => x.atan()).settled()
    :exp => @tried(x => x.exp()).settled()
    :ln if @is_zero() or @amount.is_negative() => fail NoValue.undefined
    :ln if @is_vague() => fail NoValue.too_inexact
    :ln => @tried(x => x.ln()).settled_or_zero(scale: wide.one)
    :sqrt => @raised(exactly(wide.of(0.5)))
  }
}

fn ten_to(power: Int) -> Value { whole(10).raised(whole(power)) }

// A float holds a group of digits exactly, and three groups are more than a wide one does.
const group_size = 15

fn of_decimal(digits: Str) -> Value {
  (before, after) = digits.cut('.')
  all = before + (after else "")
  first = all.bytes.skip(0, "0")
  kept = all.bytes[first..].first_items(3 * group_size)
  var value = zero
  for group in kept.chunks(group_size) {
    number = group.to_int() else panic("it's a decimal number")
    value = if value.is_zero() {
      whole(number)
    } else {
      value.times(ten_to(group.size)).plus(whole(number))
    }
  }

  shift = before.size - first - kept.size
  if shift == 0 { return value }
  if shift > 0 { value.times(ten_to(shift)) } else { value.over(ten_to(-shift)) }
}

// How large the parts of an expression may be. What the tutor types has to stay within 10^308, but
// the parts of a derivative are the program's own choice.
pub type Parts = limited | any_size

// `known` has to have every name in the expression.
pub fn of(expression: Expression, known: Map<Name, Value>, parts: Parts) -> Value {
  value = match expression {
    :number(digits) => of_decimal(digits)
    :named_number(:pi) => exactly(wide.pi).tried(x => x)
    :named_number(:e) => one.through(:exp)
    :name(name) => known.get(name) else panic("every name has a value")
    :call(function, argument) => of(argument, known, parts).through(function)
    :power(base, exponent) => of(base, known, parts).raised(of(exponent, known, parts))
    :negative(inner) => of(inner, known, parts).negated()
    :product(left, right) => of(left, known, parts).times(of(right, known, parts))
    :quotient(left, right) => of(left, known, parts).over(of(right, known, parts))
    :sum(left, right) => of(left, known, parts).plus(of(right, known, parts))
    :difference(left, right) => of(left, known, parts).plus(of(right, known, parts).negated())
  }

  if parts == :limited and value.is_too_large() { fail NoValue.too_large }
  value
}

fn Value.is_too_large(self) -> Bool { not @is_vague() and not @amount.to_float().is_finite() }

fn Value.is_shown_as_zero(self) -> Bool { @amount.to_float().abs() < F64.smallest_normal() }

// Why it can't be shown.
fn Value.flaw(self) -> NoValue? {
  if @is_shown_as_zero() { return none }
  if @is_too_large() { return :too_large }
  if @spread(@amount) > most_shown_spread { :too_inexact } else { none }
}

// Fails unless it can be shown.
pub fn Value.checked(self) -> Value {
  if @flaw() is some(flaw) { fail flaw }
  self
}

// A size of `digits` × 10^`exponent`.
data Digits { digits: Int, exponent: Int }

fn Digits.count(self) -> Int { "{@digits}".size }

fn Digits.amount(self) -> F64 { F64.from_decimal(@digits, @exponent) }

// A half is rounded up.
fn Digits.rounded_to(self, kept: Int) -> Digits {
  dropped = max(@count() - kept, 0)
  unit = Int(10).pow(dropped)
  Digits { digits: (@digits + unit / 2) / unit, exponent: @exponent + dropped }
}

fn signed(take size: Expression, is_negative: Bool) -> Expression {
  if is_negative { :negative(size) } else { size }
}

// It has six significant digits, without trailing zeros.
pub fn Value.shown(self) -> Expression {
  require @flaw() is none

  amount = if @is_shown_as_zero() { 0.0 } else { @amount.to_float() }
  (all, exponent) = amount.abs().decimal_digits() else panic("a value is finite")
  six = Digits { digits: all, exponent }.rounded_to(6)
  magnitude = six.exponent + six.count() - 1
  is_plain = -4 <= magnitude < 6
  scaled = Digits { ..six, exponent: six.exponent - if is_plain { 0 } else { magnitude } }
  digits = signed(:number("{scaled.amount()}"), amount < 0.0)
  if is_plain { return digits }
  :product(digits, :power(:number("10"), signed(:number("{magnitude.abs()}"), magnitude < 0)))
}
