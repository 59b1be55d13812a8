import big { Integer }
import random

// Its size is between 2^-40 and 2^40.
fn drawn(edit rng: random.Rng) -> Wide {
  size = joined(1.0 + rng.float(), rng.float().ldexp(-53), rng.between(-40, 39))
  if rng.chance(0.5) { size.negated() } else { size }
}

// The number times 2^400, which is whole for those that these tests make.
fn exactly(number: Wide) -> Integer {
  parts = [number.high, number.low].map(part => {
    Integer.from_float(part.ldexp(number.exponent + 400)) else panic("it's whole")
  })

  parts[0].add(parts[1])
}

fn has_31_digits(found: Integer, right: Integer) -> Bool {
  found.sub(right).abs().mul(Integer.from_int(10).pow(31)).compare(right.abs()) <= 0
}

test "sums, products and quotients have 31 digits" (seed: u64) {
  var rng = random.new(seed)
  for _ in 0..20 {
    (a, b) = (drawn(edit rng), drawn(edit rng))
    near_a = a.plus(a.times(b).times(of(1.0.ldexp(-60))))
    expect has_31_digits(exactly(a.plus(b)), exactly(a).add(exactly(b)))
    expect has_31_digits(exactly(a.minus(near_a)), exactly(a).sub(exactly(near_a)))
    expect has_31_digits(exactly(a.times(b)).shl(400), exactly(a).mul(exactly(b)))
    expect has_31_digits(exactly(a.over(b)).mul(exactly(b)), exactly(a).shl(400))
  }
}

test "a size may go far beyond a float's, and come back" {
  (large, small) = (of(10.0).power(5000), of(10.0).power(-5000))
  expect (large.to_float(), small.to_float()) == (F64.infinity(), 0.0)
  expect large.times(small).to_float() == 1.0
  expect small.plus(one) == one and large.plus(one) == large
  expect of(-2.0).power(1 << 50).is_at_ceiling() and of(0.3).power(1 << 50).is_at_floor()
}

test "the nearest whole number takes all the digits into account" {
  expect of(-2.4).nearest_whole() == -2
  expect of(8e15).plus(of(0.5)).plus(of(1e-9)).nearest_whole() == 8_000_000_000_000_001
  expect of(2.5).minus(of(1e-10)).nearest_whole() == 2
  expect of(10.0).power(each(16, 400)).nearest_whole() is none
}

fn Wide.is_within(self, share: F64, right: Wide) -> Bool {
  @minus(right).over(right).to_float().abs() <= share
}

test "the functions agree with arithmetic that has 100 digits" {
  for (found, high, low) in [
    (of(1.0).exp(), 2.718281828459045, 1.4456468917292502e-16),
    (of(-0.3).exp(), 0.7408182206817179, -1.805530505953e-18),
    (of(10.0).ln(), 2.302585092994046, -2.1707562233822494e-16),
    (of(0.75).ln(), -0.2876820724517809, -2.607160616442564e-17),
    (of(1e-300).ln(), -690.7755278982137, -2.3670096176709832e-14),
    (of(1.0).sin(), 0.8414709848078965, 1.776845092935536e-18),
    (of(-2.5).sin(), -0.5984721441039565, 5.521403334082375e-17),
    (of(4.0).sin(), -0.7568024953079282, -4.892224089158451e-17),
    (of(1e-10).sin(), 1e-10, -1.6666666666666669e-31),
    (of(0.5).cos(), 0.8775825618903728, -4.2623149864279997e-17),
    (of(2.0).cos(), -0.4161468365471424, 1.990596398957495e-17),
    (of(-3.0).cos(), -0.9899924966004454, -4.2060261566099734e-17),
    (of(5.0).cos(), 0.28366218546322625, 1.8192990004462368e-17),
    (of(1.0).atan(), 0.7853981633974483, 3.061616997868383e-17),
    (of(-0.1).atan(), -0.09966865249116204, 5.190520336352787e-18),
    (of(1e20).atan(), 1.5707963267948966, 6.122233995736766e-17),
  ] {
    expect found.is_within(1e-31, joined(high, low, 0))
  }
}

test "the functions undo each other" (seed: u64) {
  var rng = random.new(seed)
  for _ in 0..20 {
    x = drawn(edit rng)
    expect x.abs().ln().exp().is_within(1e-31 * (2.0 + x.abs().to_float().ln().abs()), x.abs())
    expect x.sin().power(2).plus(x.cos().power(2)).is_within(2e-31, one)
    expect x.atan().sin().over(x.atan().cos()).is_within(2e-31 * (1.0 + x.to_float().abs()), x)
  }
}

test "the functions take sizes that a float can't hold" {
  (large, small) = (of(10.0).power(400), of(10.0).power(-400))
  for found in [small.sin(), small.atan(), of(10.0).ln().times(of(-400.0)).exp()] {
    expect found.is_within(1e-28, small)
  }

  expect large.atan().is_within(1e-31, half_pi)
  expect large.exp().is_at_ceiling() and large.negated().exp().is_at_floor()
  expect of(1e16).is_angle() and not large.is_angle()
}
