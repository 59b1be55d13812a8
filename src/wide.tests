import big { Integer }
import random

// Its size is between 2^-40 and 2^40.
fn drawn(edit rng: random.Rng) -> Wide {
  size = joined(1.0 + rng.float(), rng.float().ldexp(-53), rng.between(-40, 39))
  if rng.chance(0.5) { size.negated() } else { size }
}

// The number times 2^400, which is whole for those that these tests make.
fn exactly(number: Wide) -> Integer {
  parts = [number.high, number.low].map(part => {
    Integer.from_float(part.ldexp(number.exponent + 400)) else panic("it's whole")
  })

  parts[0].add(parts[1])
}

fn has_31_digits(found: Integer, right: Integer) -> Bool {
  found.sub(right).abs().mul(Integer.from_int(10).pow(31)).compare(right.abs()) <= 0
}

test "sums, products and quotients have 31 digits" (seed: u64) {
  var rng = random.new(seed)
  for _ in 0..20 {
    (a, b) = (drawn(edit rng), drawn(edit rng))
    near_a = a.plus(a.times(b).times(of(1.0.ldexp(-60))))
    expect has_31_digits(exactly(a.plus(b)), exactly(a).add(exactly(b)))
    expect has_31_digits(exactly(a.minus(near_a)), exactly(a).sub(exactly(near_a)))
    expect has_31_digits(exactly(a.times(b)).shl(400), exactly(a).mul(exactly(b)))
    expect has_31_digits(exactly(a.over(b)).mul(exactly(b)), exactly(a).shl(400))
  }
}

test "a size may go far beyond a float's, and come back" {
  (large, small) = (of(10.0).power(5000), of(10.0).power(-5000))
  expect (large.to_float(), small.to_float()) == (F64.infinity(), 0.0)
  expect large.times(small).to_float() == 1.0
  expect small.plus(one) == one and large.plus(one) == large
  expect of(-2.0).power(1 << 50).is_at_ceiling() and of(0.3).power(1 << 50).is_at_floor()
}

test "the nearest whole number takes all the digits into account" {
  expect of(-2.4).nearest_whole() == -2
  expect of(8e15).plus(of(0.5)).plus(of(1e-9)).nearest_whole() == 8_000_000_000_000_001
  expect of(2.5).minus(of(1e-10)).nearest_whole() == 2
  expect of(10.0).power(each(16, 400)).nearest_whole() is none
}
