// Expressions as sums of products, in which numbers, like terms and like factors are combined.
// Each step keeps the value wherever that was defined, but may define more, as x/x = 1 does.
import ./expressions { NamedNumber, Expression, Function }
import ./fractions { Fraction, half, one, zero }
import ./names { Name }

// The empty sum is 0.
pub type Sum = List<Term>

// The coefficient isn't 0, and no two factors have the same base.
pub data Term { coefficient: Fraction, factors: List<Factor> = [] }

// A divisor is a factor with a negative exponent, and a square root is one with the exponent 1/2.
pub data Factor { base: Base, exponent: Frozen<Sum> }

// Inner sums are shared, since the chain and product rules repeat them at every level.
pub type Base =
  | named_number(NamedNumber)
  | name(Name)
  | call(Function, Frozen<Sum>)
  | group(Frozen<Sum>)

pub fn group(take inner: Sum) -> Base { :group(Frozen.of(inner)) }

pub fn number(value: Fraction) -> Sum {
  if value == zero { [] } else { [Term { coefficient: value }] }
}

pub fn whole(value: Int) -> Sum { number(fractions.whole(value)) }

pub fn as_number(sum: [Term]) -> Fraction? {
  match sum {
    [] => zero
    [term] if term.factors.is_empty() => term.coefficient
    else => none
  }
}

fn single(base: Base, exponent: Sum) -> Sum {
  [Term { coefficient: one, factors: [Factor { base, exponent: Frozen.of(exponent) }] }]
}

pub fn Base.sum(self) -> Sum {
  if self is :group(inner) { inner } else { single(self, whole(1)) }
}

// These three ignore the order of terms and of factors.
fn are_equal(a: [Term], b: [Term]) -> Bool {
  if a.size != b.size { return false }
  for term in a {
    if not b.any(other => other.coefficient == term.coefficient and other.is_like(term)) {
      return false
    }
  }

  true
}

fn Term.is_like(self, other: Term) -> Bool {
  @factors.size == other.factors.size and @factors.all(a => {
    other.factors.any(b => a.base.equals(b.base) and are_equal(a.exponent, b.exponent))
  })
}

fn Base.equals(self, other: Base) -> Bool {
  match self {
    :call(f, a) => other is :call(g, b) and f == g and are_equal(a, b)
    :group(a) => other is :group(b) and are_equal(a, b)
    :named_number(_) | :name(_) => self == other
  }
}

pub fn scaled(sum: [Term], by: Fraction) -> Sum {
  sum.map(term => Term { ..term, coefficient: term.coefficient.times(by) })
}

// Multiplies out a number times a sum, such as 2*(x + 1).
fn Term.spread(self) -> Sum {
  if @factors is [only] and only.base is :group(inner) and as_number(only.exponent) == one {
    return scaled(inner, @coefficient)
  }

  [self]
}

pub fn plus(take a: Sum, take b: Sum) -> Sum {
  if a.is_empty() { return b }
  if b.is_empty() { return a }
  var total = a.flat_map(term => term.spread())
  for term in b.flat_map(each => each.spread()) {
    if total.find_where(other => other.is_like(term)) is some(at) {
      total[at].coefficient = total[at].coefficient.plus(term.coefficient)
    } else {
      total.push(term)
    }
  }

  total.retain(term => term.coefficient != zero)
  total
}

// A sum of several terms becomes one factor, with its sign outside if they're all negative.
fn as_term(take sum: Sum) -> Term {
  if sum.is_empty() { return Term { coefficient: zero } }
  if sum.size == 1 { return sum.remove(0) }
  sign = if sum.all(term => term.coefficient.is_negative()) { one.negated() } else { one }
  Term {
    coefficient: sign,
    factors: [Factor { base: group(scaled(sum, sign)), exponent: Frozen.of(whole(1)) }],
  }
}

fn Term.multiply(edit self, take other: Term) {
  @coefficient = @coefficient.times(other.coefficient)
  for factor in take other.factors {
    at = @factors.find_where(own => own.base.equals(factor.base)) else {
      @factors.push(factor)
      continue
    }

    // The joined power may come apart, as sqrt(2*x)*sqrt(2*x) does.
    exponent = plus(@factors.remove(at).exponent, factor.exponent)
    joined = as_term(power(factor.base.sum(), exponent))
    if joined.coefficient == one and joined.factors is [only] and only.base.equals(factor.base) {
      @factors.insert(at, only)
    } else {
      @multiply(joined)
    }
  }
}

pub fn times(take a: Sum, take b: Sum) -> Sum {
  var product = as_term(a)
  product.multiply(as_term(b))
  if product.coefficient == zero { return [] }
  if product.coefficient == one or product.coefficient == one.negated() {
    product.spread()
  } else {
    [product]
  }
}

pub fn power(take base: Sum, take exponent: Sum) -> Sum {
  count = as_number(exponent)
  if count == zero { return whole(1) }
  if count == one { return base }
  if as_number(base) is some(value) {
    if count is some(n) and value.raised(n) is some(exact) { return number(exact) }
    if value == one or (value == zero and count?.is_negative() != true) { return base }
    return single(group(base), exponent)
  }

  term = as_term(base)
  if term.coefficient == one and term.factors is [only] and as_number(only.exponent) == one {
    return single(only.base, exponent)
  }

  // Only a whole power goes inside. sqrt(x^2) isn't x, and sqrt(x*y) needn't be sqrt(x)*sqrt(y).
  if count?.is_whole() != true { return single(group(base), exponent) }
  var product = power(number(term.coefficient), copy exponent)
  for factor in term.factors {
    product = times(product, power(factor.base.sum(), times(factor.exponent, copy exponent)))
  }

  product
}

pub fn call(function: Function, take argument: Sum) -> Sum {
  value = as_number(argument)
  match function {
    :sqrt => power(argument, number(half))
    :sin | :tan | :atan if value == zero => []
    :cos | :exp if value == zero => whole(1)
    :ln if value == one => []
    :ln if argument == Base.named_number(:e).sum() => whole(1)
    else => Base.call(function, Frozen.of(argument)).sum()
  }
}

pub fn of(expression: Expression) -> Sum {
  match expression {
    :number(digits) => number(fractions.of_decimal(digits))
    :named_number(named) => Base.named_number(named).sum()
    :name(name) => Base.name(name).sum()
    :call(function, argument) => call(function, of(argument))
    :power(base, exponent) => power(of(base), of(exponent))
    :negative(inner) => times(whole(-1), of(inner))
    :product(left, right) => times(of(left), of(right))
    :quotient(left, right) => times(of(left), power(of(right), whole(-1)))
    :sum(left, right) => plus(of(left), of(right))
    :difference(left, right) => plus(of(left), times(whole(-1), of(right)))
  }
}
