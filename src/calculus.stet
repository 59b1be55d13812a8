// Differentiates a formula by one of its variables, with the others kept still.
import ./algebra { Base, Factor, Sum, Term, call, plus, power, times, whole }
import ./expressions { Expression, Function }
import ./formulas { Formula }
import ./fractions
import ./names { Name }
import ./tidying { Style }

// The derivative of `function`, taken at `u`.
fn of_function(function: Function, u: Sum) -> Sum {
  match function {
    :sin => call(:cos, u)
    :cos => times(whole(-1), call(:sin, u))
    :tan => power(call(:cos, u), whole(-2))
    :atan => power(plus(whole(1), power(u, whole(2))), whole(-1))
    :exp => call(:exp, u)
    :ln => power(u, whole(-1))
    :sqrt => power(times(whole(2), call(:sqrt, u)), whole(-1))
  }
}

fn of_base(base: Base, by: Name) -> Sum {
  match base {
    :named_number(_) => []
    :name(name) => whole(if name == by { 1 } else { 0 })
    :call(function, argument) => times(of_sum(argument, by), of_function(function, argument))
    :group(inner) => of_sum(inner, by)
  }
}

// (u^v)′ = v u^(v-1) u′ + u^v ln(u) v′. Each part is 0 if its u′ or v′ is, so x^2 gets no ln(x).
fn of_factor(factor: Factor, by: Name) -> Sum {
  (u, v) = (factor.base.sum(), factor.exponent)
  by_base = times(times(v, power(u, plus(v, whole(-1)))), of_base(factor.base, by))
  by_exponent = times(of_sum(v, by), times(power(u, v), call(:ln, u)))
  plus(by_base, by_exponent)
}

fn product(coefficient: fractions.Fraction, factors: [Factor]) -> Sum {
  [Term { coefficient, factors }]
}

fn of_sum(sum: [Term], by: Name) -> Sum {
  var total = Sum()
  for Term { coefficient, factors } in sum {
    for at, factor in factors {
      slope = of_factor(factor, by)
      if slope.is_empty() { continue }
      before = product(coefficient, factors[..at])
      total = plus(total, times(times(before, slope), product(fractions.one, factors[at + 1..])))
    }
  }

  total
}

pub fn derivative(formula: Formula, by: Name) -> Expression {
  style: Style = if formula.text.has('.') { :decimals } else { :fractions }
  style.sum(of_sum(algebra.of(formula.expression()), by))
}
