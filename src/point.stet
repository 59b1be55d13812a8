// The value of every variable, constant and rate at the tutor's point. It follows no paths, so that
// its mistakes can be reported before the problem's size is.
import ./evaluation { Parts }
import ./expressions { Expression }
import ./names { Name }
import ./notation
import ./paths
import ./problem { Branch, Problem }
import ./rounding
import ./statements { Quantity }
import ./values { NoValue, Value }

// Each `what` is a name or a derivative, as it's printed.
pub type Gap = missing(what: List<Text>) | no_value(what: Text, NoValue)

Gap is Shown {
  fn text(self) -> Text {
    match self {
      :missing(what) => "the point has no value for {what.join(", ")}; give one with 'at'"
      :no_value(what, cause) => "at this point, {what} {cause.reason}"
    }
  }
}

pub type Point {
  pub readonly values: Map<Name, Value> = Map(),
  rates: Map<Quantity, Value> = Map(),
}

// `what` names the expression, in case it has no value.
pub fn Point.value_of(self, expression: Expression, what: Str, parts: Parts) -> Value {
  rounding.checked(evaluation.value_of(expression, @values, parts)) catch cause {
    fail Gap.no_value(what, cause)
  }
}

fn rate_of(problem: Problem, branch: Branch) -> Quantity {
  :rate(problem.name(branch.function), problem.name(branch.input))
}

// The branch has to be in a term, and its function can't have a formula.
pub fn Point.rate(self, problem: Problem, branch: Branch) -> Value {
  @rates.get(rate_of(problem, branch)) else panic("a missing rate has been refused")
}

fn missing(problem: Problem) -> List<Text> {
  givens = problem.givens
  var found = Set<Text>()
  for _, formula in givens.formulas {
    for name in formula.names {
      if not givens.formulas.has(name) and not givens.point.has(:value(name)) {
        found.add("{name}")
      }
    }
  }

  for branch in paths.branches_in_terms(problem) {
    if givens.formulas.has(problem.name(branch.function)) { continue }
    if not givens.point.has(rate_of(problem, branch)) {
      found.add("{notation.of_branch(problem, branch)}")
    }
  }

  found.keys()
}

// Returns none if the list has no point.
pub fn of(problem: Problem) -> Point? {
  if problem.givens.point.is_empty() { return none }
  needed = missing(problem)
  if not needed.is_empty() { fail Gap.missing(needed) }

  var point = Point {}
  for quantity, amount in problem.givens.point {
    value = point.value_of(amount.expression(), "{quantity}", :limited)
    match quantity {
      :value(name) => point.values[name] = value
      :rate(_, _) => point.rates[quantity] = value
    }
  }

  // A held variable gets its value like any other. It's only its rate of change that's left out.
  for variable in problem.inputs_first {
    name = problem.name(variable)
    formula = problem.givens.formulas.get(name) else continue
    point.values[name] = point.value_of(formula.expression(), "{name}", :limited)
  }

  point
}
