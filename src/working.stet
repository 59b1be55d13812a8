// Works the chain rule out from the formulas and the point. The text and the worksheet both show
// it.
import ./calculus
import ./expressions { Expression }
import ./names { Name }
import ./notation
import ./paths { Term }
import ./point { Gap, Point }
import ./problem { Branch, Problem }
import ./rounding { shown }
import ./values { Value }

// What stands for a branch in a term.
pub type Factor = symbol(Branch) | worked(Expression)

// The long formula's right side, with a product for each path.
pub type Products = List<List<Factor>>

// `steps` has the branch's derivative, and then its value at the point, if that's new.
pub data BranchLine { branch: Branch, steps: List<Expression> }

// The last line. `--text` leaves it out if it's a repeat, but a worksheet always ends with it.
pub data Total {
  numbers: Products?,  // none if they'd be a repeat, or are just the total
  value: Expression,
  is_repeat: Bool,
}

// Values are as they're shown. A step is left out if its left side has been given it already.
pub data Working {
  values: List<(Name, Expression)> = [],
  branches: List<BranchLine> = [],
  substituted: Products? = none,  // none if it would be a repeat
  total: Total? = none,           // none if there's no point
}

// `whole` has the factor in it. If it has nothing else, there's nothing to set the factor off from.
pub fn needs_parentheses(factor: Expression, whole: [List<Factor>]) -> Bool {
  factor.is_sum_or_negative() and whole is not [[_]]
}

// Whether the wanted derivative is just one branch, and is written the same way.
fn is_one_branch(problem: Problem, terms: [Term]) -> Bool {
  terms is [[only]] and notation.of_branch(problem, only) == notation.of_question(problem)
}

fn alone(take expression: Expression) -> Products { [[:worked(expression)]] }

fn put_in(terms: [Term], known: Map<Branch, Expression>) -> Products {
  if terms.is_empty() { return alone(:number("0")) }
  terms.map(term => term.map(branch => {
    if known.get(branch) is some(expression) { Factor.worked(expression) } else { :symbol(branch) }
  }))
}

// Whether the wanted derivative has been given as `step` already: by the chain rule, by putting the
// derivatives in, or on the line of a branch that's the whole answer.
fn Working.would_repeat(self, step: Products, problem: Problem, terms: [Term]) -> Bool {
  step == put_in(terms, Map())
    or step == @substituted
    or (step is [[:worked(only)]]
      and @branches is [line]
      and line.steps.has(only)
      and is_one_branch(problem, terms))
}

// Numbers in a formula are combined exactly, and values at a point aren't. So that a letter never
// changes the total, a formula with constants is differentiated again with their values typed in.
fn slope_of(problem: Problem, point: Point, branch: Branch, derivative: Expression) -> Value {
  what = "{notation.of_branch(problem, branch)}"

  // Either way, the derivative that's shown has to be defined.
  as_shown = point.value_of(derivative, what, :any_size)
  typed = problem.givens.with_constants_typed(problem.name(branch.function)) else return as_shown
  point.value_of(calculus.derivative(typed, problem.name(branch.input)), what, :any_size)
}

// The total comes from the branches' full values, and not from the rounded ones that are shown.
fn total_of(terms: [Term], slopes: Map<Branch, Value>) -> Value {
  var total = values.zero
  for term in terms {
    var product = values.one
    for branch in term { product = product.times(slopes[branch]) }
    total = total.plus(product)
  }

  total
}

// Adds each formula's value and each branch's, and returns the slope of every branch in a term.
fn Working.add_values(
  edit self,
  problem: Problem,
  terms: [Term],
  point: Point,
) -> Map<Branch, Value> {
  @values = problem.givens.formulas.map((name, _) => (name, shown(point.values[name])))

  var slopes = Map<Branch, Value>()
  for edit line in @branches {
    slope = slope_of(problem, point, line.branch, derivative: line.steps[0])
    slopes[line.branch] = slope
    line.steps.push_unique(shown(slope))
  }

  for branch in terms.flat_map(term => term) {
    if not slopes.has(branch) { slopes[branch] = point.rate(problem, branch) }
  }

  slopes
}

fn Working.add_total(edit self, problem: Problem, terms: [Term], slopes: Map<Branch, Value>) {
  value = shown(rounding.checked(total_of(terms, slopes))) catch cause {
    fail Gap.no_value("{notation.of_question(problem)}", cause)
  }

  numbers = put_in(terms, Map.of_pairs(slopes.map((branch, slope) => (branch, shown(slope)))))
  is_needless = numbers == alone(value) or @would_repeat(numbers, problem, terms)
  @total = Total {
    numbers: if is_needless { none } else { numbers },
    value,
    is_repeat: @would_repeat(alone(value), problem, terms),
  }
}

pub fn of(problem: Problem, point: Point?) -> Working {
  terms = paths.terms(problem)
  var derivatives = Map<Branch, Expression>()
  for branch in terms.flat_map(term => term) {
    formula = problem.givens.formulas.get(problem.name(branch.function)) else continue
    if derivatives.has(branch) { continue }
    derivatives[branch] = calculus.derivative(formula, problem.name(branch.input))
  }

  var working = Working {
    branches: derivatives.map((branch, derivative) => BranchLine { branch, steps: [derivative] }),
  }

  substituted = put_in(terms, derivatives)
  if not working.would_repeat(substituted, problem, terms) { working.substituted = substituted }
  if point is some(known) {
    slopes = working.add_values(problem, terms, known)
    working.add_total(problem, terms, slopes)
  }

  working
}
