// Works the chain rule out from the formulas and the point. The text and the worksheet both show
// it.
import ./calculus
import ./expressions { Expression }
import ./names { Name }
import ./notation
import ./paths { Term }
import ./point { Gap, Point }
import ./problem { Branch, Problem }
import ./values { Value }

// What stands for a branch in a term.
pub type Factor = symbol(Branch) | worked(Expression)

// The long formula's right side, with a product for each path.
pub type Products = List<List<Factor>>

pub data BranchLine { branch: Branch, derivative: Expression, value: Expression? }

// Values are as they're shown. One that would only repeat an earlier step is none, and so is such
// a form of the long formula. The total is there whenever a point is, for the worksheet to end
// with.
pub data Working {
  values: List<(Name, Expression)> = [],
  branches: List<BranchLine> = [],
  substituted: Products? = none,
  numbers: Products? = none,
  total: Expression? = none,
  is_total_new: Bool = false,
}

// `whole` has the factor in it. If it has nothing else, there's nothing to set the factor off from.
pub fn needs_parentheses(factor: Expression, whole: [List<Factor>]) -> Bool {
  factor.is_sum_or_negative() and whole is not [[_]]
}

// Whether the wanted derivative is just one branch, and is written the same way.
fn is_one_branch(problem: Problem, terms: [Term]) -> Bool {
  terms is [[only]] and notation.of_branch(problem, only) == notation.of_question(problem)
}

fn put_in(terms: [Term], known: Map<Branch, Expression>) -> Products {
  terms.map(term => term.map(branch => {
    if known.get(branch) is some(expression) { Factor.worked(expression) } else { :symbol(branch) }
  }))
}

// Numbers in a formula are combined exactly, and values at a point aren't. So that a letter never
// changes the total, a formula with constants is differentiated again with their values typed in.
fn slope_of(problem: Problem, point: Point, line: BranchLine) -> Value {
  what = "{notation.of_branch(problem, line.branch)}"

  // Either way, the derivative that's shown has to be defined.
  as_shown = point.value_of(line.derivative, what, :any_size)
  typed =
    problem.givens.with_constants_typed(problem.name(line.branch.function)) else return as_shown
  point.value_of(calculus.derivative(typed, problem.name(line.branch.input)), what, :any_size)
}

// The total comes from the branches' full values, and not from the rounded ones that are shown.
fn total_of(terms: [Term], slopes: Map<Branch, Value>) -> Value {
  var total = values.zero
  for term in terms {
    var product = values.one
    for branch in term { product = product.times(slopes[branch]) }
    total = total.plus(product)
  }

  total
}

fn Working.add_numbers(edit self, problem: Problem, terms: [Term], point: Point) {
  @values = problem.givens.formulas.map((name, _) => (name, point.values[name].shown()))

  var slopes = Map<Branch, Value>()
  for edit line in @branches {
    slope = slope_of(problem, point, line)
    slopes[line.branch] = slope
    if slope.shown() != line.derivative { line.value = slope.shown() }
  }

  for branch in terms.flat_map(term => term) {
    if not slopes.has(branch) { slopes[branch] = point.rate(problem, branch) }
  }

  total = total_of(terms, slopes).checked().shown() catch cause {
    fail Gap.no_value("{notation.of_question(problem)}", cause)
  }

  numbers = put_in(terms, Map.of_pairs(slopes.map((branch, slope) => (branch, slope.shown()))))
  is_repeat = terms.is_empty() or (is_one_branch(problem, terms) and not @branches.is_empty())
  are_numbers_new = not is_repeat and @substituted != numbers
  is_total_alone = numbers is [[_]]
  if are_numbers_new and not is_total_alone { @numbers = numbers }
  @is_total_new = if is_total_alone { are_numbers_new } else { not is_repeat }
  @total = total
}

pub fn of(problem: Problem, point: Point?) -> Working {
  terms = paths.terms(problem)
  var derivatives = Map<Branch, Expression>()
  for branch in terms.flat_map(term => term) {
    formula = problem.givens.formulas.get(problem.name(branch.function)) else continue
    if derivatives.has(branch) { continue }
    derivatives[branch] = calculus.derivative(formula, problem.name(branch.input))
  }

  var working = Working {
    branches: derivatives.map((branch, derivative) => BranchLine {
      branch,
      derivative,
      value: none,
    }),
  }

  if not derivatives.is_empty() and not is_one_branch(problem, terms) {
    working.substituted = put_in(terms, derivatives)
  }

  if point is some(known) { working.add_numbers(problem, terms, known) }
  working
}
