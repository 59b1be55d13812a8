// Works the chain rule out from the formulas. Both the text and the worksheet show what's here.
import ./calculus
import ./expressions { Expression }
import ./notation
import ./paths { Term }
import ./problem { Branch, Problem }

// What stands for a branch in a term.
pub type Factor = symbol(Branch) | worked(Expression)

// The long formula's right side, with a product for each path.
pub type Products = List<List<Factor>>

pub data BranchLine { branch: Branch, derivative: Expression }

// A part that would only repeat an earlier one is none.
pub data Working { branches: List<BranchLine> = [], substituted: Products? = none }

// `whole` has the factor in it. If it has nothing else, there's nothing to set the factor off from.
pub fn needs_parentheses(factor: Expression, whole: [List<Factor>]) -> Bool {
  (not factor.binds(:product) or factor.starts_with_minus()) and whole is not [[_]]
}

// Whether the wanted derivative is just one branch, and is written the same way.
fn is_one_branch(problem: Problem, terms: [Term]) -> Bool {
  terms is [[only]] and notation.of_branch(problem, only) == notation.of_question(problem)
}

pub fn of(problem: Problem) -> Working {
  terms = paths.terms(problem)
  var derivatives = Map<Branch, Expression>()
  for branch in terms.flat_map(term => term) {
    formula = problem.givens.formulas.get(problem.name(branch.function)) else continue
    if derivatives.has(branch) { continue }
    derivatives[branch] = calculus.derivative(formula, problem.name(branch.input))
  }

  var working = Working {
    branches: derivatives.map((branch, derivative) => BranchLine { branch, derivative }),
  }

  if not derivatives.is_empty() and not is_one_branch(problem, terms) {
    working.substituted = terms.map(term => term.map(branch => {
      if derivatives.get(branch) is some(known) { Factor.worked(known) } else { :symbol(branch) }
    }))
  }

  working
}
