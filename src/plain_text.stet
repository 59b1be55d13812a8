// The chain rule as lines of text, with no pictures.
import ./notation
import ./paths
import ./problem { Problem }

pub fn chain_rule(problem: Problem) -> Text {
  terms = paths.terms(problem)
  products = terms.map(term => {
    term.map(branch => "{notation.of_branch(problem, branch)}").join(" · ")
  })

  expanded = if terms.is_empty() { "0" } else { products.join(" + ") }
  "{notation.of_question(problem)} = {expanded}\n"
}
