// The chain rule as lines of text, with no pictures.
import ./factoring { Formula }
import ./notation
import ./paths
import ./problem { Problem }
import ./tokens

fn formula_text(problem: Problem, formula: Formula) -> Text {
  var text = "", follows_factor = false
  for token in tokens.of(formula) {
    if follows_factor and token is :derivative(_) | :open { text.add(" · ") }
    follows_factor = token is :derivative(_) | :close
    text.add(match token {
      :derivative(branch) => "{notation.of_branch(problem, branch)}"
      :plus => " + "
      :open => "("
      :close => ")"
    })
  }

  text
}

// The first line is the expanded form. The second is the factored form, if that's shorter.
pub fn chain_rule(problem: Problem) -> Text {
  terms = paths.terms(problem)
  question = notation.of_question(problem)
  products = terms.map(term => formula_text(problem, :term(term)))
  var text = "{question} = {if terms.is_empty() { "0" } else { products.join(" + ") }}\n"
  if factoring.shorter_form(terms) is some(formula) {
    text.add("{question} = {formula_text(problem, formula)}\n")
  }

  text
}
