// The chain rule as lines of text, with no pictures.
import ./factoring { Factored }
import ./notation
import ./paths
import ./problem { Problem }
import ./tokens { Token }
import ./working { Factor, Working }

fn token_text(problem: Problem, token: Token) -> Text {
  match token {
    :derivative(branch) => "{notation.of_branch(problem, branch)}"
    :plus => " + "
    :open => "("
    :close => ")"
  }
}

// There's a dot wherever one factor ends and another begins.
spec fn dot_before(written: [Token], at: Int) -> [u8] {
  ends = written.get(at - 1) is some(:derivative(_) | :close)
  begins = written.get(at) is some(:derivative(_) | :open)
  if ends and begins { " · " } else { "" }
}

fn form_text(problem: Problem, form: Factored) -> Text {
  // Every token is printed, once and in order, with only dots between.
  spec all = tokens.of(form)
  claim result.bytes == range_list(0, all.size)
    .flat_map(at => dot_before(all, at) + token_text(problem, all[at]).bytes)

  var text = "", follows_factor = false
  for done, token in tokens.of(form) {
    invariant follows_factor == (all.get(done - 1) is some(:derivative(_) | :close))

    if follows_factor and token is :derivative(_) | :open { text.add(" · ") }
    follows_factor = token is :derivative(_) | :close
    text.add(token_text(problem, token))
  }

  text
}

// The first line is the expanded form. The second is the factored form, if that's shorter.
pub fn chain_rule(problem: Problem) -> Text {
  terms = paths.terms(problem)
  question = notation.of_question(problem)
  products = terms.map(term => form_text(problem, :term(term)))
  var text = "{question} = {if terms.is_empty() { "0" } else { products.join(" + ") }}\n"
  if factoring.shorter_form(terms) is some(form) {
    text.add("{question} = {form_text(problem, form)}\n")
  }

  text
}

fn products_text(problem: Problem, products: [List<Factor>]) -> Text {
  written = products.map(product => product.map(factor => match factor {
    :symbol(branch) => "{notation.of_branch(problem, branch)}"
    :worked(known) if working.needs_parentheses(known, products) => "({known})"
    :worked(known) => "{known}"
  }))

  written.map(factors => factors.join(" · ")).join(" + ")
}

fn worked_lines(problem: Problem, worked: Working) -> Text {
  question = notation.of_question(problem)
  var text = ""
  for (name, value) in worked.values { text.add("{name} = {value}\n") }
  for line in worked.branches {
    text.add("{notation.of_branch(problem, line.branch)}")
    for step in line.steps { text.add(" = {step}") }
    text.add("\n")
  }

  if worked.substituted is some(products) {
    text.add("{question} = {products_text(problem, products)}\n")
  }

  if worked.total is some(total) and not total.is_repeat {
    text.add("{question}")
    if total.numbers is some(products) { text.add(" = {products_text(problem, products)}") }
    text.add(" = {total.value}\n")
  }

  text
}

pub fn sheet(problem: Problem, worked: Working?) -> Text {
  var text = chain_rule(problem)
  if worked is some(lines) { text.add(worked_lines(problem, lines)) }
  text
}
