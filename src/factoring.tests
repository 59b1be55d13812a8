import ./samples { problem_of }
import ./tokens

// The plain way to factor, which counts all the paths again for each variable that it pulls out.
fn plainly_factored(terms: [Term]) -> Factored {
  if terms is [only] { return :term(only) }

  stops = terms.flat_map(term => term[1..].map(branch => branch.function))
  variable = stops.min_by(stop => -stops.count(each => each == stop)) else panic("one has a stop")
  var heads = List<Term>(), tails = List<Term>(), others = List<Term>()
  for term in terms {
    if term.find_where(branch => branch.function == variable) is some(at) {
      heads.push_unique(copy term[..at])
      tails.push_unique(copy term[at..])
    } else {
      others.push(term)
    }
  }

  through: Factored = :product(plainly_factored(heads), plainly_factored(tails))
  if others.is_empty() { return through }
  around = plainly_factored(others)
  if others[0] == terms[0] { :sum(around, through) } else { :sum(through, around) }
}

// Variables v0 to v13, each of which depends on up to three of the later ones. Few inputs and short
// steps make long chains and many ties.
data Web { steps: [(u8, u8?, u8?); 13] }

fn Web.terms(self) -> List<Term> {
  var lines: List<Text> = ["find dv0/dv13"]
  for at, (first, second, third) in @steps {
    var inputs = Set<Int>()
    for step in [second, some(first % 2), third].filter_map(each => each) {
      inputs.add(min(at + 1 + Int(step) % 8, 13))
    }

    lines.push("v{at} on {inputs.map(input => "v{input}").join(", ")}")
  }

  paths.terms(problem_of(lines.join(";")))
}

test "the short form is written just as the plain way writes it" (web: Web) {
  terms = web.terms()
  plain = plainly_factored(terms)
  if shorter_form(terms) is some(form) {
    expect tokens.of(form) == tokens.of(plain)
  } else {
    expect plain.length() == terms.sum(term => term.size)
  }
}
