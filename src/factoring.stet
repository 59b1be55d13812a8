// Pulls common factors out of the chain rule's terms.
//
// The paths through a variable are every way to it followed by every way on from it, so their terms
// are the product of two shorter sums. Doing that first for the variable with the most paths leaves
// no factor that could still be pulled out of a sum.
import ./paths { Term, can_cross_over, have_same_ends, is_bundle, is_chain }
import ./problem { Branch }

part proofs/bundles, proofs/factoring

// Terms that are added and multiplied, as in the chain rule's shorter form.
pub type Factored = term(Term) | sum(Factored, Factored) | product(Factored, Factored)

pub spec fn products(heads: [Term], tails: [Term]) -> [Term] {
  heads.flat_map(head => tails.map(tail => head + tail))
}

// The terms that a form multiplies out to.
pub spec fn expansion(form: Factored) -> [Term] {
  match form {
    :term(term) => [term]
    :sum(left, right) => expansion(left) + expansion(right)
    :product(left, right) => products(expansion(left), expansion(right))
  }
}

// Variables that each had `traffic` paths through them, when no variable had more.
type Ties { variables: List<Int> = [], traffic: Int = 1 }
  claim @traffic > 0

spec fn is_partway(terms: [Term], variable: Int) -> Bool {
  variable != terms[0][0].function and any term in terms { passes_through(term, variable) }
}

// Returns the variables that the most paths pass through, not counting their ends. The first that
// the terms meet is last.
fn busiest_variables(terms: [Term]) -> Ties {
  proved require is_bundle(terms) and terms.size > 1
  claim result.variables.size > 0
  claim every variable in result.variables { is_partway(terms, variable) }

  var traffic = Map<Int, Int>()
  for done, term in terms {
    invariant every variable, count in traffic {
      count > 0
        and variable != terms[0][0].function
        and any each in terms { passes_through(each, variable) }
    }

    invariant traffic.size > 0 or every each in terms[..done] { each.size == 1 }

    spec size_before = traffic.size
    for at, branch in term[1..] {
      invariant traffic.size >= size_before and (at == 0 or traffic.size > 0)

      traffic.increment(branch.function)
    }
  }

  entries = traffic.entry_list()
  most =
    entries.max_by(entry => entry.value)?.value else panic("only one path can be a single branch")
  busiest = entries.filter(entry => entry.value == most).map(entry => entry.key)
  Ties { variables: busiest.reversed(), traffic: most }
}

// Returns the busiest variable. A sum only loses terms, so one that was tied for that and has lost
// none is still the busiest, and the others needn't be counted again.
fn Ties.next(edit self, terms: [Term]) -> Int {
  proved require is_bundle(terms) and terms.size > 1
  claim is_partway(terms, result)

  while @variables.pop() is some(variable) {
    if terms.count(term => passes_through(term[1..], variable)) == @traffic { return variable }
  }

  self = busiest_variables(terms)

  // Cutting at any variable that's on every path gives the same product. The middle one halves it.
  @variables.remove(if @traffic == terms.size { @variables.size / 2 } else { @variables.size - 1 })
}

fn passes_through(term: [Branch], variable: Int) -> Bool {
  term.any(branch => branch.function == variable)
}

// Given the paths through a variable, returns the ways to it and the ways on from it.
fn cut_at(terms: [Term], variable: Int) -> (List<Term>, List<Term>) {
  proved require every term in terms { passes_through(term, variable) }
  claim are_heads(result.0, terms, variable) and are_tails(result.1, terms, variable)

  var heads = Set<Term>(), tails = Set<Term>()
  for done, term in terms {
    invariant every each in terms[..done] {
      heads.has(head_of(each, variable)) and tails.has(tail_of(each, variable))
    }

    invariant every head in heads {
      any each in terms { head == head_of(each, variable) }
    }

    invariant every tail in tails {
      any each in terms { tail == tail_of(each, variable) }
    }

    at = term.find_where(branch => branch.function == variable) else panic("it passes through")
    heads.add(copy term[..at])
    tails.add(copy term[at..])
  }

  (heads.keys(), tails.keys())
}

fn factor_through(terms: [Term], variable: Int) -> Factored {
  proved require is_bundle_through(terms, variable)
  decreases (longest(terms), terms.size, 0)
  claim is_permutation(expansion(result), terms)

  (heads, tails) = cut_at(terms, variable)
  proof heads_are_a_bundle(terms, variable, heads)
  proof tails_are_a_bundle(terms, variable, tails)
  proof halves_multiply_back(terms, variable, heads, tails)
  spec (all_heads, all_tails) = (heads, tails)
  left = factor(heads, Ties {})
  right = factor(tails, Ties {})
  proof products_of_permutations(expansion(left), all_heads, expansion(right), all_tails)
  :product(left, right)
}

// This takes the terms, and removes those that it has used, since a copy for each part of a long
// sum wouldn't fit in memory.
fn factor(take terms: List<Term>, take ties: Ties) -> Factored {
  proved require is_bundle(terms) and terms.size > 0
  decreases (longest(terms), terms.size, 1)

  // The factored form expands to the same terms, each as often.
  claim is_permutation(expansion(result), old terms)

  if terms is [only] { return :term(only) }

  variable = ties.next(terms)
  proof split_into_bundles(terms, variable)
  through = factor_through(terms.filter(term => passes_through(term, variable)), variable)
  proof permutation_partition(
    terms,
    term => passes_through(term, variable),
    term => not passes_through(term, variable),
  )

  // The first term stays first, so that the two forms are easier to compare.
  is_first = passes_through(terms[0], variable)
  terms.retain(term => not passes_through(term, variable))
  if terms.is_empty() { return through }

  around = factor(terms, ties)
  if is_first { :sum(through, around) } else { :sum(around, through) }
}

// How many derivatives it takes to write a form.
fn Factored.length(self) -> Int {
  match self {
    :term(term) => term.size
    :sum(left, right) | :product(left, right) => left.length() + right.length()
  }
}

// Returns the factored form, or none if the terms have no common factors.
pub fn shorter_form(terms: [Term]) -> Factored? {
  proved require is_bundle(terms)
  claim if result is some(form) { is_permutation(expansion(form), terms) }

  // Factoring always gives an answer, unless the stack runs out, or a count of the derivatives that
  // are in memory passes 2^63.
  claim terminates
  claim never panics except ["deep recursion", Factored.length, prelude.Slice.sum]

  if terms.is_empty() { return none }
  form = factor(copy terms, Ties {})
  if form.length() < terms.sum(term => term.size) { form } else { none }
}
