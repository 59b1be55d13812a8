// Pulls common factors out of the chain rule's terms.
//
// The paths through a variable are every way to it followed by every way on from it, so their terms
// are the product of two shorter sums. Doing that first for the variable with the most paths leaves
// no factor that could still be pulled out of a sum.
import ./paths { Term, can_cross_over, have_same_ends, is_bundle, is_chain }
import ./problem { Branch }

part proofs/bundles, proofs/factoring

pub type Formula = term(Term) | sum(Formula, Formula) | product(Formula, Formula)

pub spec fn products(heads: [Term], tails: [Term]) -> [Term] {
  heads.flat_map(head => tails.map(tail => head + tail))
}

// The terms that a formula multiplies out to.
pub spec fn expansion(formula: Formula) -> [Term] {
  match formula {
    :term(term) => [term]
    :sum(left, right) => expansion(left) + expansion(right)
    :product(left, right) => products(expansion(left), expansion(right))
  }
}

// Returns the variable that the most paths pass through, not counting their ends.
fn busiest_variable(terms: [Term]) -> Int {
  proved require is_bundle(terms) and terms.size > 1
  claim result != terms[0][0].function and any term in terms { passes_through(term, result) }

  var traffic = Map<Int, Int>()
  for done, term in terms {
    invariant every variable, count in traffic {
      count > 0
        and variable != terms[0][0].function
        and any each in terms { passes_through(each, variable) }
    }

    invariant traffic.size > 0 or every each in terms[..done] { each.size == 1 }

    spec size_before = traffic.size
    for at, branch in term[1..] {
      invariant every variable, count in traffic {
        count > 0
          and variable != terms[0][0].function
          and any each in terms { passes_through(each, variable) }
      }

      invariant traffic.size >= size_before and (at == 0 or traffic.size > 0)

      traffic.increment(branch.function)
    }
  }

  prove terms[0].size > 1 or terms[1].size > 1

  busiest = traffic.entry_list().min_by(entry => -entry.value)
    else panic("only one path can be a single branch")
  busiest.key
}

fn passes_through(term: [Branch], variable: Int) -> Bool {
  term.any(branch => branch.function == variable)
}

// Given the paths through a variable, returns the ways to it and the ways on from it.
fn cut_at(terms: [Term], variable: Int) -> (List<Term>, List<Term>) {
  proved require every term in terms { passes_through(term, variable) }
  claim are_heads(result.0, terms, variable) and are_tails(result.1, terms, variable)

  var heads = Set<Term>(), tails = Set<Term>()
  for done, term in terms {
    invariant every each in terms[..done] {
      heads.has(head_of(each, variable)) and tails.has(tail_of(each, variable))
    }

    invariant every head in heads {
      any each in terms { head == head_of(each, variable) }
    }

    invariant every tail in tails {
      any each in terms { tail == tail_of(each, variable) }
    }

    at = term.find_where(branch => branch.function == variable) else panic("it passes through")
    heads.add(copy term[..at])
    tails.add(copy term[at..])
  }

  (heads.keys(), tails.keys())
}

fn factor_through(terms: [Term], variable: Int) -> Formula {
  proved require is_bundle_through(terms, variable)
  decreases (longest(terms), terms.size, 0)
  claim is_permutation(expansion(result), terms)

  (heads, tails) = cut_at(terms, variable)
  proof heads_are_a_bundle(terms, variable, heads)
  proof tails_are_a_bundle(terms, variable, tails)
  proof halves_multiply_back(terms, variable, heads, tails)
  left = factor(heads)
  right = factor(tails)
  proof products_of_permutations(expansion(left), heads, expansion(right), tails)
  :product(left, right)
}

fn factor(terms: [Term]) -> Formula {
  proved require is_bundle(terms) and terms.size > 0
  decreases (longest(terms), terms.size, 1)

  // The factored form expands to the same terms, each as often.
  claim is_permutation(expansion(result), terms)

  if terms is [only] { return :term(only) }

  variable = busiest_variable(terms)
  proof split_into_bundles(terms, variable)
  through = factor_through(terms.filter(term => passes_through(term, variable)), variable)
  others = terms.filter(term => not passes_through(term, variable))
  proof permutation_partition(
    terms,
    term => passes_through(term, variable),
    term => not passes_through(term, variable),
  )
  if others.is_empty() { return through }

  // The first term stays first, so that the two forms are easier to compare.
  around = factor(others)
  if passes_through(terms[0], variable) { :sum(through, around) } else { :sum(around, through) }
}

// How many derivatives it takes to write a formula.
fn Formula.length(self) -> Int {
  match self {
    :term(term) => term.size
    :sum(left, right) | :product(left, right) => left.length() + right.length()
  }
}

// Returns the factored form, or none if the terms have no common factors.
pub fn shorter_form(terms: [Term]) -> Formula? {
  proved require is_bundle(terms)
  claim if result is some(formula) { is_permutation(expansion(formula), terms) }

  // Factoring always gives an answer, unless the stack runs out, or a count of the derivatives that
  // are in memory passes 2^63.
  claim terminates
  claim never panics except ["deep recursion", Formula.length, prelude.Slice.sum]

  if terms.is_empty() { return none }
  formula = factor(terms)
  if formula.length() < terms.sum(term => term.size) { formula } else { none }
}
