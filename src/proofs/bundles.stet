part of factoring

// Factoring splits a bundle at a variable, and then cuts it there. These lemmas show that each
// piece is a smaller bundle, and that the pieces make up the whole.

spec fn longest(terms: [Term]) -> Int {
  claim every term in terms { term.size <= result }
  claim result >= 0 and (terms.size == 0 or any term in terms { term.size == result })

  last = terms.last() else return 0
  max(longest(terms[..terms.size - 1]), last.size)
}

spec fn place_of(term: [Branch], variable: Int) -> Int {
  term.find_where(branch => branch.function == variable) else term.size
}

spec fn head_of(term: [Branch], variable: Int) -> [Branch] { term[..place_of(term, variable)] }

spec fn tail_of(term: [Branch], variable: Int) -> [Branch] { term[place_of(term, variable)..] }

spec fn are_heads(heads: [Term], terms: [Term], variable: Int) -> Bool {
  heads.all_distinct(head => head)
    and (every term in terms { heads.has(head_of(term, variable)) })
    and every head in heads {
      any term in terms { head == head_of(term, variable) }
    }
}

spec fn are_tails(tails: [Term], terms: [Term], variable: Int) -> Bool {
  tails.all_distinct(tail => tail)
    and (every term in terms { tails.has(tail_of(term, variable)) })
    and every tail in tails {
      any term in terms { tail == tail_of(term, variable) }
    }
}

// Whether `variable` is partway along every term.
spec fn is_bundle_through(terms: [Term], variable: Int) -> Bool {
  is_bundle(terms)
    and terms.size > 0
    and every term in terms { 0 < place_of(term, variable) < term.size }
}

proof fn cross_over(terms: [Term], a: [Branch], i: Int, b: [Branch], j: Int) {
  require is_bundle(terms), terms.has(a), terms.has(b)
  require 0 <= i < a.size, 0 <= j < b.size, a[i].function == b[j].function
  claim terms.has(a[..i] + b[j..]) and is_chain(a[..i] + b[j..])

  prove can_cross_over(terms, a, b)
}

proof fn place_in_chain(term: [Branch], at: Int) {
  require is_chain(term), 0 <= at < term.size
  claim place_of(term, term[at].function) == at
}

// If two terms pass through a variable, it's on the same side of anywhere else that they meet.
proof fn crossover_keeps_variable(
  terms: [Term],
  variable: Int,
  a: [Branch],
  i: Int,
  b: [Branch],
  j: Int,
) {
  require is_bundle(terms), terms.has(a), terms.has(b)
  require 0 <= i < a.size, 0 <= j < b.size, a[i].function == b[j].function
  require place_of(a, variable) < a.size, place_of(b, variable) < b.size
  claim any branch in a[..i] + b[j..] { branch.function == variable }

  // Otherwise, crossing over the other way would give a term that passes through it twice.
  cross_over(terms, b, j, a, i)
}

proof fn split_into_bundles(terms: [Term], variable: Int) {
  require is_bundle(terms), terms.size > 0, variable != terms[0][0].function
  require any term in terms { passes_through(term, variable) }

  spec through = terms.filter(term => passes_through(term, variable))
  spec others = terms.filter(term => not passes_through(term, variable))
  claim is_bundle_through(through, variable) and longest(through) <= longest(terms)
  claim is_bundle(others) and longest(others) <= longest(terms) and others.size < terms.size

  prove every a in through {
    every b in through { can_cross_over(through, a, b) }
  } by {
    prove every i in 0..a.size {
      every j in 0..b.size {
        if a[i].function == b[j].function { through.has(a[..i] + b[j..]) }
      }
    } by {
      cross_over(terms, a, i, b, j)
      crossover_keeps_variable(terms, variable, a, i, b, j)
    }
  }

  prove every a in others {
    every b in others { can_cross_over(others, a, b) }
  } by {
    prove every i in 0..a.size {
      every j in 0..b.size {
        if a[i].function == b[j].function { others.has(a[..i] + b[j..]) }
      }
    } by {
      cross_over(terms, a, i, b, j)
    }
  }
}

proof fn heads_cross_over(terms: [Term], variable: Int, heads: [Term], a: [Branch], b: [Branch]) {
  require is_bundle_through(terms, variable), terms.has(a), terms.has(b)
  require every term in terms { heads.has(head_of(term, variable)) }
  claim can_cross_over(heads, head_of(a, variable), head_of(b, variable))

  x = head_of(a, variable)
  y = head_of(b, variable)
  prove every i in 0..x.size {
    every j in 0..y.size {
      if x[i].function == y[j].function { heads.has(x[..i] + y[j..]) }
    }
  } by {
    cross_over(terms, a, i, b, j)
    place_in_chain(a[..i] + b[j..], i + y.size - j)
  }
}

proof fn heads_are_a_bundle(terms: [Term], variable: Int, heads: [Term]) {
  require is_bundle_through(terms, variable), are_heads(heads, terms, variable)
  claim is_bundle(heads) and heads.size > 0 and longest(heads) < longest(terms)

  prove every a in terms {
    every b in terms {
      can_cross_over(heads, head_of(a, variable), head_of(b, variable))
    }
  } by {
    heads_cross_over(terms, variable, heads, a, b)
  }
}

proof fn tails_cross_over(terms: [Term], variable: Int, tails: [Term], a: [Branch], b: [Branch]) {
  require is_bundle_through(terms, variable), terms.has(a), terms.has(b)
  require every term in terms { tails.has(tail_of(term, variable)) }
  claim can_cross_over(tails, tail_of(a, variable), tail_of(b, variable))

  p = place_of(a, variable)
  q = place_of(b, variable)
  x = tail_of(a, variable)
  y = tail_of(b, variable)
  prove every i in 0..x.size {
    every j in 0..y.size {
      if x[i].function == y[j].function { tails.has(x[..i] + y[j..]) }
    }
  } by {
    cross_over(terms, a, p + i, b, q + j)
  }
}

proof fn tails_are_a_bundle(terms: [Term], variable: Int, tails: [Term]) {
  require is_bundle_through(terms, variable), are_tails(tails, terms, variable)
  claim is_bundle(tails) and tails.size > 0 and longest(tails) < longest(terms)

  prove every a in terms {
    every b in terms {
      can_cross_over(tails, tail_of(a, variable), tail_of(b, variable))
    }
  } by {
    tails_cross_over(terms, variable, tails, a, b)
  }
}

proof fn halves_join(terms: [Term], variable: Int, a: [Branch], b: [Branch]) {
  require is_bundle_through(terms, variable), terms.has(a), terms.has(b)

  spec joined = head_of(a, variable) + tail_of(b, variable)
  claim terms.has(joined) and head_of(joined, variable) == head_of(a, variable)

  // The two terms meet at the variable itself.
  cross_over(terms, a, place_of(a, variable), b, place_of(b, variable))
}

// No term comes twice in a product, if each one shows which head it came from.
proof fn products_are_distinct(heads: [Term], tails: [Term], variable: Int) {
  require heads.all_distinct(head => head), tails.all_distinct(tail => tail)
  require every head in heads {
    every tail in tails { head_of(head + tail, variable) == head }
  }

  claim products(heads, tails).all_distinct(term => term)

  if heads.last() is some(last) {
    earlier = heads[..heads.size - 1]
    products_are_distinct(earlier, tails, variable)
    added = tails.map(tail => last + tail)
    prove every i in 0..added.size {
      added[i][last.size..] == tails[i] and head_of(added[i], variable) == last
    }

    prove every term in products(earlier, tails) { earlier.has(head_of(term, variable)) }
  }
}

proof fn is_in_products(heads: [Term], tails: [Term], head: [Branch], tail: [Branch]) {
  require heads.has(head), tails.has(tail)
  claim products(heads, tails).has(head + tail)
}

proof fn same_members_once(a: [Term], b: [Term]) {
  require a.all_distinct(term => term), b.all_distinct(term => term)
  require (every term in a { b.has(term) }), every term in b { a.has(term) }
  claim is_permutation(a, b)
}

// Every way to a variable goes on by every way from it.
proof fn halves_multiply_back(terms: [Term], variable: Int, heads: [Term], tails: [Term]) {
  require is_bundle_through(terms, variable)
  require are_heads(heads, terms, variable), are_tails(tails, terms, variable)
  claim is_permutation(products(heads, tails), terms)

  prove every a in terms {
    every b in terms {
      terms.has(head_of(a, variable) + tail_of(b, variable))
        and head_of(head_of(a, variable) + tail_of(b, variable), variable) == head_of(a, variable)
    }
  } by {
    halves_join(terms, variable, a, b)
  }

  prove every head in heads {
    every tail in tails {
      terms.has(head + tail) and head_of(head + tail, variable) == head
    }
  }

  prove every term in terms { products(heads, tails).has(term) } by {
    is_in_products(heads, tails, head_of(term, variable), tail_of(term, variable))
  }

  products_are_distinct(heads, tails, variable)
  same_members_once(products(heads, tails), terms)
}
