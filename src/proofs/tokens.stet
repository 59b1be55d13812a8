part of tokens

spec fn work_so_far(tokens: [Token]) -> Work {
  work_on(tokens) else Work { sum: Sum { done: [], current: [] }, waiting: [] }
}

// Whether the work has been multiplied by the terms, if they're a factor, or else has them added.
spec fn has_written(earlier: Work?, later: Work?, terms: [Term], is_factor: Bool) -> Bool {
  was = earlier else return false
  now = later else return false
  now.waiting == was.waiting
    and if is_factor {
      now.sum.done == was.sum.done and now.sum.current == products(was.sum.current, terms)
    } else {
      now.sum.done + now.sum.current == was.sum.done + terms
    }
}

proof fn one_is_neutral(terms: [Term]) {
  claim products([[]], terms) == terms and products(terms, [[]]) == terms
}

proof fn prefix_associates(head: Term, b: [Term], c: [Term]) {
  claim products(products([head], b), c) == products([head], products(b, c))

  if b.last() is some(last) {
    earlier = b[..b.size - 1]
    prefix_associates(head, earlier, c)
    prove products([head], b) == products([head], earlier) + [head + last]
    prove products([head + last], c) == products([head], products([last], c))
  }
}

proof fn products_associate(a: [Term], b: [Term], c: [Term]) {
  claim products(products(a, b), c) == products(a, products(b, c))

  if a.last() is some(last) {
    earlier = a[..a.size - 1]
    products_associate(earlier, b, c)
    prefix_associates(last, b, c)
  }
}
