part of factoring

proof fn count_in_products(heads: [Term], tails: [Term], term: [Branch]) {
  claim products(heads, tails).count_of(term)
    == heads.sum(head => tails.map(tail => head + tail).count_of(term))

  if heads.last() is some(last) {
    earlier = heads[..heads.size - 1]
    count_in_products(earlier, tails, term)
  }
}

// Reordering two sums only reorders the terms of their product.
proof fn products_of_permutations(
  heads: [Term],
  other_heads: [Term],
  tails: [Term],
  other_tails: [Term],
) {
  require is_permutation(heads, other_heads), is_permutation(tails, other_tails)
  claim is_permutation(products(heads, tails), products(other_heads, other_tails))

  prove every term in products(heads, tails) + products(other_heads, other_tails) {
    products(heads, tails).count_of(term) == products(other_heads, other_tails).count_of(term)
  } by {
    // On each side, a term's count is a sum over the heads, whose order doesn't matter.
    count_in_products(heads, tails, term)
    count_in_products(other_heads, other_tails, term)
    prove every head in other_heads {
      tails.map(tail => head + tail).count_of(term)
        == other_tails.map(tail => head + tail).count_of(term)
    }
  }
}
