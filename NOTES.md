# Notes

## Open questions about the spec
- **Which sign does the wanted derivative get?** The spec only says which a branch gets. It's `d`
  when nothing else has to stay constant, and `∂` otherwise.
- **What if no path exists at all?** The question is refused. With x and y both on t, dy/dx isn't 0,
  and it isn't a sum over paths either. The answer is 0 only when held variables block every path.
- **What if a held variable isn't one that the function depends on?** That's refused too. Holding it
  would be a constraint, which leaving out paths can't express.
- **How short is the "shorter form"?** No two parts of a sum start or end with the same factor, but
  it may not be the shortest form that exists.

## Rules that must always hold
1. Every path from my function to my variable gives exactly one term, and there are no other terms.
2. No term goes through a variable that I hold fixed.
3. A branch is written with ∂ if its function has several inputs, and with d if it has one.
4. The factored form multiplies out to the same terms as the long one.
5. Every branch of both pictures has its label, and no label is covered by another label, a variable
   or a line.
6. A list that makes no sense, such as a circular one, is refused with a reason, and gets no formula.

## Other rules
- A held input still counts as an input, so holding it doesn't turn a branch's ∂ into d.
