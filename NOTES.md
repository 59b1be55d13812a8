# Notes

## Open questions about the spec
None.

## Rules that must always hold
1. Every path from my function to my variable gives exactly one term, and there are no other terms.
2. No term goes through a variable that I hold fixed.
3. A branch is written with ∂ if its function has several inputs, and with d if it has one.
4. The factored form multiplies out to the same terms as the long one.
5. Every branch of both pictures has its label, and no label is covered by another label, a variable
   or a line.
6. A list that makes no sense, such as a circular one, is refused with a reason, and gets no formula.
7. Two words with only space between them never become two variables.
8. No list is accepted with two names that differ only by the twin letters in README.md's table.
9. A list that's too large gets a refusal, never a crash.
10. Every derivative shown, as a formula or a value, is the true one for my formulas and rates, with
    held variables kept still.
11. A list within the limits that has no formula or point gets the same output as before there were
    any. So it may still have variables called `e`, `pi`, `sin` or `constants`.
12. A constant is never drawn as a variable, and never counts as an input.
13. Any total shown is the same as with each constant's value typed into the formulas.
14. No word becomes a variable just by standing on the right of a formula.
15. In any value shown, only the last digit may be off, however many formulas lead to it. The one
    exception is that a difference beyond about 16 digits may be taken for noise.
16. No formula or value crashes the program.

## Other rules
- The wanted derivative is written with `d` when nothing else has to stay constant, and `∂` otherwise.
- A question with no path at all is refused. With x and y both on t, dy/dx isn't 0, and it isn't a
  sum over paths either. The answer is 0 only when held variables block every path.
- Holding a variable that the function doesn't depend on is refused. That would be a constraint,
  which leaving out paths can't express.
- A variable that the wanted one depends on may be held. With z on x, x on t and t held, the answer
  is (∂z/∂x)ₜ = dz/dx, since paths stop at x.
- In the shorter form, no two parts of a sum start or end with the same factor. It may not be the
  shortest form that exists.
- The tree draws the routes that give no term too, so that a student sees what's left out.
- A name can't have a mark that Unicode doesn't join to its letter. So `ẋ` is a name, while `θ̇`, `q̇`
  and most Hindi words are refused.
- A held input still counts as an input, so holding it doesn't turn a branch's ∂ into d.
- The wanted derivative gets a subscript of what stays constant when a variable is held, or when it
  would otherwise be written just like one of its own terms. With z on x and t, and x on s and t,
  the whole is (∂z/∂t)ₛ, and the direct branch is (∂z/∂t)ₓ.
- The wanted variable may have inputs of its own. Paths and the tree stop at it. The network shows
  every dependency that was listed, whether or not the derivative uses it.
- Terms and the tree's branches are in the order that the inputs were listed. The network may reorder
  them to avoid crossings.
- If no two terms share a factor, the worksheet says so, and `--text` prints only one line.
- Several statements about one function add up, but listing the same input twice is refused.
- Neither variable of the wanted derivative may be held, and a worksheet has only one `find`.
- `x1` and `x_1` are one variable, as are `theta` and `θ`, `mu` and a keyboard's `µ`, and `x` and an
  equation editor's italic `𝑥`. Upper and lower case differ, and so do `φ` and `ϕ`. A name can't have
  an invisible letter.
- Look-alikes are found in `find` and `hold` too, and are reported before any mistake that isn't in
  one statement. A Greek letter also counts as it's spelled out, so `chi` can't be used beside a
  `сhi` whose first letter is Cyrillic.
- `fixed` and `constant` may stand anywhere after `hold`, but don't part two names, so
  `hold x fixed y` is refused. A spare comma or `and` is passed over.
- A worksheet that's over the limits on both derivatives and branches is told of both.
- `-o` replaces an existing file, but not after a refusal, and never the one that `-f` names or that
  `-f - < FILE` reads. With a pipe, as in `cat FILE |`, the program can't tell which file that was.
- An argument with several lines is several statements. A line ends at LF, CR, CR LF or any other of
  Unicode's line breaks.
- An option can't be given twice, so there's just one `-f`.
- `at` is still a name. A line is a point only if `at` is followed by an entry with an `=`.
- A point's entries are parted like names, by a comma, `and` or both. An entry that nothing uses is
  accepted, but has to be defined.
- `π` is `pi`. A formula may have `.5`, `5.`, `+x` and `x^-2`, but not `1e5`.
- With a formula or point, a name that looks like `e` or another of a formula's words is a look-alike.
- The 200 characters are those after the `=`, without the space at either end.
- A name is taken for a product, like `xy`, only on the right of a formula, and only if it has no
  prime or subscript. A Greek letter counts as one letter however it's spelled, so `rtheta` is refused
  beside r and θ. Constants count as variables do, both as the product and as its parts.
- A word in a formula counts as listed if it also has a formula, or is in `on`, `constant`, `find`,
  `hold` or `at`. One that doesn't is reported after a product like `xy`, and before any mistake with
  constants or inputs.
- A derivative's numbers are exact. They're decimals if its formula has a decimal point and they come
  out even, and fractions otherwise. A long power, such as `10^23`, stays a power.
- A derivative is said of the points where its formula is defined, so `x/x` gives 0. Its value is that
  of the expression that's shown. So `sqrt(x^4)` is refused at 0, though its slope there is 0, and
  `x^1.5` gets its one-sided slope.
- Every formula is checked for an undefined part, even one that's on no path. The part's numbers are
  combined exactly first, so without a point `x/(1 + 10^-20 - 1)` is accepted. The rule for noise
  applies to what's left, so `x/sin(pi)` is refused, and so is `x/ln(1 + 10^-20)`. A part that can't be
  worked out, such as `ln(sin(10^20))` or `ln(-9^9^9^9)`, is refused only at a point.
- A step is left out as a repeat if the same left side has already been given it, and a line goes with
  its last step. So nothing follows `dy/dx = 2*x = 6` when that branch is the whole answer, and
  `dz/dt = 2 · 3` is followed by `dz/dt = 6`.
- A value is shown with all six digits or refused, and never with fewer. A part that has lost its
  digits stops nothing if it's too small to change them. An angle above about 10^16 is refused.
- A value that's halfway is rounded away from 0, and its size is judged after rounding, so 999999.5
  is `1*10^6`.
- A derivative that's the whole of a line isn't a factor, and gets no parentheses.
- With a point, the worksheet always ends with the total, even where `--text` leaves it out as a repeat.
- `constants` is still a name. A line that starts with it lists constants only if it has no `on` or `=`.
- A constant may be named twice. The worksheet lists it once, where it first came.
- A constant can't have inputs or a formula, be held, or be part of `find` or of a rate. Nor can it
  stand in a point's value, as in `at x = L/2`.
- A constant's name follows the rules for a variable's, so it can't be `e` or a look-alike.
