# Notes

## Open questions about the spec
None.

## Rules that must always hold
1. Every path from my function to my variable gives exactly one term, unless it goes through a
   variable that I hold fixed. There are no other terms.
2. A branch is written with ∂ if its function has several inputs, and with d if it has one. A held
   input counts as one of them.
3. The factored form multiplies out to the same terms as the long one.
4. Every branch of both pictures has its label, and no label is covered by another label, a variable
   or a line.
5. A list that makes no sense, such as a circular one, or that's too large, is refused with a reason
   and gets no formula. No list, formula or value crashes the program.
6. Two words with only space between them never become two variables.
7. No word becomes a variable just by standing on the right of a formula.
8. No list is accepted with two names that differ only by the twin letters in README.md's table.
9. Every derivative and value shown is the true one for my formulas and rates, with held variables
   kept still. Only a value's last digit may be off, however many formulas lead to it. The one
   exception is that a difference beyond about 16 digits may be taken for noise.
10. A list with no formula or point may have variables called `e`, `pi`, `sin` or any other of a
    formula's own words.
11. A constant is never drawn as a variable, and never counts as an input. Any total shown is the
    same as with each constant's value typed into the formulas.

## Other rules

### The command
- An option can't be given twice, so there's just one `-f`.
- `-o` replaces an existing file, but not after a refusal, and never the one that `-f` names or that
  `-f - < FILE` reads. With a pipe, as in `cat FILE |`, the program can't tell which file that was.
- An argument with several lines is several statements. A line ends at LF, CR, CR LF or any other of
  Unicode's line breaks.
- A worksheet that's over the limits on both derivatives and branches is told of both.

### Statements
- Several statements about one function add up, but listing the same input twice is refused.
- A worksheet has only one `find`, and neither of its variables may be held.
- In a list of names, a spare comma or `and` is passed over. `fixed` and `constant` may stand
  anywhere after `hold`, but don't part two names, so `hold x fixed y` is refused.
- A point's entries are parted by a comma, `and` or both, and a spare comma is passed over. There,
  `and` has to have a comma or a plain space of its own on each side. So a spare one is refused at
  either end of the point or in `and and`, and so is one beside a tab or a no-break space.
- A point's entry that nothing uses is accepted, but has to be defined.
- `at` and `constants` may be names. A line is a point only if `at` is followed by an entry with an
  `=`. A line that starts with `constants` lists constants only if it has no `on` or `=`.

### Names
- `x1` and `x_1` are one variable, as are `theta` and `θ`, `mu` and a keyboard's `µ`, and `x` and an
  equation editor's italic `𝑥`. Upper and lower case differ, and so do `φ` and `ϕ`.
- A name can't have an invisible letter, or a mark that Unicode doesn't join to its letter. So `ẋ` is
  a name, while `θ̇`, `q̇` and most Hindi words are refused.
- Look-alikes are found in `find` and `hold` too, and are reported before any mistake that isn't in
  one statement. A Greek letter also counts as it's spelled out, so `chi` can't be used beside a
  `сhi` whose first letter is Cyrillic. With a formula or point, a name that looks like `e` or another
  of a formula's words is a look-alike.
- A name is taken for a product, like `xy`, only on the right of a formula, and only if it has no
  prime or subscript. `rtheta` is one beside r and θ. Constants count as variables do, both as the
  product and as its parts.
- A word in a formula counts as listed if it also has a formula, or is in `on`, `constant`, `find`,
  `hold` or `at`. One that doesn't is reported after a product like `xy`, and before any mistake with
  constants or inputs.

### Paths and pictures
- A question with no path at all is refused. With x and y both on t, dy/dx isn't 0, and it isn't a
  sum over paths either. The answer is 0 only when held variables block every path.
- Holding a variable that the function doesn't depend on is refused.
- The wanted variable may have inputs of its own, and those may be held. Paths and the tree stop at
  it, so with z on x, x on t and t held, the answer is (∂z/∂x)ₜ = dz/dx.
- The wanted derivative is written with `d` when nothing else has to stay still, and `∂` otherwise.
  It gets a subscript of what stays still when a variable is held, or when it would otherwise be
  written just like one of its own terms. With z on x and t, and x on s and t, the whole is (∂z/∂t)ₛ,
  and the direct branch is (∂z/∂t)ₓ.
- The network shows every dependency that was listed, whether or not the derivative uses it. The
  tree draws the routes that give no term too, so that a student sees what's left out.
- Terms and the tree's branches are in the order that the inputs were listed. The network may reorder
  them to avoid crossings.
- In the shorter form, no two parts of a sum start or end with the same factor. It may not be the
  shortest form that exists. If no two terms share a factor, the worksheet says so, and `--text`
  leaves that line out.

### Formulas and constants
- `π` is `pi`. A formula may have `.5`, `5.`, `+x` and `x^-2`, but not `1e5`.
- The 200 characters are those after the `=`, without the space at either end.
- Every formula is checked for an undefined part, even one that's on no path. The part's numbers are
  combined exactly first, so without a point `x/(1 + 10^-20 - 1)` is accepted. The rule for noise
  applies to what's left, so `x/sin(pi)` is refused, and so is `x/ln(1 + 10^-20)`. A part that can't be
  worked out, such as `ln(sin(10^20))` or `ln(-9^9^9^9)`, is refused only at a point.
- A constant may be named twice. The worksheet lists it once, where it first came.
- A constant can't have a formula, be held, or be part of `find` or of a rate. Nor can it stand in a
  point's value, as in `at x = L/2`.
- A constant's name follows the rules for a variable's, so it can't be `e` or a look-alike.

### The working
- A derivative's numbers are exact. They're decimals if its formula has a decimal point and they come
  out even, and fractions otherwise. A long power, such as `10^23`, stays a power.
- A derivative is said of the points where its formula is defined, so `x/x` gives 0. Its value is that
  of the expression that's shown. So `sqrt(x^4)` is refused at 0, though its slope there is 0, and
  `x^1.5` gets its one-sided slope.
- A derivative that's the whole of a line isn't a factor, and gets no parentheses.
- A step is left out as a repeat if the same left side has already been given it, and a line goes with
  its last step. So nothing follows `dy/dx = 2*x = 6` when that branch is the whole answer, and
  `dz/dt = 2 · 3` is followed by `dz/dt = 6`. With a point, the worksheet always ends with the total,
  even where `--text` leaves it out.
- A value is shown with all six digits or refused, and never with fewer. A part that has lost its
  digits stops nothing if it's too small to change them. An angle above about 10^16 is refused.
- A value that's halfway is rounded away from 0, and its size is judged after rounding, so 999999.5
  is `1*10^6`.
