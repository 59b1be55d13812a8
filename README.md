# chainrule

This program makes worksheets on the multivariable chain rule, for calculus tutors. Students often
lose a term when one variable affects another by several routes. You list which variables depend on
which, and name the derivative that you want. The program draws every route, and writes the chain
rule beside the picture, with one term for each path. If you give it formulas and a point, it works
the exercise out too.

## Making a worksheet

Build the program in this folder, which writes it to tmp/main. Then give it your statements:

    stet build
    tmp/main "z on x and y" "x and y on t" "find dz/dt" -o sheet.svg

This says that z depends on x and y, which both depend on t, and it asks for dz/dt. Open sheet.svg
in a web browser to read or print it. It shows the network of variables, the tree that it unfolds
into, each path with its product, their sum, and that sum with any common factors pulled out. A path
has the same number and color in the tree and in the sum.

You can keep the statements in a file, one on each line, and add others as arguments:

    tmp/main -f examples/balloon.txt -o balloon.svg
    tmp/main -f examples/balloon.txt "hold T" -o same-temperature.svg

With `-f -` the program reads standard input, and without `-o` it prints the SVG. With `--text` it
gives just the formulas:

    $ tmp/main --text "z on x, y" "x, y on u" "u on t" "find dz/dt"
    dz/dt = ∂z/∂x · dx/du · du/dt + ∂z/∂y · dy/du · du/dt
    dz/dt = (∂z/∂x · dx/du + ∂z/∂y · dy/du) · du/dt

## Working an exercise out

Give formulas in place of the dependencies, and a point after `at`:

    $ tmp/main --text "z = x^2*y" "x = 3*t" "y = t^2" "find dz/dt" "at t = 2"
    dz/dt = ∂z/∂x · dx/dt + ∂z/∂y · dy/dt
    z = 144
    x = 6
    y = 4
    ∂z/∂x = 2*x*y = 48
    dx/dt = 3
    ∂z/∂y = x^2 = 36
    dy/dt = 2*t = 4
    dz/dt = 2*x*y · 3 + x^2 · 2*t
    dz/dt = 48 · 3 + 36 · 4 = 288

The worksheet has the same lines, set like a textbook, with the total in a box. Without a point, you
get just the derivatives. A function needn't have a formula, since the point can give its rates
instead, as in examples/cone.txt. With a point, every formula and every branch of a term needs a
value, or the list is refused.

A letter that isn't a variable is listed with `constant`. Here a ladder of length L slides down a
wall:

    $ tmp/main --text "y = sqrt(L^2 - x^2)" "x on t" "constant L" "find dy/dt" \
        "at L = 10, x = 6, dx/dt = 2"
    dy/dt = dy/dx · dx/dt
    y = 8
    dy/dx = -x/sqrt(L^2 - x^2) = -0.75
    dy/dt = (-x/sqrt(L^2 - x^2)) · dx/dt
    dy/dt = (-0.75) · 2 = -1.5

## The statements

Each argument is a statement, and so is each line of the file. Together they're called the list, and
they may come in any order. A line that starts with `#` is a comment. A branch is the line from a
function to one of its inputs, and stands for one derivative.

| Statement | Meaning |
|-|-|
| `z on x and y`, `x, y depend on t` | Each variable on the left is a function of those on the right. |
| `find dz/dt`, `find ∂z/∂t` | The derivative that you want. The program works out the right sign. |
| `hold y`, `hold x and y fixed`, `hold y constant` | Leave out the paths through these. |
| `z = x^2*y` | The formula for z. Its variables are z's inputs, unless `on` statements list those. |
| `constant L`, `constants n and R` | These letters in the formulas aren't variables. |
| `at t = pi/2, dr/dt = 1.8` | The point: values of constants and variables, and rates of branches, that no formula gives. |
| `title Exercise 3` | The worksheet's heading. |

## Two things that could mislead you

**A rate in `at` is always one branch's, even when it's typed with d.** Below, T depends on t both
directly and through h. So `dT/dt = -1` is read as ∂T/∂t, the direct branch alone, and the route
through h is added to it. If you meant that T falls by 1 in all, you'd expect -2, and not -4. To give
a whole rate, list just `T on t`.

    $ tmp/main --text "P = 2*T" "T on h, t" "h on t" "find dP/dt" \
        "at T = 300, dT/dt = -1, dT/dh = -0.5, dh/dt = 2"
    dP/dt = dP/dT · ∂T/∂h · dh/dt + dP/dT · ∂T/∂t
    dP/dt = dP/dT · (∂T/∂h · dh/dt + ∂T/∂t)
    P = 600
    dP/dT = 2
    dP/dt = 2 · ∂T/∂h · dh/dt + 2 · ∂T/∂t
    dP/dt = 2 · (-0.5) · 2 + 2 · (-1) = -4

**Holding a computed variable only leaves out its paths.** That isn't a textbook's constrained
derivative, in which other variables move so that the held one stays still. Below, a textbook's
(∂z/∂r)ᵧ is 2, because s has to grow with r to keep y still. The program keeps s still as well, drops
the path through y, and gets 1.

    $ tmp/main --text "z = x + y" "x = r + s" "y = r - s" "hold y" "find dz/dr"
    (∂z/∂r)_{y,s} = ∂z/∂x · ∂x/∂r
    ∂z/∂x = 1
    ∂x/∂r = 1
    (∂z/∂r)_{y,s} = 1 · 1

## What is proved, and what is only tested

The program is written in Stet, whose compiler can prove that a rule holds for every input. A test
tries only some inputs. In short, it's proved that the chain rule has the right terms, that each
branch gets the right sign, and that the factored form is equal to the long one. **The derivatives of
your formulas, all the numbers, and the look of the page are only tested.**

### Proved

Each item says what's proved of one stage of the work, and then what's only tested there.

- **Your list is followed.** If it's accepted, the program has just the dependencies, held variables,
  constants and question that its lines state. A line that can't be read is never skipped. Splitting
  your file and arguments into lines is only tested, and so is reading a single line, which includes
  finding the names in a formula.
- **Each function has the right inputs.** Every name in a formula is an input of its function unless
  it's a constant, and a function with `on` statements has no other inputs than those. A constant is
  never an input, is never held, and is never part of the question. No variable depends on itself,
  directly or through others. A word on the right of a formula also stands somewhere else in the
  list. Telling a word from a single letter is only tested.
- **Each path gives exactly one term,** and there are no other terms. No term passes through a held
  variable, or through any variable twice. The search for terms never follows a route that gives none.
- **Each branch has the right sign.** Its derivative names its own function and input, and has ∂
  exactly when that function has several inputs. Writing it out, as text or as a fraction, is only
  tested.
- **The factored form multiplies out to the same terms** as the long one, each as often. It's only
  tested that you get one whenever two terms share a factor, and that it leaves no common factor.
- **The factored form is written out in full.** Its parentheses match, and multiplying them out gives
  its terms. The text and the worksheet both have each of its derivatives, plus signs and parentheses
  once and in order. On the worksheet, each plus sign is drawn as a +, and each parenthesis bends the
  right way. Where they go on the page and how they're spelled in the text are only tested. So are the
  parentheses in your own formulas and in the working.
- **The limits on size are kept.** The program never looks for terms that would have more than
  100,000 derivatives, never works out an exercise with more than 200, and never lays out a picture
  for which it counts more than 1,000 branches. Those three checks refuse nothing that's within the
  limits. No list with over a million dependencies is accepted. It's only tested that a picture has as
  many branches as were counted. The messages and the limit of 200 characters are only tested too.
- **No file is written until your statements have been read and found to fit together.** Some
  refusals come later, for a formula or picture that's too large, or for a value that's missing or
  can't be worked out. The proof doesn't cover those.
- **Finding the terms and factoring them always end, and never crash,** unless the stack or the
  memory runs out, or a count of derivatives passes 2^63. That isn't proved of reading the list,
  choosing subscripts, differentiating, finding values or drawing.
- **Labels in one row of a picture get their own room.** Each label and variable is given a space of
  the size that it asks for, which overlaps no other in that row. Measuring them, drawing them in
  those spaces and keeping the rows apart are only tested.

Apart from the one about crashes, these proofs are about runs that don't crash or hang. None of them
holds merely because the program checks its own answer. The proof that no variable depends on itself
trusts what Stet's graph library says of itself.

### Only tested

Besides what's named above, these are only tested.

- A list that makes sense is accepted, and any other is refused with the right reason. The tests try
  every set of dependencies between four different variables, and every pair of letters from the
  Latin, Greek and Cyrillic alphabets.
- The derivative that you ask for has the right sign, and every subscript is right. They're compared
  with a separate calculation.
- The stages are put together correctly, so that the printed sum has every term. The tests evaluate
  the printed formulas on large and random networks, and compare them with a separate calculation.
- Your formulas and point are read correctly, and the derivatives, values and rounding are right and
  tidy. Random formulas are compared with a calculation that uses no algebra. Random exercises, with
  rates and held variables, are compared with one in Python. Formulas on the worksheet are read back
  from the page, and have to give the same values.
- Only a value's last digit may be off. Long chains, small differences and tiny parts are compared
  with arithmetic that has 200 digits, and may be refused only if 17 digits wouldn't be enough. The
  program finds how many digits it has lost by repeating each step with exaggerated errors. That gives
  an estimate with a wide margin, and not a guarantee.
- A formula with an undefined part is refused, and no formula or value crashes the program.
- A total is the same as with the constants' values typed in. The worksheet lists the constants, and
  its pictures are those of the list without them.
- The worksheet shows the same formulas as `--text`, both pictures have a labeled line for each
  branch, and a path keeps its number and color. The tests read these back from the finished page.
- No text on the page is covered by other text or a shape, crossed by a line or cut off.
- Lists of several shapes at the limits fit in memory, and those far past them are refused within
  seconds.
- The SVG file has what was drawn, and `-o` never replaces the file of statements that `-f` names.

To check all of this yourself, run `stet prove --thorough` and `stet test --thorough --scripts`.

## The fine print

NOTES.md has the rules for rarer cases.

### Names

A name is made of letters, with primes or a subscript if you like, as in `x`, `cost`, `u'`, `x1` and
`v_max`. Greek letters may be spelled out, as in `theta` and `Omega`.

Two names need a comma, `and` or both between them, so "x on t only" is refused. Any word that's set
apart like a name is a variable, unless it's one of the statements' own: `and`, `constant`,
`depend`, `depends`, `find`, `fixed`, `hold`, `on` and `title`. So "x on t, only" gives x an input
called `only`.

A list can't have two names that look alike, such as `Rho` and `P`. That means two which become the
same when each letter below is replaced by its Latin twin, in subscripts too. No other letters
count, so ρ and p, or ν and v, may be used together, though a reader could mix them up.

| Alphabet | Letters | Latin twins |
|-|-|-|
| Greek | Α Β Ε Ζ Η Ι Κ Μ Ν Ο Ρ Τ Υ Χ ο | A B E Z H I K M N O P T Y X o |
| Cyrillic | А В Е К М Н О Р С Т Х а е о р с у х | A B E K M H O P C T X a e o p c y x |

### Formulas

A formula has decimal numbers, names, parentheses, `+ - * / ^`, `pi`, `e`, and `sin`, `cos`, `tan`,
`atan`, `exp`, `ln` and `sqrt` with parentheses. A list with a formula or point can't use those words
as variables. Angles are in radians, `-x^2` is `-(x^2)`, and `^` groups from the right. Every product
needs its `*`, so `2x` is refused, and so is `xy` in a list that has x and y.

With or without a point, a formula is refused if a part of it that has no variable or constant is
undefined, or is a divisor equal to 0, as in `x/(2 - 2)`. `0^0` is undefined, and so is a negative
number to a power that isn't whole, such as `(-8)^(1/3)`. Others, such as `x/(x - x)`, are caught
only at a point. Without one, a part that's only very large or small, such as `10^400`, is accepted.

**The rule for a missing `*`** is that a name with two or more letters, counting those in its
subscript, is refused if it stands nowhere but on the right of formulas. That catches `xe^y`, `πr^2`,
`siny`, `v_0t`, and `prce` for `price`. If you meant the name, list it with `on` or `constant`. Titles
and comments don't count as places. A Greek letter is one letter however it's spelled, so `x1`, `v_0`
and `theta` need no listing. **Its limit** is that `mu` is always μ, even beside m and u.

### Constants

A constant keeps its letter in the formulas and their derivatives, but it isn't an input. So it's in
neither picture and in no subscript, and doesn't turn a d into ∂. The worksheet lists the constants
below the formulas. With a point, each needs a value, and any total is the same as with those values
typed into the formulas. A derivative has to be defined as it's shown, so `n*x^(n - 1)` is refused at
n = 1 and x = 0.

Each constant has to be in a formula, and each formula needs a variable too. A constant can't be on
either side of `on`. One-letter constants count in the check for a missing `*`, so `kx` is refused
beside k and x.

### Values

Values are shown to six significant digits, of which only the last may be off. The arithmetic has
about 32, and rounding errors are followed from each formula to the next. A value that has lost too
many digits is refused by name. That happens to `sin(10^20)`, and after about 90 steps of
`x1 = 3.9*x0*(1 - x0)`, since each step magnifies an error. A chain that settles down may be of any
length.

**The rule for rounding noise** is that a difference beyond about 16 digits is 0. So `sin(pi)` and
`0.1+0.2-0.3` are 0 and `tan(pi/2)` is undefined, while `10^-20` stays as it is. **Its limit** is that
a real difference so small is taken for noise too, so `1 + 10^-16 - 1` is 0, in later formulas as well.

A value below about `10^-308` is shown as 0, but keeps its real size for whatever uses it. A value
above about `10^308` is refused, and so is a part of your formula that's so large at the point.

### Refusals and limits

The program exits with 1 for a mistake in the statements or a list that's too large, 2 for a wrong
option or a file that can't be read, and 3 if the result can't be written.

Every path is written out, and each fork that rejoins can double their number, so there are limits.
- The long formula may have 100,000 derivatives on its right side, with or without `--text`. In a
  list with a formula or point, it may have 200.
- Each picture of a worksheet may have 1,000 branches, counting those that give no term. That
  doesn't apply to `--text`, which the message suggests if it would work.
- A list may have a million dependencies, and a formula or value may have 200 characters.

Any other mistake is reported before the limits on derivatives and branches are, except that nothing
is differentiated if the long formula is too large.

At the limits, `--text` took up to 5 seconds, and a worksheet up to 1.2 GB of memory for a 250 MB SVG.
A network with hundreds of long branches that cross can take minutes to draw. The worst formulas
tried, 200 towers of 100 powers each, took 3 seconds as text, and a minute and 5.3 GB for a 1 GB SVG.
At a point they took 6 seconds as text, or two and a half minutes with a constant at every other
level whose value was itself such a tower.
