# chainrule

Draws which variables depend on which, and writes the multivariable chain rule beside the picture,
with one term for each path. The worksheet is one SVG. It has the network, the tree that it unfolds
into, each path with its product, their sum, and that sum with common factors pulled out. A path has
the same number and color in the tree and in the sum. Given formulas and a point, it also works the
exercise out.

## Running it

`stet build` writes the program to tmp/main.

    tmp/main "z on x and y" "x and y on s and t" "find dz/dt" -o sheet.svg
    tmp/main -f examples/balloon.txt -o balloon.svg
    tmp/main -f examples/balloon.txt "hold T" -o same-temperature.svg

Without `-o` it prints the SVG. `--text` gives just the formulas:

    $ tmp/main --text "z on x, y" "x, y on u" "u on t" "find dz/dt"
    dz/dt = ∂z/∂x · dx/du · du/dt + ∂z/∂y · dy/du · du/dt
    dz/dt = (∂z/∂x · dx/du + ∂z/∂y · dy/du) · du/dt

Each argument is a statement, and so is each line of the file after `-f` (`-f -` reads standard
input). They may come in any order. A line that starts with `#` is a comment.

| Statement | Meaning |
|-|-|
| `z on x and y`, `x, y depend on t` | Each variable on the left is a function of those on the right. |
| `find dz/dt`, `find ∂z/∂t` | The derivative that you want. The program works out the right sign. |
| `hold y`, `hold x and y fixed`, `hold y constant` | Leave out the paths through these. |
| `z = x^2*y` | The formula for z. Its variables are z's inputs, unless `on` statements list those. |
| `constant L`, `constants n and R` | These letters in the formulas aren't variables. |
| `at t = pi/2, dr/dt = 1.8` | The point: values of constants and variables, and rates of branches, that no formula gives. |
| `title Exercise 3` | The worksheet's heading. |

The names in a list need a comma, `and` or both between them, so "x on t only" is refused. Any word
that's set apart like a name is a variable, unless it's one of the statements' own: `and`,
`constant`, `depend`, `depends`, `find`, `fixed`, `hold`, `on` and `title`. So "x on t, only" gives x
an input called `only`.

A name is letters, with primes or a subscript if you like: `x`, `cost`, `u'`, `x1`, `v_max`. Greek
letters may be spelled out, as in `theta` and `Omega`.

A list can't have two names that look alike, such as `Rho` and `P`. That means two which become the
same when each letter below is replaced by its Latin twin, in subscripts too. No other letters
count, so ρ and p, or ν and v, may be used together, though a reader could mix them up.

| Alphabet | Letters | Latin twins |
|-|-|-|
| Greek | Α Β Ε Ζ Η Ι Κ Μ Ν Ο Ρ Τ Υ Χ ο | A B E Z H I K M N O P T Y X o |
| Cyrillic | А В Е К М Н О Р С Т Х а е о р с у х | A B E K M H O P C T X a e o p c y x |

## A worked exercise

    $ tmp/main --text "z = x^2*y" "x = 3*t" "y = t^2" "find dz/dt" "at t = 2"
    dz/dt = ∂z/∂x · dx/dt + ∂z/∂y · dy/dt
    z = 144
    x = 6
    y = 4
    ∂z/∂x = 2*x*y = 48
    dx/dt = 3
    ∂z/∂y = x^2 = 36
    dy/dt = 2*t = 4
    dz/dt = 2*x*y · 3 + x^2 · 2*t
    dz/dt = 48 · 3 + 36 · 4 = 288

The worksheet has the same lines, set like a textbook, with the total in a box. Without a point, you
get just the derivatives. A function needn't have a formula: examples/cone.txt gives rates instead.
With a point, every formula and every branch of a term needs a value, or the list is refused.

A formula has decimal numbers, names, parentheses, `+ - * / ^`, `pi`, `e`, and `sin`, `cos`, `tan`,
`atan`, `exp`, `ln` and `sqrt` with parentheses. A list with a formula or point can't use those words
as variables. Angles are in radians, `-x^2` is `-(x^2)`, and `^` groups from the right. Every product
needs its `*`, so `2x` is refused, and so is `xy` in a list that has x and y.

With or without a point, a formula is refused if a part of it that has no variable or named constant
is undefined, or is a divisor equal to 0, as in `x/(2 - 2)`. `0^0` is undefined, and so is a negative
number to a power that isn't whole, such as `(-8)^(1/3)`. Others, such as `x/(x - x)`, are caught only
at a point. Without one, a part that's only very large or small, such as `10^400`, is accepted.

**The rule for a missing `*`** is that a name with two or more letters, counting those in its
subscript, is refused if it stands nowhere but on the right of formulas. That catches `xe^y`, `πr^2`,
`siny`, `v_0t`, and `prce` for `price`. If you meant the name, list it with `on` or `constant`. Titles
and comments don't count as places. A Greek letter is one letter however it's spelled, so `x1`, `v_0`
and `theta` need no listing. **Its limit** is that `mu` is always μ, even beside m and u.

Values are shown to six significant digits, of which only the last may be off. The arithmetic has
about 32, and rounding errors are followed from each formula to the next. A value that has lost too
many digits is refused by name. That happens to `sin(10^20)`, and after about 90 steps of
`x1 = 3.9*x0*(1 - x0)`, since each step magnifies an error. A chain that settles down may be of any
length.

**The rule for rounding noise** is that a difference beyond about 16 digits is 0. So `sin(pi)` and
`0.1+0.2-0.3` are 0 and `tan(pi/2)` is undefined, while `10^-20` stays as it is. **Its limit** is that
a real difference so small is taken for noise too, so `1 + 10^-16 - 1` is 0, in later formulas as well.

A value below about `10^-308` is shown as 0, but keeps its real size for whatever uses it. A value
above about `10^308` is refused, and so is a part of your formula that's so large at the point.

## Constants

A ladder of length L slides down a wall:

    $ tmp/main --text "y = sqrt(L^2 - x^2)" "x on t" "constant L" "find dy/dt" \
        "at L = 10, x = 6, dx/dt = 2"
    dy/dt = dy/dx · dx/dt
    y = 8
    dy/dx = -x/sqrt(L^2 - x^2) = -0.75
    dy/dt = (-x/sqrt(L^2 - x^2)) · dx/dt
    dy/dt = (-0.75) · 2 = -1.5

A constant keeps its letter in the formulas and their derivatives, but it isn't an input. So it's in
neither picture and in no subscript, and doesn't turn a d into ∂. The worksheet lists the constants
below the formulas. With a point, each needs a value, and any total is the same as with those values
typed into the formulas. A derivative has to be defined as it's shown, so `n*x^(n - 1)` is refused at
n = 1 and x = 0.

Each constant has to be in a formula, and each formula needs a variable too. A constant can't be
listed with `on`. One-letter constants count in the check for a missing `*`, so `kx` is refused beside
k and x.

## Refusals and limits

It exits with 1 for a mistake in the statements or a list that's too large, 2 for a wrong option or
a file that can't be read, and 3 if the result can't be written.

Every path is written out, and each fork that rejoins can double their number, so there are limits.
- The long formula may have 100,000 derivatives on its right side, with or without `--text`. In a
  list with a formula or point, it may have 200.
- Each picture of a worksheet may have 1,000 branches, counting those that give no term. That
  doesn't apply to `--text`, which the message suggests if it would work.
- A list may have a million dependencies, and a formula or value may have 200 characters.

Any other mistake is reported before the first two, except that nothing is differentiated if the
long formula is too large.

At the limits, `--text` took up to 5 seconds, and a worksheet up to 1.2 GB of memory for a 250 MB SVG.
A network with hundreds of long branches that cross can take minutes to draw. The worst formulas
tried, 200 towers of 100 powers each, took 3 seconds as text, and a minute and 5.3 GB for a 1 GB SVG.
At a point they took 6 seconds as text, or two and a half minutes with a constant at every other
level whose value was itself such a tower.

## How sure it is

**Proved,** one stage after another. Each item also says where its proof stops. No derivative that's
worked out from your formulas is proved, and no value or total is.
- **The list.** If it's accepted, the program has just the dependencies, held variables, constants
  and question that its lines state. A line that can't be read is never skipped. What a single line
  states is only tested, including which names a formula has, and so is gathering the lines from the
  file and the arguments.
- **The variables.** Each name in a formula is an input of its function unless it's a constant, and a
  function with `on` statements has no inputs but those. A constant is never a variable, so it's never
  an input, held or in the question. No variable depends on itself, directly or through others. A
  word on the right of a formula also stands somewhere else. Which names are words, by having two or
  more letters, is only tested.
- **The terms.** Each path gives exactly one term, and there are no others. No term passes through a
  held variable, or through any variable twice. The search for them never follows a route that gives
  no term.
- **The signs.** A branch's derivative names its own function and input, and has ∂ exactly when that
  function has several inputs. Spelling it out, as text or as a fraction, is only tested.
- **The factored form.** It expands to the same terms, each as often. That it's offered whenever two
  terms share a factor, and leaves no common factor, is only tested.
- **The factored form's parentheses.** They match, and multiplying them out gives its terms. Both the
  text and the worksheet have each of its derivatives, plus signs and parentheses once and in order.
  On the worksheet, each + is a + and each parenthesis bends the right way. Where they go on the page,
  and how they're spelled in the text, is only tested. So are the parentheses in your own formulas
  and in the working.
- **The limits.** The terms are never searched for if they'd have more than 100,000 derivatives, and
  no picture is laid out if its count of branches is over 1,000. No exercise is worked out with more
  than 200 derivatives. The check of those three limits refuses nothing that's within them. No list
  is accepted with over a million dependencies. That a picture has as many branches as were counted is
  only tested, and so are the messages and the limit of 200 characters.
- **No file after a refusal.** Nothing is written until the statements have been read and found to
  fit together. The proof leaves out the refusals that come after that: a formula or picture that's
  too large, and a value that's missing or can't be worked out at the point.
- **No crash while finding or factoring the terms.** Those two steps always end, and never crash,
  unless the stack or the memory runs out, or a count of derivatives passes 2^63. That isn't proved
  of reading, choosing subscripts, differentiating, finding values or drawing.
- **Room in a picture.** When a row is laid out, each label and variable in it is given a space of
  the size that it asks for, which overlaps no other in that row. Keeping the rows apart is only
  tested, and so is measuring labels and variables and drawing them there.

Apart from the one about crashes, these cover the runs that don't crash or hang. None of them holds
because the program checks its own answer. The proof that no variable depends on itself trusts the
claims of Stet's graph library.

**Only tested,** besides what's named above:
- That a list which makes sense is accepted, and that any other is refused with the right reason.
  Every set of dependencies between four different variables is tried, and so is every pair of
  letters from the Latin, Greek and Cyrillic alphabets.
- The sign of the wanted derivative, and all subscripts, against a separate model.
- That the output is put together from those stages, with every term in its sum. The printed
  formulas are evaluated on large and random networks, and compared with a separate calculation.
- All of the working: reading formulas and points, derivatives, their tidiness, values and rounding.
  Random formulas are compared with a model that uses no algebra, and random exercises, with rates and
  held variables, with a separate calculation in Python. Typeset formulas are read back from where
  their marks are, and have to give the same values.
- That only a value's last digit may be off. Long chains, small differences and tiny parts are
  compared with arithmetic that has 200 digits, and may be refused only if 17 wouldn't do. The program
  finds how many digits are lost by repeating each step with exaggerated errors. That gives an
  estimate with a wide margin, and not a bound.
- That a formula with an undefined part is refused, and that no formula or value crashes the program.
- That a total is the same as with the constants' values typed in, on random formulas and exercises.
  That the page lists the constants, and that its pictures are those of the list without them.
- That the finished page shows the same formulas, that both pictures have a labeled line for each
  branch, and that a path keeps its number and color. These are read back from where the marks are.
- That no text on the page is covered by other text or a shape, crossed by a line or cut off.
- That lists of several shapes at the limits fit in memory, and that those far past them are refused
  within seconds.
- That the SVG file has those marks, and that `-o` never replaces the file of statements.
