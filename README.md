# chainrule

Draws which variables depend on which, and writes the multivariable chain rule beside the picture,
with one term for each path. The worksheet is one SVG. It has the network, the tree that it unfolds
into, each path with its product, their sum, and that sum with common factors pulled out. A path has
the same number and color in the tree and in the sum.

## Running it

`stet build` writes the program to tmp/main.

    tmp/main "z on x and y" "x and y on s and t" "find dz/dt" -o sheet.svg
    tmp/main -f examples/balloon.txt -o balloon.svg
    tmp/main -f examples/balloon.txt "hold T" -o same-temperature.svg

Without `-o` it prints the SVG. `--text` gives just the formulas:

    $ tmp/main --text "z on x, y" "x, y on u" "u on t" "find dz/dt"
    dz/dt = ∂z/∂x · dx/du · du/dt + ∂z/∂y · dy/du · du/dt
    dz/dt = (∂z/∂x · dx/du + ∂z/∂y · dy/du) · du/dt

Each argument is a statement, and so is each line of the file after `-f` (`-f -` reads standard
input). They may come in any order. A line that starts with `#` is a comment.

| Statement | Meaning |
|-|-|
| `z on x and y`, `x, y depend on t` | Each variable on the left is a function of those on the right. |
| `find dz/dt`, `find ∂z/∂t` | The derivative that you want. The program works out the right sign. |
| `hold y`, `hold x and y fixed` | Leave out the paths through these. |
| `title Exercise 3` | The worksheet's heading. |

A name is letters, with primes or a subscript if you like: `x`, `cost`, `u'`, `x1`, `v_max`. Greek
letters may be spelled out, as in `theta` and `Omega`.

It exits with 1 for a mistake in the statements, 2 for a wrong option or a file that can't be read,
and 3 if the result can't be written.

There's no limit on size, but every path is written out, and each fork that rejoins can double their
number. 8,192 paths of 26 branches took 6 seconds and 2.7 GB of memory, and made a 540 MB SVG. A
chain of 10,000 variables can be drawn, but one of 100,000 runs out of stack.

## How sure it is

**Proved,** from the dependencies as they were read:
- The list of terms has each path exactly once and nothing else, and no term passes through a held
  variable.
- A branch's derivative names its own function and input, and has ∂ exactly when that function has
  several inputs.
- When a row of a picture is laid out, each label and variable in it is given a space of the size
  that it asks for, which overlaps no other. Measuring them and drawing them there is only tested.

**Checked on every run:** each time a sum is turned into a product, the product is multiplied out
again and compared with the sum. Given that check, it's proved that the whole factored form expands
to the same terms, each as often.

**Only tested:**
- Reading statements, and refusing those that make no sense.
- The sign and subscripts of the wanted derivative.
- That the printed and drawn formulas show those terms, and that no common factor is left. The
  printed ones are also evaluated on random networks, and compared with a separate calculation.
- That each picture has the right branches and labels, and that no text on the page is covered by
  other text, crossed by a line or cut off.
