# Reviews

## 2027-01-08, of commit 91479f9

**Tried.** About 23,000 random formulas, with constants, zeros and negative values, against arithmetic
with 150 digits. None got a wrong derivative, apart from the gaps below. Also chains of up to 200
formulas, very large and small values, rates beside held variables, names that resemble products,
odd titles, files that are cut short or reached by a link, a full disk, the program's own output as
input, and lists near the limits. Two worksheets were read in a browser. Nothing was wrong with the
paths, signs, factoring or pictures.

### Bugs, worst first

**1. A long chain of formulas gets wrong digits, or the wrong sign, with no warning.**

    for i in $(seq 50); do echo "x$i = 3.9*x$((i-1))*(1 - x$((i-1)))"; done |
        tmp/main --text -f - "at x0 = 0.2" "find dx50/dx0"

- Right: x_50 = 0.368233 and a total of `4.44977*10^12`, from arithmetic with 80 digits. Fewer digits,
  or a refusal, would do too. Rule 10 in NOTES.md says that every value shown is the true one, and the
  worksheet says that the total "comes from the values before they are rounded".
- It printed `x_50 = 0.0952266` and a total of `-1.08954*10^11`, and exited with 0.
- README.md warns that noise can show, but this is far worse than its "about 16 digits". Plain 64-bit
  floats give `4.45*10^12`. With 4 for 3.9 and 36 steps, they get all six digits of x_36 = 0.519886
  and the total `-8.58314*10^10`, where the program prints 0.514975 and `-8.58608*10^10`.
- It happens in a chain that settles down too. With 2.5 for 3.9, 30 steps and x0 = 0.3,
  `g = x30 - 0.6` is `9.29388*10^-11` in floats as well, and is shown as `1*10^-10`.

**2. A derivative of ordinary size is shown as 0.**

    tmp/main --text "y = (x/a)^102" "find dy/dx" "at x = 0.00089, a = 0.001"

- Right: 102 · 0.89^101 / 0.001 = 0.788843, by rule 10.
- It printed `y = 6.88305*10^-6`, which is right, then `∂y/∂x = 102*x^101/a^102 = 0`, and exited with 0.
- README.md takes a size below 10^-308 for 0, but nothing that was typed, no part of the formula and
  no answer is near that. Likewise `y = (x/a)^12` at x = 10^-29, a = 10^-25 gives 0 for `1.2*10^-18`.

**3. A formula that uses a long constant many times panics.** This discounts x over 21 months:

    tmp/main --text "y = x/g/g/g/g/g/g/g/g/g/g/g/g/g/g/g/g/g/g/g/g/g" "constant g" \
        "find dy/dx" "at x = 100, g = 1.003958333333333"

- Right: dy/dx = 0.920387. The program gives that without `constant g`, or for `y = x/g^21`.
- It stopped with `Panic at src/values.stet:106 "it's a decimal number"` and exit code 101, with or
  without `--text`. So does the present value of 21 payments, `(x+(x+ … +x/g)/g … )/g`.
- It needs no constant. `y = x` followed by `*10^16` twenty times, at x = 0, panics too, where
  README.md says that a size above about 10^308 is refused.

### For the owner to decide

These follow README.md or NOTES.md, but could hurt a user.

- **A missing `*` beside π, e, a function or a subscript loses a term with no warning.** Should these
  be refused, as `xy` is? Each exits with 0 if there's no point, and this is the likeliest one to meet.
  - `V = πr^2*h` with r and h on t gives `∂V/∂t = πr^2 · dh/dt`, and no dr/dt, since `πr` is a variable.
  - `z = xe^y` with `x = t^2` and `y = 3*t` gives `∂z/∂t = xe^y*ln(xe) · 3`.
  - `x = v_0t + g*t^2/2` with `constant g` gives `∂x/∂t = g*t`.
  - `siny` and a pasted `eˣ` are variables too.
- **A formula's value can show six digits of which most are noise.** With `g = 1/sqrt(1 - v^2/c^2) - 1`
  and `K = m*c^2*g`, at m = 1, c = 299792458 and v = 100, it shows `K = 5033.03` for 5000.
- **A small derivative is shown as 0 when its two terms nearly cancel.** `y = exp(x)/(1+exp(x))` at
  x = 40 gives 0 for `4.24835*10^-18`, though the tutor subtracted nothing.
- **The open question in NOTES.md goes beyond `0^0`.** `y = sqrt(k*x)` is refused at the constant
  k = 0 and x = 1, though `y = sqrt(0*x)` gives 0.
- **`cat FILE | tmp/main -f - -o FILE` replaces the statements,** as NOTES.md says.
- **A tangled network is slow.** One with 500 variables and 998 branches took 65 seconds to draw.

## 2027-01-08, a second look, at commit 16fe3a9

**Tried** what the review above didn't dwell on.
- About 34,000 whole exercises of two to four formulas, with repeated parts, held variables and a
  constant, at points such as 0 and pi/2. Values, branches and totals were compared with arithmetic
  with 120 digits. They differed only by fewer digits, or by the cancelling that's listed above.
- 40,000 lists with typing slips and odd characters. None crashed, every SVG was well-formed, and
  `--text` always had the same exit code as the worksheet.
- 21 large lists, such as sparse networks, 300,000 formulas, constants or rates, and a million held
  variables. The slowest took 5 seconds.
- Formulas that are undefined everywhere, ways of parting a point's entries, byte order marks, pipes,
  and `-o` through links. Four worksheets with nested fractions and powers, subscripts and other
  alphabets were read in a browser.

The three bugs above are still there, and both of the new ones are smaller.

### Bugs, worst first

**4. Without a point, a formula that's undefined everywhere gets a derivative.**

    tmp/main --text "y = x*0^0" "find dy/dx"

- Right: a refusal with exit code 1. README.md says that `0^0` and `(-8)^(1/3)` are "refused as
  undefined", and doesn't say that this takes a point. With `at x = 1` it is refused.
- It printed `dy/dx = 1` and exited with 0. Without `--text` it drew the worksheet.
- Likewise `y = (-8)^(1/3)*x` gives `dy/dx = (-8)^(1/3)`, `y = x/(2 - 2)` gives `dy/dx = 1/0`, and
  `y = 0*x/0` gives `dy/dx = 0`.

**5. A point is refused for an `and` that a list of names accepts.**

    tmp/main --text "z = x*y" "find dz/dx" "at x = 1 and" "at y = 2"
    tmp/main --text "z = x*y" "find dz/dx" $'at x = 1\tand y = 2'

- Right: `∂z/∂x = y = 2`, as with a comma there. NOTES.md says that a point's entries are parted like
  names, and that a spare `and` is passed over. `z on x and y and` is accepted, with a tab too.
- Each exited with 1. The first said `nothing joins '1' and 'and'; put * between them if they're
  multiplied`, and the second much the same.
- A no-break space beside `and`, as in pasted text, is refused too. So are `at and x = 1` and `and and`.

### For the owner to decide

These follow SPEC.md, README.md or NOTES.md, but could hurt a user. Each exits with 0.

- **A missing `*` loses a term when the letters spell a Greek one.** `E = mu^2/2 + m*g*h`, with
  `constants m, g` and `u, h on t`, gives `∂E/∂t = m*g · dh/dt` and no du/dt, since `mu` is μ. Should
  it be refused beside m and u? This belongs with `πr` above.
- **A rate written with d is taken for the partial one.** With `P = 2*T`, `T on h, t` and `h on t`,
  `at T = 300, dT/dt = -1, dT/dh = -0.5, dh/dt = 2` gives `dP/dt = -4`. A tutor who meant T's whole
  rate expects -2. The only hint is that the output writes ∂T/∂t.
- **Holding a computed variable doesn't give a textbook's constrained derivative.** With `z = x^2*y`,
  `x = r*cos(theta)`, `y = r*sin(theta)` and `hold y`, at r = 1 and θ = 1, it shows
  `(∂z/∂r)_{y,θ} = 0.491295`. But r can't move while both y and θ stay still, and (∂z/∂r)ᵧ is 1.68294.
- **On the worksheet, `a*tan(x)` looks almost like `atan(x)`.** They differ only by an italic a and a
  hair of space, and `x = a*tan(theta)` is a common exercise.
