#!/usr/bin/env python3
"""Runs the built program, $PROGRAM, on exercises that are hard on its arithmetic.

Python works each one out with 200 digits, and carries a slope beside each value, so it needs no
algebra and no paths. Every value that's shown has to be right to within 1 in its sixth digit. The
program may refuse an exercise only if 17 digits aren't enough for it.
"""
import decimal
import random
import re
from decimal import Decimal

import program

rng = random.Random(1)


class Dual:
    def __init__(self, value, slope=0):
        self.value, self.slope = +Decimal(value), +Decimal(slope)

    def __neg__(a): return Dual(-a.value, -a.slope)
    def __add__(a, b): return Dual(a.value + b.value, a.slope + b.slope)
    def __sub__(a, b): return a + -b
    def __mul__(a, b): return Dual(a.value * b.value, a.slope * b.value + a.value * b.slope)
    def __truediv__(a, b): return a * Dual(1 / b.value, -b.slope / b.value**2)

    def __pow__(a, b):
        by_exponent = b.slope and b.slope * a.value.ln()
        return Dual(a.value**b.value) * Dual(1, b.value * a.slope / a.value + by_exponent)


def series(x, start):
    """The sine if `start` is 1, and the cosine if it's 0."""
    term, total, at = x**start, 0, start
    while total + term != total:
        total, term, at = total + term, -term * x * x / (at + 1) / (at + 2), at + 2
    return total


FUNCTIONS = {
    "sin": lambda a: Dual(series(a.value, 1), a.slope * series(a.value, 0)),
    "cos": lambda a: Dual(series(a.value, 0), -a.slope * series(a.value, 1)),
    "exp": lambda a: Dual(a.value.exp()) * Dual(1, a.slope),
    "ln": lambda a: Dual(a.value.ln(), a.slope / a.value),
    "sqrt": lambda a: a ** Dual("0.5"),
}


def evaluate(text, known):
    code = re.sub(r"(?<![\w.])[\d.]+", r"Dual('\g<0>')", text).replace("^", "**")
    return eval(code, {**FUNCTIONS, "Dual": Dual}, known)


def solve(formulas, point, wanted, digits):
    """Returns each formula's value, and then the last one's derivative."""
    with decimal.localcontext(decimal.Context(digits, Emin=-10**9, Emax=10**9)):
        known = {name: evaluate(text, {}) for name, text in point.items()}
        known[wanted].slope = Decimal(1)
        for name, text in formulas.items():
            known[name] = evaluate(text, known)
        return [known[name].value for name in formulas] + [known[name].slope]


def is_right(shown, true):
    if abs(true) < Decimal("2.2e-308"):
        return abs(shown) < Decimal("2.2e-308")
    return abs(shown - true) <= Decimal(10) ** (true.adjusted() - 5)


def check(formulas, point, wanted):
    lines = [f"{name} = {text}" for name, text in formulas.items()]
    lines += [f"at {name} = {text}" for name, text in point.items()]
    lines += [f"find d{list(formulas)[-1]}/d{wanted}"]
    done = program.run(lines, "--text")
    true, about = solve(formulas, point, wanted, 200), (lines[:2], lines[-5:], done.stderr)
    if done.returncode != 0:
        assert done.returncode == 1 and re.search(rb"at this point, \S+ loses", done.stderr), about
        assert not all(map(is_right, solve(formulas, point, wanted, 17), true)), about
        return
    printed = [line.split(" = ") for line in done.stdout.decode().splitlines()]
    shown = [steps[-1] for steps in printed if "/" not in steps[0]] + [printed[-1][-1]]
    for name, text, value in zip([*formulas, "the total"], shown, true, strict=True):
        assert is_right(Decimal(text.replace("*10^", "e")), value), (name, text, f"{value:.7g}", about)


def between(low, high):
    return f"{rng.uniform(low, high):.{rng.randrange(2, 20)}f}"


def chain(step, count):
    """In `step`, a name with # is one of this step, and one with @ is from the step before."""
    text = ";".join(step.replace("@", str(at)).replace("#", str(at + 1)) for at in range(count))
    return dict(formula.split(" = ") for formula in text.split(";"))


# Some of these chains settle down, and the others magnify an error at each step.
for _ in range(40):
    for step in (
        f"x# = {between(3.6, 3.99)}*x@*(1 - x@)",
        f"x# = {between(2.2, 3.1)}*x@*(1 - x@)",
        f"x# = x@*exp({between(2.2, 3.5)}*(1 - x@))",
        f"x# = {between(2.5, 3.1)}*sin(x@)",
        f"x# = ln(0.1 + x@^2) + cos({between(0.5, 1)})",
    ):
        check(chain(step, rng.randrange(1, 130)), {"x0": between(0.11, 0.43)}, "x0")

# Here errors meet again by different routes, and cancel. There are too many paths to follow them
# all, so the derivative is that of one more formula.
for _ in range(10):
    angle, count = between(0.5, 1), rng.randrange(100, 600)
    for step in (
        f"u# = 1 - x@;x# = {between(2.2, 3.9)}*x@*u#",
        f"u# = u@*cos({angle}) - x@*sin({angle});x# = u@*sin({angle}) + x@*cos({angle})",
    ):
        point = {"x0": between(0.11, 0.43), "t": "2"} | ({"u0": "1"} if "u@" in step else {})
        check(chain(step, count) | {"z": f"t*x{count}"}, point, "t")

# A small difference is magnified, in the same formula or in the next.
for places in range(1, 16):
    for near in "1/sqrt(1 - h) - 1", "exp(h) - 1", "ln(1 + h)", "cos(1 + h) - cos(1)", "(1 + h)^2.5 - 1":
        point = {"h": f"{between(1, 9)}/10^{places}", "t": "3"}
        check({"g": near, "z": f"t*g*10^{places}"}, point, "t")
        check({"z": f"t*({near})/h"}, point, "t")

# A chain that has lost digits is compared with a number that's near it.
for count in range(20, 100, 4):
    formulas, point = chain("x# = 3.9*x@*(1 - x@)", count), {"x0": "0.2", "t": "1"}
    last = solve(formulas, point, "t", 200)[-2]
    for places in 3, 8, 13:
        check(formulas | {"z": f"t*(x{count} - {last:.{places}f})"}, point, "t")

# A part is far smaller than a float can hold, in a formula, a derivative, a value or a term.
for _ in range(60):
    places, power = rng.randrange(3, 150), rng.randrange(3, 200)
    point = {"x": f"{between(0.5, 2)}/10^{places}", "a": f"10^-{places}"}
    check({"y": f"(x/a)^{power}"}, point, "x")
    check({"y": f"x^{power}/a^{power}"}, point, "x")
    check({"y": f"ln(x^{power}) + sqrt(a*x^3)"}, point, "x")
    check({"u": "x^3*a", "v": "u/a^2", "y": "v/a^2"}, point, "x")
    check({"u": "x*a^2", "v": "u/a^2", "w": "v*a^2", "y": "w/a^2"}, point, "x")
    check({"y": "exp(-x^2)/exp(-a^2)"}, {"x": f"{power}.01", "a": f"{power}"}, "x")
