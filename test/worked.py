#!/usr/bin/env python3
"""Runs the built program, $PROGRAM, on random exercises.

Python reads each formula, and finds each derivative by nudging a variable in the imaginary
direction. That needs no rules of differentiation and no paths, and loses no digits.
"""
import cmath
import random
import re
import xml.etree.ElementTree as xml

import program

rng = random.Random(1)
NUDGE = 1e-30
FUNCTIONS = {name: getattr(cmath, name) for name in "sin cos tan atan exp sqrt".split()}
FUNCTIONS["ln"] = cmath.log


def evaluate(text, known):
    return eval(text.replace("^", "**").replace("·", "*"), {**FUNCTIONS, "pi": cmath.pi, "e": cmath.e}, known)


def formula(names, depth):
    """Every step is defined for all real values, and stays small."""
    if depth == 0:
        return rng.choice([*names, *names, "2", "0.3", "pi"])
    a, b = formula(names, depth - 1), formula(names, rng.randrange(depth))
    return rng.choice([
        f"{a} + {b}", f"{a} - ({b})", f"({a})*({b})", f"({a})/(2 + cos({b}))", f"-atan({a})^2",
        f"sqrt(1 + ({a})^2)", f"ln(e + ({a})^2)", f"tan(sin({a}))", f"exp(-({a})^2)",
        f"(2 + sin({a}))^cos({b})", f"e^-sin({a})*{b}",
    ])


def check_random_exercise(constants):
    names = ["z", "u", "v", "w", "s", "t"]
    inputs, formulas, rates, given = {}, {}, {}, {"s": 0.7, "t": rng.randrange(-20, 20) / 8}
    for at, name in enumerate(names[:4]):
        inputs[name] = list({*rng.sample(names[at + 1:], 2), names[at + 1] if at < 3 else "t"})
        inputs[name].sort()
        if rng.randrange(4):
            formulas[name] = f"{formula([*inputs[name], *constants], rng.randrange(4))} + {inputs[name][0]}/4"
        else:
            given[name] = rng.randrange(-20, 20) / 8
            rates.update({(name, each): rng.randrange(-9, 9) / 4 for each in inputs[name]})
    held = rng.sample(names[1:4], rng.randrange(2))

    used = {name: value for name, value in constants.items() if name in "".join(formulas.values())}

    def solve(nudge):
        known = {**used, "s": given["s"], "t": given["t"] + nudge}
        for name in reversed(names[:4]):
            if name in formulas:
                known[name] = evaluate(formulas[name], known)
            else:
                moves = (rates[name, each] * known[each].imag * 1j for each in inputs[name])
                known[name] = given[name] + sum(moves)
            if name in held:
                known[name] = known[name].real
        return known

    point, total = solve(0), solve(NUDGE * 1j)["z"].imag / NUDGE
    lines = [f"{name} on {', '.join(inputs[name])}" for name in inputs]
    lines += [f"{name} = {text}" for name, text in formulas.items()]
    lines += [f"at {name} = {value}" for name, value in given.items()]
    lines += [f"at d{name}/d{each} = {rate}" for (name, each), rate in rates.items()]
    lines += [f"hold {name}" for name in held] + ["find dz/dt"]
    typed = [re.sub("[A-Z]", lambda letter: f"({used[letter[0]]})", line) for line in lines]
    lines += [line for name in used for line in (f"constant {name}", f"at {name} = {used[name]}")]
    rng.shuffle(lines)

    def expect(text, true):
        found = evaluate(text, point)
        assert abs(found - true) <= 5.1e-6 * abs(true) + 1e-12, (lines, text, true)

    printed = [line.split(" = ") for line in program.output(lines, "--text").splitlines()]
    question = printed[0][0]
    assert {left for left, *_ in printed} >= set(formulas), lines
    for left, *steps in printed:
        if left in formulas:
            expect(steps[0], point[left])
        elif left != question:
            name, each = (part.lstrip("(")[1] for part in left.split("/"))
            slope = evaluate(formulas[name], {**point, each: point[each] + NUDGE * 1j}).imag / NUDGE
            for step in steps:
                expect(step, slope)
        elif not any(sign in steps[-1] for sign in "d∂"):
            expect(steps[-1], total)
    expect(printed[-1][-1] if printed[0][1] != "0" else "0", total)
    xml.fromstring(program.output(lines))

    # With the values typed in, there are as many terms, with the same signs, and the same total.
    if used:
        plain = [line.split(" = ") for line in program.output(typed, "--text").splitlines()]
        assert plain[-1][-1] == printed[-1][-1] or printed[0][1] == "0", lines
        assert sorted(" ".join(plain[0])) == sorted(" ".join(printed[0])), lines


for _ in range(300):
    check_random_exercise({})
for _ in range(200):
    check_random_exercise({"K": rng.randrange(-20, 20) / 8, "L": rng.randrange(-3, 4)})
