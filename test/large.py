#!/usr/bin/env python3
"""Runs the built program, $PROGRAM, on networks much larger than a worksheet's.

Each branch gets a random number as its derivative. Both printed formulas then have to give the
number that differentiating one variable at a time gives. The SVG has to be well-formed XML, and
to show the same factored form, unless a picture has over 1,000 branches and is refused.
"""
import functools
import random
import re
import xml.etree.ElementTree as xml

import program

rng = random.Random(1)


def evaluate(formula, slopes):
    stack, total, product = [], 0, 1
    formula = re.sub(r"\(([^()]*)\)_\{[^}]*\}", r"\1", formula)  # Drop the subscripts.
    for token in re.findall(r"[()+]|[^ ()+·]+", formula):
        if token == "(":
            stack.append((total, product))
            total, product = 0, 1
        elif token == ")":
            inside = total + product
            total, product = stack.pop()
            product *= inside
        elif token == "+":
            total, product = total + product, 1
        else:
            product *= 0 if token == "0" else slopes[token]
    return total + product


def drawn_short_form(sheet):
    """What follows step 3's heading and its note, with each curve as a / or a parenthesis."""
    marks = []
    for element in sheet:
        if element.tag.endswith("text"):
            marks.append("".join(element.itertext()))
        elif element.tag.endswith("path"):
            x0, y0, x1, _, _, _, _, y3 = map(int, re.findall(r"-?\d+", element.get("d")))
            marks.append("/" if y0 == y3 else "(" if x1 < x0 else ")" if x1 > x0 else "|")
    return "".join(marks[marks.index("3. Pull out common factors") + 2:])


def check(inputs, held=()):
    """`inputs` maps each variable's number to its inputs' numbers. 0 is the top, and -1 is wanted."""
    def name(variable):
        return "t" if variable == -1 else f"x_{variable}"

    def label(function, argument):
        sign = "∂" if len(inputs[function]) > 1 else "d"
        return f"{sign}{name(function)}/{sign}{name(argument)}"

    slopes = {label(f, x): rng.randrange(2, 1 << 30) for f in inputs for x in inputs[f]}

    @functools.cache
    def derivative(f):
        if f == -1:
            return 1
        return 0 if f in held else sum(slopes[label(f, x)] * derivative(x) for x in inputs.get(f, []))

    @functools.cache
    def tree_branches(f):
        return sum(1 + tree_branches(x) for x in inputs.get(f, []))

    lines = [f"{name(f)} on {', '.join(map(name, inputs[f]))}" for f in inputs]
    lines += [f"hold {name(variable)}" for variable in held] + ["find dx_0/dt"]
    equations = program.output(lines, "--text").splitlines()
    formulas = [equation.split(" = ")[1] for equation in equations]
    assert formulas and all(evaluate(each, slopes) == derivative(0) for each in formulas), lines
    if tree_branches(0) > 1000:
        assert "more than 1,000 branches; use --text" in program.refusal(lines)
        return formulas
    sheet = xml.fromstring(program.output(lines))
    assert sheet.tag == "{http://www.w3.org/2000/svg}svg"
    if len(equations) == 2:
        assert drawn_short_form(sheet) == re.sub(r"[ ·_{}]", "", equations[1]), lines
    return formulas


def diamonds(count):
    inputs = {}
    for top in range(0, 3 * count, 3):
        bottom = top + 3 if top + 3 < 3 * count else -1
        inputs.update({top: [top + 1, top + 2], top + 1: [bottom], top + 2: [bottom]})
    return inputs


def tangle(size):
    inputs = {}
    for function in range(size):
        later = [*range(function + 1, size + 2), -1]  # Two of these depend on nothing.
        must = function + 1 if function + 1 < size else -1
        inputs[function] = list(dict.fromkeys([*rng.sample(later, rng.randrange(3)), must]))
    return inputs


expanded, factored = check(diamonds(10))
assert expanded.count("+") + 1 == 1024 and factored.count("/") == 40
check(diamonds(7))
check({0: list(range(1, 501)), **{middle: [-1] for middle in range(1, 501)}})
check({link: [link + 1 if link < 199 else -1] for link in range(200)})
for _ in range(100):
    size = rng.randrange(3, 16)
    check(tangle(size), held=rng.sample(range(1, size), rng.randrange(3)))
