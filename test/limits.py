#!/usr/bin/env python3
"""Runs the built program, $PROGRAM, on lists of each shape that are at the limits, or past them."""
import os
import resource

import program

MOST_KILOBYTES = 2_500_000


def expect_memory_fits(lines):
    used = resource.getrusage(resource.RUSAGE_CHILDREN).ru_maxrss
    assert used < MOST_KILOBYTES, f"{lines[0][:40]}... took {used} KB"


def output(lines, *options, question="find dz/dt"):
    printed = program.output([*lines, question], *options)
    expect_memory_fits(lines)
    return printed


def names(letter, count):
    return ", ".join(f"{letter}{at}" for at in range(count))


def chain(top, length, bottom):
    stops = [top, *(f"v{at}" for at in range(length - 1)), bottom]
    return [f"{function} on {argument}" for function, argument in zip(stops, stops[1:])]


def fan(top, width, bottom):
    return [f"{top} on {names('x', width)}", f"{names('x', width)} on {bottom}"]


def expect_formulas(lines, *lengths):
    """`lengths` says how many derivatives each printed formula has."""
    printed = output(lines, "--text")
    assert tuple(line.count("/") - 1 for line in printed.splitlines()) == lengths


def expect_refusal(lines, reason, *options):
    message = program.refusal([*lines, "find dz/dt"], *options, seconds=20)
    expect_memory_fits(lines)
    assert reason in message, message


# These come first, so that code whose memory grows as the square fails before it takes it all.
expect_formulas(fan("z", 10_000, "t"), 20_000)
expect_formulas(chain("z", 9998, "u") + fan("u", 2, "t"), 20_000, 10_002)

expect_formulas(chain("z", 100_000, "t"), 100_000)
expect_formulas(fan("z", 50_000, "t"), 100_000)
expect_formulas(["z on u", *fan("u", 33_333, "t")], 99_999, 66_667)
expect_formulas(chain("z", 49_998, "u") + fan("u", 2, "t"), 100_000, 50_002)
expect_formulas(fan("z", 2, "u") + chain("u", 49_998, "t"), 100_000, 50_002)
expect_formulas(
    fan("z", 20_000, "t") + [f"x{at} on y{at}\ny{at} on t" for at in range(20_000)], 100_000, 80_000
)

assert output(chain("z", 1000, "t")).endswith("</svg>\n")
output(chain("z", 398, "u") + fan("u", 250, "t"), "-o", "sheet.svg")
os.remove("sheet.svg")

expect_refusal(chain("z", 1001, "t"), "use --text")
expect_refusal(chain("z", 100_000, "t"), "use --text")
expect_refusal(chain("z", 100_001, "t"), "100,000 derivatives", "--text")

# Far past the limits, a refusal still takes seconds, and any other mistake still comes first.
# The circle is the millionth dependency of the second list.
for large in (
    chain("z", 500_000, "t"),
    fan("z", 499_999, "t") + ["z on t"],
    [f"z on x{at}\nx{at} on t" for at in range(499_999)],
    fan("z", 998, names("y", 998)) + [f"{names('y', 998)} on t"],
):
    expect_refusal(large, "100,000 derivatives", "--text")
    expect_refusal(large + ["t on z"], "go in a circle")

expect_formulas([f"z on t, {names('x', 999_999)}"], 1)
for larger in (
    [f"z on t, {names('x', 1_000_000)}"],
    fan("z", 1_000_000, "t"),
    [f"z on x{at}\nx{at} on t" for at in range(500_001)],
    fan("z", 2000, names("y", 2000)) + [f"{names('y', 2000)} on t"],
    fan("z", 100_000, names("y", 100_000)),
):
    expect_refusal(larger, "more than 1,000,000 dependencies", "--text")

# There are 200 derivatives, of the longest formulas of each shape.
for before, after in [("x^", ""), ("(x+", ")^x"), ("x/(1+", ")"), ("sin(x*", ")"), ("sqrt(x+", ")")]:
    count = 199 // len(before + after)
    text = before * count + "x" + after * count
    letters = [chr(0x4E00 + at) for at in range(201)]
    lines = [f"{f} = {text.replace('x', x)}" for f, x in zip(letters, letters[1:])]
    question = f"find d{letters[0]}/d{letters[-1]}"
    assert output(lines, "--text", question=question).count("\n") == 202
    if before == "x/(1+":
        assert output([*lines, f"at {letters[-1]} = 1"], question=question).endswith("</svg>\n")

# A million dependencies may all come from formulas, and each needs its value.
long = [f"x{at} = x{at + 1} + y" for at in range(499_999)]
printed = output([*long, "z = t*x0", "at t = 1, y = 1, x499999 = 1"], "--text")
assert printed.endswith("\nz = 500000\n∂z/∂t = x_0 = 500000\n")

# Constants aren't dependencies, so there may be a million besides them.
long = [f"x{at} = x{at + 1} + k*y" for at in range(499_999)]
printed = output([*long, "z = t*x0", "at t = 1, y = 1, k = 2, x499999 = 1", "constant k"], "--text")
assert printed.endswith("\nz = 999999\n∂z/∂t = x_0 = 999999\n")
