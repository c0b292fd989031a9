#!/usr/bin/env python3
"""Checks that $PROGRAM's time follows how much it reads and writes, whatever shape that has."""
import itertools
import resource

from harness import json_lines, run, save

# How many times longer than an ordinary registry an awkward one may take, for each byte. Work that
# grows faster than its input goes far past this at the sizes below.
MAX_SLOWDOWN = 100

TABLE = "name,license,exception\n" + "".join(f"Number {n},L{n},\n" for n in range(2000))


def seconds_per_byte(declarations, more_rows="", options=()):
    save("table", TABLE + more_rows)
    lines = json_lines({"package": f"p{n}", "version": "1", **d} for n, d in enumerate(declarations))
    before = resource.getrusage(resource.RUSAGE_CHILDREN).ru_utime
    result = run(*options, stdin=lines)
    assert result.stdout, result.stderr
    seconds = resource.getrusage(resource.RUSAGE_CHILDREN).ru_utime - before
    return seconds / (len(TABLE) + len(more_rows) + len(lines) + len(result.stdout))


ordinary = seconds_per_byte([{"license": "Number 1 or L2", "folders": {"a": "L3"}}] * 30_000)


def check(shape, declaration, more_rows="", options=()):
    slowdown = seconds_per_byte([declaration], more_rows, options) / ordinary
    assert slowdown <= MAX_SLOWDOWN, f"{shape}: {slowdown:.0f} times as slow as usual"


# A long name in the table, beside declarations that are it, begin like it or have nothing of it.
for joint, first in itertools.product([" ", " and ", " with ", ") ("], ["Whereas", "Number"]):
    name = joint.join([first, *(f"clause{n}" for n in range(1000))])
    texts = {
        "the name itself": name,
        "the name with a changed end": name + " too",
        "other names": " or ".join(f"Number {n % 9}" for n in range(1000)),
        "unknown names": " or ".join(["Mine"] * 1000),
        "parentheses": "(" * 1000 + "L1" + ")" * 1000,
    }
    for kind, text in texts.items():
        check(f"{kind}, with {name[:24]}... in the table", {"license": text}, f"{name},L1,\n")

# The same for a name with many slashes, where each might also be an `or`.
for first in ["Whereas", "Number"]:
    name = "/".join([first, *(f"clause{n}" for n in range(1000))])
    texts = {
        "the name itself": name,
        "the name with a changed end": name + " too",
        "other names": "/".join(f"Number {n % 9}" for n in range(1000)),
        "unknown names": "/".join(["Mine"] * 1000),
        "slashes": "/" * 10_000,
    }
    for kind, text in texts.items():
        shape = f"{kind}, with {name[:24]}... in the table"
        check(shape, {"license": text}, f"{name},L1,\n", ["--slash-is-or"])


def all_of(numbers):
    return "(" + " and ".join(f"L{n}" for n in numbers) + ")"


# Few enough options, each with many licenses, wherever those come and however they're joined.
choices = [f"(L{2 * n} or L{2 * n + 1})" for n in range(8)]
bundles = {
    "required licenses": all_of(range(100, 700)),
    "a choice of many licenses or one": f"(L99 or {all_of(range(100, 1300))})",
    "a choice of many licenses or others": f"({all_of(range(100, 700))} or {all_of(range(700, 1300))})",
}
for (kind, bundle), at in itertools.product(bundles.items(), [0, 4, 8]):
    parts = [*choices[:at], bundle, *choices[at:]]
    folders = {f"vendor/{n}": part for n, part in enumerate(parts)}
    check(f"{kind} after {at} choices", {"license": " and ".join(parts)})
    check(f"{kind} after {at} folders", {"license": "L98", "folders": folders})

for operators in [["and"], ["or"], ["and", "or"]]:
    opened = "".join(f"(L{n} {operators[n % len(operators)]} " for n in range(600))
    check(f"deep nesting of {operators}", {"license": opened + "L999" + ")" * 600})
