#!/usr/bin/env python3
"""Runs the built program, $PROGRAM, on a large registry and on single releases that are huge."""
import json

from harness import json_lines, run, save

with open("table", "w") as table:
    table.write("name,license,exception\n")
    table.writelines(f"The Number {n} License,L{n},\n" for n in range(1000))
    table.writelines(["Far Apart,L1,\n", *(f"Filler {n},L1,\n" for n in range(50_000))])
    table.write("Far Apart,L2,\n")


def convert(releases, *options):
    result = run(*options, stdin=json_lines(releases))
    assert result.stdout, result.stderr
    report = json.loads(result.stdout)
    assert result.returncode == (1 if report["review"] else 0), result.stderr
    return report


def convert_one(license, overrides=()):
    folders = {f"vendor/{n}": text for n, text in enumerate(overrides)}
    return convert([{"package": "p", "version": "1", "license": license, "folders": folders}])


def reason(report):
    return report["review"][0]["problems"][0]["reason"]


def choices(count):
    return [f"L{2 * n + 1} or L{2 * n + 2}" for n in range(count)]


# 20,000 packages, interleaved, each of which changes its terms once in ten releases.
report = convert(
    {
        "package": f"p{package}",
        "version": str(version),
        "license": f"The Number {package % 900} License or L999",
        "folders": {"vendor": "L998"} if version >= 5 else {},
    }
    for version in range(10)
    for package in range(20_000)
)
assert [len(report[name]) for name in ("records", "lost", "review")] == [40_000, 20_000, 0]
assert all(len(record["versions"]) == 5 for record in report["records"])

# As many releases, in which every other version writes its choice with a slash.
choice = ["The Number 1 License or L2", "L2/The Number 1 License"]
releases = (
    {"package": f"p{package}", "version": str(version), "license": choice[version % 2]}
    for version in range(10)
    for package in range(20_000)
)
report = convert(releases, "--slash-is-or")
assert [record["any_of"] for record in report["records"]] == [["L1", "L2"]] * 20_000

slashed = "/".join(f"L{n % 1000}" for n in range(50_000))
report = convert([{"package": "p", "version": "1", "license": slashed}], "--slash-is-or")
assert len(report["records"][0]["any_of"]) == 1000

# Thousands of folders, which repeat nine choices and also need a hundred other licenses.
report = convert_one("L0", choices(9) * 250 + [f"L{n}" for n in range(100, 200)])
assert len(report["records"][0]["all_of"]) == 110
assert len(report["lost"][0]["options"]) == 2**9 - 1

report = convert_one(" or ".join(f"L{n % 1000}" for n in range(50_000)))
assert len(report["records"][0]["any_of"]) == 1000

assert reason(convert_one("L0", choices(60))) == "too_many_options"
assert reason(convert_one("(" * 100_000 + "L0" + ")" * 100_000)) == "too_deep"
assert reason(convert_one("word " * 100_000)) == "unknown_name"

# The table's last row still counts, and so does the last word of a line that's megabytes long.
assert reason(convert_one("Far Apart")) == "ambiguous_name"
report = convert_one("L1" + " " * 10_000_000 + "and L2")
assert report["records"][0]["all_of"] == ["L1", "L2"]

# A slip in the last of those rows is found too.
with open("table") as table:
    rows = table.read()
for row, fault in [("Name,Exception,License", "on line 51004"), ("Late,l999,", '"L999" and "l999"')]:
    save("faulty", rows + row)
    result = run(table="faulty")
    assert result.returncode == 2 and fault in result.stderr, result.stderr

# Each of many releases in review keeps its own text.
unclear = [{"package": "p", "version": str(n), "license": f"Mine {n}"} for n in range(20_000)]
report = convert(unclear)
assert [{key: entry[key] for key in unclear[0]} for entry in report["review"]] == unclear

# Authors paste a license's whole text, so the table may have one as a name. It slows nothing else.
whole_text = " and ".join(f"clause {n}" for n in range(2000))
with open("table", "a") as table:
    table.write(f"{whole_text},L7,\n")
report = convert_one(" or ".join([whole_text, *["L8"] * 10_000]))
assert report["records"][0]["any_of"] == ["L7", "L8"]

# Eight small choices, and then one that may bring in thousands of licenses, make only 512 options.
with open("table", "a") as table:
    table.writelines(f"Part {n},P{n},\n" for n in range(2000))
report = convert_one("L0", [*choices(8), f"L99 or ({' and '.join(f'P{n}' for n in range(2000))})"])
assert [len(option) for option in report["lost"][0]["options"]] == [10] * 255 + [2009] * 256
