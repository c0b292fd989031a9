#!/usr/bin/env python3
"""Runs the built program, $PROGRAM, on a million releases with 100,000 decisions."""
import json
import os
import subprocess

with open("table", "w") as table:
    table.write("name,license,exception\nExpat,MIT,\nzlib,Zlib,\nBSD,,\n")


def save(name, entries):
    with open(name, "w") as file:
        file.writelines(json.dumps(entry) + "\n" for entry in entries)


def run(exit_code, *options):
    command = [os.environ["PROGRAM"], "--aliases", "table", "old", *options]
    result = subprocess.run(command, capture_output=True, text=True, timeout=60)
    assert result.returncode == exit_code, result.stderr
    return result.stdout


def decision(package, versions, means):
    return {"package": package, "versions": versions, "text": "BSD", "means": means}


# 100,000 packages, interleaved. Their worksheet is filled in, and then settles every release.
versions = [str(n) for n in range(10)]
packages = [f"p{n}" for n in range(100_000)]
with open("old", "w") as old:
    for version in versions:
        old.writelines(f'{{"package":"{p}","version":"{version}","license":"BSD"}}\n' for p in packages)

sheet = [json.loads(line) for line in run(1, "--worksheet").splitlines()]
assert sheet == [decision(package, versions, None) for package in packages]
save("decisions", ({**line, "means": "Expat or zlib"} for line in sheet))
report = json.loads(run(0, "--decisions", "decisions"))
assert [len(entries) for entries in report.values()] == [100_000, 0, 0, 1_000_000, 0]
assert report["decided"][-1] == {"package": "p99999", "version": "9", "text": "BSD", "lines": [100_000]}

# A report of a million lines can be replaced. A long file is kept even if only its last line is a record.
run(0, "--decisions", "decisions", "--out", "report")
run(1, "--worksheet", "--out", "report")
with open("report", "a") as file:
    file.write('{"package":"p","version":"1"}')
size = os.path.getsize("report")
run(2, "--out", "report")
assert os.path.getsize("report") == size

# One package, with a decision for all its versions, and one for each that also covers the first.
versions = [str(n) for n in range(100_000)]
save("old", ({"package": "p", "version": version, "license": "BSD"} for version in versions))
singles = [decision("p", [version, "0", "gone"], "MIT") for version in versions[1:]]
save("decisions", [decision("p", versions, "Expat"), *singles])
report = json.loads(run(0, "--decisions", "decisions"))
assert report["records"] == [{"package": "p", "versions": versions, "all_of": ["MIT"]}]
assert report["decided"][0]["lines"] == list(range(1, 100_001))
assert report["unused"] == [{"line": line, "versions": ["gone"]} for line in range(2, 100_001)]
