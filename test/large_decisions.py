#!/usr/bin/env python3
"""Runs the built program, $PROGRAM, on a million releases with 100,000 decisions."""
import json
import os

from harness import json_lines, run, save

save("table", "name,license,exception\nExpat,MIT,\nzlib,Zlib,\nBSD,,\n")


def expect_exit(exit_code, *options):
    result = run("old", *options)
    assert result.returncode == exit_code, result.stderr
    return result.stdout


def decision(package, versions, means):
    return {"package": package, "versions": versions, "text": "BSD", "means": means}


# 100,000 packages, interleaved. Their worksheet is filled in, and then settles every release.
versions = [str(n) for n in range(10)]
packages = [f"p{n}" for n in range(100_000)]
save("old", json_lines({"package": p, "version": v, "license": "BSD"} for v in versions for p in packages))

sheet = [json.loads(line) for line in expect_exit(1, "--worksheet").splitlines()]
assert sheet == [decision(package, versions, None) for package in packages]
save("decisions", json_lines({**line, "means": "Expat or zlib"} for line in sheet))
report = json.loads(expect_exit(0, "--decisions", "decisions"))
assert [len(entries) for entries in report.values()] == [100_000, 0, 0, 1_000_000, 0]
assert report["decided"][-1] == {"package": "p99999", "version": "9", "text": "BSD", "lines": [100_000]}

# A report of a million lines can be replaced. A long file is kept even if only its last line is a record.
expect_exit(0, "--decisions", "decisions", "--out", "report")
expect_exit(1, "--worksheet", "--out", "report")
with open("report", "a") as file:
    file.write('{"package":"p","version":"1"}')
size = os.path.getsize("report")
expect_exit(2, "--out", "report")
assert os.path.getsize("report") == size

# One package, with a decision for all its versions, and one for each that also covers the first.
versions = [str(n) for n in range(100_000)]
save("old", json_lines({"package": "p", "version": version, "license": "BSD"} for version in versions))
singles = [decision("p", [version, "0", "gone"], "MIT") for version in versions[1:]]
save("decisions", json_lines([decision("p", versions, "Expat"), *singles]))
report = json.loads(expect_exit(0, "--decisions", "decisions"))
assert report["records"] == [{"package": "p", "versions": versions, "all_of": ["MIT"]}]
assert report["decided"][0]["lines"] == list(range(1, 100_001))
assert report["unused"] == [{"line": line, "versions": ["gone"]} for line in range(2, 100_001)]
