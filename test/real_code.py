#!/usr/bin/env python3
"""Runs the built program on all of Go's own source, and checks its examples without its help."""
import os
import pathlib
import re
import subprocess

goroot = subprocess.check_output(["go", "env", "GOROOT"], text=True).strip()
source = pathlib.Path(goroot, "src")


def report_on_os(*options):
    return subprocess.check_output(
        [os.environ["PROGRAM"], source, "--library", "os", *options],
        env={**os.environ, "GOROOT": goroot},
        encoding="utf-8",
    )


report = report_on_os()

styles = examples = compiled = 0
for section in report.split("\n## ")[1:]:
    function = section.split("\n")[0].split(".")[-1]
    packages = int(re.search(r" in (\d+) packages?\.", section)[1])
    votes = [int(n) for n in re.findall(r"^### Style \d+: (\d+) of", section, re.M)]
    assert votes == sorted(votes, reverse=True) and votes[0] <= packages <= sum(votes), section
    styles += len(votes)

    for file, line, code in re.findall(r"^From (\S+):(\d+):\n\n```go\n(.*?)^```$", section, re.M | re.S):
        examples += 1
        origin = (source / file).read_text(encoding="utf-8").split("\n")[int(line) - 1]
        assert f"{function}(" in origin, f"{file}:{line} doesn't call {function}"
        assert f".{function}(" in code, f"the example from {file}:{line} doesn't call {function}"

        # The others can only be built inside Go's own tree.
        if not re.search(r'Types of the calling package|"(cmd/|golang\.org/|\S*internal/)', code):
            compiled += 1
            folder = pathlib.Path(f"examples/e{compiled}")
            folder.mkdir(parents=True)
            (folder / "example.go").write_text(f"package example\n\n{code}", encoding="utf-8")

print(f"{styles} styles, {examples} examples, {compiled} given to the compiler")
assert examples >= styles * 0.98 and compiled >= 100

# With --styles, each function has just the start of its full section, and then Other.
others = 0
for full, short in zip(report.split("\n## "), report_on_os("--styles", "3").split("\n## "), strict=True):
    heading, *parts = full.split("\n### ")
    if len(parts) <= 3:
        assert short == full, short
        continue

    others += 1
    shown, other = short.split("\n### Other: ")
    assert shown == "\n### ".join([heading, *parts[:3]]), short
    found = re.fullmatch(r"(\d+) of (\d+) packages? \(\d+%\)\n\nFolded from (\d+) styles?\.\n", other)
    voters, packages, folded = map(int, found.groups())
    votes = [int(re.match(r"Style \d+: (\d+) of", part)[1]) for part in parts[3:]]
    assert folded == len(votes) and f" in {packages} package" in heading, short
    assert max(votes) <= voters <= min(sum(votes), packages), short

assert others >= 10

version = subprocess.check_output(["go", "env", "GOVERSION"], text=True)
pathlib.Path("examples/go.mod").write_text(f"module examples\n\ngo {re.search(r'1[.][0-9]+', version)[0]}\n")
cache = os.path.abspath("cache")
subprocess.run(["go", "build", "./..."], cwd="examples", env={**os.environ, "GOCACHE": cache}, check=True)
