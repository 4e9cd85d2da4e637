#!/usr/bin/env python3
"""Has the program in audit/ check the partners and the examples of random functions.

Each function calls the methods of a type of its own, so whatever follows there can be a partner.
"""
import itertools
import os
import pathlib
import random
import subprocess
import sys

rng = random.Random(int(sys.argv[1]) if len(sys.argv) > 1 else 1)
serials = itertools.count(1)  # Each call has its own, so that an example can be traced to it.
FUNCTIONS = 150
RECEIVERS = ["x", "y", "a.field", "b.field", "a", "a.TYPE", "local.field", "all[0]"]
ASSIGNMENTS = ["x = y", "a = b", "a.field = y", "a.TYPE = x", "local = b", "*a = *b"]
SIMPLE = ["CALL", "CALL", "CALL", "defer CALL", "go CALL", "err = CALL", "println(CALL, CALL)", "println()", "SET"]
NESTED = [
    "if ok { BLOCK } else { BLOCK }",
    "if err != nil { BLOCK }",
    "if err := CALL; err != nil { BLOCK } else if CALL == nil { BLOCK }",
    "if SET; CALL != nil { BLOCK }",
    "for ok { LOOP }",
    "for CALL == nil { LOOP }",
    "for ; CALL == nil; SET { LOOP }",
    "switch { case ok: CASE; case CALL == nil: CASE; default: CASE }",
    "select { case <-done: CASE; default: CASE }",
    "func() { BODY }()",
    "defer func() { BODY }()",
    "go func() { BODY }()",
]


def block(receivers, depth, exits):
    """Returns some statements, and perhaps one of the exits that are allowed there."""
    holes = {
        "CALL": lambda: f"{rng.choice(receivers)}.{rng.choice('AABBCDE')}({next(serials)})",
        "SET": lambda: rng.choice(ASSIGNMENTS),
        "BLOCK": lambda: block(receivers, depth - 1, exits),
        "LOOP": lambda: block(receivers, depth - 1, exits + ["break", "continue"]),
        "CASE": lambda: block(receivers, depth - 1, exits + ["break"]),
        "BODY": lambda: block(receivers, depth - 1, ["return"]),
    }
    lines = []
    for _ in range(rng.randint(1, 2 + depth)):
        line = rng.choice(NESTED if depth > 0 and rng.random() < 0.35 else SIMPLE)
        for name, fill in holes.items():
            while name in line:
                line = line.replace(name, fill(), 1)
        lines.append(line)
    return "\n" + "\n".join(lines + rng.choices(exits + [""], [1] * len(exits) + [6])) + "\n"


library, caller = "package lib\n", 'package app\nimport "example.com/random/lib"\n'
for at in range(FUNCTIONS):
    name = f"T{at}"
    library += f"type {name} struct{{}}\n" + "".join(f"func (*{name}) {m}(int) error {{ return nil }}\n" for m in "ABCDE")
    body = block(rng.sample(RECEIVERS, 2), 3, ["return", "panic(0)", "break out", "continue out"])
    caller += f"""
type holder{at} struct {{ *lib.TYPE; field *lib.TYPE }}
func _(x, y *lib.TYPE, a, b *holder{at}, all []*lib.TYPE, ok bool, err error, done chan int) {{
local := a; _ = local
out: for {{ if ok {{ break out }}; {body} }}
x.A(0)
}}
""".replace("TYPE", name)

for path, text in {"go.mod": "module example.com/random\n\ngo 1.24\n", "lib/lib.go": library, "app/app.go": caller}.items():
    pathlib.Path("code", path).parent.mkdir(parents=True, exist_ok=True)
    pathlib.Path("code", path).write_text(text)

goroot = subprocess.check_output(["go", "env", "GOROOT"], text=True).strip()
env = {**os.environ, "GOROOT": goroot, "GOCACHE": os.path.abspath("cache")}
audit = os.path.abspath("audit")
subprocess.run(["go", "build", "-C", pathlib.Path(__file__).parent / "audit", "-buildvcs=false", "-o", audit, "."], env=env, check=True)
summary = subprocess.check_output([audit, "code", "example.com/random/lib"], env=env, text=True)
print(summary)
assert " 0 styles without one" in summary
