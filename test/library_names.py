#!/usr/bin/env python3
"""$PROGRAM refuses a --name exactly when C99's headers have a function of that name.

The names come from this machine's headers, and not from the compiler's own list.
"""
import os
import re
import subprocess
from pathlib import Path

from harness import skip_without

HEADERS = """assert complex ctype errno fenv float inttypes iso646 limits locale math setjmp signal
stdarg stdbool stddef stdint stdio stdlib string tgmath time wchar wctype""".split()


def functions(standard):
    """The functions that the headers declare, and the macros that are called like one."""
    Path("headers.c").write_text("".join(f"#include <{header}.h>\n" for header in HEADERS))
    gcc = ["gcc", f"-std={standard}", "headers.c"]
    subprocess.run([*gcc, "-fsyntax-only", "-aux-info", "declared"], check=True)
    declared = re.findall(r"\*/ [^(\n]*?\b([a-z]\w*) \(", Path("declared").read_text())
    macros = subprocess.check_output([*gcc, "-E", "-dM"], text=True)
    return set(declared + re.findall(r"#define ([a-z]\w*)\(", macros))


def outcome(name):
    run = subprocess.run([os.environ["PROGRAM"], "--name", name], text=True, capture_output=True,
                         input="input a\noutput x\nx = a\n")
    if run.returncode == 2 and "--name" in run.stderr and not run.stdout:
        return "refused"
    return "accepted" if run.returncode == 0 and f"void {name}(" in run.stdout else "broken"


def main():
    skip_without("gcc")
    standard = functions("c99")
    assert {"exp", "cpowl", "qsort", "wcstok", "isnan"} <= standard
    near_misses = {spelling for name in standard for spelling in (name + "f", name + "l", name.title())}
    others = (functions("gnu11") | near_misses) - standard
    for names, expected in [(standard, "refused"), (others, "accepted")]:
        wrong = sorted(name for name in names if outcome(name) != expected)
        assert not wrong, f"{len(wrong)} of {len(names)} names weren't {expected}: {wrong[:5]}"


main()
