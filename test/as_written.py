#!/usr/bin/env python3
"""Checks that the C which $PROGRAM emits rounds as the formulas do, so that clamps and guards work.

Everything is run as float and as double, and compared with no tolerance.
"""
import os
import shutil
import subprocess
from pathlib import Path

C99 = ["gcc", "-std=c99", "-Wall", "-Wextra", "-Wshadow", "-pedantic", "-Werror"]
SCALARS = ("float", "double")

CLAMPS = """input q, sy, n, e, ef
output over, damage, root, soft, kept
over = pow(max(q,sy)/sy - 1, n)
damage = pow(1 - min(e,ef)/ef, 0.1)
root = sqrt(max(q,425)/425 - 1)
soft = sqrt(1 - min(e,0.85)/0.85)
scale = 425/max(q,425)
kept = pow(1 - scale, 0.1)
"""


def emitted(source, name="model"):
    return subprocess.check_output([os.environ["PROGRAM"], "--name", name], input=source, text=True)


def printed(code, scalar):
    Path("harness.c").write_text(f"#include <math.h>\n#include <stdio.h>\n{code}")
    subprocess.run([*C99, f"-DSCALAR={scalar}", "harness.c", "-o", "harness", "-lm"], check=True)
    return subprocess.check_output(["./harness"], text=True)


def results(source, scalar, arguments, count):
    """The outputs go in the array `out`."""
    text = printed(f"""{emitted(source)}#define IN (const SCALAR[])
int main(void) {{
  SCALAR out[{count}];
  model({arguments});
  for (int n = 0; n < {count}; n++) printf("%.17g ", (double)out[n]);
}}
""", scalar)
    return [float(word) for word in text.split()]


def check_clamps():
    for scalar in SCALARS:
        got = results(CLAMPS, scalar, "0, 425, 1.5, 1, 0.21, out, out + 1, out + 2, out + 3, out + 4", 5)
        assert got == [0] * 5, f"as {scalar}, the clamps give {got}"


def main():
    if not shutil.which("gcc"):
        Path(os.environ["SKIP_FILE"]).write_text("needs gcc")
        return

    check_clamps()


main()
