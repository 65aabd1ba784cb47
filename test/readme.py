#!/usr/bin/env python3
"""Follows the example in README.md, which has to print just what's shown there."""
import os
import re
import subprocess
from pathlib import Path

from harness import EXAMPLES, skip_without

skip_without("cc")
readme = (EXAMPLES.parent / "README.md").read_text()
blocks = dict(re.findall(r"^```(\w+)\n(.*?)^```", readme, re.MULTILINE | re.DOTALL))
assert blocks["tensor"] == (EXAMPLES / "laws" / "elastic.tensor").read_text()

# $PROGRAM is already built.
build, commands = blocks["sh"].split("\n", 1)
assert build == "stet build -o tensorloops"
Path("tensorloops").symlink_to(os.environ["PROGRAM"])
Path("examples").symlink_to(EXAMPLES.resolve())
Path("demo.c").write_text(blocks["c"])
printed = subprocess.check_output(["sh", "-ec", commands], text=True)
assert printed == blocks["text"], f"the example printed {printed}"
