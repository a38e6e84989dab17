#!/usr/bin/env python3
"""Runs the example in README.md, which has to print just what's shown there."""

import re
import sys
import textwrap
from pathlib import Path

sys.dont_write_bytecode = True

from support.program import run

readme = (Path(__file__).resolve().parent.parent / "README.md").read_text(encoding="utf-8")
example = readme.split("## An example\n")[1].split("\n## ")[0]
notes, plan = (textwrap.dedent(block) for block in re.findall(r"(?m)^    .*\n(?:\n?    .*\n)*", example))
Path("kitchen.txt").write_text(notes, encoding="utf-8")
ran = run("", "kitchen.txt")
assert (ran.returncode, ran.stdout) == (0, plan), ran.stdout
