#!/usr/bin/env python3
"""Checks that README.md shows the demo's whole catalog, and the whole output of each of its commands."""
import os
import re
import subprocess
import textwrap
from pathlib import Path

TOP = Path(__file__).resolve().parent.parent
readme = (TOP / "README.md").read_text(encoding="utf-8")


def shows(text):
    return "\n\n" + textwrap.indent(text, "    ") + "\n" in readme


assert shows((TOP / "demo/catalog.json").read_text())

commands = re.findall(r"^    tmp/objection-periods (.*)$", readme, re.MULTILINE)
assert len(commands) == 2
for arguments in commands:
    printed = subprocess.check_output([os.environ["PROGRAM"], *arguments.split()], cwd=TOP, text=True)
    assert printed and shows(printed), printed
