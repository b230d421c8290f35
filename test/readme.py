#!/usr/bin/env python3
# Runs README.md's examples in order on the built program, $PROGRAM, and checks what they print.
import os
import re
import shutil
import subprocess
from pathlib import Path

PROJECT = Path(__file__).resolve().parent.parent

# An indented command after a $, and the indented or blank lines up to the next one.
EXAMPLE = re.compile(r"^    \$ (.*)\n((?:    (?!\$ ).*\n|\n)*)", re.MULTILINE)


# An entry's heading has the day on which the command ran.
def without_entry_dates(page):
    return re.sub(r"(?m)^(#\d+) \S+", r"\1", page)


# A line of three dots stands for one or more lines.
def pattern_for(shown):
    lines = without_entry_dates(shown).rstrip().splitlines()
    return "".join(r"(?:.*\n)+" if line == "..." else re.escape(line) + "\n" for line in lines)


shutil.copytree(PROJECT / "example", "example")
os.mkdir("tmp")
os.symlink(os.environ["PROGRAM"], "tmp/regional")

readme = (PROJECT / "README.md").read_text()
examples = EXAMPLE.findall(readme)
assert len(examples) == readme.count("$ ") > 0
for command, indented in examples:
    shown = re.sub(r"(?m)^    ", "", indented)
    printed = subprocess.check_output(command, shell=True, text=True)
    assert re.fullmatch(pattern_for(shown), without_entry_dates(printed)), f"{command}\n{printed}"
