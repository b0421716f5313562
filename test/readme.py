#!/usr/bin/env python3
"""Runs README.md's examples on the built program, $PROGRAM, and compares their output with the page's."""
import os
import re
import subprocess
import textwrap
from pathlib import Path

readme = (Path(__file__).parent.parent / "README.md").read_text()
blocks = [textwrap.dedent(block) for block in re.findall(r"(?<=\n\n)(?:    .*\n|\n(?=    ))+", readme)]

# The first block is the school. In a later one, each command is followed by what it prints.
os.mkdir("tmp")
os.symlink(os.path.abspath(os.environ["PROGRAM"]), "tmp/timetable")
Path("tmp/school.txt").write_text(blocks[0])
examples = [example for block in blocks for example in re.split(r"^\$ ", block, flags=re.M)[1:]]
assert len(examples) == readme.count("\n    $ ") > 0
for example in examples:
    command, shown = example.split("\n", 1)
    result = subprocess.run(command, shell=True, stdout=subprocess.PIPE, stderr=subprocess.STDOUT, text=True)
    assert result.stdout == shown, (command, result.stdout)
    assert result.returncode == (1 if shown.startswith("Impossible") else 0), command
