#!/usr/bin/env python3
"""Runs each command that README.md shows after a `$`, and checks that it prints just what follows."""

import os
import re
import subprocess
import textwrap
from pathlib import Path

project = Path(__file__).resolve().parent.parent
readme = (project / "README.md").read_text()
examples = re.findall(r"(?m)^    \$ tmp/main (.*)\n((?:    .*\n|\n)*)", readme)
assert len(examples) == readme.count("tmp/main ") > 0, "each example should begin with a $"

program = {"PROGRAM": os.path.abspath(os.environ["PROGRAM"])}
for arguments, shown in examples:
    output = subprocess.check_output(f'"$PROGRAM" {arguments}', shell=True, cwd=project, env=os.environ | program, text=True)
    assert output == textwrap.dedent(shown).rstrip() + "\n", (arguments, output)
