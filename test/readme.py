#!/usr/bin/env python3
"""Runs README.md's examples with the built program, $PROGRAM. It runs in an empty folder."""
import re
import subprocess
from pathlib import Path

readme = (Path(__file__).parent.parent / "README.md").read_text(encoding="utf-8")
examples = "".join(re.findall(r"```console\n(.*?)```", readme, re.DOTALL))
steps = re.split(r"^\$ ", examples, flags=re.MULTILINE)[1:]
assert steps, "README.md has no examples"

for step in steps:
    command, shown = step.split("\n", 1)
    printed = subprocess.run(["sh", "-c", f'grades() {{ "$PROGRAM" "$@"; }}\n{command}'], text=True,
                             check=True, stdout=subprocess.PIPE, stderr=subprocess.STDOUT).stdout
    assert printed == shown, (command, printed)
