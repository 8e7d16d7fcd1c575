#!/usr/bin/env python3
# Runs each command in README.md's console blocks, and checks that it prints what's shown there.
import os
import pathlib
import re
import shutil
import subprocess

project = pathlib.Path(__file__).resolve().parent.parent
shutil.copytree(project / "example", "example")
os.makedirs("tmp", exist_ok=True)
os.symlink(os.environ["PROGRAM"], "tmp/main")

blocks = re.findall(r"^```console\n(.*?)^```$", (project / "README.md").read_text(), re.M | re.S)
steps = [step for block in blocks for step in re.split(r"^\$ ", block, flags=re.M)[1:]]
assert any(step.startswith("tmp/main") for step in steps)
for step in steps:
    command, shown = step.split("\n", 1)
    printed = subprocess.run(command, shell=True, check=True, capture_output=True, text=True).stdout
    assert printed == shown, f"{command} printed:\n{printed}"
