#!/usr/bin/env python3
# Runs the demo and then --progress on its folder, as README.md does, which has to show just what --progress prints.
import os
import pathlib
import subprocess
import textwrap

project = pathlib.Path(__file__).resolve().parent.parent
program = os.environ["PROGRAM"]


def output_of(*command):
    return subprocess.run(command, check=True, stdout=subprocess.PIPE, text=True, timeout=120).stdout


output_of(project / "example/demo.py", program)
progress = output_of(program, project / "example/election.json", "tmp/demo", "--progress")
shown = textwrap.indent(f"$ tmp/main example/election.json tmp/demo --progress\n{progress}\n", "    ")
assert shown in (project / "README.md").read_text(encoding="utf-8"), shown
