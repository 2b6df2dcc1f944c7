#!/usr/bin/env python3
# Runs the example in README.md with the built program, $PROGRAM, and checks that it prints what's shown.
import os
import pathlib
import subprocess

here = pathlib.Path(__file__).resolve().parent
shown = (here.parent / "README.md").read_text().split("```console\n")[1].split("```")[0].splitlines()
commands = [line[2:] for line in shown if line.startswith("$ ")]

os.mkdir("tmp")
os.symlink(os.environ["PROGRAM"], "tmp/main")
os.symlink(here, "test")
run = subprocess.run(
    ["sh", "-c", "\n".join(f'{command} || echo "exit $?"' for command in commands)],
    stdin=subprocess.DEVNULL, stdout=subprocess.PIPE, stderr=subprocess.STDOUT, text=True, timeout=60,
)
assert run.stdout.splitlines() == [line for line in shown if not line.startswith("$ ")], run.stdout
