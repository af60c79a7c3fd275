#!/usr/bin/env python3
# Checks that README.md's example runs as it's shown.
import re
import subprocess

from harness import project, run_checks


def check_each_command_prints_what_is_shown():
    sessions = re.findall(r"```console\n\$ (.*?)\n(.*?)```", (project / "README.md").read_text(), re.DOTALL)
    assert sessions
    for shown, expected in sessions:
        command = shown.replace("tmp/backdate", '"$PROGRAM"')
        done = subprocess.run(command, shell=True, cwd=project, capture_output=True, text=True)
        assert (done.stdout, done.stderr) == (expected, ""), (shown, done.stdout, done.stderr)


run_checks(globals())
