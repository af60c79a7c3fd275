# What the scripts share: a way to write a history, run the built program on it, and run each check.
import dataclasses
import decimal
import json
import math
import os
import pathlib
import resource
import subprocess
import tempfile

project = pathlib.Path(__file__).resolve().parent.parent


def filing(name, effective, changes):
    return {"id": name, "effective": effective, "changes": changes}


def withdrawing(name, target):
    return {"id": name, "withdraws": target, "note": "mistake"}


def accepting(name, target):
    return {"id": name, "accepts": target, "note": "checked"}


def replacing(target, replacement):
    return {**replacement, "replaces": target, "note": "corrected"}


@dataclasses.dataclass
class Run:
    exit_code: int  # negative if a signal ended it
    stdout: bytes
    stderr: bytes
    seconds: float  # of processor time

    def report(self):
        """The JSON report, with exact amounts. The exit code has to agree with its conflicts."""
        assert self.exit_code in (0, 1), (self.exit_code, self.stderr)
        report = json.loads(self.stdout, parse_float=decimal.Decimal)
        assert self.exit_code == (1 if report["conflicts"] else 0), (self.exit_code, self.stderr)
        return report


def run(tables, policy, requests, *, as_json=True, output=subprocess.PIPE, limit=None):
    """Runs the built program on a history. With a limit, it has to take fewer seconds than that."""

    def set_limit():
        if limit is not None:
            resource.setrlimit(resource.RLIMIT_CPU, (math.ceil(limit), math.ceil(limit)))

    with tempfile.TemporaryDirectory() as folder:
        files = [pathlib.Path(folder, "tables.json"), pathlib.Path(folder, "history.json")]
        files[0].write_text(json.dumps(tables))
        files[1].write_text(json.dumps({"policy": policy, "endorsements": requests}))
        command = [os.environ["PROGRAM"], *(["--json"] if as_json else []), *files]
        started = sum(os.times()[2:4])
        done = subprocess.run(command, stdout=output, stderr=subprocess.PIPE, preexec_fn=set_limit)
        seconds = sum(os.times()[2:4]) - started

    if limit is not None:
        assert done.returncode >= 0 and seconds < limit, f"{seconds:.2f} s, with a limit of {limit:.2f}"
    return Run(done.returncode, done.stdout, done.stderr, seconds)


def run_checks(names):
    """Runs each function whose name starts with check_, in order. A script passes its globals()."""
    checks = [value for name, value in names.items() if name.startswith("check_")]
    assert checks
    for check in checks:
        print(check.__name__, flush=True)
        check()
