#!/usr/bin/env python3
# Checks that the built program exits with 3 when its report is lost, with or without a conflict.
import json
import os
import subprocess
import tempfile

scratch = tempfile.TemporaryDirectory()  # A package's scripts start in the project's folder.
os.chdir(scratch.name)

tables = {"driver_factors": {}, "coverages": {}}
term = {"start": "2026-01-01", "end": "2027-01-01"}
policy = {"term": term, "drivers": [], "vehicles": [], "coverages": []}
sale = {"id": "E1", "effective": "2026-03-15", "changes": [{"remove_vehicle": "van"}]}

reader, closed_pipe = os.pipe()
os.close(reader)
outputs = {"a closed pipe": closed_pipe, "a read-only file": os.open(os.devnull, os.O_RDONLY)}
if os.path.exists("/dev/full"):
    outputs["a full disk"] = os.open("/dev/full", os.O_WRONLY)

for endorsements in [[], [sale]]:
    history = {"policy": policy, "endorsements": endorsements}
    for name, value in [("tables", tables), ("history", history)]:
        with open(f"{name}.json", "w") as file:
            json.dump(value, file)
    for flags in [[], ["--json"]]:
        command = [os.environ["PROGRAM"], *flags, "tables.json", "history.json"]
        for label, output in outputs.items():
            done = subprocess.run(command, stdout=output, stderr=subprocess.PIPE)
            assert done.returncode == 3, (label, done.returncode, done.stderr)
            assert done.stderr.startswith(b"backdate: the output is incomplete"), (label, done.stderr)
