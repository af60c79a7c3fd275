#!/usr/bin/env python3
# Checks that the built program exits with 3 when its report is lost, with or without a conflict.
import os

from harness import filing, run, run_checks


def expect_loss_is_reported(output):
    tables = {"driver_factors": {}, "coverages": {}}
    term = {"start": "2026-01-01", "end": "2027-01-01"}
    policy = {"term": term, "drivers": [], "vehicles": [], "coverages": []}
    conflicting_sale = filing("E1", "2026-03-15", [{"remove_vehicle": "van"}])
    for requests in [[], [conflicting_sale]]:
        for as_json in [False, True]:
            done = run(tables, policy, requests, as_json=as_json, output=output)
            assert done.exit_code == 3, done
            assert done.stderr.startswith(b"backdate: the output is incomplete"), done


def check_a_closed_pipe():
    reader, writer = os.pipe()
    os.close(reader)
    expect_loss_is_reported(writer)


def check_a_read_only_file():
    expect_loss_is_reported(os.open(os.devnull, os.O_RDONLY))


def check_a_full_disk():
    if os.path.exists("/dev/full"):
        expect_loss_is_reported(os.open("/dev/full", os.O_WRONLY))


run_checks(globals())
