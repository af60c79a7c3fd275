#!/usr/bin/env python3
# Times the built program on large histories. Each is held to a multiple of the processor time that
# a plainer history of the same size takes, so that the machine's speed doesn't matter.
import json
import math
import os
import pathlib
import random
import resource
import subprocess
import tempfile

example = pathlib.Path(__file__).resolve().parent.parent / "example"
example_policy = json.loads((example / "van.json").read_text())["policy"]


def run(policy, requests, limit=60):
    """Returns the report and the seconds that it took, which have to be under the limit."""

    def set_limit():
        resource.setrlimit(resource.RLIMIT_CPU, (math.ceil(limit), math.ceil(limit)))

    with tempfile.NamedTemporaryFile("w") as history:
        json.dump({"policy": policy, "endorsements": requests}, history)
        history.flush()
        command = [os.environ["PROGRAM"], "--json", example / "tables.json", history.name]
        started = sum(os.times()[2:4])
        done = subprocess.run(command, capture_output=True, preexec_fn=set_limit)
        seconds = sum(os.times()[2:4]) - started

    assert done.returncode >= 0 and seconds < limit, f"{seconds:.2f} s, with a limit of {limit:.2f}"
    report = json.loads(done.stdout)
    assert done.returncode == (1 if report["conflicts"] else 0), (done.returncode, done.stderr)
    return report, seconds


def compare(label, policy, requests, plainer, times):
    """Expects the same price as the plainer requests give, in at most so many times as long."""
    print(label, end=": ", flush=True)
    expected, usual = run(policy, plainer)
    report, seconds = run(policy, requests, limit=times * usual + 0.5)
    print(f"{seconds:.2f} s against {usual:.2f} s")
    assert report["price"] == expected["price"], (report["price"], expected["price"])
    return report


def expect_settled(report, price):
    assert (report["price"], report["conflicts"]) == (price, []), report["price"]


def filing(name, month_and_day, changes):
    return {"id": name, "effective": f"2026-{month_and_day}", "changes": changes}


def withdrawing(target):
    return {"id": f"S{target}", "withdraws": target, "note": "mistake"}


def replacing(target, month_and_day, changes):
    return {**filing(f"R{target}", month_and_day, changes), "replaces": target, "note": "corrected"}


def buy(name, kind="cargo", driver="ann"):
    return {"add_vehicle": {"id": name, "class": kind, "driver": driver}}


def make_sedan(name):
    return {"reclassify_vehicle": {"id": name, "class": "sedan"}}


# A fleet joins on one day, and its last purchases are then put right.
purchases = [filing(f"E{n}", "06-01", [buy(f"t{n}")]) for n in range(1, 2001)]
purchases.append(filing("L", "07-01", [{"set_limit": {"id": "liability", "limit": "250/500"}}]))

last = range(2000, 1500, -1)
sales = [filing(f"X{n}", "06-01", [{"remove_vehicle": f"t{n}"}]) for n in last]
withdrawals = [withdrawing(f"E{n}") for n in last]
report = compare("500 withdrawals", example_policy, purchases + withdrawals, purchases + sales, times=10)
expect_settled(report, 770666.30)

sedans = [filing(f"X{n}", "06-01", [make_sedan(f"t{n}")]) for n in last[:100]]
replacements = [replacing(f"E{n}", "06-01", [buy(f"t{n}", "sedan")]) for n in last[:100]]
report = compare("100 replacements", example_policy, purchases + replacements, purchases + sedans, times=10)
expect_settled(report, 1010008.77)


def hire(name):
    return {"add_driver": {"id": name, "class": "standard"}}


def assign(vehicle, driver):
    return {"assign_driver": {"vehicle": vehicle, "driver": driver}}


def leave(name):
    return {"remove_driver": name}


def make_young(name):
    return {"reclassify_driver": {"id": name, "class": "young"}}


def fleet(size):
    """The example's term and coverage, with cargo vehicles that each have their own driver."""
    return {
        **example_policy,
        "drivers": [{"id": f"d{n}", "class": "standard"} for n in range(1, size + 1)],
        "vehicles": [{"id": f"v{n}", "class": "cargo", "driver": f"d{n}"} for n in range(1, size + 1)],
    }


# What a busy date's nth endorsement may do to such a fleet.
kinds = {
    "purchases": lambda n: [buy(f"t{n}", driver=f"d{n}")],
    "sales": lambda n: [{"remove_vehicle": f"v{n}"}],
    "swaps": lambda n: [{"remove_vehicle": f"v{n}"}, buy(f"v{n}", "sedan", f"d{n}")],
    "swaps that are set aside": lambda n: [{"remove_vehicle": f"v{n}"}, buy(f"t{n}", driver="nobody")],
    "vehicle classes": lambda n: [make_sedan(f"v{n}")],
    "driver classes": lambda n: [make_young(f"d{n}")],
    "new drivers": lambda n: [hire(f"n{n}"), assign(f"v{n}", f"n{n}")],
    "drivers who are replaced": lambda n: [hire(f"n{n}"), assign(f"v{n}", f"n{n}"), leave(f"d{n}")],
    "drivers who leave with their vehicles": lambda n: [{"remove_vehicle": f"v{n}"}, leave(f"d{n}")],
    "drivers who can't leave": lambda n: [leave(f"d{n}")],
    "loans under one driver's id": lambda n: [
        hire("guest"),
        buy(f"t{n}", driver="guest"),
        {"remove_vehicle": f"t{n}"},
        leave("guest"),
    ],
    "limits": lambda n: [{"set_limit": {"id": "liability", "limit": ["250/500", "500/1000"][n % 2]}}],
    "coverages": lambda n: [
        {"remove_coverage": "liability"},
        {"add_coverage": {"id": "liability", "limit": "250/500"}},
    ],
}

# Whatever a date's endorsements do, and wherever among them the decisions fall, those
# cost no more than a few times what filing the endorsements did.
rng = random.Random(1)
for kind, changes in kinds.items():
    standing = {n: filing(f"E{n}", "06-01", changes(n)) for n in range(1, 1001)}
    requests = list(standing.values())
    for turn, n in enumerate(rng.sample(range(1, 1001), 90)):
        if turn % 3 == 0:
            requests.append(withdrawing(standing.pop(n)["id"]))
        elif turn % 3 == 1:
            requests.append(replacing(f"E{n}", "06-01", changes(n)))
        else:
            requests.append(replacing(f"E{n}", "05-01", changes(n)))
            standing[n] = {**standing.pop(n), "effective": "2026-05-01"}  # It goes last.

    in_date_order = sorted(standing.values(), key=lambda request: request["effective"])
    compare(f"decisions among {kind}", fleet(3000), requests, in_date_order, times=5)


# A fleet is handed to new drivers in December, and changes for November then arrive.
def handover(size, count, old_driver):
    changes = [change for n in range(1, size + 1) for change in kinds["new drivers"](n)]
    changes += [old_driver(f"d{n}") for n in range(1, size + 1)]
    november = [filing(f"E{n}", "11-15", [make_sedan(f"v{n}")]) for n in range(1, count + 1)]
    return [filing("X", "12-01", changes)] + november


for size, count, price in [(5000, 100, 3596909.59), (1000, 1000, 689095.89)]:
    requests, plainer = handover(size, count, leave), handover(size, count, make_young)
    expect_settled(compare(f"{size} drivers leave", fleet(size), requests, plainer, times=4), price)


def seconds_beneath(kind, limit=60):
    december = filing("X", "12-01", [change for n in range(1, 5001) for change in kinds[kind](n)])
    november = [filing(f"E{n}", "11-15", [make_sedan(f"v{n}")]) for n in range(1, 51)]
    _, seconds = run(fleet(5000), [december] + november, limit)
    print(f"changes beneath {kind}: {seconds:.2f} s")
    return seconds


# No kind of change costs more in a larger fleet. So an endorsement that does it 5,000 times is about
# as quick to reapply as one that reclassifies as many vehicles.
usual = seconds_beneath("vehicle classes")
for kind in kinds:
    seconds_beneath(kind, limit=5 * usual + 0.5)
