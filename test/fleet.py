#!/usr/bin/env python3
# Runs the built program on a fleet whose endorsements arrive in random order, and checks that the
# result balances, is the same as when they arrive on time, and is all in the statement for people.
# It then decides on some of them, and compares that with a history that lacks the withdrawn ones.
# It does the same for corrections that keep their dates.
# Last, it sends endorsements again throughout that history, and expects the same report.
# Its optional arguments are the numbers of vehicles and of endorsements.
import datetime
import decimal
import json
import os
import random
import subprocess
import sys
import tempfile
import time

scratch = tempfile.TemporaryDirectory()  # A package's scripts start in the project's folder.
os.chdir(scratch.name)

vehicle_count, endorsement_count = map(int, sys.argv[1:] or [100, 500])
rng = random.Random(1)
classes = ["sedan", "cargo", "truck"]
limits = ["low", "mid", "high"]
coverages = ["liability", "collision"]
drivers = [f"d{n}" for n in range(vehicle_count // 2)]

tables = {
    "driver_factors": {"standard": 1, "young": 1.6125},
    "coverages": {
        coverage: {
            "base_rates": {name: rng.randrange(10_000, 200_000) / 100 for name in classes},
            "limit_factors": dict(zip(limits, [1, 1.2345, 1.5])),
        }
        for coverage in coverages
    },
}


def vehicle(name):
    return {"id": name, "class": rng.choice(classes), "driver": rng.choice(drivers)}


def change():
    name = f"v{rng.randrange(vehicle_count)}"
    return rng.choice([
        {"add_vehicle": vehicle(name)},
        {"remove_vehicle": name},
        {"reclassify_vehicle": {"id": name, "class": rng.choice(classes)}},
        {"assign_driver": {"vehicle": name, "driver": rng.choice(drivers)}},
        {"reclassify_driver": {"id": rng.choice(drivers), "class": "young"}},
        {"set_limit": {"id": rng.choice(coverages), "limit": rng.choice(limits)}},
    ])


policy = {
    "term": {"start": "2026-01-01", "end": "2027-01-01"},
    "drivers": [{"id": name, "class": "standard"} for name in drivers],
    "vehicles": [vehicle(f"v{n}") for n in range(vehicle_count)],
    "coverages": [{"id": coverage, "limit": "low"} for coverage in coverages],
}
endorsements = [
    {
        "id": f"E{n}",
        "effective": str(datetime.date(2026, 1, 1) + datetime.timedelta(rng.randrange(365))),
        "changes": [change()],
    }
    for n in range(endorsement_count)
]


def check_statement(text, report):
    """Compares the statement with the JSON report, apart from spacing and a conflict's wording."""

    def dates(line):
        return "{start} until {end}".format(**line["period"])

    expected = ["Timeline"]
    for stretch in report["timeline"]:
        start, end = (datetime.date.fromisoformat(stretch["period"][key]) for key in ["start", "end"])
        days = "1 day" if (end - start).days == 1 else f"{(end - start).days} days"
        expected.append(f"{dates(stretch)}: {stretch['price']:.2f} for {days} at a rate of {stretch['rate']:.2f}")
        for title, key, form in [
            ("drivers", "drivers", "{id} ({class})"),
            ("vehicles", "vehicles", "{id} ({class}, {driver})"),
            ("limits", "coverages", "{id} {limit}"),
        ]:
            ids = [item["id"] for item in stretch[key]]
            assert ids == sorted(ids), ids
            expected.append(f"{title}: " + (", ".join(form.format(**item) for item in stretch[key]) or "none"))

    expected += ["", "Premium", f"original premium {report['original_premium']:.2f}"]
    decided = {decision["id"] for decision in report["decisions"] if decision["action"] != "replaces"}
    for adjustment in report["adjustments"]:
        kind = "decision" if adjustment["endorsement"] in decided else "endorsement"
        expected.append(kind + " {endorsement} {amount:.2f}".format(**adjustment))
        for line in adjustment["repricings"]:
            expected.append(dates(line) + ", rate {old_rate:.2f} to {new_rate:.2f} {amount:.2f}".format(**line))
        expected += [f"{name} is set aside" for name in adjustment["set_aside"]]
        expected += [f"{name} is restored" for name in adjustment["restored"]]
    expected.append(f"corrected price {report['price']:.2f}")
    if report["decisions"]:
        expected += ["", "Decisions"]
    for decision in report["decisions"]:
        expected += ["{id} {action} {endorsement}: {note}".format(**decision), *decision["conflicts"]]
    expected += ["", "Conflicts", *report["conflicts"]]

    lines = [" ".join(line.split()) for line in text.splitlines()]
    assert len(lines) == len(expected), len(lines)
    for line, wanted in zip(lines, expected):
        if isinstance(wanted, str):
            assert line == wanted, (line, wanted)
        else:
            check_conflict_line(line, wanted)


def check_conflict_line(line, conflict):
    outcome = "set aside" if "set_aside" in conflict["reason"] else "applied"
    assert line.startswith("{endorsement}, effective {effective}: ".format(**conflict) + outcome), line
    left_off = [f"{kind} {name}" for item in conflict["left_off"] for kind, name in item.items()]
    assert line.partition("; this leaves off ")[2] == ", ".join(left_off), line


def run(label, received):
    for name, value in [("tables", tables), ("history", {"policy": policy, "endorsements": received})]:
        with open(f"{name}.json", "w") as file:
            json.dump(value, file)
    command = [os.environ["PROGRAM"], "--json", "tables.json", "history.json"]
    started = time.monotonic()
    done = subprocess.run(command, capture_output=True)
    print(f"{label}: {time.monotonic() - started:.2f} s")
    assert done.returncode == 1, (done.returncode, done.stderr)
    report = json.loads(done.stdout, parse_float=decimal.Decimal)

    periods = [stretch["period"] for stretch in report["timeline"]]
    assert [p["start"] for p in periods] + ["2027-01-01"] == ["2026-01-01"] + [p["end"] for p in periods]
    assert [a["endorsement"] for a in report["adjustments"]] == list(dict.fromkeys(e["id"] for e in received))
    billed = report["original_premium"] + sum(a["amount"] for a in report["adjustments"])
    assert billed == report["price"] == sum(stretch["price"] for stretch in report["timeline"])

    done = subprocess.run([os.environ["PROGRAM"], "tables.json", "history.json"], capture_output=True)
    assert done.returncode == 1, (done.returncode, done.stderr)
    check_statement(done.stdout.decode(), report)
    return report


late = run("in random order", endorsements)
on_time = run("on time", sorted(endorsements, key=lambda e: e["effective"]))
assert late["timeline"] == on_time["timeline"]
assert [c for c in late["conflicts"] if "set_aside" in c["reason"]] == on_time["conflicts"]

in_force = sorted({c["endorsement"] for c in late["conflicts"] if "set_aside" not in c["reason"]})
decisions = [{"id": f"A{name}", "accepts": name, "note": "checked"} for name in in_force[::2]]
accepted = [c for c in late["conflicts"] if c["endorsement"] in in_force[::2]]
standing = list(endorsements)
for n in range(endorsement_count // 5):
    target = standing.pop(rng.randrange(len(standing)))
    if n % 2 == 0:
        decisions.append({"id": f"S{n}", "withdraws": target["id"], "note": "mistake"})
    else:
        # With a new date, it's just like an endorsement that's received now.
        effective = rng.choice([e["effective"] for e in endorsements if e["effective"] != target["effective"]])
        standing.append({"id": f"R{n}", "effective": effective, "changes": [change()]})
        decisions.append({**standing[-1], "replaces": target["id"], "note": "corrected"})

settled = run(f"with {len(decisions)} decisions", endorsements + decisions)
without = run("without the withdrawn", standing)
assert [d["id"] for d in settled["decisions"]] == [d["id"] for d in decisions]
assert settled["adjustments"][:endorsement_count] == late["adjustments"]
assert settled["timeline"] == without["timeline"]
assert settled["conflicts"] == [c for c in without["conflicts"] if c not in accepted] != without["conflicts"]

# Corrections that keep their dates stand in the old ones' places.
in_place, corrections = list(endorsements), []
for n in range(endorsement_count // 5):
    at = rng.randrange(endorsement_count)
    target, in_place[at] = in_place[at]["id"], {**in_place[at], "id": f"C{n}", "changes": [change()]}
    corrections.append({**in_place[at], "replaces": target, "note": "corrected"})

corrected = run(f"with {len(corrections)} corrections", endorsements + corrections)
assert corrected["timeline"] == run("with those in place", in_place)["timeline"]

resent = []
for at, request in enumerate(endorsements + decisions):
    resent += [request, endorsements[rng.randrange(min(at + 1, endorsement_count))]]
assert run("with repeats", resent + endorsements) == settled
