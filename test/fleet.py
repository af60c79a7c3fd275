#!/usr/bin/env python3
# Runs the built program on a random fleet, and compares histories that should lead to the same
# report. The optional arguments are the numbers of vehicles and of endorsements.
import datetime
import random
import sys

from harness import accepting, filing, replacing, run, run_checks, withdrawing

vehicle_count, endorsement_count = map(int, sys.argv[1:] or [100, 500])
classes = ["sedan", "cargo", "truck"]
limits = ["low", "mid", "high"]
coverages = ["liability", "collision"]
drivers = [f"d{n}" for n in range(vehicle_count // 2)]


class Fleet:
    """Tables, a policy and endorsements in random date order, which are the same for each check."""

    def __init__(self):
        self.rng = random.Random(1)
        self.tables = {
            "driver_factors": {"standard": 1, "young": 1.6125},
            "coverages": {
                coverage: {
                    "base_rates": {name: self.rng.randrange(10_000, 200_000) / 100 for name in classes},
                    "limit_factors": dict(zip(limits, [1, 1.2345, 1.5])),
                }
                for coverage in coverages
            },
        }
        self.policy = {
            "term": {"start": "2026-01-01", "end": "2027-01-01"},
            "drivers": [{"id": name, "class": "standard"} for name in drivers],
            "vehicles": [self.vehicle(f"v{n}") for n in range(vehicle_count)],
            "coverages": [{"id": coverage, "limit": "low"} for coverage in coverages],
        }
        self.endorsements = [filing(f"E{n}", self.date(), [self.change()]) for n in range(endorsement_count)]

    def date(self):
        return str(datetime.date(2026, 1, 1) + datetime.timedelta(self.rng.randrange(365)))

    def vehicle(self, name):
        return {"id": name, "class": self.rng.choice(classes), "driver": self.rng.choice(drivers)}

    def change(self):
        choice = self.rng.choice
        name = f"v{self.rng.randrange(vehicle_count)}"
        return choice([
            {"add_vehicle": self.vehicle(name)},
            {"remove_vehicle": name},
            {"reclassify_vehicle": {"id": name, "class": choice(classes)}},
            {"assign_driver": {"vehicle": name, "driver": choice(drivers)}},
            {"reclassify_driver": {"id": choice(drivers), "class": "young"}},
            {"set_limit": {"id": choice(coverages), "limit": choice(limits)}},
        ])

    def decide(self, conflicts):
        """Accepts the conflicts of half of the endorsements in force, and then withdraws or replaces
        a fifth of all. Returns those decisions, and the endorsements that they leave standing."""
        in_force = sorted({c["endorsement"] for c in conflicts if "set_aside" not in c["reason"]})
        decisions = [accepting(f"A{name}", name) for name in in_force[::2]]
        standing = list(self.endorsements)
        for n in range(endorsement_count // 5):
            target = standing.pop(self.rng.randrange(len(standing)))
            if n % 2 == 0:
                decisions.append(withdrawing(f"S{n}", target["id"]))
            else:
                # With a new date, it's just like an endorsement that's received now.
                dates = [e["effective"] for e in self.endorsements if e["effective"] != target["effective"]]
                standing.append(filing(f"R{n}", self.rng.choice(dates), [self.change()]))
                decisions.append(replacing(target["id"], standing[-1]))

        return decisions, standing

    def report(self, label, requests):
        """The report on a history. It has to balance, have a conflict, and all be in the statement."""
        done = run(self.tables, self.policy, requests)
        print(f"  {label}: {done.seconds:.2f} s")
        report = done.report()
        expect_balanced(report, requests)

        statement = run(self.tables, self.policy, requests, as_json=False)
        assert done.exit_code == statement.exit_code == 1, (done.exit_code, statement.exit_code, statement.stderr)
        expect_statement(statement.stdout.decode(), report)
        return report


def expect_balanced(report, requests):
    """The stretches cover the term, each request is billed once, and the amounts add up."""
    periods = [stretch["period"] for stretch in report["timeline"]]
    assert [p["start"] for p in periods] + ["2027-01-01"] == ["2026-01-01"] + [p["end"] for p in periods]
    assert [a["endorsement"] for a in report["adjustments"]] == list(dict.fromkeys(r["id"] for r in requests))
    billed = report["original_premium"] + sum(a["amount"] for a in report["adjustments"])
    assert billed == report["price"] == sum(stretch["price"] for stretch in report["timeline"])


def expect_statement(text, report):
    """Compares the statement with the JSON report, apart from spacing and a conflict's wording."""

    def dates(line):
        return "{start} until {end}".format(**line["period"])

    expected = ["Timeline"]
    for stretch in report["timeline"]:
        start, end = (datetime.date.fromisoformat(stretch["period"][key]) for key in ["start", "end"])
        days = "1 day" if (end - start).days == 1 else f"{(end - start).days} days"
        expected.append(f"{dates(stretch)}: {stretch['price']:.2f} for {days} at a rate of {stretch['rate']:.2f}")
        for title, key, form in [
            ("drivers", "drivers", "{id} ({class})"),
            ("vehicles", "vehicles", "{id} ({class}, {driver})"),
            ("limits", "coverages", "{id} {limit}"),
        ]:
            ids = [item["id"] for item in stretch[key]]
            assert ids == sorted(ids), ids
            expected.append(f"{title}: " + (", ".join(form.format(**item) for item in stretch[key]) or "none"))

    expected += ["", "Premium", f"original premium {report['original_premium']:.2f}"]
    decided = {decision["id"] for decision in report["decisions"] if decision["action"] != "replaces"}
    for adjustment in report["adjustments"]:
        kind = "decision" if adjustment["endorsement"] in decided else "endorsement"
        expected.append(kind + " {endorsement} {amount:.2f}".format(**adjustment))
        for line in adjustment["repricings"]:
            expected.append(dates(line) + ", rate {old_rate:.2f} to {new_rate:.2f} {amount:.2f}".format(**line))
        expected += [f"{name} is set aside" for name in adjustment["set_aside"]]
        expected += [f"{name} is restored" for name in adjustment["restored"]]
    expected.append(f"corrected price {report['price']:.2f}")
    if report["decisions"]:
        expected += ["", "Decisions"]
    for decision in report["decisions"]:
        expected += ["{id} {action} {endorsement}: {note}".format(**decision), *decision["conflicts"]]
    expected += ["", "Conflicts", *report["conflicts"]]

    lines = [" ".join(line.split()) for line in text.splitlines()]
    assert len(lines) == len(expected), len(lines)
    for line, wanted in zip(lines, expected):
        if isinstance(wanted, str):
            assert line == wanted, (line, wanted)
        else:
            expect_conflict_line(line, wanted)


def expect_conflict_line(line, conflict):
    outcome = "set aside" if "set_aside" in conflict["reason"] else "applied"
    assert line.startswith("{endorsement}, effective {effective}: ".format(**conflict) + outcome), line
    left_off = [f"{kind} {name}" for item in conflict["left_off"] for kind, name in item.items()]
    assert line.partition("; this leaves off ")[2] == ", ".join(left_off), line


def check_late_endorsements_give_the_coverage_of_ones_on_time():
    fleet = Fleet()
    late = fleet.report("in random order", fleet.endorsements)
    on_time = fleet.report("on time", sorted(fleet.endorsements, key=lambda e: e["effective"]))
    assert late["timeline"] == on_time["timeline"]
    assert [c for c in late["conflicts"] if "set_aside" in c["reason"]] == on_time["conflicts"]


def check_decisions_give_the_history_without_the_withdrawn():
    fleet = Fleet()
    before = fleet.report("with no decisions", fleet.endorsements)
    decisions, standing = fleet.decide(before["conflicts"])
    settled = fleet.report(f"with {len(decisions)} decisions", fleet.endorsements + decisions)
    without = fleet.report("without the withdrawn", standing)
    assert [d["id"] for d in settled["decisions"]] == [d["id"] for d in decisions]
    assert settled["adjustments"][:endorsement_count] == before["adjustments"]
    assert settled["timeline"] == without["timeline"]

    accepted_ids = {d["accepts"] for d in decisions if "accepts" in d}
    accepted = [c for c in before["conflicts"] if c["endorsement"] in accepted_ids]
    assert settled["conflicts"] == [c for c in without["conflicts"] if c not in accepted] != without["conflicts"]


def check_corrections_that_keep_their_dates_keep_their_places():
    fleet = Fleet()
    in_place, corrections = list(fleet.endorsements), []
    for n in range(endorsement_count // 5):
        at = fleet.rng.randrange(endorsement_count)
        target = in_place[at]
        in_place[at] = filing(f"C{n}", target["effective"], [fleet.change()])
        corrections.append(replacing(target["id"], in_place[at]))

    corrected = fleet.report(f"with {len(corrections)} corrections", fleet.endorsements + corrections)
    assert corrected["timeline"] == fleet.report("with those in place", in_place)["timeline"]


def check_repeats_leave_the_report_as_it_was():
    fleet = Fleet()
    decisions, _ = fleet.decide(fleet.report("with no decisions", fleet.endorsements)["conflicts"])
    requests, resent = fleet.endorsements + decisions, []
    for at, request in enumerate(requests):
        resent += [request, fleet.endorsements[fleet.rng.randrange(min(at + 1, endorsement_count))]]

    assert fleet.report("with repeats", resent + fleet.endorsements) == fleet.report("without them", requests)


run_checks(globals())
