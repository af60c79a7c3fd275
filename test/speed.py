#!/usr/bin/env python3
# Times the built program on large histories. Each is held to a multiple of the processor time that
# a plainer history of the same size takes, so that the machine's speed doesn't matter.
import json
import random
from decimal import Decimal

from harness import filing, project, replacing, run, run_checks, withdrawing

example_tables = json.loads((project / "example/tables.json").read_text())
example_policy = json.loads((project / "example/van.json").read_text())["policy"]


def buy(name, kind="cargo", driver="ann"):
    return {"add_vehicle": {"id": name, "class": kind, "driver": driver}}


def sell(name):
    return {"remove_vehicle": name}


def make_sedan(name):
    return {"reclassify_vehicle": {"id": name, "class": "sedan"}}


def hire(name):
    return {"add_driver": {"id": name, "class": "standard"}}


def assign(vehicle, driver):
    return {"assign_driver": {"vehicle": vehicle, "driver": driver}}


def leave(name):
    return {"remove_driver": name}


def make_young(name):
    return {"reclassify_driver": {"id": name, "class": "young"}}


def set_liability(limit):
    return {"set_limit": {"id": "liability", "limit": limit}}


def fleet(size):
    """The example's term and coverage, with cargo vehicles that each have their own driver."""
    return {
        **example_policy,
        "drivers": [{"id": f"d{n}", "class": "standard"} for n in range(1, size + 1)],
        "vehicles": [{"id": f"v{n}", "class": "cargo", "driver": f"d{n}"} for n in range(1, size + 1)],
    }


# Each kind of change that can be made to such a fleet, by its nth vehicle or driver.
kinds = {
    "purchases": lambda n: [buy(f"t{n}", driver=f"d{n}")],
    "sales": lambda n: [sell(f"v{n}")],
    "swaps": lambda n: [sell(f"v{n}"), buy(f"v{n}", "sedan", f"d{n}")],
    "swaps that are set aside": lambda n: [sell(f"v{n}"), buy(f"t{n}", driver="nobody")],
    "vehicle classes": lambda n: [make_sedan(f"v{n}")],
    "driver classes": lambda n: [make_young(f"d{n}")],
    "new drivers": lambda n: [hire(f"n{n}"), assign(f"v{n}", f"n{n}")],
    "drivers who are replaced": lambda n: [hire(f"n{n}"), assign(f"v{n}", f"n{n}"), leave(f"d{n}")],
    "drivers who leave with their vehicles": lambda n: [sell(f"v{n}"), leave(f"d{n}")],
    "drivers who can't leave": lambda n: [leave(f"d{n}")],
    "loans under one driver's id": lambda n: [
        hire("guest"),
        buy(f"t{n}", driver="guest"),
        sell(f"t{n}"),
        leave("guest"),
    ],
    "limits": lambda n: [set_liability(["250/500", "500/1000"][n % 2])],
    "coverages": lambda n: [
        {"remove_coverage": "liability"},
        {"add_coverage": {"id": "liability", "limit": "250/500"}},
    ],
}


def for_each_vehicle(kind, size):
    return [change for n in range(1, size + 1) for change in kinds[kind](n)]


def busy_day():
    """E1 to E2000 each buy a truck on 1 June, and the limit is raised in July."""
    purchases = [filing(f"E{n}", "2026-06-01", [buy(f"t{n}")]) for n in range(1, 2001)]
    return purchases + [filing("L", "2026-07-01", [set_liability("250/500")])]


def reapplying(changes, times):
    """One endorsement makes the changes in December, and so many for November then arrive."""
    november = [filing(f"E{n}", "2026-11-15", [make_sedan(f"v{n}")]) for n in range(1, times + 1)]
    return [filing("X", "2026-12-01", changes)] + november


def timed(label, policy, requests, limit=60):
    """Returns the report and the seconds that it took, which have to be under the limit."""
    print(f"  {label}", end=": ", flush=True)
    done = run(example_tables, policy, requests, limit=limit)
    print(f"{done.seconds:.2f} s")
    return done.report(), done.seconds


def compare(label, policy, requests, plainer, times):
    """Expects the same price as the plainer requests give, in at most so many times as long."""
    expected, usual = timed(f"{label}, the plainer way", policy, plainer)
    report, _ = timed(label, policy, requests, limit=times * usual + 0.5)
    assert report["price"] == expected["price"], (report["price"], expected["price"])
    return report


def expect_settled(report, price):
    assert (report["price"], report["conflicts"]) == (Decimal(price), []), report["price"]


def check_withdrawals_on_a_busy_day_against_sales():
    last = range(2000, 1500, -1)
    withdrawals = [withdrawing(f"S{n}", f"E{n}") for n in last]
    sales = [filing(f"X{n}", "2026-06-01", [sell(f"t{n}")]) for n in last]
    report = compare("500 withdrawals", example_policy, busy_day() + withdrawals, busy_day() + sales, times=10)
    expect_settled(report, "770666.30")


def check_replacements_on_a_busy_day_against_new_classes():
    last = range(2000, 1900, -1)
    replacements = [replacing(f"E{n}", filing(f"R{n}", "2026-06-01", [buy(f"t{n}", "sedan")])) for n in last]
    sedans = [filing(f"X{n}", "2026-06-01", [make_sedan(f"t{n}")]) for n in last]
    report = compare("100 replacements", example_policy, busy_day() + replacements, busy_day() + sedans, times=10)
    expect_settled(report, "1010008.77")


def check_decisions_among_every_kind_of_endorsement():
    """Wherever on a date they fall, they cost a few times what filing its endorsements did."""
    rng = random.Random(1)
    for kind, changes in kinds.items():
        standing = {n: filing(f"E{n}", "2026-06-01", changes(n)) for n in range(1, 1001)}
        requests = list(standing.values())
        for turn, n in enumerate(rng.sample(range(1, 1001), 90)):
            if turn % 3 == 0:
                requests.append(withdrawing(f"S{n}", standing.pop(n)["id"]))
            elif turn % 3 == 1:
                requests.append(replacing(f"E{n}", filing(f"R{n}", "2026-06-01", changes(n))))
            else:
                requests.append(replacing(f"E{n}", filing(f"R{n}", "2026-05-01", changes(n))))
                standing[n] = {**standing.pop(n), "effective": "2026-05-01"}  # It goes last.

        in_date_order = sorted(standing.values(), key=lambda request: request["effective"])
        compare(kind, fleet(3000), requests, in_date_order, times=5)


def check_reapplying_drivers_who_leave_against_drivers_who_stay():
    for size, count, price in [(5000, 100, "3596909.59"), (1000, 1000, "689095.89")]:
        handover = for_each_vehicle("new drivers", size)
        leaving = reapplying(handover + [leave(f"d{n}") for n in range(1, size + 1)], times=count)
        staying = reapplying(handover + for_each_vehicle("driver classes", size), times=count)
        expect_settled(compare(f"{size} drivers", fleet(size), leaving, staying, times=4), price)


def check_reapplying_every_kind_of_change_against_new_classes():
    """No kind costs more in a larger fleet, so 5,000 of any are about as quick as 5,000 classes."""
    plainer = reapplying(for_each_vehicle("vehicle classes", 5000), times=50)
    _, usual = timed("the plainer way", fleet(5000), plainer)
    for kind in kinds:
        timed(kind, fleet(5000), reapplying(for_each_vehicle(kind, 5000), times=50), limit=5 * usual + 0.5)


run_checks(globals())
