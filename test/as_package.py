#!/usr/bin/env python3
# Adds the library to a new project, as an insurer would, and uses it from there.
import pathlib
import re
import subprocess
import tempfile

from harness import project, run_checks

caller = """
import time { Date }
import acme/backdate {
  Coverage, CoverageTable, Driver, Endorsement, Factor, Ledger, Period, Policy, Rate, Tables, Vehicle,
}
import ./sample { report_sale }

fn main() {
  liability = CoverageTable {
    base_rates: Map<Text, Rate>.of_pairs([("cargo", 730)]),
    limit_factors: Map<Text, Factor>.of_pairs([("100k", 1)]),
  }

  tables = Tables {
    driver_factors: Map<Text, Factor>.of_pairs([("standard", 1)]),
    coverages: Map.of_pairs([("liability", liability)]),
  }

  start = Date { year: 2026, month: 1, day: 1 }
  var book = Ledger.new(tables, Policy {
    term: Period { start, end: Date { ..start, year: 2027 } },
    drivers: [Driver { id: "ann", class: "standard" }],
    vehicles: [Vehicle { id: "van", class: "cargo", driver: "ann" }],
    coverages: [Coverage { id: "liability", limit: "100k" }],
  })

  may = Date { ..start, month: 5 }
  _ = book.endorse(Endorsement { id: "E2", effective: may, changes: [:remove_vehicle("van")] })
  report_sale(edit book)
  Console.print("withdrawal: {book.withdraw("S1", "E3", "wrong date").amount}")
}
"""


def printed_by(main, **modules):
    """Runs a new project that has the library and these modules, and returns its lines of output."""
    with tempfile.TemporaryDirectory() as folder:

        def stet(*args):
            done = subprocess.run(["stet", *args], cwd=folder, capture_output=True, text=True)
            assert done.returncode == 0, (args, done.stdout, done.stderr)
            return done.stdout

        stet("new", ".", "tool", "empty", "--name", "insurer")
        stet("add", project, "acme/backdate")
        for name, source in {"main": main, **modules}.items():
            pathlib.Path(folder, f"src/{name}.stet").write_text(source)
        return stet("run").splitlines()


def check_the_sample_in_the_readme_runs():
    [sample] = re.findall(r"```stet\n(.*?)```", (project / "README.md").read_text(), re.DOTALL)
    printed = printed_by(caller, sample=sample)

    # The van costs 2.00 a day, and the sale moves from May 1 back to March 15.
    assert printed == [
        "adjustment: -94.00",
        "2026-01-01: 146.00",
        "2026-03-15: 0.00",
        "E2: set aside, because vehicle van is not on the policy",
        "withdrawal: 94.00",
    ], printed


def check_no_public_type_is_left_out_of_the_package():
    modules = set(project.glob("src/**/*.stet")) - set(project.glob("src/backdate/**/*.stet"))
    sources = "".join(module.read_text() for module in sorted(modules))
    types = re.findall(r"^pub (?:type|data) (\w+)", sources, re.MULTILINE)
    assert "Ledger" in types, types
    aliases = "".join(f"pub type Their{name} = backdate.{name}\n" for name in types)
    assert printed_by("import acme/backdate\n\nfn main() {}\n\n" + aliases) == []


run_checks(globals())
