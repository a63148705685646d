#!/usr/bin/env python3
# Runs the built program against the demo's providers, and expects the output that README.md shows.
import textwrap

import harness
from harness import providers

README = (harness.PROJECT / "README.md").read_text()
harness.serve(providers.DOCUMENTS, providers.NEW_PRICES)


def ask(arguments, b="boreal"):
    return harness.ask(arguments, a="aurora", b=b)


run = ask("-b B3 -b B20 --takes sim --takes esim "
          "FR:2027-03-01:2027-03-04:600MB IT:2027-03-05:2027-03-06:0.8GB CH:2027-03-06:2027-03-08:500MB")
assert run.exit_code == 0 and "Total" in run.stdout, run
assert textwrap.indent(run.stderr + run.stdout, "    ") in README, run

run = ask("-b B3 -b B20 --takes sim --takes esim FR:2027-03-01:2027-03-04:600MB CH:2027-03-02:2027-03-02:300MB")
assert run.exit_code == 0, run
assert textwrap.indent(run.stdout.split("Day by day\n\n")[1], "    ") in README, run

run = ask("-b B3 --takes sim JP:2027-03-01:2027-03-01:1GB")
assert (run.exit_code, run.stdout) == (1, "") and "no plan covers JP" in run.stderr, run

run = ask("-b B3 --takes sim FR:2027-03-01:2027-03-01:1GB", b="nobody")
assert (run.exit_code, run.stdout) == (3, "") and "provider b's catalog" in run.stderr, run
