#!/usr/bin/env python3
# Runs each example in README.md against the demo's providers, and expects the output that it shows.
import re
import textwrap

import harness
from harness import providers

harness.serve(providers.DOCUMENTS, providers.NEW_PRICES)


def ask(arguments, b="boreal"):
    return harness.ask(arguments, a="aurora", b=b)


# An example is a command, a line that introduces its output, and that output.
readme = (harness.PROJECT / "README.md").read_text().replace("\\\n", "")
examples = re.findall(r"^    tmp/main --today 2027-03-01 (.*)\n\n(.*)\n\n((?:    .*\n|\n)+)\n", readme, re.MULTILINE)
assert len(examples) == readme.count("    tmp/main") >= 3, examples
for arguments, introduction, shown in examples:
    run = ask(arguments)
    assert run.exit_code == 0 and "Total" in run.stdout, run
    only_days = introduction == "The sheet's days are:"
    printed = run.stdout.split("Day by day\n\n")[1] if only_days else run.stderr + run.stdout
    assert printed == textwrap.dedent(shown), run

run = ask("-b B3 --takes sim JP:2027-03-01:2027-03-01:1GB")
assert (run.exit_code, run.stdout) == (1, "") and "no plan covers JP" in run.stderr, run

run = ask("-b B3 --takes sim FR:2027-03-01:2027-03-01:1GB", b="nobody")
assert (run.exit_code, run.stdout) == (3, "") and "provider b's catalog" in run.stderr, run
