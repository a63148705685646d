#!/usr/bin/env python3
# Runs the built program against the demo's providers, and expects the output that README.md shows.
import os
import pathlib
import subprocess
import sys
import textwrap

project = pathlib.Path(__file__).resolve().parent.parent
sys.path.insert(0, str(project / "demo"))
import providers

port = int(os.environ["PORT"])
providers.serve(port, providers.DOCUMENTS, providers.NEW_PRICES)


def ask(arguments, provider_b="boreal"):
    urls = {"PROVIDER_A_URL": f"http://127.0.0.1:{port}/aurora", "PROVIDER_B_URL": f"http://127.0.0.1:{port}/{provider_b}"}
    command = [os.environ["PROGRAM"], "--today", "2027-03-01", *arguments.split()]
    return subprocess.run(command, env={**os.environ, **urls}, capture_output=True, text=True, timeout=60)


run = ask("-b B3 -b B20 --takes sim --takes esim "
          "FR:2027-03-01:2027-03-04:600MB IT:2027-03-05:2027-03-06:0.8GB CH:2027-03-06:2027-03-08:500MB")
assert run.returncode == 0 and "Total" in run.stdout, run
assert textwrap.indent(run.stderr + run.stdout, "    ") in (project / "README.md").read_text(), run

run = ask("-b B3 -b B20 --takes sim --takes esim FR:2027-03-01:2027-03-04:600MB CH:2027-03-02:2027-03-02:300MB")
assert run.returncode == 0, run
assert textwrap.indent(run.stdout.split("Day by day\n\n")[1], "    ") in (project / "README.md").read_text(), run

run = ask("-b B3 --takes sim JP:2027-03-01:2027-03-01:1GB")
assert (run.returncode, run.stdout) == (1, "") and "no plan covers JP" in run.stderr, run

run = ask("-b B3 --takes sim FR:2027-03-01:2027-03-01:1GB", provider_b="nobody")
assert (run.returncode, run.stdout) == (3, "") and "provider b's catalog" in run.stderr, run
