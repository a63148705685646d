"""How every script here serves its providers and runs the built program. It isn't a test itself."""
import dataclasses
import os
import pathlib
import subprocess
import sys
import tempfile
import threading

PROJECT = pathlib.Path(__file__).resolve().parent.parent
sys.path.insert(0, str(PROJECT / "demo"))
import providers

PORT = int(os.environ["PORT"])
TIME_LIMIT = 15  # In seconds of the processor's time, since the scripts run side by side.


@dataclasses.dataclass
class Run:
    exit_code: int
    stdout: str
    stderr: str
    seconds: float  # Of the processor's time.
    peak_mb: int

    def total(self):
        return next(line.split()[1] for line in self.stdout.splitlines() if line.startswith("Total"))


def serve(documents, new_prices=None):
    """Serves these documents, with any later changes to them, and the provider "empty", which sells nothing."""
    documents["/empty/catalog"] = {"provider": "Empty", "currency": "EUR", "plans": []}
    providers.serve(PORT, documents, new_prices or {})


def ask(arguments, a, b="empty", kill_after=4 * TIME_LIMIT):
    """Runs the program on 2027-03-01, with the providers at /a and /b, and kills it if it hangs."""
    urls = {"PROVIDER_A_URL": f"http://127.0.0.1:{PORT}/{a}", "PROVIDER_B_URL": f"http://127.0.0.1:{PORT}/{b}"}
    command = [os.environ["PROGRAM"], "--today", "2027-03-01", *arguments.split()]
    with tempfile.TemporaryFile("w+") as stdout, tempfile.TemporaryFile("w+") as stderr:
        process = subprocess.Popen(command, env={**os.environ, **urls}, stdout=stdout, stderr=stderr)
        killer = threading.Timer(kill_after, process.kill)
        killer.start()
        _, status, usage = os.wait4(process.pid, 0)  # Unlike process.wait, it says what this one run used.
        killer.cancel()
        process.returncode = os.waitstatus_to_exitcode(status)
        stdout.seek(0)
        stderr.seek(0)
        peak_mb = usage.ru_maxrss // (1 << 20 if sys.platform == "darwin" else 1 << 10)
        return Run(process.returncode, stdout.read(), stderr.read(), usage.ru_utime, peak_mb)


def expect_sale(title, arguments, **options):
    """Asks, and expects a sheet with no message, within the time limit."""
    run = ask(arguments, **options)
    print(f"{title} took {run.seconds:.1f} s and {run.peak_mb} MB")
    assert (run.exit_code, run.stderr) == (0, "") and "Total" in run.stdout, (title, run.exit_code, run.stderr)
    assert run.seconds <= TIME_LIMIT, title
    return run
