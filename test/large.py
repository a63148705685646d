#!/usr/bin/env python3
# Runs the built program on the longest trip, through 40 countries, with 1,000 plans and their top-ups.
import datetime
import os
import pathlib
import random
import subprocess
import sys
import time

sys.path.insert(0, str(pathlib.Path(__file__).resolve().parent.parent / "demo"))
import providers

rng = random.Random(1)
countries = [first + second for first in "ABCDEFGH" for second in "ABCDE"]
documents = {}
for name in ["aurora", "boreal"]:
    ids = [f"plan {number} & more" for number in range(500)]
    plans = []
    for number, id in enumerate(ids):
        data_mb = rng.choice([1024, 3000, 10240, 50000])
        plans.append(providers.plan(
            id, id, rng.randrange(500, 9000) / 100, rng.choice([1, 7, 15, 30, 30, 90, 365]), data_mb,
            f"zone{number % 100}", abroad={"zone": "world", "max_mb": data_mb // 3}, top_ups=f"top-ups{number % 20}",
            starts=rng.choice(["purchase", "activation", "activation"]), needs_new_card=rng.random() < 0.3))
    for page in range(10):
        documents[f"/{name}/{page or 'catalog'}"] = {
            "provider": name, "currency": "EUR", "plans": plans[page * 50:][:50],
            "cards": [{"id": "sim", "kind": "sim", "price": 3}], "next": str(page + 1) if page < 9 else None}
    for number in range(100):
        documents[f"/{name}/zone{number}"] = providers.zone("bands", *rng.sample(countries, 8))
    for number in range(20):
        documents[f"/{name}/top-ups{number}"] = {"top_ups": [
            providers.top_up(f"{number}-{mb}", f"{mb} MB", round(mb ** 0.9 * rng.uniform(0.5, 1) * (1 + abroad)) / 100, mb,
                             abroad, ids)
            for mb, abroad in [(100, True), (500, False), (1024, True), (3001, False), (5120, True), (20000, False)]]}
    documents[f"/{name}/world"] = providers.zone("bands", *countries)
    documents[f"/{name}/bands"] = {"bands": ["B3"]}

port = int(os.environ["PORT"])
providers.serve(port, documents, {})
dates = [datetime.date(2027, 3, 1) + datetime.timedelta(days=730 * n // 40) for n in range(41)]
legs = [f"{country}:{dates[n]}:{dates[n + 1]}:{rng.randrange(200, 3000)}MB" for n, country in enumerate(countries)]
urls = {"PROVIDER_A_URL": f"http://127.0.0.1:{port}/aurora", "PROVIDER_B_URL": f"http://127.0.0.1:{port}/boreal"}

started = time.monotonic()
run = subprocess.run([os.environ["PROGRAM"], "--today", "2027-03-01", "-b", "B3", "--takes", "sim", *legs],
                     env={**os.environ, **urls}, capture_output=True, text=True, timeout=120)
print(f"the longest trip took {time.monotonic() - started:.1f} s")
assert (run.returncode, run.stderr) == (0, ""), run.stderr
assert sum(line.startswith("202") for line in run.stdout.splitlines()) == 731 + 39, run.stdout
