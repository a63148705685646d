#!/usr/bin/env python3
# Runs the built program on a year's trips with 50 year-long plans, whose top-ups run from 1 MB to
# 100 GB. Any of them could serve any run of days, so there are many sets of top-ups to price.
import os
import pathlib
import random
import subprocess
import sys

sys.path.insert(0, str(pathlib.Path(__file__).resolve().parent.parent / "demo"))
import providers

TIME_LIMIT = 15  # In seconds of the processor's time. The slowest takes about 3.
MONTHS = [f"2027-{month:02}" for month in range(3, 13)] + ["2028-01", "2028-02"]
THREE_LEGS = ["IT:2027-03-01:2027-05-20:500MB", "FR:2027-05-21:2027-11-30:2GB", "IT:2027-12-01:2028-02-28:300MB"]
OUTINGS = ["FR:2027-03-01:2028-02-28:1500MB", *(f"IT:{month}-06:{month}-13:700MB" for month in MONTHS)]

# A menu has each top-up's megabytes and price, and whether it works abroad.
MENU = [(1000, 5, False), (10000, 45, False), (100000, 400, False),
        (1, 0.01, True), (1000, 9, True), (10000, 80, True), (100000, 700, True)]
ids = [f"p{n}" for n in range(50)]
documents = {"/empty/catalog": {"provider": "Empty", "currency": "EUR", "plans": []}}


def publish(name, step, menu):
    """Each plan has `step` MB more than the one before."""
    plans = [providers.plan(id, id, 20 + n, 365, 3000 + step * n, "fr", top_ups="top-ups",
                            abroad={"zone": "eu", "max_mb": 1000 + step * n // 10}) for n, id in enumerate(ids)]
    documents.update({
        f"/{name}/catalog": {"provider": "Aurora", "currency": "EUR", "plans": plans,
                             "cards": [{"id": "e", "kind": "esim", "price": 2}]},
        f"/{name}/fr": providers.zone("bands", "FR"),
        f"/{name}/eu": providers.zone("bands", "IT", "CH"),
        f"/{name}/bands": {"bands": ["B3"]},
        f"/{name}/top-ups": {"top_ups": [
            providers.top_up(f"t{n}", f"{mb} MB", price, mb, abroad, ids) for n, (mb, price, abroad) in enumerate(menu)]},
    })


def total(name, legs):
    urls = {"PROVIDER_A_URL": f"http://127.0.0.1:{port}/{name}", "PROVIDER_B_URL": f"http://127.0.0.1:{port}/empty"}
    started = os.times().children_user
    run = subprocess.run([os.environ["PROGRAM"], *"--today 2027-03-01 -b B3 --takes esim".split(), *legs],
                         env={**os.environ, **urls}, capture_output=True, text=True, timeout=4 * TIME_LIMIT)
    seconds = os.times().children_user - started
    print(f"{name} with {len(legs)} legs took {seconds:.1f} s")
    assert (run.returncode, run.stderr) == (0, ""), run.stderr
    assert seconds <= TIME_LIMIT
    return next(line.split()[1] for line in run.stdout.splitlines() if line.startswith("Total"))


def any_menu(rng):
    sizes = [1, 102400] + rng.sample([10, 50, 100, 250, 500, 1000, 1024, 2048, 3000, 5120, 10240, 20000, 51200], 5)
    kinds = [(mb, rng.random() < 0.6) for mb in sizes]
    return [(mb, max(round(mb ** rng.choice([0.9, 1]) * rng.uniform(0.5, 1) * (1 + abroad)), 1) / 100, abroad)
            for mb, abroad in kinds]


DRAWN = [f"menu-{seed}" for seed in range(8)]
for seed, name in enumerate(DRAWN):
    publish(name, 100, any_menu(random.Random(seed)))
publish("alike", 0, MENU)
publish("different", 100, MENU)
port = int(os.environ["PORT"])
providers.serve(port, documents, {})
for name in DRAWN:
    total(name, THREE_LEGS)
    total(name, OUTINGS)
for name in ["alike", "different"]:
    assert total(name, THREE_LEGS) == "2151.00"
    assert total(name, OUTINGS) == "2333.00"
