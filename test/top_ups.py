#!/usr/bin/env python3
# Runs the built program on a year's trip that needs top-ups both at home and abroad, where they come
# in very different sizes. That's the hardest case for src/top_ups.stet.
import os
import pathlib
import random
import subprocess
import sys
import time

sys.path.insert(0, str(pathlib.Path(__file__).resolve().parent.parent / "demo"))
import providers

TIME_LIMIT = 15  # In seconds. The slowest takes about 1.
LEGS = ["IT:2027-03-01:2027-05-20:500MB", "FR:2027-05-21:2027-11-30:2GB", "IT:2027-12-01:2028-02-28:300MB"]
rng = random.Random(1)
ids = [f"{number}" for number in range(50)]

# A menu has each top-up's megabytes and price, and whether it works abroad.
menus = [[(1, 0.01, False), (50, 0.87, True), (100, 0.91, False), (3000, 18.79, False), (5120, 30.29, False),
          (20000, 59.83, False), (102400, 1282.98, True)]]
for _ in range(12):
    sizes = rng.sample([1, 10, 50, 100, 250, 500, 1000, 1024, 2048, 3000, 5120, 10240, 20000, 51200, 102400], 7)
    kinds = [(mb, rng.random() < 0.6) for mb in sizes]
    menus.append([(mb, max(round(mb ** rng.choice([0.9, 1]) * rng.uniform(0.5, 1) * (1 + abroad)), 1) / 100, abroad)
                  for mb, abroad in kinds])

documents = {"/empty/catalog": {"provider": "Empty", "currency": "EUR", "plans": []}}
for number, menu in enumerate(menus):
    plans = [providers.plan(id, id, rng.randrange(2000, 6000) / 100, rng.choice([30, 90, 365]), 3072, "fr",
                            abroad={"zone": "it", "max_mb": 1024}, top_ups="top-ups") for id in ids]
    documents.update({
        f"/{number}/catalog": {"provider": "Aurora", "currency": "EUR", "plans": plans},
        f"/{number}/fr": providers.zone("bands", "FR"),
        f"/{number}/it": providers.zone("bands", "IT"),
        f"/{number}/bands": {"bands": ["B3"]},
        f"/{number}/top-ups": {"top_ups": [
            providers.top_up(f"{mb}", f"{mb} MB", price, mb, abroad, ids) for mb, price, abroad in menu]},
    })

port = int(os.environ["PORT"])
providers.serve(port, documents, {})
for number, menu in enumerate(menus):
    urls = {"PROVIDER_A_URL": f"http://127.0.0.1:{port}/{number}", "PROVIDER_B_URL": f"http://127.0.0.1:{port}/empty"}
    command = [os.environ["PROGRAM"], *"--today 2027-03-01 -b B3 --takes sim --has-card a".split(), *LEGS]
    started = time.monotonic()
    run = subprocess.run(command, env={**os.environ, **urls}, capture_output=True, text=True, timeout=TIME_LIMIT)
    print(f"menu {number} took {time.monotonic() - started:.1f} s")
    assert (run.returncode, run.stderr) == (0, ""), (menu, run.stderr)
