#!/usr/bin/env python3
# Times a year's trips with 50 year-long plans, whose top-ups run from 1 MB to 100 GB. Any of them
# could serve any run of days, so there are many sets of top-ups to price. The slowest takes about 3 s.
import random

import harness
import menus

MONTHS = [f"2027-{month:02}" for month in range(3, 13)] + ["2028-01", "2028-02"]
OUTINGS = " ".join(["FR:2027-03-01:2028-02-28:1500MB", *(f"IT:{month}-06:{month}-13:700MB" for month in MONTHS)])
MENU = [(1000, 5, False), (10000, 45, False), (100000, 400, False),
        (1, 0.01, True), (1000, 9, True), (10000, 80, True), (100000, 700, True)]
MIDDLE_SIZES = [10, 50, 100, 250, 500, 1000, 1024, 2048, 3000, 5120, 10240, 20000, 51200]


def catalog(name, step, menu):
    """Each plan has `step` MB more than the one before."""
    plans = [menus.plan(n, 20 + n, 365, 3000 + step * n, 1000 + step * n // 10) for n in range(50)]
    return menus.catalog(name, plans, menu)


def total(name, legs):
    return harness.expect_sale(f"{name} with {len(legs.split())} legs", f"-b B3 --takes esim {legs}", a=name).total()


documents = {**catalog("alike", 0, MENU), **catalog("different", 100, MENU)}
DRAWN = [f"menu-{seed}" for seed in range(8)]
for seed, name in enumerate(DRAWN):
    rng = random.Random(seed)
    documents.update(catalog(name, 100, menus.any_menu(rng, [1, 102400] + rng.sample(MIDDLE_SIZES, 5))))

harness.serve(documents)
for name in DRAWN:
    total(name, menus.THREE_LEGS)
    total(name, OUTINGS)
for name in ["alike", "different"]:
    assert total(name, menus.THREE_LEGS) == "2151.00"
    assert total(name, OUTINGS) == "2333.00"
