#!/usr/bin/env python3
# Times the longest trip, through 40 countries, with 1,000 plans and their top-ups.
# She visits each country once, and then again and again, up to a crossing on every day. Last, she
# stays in one country, with an outing on every day that can have one. The slowest takes about 3 s.
import datetime
import random

import harness
from harness import providers

rng = random.Random(1)
countries = [first + second for first in "ABCDEFGH" for second in "ABCDE"]
documents = {}
for name in ["aurora", "boreal"]:
    ids = [f"plan {number} & more" for number in range(500)]
    plans = []
    for number, id in enumerate(ids):
        data_mb = rng.choice([1024, 3000, 10240, 50000])
        plans.append(providers.plan(
            id, id, rng.randrange(500, 9000) / 100, rng.choice([1, 7, 15, 30, 30, 90, 365]), data_mb,
            f"zone{number % 100}", abroad={"zone": "world", "max_mb": data_mb // 3}, top_ups=f"top-ups{number % 20}",
            starts=rng.choice(["purchase", "activation", "activation"]), needs_new_card=rng.random() < 0.3))
    for page in range(10):
        documents[f"/{name}/{page or 'catalog'}"] = {
            "provider": name, "currency": "EUR", "plans": plans[page * 50:][:50],
            "cards": [{"id": "sim", "kind": "sim", "price": 3}], "next": str(page + 1) if page < 9 else None}
    for number in range(100):
        documents[f"/{name}/zone{number}"] = providers.zone("bands", *rng.sample(countries, 8))
    for number in range(20):
        documents[f"/{name}/top-ups{number}"] = {"top_ups": [
            providers.top_up(f"{number}-{mb}", f"{mb} MB", round(mb ** 0.9 * rng.uniform(0.5, 1) * (1 + abroad)) / 100, mb,
                             abroad, ids)
            for mb, abroad in [(100, True), (500, False), (1024, True), (3001, False), (5120, True), (20000, False)]]}
    documents[f"/{name}/world"] = providers.zone("bands", *countries)
    documents[f"/{name}/bands"] = {"bands": ["B3"]}

harness.serve(documents)


def sell(legs, rows, option=""):
    """Returns the total, and how often she goes back."""
    run = harness.expect_sale(f"{len(legs)} legs {option}".strip(), f"-b B3 --takes sim {option} {' '.join(legs)}",
                              a="aurora", b="boreal")
    assert sum(line.startswith("202") for line in run.stdout.splitlines()) == rows, run.stdout
    return float(run.total()), run.stdout.count("Go back to the plan.")


def times_back(leg_count, country_count):
    dates = [datetime.date(2027, 3, 1) + datetime.timedelta(days=730 * n // leg_count) for n in range(leg_count + 1)]
    legs = [f"{countries[n % country_count]}:{dates[n]}:{dates[n + 1]}:{rng.randrange(200, 3000)}MB"
            for n in range(leg_count)]
    return compare(legs, 731 + len(legs) - 1)


def compare(legs, rows):
    total, returns = sell(legs, rows)
    plain_total, plain_returns = sell(legs, rows, "--no-going-back")
    assert total <= plain_total and plain_returns == 0, (total, plain_total, plain_returns)
    return returns


SHAPES = [(40, 40), (104, 4), (730, 40)]
for shape in SHAPES:
    times_back(*shape)

# Plans that work everywhere are seldom worth leaving, so now each provider lacks some countries.
documents["/aurora/world"] = providers.zone("bands", *countries[0::2])
documents["/boreal/world"] = providers.zone("bands", *countries[1::2])
assert sum(times_back(*shape) for shape in SHAPES) > 100

days = [datetime.date(2027, 3, 1) + datetime.timedelta(days=n) for n in range(731)]
outings = [f"{countries[1 + n % 39]}:{day}:{day}:{rng.randrange(200, 3000)}MB" for n, day in enumerate(days[1:-1])]
compare([*outings, f"{countries[0]}:{days[0]}:{days[-1]}:1GB"], 731 + 2 * len(outings))
