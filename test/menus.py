"""The trip and the catalog that long_plans.py and top_ups.py share. It isn't a test itself.

A menu has each top-up's megabytes and price, and whether it works abroad.
"""
from harness import providers

THREE_LEGS = "IT:2027-03-01:2027-05-20:500MB FR:2027-05-21:2027-11-30:2GB IT:2027-12-01:2028-02-28:300MB"


def any_menu(rng, sizes):
    """Draws a top-up of each size. Large ones tend to be better value, and those for abroad cost about double."""
    kinds = [(mb, rng.random() < 0.6) for mb in sizes]
    return [(mb, max(round(mb ** rng.choice([0.9, 1]) * rng.uniform(0.5, 1) * (1 + abroad)), 1) / 100, abroad)
            for mb, abroad in kinds]


def plan(number, price, days, data_mb, abroad_mb):
    """It has France at home, and Italy and Switzerland abroad."""
    id = f"p{number}"
    return providers.plan(id, id, price, days, data_mb, "fr", abroad={"zone": "eu", "max_mb": abroad_mb},
                          top_ups="top-ups")


def catalog(name, plans, menu):
    """The documents of the provider at /name, which sells an eSIM, and the whole menu with each of these plans."""
    ids = [each["id"] for each in plans]
    return {
        f"/{name}/catalog": {"provider": "Aurora", "currency": "EUR", "plans": plans,
                             "cards": [{"id": "e", "kind": "esim", "price": 2}]},
        f"/{name}/fr": providers.zone("bands", "FR"),
        f"/{name}/eu": providers.zone("bands", "IT", "CH"),
        f"/{name}/bands": {"bands": ["B3"]},
        f"/{name}/top-ups": {"top_ups": [
            providers.top_up(f"t{n}", f"{mb} MB", price, mb, abroad, ids) for n, (mb, price, abroad) in enumerate(menu)]},
    }
