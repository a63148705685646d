#!/usr/bin/env python3
# Measures the memory for catalogs whose plans share one large document. Each is under a megabyte,
# so the memory that it takes has to stay small too.
import harness
from harness import providers

MAX_MB = 200  # A copy of the document for each plan takes several times this.
ids = [f"plan-{number}" for number in range(1000)]

# What each provider has in place of its usual small documents.
SHAPES = {
    "common-top-ups": {"top-ups": {"top_ups": [
        providers.top_up(f"{n}", f"{n} GB", n, 1000 * n, True, ids) for n in range(1, 21)]}},
    "own-top-ups": {"top-ups": {"top_ups": [
        providers.top_up(f"{id}-{n}", f"{n} GB", n, 1000 * n, True, [id]) for id in ids for n in range(1, 4)]}},
    "many-networks": {"zone": providers.zone("bands", *["FR"] * 2000)},
    "many-bands": {"bands": {"bands": [f"B{n}" for n in range(1, 5000)]}},
}

documents = {}
for shape, large in SHAPES.items():
    usual = {
        "catalog": {"provider": shape, "currency": "EUR", "cards": [{"id": "sim", "kind": "sim", "price": 1}],
                    "plans": [providers.plan(id, id, 5, 7, 1000, "zone", top_ups="top-ups") for id in ids]},
        "zone": providers.zone("bands", "FR"),
        "bands": {"bands": ["B3"]},
        "top-ups": {"top_ups": []},
    }
    documents.update({f"/{shape}/{path}": document for path, document in {**usual, **large}.items()})

harness.serve(documents)
for shape in SHAPES:
    run = harness.expect_sale(shape, "-b B3 --takes sim FR:2027-03-01:2027-03-02:1GB", a=shape)
    assert run.peak_mb <= MAX_MB, shape
