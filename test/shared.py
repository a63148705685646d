#!/usr/bin/env python3
# Runs the built program on catalogs whose plans share one large document. Each is under a megabyte,
# so the memory that it takes has to stay small too.
import os
import pathlib
import subprocess
import sys

sys.path.insert(0, str(pathlib.Path(__file__).resolve().parent.parent / "demo"))
import providers

MAX_MB = 200  # A copy of the document for each plan takes several times this.
ids = [f"plan-{number}" for number in range(1000)]

# What each provider has in place of its usual small documents.
SHAPES = {
    "common-top-ups": {"top-ups": {"top_ups": [
        providers.top_up(f"{n}", f"{n} GB", n, 1000 * n, True, ids) for n in range(1, 21)]}},
    "own-top-ups": {"top-ups": {"top_ups": [
        providers.top_up(f"{id}-{n}", f"{n} GB", n, 1000 * n, True, [id]) for id in ids for n in range(1, 4)]}},
    "many-networks": {"zone": providers.zone("bands", *["FR"] * 2000)},
    "many-bands": {"bands": {"bands": [f"B{n}" for n in range(1, 5000)]}},
}

documents = {"/empty/catalog": {"provider": "Empty", "currency": "EUR", "plans": []}}
for shape, large in SHAPES.items():
    usual = {
        "catalog": {"provider": shape, "currency": "EUR", "cards": [{"id": "sim", "kind": "sim", "price": 1}],
                    "plans": [providers.plan(id, id, 5, 7, 1000, "zone", top_ups="top-ups") for id in ids]},
        "zone": providers.zone("bands", "FR"),
        "bands": {"bands": ["B3"]},
        "top-ups": {"top_ups": []},
    }
    documents.update({f"/{shape}/{path}": document for path, document in {**usual, **large}.items()})

port = int(os.environ["PORT"])
providers.serve(port, documents, {})
too_large = []
for shape in SHAPES:
    urls = {"PROVIDER_A_URL": f"http://127.0.0.1:{port}/{shape}", "PROVIDER_B_URL": f"http://127.0.0.1:{port}/empty"}
    command = [os.environ["PROGRAM"], *"--today 2027-03-01 -b B3 --takes sim FR:2027-03-01:2027-03-02:1GB".split()]
    with subprocess.Popen(command, env={**os.environ, **urls}, stdout=subprocess.PIPE, text=True) as run:
        sheet = run.stdout.read()
        _, status, usage = os.wait4(run.pid, 0)
    assert status == 0 and "Total" in sheet, (shape, status, sheet)
    peak_mb = usage.ru_maxrss // (1 << 20 if sys.platform == "darwin" else 1 << 10)
    print(f"{shape} took {peak_mb} MB")
    if peak_mb > MAX_MB:
        too_large.append(shape)
assert not too_large, too_large
