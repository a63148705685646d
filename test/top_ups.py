#!/usr/bin/env python3
# Times a year's trip that needs top-ups both at home and abroad, with 13 menus of very different
# sizes. The 50 plans last a month, a quarter or a year. The slowest takes about 1 s.
import random

import harness
import menus

SIZES = [1, 10, 50, 100, 250, 500, 1000, 1024, 2048, 3000, 5120, 10240, 20000, 51200, 102400]
rng = random.Random(1)
MENUS = [[(1, 0.01, False), (50, 0.87, True), (100, 0.91, False), (3000, 18.79, False), (5120, 30.29, False),
          (20000, 59.83, False), (102400, 1282.98, True)],
         *(menus.any_menu(rng, rng.sample(SIZES, 7)) for _ in range(12))]

documents = {}
for number, menu in enumerate(MENUS):
    plans = [menus.plan(n, rng.randrange(2000, 6000) / 100, rng.choice([30, 90, 365]), 3072, 1024) for n in range(50)]
    documents.update(menus.catalog(f"menu-{number}", plans, menu))

harness.serve(documents)
for number, menu in enumerate(MENUS):
    harness.expect_sale(f"menu {menu}", f"-b B3 --takes sim --has-card a {menus.THREE_LEGS}", a=f"menu-{number}",
                        kill_after=harness.TIME_LIMIT)
