# Reviews

## 2027-01-09, of b54209a

One bug was found, and it's one of speed. No wrong price, wrong sheet or panic was found.

### Bug: 50 plans with top-ups from 1 MB to 100 GB take minutes

**Input.** Fifty year-long plans share an ordinary menu: 1 GB, 10 GB and 100 GB, for home and for abroad, and one megabyte for a cent. Run this from the project's top to serve them:

    import sys, time; sys.path.insert(0, "demo")
    from providers import plan, serve, top_up, zone
    ids = [f"p{n}" for n in range(50)]
    menu = [(1, 0.01, True), (1000, 5, False), (10000, 45, False), (100000, 400, False),
            (1000, 9, True), (10000, 80, True), (100000, 700, True)]  # MB, price, works abroad
    serve(8741, {
        "/a/catalog": {"provider": "Aurora", "currency": "EUR", "cards": [{"id": "e", "kind": "esim", "price": 2}],
                       "plans": [plan(id, id, 20 + n, 365, 3000, "fr", abroad={"zone": "eu", "max_mb": 1000},
                                      top_ups="t") for n, id in enumerate(ids)]},
        "/a/fr": zone("bands", "FR"), "/a/eu": zone("bands", "IT", "CH"), "/a/bands": {"bands": ["B3"]},
        "/a/t": {"top_ups": [top_up(f"t{n}", f"{mb} MB", price, mb, abroad, ids)
                             for n, (mb, price, abroad) in enumerate(menu)]},
        "/b/catalog": {"provider": "Boreal", "currency": "EUR", "plans": []}}, {})
    time.sleep(600)

Then, in bash:

    export PROVIDER_A_URL=http://127.0.0.1:8741/a PROVIDER_B_URL=http://127.0.0.1:8741/b
    # A year in France, with eight days in Italy each month.
    tmp/main --today 2027-03-01 -b B3 --takes esim FR:2027-03-01:2028-02-28:1500MB \
      $(for m in 2027-{03..12} 2028-{01,02}; do echo IT:$m-06:$m-13:700MB; done)
    # The three legs of test/top_ups.py.
    tmp/main --today 2027-03-01 -b B3 --takes esim \
      IT:2027-03-01:2027-05-20:500MB FR:2027-05-21:2027-11-30:2GB IT:2027-12-01:2028-02-28:300MB

**The right answer** is a sheet within seconds, since a queue is waiting. README.md says that "a few seconds is also enough for a year's trip of three legs, with 50 plans whose top-ups run from 1 MB to 100 GB", which is just the second trip.

**What it did.** The first trip took **153 s** (total 2333.00), and the second **43 s** (total 2151.00), with nothing printed meanwhile. That's the processor's time, on an idle machine, and a second run of each took as long.

- `--no-going-back` doesn't help the first trip. Without the 1 MB top-up, each takes about 2 s, and costs 2.00 or 4.00 more.
- It grows with the catalog. With menu 5 of test/top_ups.py and the three legs, 50 plans took 9 s and 200 took 35 s. With 1,000, it was stopped after 250 s, at nearly 1 GB.

### For the owner to decide

Each of these was tried. They're deliberate, or could be, but may hurt a traveler.

1. **The limits on waiting can make her buy a plan twice.** Take the two plans in the ticket on outings, and give France 1,000 MB abroad in IT and CH. `FR:2027-03-01:2027-03-07:500MB IT:2027-03-02:2027-03-02:500MB CH:2027-03-04:2027-03-05:1GB` costs 49.00. Having roamed in Italy, she may not go back after Switzerland, so she buys France again while the first has 7,000 MB and nine days left. Going back would cost 29.00.
2. **A day trip on a stay's first or last day isn't an outing, and nothing says so.** `FR:2027-03-01:2027-03-03:1GB CH:2027-03-03:2027-03-03:300MB` ends in Switzerland, with no row or step for an evening back in France. The clerk has to add a one-day leg in FR.
3. **An outing in its stay's own country is refused,** though the ticket's words accept it. This is the open question in NOTES.md.
4. **A price that has fallen is missed if it's not on the bill.** With a plan listed at 25.00 and really at 5.00, she's sold one at 20.00.
5. **Without `edition`, a catalog that changes between pages can lose a plan unnoticed.** When the cheapest slid onto a page that had been read, she was charged 49.00 where 14.00 would do.
6. **One provider's outage stops the sale,** even if the other covers the whole trip.
7. **A link with a key of its own is refused, with a puzzling message.** With the URL `…/a?key=K`, the link `fr?key=L` gives exit 3 and "the link …/a/fr doesn't lead to one of its own addresses", though that address is under the URL. README.md says only that links may have a query. A link that repeats the key, or adds another parameter, works.
8. **A two-year stay with an outing on every day can take longer than README.md's 15 s.** With 1,000 two-year plans that have three top-ups each, it took 43 s on a busy machine. Each round of changed prices repeats the whole search: a 9 s trip took 50 s when every price had risen by half.

### What else was tried

- About 51,000 random trips through the built program, against a separate model written from README.md and the ticket. They had outings, gaps, shuffled legs, own cards, top-ups of both kinds, risen prices and `--no-going-back`. All 30,000 sheets had the model's rows and total, and could be followed step by step. All 21,000 refusals were right.
- Odd ids, names with control characters, spellings of prices and daily use, nulls, gzip, large documents, time zones and the last days of 9999.
- Links that are relative, absolute, encoded or astray, and keys in URLs and links. No message showed a key.
- Providers that stall, redirect, fail twice, cut a body short, list an item twice, withdraw one or never hold a price.
- 1,000 tied plans, free top-ups, and 3,000 legs on one date.
