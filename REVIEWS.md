# Reviews

Each review is of the commit that it names. The three bugs below have since been fixed, and so have points 2 and 3 of the later review, on trying calls again.

## 2027-01-09, of b6bf357

A second review, which looked where the one below didn't. It found two bugs, and both need a top-up that's listed at more than one price. The bug of speed below is still open.

To see them, run this from the project's top. Provider `fell` is for the first, and `rose` for the second.

    import sys, time; sys.path.insert(0, "demo")
    from providers import plan, serve, top_up, zone
    documents = {"/b/catalog": {"provider": "Boreal", "currency": "EUR", "plans": []}}
    def sell(name, plans):  # Each plan has its id, its price, and the price of Extra in its own list.
        documents[f"/{name}/catalog"] = {
            "provider": "Aurora", "currency": "EUR", "cards": [{"id": "e", "kind": "esim", "price": 2}],
            "plans": [plan(id, id, price, 14, 1000, "fr", top_ups=id) for id, price, _ in plans]}
        documents.update({f"/{name}/fr": zone("bands", "FR"), f"/{name}/bands": {"bands": ["B3"]}})
        for id, _, extra in plans:
            documents[f"/{name}/{id}"] = {"top_ups": [top_up("x", "Extra", extra, 1000, False, [p[0] for p in plans])]}
    sell("fell", [("small", 10, 8), ("large", 14, 5)])
    sell("rose", [(f"p{n}", 10, (200 + n) / 100) for n in range(21)])
    serve(8741, documents, {("fell", "top_up", "x"): 2, ("rose", "top_up", "x"): 3})
    time.sleep(600)

Then:

    PROVIDER_A_URL=http://127.0.0.1:8741/fell PROVIDER_B_URL=http://127.0.0.1:8741/b \
      tmp/main --today 2027-03-01 -b B3 --takes esim FR:2027-03-01:2027-03-03:1GB

### Bug 1: she's sold a dearer plan, though the top-up's lower price was just quoted

**Input.** The plans `small` at 10.00 and `large` at 14.00 give her the same, and each has its own list with the top-up Extra [x]. Its price has fallen to 2.00. The lists lag, so `small`'s says 8.00 and `large`'s 5.00. README.md lets a top-up be listed more than once, and lets its price change.

**The right answer** is 16.00: the card, `small` and two of Extra at 2.00. Rule 5 in NOTES.md says that nothing is cheaper "at the prices that were listed or quoted", and NOTES.md also says that "a reconfirmed price overrides the catalog's old one for the rest of the run".

**What it did.** It said that Extra "has gone from 5.00 to 2.00, so the choice is worked out again", and then sold `large` for **20.00**, with Extra on the bill at 2.00.

- If `large`'s list is up to date at 2.00, and only `small`'s lags, it also charges 20.00, and prints no message at all.
- If both lists say 8.00, it charges 16.00. So a lower listed price makes her pay more.
- This isn't item 4 of the last review, since this price is on the bill and was quoted.

### Bug 2: a steady price is refused as "still changing"

**Input.** The same command with `/rose`. Twenty-one plans at 10.00 list Extra at 2.00, 2.01 and so on to 2.20. Every quote for it is 3.00. This is much less likely than bug 1.

**The right answer** is a sheet for 18.00, after one change. The quote should override the old price, as above, and README.md says that "steady prices end in a sale however many the catalogs have wrong".

**What it did.** It reported 20 changes of Extra to 3.00, and then exited with 3 and "prices were still changing after 20 tries". With 20 plans it makes the sale. NOTES.md's rule for giving up allows this as it's worded, but the price never changed during the run.

### More for the owner to decide

Each of these was tried, and none is in the list below.

1. **A misspelled optional field is passed over in silence.** With `topups` for `top_ups` on a plan of 1,000 MB, she bought the plan three times, for 62.00, where top-ups would have made it 24.00.
2. **Not every call is tried three times,** though NOTES.md says so. One 408, 520 or 522 stops the sale at once, and so does a 429 that asks for a wait of 30 s.
3. **A provider with a low rate limit can't be read.** With 100 zones and five calls allowed a second, the sale stopped after 2 s, though each 429 asked for a wait of just 1 s. Ten a second worked.
4. **`edition` on the first page alone refuses the catalog,** with "it keeps changing while it's read". README.md says only that the field may be left out.
5. **A refusal can blame the phone wrongly.** When the only plan for a country is withdrawn, the last line says "none has a network there on a band that the phone has". When the only card is, it ends "need a card that the phone can't take". The line before does name what was withdrawn.
6. **Long plans can be slow without a 1 MB top-up too.** With 1,000 year-long plans of 1 or 2 GB, and seven top-ups from 100 MB to 10 GB, a year in France with two outings took 40 s on an idle machine. The same plans lasting 30 days took 6 s. Whoever fixes the bug of speed should time this as well.

### What else was tried

- About 6,100 longer random trips, of up to 77 rows, through the built program and against a new model that tries every wait. They had outings, top-ups of up to five sizes, paged catalogs, many ties, and prices that fell, rose or were withdrawn. Each item had one listed price. All 4,658 sheets had the model's total, number of plans and number of returns, and all 1,460 refusals named the right day.
- Up to 200 zones that each fail twice, odd statuses and content types, a byte order mark, repeated JSON keys, and links with fragments or signed queries.
- URLs with a password, a trailing slash or the wrong scheme, one URL for both providers, proxy settings, and a closed or full standard output. No password or key was shown.
- Catalogs of 1,000 plans that all lag behind a price rise, or that share up to 200 top-ups. With the shared top-ups, memory stayed under 200 MB.

README.md's list of what's proved wasn't gone through again, as the issue asked.

## 2027-01-09, of b54209a

One bug was found, and it's one of speed. No wrong price, wrong sheet or panic was found.

### Bug: 50 plans with top-ups from 1 MB to 100 GB take minutes

**Input.** Fifty year-long plans share an ordinary menu: 1 GB, 10 GB and 100 GB, for home and for abroad, and one megabyte for a cent. Run this from the project's top to serve them:

    import sys, time; sys.path.insert(0, "demo")
    from providers import plan, serve, top_up, zone
    ids = [f"p{n}" for n in range(50)]
    menu = [(1, 0.01, True), (1000, 5, False), (10000, 45, False), (100000, 400, False),
            (1000, 9, True), (10000, 80, True), (100000, 700, True)]  # MB, price, works abroad
    serve(8741, {
        "/a/catalog": {"provider": "Aurora", "currency": "EUR", "cards": [{"id": "e", "kind": "esim", "price": 2}],
                       "plans": [plan(id, id, 20 + n, 365, 3000, "fr", abroad={"zone": "eu", "max_mb": 1000},
                                      top_ups="t") for n, id in enumerate(ids)]},
        "/a/fr": zone("bands", "FR"), "/a/eu": zone("bands", "IT", "CH"), "/a/bands": {"bands": ["B3"]},
        "/a/t": {"top_ups": [top_up(f"t{n}", f"{mb} MB", price, mb, abroad, ids)
                             for n, (mb, price, abroad) in enumerate(menu)]},
        "/b/catalog": {"provider": "Boreal", "currency": "EUR", "plans": []}}, {})
    time.sleep(600)

Then, in bash:

    export PROVIDER_A_URL=http://127.0.0.1:8741/a PROVIDER_B_URL=http://127.0.0.1:8741/b
    # A year in France, with eight days in Italy each month.
    tmp/main --today 2027-03-01 -b B3 --takes esim FR:2027-03-01:2028-02-28:1500MB \
      $(for m in 2027-{03..12} 2028-{01,02}; do echo IT:$m-06:$m-13:700MB; done)
    # The three legs of test/top_ups.py.
    tmp/main --today 2027-03-01 -b B3 --takes esim \
      IT:2027-03-01:2027-05-20:500MB FR:2027-05-21:2027-11-30:2GB IT:2027-12-01:2028-02-28:300MB

**The right answer** is a sheet within seconds, since a queue is waiting. README.md says that "a few seconds is also enough for a year's trip of three legs, with 50 plans whose top-ups run from 1 MB to 100 GB", which is just the second trip.

**What it did.** The first trip took **153 s** (total 2333.00), and the second **43 s** (total 2151.00), with nothing printed meanwhile. That's the processor's time, on an idle machine, and a second run of each took as long.

- `--no-going-back` doesn't help the first trip. Without the 1 MB top-up, each takes about 2 s, and costs 2.00 or 4.00 more.
- It grows with the catalog. With menu 5 of test/top_ups.py and the three legs, 50 plans took 9 s and 200 took 35 s. With 1,000, it was stopped after 250 s, at nearly 1 GB.

### For the owner to decide

Each of these was tried. They're deliberate, or could be, but may hurt a traveler.

1. **The limits on waiting can make her buy a plan twice.** Take the two plans in the ticket on outings, and give France 1,000 MB abroad in IT and CH. `FR:2027-03-01:2027-03-07:500MB IT:2027-03-02:2027-03-02:500MB CH:2027-03-04:2027-03-05:1GB` costs 49.00. Having roamed in Italy, she may not go back after Switzerland, so she buys France again while the first has 7,000 MB and nine days left. Going back would cost 29.00.
2. **A day trip on a stay's first or last day isn't an outing, and nothing says so.** `FR:2027-03-01:2027-03-03:1GB CH:2027-03-03:2027-03-03:300MB` ends in Switzerland, with no row or step for an evening back in France. The clerk has to add a one-day leg in FR.
3. **An outing in its stay's own country is refused,** though the ticket's words accept it. This is the open question in NOTES.md.
4. **A price that has fallen is missed if it's not on the bill.** With a plan listed at 25.00 and really at 5.00, she's sold one at 20.00.
5. **Without `edition`, a catalog that changes between pages can lose a plan unnoticed.** When the cheapest slid onto a page that had been read, she was charged 49.00 where 14.00 would do.
6. **One provider's outage stops the sale,** even if the other covers the whole trip.
7. **A link with a key of its own is refused, with a puzzling message.** With the URL `…/a?key=K`, the link `fr?key=L` gives exit 3 and "the link …/a/fr doesn't lead to one of its own addresses", though that address is under the URL. README.md says only that links may have a query. A link that repeats the key, or adds another parameter, works.
8. **A two-year stay with an outing on every day can take longer than README.md's 15 s.** With 1,000 two-year plans that have three top-ups each, it took 43 s on a busy machine. Each round of changed prices repeats the whole search: a 9 s trip took 50 s when every price had risen by half.

### What else was tried

- About 51,000 random trips through the built program, against a separate model written from README.md and the ticket. They had outings, gaps, shuffled legs, own cards, top-ups of both kinds, risen prices and `--no-going-back`. All 30,000 sheets had the model's rows and total, and could be followed step by step. All 21,000 refusals were right.
- Odd ids, names with control characters, spellings of prices and daily use, nulls, gzip, large documents, time zones and the last days of 9999.
- Links that are relative, absolute, encoded or astray, and keys in URLs and links. No message showed a key.
- Providers that stall, redirect, fail twice, cut a body short, list an item twice, withdraw one or never hold a price.
- 1,000 tied plans, free top-ups, and 3,000 legs on one date.
