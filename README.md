# Data Plans for the Journey

This is a command for the clerk at an airport counter. A traveler describes her trip and her phone, and the command reads two providers' catalogs and finds the cheapest sequence of prepaid data plans for her. It then reconfirms the prices, and prints a sheet that says what to buy and what to activate on each day. It only reads from the providers, and buys nothing.

## Running it

From the project's top, build the command and start two made-up providers. They serve every example on this page, and stop by themselves after ten minutes, so run these lines again if you come back later.

    stet build
    python3 demo/providers.py 8741 &
    sleep 1
    export PROVIDER_A_URL=http://127.0.0.1:8741/aurora PROVIDER_B_URL=http://127.0.0.1:8741/boreal

In the same shell, ask for a trip through France, Italy and Switzerland:

    tmp/main --today 2027-03-01 -b B3 -b B20 --takes sim --takes esim \
      FR:2027-03-01:2027-03-04:600MB IT:2027-03-05:2027-03-06:0.8GB CH:2027-03-06:2027-03-08:500MB

It prints this, with the first line on standard error:

    dataplans: provider b's plan "Alps 2 GB" has gone from 6.00 to 7.50, so the choice is worked out again
    Buy today, 2027-03-01

    From    Kind    Item              Count  Each    EUR
    Aurora  card    eSIM [esim]           1  1.00   1.00
    Aurora  plan    France 3 GB [fr]      1  8.00   8.00
    Aurora  top-up  Roam 1 GB [roam]      1  3.50   3.50
    Boreal  card    SIM [sim]             1  2.00   2.00
    Boreal  plan    Alps 2 GB [alps]      1  7.50   7.50
    Total                                          22.00

    Day by day

    Date        In   MB  Plan                       To do
    2027-03-01  FR  600  France 3 GB [fr]           Install a new Aurora eSIM.
                                                    Activate the plan. Its last day is 2027-03-07.
    2027-03-02  FR  600  France 3 GB [fr]
    2027-03-03  FR  600  France 3 GB [fr]
    2027-03-04  FR  600  France 3 GB [fr]
    2027-03-05  IT  800  France 3 GB [fr] (abroad)  Top up with 1 x Roam 1 GB [roam].
    2027-03-06  IT  800  France 3 GB [fr] (abroad)
    2027-03-06  CH  500  Alps 2 GB [alps]           Install a new Boreal SIM.
                                                    Activate the plan. Its last day is 2027-03-10.
    2027-03-07  CH  500  Alps 2 GB [alps]
    2027-03-08  CH  500  Alps 2 GB [alps]

Each leg is `COUNTRY:FIRST:LAST:DAILY`, which gives a country, her first and last dates there, and the data that she uses each day. Give `-b` for each of the phone's radio bands, and `--takes` for each kind of card that it takes. If it already has a provider's card, add `--has-card a` or `--has-card b`. If she won't keep cards, add `--no-going-back`. Without `--today`, the sale is on the machine's date. A leg can't end more than 730 days after the day of the sale.

| Exit code | Meaning |
|-|-|
| 0 | The sheet was printed. |
| 1 | No plans cover the trip. The message names the first day that can't be covered. |
| 2 | The command line or a setting is wrong. |
| 3 | A catalog couldn't be read or compared, or the prices couldn't be reconfirmed. |
| 4 | The sheet couldn't be written. |

## Outings

For four days in France with a day in Geneva, type the whole stay and the outing, in either order:

    tmp/main --today 2027-03-01 -b B3 -b B20 --takes sim --takes esim \
      FR:2027-03-01:2027-03-04:600MB CH:2027-03-02:2027-03-02:300MB

The sheet's days are:

    Date        In   MB  Plan              To do
    2027-03-01  FR  600  France 3 GB [fr]  Install a new Aurora eSIM.
                                           Activate the plan. Its last day is 2027-03-07.
    2027-03-02  FR  600  France 3 GB [fr]
    2027-03-02  CH  300  Alps Day [day]    Keep your Aurora card. You go back to it on 2027-03-02.
                                           Install a new Boreal SIM.
                                           Activate the plan. Its last day is 2027-03-02.
    2027-03-02  FR  600  France 3 GB [fr]  Switch to your Aurora card.
                                           Go back to the plan. It has 1800 MB left, and its last day is 2027-03-07.
    2027-03-03  FR  600  France 3 GB [fr]
    2027-03-04  FR  600  France 3 GB [fr]

A leg is an outing if it begins after another leg's first day, and ends before that leg's last day.

- Its first day has the stay's row and then its own, and its last day has its own and then the stay's. Days in between have only its own. Each row needs its leg's full daily use.
- A day trip on a stay's first or last date isn't an outing. For an evening back in the stay's country, the clerk adds a one-day leg.
- A stay may have any number of outings. If one ends on the day that the next begins, she goes straight on, with no row for the stay between them. One-day outings with one date keep the order in which they're typed.
- An outing can't have outings of its own. That's refused, like any other overlap of more than the day of a crossing.
- A date can't come twice in a row in one country, so an outing straight from or back to a stay in the same country is refused.

## Going back to a plan

She may leave a plan waiting, use others meanwhile, and go back to it, as often as she likes and at no cost. The choice is the cheapest within these limits, cards included. Each purchase of a plan counts separately.

- Its days keep counting while it waits. Its data, its limit abroad and its top-ups go on from what she left.
- It never waits through a travel day on which it would be at home.
- It may wait where it has no network for her phone. It may also wait where it would work abroad, but only if she never uses that purchase abroad.
- Only one plan waits at a time. A plan that she activates meanwhile is finished once she goes back.
- It stays on the card that it was activated on, so another plan from that provider needs another card: a free one that she has, or else a new one.

The sheet says which card to keep. On any trip, it numbers a provider's cards if she ends up with several. Here she leaves her French plan waiting while she's in Turkey:

    tmp/main --today 2027-03-01 -b B3 --takes esim \
      FR:2027-03-01:2027-03-02:1GB TR:2027-03-03:2027-03-04:5GB FR:2027-03-05:2027-03-05:1GB

The sheet's days are:

    Date        In    MB  Plan                 To do
    2027-03-01  FR  1000  France 3 GB [fr]     Install a new Aurora eSIM as card 1.
                                               Activate the plan. Its last day is 2027-03-07.
    2027-03-02  FR  1000  France 3 GB [fr]
    2027-03-03  TR  5000  World 10 GB [world]  Keep your Aurora card 1. You go back to it on 2027-03-05.
                                               Install a new Aurora eSIM as card 2.
                                               Activate the plan. Its last day is 2027-04-01.
    2027-03-04  TR  5000  World 10 GB [world]
    2027-03-05  FR  1000  France 3 GB [fr]     Switch to your Aurora card 1.
                                               Go back to the plan. It has 1000 MB left, and its last day is 2027-03-07.

With `--no-going-back`, no plan waits.

## The providers' API

Every call is a GET that returns JSON. A link is resolved against the document that it's in, and has to stay under the provider's URL. Fields marked ? may be left out. Unknown fields are ignored, so a misspelled optional field counts as left out. demo/providers.py has a whole example.

A provider's URL and its links may have a query, such as a key. The calls carry it, but a message names an address only as far as its first `?`. A link can't give another value to a key that's in the provider's URL.

| Document | Fields |
|-|-|
| `/catalog`, and its later pages | `provider`, `currency`, `edition`?, `cards`?, `plans`, `next`? (a link to the next page) |
| A card in it | `id`, `kind` (`sim` or `esim`), `price` |
| A plan in it | `id`, `name`, `price`, `days`, `starts`, `needs_new_card`, `data_mb`, `zone` (a link), `abroad`? with `zone` (a link) and `max_mb`, `top_ups`? (a link) |
| A zone | `networks`, each with `country` and `bands` (a link) |
| Bands | `bands`, such as `["B3", "n78"]` |
| Top-ups | `top_ups`, each with `id`, `name`, `price`, `data_mb`, `works_abroad` and `base_plans` (plans' ids) |
| `/price?kind=KIND&id=ID`, for a `card`, `plan` or `top_up` | `price`, `currency`. The status is 410 if it's no longer sold. |

- A plan lasts `days` calendar days. `starts` says whether the first is the day of its `purchase` or of its `activation`.
- Its data can all be used in `zone`, and up to `max_mb` of it in the zone that's `abroad`.
- A plan that `needs_new_card` takes a card of its own. Any other goes on a free card that she has from that provider, and one is bought if she has none.
- A top-up adds to its base plan's data, and expires with that plan. If it `works_abroad`, it also raises the limit abroad by as much. It can be bought any number of times.
- A provider that's busy may answer 429 with a `Retry-After`. NOTES.md says how long the command waits, and which other failures it tries again.
- An id stands for fixed terms: only its price changes. A card or a top-up may be listed more than once, but never on other terms.
- `edition` is text that changes whenever the list of plans does. It has to be on every page or on none. Without it, a catalog that changes between pages can lose a plan unnoticed.

## How long it takes

The search never settles for a dearer choice to save time. The time grows with the number of plans that could serve a long run of days, and faster than that with the trip's rows. These times are for one choice, and each round of changed prices makes another.

| Trip | Plans | Measured | Tested |
|-|-|-|-|
| Two years through 40 countries, even with a crossing or an outing every day | 1,000, mostly of a month or less | 2 s at most | yes |
| A year, in three legs | 50 year-long ones | 2 s at most | yes |
| A year, with an outing each month | 50 year-long ones | 3 s at most | yes |
| The same two trips | 50 year-long ones, each with its own prices for top-ups | 5 s and 10 s | no |
| The same two trips | 1,000 year-long ones | 27 s and 43 s | no |
| A year, with an outing every day | 50 year-long ones | 27 s | no |
| Two years, with an outing every day | 50 two-year ones | 115 s | no |

After the first row, each plan has seven top-ups, from 1 MB to 100 GB. So expect a wait with hundreds of long plans that have top-ups, or with daily crossings on long plans, and a far longer one with both.

## What's proved, and what's tested

`stet prove --thorough` checks the proofs, and `stet test --thorough --scripts` runs the tests.

### Checked on every run

The search isn't proved, so its answer goes through a check before anything is printed. That check, in src/itinerary.stet, is proved to accept exactly the answers that keep these rules. If the search ever broke one, the command would stop with no sheet.

- Each travel day has one plan, which is still in date and has a network there on one of the phone's bands.
- She never uses more data than she has activated on that plan, in all or abroad.
- Each top-up is on one of its base plans, and ends with it.
- Each plan is on a card that she already has, or on a new one that the phone takes.
- A plan only waits within the limits above, and never with `--no-going-back`.
- Each plan, top-up and card is in its own provider's catalog, on those terms and at the listed or quoted price.

### Proved

These hold for every run that doesn't panic.

- The trip's rows are the days of its legs, in order of date and each with its leg's full daily use, except the days of a stay that she spends wholly on an outing. She wakes on the leg where she went to sleep, and a date only comes again across a border.
- Legs that have been read are refused only for a date that's out of range, an overlap that this page rules out, or too much data.
- Every plan that was read and has a network on the trip is kept, with its price and terms, and none is made up. That the right cards and top-ups are kept is only tested. Within a reading, an id never stands for two plans, two kinds of card or top-ups that add different data.
- When a catalog's document can't be read, or its link is bad, the address in the message has no query.
- The offer is for the trip and the phone that were given, and the sheet is made from it.
- The bill has each card, plan and top-up that she uses, as often as she buys it, and nothing else. The total is their sum. The data left on a plan is its own and its top-ups so far, less what she has used.
- Everything on the bill was just quoted by its own provider at the bill's price, and had no other price in the catalogs that the offer was chosen from.
- When the bill changes, the choice is made from a new reading of the catalogs. An item's latest quote replaces every price shown for it until then, a withdrawn item is left out, and nothing else is altered.

The check and the proofs start from what the program has read, and end before the sheet is laid out. So they wouldn't catch a misread command line, catalog or quote, or a wrong word or figure on the sheet.

### Only tested

- That the choice is the cheapest is only tested. So is how ties are settled, and that a trip is refused only when no plans cover it. On small random trips, the search and the whole command are compared with a model that tries every choice.
- The printed bill and sheet are followed by a test traveler, who pays and then does only what she's told. She checks her data, her cards and the day of each top-up.
- Reading the command line, the catalogs and the quotes is tested against fake providers, whose catalogs change, lag behind their prices or are damaged.
- The same providers stall, fail and limit their rate, to test when a call is tried again. Other tests check that steady prices end in a sale, and that prices that never hold end in a refusal.
- The order of one-day legs with one date is only tested, and so is that a refusal names the right legs, as they were typed.
- Apart from the addresses above, it's only tested that no message shows a query. A provider's own names, ids, currency and paths are printed as it sent them, so a key that it put in one of those would show.
- The scripts in test/ allow 15 s for each trip that's marked as tested under "How long it takes", and 200 MB for 1,000 plans that share one large document. No model says that the choice is the cheapest at those sizes.
