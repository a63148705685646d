# Data Plans for the Journey

This is a command for the clerk at an airport counter. A traveler describes her trip and her phone, and the command reads two providers' catalogs and finds the cheapest sequence of prepaid data plans for her. It then reconfirms the prices, and prints a sheet that says what to buy and what to activate on each day. It only reads from the providers, and buys nothing.

## Running it

From the project's top, build the command and start two made-up providers. They serve every example on this page, and stop by themselves after ten minutes, so run these lines again if you come back later.

    stet build
    python3 demo/providers.py 8741 &
    sleep 1
    export PROVIDER_A_URL=http://127.0.0.1:8741/aurora PROVIDER_B_URL=http://127.0.0.1:8741/boreal

In the same shell, ask for a trip through France, Italy and Switzerland:

    tmp/main --today 2027-03-01 -b B3 -b B20 --takes sim --takes esim \
      FR:2027-03-01:2027-03-04:600MB IT:2027-03-05:2027-03-06:0.8GB CH:2027-03-06:2027-03-08:500MB

It prints this, with the first line on standard error:

    dataplans: provider b's plan "Alps 2 GB" has gone from 6.00 to 7.50, so the choice is worked out again
    Buy today, 2027-03-01

    From    Kind    Item              Count  Each    EUR
    Aurora  card    eSIM [esim]           1  1.00   1.00
    Aurora  plan    France 3 GB [fr]      1  8.00   8.00
    Aurora  top-up  Roam 1 GB [roam]      1  3.50   3.50
    Boreal  card    SIM [sim]             1  2.00   2.00
    Boreal  plan    Alps 2 GB [alps]      1  7.50   7.50
    Total                                          22.00

    Day by day

    Date        In   MB  Plan                       To do
    2027-03-01  FR  600  France 3 GB [fr]           Install a new Aurora eSIM.
                                                    Activate the plan. Its last day is 2027-03-07.
    2027-03-02  FR  600  France 3 GB [fr]
    2027-03-03  FR  600  France 3 GB [fr]
    2027-03-04  FR  600  France 3 GB [fr]
    2027-03-05  IT  800  France 3 GB [fr] (abroad)  Top up with 1 x Roam 1 GB [roam].
    2027-03-06  IT  800  France 3 GB [fr] (abroad)
    2027-03-06  CH  500  Alps 2 GB [alps]           Install a new Boreal SIM.
                                                    Activate the plan. Its last day is 2027-03-10.
    2027-03-07  CH  500  Alps 2 GB [alps]
    2027-03-08  CH  500  Alps 2 GB [alps]

Each leg is `COUNTRY:FIRST:LAST:DAILY`, which gives a country, her first and last dates there, and the data that she uses each day. Give `-b` for each of the phone's radio bands, and `--takes` for each kind of card that it takes. If it already has a provider's card, add `--has-card a` or `--has-card b`. If she won't keep cards, add `--no-going-back`. Without `--today`, the sale is on the machine's date. A leg can't end more than 730 days after the day of the sale.

| Exit code | Meaning |
|-|-|
| 0 | The sheet was printed. |
| 1 | No plans cover the trip. The message names the first day that can't be covered. |
| 2 | The command line or a setting is wrong. |
| 3 | A catalog couldn't be read or compared, or the prices couldn't be reconfirmed. |
| 4 | The sheet couldn't be written. |

## Outings

For four days in France with a day in Geneva, type the whole stay and the outing, in either order:

    tmp/main --today 2027-03-01 -b B3 -b B20 --takes sim --takes esim \
      FR:2027-03-01:2027-03-04:600MB CH:2027-03-02:2027-03-02:300MB

The sheet's days are:

    Date        In   MB  Plan              To do
    2027-03-01  FR  600  France 3 GB [fr]  Install a new Aurora eSIM.
                                           Activate the plan. Its last day is 2027-03-07.
    2027-03-02  FR  600  France 3 GB [fr]
    2027-03-02  CH  300  Alps Day [day]    Keep your Aurora card. You go back to it on 2027-03-02.
                                           Install a new Boreal SIM.
                                           Activate the plan. Its last day is 2027-03-02.
    2027-03-02  FR  600  France 3 GB [fr]  Switch to your Aurora card.
                                           Go back to the plan. It has 1800 MB left, and its last day is 2027-03-07.
    2027-03-03  FR  600  France 3 GB [fr]
    2027-03-04  FR  600  France 3 GB [fr]

A leg is an outing if it begins after another leg's first day, and ends before that leg's last day.

- Its first day has the stay's row and then its own, and its last day has its own and then the stay's. Days in between have only its own. Each row needs its leg's full daily use.
- A day trip on a stay's first or last date isn't an outing. For an evening back in the stay's country, the clerk adds a one-day leg.
- A stay may have any number of outings. If one ends on the day that the next begins, she goes straight on, with no row for the stay between them. One-day outings with one date keep the order in which they're typed.
- An outing can't have outings of its own. That's refused, like any other overlap of more than the day of a crossing.
- A date can't come twice in a row in one country, so an outing straight from or back to a stay in the same country is refused.

## Going back to a plan

She may leave a plan waiting, use others meanwhile, and go back to it, as often as she likes and at no cost. The choice is the cheapest within these limits, cards included. Each purchase of a plan counts separately.

- Its days keep counting while it waits. Its data, its limit abroad and its top-ups go on from what she left.
- It never waits through a travel day on which it would be at home.
- It may wait where it has no network for her phone. It may also wait where it would work abroad, but only if she never uses that purchase abroad.
- Only one plan waits at a time. A plan that she activates meanwhile is finished once she goes back.
- It stays on the card that it was activated on, so another plan from that provider needs another card: a free one that she has, or else a new one.

The sheet says which card to keep. On any trip, it numbers a provider's cards if she ends up with several. Here she leaves her French plan waiting while she's in Turkey:

    tmp/main --today 2027-03-01 -b B3 --takes esim \
      FR:2027-03-01:2027-03-02:1GB TR:2027-03-03:2027-03-04:5GB FR:2027-03-05:2027-03-05:1GB

The sheet's days are:

    Date        In    MB  Plan                 To do
    2027-03-01  FR  1000  France 3 GB [fr]     Install a new Aurora eSIM as card 1.
                                               Activate the plan. Its last day is 2027-03-07.
    2027-03-02  FR  1000  France 3 GB [fr]
    2027-03-03  TR  5000  World 10 GB [world]  Keep your Aurora card 1. You go back to it on 2027-03-05.
                                               Install a new Aurora eSIM as card 2.
                                               Activate the plan. Its last day is 2027-04-01.
    2027-03-04  TR  5000  World 10 GB [world]
    2027-03-05  FR  1000  France 3 GB [fr]     Switch to your Aurora card 1.
                                               Go back to the plan. It has 1000 MB left, and its last day is 2027-03-07.

With `--no-going-back`, no plan waits.

## The providers' API

Every call is a GET that returns JSON. A link is resolved against the document that it's in, and has to stay under the provider's URL. Fields marked ? may be left out. Unknown fields are ignored, so a misspelled optional field counts as left out. demo/providers.py has a whole example.

A provider's URL and its links may have a query, such as a key. The calls carry it, but a message names an address only as far as its first `?`. A link can't give another value to a key that's in the provider's URL.

| Document | Fields |
|-|-|
| `/catalog`, and its later pages | `provider`, `currency`, `edition`?, `cards`?, `plans`, `next`? (a link to the next page) |
| A card in it | `id`, `kind` (`sim` or `esim`), `price` |
| A plan in it | `id`, `name`, `price`, `days`, `starts`, `needs_new_card`, `data_mb`, `zone` (a link), `abroad`? with `zone` (a link) and `max_mb`, `top_ups`? (a link) |
| A zone | `networks`, each with `country` and `bands` (a link) |
| Bands | `bands`, such as `["B3", "n78"]` |
| Top-ups | `top_ups`, each with `id`, `name`, `price`, `data_mb`, `works_abroad` and `base_plans` (plans' ids) |
| `/price?kind=KIND&id=ID`, for a `card`, `plan` or `top_up` | `price`, `currency`. The status is 410 if it's no longer sold. |

- A plan lasts `days` calendar days. `starts` says whether the first is the day of its `purchase` or of its `activation`.
- Its data can all be used in `zone`, and up to `max_mb` of it in the zone that's `abroad`.
- A plan that `needs_new_card` takes a card of its own. Any other goes on a free card that she has from that provider, and one is bought if she has none.
- A top-up adds to its base plan's data, and expires with that plan. If it `works_abroad`, it also raises the limit abroad by as much. It can be bought any number of times.
- A provider that's busy may answer 429 with a `Retry-After`. NOTES.md says how long the command waits, and which other failures it tries again.
- An id stands for fixed terms: only its price changes. A card or a top-up may be listed more than once, but never on other terms.
- `edition` is text that changes whenever the list of plans does. It has to be on every page or on none. Without it, a catalog that changes between pages can lose a plan unnoticed.

## How long it takes

The search never settles for a dearer choice to save time. The time grows with the number of plans that could serve a long run of days, and faster than that with the trip's rows. These times are for one choice, and each round of changed prices makes another.

| Trip | Plans | Measured | Tested |
|-|-|-|-|
| Two years through 40 countries, even with a crossing or an outing every day | 1,000, mostly of a month or less | 2 s at most | yes |
| A year, in three legs | 50 year-long ones | 2 s at most | yes |
| A year, with an outing each month | 50 year-long ones | 3 s at most | yes |
| The same two trips | 50 year-long ones, each with its own prices for top-ups | 5 s and 10 s | no |
| The same two trips | 1,000 year-long ones | 27 s and 43 s | no |
| A year, with an outing every day | 50 year-long ones | 27 s | no |
| Two years, with an outing every day | 50 two-year ones | 115 s | no |

After the first row, each plan has seven top-ups, from 1 MB to 100 GB. So expect a wait with hundreds of long plans that have top-ups, or with daily crossings on long plans, and a far longer one with both.

## What's proved, and what's tested

**Checked on every run, by a check that's proved** to accept exactly the itineraries that keep these rules (src/itinerary.stet):
- Each travel day has one plan, which has a network in that country on one of the phone's bands.
- By the end of each day she has used no more data than she has activated on that purchase of a plan, in all and abroad. That counts its days both before and after any wait.
- No plan or top-up is used after the plan's last day, however long it has waited.
- Each top-up is on a plan that lists it, and that it names as a base plan.
- Each plan has a new card that the phone takes, or may go on a card that she has by then.
- A plan only waits where the limits above let it, and never with `--no-going-back`. One that's activated meanwhile is on another card, and doesn't wait.
- Each plan, with its top-ups, and each card is in its own provider's catalog, on those terms and at the listed or reconfirmed price.

If the search ever broke one of these, the command would stop with no sheet.

**Proved,** for runs that don't panic:

The trip's rows (src/trip.stet, src/visits.stet)
- The trip has each day of each leg, with that leg's full daily use, and no other day. Only the days of a stay that she spends wholly on an outing are left out.
- On an outing's day, the stay has one row if she wakes there, and one if she goes to sleep there.
- The rows are in order of date. The leg where she spends a night has the last row before that night and the first row after it. The order of one-day legs or outings with one date is only tested.
- When a date comes again, she's in another country than on the row before.
- No day is before the sale, or more than 730 days after it.
- Legs are refused only for a date outside that range, an overlap that's neither a crossing nor an outing, an outing inside an outing, one date twice in a row in one country, or too much data. Which legs the message names is only tested.

The catalogs (src/provider.stet, src/links.stet)
- Of the plans that were read, each one with a network on the trip is kept, with its price and terms, and none is made up. That the right cards and top-ups are kept is only tested.
- In one reading of a catalog, no two plans have one id. Cards with one id are of one kind, and top-ups with one id add the same data, at home and abroad. That a good catalog is accepted is only tested.
- When a catalog's document can't be read, or its link is bad, the address in the message has no query. The rest of that message, and all other messages, are only tested.

The offer (src/main.stet, src/itinerary.stet, src/bill.stet)
- It's for that trip and the phone that was given, and it obeys `--no-going-back`. The sheet is made from that offer.
- While a plan waits, no other plan is used on its card, and no other waits.
- The data left on a plan is its own and its top-ups so far, less what she has used. It's never negative.
- The bill has each card, plan and top-up that she uses, under its provider, at its price and as often as she uses it. A plan counts once for each activation, however often she goes back to it. The bill has nothing else, and the total is their sum.

The prices (src/counter.stet, src/corrections.stet)
- An offer is only made if each thing on its bill was just asked about at its own provider, and came back at the bill's price.
- Nothing on the bill had any other price, under any plan, in the catalogs that the offer was chosen from.
- After a change to the bill, the choice is made from a new reading of the catalogs. An item's latest quote counts in place of every price that had been listed or billed for it by then, a withdrawn item is left out, and nothing else is altered.

**Where the check and the proofs stop.** They start from what the program has read, so they wouldn't catch a misread command line, a skipped provider or page, or a misread zone, band, top-up or quote. They end before the sheet is laid out, so they don't cover its printed words and figures. And they don't say that the offer is the cheapest, or that one is made whenever it could be.

**Only tested:**
- That the choice is the cheapest, that a tie goes to fewer plans and then to going back fewer times, and that a refusal is right and names the right day. It's compared with a model that gives each purchase every set of days, on 5,000 small random trips with and without going back. On 8,000 more, where going back often pays, it also has to cost no more than with `--no-going-back`.
- The exact order of a trip's rows, and that a refusal for an overlap names two legs that clash. Both are compared with a model that lives through each date, on 50,000 random sets of legs, with and without outings.
- The printed bill and sheet. For 15,000 random trips, whenever there's an offer, a test traveler pays the bill and does only what the sheet says. She has to have data on each day, use all that she paid for, and never meet a name that could mean two things. She only goes back to a plan if she was told to keep its card, and she checks the date, the data left, the cards' numbers and which free card each plan takes.
- When each top-up is activated. The traveler works out each one's day by the rule in NOTES.md, on those sheets and on 3,000 more whose plan has both kinds. Another test checks that the days have exactly the top-ups that were chosen.
- Parsing the command line, and reading pages, zones, bands, cards, top-ups and prices over HTTP. The whole command is compared with the model, and its sheet is followed, on 1,500 random pairs of catalogs, on 1,800 where prices change or items are withdrawn, and on 600 whose lists disagree about a price and change between readings. Other tests have providers that change, stall, fail and send damaged documents.
- That a refusal shows its legs as they were typed, on 3,000 random sets of legs in various spellings.
- That no message shows a query, and that the calls still carry theirs. Each kind of link and call is tried with keys, and made to fail in several ways. A provider's own names, ids, currency and paths are printed as it sent them, so a key that it put in one of those would show.
- That steady prices end in a sale however many the catalogs have wrong, and that prices that never hold end in a refusal.
- Which failures are tried again, and how long a call waits. Each status from 300 to 599 is tried, and so are random runs of failures, and providers that answer only one to seven calls a second.
- That the top-ups are the cheapest when their sizes differ widely. They're compared with a plain table, for top-ups of 1 to 250 MB.
- Size: the scripts in test/ allow 15 s for each trip that's marked as tested under "How long it takes". Four of those have their totals checked, but no model says that the choice is the cheapest at those sizes. A catalog of 1,000 plans that share one large zone or list of top-ups takes under 200 MB.
