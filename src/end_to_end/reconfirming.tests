// Reconfirming the bill, and choosing again when a price has changed.
import server/scenarios { FakeResponse, Peers, set_peer }
import ../catalog { Card, Catalog, Money, Plan, Price, TopUp }
import ../main { at_counter }
import ../samples
import ./clerk { ask, bought, esim_phone, expect_refusal, march_legs, sim_phone, three_days, total }
import ./fake_providers { Edit, alps, aurora, france, publish, rewrite, usual_providers }

with scenarios
with Peers = usual_providers()

test "everything on the bill is reconfirmed, and nothing else" {
  at_counter(() => {
    _ = ask()
    expect Peers.quoted == ["a card e", "a plan week", "a top_up more"]
  })
}

// The catalog goes on listing the old price in these tests, unless they edit it.
table Repricing    | item: Str       | now: Int? | total: Str {
  small_rise       | "a plan week"   | 11        | "15.00"
  large_rise       | "a plan week"   | 13        | "16.00"
  fall             | "a plan week"   | 4         | "8.00"
  dearer_card      | "a card e"      | 9         | "16.00"
  dearer_top_up    | "a top_up more" | 4         | "15.00"
  plan_withdrawn   | "a plan week"   | none      | "16.00"
  card_withdrawn   | "a card e"      | none      | "16.00"
  top_up_withdrawn | "a top_up more" | none      | "16.00"
}

test "a new price has the choice worked out again" {
  at_counter(() => {
    repricing = each(Repricing.all)
    Peers.prices[repricing.item] = [repricing.now]
    run = ask()
    expect total(run) == repricing.total and run.stderr.lines().size == 1
  })
}

test "the clerk is told of an item that's withdrawn" {
  at_counter(() => {
    Peers.prices["a top_up more"] = [none]
    expect ask().stderr.contains(`provider a's top-up "500 MB" is no longer sold`)
  })
}

test "the second choice is reconfirmed too, and the first can win again" {
  at_counter(() => {
    Peers.prices["a plan week"] = [13]
    Peers.prices["b plan week"] = [20]
    run = ask()
    expect total(run) == "17.00"
    expect run.stderr == """
      dataplans: provider a's plan Week has gone from 10.00 to 13.00, so the choice is worked out again
      dataplans: provider b's plan Europe has gone from 14.00 to 20.00, so the choice is worked out again

      """
  })
}

test "provider b's cards and top-ups are corrected as provider a's are" {
  at_counter(() => {
    rewrite("b/catalog", `"data_mb":5000`, `"data_mb":1000,"top_ups":"more"`)
    Peers.documents["b/more"] = Peers.documents["a/top-ups/all"]
    Peers.prices["b card s"] = [4]
    Peers.prices["b top_up more"] = [1]
    run = ask(phone: "-b n78 --takes sim")
    expect total(run) == "19.00" and run.stderr.lines().size == 2
  })
}

test "a price that held in one round is asked for again in the next" {
  at_counter(() => {
    Peers.prices["a plan week"] = [8]
    Peers.prices["a card e"] = [1, 2]
    expect total(ask()) == "13.00" and Peers.calls["a/catalog"] == 3
  })
}

test "after a change, the catalogs' newer prices count" {
  at_counter(() => {
    Peers.prices["a plan week"] = [30, 2]
    Peers.edits = [
      Edit { after: "a/pages/2", key: "a/pages/2", from: `"price":10`, to: `"price":2` },
    ]
    expect total(ask()) == "5.00"  // Two weeks now cost less than one and a top-up.
  })
}

test "a price in another currency doesn't reconfirm one" {
  at_counter(() => {
    for key in ["a/catalog", "a/pages/2", "b/catalog"] { rewrite(key, "EUR", "USD") }
    expect_refusal(ask(), 3, "it's in EUR, and not USD")
  })
}

test "whatever fails, the sheet has the true cheapest price or isn't printed" {
  at_counter(() => {
    Peers.prices["a plan week"] = [11]
    set_peer(each("a", "b"), :flaky(20))
    run = simulate(() => ask())
    match run.exit_code {
      0 => expect total(run) == "15.00"
      2 => expect_refusal(run, 2, "the time zone's file can't be read")
      4 => expect run.stderr.contains("the sheet is incomplete")
      137 | 143 => expect run.stdout == "" or total(run) == "15.00"  // The simulation ended it.
      else => expect run.exit_code == 3 and run.stdout == ""
    }
  })
}

// ## Prices that never hold

test "nothing is offered at a price that doesn't hold" {
  at_counter(() => {
    Peers.prices["a plan week"] = List.filled_by(100, turn => some(1 + turn % 2))
    expect_refusal(ask(), 3, "prices were still changing")

    _ = Peers.prices.swap_remove("a plan week")
    expect_refusal(ask(), 3, "can't reconfirm the price of provider a's plan week")

    Peers.prices["a plan week"] = [none]
    Peers.prices["b plan week"] = [none]
    expect_refusal(ask(), 1, "no plan covers FR")
  })
}

test "a price may change twenty times, and no more" {
  at_counter(() => {
    Peers.prices["a plan week"] = List.filled_by(20, turn => some(1 + turn % 2))
    expect total(ask()) == "5.00"

    Peers.prices["a plan week"] = List.filled_by(21, turn => some(1 + turn % 2))
    expect_refusal(ask(), 3, "prices were still changing")
  })
}

test "a catalog that has a new bait at each reading is given up" {
  at_counter(() => {
    page = Peers.documents["a/pages/2"].replace(`"price":10`, `"price":1`)
    Peers.mishaps["a/pages/2"] =
      List.filled_by(100, turn => FakeResponse { body: page.replace(`"week"`, "\"{turn}\"") })
    for turn in 0..100 { Peers.prices["a plan {turn}"] = [none] }
    expect_refusal(ask(), 3, "prices were still changing")
    expect Peers.calls["a/catalog"] == 21
  })
}

// ## Catalogs that are far behind their prices

test "a rise in every one of 25 plans still ends in a sale" {
  at_counter(() => {
    plans = List.filled_by(25, at => samples.plan("{at}", 10))
    publish([samples.catalog_of(:a, plans)])
    for plan in plans { Peers.prices["a plan {plan.id}"] = [11] }
    expect total(ask("FR:2027-03-01:2027-03-01:1GB", sim_phone)) == "16.00"
  })
}

test "a rise in every one of 25 cards or top-ups still ends in a sale" {
  at_counter(() => {
    cards = List.filled_by(25, at => Card { ..samples.sim_card(), id: "{at}" })
    top_ups = List.filled_by(25, at => TopUp { ..samples.top_up(1000, 5), id: "{at}" })
    seller = Catalog {
      ..samples.catalog_of(:a, [Plan { ..samples.plan("week", 10), top_ups }]),
      cards,
    }

    publish([seller])
    kind = each("card", "top_up")
    for at in 0..25 { Peers.prices["a {kind} {at}"] = [6] }
    expect total(ask("FR:2027-03-01:2027-03-01:2GB", sim_phone)) == "21.00"
  })
}

// ## Top-ups that are listed more than once

// Each plan has 14 days, 1,000 MB and a list of its own with the top-up Extra. `lists` has each
// one's id, its price and Extra's price in its list.
fn publish_extras(lists: [(Text, Price, Price)]) {
  base_plans = Frozen.of(lists.map(each => each.0))
  extra = TopUp {
    ..samples.top_up(1000, 0, works_abroad: false),
    id: "x",
    name: "Extra",
    base_plans,
  }

  plans = lists.map(((id, price, listed)) => Plan {
    ..samples.plan(id, price),
    days: 14,
    abroad: Frozen.of([]),
    top_ups: [TopUp { ..extra, price: listed }],
  })

  publish([aurora(plans)])
}

table TwoLists    | small: Price | large: Price | quote: Int | total: Str | reports: Int {
  both_lag        | 8            | 5            | 2          | "16.00"    | 1
  small_lags      | 8            | 2            | 2          | "16.00"    | 0
  large_lags      | 2            | 8            | 2          | "16.00"    | 0
  large_is_a_bait | 8            | 2            | 8          | "28.00"    | 1
}

test "a top-up's quote counts under every plan, whether or not it differs from the bill" {
  at_counter(() => {
    lists = each(TwoLists.all)
    publish_extras([("small", 10, lists.small), ("large", 14, lists.large)])
    Peers.prices["a top_up x"] = [lists.quote]
    run = ask(three_days, esim_phone)
    expect (total(run), bought(run)) == (lists.total, "eSIM small Extra")
    expect run.stdout.lines()
      .any(line => line.words().list().join(" ").contains("[x] 2 {lists.quote}.00"))
    expect run.stderr.lines().size == lists.reports
  })
}

test "a steady price is one change, however many old ones are listed" {
  at_counter(() => {
    publish_extras(List.filled_by(21, at => ("{at}", Price(10), Price(Money.units(200 + at)))))
    Peers.prices["a top_up x"] = [3]
    run = ask(three_days, esim_phone)
    expect total(run) == "18.00"
    expect run.stderr
      == "dataplans: provider a's top-up Extra has gone from 2.00 to 3.00, so the choice is worked out again\n"
  })
}

test "the catalogs aren't read again if the bill has held" {
  at_counter(() => {
    publish_extras([("small", 10, 8), ("large", 14, 2)])
    expect total(ask(three_days, esim_phone)) == "16.00" and Peers.calls["a/catalog"] == 1
  })
}

test "a catalog that comes to show an earlier quote is still behind the latest" {
  at_counter(() => {
    Peers.documents_by_reading = [8, 8, 7].map(listed => {
      publish_extras([("small", 10, Money(listed)), ("large", 14, 8)])
      Peers.documents
    })

    Peers.prices["a top_up x"] = [7, 2]
    run = ask(three_days, esim_phone)
    expect total(run) == "16.00" and run.stderr.lines().size == 2
  })
}

test "a top-up that's on the bill at two prices is asked about once, and is one change" {
  at_counter(() => {
    extra = TopUp { ..france().top_ups[0], base_plans: Frozen.of(["fr", "ch"]) }
    plans: List<Plan> = [
      Plan { ..france(), data_mb: 0, top_ups: [extra] },
      Plan { ..alps(), data_mb: 0, top_ups: [TopUp { ..extra, price: 4 }] },
    ]

    publish([aurora(plans)])
    Peers.prices["a top_up x"] = [5]
    run = ask(march_legs("FR 1-1, CH 2-2"), esim_phone)
    expect total(run) == "38.00" and run.stderr.lines().size == 1
    expect Peers.quoted.count(item => item == "a top_up x") == 2  // That's once in each round.
  })
}
