// Runs the command on random trips and catalogs. The model in src/cheapest.tests says what the
// total has to be, and the traveler in src/traveler.tests follows the sheet.
import random
import server/scenarios { CommandResult, Peers }
import ../catalog { Card, Catalog, Money, Plan, Price, TopUp }
import ../cheapest
import ../main { at_counter }
import ../samples
import ../traveler
import ../trip { Provider, Trip }
import ../worlds
import ./clerk { ask }
import ./fake_providers { listings, publish_at_random, repriced, usual_providers }

with scenarios
with Peers = usual_providers()

fn ask_about(journey: Trip) -> CommandResult {
  phone = journey.phone.bands.map(band => "-b {band}")
    + journey.phone.takes.map(kind => "--takes {kind.name}")
    + journey.phone.cards.map(seller => "--has-card {seller.name}")
  legs = journey.days.map(day => "{day.country}:{day.date}:{day.date}:{day.mb}MB")
  ask(legs.join(" "), phone.join(" "), if journey.may_go_back { "" } else { "--no-going-back" })
}

// Expects the model's lowest price on a sheet that can be followed, or else a refusal.
fn expect_cheapest(run: CommandResult, journey: Trip, catalogs: [Catalog], seed: Int) {
  expected: Money = cheapest.lowest_total(journey, catalogs) else {
    expect (seed, run.exit_code, run.stdout) == (seed, 1, "")
    return
  }

  expect (seed, run.exit_code) == (seed, 0)
  paid = traveler.follow(run.stdout, journey, catalogs) catch mishap {
    panic("with seed {seed}, {mishap} on this sheet:\n{run.stdout}")
  }

  expect (seed, paid) == (seed, expected)
}

test "nothing that a provider lists is lost on the way to the sheet" {
  at_counter(() => {
    var sold = 0, never_at_home = 0
    for seed in 0..1500 {
      var rng = random.new(u64(seed))
      journey = worlds.any_trip(edit rng)
      catalogs = worlds.any_catalogs(edit rng)
      publish_at_random(edit rng, catalogs)
      run = ask_about(journey)
      expect_cheapest(run, journey, catalogs, seed)
      if run.exit_code == 0 { sold += 1 }
      if run.stdout.count("(abroad)") == journey.days.size { never_at_home += 1 }
    }

    // The worlds have to be varied enough to show something.
    expect sold > 500 and never_at_home > 100
  })
}

// ## Prices that aren't as they're listed

// Gives some items a price that their catalog doesn't show, and withdraws a few.
fn reprice(edit rng: random.Rng) {
  for item in Peers.prices.keys() {
    match rng.below(8) {
      0 => Peers.prices[item] = [none]
      1 | 2 => Peers.prices[item] = [rng.below(15)]
      else => {}
    }
  }
}

// The price of an item to someone who has asked about these. It's none if that's withdrawn.
fn known_price(item: Str, listed: Price, asked: [Text]) -> Price? {
  if not asked.has(item) { return listed }
  Money(try Peers.prices[item][0])
}

fn as_known(seller: Catalog, asked: [Text]) -> Catalog {
  repriced(seller, (item, listed) => known_price(item, listed, asked))
}

test "whichever prices change, the sheet is the cheapest at the prices that were quoted" {
  set_time_limit(120s)
  at_counter(() => {
    var changes = Map<Text, Int>()
    for seed in 0..1500 {
      var rng = random.new(u64(seed))
      journey = worlds.any_trip(edit rng)
      listed = worlds.any_catalogs(edit rng)
      publish_at_random(edit rng, listed)
      reprice(edit rng)
      run = ask_about(journey)
      expect_cheapest(run, journey, listed.map(seller => as_known(seller, Peers.quoted)), seed)
      if run.exit_code == 0 {
        real = listed.map(seller => as_known(seller, Peers.prices.keys()))
        expect traveler.follow(run.stdout, journey, real) succeeds
      }

      // A price only changes once here, so a second report would mean that it was forgotten.
      reports = run.stderr.lines().filter(line => line.ends_with("worked out again"))
      changed = Set.of(listed.flat_map(listings))
        .filter(((item, price)) => known_price(item, price, Peers.quoted) != price)

      expect (seed, reports.size) == (seed, changed.size)
      for (item, _) in changed { changes.increment(item.cut_last(' ').0) }
    }

    // Each provider's cards, plans and top-ups have to change often enough to show something.
    expect changes.size == 6 and changes.all((_, count) => count > 50)
  })
}

test "the whole command goes back where that's cheapest, unless it's told not to" {
  may_go_back = each(false, true)
  at_counter(() => {
    var went_back = 0
    for seed in 0..300 {
      var rng = random.new(u64(seed))
      journey = Trip { ..worlds.any_trip(edit rng, max_days: 8), may_go_back }
      listed = worlds.local_catalogs(edit rng)
      publish_at_random(edit rng, listed)
      reprice(edit rng)
      run = ask_about(journey)
      expect_cheapest(run, journey, listed.map(seller => as_known(seller, Peers.quoted)), seed)
      if run.stdout.contains("Go back") { went_back += 1 }
    }

    expect if may_go_back { went_back > 30 } else { went_back == 0 }
  })
}

fn long_catalog(edit rng: random.Rng, seller: Provider) -> Catalog {
  plans = List.filled_by(rng.below(30), at => Plan {
    ..samples.plan("{at}", Money(rng.below(10))),
    days: 1 + rng.below(3),
    data_mb: rng.below(8),
    home: Frozen.of(["FR", "IT", "CH"].map(country => samples.network(country))),
  })

  top_ups = List.filled_by(rng.below(15), at => TopUp {
    ..samples.top_up(1 + at, Money(rng.below(10))),
    base_plans: Frozen.of(plans.map(plan => plan.id)),
  })

  cards = List.filled_by(1 + rng.below(10), at => Card { ..samples.sim_card(), id: "{at}" })
  Catalog { ..samples.catalog_of(seller, plans.map(plan => Plan { ..plan, top_ups })), cards }
}

// No price falls here, so nothing that she wasn't quoted can be cheaper than it's listed.
test "if prices are steady, the sheet is the cheapest however many the catalogs have wrong" {
  at_counter(() => {
    var long_runs = 0
    for seed in 0..30 {
      var rng = random.new(u64(seed))
      journey = worlds.any_trip(edit rng, max_days: 2)
      listed = Provider.all.map(seller => long_catalog(edit rng, seller))
      publish_at_random(edit rng, listed)
      for item in Peers.prices.keys() {
        Peers.prices[item] = [if rng.below(5) == 0 { none } else { 10 + rng.below(10) }]
      }

      run = ask_about(journey)
      real = listed.map(seller => as_known(seller, Peers.prices.keys()))
      expect_cheapest(run, journey, real, seed)
      if Peers.calls["a/catalog"] > 25 { long_runs += 1 }
    }

    // The worlds have to take enough rounds to show something.
    expect long_runs > 5
  })
}

// ## Lists that disagree, and change between readings

// The same catalog with some cards listed twice, and with each listing at a price of its own.
fn scrambled(edit rng: random.Rng, seller: Catalog) -> Catalog {
  var listed = Catalog {
    ..seller,
    cards: seller.cards + seller.cards.filter(_ => rng.below(2) == 0),
  }

  for edit card in listed.cards { card.price = Money(rng.below(6)) }
  for edit plan in listed.plans {
    if rng.below(3) == 0 { plan.price = Money(rng.below(12)) }
    for edit top_up in plan.top_ups { top_up.price = Money(rng.below(6)) }
  }

  listed
}

// Whether any of these readings has the item at this price.
fn is_listed(readings: [List<Catalog>], item: Str, price: Price) -> Bool {
  readings.any(catalogs => catalogs.any(seller => listings(seller).has((Text(item), price))))
}

test "a quote counts for every price listed until then, and a price that comes later is newer" {
  set_time_limit(120s)
  at_counter(() => {
    var unreported = 0, newer = 0
    for seed in 0..600 {
      var rng = random.new(u64(seed))
      journey = worlds.any_trip(edit rng, max_mb: 8)
      real = worlds.rival_catalogs(edit rng)
      readings = List.filled_by(1 + rng.below(3), _ => real.map(each => scrambled(edit rng, each)))
      Peers.documents_by_reading = readings.map(catalogs => {
        publish_at_random(edit rng, catalogs)
        Peers.documents
      })

      if rng.below(2) == 0 { reprice(edit rng) }
      run = ask_about(journey)

      read = readings.first_items(Peers.calls["a/catalog"])
      known = read[read.size - 1].map(seller => repriced(seller, (item, listed) => {
        count = Peers.quoted_after.get(item) else return listed
        if is_listed(read.first_items(count), item, listed) {
          return known_price(item, listed, [item])
        }

        newer += 1
        listed
      }))

      expect_cheapest(run, journey, known, seed)

      // The real prices are steady, so each changes at most once for each reading.
      reports = run.stderr.count("worked out again")
      expect (seed, reports <= Peers.quoted_after.size * readings.size) == (seed, true)
      if reports == 0 and Peers.quoted.size > Peers.quoted_after.size { unreported += 1 }
    }

    // The worlds have to be varied enough to show something.
    expect unreported > 20 and newer > 100
  })
}
