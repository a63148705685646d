// Compares the search with a model that tries every sequence of plans, cards and top-ups. The model
// is written from the rules in README.md, and calls none of the program's functions.
import random
import ./catalog { Catalog, Money, Network, Plan, TopUp }
import ./search
import ./trip { Provider, TravelDay, Trip }
import ./worlds

// ## The model

// Returns none if no sequence covers the trip.
pub fn lowest_total(trip: Trip, catalogs: [Catalog]) -> Money? {
  (try best(trip, catalogs, trip.days, trip.phone.cards)).0
}

// The lowest price for `days`, and the fewest plans at that price, when she already has cards from
// the providers in `held`.
fn best(trip: Trip, catalogs: [Catalog], days: [TravelDay], held: [Provider]) -> (Money, Int)? {
  if days.is_empty() { return (0, 0) }
  var totals = List<(Money, Int)>()
  for seller in catalogs {
    for plan in seller.plans {
      var card_prices: List<Money> =
        seller.cards.filter(card => trip.phone.takes.has(card.kind)).map(card => Money(card.price))
      if held.has(seller.provider) and not plan.needs_new_card { card_prices.push(0) }
      card_price = card_prices.min() else continue

      for n in 1..=days.size {
        price = price_with_top_ups(trip, plan, days[..n]) else continue
        (rest, plans) = best(trip, catalogs, days[n..], held + [seller.provider]) else continue
        totals.push((card_price + price + rest, plans + 1))
      }
    }
  }

  totals.min()
}

fn first_uncovered(trip: Trip, catalogs: [Catalog]) -> TravelDay {
  for at, day in trip.days {
    if best(trip, catalogs, trip.days[..at + 1], trip.phone.cards) is none { return day }
  }

  panic("every day can be covered")
}

fn price_with_top_ups(trip: Trip, plan: Plan, days: [TravelDay]) -> Money? {
  start = if plan.starts is :purchase { trip.bought_on } else { days[0].date }
  var mb = 0, abroad_mb = 0
  for day in days {
    if day.date >= (try start.plus_days(plan.days)) { return none }
    mb += day.mb
    if works(plan.home, trip, day) { continue }
    if not works(plan.abroad, trip, day) { return none }
    abroad_mb += day.mb
  }

  own = plan.top_ups.filter(top_up => top_up.base_plans.has(plan.id))
  plan.price + try price_of_top_ups(own, mb - plan.data_mb, abroad_mb - plan.abroad_mb)
}

fn works(networks: [Network], trip: Trip, day: TravelDay) -> Bool {
  trip.phone.bands.any(
    band => networks.any(each => each.country == day.country and each.bands.has(band))
  )
}

// Either one more of the first top-up is bought, or no more of it.
fn price_of_top_ups(top_ups: [TopUp], mb: Int, abroad_mb: Int) -> Money? {
  if mb <= 0 and abroad_mb <= 0 { return 0 }
  first = try top_ups.first()
  without = price_of_top_ups(top_ups[1..], mb, abroad_mb)
  if mb <= 0 and not first.works_abroad { return without }

  abroad_left = if first.works_abroad { abroad_mb - first.data_mb } else { abroad_mb }
  rest = price_of_top_ups(top_ups, mb - first.data_mb, abroad_left) else return without
  min(first.price + rest, without else first.price + rest)
}

// ## The comparison

test "no sequence is cheaper, and one is found whenever there is one" {
  var refused = 0, mixed = 0, topped_up = 0
  for seed in 0..5000 {
    var rng = random.new(u64(seed))
    journey = worlds.any_trip(edit rng)
    catalogs = worlds.any_catalogs(edit rng)
    expected = best(journey, catalogs, journey.days, journey.phone.cards)
    found = search.cheapest(journey, catalogs) catch search.Uncovered(gap) {
      expect (seed, expected) == (seed, none)
      expect (seed, gap.day) == (seed, first_uncovered(journey, catalogs))
      networks = catalogs
        .flat_map(seller => seller.plans)
        .flat_map(plan => plan.home.value + plan.abroad.value)
      expect (seed, gap.has_signal) == (seed, works(networks, journey, gap.day))
      refused += 1
      continue
    }

    expect (seed, (found.total(), found.stints.size)) == (seed, expected else (-1, 0))
    if found.stints.any(stint => stint.provider != found.stints[0].provider) { mixed += 1 }
    if found.stints.any(stint => stint.days.any(day => day.refills.size > 0)) { topped_up += 1 }
  }

  // The worlds have to be varied enough to show something.
  expect refused > 500 and mixed > 500 and topped_up > 500
}
