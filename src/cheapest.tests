// Compares the search with a model that tries every sequence of plans, cards and top-ups. The model
// is written from the rules in README.md, and calls none of the program's functions.
import random
import ./catalog { Catalog, Money, Network, Plan, TopUp }
import ./itinerary { Itinerary, Stint }
import ./search
import ./trip { Provider, TravelDay, Trip }
import ./worlds

// ## The model

// The lowest price, then the fewest plans, and then the fewest times that she goes back.
data Score is Ordered { price: Money, plans: Int, returns: Int }

// Returns none if no sequence covers the trip.
pub fn lowest_total(trip: Trip, catalogs: [Catalog]) -> Money? {
  best(trip, catalogs, trip.days.size)?.price
}

// The best score for the first `count` days.
fn best(trip: Trip, catalogs: [Catalog], count: Size) -> Score? {
  var known = Map<Rest, Score?>()
  rest = Rest {
    unserved: List.filled_by(count, at => at),
    cards: Provider.all.map(provider => Int(trip.phone.cards.has(provider))),
  }

  best_for(trip, catalogs, rest, edit known)
}

// What's left to choose, once some purchases have been given all of their days. `cards` counts hers
// from each provider, and `waiting` is the provider and the last day of a plan that has days to
// come.
data Rest { unserved: List<Int>, cards: List<Int>, waiting: (Provider, Int)? = none }

// Gives the first day that has no plan to each plan in turn, with every set of the other such days.
fn best_for(trip: Trip, catalogs: [Catalog], rest: Rest, edit known: Map<Rest, Score?>) -> Score? {
  if rest.unserved.is_empty() { return Score { price: 0, plans: 0, returns: 0 } }
  if known.has(rest) { return known[rest] }
  var scores = List<Score>()
  for seller in catalogs {
    free_cards = rest.cards[Int(seller.provider)] - Int(rest.waiting?.0 == seller.provider)
    card_price = seller.cards
      .filter(card => trip.phone.takes.has(card.kind))
      .map(card => Money(card.price))
      .min()
    for plan in seller.plans {
      buys_card = plan.needs_new_card or free_cards == 0
      for_card: Money = if buys_card { card_price else continue } else { 0 }
      for served in sets_of_days(trip, plan, rest.unserved) {
        returns = served[1..].count(at => not served.has(at - 1))
        if returns > 0 and (rest.waiting is not none or not may_wait(trip, plan, served)) {
          continue
        }

        price = price_with_top_ups(trip, plan, served.map(at => trip.days[at])) else continue

        var next = Rest { ..rest, unserved: rest.unserved.filter(at => not served.has(at)) }
        next.cards[Int(seller.provider)] += Int(buys_card)
        if returns > 0 { next.waiting = (seller.provider, served[served.size - 1]) }
        if next.waiting is some((_, last)) and next.unserved.all(at => at > last) {
          next.waiting = none
        }

        after = best_for(trip, catalogs, next, edit known) else continue
        scores.push(Score {
          price: for_card + price + after.price,
          plans: after.plans + 1,
          returns: after.returns + returns,
        })
      }
    }
  }

  known[rest] = scores.min()
  scores.min()
}

// The first of these days, with each set of the others on which the plan has a network.
fn sets_of_days(trip: Trip, plan: Plan, days: [Int]) -> List<List<Int>> {
  var sets: List<List<Int>> = [[days[0]]]
  for at in days[1..] {
    if works(plan.home, trip, trip.days[at]) or works(plan.abroad, trip, trip.days[at]) {
      sets.append(sets.map(set => set + [at]))
    }
  }

  sets
}

fn may_wait(trip: Trip, plan: Plan, served: [Int]) -> Bool {
  is_used_abroad = served.any(at => not works(plan.home, trip, trip.days[at]))
  for at in served[0]..served[served.size - 1] {
    if served.has(at) { continue }
    if works(plan.home, trip, trip.days[at]) { return false }
    if works(plan.abroad, trip, trip.days[at]) and is_used_abroad { return false }
  }

  trip.may_go_back
}

fn first_uncovered(trip: Trip, catalogs: [Catalog]) -> TravelDay {
  for at, day in trip.days {
    if best(trip, catalogs, at + 1) is none { return day }
  }

  panic("every day can be covered")
}

fn price_with_top_ups(trip: Trip, plan: Plan, days: [TravelDay]) -> Money? {
  start = if plan.starts is :purchase { trip.bought_on } else { days[0].date }
  var mb = 0, abroad_mb = 0
  for day in days {
    if day.date >= (try start.plus_days(plan.days)) { return none }
    mb += day.mb
    if works(plan.home, trip, day) { continue }
    if not works(plan.abroad, trip, day) { return none }
    abroad_mb += day.mb
  }

  own = plan.top_ups.filter(top_up => top_up.base_plans.has(plan.id))
  plan.price + try price_of_top_ups(own, mb - plan.data_mb, abroad_mb - plan.abroad_mb)
}

fn works(networks: [Network], trip: Trip, day: TravelDay) -> Bool {
  trip.phone.bands.any(
    band => networks.any(each => each.country == day.country and each.bands.has(band))
  )
}

// Either one more of the first top-up is bought, or no more of it.
fn price_of_top_ups(top_ups: [TopUp], mb: Int, abroad_mb: Int) -> Money? {
  if mb <= 0 and abroad_mb <= 0 { return 0 }
  first = try top_ups.first()
  without = price_of_top_ups(top_ups[1..], mb, abroad_mb)
  if mb <= 0 and not first.works_abroad { return without }

  abroad_left = if first.works_abroad { abroad_mb - first.data_mb } else { abroad_mb }
  rest = price_of_top_ups(top_ups, mb - first.data_mb, abroad_left) else return without
  min(first.price + rest, without else first.price + rest)
}

// ## The comparison

fn returns_to(stint: Stint) -> Int {
  stint.positions.count(at => not stint.positions.has(at + 1)) - 1
}

fn score_of(found: Itinerary) -> Score {
  Score { price: found.total(), plans: found.stints.size, returns: found.stints.sum(returns_to) }
}

test "no sequence is cheaper, and one is found whenever there is one" {
  may_go_back = each(false, true)
  var refused = 0, mixed = 0, topped_up = 0
  for seed in 0..5000 {
    var rng = random.new(u64(seed))
    journey = Trip { ..worlds.any_trip(edit rng), may_go_back }
    catalogs = worlds.any_catalogs(edit rng)
    expected = best(journey, catalogs, journey.days.size)
    found = search.cheapest(journey, catalogs) catch search.Uncovered(gap) {
      expect (seed, expected) == (seed, none)
      expect (seed, gap.day) == (seed, first_uncovered(journey, catalogs))
      networks = catalogs
        .flat_map(seller => seller.plans)
        .flat_map(plan => plan.home.value + plan.abroad.value)
      expect (seed, gap.has_signal) == (seed, works(networks, journey, gap.day))
      refused += 1
      continue
    }

    expect (seed, some(score_of(found))) == (seed, expected)
    if found.stints.any(stint => stint.provider != found.stints[0].provider) { mixed += 1 }
    if found.stints.any(stint => stint.days.any(day => day.refills.size > 0)) { topped_up += 1 }
  }

  // The worlds have to be varied enough to show something.
  expect refused > 500 and mixed > 500 and topped_up > 500
}

test "where going back often pays, nothing within the limits on waiting is better" {
  set_time_limit(120s)
  var went_back = 0, twice = 0, two_kept = 0, kept_and_roamed = 0, only_fewer_plans = 0
  for seed in 0..8000 {
    var rng = random.new(u64(seed))
    journey = worlds.any_trip(edit rng, max_days: 10)
    catalogs = worlds.local_catalogs(edit rng)
    expected = best(journey, catalogs, journey.days.size)
    plain = search.cheapest(
      Trip { ..journey, may_go_back: false },
      catalogs,
    ) catch search.Uncovered(gap) {
      expect (seed, expected, gap.day) == (seed, none, first_uncovered(journey, catalogs))
      expect search.cheapest(journey, catalogs) fails search.Uncovered { .. }
      continue
    }

    found = search.cheapest(journey, catalogs)
    expect (seed, some(score_of(found))) == (seed, expected)
    expect found.total() <= plain.total()
    kept = found.stints.filter(stint => returns_to(stint) > 0)
    if kept.is_empty() {
      expect (seed, found.stints) == (seed, plain.stints)
      continue
    }

    went_back += 1
    if kept.any(stint => returns_to(stint) > 1) { twice += 1 }
    if kept.size > 1 { two_kept += 1 }
    if kept.any(stint => stint.days.any(day => not works(stint.plan.home, journey, day.travel))) {
      kept_and_roamed += 1
    }

    if found.total() == plain.total() { only_fewer_plans += 1 }
  }

  // The worlds have to be varied enough to show something.
  expect went_back > 1000 and twice > 200 and two_kept > 100 and kept_and_roamed > 200
  expect only_fewer_plans > 50
}
