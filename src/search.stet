// Finds the cheapest sequence of plans, a travel day at a time.
part candidates, market, routes, waiting

import ./catalog { Card, Catalog, Coverage, Money, Plan }
import ./itinerary { Itinerary, PlannedDay, Stint }
import ./top_ups { Shelf, Shelves, Shortfall }
import ./trip { Provider, TravelDay, Trip }

const provider_count = Provider.all.size

// No sequence of plans gets as far as this day. `has_signal` says whether any plan has a network
// there for this phone.
pub data Uncovered { day: TravelDay, has_signal: Bool }

pub Uncovered is Shown {
  fn text(self) -> LogLine {
    why: LogLine = if @has_signal {
      "the plans that work there expire too soon, have too little data or need a card that the phone can't take"
    } else {
      "none has a network there on a band that the phone has"
    }

    "no plan covers {@day.country} on {@day.date.text()}: {why}"
  }
}

pub fn cheapest(trip: Trip, catalogs: [Catalog]) -> Itinerary {
  claim if succeeds {
    result.trip == trip and itinerary.is_on_sale(result.stints, catalogs)
  }

  Itinerary.of(trip, catalogs, propose(trip, catalogs)) else panic("the search keeps every rule")
}

fn propose(trip: Trip, catalogs: [Catalog]) -> List<Stint> {
  var market = Market(trip, catalogs)
  var waiting_plans = if trip.may_go_back {
    plans_that_can_wait(trip, edit market)
  } else {
    List<WaitingPlan>()
  }

  on_sale = Provider.all.map(provider => card_from(provider, trip, catalogs))
  shop = CardShop(on_sale, most_cards)
  var side_trips = SideTrips { shop, by_first_day: List.filled(trip.days.size, List<SideTrip>()) }
  var held = Cards { counts: [0; provider_count] }
  for provider in trip.phone.cards { held.counts[Int(provider)] = 1 }

  // No plan waits on the plain route. The other is only followed if some plan could.
  var plain = Route(CardShop(on_sale, 1), held), going_back = Route(shop, held)
  for at, day in trip.days {
    market.take_bids(at + 1)
    plain.add_day(plain.next_ways(edit market))

    // Any way that goes further could stop here, and one that goes back to a plan could buy it
    // again. So if no plain way covers this day, there's none.
    if plain.ways_to(at + 1).is_empty() {
      fail Uncovered {
        day,
        has_signal: market.candidates.any(each => each.coverage[at] is not none),
      }
    }

    if waiting_plans.is_empty() { continue }
    var ways = going_back.next_ways(edit market)
    for index, edit waiting_plan in waiting_plans {
      waiting_plan.reach(at, trip, edit side_trips, edit market.shelves)
      if waiting_plan.candidate.coverage[at] is none { continue }
      waiting_plan.finish(at, trip, edit ways, edit market.shelves)
      waiting_plan.activate(index, at, trip, going_back)
    }

    going_back.add_day(ways)
    side_trips.add_day(edit market)
  }

  // Counting more cards could settle a tie another way, so the plain route stays unless it's
  // beaten.
  is_beaten = not waiting_plans.is_empty() and going_back.best_way().cost < plain.best_way().cost
  route = if is_beaten { going_back } else { plain }
  var stints = List<Stint>()
  for (step, end) in route.steps_to(trip.days.size, route.best_way().cards) {
    if step.waiting_plan is some(index) {
      stints.push(next_stint(stints, waiting_plans[index].candidate, step, end, trip, on_sale))
      for (side, side_end) in waiting_plans[index].side_steps(step, end, side_trips) {
        stints.push(
          next_stint(stints, market.candidates[side.candidate], side, side_end, trip, on_sale)
        )
      }
    } else {
      stints.push(next_stint(stints, market.candidates[step.candidate], step, end, trip, on_sale))
    }
  }

  stints
}

fn next_stint(
  earlier: [Stint],
  candidate: Candidate,
  step: Step,
  end: Size,
  trip: Trip,
  on_sale: [Card?],
) -> Stint {
  provider = candidate.need.provider
  held = itinerary.cards_held(earlier, provider, trip.phone)
  (positions, days) = candidate.schedule(step.from, end, trip)
  Stint {
    provider,
    plan: candidate.plan,
    card: if step.buys_card { on_sale[Int(provider)] } else { none },
    card_number: if step.buys_card {
      held + 1
    } else {
      free_card(earlier, provider, held, step.from)
    },
    days,
    positions,
  }
}

// Of the provider's cards on which no plan waits on the day `at`, the one that's in use, or else
// the one with the highest number.
fn free_card(earlier: [Stint], provider: Provider, held: Int, at: Size) -> Int {
  in_use = earlier.first_where(stint => stint.provider == provider and stint.positions.has(at - 1))
  waiting = earlier.first_where(
    stint => stint.provider == provider and stint.positions.any(later => later > at)
  )
  taken = waiting?.card_number
  if in_use?.card_number is some(number) and number != taken { return number }
  if held == taken { held - 1 } else { held }
}

fn card_from(provider: Provider, trip: Trip, catalogs: [Catalog]) -> Card? {
  (try catalogs.first_where(seller => seller.provider == provider)).cheapest_card(trip.phone)
}
