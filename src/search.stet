// Finds the cheapest sequence of plans, a travel day at a time.
part candidates, routes

import ./catalog { Card, Catalog, Coverage, Money, Plan }
import ./itinerary { Itinerary, Stint }
import ./top_ups { Shelf, Shortfall }
import ./trip { Provider, TravelDay, Trip }

// No sequence of plans gets as far as this day. `has_signal` says whether any plan has a network
// there for this phone.
pub data Uncovered { day: TravelDay, has_signal: Bool }

pub Uncovered is Shown {
  fn text(self) -> LogLine {
    why: LogLine = if @has_signal {
      "the plans that work there expire too soon, have too little data or need a card that the phone can't take"
    } else {
      "none has a network there on a band that the phone has"
    }

    "no plan covers {@day.country} on {@day.date.text()}: {why}"
  }
}

pub fn cheapest(trip: Trip, catalogs: [Catalog]) -> Itinerary {
  claim if succeeds {
    result.trip == trip and itinerary.is_on_sale(result.stints, catalogs)
  }

  var candidates =
    catalogs.flat_map(seller => seller.plans.map(plan => Candidate(seller.provider, plan, trip)))
  on_sale = Provider.all.map(provider => card_from(provider, trip, catalogs))
  shop = CardShop { on_sale, most: 1 }
  var held = Cards { counts: [0; 2] }
  for provider in trip.phone.cards { held.counts[Int(provider)] = 1 }

  var route = Route(held)
  for at, day in trip.days {
    var bids = Bids(edit candidates, at + 1)
    ways = route.next_ways(edit bids, edit candidates, shop)

    // Any way that goes further could stop here, so if none covers this day, there's none.
    if ways.all(way => way is none) {
      fail Uncovered { day, has_signal: candidates.any(each => each.coverage[at] is not none) }
    }

    route.add_day(ways, shop)
  }

  best = route.best[trip.days.size].min_by(way => way.cost) else panic("the end was reached")
  var stints = List<Stint>()
  for (step, end) in route.steps_to(trip.days.size, best.cards) {
    edit candidate = candidates[step.candidate]
    provider = candidate.kind.provider
    bundle =
      candidate.shelf.cheapest(candidate.shortfall(step.from, end)) else panic("it had a price")
    stints.push(Stint {
      provider,
      plan: candidate.plan,
      card: if step.buys_card { shop.on_sale[Int(provider)] } else { none },
      card_number: itinerary.cards_held(stints, provider, trip.phone) + Int(step.buys_card),
      days: candidate.shelf.schedule(bundle, candidate.plan, trip.days[step.from..end], trip.phone),
      positions: List.filled_by(end - step.from, at => step.from + at),
    })
  }

  Itinerary.of(trip, catalogs, stints) else panic("the search keeps every rule")
}

fn card_from(provider: Provider, trip: Trip, catalogs: [Catalog]) -> Card? {
  (try catalogs.first_where(seller => seller.provider == provider)).cheapest_card(trip.phone)
}
