// Finds the cheapest sequence of plans, a travel day at a time. It follows two routes, one on which
// no plan waits and one on which any may, and proposes the better.
part candidates, market, routes, stints, waiting

import ./catalog { Card, Catalog, Coverage, Money, Plan }
import ./itinerary { Itinerary, PlannedDay, Stint }
import ./refills
import ./top_ups { Shelves }
import ./trip { Phone, Provider, TravelDay, Trip }
import ./usage { Usage }

const provider_count = Provider.all.size

// No sequence of plans gets as far as this day. `has_signal` says whether any plan has a network
// there for this phone.
pub data Uncovered { day: TravelDay, has_signal: Bool }

pub Uncovered is Shown {
  fn text(self) -> LogLine {
    why: LogLine = if @has_signal {
      "the plans that work there expire too soon, have too little data or need a card that the phone can't take"
    } else {
      "none has a network there on a band that the phone has"
    }

    "no plan covers {@day.country} on {@day.date.text()}: {why}"
  }
}

pub fn cheapest(trip: Trip, catalogs: [Catalog]) -> Itinerary {
  claim if succeeds {
    result.trip == trip and itinerary.is_on_sale(result.stints, catalogs)
  }

  Itinerary.of(trip, catalogs, propose(trip, catalogs)) else panic("the search keeps every rule")
}

fn propose(trip: Trip, catalogs: [Catalog]) -> List<Stint> {
  var market = Market(trip, catalogs)
  on_sale = Provider.all.map(provider => card_from(provider, trip, catalogs))
  var plain = Route(CardShop(on_sale, most: 1), own_cards(trip.phone))
  var going_back = GoingBack(CardShop(on_sale, most: most_cards), trip, edit market)
  for at, day in trip.days {
    market.take_bids(at + 1)
    plain.add_day(plain.next_ways(edit market))

    // Any way that goes further could stop here, and one that goes back to a plan could buy it
    // again. So if no plain way covers this day, there's none.
    if plain.ways_to(at + 1).is_empty() {
      fail Uncovered { day, has_signal: market.has_signal(at) }
    }

    going_back.add_day(at, trip, edit market)
  }

  // Counting more cards could settle a tie another way, so the plain route stays unless it's
  // beaten.
  choices = if going_back.beats(plain) {
    going_back.choices(market)
  } else {
    plain.best_steps().map(((step, end)) => market.choice(step, end))
  }

  stints_for(choices, trip, on_sale)
}

fn card_from(provider: Provider, trip: Trip, catalogs: [Catalog]) -> Card? {
  (try catalogs.first_where(seller => seller.provider == provider)).cheapest_card(trip.phone)
}
