// Values for tests to start from. Every date is in March 2027.
import time { Date }
import ./catalog { Card, Catalog, Megabytes, Network, Plan, Price, TopUp }
import ./itinerary { PlannedDay, Stint }
import ./trip { Band, Country, DailyUse, Leg, Phone, Provider, Trip }

pub fn march(day: Int) -> Date { Date.of(2027, 3, day) else panic("March has that day") }

pub fn band(name: Str) -> Band { Band.read(name) else panic("that's a band") }

pub fn phone() -> Phone {
  Phone { bands: [band("B3"), band("B20")], takes: [:sim, :esim] }
}

pub fn network(country: Country, band_name: Str = "B3") -> Network {
  Network { country, bands: [band(band_name)] }
}

// A week and 1,000 MB in France, all of which may be used in Italy.
pub fn plan(id: Str, price: Price) -> Plan {
  Plan {
    id,
    name: id,
    price,
    days: 7,
    starts: :activation,
    needs_new_card: false,
    data_mb: 1000,
    abroad_mb: 1000,
    home: Frozen.of([network("FR")]),
    abroad: Frozen.of([network("IT")]),
    top_ups: [],
  }
}

pub fn top_up(
  data_mb: Megabytes,
  price: Price,
  works_abroad: Bool = true,
  base: Str = "week",
) -> TopUp {
  TopUp {
    id: "{data_mb}",
    name: "{data_mb} MB",
    price,
    data_mb,
    works_abroad,
    base_plans: Frozen.of([base]),
  }
}

pub fn sim_card() -> Card { Card { id: "sim", kind: :sim, price: 5 } }

pub fn catalog_of(provider: Provider, take plans: List<Plan>) -> Catalog {
  Catalog { provider, name: provider.name, currency: "EUR", cards: [sim_card()], plans }
}

pub fn stay(country: Country, first: Int, last: Int, daily_mb: DailyUse) -> Leg {
  leg(country, march(first), march(last), daily_mb)
}

pub fn leg(country: Country, first: Date, last: Date, daily_mb: DailyUse) -> Leg {
  Leg { country, first, last, daily_mb, typed: "{country}:{first}:{last}:{daily_mb}MB" }
}

// It's bought on the first of March.
pub fn trip_of(legs: [Leg]) -> Trip {
  Trip { bought_on: march(1), phone: phone(), days: trip.travel_days(legs, march(1)) }
}

// The most data that a trip may have: 1,000 GB in each of two countries, on each of 500 days.
pub fn heaviest_legs() -> List<Leg> {
  List.filled_by(1000, at => {
    date = march(1).plus_days(at / 2) else panic("that's a date")
    leg(if at % 2 == 0 { "IT" } else { "CH" }, date, date, 1_000_000)
  })
}

// A day and 100 MB in each of these countries, as in "FR CH FR".
pub fn tour(countries: Str) -> Trip {
  codes = countries.words().map(word => Country.of(word) else panic("that's a country"))
  trip_of(List.filled_by(codes.size, at => stay(codes[at], at + 1, at + 1, 100)))
}

// It's from provider a, on a new card.
pub fn stint_on(journey: Trip, bought: Plan, card_number: Int, take positions: List<Int>) -> Stint {
  days = positions.map(position => PlannedDay { travel: journey.days[position] })
  Stint { provider: :a, plan: bought, card: sim_card(), card_number, days, positions }
}
