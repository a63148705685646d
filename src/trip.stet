// What the traveler tells the clerk: where she'll be, how much data she uses and what her phone is.
import json { Json }
import time { Date }

// Two capital letters, as in ISO 3166.
pub type Country = Text where is_country_code(it), "must be two capital letters, such as FR"

fn is_country_code(text: Str) -> Bool { text.size == 2 and text.bytes.all(c => c is 'A'..='Z') }

// In megabytes. No phone uses a terabyte a day, so more than that is a typing mistake.
pub type DailyUse = Int where 1 <= it <= 1_000_000

// A stay in one country, from its first day to its last.
pub data Leg { country: Country, first: Date, last: Date, daily_mb: DailyUse } where first <= last

pub Leg is Shown {
  fn text(self) -> Text { "{@country}:{@first}:{@last}:{@daily_mb}MB" }
}

pub Leg is FromText {
  misfit = "must be COUNTRY:FIRST:LAST:DAILY, such as FR:2027-03-01:2027-03-05:500MB, with the dates in order and 1MB to 1000GB a day"

  fn read(text: Str) -> Leg? {
    [country, from, to, daily] = text.split(':').list() else return none
    first = try Date.parse(from)
    last = try Date.parse(to)
    if last < first { return none }
    Leg {
      country: try Country.of(country.upper_ascii()),
      first,
      last,
      daily_mb: try read_use(daily),
    }
  }
}

type Gigabytes = Decimal(3)  // So its units are megabytes.

fn read_use(text: Str) -> DailyUse? {
  amount = text.upper_ascii()
  if amount.strip_suffix("MB") is some(digits) { return DailyUse.of(try digits.to_int()) }
  gigabytes = try Gigabytes.read(try amount.strip_suffix("GB"))
  DailyUse.of(gigabytes.units)
}

// One day in one country. A day on which she crosses a border is two of these, with one date.
pub data TravelDay { date: Date, country: Country, mb: DailyUse }

pub type TripError = already_begun(Leg) | overlap(Leg, Leg) | too_much_data

pub TripError is Shown {
  fn text(self) -> LogLine {
    match self {
      :already_begun(leg) => "{leg} begins before today"
      :overlap(earlier, later) => "{earlier} and {later} share more than the day of the crossing"
      :too_much_data => "the trip needs more than a million gigabytes"
    }
  }
}

// Even at the highest price for each megabyte, this much has a total that fits in an Int.
const max_trip_mb = 1_000_000_000

// Lists the days of these legs in order. The legs may be in any order, and may have gaps.
pub fn travel_days(legs: [Leg], today: Date) -> List<TravelDay> {
  in_order = legs.sorted_by(leg => (leg.first, leg.last))
  var days = List<TravelDay>()
  for at, leg in in_order {
    if leg.first < today { fail TripError.already_begun(leg) }
    if at > 0 and leg.first < in_order[at - 1].last {
      fail TripError.overlap(in_order[at - 1], leg)
    }

    for date in leg.first.through(leg.last) {
      days.push(TravelDay { date, country: leg.country, mb: leg.daily_mb })
    }
  }

  if days.sum(day => day.mb) > max_trip_mb { fail TripError.too_much_data }
  days
}

// The two providers that the counter sells for.
pub type Provider = a | b

pub table CardKind | title: Str {
  sim              | "SIM"
  esim             | "eSIM"
}

pub CardKind is Json

// A radio band, such as B20 or n78. It's kept in capitals, so that case doesn't matter.
pub type Band { name: Text }
pub Band is Equal

pub Band is Shown {
  fn text(self) -> Text { @name }
}

pub Band is FromText {
  misfit = "must be a radio band, such as B20 or n78"

  fn read(text: Str) -> Band? {
    if text.is_empty() or not text.bytes.all(c => c.is_letter() or c.is_digit()) { return none }
    Band { name: text.upper_ascii() }
  }
}

// `cards` lists the providers whose card the phone already has.
pub data Phone { bands: List<Band>, takes: List<CardKind>, cards: List<Provider> = [] }

// Everything is bought at the counter, on `bought_on`.
pub data Trip { bought_on: Date, phone: Phone, days: List<TravelDay> }
