// What the traveler tells the clerk: where she'll be, how much data she uses and what her phone is.
part visits

import json { Json }
import system
import time { Date }

// Two capital letters, as in ISO 3166.
pub type Country = Text where is_country_code(it), "must be two capital letters, such as FR"

fn is_country_code(text: Str) -> Bool { text.size == 2 and text.bytes.all(c => c is 'A'..='Z') }

// In megabytes. No phone uses a terabyte a day, so more than that is a typing mistake.
pub type DailyUse = Int where 1 <= it <= 1_000_000

// A stay in one country, from its first day to its last. `typed` is how the clerk wrote it.
pub data Leg { country: Country, first: Date, last: Date, daily_mb: DailyUse, typed: Text }
  where first <= last

pub Leg is Shown {
  fn text(self) -> Text { @typed }
}

// Left to itself, a LogLine only quotes some legs, and cuts a very long one short.
fn Leg.quoted(self) -> LogLine { "\"{system.unquoted_line(@typed)}\"" }

pub Leg is FromText {
  misfit = "must be COUNTRY:FIRST:LAST:DAILY, such as FR:2027-03-01:2027-03-05:500MB, with the dates in order and 1MB to 1000GB a day"

  fn read(text: Str) -> Leg? {
    [country, from, to, daily] = text.split(':').list() else return none
    first = try Date.parse(from)
    last = try Date.parse(to)
    if last < first { return none }
    Leg {
      country: try Country.of(country.upper_ascii()),
      first,
      last,
      daily_mb: try read_use(daily),
      typed: text,
    }
  }
}

type Gigabytes = Decimal(3)  // So its units are megabytes.

fn read_use(text: Str) -> DailyUse? {
  amount = text.upper_ascii()
  if amount.strip_suffix("MB") is some(digits) { return DailyUse.of(try digits.to_int()) }
  gigabytes = try Gigabytes.read(try amount.strip_suffix("GB"))
  DailyUse.of(gigabytes.units)
}

// One day in one country. A day on which she crosses a border is two of these, with one date.
pub data TravelDay { date: Date, country: Country, mb: DailyUse }

pub type TripError =
  | already_begun(Leg)
  | too_far_off(Leg)
  | overlap(Leg, Leg)
  | doubled_day(Leg, Leg)
  | too_much_data

pub TripError is Shown {
  fn text(self) -> LogLine {
    match self {
      :already_begun(leg) => "{leg.quoted()} begins before today"
      :too_far_off(leg) => "{leg.quoted()} ends more than {max_days_ahead} days after today"
      :overlap(earlier, later) =>
        "{earlier.quoted()} and {later.quoted()} share more than the day of the crossing"
      :doubled_day(earlier, later) => "{earlier.quoted()} and {later.quoted()} share a day in one country, so it would count twice"
      :too_much_data => "the trip needs more than a million gigabytes"
    }
  }
}

// A leg that ends later than this after the sale is taken to have a mistyped year.
const max_days_ahead = 730

// Even at the highest price for each megabyte, this much has a total that fits in an Int.
const max_trip_mb = 1_000_000_000

// Whether this is one of the leg's days, with its full daily use.
pub spec fn is_day_of(day: TravelDay, leg: Leg) -> Bool {
  day.country == leg.country
    and day.mb == leg.daily_mb
    and leg.first.day_number() <= day.date.day_number() <= leg.last.day_number()
}

spec fn is_outing_from(outing: Leg, stay: Leg) -> Bool {
  stay.first < outing.first and outing.last < stay.last
}

spec fn is_outing(leg: Leg, legs: [Leg]) -> Bool {
  any stay in legs { is_outing_from(leg, stay) }
}

// Whether she spends the night after this date on the leg, and not on an outing from it.
spec fn sleeps_on(leg: Leg, date: Date, legs: [Leg]) -> Bool {
  leg.first <= date < leg.last and not any other in legs {
    is_outing_from(other, leg) and other.first <= date < other.last
  }
}

// How often a leg has this date. If she's on an outing from it that day, it's once if she wakes on
// the leg, and once if she goes to sleep on it.
spec fn times_on(leg: Leg, date: Date, legs: [Leg]) -> Int {
  if not (leg.first <= date <= leg.last) { return 0 }
  if not any other in legs {
    is_outing_from(other, leg) and other.first <= date <= other.last
  } {
    return 1
  }

  wakes_away = any other in legs {
    is_outing_from(other, leg) and other.first < date <= other.last
  }

  Int(not wakes_away) + Int(sleeps_on(leg, date, legs))
}

spec fn rows_for(day: TravelDay, leg: Leg, legs: [Leg]) -> Int {
  if is_day_of(day, leg) { times_on(leg, day.date, legs) } else { 0 }
}

// The days are in order, and each is there as often as the legs have it.
pub spec fn are_days_of(days: [TravelDay], legs: [Leg]) -> Bool {
  (every day: TravelDay {
    days.count_of(day) == legs.sum(leg => rows_for(day, leg, legs))
  }) and every at in 1..days.size { days[at - 1].date <= days[at].date }
}

// Of days that are in order, whether she ends each date, and begins the next, on the leg where she
// spends that night. So a day's outings come between its stay's rows.
pub spec fn wakes_where_she_slept(days: [TravelDay], legs: [Leg]) -> Bool {
  every at in 1..days.size {
    every leg in legs {
      if days[at - 1].date < days[at].date and sleeps_on(leg, days[at - 1].date, legs) {
        is_day_of(days[at - 1], leg) and is_day_of(days[at], leg)
      }
    }
  }
}

// Of days that are in order, whether she crosses a border each time that a date comes again.
pub spec fn repeats_only_at_borders(days: [TravelDay]) -> Bool {
  every at in 1..days.size {
    if days[at - 1].date == days[at].date { days[at - 1].country != days[at].country }
  }
}

// No day is before the day of the sale, or more than 730 days after it.
pub spec fn are_within_reach(days: [TravelDay], today: Date) -> Bool {
  every day in days { 0 <= day.date.day_number() - today.day_number() <= 730 }
}

// Each leg begins today or later and ends within 730 days, no two share a day unless it's a
// crossing or an outing, and they need at most a million gigabytes.
spec fn is_possible(legs: [Leg], in_order: [Visit], today: Date) -> Bool {
  (every leg in legs {
    today <= leg.first and leg.last.day_number() <= today.day_number() + 730
  })
    and fit_together(legs)
    and meet_only_at_borders(in_order)
    and in_order.sum(visit => total_mb(visit)) <= 1_000_000_000
}

// Of any two legs, one ends by the day that the other begins, or is an outing from it. An outing
// has no outings.
spec fn fit_together(legs: [Leg]) -> Bool {
  (every at, one in legs {
    every other in legs[..at] {
      one.last <= other.first
        or other.last <= one.first
        or is_outing_from(one, other)
        or is_outing_from(other, one)
    }
  }) and every leg in legs { not is_nested(leg, legs) }
}

spec fn is_nested(leg: Leg, legs: [Leg]) -> Bool {
  is_outing(leg, legs) and any other in legs { is_outing_from(other, leg) }
}

// Of visits that are in order, whether any two in a row that share a day are in different
// countries.
spec fn meet_only_at_borders(visits: [Visit]) -> Bool {
  every at in 1..visits.size {
    if visits[at - 1].last == visits[at].first {
      visits[at - 1].leg.country != visits[at].leg.country
    }
  }
}

spec fn total_mb(visit: Visit) -> Int {
  (visit.last.day_number() - visit.first.day_number() + 1) * visit.leg.daily_mb
}

// Lists the days of these legs in order. The legs may be in any order, and may have gaps and
// outings.
pub fn travel_days(legs: [Leg], today: Date) -> List<TravelDay> {
  claim if succeeds { are_days_of(result, legs) }
  claim if succeeds { wakes_where_she_slept(result, legs) }
  claim if succeeds { repeats_only_at_borders(result) }
  claim if succeeds { are_within_reach(result, today) }
  claim succeeds == is_possible(legs, in_travel_order(legs), today)

  in_order = in_travel_order(legs)
  var days = List<TravelDay>()
  for at, visit in in_order {
    invariant every day: TravelDay {
      days.count_of(day) == in_order[..at].count(each => is_during(day, each))
    }

    invariant every i in 1..days.size { days[i - 1].date <= days[i].date }
    invariant if at == 0 {
      days.size == 0
    } else {
      every day in days { day.date <= in_order[at - 1].last }
    }

    invariant days.sum(day => day.mb) == in_order[..at].sum(each => total_mb(each))
    invariant every i in 0..at {
      today <= in_order[i].leg.first
        and in_order[i].leg.last.day_number() <= today.day_number() + 730
    }

    invariant every i in 0..at {
      every j in 0..i { in_order[j].last <= in_order[i].first }
    }

    invariant keeps_nights(days, in_order[..at])
    invariant meet_only_at_borders(in_order[..at])
    invariant repeats_only_at_borders(days)
    invariant if at > 0 {
      days.size > 0
        and days[days.size - 1].date == in_order[at - 1].last
        and days[days.size - 1].country == in_order[at - 1].leg.country
    }

    leg = visit.leg
    if leg.first < today { fail TripError.already_begun(leg) }
    if time.days_between(today, leg.last) > max_days_ahead { fail TripError.too_far_off(leg) }
    if at > 0 {
      previous = in_order[at - 1]
      if visit.first < previous.last { fail TripError.overlap(previous.leg, leg) }
      if visit.first == previous.last and leg.country == previous.leg.country {
        fail TripError.doubled_day(previous.leg, leg)
      }
    }

    more = visit.days()
    proof one_more_visit(days, in_order[..at], more, visit)
    days.append(more)
  }

  prove are_apart(in_order)
  if days.sum(day => day.mb) > max_trip_mb { fail TripError.too_much_data }
  days
}

// The two providers that the counter sells for.
pub type Provider = a | b

pub table CardKind | title: Str {
  sim              | "SIM"
  esim             | "eSIM"
}

pub CardKind is Json

// A radio band, such as B20 or n78. It's kept in capitals, so that case doesn't matter.
pub type Band { name: Text }
pub Band is Equal

pub Band is Shown {
  fn text(self) -> Text { @name }
}

pub Band is FromText {
  misfit = "must be a radio band, such as B20 or n78"

  fn read(text: Str) -> Band? {
    if text.is_empty() or not text.bytes.all(c => c.is_letter() or c.is_digit()) { return none }
    Band { name: text.upper_ascii() }
  }
}

// `cards` lists the providers whose card the phone already has.
pub data Phone { bands: List<Band>, takes: List<CardKind>, cards: List<Provider> = [] }

// Everything is bought at the counter, on `bought_on`. Unless she `may_go_back`, no plan waits.
pub data Trip { bought_on: Date, phone: Phone, days: List<TravelDay>, may_go_back: Bool = true }
