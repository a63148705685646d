import random
import ./samples { march, stay }

fn days_of(legs: [Str]) -> List<Text> {
  read_legs = legs.map(text => Leg.read(text) else panic("that's a leg"))
  travel_days(read_legs, march(1)).map(day => "{day.date.day} {day.country} {day.mb}")
}

test "a leg has a country, two dates and a daily use" {
  typed = each("FR:2027-03-01:2027-03-05:1500MB", "fr:2027-03-01:2027-03-05:1.5gb")
  expect Leg.read(typed)
    == Leg { country: "FR", first: march(1), last: march(5), daily_mb: 1500, typed }
}

test "a mistyped leg is refused" {
  text = each(
    "",
    "FRA:2027-03-01:2027-03-05:1GB",
    "FR:2027-03-05:2027-03-01:1GB",
    "FR:2027-02-29:2027-03-05:1GB",
    "FR:2027-03-01:1GB",
    "FR:2027-03-01:2027-03-05:500",
    "FR:2027-03-01:2027-03-05:0MB",
    "FR:2027-03-01:2027-03-05:-1GB",
    "FR:2027-03-01:2027-03-05:1001GB",
    "FR:2027-03-01:2027-03-05:1.0005GB",
  )
  expect Leg.read(text) is none
}

test "legs are put in order, and may leave a gap" {
  expect days_of(["IT:2027-03-05:2027-03-05:2MB", "FR:2027-03-01:2027-03-02:1MB"])
    == ["1 FR 1", "2 FR 1", "5 IT 2"]
}

test "the day of a crossing counts in each country" {
  legs: [Str] = [
    "IT:2027-03-02:2027-03-03:3MB",
    "CH:2027-03-02:2027-03-02:2MB",
    "FR:2027-03-01:2027-03-02:1MB",
  ]
  expect days_of(legs) == ["1 FR 1", "2 FR 1", "2 CH 2", "2 IT 3", "3 IT 3"]
}

test "one-day legs with one date are traveled in the order that they're typed" {
  france = "FR:2027-03-02:2027-03-02:1MB"
  swiss = "CH:2027-03-02:2027-03-02:2MB"
  expect days_of([france, swiss, france]) == ["2 FR 1", "2 CH 2", "2 FR 1"]
  expect days_of([france, france, swiss]) fails :doubled_day(_, _)
}

test "a stay may be split between two days, but not within one" {
  start = "FR:2027-03-01:2027-03-02:1MB"
  expect days_of([start, "FR:2027-03-03:2027-03-03:2MB"]) == ["1 FR 1", "2 FR 1", "3 FR 2"]

  clash = each("FR:2027-03-01:2027-03-01:2MB", "FR:2027-03-02:2027-03-02:2MB")
  expect days_of([start, clash]) fails :doubled_day(_, _)
}

expect days_of(["FR:2027-02-28:2027-03-02:1MB"]) fails :already_begun(_)

expect days_of(["FR:2027-03-01:2027-03-03:1MB", "IT:2027-03-02:2027-03-03:1MB"]) fails :overlap(
  _, _,
)

expect Band.read("n78") == Band.read("N78")
expect Band.read(each("", "B3 B7", "B3,B7")) is none

test "a trip may need a million gigabytes, and no more" {
  legs = samples.heaviest_legs()
  expect travel_days(legs, march(1)).sum(day => day.mb) == 1_000_000_000
  expect travel_days(legs + [stay("FR", 1, 1, 1)], march(1)) fails :too_much_data
}

// ## Outings

fn rows(legs: [Leg]) -> Text {
  travel_days(legs, march(1)).map(day => "{day.country}{day.date.day}").join(" ")
}

test "a one-day outing gives three rows, each with its own leg's daily use" {
  expect days_of(["FR:2027-03-01:2027-03-03:1MB", "IT:2027-03-02:2027-03-02:2MB"])
    == ["1 FR 1", "2 FR 1", "2 IT 2", "2 FR 1", "3 FR 1"]
}

test "the days in the middle of an outing have only its row" {
  expect rows([stay("CH", 2, 4, 1), stay("FR", 1, 5, 1)]) == "FR1 FR2 CH2 CH3 CH4 FR4 FR5"
}

test "she only goes straight on if an outing ends on the day that the next begins" {
  start = [stay("FR", 1, 5, 1), stay("CH", 2, 3, 1)]
  expect rows(start + [stay("IT", 3, 4, 1)]) == "FR1 FR2 CH2 CH3 IT3 IT4 FR4 FR5"
  expect rows(start + [stay("IT", 2, 2, 1)]) == "FR1 FR2 IT2 CH2 CH3 FR3 FR4 FR5"
  expect rows(start + [stay("IT", 4, 4, 1)]) == "FR1 FR2 CH2 CH3 FR3 FR4 IT4 FR4 FR5"
}

test "one-day outings with one date are traveled in the order that they're typed" {
  expect rows([stay("IT", 2, 2, 1), stay("FR", 1, 3, 1), stay("CH", 2, 2, 1)])
    == "FR1 FR2 IT2 CH2 FR2 FR3"
}

test "a day on a stay's first or last date isn't an outing" {
  expect rows([stay("FR", 1, 3, 1), stay("CH", 1, 1, 1), stay("IT", 3, 3, 1)])
    == "CH1 FR1 FR2 FR3 IT3"
}

test "an overlap that's no crossing or outing is refused, and names two legs that clash as typed" {
  france = stay("FR", 1, 10, 1)
  swiss = stay("CH", 3, 7, 1)
  (added, earlier) = each(
    (stay("IT", 5, 5, 1), swiss),
    (stay("IT", 6, 8, 1), swiss),
    (stay("IT", 8, 10, 1), france),
    (stay("IT", 9, 12, 1), france),
    (stay("IT", 1, 10, 1), france),
  )
  _ = rows([france, swiss, added]) catch e {
    expect e == :overlap(earlier, added)
    return
  }

  panic("it was accepted")
}

test "an outing can't make a date count twice with no border crossed" {
  france = stay("FR", 1, 6, 1)
  swiss = stay("CH", 2, 3, 1)
  inland = stay("FR", 3, 4, 2)
  expect rows([france, inland]) fails :doubled_day(_, _)
  expect rows([france, swiss, each(inland, stay("CH", 3, 4, 1))]) fails :doubled_day(_, _)
  expect rows([france, swiss, inland, stay("IT", 4, 5, 1)])
    == "FR1 FR2 CH2 CH3 FR3 FR4 IT4 IT5 FR5 FR6"
}

// Its days count from the first of March, and each takes 1,000 GB.
fn heavy_leg(country: Country, first: Int, last: Int) -> Leg {
  [from, to] =
    [first, last].filter_map(days => march(1).plus_days(days)) else panic("they're dates")
  samples.leg(country, from, to, 1_000_000)
}

test "the limit on a trip's data counts every row, and no day of a stay that she spends away" {
  // The stay and the long outing have 732 rows, and each one-day outing adds two.
  legs = [heavy_leg("FR", 0, 729), heavy_leg("IT", 200, 700)]
    + List.filled_by(134, at => heavy_leg("CH", at + 1, at + 1))
  expect travel_days(legs, march(1)).sum(day => day.mb) == 1_000_000_000
  expect travel_days(legs + [stay("BE", 1, 1, 1)], march(1)) fails :too_much_data
}

// ## A model that lives through each date

fn is_inside(leg: Leg, other: Leg) -> Bool { leg.first > other.first and leg.last < other.last }

// Whether they share more than the day of a crossing, other than as a stay and its outing.
fn clash(one: Leg, other: Leg, legs: [Leg]) -> Bool {
  if one.last <= other.first or other.last <= one.first { return false }
  if is_inside(one, other) { return legs.any(leg => is_inside(other, leg)) }
  if is_inside(other, one) { return legs.any(leg => is_inside(one, leg)) }
  true
}

// The leg on which she spends the night after this day in March. An outing comes before its stay.
fn night_after(day: Int, legs: [Leg]) -> Leg? {
  legs.filter(leg => leg.first.day <= day < leg.last.day).max_by(leg => leg.first)
}

// She wakes on one leg, takes that date's one-day legs as they were typed, and goes to sleep on
// one.
fn lived_days(legs: [Leg]) -> List<TravelDay> {
  var days = List<TravelDay>()
  for day in 1..=31 {
    date = march(day)
    var path = List<Leg>()
    if night_after(day - 1, legs) is some(leg) { path.push(leg) }
    path.append(legs.filter(leg => leg.first == date and leg.last == date))
    if night_after(day, legs) is some(leg) and path != [leg] { path.push(leg) }
    days.append(path.map(leg => TravelDay { date, country: leg.country, mb: leg.daily_mb }))
  }

  days
}

// Each has its own daily use, so that a row shows which leg it's from.
fn any_legs(edit rng: random.Rng) -> List<Leg> {
  countries: List<Country> = ["FR", "IT", "CH", "BE", "ES"]
  List.filled_by(1 + rng.below(6), at => {
    first = 1 + rng.below(10)
    nights = [0, 0, 0, 1, 1, 2, 3, 6, 9][rng.below(9)]
    stay(countries[rng.below(5)], first, first + nights, at + 1)
  })
}

test "the days are those that she lives through, and legs are only refused for a true reason" {
  set_time_limit(120s)
  var plain = 0, with_outings = 0, straight_on = 0, overlapping = 0, doubled = 0
  for seed in 0..50_000 {
    var rng = random.new(u64(seed))
    legs = any_legs(edit rng)
    expected = lived_days(legs)
    days = travel_days(legs, march(1)) catch e {
      match e {
        :overlap(one, other) => {
          expect legs.has(one) and legs.has(other) and one != other and clash(one, other, legs)
          overlapping += 1
        }
        :doubled_day(one, other) => {
          expect legs.has(one) and legs.has(other) and one != other and one.country == other.country
          expect has_clash(legs) or has_doubled_day(expected)
          doubled += 1
        }
        else => panic("with seed {seed}, {e}")
      }

      continue
    }

    expect (seed, days) == (seed, expected)
    expect not has_clash(legs) and not has_doubled_day(days)
    outings = legs.filter(leg => legs.any(other => is_inside(leg, other)))
    if outings.is_empty() { plain += 1 } else { with_outings += 1 }
    if outings.any(one => outings.any(next => one != next and one.last == next.first)) {
      straight_on += 1
    }
  }

  // The trips have to be varied enough to show something.
  expect [plain, with_outings, straight_on, overlapping, doubled].all(count => count > 500)
}

fn has_clash(legs: [Leg]) -> Bool {
  legs.any(one => legs.any(other => one != other and clash(one, other, legs)))
}

fn has_doubled_day(days: [TravelDay]) -> Bool {
  days.chunks_by(day => (day.date, day.country)).any(run => run.size > 1)
}

// ## Naming a leg

// One of the many ways to type this leg.
fn any_spelling(edit rng: random.Rng, leg: Leg) -> Text {
  zeros = "0".repeat([0, 0, 0, 1, 80, 1200][rng.below(6)])
  daily = ["{leg.daily_mb}MB", "0.{leg.daily_mb.zero_pad(3)}GB"][rng.below(2)]
  text = "{leg.country}:{leg.first}:{leg.last}:{zeros}{daily}"
  if rng.below(2) == 0 { text } else { text.lower_ascii() }
}

test "each leg that a refusal names is in quotes, letter for letter as it was typed" {
  var reasons = Set<Text>()
  for seed in 0..3000 {
    var rng = random.new(u64(seed))
    typed = any_legs(edit rng).map(leg => any_spelling(edit rng, leg))
    legs = typed.map(text => Leg.read(text) else panic("that's a leg"))
    today = march(1).plus_days([0, 0, 2, -720][rng.below(4)]) else panic("that's a date")
    _ = travel_days(legs, today) catch e {
      named: List<Leg> = match e {
        :already_begun(leg) | :too_far_off(leg) => [leg]
        :overlap(one, other) | :doubled_day(one, other) => [one, other]
        :too_much_data => panic("these legs are light")
      }

      quoted = named.map(leg => "\"{typed[legs.find(leg) else panic("it was given")]}\"")
      message: LogLine = "{e}"
      reasons.add(Text(message).strip_prefix(quoted.join(" and ")) else panic("{message}"))
      continue
    }
  }

  expect reasons.size == 4
}
