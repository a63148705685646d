import ./samples { march, stay }

fn days_of(legs: [Str]) -> List<Text> {
  read_legs = legs.map(text => Leg.read(text) else panic("that's a leg"))
  travel_days(read_legs, march(1)).map(day => "{day.date.day} {day.country} {day.mb}")
}

test "a leg has a country, two dates and a daily use" {
  expect Leg.read(each("FR:2027-03-01:2027-03-05:1500MB", "fr:2027-03-01:2027-03-05:1.5gb"))
    == Leg { country: "FR", first: march(1), last: march(5), daily_mb: 1500 }
}

test "a mistyped leg is refused" {
  text = each(
    "",
    "FRA:2027-03-01:2027-03-05:1GB",
    "FR:2027-03-05:2027-03-01:1GB",
    "FR:2027-02-29:2027-03-05:1GB",
    "FR:2027-03-01:1GB",
    "FR:2027-03-01:2027-03-05:500",
    "FR:2027-03-01:2027-03-05:0MB",
    "FR:2027-03-01:2027-03-05:-1GB",
    "FR:2027-03-01:2027-03-05:1001GB",
    "FR:2027-03-01:2027-03-05:1.0005GB",
  )
  expect Leg.read(text) is none
}

test "legs are put in order, and may leave a gap" {
  expect days_of(["IT:2027-03-05:2027-03-05:2MB", "FR:2027-03-01:2027-03-02:1MB"])
    == ["1 FR 1", "2 FR 1", "5 IT 2"]
}

test "the day of a crossing counts in each country" {
  legs: [Str] = [
    "IT:2027-03-02:2027-03-03:3MB",
    "CH:2027-03-02:2027-03-02:2MB",
    "FR:2027-03-01:2027-03-02:1MB",
  ]
  expect days_of(legs) == ["1 FR 1", "2 FR 1", "2 CH 2", "2 IT 3", "3 IT 3"]
}

test "one-day legs with one date are traveled in the order that they're typed" {
  france = "FR:2027-03-02:2027-03-02:1MB"
  swiss = "CH:2027-03-02:2027-03-02:2MB"
  expect days_of([france, swiss, france]) == ["2 FR 1", "2 CH 2", "2 FR 1"]
  expect days_of([france, france, swiss]) fails :doubled_day(_, _)
}

test "a stay may be split between two days, but not within one" {
  start = "FR:2027-03-01:2027-03-02:1MB"
  expect days_of([start, "FR:2027-03-03:2027-03-03:2MB"]) == ["1 FR 1", "2 FR 1", "3 FR 2"]

  clash = each("FR:2027-03-01:2027-03-01:2MB", "FR:2027-03-02:2027-03-02:2MB")
  expect days_of([start, clash]) fails :doubled_day(_, _)
}

expect days_of(["FR:2027-02-28:2027-03-02:1MB"]) fails :already_begun(_)

expect days_of(["FR:2027-03-01:2027-03-03:1MB", "IT:2027-03-02:2027-03-03:1MB"]) fails :overlap(
  _, _,
)

expect Band.read("n78") == Band.read("N78")
expect Band.read(each("", "B3 B7", "B3,B7")) is none

test "a trip may need a million gigabytes, and no more" {
  legs = samples.heaviest_legs()
  expect travel_days(legs, march(1)).sum(day => day.mb) == 1_000_000_000
  expect travel_days(legs + [stay("FR", 1, 1, 1)], march(1)) fails :too_much_data
}

// ## Outings

fn rows(legs: [Leg]) -> Text {
  travel_days(legs, march(1)).map(day => "{day.country}{day.date.day}").join(" ")
}

test "a one-day outing gives three rows, each with its own leg's daily use" {
  expect days_of(["FR:2027-03-01:2027-03-03:1MB", "IT:2027-03-02:2027-03-02:2MB"])
    == ["1 FR 1", "2 FR 1", "2 IT 2", "2 FR 1", "3 FR 1"]
}

test "the days in the middle of an outing have only its row" {
  expect rows([stay("CH", 2, 4, 1), stay("FR", 1, 5, 1)]) == "FR1 FR2 CH2 CH3 CH4 FR4 FR5"
}

test "she only goes straight on if an outing ends on the day that the next begins" {
  start = [stay("FR", 1, 5, 1), stay("CH", 2, 3, 1)]
  expect rows(start + [stay("IT", 3, 4, 1)]) == "FR1 FR2 CH2 CH3 IT3 IT4 FR4 FR5"
  expect rows(start + [stay("IT", 2, 2, 1)]) == "FR1 FR2 IT2 CH2 CH3 FR3 FR4 FR5"
  expect rows(start + [stay("IT", 4, 4, 1)]) == "FR1 FR2 CH2 CH3 FR3 FR4 IT4 FR4 FR5"
}

test "one-day outings with one date are traveled in the order that they're typed" {
  expect rows([stay("IT", 2, 2, 1), stay("FR", 1, 3, 1), stay("CH", 2, 2, 1)])
    == "FR1 FR2 IT2 CH2 FR2 FR3"
}

test "a day on a stay's first or last date isn't an outing" {
  expect rows([stay("FR", 1, 3, 1), stay("CH", 1, 1, 1), stay("IT", 3, 3, 1)])
    == "CH1 FR1 FR2 FR3 IT3"
}

test "any other overlap is refused, and names two legs that clash as they were typed" {
  france = stay("FR", 1, 10, 1)
  swiss = stay("CH", 3, 7, 1)
  (clash, earlier) = each(
    (stay("IT", 5, 5, 1), swiss),
    (stay("IT", 6, 8, 1), swiss),
    (stay("IT", 8, 10, 1), france),
    (stay("IT", 9, 12, 1), france),
    (stay("IT", 1, 10, 1), france),
  )
  _ = rows([france, swiss, clash]) catch e {
    expect e == :overlap(earlier, clash)
    return
  }

  panic("it was accepted")
}

test "an outing can't make a date count twice with no border crossed" {
  france = stay("FR", 1, 6, 1)
  swiss = stay("CH", 2, 3, 1)
  inland = stay("FR", 3, 4, 2)
  expect rows([france, inland]) fails :doubled_day(_, _)
  expect rows([france, swiss, each(inland, stay("CH", 3, 4, 1))]) fails :doubled_day(_, _)
  expect rows([france, swiss, inland, stay("IT", 4, 5, 1)])
    == "FR1 FR2 CH2 CH3 FR3 FR4 IT4 IT5 FR5 FR6"
}

// Its days count from the first of March, and each takes 1,000 GB.
fn heavy_leg(country: Country, first: Int, last: Int) -> Leg {
  [from, to] =
    [first, last].filter_map(days => march(1).plus_days(days)) else panic("they're dates")
  Leg { country, first: from, last: to, daily_mb: 1_000_000 }
}

test "the limit on a trip's data counts every row, and no day of a stay that she spends away" {
  // The stay and the long outing have 732 rows, and each one-day outing adds two.
  legs = [heavy_leg("FR", 0, 729), heavy_leg("IT", 200, 700)]
    + List.filled_by(134, at => heavy_leg("CH", at + 1, at + 1))
  expect travel_days(legs, march(1)).sum(day => day.mb) == 1_000_000_000
  expect travel_days(legs + [stay("BE", 1, 1, 1)], march(1)) fails :too_much_data
}
