import ./samples { march }

fn days_of(legs: [Str]) -> List<Text> {
  read_legs = legs.map(text => Leg.read(text) else panic("that's a leg"))
  travel_days(read_legs, march(1)).map(day => "{day.date.day} {day.country} {day.mb}")
}

test "a leg has a country, two dates and a daily use" {
  expect Leg.read(each("FR:2027-03-01:2027-03-05:1500MB", "fr:2027-03-01:2027-03-05:1.5gb"))
    == Leg { country: "FR", first: march(1), last: march(5), daily_mb: 1500 }
}

test "a mistyped leg is refused" {
  text = each(
    "",
    "FRA:2027-03-01:2027-03-05:1GB",
    "FR:2027-03-05:2027-03-01:1GB",
    "FR:2027-02-29:2027-03-05:1GB",
    "FR:2027-03-01:1GB",
    "FR:2027-03-01:2027-03-05:500",
    "FR:2027-03-01:2027-03-05:0MB",
    "FR:2027-03-01:2027-03-05:-1GB",
    "FR:2027-03-01:2027-03-05:1001GB",
    "FR:2027-03-01:2027-03-05:1.0005GB",
  )
  expect Leg.read(text) is none
}

test "legs are put in order, and may leave a gap" {
  expect days_of(["IT:2027-03-05:2027-03-05:2MB", "FR:2027-03-01:2027-03-02:1MB"])
    == ["1 FR 1", "2 FR 1", "5 IT 2"]
}

test "the day of a crossing counts in each country" {
  legs: [Str] = [
    "IT:2027-03-02:2027-03-03:3MB",
    "CH:2027-03-02:2027-03-02:2MB",
    "FR:2027-03-01:2027-03-02:1MB",
  ]
  expect days_of(legs) == ["1 FR 1", "2 FR 1", "2 CH 2", "2 IT 3", "3 IT 3"]
}

test "one-day legs with one date are traveled in the order that they're typed" {
  france = "FR:2027-03-02:2027-03-02:1MB"
  swiss = "CH:2027-03-02:2027-03-02:2MB"
  expect days_of([france, swiss, france]) == ["2 FR 1", "2 CH 2", "2 FR 1"]
  expect days_of([france, france, swiss]) fails :doubled_day(_, _)
}

test "a stay may be split between two days, but not within one" {
  start = "FR:2027-03-01:2027-03-02:1MB"
  expect days_of([start, "FR:2027-03-03:2027-03-03:2MB"]) == ["1 FR 1", "2 FR 1", "3 FR 2"]

  clash = each("FR:2027-03-01:2027-03-01:2MB", "FR:2027-03-02:2027-03-02:2MB")
  expect days_of([start, clash]) fails :doubled_day(_, _)
}

expect days_of(["FR:2027-02-28:2027-03-02:1MB"]) fails :already_begun(_)

expect days_of(["FR:2027-03-01:2027-03-03:1MB", "IT:2027-03-02:2027-03-02:1MB"]) fails :overlap(
  _, _,
)

expect Band.read("n78") == Band.read("N78")
expect Band.read(each("", "B3 B7", "B3,B7")) is none

test "a trip may need a million gigabytes, and no more" {
  legs = samples.heaviest_legs()
  expect travel_days(legs, march(1)).sum(day => day.mb) == 1_000_000_000
  expect travel_days(legs + [samples.stay("FR", 1, 1, 1)], march(1)) fails :too_much_data
}
