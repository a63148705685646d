// Runs the real main against two fake providers, on a simulated machine whose date is 2027-03-01.
// This file tests the command line and the settings. The rest is in end_to_end/, by subject.
import server/scenarios { CommandResult, Peers, peer_address }
import ./end_to_end/clerk {
  ask, esim_phone, expect_refusal, march_legs, sim_phone, three_days, usual_legs, usual_sheet,
}
import ./end_to_end/fake_providers { usual_providers }

with scenarios
with Peers = usual_providers()

// ## Running the command

// `ending` comes after the host in provider a's URL.
pub fn provider_urls(ending: Str = "") -> List<Text> {
  ["PROVIDER_A_URL={peer_address("a")}{ending}", "PROVIDER_B_URL={peer_address("b")}"]
}

pub fn at_counter(story: fn()) { at_counter_with(provider_urls(), story) }

// Each setting is an environment variable, as in "TZ=UTC".
pub fn at_counter_with(settings: [Text], story: fn()) {
  scenarios.run(main, autostart: false, settings: settings.map(each => each[..]), story)
}

// With no provider named, a trip that's accepted gets as far as the message about that.
fn expect_verdict(legs: Str, words: Str) {
  at_counter_with([], () => expect_refusal(ask(legs, esim_phone, "--today 2027-03-01"), 2, words))
}

// ## Options and settings

test "a mistake at the counter is refused before any call" {
  at_counter(() => {
    expect_refusal(ask(phone: "--takes sim"), 2, "--band")
    expect_refusal(ask(phone: "-b B3"), 2, "--takes")
    expect_refusal(ask("", sim_phone), 2, "LEG")
    expect_refusal(ask("FR {usual_legs}", sim_phone), 2, "COUNTRY:FIRST:LAST:DAILY")
    expect_refusal(ask(phone: sim_phone, options: "--today 2027-03-03"), 2, "begins before today")
    expect_refusal(
      ask("CH:2027-03-02:2027-03-09:1GB {usual_legs}", sim_phone),
      2,
      "share more than",
    )
    expect Peers.calls.is_empty()
  })
}

test "a missing --takes is named before a missing provider" {
  at_counter_with([], () => {
    expect_refusal(ask(three_days, "-b B3", "--today 2027-03-01"), 2, "--takes")
  })
}

test "--no-going-back may come anywhere, and the trip is checked as usual" {
  legs = march_legs("FR 1-3, CH 4-5, FR 6-8")
  match each(1..=4) {
    1 => expect_verdict("--no-going-back {legs}", "PROVIDER_A_URL")
    2 => expect_verdict("--has-card a {legs} --no-going-back", "PROVIDER_A_URL")
    3 => expect_verdict("--no-going-back", "LEG")
    else => expect_verdict("--no-going-back {march_legs("FR 1-3, FR 3-5")}", "twice")
  }
}

test "the sale is on the counter's own date, unless --today gives another" {
  at_counter_with(provider_urls() + ["TZ=HST10"], () => {
    expect ask().stdout.starts_with("Buy today, 2027-02-28\n")
    expect ask(options: "--today 2027-03-01") == CommandResult { stdout: usual_sheet }
  })
}

test "both providers have to be named" {
  at_counter_with([], () => expect_refusal(ask(), 2, "PROVIDER_A_URL"))
}

test "provider a's URL isn't enough without provider b's" {
  at_counter_with([provider_urls()[0]], () => expect_refusal(ask(), 2, "PROVIDER_B_URL"))
}

// ## Legs

test "a leg with no data, or with its dates out of order, is refused" {
  leg = each("FR:2027-03-01:2027-03-03:0MB", "FR:2027-03-03:2027-03-01:1GB")
  expect_verdict(leg, "COUNTRY:FIRST:LAST:DAILY")
}

test "two legs in one country can't share a day" {
  expect_verdict(
    "CH:2027-03-03:2027-03-05:1GB CH:2027-03-01:2027-03-03:1GB",
    each("twice", "CH:2027-03-01:2027-03-03", "CH:2027-03-03:2027-03-05"),
  )
}

test "a one-day leg can't be given twice" {
  expect_verdict(
    "FR:2027-03-01:2027-03-04:1GB IT:2027-03-05:2027-03-05:500MB IT:2027-03-05:2027-03-05:500MB",
    "twice",
  )
}

test "a day out may come between two legs in one country" {
  expect_verdict(
    "FR:2027-03-01:2027-03-05:1GB FR:2027-03-05:2027-03-10:1GB CH:2027-03-05:2027-03-05:300MB",
    "PROVIDER_A_URL",
  )
}

test "a leg may end 730 days after the sale" {
  expect_verdict("FR:2027-03-01:2027-03-03:250MB FR:2027-03-04:2029-02-28:500MB", "PROVIDER_A_URL")
}

test "a leg that ends more than 730 days after the sale is refused" {
  leg = each("FR:2029-02-27:2029-03-01:500MB", "FR:2027-03-01:9999-03-05:100MB")
  expect_verdict(leg, each("730", leg))
}

test "outings may be typed before or after their stay" {
  legs = each(
    "FR:2027-03-01:2027-03-10:1GB CH:2027-03-05:2027-03-05:300MB",
    "IT:2027-03-04:2027-03-06:500MB CH:2027-03-03:2027-03-04:500MB FR:2027-03-01:2027-03-10:1GB BE:2027-03-08:2027-03-08:200MB ES:2027-03-10:2027-03-12:1GB",
  )
  expect_verdict(legs, "PROVIDER_A_URL")
}

test "day trips on a stay's first and last dates are accepted, and so is an evening back" {
  expect_verdict(
    "{three_days} IT:2027-03-01:2027-03-01:300MB CH:2027-03-03:2027-03-03:300MB FR:2027-03-03:2027-03-03:100MB",
    "PROVIDER_A_URL",
  )
}

test "an outing in its stay's own country is accepted between two other outings" {
  expect_verdict(
    "FR:2027-03-01:2027-03-06:1GB CH:2027-03-02:2027-03-03:1GB FR:2027-03-03:2027-03-04:2GB IT:2027-03-04:2027-03-05:1GB",
    "PROVIDER_A_URL",
  )
}

test "a leg that doesn't end before the stay does, or is inside an outing, is refused" {
  stays = each("FR 1-10, CH 8-12", "FR 1-10, CH 8-10", "FR 1-10, CH 3-7, IT 5-5")
  expect_verdict(march_legs(stays), "share more than the day of the crossing")
}

test "an outing in its stay's own country is refused, and both are named as they were typed" {
  expect_verdict(
    march_legs("FR 1-10, FR 5-5"),
    each("twice", "FR:2027-03-01:2027-03-10", "FR:2027-03-05:2027-03-05"),
  )
}

test "a refusal shows its legs in quotes, as they were typed" {
  (legs, message) = each(
    (
      "FR:2027-03-01:2027-03-10:1GB CH:2027-03-08:2027-03-12:0.5GB",
      `"FR:2027-03-01:2027-03-10:1GB" and "CH:2027-03-08:2027-03-12:0.5GB" share more than`,
    ),
    (
      "FR:2027-03-05:2027-03-05:3GB fr:2027-03-01:2027-03-10:1gb",
      `"fr:2027-03-01:2027-03-10:1gb" and "FR:2027-03-05:2027-03-05:3GB" share a day in one`,
    ),
    (
      "FR:2027-03-01:2027-03-10:1GB CH:2027-03-03:2027-03-07:2GB IT:2027-03-05:2027-03-05:0.25GB",
      `"CH:2027-03-03:2027-03-07:2GB" and "IT:2027-03-05:2027-03-05:0.25GB" share more than`,
    ),
    ("FR:2027-02-28:2027-03-10:1.5GB", `"FR:2027-02-28:2027-03-10:1.5GB" begins before today`),
  )
  expect_verdict(legs, "dataplans: {message}")
}
