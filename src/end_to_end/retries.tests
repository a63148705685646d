// When a call to a provider is tried again, how long it waits, and when it's given up.
import random
import time
import server/scenarios { CommandResult, FakeResponse, Peers, set_peer }
import ../catalog { Money, Plan }
import ../main { at_counter }
import ../samples
import ./clerk { ask, esim_phone, expect_refusal, three_days, total, usual_sheet }
import ./fake_providers { aurora, busy_for, publish, rewrite, usual_providers }

with scenarios
with Peers = usual_providers()

// Each plan links to a zone of its own, and the first is the cheapest.
fn publish_zones(count: Size) {
  plans = List.filled_by(count, at => Plan {
    ..samples.plan("{at}", Money(20 + at)),
    days: 14,
    data_mb: 10_000,
    home: Frozen.of([samples.network("FR"), samples.network("JP", "B{at}")]),
    abroad: Frozen.of([]),
  })

  publish([aurora(plans)])
}

fn timed(command: fn() -> CommandResult) -> (CommandResult, Duration) {
  started = Clock.now()
  run = command()
  (run, Clock.now() - started)
}

// ## Failures that use up a try

test "a call is tried three times" {
  at_counter(() => {
    key = each("a/zones/fr", "a/price")
    Peers.mishaps[key] = List.filled(2, FakeResponse { status: 503 })
    expect ask() == CommandResult { stdout: usual_sheet }

    Peers.mishaps[key] = List.filled(3, FakeResponse { status: 503 })
    expect_refusal(ask(), 3, "503")
  })
}

test "each try of a call has five seconds" {
  at_counter(() => {
    set_peer("b", :slow(4900ms))
    expect ask() == CommandResult { stdout: usual_sheet }

    set_peer("b", :slow(5100ms))
    expect_refusal(ask(), 3, "can't read provider b's catalog")
  })
}

test "one 408, 520 or 522 doesn't lose the sale" {
  at_counter(() => {
    publish_zones(20)
    Peers.mishaps[each("a/zones/7/zone", "a/price")] = [
      FakeResponse { status: each(408, 520, 522) },
    ]
    expect total(ask(three_days, esim_phone)) == "22.00"
  })
}

test "each status is tried as often as NOTES.md says" {
  at_counter(() => {
    key = each("a/zones/fr", "a/price")
    for status in 300..600 {
      if status is 404 | 410 { continue }  // These mean that the document or the item has gone.
      Peers.mishaps[key] = List.filled(9, FakeResponse { status })
      expect_refusal(ask(), 3, "{status}")
      tries = if status is 408 | 429 | 500..=599 { 3 } else { 1 }
      expect (status, 9 - Peers.mishaps[key].size) == (status, tries)
    }
  })
}

test "a redirect isn't followed" {
  at_counter(() => {
    Peers.mishaps["a/zones/fr"] = [
      FakeResponse { status: 302, headers: [("location", "/zones/fr")] },
    ]
    expect_refusal(ask(), 3, "302")
  })
}

test "nothing is offered unless both catalogs can be read" {
  at_counter(() => {
    set_peer("b", each(:down, :stall, :drop, :status(500), :status(404)))
    expect_refusal(ask(), 3, "can't read provider b's catalog")
  })
}

// ## Providers that ask for a wait

test "a provider that answers five calls a second can be read" {
  at_counter(() => {
    publish_zones(20)
    Peers.per_second = 5
    expect total(ask(three_days, esim_phone)) == "22.00"
  })
}

// Several calls are under way at once here, and one that's waiting could always come too late.
test "at any rate that fits in two minutes, no call is crowded out by the others" {
  at_counter(() => {
    per_second = each(1, 2, 5, 7)
    for seed in 0..4 {
      var rng = random.new(u64(seed))
      count = 30 * per_second
      publish_zones(count)
      Peers.per_second = per_second

      // A late refusal puts its call out of step with the rest.
      for at in 0..8 {
        Peers.mishaps["a/zones/{at}/zone"] = [
          FakeResponse { ..busy_for(1), delay_ms: rng.below(1000) },
        ]
      }

      expect (seed, total(ask(three_days, esim_phone))) == (seed, "22.00")
    }
  })
}

test "a call that's told to wait holds up no call to the other provider" {
  at_counter(() => {
    Peers.mishaps["a/catalog"] = [busy_for(10)]
    set_peer("b", :slow(1s))
    expect ask() == CommandResult { stdout: usual_sheet }
    expect Peers.times["b/bands"][0] < Peers.times["a/catalog"][1]
  })
}

test "a 429's wait may be given as a date" {
  at_counter(() => {
    headers: List<(Text, Text)> = [("retry-after", time.format_http(Clock.now() + 10s))]
    Peers.mishaps["a/price"] = List.filled(3, FakeResponse { status: 429, headers })
    (run, took) = timed(() => ask())
    expect run == CommandResult { stdout: usual_sheet } and 9s <= took < 12s
  })
}

test "a provider that's always busy is given up after twenty seconds" {
  at_counter(() => {
    publish_zones(20)
    Peers.per_second = 0
    (run, took) = timed(() => ask(three_days, esim_phone))
    expect_refusal(run, 3, "429")
    expect 19s <= took <= 20s
  })
}

test "a provider that always asks for no wait at all is given up, and isn't flooded" {
  at_counter(() => {
    Peers.mishaps["a/price"] = List.filled(1000, busy_for(0))
    expect_refusal(ask(), 3, "429")
    expect Peers.calls["a/price"] <= 200
  })
}

test "a wait that's too long for a call isn't begun" {
  at_counter(() => {
    publish_zones(20)
    Peers.mishaps[each("a/catalog", "a/zones/7/zone", "a/price")] = [busy_for(30)]
    (run, took) = timed(() => ask(three_days, esim_phone))
    expect_refusal(run, 3, "429")
    expect took < 1s
  })
}

table AskedWait | seconds: Int | tries: Int | waited: Duration {
  too_long      | 30           | 1          | 0s
  short         | 1            | 3          | 2s
}

test "a 408 or 5xx that asks for a wait uses up a try, and stops the command if that's too long" {
  at_counter(() => {
    asked = each(AskedWait.all)
    key = each("a/catalog", "a/price")
    status = each(408, 503)
    Peers.mishaps[key] = List.filled(9, FakeResponse { ..busy_for(asked.seconds), status })
    (run, took) = timed(() => ask(three_days, esim_phone))
    expect_refusal(run, 3, "{status}")
    expect Peers.calls[key] == asked.tries
    expect asked.waited <= took < asked.waited + 500ms
  })
}

test "whatever a call meets in turn, it has three tries, and waits as it's told for up to 20 s" {
  at_counter(() => {
    key = each("a/catalog", "a/zones/fr", "a/top-ups/all", "a/price")
    var sold = 0, out_of_tries = 0, out_of_time = 0
    for seed in 0..150 {
      var rng = random.new(u64(seed))

      // Each is a 429's wait in seconds, or none for a failure that takes a try.
      waits = List.filled_by(rng.below(9), _ => {
        if rng.below(3) == 0 { none } else { some([0, 1, 1, 2, 7, 12][rng.below(6)]) }
      })

      Peers.times = Map()
      Peers.mishaps[key] = waits.map(wait => match wait {
        some(seconds) => busy_for(seconds)
        none => FakeResponse { status: [0, 408, 429, 500 + rng.below(100)][rng.below(4)] }
      })

      run = ask()
      last = List.filled_by(waits.size, at => at).first_where(at => {
        waits[..=at].count(wait => wait is none) == 3 or waits[..=at].sum(wait => wait else 0) >= 20
      })

      times = Peers.times[key]
      for at, wait in waits[..(last else waits.size)] {
        expect times[at + 1] - times[at] >= 1s * (wait else 0)
      }

      if last is some(at) {
        expect (seed, run.exit_code, run.stdout, times.size) == (seed, 3, "", at + 1)
        if waits[at] is none { out_of_tries += 1 } else { out_of_time += 1 }
      } else {
        expect (seed, run) == (seed, CommandResult { stdout: usual_sheet })
        sold += 1
      }
    }

    // The runs have to be varied enough to show something.
    expect [sold, out_of_tries, out_of_time].all(count => count > 10)
  })
}

// ## A catalog's two minutes

// Gives provider b's catalog this many more pages, from "b/0" on. They have no plans.
fn add_pages(count: Int) {
  rewrite("b/catalog", `"plans"`, `"next":"/0","plans"`)
  for page in 0..count {
    Peers.documents["b/{page}"] =
      `{"provider":"Boreal","currency":"EUR","plans":[],"next":` + "\"/{page + 1}\"\}"
  }
}

test "a catalog that goes on and on is given up" {
  at_counter(() => {
    add_pages(100)
    set_peer("b", :slow(3s))
    expect_refusal(ask(), 3, "wasn't read within")
  })
}

test "a wait that's too long for the catalog isn't begun" {
  at_counter(() => {
    add_pages(10)
    for page in 0..10 { Peers.mishaps["b/{page}"] = [busy_for(18)] }
    (run, took) = timed(() => ask())
    expect_refusal(run, 3, "can't read provider b's catalog")
    expect 108s <= took < 109s
  })
}
