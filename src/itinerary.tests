import ./samples { catalog_of, network, plan, sim_card, stay, stint_on, top_up, tour, trip_of }

// 800 MB at home on the 2nd and 3rd, and 400 MB abroad on the 8th, which is the week's last day.
fn journey() -> Trip { trip_of([stay("FR", 2, 3, 400), stay("IT", 8, 8, 400)]) }

// It keeps every rule with nothing to spare.
fn tight_stint() -> Stint {
  refill = Refill { top_up: top_up(100, 2), count: 2 }
  var days = journey().days.map(travel => PlannedDay { travel })
  days[2].refills.push(refill)
  week = Plan { ..plan("week", 10), abroad_mb: 200, top_ups: [refill.top_up] }
  Stint { provider: :a, plan: week, card: sim_card(), card_number: 1, days, positions: [0, 1, 2] }
}

// Checks the stints against catalogs that sell each of their plans.
fn check(travel: Trip, stints: List<Stint>) -> Itinerary? {
  catalogs = Provider.all.map(seller => catalog_of(seller, stints.map(stint => stint.plan)))
  Itinerary.of(travel, catalogs, stints)
}

test "the total has the card, the plan and each top-up" {
  expect check(journey(), [tight_stint()])?.total() == 19
}

test "a stint that breaks any one rule is refused" {
  var stint = tight_stint(), travel = journey()
  match each(0..14) {
    0 => stint.plan.data_mb -= 1
    1 => stint.plan.abroad_mb -= 1
    2 => stint.plan.days -= 1
    3 => stint.plan.starts = :purchase
    4 => stint.plan.abroad = Frozen.of([network("IT", "B28")])
    5 => stint.plan.id = "another"
    6 => stint.plan.top_ups = []
    7 => stint.card = none
    8 => travel.phone.takes = [:esim]
    9 => stint.days.truncate(2)
    10 => stint.days.swap(0, 1)
    11 => {
      stint.days.truncate(2)
      stint.positions.truncate(2)
    }
    12 => {
      stint.days.swap(1, 2)
      stint.positions.swap(1, 2)
    }
    else => {
      stint.plan.top_ups[0].works_abroad = false
      stint.days[2].refills[0].top_up.works_abroad = false
    }
  }

  expect check(travel, [stint]) is none
}

test "a top-up is no use on the days before it's activated" {
  var stint = tight_stint()
  stint.plan.data_mb = 799
  stint.days[2].refills[0].count = 9
  expect check(journey(), [stint]) is none

  stint.days[1].refills = replace(edit stint.days[2].refills, [])
  expect check(journey(), [stint]) is not none
}

test "a card serves later plans from its provider, unless they need a new one" {
  days = journey().days.map(travel => PlannedDay { travel })
  first = Stint {
    provider: :a,
    plan: plan("week", 10),
    card: sim_card(),
    card_number: 1,
    days: copy days[..2],
    positions: [0, 1],
  }

  second = Stint { ..first, card: none, days: copy days[2..], positions: [2] }
  expect check(journey(), [first, second]) is not none
  expect check(journey(), [first, Stint { ..second, provider: :b }]) is none

  starter_pack = Plan { ..second.plan, needs_new_card: true }
  expect check(journey(), [first, Stint { ..second, plan: starter_pack }]) is none
}

test "a new card takes the next number, and no plan goes on a card that she doesn't have" {
  var travel = journey()
  travel.phone.cards = [:a, :a, :b]
  card_number = each(0..4)
  on_new = Stint { ..tight_stint(), card_number }
  expect (check(travel, [on_new]) is not none) == (card_number == 2)
  expect (check(travel, [Stint { ..on_new, card: none }]) is not none) == (card_number == 1)
}

test "a plan or a card that its provider doesn't sell is refused" {
  var stint = tight_stint()
  catalogs = [catalog_of(:a, [stint.plan]), catalog_of(:b, [])]
  expect Itinerary.of(journey(), catalogs, [stint]) is not none

  match each(0..6) {
    0 => stint.provider = :b
    1 => stint.plan.price = 9
    2 => stint.plan.data_mb += 1
    3 => stint.plan.top_ups.push(top_up(9000, 0))
    4 => stint.card = Card { ..sim_card(), price: 4 }
    else => stint.card = Card { ..sim_card(), kind: :esim }
  }

  expect Itinerary.of(journey(), catalogs, [stint]) is none
}

// ## Waiting

fn everywhere() -> Plan {
  Plan { ..plan("world", 3), home: Frozen.of([network("FR"), network("IT"), network("CH")]) }
}

// The week serves the days at `kept`, and each other day has a plan and a card of its own.
fn around(travel: Trip, kept: List<Int>) -> List<Stint> {
  var stints: List<Stint> = [stint_on(travel, plan("week", 10), 1, kept)]
  for at in 0..travel.days.size {
    if not kept.has(at) {
      stints.push(stint_on(travel, everywhere(), stints.size + 1, [at]))
    }
  }

  stints
}

fn may_wait(countries: Str, kept: List<Int>) -> Bool {
  check(tour(countries), around(tour(countries), kept)) is not none
}

test "a plan waits where it has no network, or abroad if it's never used there, but not at home" {
  expect may_wait("FR CH IT", [0, 2])
  expect may_wait("FR IT CH FR", [0, 3])
  expect not may_wait("FR IT FR IT", [0, 2, 3])
  expect not may_wait("IT FR IT FR", [0, 1, 3])
  expect not may_wait("FR CH FR FR", [0, 3])
}

test "a plan is paid for once, however often she goes back to it" {
  travel = tour("FR CH FR CH FR")
  expect check(travel, around(travel, [0, 2, 4]))?.total() == 31
}

test "a plan that waits keeps its card, and gains no days and no data" {
  var travel = tour("IT CH IT")
  var stints = around(travel, [0, 2])
  stints[0].plan = Plan { ..plan("week", 10), days: 3, data_mb: 200, abroad_mb: 200 }
  expect check(travel, stints) is not none

  match each(0..6) {
    0 => stints[0].plan.days -= 1
    1 => stints[0].plan.data_mb -= 1
    2 => stints[0].plan.abroad_mb -= 1
    3 => stints[1] = Stint { ..stints[1], card: none, card_number: 1 }
    4 => stints[1] = stint_on(travel, everywhere(), 2, [1, 2])
    else => travel.may_go_back = false
  }

  expect check(travel, stints) is none
}

test "a plan that's activated while another waits can't wait too" {
  swiss = Plan { ..plan("swiss", 3), home: Frozen.of([network("CH")]) }
  crossed = tour("FR CH FR CH")
  expect check(crossed, [
    stint_on(crossed, plan("week", 10), 1, [0, 2]),
    stint_on(crossed, swiss, 2, [1, 3]),
  ]) is none

  nested = tour("FR CH IT CH FR")
  expect check(nested, [
    stint_on(nested, plan("week", 10), 1, [0, 4]),
    stint_on(nested, swiss, 2, [1, 3]),
    stint_on(nested, everywhere(), 3, [2]),
  ]) is none
}
