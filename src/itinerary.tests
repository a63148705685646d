import ./samples { catalog_of, network, plan, sim_card, stay, top_up, trip_of }

// 800 MB at home on the 2nd and 3rd, and 400 MB abroad on the 8th, which is the week's last day.
fn journey() -> Trip { trip_of([stay("FR", 2, 3, 400), stay("IT", 8, 8, 400)]) }

// It keeps every rule with nothing to spare.
fn tight_stint() -> Stint {
  refill = Refill { top_up: top_up(100, 2), count: 2 }
  var days = journey().days.map(travel => PlannedDay { travel })
  days[2].refills.push(refill)
  week = Plan { ..plan("week", 10), abroad_mb: 200, top_ups: [refill.top_up] }
  Stint { provider: :a, plan: week, card: sim_card(), card_number: 1, days }
}

// Checks the stints against catalogs that sell each of their plans.
fn check(travel: Trip, stints: List<Stint>) -> Itinerary? {
  catalogs = Provider.all.map(seller => catalog_of(seller, stints.map(stint => stint.plan)))
  Itinerary.of(travel, catalogs, stints)
}

test "the total has the card, the plan and each top-up" {
  expect check(journey(), [tight_stint()])?.total() == 19
}

test "a stint that breaks any one rule is refused" {
  var stint = tight_stint(), travel = journey()
  match each(0..12) {
    0 => stint.plan.data_mb -= 1
    1 => stint.plan.abroad_mb -= 1
    2 => stint.plan.days -= 1
    3 => stint.plan.starts = :purchase
    4 => stint.plan.abroad = Frozen.of([network("IT", "B28")])
    5 => stint.plan.id = "another"
    6 => stint.plan.top_ups = []
    7 => stint.card = none
    8 => travel.phone.takes = [:esim]
    9 => stint.days.truncate(2)
    10 => stint.days.swap(0, 1)
    else => {
      stint.plan.top_ups[0].works_abroad = false
      stint.days[2].refills[0].top_up.works_abroad = false
    }
  }

  expect check(travel, [stint]) is none
}

test "a top-up is no use on the days before it's activated" {
  var stint = tight_stint()
  stint.plan.data_mb = 799
  stint.days[2].refills[0].count = 9
  expect check(journey(), [stint]) is none

  stint.days[1].refills = replace(edit stint.days[2].refills, [])
  expect check(journey(), [stint]) is not none
}

test "a card serves later plans from its provider, unless they need a new one" {
  days = journey().days.map(travel => PlannedDay { travel })
  first = Stint {
    provider: :a,
    plan: plan("week", 10),
    card: sim_card(),
    card_number: 1,
    days: copy days[..2],
  }

  second = Stint { ..first, card: none, days: copy days[2..] }
  expect check(journey(), [first, second]) is not none
  expect check(journey(), [first, Stint { ..second, provider: :b }]) is none

  starter_pack = Plan { ..second.plan, needs_new_card: true }
  expect check(journey(), [first, Stint { ..second, plan: starter_pack }]) is none
}

test "a new card takes the next number, and no plan goes on a card that she doesn't have" {
  var travel = journey()
  travel.phone.cards = [:a, :a, :b]
  card_number = each(0..4)
  on_new = Stint { ..tight_stint(), card_number }
  expect (check(travel, [on_new]) is not none) == (card_number == 2)
  expect (check(travel, [Stint { ..on_new, card: none }]) is not none) == (card_number == 1)
}

test "a plan or a card that its provider doesn't sell is refused" {
  var stint = tight_stint()
  catalogs = [catalog_of(:a, [stint.plan]), catalog_of(:b, [])]
  expect Itinerary.of(journey(), catalogs, [stint]) is not none

  match each(0..6) {
    0 => stint.provider = :b
    1 => stint.plan.price = 9
    2 => stint.plan.data_mb += 1
    3 => stint.plan.top_ups.push(top_up(9000, 0))
    4 => stint.card = Card { ..sim_card(), price: 4 }
    else => stint.card = Card { ..sim_card(), kind: :esim }
  }

  expect Itinerary.of(journey(), catalogs, [stint]) is none
}
