import ./samples { catalog_of, network, plan, stay, top_up, trip_of }
import ./trip { Phone }

// The total, and each stint's plan and number of days, with a + if a card is bought for it.
fn choice(trip: Trip, a: [Plan], b: [Plan] = []) -> Text {
  found = cheapest(trip, [catalog_of(:a, copy a), catalog_of(:b, copy b)])
  stints = found.stints.map(stint => {
    "{stint.plan.id}{if stint.card is none { "" } else { "+" }} {stint.days.size}"
  })

  "{found.total()}: {stints.join(", ")}"
}

fn italian(price: catalog.Price) -> Plan {
  Plan { ..plan("italy", price), home: Frozen.of([network("IT")]), abroad: Frozen.of([]) }
}

test "data that's left doesn't outlast its plan" {
  expect choice(trip_of([stay("FR", 1, 7, 1)]), [plan("week", 10)]) == "15.00: week+ 7"
  expect choice(trip_of([stay("FR", 1, 8, 1)]), [plan("week", 10)]) == "25.00: week+ 7, week 1"
}

test "days between stays count against a plan" {
  trip = trip_of([stay("FR", 1, 1, 1), stay("FR", 8, 8, 1)])
  expect choice(trip, [plan("week", 10)]) == "25.00: week+ 1, week 1"
}

test "a plan that counts from its purchase may end before the trip does" {
  plans = [Plan { ..plan("now", 1), starts: :purchase }, plan("week", 10)]
  expect choice(trip_of([stay("FR", 6, 7, 1)]), plans) == "6.00: now+ 2"
  expect choice(trip_of([stay("FR", 6, 8, 1)]), plans) == "15.00: week+ 3"
}

test "the price of a card can make it worth staying with a provider" {
  trip = trip_of([stay("FR", 1, 2, 500), stay("IT", 3, 4, 500)])
  expect choice(trip, [plan("week", 10)], [italian(6)]) == "25.00: week+ 2, week 2"
  expect choice(trip, [plan("week", 10)], [italian(4)]) == "24.00: week+ 2, italy+ 2"

  with_card = Trip { ..trip, phone: Phone { ..trip.phone, cards: [:b] } }
  expect choice(with_card, [plan("week", 10)], [italian(6)]) == "21.00: week+ 2, italy 2"
}

test "she can change plans at the border" {
  trip = trip_of([stay("FR", 1, 2, 100), stay("IT", 2, 3, 100)])
  french = Plan { ..plan("france", 3), abroad: Frozen.of([]) }
  expect choice(trip, [french, italian(4)]) == "12.00: france+ 2, italy 2"
}

test "a cheap top-up comes only with its dear base plan" {
  top_ups: List<catalog.TopUp> = [top_up(9000, 1, base: "dear")]
  plans = [Plan { ..plan("week", 10), top_ups }, Plan { ..plan("dear", 25), top_ups }]
  expect choice(trip_of([stay("FR", 1, 2, 1000)]), plans) == "25.00: week+ 1, week 1"
  expect choice(trip_of([stay("FR", 1, 3, 1000)]), plans) == "31.00: dear+ 3"
}

test "a tie goes to fewer plans" {
  plans = [Plan { ..plan("day", 5), days: 1 }, plan("week", 10)]
  expect choice(trip_of([stay("FR", 1, 2, 1)]), plans) == "15.00: week+ 2"
}

// The French plan has data for two days, so keeping the first one saves nothing.
test "a tie in price and in plans goes to going back fewer times" {
  french = Plan { ..plan("france", 3), data_mb: 200, abroad: Frozen.of([]) }
  short = Plan { ..italian(3), days: 2 }
  var trip = samples.tour("FR IT FR FR")
  trip.phone.cards = [:a, :b]
  expect choice(trip, [french], [short]) == "9.00: france 1, italy 1, france 2"

  trip.days = samples.tour("FR IT FR FR IT FR IT FR").days
  found = cheapest(trip, [catalog_of(:a, [french]), catalog_of(:b, [short])])
  expect "{found.stints.map(stint => stint.positions)}" == "[[0], [1], [2, 3], [4], [5, 7], [6]]"
}

test "the first day that can't be covered is named" {
  trip = trip_of([stay("FR", 1, 2, 1), stay("JP", 3, 4, 1)])
  expect choice(trip, [plan("week", 10)]) fails Uncovered {
    day: TravelDay { country: "JP", .. },
    has_signal: false,
  }

  expect choice(trip_of([stay("FR", 1, 1, 1001)]), [plan("week", 10)]) fails Uncovered {
    has_signal: true,
    ..,
  }

  expect choice(trip, []) fails Uncovered { day: TravelDay { country: "FR", .. }, .. }
}

test "the most data at the highest price has an exact total" {
  heaviest = trip_of(samples.heaviest_legs())
  abroad: catalog.Networks = Frozen.of([network("IT"), network("CH")])
  top_ups: List<catalog.TopUp> = [top_up(1, 10_000_000)]
  dear = Plan {
    ..plan("week", 10_000_000),
    days: 100_000,
    data_mb: 0,
    abroad_mb: 0,
    abroad,
    top_ups,
  }

  expect choice(heaviest, [dear]) == "10000000010000005.00: week+ 1000"
}
