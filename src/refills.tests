import ./catalog { Money }
import ./samples { phone, plan, stay, top_up, trip_of }

test "a top-up for home is activated on the last day at home before it's needed" {
  week = Plan {
    ..plan("week", 10),
    top_ups: [top_up(300, 1, works_abroad: false), top_up(500, 4)],
    abroad_mb: 0,
  }

  days = trip_of([stay("FR", 1, 3, 500), stay("IT", 4, 4, 500)]).days
  stock = top_ups.choose(week, Usage { mb: 1000, abroad_mb: 500 }) else panic("there are top-ups")
  expect stock.sum(held => Money(held.top_up.price) * held.count) == 6

  planned = schedule(stock, week, days, phone())
  expect planned.map(day => day.refills.map(refill => (refill.top_up.data_mb, refill.count)))
    == [[], [], [(300, 2)], [(500, 1)]]
}

test "one day at home can take the top-ups for many heavy days abroad" {
  week = Plan {
    ..plan("week", 10),
    top_ups: [top_up(1, 1, works_abroad: false)],
    data_mb: 1,
    abroad_mb: 3_000_000,
  }

  days = trip_of([stay("FR", 1, 1, 1), stay("IT", 2, 4, 1_000_000)]).days
  stock =
    top_ups.choose(week, Usage { mb: 3_000_000, abroad_mb: 0 }) else panic("there are top-ups")
  planned = schedule(stock, week, days, phone())
  expect planned.map(day => day.refills.map(refill => refill.count)) == [[3_000_000], [], [], []]
}
