import random
import ./refills
import ./samples { phone, plan, top_up }
import ./trip { TravelDay }

fn week_with(take top_ups: List<TopUp>) -> Plan { Plan { ..plan("week", 10), top_ups } }

fn price_for(top_ups: [TopUp], mb: Int, abroad_mb: Int) -> Money? {
  var shelf = Shelf(week_with(copy top_ups))
  shelf.cheapest(Usage { mb, abroad_mb })?.price
}

test "the best price for a gigabyte isn't always the cheapest way" {
  top_ups = [top_up(5000, 10), top_up(3000, 7)]
  expect price_for(top_ups, 0, 0) == 0
  expect price_for(top_ups, 5000, 0) == 10
  expect price_for(top_ups, 5001, 0) == 14
}

test "only some top-ups work abroad" {
  at_home = top_up(1000, 1, works_abroad: false)
  expect price_for([at_home], 3000, 1) is none
  expect price_for([at_home, top_up(1000, 5)], 3000, 1) == 7
}

expect price_for([top_up(1000, 1, base: "month")], 1, 0) is none
expect price_for([top_up(0, 0)], 1, 0) is none

type Small = Int where 0 <= it <= 9
type Short = Int where -2 <= it <= 14
data Offer { mb: Small, price: Small, works_abroad: Bool }

// Tries every number of each top-up.
fn slow_price(offers: [Offer], mb: Int, abroad_mb: Int) -> Int? {
  if mb <= 0 and abroad_mb <= 0 { return 0 }
  offer = try offers.first()
  List
    .filled_by(15, count => count)
    .filter_map(count => {
      abroad = if offer.works_abroad { count * offer.mb } else { 0 }
      count * offer.price + try slow_price(offers[1..], mb - count * offer.mb, abroad_mb - abroad)
    })
    .min()
}

test "no set of top-ups is cheaper" (offers: [Offer; 3], shortfalls: [(Short, Short); 4]) {
  top_ups = offers.map(offer => top_up(offer.mb, Money(offer.price), offer.works_abroad))
  var shelf = Shelf(week_with(top_ups))
  for (mb, abroad_mb) in shortfalls {
    short = Usage { mb, abroad_mb }
    expected = slow_price(offers, mb, abroad_mb).map(price => Money(price))
    expect shelf.cheapest(short)?.price == expected

    bound = shelf.lower_bound(short)
    if expected is some(price) {
      expect bound is some(least) and least <= price
    } else {
      expect bound is none
    }
  }
}

// These needs go well past the rung where a ladder settles.
test "large needs cost what a plain table says" (offers: [Offer; 4]) {
  top_ups = offers.map(offer => top_up(offer.mb + 1, Money(offer.price)))
  var shelf = Shelf(week_with(top_ups)), lowest: List<Money> = [0]
  for mb in 1..300 {
    prices = top_ups.map(each => each.price + lowest[max(mb - each.data_mb, 0)])
    lowest.push(prices.min() else panic("there are four"))
    bundle = shelf.cheapest(Usage { mb, abroad_mb: 0 }) else panic("there are top-ups")
    stock = shelf.whole.contents(bundle.whole)
    expect bundle.price == lowest[mb]
    expect stock.sum(held => Money(held.top_up.price) * held.count) == lowest[mb]
    expect stock.sum(held => held.top_up.data_mb * held.count) >= mb
  }
}

// Here the part for abroad can have dozens of sizes, and the best of them is often not the least.
test "top-ups of very different sizes cost what a plain table says" {
  for seed in 0..200 {
    var rng = random.new(u64(seed))
    top_ups = List.filled_by(2 + rng.below(4), _ => {
      mb = 1 + rng.below([2, 10, 60][rng.below(3)])
      works_abroad = rng.below(3) > 0
      top_up(mb, Money(mb * (if works_abroad { 4 } else { 3 }) + rng.below(mb * 3)), works_abroad)
    })

    expect_table_prices(top_ups, 90, 30, seed)
  }
}

// Here one megabyte is on sale, so the part for abroad can have every size.
test "top-ups from one megabyte to hundreds cost what a plain table says" {
  for seed in 0..40 {
    var rng = random.new(u64(seed))
    sizes = [1] + List.filled_by(6, _ => [3, 5, 10, 16, 25, 30, 64, 100, 101, 250][rng.below(10)])
    top_ups = sizes.map(mb => {
      works_abroad = rng.below(3) > 0
      rate = (if works_abroad { 90 } else { 60 }) + rng.below(30) - mb.isqrt() * 2
      top_up(mb, Money.units(mb * rate), works_abroad)
    })

    expect_table_prices(top_ups, 330, 130, seed)
  }
}

fn expect_table_prices(top_ups: [TopUp], most_mb: Size, most_abroad_mb: Size, seed: Int) {
  var shelf = Shelf(week_with(copy top_ups))

  // lowest[mb][abroad_mb] is the lowest price of top-ups that make up both.
  var lowest = List.filled(most_mb, List<Money?>.filled(most_abroad_mb, none))
  lowest[0][0] = 0
  for mb in 0..most_mb {
    for abroad_mb in 0..most_abroad_mb {
      for last in top_ups {
        abroad_left = if last.works_abroad { max(abroad_mb - last.data_mb, 0) } else { abroad_mb }
        price = last.price + (lowest[max(mb - last.data_mb, 0)][abroad_left] else continue)
        lowest[mb][abroad_mb] = min(price, lowest[mb][abroad_mb] else price)
      }

      expect (seed, shelf.cheapest(Usage { mb, abroad_mb })?.price) == (seed, lowest[mb][abroad_mb])
    }
  }
}

test "plans share a shelf only if their top-ups are on the same terms" {
  usual: List<TopUp> = [top_up(500, 3), top_up(1000, 5)]
  var shelves = Shelves()
  first = shelves.add(week_with(usual))
  expect shelves.add(week_with([usual[1], TopUp { ..usual[0], id: "other" }])) == first

  other = each(
    top_up(501, 3),
    top_up(500, 2),
    top_up(500, 3, works_abroad: false),
    top_up(500, 3, base: "month"),
  )
  expect shelves.add(week_with([other, usual[1]])) != first
}

test "a petabyte takes only a few rungs" {
  var shelf = Shelf(week_with([top_up(500, 3), top_up(1000, 5)]))
  expect shelf.cheapest(Usage { mb: 1_000_000_001, abroad_mb: 7 })?.price == 5_000_003
  expect shelf.whole.rungs.size < 10
}

// Even free top-ups, which could be left out at no cost.
test "the days have exactly the top-ups that were chosen, with each named once a day" (
  offers: [Offer; 4],
  data_mb: Small,
  abroad_mb: Small,
  uses: [(Small, Bool); 6],
) {
  top_ups = offers.map(offer => top_up(offer.mb, Money(offer.price), offer.works_abroad))
  week = Plan { ..week_with(top_ups), data_mb, abroad_mb }
  var shelf = Shelf(week), short = Usage {}.beyond(week), days = List<TravelDay>()
  for at, (mb, is_abroad) in uses {
    days.push(TravelDay {
      date: samples.march(1 + at),
      country: if is_abroad { "IT" } else { "FR" },
      mb: mb + 1,
    })

    short.add_day(mb + 1, if is_abroad { :abroad } else { :home })
  }

  bundle = shelf.cheapest(short) else return
  chosen = shelf.whole.contents(bundle.whole) + shelf.abroad.contents(bundle.abroad)
  stock = choose(week, short) else panic("the shelf had a bundle")
  planned = refills.schedule(stock, week, days, phone())
  for kind in top_ups {
    by_day = planned.map(day => day.refills.filter(refill => refill.top_up == kind))
    expect by_day.all(due => due.size <= 1)
    expect by_day.sum(due => due.sum(refill => refill.count))
      == chosen.filter(held => held.top_up == kind).sum(held => held.count)
  }
}
