// Which plan is the cheapest for a run of days. The search goes a day at a time, and all of its
// routes ask about the runs that end on that day, so they share the answers.
part of search

// Of two plans at one price, the one that's listed first is better.
data Bid is Ordered { price: Money, candidate: Size }

// Until it's exact, the price is only a lower bound.
data Lowest { bid: Bid, is_exact: Bool = false }

// Every plan on sale, and their bids for the runs of days up to `end`.
type Market {
  candidates: List<Candidate>,
  shelves: Shelves,
  end: Size = 0,
  lowest: List<[Lowest?; need_slots]> = [],  // lowest[n] is for the run of n + 1 days.
}

fn Market.new(trip: Trip, catalogs: [Catalog]) -> Market {
  var shelves = Shelves()
  candidates = catalogs.flat_map(seller => seller.plans.map(plan => {
    coverage = trip.days.map(day => plan.coverage(day.country, trip.phone))
    Candidate(seller.provider, plan, coverage, trip, edit shelves)
  }))

  Market { candidates, shelves }
}

// Whether any plan has a network for her phone on the day `at`.
fn Market.has_signal(self, at: Size) -> Bool {
  @candidates.any(each => each.coverage[at] is not none)
}

// What a step buys, if its plan doesn't wait.
fn Market.choice(self, step: Step, end: Size) -> Choice {
  from self

  Choice(@candidates[step.candidate], step, end)
}

// Moves on to the runs of days up to `end`.
fn Market.take_bids(edit self, end: Size) {
  var lowest = List<[Lowest?; need_slots]>()
  for index, candidate in @candidates {
    slot = candidate.need.slot()
    longest = end - candidate.earliest[end]
    lowest.grow_to(longest, [none; need_slots])

    // A longer run never costs less, so the last bound will do for as long as it loses.
    var least: Money = candidate.plan.price
    for n in 0..longest {
      edit best = lowest[n][slot]
      if best is some(rival) and rival.bid.price <= least { continue }
      least =
        candidate.lower_bound(end - 1 - n, end, edit @shelves) else panic("it can serve those days")
      if best is some(rival) and rival.bid.price <= least { continue }
      best = Lowest { bid: Bid { price: least, candidate: index } }
    }
  }

  @end = end
  @lowest = lowest
}

// The most days up to `end` that any one plan can serve.
fn Market.longest_run(self) -> Size { @lowest.size }

// Whether any plan with this need can serve the days from..end.
fn Market.has_bid(self, from: Size, need: CardNeed) -> Bool {
  @lowest.get(@end - 1 - from) is some(bids) and bids[need.slot()] is not none
}

// The best of those plans. If its price is above `limit`, it may only be a lower bound. Choosing
// top-ups is the slow part, and most plans are too dear whichever are chosen.
fn Market.best_bid(edit self, from: Size, need: CardNeed, limit: Money?) -> Bid {
  known = @lowest[@end - 1 - from][need.slot()] else panic("some plan has bid")
  if known.is_exact or not is_within(known.bid.price, limit) { return known.bid }

  tighter = @tighten(known.bid, from, need, limit)
  @lowest[@end - 1 - from][need.slot()] = tighter
  tighter.bid
}

// Makes the lowest bound exact, or else raises it above `limit`.
fn Market.tighten(edit self, bound: Bid, from: Size, need: CardNeed, limit: Money?) -> Lowest {
  end = @end
  price = @candidates[bound.candidate].price(from, end, edit @shelves)
  var lowest = Lowest { bid: Bid { ..bound, price }, is_exact: true }
  if lowest.bid == bound { return lowest }

  for index, candidate in @candidates {
    if candidate.need != need or index == bound.candidate or from < candidate.earliest[end] {
      continue
    }

    least = candidate.lower_bound(from, end, edit @shelves) else panic("it can serve those days")
    var bid = Bid { price: least, candidate: index }
    is_exact = bid < lowest.bid and is_within(least, limit)
    if is_exact { bid.price = candidate.price(from, end, edit @shelves) }
    if bid < lowest.bid { lowest = Lowest { bid, is_exact } }
  }

  lowest
}

fn is_within(price: Money, limit: Money?) -> Bool { price <= (limit else return true) }
