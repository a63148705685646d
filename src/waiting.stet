// Plans that she goes back to. Between its first and last days, the limits on waiting leave a
// purchase only two choices: to serve every day that it has a network for, or only those at home.
// Either one fixes the gaps that it waits through. No other plan waits in a gap, so each is filled
// by a plain route, which all of that provider's plans share.
part of search

// A plan serves the days before and after from..end, and none of those.
data Gap { from: Size, end: Size }

fn gaps_in(coverage: [Coverage?]) -> List<Gap> {
  var gaps = List<Gap>(), served: Size? = none
  for at, each in coverage {
    if each is none { continue }
    if served is some(before) and before + 1 < at { gaps.push(Gap { from: before + 1, end: at }) }
    served = at
  }

  gaps
}

// ## Side trips

// The route is followed as far as the end of the longest gap that it has to fill.
type SideTrip { cards_before: Cards, route: Route, end: Size }

// A gap ends by the time that she's back in the country that she left. So the side trips that are
// under way on one day began on at most one day for each country.
type SideTrips { by_first_day: List<List<SideTrip>> }

fn SideTrips.begin(edit self, gap: Gap, waiting: Provider, cards: Cards) {
  if @find(gap, waiting, cards) is some(at) {
    edit begun = @by_first_day[gap.from][at]
    begun.end = max(begun.end, gap.end)
  } else {
    route = Route(cards, gap.from, waiting)
    @by_first_day[gap.from].push(SideTrip { cards_before: cards, route, end: gap.end })
  }
}

fn SideTrips.find(self, gap: Gap, waiting: Provider, cards: Cards) -> Size? {
  @by_first_day[gap.from].find_where(
    each => each.cards_before == cards and each.route.waiting == waiting
  )
}

fn SideTrips.route(self, gap: Gap, waiting: Provider, cards: Cards) -> read Route {
  from self

  @by_first_day[gap.from][@find(gap, waiting, cards) else panic("it was begun")].route
}

fn SideTrips.add_day(
  edit self,
  edit bids: Bids,
  candidates: [Candidate],
  edit shelves: Shelves,
  shop: CardShop,
) {
  for edit begun in @by_first_day {
    for edit side in begun {
      if bids.end > side.end { continue }
      side.route.add_day(side.route.next_ways(edit bids, candidates, edit shelves, shop), shop)
    }
  }
}

// ## Keeping a plan

// A purchase that she may go on using. The cost has all that came before it and all of its side
// trips so far, but not the plan's own price or its top-ups.
data Kept { cards: Cards, cost: Cost, step: Step }

// One plan, with one choice of the days that it serves. `listed_at` is its place among all plans.
type Keeper {
  candidate: Candidate,
  listed_at: Size,
  gaps: List<Gap>,
  gaps_passed: Size = 0,
  kept: List<Kept> = [],  // In the order that they were activated.
}

fn keepers_of(candidates: [Candidate], trip: Trip, edit shelves: Shelves) -> List<Keeper> {
  var keepers = List<Keeper>()
  for listed_at, listed in candidates {
    var choices: List<List<Coverage?>> = [listed.coverage]
    choices.push_unique(listed.coverage.map(each => if each == :home { each } else { none }))
    for coverage in choices {
      gaps = gaps_in(coverage)
      if not gaps.any(gap => listed.lasts(gap.from - 1, gap.end, trip)) { continue }
      candidate = Candidate(listed.kind.provider, listed.plan, coverage, trip, edit shelves)
      keepers.push(Keeper { candidate, listed_at, gaps })
    }
  }

  keepers
}

// Has its purchases go back or begin to wait, if the day `at` is at either end of a gap.
fn Keeper.reach(
  edit self,
  at: Size,
  trip: Trip,
  edit side_trips: SideTrips,
  edit shelves: Shelves,
) {
  gap = @gaps.get(@gaps_passed) else return
  if at == gap.from {
    @kept.retain(kept => {
      @candidate.lasts(kept.step.from, gap.end, trip)
        and @candidate.lower_bound(kept.step.from, gap.end + 1, edit shelves) is not none
    })

    for kept in @kept { side_trips.begin(gap, @candidate.kind.provider, kept.cards) }
  } else if at == gap.end {
    @kept = @after_gap(gap, side_trips)
    @gaps_passed += 1
  }
}

// A later purchase has more data left, and lasts at least as long. So of those that leave her with
// the same cards, an earlier one is only worth keeping if it has cost less.
fn Keeper.after_gap(self, gap: Gap, side_trips: SideTrips) -> List<Kept> {
  var after = List<Kept>(), cheapest_at: [Size?; 9] = [none; 9]
  for kept in reverse @kept {
    for way in side_trips.route(gap, @candidate.kind.provider, kept.cards).ways_to(gap.end) {
      cost = kept.cost.with_side_trip(way.cost)
      edit rival_at = cheapest_at[way.cards.slot()]
      if rival_at is some(at) and after[at].cost <= cost { continue }

      var next = Kept { cards: way.cards, cost, step: kept.step }
      if way.cards != kept.cards { next.step.gains.push(Gain { gap, cards: way.cards }) }
      if rival_at is some(at) and after[at].step.from == kept.step.from {
        after[at] = next
      } else {
        rival_at = after.size
        after.push(next)
      }
    }
  }

  after.reverse()
  after
}

// Adds the purchases that could be activated on the day `at`, and last until she could go back.
fn Keeper.activate(edit self, keeper: Size, at: Size, trip: Trip, route: Route, shop: CardShop) {
  gap = @gaps.get(@gaps_passed) else return
  if not @candidate.lasts(at, gap.end, trip) { return }
  for before in route.ways_to(at) {
    Fitting { buys_card, price, cards } = shop.fit(@candidate.kind, before.cards) else continue
    step = Step { from: at, cards_before: before.cards, candidate: @listed_at, buys_card, keeper }
    @kept.push(Kept { cards, cost: before.cost.with_plan(price), step })
  }
}

// Tries each purchase that she has gone back to, with `at` as the last day that it serves.
fn Keeper.finish(edit self, at: Size, trip: Trip, edit ways: Ways, edit shelves: Shelves) {
  // An earlier purchase never costs less, so the last price will do for as long as it loses.
  var least: Money = @candidate.plan.price
  for kept in reverse @kept {
    from = kept.step.from
    edit way = ways[kept.cards.slot()]
    limit = way.map(rival => rival.cost.price - kept.cost.price)
    if from >= @candidate.earliest[at + 1] or not is_within(least, limit) { continue }
    if not @candidate.lasts(from, at, trip) { return }
    least = max(least, @candidate.lower_bound(from, at + 1, edit shelves) else return)
    if not is_within(least, limit) { continue }

    least = @candidate.price(from, at + 1, edit shelves)
    cost = Cost { ..kept.cost, price: kept.cost.price + least }
    if way is some(rival) and rival.cost <= cost { continue }
    way = Way { cards: kept.cards, cost, last: kept.step }
  }
}

// The steps that fill the gaps in one of its purchases, in order, each with its own end.
fn Keeper.side_steps(
  self,
  step: Step,
  end: Size,
  side_trips: SideTrips,
  shop: CardShop,
) -> List<(Step, Size)> {
  var steps = List<(Step, Size)>()
  var cards = (shop.fit(@candidate.kind, step.cards_before) else panic("it had a card")).cards
  for gap in @gaps.filter(gap => step.from < gap.from < end) {
    route = side_trips.route(gap, @candidate.kind.provider, cards)
    if step.gains.first_where(gain => gain.gap == gap) is some(gain) { cards = gain.cards }
    steps.append(route.steps_to(gap.end, cards))
  }

  steps
}
