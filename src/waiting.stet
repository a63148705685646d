// Plans that she goes back to. Between its first and last days, the limits on waiting leave a
// purchase only two choices: to serve every day that it has a network for, or only those at home.
// Either one fixes the gaps that it waits through. No other plan waits in a gap, so each is filled
// by a plain route, which all of that provider's plans share.
part of search

// A plan serves the days before and after from..end, and none of those.
data Gap { from: Size, end: Size }

fn gaps_in(coverage: [Coverage?]) -> List<Gap> {
  var gaps = List<Gap>(), served: Size? = none
  for at, each in coverage {
    if each is none { continue }
    if served is some(before) and before + 1 < at { gaps.push(Gap { from: before + 1, end: at }) }
    served = at
  }

  gaps
}

// ## The route on which plans may wait

// The route is only followed if some plan could wait.
type GoingBack { route: Route, plans: List<WaitingPlan>, side_trips: SideTrips }

fn GoingBack.new(shop: CardShop, trip: Trip, edit market: Market) -> GoingBack {
  GoingBack {
    route: Route(shop, own_cards(trip.phone)),
    plans: if trip.may_go_back { plans_that_can_wait(trip, edit market) } else { [] },
    side_trips: SideTrips { shop, by_first_day: List.filled(trip.days.size, List<SideTrip>()) },
  }
}

// A way through the day `at` ends either with a plan that never waited, or with one that she has
// gone back to.
fn GoingBack.add_day(edit self, at: Size, trip: Trip, edit market: Market) {
  if @plans.is_empty() { return }
  var ways = @route.next_ways(edit market)
  for index, edit plan in @plans {
    plan.reach(at, trip, edit @side_trips, edit market.shelves)
    if plan.candidate.coverage[at] is none { continue }
    plan.finish(at, trip, edit ways, edit market.shelves)
    plan.activate(index, at, trip, @route)
  }

  @route.add_day(ways)
  @side_trips.add_day(edit market)
}

fn GoingBack.beats(self, plain: Route) -> Bool {
  not @plans.is_empty() and @route.best_way().cost < plain.best_way().cost
}

// What its best way buys. A plan that waits is followed by those that fill its gaps.
fn GoingBack.choices(self, market: Market) -> List<Choice> {
  var choices = List<Choice>()
  for (step, end) in @route.best_steps() {
    if step.waiting_plan is some(index) {
      choices.push(Choice(@plans[index].candidate, step, end))
      for (side, side_end) in @plans[index].side_steps(step, end, @side_trips) {
        choices.push(market.choice(side, side_end))
      }
    } else {
      choices.push(market.choice(step, end))
    }
  }

  choices
}

// ## Side trips

// The route is followed as far as the end of the longest gap that it has to fill.
type SideTrip { cards_before: Cards, route: Route, end: Size }

// A gap ends by the time that she's back in the country that she left. So the side trips that are
// under way on one day began on at most one day for each country.
type SideTrips { shop: CardShop, by_first_day: List<List<SideTrip>> }

fn SideTrips.begin(edit self, gap: Gap, waiting: Provider, cards: Cards) {
  if @find(gap, waiting, cards) is some(at) {
    edit begun = @by_first_day[gap.from][at]
    begun.end = max(begun.end, gap.end)
  } else {
    route = Route(@shop, cards, gap.from, waiting)
    @by_first_day[gap.from].push(SideTrip { cards_before: cards, route, end: gap.end })
  }
}

fn SideTrips.find(self, gap: Gap, waiting: Provider, cards: Cards) -> Size? {
  @by_first_day[gap.from].find_where(
    each => each.cards_before == cards and each.route.waiting == waiting
  )
}

fn SideTrips.route(self, gap: Gap, waiting: Provider, cards: Cards) -> read Route {
  from self

  @by_first_day[gap.from][@find(gap, waiting, cards) else panic("it was begun")].route
}

fn SideTrips.add_day(edit self, edit market: Market) {
  for edit begun in @by_first_day {
    for edit side in begun {
      if market.end > side.end { continue }
      side.route.add_day(side.route.next_ways(edit market))
    }
  }
}

// ## Plans that wait

// A purchase that she may go on using. The cost has all that came before it and all of its side
// trips so far, but not the plan's own price or its top-ups.
data OpenPurchase { cards: Cards, cost: Cost, step: Step }

// A plan that could wait, with one choice of the days that it serves. `listed_at` is its place
// among all plans.
type WaitingPlan {
  candidate: Candidate,
  listed_at: Size,
  gaps: List<Gap>,
  gaps_passed: Size = 0,
  purchases: List<OpenPurchase> = [],  // In the order that they were activated.
}

fn plans_that_can_wait(trip: Trip, edit market: Market) -> List<WaitingPlan> {
  var waiting_plans = List<WaitingPlan>()
  for listed_at, listed in market.candidates {
    var coverages: List<List<Coverage?>> = [listed.coverage]
    coverages.push_unique(listed.coverage.map(each => if each == :home { each } else { none }))
    for coverage in coverages {
      gaps = gaps_in(coverage)
      if not gaps.any(gap => listed.lasts(gap.from - 1, gap.end, trip)) { continue }
      candidate = Candidate(listed.need.provider, listed.plan, coverage, trip, edit market.shelves)
      waiting_plans.push(WaitingPlan { candidate, listed_at, gaps })
    }
  }

  waiting_plans
}

// Has its purchases go back or begin to wait, if the day `at` is at either end of a gap.
fn WaitingPlan.reach(
  edit self,
  at: Size,
  trip: Trip,
  edit side_trips: SideTrips,
  edit shelves: Shelves,
) {
  gap = @gaps.get(@gaps_passed) else return
  if at == gap.from {
    @purchases.retain(purchase => {
      @candidate.lasts(purchase.step.from, gap.end, trip)
        and @candidate.lower_bound(purchase.step.from, gap.end + 1, edit shelves) is not none
    })

    for purchase in @purchases {
      side_trips.begin(gap, @candidate.need.provider, purchase.cards)
    }
  } else if at == gap.end {
    @purchases = @after_gap(gap, side_trips)
    @gaps_passed += 1
  }
}

// A later purchase has more data left, and lasts at least as long. So of those that leave her with
// the same cards, an earlier one is only worth keeping if it has cost less.
fn WaitingPlan.after_gap(self, gap: Gap, side_trips: SideTrips) -> List<OpenPurchase> {
  var after = List<OpenPurchase>(), cheapest_at: [Size?; cards_slots] = [none; cards_slots]
  for purchase in reverse @purchases {
    for way in side_trips.route(gap, @candidate.need.provider, purchase.cards).ways_to(gap.end) {
      cost = purchase.cost.with_side_trip(way.cost)
      edit rival_at = cheapest_at[way.cards.slot()]
      if rival_at is some(at) and after[at].cost <= cost { continue }

      var next = OpenPurchase { cards: way.cards, cost, step: purchase.step }
      if way.cards != purchase.cards {
        next.step.cards_after_gaps.push(CardsAfterGap { gap, cards: way.cards })
      }

      if rival_at is some(at) and after[at].step.from == purchase.step.from {
        after[at] = next
      } else {
        rival_at = after.size
        after.push(next)
      }
    }
  }

  after.reverse()
  after
}

// Adds the purchases that could be activated on the day `at`, and last until she could go back.
fn WaitingPlan.activate(edit self, waiting_plan: Size, at: Size, trip: Trip, route: Route) {
  gap = @gaps.get(@gaps_passed) else return
  if not @candidate.lasts(at, gap.end, trip) { return }
  for before in route.ways_to(at) {
    Fitting { buys_card, price, cards } =
      route.shop.fit(@candidate.need, before.cards) else continue
    step = Step {
      from: at,
      cards_before: before.cards,
      candidate: @listed_at,
      buys_card,
      waiting_plan,
    }

    @purchases.push(OpenPurchase { cards, cost: before.cost.with_plan(price), step })
  }
}

// Tries each purchase that she has gone back to, with `at` as the last day that it serves.
fn WaitingPlan.finish(edit self, at: Size, trip: Trip, edit ways: Ways, edit shelves: Shelves) {
  // An earlier purchase never costs less, so the last price will do for as long as it loses.
  var least: Money = @candidate.plan.price
  for purchase in reverse @purchases {
    from = purchase.step.from
    edit way = ways[purchase.cards.slot()]
    limit = way.map(rival => rival.cost.price - purchase.cost.price)
    if from >= @candidate.earliest[at + 1] or not is_within(least, limit) { continue }
    if not @candidate.lasts(from, at, trip) { return }
    least = max(least, @candidate.lower_bound(from, at + 1, edit shelves) else return)
    if not is_within(least, limit) { continue }

    least = @candidate.price(from, at + 1, edit shelves)
    cost = Cost { ..purchase.cost, price: purchase.cost.price + least }
    if way is some(rival) and rival.cost <= cost { continue }
    way = Way { cards: purchase.cards, cost, last: purchase.step }
  }
}

// The steps that fill the gaps in one of its purchases, in order, each with its own end.
fn WaitingPlan.side_steps(
  self,
  step: Step,
  end: Size,
  side_trips: SideTrips,
) -> List<(Step, Size)> {
  var steps = List<(Step, Size)>()
  fitting = side_trips.shop.fit(@candidate.need, step.cards_before) else panic("it had a card")
  var cards = fitting.cards
  for gap in @gaps.filter(gap => step.from < gap.from < end) {
    route = side_trips.route(gap, @candidate.need.provider, cards)
    if step.cards_after_gaps.first_where(each => each.gap == gap) is some(after) {
      cards = after.cards
    }

    steps.append(route.steps_to(gap.end, cards))
  }

  steps
}
