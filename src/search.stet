// Finds the cheapest sequence of plans. A stint's price depends only on its plan, its days and
// which providers' cards she has by then. So it's enough to keep, for each number of days and each
// set of cards, the best way to get there.
import ./catalog { Card, Catalog, Coverage, Money, Plan }
import ./itinerary { Itinerary, Stint }
import ./top_ups { Bundle, Shelf, Shortfall }
import ./trip { Provider, TravelDay, Trip }

// No sequence of plans gets as far as this day. `has_signal` says whether any plan has a network
// there for this phone.
pub data Uncovered { day: TravelDay, has_signal: Bool }

pub Uncovered is Shown {
  fn text(self) -> LogLine {
    why: LogLine = if @has_signal {
      "the plans that work there expire too soon, have too little data or need a card that the phone can't take"
    } else {
      "none has a network there on a band that the phone has"
    }

    "no plan covers {@day.country} on {@day.date.text()}: {why}"
  }
}

// A set of providers, with a bit for each.
type Cards = Int where 0 <= it < 4

fn card_bit(provider: Provider) -> Cards { 1 << Int(provider) }

// A plan, with the card to buy if it needs one, and its coverage on each travel day.
type Candidate {
  provider: Provider,
  plan: Plan,
  card: Card?,
  coverage: List<Coverage?>,
  shelf: Shelf,
}

// Of two ways with one price, the one with fewer plans is better.
data Cost is Ordered { price: Money, plans: Int }

// The last stint of a way to cover some days. It begins at the day `from`, with `cards_before`.
data Step { from: Size, cards_before: Cards, candidate: Size, buys_card: Bool, bundle: Bundle }

data Way { cost: Cost, last: Step? }

// The best way to cover some days for each set of cards that she ends up with.
type Ways = [Way?; 4]

pub fn cheapest(trip: Trip, catalogs: [Catalog]) -> Itinerary {
  claim if succeeds {
    result.trip == trip and itinerary.is_on_sale(result.stints, catalogs)
  }

  var candidates = candidates_of(trip, catalogs)
  var held: Cards = 0
  for provider in trip.phone.cards { held |= card_bit(provider) }

  // best[n] is for the first n days.
  var best: List<Ways> = [[none; 4]]
  best[0][held] = Way { cost: Cost { price: 0, plans: 0 }, last: none }
  for at, day in trip.days {
    var ways: Ways = [none; 4]
    for index, edit candidate in candidates {
      improve(edit ways, best, trip, edit candidate, index)
    }

    // Any way that goes further could stop here, so if none covers this day, there's none.
    if ways.all(way => way is none) {
      fail Uncovered { day, has_signal: candidates.any(each => each.coverage[at] is not none) }
    }

    best.push(ways)
  }

  stints = trace_back(best, trip, candidates)
  Itinerary.of(trip, catalogs, stints) else panic("the search keeps every rule")
}

fn candidates_of(trip: Trip, catalogs: [Catalog]) -> List<Candidate> {
  catalogs.flat_map(catalog => {
    card = catalog.cheapest_card(trip.phone)
    catalog.plans.map(plan => Candidate {
      provider: catalog.provider,
      plan,
      card,
      coverage: trip.days.map(day => plan.coverage(day.country, trip.phone)),
      shelf: Shelf(plan),
    })
  })
}

// `ways` are for one more day than `best` has. Tries each stint of this plan that ends on that day.
fn improve(edit ways: Ways, best: [Ways], trip: Trip, edit candidate: Candidate, index: Size) {
  Candidate { provider, plan, card, coverage, .. } = candidate
  last_date = trip.days[best.size - 1].date
  var short = Shortfall.at_start(plan)
  for from in reverse 0..best.size {
    day = trip.days[from]
    if not plan.is_live(trip.bought_on, day.date, last_date) { return }
    short.use(day.mb, (coverage[from] else return) is :abroad)
    least_for_top_ups = candidate.shelf.lower_bound(short) else return

    for cards_before, start in best[from] {
      before = (start else continue).cost
      buys_card = plan.needs_new_card or (cards_before & card_bit(provider)) == 0
      card_price: Money = if buys_card { card?.price else continue } else { 0 }
      price = before.price + card_price + plan.price

      // Choosing top-ups is the slow part, and most stints are too dear whichever are chosen.
      edit way = ways[cards_before | card_bit(provider)]
      if way is some(rival) and rival.cost.price < price + least_for_top_ups { continue }

      bundle = candidate.shelf.cheapest(short) else panic("there's a lower bound")
      cost = Cost { price: price + bundle.price, plans: before.plans + 1 }
      if way is some(rival) and rival.cost <= cost { continue }
      way = Way { cost, last: Step { from, cards_before, candidate: index, buys_card, bundle } }
    }
  }
}

fn trace_back(best: [Ways], trip: Trip, candidates: [Candidate]) -> List<Stint> {
  var steps = List<(Step, Size)>(), end = trip.days.size
  var way: Way =
    best[end].filter_map(each => each).min_by(each => each.cost) else panic("the end was reached")
  while way.last is some(step) {
    steps.push((step, end))
    end = step.from
    way = best[end][step.cards_before] else panic("a step starts from a way")
  }

  var stints = List<Stint>()
  for (step, to) in reverse steps {
    Candidate { provider, plan, card, shelf, .. } = candidates[step.candidate]
    stints.push(Stint {
      provider,
      plan,
      card: if step.buys_card { card } else { none },
      card_number: itinerary.cards_held(stints, provider, trip.phone) + Int(step.buys_card),
      days: shelf.schedule(step.bundle, plan, trip.days[step.from..to], trip.phone),
      positions: List.filled_by(to - step.from, at => step.from + at),
    })
  }

  stints
}
