// Sequences of plans. What the rest of a trip costs depends only on the cards that she has by then.
// So it's enough to keep, for each number of days and of cards, the best way to get there.
part of search

// She can only use a second card from one provider while a plan waits, and never a third.
const most_cards = 2

type CardCount = u8 where it <= most_cards

// How many cards she has from each provider, as far as that can matter.
data Cards { counts: [CardCount; provider_count] }

// An array of this size has a slot for each Cards.
const cards_slots = (most_cards + 1) * (most_cards + 1)

fn Cards.slot(self) -> Size {
  claim result < cards_slots
  claim every other: Cards { other == self or other.slot() != result }

  Int(@counts[0]) + (most_cards + 1) * Int(@counts[1])
}

fn own_cards(phone: Phone) -> Cards {
  var cards = Cards { counts: [0; provider_count] }
  for provider in phone.cards { cards.counts[Int(provider)] = 1 }
  cards
}

// The price of each provider's cheapest card for her phone. Cards are only counted up to `most`.
data CardShop { prices: [Money?; provider_count], most: CardCount }

fn CardShop.new(on_sale: [Card?], most: CardCount) -> CardShop {
  var shop = CardShop { prices: [none; provider_count], most }
  for seller, card in on_sale { shop.prices[seller] = card?.price }
  shop
}

// What it takes to put a plan on a card, and the cards that she has afterward.
data Fitting { buys_card: Bool, price: Money, cards: Cards }

// Returns none if the plan needs a card that isn't on sale. `waiting` is the provider of the plan
// that waits, whose card is taken.
fn CardShop.fit(self, need: CardNeed, cards: Cards, waiting: Provider? = none) -> Fitting? {
  seller = Int(need.provider)
  if cards.counts[seller] > Int(waiting == need.provider) and not need.needs_new_card {
    return Fitting { buys_card: false, price: 0, cards }
  }

  var more = cards
  more.counts[seller] = min(cards.counts[seller] + 1, @most)
  Fitting { buys_card: true, price: try @prices[seller], cards: more }
}

// Whether `way` would be better than `other` even after buying each card that only `other` has.
fn CardShop.outdoes(self, way: Way, other: Way) -> Bool {
  var cost = way.cost
  for seller, price in @prices {
    lacking = Int(other.cards.counts[seller]) - way.cards.counts[seller]
    if lacking > 0 { cost.price += (price else panic("she bought one")) * lacking }
  }

  cost < other.cost
}

// Of two ways with one price, the one with fewer plans is better, and then the one that goes back
// fewer times.
data Cost is Ordered { price: Money = 0, plans: Int = 0, returns: Int = 0 }

fn Cost.with_plan(self, price: Money) -> Cost {
  Cost { ..self, price: @price + price, plans: @plans + 1 }
}

fn Cost.with_side_trip(self, side: Cost) -> Cost {
  Cost { price: @price + side.price, plans: @plans + side.plans, returns: @returns + 1 }
}

// The stint that serves the last day of a way. It begins at the day `from`, with `cards_before`.
data Step {
  from: Size,
  cards_before: Cards,
  candidate: Size,
  buys_card: Bool,
  waiting_plan: Size? = none,  // Which WaitingPlan it's a purchase of, if it waits.
  cards_after_gaps: List<CardsAfterGap> = [],
}

// She comes back from this gap with more cards than she left with.
data CardsAfterGap { gap: Gap, cards: Cards }

// Settles a tie in cost, whatever order the steps are tried in.
fn Step.rank(self) -> (Int, Int, Int) { (@candidate, -@from, @cards_before.slot()) }

data Way { cards: Cards, cost: Cost, last: Step? }

// The best way to cover some days for each number of cards that she ends up with.
type Ways = [Way?; cards_slots]

// best[n] has the ways to cover n days from `start` that nothing outdoes. On a side trip, a plan
// from the provider `waiting` waits through all of them.
type Route { shop: CardShop, start: Size, waiting: Provider?, best: List<List<Way>> }

fn Route.new(shop: CardShop, cards: Cards, start: Size = 0, waiting: Provider? = none) -> Route {
  Route { shop, start, waiting, best: [[Way { cards, cost: Cost {}, last: none }]] }
}

fn Route.ways_to(self, end: Size) -> [Way] { @best[end - @start] }

// The best way to cover all of its days so far.
fn Route.best_way(self) -> Way {
  @best[@best.size - 1].min_by(way => way.cost) else panic("its last day was covered")
}

// Tries each run of days that the market has bids for. They end one day further than the route has
// got.
fn Route.next_ways(self, edit market: Market) -> Ways {
  var ways: Ways = [none; cards_slots]
  end = market.end

  // Where the day before's last stints began is a good guess, which rules out most of the others.
  guesses = @ways_to(end - 1).filter_map(way => way.last?.from)
  starts = List.filled_by(min(@best.size, market.longest_run()), n => Size(end - 1 - n))
  for from in guesses + starts {
    for need in card_needs {
      if not market.has_bid(from, need) { continue }
      for before in @ways_to(from) {
        Fitting { buys_card, price, cards } = @shop.fit(need, before.cards, @waiting) else continue
        edit way = ways[cards.slot()]
        limit = way.map(rival => rival.cost.price - before.cost.price - price)
        bid = market.best_bid(from, need, limit)
        cost = before.cost.with_plan(price + bid.price)
        if way is some(rival) and rival.cost < cost { continue }

        step = Step { from, cards_before: before.cards, candidate: bid.candidate, buys_card }
        if way?.cost == cost and way?.last is some(rival) and rival.rank() <= step.rank() {
          continue
        }

        way = Way { cards, cost, last: step }
      }
    }
  }

  ways
}

fn Route.add_day(edit self, ways: Ways) {
  found = ways.filter_map(way => way)
  @best.push(found.filter(way => not found.any(rival => @shop.outdoes(rival, way))))
}

// The steps of `best_way`, in order, each with its own end.
fn Route.best_steps(self) -> List<(Step, Size)> {
  @steps_to(@start + @best.size - 1, @best_way().cards)
}

// The steps of the best way to reach `end` with these cards, in order, each with its own end.
fn Route.steps_to(self, end: Size, cards: Cards) -> List<(Step, Size)> {
  var steps = List<(Step, Size)>(), at = end, held = cards
  loop {
    way = @ways_to(at).first_where(each => each.cards == held)
      else panic("a step starts from a way")
    step = way.last else return steps.reversed()
    steps.push((step, at))
    at = step.from
    held = step.cards_before
  }
}
