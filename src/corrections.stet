// What reconfirming has shown to be wrong in the catalogs. A catalog may lag behind its provider's
// real prices, so reading it again isn't enough.
import ./catalog { Card, Catalog, Item, Plan, Price, PriceTag, TopUp }
import ./itinerary { Purchase }
import ./trip { Provider }

// `now` is none if the item is no longer sold.
pub data Change { purchase: Purchase, now: Price? }

pub Change is Shown {
  fn text(self) -> LogLine {
    item = @purchase.item
    subject: LogLine = "provider {item.provider.name}'s {item.kind.title} {@purchase.name}"
    now = @now else return "{subject} is no longer sold"
    "{subject} has gone from {@purchase.price} to {now}"
  }
}

// One reconfirming of a bill. `tags` has the catalogs' own prices at the time, and `quotes` has
// the real price of each item on the bill, or none if it's no longer sold.
pub data Round { tags: List<PriceTag>, bill: List<Purchase>, quotes: Map<Item, Price?> }

// An item has one change, however many lines of the bill it's on.
pub fn Round.changes(self) -> List<Change> {
  claim result.is_empty() == has_held(self)
  claim every change in result {
    @bill.has(change.purchase)
      and change.now == @quotes[change.purchase.item]
      and change.now != change.purchase.price
  }

  var changes = List<Change>()
  for purchase in @bill {
    now = @quotes[purchase.item]
    if now == purchase.price or changes.any(each => each.purchase.item == purchase.item) {
      continue
    }

    changes.push(Change { purchase, now })
  }

  changes
}

pub spec fn has_held(round: Round) -> Bool {
  every purchase in round.bill {
    round.quotes.has(purchase.item) and round.quotes[purchase.item] == purchase.price
  }
}

// Whether the catalog shows no other price for anything that was quoted.
pub fn Round.agrees_with(self, seller: Catalog) -> Bool {
  seller.tags().all(tag => not @quotes.has(tag.item) or @quotes[tag.item] == tag.price)
}

pub type Corrections {
  prices: Map<PriceTag, Price?>,  // What counts in place of each price that has been shown.
  pub readonly rounds: ProofOnly<List<Round>>,  // All that have been added, in order.
}
  claim every tag: PriceTag {
    @prices.has(tag) == was_shown(@rounds, tag)
      and if @prices.has(tag) { @prices[tag] == price_after(@rounds, tag.item, tag.price) }
  }

pub fn Corrections.new() -> Corrections {
  claim result.rounds.size == 0

  Corrections { prices: Map(), rounds: proof_only([]) }
}

pub fn Corrections.add(edit self, round: Round) {
  claim identical(@rounds, old @rounds + [round])

  // If the catalogs go on listing what they did, the next choice has the quoted prices.
  claim every tag in round.tags {
    if round.quotes.has(tag.item) { @price(tag.item, tag.price) == round.quotes[tag.item] }
  }

  // No other item's price changes.
  claim every other: Item {
    round.quotes.has(other)
      or every shown: Price { @price(other, shown) == (old self).price(other, shown) }
  }

  // The bill may have an earlier quote, which a catalog that lags could still come to show.
  billed = round.bill.map(each => PriceTag { item: each.item, price: each.price })
  @prices = Map.of(@prices.keys() + round.tags + billed, tag => {
    (tag, round.quotes.get(tag.item) else @price(tag.item, tag.price))
  })

  @rounds = proof_only(@rounds + [round])
}

// Returns none if the item is no longer sold.
fn Corrections.price(self, item: Item, shown: Price) -> Price? {
  claim result == price_after(@rounds, item, shown)

  tag = PriceTag { item, price: shown }
  if @prices.has(tag) { @prices[tag] } else { shown }
}

pub fn Corrections.apply(self, original: Catalog) -> Catalog {
  claim is_corrected(result, original, @rounds)

  provider = original.provider
  cards = original.cards.filter_map(card => {
    Card { ..card, price: try @price(Item { provider, kind: :card, id: card.id }, card.price) }
  })

  plans = original.plans.filter_map(plan => {
    price = try @price(Item { provider, kind: :plan, id: plan.id }, plan.price)
    top_ups = plan.top_ups.filter_map(each => {
      TopUp { ..each, price: try @price(Item { provider, kind: :top_up, id: each.id }, each.price) }
    })

    Plan { ..plan, price, top_ups }
  })

  Catalog { ..original, cards, plans }
}

// ## What a corrected catalog has to say

// It's the original catalog with each price brought up to date, and without what's no longer sold.
pub spec fn is_corrected(corrected: Catalog, original: Catalog, rounds: [Round]) -> Bool {
  seller = original.provider
  corrected.provider == seller
    and corrected.name == original.name
    and corrected.currency == original.currency
    and corrected.cards == original.cards.filter_map(card => card_after(rounds, seller, card))
    and corrected.plans == original.plans.filter_map(plan => plan_after(rounds, seller, plan))
}

spec fn card_after(rounds: [Round], provider: Provider, card: Card) -> Card? {
  price = try price_after(rounds, Item { provider, kind: :card, id: card.id }, card.price)
  Card { ..card, price }
}

spec fn plan_after(rounds: [Round], provider: Provider, plan: Plan) -> Plan? {
  price = try price_after(rounds, Item { provider, kind: :plan, id: plan.id }, plan.price)
  Plan {
    ..plan,
    price,
    top_ups: plan.top_ups.filter_map(each => top_up_after(rounds, provider, each)),
  }
}

spec fn top_up_after(rounds: [Round], provider: Provider, top_up: TopUp) -> TopUp? {
  price = try price_after(rounds, Item { provider, kind: :top_up, id: top_up.id }, top_up.price)
  TopUp { ..top_up, price }
}

// An item's latest quote counts in place of every price that had been shown for it by then. Any
// other price is newer, and stands.
spec fn price_after(rounds: [Round], item: Item, shown: Price) -> Price? {
  claim was_shown(rounds, PriceTag { item, price: shown }) or result == shown

  latest = rounds.last() else return shown
  if not latest.quotes.has(item) { return price_after(rounds[..rounds.size - 1], item, shown) }
  if was_shown(rounds, PriceTag { item, price: shown }) { latest.quotes[item] } else { shown }
}

spec fn was_shown(rounds: [Round], tag: PriceTag) -> Bool {
  any round in rounds {
    round.tags.has(tag)
      or any line in round.bill { line.item == tag.item and line.price == tag.price }
  }
}
