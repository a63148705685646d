// What reconfirming has shown to be wrong in the catalogs. A catalog may lag behind its provider's
// real prices, so reading it again isn't enough.
import ./catalog { Card, Catalog, Item, Plan, Price, TopUp }
import ./itinerary { Purchase }
import ./trip { Provider }

// `now` is none if the item is no longer sold.
pub data Change { purchase: Purchase, now: Price? }

pub Change is Shown {
  fn text(self) -> LogLine {
    item = @purchase.item
    subject: LogLine = "provider {item.provider.name}'s {item.kind.title} {@purchase.name}"
    now = @now else return "{subject} is no longer sold"
    "{subject} has gone from {@purchase.price} to {now}"
  }
}

// It applies while the catalog lists one of the `outdated` prices. Any other price is newer.
data Correction { outdated: List<Price> = [], now: Price? }

pub type Corrections {
  by_item: Map<Item, Correction>,
  pub readonly changes: ProofOnly<List<Change>>,  // All that have been added, in order.
}
  claim every item: Item {
    match @by_item.get(item) {
      some(correction) => last_change(@changes, item) is some(latest)
        and correction.now == latest.now
        and every price: Price {
          correction.outdated.has(price) == was_refuted(@changes, item, price)
        }
      none => every change in @changes { change.purchase.item != item }
    }
  }

pub fn Corrections.new() -> Corrections {
  claim result.changes.size == 0

  Corrections { by_item: Map(), changes: proof_only([]) }
}

pub fn Corrections.add(edit self, change: Change) {
  claim identical(@changes, old @changes + [change])

  // If the catalog goes on listing what it did, the next choice has the reconfirmed price.
  claim every listed: Price {
    if (old self).price(change.purchase.item, listed) == change.purchase.price {
      @price(change.purchase.item, listed) == change.now
    }
  }

  // No other item's price changes.
  claim every other: Item {
    other == change.purchase.item
      or every listed: Price { @price(other, listed) == (old self).price(other, listed) }
  }

  edit correction = @by_item.get_or_insert(change.purchase.item, Correction { now: none })
  correction.outdated.push_unique(change.purchase.price)
  correction.now = change.now
  @changes = proof_only(@changes + [change])
}

// Returns none if the item is no longer sold.
fn Corrections.price(self, item: Item, listed: Price) -> Price? {
  claim result == price_after(@changes, item, listed)

  correction = @by_item.get(item) else return listed
  if correction.outdated.has(listed) { correction.now } else { listed }
}

pub fn Corrections.apply(self, listed: Catalog) -> Catalog {
  claim is_corrected(result, listed, @changes)

  provider = listed.provider
  cards = listed.cards.filter_map(card => {
    Card { ..card, price: try @price(Item { provider, kind: :card, id: card.id }, card.price) }
  })

  plans = listed.plans.filter_map(plan => {
    price = try @price(Item { provider, kind: :plan, id: plan.id }, plan.price)
    top_ups = plan.top_ups.filter_map(each => {
      TopUp { ..each, price: try @price(Item { provider, kind: :top_up, id: each.id }, each.price) }
    })

    Plan { ..plan, price, top_ups }
  })

  Catalog { ..listed, cards, plans }
}

// ## What a corrected catalog has to say

// It's the listed catalog with each price brought up to date, and without what's no longer sold.
pub spec fn is_corrected(corrected: Catalog, listed: Catalog, changes: [Change]) -> Bool {
  seller = listed.provider
  corrected.provider == seller
    and corrected.name == listed.name
    and corrected.currency == listed.currency
    and corrected.cards == listed.cards.filter_map(card => card_after(changes, seller, card))
    and corrected.plans == listed.plans.filter_map(plan => plan_after(changes, seller, plan))
}

spec fn card_after(changes: [Change], provider: Provider, card: Card) -> Card? {
  price = try price_after(changes, Item { provider, kind: :card, id: card.id }, card.price)
  Card { ..card, price }
}

spec fn plan_after(changes: [Change], provider: Provider, plan: Plan) -> Plan? {
  price = try price_after(changes, Item { provider, kind: :plan, id: plan.id }, plan.price)
  Plan {
    ..plan,
    price,
    top_ups: plan.top_ups.filter_map(each => top_up_after(changes, provider, each)),
  }
}

spec fn top_up_after(changes: [Change], provider: Provider, top_up: TopUp) -> TopUp? {
  price = try price_after(changes, Item { provider, kind: :top_up, id: top_up.id }, top_up.price)
  TopUp { ..top_up, price }
}

// A listed price that has been refuted gives way to the latest change. Any other stands.
spec fn price_after(changes: [Change], item: Item, listed: Price) -> Price? {
  if not was_refuted(changes, item, listed) { return listed }
  (try last_change(changes, item)).now
}

spec fn was_refuted(changes: [Change], item: Item, price: Price) -> Bool {
  any change in changes {
    change.purchase.item == item and change.purchase.price == price
  }
}

spec fn last_change(changes: [Change], item: Item) -> Change? {
  latest = try changes.last()
  if latest.purchase.item == item { latest } else { last_change(changes[..changes.size - 1], item) }
}
