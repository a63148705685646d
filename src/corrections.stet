// What reconfirming has shown to be wrong in the catalogs. A catalog may lag behind its provider's
// real prices, so reading it again isn't enough.
import ./catalog { Card, Catalog, Item, Plan, Price, TopUp }
import ./itinerary { Purchase }

// `now` is none if the item is no longer sold.
pub data Change { purchase: Purchase, now: Price? }

pub Change is Shown {
  fn text(self) -> LogLine {
    item = @purchase.item
    subject: LogLine = "provider {item.provider.name}'s {item.kind.title} {@purchase.name}"
    now = @now else return "{subject} is no longer sold"
    "{subject} has gone from {@purchase.price} to {now}"
  }
}

// It applies while the catalog lists one of the `outdated` prices. Any other price is newer.
data Correction { outdated: List<Price> = [], now: Price? }

pub type Corrections { by_item: Map<Item, Correction> }

pub fn Corrections.new() -> Corrections { Corrections { by_item: Map() } }

pub fn Corrections.add(edit self, change: Change) {
  edit correction = @by_item.get_or_insert(change.purchase.item, Correction { now: none })
  correction.outdated.push_unique(change.purchase.price)
  correction.now = change.now
}

// Returns none if the item is no longer sold.
fn Corrections.price(self, item: Item, listed: Price) -> Price? {
  correction = @by_item.get(item) else return listed
  if correction.outdated.has(listed) { correction.now } else { listed }
}

pub fn Corrections.apply(self, listed: Catalog) -> Catalog {
  provider = listed.provider
  cards = listed.cards.filter_map(card => {
    Card { ..card, price: try @price(Item { provider, kind: :card, id: card.id }, card.price) }
  })

  plans = listed.plans.filter_map(plan => {
    price = try @price(Item { provider, kind: :plan, id: plan.id }, plan.price)
    top_ups = plan.top_ups.filter_map(each => {
      TopUp { ..each, price: try @price(Item { provider, kind: :top_up, id: each.id }, each.price) }
    })

    Plan { ..plan, price, top_ups }
  })

  Catalog { ..listed, cards, plans }
}
