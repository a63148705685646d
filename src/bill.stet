// What an itinerary costs. The bill has all that she uses, as often as she uses it, and no more.
part of itinerary

pub data Purchase { item: Item, name: Text, price: Price, count: Int }

pub fn Purchase.amount(self) -> Money { Money(@price) * @count }

// Lists what to buy, in the order that it's used. A plan's top-ups come straight after it.
pub fn Itinerary.purchases(self) -> List<Purchase> {
  claim every article: Article {
    times_bought(result, article) == @stints.sum(stint => times_used(stint, article))
  }

  claim every purchase in result { purchase.count > 0 }
  claim every stint in @stints { has_every_price(result, stint) }
  claim cents_on(result) == @stints.sum(stint => cents_for(stint))

  @stints.flat_map(stint => stint.purchases())
}

pub fn Itinerary.total(self) -> Money {
  claim result.units == @stints.sum(stint => cents_for(stint))

  @purchases().sum(purchase => purchase.amount())
}

fn Stint.purchases(self) -> List<Purchase> {
  claim every article: Article { times_bought(result, article) == times_used(self, article) }
  claim every purchase in result { purchase.count > 0 }
  claim has_every_price(result, self)
  claim cents_on(result) == cents_for(self)

  var purchases = List<Purchase>()
  if @card is some(card) {
    item = Item { provider: @provider, kind: :card, id: card.id }
    purchases.push(Purchase { item, name: card.kind.title, price: card.price, count: 1 })
  }

  plan_item = Item { provider: @provider, kind: :plan, id: @plan.id }
  purchases.push(Purchase { item: plan_item, name: @plan.name, price: @plan.price, count: 1 })
  purchases + top_up_purchases(@provider, @days.flat_map(day => day.refills))
}

// Has one purchase for each kind of top-up.
fn top_up_purchases(provider: Provider, refills: [Refill]) -> List<Purchase> {
  claim every article: Article {
    times_bought(result, article) == times_topped_up(refills, provider, article)
  }

  claim every purchase in result { purchase.count > 0 }
  claim every refill in refills {
    has_price(result, provider, :top_up, refill.top_up.id, refill.top_up.price)
  }

  claim cents_on(result) == refills.sum(refill => refill.top_up.price.units * refill.count)

  var counts = Map<TopUp, Int>()
  for at, refill in refills {
    invariant every article: Article {
      counts.entry_list()
          .sum(entry => if is_top_up(article, provider, entry.key) { entry.value } else { 0 })
        == times_topped_up(refills[..at], provider, article)
    }

    invariant counts.entry_list().sum(entry => entry.key.price.units * entry.value)
      == refills[..at].sum(each => each.top_up.price.units * each.count)

    counts.get_or_insert(refill.top_up, 0) += refill.count
  }

  counts.entry_list().map(entry => {
    item = Item { provider, kind: :top_up, id: entry.key.id }
    Purchase { item, name: entry.key.name, price: entry.key.price, count: entry.value }
  })
}

// ## What the bill has to say

// Something that could be on a bill.
spec data Article { provider: Provider, kind: ItemKind, id: Text, name: Text, price: Price }

spec fn times_bought(bill: [Purchase], article: Article) -> Int {
  bill.sum(line => if is_line(article, line) { line.count } else { 0 })
}

spec fn is_line(article: Article, line: Purchase) -> Bool {
  article == Article {
    provider: line.item.provider,
    kind: line.item.kind,
    id: line.item.id,
    name: line.name,
    price: line.price,
  }
}

spec fn times_used(stint: Stint, article: Article) -> Int {
  Int(stint.card is some(card) and is_card(article, stint.provider, card))
    + Int(is_plan(article, stint.provider, stint.plan))
    + times_topped_up(stint.days.flat_map(day => day.refills), stint.provider, article)
}

spec fn times_topped_up(refills: [Refill], provider: Provider, article: Article) -> Int {
  refills.sum(refill => if is_top_up(article, provider, refill.top_up) { refill.count } else { 0 })
}

spec fn is_card(article: Article, provider: Provider, card: Card) -> Bool {
  article
    == Article { provider, kind: :card, id: card.id, name: card.kind.title, price: card.price }
}

spec fn is_plan(article: Article, provider: Provider, plan: Plan) -> Bool {
  article == Article { provider, kind: :plan, id: plan.id, name: plan.name, price: plan.price }
}

spec fn is_top_up(article: Article, provider: Provider, top_up: TopUp) -> Bool {
  article
    == Article { provider, kind: :top_up, id: top_up.id, name: top_up.name, price: top_up.price }
}

spec fn has_every_price(bill: [Purchase], stint: Stint) -> Bool {
  has_price(bill, stint.provider, :plan, stint.plan.id, stint.plan.price)
    and (if stint.card is some(card) {
      has_price(bill, stint.provider, :card, card.id, card.price)
    })
    and every day in stint.days {
      every refill in day.refills {
        has_price(bill, stint.provider, :top_up, refill.top_up.id, refill.top_up.price)
      }
    }
}

spec fn has_price(
  bill: [Purchase],
  provider: Provider,
  kind: ItemKind,
  id: Text,
  price: Price,
) -> Bool {
  any line in bill {
    line.item == Item { provider, kind, id } and line.price == price
  }
}

spec fn cents_on(bill: [Purchase]) -> Int { bill.sum(line => line.price.units * line.count) }

spec fn cents_for(stint: Stint) -> Int {
  refills = stint.days.flat_map(day => day.refills)
  (if stint.card is some(card) { card.price.units } else { 0 })
    + stint.plan.price.units
    + refills.sum(refill => refill.top_up.price.units * refill.count)
}
