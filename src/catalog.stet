// What a provider sells, and what each plan allows.
import json { Json }
import time { Date }
import ./trip { Band, CardKind, Country, Phone, Provider }

// These ranges are far beyond any real offer, and keep every total within an Int.
pub type Money = Decimal(2)
pub type Price = Money where 0 <= it <= 10_000_000
pub type Megabytes = Int where 0 <= it <= 1_000_000_000
pub type Days = Int where 1 <= it <= 100_000

pub data Card { id: Text, kind: CardKind, price: Price }
pub Card is Json

// A top-up adds to its base plan's data, and expires with that plan. If it works abroad, it raises
// the plan's limit abroad by as much.
pub data TopUp {
  id: Text,
  name: Text,
  price: Price,
  data_mb: Megabytes,
  works_abroad: Bool,
  base_plans: Frozen<List<Text>>,  // It may name every plan, so they share it.
}

pub TopUp is Json

pub data Network { country: Country, bands: List<Band> }

// Many plans have the same zone, so they share it.
pub type Networks = Frozen<List<Network>>

// What makes a plan's days start counting.
pub type Start = purchase | activation
pub Start is Json

pub data Plan {
  id: Text,
  name: Text,
  price: Price,
  days: Days,
  starts: Start,
  needs_new_card: Bool,  // If not, it can go on any card from its provider.
  data_mb: Megabytes,
  abroad_mb: Megabytes,  // This much of the data may be used on the networks in `abroad`.
  home: Networks,
  abroad: Networks,
  top_ups: List<TopUp>,
}

pub data Catalog {
  provider: Provider,
  name: Text,
  currency: Text,
  cards: List<Card>,
  plans: List<Plan>,
}

pub table ItemKind | title: Str {
  card             | "card"
  plan             | "plan"
  top_up           | "top-up"
}

// Names one thing that has a price.
pub data Item { provider: Provider, kind: ItemKind, id: Text }

// A price that's shown for an item. A card or a top-up may have several, of which at most one is
// right.
pub data PriceTag { item: Item, price: Price }

// A top-up is there once for each plan that has it.
pub fn Catalog.tags(self) -> List<PriceTag> {
  claim every tag: PriceTag { result.has(tag) == shows(self, tag) }

  @cards.map(card => @tag(:card, card.id, card.price))
    + @plans.map(plan => @tag(:plan, plan.id, plan.price))
    + @plans.flat_map(plan => plan.top_ups.map(each => @tag(:top_up, each.id, each.price)))
}

fn Catalog.tag(self, kind: ItemKind, id: Text, price: Price) -> PriceTag {
  PriceTag { item: Item { provider: @provider, kind, id }, price }
}

pub fn Catalog.lists(self, item: Item) -> Bool {
  claim result == any price: Price { shows(self, PriceTag { item, price }) }

  @provider == item.provider and match item.kind {
    :card => @cards.any(card => card.id == item.id)
    :plan => @plans.any(plan => plan.id == item.id)
    :top_up => @plans.any(plan => plan.top_ups.any(top_up => top_up.id == item.id))
  }
}

pub spec fn shows(seller: Catalog, tag: PriceTag) -> Bool {
  seller.provider == tag.item.provider and match tag.item.kind {
    :card => any card in seller.cards { card.id == tag.item.id and card.price == tag.price }
    :plan => any plan in seller.plans { plan.id == tag.item.id and plan.price == tag.price }
    :top_up => any plan in seller.plans {
      any top_up in plan.top_ups { top_up.id == tag.item.id and top_up.price == tag.price }
    }
  }
}

// Whether the item has this price wherever the catalog lists it.
pub spec fn has_one_price(seller: Catalog, item: Item, price: Price) -> Bool {
  every other: Price {
    other == price or not shows(seller, PriceTag { item, price: other })
  }
}

// An item is reconfirmed and bought by its id, so whatever has that id has to give her the same.
pub spec fn has_clear_ids(seller: Catalog) -> Bool {
  (every one in seller.cards {
    every other in seller.cards { one.id != other.id or one.kind == other.kind }
  })
    and every at, one in seller.plans {
      (every other in seller.plans[..at] { one.id != other.id })
        and every other in seller.plans { are_in_agreement(one.top_ups, other.top_ups) }
    }
}

spec fn are_in_agreement(these: [TopUp], those: [TopUp]) -> Bool {
  every one in these {
    every other in those {
      one.id != other.id
        or (one.data_mb == other.data_mb and one.works_abroad == other.works_abroad)
    }
  }
}

// Whether any of these networks is in the country, on a band that the phone has.
pub spec fn has_signal(networks: [Network], country: Str, phone: Phone) -> Bool {
  any network in networks {
    network.country == country and any band in network.bands { phone.bands.has(band) }
  }
}

pub type Coverage = home | abroad

// Returns none if the plan is of no use to this phone in this country.
pub fn Plan.coverage(self, country: Str, phone: Phone) -> Coverage? {
  claim (result == :home) == has_signal(@home, country, phone)
  claim (result is none)
    == not (has_signal(@home, country, phone) or has_signal(@abroad, country, phone))

  if reaches(@home, country, phone) { return :home }
  if reaches(@abroad, country, phone) { :abroad } else { none }
}

fn reaches(networks: [Network], country: Str, phone: Phone) -> Bool {
  networks.any(
    network => network.country == country and network.bands.any(band => phone.bands.has(band))
  )
}

// The first of the plan's days. It counts as a whole day, whatever the hour.
pub fn Plan.first_day(self, bought_on: Date, activated_on: Date) -> Date {
  match @starts {
    :purchase => bought_on
    :activation => activated_on
  }
}

pub fn Plan.is_live(self, bought_on: Date, activated_on: Date, date: Date) -> Bool {
  0 <= time.days_between(@first_day(bought_on, activated_on), date) < @days
}

pub fn Plan.accepts(self, top_up: TopUp) -> Bool { top_up.base_plans.has(@id) }

pub fn Catalog.cheapest_card(self, phone: Phone) -> Card? {
  claim (result is none) == not @cards.any(card => phone.takes.has(card.kind))
  claim if result is some(chosen) {
    @cards.has(chosen) and phone.takes.has(chosen.kind) and every card in @cards {
      if phone.takes.has(card.kind) { chosen.price <= card.price }
    }
  }

  @cards.filter(card => phone.takes.has(card.kind)).min_by(card => card.price)
}
