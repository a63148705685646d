// What happens at the counter: read both catalogs, choose, and reconfirm the prices, until they
// hold.
import tasks
import ./catalog { Catalog, Item, ItemKind, Price }
import ./corrections { Change, Corrections, is_corrected }
import ./itinerary { Itinerary, is_on_sale }
import ./provider { Api }
import ./search
import ./trip { Provider, Trip }

pub type Trouble =
  | unreadable(Provider, LogLine)
  | two_currencies(Text, Text)
  | unconfirmed(Item, LogLine)
  | unsettled

pub Trouble is Shown {
  fn text(self) -> LogLine {
    match self {
      :unreadable(seller, why) => "can't read provider {seller.name}'s catalog: {why}"
      :two_currencies(one, other) => "can't compare prices in {one} with prices in {other}"
      :unconfirmed(item, why) => "can't reconfirm the price of provider {item.provider.name}'s {item.kind.title} {item.id}: {why}"
      :unsettled => "prices were still changing after {max_restless_rounds} tries"
    }
  }
}

// `catalogs` are the ones that the itinerary was chosen from.
pub type Offer { pub readonly itinerary: Itinerary, pub readonly catalogs: List<Catalog> }
  claim is_on_sale(@itinerary.stints, @catalogs)

pub fn make_offer(trip: Trip, apis: [Api]) -> Offer {
  claim if succeeds { result.itinerary.trip == trip }
  claim if succeeds {
    last reconfirm(confirmed, _, _) returned found
      and found.is_empty()
      and identical(confirmed, result.itinerary)
  }

  // Nothing on the bill had another price anywhere in the catalogs that it was chosen from. So no
  // plan was passed over for a price that's known to be wrong.
  claim if succeeds {
    every purchase in result.itinerary.purchases() {
      every seller in result.catalogs {
        catalog.has_one_price(seller, purchase.item, purchase.price)
      }
    }
  }

  // Each choice is made from the catalogs just read, corrected by every change found so far.
  claim before search.cheapest(_, catalogs) {
    last read_catalogs returned listed
      and catalogs.size == listed.size
      and every at, each in catalogs { is_corrected(each, listed[at], changes_found()) }
  }

  claim before search.cheapest(_, _) { read_catalogs.calls.size == reconfirm.calls.size + 1 }
  claim if succeeds {
    last search.cheapest(_, catalogs) returned chosen
      and identical(chosen, result.itinerary)
      and identical(catalogs, result.catalogs)
  }

  var corrections = Corrections(), patience = Patience {}
  loop {
    invariant identical(corrections.changes, changes_found())

    // One new price suggests others, so each round reads the catalogs again.
    catalogs = read_catalogs(trip, apis).map(listed => corrections.apply(listed))
    chosen = search.cheapest(trip, catalogs)
    changes = reconfirm(chosen, apis, catalogs[0].currency)
    if changes.is_empty() { return Offer { itinerary: chosen, catalogs } }
    patience.spend(catalogs, changes)

    spec earlier = corrections.changes
    for at, change in changes {
      invariant identical(corrections.changes, earlier + changes[..at])

      Log.line("dataplans: {change}, so the choice is worked out again")
      corrections.add(change)
    }
  }
}

spec fn changes_found() -> [Change] { reconfirm.calls.flat_map(call => call.result else []) }

// Prices that never hold would otherwise keep the clerk waiting forever.
const max_restless_rounds = 20

// A catalog that lags can take a round for each item that it has wrong, though every price is
// steady. So a round only counts as restless if all that changed had changed before, or is new
// since the first reading.
type Patience {
  unchanged: Set<Item>? = none,  // What's left of the first reading's items.
  restless_rounds: Int = 0,
}

fn Patience.spend(edit self, catalogs: [Catalog], changes: [Change]) {
  var unchanged = @unchanged.take() else Set.of(catalogs.flat_map(each => each.items()))
  if not changes.any(change => unchanged.has(change.purchase.item)) { @restless_rounds += 1 }
  for change in changes { _ = unchanged.swap_remove(change.purchase.item) }
  @unchanged = unchanged
  if @restless_rounds == max_restless_rounds { fail Trouble.unsettled }
}

// Asks for the price of everything on the bill, and returns those that differ.
fn reconfirm(itinerary: Itinerary, apis: [Api], currency: Str) -> List<Change> {
  claim if succeeds and result.is_empty() {
    every purchase in itinerary.purchases() {
      any ask_price(item, _, _) returned quoted {
        item == purchase.item and quoted == purchase.price
      }
    }
  }

  // The same, in terms of what she'll use and not of the bill.
  claim if succeeds and result.is_empty() {
    every stint in itinerary.stints {
      was_quoted(stint.provider, :plan, stint.plan.id, stint.plan.price)
        and (if stint.card is some(card) { was_quoted(stint.provider, :card, card.id, card.price) })
        and every day in stint.days {
          every refill in day.refills {
            was_quoted(stint.provider, :top_up, refill.top_up.id, refill.top_up.price)
          }
        }
    }
  }

  // Each change is to a price on the bill, and has what its provider quoted.
  claim if succeeds {
    every change in result {
      itinerary.purchases().has(change.purchase)
        and change.now != change.purchase.price
        and any ask_price(item, _, _) returned quoted {
          item == change.purchase.item and quoted == change.now
        }
    }
  }

  // No price on the bill is passed over, even once another has changed.
  claim if succeeds {
    every purchase in itinerary.purchases() {
      item = purchase.item
      was_quoted(item.provider, item.kind, item.id, purchase.price) or any change in result {
        change.purchase.item == item and change.purchase.price == purchase.price
      }
    }
  }

  purchases = itinerary.purchases()
  var changes = List<Change>()
  for at, purchase in purchases {
    // A plan that's bought several times is only asked about once.
    if purchases[..at].any(
      earlier => earlier.item == purchase.item and earlier.price == purchase.price
    ) {
      continue
    }

    now = ask_price(purchase.item, apis, currency)
    if now != purchase.price { changes.push(Change { purchase, now }) }
  }

  changes
}

spec fn was_quoted(seller: Provider, kind: ItemKind, id: Text, price: Price) -> Bool {
  any ask_price(item, _, _) returned quoted {
    item == Item { provider: seller, kind, id } and quoted == price
  }
}

fn ask_price(item: Item, apis: [Api], currency: Str) -> Price? {
  claim if succeeds {
    last Api.price(api, asked, asked_in) returned quoted
      and api.provider == item.provider
      and asked == item
      and asked_in == currency
      and quoted == result
  }

  api = apis.first_where(each => each.provider == item.provider) else panic("it came from an API")
  api.price(item, currency) catch e { fail Trouble.unconfirmed(item, "{e}") }
}

fn read_catalogs(trip: Trip, apis: [Api]) -> List<Catalog> {
  countries = Set<Text>.of(trip.days.map(day => Text(day.country)))
  catalogs = tasks.map(apis, api => api.catalog(countries) catch e {
    fail Trouble.unreadable(api.provider, "{e}")
  })

  for each in catalogs {
    if each.currency != catalogs[0].currency {
      fail Trouble.two_currencies(catalogs[0].currency, each.currency)
    }
  }

  catalogs
}
