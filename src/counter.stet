// What happens at the counter: read both catalogs, choose, and reconfirm the prices, until they
// hold.
import tasks
import ./catalog { Catalog, Item, ItemKind, Price, PriceTag }
import ./corrections { Change, Corrections, Round, has_held, is_corrected }
import ./itinerary { Itinerary, is_on_sale }
import ./provider { Api }
import ./search
import ./trip { Provider, Trip }

pub type Trouble =
  | unreadable(Provider, LogLine)
  | two_currencies(Text, Text)
  | unconfirmed(Item, LogLine)
  | unsettled

pub Trouble is Shown {
  fn text(self) -> LogLine {
    match self {
      :unreadable(seller, why) => "can't read provider {seller.name}'s catalog: {why}"
      :two_currencies(one, other) => "can't compare prices in {one} with prices in {other}"
      :unconfirmed(item, why) => "can't reconfirm the price of provider {item.provider.name}'s {item.kind.title} {item.id}: {why}"
      :unsettled => "prices were still changing after {max_restless_rounds} tries"
    }
  }
}

// `catalogs` are the ones that the itinerary was chosen from.
pub type Offer { pub readonly itinerary: Itinerary, pub readonly catalogs: List<Catalog> }
  claim is_on_sale(@itinerary.stints, @catalogs)

pub fn make_offer(trip: Trip, apis: [Api]) -> Offer {
  claim if succeeds { result.itinerary.trip == trip }
  claim if succeeds {
    last reconfirm(confirmed, _, _) returned round
      and has_held(round)
      and identical(confirmed, result.itinerary)
  }

  // Nothing on the bill had another price anywhere in the catalogs that it was chosen from. So no
  // plan was passed over for a price that's known to be wrong.
  claim if succeeds {
    every purchase in result.itinerary.purchases() {
      every seller in result.catalogs {
        catalog.has_one_price(seller, purchase.item, purchase.price)
      }
    }
  }

  // Each choice is made from the latest reading, corrected by every quote so far.
  claim before search.cheapest(_, catalogs) {
    last read_catalogs returned reading
      and catalogs.size == reading.size
      and every at, each in catalogs { is_corrected(each, reading[at], rounds_so_far()) }
  }

  // That reading is fresh: the catalogs are read again once after each round that changed the bill,
  // and after no other round.
  claim before search.cheapest(_, _) {
    read_catalogs.calls.size == 1 + rounds_so_far().count(round => not has_held(round))
  }

  // A round notes the prices that were read, and not the corrected ones.
  claim before reconfirm(_, catalogs, _) {
    last read_catalogs returned reading and identical(catalogs, reading)
  }

  claim if succeeds {
    last search.cheapest(_, catalogs) returned chosen
      and identical(chosen, result.itinerary)
      and identical(catalogs, result.catalogs)
  }

  var reading = Frozen.of(read_catalogs(trip, apis))
  var corrections = Corrections(), patience = Patience { first_reading: reading }
  loop {
    invariant identical(corrections.rounds, rounds_so_far())
    invariant last read_catalogs returned latest and identical(latest, reading.value)

    catalogs = reading.map(each => corrections.apply(each))
    chosen = search.cheapest(trip, catalogs)
    round = reconfirm(chosen, reading, apis)
    match outcome_of(round, catalogs) {
      :confirmed => return Offer { itinerary: chosen, catalogs }

      // This can only happen once for each item in a reading, so it takes no patience.
      :listed_at_another_price => {}

      :changed(changes) => {
        patience.spend(changes)
        for change in changes {
          Log.line("dataplans: {change}, so the choice is worked out again")
        }

        // One new price suggests others, so the catalogs are read again.
        reading = Frozen.of(read_catalogs(trip, apis))
      }
    }

    corrections.add(round)
  }
}

type Outcome =
  | confirmed
  | listed_at_another_price  // The bill has held, but its quotes may make another plan cheaper.
  | changed(List<Change>)

// `catalogs` are the ones that the round's bill was chosen from.
fn outcome_of(round: Round, catalogs: [Catalog]) -> Outcome {
  changes = round.changes()
  if not changes.is_empty() { return :changed(changes) }
  if catalogs.all(each => round.agrees_with(each)) { :confirmed } else { :listed_at_another_price }
}

spec fn rounds_so_far() -> [Round] { reconfirm.calls.filter_map(call => call.result) }

// Prices that never hold would otherwise keep the clerk waiting forever.
const max_restless_rounds = 20

// A catalog that lags can take a round for each item that it has wrong, though every price is
// steady. So a round only counts as restless if all that changed had changed before, or is new
// since the first reading.
type Patience {
  first_reading: Frozen<List<Catalog>>,
  changed: Set<Item> = Set(),
  restless_rounds: Int = 0,
}

fn Patience.spend(edit self, changes: [Change]) {
  items = changes.map(change => change.purchase.item)
  if not items.any(item => @may_be_lagging(item)) { @restless_rounds += 1 }
  @changed.extend(items)
  if @restless_rounds == max_restless_rounds { fail Trouble.unsettled }
}

fn Patience.may_be_lagging(self, item: Item) -> Bool {
  not @changed.has(item) and @first_reading.any(seller => seller.lists(item))
}

// Asks for the price of everything on the bill. `reading` has the catalogs as they were read.
fn reconfirm(itinerary: Itinerary, reading: [Catalog], apis: [Api]) -> Round {
  // If the bill has held, each card, plan and top-up that she'll use was quoted at its price.
  claim if succeeds and has_held(result) {
    every stint in itinerary.stints {
      was_quoted(stint.provider, :plan, stint.plan.id, stint.plan.price)
        and (if stint.card is some(card) { was_quoted(stint.provider, :card, card.id, card.price) })
        and every day in stint.days {
          every refill in day.refills {
            was_quoted(stint.provider, :top_up, refill.top_up.id, refill.top_up.price)
          }
        }
    }
  }

  // Each quote is for something on the bill, and is what its provider said.
  claim if succeeds {
    every item, price in result.quotes {
      (any purchase in result.bill { purchase.item == item })
        and any ask_price(asked, _, _) returned quoted { asked == item and quoted == price }
    }
  }

  // No price on the bill is passed over, even once another has changed.
  claim if succeeds {
    result.bill == itinerary.purchases()
      and every purchase in result.bill { result.quotes.has(purchase.item) }
  }

  // The round has every price in the reading, and no other.
  claim if succeeds {
    every tag: PriceTag {
      result.tags.has(tag) == any seller in reading { catalog.shows(seller, tag) }
    }
  }

  bill = itinerary.purchases()
  var quotes = Map<Item, Price?>()
  for purchase in bill {
    // An item has one real price, so it's only asked about once.
    if quotes.has(purchase.item) { continue }
    quotes[purchase.item] = ask_price(purchase.item, apis, reading[0].currency)
  }

  round = Round { tags: reading.flat_map(each => each.tags()), bill, quotes }

  // This leads from the quotes to what she'll use. Without it, the first claim takes a long search.
  prove if has_held(round) {
    every line in round.bill {
      was_quoted(line.item.provider, line.item.kind, line.item.id, line.price)
    }
  }

  round
}

spec fn was_quoted(seller: Provider, kind: ItemKind, id: Text, price: Price) -> Bool {
  any ask_price(item, _, _) returned quoted {
    item == Item { provider: seller, kind, id } and quoted == price
  }
}

fn ask_price(item: Item, apis: [Api], currency: Str) -> Price? {
  claim if succeeds {
    last Api.price(api, asked, asked_in) returned quoted
      and api.provider() == item.provider
      and asked == item
      and asked_in == currency
      and quoted == result
  }

  api = apis.first_where(each => each.provider() == item.provider) else panic("it came from an API")
  api.price(item, currency) catch e { fail Trouble.unconfirmed(item, "{e}") }
}

fn read_catalogs(trip: Trip, apis: [Api]) -> List<Catalog> {
  countries = Set<Text>.of(trip.days.map(day => Text(day.country)))
  catalogs = tasks.map(apis, api => api.catalog(countries) catch e {
    fail Trouble.unreadable(api.provider(), "{e}")
  })

  for each in catalogs {
    if each.currency != catalogs[0].currency {
      fail Trouble.two_currencies(catalogs[0].currency, each.currency)
    }
  }

  catalogs
}
