// What happens at the counter: read both catalogs, and choose.
import tasks
import ./catalog { Catalog }
import ./itinerary { Itinerary }
import ./provider { Api }
import ./search
import ./trip { Provider, Trip }

pub type Trouble = unreadable(Provider, LogLine) | two_currencies(Text, Text)

pub Trouble is Shown {
  fn text(self) -> LogLine {
    match self {
      :unreadable(seller, why) => "can't read provider {seller.name}'s catalog: {why}"
      :two_currencies(one, other) => "can't compare prices in {one} with prices in {other}"
    }
  }
}

// `catalogs` are the ones that the itinerary was chosen from.
pub data Offer { itinerary: Itinerary, catalogs: List<Catalog> }

pub fn make_offer(trip: Trip, apis: [Api]) -> Offer {
  catalogs = read_catalogs(trip, apis)
  Offer { itinerary: search.cheapest(trip, catalogs), catalogs }
}

fn read_catalogs(trip: Trip, apis: [Api]) -> List<Catalog> {
  countries = Set<Text>.of(trip.days.map(day => Text(day.country)))
  catalogs = tasks.map(apis, api => api.catalog(countries) catch e {
    fail Trouble.unreadable(api.provider, "{e}")
  })

  for each in catalogs {
    if each.currency != catalogs[0].currency {
      fail Trouble.two_currencies(catalogs[0].currency, each.currency)
    }
  }

  catalogs
}
