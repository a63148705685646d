// A provider's HTTP API, which README.md describes.
import error
import json { Json }
import settings
import tasks
import web
import ./calls { Endpoint }
import ./catalog {
  Card, Catalog, Days, Item, ItemKind, Megabytes, Network, Networks, Plan, Price, Start, TopUp,
}
import ./links { Address }
import ./trip { Band, Country, Provider }

pub type Api { endpoint: Endpoint }

pub fn Api.provider(self) -> Provider { @endpoint.provider }

pub fn configured() -> List<Api> {
  [
    Api(:a, settings.url("PROVIDER_A_URL") else fail NotSet { name: "PROVIDER_A_URL" }),
    Api(:b, settings.url("PROVIDER_B_URL") else fail NotSet { name: "PROVIDER_B_URL" }),
  ]
}

pub data NotSet { name: Text }

pub NotSet is Shown {
  fn text(self) -> LogLine { "{@name} isn't set" }
}

fn Api.new(provider: Provider, url: Url) -> Api {
  Api { endpoint: Endpoint { provider, client: web.Client { site: web.site(url) } } }
}

// ## The documents

data Page is Json {
  provider: Text,
  currency: Text,
  edition: Text?,
  cards: List<Card> = [],
  plans: List<Listing>,
  next: Text?,
}

// A plan as it's listed. `zone` and `top_ups` are links.
data Listing is Json {
  id: Text,
  name: Text,
  price: Price,
  days: Days,
  starts: Start,
  needs_new_card: Bool,
  data_mb: Megabytes,
  zone: Text,
  abroad: Abroad?,
  top_ups: Text?,
}

data Abroad is Json { zone: Text, max_mb: Megabytes }
data Zone is Json { networks: List<ZoneEntry> }
data ZoneEntry is Json { country: Country, bands: Text }  // `bands` is a link.
data Bands is Json { bands: List<Band> }
data TopUps is Json { top_ups: List<TopUp> }
data Quote is Json { price: Price, currency: Text }

// ## Reconfirming a price

// Returns none if the item is no longer sold. Only a 410 says that, since a 404 may just mean that
// the provider's URL is wrong.
pub fn Api.price(self, item: Item, currency: Str) -> Price? {
  quote = calls.get_json<Quote>(@endpoint, "/price?kind={item.kind.name}&id={item.id}") catch e {
    if e.code == "410" { return none }
    fail e
  }

  if quote.currency != currency {
    fail error.other("it's in {quote.currency}, and not {currency}")
  }

  quote.price
}

// ## Reading a catalog

// These keep a provider from holding up the counter forever, as one with endless pages would.
const max_readings = 3
const reading_limit: Duration = 2m

pub type BadCatalog =
  | pages_loop
  | repeated_plan(Text)
  | shared_id(ItemKind, Text)
  | changing
  | too_slow

pub BadCatalog is Shown {
  fn text(self) -> LogLine {
    match self {
      :pages_loop => "its pages go round in a circle"
      :repeated_plan(id) => "it lists the plan {id} twice"
      :shared_id(kind, id) => "it gives the id {id} to two different {kind.title}s"
      :changing => "it keeps changing while it's read"
      :too_slow => "it wasn't read within {reading_limit}"
    }
  }
}

// A listing, and where its links lead.
data Linked { listing: Listing, home: Address, abroad: Address?, top_ups: Address? }

fn Linked.new(take listing: Listing, page: Address) -> Linked {
  home = page.follow(listing.zone)
  abroad = listing.abroad.map(terms => page.follow(terms.zone))
  top_ups = listing.top_ups.map(link => page.follow(link))
  Linked { listing, home, abroad, top_ups }
}

// Returns the plans that have a network in any of these countries, with only those networks.
pub fn Api.catalog(self, countries: Set<Text>) -> Catalog {
  claim if succeeds { catalog.has_clear_ids(result) }

  deadline = Clock.monotonic() + reading_limit
  tasks.limit_waits(reading_limit, () => @read_steadily(countries)) catch e {
    if Clock.monotonic() >= deadline { fail BadCatalog.too_slow }
    fail e
  }
}

// A catalog that changes while it's read leaves links that lead nowhere, or pages that skip or
// repeat a plan. Leaving such a plan out could hide the cheapest, so the reading starts over.
fn Api.read_steadily(self, countries: Set<Text>) -> Catalog {
  for _ in 1..max_readings {
    return @read_once(countries) catch e {
      has_changed = match e {
        links.Unreadable(call) => call.is_gone()
        links.BadLink(_) => false
        BadCatalog(fault) => fault is :changing | :repeated_plan(_)
      }

      if not has_changed { fail e }
      _ = tasks.sleep(500ms)
      continue
    }
  }

  @read_once(countries)
}

fn Api.read_once(self, countries: Set<Text>) -> Catalog {
  claim if succeeds { result.provider == @provider() }
  claim if succeeds { catalog.has_clear_ids(result) }

  // A listed plan is kept, on its own terms, if either of its zones has a network on the trip.
  claim if succeeds {
    last Api.read_pages returned (_, listed)
      and last Api.read_zones returned zones
      and every each in listed {
        networks_in(zones, each.home).size + networks_in(zones, each.abroad).size == 0
          or any plan in result.plans { has_terms_of(plan, each, zones) }
      }
  }

  // No plan is made up, or kept on other terms.
  claim if succeeds {
    last Api.read_pages returned (_, listed)
      and last Api.read_zones returned zones
      and every plan in result.plans {
        any each in listed { has_terms_of(plan, each, zones) }
      }
  }

  (front, listed) = @read_pages()
  zones =
    @read_zones(listed.map(each => each.home) + listed.filter_map(each => each.abroad), countries)
  useful = listed.filter(each => {
    zones[each.home].size > 0 or (each.abroad is some(zone) and zones[zone].size > 0)
  })

  top_up_lists = links.fetch_all<TopUps>(@endpoint, useful.filter_map(each => each.top_ups))
  check_ids(:card, front.cards.map(card => (card.id, card.kind)))
  for_sale = top_up_lists.values().flat_map(list => list.top_ups)
  check_ids(:top_up, for_sale.map(each => (each.id, (each.data_mb, each.works_abroad))))

  plans = useful.map(each => {
    Listing { id, name, price, days, starts, needs_new_card, data_mb, abroad, .. } = each.listing
    Plan {
      id,
      name,
      price,
      days,
      starts,
      needs_new_card,
      data_mb,
      abroad_mb: abroad?.max_mb else 0,
      home: zones[each.home],
      abroad: if each.abroad is some(zone) { zones[zone] } else { Frozen.of([]) },
      top_ups: if each.top_ups is some(list) { top_up_lists[list].for_plan(id) } else { [] },
    }
  })

  prove every plan in plans {
    every top_up in plan.top_ups { for_sale.has(top_up) }
  }

  Catalog {
    provider: @provider(),
    name: front.provider,
    currency: front.currency,
    cards: front.cards,
    plans,
  }
}

// One list may have the top-ups of every plan.
fn TopUps.for_plan(self, id: Text) -> List<TopUp> {
  @top_ups.filter(top_up => top_up.base_plans.has(id))
}

// Each pair is an id and its terms. An item may be listed again, but only on the same terms.
fn check_ids<T: Equal + Copy + Owned>(kind: ItemKind, listed: [(Text, T)]) {
  claim succeeds == every one in listed {
    every other in listed { one.0 != other.0 or one.1 == other.1 }
  }

  var terms_by_id = Map<Text, T>()
  for at, (id, terms) in listed {
    invariant every one in listed[..at] { terms_by_id.get(one.0) == one.1 }
    invariant every key, value in terms_by_id {
      any one in listed[..at] { one.0 == key and one.1 == value }
    }

    if terms_by_id.get_or_insert(id, terms) != terms { fail BadCatalog.shared_id(kind, id) }
  }
}

spec fn networks_in(zones: Map<Address, Networks>, zone: Address?) -> [Network] {
  address = zone else return []
  zones.get(address) else []
}

spec fn has_terms_of(plan: Plan, linked: Linked, zones: Map<Address, Networks>) -> Bool {
  listing = linked.listing
  plan.id == listing.id
    and plan.name == listing.name
    and plan.price == listing.price
    and plan.days == listing.days
    and plan.starts == listing.starts
    and plan.needs_new_card == listing.needs_new_card
    and plan.data_mb == listing.data_mb
    and plan.abroad_mb == (if listing.abroad is some(terms) { terms.max_mb } else { 0 })
    and plan.home == networks_in(zones, linked.home)
    and plan.abroad == networks_in(zones, linked.abroad)
}

// Returns the first page with the cards of all of them, and the plans of all of them.
fn Api.read_pages(self) -> (Page, List<Linked>) {
  claim if succeeds { are_distinct(result.1) }

  var address = links.start(@endpoint, "/catalog")
  var page = links.fetch<Page>(@endpoint, address)
  var front = Page { ..page, cards: [], plans: [] }
  var listed = List<Linked>(), visited = Set.of([address]), ids = Set<Text>()
  loop {
    invariant are_distinct(listed)

    front.cards.extend(page.cards)
    for listing in page.plans {
      invariant every each in listed { ids.has(each.listing.id) }
      invariant are_distinct(listed)

      // Top-ups name their base plans by id, so with two alike, one might get the other's.
      if not ids.add(listing.id) { fail BadCatalog.repeated_plan(listing.id) }
      listed.push(Linked(listing, address))
    }

    address = address.follow(page.next else return (front, listed))
    if not visited.add(address) { fail BadCatalog.pages_loop }
    page = links.fetch<Page>(@endpoint, address)
    if page.edition != front.edition or page.currency != front.currency { fail BadCatalog.changing }
  }
}

spec fn are_distinct(listed: [Linked]) -> Bool {
  every at, one in listed {
    every other in listed[..at] { one.listing.id != other.listing.id }
  }
}

// Returns the networks that each zone has in these countries.
fn Api.read_zones(self, addresses: [Address], countries: Set<Text>) -> Map<Address, Networks> {
  var entries = Map<Address, List<(Country, Address)>>(), band_links = List<Address>()
  for address, zone in links.fetch_all<Zone>(@endpoint, addresses) {
    edit wanted = entries.get_or_insert(address, [])
    for entry in zone.networks {
      if not countries.has(entry.country) { continue }
      link = address.follow(entry.bands)
      wanted.push((entry.country, link))
      band_links.push(link)
    }
  }

  band_lists = links.fetch_all<Bands>(@endpoint, band_links)
  Map.of_pairs(entries.map((address, wanted) => {
    networks = wanted.map(((country, link)) => Network { country, bands: band_lists[link].bands })
    (address, Frozen.of(networks))
  }))
}
