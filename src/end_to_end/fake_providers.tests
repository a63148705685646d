// The two providers that the whole command is tested against. A test can change what they serve,
// have them fail, and look at the calls that they got.
import random
import server/scenarios { FakeResponse, PeerRequest, Peers }
import ../catalog { Card, Catalog, Plan, Price, TopUp }
import ../publishing
import ../samples
import ../trip { Provider }

// A document's key is its provider and its path, as in "a/zones/fr". All of a provider's prices
// have one key, such as "a/price".
pub shared type Providers {
  // What they serve.
  pub documents: Map<Text, Text>,
  pub documents_by_reading: List<Map<Text, Text>> = [],  // Each replaces `documents` in its turn.
  pub edits: List<Edit> = [],
  // The prices that each item is reconfirmed at, in turn. The last one stays. None is withdrawn.
  pub prices: Map<Text, List<Int?>>,

  // What the next calls for a document get, in turn, before it's served as usual.
  pub mishaps: Map<Text, List<FakeResponse>> = Map(),
  pub per_second: Int? = none,  // How many calls provider a answers in any second.
  answered: List<Moment> = [],

  // What they've been asked.
  pub calls: Map<Text, Int> = Map(),
  pub times: Map<Text, List<Moment>> = Map(),       // When each call for a document came.
  pub queries: Map<Text, Map<Text, Text>> = Map(),  // The query of the last call for each document.
  pub quoted: List<Text> = [],
  pub quoted_after: Map<Text, Int> = Map(),  // How many readings had begun at an item's last quote.
}

// A change to the document `key`, which is made once the document `after` has been served.
pub data Edit { after: Text, key: Text, from: Text, to: Text }

pub fn busy_for(seconds: Int) -> FakeResponse {
  FakeResponse { status: 429, headers: [("retry-after", "{seconds}")] }
}

pub Providers is Peers {
  fn respond(edit self, request: PeerRequest) -> FakeResponse {
    expect request.route[0] == "GET"
    expect request.header("cache-control") == "no-cache"  // A cached price isn't a reconfirmed one.
    key = "{request.peer}/{request.route[1..].join("/")}"
    @calls.increment(key)
    @queries[key] = request.query
    @times.get_or_insert(key, []).push(request.at)
    if request.peer == "a" and @per_second is some(most) {
      @answered.retain(at => request.at - at < 1s)
      if @answered.size >= most { return busy_for(1) }
      @answered.push(request.at)
    }

    if edit @mishaps.get(key) is some(due) and due.size > 0 { return due.remove(0) }
    if request.route[1] == "price" { return @quote(request) }
    if request.route[1] == "catalog" and @documents_by_reading.get(@calls[key] - 1) is some(due) {
      @documents = due
    }

    response = FakeResponse { body: @documents.get(key) else return FakeResponse { status: 404 } }
    for due in @edits.filter(each => each.after == key) {
      expect @documents[due.key].contains(due.from)
      @documents[due.key] = @documents[due.key].replace(due.from, due.to)
    }

    @edits.retain(each => each.after != key)
    response
  }
}

fn Providers.quote(edit self, request: PeerRequest) -> FakeResponse {
  item = item_key(request.peer, request.query["kind"], request.query["id"])
  @quoted.push(item)
  @quoted_after[item] = @calls["a/catalog"]
  edit prices = @prices.get(item) else return FakeResponse { status: 404 }
  now = if prices.size > 1 { prices.remove(0) } else { prices[0] }
  FakeResponse {
    body: "\{\"price\":{now else return FakeResponse { status: 410 }},\"currency\":\"EUR\"\}",
  }
}

// ## The items in a catalog

// What these tests call an item, as in "a top_up x".
fn item_key(provider: Str, kind: Str, id: Str) -> Text { "{provider} {kind} {id}" }

// Gives each listing the price that `price_of` has for its item and its listed price, or leaves it
// out if that's none.
pub fn repriced(seller: Catalog, price_of: fn(Str, Price) -> Price?) -> Catalog {
  name = seller.provider.name
  cards = seller.cards.filter_map(card => {
    Card { ..card, price: try price_of(item_key(name, "card", card.id), card.price) }
  })

  plans = seller.plans.filter_map(plan => {
    price = try price_of(item_key(name, "plan", plan.id), plan.price)
    top_ups = plan.top_ups.filter_map(top_up => {
      TopUp { ..top_up, price: try price_of(item_key(name, "top_up", top_up.id), top_up.price) }
    })

    Plan { ..plan, price, top_ups }
  })

  Catalog { ..seller, cards, plans }
}

// Each item and its price, as often as the catalog lists it.
pub fn listings(seller: Catalog) -> List<(Text, Price)> {
  var found = List<(Text, Price)>()
  _ = repriced(seller, (item, price) => {
    found.push((item, price))
    price
  })

  found
}

// ## What they usually sell

// Aurora's week, its top-up and an eSIM cost 14.00 for the usual trip. Boreal's plan and SIM cost
// 16.00. Aurora's Japanese plan is of no use, so nothing is served for its bands or its top-ups.
pub fn usual_providers() -> Providers {
  var documents = Map<Text, Text>()
  documents["a/catalog"] = `
    {"provider":"Aurora","currency":"EUR","next":"pages/2",
     "cards":[{"id":"e","kind":"esim","price":1},{"id":"s","kind":"sim","price":5}],
     "plans":[{"id":"japan","name":"Japan","price":1,"days":7,"starts":"activation",
       "needs_new_card":false,"data_mb":9000,"zone":"/zones/jp","top_ups":"/top-ups/jp"}]}
    `
  documents["a/pages/2"] = `
    {"provider":"Aurora","currency":"EUR",
     "plans":[{"id":"week","name":"Week","price":10,"days":7,"starts":"activation",
       "needs_new_card":false,"data_mb":1000,"zone":"../zones/fr","top_ups":"../top-ups/all",
       "abroad":{"zone":"/zones/eu","max_mb":500}}]}
    `
  documents["a/zones/jp"] = `{"networks":[{"country":"JP","bands":"/bands/jp"}]}`
  documents["a/zones/fr"] = `{"networks":[{"country":"FR","bands":"../bands/eu"}]}`
  documents["a/zones/eu"] = `{"networks":[{"country":"IT","bands":"/bands/eu"}]}`
  documents["a/bands/eu"] = `{"bands":["B3","B20"]}`
  documents["a/top-ups/all"] = `
    {"top_ups":[
     {"id":"more","name":"500 MB","price":3,"data_mb":500,"works_abroad":true,"base_plans":["week"]},
     {"id":"bait","name":"9 GB","price":1,"data_mb":9000,"works_abroad":true,"base_plans":["japan"]}]}
    `
  documents["b/catalog"] = `
    {"provider":"Boreal","currency":"EUR","cards":[{"id":"s","kind":"sim","price":2}],
     "plans":[{"id":"week","name":"Europe","price":14,"days":10,"starts":"purchase",
       "needs_new_card":true,"data_mb":5000,"zone":"europe"}]}
    `
  documents["b/europe"] =
    `{"networks":[{"country":"FR","bands":"bands"},{"country":"IT","bands":"bands"}]}`
  documents["b/bands"] = `{"bands":["B3","n78"]}`

  var prices = Map<Text, List<Int?>>()
  prices["a card e"] = [1]
  prices["a card s"] = [5]
  prices["a plan week"] = [10]
  prices["a top_up more"] = [3]
  prices["b card s"] = [2]
  prices["b plan week"] = [14]
  Providers { documents, prices }
}

with Peers = usual_providers()

// Changes a document that's being served.
pub fn rewrite(key: Str, from: Str, to: Str) {
  expect Peers.documents[key].contains(from)
  Peers.documents[key] = Peers.documents[key].replace(from, to)
}

// ## Catalogs of a test's own

pub fn aurora(take plans: List<Plan>, esim_price: Price = 2) -> Catalog {
  Catalog { ..samples.catalog_of(:a, plans), name: "Aurora", cards: [esim(esim_price)] }
}

pub fn boreal(take plans: List<Plan>) -> Catalog {
  Catalog { ..samples.catalog_of(:b, plans), name: "Boreal", cards: [esim(1)] }
}

fn esim(price: Price) -> Card { Card { id: "e", kind: :esim, price } }

// Two weeks and 10,000 MB in France, with the top-up Extra.
pub fn france() -> Plan {
  extra = TopUp {
    ..samples.top_up(1000, 3, works_abroad: false, base: "fr"),
    id: "x",
    name: "Extra",
  }

  Plan {
    ..samples.plan("fr", 20),
    name: "France",
    days: 14,
    data_mb: 10_000,
    abroad_mb: 0,
    abroad: Frozen.of([]),
    top_ups: [extra],
  }
}

// A week and 3,000 MB in Switzerland.
pub fn alps() -> Plan {
  Plan {
    ..samples.plan("ch", 6),
    name: "Alps",
    data_mb: 3000,
    abroad_mb: 0,
    home: Frozen.of([samples.network("CH")]),
    abroad: Frozen.of([]),
  }
}

// Has the providers list these catalogs and reconfirm every price in them, and starts the count of
// their calls and quotes again. A provider that has no catalog here sells nothing.
pub fn publish(catalogs: [Catalog]) {
  var rng = random.new(0)
  publish_at_random(edit rng, catalogs)
}

// The same, with `rng` to lay out the pages and the links.
pub fn publish_at_random(edit rng: random.Rng, catalogs: [Catalog]) {
  Peers.documents = Map()
  Peers.prices = Map()
  Peers.calls = Map()
  Peers.quoted = []
  Peers.quoted_after = Map()
  for provider in Provider.all {
    seller = catalogs.first_where(each => each.provider == provider)
      else Catalog { ..samples.catalog_of(provider, []), cards: [] }
    for path, document in publishing.documents(edit rng, seller) {
      Peers.documents["{provider.name}/{path}"] = document
    }

    for (item, price) in listings(seller) { Peers.prices[item] = [price.to_int(:down)] }
  }
}
