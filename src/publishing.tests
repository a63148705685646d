// Writes a catalog as the documents that README.md describes, laid out at random. It uses none of
// the program's readers or JSON types, so a field that those get wrong isn't wrong here too.
import random { Rng }
import ./catalog { Card, Catalog, Network, Plan, TopUp }

// Returns each document by its path, as in "pages/1".
pub fn documents(edit rng: Rng, seller: Catalog) -> Map<Text, Text> {
  page_count = 1 + rng.below(3)
  var site = Site {}
  var cards = List.filled(page_count, List<Text>()), plans = List.filled(page_count, List<Text>())
  for card in seller.cards { cards[rng.below(page_count)].push(card_json(card)) }
  for plan in seller.plans {
    page = rng.below(page_count)
    root = if rng.below(2) == 0 { "/" } else if page == 0 { "" } else { "../" }
    plans[page].push(site.listing(plan, root))
  }

  for page in 0..page_count {
    var fields: List<Text> = [
      field("provider", quoted(seller.name)),
      field("currency", quoted(seller.currency)),
      field("plans", array(plans[page])),
    ]
    if cards[page].size > 0 { fields.push(field("cards", array(cards[page]))) }
    if page + 1 < page_count { fields.push(field("next", quoted("/pages/{page + 1}"))) }
    site.documents[if page == 0 { "catalog" } else { "pages/{page}" }] = object(fields)
  }

  site.documents
}

// Plans that have the same zone or the same top-ups link to one document.
type Site {
  documents: Map<Text, Text> = Map(),
  zones: List<List<Network>> = [],
  top_up_lists: List<List<TopUp>> = [],
}

// `root` leads from the plan's page to the provider's URL.
fn Site.listing(edit self, plan: Plan, root: Str) -> Text {
  var fields: List<Text> = [
    field("id", quoted(plan.id)),
    field("name", quoted(plan.name)),
    field("price", "{plan.price}"),
    field("days", "{plan.days}"),
    field("starts", quoted(plan.starts.name)),
    field("needs_new_card", "{plan.needs_new_card}"),
    field("data_mb", "{plan.data_mb}"),
    field("zone", quoted("{root}{@zone(plan.home)}")),
  ]
  if plan.abroad.size > 0 {
    zone = field("zone", quoted("{root}{@zone(plan.abroad)}"))
    fields.push(field("abroad", object([zone, field("max_mb", "{plan.abroad_mb}")])))
  }

  if plan.top_ups.size > 0 {
    fields.push(field("top_ups", quoted("{root}{@top_ups(plan.top_ups)}")))
  }

  object(fields)
}

// Every zone spells the links to its bands alike, though they lead to different documents.
fn Site.zone(edit self, networks: List<Network>) -> Text {
  @zones.push_unique(networks)
  folder = "zones/{@zones.find(networks) else panic("it was just added")}"
  var entries = List<Text>()
  for at, network in networks {
    bands = network.bands.map(band => quoted("{band}"))
    @documents["{folder}/bands{at}"] = object([field("bands", array(bands))])
    entries.push(object([
      field("country", quoted(network.country)),
      field("bands", quoted("bands{at}")),
    ]))
  }

  @documents["{folder}/zone"] = object([field("networks", array(entries))])
  "{folder}/zone"
}

fn Site.top_ups(edit self, top_ups: List<TopUp>) -> Text {
  @top_up_lists.push_unique(top_ups)
  path = "top-ups/{@top_up_lists.find(top_ups) else panic("it was just added")}"
  @documents[path] = object([field("top_ups", array(top_ups.map(top_up_json)))])
  path
}

fn card_json(card: Card) -> Text {
  object([
    field("id", quoted(card.id)),
    field("kind", quoted(card.kind.name)),
    field("price", "{card.price}"),
  ])
}

fn top_up_json(top_up: TopUp) -> Text {
  object([
    field("id", quoted(top_up.id)),
    field("name", quoted(top_up.name)),
    field("price", "{top_up.price}"),
    field("data_mb", "{top_up.data_mb}"),
    field("works_abroad", "{top_up.works_abroad}"),
    field("base_plans", array(top_up.base_plans.map(id => quoted(id)))),
  ])
}

// No text in the random worlds needs escaping.
fn quoted(text: Str) -> Text { "\"{text}\"" }
fn field(name: Str, value: Str) -> Text { "{quoted(name)}:{value}" }
fn object(fields: [Text]) -> Text { "\{{fields.join(",")}\}" }
fn array(values: [Text]) -> Text { "[{values.join(",")}]" }
