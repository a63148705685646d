// Small random trips and catalogs. Each card, plan and top-up has an id of its own within its kind
// and its provider, but the other kinds and the other provider use the same ones. Names may be
// shared, even by the two providers.
import random { Rng }
import ./catalog { Card, Catalog, Money, Network, Plan, Price, TopUp }
import ./samples
import ./trip { Band, Provider, TravelDay, Trip }

const countries: List<Text> = ["FR", "IT", "CH"]

fn any_price(edit rng: Rng, below: Int) -> Price { Money(rng.below(below)) }

fn any_name(edit rng: Rng, word: Str) -> Text {
  "{if rng.below(4) == 0 { word.upper_ascii() } else { Text(word) }} {rng.below(3)}"
}

pub fn any_trip(edit rng: Rng, max_days: Int = 6, max_mb: Int = 4) -> Trip {
  var days = List<TravelDay>(), date = 1
  for _ in 0..=rng.below(max_days) {
    date += [0, 1, 1, 1, 2][rng.below(5)]

    // A date only comes again across a border.
    left = days.last_where(day => day.date == samples.march(date))?.country
    choices = countries.filter(country => country != left)
    days.push(TravelDay {
      date: samples.march(date),
      country: choices[rng.below(choices.size)],
      mb: 1 + rng.below(max_mb),
    })
  }

  var phone = samples.phone()
  if rng.below(3) == 0 { phone.takes.swap_remove(rng.below(2)) }
  phone.cards = Provider.all.filter(_ => rng.below(4) == 0)
  Trip { bought_on: samples.march(1), phone, days }
}

fn any_band(edit rng: Rng) -> Band { samples.band(["B3", "B20", "B28"][rng.below(3)]) }

fn any_zone(edit rng: Rng) -> List<Network> {
  List.filled_by(rng.below(5), _ => Network {
    country: countries[rng.below(3)],
    bands: List.filled_by([0, 1, 1, 1, 1, 2][rng.below(6)], _ => any_band(edit rng)),
  })
}

fn any_catalog(edit rng: Rng, provider: Provider) -> Catalog {
  top_ups = List.filled_by(rng.below(5), at => TopUp {
    id: "{at}",
    name: any_name(edit rng, "Extra"),
    data_mb: 1 + rng.below(5),
    price: any_price(edit rng, 5),
    works_abroad: rng.below(2) == 0,
    base_plans: Frozen.of(List.filled_by(1 + rng.below(2), _ => "{rng.below(3)}")),
  })

  plans = List.filled_by(1 + rng.below(3), at => Plan {
    ..samples.plan("{at}", any_price(edit rng, 12)),
    name: any_name(edit rng, "Plan"),
    days: 1 + rng.below(8),
    starts: if rng.below(3) == 0 { :purchase } else { :activation },
    needs_new_card: rng.below(3) == 0,
    data_mb: rng.below(10),
    abroad_mb: rng.below(7),
    home: Frozen.of(any_zone(edit rng)),
    abroad: Frozen.of(any_zone(edit rng)),
    top_ups: if rng.below(4) == 0 { top_ups.filter(_ => rng.below(2) == 0) } else { top_ups },
  })

  cards = List.filled_by(1 + rng.below(2), at => Card {
    id: "{at}",
    kind: if rng.below(2) == 0 { :sim } else { :esim },
    price: any_price(edit rng, 6),
  })

  Catalog { ..samples.catalog_of(provider, plans), name: any_name(edit rng, "Mobile"), cards }
}

pub fn any_catalogs(edit rng: Rng) -> List<Catalog> {
  Provider.all.map(provider => any_catalog(edit rng, provider))
}

// Here each plan has one country at home and tends to outlast a stay, so going back often pays.
pub fn local_catalogs(edit rng: Rng) -> List<Catalog> {
  var catalogs = any_catalogs(edit rng), turn = rng.below(3)
  for edit seller in catalogs {
    for edit plan in seller.plans {
      turn += 1
      plan.home = Frozen.of([samples.network(countries[turn % 3])])
      plan.days += rng.below(8)
      plan.data_mb += rng.below(8)
    }
  }

  catalogs
}

// Here each plan works everywhere, has little data and takes all of its provider's top-ups, so
// their prices often decide the choice.
pub fn rival_catalogs(edit rng: Rng) -> List<Catalog> {
  var catalogs = any_catalogs(edit rng)
  for edit seller in catalogs {
    base_plans = Frozen.of(seller.plans.map(plan => plan.id))
    top_ups = seller.plans[0].top_ups.first_items(2).map(top_up => TopUp { ..top_up, base_plans })
    for edit plan in seller.plans {
      plan.home = Frozen.of(["FR", "IT", "CH"].map(country => samples.network(country)))
      plan.data_mb = rng.below(4)
      plan.top_ups = top_ups
    }
  }

  catalogs
}
