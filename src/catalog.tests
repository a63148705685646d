import ./samples { march, network, phone, plan }

test "a plan is of use only where it has a band that the phone has" {
  week = Plan {
    ..plan("week", 10),
    home: Frozen.of([network("FR", "b20"), network("CH", "B28")]),
    abroad: Frozen.of([network("FR"), network("CH"), network("IT", "n78")]),
  }

  expect week.coverage("FR", phone()) == :home
  expect week.coverage("CH", phone()) == :abroad
  expect week.coverage(each("IT", "DE"), phone()) is none
}

test "a week counts from the purchase or from the activation" {
  week = plan("week", 10)
  expect week.is_live(march(1), march(5), march(11))
  expect not week.is_live(march(1), march(5), march(each(4, 12)))

  at_once = Plan { ..week, starts: :purchase }
  expect at_once.is_live(march(1), march(5), march(7))
  expect not at_once.is_live(march(1), march(5), march(8))
}

test "the cheapest card is one that the phone takes" {
  esim = Card { id: "esim", kind: :esim, price: 1 }
  both = Catalog { ..samples.catalog_of(:a, []), cards: [samples.sim_card(), esim] }
  expect both.cheapest_card(phone()) == esim
  expect both.cheapest_card(Phone { ..phone(), takes: [:sim] }) == samples.sim_card()
  expect samples.catalog_of(:a, []).cheapest_card(Phone { ..phone(), takes: [:esim] }) is none
}
