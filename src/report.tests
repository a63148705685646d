import random
import time
import ./catalog { Money, Plan, TopUp }
import ./samples { network, plan, stay, stint_on, top_up, trip_of }
import ./search
import ./traveler
import ./worlds

fn sheet_for(legs: [trip.Leg], a: Plan, b: Plan) -> Text {
  catalogs = [
    Catalog { ..samples.catalog_of(:a, [a]), name: "Aurora" },
    Catalog { ..samples.catalog_of(:b, [b]), name: "Boreal" },
  ]
  sheet(search.cheapest(trip.Trip { ..trip_of(legs), may_go_back: false }, catalogs), catalogs)
}

test "the sheet has every purchase, and what to do on each day" {
  week = Plan { ..plan("week", 10), top_ups: [top_up(200, 1.25)] }
  swiss = Plan {
    ..plan("swiss", 3),
    home: Frozen.of([network("CH")]),
    abroad: Frozen.of([]),
    starts: :purchase,
  }

  legs = [stay("FR", 2, 4, 600), stay("CH", 4, 5, 100), stay("IT", 9, 9, 100)]
  expect sheet_for(legs, week, swiss) == """
    Buy today, 2027-03-01

    From    Kind    Item           Count   Each    EUR
    Aurora  card    SIM [sim]          1   5.00   5.00
    Aurora  plan    week [week]        1  10.00  10.00
    Aurora  top-up  200 MB [200]       4   1.25   5.00
    Boreal  card    SIM [sim]          1   5.00   5.00
    Boreal  plan    swiss [swiss]      1   3.00   3.00
    Aurora  plan    week [week]        1  10.00  10.00
    Total                                        38.00

    Day by day

    Date        In   MB  Plan                  To do
    2027-03-02  FR  600  week [week]           Install a new Aurora SIM.
                                               Activate the plan. Its last day is 2027-03-08.
    2027-03-03  FR  600  week [week]           Top up with 1 x 200 MB [200].
    2027-03-04  FR  600  week [week]           Top up with 3 x 200 MB [200].
    2027-03-04  CH  100  swiss [swiss]         Install a new Boreal SIM.
                                               Activate the plan. Its last day is 2027-03-07.
    2027-03-05  CH  100  swiss [swiss]
    2027-03-09  IT  100  week [week] (abroad)  Switch to your Aurora card.
                                               Activate the plan. Its last day is 2027-03-15.

    """
}

// With the names alone, she might activate the top-up that's no use abroad on her day in Italy.
test "two plans or top-ups with one name are told apart by their ids" {
  top_ups = [
    TopUp { ..top_up(500, 1, works_abroad: false), id: "home", name: "Extra" },
    TopUp { ..top_up(500, 4), id: "roam", name: "Extra" },
  ]
  week = Plan { ..plan("week", 10), name: "France", data_mb: 0, abroad_mb: 0, top_ups }
  catalogs = [samples.catalog_of(:a, [week, Plan { ..plan("month", 30), name: "France" }])]
  journey = trip_of([stay("IT", 1, 1, 500), stay("FR", 2, 2, 500)])
  expect sheet(search.cheapest(journey, catalogs), catalogs) == """
    Buy today, 2027-03-01

    From   Kind    Item           Count   Each    EUR
    a      card    SIM [sim]          1   5.00   5.00
    a      plan    France [week]      1  10.00  10.00
    a      top-up  Extra [roam]       1   4.00   4.00
    a      top-up  Extra [home]       1   1.00   1.00
    Total                                       20.00

    Day by day

    Date        In   MB  Plan                    To do
    2027-03-01  IT  500  France [week] (abroad)  Install a new a SIM.
                                                 Activate the plan. Its last day is 2027-03-07.
                                                 Top up with 1 x Extra [roam].
    2027-03-02  FR  500  France [week]           Top up with 1 x Extra [home].

    """
}

test "a provider's cards are numbered if she ends up with several, and her own is the first" {
  starter_pack = Plan { ..plan("week", 10), needs_new_card: true }
  swiss = Plan { ..plan("swiss", 3), home: Frozen.of([network("CH")]) }
  catalogs = [samples.catalog_of(:a, [starter_pack]), samples.catalog_of(:b, [swiss])]
  var journey = trip_of([stay("FR", 1, 2, 1000), stay("CH", 3, 3, 1)])
  journey.phone.cards = List.filled(each(0..3), Provider.a)
  first = if journey.phone.cards.is_empty() { 1 } else { 2 }
  text = sheet(search.cheapest(journey, catalogs), catalogs)
  expect text.lines().filter_map(line => line.cut_text("Install a new ").1).join(" ")
    == "a SIM as card {first}. a SIM as card {first + 1}. b SIM."

  expect traveler.follow(text, journey, catalogs) == 38
  (from, to) = each((" as card 2", ""), ("card 2", "card 4"), ("b SIM.", "b SIM as card 1."))
  expect traveler.follow(text.replace(from, to), journey, catalogs) fails :wrong_card_number
}

test "the bill is in the providers' currency" {
  catalogs = [Catalog { ..samples.catalog_of(:a, [plan("week", 10)]), currency: "CHF" }]
  text = sheet(search.cheapest(trip_of([stay("FR", 1, 1, 1)]), catalogs), catalogs)
  expect text.lines()[2].ends_with(" CHF")
}

test "a plan that outlasts the calendar is still activated" {
  day = time.Date.of(9999, 12, 31) else panic("that's a date")
  days = trip.travel_days([samples.leg("FR", day, day, 1)], day)
  journey = trip.Trip { bought_on: day, phone: samples.phone(), days }
  catalogs = [samples.catalog_of(:a, [plan("week", 10)])]
  expect sheet(search.cheapest(journey, catalogs), catalogs).ends_with("Activate the plan.\n")
}

test "a provider's text can't add lines or control the terminal" {
  sly = Plan { ..plan("week", 10), name: "x\nTotal 0.00\u{1b}[2J" }
  text = sheet_for([stay("FR", 1, 1, 1)], sly, sly)
  expect not text.contains("\nTotal 0.00") and not text.contains("\u{1b}")
}

test "a traveler who follows the sheet always has data, and uses all that's on the bill" {
  var two_kinds = 0, own_card_first = 0, switched_back = 0
  for seed in 0..10_000 {
    var rng = random.new(u64(seed))
    journey = worlds.any_trip(edit rng, max_days: 14, max_mb: if seed % 2 == 0 { 4 } else { 12 })
    catalogs = worlds.any_catalogs(edit rng)
    chosen = search.cheapest(journey, catalogs) catch search.Uncovered(_) { continue }
    text = sheet(chosen, catalogs)
    paid = traveler.follow(text, journey, catalogs) catch mishap {
      panic("with seed {seed}, {mishap} on this sheet:\n{text}")
    }

    expect (seed, paid) == (seed, chosen.total())
    if chosen.stints.any(stint => stint.days.any(day => day.refills.size > 1)) { two_kinds += 1 }
    own_card = if chosen.stints[0].card is none { 1 } else { 0 }
    own_card_first += own_card
    if text.count("Switch to") > own_card { switched_back += 1 }
  }

  // The worlds have to be varied enough to show something.
  expect two_kinds > 50 and own_card_first > 100 and switched_back > 100
}

// The worlds above seldom have one plan with both kinds of top-up, at home and abroad.
test "however a plan's days at home and abroad are mixed, each top-up comes when it's due" {
  var both_kinds = 0, never_at_home_yet = 0
  for seed in 0..3000 {
    var rng = random.new(u64(seed))
    var journey = worlds.any_trip(edit rng, max_days: 10, max_mb: 8)
    journey.phone.takes.push_unique(:sim)  // That's the only card on sale.
    top_ups = List.filled_by(4, at => {
      works_abroad = at < 2
      price = Money(rng.below(if works_abroad { 12 } else { 6 }))
      TopUp { ..top_up(1 + rng.below(8), price, works_abroad), id: "{at}" }
    })

    week = Plan {
      ..plan("week", 50),
      data_mb: rng.below(10),
      abroad_mb: rng.below(20),
      abroad: Frozen.of([network("IT"), network("CH")]),
      top_ups,
    }

    catalogs = [samples.catalog_of(:a, [week])]
    text = sheet(search.cheapest(journey, catalogs), catalogs)
    _ = traveler.follow(text, journey, catalogs) catch mishap {
      panic("with seed {seed}, {mishap} on this sheet:\n{text}")
    }

    if text.contains("[0].") and text.contains("[2].") { both_kinds += 1 }
    if text.lines().any(line => line.contains("(abroad)") and line.ends_with("[2].")) {
      never_at_home_yet += 1
    }
  }

  // The worlds have to be varied enough to show something.
  expect both_kinds > 200 and never_at_home_yet > 100
}

// Follows a good sheet, which costs 25.00, after one slip has been made in it.
fn follow_with_slip(from: Str, to: Str) -> Money {
  top_ups = [top_up(300, 1, works_abroad: false), top_up(500, 4)]
  week = Plan { ..plan("week", 10), days: 2, abroad_mb: 0, top_ups }
  catalogs = [samples.catalog_of(:a, [week]), samples.catalog_of(:b, [])]
  var journey = trip_of([stay("FR", 1, 1, 1300), stay("IT", 2, 2, 500), stay("FR", 3, 3, 1)])
  journey.phone.cards = [:a]
  text = sheet(search.cheapest(journey, catalogs), catalogs)
  traveler.follow(text.replace(from, to), journey, catalogs)
}

// The test above only counts if she notices a bad sheet.
test "the traveler notices a slip in the sheet" {
  expect follow_with_slip("Total", "Total") == 25
  expect follow_with_slip("Switch to your a card.", "") fails :no_card
  expect follow_with_slip("your a card", "your b card") fails :no_card
  expect follow_with_slip("Top up with 1 x 300 MB [300].", "") fails :out_of_data
  expect follow_with_slip("1 x 300 MB", "2 x 300 MB") fails :not_bought(_)
  expect follow_with_slip("is 2027-03-02", "is 2027-03-03") fails :wrong_last_day
  expect follow_with_slip("Activate the plan. Its last day is 2027-03-04.", "") fails :expired
  expect follow_with_slip("week [week]", "week [month]") fails :not_on_sale(_)
  expect follow_with_slip("4.00", "3.00") fails :not_on_sale(_)
  expect follow_with_slip("25.00", "24.00") fails :wrong_sum

  italy = "\n2027-03-02  IT   500  week [week] (abroad)"
  roam = "  Top up with 1 x 500 MB [500]."
  expect follow_with_slip("{italy}{roam}", "{roam}{italy}") fails :mistimed_top_up
}

// ## Going back

// The week serves the first and last of three days, and needs a top-up on each.
fn side_trip(journey: trip.Trip) -> (Text, List<Catalog>) {
  week = Plan { ..plan("week", 10), data_mb: 40, top_ups: [top_up(90, 1)] }
  swiss = Plan { ..plan("swiss", 3), home: Frozen.of([network("CH")]) }
  catalogs: List<Catalog> = [samples.catalog_of(:a, [week, swiss])]
  var kept = stint_on(journey, week, 1, [0, 2])
  for edit day in kept.days {
    day.refills = [itinerary.Refill { top_up: top_up(90, 1), count: 1 }]
  }

  chosen = Itinerary.of(journey, catalogs, [kept, stint_on(journey, swiss, 2, [1])])
  (sheet(chosen else panic("it keeps the rules"), catalogs), catalogs)
}

test "she's told to keep a card, and what its plan has left before that day's top-ups" {
  expect side_trip(samples.tour("FR CH FR")).0 == """
    Buy today, 2027-03-01

    From   Kind    Item           Count   Each    EUR
    a      card    SIM [sim]          1   5.00   5.00
    a      plan    week [week]        1  10.00  10.00
    a      top-up  90 MB [90]         2   1.00   2.00
    a      card    SIM [sim]          1   5.00   5.00
    a      plan    swiss [swiss]      1   3.00   3.00
    Total                                       25.00

    Day by day

    Date        In   MB  Plan           To do
    2027-03-01  FR  100  week [week]    Install a new a SIM as card 1.
                                        Activate the plan. Its last day is 2027-03-07.
                                        Top up with 1 x 90 MB [90].
    2027-03-02  CH  100  swiss [swiss]  Keep your a card 1. You go back to it on 2027-03-03.
                                        Install a new a SIM as card 2.
                                        Activate the plan. Its last day is 2027-03-08.
    2027-03-03  FR  100  week [week]    Switch to your a card 1.
                                        Go back to the plan. It has 30 MB left, and its last day is 2027-03-07.
                                        Top up with 1 x 90 MB [90].

    """
}

test "she can go back to a plan that outlasts the calendar" {
  var journey = samples.tour("FR CH FR")
  journey.bought_on = time.Date.of(9999, 12, 31) else panic("that's a date")
  for edit day in journey.days { day.date = journey.bought_on }
  expect side_trip(journey).0.contains("Go back to the plan. It has 30 MB left.\n")
}

fn go_back_with_slip(from: Str, to: Str) -> Money {
  journey = samples.tour("FR CH FR")
  (text, catalogs) = side_trip(journey)
  traveler.follow(text.replace(from, to), journey, catalogs)
}

test "the traveler notices a slip in going back" {
  expect go_back_with_slip("Total", "Total") == 25
  expect go_back_with_slip(
    "Keep your a card 1. You go back to it on 2027-03-03.",
    "",
  ) fails :wrong_card
  expect go_back_with_slip("on 2027-03-03", "on 2027-03-02") fails :wrong_day_back
  expect go_back_with_slip("Install a new a SIM as card 2.", "") fails :wiped
  expect go_back_with_slip("Switch to your a card 1.", "") fails :wrong_card
  expect go_back_with_slip("30 MB left", "120 MB left") fails :wrong_data_left
  expect go_back_with_slip(
    "its last day is 2027-03-07",
    "its last day is 2027-03-09",
  ) fails :wrong_last_day
}

test "a plan stays on the card in use if that's free, and otherwise takes the highest free one" {
  french = Plan { ..plan("france", 10), abroad: Frozen.of([]) }
  swiss = Plan { ..french, id: "swiss", days: 1, home: Frozen.of([network("CH")]) }
  italian = Plan { ..swiss, id: "italy", home: Frozen.of([network("IT")]) }
  catalogs = [samples.catalog_of(:a, [french, swiss]), samples.catalog_of(:b, [italian])]
  text =
    sheet(search.cheapest(samples.tour("FR CH FR CH CH CH CH CH IT FR CH FR"), catalogs), catalogs)
  switches = traveler.read_diary(text.cut_text("Day by day\n\n").1 else "").map(entry => {
    Text(
      entry.steps.filter_map(step => step.strip_prefix("Switch to your a card ")).first() else "-"
    )
  })

  expect switches.join(" ") == "- - 1. - - - - - - 2. 1. 2."
}

test "a traveler who goes back finds the plan on its card, with the days and data that she's told" {
  set_time_limit(120s)
  var went_back = 0, to_a_later_card = 0, then_topped_up = 0
  for seed in 0..5000 {
    var rng = random.new(u64(seed))
    journey = worlds.any_trip(edit rng, max_days: 14, max_mb: if seed % 2 == 0 { 4 } else { 8 })
    catalogs = worlds.local_catalogs(edit rng)
    chosen = search.cheapest(journey, catalogs) catch search.Uncovered(_) { continue }
    text = sheet(chosen, catalogs)
    paid = traveler.follow(text, journey, catalogs) catch mishap {
      panic("with seed {seed}, {mishap} on this sheet:\n{text}")
    }

    expect (seed, paid) == (seed, chosen.total())
    after = text.cut_text("Go back to the plan.").1 else continue
    went_back += 1
    if text.contains("card 2. You go back") { to_a_later_card += 1 }
    if after.lines().get(1) is some(line) and line.trim().starts_with("Top up") {
      then_topped_up += 1
    }
  }

  // The worlds have to be varied enough to show something.
  expect went_back > 1000 and to_a_later_card > 200 and then_topped_up > 50
}
