// What she's sold, and what its sheet says.
import server/scenarios { Peers }
import ../catalog { Catalog, Plan, TopUp }
import ../main { at_counter }
import ../samples
import ./clerk {
  ask, bought, esim_phone, expect_refusal, march_legs, rows, steps_on, three_days, total,
}
import ./fake_providers { alps, aurora, boreal, france, publish, rewrite, usual_providers }

with scenarios
with Peers = usual_providers()

test "a plan is offered even if she's never in its home zone" {
  at_counter(() => {
    run = ask("IT:2027-03-02:2027-03-02:500MB")
    expect total(run) == "11.00" and run.stdout.contains("Week [week] (abroad)")
  })
}

test "the choice depends on the phone" {
  at_counter(() => {
    expect total(ask(phone: "-b B3 --takes sim")) == "16.00"
    expect total(ask(phone: "-b B3 --takes sim --has-card a")) == "13.00"
    expect total(ask(phone: "-b B20 --takes sim")) == "18.00"
    expect total(ask(phone: "-b N78 --takes sim --takes esim --has-card b")) == "16.00"
  })
}

test "a day that nothing covers is named" {
  at_counter(() => {
    expect_refusal(
      ask(phone: "-b B28 --takes sim"),
      1,
      "no plan covers FR on 2027-03-02: none has a network",
    )
    expect_refusal(ask(phone: "-b n78 --takes esim"), 1, "a card that the phone can't take")
  })
}

test "top-ups for home are activated at home, and those for abroad when they're needed there" {
  at_counter(() => {
    top_ups = [
      TopUp {
        ..samples.top_up(1000, 2, works_abroad: false, base: "month"),
        id: "h",
        name: "Home",
      },
      TopUp { ..samples.top_up(1000, 5, base: "month"), id: "r", name: "Roam" },
    ]
    month = Plan { ..samples.plan("month", 30), days: 30, data_mb: 3000, top_ups }
    publish([aurora([month], esim_price: 1)])
    run = ask(march_legs("FR 1-4, IT 5-6"), esim_phone)
    expect total(run) == "40.00"
    expect run.stdout.cut_text("2027-03-30.\n").1 == """
      2027-03-02  FR  1000  month [month]
      2027-03-03  FR  1000  month [month]
      2027-03-04  FR  1000  month [month]           Top up with 2 x Home [h].
      2027-03-05  IT  1000  month [month] (abroad)
      2027-03-06  IT  1000  month [month] (abroad)  Top up with 1 x Roam [r].

      """
  })
}

// ## Things that share a name

test "the bill says which plan is meant, even if its namesake is for another country" {
  at_counter(() => {
    rewrite("a/catalog", `"name":"Japan"`, `"name":"Week"`)
    expect ask().stdout.contains("plan    Week [week]")
  })
}

test "two providers with one name are told apart by their letters" {
  at_counter(() => {
    rewrite("b/catalog", "Boreal", each("Aurora", "AURORA "))
    sheet = ask().stdout
    expect sheet.contains("Aurora [a]  plan") and sheet.contains("Install a new Aurora [a] eSIM.")
  })
}

test "two top-ups whose names only look alike are told apart" {
  at_counter(() => {
    rewrite("a/top-ups/all", "9 GB", each("500 MB ", "500 MB\u{200e}"))
    rewrite("a/top-ups/all", `9000,"works_abroad":true`, `9000,"works_abroad":false`)
    rewrite("a/top-ups/all", `["japan"]`, `["week"]`)
    expect ask("IT:2027-03-02:2027-03-02:1GB", "-b B20 --takes sim").stdout
      .contains("Top up with 1 x 500 MB [more].")
  })
}

// ## Going back to a plan

const side_trip = march_legs("FR 1-3, CH 4-5, FR 6-8")

fn france_and_alps() -> List<Catalog> { [aurora([france()]), boreal([alps()])] }

test "she goes back to a plan after a side trip, unless she won't keep cards" {
  at_counter(() => {
    publish(france_and_alps())
    run = ask(side_trip, esim_phone)
    expect (total(run), bought(run)) == ("29.00", "eSIM France eSIM Alps")
    expect run.stdout.cut_text("Day by day\n\n").1 == """
      Date        In    MB  Plan         To do
      2027-03-01  FR  1000  France [fr]  Install a new Aurora eSIM.
                                         Activate the plan. Its last day is 2027-03-14.
      2027-03-02  FR  1000  France [fr]
      2027-03-03  FR  1000  France [fr]
      2027-03-04  CH  1000  Alps [ch]    Keep your Aurora card. You go back to it on 2027-03-06.
                                         Install a new Boreal eSIM.
                                         Activate the plan. Its last day is 2027-03-10.
      2027-03-05  CH  1000  Alps [ch]
      2027-03-06  FR  1000  France [fr]  Switch to your Aurora card.
                                         Go back to the plan. It has 7000 MB left, and its last day is 2027-03-14.
      2027-03-07  FR  1000  France [fr]
      2027-03-08  FR  1000  France [fr]

      """

    plain = ask(side_trip, esim_phone, "--no-going-back")
    expect (total(plain), bought(plain)) == ("49.00", "eSIM France eSIM Alps France")
    expect not plain.stdout.contains("back")
  })
}

test "a plan's data goes on from what she left, and its days count while it waits" {
  at_counter(() => {
    publish(france_and_alps())
    run = ask(march_legs("FR 1-6, CH 7-8, FR 9-14"), esim_phone)
    expect total(run) == "35.00"
    expect steps_on(run, 9).contains("Go back to the plan. It has 4000 MB left")
    for day in [13, 14] { expect steps_on(run, day) == "Top up with 1 x Extra [x]." }

    longer = ask(march_legs("FR 1-6, CH 7-8, FR 9-15"), esim_phone)
    expect (total(longer), bought(longer)) == ("49.00", "eSIM France eSIM Alps France")
    expect not longer.stdout.contains("back")
  })
}

test "a plan from the provider of one that waits needs another card" {
  at_counter(() => {
    var catalogs = france_and_alps()
    catalogs[0].plans.push(alps())
    catalogs[1].plans = []
    publish(catalogs)
    run = ask(side_trip, esim_phone)
    expect (total(run), bought(run)) == ("30.00", "eSIM France eSIM Alps")
    expect steps_on(run, 1).starts_with("Install a new Aurora eSIM as card 1.")
    expect steps_on(run, 4).starts_with(
      "Keep your Aurora card 1. You go back to it on 2027-03-06. Install a new Aurora eSIM as card 2."
    )
    expect steps_on(run, 6).starts_with("Switch to your Aurora card 1.")

    with_card = ask(side_trip, esim_phone, each("--has-card a", "--has-card a --has-card a"))
    expect total(with_card) == "28.00"
    expect steps_on(with_card, 1).starts_with("Switch to your Aurora card 1.")

    catalogs[0].cards[0].price = 25
    publish(catalogs)
    dear = ask(side_trip, esim_phone)
    expect (total(dear), bought(dear)) == ("71.00", "eSIM France Alps France")
    expect steps_on(dear, 1).starts_with("Install a new Aurora eSIM.")
    expect not dear.stdout.contains("back")
  })
}

test "a plan that waits where it would work abroad is never used abroad" {
  at_counter(() => {
    var catalogs = france_and_alps()
    catalogs[0].plans[0].abroad = alps().home
    catalogs[0].plans[0].abroad_mb = 1000
    publish(catalogs)
    run = ask(side_trip, esim_phone)
    expect total(run) == "29.00" and not run.stdout.contains("(abroad)")

    twice = ask(march_legs("FR 1-2, CH 3-3, FR 4-5, CH 6-6, FR 7-8"), esim_phone)
    expect (total(twice), bought(twice)) == ("35.00", "eSIM France eSIM Alps Alps")
    for day in [4, 7] {
      expect steps_on(twice, day - 1)
        .starts_with("Keep your Aurora card. You go back to it on 2027-03-0{day}.")
      expect steps_on(twice, day).contains("Go back to the plan.")
    }

    catalogs[0].plans[0].abroad_mb = 2000
    publish(catalogs)
    roaming = ask(side_trip, esim_phone)
    expect (total(roaming), bought(roaming)) == ("22.00", "eSIM France")
  })
}

test "a new price for a card can make going back too dear" {
  at_counter(() => {
    var catalogs = france_and_alps()
    catalogs[0].plans.push(alps())
    catalogs[1].plans = []
    publish(catalogs)
    Peers.prices["a card e"] = [25]
    expect total(ask(side_trip, esim_phone)) == "71.00"
  })
}

// ## Outings

fn without_top_ups() -> List<Catalog> {
  var catalogs = france_and_alps()
  catalogs[0].plans[0].top_ups = []
  catalogs
}

test "she goes back to a plan on the day of a one-day outing" {
  at_counter(() => {
    publish(without_top_ups())
    run = ask("{three_days} CH:2027-03-02:2027-03-02:300MB", esim_phone)
    expect total(run) == "29.00"
    expect run.stdout.cut_text("Day by day\n\n").1 == """
      Date        In    MB  Plan         To do
      2027-03-01  FR  1000  France [fr]  Install a new Aurora eSIM.
                                         Activate the plan. Its last day is 2027-03-14.
      2027-03-02  FR  1000  France [fr]
      2027-03-02  CH   300  Alps [ch]    Keep your Aurora card. You go back to it on 2027-03-02.
                                         Install a new Boreal eSIM.
                                         Activate the plan. Its last day is 2027-03-08.
      2027-03-02  FR  1000  France [fr]  Switch to your Aurora card.
                                         Go back to the plan. It has 8000 MB left, and its last day is 2027-03-14.
      2027-03-03  FR  1000  France [fr]

      """
  })
}

test "a longer outing has the same rows whether or not she goes back" {
  at_counter(() => {
    publish(without_top_ups())
    run = ask(march_legs("CH 3-5, FR 1-8"), esim_phone)
    expect (total(run), rows(run)) == ("29.00", "FR1 FR2 FR3 CH3 CH4 CH5 FR5 FR6 FR7 FR8")
    expect steps_on(run, 5).contains("Go back to the plan. It has 7000 MB left")

    plain = ask(march_legs("CH 3-5, FR 1-8"), esim_phone, "--no-going-back")
    expect (total(plain), rows(plain)) == ("49.00", rows(run))
  })
}

test "she goes straight on from one outing to the next" {
  at_counter(() => {
    var catalogs = without_top_ups()
    catalogs[1].plans[0].home = Frozen.of([samples.network("CH"), samples.network("IT")])
    publish(catalogs)
    run = ask(
      "FR:2027-03-01:2027-03-06:1GB IT:2027-03-03:2027-03-04:500MB CH:2027-03-02:2027-03-03:500MB",
      esim_phone,
    )
    expect (total(run), rows(run)) == ("29.00", "FR1 FR2 CH2 CH3 IT3 IT4 FR4 FR5 FR6")
    expect steps_on(run, 4).contains("Go back to the plan. It has 8000 MB left")
  })
}
