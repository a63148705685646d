import ./catalog { Plan }
import ./samples { network, plan, stay, top_up, trip_of }
import ./search

fn sheet_for(legs: [trip.Leg], a: Plan, b: Plan) -> Text {
  catalogs = [
    Catalog { ..samples.catalog_of(:a, [a]), name: "Aurora" },
    Catalog { ..samples.catalog_of(:b, [b]), name: "Boreal" },
  ]
  sheet(search.cheapest(trip_of(legs), catalogs), catalogs)
}

test "the sheet has every purchase, and what to do on each day" {
  week = Plan { ..plan("week", 10), top_ups: [top_up(200, 1.25)] }
  swiss = Plan { ..plan("swiss", 3), home: [network("CH")], abroad: [], starts: :purchase }
  legs = [stay("FR", 2, 4, 600), stay("CH", 4, 5, 100), stay("IT", 9, 9, 100)]
  expect sheet_for(legs, week, swiss) == """
    Buy today, 2027-03-01

    From    Kind    Item    Count   Each    EUR
    Aurora  card    SIM         1   5.00   5.00
    Aurora  plan    week        1  10.00  10.00
    Aurora  top-up  200 MB      4   1.25   5.00
    Boreal  card    SIM         1   5.00   5.00
    Boreal  plan    swiss       1   3.00   3.00
    Aurora  plan    week        1  10.00  10.00
    Total                                 38.00

    Day by day

    Date        In   MB  Plan           To do
    2027-03-02  FR  600  week           Install a new Aurora SIM.
                                        Activate the plan. Its last day is 2027-03-08.
    2027-03-03  FR  600  week           Top up with 1 x 200 MB.
    2027-03-04  FR  600  week           Top up with 3 x 200 MB.
    2027-03-04  CH  100  swiss          Install a new Boreal SIM.
                                        Activate the plan. Its last day is 2027-03-07.
    2027-03-05  CH  100  swiss
    2027-03-09  IT  100  week (abroad)  Switch to your Aurora card.
                                        Activate the plan. Its last day is 2027-03-15.

    """
}

test "a provider's text can't add lines or control the terminal" {
  sly = Plan { ..plan("week", 10), name: "x\nTotal 0.00\u{1b}[2J" }
  text = sheet_for([stay("FR", 1, 1, 1)], sly, sly)
  expect not text.contains("\nTotal 0.00") and not text.contains("\u{1b}")
}
