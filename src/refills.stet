// Decides on which day she activates each of the top-ups that she has bought for a plan.
import ./catalog { Plan }
import ./itinerary { PlannedDay, Refill }
import ./top_ups { Stock }
import ./trip { Phone, TravelDay }
import ./usage { Usage }

// Puts each top-up on the first day that can't do without it. Those that work
// abroad are kept for the limit abroad while any others are left. One that doesn't work abroad
// would look like a mistake there, so it goes on the last day at home, if there has been one.
pub fn schedule(stock: [Stock], plan: Plan, days: [TravelDay], phone: Phone) -> List<PlannedDay> {
  var roaming = stock.filter(held => held.top_up.works_abroad)
  var home = stock.filter(held => not held.top_up.works_abroad)
  var short = Usage {}.beyond(plan), last_at_home: Size? = none
  var planned = days.map(travel => PlannedDay { travel })
  for at, travel in days {
    coverage = plan.coverage(travel.country, phone)
    if coverage == :home { last_at_home = at }
    short.add_day(travel.mb, coverage)
    make_up(short.abroad_mb, edit short, edit roaming, edit planned[at])
    make_up(short.mb, edit short, edit home, edit planned[last_at_home else at])
    make_up(short.mb, edit short, edit roaming, edit planned[at])
  }

  planned
}

// Moves top-ups from the stock to this day, until they hold `mb` or there are none left.
fn make_up(mb: Int, edit short: Usage, edit stock: List<Stock>, edit day: PlannedDay) {
  var wanted = mb
  for edit held in stock {
    if wanted <= 0 or held.count == 0 { continue }

    top_up = held.top_up
    refill = Refill { top_up, count: min(held.count, wanted.ceil_div(top_up.data_mb)) }
    held.count -= refill.count
    wanted -= refill.mb()
    short.mb -= refill.mb()
    if top_up.works_abroad { short.abroad_mb -= refill.mb() }
    if edit day.refills.first_where(each => each.top_up == top_up) is some(earlier) {
      earlier.count += refill.count
    } else {
      day.refills.push(refill)
    }
  }
}
