// The sheet that the clerk hands over: what to buy now, and what to activate on each day.
import time { Date }
import unicode
import ./catalog { Catalog }
import ./itinerary { Itinerary, Stint }
import ./trip { Provider }

// The catalogs give the providers' names and their one currency.
pub fn sheet(chosen: Itinerary, catalogs: [Catalog]) -> Text {
  "Buy today, {chosen.trip.bought_on}\n\n{bill(chosen, catalogs)}\nDay by day\n\n{diary(chosen, catalogs)}"
}

// Adds the provider's letter if both go by one name.
fn seller_name(provider: Provider, catalogs: [Catalog]) -> Text {
  seller = catalogs.first_where(each => each.provider == provider) else panic("it has a catalog")
  key = unicode.name_key(seller.name)
  if catalogs.count(each => unicode.name_key(each.name) == key) > 1 {
    label(seller.name, provider.name)
  } else {
    seller.name
  }
}

// A provider may sell several things by one name, and not all of them are read for a trip. So only
// the id says which one is meant.
fn label(name: Str, id: Str) -> Text { "{name} [{id}]" }

fn bill(chosen: Itinerary, catalogs: [Catalog]) -> Text {
  var rows: List<List<Text>> = [["From", "Kind", "Item", "Count", "Each", catalogs[0].currency]]
  for purchase in chosen.purchases() {
    rows.push([
      seller_name(purchase.item.provider, catalogs),
      purchase.item.kind.title,
      label(purchase.name, purchase.item.id),
      "{purchase.count}",
      "{purchase.price}",
      "{purchase.amount()}",
    ])
  }

  rows.push(["Total", "", "", "", "", "{chosen.total()}"])
  unicode.format_table(rows, [:left, :left, :left, :right, :right, :right])
}

fn diary(chosen: Itinerary, catalogs: [Catalog]) -> Text {
  var rows: List<List<Text>> = [["Date", "In", "MB", "Plan", "To do"]]
  var previous: Size? = none
  for position, travel in chosen.trip.days {
    at = chosen.stints.find_where(each => each.positions.has(position))
      else panic("each day has a plan")
    stint = chosen.stints[at]
    day_number = stint.positions.find(position) else panic("it has that position")
    var steps = List<Text>()
    if at != previous {
      steps = change_of_plan(chosen, previous, at, day_number, catalogs)
    }

    previous = at

    for refill in stint.days[day_number].refills {
      name = label(refill.top_up.name, refill.top_up.id)
      steps.push("Top up with {refill.count} x {name}.")
    }

    plan_name = label(stint.plan.name, stint.plan.id)
    is_abroad = stint.plan.coverage(travel.country, chosen.trip.phone) == :abroad
    plan = if is_abroad { "{plan_name} (abroad)" } else { plan_name }
    rows.push(["{travel.date}", travel.country, "{travel.mb}", plan, steps.first() else ""])
    for step in steps.last_items(max(steps.size - 1, 0)) { rows.push(["", "", "", "", step]) }
  }

  unicode.format_table(rows, [:left, :left, :right])
}

// What she does to get from the stint at `previous` to the one at `at`, on that one's `day_number`.
fn change_of_plan(
  chosen: Itinerary,
  previous: Size?,
  at: Size,
  day_number: Size,
  catalogs: [Catalog],
) -> List<Text> {
  stint = chosen.stints[at]
  var steps = List<Text>(), changes_card = true
  if previous is some(before) {
    left = chosen.stints[before]
    changes_card = not left.shares_card(stint)
    if left.positions.find_where(position => position > stint.positions[day_number]) is some(next) {
      date = left.days[next].travel.date
      steps.push("Keep your {card_name(left, chosen, catalogs)}. You go back to it on {date}.")
    }
  }

  if day_number == 0 and stint.card is some(card) {
    number = if is_numbered(stint, chosen) { " as card {stint.card_number}" } else { "" }
    steps.push("Install a new {seller_name(stint.provider, catalogs)} {card.kind.title}{number}.")
  } else if changes_card {
    steps.push("Switch to your {card_name(stint, chosen, catalogs)}.")
  }

  steps.push(
    if day_number == 0 { activation(stint, chosen) } else { going_back(chosen, at, day_number) }
  )
  steps
}

// A card's number is only shown if she ends up with several from its provider.
fn is_numbered(stint: Stint, chosen: Itinerary) -> Bool {
  itinerary.cards_held(chosen.stints, stint.provider, chosen.trip.phone) > 1
}

fn card_name(stint: Stint, chosen: Itinerary, catalogs: [Catalog]) -> Text {
  name = "{seller_name(stint.provider, catalogs)} card"
  if is_numbered(stint, chosen) { "{name} {stint.card_number}" } else { name }
}

fn activation(stint: Stint, chosen: Itinerary) -> Text {
  date = last_day(stint, chosen) else return "Activate the plan."
  "Activate the plan. Its last day is {date}."
}

fn going_back(chosen: Itinerary, at: Size, day_number: Size) -> Text {
  step = "Go back to the plan. It has {chosen.mb_left(at, day_number)} MB left"
  date = last_day(chosen.stints[at], chosen) else return "{step}."
  "{step}, and its last day is {date}."
}

// Returns none if the plan outlasts the calendar.
fn last_day(stint: Stint, chosen: Itinerary) -> Date? {
  first_day = stint.plan.first_day(chosen.trip.bought_on, stint.days[0].travel.date)
  first_day.plus_days(stint.plan.days - 1)
}
