// The sheet that the clerk hands over: what to buy now, and what to activate on each day.
import unicode
import ./catalog { Catalog }
import ./itinerary { Itinerary, Stint }
import ./trip { Provider }

// The catalogs give the providers' names and their one currency.
pub fn sheet(chosen: Itinerary, catalogs: [Catalog]) -> Text {
  "Buy today, {chosen.trip.bought_on}\n\n{bill(chosen, catalogs)}\nDay by day\n\n{diary(chosen, catalogs)}"
}

fn catalog_of(provider: Provider, catalogs: [Catalog]) -> read Catalog {
  catalogs.first_where(each => each.provider == provider) else panic("it came from a catalog")
}

fn bill(chosen: Itinerary, catalogs: [Catalog]) -> Text {
  var rows: List<List<Text>> = [["From", "Kind", "Item", "Count", "Each", catalogs[0].currency]]
  for purchase in chosen.purchases() {
    rows.push([
      catalog_of(purchase.item.provider, catalogs).name,
      purchase.item.kind.title,
      purchase.name,
      "{purchase.count}",
      "{purchase.price}",
      "{purchase.amount()}",
    ])
  }

  rows.push(["Total", "", "", "", "", "{chosen.total()}"])
  unicode.format_table(rows, [:left, :left, :left, :right, :right, :right])
}

fn diary(chosen: Itinerary, catalogs: [Catalog]) -> Text {
  var rows: List<List<Text>> = [["Date", "In", "MB", "Plan", "To do"]]
  for at, stint in chosen.stints {
    for day_number, day in stint.days {
      var steps = List<Text>()
      if day_number == 0 {
        seller = catalog_of(stint.provider, catalogs).name
        if stint.card is some(card) {
          steps.push("Install a new {seller} {card.kind.title}.")
        } else if at == 0 or chosen.stints[at - 1].provider != stint.provider {
          steps.push("Switch to your {seller} card.")
        }

        steps.push(activation(stint, chosen))
      }

      for refill in day.refills {
        steps.push("Top up with {refill.count} x {refill.top_up.name}.")
      }

      is_abroad = stint.plan.coverage(day.travel.country, chosen.trip.phone) == :abroad
      plan = if is_abroad { "{stint.plan.name} (abroad)" } else { stint.plan.name }
      rows.push([
        "{day.travel.date}",
        day.travel.country,
        "{day.travel.mb}",
        plan,
        steps.first() else "",
      ])
      for step in steps.last_items(max(steps.size - 1, 0)) { rows.push(["", "", "", "", step]) }
    }
  }

  unicode.format_table(rows, [:left, :left, :right])
}

fn activation(stint: Stint, chosen: Itinerary) -> Text {
  first_day = stint.plan.first_day(chosen.trip.bought_on, stint.days[0].travel.date)
  last_day = first_day.plus_days(stint.plan.days - 1) else return "Activate the plan."
  "Activate the plan. Its last day is {last_day}."
}
