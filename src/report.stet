// The sheet that the clerk hands over: what to buy now, and what to activate on each day.
import unicode
import ./catalog { Catalog, ItemKind }
import ./itinerary { Itinerary, Stint }
import ./trip { Provider }

// The catalogs give the providers' names and their one currency.
pub fn sheet(chosen: Itinerary, catalogs: [Catalog]) -> Text {
  "Buy today, {chosen.trip.bought_on}\n\n{bill(chosen, catalogs)}\nDay by day\n\n{diary(chosen, catalogs)}"
}

fn catalog_of(provider: Provider, catalogs: [Catalog]) -> read Catalog {
  catalogs.first_where(each => each.provider == provider) else panic("it came from a catalog")
}

// Adds the id if the provider has another plan or top-up by this name, so that she can tell which
// one is meant. Cards of one kind are all alike to her.
fn label(seller: Catalog, kind: ItemKind, id: Str, name: Str) -> Text {
  has_namesake = match kind {
    :card => false
    :plan => seller.plans.any(other => other.name == name and other.id != id)
    :top_up =>
      seller.plans.any(plan => plan.top_ups.any(other => other.name == name and other.id != id))
  }

  if has_namesake { "{name} [{id}]" } else { name }
}

fn bill(chosen: Itinerary, catalogs: [Catalog]) -> Text {
  var rows: List<List<Text>> = [["From", "Kind", "Item", "Count", "Each", catalogs[0].currency]]
  for purchase in chosen.purchases() {
    seller = catalog_of(purchase.item.provider, catalogs)
    rows.push([
      seller.name,
      purchase.item.kind.title,
      label(seller, purchase.item.kind, purchase.item.id, purchase.name),
      "{purchase.count}",
      "{purchase.price}",
      "{purchase.amount()}",
    ])
  }

  rows.push(["Total", "", "", "", "", "{chosen.total()}"])
  unicode.format_table(rows, [:left, :left, :left, :right, :right, :right])
}

fn diary(chosen: Itinerary, catalogs: [Catalog]) -> Text {
  var rows: List<List<Text>> = [["Date", "In", "MB", "Plan", "To do"]]
  for at, stint in chosen.stints {
    seller = catalog_of(stint.provider, catalogs)
    plan_name = label(seller, :plan, stint.plan.id, stint.plan.name)
    for day_number, day in stint.days {
      var steps = List<Text>()
      if day_number == 0 {
        if stint.card is some(card) {
          steps.push("Install a new {seller.name} {card.kind.title}.")
        } else if at == 0 or chosen.stints[at - 1].provider != stint.provider {
          steps.push("Switch to your {seller.name} card.")
        }

        steps.push(activation(stint, chosen))
      }

      for refill in day.refills {
        name = label(seller, :top_up, refill.top_up.id, refill.top_up.name)
        steps.push("Top up with {refill.count} x {name}.")
      }

      is_abroad = stint.plan.coverage(day.travel.country, chosen.trip.phone) == :abroad
      plan = if is_abroad { "{plan_name} (abroad)" } else { plan_name }
      rows.push([
        "{day.travel.date}",
        day.travel.country,
        "{day.travel.mb}",
        plan,
        steps.first() else "",
      ])
      for step in steps.last_items(max(steps.size - 1, 0)) { rows.push(["", "", "", "", step]) }
    }
  }

  unicode.format_table(rows, [:left, :left, :right])
}

fn activation(stint: Stint, chosen: Itinerary) -> Text {
  first_day = stint.plan.first_day(chosen.trip.bought_on, stint.days[0].travel.date)
  last_day = first_day.plus_days(stint.plan.days - 1) else return "Activate the plan."
  "Activate the plan. Its last day is {last_day}."
}
