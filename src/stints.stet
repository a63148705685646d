// Turns the route that was chosen into stints, each with its days, its top-ups and its card.
part of search

// One purchase of a plan, for the days that it serves among from..end.
type Choice { candidate: read Candidate, from: Size, end: Size, buys_card: Bool }

fn Choice.new(candidate: Candidate, step: Step, end: Size) -> Choice {
  from candidate

  Choice { candidate, from: step.from, end, buys_card: step.buys_card }
}

// The choices are in the order that she activates them.
fn stints_for(choices: [Choice], trip: Trip, on_sale: [Card?]) -> List<Stint> {
  var stints = List<Stint>()
  for choice in choices {
    provider = choice.candidate.need.provider
    held = itinerary.cards_held(stints, provider, trip.phone)
    card = if choice.buys_card { on_sale[Int(provider)] } else { none }
    card_number = if choice.buys_card {
      held + 1
    } else {
      free_card(stints, provider, held, choice.from)
    }

    (positions, days) = choice.candidate.schedule(choice.from, choice.end, trip)
    stints.push(Stint { provider, plan: choice.candidate.plan, card, card_number, days, positions })
  }

  stints
}

// Of the provider's cards on which no plan waits on the day `at`, the one that's in use, or else
// the one with the highest number.
fn free_card(earlier: [Stint], provider: Provider, held: Int, at: Size) -> Int {
  in_use = earlier.first_where(stint => stint.provider == provider and stint.positions.has(at - 1))
  waiting = earlier.first_where(
    stint => stint.provider == provider and stint.positions.any(later => later > at)
  )
  taken = waiting?.card_number
  if in_use?.card_number is some(number) and number != taken { return number }
  if held == taken { held - 1 } else { held }
}
