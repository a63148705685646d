// What each plan would cost for a run of days, with its top-ups.
part of search

// All that a plan's need for a card depends on.
data CardNeed { provider: Provider, needs_new_card: Bool }

const card_needs: List<CardNeed> = Provider.all.flat_map(provider => {
  [false, true].map(needs_new_card => CardNeed { provider, needs_new_card })
})

// An array of this size has a slot for each CardNeed, of which each provider has two.
const need_slots = 2 * provider_count

fn CardNeed.slot(self) -> Size {
  claim result < need_slots
  claim every other: CardNeed { other == self or other.slot() != result }

  2 * Int(@provider) + Int(@needs_new_card)
}

// A plan, and how it fits the trip.
type Candidate {
  need: CardNeed,
  plan: Plan,
  shelf: Size,  // Its number among the search's shelves.
  coverage: List<Coverage?>,
  used: List<Usage> = [Usage {}],  // used[n] is for the first n days.
  earliest: List<Size> = [0],  // It can serve all of the days from..end if from >= earliest[end].
}

fn Candidate.new(
  provider: Provider,
  plan: Plan,
  coverage: [Coverage?],
  trip: Trip,
  edit shelves: Shelves,
) -> Candidate {
  need = CardNeed { provider, needs_new_card: plan.needs_new_card }
  var candidate = Candidate { need, plan, shelf: shelves.add(plan), coverage }
  var from: Size = 0, used = Usage {}
  for at, day in trip.days {
    used.add_day(day.mb, coverage[at])
    candidate.used.push(used)

    if coverage[at] is none { from = at + 1 }
    while from <= at and not candidate.lasts(from, at, trip) { from += 1 }
    while from <= at and candidate.lower_bound(from, at + 1, edit shelves) is none { from += 1 }
    candidate.earliest.push(from)
  }

  candidate
}

// Whether it's in date on the day `at`, if it's activated on the day `from`.
fn Candidate.lasts(self, from: Size, at: Size, trip: Trip) -> Bool {
  @plan.is_live(trip.bought_on, trip.days[from].date, trip.days[at].date)
}

fn Candidate.shortfall(self, from: Size, end: Size) -> Usage {
  @used[end].since(@used[from]).beyond(@plan)
}

// No more than `price`, and much quicker to find. It's none if no top-ups are enough.
fn Candidate.lower_bound(self, from: Size, end: Size, edit shelves: Shelves) -> Money? {
  @plan.price + try shelves.lower_bound(@shelf, @shortfall(from, end))
}

fn Candidate.price(self, from: Size, end: Size, edit shelves: Shelves) -> Money {
  @plan.price + (shelves.price(@shelf, @shortfall(from, end)) else panic("it can serve those days"))
}

// The days that it serves among from..end, by their positions and with their top-ups.
fn Candidate.schedule(self, from: Size, end: Size, trip: Trip) -> (List<Int>, List<PlannedDay>) {
  positions = List.filled_by(end - from, n => from + n).filter(at => @coverage[at] is not none)
  stock = top_ups.choose(@plan, @shortfall(from, end)) else panic("it can serve those days")
  (positions, refills.schedule(stock, @plan, positions.map(at => trip.days[at]), trip.phone))
}
