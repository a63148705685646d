// A sequence of plans for a trip, and the rules that it has to keep. Every Itinerary has passed the
// checks here, so the search that proposes one doesn't have to be trusted.
part bill

import ./catalog { Card, Catalog, Item, ItemKind, Money, Plan, Price, TopUp }
import ./trip { Phone, Provider, TravelDay, Trip }

// A top-up holds at least a megabyte, so a day never takes more of them than a trip has megabytes.
pub type Count = Int where 1 <= it <= 1_000_000_000

pub data Refill { top_up: TopUp, count: Count }

// The refills are activated before the day's data is used.
pub data PlannedDay { travel: TravelDay, refills: List<Refill> = [] }

// The days that one purchase of a plan serves. It's activated on the first, on `card` if one is
// bought for it, and it waits through any travel days between them.
pub data Stint {
  provider: Provider,
  plan: Plan,
  card: Card?,
  card_number: Int,  // Each provider's cards count from 1, in the order that she gets them.
  days: List<PlannedDay>,
  positions: List<Int>,  // Where each of those is in the trip's days.
}

// The stints are in the order that she activates them.
pub type Itinerary { pub readonly trip: Trip, pub readonly stints: List<Stint> }
  claim keeps_rules(@trip, @stints)

// Returns none if these stints break a rule, or have something that the catalogs don't sell.
pub fn Itinerary.of(trip: Trip, catalogs: [Catalog], take stints: List<Stint>) -> Itinerary? {
  claim if result is some(checked) { checked.trip == trip and checked.stints == old stints }
  claim (result is not none) == (keeps_rules(trip, old stints) and is_on_sale(old stints, catalogs))

  for position in 0..trip.days.size {
    if stints.count(stint => stint.positions.has(position)) != 1 { return none }
  }

  if not stints.all(stint => catalogs.any(seller => stint.is_from(seller))) { return none }
  for at, stint in stints {
    if not (stint.fits(trip) and card_fits(stints, at, trip.phone)) { return none }
    if not (stint.fits_days(trip) and stint.fits_waits(trip)) { return none }
    if not stints[..at].all(earlier => stint.can_follow(earlier, trip)) { return none }
  }

  Itinerary { trip, stints }
}

// All the data that the stint at `at` has left once it has served `count` days.
pub fn Itinerary.mb_left(self, at: Size, count: Size) -> Int {
  claim result
    == @stints[at].plan.data_mb
      + @stints[at].days[..count].sum(day => added(day))
      - @stints[at].days[..count].sum(day => day.travel.mb)
  claim result >= 0

  served = @stints[at].days[..count]
  @stints[at].plan.data_mb + served.sum(day => day.added_mb()) - served.sum(day => day.travel.mb)
}

// ## The rules

// Each travel day is in exactly one stint, and each stint keeps every rule.
spec fn keeps_rules(trip: Trip, stints: [Stint]) -> Bool {
  (every position in 0..trip.days.size {
    stints.count(stint => stint.positions.has(position)) == 1
  })
    and every at, stint in stints {
      is_on_trip(stint, trip)
        and is_connected(stint, trip.phone)
        and has_enough_data(stint, trip.phone)
        and is_in_date(stint, trip)
        and has_base_plans(stint)
        and has_card(stints, at, trip.phone)
        and waits_within_limits(stint, trip)
        and every earlier in stints[..at] { may_follow(stint, earlier, trip) }
    }
}

// Its days are the trip's days at its positions, in the trip's order.
spec fn is_on_trip(stint: Stint, trip: Trip) -> Bool {
  stint.positions.size == stint.days.size and every at, position in stint.positions {
    trip.days.get(position) == stint.days[at].travel
      and every earlier in stint.positions[..at] { earlier < position }
  }
}

spec fn is_connected(stint: Stint, phone: Phone) -> Bool {
  every day in stint.days {
    catalog.has_signal(stint.plan.home, day.travel.country, phone)
      or catalog.has_signal(stint.plan.abroad, day.travel.country, phone)
  }
}

// By the end of each day, she has used no more than she had activated, in all and abroad.
spec fn has_enough_data(stint: Stint, phone: Phone) -> Bool {
  every n in 0..=stint.days.size { is_within_allowance(stint.plan, stint.days[..n], phone) }
}

spec fn is_within_allowance(plan: Plan, days: [PlannedDay], phone: Phone) -> Bool {
  days.sum(day => day.travel.mb) <= plan.data_mb + days.sum(day => added(day))
    and days.sum(day => used_abroad(plan, day.travel, phone))
      <= plan.abroad_mb + days.sum(day => added_abroad(day))
}

spec fn used_abroad(plan: Plan, day: TravelDay, phone: Phone) -> Int {
  if catalog.has_signal(plan.home, day.country, phone) { 0 } else { day.mb }
}

spec fn added(day: PlannedDay) -> Int {
  day.refills.sum(refill => refill.top_up.data_mb * refill.count)
}

spec fn added_abroad(day: PlannedDay) -> Int {
  day.refills.sum(refill => if refill.top_up.works_abroad {
    refill.top_up.data_mb * refill.count
  } else {
    0
  })
}

// Every day is one of the plan's days. Top-ups are part of a stint, so they end with it.
spec fn is_in_date(stint: Stint, trip: Trip) -> Bool {
  first = stint.days.first() else return false
  start = if stint.plan.starts is :purchase { trip.bought_on } else { first.travel.date }
  every day in stint.days {
    start.day_number() <= day.travel.date.day_number() < start.day_number() + stint.plan.days
  }
}

spec fn has_base_plans(stint: Stint) -> Bool {
  every day in stint.days {
    every refill in day.refills {
      stint.plan.top_ups.has(refill.top_up) and refill.top_up.base_plans.has(stint.plan.id)
    }
  }
}

// A plan comes with a card that fits the phone, or else can go on one that she has by then.
spec fn has_card(stints: [Stint], at: Int, phone: Phone) -> Bool {
  stint = stints.get(at) else return false
  held = Int(phone.cards.has(stint.provider))
    + stints[..at].count(earlier => earlier.provider == stint.provider and earlier.card is not none)
  if stint.card is some(card) {
    return phone.takes.has(card.kind) and stint.card_number == held + 1
  }

  not stint.plan.needs_new_card and 1 <= stint.card_number <= held
}

// She uses the plan before this day and after it, but not on it.
spec fn is_waiting(stint: Stint, position: Int) -> Bool {
  (any earlier in stint.positions { earlier < position })
    and (any later in stint.positions { position < later })
    and not stint.positions.has(position)
}

// It never waits at home, and only waits where it would work abroad if it's never used abroad.
spec fn waits_within_limits(stint: Stint, trip: Trip) -> Bool {
  every position, day in trip.days {
    if is_waiting(stint, position) {
      trip.may_go_back
        and not catalog.has_signal(stint.plan.home, day.country, trip.phone)
        and if catalog.has_signal(stint.plan.abroad, day.country, trip.phone) {
          every served in stint.days {
            catalog.has_signal(stint.plan.home, served.travel.country, trip.phone)
          }
        }
    }
  }
}

// A plan that's activated while another waits is on another card, and never waits itself. So it's
// finished by the time that she goes back.
spec fn may_follow(stint: Stint, earlier: Stint, trip: Trip) -> Bool {
  start = stint.positions.first() else return false
  (any position in earlier.positions { position < start })
    and if is_waiting(earlier, start) {
      (stint.provider != earlier.provider or stint.card_number != earlier.card_number)
        and every position in 0..trip.days.size { not is_waiting(stint, position) }
    }
}

// Each plan and its card are in their own provider's catalog, with the same terms and prices. A
// plan's terms include its top-ups.
pub spec fn is_on_sale(stints: [Stint], catalogs: [Catalog]) -> Bool {
  every stint in stints {
    any seller in catalogs {
      seller.provider == stint.provider
        and seller.plans.has(stint.plan)
        and if stint.card is some(card) { seller.cards.has(card) }
    }
  }
}

// ## What the rules spare her

// While a plan waits, no other plan is used on its card.
pub proof fn no_plan_is_wiped(chosen: Itinerary, kept_at: Size, other_at: Size, position: Int) {
  require kept_at < chosen.stints.size, other_at < chosen.stints.size
  require is_waiting(chosen.stints[kept_at], position)
  require chosen.stints[other_at].positions.has(position)
  claim chosen.stints[kept_at].provider != chosen.stints[other_at].provider
    or chosen.stints[kept_at].card_number != chosen.stints[other_at].card_number

  overlap(chosen, min(kept_at, other_at), max(kept_at, other_at), position)
}

// She never has two cards to keep at once.
pub proof fn only_one_waits(chosen: Itinerary, one: Size, other: Size, position: Int) {
  require one < other < chosen.stints.size
  claim not (is_waiting(chosen.stints[one], position)
    and is_waiting(chosen.stints[other], position))

  if is_waiting(chosen.stints[one], position) and is_waiting(chosen.stints[other], position) {
    overlap(chosen, one, other, position)
  }
}

spec fn spans(stint: Stint, position: Int) -> Bool {
  (any first in stint.positions { first <= position })
    and any last in stint.positions { position <= last }
}

// If two plans are under way on one day, the later was activated while the earlier waited.
proof fn overlap(chosen: Itinerary, one: Size, other: Size, position: Int) {
  require one < other < chosen.stints.size
  require spans(chosen.stints[one], position), spans(chosen.stints[other], position)
  claim chosen.stints[one].provider != chosen.stints[other].provider
    or chosen.stints[one].card_number != chosen.stints[other].card_number
  claim not is_waiting(chosen.stints[other], position)

  // The later plan's first day is within the earlier one's span, and only one of them serves it.
  later = chosen.stints[other]
  prove is_on_trip(later, chosen.trip)
  start = later.positions[0]
  prove chosen.stints.count(stint => stint.positions.has(start)) == 1
}

// ## The checks

fn Stint.is_from(self, seller: Catalog) -> Bool {
  if seller.provider != @provider or not seller.plans.has(@plan) { return false }
  seller.cards.has(@card else return true)
}

fn Stint.fits(self, trip: Trip) -> Bool {
  claim result
    == (is_connected(self, trip.phone)
      and has_enough_data(self, trip.phone)
      and is_in_date(self, trip)
      and has_base_plans(self))

  first = @days.first() else return false
  @days.all(day => @plan.coverage(day.travel.country, trip.phone) is not none)
    and @days.all(day => @plan.is_live(trip.bought_on, first.travel.date, day.travel.date))
    and @days.all(
      day => day.refills.all(
        refill => @plan.top_ups.has(refill.top_up) and @plan.accepts(refill.top_up)
      )
    )
    and @never_runs_out(trip.phone)
}

fn Stint.fits_days(self, trip: Trip) -> Bool {
  claim result == is_on_trip(self, trip)

  if @positions.size != @days.size { return false }
  for at, position in @positions {
    if trip.days.get(position) != @days[at].travel { return false }
    if not @positions[..at].all(earlier => earlier < position) { return false }
  }

  true
}

fn Stint.waits_at(self, position: Int) -> Bool {
  claim result == is_waiting(self, position)

  @positions.any(later => position < later)
    and @positions.any(earlier => earlier < position)
    and not @positions.has(position)
}

fn Stint.fits_waits(self, trip: Trip) -> Bool {
  claim result == waits_within_limits(self, trip)

  stays_home = @days.all(day => @plan.coverage(day.travel.country, trip.phone) == :home)
  for position, day in trip.days {
    if not @waits_at(position) { continue }
    coverage = @plan.coverage(day.country, trip.phone)
    if not trip.may_go_back or coverage == :home { return false }
    if coverage == :abroad and not stays_home { return false }
  }

  true
}

fn Stint.can_follow(self, earlier: Stint, trip: Trip) -> Bool {
  claim result == may_follow(self, earlier, trip)

  start = @positions.first() else return false
  if not earlier.positions.any(position => position < start) { return false }
  if not earlier.waits_at(start) { return true }
  for position in 0..trip.days.size {
    if @waits_at(position) { return false }
  }

  not @shares_card(earlier)
}

fn Stint.never_runs_out(self, phone: Phone) -> Bool {
  claim result == has_enough_data(self, phone)

  var left: Int = @plan.data_mb, left_abroad: Int = @plan.abroad_mb
  for at, day in @days {
    invariant left
      == @plan.data_mb + @days[..at].sum(d => added(d)) - @days[..at].sum(d => d.travel.mb)
    invariant left_abroad
      == @plan.abroad_mb
        + @days[..at].sum(d => added_abroad(d))
        - @days[..at].sum(d => used_abroad(@plan, d.travel, phone))

    left += day.added_mb() - day.travel.mb
    left_abroad += day.added_abroad_mb()
    if @plan.coverage(day.travel.country, phone) != :home { left_abroad -= day.travel.mb }
    if left < 0 or left_abroad < 0 { return false }
  }

  true
}

pub fn Refill.mb(self) -> Int { @top_up.data_mb * @count }

fn PlannedDay.added_mb(self) -> Int {
  claim result == added(self)

  @refills.sum(refill => refill.mb())
}

fn PlannedDay.added_abroad_mb(self) -> Int {
  claim result == added_abroad(self)

  @refills.sum(refill => if refill.top_up.works_abroad { refill.mb() } else { 0 })
}

fn card_fits(stints: [Stint], at: Size, phone: Phone) -> Bool {
  claim result == has_card(stints, at, phone)

  stint = stints[at]
  held = cards_held(stints[..at], stint.provider, phone)
  if stint.card is some(card) {
    return phone.takes.has(card.kind) and stint.card_number == held + 1
  }

  not stint.plan.needs_new_card and 1 <= stint.card_number <= held
}

// How many of a provider's cards she has after these stints.
pub fn cards_held(stints: [Stint], provider: Provider, phone: Phone) -> Int {
  Int(phone.cards.has(provider))
    + stints.count(stint => stint.provider == provider and stint.card is not none)
}

pub fn Stint.shares_card(self, other: Stint) -> Bool {
  @provider == other.provider and @card_number == other.card_number
}
