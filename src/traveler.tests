// A traveler who pays the printed bill, and then does what the sheet says and nothing else. She
// never sees the itinerary. What happens to her is written from the rules in README.md, and calls
// none of the program's functions.
import time { Date }
import ./catalog { Catalog, Money, Network, Plan, TopUp }
import ./trip { Provider, TravelDay, Trip }

pub type Mishap =
  | unreadable(Text)
  | not_on_sale(Text)
  | ambiguous(Text)
  | wrong_sum
  | not_bought(Text)
  | never_used(Text)
  | wrong_days
  | wrong_plan_shown
  | wrong_last_day
  | no_card
  | wrong_card
  | wrong_card_number
  | no_plan
  | no_base_plan
  | no_signal
  | expired
  | out_of_data
  | mistimed_top_up
  | steps_out_of_order
  | not_kept
  | wiped
  | wrong_day_back
  | wrong_data_left
  | may_not_wait

// Returns what she paid. The catalogs are what the providers really sell, at their real prices.
pub fn follow(sheet: Str, trip: Trip, catalogs: [Catalog]) -> Money {
  [date, bill, "Day by day", diary] =
    sheet.split_text("\n\n").list() else fail Mishap.unreadable(sheet)

  if date != "Buy today, {trip.bought_on}" { fail Mishap.unreadable(date) }
  var traveler = Traveler {
    trip,
    catalogs,
    cards: Provider.all.filter(own => trip.phone.cards.has(own)),
  }

  paid = traveler.pay(bill)

  entries = read_diary(diary)
  if entries.map(entry => entry.day) != trip.days.map(day => "{day.date} {day.country} {day.mb}") {
    fail Mishap.wrong_days
  }

  for at, entry in entries { traveler.live(trip.days[at], entry) }
  if traveler.bag.first() is some(left) { fail Mishap.never_used(left.name) }
  if traveler.kept is not none { fail Mishap.wrong_day_back }
  for used in traveler.history {
    if used.waited_abroad and used.days.any(day => day.is_abroad) { fail Mishap.may_not_wait }
    check_timing(used.plan, used.days)
  }

  for (provider, had_number) in traveler.mentions {
    if had_number != (traveler.cards_from(provider) > 1) { fail Mishap.wrong_card_number }
  }

  paid
}

// ## Reading

fn cells(line: Str) -> List<Text> {
  line.split_text("  ").filter(cell => not cell.is_blank()).map(cell => Text(cell.trim()))
}

pub data Entry { day: Text, plan: Text, steps: List<Text> }

pub fn read_diary(diary: Str) -> List<Entry> {
  var entries = List<Entry>()
  for line in diary.lines()[1..] {
    row = cells(line)
    if line.starts_with(" ") and entries.size > 0 {
      entries[entries.size - 1].steps.extend(row)
    } else {
      [date, country, mb, plan, ..] = row else fail Mishap.unreadable(line)
      entries.push(Entry { day: "{date} {country} {mb}", plan, steps: copy row[4..] })
    }
  }

  entries
}

// ## Telling what's meant

data Ware { provider: Provider, kind: Text, id: Text, name: Text, price: Money }

fn wares(seller: Catalog) -> List<Ware> {
  provider = seller.provider
  cards = seller.cards.map(card => {
    Ware { provider, kind: "card", id: card.id, name: card.kind.title, price: card.price }
  })

  plans = seller.plans.map(plan => {
    Ware { provider, kind: "plan", id: plan.id, name: plan.name, price: plan.price }
  })

  top_ups = seller.plans.flat_map(plan => plan.top_ups).map(top_up => {
    Ware { provider, kind: "top-up", id: top_up.id, name: top_up.name, price: top_up.price }
  })

  cards + plans + top_ups
}

// Capitals alone don't tell her which of two things is meant.
fn could_mean(label: Str, name: Str, id: Str) -> Bool {
  label == "{name} [{id}]" or label.equals_no_case_ascii(name)
}

fn ware_called(label: Str, kind: Str, seller: Catalog) -> Ware {
  meant = wares(seller).filter(ware => ware.kind == kind and could_mean(label, ware.name, ware.id))
  first = meant.first() else fail Mishap.not_on_sale(label)
  if meant.any(other => other != first) { fail Mishap.ambiguous(label) }
  first
}

// Returns the position of its catalog.
fn seller_called(label: Str, catalogs: [Catalog]) -> Size {
  if catalogs.count(seller => could_mean(label, seller.name, seller.provider.name)) > 1 {
    fail Mishap.ambiguous(label)
  }

  catalogs.find_where(seller => could_mean(label, seller.name, seller.provider.name))
    else fail Mishap.not_on_sale(label)
}

// ## Traveling

// `record` is its position in her history.
data Active { plan: Plan, label: Text, last_day: Date, mb: Int, abroad_mb: Int, record: Size }

data Record { plan: Plan, days: List<Day> = [], waited_abroad: Bool = false }

// A plan that waits, and the date that the sheet gave for going back to it.
data Kept { active: Active, card: HeldCard, until: Text }

// `seller` is the position of its provider's catalog.
data HeldCard { seller: Size, number: Int }

type Traveler {
  trip: Trip,
  catalogs: [Catalog],
  bag: List<Ware> = [],                   // What she has paid for and not yet used.
  cards: List<Provider>,                  // Has an entry for each card.
  mentions: List<(Provider, Bool)> = [],  // Whether each step that named a card gave its number.
  in_use: HeldCard? = none,               // At first it's her home network's.
  is_card_new: Bool = false,
  active: Active? = none,
  kept: Kept? = none,
  history: List<Record> = [],  // Each plan that she has activated.
}

fn Traveler.pay(edit self, bill: Str) -> Money {
  var total: Money = 0
  rows = bill.lines().map(cells)
  for row in rows[1..rows.size - 1] {
    [from, kind, name, count_text, price, amount] = row else fail Mishap.unreadable(bill)
    ware = ware_called(name, kind, @catalogs[seller_called(from, @catalogs)])
    if price != "{ware.price}" { fail Mishap.not_on_sale("{name} {price}") }

    count = count_text.to_int() else fail Mishap.unreadable(count_text)
    cost = ware.price * count
    if amount != "{cost}" { fail Mishap.wrong_sum }
    total += cost
    @bag.grow_by(count, ware)
  }

  if rows[rows.size - 1] != ["Total", "{total}"] { fail Mishap.wrong_sum }
  total
}

fn Traveler.unpack(edit self, ware: Ware) {
  _ = @bag.remove(@bag.find(ware) else fail Mishap.not_bought(ware.name))
}

fn Traveler.live(edit self, day: TravelDay, entry: Entry) {
  var top_ups = List<TopUp>()
  card_before = @in_use
  for at, step in entry.steps {
    if step.strip_prefix("Top up with ") is some(rest) {
      top_ups.append(@top_up(rest.trim_suffix(".")))
    } else if step.strip_prefix("Activate the plan. Its last day is ") is some(rest) {
      @activate(entry.plan.trim_suffix(" (abroad)"), day.date, rest.trim_suffix("."), card_before)
    } else if step.strip_prefix("Keep your ") is some(rest) {
      if at > 0 { fail Mishap.steps_out_of_order }
      @keep(rest.trim_suffix("."))
    } else if step.strip_prefix("Go back to the plan. It has ") is some(rest) {
      @go_back(rest.trim_suffix("."), day.date)
    } else {
      @change_card(step)
    }
  }

  if @kept?.active is some(waiting) {
    if has_network(waiting.plan.home, @trip, day) { fail Mishap.may_not_wait }
    if has_network(waiting.plan.abroad, @trip, day) {
      @history[waiting.record].waited_abroad = true
    }
  }

  edit active = @active else fail Mishap.no_plan
  if day.date > active.last_day { fail Mishap.expired }
  is_abroad = not has_network(active.plan.home, @trip, day)
  if is_abroad and not has_network(active.plan.abroad, @trip, day) { fail Mishap.no_signal }
  if entry.plan != "{active.label}{if is_abroad { " (abroad)" } else { "" }}" {
    fail Mishap.wrong_plan_shown
  }

  active.mb -= day.mb
  if is_abroad { active.abroad_mb -= day.mb }
  if active.mb < 0 or active.abroad_mb < 0 { fail Mishap.out_of_data }
  @history[active.record].days.push(Day { mb: day.mb, is_abroad, top_ups })
}

fn has_network(networks: [Network], trip: Trip, day: TravelDay) -> Bool {
  bands = networks.filter(each => each.country == day.country).flat_map(each => each.bands)
  trip.phone.bands.any(band => bands.has(band))
}

fn Traveler.change_card(edit self, step: Str) {
  @active = none
  if step.strip_prefix("Switch to your ") is some(rest) {
    card = @card_called(rest.trim_suffix("."))
    if card == @in_use { fail Mishap.wrong_card }
    @in_use = card
    @is_card_new = false
    return
  }

  order = step.strip_prefix("Install a new ") else fail Mishap.unreadable(step)
  (what, number) = order.trim_suffix(".").cut_text(" as card ")
  (from, some(title)) = what.cut_last(' ') else fail Mishap.unreadable(step)
  if not @trip.phone.takes.any(kind => kind.title == title) { fail Mishap.no_card }
  at = seller_called(from, @catalogs)
  provider = @catalogs[at].provider
  card = @bag.find_where(held => {
    held.provider == provider and held.kind == "card" and held.name == title
  })

  _ = @bag.remove(card else fail Mishap.not_bought(title))
  @cards.push(provider)
  count = @cards_from(provider)
  if number is some(digits) and digits != "{count}" { fail Mishap.wrong_card_number }
  @mentions.push((provider, number is not none))
  @in_use = HeldCard { seller: at, number: count }
  @is_card_new = true
}

fn Traveler.cards_from(self, provider: Provider) -> Int { @cards.count(each => each == provider) }

// `name` is as in "Aurora card" or "Aurora card 2".
fn Traveler.card_called(edit self, name: Str) -> HeldCard {
  (from, some(digits)) = name.cut_text(" card") else fail Mishap.unreadable(name)
  seller = seller_called(from, @catalogs)
  provider = @catalogs[seller].provider
  number = if digits == "" { 1 } else { digits.trim().to_int() else fail Mishap.unreadable(name) }
  if not (1 <= number <= @cards_from(provider)) { fail Mishap.no_card }
  @mentions.push((provider, digits != ""))
  HeldCard { seller, number }
}

// The card that NOTES.md gives a plan that needs no new one, of those that she had before this row.
fn Traveler.free_card(self, seller: Size, card_before: HeldCard?) -> HeldCard? {
  count = @cards_from(@catalogs[seller].provider) - Int(@is_card_new)
  free = List
    .filled_by(count, at => HeldCard { seller, number: at + 1 })
    .filter(card => card != @kept?.card)
  if card_before is some(card) and free.has(card) { card } else { free.last() }
}

fn Traveler.activate(
  edit self,
  label: Str,
  today: Date,
  printed_last_day: Str,
  card_before: HeldCard?,
) {
  card = @in_use else fail Mishap.no_card
  if card == @kept?.card { fail Mishap.wiped }
  seller = @catalogs[card.seller]
  ware = ware_called(label, "plan", seller)
  @unpack(ware)
  plan = seller.plans.first_where(each => each.id == ware.id) else panic("it was on sale")
  if plan.needs_new_card and not @is_card_new { fail Mishap.no_card }
  if not plan.needs_new_card and @free_card(card.seller, card_before) is some(due) and card != due {
    fail Mishap.wrong_card
  }

  @is_card_new = false

  first_day = if plan.starts is :purchase { @trip.bought_on } else { today }
  last_day = first_day.plus_days(plan.days - 1) else panic("no test goes past the year 9999")
  if printed_last_day != "{last_day}" { fail Mishap.wrong_last_day }
  @active = Active {
    plan,
    label,
    last_day,
    mb: plan.data_mb,
    abroad_mb: plan.abroad_mb,
    record: @history.size,
  }

  @history.push(Record { plan })
}

// She can only go back to a plan if she was told to keep its card.
fn Traveler.keep(edit self, order: Str) {
  (name, some(until)) = order.cut_text(". You go back to it on ") else fail Mishap.unreadable(order)
  card = @card_called(name)
  if card != @in_use { fail Mishap.wrong_card }
  if @kept is not none or not @trip.may_go_back { fail Mishap.may_not_wait }
  @kept = Kept { active: @active.take() else fail Mishap.no_plan, card, until }
}

fn Traveler.go_back(edit self, promise: Str, today: Date) {
  (mb, some(last_day)) =
    promise.cut_text(" MB left, and its last day is ") else fail Mishap.unreadable(promise)
  kept = @kept.take() else fail Mishap.not_kept
  if kept.card != @in_use { fail Mishap.wrong_card }
  if kept.until != "{today}" { fail Mishap.wrong_day_back }
  if mb != "{kept.active.mb}" { fail Mishap.wrong_data_left }
  if last_day != "{kept.active.last_day}" { fail Mishap.wrong_last_day }
  @active = kept.active
}

// `order` is as in "2 x Roam 1 GB". Returns each top-up that she activated.
fn Traveler.top_up(edit self, order: Str) -> List<TopUp> {
  (count, some(label)) = order.cut_text(" x ") else fail Mishap.unreadable(order)
  seller = @catalogs[@in_use?.seller else fail Mishap.no_card]
  ware = ware_called(label, "top-up", seller)
  var activated = List<TopUp>()
  for _ in 0..(count.to_int() else fail Mishap.unreadable(order)) {
    @unpack(ware)
    edit active = @active else fail Mishap.no_base_plan
    top_up =
      active.plan.top_ups.first_where(each => each.id == ware.id) else fail Mishap.no_base_plan
    if not top_up.base_plans.has(active.plan.id) { fail Mishap.no_base_plan }
    active.mb += top_up.data_mb
    if top_up.works_abroad { active.abroad_mb += top_up.data_mb }
    activated.push(top_up)
  }

  activated
}

// ## Looking back

data Day { mb: Int, is_abroad: Bool, top_ups: List<TopUp> }

// Works out when each of a plan's top-ups was due, one at a time, by the rules in NOTES.md. They
// don't say which size comes first, so within each kind she keeps the sheet's order.
fn check_timing(plan: Plan, days: [Day]) {
  activated = days.flat_map(day => day.top_ups)
  var roaming = activated.filter(top_up => top_up.works_abroad)
  var home = activated.filter(top_up => not top_up.works_abroad)
  var due = List.filled(days.size, List<Text>())
  var mb: Int = plan.data_mb, abroad_mb: Int = plan.abroad_mb
  for at, day in days {
    mb -= day.mb
    if day.is_abroad { abroad_mb -= day.mb }
    while mb < 0 or abroad_mb < 0 {
      if abroad_mb < 0 or home.is_empty() {
        top_up = roaming.remove(0)
        mb += top_up.data_mb
        abroad_mb += top_up.data_mb
        due[at].push(top_up.id)
      } else {
        top_up = home.remove(0)
        mb += top_up.data_mb
        due[days[..at + 1].find_last_where(each => not each.is_abroad) else at].push(top_up.id)
      }
    }
  }

  for at, day in days {
    if day.top_ups.map(top_up => top_up.id).sorted() != due[at].sorted() {
      fail Mishap.mistimed_top_up
    }
  }
}
