// Chooses the cheapest top-ups that make up what a plan lacks, and the day to activate each.
import ./catalog { Money, Plan, TopUp }
import ./itinerary { PlannedDay, Refill }
import ./trip { Phone, TravelDay }

// How much more she uses than she has, in all and abroad. Data to spare is negative.
pub data Shortfall { mb: Int, abroad_mb: Int }

pub fn Shortfall.at_start(plan: Plan) -> Shortfall {
  Shortfall { mb: -plan.data_mb, abroad_mb: -plan.abroad_mb }
}

pub fn Shortfall.use(edit self, mb: Int, is_abroad: Bool) {
  @mb += mb
  if is_abroad { @abroad_mb += mb }
}

// A set of top-ups: the set on the rung `below`, and one more of `top_ups[added]`.
data Rung { mb: Int, price: Money, below: Size, added: Size }

// The first rung is the empty set, and each later one is the cheapest set that holds more than the
// rung before. So the first rung that holds enough is the cheapest set that does. Rungs are only
// built when they're asked for.
type Ladder { top_ups: List<TopUp>, rungs: List<Rung> }

fn Ladder.new(take top_ups: List<TopUp>) -> Ladder {
  Ladder { top_ups, rungs: [Rung { mb: 0, price: 0, below: 0, added: 0 }] }
}

// Returns the first rung that holds this much, or none if there are no top-ups to reach it with.
fn Ladder.reach(edit self, mb: Int) -> Size? {
  while @rungs[@rungs.size - 1].mb < mb { @rungs.push(try @next_rung()) }
  @rungs.partition_point(rung => rung.mb < mb)
}

fn Ladder.next_rung(self) -> Rung? {
  top = @rungs[@rungs.size - 1]
  var best: Rung? = none
  for added, top_up in @top_ups {
    below = @rungs.partition_point(rung => rung.mb + top_up.data_mb <= top.mb)
    base = @rungs[below]
    next = Rung { mb: base.mb + top_up.data_mb, price: base.price + top_up.price, below, added }
    if best is some(rival) and (rival.price, -rival.mb) <= (next.price, -next.mb) { continue }
    best = next
  }

  best
}

data Stock { top_up: TopUp, count: Int }

fn Ladder.contents(self, rung: Size) -> List<Stock> {
  var stock = @top_ups.map(top_up => Stock { top_up, count: 0 }), at = rung
  while at > 0 {
    stock[@rungs[at].added].count += 1
    at = @rungs[at].below
  }

  stock
}

// The top-ups of one plan. `abroad` has those that work abroad, and `whole` has them all.
pub type Shelf { abroad: Ladder, whole: Ladder }

pub fn Shelf.new(plan: Plan) -> Shelf {
  // The largest come first, so that a tie goes to the set with less to activate.
  usable = plan.top_ups
    .filter(top_up => plan.accepts(top_up) and top_up.data_mb > 0)
    .sorted_by(top_up => -top_up.data_mb)
  Shelf { abroad: Ladder(usable.filter(top_up => top_up.works_abroad)), whole: Ladder(usable) }
}

// A rung from each of a shelf's ladders.
pub type Bundle { pub readonly price: Money, abroad: Size, whole: Size }

// No more than the price of `cheapest`, and much quicker to find. It's none in the same cases.
pub fn Shelf.lower_bound(edit self, short: Shortfall) -> Money? {
  abroad = try @abroad.reach(short.abroad_mb)
  whole = try @whole.reach(short.mb)
  max(@abroad.rungs[abroad].price, @whole.rungs[whole].price)
}

// Returns none if no top-ups make up the shortfall.
pub fn Shelf.cheapest(edit self, short: Shortfall) -> Bundle? {
  unrestricted = try @bundle(0, short.mb)
  if short.abroad_mb <= 0 { return unrestricted }

  // Any answer has a part that just makes up what's short abroad, and so exceeds that by less than
  // one top-up. The rest can be of either kind. So try each size that this part could have.
  largest = (try @abroad.top_ups.first()).data_mb
  var best = try @bundle(short.abroad_mb, short.mb), tried = best.abroad
  while best.price > unrestricted.price {
    held = @abroad.rungs[tried].mb
    if held >= short.mb or held + 1 >= short.abroad_mb + largest { break }
    next = try @bundle(held + 1, short.mb)
    tried = next.abroad
    if next.price < best.price { best = next }
  }

  best
}

// The cheapest top-ups for `abroad_mb`, and then the cheapest for what's left of `mb`.
fn Shelf.bundle(edit self, abroad_mb: Int, mb: Int) -> Bundle? {
  abroad = try @abroad.reach(abroad_mb)
  whole = try @whole.reach(mb - @abroad.rungs[abroad].mb)
  Bundle { price: @abroad.rungs[abroad].price + @whole.rungs[whole].price, abroad, whole }
}

// Puts each of the bundle's top-ups on the first day that can't do without it.
pub fn Shelf.schedule(
  self,
  bundle: Bundle,
  plan: Plan,
  days: [TravelDay],
  phone: Phone,
) -> List<PlannedDay> {
  var stock = @whole.contents(bundle.whole)
  for part in @abroad.contents(bundle.abroad) {
    at = stock.find_where(held => held.top_up == part.top_up) else panic("`whole` has every top-up")
    stock[at].count += part.count
  }

  // Those that work abroad are used first, since one of them makes up both shortfalls.
  stock.sort_by(held => not held.top_up.works_abroad)

  var short = Shortfall.at_start(plan), planned = List<PlannedDay>()
  for travel in days {
    short.use(travel.mb, plan.coverage(travel.country, phone) == :abroad)
    planned.push(PlannedDay { travel, refills: make_up(edit short, edit stock) })
  }

  planned
}

fn make_up(edit short: Shortfall, edit stock: List<Stock>) -> List<Refill> {
  var refills = List<Refill>()
  for edit held in stock {
    top_up = held.top_up
    wanted = if top_up.works_abroad { max(short.mb, short.abroad_mb) } else { short.mb }
    if wanted <= 0 or held.count == 0 { continue }

    refill = Refill { top_up, count: min(held.count, wanted.ceil_div(top_up.data_mb)) }
    held.count -= refill.count
    short.mb -= refill.mb()
    if top_up.works_abroad { short.abroad_mb -= refill.mb() }
    refills.push(refill)
  }

  refills
}
