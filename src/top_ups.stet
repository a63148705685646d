// Chooses the cheapest top-ups that make up what a plan lacks.
import ./catalog { Money, Plan, TopUp }
import ./usage { Usage }

// How many she buys of one top-up.
pub data Stock { top_up: TopUp, count: Int }

// The cheapest of the plan's top-ups that make up this shortfall, or none if no top-ups do. It
// builds a shelf for this plan alone. A shared one has the same prices, but its top-ups may be
// another plan's, with other ids or names.
pub fn choose(plan: Plan, short: Usage) -> List<Stock>? {
  var shelf = Shelf(plan)
  bundle = try shelf.cheapest(short)
  shelf.contents(bundle)
}

// ## The cheapest set of each size

// A set of top-ups: the set on the rung `below`, and one more of `top_ups[added]`.
data Rung { mb: Int, price: Money, below: Size, added: Size }

// The first rung is the empty set, and each later one is the cheapest set that holds more than the
// rung before. So the first rung that holds enough is the cheapest set that does. Rungs are only
// built when they're asked for.
type Ladder {
  top_ups: List<TopUp>,  // The best value for money is first.
  largest_mb: Int,
  bases: List<Size>,  // For each top-up, the lowest rung that it could still be added to.
  rungs: List<Rung> = [Rung { mb: 0, price: 0, below: 0, added: 0 }],
  regular_from_mb: Int = 0,  // Every rung that holds more than this added the first top-up.
}

fn Ladder.new(take top_ups: List<TopUp>) -> Ladder {
  // Of two that are as good, the larger goes first, since that leaves less to activate.
  top_ups.sort_by(top_up => -top_up.data_mb)
  top_ups.sort_with((a, b) => i128(a.price.units) * b.data_mb < i128(b.price.units) * a.data_mb)
  largest_mb = top_ups.map(top_up => top_up.data_mb).max() else 0
  Ladder { bases: List.filled(top_ups.size, Size(0)), top_ups, largest_mb }
}

// The set on a rung, and `extra` more of the ladder's first top-up.
data Pick { rung: Size, extra: Int, mb: Int, price: Money }

// Returns the cheapest set that holds this much, or none if there are no top-ups to reach it with.
fn Ladder.reach(edit self, mb: Int) -> Pick? {
  while @top().mb < mb and not @is_settled() {
    rung = try @next_rung()
    if rung.added != 0 { @regular_from_mb = rung.mb }
    @rungs.push(rung)
  }

  if mb <= @top().mb { return @pick(mb) }

  best_value = @top_ups[0]
  extra = (mb - @top().mb).ceil_div(best_value.data_mb)
  rest = @pick(mb - extra * best_value.data_mb)
  Pick {
    ..rest,
    extra,
    mb: rest.mb + extra * best_value.data_mb,
    price: rest.price + Money(best_value.price) * extra,
  }
}

fn Ladder.top(self) -> Rung { @rungs[@rungs.size - 1] }

// Each new rung stands on one that's less than the largest top-up below it. Once all of those have
// added the first top-up, the new one can too, and so on for ever. So there's no need to build
// more, which keeps a huge need from filling the memory.
fn Ladder.is_settled(self) -> Bool { @top().mb - @regular_from_mb > @largest_mb }

fn Ladder.pick(self, mb: Int) -> Pick {
  rung = @rungs.partition_point(each => each.mb < mb)
  Pick { rung, extra: 0, mb: @rungs[rung].mb, price: @rungs[rung].price }
}

fn Ladder.next_rung(edit self) -> Rung? {
  top = @top()
  var best: Rung? = none
  for added, top_up in @top_ups {
    edit below = @bases[added]
    while @rungs[below].mb + top_up.data_mb <= top.mb { below += 1 }
    base = @rungs[below]
    next = Rung { mb: base.mb + top_up.data_mb, price: base.price + top_up.price, below, added }
    if best is some(rival) and (rival.price, -rival.mb) <= (next.price, -next.mb) { continue }
    best = next
  }

  best
}

fn Ladder.contents(self, pick: Pick) -> List<Stock> {
  var stock = @top_ups.map(top_up => Stock { top_up, count: 0 }), at = pick.rung
  if pick.extra > 0 { stock[0].count = pick.extra }
  while at > 0 {
    stock[@rungs[at].added].count += 1
    at = @rungs[at].below
  }

  stock
}

// ## The cheapest set for a shortfall, in all and abroad

// The ladders for one list of top-ups. Plans whose top-ups are on the same terms share a shelf.
type Shelf {
  abroad: Ladder,        // The top-ups that work abroad.
  whole: Ladder,         // All of the top-ups.
  coarse: List<Coarse>,  // `abroad` without its smaller top-ups, in order of `above_mb`.
}

// The top-ups that work abroad and hold more than `above_mb`. Without the small ones, their ladder
// has far fewer rungs, so `Shelf.cheapest` has far fewer sizes to try.
type Coarse { above_mb: Int, ladder: Ladder }

fn Shelf.new(plan: Plan) -> Shelf {
  usable = usable_top_ups(plan)
  roaming = usable.filter(top_up => top_up.works_abroad)
  var coarse = List<Coarse>()
  for above_mb in roaming.map(top_up => top_up.data_mb).sorted() {
    // Each begins at least twice as high as the one before, so that a long list has only a few.
    if coarse.last() is some(finer) and above_mb < 2 * finer.above_mb { continue }
    larger = roaming.filter(top_up => top_up.data_mb > above_mb)
    if larger.size > 0 { coarse.push(Coarse { above_mb, ladder: Ladder(larger) }) }
  }

  Shelf { abroad: Ladder(roaming), whole: Ladder(usable), coarse }
}

fn usable_top_ups(plan: Plan) -> List<TopUp> {
  plan.top_ups.filter(top_up => plan.accepts(top_up) and top_up.data_mb > 0)
}

// A set from a shelf's ladder `abroad`, and one from its ladder `whole`.
type Bundle { price: Money, abroad: Pick, whole: Pick }

// No more than the price of `cheapest`, and much quicker to find. It's none in the same cases.
fn Shelf.lower_bound(edit self, short: Usage) -> Money? {
  abroad = try @abroad.reach(short.abroad_mb)
  whole = try @whole.reach(short.mb)
  max(abroad.price, whole.price)
}

// Returns none if no top-ups make up the shortfall.
//
// Any answer can be split in two. Its *part* is top-ups that work abroad and make up what's short
// there, with none that could be left out. Its *rest* is all the others, of either kind. Given the
// part's size, the cheapest rest is on the ladder `whole`. So this goes through the sizes that a
// part could have, from the least upward, and skips each range of them that can't beat the best so
// far.
fn Shelf.cheapest(edit self, short: Usage) -> Bundle? {
  unrestricted = try @bundle(0, short.mb)
  if short.abroad_mb <= 0 { return unrestricted }

  var best = try @bundle(short.abroad_mb, short.mb)

  // Every size below `low` has been dealt with, and `highs` has the ends of the ranges that are
  // left. A part overshoots by less than the largest top-up, and one that holds `short.mb` needs no
  // rest.
  var low = best.abroad.mb + 1
  var highs: List<Int> = [min(short.mb, short.abroad_mb + @abroad.largest_mb - 1)]
  while best.price > unrestricted.price and highs.pop() is some(high) {
    if low > high { continue }
    part = try @part_floor(low, short.abroad_mb)

    // No size in the range has a cheaper part than the lowest, or a cheaper rest than the highest.
    if part.price + (try @whole.reach(short.mb - max(high, part.mb))).price >= best.price {
      low = max(high, part.mb) + 1
      continue
    }

    next = try @bundle(part.mb, short.mb)
    if next.price < best.price { best = next }
    low = next.abroad.mb + 1
    highs.extend([high, (low + high) / 2])
  }

  best
}

// Returns a set for abroad that holds at least `mb`, and costs no more than any part that does.
//
// Say that 900 MB is short abroad, and `mb` is 1,000. A part of that size or more has at least
// 100 MB to spare, so any top-up of 100 MB or less could be left out of it. But a part has none
// that could, so all of its top-ups hold more than 100 MB. A coarse ladder that only lacks top-ups
// of up to 100 MB can therefore build every such part, and its cheapest set costs no more than they
// do.
fn Shelf.part_floor(edit self, mb: Int, short_abroad_mb: Int) -> Pick? {
  spare_mb = mb - short_abroad_mb
  at = @coarse.find_last_where(each => each.above_mb <= spare_mb) else return @abroad.reach(mb)
  @coarse[at].ladder.reach(mb)
}

// The cheapest top-ups for `abroad_mb`, and then the cheapest for what's left of `mb`.
fn Shelf.bundle(edit self, abroad_mb: Int, mb: Int) -> Bundle? {
  abroad = try @abroad.reach(abroad_mb)
  whole = try @whole.reach(mb - abroad.mb)
  Bundle { price: abroad.price + whole.price, abroad, whole }
}

fn Shelf.contents(self, bundle: Bundle) -> List<Stock> {
  var stock = @whole.contents(bundle.whole)
  for part in @abroad.contents(bundle.abroad) {
    at = stock.find_where(held => held.top_up == part.top_up) else panic("`whole` has every top-up")
    stock[at].count += part.count
  }

  stock
}

// ## Sharing shelves

// Ladders are slow to build, so plans whose top-ups are on the same terms share a shelf. That only
// gives prices, and `choose` gives a plan's own top-ups.
pub type Shelves { shelves: List<Shelf>, by_terms: Map<List<Terms>, Size> }

data Terms is Ordered { mb: Int, price: Money, works_abroad: Bool }

pub fn Shelves.new() -> Shelves { Shelves { shelves: [], by_terms: Map() } }

// Returns the number of the plan's shelf.
pub fn Shelves.add(edit self, plan: Plan) -> Size {
  terms = usable_top_ups(plan)
    .map(each => Terms { mb: each.data_mb, price: each.price, works_abroad: each.works_abroad })
  shelf = @by_terms.get_or_insert(terms.sorted(), @shelves.size)
  if shelf == @shelves.size { @shelves.push(Shelf(plan)) }
  shelf
}

pub fn Shelves.lower_bound(edit self, shelf: Size, short: Usage) -> Money? {
  @shelves[shelf].lower_bound(short)
}

pub fn Shelves.price(edit self, shelf: Size, short: Usage) -> Money? {
  @shelves[shelf].cheapest(short)?.price
}
