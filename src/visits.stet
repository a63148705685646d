// Cuts each stay around its outings, so that a trip is one visit after another.
part of trip

// Days that she spends on one leg without leaving it. That's all of a leg that has no outings.
data Visit { leg: Leg, first: Date, last: Date } where leg.first <= first <= last <= leg.last

// One-day legs with one date stay in the order that they were given.
fn in_travel_order(legs: [Leg]) -> List<Visit> {
  claim every leg in legs {
    any visit in result { visit.leg == leg }
  }

  claim are_apart(result) == fit_together(legs)
  claim if fit_together(legs) {
    every leg in legs { has_nights_of(result, leg, legs) }
  }

  visits_of(legs).sorted_by(visit => (visit.first, visit.last))
}

// Two of these overlap only if the legs don't fit together.
fn visits_of(legs: [Leg]) -> List<Visit> {
  claim every visit in result { legs.has(visit.leg) }
  claim every leg in legs {
    any visit in result { visit.leg == leg }
  }

  claim are_apart(result) == fit_together(legs)
  claim if fit_together(legs) {
    every leg in legs { has_nights_of(result, leg, legs) }
  }

  claim if fit_together(legs) {
    every day: TravelDay {
      result.count(visit => is_during(day, visit)) == legs.sum(leg => rows_for(day, leg, legs))
    }
  }

  spec is_flat = every leg in legs { not is_nested(leg, legs) }
  var visits = List<Visit>()
  for at, leg in legs {
    invariant every visit in visits { legs[..at].has(visit.leg) }
    invariant every each in legs[..at] {
      any visit in visits { visit.leg == each }
    }

    invariant every each in legs[..at] {
      if is_outing(each, legs) {
        any visit in visits { visit.first == each.first and visit.last == each.last }
      }
    }

    invariant if is_flat {
      every visit in visits { avoids_outings(visit, legs) }
    }

    invariant if fit_together(legs) { are_apart(visits) }
    invariant if is_flat {
      every each in legs[..at] { has_nights_of(visits, each, legs) }
    }

    invariant if is_flat {
      every day: TravelDay {
        visits.count(visit => is_during(day, visit))
          == legs[..at].sum(each => rows_for(day, each, legs))
      }
    }

    invariant if is_flat {
      every date: Date {
        visits.count(visit => visit.first <= date < visit.last)
          == legs[..at].count(each => sleeps_on(each, date, legs))
      }
    }

    visits.append(leg.visits(legs))
  }

  // An outing is never cut, so one inside another overlaps it.
  prove if are_apart(visits) { is_flat }
  prove if are_apart(visits) { fit_together(legs) } by { one_leg_a_night(legs) }
  visits
}

// Cuts a stay where its outings take her away.
fn Leg.visits(self, legs: [Leg]) -> List<Visit> {
  claim result.size > 0 and are_apart(result)
  claim every visit in result { visit.leg == self }
  claim if is_outing(self, legs) { result[0].first == @first and result[0].last == @last }
  claim if not is_nested(self, legs) {
    every visit in result { avoids_outings(visit, legs) }
  }

  claim if not is_nested(self, legs) {
    every day: TravelDay {
      result.count(visit => is_during(day, visit)) == rows_for(day, self, legs)
    }
  }

  claim if not is_nested(self, legs) {
    every date: Date {
      result.count(visit => visit.first <= date < visit.last) == Int(sleeps_on(self, date, legs))
    }
  }

  outings = @outings(legs).sorted_by(outing => outing.first)
  var visits = List<Visit>(), first = @first
  for at, outing in outings {
    invariant @first <= first <= @last
    invariant if at == 0 {
      first == @first
    } else {
      any each in outings[..at] { each.last == first }
    }

    invariant every each in outings[..at] { each.last <= first }
    invariant every visit in visits { visit.leg == self and visit.last <= first }
    invariant every visit in visits { avoids_outings(visit, outings) }
    invariant every day: TravelDay {
      visits.count(visit => is_during(day, visit)) + Int(is_day_of(day, self) and first <= day.date)
        == rows_for(day, self, outings[..at])
    }

    invariant every date: Date {
      visits.count(visit => visit.first <= date < visit.last) + Int(first <= date < @last)
        == Int(sleeps_on(self, date, outings[..at]))
    }

    if first < outing.first { visits.push(Visit { leg: self, first, last: outing.first }) }
    first = max(first, outing.last)
  }

  prove if not is_nested(self, legs) {
    every date: Date {
      sleeps_on(self, date, outings) == sleeps_on(self, date, legs)
        and times_on(self, date, outings) == times_on(self, date, legs)
    }
  } by {
    only_outings_matter(self, outings, legs)
  }

  visits.push(Visit { leg: self, first, last: @last })
  visits
}

// An outing has none of its own, so a leg inside one is refused for overlapping it.
fn Leg.outings(self, legs: [Leg]) -> List<Leg> {
  // Nothing limits the number of one-day legs, so they're spared a search of all the others.
  if @first == @last or legs.any(stay => stay.surrounds(self)) { return [] }
  legs.filter(leg => @surrounds(leg))
}

fn Leg.surrounds(self, other: Leg) -> Bool { @first < other.first and other.last < @last }

fn Visit.days(self) -> List<TravelDay> {
  claim every day: TravelDay {
    result.count_of(day) == if is_during(day, self) { 1 } else { 0 }
  }

  claim result.size > 0 and result[0].date == @first and result[result.size - 1].date == @last
  claim every day in result { is_during(day, self) }
  claim every at in 1..result.size { result[at - 1].date < result[at].date }
  claim result.sum(day => day.mb) == total_mb(self)

  @first.through(@last).map(date => TravelDay { date, country: @leg.country, mb: @leg.daily_mb })
}

// ## For the proofs

spec fn is_during(day: TravelDay, visit: Visit) -> Bool {
  is_day_of(day, visit.leg) and visit.first <= day.date <= visit.last
}

spec fn are_apart(visits: [Visit]) -> Bool {
  every at, one in visits {
    every other in visits[..at] { one.last <= other.first or other.last <= one.first }
  }
}

spec fn avoids_outings(visit: Visit, legs: [Leg]) -> Bool {
  every other in legs {
    if is_outing_from(other, visit.leg) { other.last <= visit.first or visit.last <= other.first }
  }
}

// Each night that she spends on the leg is within one of its visits.
spec fn has_nights_of(visits: [Visit], leg: Leg, legs: [Leg]) -> Bool {
  every date: Date {
    if sleeps_on(leg, date, legs) {
      any visit in visits { visit.leg == leg and visit.first <= date < visit.last }
    }
  }
}

// The rows on each side of a visit's night are its own.
spec fn keeps_nights(days: [TravelDay], visits: [Visit]) -> Bool {
  every at in 1..days.size {
    every visit in visits {
      if days[at - 1].date < days[at].date and visit.first <= days[at - 1].date < visit.last {
        is_day_of(days[at - 1], visit.leg) and is_day_of(days[at], visit.leg)
      }
    }
  }
}

proof fn one_more_visit(days: [TravelDay], visits: [Visit], more: [TravelDay], next: Visit) {
  require keeps_nights(days, visits)
  require every day in days { day.date <= next.first }
  require every visit in visits { days.size > 0 and visit.last <= days[days.size - 1].date }
  require every day in more { is_during(day, next) }
  require more.size > 0 and more[0].date == next.first
  claim keeps_nights(days + more, visits + [next])
}

// Two legs that overlap would both have the later one's first night.
proof fn one_leg_a_night(legs: [Leg]) {
  require every leg in legs { not is_nested(leg, legs) }
  require every date: Date { legs.count(each => sleeps_on(each, date, legs)) <= 1 }
  claim fit_together(legs)

  prove every i in 0..legs.size {
    every j in 0..legs.size {
      if i != j and legs[i].first <= legs[j].first < legs[i].last and legs[j].first < legs[j].last {
        is_outing_from(legs[j], legs[i])
      }
    }
  } by {
    night = legs[j].first
    prove sleeps_on(legs[j], night, legs)
    prove every k in 0..legs.size {
      if k != j { not sleeps_on(legs[k], night, legs) }
    }
  }
}

proof fn only_outings_matter(leg: Leg, outings: [Leg], legs: [Leg]) {
  require every other in outings { legs.has(other) }
  require every other in legs {
    if is_outing_from(other, leg) { outings.has(other) }
  }

  claim every date: Date { sleeps_on(leg, date, outings) == sleeps_on(leg, date, legs) }
  claim every date: Date { times_on(leg, date, outings) == times_on(leg, date, legs) }
}
