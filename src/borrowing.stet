// Speeds up a late ship, at its booked place, with cranes from one neighbor. The neighbor stays
// longer to make up its crane hours, and no third ship is touched.
import ./changes { only_defers_cranes }
import ./planning { finish_stay, soonest_stay }
import ./state { State }
import ./stay { crane_hours, Gang, Gangs, Hour, most_hours_past_promise, Stay }
import ./timetable { free_cranes, Timetable }

// Every size of loan is tried with each neighbor, so this bounds the work.
const most_neighbors_tried = 8

// The two ships' stays after a loan, and how much later it makes the lender leave.
pub data Loan { borrower: Stay, lender_id: Text, lender: Stay, lender_delay: Int }

// Whether `lent` is what one of the `others`, which hasn't left by `ready`, may be asked to accept.
pub spec fn is_fair_to_lender(
  others: [(Text, Stay)],
  ready: Hour,
  lender_id: Str,
  lent: Stay,
) -> Bool {
  any (id, was) in others {
    id == lender_id and was.departs() > ready and only_defers_cranes(was, lent, ready)
  }
}

// Whether a saved booking isn't firm, and would be within its promise's limit if it left then.
pub spec fn may_be_delayed_until(state: State, id: Str, departs: Int) -> Bool {
  state.saved(id) is some(booking) and not booking.firm and departs <= booking.promised_departs + 24
}

pub spec fn Loan.is_allowed(
  self,
  state: State,
  booked: Stay,
  others: [(Text, Stay)],
  ready: Hour,
) -> Bool {
  @borrower.ship == booked.ship
    and @borrower.berths >= ready
    and may_be_delayed_until(state, @lender_id, @lender.departs())
    and is_fair_to_lender(others, ready, @lender_id, @lender)
}

// Returns loans that get the ship away before the hour `to_beat`, if there is one, soonest first.
// One is left out if its lender would leave too long after its promise, or if another that's
// allowed is as good for both ships. The timetable has to hold just the `others`.
pub fn find_loans(
  state: State,
  take timetable: Timetable,
  booked: Stay,
  others: [(Text, Stay)],
  to_beat: Int?,
) -> List<Loan> {
  claim every loan in result {
    loan.is_allowed(state, booked, others, (old timetable).starts)
  }

  var loans = List<Loan>()
  end = to_beat else timetable.ends()
  for (lender_id, lender) in neighbors(state, timetable, booked, others, end) {
    invariant every loan in loans {
      loan.is_allowed(state, booked, others, (old timetable).starts)
    }

    timetable.remove(lender)
    var rest = timetable.around([booked.from_m, lender.from_m])
    timetable.add(lender)

    latest = state.promised_departs(lender_id) + most_hours_past_promise
    largest_gang =
      lender.gangs.map(gang => gang?.size() else 0).max() else panic("a stay has an hour")
    for count in 1..largest_gang {
      invariant every loan in loans {
        loan.is_allowed(state, booked, others, (old timetable).starts)
      }

      (borrower, made_up) = borrow(edit rest, booked, lender, count, to_beat) else continue
      if made_up.departs() > latest { continue }

      loans.push(Loan {
        borrower,
        lender_id,
        lender: made_up,
        lender_delay: made_up.departs() - lender.departs(),
      })
    }
  }

  best_trade_offs(loans)
}

// The ships whose cranes are next to those that the late ship could have, for the most hours.
// Firm ones don't count.
fn neighbors(
  state: State,
  timetable: Timetable,
  booked: Stay,
  others: [(Text, Stay)],
  end: Int,
) -> List<(Text, Stay)> {
  claim every neighbor in result { others.has(neighbor) and not state.is_firm(neighbor.0) }

  free_by_hour = List.filled_by(end - timetable.starts, i => {
    free_cranes(timetable.quay, timetable.gaps(timetable.starts + i), booked.from_m, booked.to_m())
  })

  var found = List<(Int, (Text, Stay))>()
  for (id, other) in others {
    if state.is_firm(id) { continue }

    var hours = 0
    for hour in max(other.berths, timetable.starts)..min(other.departs(), end) {
      free = free_by_hour[hour - timetable.starts] else continue
      gang = other.gang_at(hour) else continue
      is_next = if other.from_m < booked.from_m {
        gang.last + 1 == free.first
      } else {
        gang.first - 1 == free.last
      }

      if is_next and gang.size() > 1 { hours += 1 }
    }

    if hours > 0 { found.push((hours, (id, other))) }
  }

  found.sort_by(((hours, _)) => -hours)
  found.first_items(most_neighbors_tried).map(((_, neighbor)) => neighbor)
}

// The late ship's stay and the lender's, if the lender gives up `count` cranes but always keeps
// one. Returns none unless the late ship leaves before `to_beat`. `rest` holds the other ships that
// limit those two, and is left as it was.
fn borrow(
  edit rest: Timetable,
  booked: Stay,
  lender: Stay,
  count: Int,
  to_beat: Int?,
) -> (Stay, Stay)? {
  claim if result is some((borrower, made_up)) {
    borrower.ship == booked.ship
      and borrower.berths >= (old rest).starts
      and lender.departs() > borrower.berths
      and only_defers_cranes(lender, made_up, borrower.berths)
  }

  reduced = give_up_cranes(lender, booked, count)
  rest.add(reduced)
  soonest = soonest_stay(rest, booked.ship, [booked.from_m])
  rest.remove(reduced)

  planned = try if_sooner(soonest, to_beat)
  if make_up_for(edit rest, lender, planned) is some(made_up)
      and not gangs_from(made_up, lender.departs()).has(none) {
    return (planned, made_up)
  }

  // The late ship may have taken the cranes that the lender needs after its booked departure. So
  // it's planned again, with one of them held back.
  lent = crane_hours(gangs_from(lender, planned.berths))
    - crane_hours(gangs_from(reduced, planned.berths))
  held = try overtime(rest, booked, lender, lent)
  for stay in [reduced, held] { rest.add(stay) }
  slower =
    finish_stay(rest, booked.ship, booked.from_m, planned.berths, [], crane_hours(planned.gangs))
  for stay in [reduced, held] { rest.remove(stay) }

  borrower = try if_sooner(slower, to_beat)
  (borrower, try make_up_for(edit rest, lender, borrower))
}

fn if_sooner(take stay: Stay?, to_beat: Int?) -> Stay? {
  claim result is none or result == old stay

  if stay is some(found) and to_beat is some(hour) and found.departs() >= hour { return none }
  stay
}

// The lender's booked hours, with up to `count` fewer cranes on the side that faces the late ship.
fn give_up_cranes(lender: Stay, booked: Stay, count: Int) -> Stay {
  var reduced = copy lender
  for i in 0..reduced.gangs.size {
    Gang { first, last } = lender.gangs[i] else continue
    reduced.gangs[i] = if lender.from_m < booked.from_m {
      Gang { first, last: max(last - count, first) }
    } else {
      Gang { first: min(first + count, last), last }
    }
  }

  reduced
}

fn gangs_from(stay: Stay, hour: Int) -> [Gang?] {
  stay.gangs.last_items(max(stay.departs() - hour, 0))
}

// The hours after its booked departure in which a lender would make up `lent` crane hours with one
// crane, the furthest from the late ship. They stop short if its place is needed.
fn overtime(rest: Timetable, booked: Stay, lender: Stay, lent: Int) -> Stay? {
  var gangs = List<Gang?>(), owed = lent
  for hour in lender.departs()..rest.ends() {
    if owed == 0 { break }

    free = free_cranes(rest.quay, rest.gaps(hour), lender.from_m, lender.to_m()) else break
    crane = if lender.from_m < booked.from_m { free.first } else { free.last }
    gangs.push(if free.most == 0 { none } else { Gang { first: crane, last: crane } })
    owed -= min(free.most, 1)
  }

  Stay { ..lender, berths: lender.departs(), gangs: try Gangs.of(gangs) }
}

// The lender's stay, when it takes whatever cranes are free from the hour that the borrower berths.
// Returns none if its place is needed before it could finish.
fn make_up_for(edit rest: Timetable, lender: Stay, borrower: Stay) -> Stay? {
  // The lender keeps its place, its berthing time, and its cranes until the borrower is alongside.
  // It gets back every crane hour.
  claim if result is some(stay) {
    lender.departs() > borrower.berths
      and stay.ship == lender.ship
      and stay.from_m == lender.from_m
      and stay.berths == lender.berths
      and crane_hours(stay.gangs) >= crane_hours(lender.gangs)
      and every hour in lender.berths..borrower.berths {
        stay.gang_at(hour) == lender.gang_at(hour)
      }
  }

  if lender.departs() <= borrower.berths { return none }

  unchanged = lender.gangs[..max(borrower.berths - lender.berths, 0)]

  // This isn't worked out from its moves, since it may have been worked at a slower rate so far.
  owed = crane_hours(lender.gangs)
  rest.add(borrower)
  stay = finish_stay(rest, lender.ship, lender.from_m, lender.berths, unchanged, owed)
  rest.remove(borrower)
  stay
}

fn best_trade_offs(take loans: List<Loan>) -> List<Loan> {
  claim every loan in result { (old loans).has(loan) }

  loans.sort_by(loan => (loan.borrower.departs(), loan.lender_delay))
  var best = List<Loan>()
  for loan in take loans {
    if best.last() is some(sooner) and sooner.lender_delay <= loan.lender_delay { continue }
    best.push(loan)
  }

  best
}
