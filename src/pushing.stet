// Lets a late ship keep its turn at its booked place, by holding back the ships that follow it.
import ./changes { only_pushed }
import ./planning { soonest_stay }
import ./quay { Quay }
import ./state { Booking, State }
import ./stay { Hour, longest_visit, most_hours_past_promise, Stay }
import ./timetable { are_too_close, Timetable }

const most_ships_pushed = 20

// The late ship's new stay, and the pushed ships' by their ids, in the order that they were
// planned.
pub data Push { stay: Stay, pushed: Map<Text, Stay> }

// Whether a saved booking may be given this stay by a push, when the hour `current` is under way.
pub spec fn may_be_pushed_to(state: State, id: Str, stay: Stay, current: Hour) -> Bool {
  state.saved(id) is some(was) and only_pushed(was, Booking { ..was, stay }, current)
}

// Returns none unless the late ship leaves before the hour `to_beat`, if there is one. It's also
// none if a ship can't be planned, too many would be pushed, or a promise would be broken. The late
// ship's place has to suit it, and `current` is the hour that's under way.
pub fn find_push(
  state: State,
  quay: Quay,
  late_id: Str,
  booked: Stay,
  ready: Hour,
  current: Hour,
  to_beat: Int?,
) -> Push? {
  claim if result is some(push) {
    push.stay.ship == booked.ship
      and push.stay.from_m == booked.from_m
      and push.stay.berths >= ready
      and (if to_beat is some(hour) { push.stay.departs() < hour })
      and push.pushed.size <= 20
  }

  claim if result is some(push) {
    every id, stay in push.pushed { id != late_id and may_be_pushed_to(state, id, stay, current) }
  }

  var draft = Draft { quay, current, forgotten: Set.of([copy late_id]) }
  late = try draft.plan(state, booked, ready)
  if to_beat is some(hour) and late.departs() >= hour { return none }

  var pushed = Map<Text, Stay>()
  while draft.unplanned.find_min_by(((_, stay)) => (stay.berths, stay.from_m)) is some(next) {
    invariant draft.forgotten.has(late_id)
    invariant every (id, was) in draft.unplanned {
      id != late_id and is_movable(state, id, was, current)
    }

    if pushed.size + draft.unplanned.size > most_ships_pushed { return none }

    (id, was) = draft.unplanned.remove(next)
    stay = try draft.plan(state, was, was.berths)
    if stay.departs() > state.promised_departs(id) + most_hours_past_promise { return none }
    pushed[id] = stay
  }

  Push { stay: late, pushed }
}

spec fn is_movable(state: State, id: Str, booked: Stay, current: Hour) -> Bool {
  state.saved(id) is some(booking)
    and booking.stay == booked
    and not booking.firm
    and booked.berths > current
}

// How a push that's being worked out differs from the saved schedule.
type Draft {
  quay: Quay,
  current: Hour,
  forgotten: Set<Text>,                // the ships whose booked stays no longer count
  planned: List<Stay> = [],            // the new stays so far
  unplanned: List<(Text, Stay)> = [],  // the booked stays of pushed ships that have no new one yet
}

// Plans a ship at its booked place as if its followers weren't there, and pushes those that would
// then be in port with it.
fn Draft.plan(edit self, state: State, booked: Stay, ready: Hour) -> Stay? {
  claim if result is some(stay) {
    stay.ship == booked.ship and stay.from_m == booked.from_m and stay.berths >= ready
  }

  claim every id: Text {
    if (old @forgotten).has(id) { @forgotten.has(id) }
  }

  claim every (id, was) in @unplanned {
    (old @unplanned).has((id, was))
      or (not (old @forgotten).has(id) and is_movable(state, id, was, @current))
  }

  var followers = List<(Text, Stay)>(), others = copy @planned
  for (id, other) in take state.stays_during(ready, ready + longest_visit) {
    invariant every (follower_id, follower) in followers {
      not @forgotten.has(follower_id) and is_movable(state, follower_id, follower, @current)
    }

    if @forgotten.has(id) { continue }

    // If the late ship has missed its whole stay, one that comes after it may have berthed.
    if comes_after(@quay, other, booked) and other.berths > @current and not state.is_firm(id) {
      followers.push((id, other))
    } else {
      others.push(other)
    }
  }

  timetable = Timetable.at_place(@quay, ready, others, booked)
  stay = try soonest_stay(timetable, booked.ship, [booked.from_m])
  followers.retain(
    ((_, follower)) => follower.berths < stay.departs() and stay.berths < follower.departs()
  )
  for (id, _) in followers { @forgotten.add(id) }
  @unplanned.append(followers)
  @planned.push(stay)
  stay
}

// Whether `other` is too close for both to be in port, and is booked to berth later. It can then
// only berth once the first has left.
fn comes_after(quay: Quay, other: Stay, first: Stay) -> Bool {
  other.berths >= first.departs() and are_too_close(quay, other, first)
}
