// Lets a late ship keep its turn at its booked place, by holding back the ships that follow it.
import ./planning { soonest_stay }
import ./quay { Quay }
import ./state { State }
import ./stay { Hour, longest_visit, Stay }
import ./timetable { are_too_close, Timetable }

const most_ships_pushed = 20
const most_hours_past_promise = 24

// The late ship's new stay, and the pushed ships' by their ids, in the order that they were
// planned.
pub data Push { stay: Stay, pushed: Map<Text, Stay> }

// Returns none unless the late ship leaves before the hour `to_beat`, if there is one. It's also
// none if a ship can't be planned, too many would be pushed, or a promise would be broken.
pub fn find_push(
  state: State,
  quay: Quay,
  late_id: Str,
  booked: Stay,
  ready: Hour,
  to_beat: Int?,
) -> Push? {
  var draft = Draft { quay, forgotten: Set.of([copy late_id]) }
  late = try draft.plan(state, booked, ready)
  if to_beat is some(hour) and late.departs() >= hour { return none }

  var pushed = Map<Text, Stay>()
  while draft.unplanned.find_min_by(((_, stay)) => (stay.berths, stay.from_m)) is some(next) {
    if pushed.size + draft.unplanned.size > most_ships_pushed { return none }

    (id, was) = draft.unplanned.remove(next)
    stay = try draft.plan(state, was, was.berths)
    if stay.departs() > state.promised_departs(id) + most_hours_past_promise { return none }
    pushed[id] = stay
  }

  Push { stay: late, pushed }
}

// How a push that's being worked out differs from the saved schedule.
type Draft {
  quay: Quay,
  forgotten: Set<Text>,                // the ships whose booked stays no longer count
  planned: List<Stay> = [],            // the new stays so far
  unplanned: List<(Text, Stay)> = [],  // the booked stays of pushed ships that have no new one yet
}

// Plans a ship at its booked place as if its followers weren't there, and pushes those that would
// then be in port with it.
fn Draft.plan(edit self, state: State, booked: Stay, ready: Hour) -> Stay? {
  var followers = List<(Text, Stay)>(), others = copy @planned
  for (id, other) in take state.stays_during(ready, ready + longest_visit) {
    if @forgotten.has(id) { continue }

    if comes_after(@quay, other, booked) and not state.is_firm(id) {
      followers.push((id, other))
    } else {
      others.push(other)
    }
  }

  timetable = Timetable.at_place(@quay, ready, others, booked)
  stay = try soonest_stay(timetable, booked.ship, [booked.from_m])
  for (id, follower) in take followers {
    if follower.berths < stay.departs() and stay.berths < follower.departs() {
      @forgotten.add(id)
      @unplanned.push((id, follower))
    }
  }

  @planned.push(stay)
  stay
}

// Whether `other` is too close for both to be in port, and is booked to berth later. It can then
// only berth once the first has left, so its stay can't have begun.
fn comes_after(quay: Quay, other: Stay, first: Stay) -> Bool {
  other.berths >= first.departs() and are_too_close(quay, other, first)
}
