// Naming the options for a late ship, and saving the one that a planner takes.
import codec
import error
import sha256
import ./access { Viewer }
import ./changes { berths_after_arriving, only_lends, only_pushed }
import ./remedies { remedies_for, Remedy }
import ./state { Booking, State }
import ./stay { Moves, Ship, Stay }

// Options aren't stored. Each is named by a hash of all that it would change, both as it is now and
// as it would be, so a planner either gets just what they were shown, or is refused.
pub fn option_id(
  state: State,
  viewer: Viewer,
  late: Booking,
  arrives: Moment,
  remedy: Remedy,
) -> Text {
  others = remedy.others.map((id, _) => state.booking(viewer, id))
  codec.hex(sha256.sha256("{late} {others} {arrives} {remedy}")[..16])
}

// Returns the remedy that the option stood for.
pub fn take_option(
  edit state: State,
  viewer: Viewer,
  id: Str,
  arrives: Moment,
  moves: Moves?,
  option: Str,
  now: Moment,
) -> Remedy {
  // Rule 10 of NOTES.md. The next four claims say what such an option may hold.
  claim if succeeds { saves_just_the_option(old state, state, id, arrives, result) }

  // Rules 7 and 15, for the late ship.
  claim if succeeds { is_same_ship_in_time(old state, id, moves, result, now) }

  // Rule 5, for the other ships: first by the store's tests, and then in an agent's own words.
  claim if succeeds { others_only_give_way(old state, result, now) }
  claim if succeeds { harms_no_other_ship(old state, result, now) }

  // Rule 8, for every ship in the option.
  claim if succeeds { none_berths_early(old state, arrives, result) }

  // Rules 1 and 3, even beside the stays that are history.
  claim if succeeds and (old state).keeps_ships_apart() { state.keeps_ships_apart() }

  booking = state.booking(viewer, id)
  offered = remedies_for(state, id, booking, arrives, moves, now)
  remedy = offered.first_where(offer => option_id(state, viewer, booking, arrives, offer) == option)
    else fail error.conflict(
      "that option is no longer on offer, so compare again",
      code: "stale_option",
    )

  // The late ship's old stay goes first, since the others' new ones may use its space and cranes.
  others = with_new_stays(state, viewer, remedy.others)
  state.remove_booking(id)

  // For rules 1 and 3: a pushed ship hadn't berthed, and a lender keeps the hours that have begun.
  prove state.all_spare_history(others)
  state.replace_bookings(others)

  rescheduled = Booking {
    ..booking,
    arrives,
    stay: remedy.stay,
    promised_departs: remedy.stay.departs(),
  }

  // For rules 1 and 3 again: the late ship berths after every stay that's history has ended.
  prove state.meets_no_history(id, rescheduled.stay)
  state.put_booking(id, rescheduled)
  remedy
}

// The saved bookings with these ids, as they'd be with these stays.
fn with_new_stays(state: State, viewer: Viewer, stays: Map<Text, Stay>) -> Map<Text, Booking> {
  claim if succeeds {
    every id: Text {
      if stays.get(id) is some(stay) {
        state.saved(id) is some(was)
          and berths_after_arriving(was.arrives, was.stay.berths)
          and result.get(id) == Booking { ..was, stay }
      } else {
        not result.has(id)
      }
    }
  }

  var changed = Map<Text, Booking>()
  for id, stay in stays {
    was = state.booking(viewer, id)

    // The rules never let such a booking be saved, but their proof starts from any rows at all.
    if not berths_after_arriving(was.arrives, was.stay.berths) {
      panic("a saved ship berths before it arrives")
    }

    changed[id] = Booking { ..was, stay }
  }

  changed
}

// ## What `take_option` claims

// The late ship gets its new arrival and stay, and is promised that departure. Each other ship in
// the option gets the stay that it names, and nothing else changes.
spec fn saves_just_the_option(
  before: State,
  after: State,
  late_id: Str,
  arrives: Moment,
  remedy: Remedy,
) -> Bool {
  before.saved(late_id) is some(late)
    and after.saved(late_id)
      == Booking { ..late, arrives, stay: remedy.stay, promised_departs: remedy.stay.departs() }
    and not remedy.others.has(late_id)
    and every id: Text {
      if remedy.others.get(id) is some(stay) {
        before.saved(id) is some(was) and after.saved(id) == Booking { ..was, stay }
      } else {
        id == late_id or after.saved(id) == before.saved(id)
      }
    }
}

// The late ship keeps its size, and its count unless another was given. Its booked departure was
// less than 72 hours ago, if it has passed at all.
spec fn is_same_ship_in_time(
  before: State,
  late_id: Str,
  moves: Moves?,
  remedy: Remedy,
  now: Moment,
) -> Bool {
  before.saved(late_id) is some(was)
    and remedy.stay.ship == Ship { ..was.stay.ship, moves: moves else was.stay.ship.moves }
    and now.micros() < (was.stay.berths + was.stay.gangs.size + 72) * 3_600_000_000
}

// Only a loan makes a ship lend, and only a push pushes one.
spec fn others_only_give_way(before: State, remedy: Remedy, now: Moment) -> Bool {
  every id, stay in remedy.others {
    before.saved(id) is some(was) and match remedy.kind {
      :wait | :move => false
      :borrow => only_lends(was, Booking { ..was, stay }, before.first_open_hour(now))
      :push => only_pushed(was, Booking { ..was, stay }, before.current_hour(now))
    }
  }
}

// Each other ship isn't firm and hasn't left, keeps its size and its count, and leaves at most 24
// hours after its promise. One that's pushed hasn't berthed. This calls none of the tests in
// changes.stet, so that a slip there can't make it true.
spec fn harms_no_other_ship(before: State, remedy: Remedy, now: Moment) -> Bool {
  every id, stay in remedy.others {
    before.saved(id) is some(was)
      and not was.firm
      and now.micros() < (was.stay.berths + was.stay.gangs.size) * 3_600_000_000
      and stay.ship == was.stay.ship
      and stay.berths + stay.gangs.size <= was.promised_departs + 24
      and if remedy.kind == :push { now.micros() < was.stay.berths * 3_600_000_000 }
  }
}

spec fn none_berths_early(before: State, arrives: Moment, remedy: Remedy) -> Bool {
  berths_after_arriving(arrives, remedy.stay.berths) and every id, stay in remedy.others {
    before.saved(id) is some(was) and berths_after_arriving(was.arrives, stay.berths)
  }
}
