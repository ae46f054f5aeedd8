// Naming the options for a late ship, and saving the one that a planner takes.
import codec
import error
import sha256
import ./access { Viewer }
import ./changes { berths_after_arriving, only_lends, only_pushed }
import ./remedies { remedies_for, Remedy }
import ./state { Booking, State }
import ./stay { Moves, Ship, Stay }

// Options aren't stored. Each is named by a hash of all that it would change, both as it is now and
// as it would be, so a planner either gets just what they were shown, or is refused.
pub fn option_id(
  state: State,
  viewer: Viewer,
  late: Booking,
  arrives: Moment,
  remedy: Remedy,
) -> Text {
  others = remedy.others.map((id, _) => state.booking(viewer, id))
  codec.hex(sha256.sha256("{late} {others} {arrives} {remedy}")[..16])
}

// Returns the remedy that the option stood for.
pub fn take_option(
  edit state: State,
  viewer: Viewer,
  id: Str,
  arrives: Moment,
  moves: Moves?,
  option: Str,
  now: Moment,
) -> Remedy {
  claim if succeeds {
    (old state).saved(id) is some(was)
      and now.micros() < (was.stay.berths + was.stay.gangs.size + 72) * 3_600_000_000
      and state.saved(id)
        == Booking { ..was, arrives, stay: result.stay, promised_departs: result.stay.departs() }
  }

  // Each other ship in the option gets the stay that it names, and no other booking changes.
  claim if succeeds {
    every other_id: Text {
      if other_id != id {
        if result.others.get(other_id) is some(stay) {
          (old state).saved(other_id) is some(was)
            and state.saved(other_id) == Booking { ..was, stay }
        } else {
          state.saved(other_id) == (old state).saved(other_id)
        }
      }
    }
  }

  // No other booking is lost, or changes by more than that kind of option may change it.
  claim if succeeds {
    every other_id: Text {
      if other_id != id and (old state).saved(other_id) is some(was) {
        state.saved(other_id) is some(kept)
          and (kept == was
            or (result.kind == :borrow and only_lends(was, kept, (old state).first_open_hour(now)))
            or (result.kind == :push and only_pushed(was, kept, (old state).current_hour(now))))
      }
    }
  }

  // What an agent relies on. This calls none of the tests in changes.stet.
  claim if succeeds {
    every other_id: Text {
      if other_id != id
          and (old state).saved(other_id) is some(was)
          and state.saved(other_id) is some(kept)
          and kept != was {
        not was.firm
          and now.micros() < (was.stay.berths + was.stay.gangs.size) * 3_600_000_000
          and kept.promised_departs == was.promised_departs
          and kept.stay.berths + kept.stay.gangs.size <= was.promised_departs + 24
          and if result.kind == :push { now.micros() < was.stay.berths * 3_600_000_000 }
      }
    }
  }

  // The late ship gets the count that was given, if any. Nothing else about any ship changes.
  claim if succeeds {
    every any_id: Text {
      if any_id == id and moves is some(count) and (old state).saved(id) is some(was) {
        state.saved(id)?.stay.ship == Ship { ..was.stay.ship, moves: count }
      } else {
        state.saved(any_id)?.stay.ship == (old state).saved(any_id)?.stay.ship
      }
    }
  }

  claim if succeeds and (old state).keeps_ships_apart() { state.keeps_ships_apart() }

  booking = state.booking(viewer, id)
  offered = remedies_for(state, id, booking, arrives, moves, now)
  remedy = offered.first_where(offer => option_id(state, viewer, booking, arrives, offer) == option)
    else fail error.conflict(
      "that option is no longer on offer, so compare again",
      code: "stale_option",
    )

  // The late ship's old stay goes first, since the others' new ones may use its space and cranes.
  others = with_new_stays(state, viewer, remedy.others)
  state.remove_booking(id)
  state.replace_bookings(others)

  rescheduled = Booking {
    ..booking,
    arrives,
    stay: remedy.stay,
    promised_departs: remedy.stay.departs(),
  }

  state.put_booking(id, rescheduled)
  remedy
}

// The saved bookings with these ids, as they'd be with these stays.
fn with_new_stays(state: State, viewer: Viewer, stays: Map<Text, Stay>) -> Map<Text, Booking> {
  claim if succeeds {
    every id: Text {
      if stays.get(id) is some(stay) {
        state.saved(id) is some(was)
          and berths_after_arriving(was.arrives, was.stay.berths)
          and result.get(id) == Booking { ..was, stay }
      } else {
        not result.has(id)
      }
    }
  }

  var changed = Map<Text, Booking>()
  for id, stay in stays {
    was = state.booking(viewer, id)

    // The rules never let such a booking be saved, but their proof starts from any rows at all.
    if not berths_after_arriving(was.arrives, was.stay.berths) {
      panic("a saved ship berths before it arrives")
    }

    changed[id] = Booking { ..was, stay }
  }

  changed
}
