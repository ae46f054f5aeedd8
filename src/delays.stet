// The routes by which a planner compares the options for a late ship, and takes one.
import codec
import error
import json { Json }
import sha256
import time
import server/http { Request, Response }
import server/verbs { Verbs }
import ./access { Planner, Viewer }
import ./arrivals
import ./changes { berths_after_arriving, only_lends, only_pushed }
import ./hours
import ./remedies { Delay, Kind, Remedy }
import ./state { Booking, database, State }
import ./stay { Moves, Ship, Stay }
import ./views

// A ship that has missed its whole stay can be rescheduled for this long after its departure.
const hours_to_reschedule = 72

pub fn add_routes(edit router: http.Router<Text>) {
  router.read("GET /bookings/:id/options", compare)
  router.write("POST /bookings/:id/reschedule", reschedule)
}

// Without `moves`, they're for the booked count.
fn remedies_for(
  state: State,
  id: Str,
  booking: Booking,
  arrives: Moment,
  moves: Moves?,
  now: Moment,
) -> List<Remedy> {
  // A planner can compare the options for any ship until 72 hours after its booked departure, with
  // any arrival from 30 days ago to a year ahead.
  claim succeeds
    == (state.quay is not none
      and state.current_hour(now) < booking.stay.departs() + 72
      and now - 30 * 24h <= arrives <= now + 366 * 24h)

  claim if succeeds {
    every remedy in result {
      remedy.stay.ship == Ship { ..booking.stay.ship, moves: moves else booking.stay.ship.moves }
        and remedy.stay.berths >= max(hours.next_from(arrives), state.first_open_hour(now))
        and not remedy.others.has(id)
        and remedy.is_fair(state, state.first_open_hour(now), state.current_hour(now))
    }
  }

  current = state.current_hour(now)
  if current >= booking.stay.departs() + hours_to_reschedule {
    fail error.conflict("the stay has been over for {hours_to_reschedule} hours", code: "departed")
  }

  ready = arrivals.ready_when_rescheduled(state, arrives, now)
  var booked = copy booking.stay
  if moves is some(count) { booked.ship.moves = count }
  Delay { quay: state.current_quay(), id, booked, ready, current }.remedies(state)
}

// Options aren't stored. Each is named by a hash of all that it would change, both as it is now and
// as it would be, so a planner either gets just what they were shown, or is refused.
fn option_id(state: State, viewer: Viewer, late: Booking, arrives: Moment, remedy: Remedy) -> Text {
  others = remedy.others.map((id, _) => state.booking(viewer, id))
  codec.hex(sha256.sha256("{late} {others} {arrives} {remedy}")[..16])
}

// What an option would do to one ship. `hours_late` compares its departure with the booked one.
data Outcome {
  id: Text,
  ship: Text,
  from_m: Int,
  berths: Text,
  departs: Text,
  hours_late: Int,
  cranes_per_hour: List<Int>,
}

fn outcome(id: Str, booking: Booking, stay: Stay) -> Outcome {
  Outcome {
    id,
    ship: booking.ship_name,
    from_m: stay.from_m,
    berths: hours.local_start(stay.berths),
    departs: hours.local_start(stay.departs()),
    hours_late: stay.departs() - booking.stay.departs(),
    cranes_per_hour: stay.gangs.map(gang => gang?.size() else 0),
  }
}

data OptionView {
  id: Text,
  kind: Kind,
  late_ship: Outcome,
  lender: Outcome?,
  pushed: List<Outcome>?,
}

data Options is Json { options: List<OptionView> }
data NewArrival is http.Query { arrives: time.Timestamp, moves: Moves? = none }

fn compare(planner: Planner, request: Request, id: Str, new: NewArrival) -> Options {
  (arrives, now) = (new.arrives.moment(), Clock.now())
  database.read(request, state => {
    viewer = access.as_planner(planner)
    booking = state.booking(viewer, id)
    options = remedies_for(state, id, booking, arrives, new.moves, now).map(remedy => {
      others = remedy.others.map(
        (other_id, stay) => outcome(other_id, state.booking(viewer, other_id), stay)
      )

      OptionView {
        id: option_id(state, viewer, booking, arrives, remedy),
        kind: remedy.kind,
        late_ship: outcome(id, booking, remedy.stay),
        lender: if remedy.kind == :borrow { others[0] } else { none },
        pushed: if remedy.kind == :push { others } else { none },
      }
    })

    Options { options }
  })
}

data Choice is Json { arrives: time.Timestamp, moves: Moves? = none, option: Text }

fn reschedule(planner: Planner, request: Request, id: Str, choice: Choice) -> Response {
  arrives = choice.arrives.moment()
  database.write(request, planner, (state, tx) => {
    viewer = access.as_planner(planner)
    _ = take_option(edit state, viewer, id, arrives, choice.moves, choice.option, tx.now)
    http.json_of(200, views.booking_view(id, state.booking(viewer, id)))
  })
}

// Returns the remedy that the option stood for.
fn take_option(
  edit state: State,
  viewer: Viewer,
  id: Str,
  arrives: Moment,
  moves: Moves?,
  option: Str,
  now: Moment,
) -> Remedy {
  claim if succeeds {
    (old state).saved(id) is some(was)
      and now.micros() < (was.stay.berths + was.stay.gangs.size + 72) * 3_600_000_000
      and state.saved(id)
        == Booking { ..was, arrives, stay: result.stay, promised_departs: result.stay.departs() }
  }

  // Each other ship in the option gets the stay that it names, and no other booking changes.
  claim if succeeds {
    every other_id: Text {
      if other_id != id {
        if result.others.get(other_id) is some(stay) {
          (old state).saved(other_id) is some(was)
            and state.saved(other_id) == Booking { ..was, stay }
        } else {
          state.saved(other_id) == (old state).saved(other_id)
        }
      }
    }
  }

  // No other booking is lost, or changes by more than that kind of option may change it.
  claim if succeeds {
    every other_id: Text {
      if other_id != id and (old state).saved(other_id) is some(was) {
        state.saved(other_id) is some(kept)
          and (kept == was
            or (result.kind == :borrow and only_lends(was, kept, (old state).first_open_hour(now)))
            or (result.kind == :push and only_pushed(was, kept, (old state).current_hour(now))))
      }
    }
  }

  // What an agent relies on. This calls none of the tests in changes.stet.
  claim if succeeds {
    every other_id: Text {
      if other_id != id
          and (old state).saved(other_id) is some(was)
          and state.saved(other_id) is some(kept)
          and kept != was {
        not was.firm
          and now.micros() < (was.stay.berths + was.stay.gangs.size) * 3_600_000_000
          and kept.promised_departs == was.promised_departs
          and kept.stay.berths + kept.stay.gangs.size <= was.promised_departs + 24
          and if result.kind == :push { now.micros() < was.stay.berths * 3_600_000_000 }
      }
    }
  }

  // The late ship gets the count that was given, if any. Nothing else about any ship changes.
  claim if succeeds {
    every any_id: Text {
      if any_id == id and moves is some(count) and (old state).saved(id) is some(was) {
        state.saved(id)?.stay.ship == Ship { ..was.stay.ship, moves: count }
      } else {
        state.saved(any_id)?.stay.ship == (old state).saved(any_id)?.stay.ship
      }
    }
  }

  claim if succeeds and (old state).keeps_ships_apart() { state.keeps_ships_apart() }

  booking = state.booking(viewer, id)
  offered = remedies_for(state, id, booking, arrives, moves, now)
  remedy = offered.first_where(offer => option_id(state, viewer, booking, arrives, offer) == option)
    else fail error.conflict(
      "that option is no longer on offer, so compare again",
      code: "stale_option",
    )

  // The late ship's old stay goes first, since the others' new ones may use its space and cranes.
  others = with_new_stays(state, viewer, remedy.others)
  state.remove_booking(id)
  state.replace_bookings(others)

  rescheduled = Booking {
    ..booking,
    arrives,
    stay: remedy.stay,
    promised_departs: remedy.stay.departs(),
  }

  state.put_booking(id, rescheduled)
  remedy
}

// The saved bookings with these ids, as they'd be with these stays.
fn with_new_stays(state: State, viewer: Viewer, stays: Map<Text, Stay>) -> Map<Text, Booking> {
  claim if succeeds {
    every id: Text {
      if stays.get(id) is some(stay) {
        state.saved(id) is some(was)
          and berths_after_arriving(was.arrives, was.stay.berths)
          and result.get(id) == Booking { ..was, stay }
      } else {
        not result.has(id)
      }
    }
  }

  var changed = Map<Text, Booking>()
  for id, stay in stays {
    was = state.booking(viewer, id)

    // The rules never let such a booking be saved, but their proof starts from any rows at all.
    if not berths_after_arriving(was.arrives, was.stay.berths) {
      panic("a saved ship berths before it arrives")
    }

    changed[id] = Booking { ..was, stay }
  }

  changed
}
