// The routes by which agents book their ships and correct them, and a planner makes a booking firm.
import error
import json { Json }
import time
import server/http { Created, Reply, Request, Response }
import server/verbs { Verbs }
import ./access { Agent, Planner, Viewer }
import ./arrivals
import ./changes { only_corrected }
import ./hours
import ./planning
import ./quay { Centimeters, Length }
import ./state { Booking, database, ShipName, State }
import ./stay { crane_hours, Hour, longest_visit, Moves, Ship, Stay }
import ./views { booking_view, BookingView }

const most_open_bookings = 2_000  // for each agent

pub fn add_routes(edit router: http.Router<Text>) {
  router.write("POST /bookings", book)
  router.read("GET /bookings/:id", show)
  router.read("GET /bookings", list)
  router.write("DELETE /bookings/:id", cancel)
  router.write("PUT /bookings/:id/moves", set_moves)
  router.write("PUT /bookings/:id/firm", set_firm)
}

data NewBooking is Json {
  ship: ShipName,
  arrives: time.Timestamp,
  length_m: Length,
  depth_cm: Centimeters,
  moves: Moves,
}

// The stay is planned inside the change, so two requests can't be given the same space.
fn book(agent: Agent, request: Request, new: NewBooking) -> Response {
  ship = Ship { length_m: new.length_m, depth_cm: new.depth_cm, moves: new.moves }
  arrives = new.arrives.moment()
  database.write(request, agent.caller, (state, tx) => {
    if state.open_bookings(tx.user_id, hours.containing(tx.now)) >= most_open_bookings {
      fail error.conflict(
        "you already have {most_open_bookings} open bookings",
        code: "too_many_bookings",
      )
    }

    stay = plan(state, ship, arrivals.ready_when_booked(state, arrives, tx.now))
    booking = Booking {
      agent_id: tx.user_id,
      ship_name: new.ship,
      arrives,
      stay,
      promised_departs: stay.departs(),
    }

    id = tx.new_id()
    state.add_booking(id, booking)
    Created(booking_view(id, booking)).respond()
  })
}

fn plan(state: State, ship: Ship, ready: Hour) -> Stay {
  places = planning.places_for(state.current_quay(), ship)
  if places.is_empty() {
    fail error.conflict("no part of the quay is long and deep enough", code: "does_not_fit")
  }

  planning.soonest_stay(state.timetable(ready), ship, places)
    else fail error.conflict("the ship couldn't finish within 30 days of arriving", code: "no_room")
}

fn show(agent: Agent, id: Str) -> BookingView {
  booking_view(id, database.state().booking(access.as_agent(agent), id))
}

data Wanted is http.Query { departs_after: time.Timestamp? = none, from: Text = "" }
data BookingPage is Json { bookings: List<BookingView>, next: Text? }

fn list(agent: Agent, request: Request, wanted: Wanted) -> BookingPage {
  after = hours.containing(wanted.departs_after?.moment() else Clock.now())
  database.read(request, state => {
    page = state.booking_page(access.as_agent(agent), after, wanted.from)
    BookingPage {
      bookings: page.items.map(((id, booking)) => views.summary(id, booking)),
      next: page.next,
    }
  })
}

fn cancel(agent: Agent, request: Request, id: Str) -> Response {
  database.write(request, agent.caller, (state, tx) => {
    viewer = access.as_agent(agent)
    check_can_cancel(viewer, state.booking(viewer, id).stay, state.current_hour(tx.now))
    state.remove_booking(id)
    http.empty(204)
  })
}

// Once its stay has begun, a ship may be lying there, so only a planner can free its place.
fn check_can_cancel(viewer: Viewer, stay: Stay, current: Hour) {
  check_not_departed(stay, current)
  if current >= stay.berths and not viewer.is_planner() {
    fail error.conflict("the stay has begun, so only a planner can cancel it", code: "berthed")
  }
}

data Correction is Json { moves: Moves }

fn set_moves(agent: Agent, request: Request, id: Str, wanted: Correction) -> Response {
  database.write(request, agent.caller, (state, tx) => {
    viewer = access.as_agent(agent)
    correct_count(edit state, viewer, id, wanted.moves, tx.now)
    http.json_of(200, booking_view(id, state.booking(viewer, id)))
  })
}

fn correct_count(edit state: State, viewer: Viewer, id: Str, moves: Moves, now: Moment) {
  // The booking gets this count, and keeps all else but its cranes and its promise.
  claim if succeeds {
    (old state).saved(id) is some(was)
      and state.saved(id) is some(kept)
      and (was.agent_id == viewer.id or viewer.role >= access.planner_role)
      and now.micros() < was.stay.berths * 3_600_000_000
      and kept.stay.ship.moves == moves
      and if moves == was.stay.ship.moves {
        kept == was
      } else {
        only_corrected(was, kept, (old state).current_hour(now))
      }
  }

  // What agents rely on. These call none of the tests in changes.stet. No other booking changes,
  // the ship has cranes for its count, and it's as far behind its promise as it was.
  claim every other_id: Text {
    if fails or other_id != id { state.saved(other_id) == (old state).saved(other_id) }
  }

  claim if succeeds and (old state).is_safe() {
    (old state).saved(id) is some(was)
      and state.saved(id) is some(kept)
      and state.quay is some(quay)
      and crane_hours(kept.stay.gangs) * quay.moves_per_crane_hour >= moves
      and kept.stay.berths + kept.stay.gangs.size - kept.promised_departs
        == was.stay.berths + was.stay.gangs.size - was.promised_departs
  }

  booking = state.booking(viewer, id)
  (booked, current) = (booking.stay, state.current_hour(now))
  check_not_departed(booked, current)
  if current >= booked.berths { fail error.conflict("the stay has begun", code: "berthed") }

  // Planning it again could give it other cranes, if a neighbor has gone since.
  if moves == booked.ship.moves { return }

  others = state.stays_during(booked.berths, booked.berths + longest_visit)
    .filter_map(((other_id, other)) => if other_id == id { none } else { other })
  stay = planning.stay_with_moves(state.current_quay(), booked, moves, others)
    else fail error.conflict(
      "the ship couldn't finish before its place is needed, or within 30 days of berthing",
      code: "no_room",
    )

  promised_departs = booking.promised_departs + (stay.departs() - booked.departs())
  state.put_booking(id, Booking { ..booking, stay, promised_departs })
}

data Firmness is Json { firm: Bool }

fn set_firm(planner: Planner, request: Request, id: Str, wanted: Firmness) -> Response {
  database.write(request, planner, (state, tx) => {
    viewer = access.as_planner(planner)
    check_not_departed(state.booking(viewer, id).stay, state.current_hour(tx.now))
    state.set_firm(id, wanted.firm)
    http.json_of(200, booking_view(id, state.booking(viewer, id)))
  })
}

fn check_not_departed(stay: Stay, current: Hour) {
  if current >= stay.departs() { fail error.conflict("the stay is over", code: "departed") }
}
