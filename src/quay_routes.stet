// The routes by which a planner describes the quay, and sees what is along it.
import error
import json { Json }
import time
import server/http { Request, Response }
import server/verbs { Verbs }
import ./access { Agent, Planner, Viewer }
import ./hours
import ./safety_proofs { works }
import ./quay { Quay }
import ./rail { are_in_rail_order, PlacedCrane }
import ./state { database, State }
import ./stay { Hour }
import ./views { BookingView }

pub fn add_routes(edit router: http.Router<Text>) {
  router.read("GET /quay", show)

  // allow(mass-assignment): a planner is meant to set every field of the quay.
  router.write("PUT /quay", describe)
  router.read("GET /quay/plan", show_plan)
}

fn show(_: Agent) -> Quay { database.state().current_quay() }

fn describe(planner: Planner, request: Request, quay: Quay) -> Response {
  database.write(request, planner, (state, tx) => {
    state.set_quay(quay, hours.containing(tx.now))
    http.json_of(200, quay)
  })
}

data When is http.Query { at: time.Timestamp? = none }

data Plan is Json { starts: Text, ships: List<BookingView>, cranes: List<PlacedCrane> }

fn show_plan(planner: Planner, request: Request, when: When) -> Plan {
  hour = hours.containing(when.at?.moment() else Clock.now())
  database.read(request, state => plan_for(state, access.as_planner(planner), hour))
}

// The ships and cranes in one hour, in order along the quay.
fn plan_for(state: State, viewer: Viewer, hour: Hour) -> Plan {
  // rules.stet proves that the saved state is always safe.
  claim if state.is_safe() and succeeds {
    state.quay is some(quay) and are_in_rail_order(quay, result.cranes)
  }

  // A crane is shown as working a ship just if it's booked for that ship, and then stands over it.
  claim if state.is_safe() and succeeds {
    every placed in result.cranes {
      every id: Text {
        if state.saved(id) is some(booking) and works(booking.stay, hour, placed.crane) {
          placed.booking_id == id and booking.stay.from_m <= placed.at_m <= booking.stay.to_m()
        } else {
          placed.booking_id != id
        }
      }
    }
  }

  quay = state.current_quay()
  error.check(
    hour >= state.quay_since,
    "the quay has been described anew since then",
    code: "in_the_past",
  )

  in_port = state.in_port(hour)
  Plan {
    starts: hours.local_start(hour),
    ships: in_port.map(((id, _)) => views.summary(id, state.booking(viewer, id))),
    cranes: rail.place_cranes(quay, in_port, hour),
  }
}
