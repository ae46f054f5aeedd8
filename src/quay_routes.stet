// The routes by which a planner describes the quay, and sees what is along it.
import error
import json { Json }
import time
import server/http { Request, Response }
import server/verbs { Verbs }
import ./access { Agent, Planner }
import ./hours
import ./quay { Quay }
import ./rail
import ./state { database }
import ./views { BookingView }

pub fn add_routes(edit router: http.Router<Text>) {
  router.read("GET /quay", show)

  // allow(mass-assignment): a planner is meant to set every field of the quay.
  router.write("PUT /quay", describe)
  router.read("GET /quay/plan", show_plan)
}

fn show(_: Agent) -> Quay { database.state().current_quay() }

fn describe(planner: Planner, request: Request, quay: Quay) -> Response {
  database.write(request, planner, (state, tx) => {
    state.set_quay(quay, hours.containing(tx.now))
    http.json_of(200, quay)
  })
}

data When is http.Query { at: time.Timestamp? = none }

// An idle crane has no booking.
data CraneView { crane: Int, at_m: Int, booking_id: Text? }
data Plan is Json { starts: Text, ships: List<BookingView>, cranes: List<CraneView> }

// The ships and cranes in one hour, in order along the quay.
fn show_plan(planner: Planner, request: Request, when: When) -> Plan {
  hour = hours.containing(when.at?.moment() else Clock.now())
  database.read(request, state => {
    quay = state.current_quay()
    error.check(
      hour >= state.quay_since,
      "the quay has been described anew since then",
      code: "in_the_past",
    )

    in_port = state.stays_during(hour, hour + 1).sorted_by(((_, stay)) => stay.from_m)
    cranes = List.filled_by(quay.cranes, i => {
      crane = i + 1
      worked = in_port.first_where(
        ((_, stay)) => stay.gang_at(hour) is some(gang) and gang.first <= crane <= gang.last
      )
      CraneView {
        crane,
        at_m: rail.crane_position(quay, in_port, hour, crane),
        booking_id: worked?.0,
      }
    })

    viewer = access.as_planner(planner)
    ships = in_port.map(((id, _)) => views.summary(id, state.booking(viewer, id)))
    Plan { starts: hours.local_start(hour), ships, cranes }
  })
}
