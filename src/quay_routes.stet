// The routes by which a planner describes the quay.
import error
import server/http { Request, Response }
import server/verbs { Verbs }
import ./access { Agent, Planner }
import ./hours
import ./quay { Quay }
import ./state { database }

pub fn add_routes(edit router: http.Router<Text>) {
  router.read("GET /quay", show)

  // allow(mass-assignment): a planner is meant to set every field of the quay.
  router.write("PUT /quay", describe)
}

fn show(_: Agent) -> Quay { database.state().current_quay() }

fn describe(planner: Planner, request: Request, quay: Quay) -> Response {
  error.check(
    quay.has_room_for_cranes(),
    "the cranes don't fit on the rail",
    code: "rail_too_short",
  )
  database.write(request, planner, (state, tx) => {
    state.set_quay(quay, hours.containing(tx.now))
    http.json_of(200, quay)
  })
}
