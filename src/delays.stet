// The routes by which a planner compares the options for a late ship, and takes one.
import json { Json }
import time
import server/http { Request, Response }
import server/verbs { Verbs }
import ./access { Planner }
import ./remedies { remedies_for }
import ./rescheduling { option_id, take_option }
import ./state { database }
import ./stay { Moves }
import ./views { OptionView }

pub fn add_routes(edit router: http.Router<Text>) {
  router.read("GET /bookings/:id/options", compare)
  router.write("POST /bookings/:id/reschedule", reschedule)
}

data Options is Json { options: List<OptionView> }
data NewArrival is http.Query { arrives: time.Timestamp, moves: Moves? = none }

fn compare(planner: Planner, request: Request, id: Str, new: NewArrival) -> Options {
  (arrives, now) = (new.arrives.moment(), Clock.now())
  database.read(request, state => {
    viewer = access.as_planner(planner)
    booking = state.booking(viewer, id)
    options = remedies_for(state, id, booking, arrives, new.moves, now).map(remedy => {
      option = option_id(state, viewer, booking, arrives, remedy)
      views.option_view(state, viewer, id, remedy, option)
    })

    Options { options }
  })
}

data Choice is Json { arrives: time.Timestamp, moves: Moves? = none, option: Text }

fn reschedule(planner: Planner, request: Request, id: Str, choice: Choice) -> Response {
  arrives = choice.arrives.moment()
  database.write(request, planner, (state, tx) => {
    viewer = access.as_planner(planner)
    _ = take_option(edit state, viewer, id, arrives, choice.moves, choice.option, tx.now)
    http.json_of(200, views.booking_view(id, state.booking(viewer, id)))
  })
}
