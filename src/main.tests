// Scenes that try all of the routes at once. Those about one subject are in scenes/.
import server/access_test { Customer }
import server/request_search
import server/scenarios { anonymous, as_user }
import server/two_worlds
import ./scenes/helpers {
  admin, agent, book, change_password, cranes_of, enter, on_day, planner, refusal, set_firm,
  set_moves, take_option, with_open_quay,
}

with scenarios

// ## What an agent can learn of others

test "an agent can't tell that another has booked, except by asking for the same hours" {
  two_worlds.run(
    with_open_quay,
    worlds => {
      (ann, bo) = (agent("ann"), agent("bo"))
      _ = book(bo, on_day(1, "08:00"), 200, 900, 10)
      _ = worlds.secretly(
        owner: ann,
        outsiders: [bo, anonymous()],
        () => book(ann, on_day(1, "12:00"), 600, 1_500, 360),
      )

      _ = book(bo, on_day(1, "13:00"), 600, 1_500, 360)
      expect change_password(bo, "ann password", "a new secret").status() == 403
      worlds.also_get(["/bookings?departs_after=2027-01-01T00:00:00Z"])
    },
    except: ["POST /bookings", "PUT /bookings/:id/moves"],
  )
}

test "asking for the same hours shows only the space and cranes that are taken" {
  two_worlds.run(with_open_quay, worlds => {
    (ann, bo, cy) = (agent("ann"), agent("bo"), agent("cy"))
    _ = worlds.secretly_either(
      owner: planner(),
      outsiders: [bo, anonymous()],
      () => book(ann, on_day(1, "12:00"), 600, 1_500, 360),
      () => book(cy, on_day(1, "11:20"), 600, 1_700, 331),
    )

    expect book(bo, on_day(1, "12:00"), 600, 1_500, 360).text_at("berths") == on_day(1, "13:00")

    // One would stay on at that ship's place, and the other beside it.
    ahead = book(bo, on_day(1, "11:00"), 600, 1_500, 30)
    expect refusal(set_moves(bo, ahead, 361)) == (409, "no_room")
    beside = book(bo, on_day(1, "10:00"), 200, 900, 30)
    expect cranes_of(set_moves(bo, beside, 450))[2] == 0
    expect change_password(bo, "ann password", "a new secret").status() == 403
  })
}

test "a cursor from a planner's list shows an agent nothing of the others" {
  with_open_quay(() => {
    (ann, bo) = (agent("ann"), agent("bo"))
    for _ in 0..101 { _ = book(ann, on_day(1, "08:00"), 200, 900, 10) }
    for client in [ann, planner()] {
      page = bo.get("/bookings?from={client.get("/bookings").text_at("next")}")
      expect page.body == `{"bookings":[]}`
    }
  })
}

// ## Every route, for every caller

fn set_up_agent(name: Str) -> Customer {
  password = "{name} password"
  owner = as_user(name).with_login(change_password(agent(name), password, password))
  spare = enter("/login", name)
  booked = book(owner, on_day(1, "08:00"), 300, 900, 900)
  expect take_option(booked, on_day(1, "10:00"), "wait").status() == 200
  expect set_firm(planner(), booked, true).status() == 200
  expect set_moves(owner, booked, 930).status() == 200
  Customer {
    people: [owner],
    staff: [planner(), admin()],
    staff_only: [
      "/members/*", "PUT /quay", "/quay/plan", "/bookings/:id/options", "/bookings/:id/reschedule",
      "/bookings/:id/firm",
    ],
    refused: [
      (enter("/join", "{name}-pending"), "/* except /join /login /logout /password /healthz"),
    ],
    leavers: [(spare, spare.new_request("POST", "/logout", ""))],
  }
}

test "each route keeps agents apart" {
  set_time_limit(5m)
  access_test.run(with_open_quay, set_up_agent)
}

test "no sequence of requests breaks a rule or gets a 500" (seed: request_search.Seed) {
  request_search.run(with_open_quay, seed, set_up_agent)
}
