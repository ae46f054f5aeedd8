// Joining, being let in and being set back.
import tasks
import server/scenarios { TestClient, power_loss, start, wait }
import ../access { Role }
import ../main
import ../samples { sample_quay }
import ./helpers {
  plan_at, account, admin, admin_settings, agent, all_bookings, book, book_kestrel, Choice,
  describe_quay, enter, join_as, offer_a_loan, on_day, options_for, path_of, planner,
  planner_settings, put_role, reschedule, set_firm, set_moves, set_role, with_open_quay,
  with_server,
}

with scenarios

// ## Letting people in

test "someone who joins can do nothing until a planner lets them in" {
  with_open_quay(() => {
    ann = enter("/join", "ann")
    expect ann.get("/quay").status() == 403
    expect set_role(ann, "ann", "agent").status() == 403

    expect set_role(planner(), "ann", "agent").status() == 204
    expect ann.get("/quay").status() == 200
    expect ann.get("/members").status() == 403

    expect set_role(planner(), "ann", "pending").status() == 204
    expect ann.get("/quay").status() == 403
  })
}

test "a planner can't demote another" {
  with_server(() => {
    quinn = join_as("quinn", "planner")
    expect account("quinn", quinn).role == "planner"
    expect set_role(quinn, "pat", "agent").status() == 403
    expect quinn.put("/members/nobody/role", `{"role":"agent"}`).status() == 404
  })
}

// ## Admins

test "an admin sets a planner back, who keeps their token and their booking" {
  with_open_quay(() => {
    sam = join_as("sam", "planner")
    booked = book_kestrel(sam)
    expect set_role(planner(), "sam", "agent").status() == 403
    expect set_role(admin(), "sam", "agent").status() == 204

    expect describe_quay(sam, sample_quay()).status() == 403
    expect options_for(booked, on_day(1, "10:00"), by: sam).reply.status() == 403
    expect sam.get(path_of(booked)).body == booked.body
  })
}

test "only an admin makes a planner" {
  with_server(() => {
    (pat, sam) = (planner(), enter("/join", "sam"))
    expect set_role(pat, "sam", "planner").status() == 403 and account("sam", pat).role == "pending"
    expect set_role(pat, "sam", "agent").status() == 204
    expect set_role(pat, "sam", "planner").status() == 403 and sam.get("/members").status() == 403
    expect set_role(admin(), "sam", "planner").status() == 204
    expect sam.get("/members").status() == 200
  })
}

test "a planner who's set back has no second account to cancel bookings with" {
  with_open_quay(() => {
    (booked, spare) = (book_kestrel(agent("ann")), agent("patricia"))
    _ = set_role(planner(), "patricia", "planner")
    expect set_role(admin(), "pat", "agent").status() == 204
    expect spare.delete(path_of(booked)).status() == 404
  })
}

test "an admin can do what a planner can" {
  with_server(() => {
    ada = admin()
    expect account("ada", ada).role == "admin"
    expect describe_quay(ada, sample_quay()).status() == 200

    own = book_kestrel(ada)
    other = book(agent("ann"), on_day(1, "20:00"), 300, 900, 360)
    expect ada.get("/bookings").int_at("bookings.size") == 2
    expect plan_at(on_day(1, "20:00"), by: ada).text_at("ships.0.ship") == "ann star"
    for booked in [own, other] {
      options = options_for(booked, "2027-03-02T02:00:00Z", by: ada)
      choice = Choice { ..options.choice("wait"), arrives: on_day(1, "10:00") }
      expect reschedule(booked, choice, by: ada).text_at("arrives") == on_day(1, "10:00")
    }

    wait(19h)  // Ann's ship berthed at 12:00, after the admin's own.
    expect ada.delete(path_of(other)).status() == 204
  })
}

// Who may give which role to whom. Nobody may change their own.
table may_set_role(by: Role, was: Role, new: Role) -> Bool {
  _        | _                  | :admin             => false
  _        | :admin             | _                  => false
  :admin   | _                  | _                  => true
  :planner | :pending or :agent | :pending or :agent => true
  _        | _                  | _                  => false
}

// Only the settings can add an admin.
fn someone_with(role: Role, name: Str) -> TestClient {
  if role != :admin { return join_as(name, role.name) }

  start(["ADMIN_NAME={name}", "ADMIN_PASSWORD={name} password"])
  enter("/login", name)
}

test "each role can set just the roles that it should, and no request makes or changes an admin" {
  (by, was) = (each(Role.all), each(Role.all))
  with_server(() => {
    (caller, _) = (someone_with(by, "cy"), someone_with(was, "bo"))
    ada = admin()
    (cy, bo) = (account("cy", ada), account("bo", ada))
    for new in Role.all {
      expect put_role(caller, cy.id, new.name).status() == 403

      is_allowed = may_set_role(by, was, new)
      expect put_role(caller, bo.id, new.name).status() == if is_allowed { 204 } else { 403 }
      expect account("bo", ada).role == if is_allowed { new.name } else { was.name }
      expect account("cy", ada).role == by.name
      if is_allowed { expect put_role(ada, bo.id, was.name).status() == 204 }
    }
  })
}

test "an admin can be added to existing data, but not by promoting whoever has that name" {
  scenarios.run(main.main, settings: planner_settings, () => {
    (ann, _) = (agent("ann"), enter("/join", "bo"))
    before = planner().get("/members").body
    start(["ADMIN_NAME={each("pat", "ann", "bo")}", "ADMIN_PASSWORD=another password"])
    expect planner().get("/members").body == before and ann.get("/members").status() == 403

    start(admin_settings)
    expect ["pat", "ann", "bo", "ada"].map(name => account(name, admin()).role)
      == ["planner", "agent", "pending", "admin"]
  })
}

test "someone who's set back has none of a planner's powers, even after a restart" {
  (role, restarts) = (each("agent", "pending"), each(false, true))
  with_open_quay(() => {
    // The settings name Pat as a planner at every start.
    (pat, ada, quay) = (planner(), admin(), sample_quay())
    (late, neighbor, choice) = offer_a_loan(agent("ann"))
    own = book(pat, on_day(0, "18:00"), 200, 900, 600)
    keyed = pat.with_header("idempotency-key", "quay")
    expect describe_quay(keyed, quay).status() == 200
    wait(1h)  // Pat's own stay has begun.

    before = all_bookings(ada)
    expect set_role(ada, "pat", role).status() == 204
    if restarts {
      power_loss()
      start([])
    }

    for client in [pat, keyed, enter("/login", "pat")] {
      refused = [
        describe_quay(client, quay),
        client.get("/quay/plan"),
        client.get("/members"),
        put_role(client, account("ann", ada).id, "pending"),
        put_role(client, account("ann", ada).id, "planner"),
        put_role(client, account("pat", ada).id, "planner"),
        options_for(late, on_day(1, "10:00"), by: client).reply,
        reschedule(late, choice, by: client),
        set_firm(client, own, true),
      ]

      expect refused.all(reply => reply.status() == 403)
    }

    as_agent = [pat.get(path_of(neighbor)), pat.delete(path_of(neighbor)), pat.delete(path_of(own))]
    expect as_agent.map(reply => reply.status())
      == if role == "agent" { [404, 404, 409] } else { [403, 403, 403] }
    expect set_moves(pat, neighbor, 2_400).status() == if role == "agent" { 404 } else { 403 }
    if role == "agent" { expect all_bookings(pat) == [own.body] }
    expect all_bookings(ada) == before
  })
}

test "a planner who acts while being set back changes nothing once that's confirmed" {
  with_open_quay(() => {
    (pat, ada) = (planner(), admin())
    (booked, pat_id) =
      (book(agent("ann"), on_day(1, "08:00"), 200, 900, 10), account("pat", ada).id)
    replies = simulate(only: [], () => tasks.map_index(2, i => if i == 0 {
      pat.delete(path_of(booked))
    } else {
      expect put_role(ada, pat_id, "agent").status() == 204
      ada.get(path_of(booked))
    }))

    // Pat is refused with 403 if the role changed during the request, and 404 if before it.
    (canceled, seen) = (replies[0].status(), replies[1].status())
    expect (canceled, seen) is (204, 404) | (403, 200) | (404, 200)
    expect ada.get(path_of(booked)).status() == seen
  })
}

test "whatever fails, a planner who was confirmed to be set back stays so" {
  with_server(() => {
    (pat, ada) = (planner(), admin())
    pat_id = account("pat", ada).id
    reply = simulate(() => put_role(ada, pat_id, "agent"))
    role = account("pat", ada).role
    expect (role, pat.get("/members").status()) is ("planner", 200) | ("agent", 403)
    if reply.end is :status(204) { expect role == "agent" }
  })
}
