// Making a booking firm, so that no other ship changes it.
import server/scenarios { kill, start, wait }
import ../observer { Seen }
import ./helpers {
  admin, agent, book_kestrel, offer_a_loan, on_day, options_for, path_of, planner, refusal,
  reschedule, seen, set_firm, take_option, with_open_quay,
}

with scenarios

test "a firm ship doesn't lend until a planner clears that" {
  with_open_quay(() => {
    (pat, ann) = (planner(), agent("ann"))
    (late, neighbor, choice) = offer_a_loan(ann)
    expect neighbor.json_at("firm") == "false" and set_firm(ann, neighbor, true).status() == 403

    firm = set_firm(pat, neighbor, true)
    expect firm.status() == 200 and seen(firm) == Seen { ..seen(neighbor), firm: true }
    expect options_for(late, on_day(1, "10:00")).kinds() == ["wait", "move"]
    expect refusal(reschedule(late, choice, by: pat)) == (409, "stale_option")

    kill()
    start([])
    expect options_for(late, on_day(1, "10:00")).kinds() == ["wait", "move"]
    expect ann.get(path_of(neighbor)).body == firm.body
    expect ann.get("/bookings").json_at("bookings.1.firm") == "true"

    expect set_firm(pat, neighbor, false).body == neighbor.body
    options = options_for(late, on_day(1, "10:00"))
    expect options.kinds() == ["wait", "move", "borrow"]
    expect reschedule(late, options.choice("borrow")).status() == 200
    lent = ann.get(path_of(neighbor))
    expect lent.text_at("departs") == on_day(1, "19:00")
      and lent.text_at("promised_departs") == on_day(1, "18:00")
  })
}

test "a booking can be made firm until its stay has ended" {
  with_open_quay(() => {
    (pat, ann) = (planner(), agent("ann"))
    booked = book_kestrel(ann)
    expect pat.put("/bookings/nothing/firm", `{"firm":true}`).status() == 404
    expect pat.put("{path_of(booked)}/firm", each(`{}`, `{"firm":null}`, `{"firm":"yes"}`)).status()
      == 400

    wait(14h)  // It's in its last hour.
    firm = set_firm(admin(), booked, true)
    expect firm.json_at("firm") == "true" and set_firm(pat, booked, true).body == firm.body

    wait(1h)
    for wanted in [true, false] {
      refused = set_firm(pat, booked, wanted)
      expect refusal(refused) == (409, "departed")
    }

    expect ann.get(path_of(booked)).body == firm.body
  })
}

test "a firm ship can be rescheduled by any option, stays firm, and can be canceled" {
  with_open_quay(() => {
    ann = agent("ann")
    (late, _, _) = offer_a_loan(ann)
    expect set_firm(planner(), late, true).status() == 200
    expect take_option(late, on_day(1, "10:00"), each("wait", "move", "borrow")).json_at("firm")
      == "true"
    expect ann.delete(path_of(late)).status() == 204
  })
}
