// Describing the quay, and the plan of what is along it.
import json
import tasks
import server/scenarios { anonymous, kill, move_clock, start, wait }
import ../quay { Quay, Section }
import ../samples { sample_quay }
import ./helpers {
  agent, all_bookings, book, book_kestrel, book_liner, cranes_of, describe_quay, id_of, on_day,
  open_quay, options_for, path_of, plan_at, planner, refusal, set_moves, texts_of, wait_until,
  with_open_quay, with_server,
}

with scenarios

// ## Describing the quay

test "only a planner describes the quay, and it survives a crash" {
  with_server(() => {
    (pat, quay) = (planner(), sample_quay())
    expect refusal(pat.get("/quay")) == (409, "no_quay")
    expect describe_quay(anonymous(), quay).status() == 401
    expect describe_quay(agent("ann"), quay).status() == 403
    expect describe_quay(pat, quay).status() == 200

    kill()
    start([])
    expect json.decode<Quay>(pat.get("/quay").body) == quay
  })
}

test "a quay that makes no sense is refused" {
  with_server(() => {
    (pat, body) = (planner(), json.encode(sample_quay()))
    expect pat.put("/quay", body.replace(`"to_m":400`, `"to_m":1000`)).status() == 400
    expect pat.put("/quay", body.replace(`"clearance_m":20`, `"clearance_m":0`)).status() == 400

    // 21 cranes that are 50 m apart just fit on 1,000 m.
    expect describe_quay(pat, Quay { ..sample_quay(), cranes: 21 }).status() == 200
    too_many = describe_quay(pat, Quay { ..sample_quay(), cranes: 22 })
    expect refusal(too_many) == (400, "rail_too_short")
  })
}

// ## Changing it under booked ships

test "the quay can't change in a way that endangers a ship, until that ship has left" {
  with_open_quay(() => {
    (pat, ann) = (planner(), agent("ann"))
    deep = book(ann, on_day(1, "08:00"), 290, 1_700, 180)
    expect book(ann, on_day(1, "08:00"), 290, 1_700, 30).int_at("from_m") == 710

    quay = sample_quay()
    harmful = [
      Quay { ..quay, under_keel_cm: 101 },
      Quay { ..quay, clearance_m: 21 },
      Quay { ..quay, moves_per_crane_hour: 29 },
      Quay { ..quay, cranes: 10 },
      Quay { ..quay, crane_spacing_m: 60 },
      Quay { ..quay, sections: [Section { to_m: 999, depth_cm: 1_800 }] },
    ]

    for changed in harmful {
      expect refusal(describe_quay(pat, changed)) == (409, "quay_in_use")
    }

    expect json.decode<Quay>(pat.get("/quay").body) == quay
    expect describe_quay(pat, Quay { ..quay, cranes: 13 }).status() == 200

    wait(15h)  // The ships are in port.
    expect describe_quay(pat, harmful[0]).status() == 409
    wait(1h)
    for changed in harmful { expect describe_quay(pat, changed).status() == 200 }

    expect ann.get(path_of(deep)).body == deep.body
  })
}

test "a crane can't be taken away until the ship that it has worked has left" {
  with_open_quay(() => {
    expect cranes_of(book_liner(agent("ann"), "06:00", 390)) == [12, 1]
    fewer = Quay { ..sample_quay(), cranes: 11 }
    wait_until(on_day(1, "07:30"))
    expect refusal(describe_quay(planner(), fewer)) == (409, "quay_in_use")
    wait_until(on_day(1, "08:00"))
    expect describe_quay(planner(), fewer).status() == 200
  })
}

test "a refused quay change names the ship in its way, in Singapore time" {
  with_open_quay(() => {
    id = id_of(book(agent("ann"), on_day(1, "09:00"), 290, 1_700, 180))
    refused = describe_quay(planner(), Quay { ..sample_quay(), under_keel_cm: 101 })
    expect refused.text_at("message")
      == `the ship that berths at 400 m at "2027-03-02T09:00:00+08:00" would no longer be safe`
        + " (booking {id})"
  })
}

test "a refused quay change gives the id of the booking in its way, and changes nothing" {
  with_open_quay(() => {
    deep = book(agent("ann"), on_day(1, "06:00"), 450, 1_500, 3_000)
    refused = describe_quay(planner(), Quay { ..sample_quay(), under_keel_cm: 400 })
    expect refusal(refused) == (409, "quay_in_use")
    expect refused.text_at("message").contains(id_of(deep))
    expect json.decode<Quay>(planner().get("/quay").body) == sample_quay()
  })
}

test "canceling just the bookings that are named lets a quay change through" {
  with_open_quay(() => {
    (pat, ann) = (planner(), agent("ann"))
    harmless = book(ann, on_day(1, "02:00"), 200, 900, 30)
    too_deep = book(ann, on_day(1, "20:00"), 200, 1_700, 30)
    too_close = book(ann, on_day(1, "09:00"), 200, 900, 30)
    beside = book(ann, on_day(1, "08:00"), 150, 900, 600)
    expect beside.int_at("from_m") == too_close.int_at("to_m") + 20

    stricter = Quay { ..sample_quay(), clearance_m: 21, under_keel_cm: 101 }
    for in_the_way in [too_close, too_deep] {
      expect describe_quay(pat, stricter).text_at("message").contains(id_of(in_the_way))
      expect pat.delete(path_of(in_the_way)).status() == 204
    }

    expect describe_quay(pat, stricter).status() == 200
    expect all_bookings(ann) == [harmless.body, beside.body]
  })
}

test "of a deep ship and a shallower quay that are asked for at once, just one is accepted" {
  with_open_quay(() => {
    (pat, ann) = (planner(), agent("ann"))
    shallow = Quay { ..sample_quay(), under_keel_cm: 101 }
    statuses = simulate(only: [], () => tasks.map_index(2, i => if i == 0 {
      book(ann, on_day(1, "08:00"), 200, 1_700, 10).status()
    } else {
      describe_quay(pat, shallow).status()
    }))

    expect statuses == [201, 409] or statuses == [409, 200]
  })
}

// ## The plan

test "a planner sees where each ship and crane is in an hour" {
  with_open_quay(() => {
    ann = agent("ann")
    deep = book(ann, on_day(1, "08:00"), 400, 1_500, 270)
    feeder = book(ann, on_day(1, "08:00"), 100, 900, 60)

    plan = plan_at(on_day(1, "08:59"))
    expect plan.text_at("starts") == on_day(1, "08:00")
    expect plan.text_at("ships.0.id") == id_of(feeder)
    expect plan.text_at("cranes.0.booking_id") == id_of(feeder)
    expect plan.json_at("cranes.2") == `{"crane":3,"at_m":100}`
    expect plan.text_at("cranes.11.booking_id") == id_of(deep)
      and plan.int_at("cranes.11.at_m") == 800

    expect plan_at("2027-03-02T01:00:00Z").int_at("ships.size") == 0
    expect refusal(plan_at("2027-01-01T00:00:00Z")) == (400, "in_the_past")
  })
}

test "the plan is for this hour by default, and describing the quay again hides the earlier ones" {
  with_open_quay(() => {
    (pat, kestrel) = (planner(), book_kestrel(agent("ann")))
    wait_until(on_day(1, "07:30"))
    present = pat.get("/quay/plan")
    expect texts_of(present, ["starts", "ships.0.id"]) == [on_day(1, "07:00"), id_of(kestrel)]
    expect plan_at(on_day(1, "06:00")).text_at("ships.0.id") == id_of(kestrel)

    expect describe_quay(pat, sample_quay()).status() == 200
    expect refusal(plan_at(on_day(1, "06:00"))) == (400, "in_the_past")
    expect pat.get("/quay/plan").body == present.body
  })
}

// ## A clock that's wrong

test "a stay that had ended when the quay changed is still over if the clock is set back" {
  with_open_quay(() => {
    (pat, ann) = (planner(), agent("ann"))
    deep = book(ann, on_day(1, "08:00"), 200, 1_700, 10)
    wait(20h)  // It's 13:00.
    expect describe_quay(pat, Quay { ..sample_quay(), under_keel_cm: 200 }).status() == 200

    // Its place is too shallow now, so waiting for it mustn't be offered.
    move_clock(-10h)
    expect options_for(deep, on_day(1, "20:00")).kinds().is_empty()
    expect refusal(ann.delete(path_of(deep))) == (409, "departed")
    expect refusal(set_moves(ann, deep, 20)) == (409, "departed")
    expect refusal(book(ann, on_day(1, "12:00"), 200, 900, 10)) == (400, "in_the_past")
    expect book(ann, on_day(1, "13:00"), 200, 900, 10).status() == 201
  })
}

test "after a quay change by a fast clock, describing the quay again checks the ships anew" {
  with_open_quay(() => {
    (pat, ann) = (planner(), agent("ann"))
    deep = book(ann, on_day(1, "08:00"), 200, 1_700, 10)
    shallow = Quay { ..sample_quay(), under_keel_cm: 200 }
    move_clock(48h)
    expect describe_quay(pat, shallow).status() == 200

    move_clock(-48h)
    expect refusal(book(ann, on_day(1, "08:00"), 600, 1_500, 10)) == (400, "in_the_past")
    expect refusal(describe_quay(pat, shallow)) == (409, "quay_in_use")
    open_quay()
    expect book(ann, on_day(1, "08:00"), 600, 1_500, 10).text_at("berths")
      == deep.text_at("departs")
  })
}
