// Pushing back the ships that follow a late one.
import tasks
import server/scenarios { kill, start, wait }
import ../quay { Quay }
import ../samples { sample_quay }
import ./helpers {
  admin, agent, all_bookings, book, book_four_liners, book_liner, describe_quay, id_of,
  offer_a_loan, on_day, options_for, path_of, planner, refusal, reschedule, set_firm, take_option,
  times_of, with_open_quay,
}

with scenarios

// ## Which ships are pushed, and how far

test "a late ship pushes back the next, whose agent sees only their own booking change" {
  with_open_quay(() => {
    (ann, bob) = (agent("ann"), agent("bob"))
    (a, b) = (book_liner(ann, "06:00", 720), book_liner(bob, "08:00", 3_600))
    expect options_for(a, on_day(1, "18:00")).kinds() == ["wait"]

    options = options_for(a, on_day(1, "07:00"))
    expect options.outlines()
      == ["wait at 0 m, 18:00 to 20:00, [12, 12]", "push at 0 m, 07:00 to 09:00, [12, 12]"]
    expect options.pushed() == [(id_of(b), on_day(1, "09:00"), on_day(1, "19:00"))]
    expect options.reply.int_at("options.1.pushed.0.hours_late") == 1
    expect not options.reply.json_at("options.0").contains("pushed")
    expect bob.get(path_of(b)).body == b.body
    expect reschedule(a, options.choice("push")).status() == 200

    kill()
    start([])
    expect ann.get(path_of(a)).text_at("promised_departs") == on_day(1, "09:00")
    pushed = bob.get(path_of(b))
    expect ["arrives", "departs", "promised_departs"].map(field => pushed.text_at(field))
      == [on_day(1, "08:00"), on_day(1, "19:00"), on_day(1, "18:00")]
    expect bob.get(path_of(a)).status() == 404
    for reply in [pushed, bob.get("/bookings")] {
      expect not reply.contains(id_of(a)) and not reply.contains("ann star")
    }
  })
}

test "a pushed ship pushes the next in turn, and the option is stale once that one is canceled" {
  with_open_quay(() => {
    ann = agent("ann")
    (a, b, c, d) = book_four_liners(ann)
    options = options_for(a, on_day(1, "08:00"))
    expect options.outlines()
      == ["wait at 0 m, 20:00 to 22:00, [12, 12]", "push at 0 m, 08:00 to 10:00, [12, 12]"]
    expect options.pushed() == [
      (id_of(b), on_day(1, "10:00"), on_day(1, "20:00")),
      (id_of(c), on_day(1, "20:00"), on_day(1, "22:00")),
    ]

    expect ann.delete(path_of(c)).status() == 204
    refused = reschedule(a, options.choice("push"))
    expect refusal(refused) == (409, "stale_option")
    expect all_bookings(ann) == [a.body, b.body, d.body]
  })
}

test "a push goes around a firm ship" {
  with_open_quay(() => {
    pat = planner()
    (a, b, c, d) = book_four_liners(agent("ann"))
    expect set_firm(pat, c, true).status() == 200
    options = options_for(a, on_day(1, "08:00"))
    expect options.outlines().last() == "push at 0 m, 08:00 to 10:00, [12, 12]"
    expect options.pushed() == [
      (id_of(b), on_day(1, "20:00"), on_day(2, "06:00")),
      (id_of(d), on_day(2, "06:00"), on_day(2, "07:00")),
    ]

    expect set_firm(pat, c, false).status() == 200 and set_firm(pat, b, true).status() == 200
    expect refusal(reschedule(a, options.choice("push"))) == (409, "stale_option")
    again = options_for(a, on_day(1, "08:00"))
    expect again.outlines().last() == "push at 0 m, 18:00 to 20:00, [12, 12]"
    expect again.pushed() == [(id_of(c), on_day(1, "20:00"), on_day(1, "22:00"))]
  })
}

test "pushed ships that berth together are planned from the quay's start" {
  with_open_quay(() => {
    ann = agent("ann")
    a = book_liner(ann, "06:00", 720)
    feeders = List.filled_by(2, _ => book(ann, on_day(1, "08:00"), 200, 900, 600))
    expect feeders.map(feeder => (feeder.int_at("from_m"), feeder.text_at("departs")))
      == [(0, on_day(1, "12:00")), (250, on_day(1, "12:00"))]

    options = options_for(a, on_day(1, "07:00"))
    expect options.outlines().first() == "wait at 0 m, 12:00 to 14:00, [12, 12]"
    expect options.outlines().last() == "push at 0 m, 07:00 to 09:00, [12, 12]"
    expect options.pushed()
      == feeders.map(feeder => (id_of(feeder), on_day(1, "09:00"), on_day(1, "13:00")))
    expect options.first("push").pushed?.map(ship => ship.cranes_per_hour)
      == [[5, 5, 5, 5], [5, 5, 5, 5]]
  })
}

test "a push is listed after the other options, and leaves a neighbor's cranes alone" {
  with_open_quay(() => {
    ann = agent("ann")
    (late, neighbor, _) = offer_a_loan(ann)
    third = book(ann, on_day(1, "08:00"), 200, 900, 300)
    expect third.int_at("from_m") == 0 and third.text_at("departs") == on_day(1, "13:00")

    options = options_for(late, on_day(1, "10:00"))
    expect options.outlines() == [
      "wait at 0 m, 13:00 to 19:00, [2, 2, 2, 2, 2, 2]",
      "move at 300 m, 18:00 to 20:00, [7, 5]",
      "borrow at 0 m, 13:00 to 15:00, [6, 6]",
      "push at 0 m, 10:00 to 16:00, [2, 2, 2, 2, 2, 2]",
    ]

    expect options.pushed() == [(id_of(third), on_day(1, "16:00"), on_day(1, "20:00"))]
    expect options.reply.json_at("options.3.pushed.0.cranes_per_hour") == "[2,2,5,1]"
    expect reschedule(late, options.choice("push")).status() == 200
    expect times_of(third) == (on_day(1, "16:00"), on_day(1, "20:00"))
    expect ann.get(path_of(neighbor)).body == neighbor.body
  })
}

test "a ship that's in port can push, and a firm one stays firm" {
  with_open_quay(() => {
    (a, b, _, _) = book_four_liners(agent("ann"))
    expect set_firm(planner(), a, true).status() == 200
    wait(14h + 30m)  // It's 07:30.
    choice = options_for(a, on_day(1, "08:00")).choice("push")
    is_over = each(false, true)
    if is_over { wait(30m) }  // The next ship's stay has now begun.

    reply = reschedule(a, choice)
    if is_over {
      expect refusal(reply) == (409, "stale_option") and planner().get(path_of(b)).body == b.body
    } else {
      expect reply.json_at("firm") == "true"
        and times_of(b) == (on_day(1, "10:00"), on_day(1, "20:00"))
    }
  })
}

test "a pushed ship gets the crane hours that its moves need at the present rate" {
  with_open_quay(() => {
    (a, b, _, _) = book_four_liners(agent("ann"))
    faster = Quay { ..sample_quay(), moves_per_crane_hour: 60 }
    expect describe_quay(planner(), faster).status() == 200
    expect take_option(a, on_day(1, "08:00"), "push").status() == 200
    expect times_of(b) == (on_day(1, "09:00"), on_day(1, "14:00"))
  })
}

test "20 ships can be pushed, but not 21" {
  with_open_quay(() => {
    ann = agent("ann")
    clock = List.filled_by(23, hour => "{hour.zero_pad(2)}:00")
    ships = List.filled_by(21, i => book_liner(ann, clock[i], 360))
    expect options_for(ships[0], on_day(1, "01:00")).pushed() == List.filled_by(
      20,
      i => (id_of(ships[i + 1]), on_day(1, clock[i + 2]), on_day(1, clock[i + 3])),
    )

    _ = book_liner(ann, "21:00", 360)
    expect options_for(ships[0], on_day(1, "01:00")).outlines()
      == ["wait at 0 m, 22:00 to 23:00, [12]"]
  })
}

// ## The pushed ships' promises

test "however often a ship is pushed, it leaves within 24 hours of its promise" {
  with_open_quay(() => {
    ann = agent("ann")
    (a, b) = (book_liner(ann, "06:00", 720), book_liner(ann, "08:00", 3_600))
    expect take_option(a, on_day(1, "17:00"), "push").status() == 200
    expect times_of(b) == (on_day(1, "19:00"), on_day(2, "05:00"))
    expect take_option(a, on_day(2, "04:00"), "push").status() == 200
    expect times_of(b) == (on_day(2, "06:00"), on_day(2, "16:00"))

    expect options_for(a, on_day(2, "06:00")).pushed()
      == [(id_of(b), on_day(2, "08:00"), on_day(2, "18:00"))]
    expect options_for(a, on_day(2, "07:00")).outlines()
      == ["wait at 0 m, 16:00 to 18:00, [12, 12]"]
  })
}

test "the hours that a loan has cost a ship count against its promise" {
  with_open_quay(() => {
    ann = agent("ann")
    (late, lender, choice) = offer_a_loan(ann)
    expect reschedule(late, choice).status() == 200

    // The lender takes ten hours. It was promised 18:00, and now leaves at 19:00.
    ahead = book(ann, on_day(0, "18:00"), 450, 1_500, 300 * 14)
    expect times_of(ahead).1 == on_day(1, "08:00")
    expect take_option(ahead, on_day(1, "18:00"), "push").status() == 200
    expect times_of(lender) == (on_day(2, "08:00"), on_day(2, "18:00"))
    expect options_for(ahead, on_day(1, "19:00")).kinds() == ["wait"]
  })
}

// ## Stale pushes

test "a push is refused once a pushed ship's own booking has changed, even if it would end the same" {
  with_open_quay(() => {
    (a, b, _, _) = book_four_liners(agent("ann"))
    shown = options_for(a, on_day(1, "08:00"))

    // It still berths at 08:00.
    expect take_option(b, on_day(1, "07:30"), "wait").status() == 200
    expect options_for(a, on_day(1, "08:00")).pushed() == shown.pushed()
    expect refusal(reschedule(a, shown.choice("push"))) == (409, "stale_option")
  })
}

test "a push is refused once it would push one more ship, but not for a booking elsewhere" {
  with_open_quay(() => {
    ann = agent("ann")
    (a, _, _, _) = book_four_liners(ann)
    choice = options_for(a, on_day(1, "08:00")).choice("push")
    rival = book_liner(ann, "20:00", 360)
    expect refusal(reschedule(a, choice)) == (409, "stale_option")

    expect ann.delete(path_of(rival)).status() == 204
    _ = book_liner(ann, "23:00", 360)
    expect reschedule(a, choice).status() == 200
    expect refusal(reschedule(a, choice)) == (409, "stale_option")
  })
}

// ## Faults and races

test "whatever fails, a push changes all of its ships or none" {
  with_open_quay(() => {
    (pat, ann) = (planner(), agent("ann"))
    (a, b, c, d) = book_four_liners(ann)
    choice = options_for(a, on_day(1, "08:00")).choice("push")
    reply = simulate(() => reschedule(a, choice, by: pat))
    if all_bookings(ann) == [a.body, b.body, c.body, d.body] {
      expect reply.end is not :status(200)
    } else {
      expect [a, b, c, d].map(booked => times_of(booked).1)
        == ["10:00", "20:00", "22:00", "23:00"].map(clock => on_day(1, clock))
    }
  })
}

test "a ship that's made firm or canceled during a push is either pushed first or left alone" {
  cancels = each(false, true)
  with_open_quay(() => {
    (pat, ada, ann) = (planner(), admin(), agent("ann"))
    (a, b, c, _) = book_four_liners(ann)
    choice = options_for(a, on_day(1, "08:00")).choice("push")
    replies = simulate(only: [], () => tasks.map_index(2, i => if i == 0 {
      reschedule(a, choice, by: pat)
    } else if cancels {
      ann.delete(path_of(c))
    } else {
      set_firm(ada, c, true)
    }))

    is_taken = replies[0].status() == 200
    expect is_taken or refusal(replies[0]) == (409, "stale_option")
    expect times_of(b).0 == on_day(1, if is_taken { "10:00" } else { "08:00" })
    if cancels {
      expect replies[1].status() == 204 and ann.get(path_of(c)).status() == 404
    } else {
      expect ann.get(path_of(c)).body == replies[1].body
      expect times_of(c).0 == on_day(1, if is_taken { "20:00" } else { "18:00" })
    }
  })
}

test "of two pushes of the same ship at once, just one is taken" {
  with_open_quay(() => {
    pat = planner()
    (a, b, c, _) = book_four_liners(agent("ann"))
    requests = [
      (a, options_for(a, on_day(1, "08:00")).choice("push")),
      (b, options_for(b, on_day(1, "09:00")).choice("push")),
    ]
    statuses = simulate(only: [], () => tasks.map_index(2, i => {
      reschedule(requests[i].0, requests[i].1, by: pat).status()
    }))

    expect statuses.sorted() == [200, 409]
    expect times_of(c).0 == on_day(1, if statuses[0] == 200 { "20:00" } else { "19:00" })
  })
}
