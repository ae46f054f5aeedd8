// Rescheduling a late ship. Loans, pushes and other counts have files of their own.
import tasks
import time
import server/scenarios { kill, start, wait }
import ../observer
import ../quay { Quay }
import ../samples { sample_quay }
import ./helpers {
  admin, agent, all_bookings, book, book_four_liners, book_kestrel, book_liner, book_meridian,
  Choice, describe_quay, id_of, on_day, options_for, path_of, plan_at, planner, refusal, reschedule,
  seen, set_firm, set_moves, take_option, texts_of, times_of, wait_until, with_open_quay,
}

with scenarios

// ## Waiting and moving

test "a planner compares waiting with moving, and nothing changes until they choose" {
  with_open_quay(() => {
    ann = agent("ann")
    late = book(ann, on_day(1, "08:00"), 200, 900, 300)
    successor = book(agent("bo"), on_day(1, "10:00"), 200, 900, 600)
    options = options_for(late, on_day(1, "09:00"))
    expect options.reply.text_at("options.0.kind") == "wait"
      and options.reply.int_at("options.0.late_ship.hours_late") == 6
    expect options.reply.text_at("options.1.kind") == "move"
      and options.reply.int_at("options.1.late_ship.hours_late") == 1
    expect ann.get(path_of(late)).body == late.body

    moved = reschedule(late, options.choice("move"))
    expect moved.text_at("arrives") == on_day(1, "09:00")
      and moved.text_at("departs") == on_day(1, "11:00")
    expect moved.int_at("from_m") == options.reply.int_at("options.1.late_ship.from_m")
    expect ann.get(path_of(late)).body == moved.body
    expect planner().get(path_of(successor)).body == successor.body

    wait(18h + 72h)
    expect refusal(options_for(late, on_day(4, "12:00")).reply) == (409, "departed")
  })
}

test "a move that's no sooner than waiting is to another berth" {
  with_open_quay(() => {
    late = book_kestrel(agent("ann"))
    expect late.int_at("from_m") == 0
    expect options_for(late, on_day(1, "10:00")).outlines()
      == ["wait at 0 m, 10:00 to 12:00, [7, 5]", "move at 300 m, 10:00 to 12:00, [7, 5]"]
  })
}

test "a move to another berth is offered and can be taken, even if it's slower than waiting" {
  with_open_quay(() => {
    ann = agent("ann")
    late = book_kestrel(ann)
    neighbor = book_meridian(ann)
    options = options_for(late, on_day(1, "10:00"))
    expect options.outlines() == [
      "wait at 0 m, 10:00 to 16:00, [2, 2, 2, 2, 2, 2]",
      "move at 300 m, 18:00 to 20:00, [7, 5]",
      "borrow at 0 m, 10:00 to 12:00, [6, 6]",
    ]

    expect reschedule(late, options.choice("move")).status() == 200
    observer.expect_as_shown(
      options.first("move").late_ship,
      seen(late),
      seen(ann.get(path_of(late))),
    )
    expect ann.get(path_of(neighbor)).body == neighbor.body
  })
}

test "a ship that's too long for another berth can move only if it would leave sooner" {
  with_open_quay(() => {
    ann = agent("ann")
    late = book(ann, on_day(1, "06:00"), 600, 900, 360)
    expect options_for(late, on_day(1, "10:00")).outlines() == ["wait at 0 m, 10:00 to 11:00, [12]"]

    successor = book(ann, on_day(1, "08:00"), 100, 900, 900)
    expect successor.int_at("from_m") == 0 and successor.text_at("departs") == on_day(1, "18:00")
    expect options_for(late, on_day(1, "10:00")).outlines() == [
      "wait at 0 m, 18:00 to 19:00, [12]",
      "move at 120 m, 10:00 to 12:00, [9, 3]",
      "push at 0 m, 10:00 to 11:00, [12]",
    ]
  })
}

test "rescheduling a ship that has berthed frees its place at once" {
  with_open_quay(() => {
    ann = agent("ann")
    kestrel = book_kestrel(ann)
    wait_until(on_day(1, "06:30"))
    expect take_option(kestrel, on_day(1, "10:00"), "wait").status() == 200
    expect planner().get("/quay/plan").int_at("ships.size") == 0

    next = book(ann, on_day(1, "07:00"), 300, 900, 360)
    expect next.int_at("from_m") == 0 and times_of(next) == (on_day(1, "07:00"), on_day(1, "09:00"))
  })
}

test "an arrival over a year away is refused, but a stay that's long over is refused first" {
  with_open_quay(() => {
    kestrel = book_kestrel(agent("ann"))
    too_far = time.format(Clock.now() + 367 * 24h)
    choice = Choice { ..options_for(kestrel, on_day(1, "10:00")).choice("wait"), arrives: too_far }
    expect refusal(options_for(kestrel, too_far).reply) == (400, "too_far_ahead")
    expect refusal(reschedule(kestrel, choice)) == (400, "too_far_ahead")

    wait_until(on_day(4, "08:00"))
    now = Clock.now()
    for arrives in [too_far, time.format(now + 367 * 24h), time.format(now - 31 * 24h)] {
      expect refusal(options_for(kestrel, arrives).reply) == (409, "departed")
    }
  })
}

// ## Stale options

test "an option is refused once it would no longer do what it showed" {
  with_open_quay(() => {
    ann = agent("ann")
    late = book(ann, on_day(1, "08:00"), 600, 1_500, 360)
    options = options_for(late, on_day(1, "12:00"))
    expect refusal(reschedule(late, Choice {
      ..options.choice("wait"),
      arrives: on_day(1, "11:30"),
    })) == (409, "stale_option")

    rival = book(ann, on_day(1, "12:00"), 600, 1_500, 360)
    expect refusal(reschedule(late, options.choice("wait"))) == (409, "stale_option")
    expect ann.delete(path_of(rival)).status() == 204
    expect reschedule(late, options.choice("wait")).status() == 200
  })
}

test "two late ships that are offered the same hour can't both take it" {
  with_open_quay(() => {
    (pat, ann) = (planner(), agent("ann"))
    ships = List.filled_by(2, _ => book(ann, on_day(1, "08:00"), 600, 1_500, 360))
    choices = ships.map(ship => options_for(ship, on_day(1, "12:00")).choice("wait"))
    statuses = simulate(
      only: [],
      () => tasks.map_index(2, i => reschedule(ships[i], choices[i], by: pat).status()),
    )
    expect statuses.sorted() == [200, 409]
  })
}

// ## Missed stays

test "a ship that has missed its whole stay is rescheduled, and is still its agent's and firm" {
  with_open_quay(() => {
    (pat, ann) = (planner(), agent("ann"))
    kestrel = book_kestrel(ann)
    expect set_firm(pat, kestrel, true).status() == 200

    wait_until(on_day(1, "08:30"))
    for client in [ann, pat] {
      expect refusal(client.delete(path_of(kestrel))) == (409, "departed")
      expect refusal(set_moves(client, kestrel, 300)) == (409, "departed")
    }

    expect refusal(set_firm(pat, kestrel, false)) == (409, "departed")

    options = options_for(kestrel, on_day(1, "10:00"))
    expect options.outlines()
      == ["wait at 0 m, 10:00 to 12:00, [7, 5]", "move at 300 m, 10:00 to 12:00, [7, 5]"]
    taken = reschedule(kestrel, options.choice("wait"))
    expect seen(taken).firm and taken.text_at("promised_departs") == on_day(1, "12:00")
    expect ann.get(path_of(kestrel)).body == taken.body

    kill()
    start([])
    expect all_bookings(ann) == [taken.body] and id_of(taken) == id_of(kestrel)
    expect plan_at(on_day(1, "06:00"), by: pat).int_at("ships.size") == 0
  })
}

test "a missed ship whose place no longer suits it can only move, until 72 hours have passed" {
  with_open_quay(() => {
    kestrel = book_kestrel(agent("ann"))
    wait_until(on_day(1, "08:30"))
    var silted = sample_quay()
    silted.sections[0].depth_cm = 900
    expect describe_quay(planner(), silted).status() == 200

    options = options_for(kestrel, on_day(1, "10:00"))
    expect options.outlines() == ["move at 400 m, 10:00 to 12:00, [7, 5]"]

    wait_until(on_day(4, "07:59"))
    last = options_for(kestrel, on_day(4, "10:00"))
    expect last.outlines() == options.outlines()

    wait_until(on_day(4, "08:00"))
    expect refusal(options_for(kestrel, on_day(4, "10:00")).reply) == (409, "departed")
    expect refusal(reschedule(kestrel, last.choice("move"))) == (409, "departed")
    expect planner().get(path_of(kestrel)).body == kestrel.body
  })
}

test "a missed ship waits for a follower whose stay has begun, and pushes only the later ones" {
  with_open_quay(() => {
    ann = agent("ann")
    (a, b, c, _) = book_four_liners(ann)
    wait_until(on_day(1, each("08:00", "08:30")))
    options = options_for(a, on_day(1, "09:00"))
    expect options.outlines()
      == ["wait at 0 m, 20:00 to 22:00, [12, 12]", "push at 0 m, 18:00 to 20:00, [12, 12]"]
    expect options.pushed() == [(id_of(c), on_day(1, "20:00"), on_day(1, "22:00"))]
    expect reschedule(a, options.choice("push")).status() == 200
    expect ann.get(path_of(b)).body == b.body
  })
}

test "of a missed ship's wait and a shallower quay that are asked for at once, just one is accepted" {
  with_open_quay(() => {
    (pat, ada, kestrel) = (planner(), admin(), book_kestrel(agent("ann")))
    wait_until(on_day(1, "08:30"))
    choice = options_for(kestrel, on_day(1, "10:00")).choice("wait")
    shallow = Quay { ..sample_quay(), under_keel_cm: 301 }
    statuses = simulate(only: [], () => tasks.map_index(2, i => if i == 0 {
      reschedule(kestrel, choice, by: pat).status()
    } else {
      describe_quay(ada, shallow).status()
    }))

    expect statuses == [200, 409] or statuses == [409, 200]
  })
}

// ## Ships at anchor

test "a ship at anchor is brought in when its place comes free, and keeps its true arrival" {
  with_open_quay(() => {
    ann = agent("ann")
    (a, b) = (book_liner(ann, "06:00", 3_600), book_liner(ann, "07:00", 720))
    expect times_of(b) == (on_day(1, "16:00"), on_day(1, "18:00"))
    wait_until(on_day(1, "08:30"))
    expect planner().delete(path_of(a)).status() == 204

    options = options_for(b, on_day(1, "07:00"))
    expect options.outlines() == ["wait at 0 m, 09:00 to 11:00, [12, 12]"]
    expect texts_of(reschedule(b, options.choice("wait")), ["arrives", "promised_departs"])
      == [on_day(1, "07:00"), on_day(1, "11:00")]

    expect refusal(book_liner(ann, "07:00", 720)) == (400, "in_the_past")
    expect book_liner(ann, "09:00", 720).text_at("berths") == on_day(1, "11:00")
    expect refusal(options_for(b, time.format(Clock.now() - 31 * 24h)).reply)
      == (400, "in_the_past")
  })
}

test "a ship may have arrived 30 days ago, and then still has 30 days to finish" {
  with_open_quay(() => {
    (fits, too_long) = (720 * 360, 720 * 360 + 1)
    late = book_liner(agent("ann"), "06:00", 720)
    wait_until(on_day(1, "05:30"))
    arrives = "2027-01-31T05:31:00+08:00"
    choice = options_for(late, arrives, fits).choice("wait")
    expect options_for(late, arrives, too_long).kinds().is_empty()

    taken = reschedule(late, choice)
    expect texts_of(taken, ["arrives", "berths", "departs"])
      == [arrives, on_day(1, "06:00"), "2027-04-01T06:00:00+08:00"]

    wait(2m)
    expect refusal(options_for(late, arrives).reply) == (400, "in_the_past")
    expect refusal(reschedule(late, choice)) == (400, "in_the_past")
  })
}

test "an option for a ship at anchor is stale once its first hour has begun" {
  with_open_quay(() => {
    kestrel = book_kestrel(agent("ann"))
    wait_until(on_day(1, "08:30"))
    options = options_for(kestrel, on_day(1, "07:00"))
    wait(31m)
    expect refusal(reschedule(kestrel, options.choice("wait"))) == (409, "stale_option")
  })
}
