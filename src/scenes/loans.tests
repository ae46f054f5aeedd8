// Borrowing a neighbor's cranes for a late ship.
import tasks
import server/scenarios { Reply, wait }
import ../quay { Quay }
import ../samples { sample_quay }
import ./helpers {
  agent, book, book_kestrel, book_meridian, describe_quay, id_of, offer_a_loan, on_day, options_for,
  path_of, planner, refusal, reschedule, set_firm, set_moves, take_option, texts_of, times_of,
  wait_until, with_open_quay,
}

with scenarios

// ## Taking a loan

test "a late ship borrows from a neighbor that's already being worked" {
  with_open_quay(() => {
    (ann, bo) = (agent("ann"), agent("bo"))
    late = book_kestrel(ann)
    neighbor = book_meridian(bo)
    expect neighbor.text_at("departs") == on_day(1, "18:00")

    options = options_for(late, on_day(1, "10:00"))
    expect options.reply.json_at("options.0.late_ship.cranes_per_hour") == "[2,2,2,2,2,2]"
    expect options.reply.text_at("options.2.kind") == "borrow"
    expect options.reply.json_at("options.2.late_ship.cranes_per_hour") == "[6,6]"
    expect options.reply.text_at("options.2.lender.id") == id_of(neighbor)
    expect options.reply.json_at("options.2.lender.cranes_per_hour")
      == "[10,10,6,6,10,10,10,10,10,10,8]"
    expect options.reply.int_at("options.2.lender.hours_late") == 1

    expect reschedule(late, options.choice("borrow")).text_at("departs") == on_day(1, "12:00")
    lent = bo.get(path_of(neighbor))
    expect lent.text_at("departs") == on_day(1, "19:00") and lent.int_at("crane_hours") == 100
    expect lent.json_at("hours.1") == neighbor.json_at("hours.1")
  })
}

test "a lender keeps a crane while it stays on to make up for the loan" {
  with_open_quay(() => {
    _ = book(agent("bo"), on_day(1, "08:00"), 150, 900, 1_440)  // It has four cranes until 20:00.
    late = book(agent("ann"), on_day(1, "08:00"), 550, 900, 1_650)

    // The late ship is long enough to use all twelve cranes, and too long for another berth.
    options = options_for(late, on_day(1, "18:00"))
    expect options.reply.int_at("options.size") == 2
    expect options.reply.json_at("options.1.lender.cranes_per_hour")
      == "[4,4,4,4,4,4,4,4,4,4,1,1,1,1,1,3]"
    expect options.reply.json_at("options.1.late_ship.cranes_per_hour") == "[11,11,11,11,11]"
    expect reschedule(late, options.choice("borrow")).status() == 200
  })
}

test "a lender gets back every crane hour, even if the cranes have become faster" {
  with_open_quay(() => {
    (ann, bo) = (agent("ann"), agent("bo"))
    late = book(ann, on_day(1, "20:00"), 300, 900, 720)
    neighbor = book_meridian(bo)

    // By 13:00 the lender has had 50 crane hours, which made only half of its moves.
    wait(19h + 30m)
    faster = Quay { ..sample_quay(), moves_per_crane_hour: 60 }
    expect describe_quay(planner(), faster).status() == 200
    options = options_for(late, on_day(1, "13:00"))
    expect options.reply.text_at("options.2.kind") == "borrow"
    expect reschedule(late, options.choice("borrow")).status() == 200
    expect bo.get(path_of(neighbor)).int_at("crane_hours") == 100
  })
}

test "a missed ship borrows, and its lender gets nothing back when it's corrected or canceled" {
  with_open_quay(() => {
    ann = agent("ann")
    (kestrel, meridian) = (book_kestrel(ann), book_meridian(agent("bo")))
    wait_until(on_day(1, "08:30"))
    options = options_for(kestrel, on_day(1, "07:00"))
    expect options.outlines() == [
      "wait at 0 m, 09:00 to 15:00, [2, 2, 2, 2, 2, 2]",
      "move at 300 m, 18:00 to 20:00, [7, 5]",
      "borrow at 0 m, 09:00 to 11:00, [6, 6]",
    ]

    expect reschedule(kestrel, options.choice("borrow")).status() == 200
    lent = planner().get(path_of(meridian))
    fields: List<Str> = ["departs", "promised_departs"]
    expect texts_of(lent, fields) == [on_day(1, "19:00"), on_day(1, "18:00")]

    expect texts_of(set_moves(ann, kestrel, 180), fields)
      == [on_day(1, "10:00"), on_day(1, "10:00")]
    expect ann.delete(path_of(kestrel)).status() == 204
    expect planner().get(path_of(meridian)).body == lent.body
  })
}

// ## Stale loans

test "a loan is refused once it would cost the lender more than it showed" {
  with_open_quay(() => {
    (ann, bo) = (agent("ann"), agent("bo"))
    late = book_kestrel(ann)
    neighbor = book_meridian(bo)
    shown = options_for(late, on_day(1, "10:00"))

    // This ship takes two cranes from the hour in which the lender would make up for the loan.
    rival = book(ann, on_day(1, "18:00"), 200, 900, 150)
    again = options_for(late, on_day(1, "10:00"))
    expect again.reply.json_at("options.2.late_ship") == shown.reply.json_at("options.2.late_ship")
    expect shown.reply.int_at("options.2.lender.hours_late") == 1
      and again.reply.int_at("options.2.lender.hours_late") == 2
    expect refusal(reschedule(late, shown.choice("borrow"))) == (409, "stale_option")
    expect bo.get(path_of(neighbor)).body == neighbor.body

    expect ann.delete(path_of(rival)).status() == 204
    expect reschedule(late, shown.choice("borrow")).status() == 200
  })
}

test "a loan is refused once the lender's own booking has changed, even if it would end the same" {
  with_open_quay(() => {
    (ann, bo) = (agent("ann"), agent("bo"))
    late = book_kestrel(ann)
    rival = book(ann, on_day(1, "14:00"), 200, 900, 600)
    neighbor = book_meridian(bo)
    expect ann.delete(path_of(rival)).status() == 204
    shown = options_for(late, on_day(1, "10:00"))

    // With the rival gone, the lender can be booked to leave sooner. The same loan then delays it.
    expect take_option(neighbor, on_day(1, "08:00"), "wait").status() == 200
    again = options_for(late, on_day(1, "10:00"))
    expect again.reply.json_at("options.2.late_ship") == shown.reply.json_at("options.2.late_ship")
    expect again.reply.json_at("options.2.lender.cranes_per_hour")
      == shown.reply.json_at("options.2.lender.cranes_per_hour")
    expect shown.reply.int_at("options.2.lender.hours_late") == -1
      and again.reply.int_at("options.2.lender.hours_late") == 1
    expect refusal(reschedule(late, shown.choice("borrow"))) == (409, "stale_option")
    expect reschedule(late, again.choice("borrow")).status() == 200
  })
}

// ## The lender's promise

test "a ship is promised the departure that it's booked or rescheduled for, even if it then lends" {
  with_open_quay(() => {
    ann = agent("ann")
    (late, neighbor, choice) = offer_a_loan(ann)
    expect late.text_at("promised_departs") == on_day(1, "08:00")
    expect reschedule(late, choice).text_at("promised_departs") == on_day(1, "12:00")

    lent = ann.get(path_of(neighbor))
    expect lent.text_at("departs") == on_day(1, "19:00")
      and lent.text_at("promised_departs") == on_day(1, "18:00")
    expect ann.get("/bookings").text_at("bookings.1.promised_departs") == on_day(1, "18:00")
  })
}

// Returns Kestrel and Meridian, which is promised 12:00 on the second day, and has been pushed by a
// ship that arrives at `clock` that day.
fn push_meridian(clock: Str) -> (Reply, Reply) {
  ann = agent("ann")
  kestrel = book(ann, on_day(1, "02:00"), 300, 900, 360)
  ahead = book(ann, on_day(1, "06:00"), 450, 1_500, 6_000)
  meridian = book(ann, on_day(2, "02:00"), 450, 1_500, 3_000)
  expect meridian.text_at("promised_departs") == on_day(2, "12:00")
  expect take_option(ahead, on_day(2, clock), "push").status() == 200
  (kestrel, meridian)
}

test "a ship that has been pushed can lend until it's just 24 hours behind its promise" {
  with_open_quay(() => {
    (kestrel, meridian) = push_meridian("05:00")
    expect times_of(meridian).1 == on_day(3, "11:00")
    options = options_for(kestrel, on_day(3, "03:00"))
    expect options.kinds().count(kind => kind == "borrow") == 1
    expect reschedule(kestrel, options.choice("borrow")).status() == 200
    expect times_of(meridian).1 == on_day(3, "12:00")
  })
}

test "a ship that's already 24 hours behind its promise can't lend another hour" {
  with_open_quay(() => {
    (kestrel, meridian) = push_meridian("06:00")
    expect times_of(meridian).1 == on_day(3, "12:00")
    expect options_for(kestrel, on_day(3, "04:00")).kinds() == ["wait", "move"]
  })
}

test "loans that would cost the lender over 24 hours are left out, and the other options stay" {
  with_open_quay(() => {
    ann = agent("ann")
    kestrel = book(ann, on_day(1, "06:00"), 300, 900, 12_600)
    meridian = book(ann, on_day(3, "18:00"), 450, 1_500, 24_000)
    options = options_for(kestrel, on_day(3, "18:00"))
    expect options.listed().filter_map(option => option.lender?.hours_late) == [23, 16]

    expect set_firm(planner(), meridian, true).status() == 200
    expect options.kinds() == ["wait", "move", "borrow", "borrow"]
    expect options.outlines()[..2] == options_for(kestrel, on_day(3, "18:00")).outlines()
  })
}

// ## Faults and races

test "whatever fails, a loan changes both ships or neither" {
  with_open_quay(() => {
    (pat, ann) = (planner(), agent("ann"))
    (late, neighbor, choice) = offer_a_loan(ann)
    reply = simulate(() => reschedule(late, choice, by: pat))
    departures = [late, neighbor].map(booked => ann.get(path_of(booked)).text_at("departs"))
    is_taken = departures == [on_day(1, "12:00"), on_day(1, "19:00")]
    expect is_taken or departures == [late.text_at("departs"), neighbor.text_at("departs")]
    if reply.end is :status(200) { expect is_taken }
  })
}

test "a lender that cancels while its cranes are being borrowed stays canceled" {
  with_open_quay(() => {
    (pat, ann) = (planner(), agent("ann"))
    (late, neighbor, choice) = offer_a_loan(ann)
    replies = simulate(only: [], () => tasks.map_index(2, i => if i == 0 {
      ann.delete(path_of(neighbor))
    } else {
      reschedule(late, choice, by: pat)
    }))

    expect replies[0].status() == 204 and ann.get(path_of(neighbor)).status() == 404
    if replies[1].status() == 200 {
      expect ann.get(path_of(late)).body == replies[1].body
    } else {
      expect refusal(replies[1]) == (409, "stale_option")
      expect ann.get(path_of(late)).body == late.body
    }
  })
}
