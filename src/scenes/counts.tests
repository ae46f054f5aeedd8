// Changing a ship's count of moves, by a correction or by taking an option.
import json
import tasks
import server/scenarios { kill, start, wait }
import ../observer { Seen }
import ../quay { Quay }
import ../samples { sample_quay }
import ./helpers {
  agent, all_bookings, book, book_four_liners, book_kestrel, book_liner, book_meridian, Choice,
  cranes_of, describe_quay, enter, id_of, offer_a_loan, on_day, options_for, options_path, path_of,
  planner, refusal, reschedule, seen, set_firm, set_moves, take_option, texts_of, times_of,
  wait_until, with_open_quay,
}

with scenarios

// ## Correcting a count

test "a corrected ship keeps its id and its place, and its promise follows its departure" {
  with_open_quay(() => {
    (ann, bob) = (agent("ann"), agent("bob"))
    (kestrel, meridian) = (book_kestrel(ann), book_meridian(bob))
    fewer = set_moves(bob, meridian, 2_400)
    expect fewer.status() == 200 and id_of(fewer) == id_of(meridian)
    expect fewer.int_at("from_m") == 400 and cranes_of(fewer) == List.filled(8, 10)
    expect times_of(meridian) == (on_day(1, "08:00"), on_day(1, "16:00"))

    kill()
    start([])
    kept = bob.get(path_of(meridian))
    expect kept.body == fewer.body and kept.int_at("moves") == 2_400
    expect kept.text_at("promised_departs") == on_day(1, "16:00")

    more = set_moves(bob, meridian, 3_100)
    expect cranes_of(more) == List.filled(10, 10) + [4]
    expect texts_of(more, ["departs", "promised_departs"])
      == [on_day(1, "19:00"), on_day(1, "19:00")]
    expect ann.get(path_of(kestrel)).body == kestrel.body
  })
}

test "a corrected ship takes only the cranes that it needs in its last hour" {
  with_open_quay(() => {
    ann = agent("ann")
    kestrel = book_kestrel(ann)
    exact = set_moves(ann, kestrel, 210)
    expect cranes_of(exact) == [7] and exact.text_at("departs") == on_day(1, "07:00")
    over = set_moves(ann, kestrel, 211)
    expect cranes_of(over) == [7, 1] and over.text_at("departs") == on_day(1, "08:00")
  })
}

test "a corrected ship takes only free cranes, and the same count doesn't plan it again" {
  with_open_quay(() => {
    ann = agent("ann")
    (kestrel, meridian) = (book_kestrel(ann), book_meridian(ann))
    longer = set_moves(ann, kestrel, 600)
    expect cranes_of(longer) == [7, 7, 2, 2, 2] and longer.text_at("departs") == on_day(1, "11:00")
    expect ann.get(path_of(meridian)).body == meridian.body

    expect ann.delete(path_of(meridian)).status() == 204
    same = set_moves(ann, kestrel, 600)
    expect same.status() == 200 and same.body == longer.body
    sooner = set_moves(ann, kestrel, 601)
    expect cranes_of(sooner) == [7, 7, 7] and sooner.text_at("departs") == on_day(1, "09:00")
  })
}

test "the hour that a push cost a corrected ship still counts, and what it gives back is free" {
  with_open_quay(() => {
    ann = agent("ann")
    (a, b) = (book_liner(ann, "06:00", 720), book_liner(ann, "08:00", 3_600))
    expect take_option(a, on_day(1, "07:00"), "push").status() == 200
    fields: List<Str> = ["arrives", "berths", "departs", "promised_departs"]
    expect texts_of(ann.get(path_of(b)), fields)
      == ["08:00", "09:00", "19:00", "18:00"].map(clock => on_day(1, clock))
    expect texts_of(set_moves(ann, b, 2_880), fields)
      == ["08:00", "09:00", "17:00", "16:00"].map(clock => on_day(1, clock))
    expect times_of(book_liner(ann, "12:00", 360)) == (on_day(1, "17:00"), on_day(1, "18:00"))
  })
}

test "another count makes a loan stale, even if the ship's cranes stay the same" {
  with_open_quay(() => {
    ann = agent("ann")
    (kestrel, meridian, choice) = offer_a_loan(ann)
    shown = options_for(kestrel, on_day(1, "10:00"))
    expect shown.reply.text_at("options.2.kind") == "borrow"
    expect set_moves(ann, meridian, 3_000).body == meridian.body
    expect options_for(kestrel, on_day(1, "10:00")).reply.body == shown.reply.body

    expect seen(set_moves(ann, meridian, 2_990)) == Seen { ..seen(meridian), moves: 2_990 }
    expect refusal(reschedule(kestrel, choice)) == (409, "stale_option")
  })
}

test "only its agent or a planner corrects a booking, which stays theirs and stays firm" {
  with_open_quay(() => {
    (pat, bob) = (planner(), agent("bob"))
    meridian = book_meridian(bob)
    expect set_firm(pat, meridian, true).status() == 200
    corrected = set_moves(bob, meridian, 2_400)
    expect corrected.status() == 200 and seen(corrected).firm

    expect set_moves(agent("ann"), meridian, 2_700).status() == 404
    expect set_moves(enter("/join", "cy"), meridian, 2_700).status() == 403
    expect bob.put("/bookings/nothing/moves", `{"moves":2700}`).status() == 404
    for body in [`{"moves":0}`, `{"moves":1000001}`, `{"moves":2.5}`, `{"moves":null}`, `{}`] {
      expect bob.put("{path_of(meridian)}/moves", body).status() == 400
    }

    expect refusal(set_moves(bob, meridian, 1_000_000)) == (409, "no_room")
    expect bob.get(path_of(meridian)).body == corrected.body and corrected.int_at("moves") == 2_400

    by_planner = set_moves(pat, meridian, 2_700)
    expect by_planner.text_at("departs") == on_day(1, "17:00") and seen(by_planner).firm
    expect by_planner.text_at("agent_id") == meridian.text_at("agent_id")
    expect bob.get(path_of(meridian)).body == by_planner.body
  })
}

test "nobody can correct a count once the stay has begun" {
  with_open_quay(() => {
    (pat, ann) = (planner(), agent("ann"))
    kestrel = book_kestrel(ann)
    wait(12h + 59m)
    expect set_moves(ann, kestrel, 300).status() == 200
    expect set_moves(ann, kestrel, 360).body == kestrel.body

    // It's 06:00, then 06:30 and then 08:00.
    for (later, code) in [(1m, "berthed"), (30m, "berthed"), (90m, "departed")] {
      wait(later)
      for client in [ann, pat] {
        for moves in [300, 360] {
          expect refusal(set_moves(client, kestrel, moves)) == (409, code)
        }
      }
    }

    expect ann.get(path_of(kestrel)).body == kestrel.body
  })
}

test "a count is refused if the ship would still be there when the next one berths" {
  with_open_quay(() => {
    (ann, bob) = (agent("ann"), agent("bob"))
    (a, b) = (book_liner(ann, "06:00", 720), book_liner(bob, "09:00", 3_600))
    fits = set_moves(ann, a, 1_080)
    expect fits.text_at("departs") == b.text_at("berths")

    refused = set_moves(ann, a, 1_081)
    expect refusal(refused) == (409, "no_room")
    expect not refused.contains(id_of(b)) and not refused.contains("bob star")
    expect refusal(set_moves(planner(), a, 1_081)) == (409, "no_room")
    expect all_bookings(planner()) == [fits.body, b.body]
  })
}

test "a correction makes just the options that show its ship stale, until it's undone" {
  at = each(0..4)
  with_open_quay(() => {
    ann = agent("ann")
    (a, b, c, d) = book_four_liners(ann)
    choice = options_for(a, on_day(1, "08:00")).choice("push")  // It pushes the next two.
    ship = [a, b, c, d][at]
    moves = ship.int_at("moves")
    expect cranes_of(set_moves(ann, ship, moves - 1)) == cranes_of(ship)
    if at < 3 {
      expect refusal(reschedule(a, choice)) == (409, "stale_option")
      expect set_moves(ann, ship, moves).body == ship.body
    }

    expect reschedule(a, choice).status() == 200
    expect ann.get(path_of(d)).int_at("moves") == if at < 3 { 360 } else { 359 }
  })
}

test "a corrected lender doesn't get its cranes back, and the hour that it lost still counts" {
  with_open_quay(() => {
    ann = agent("ann")
    (late, lender, choice) = offer_a_loan(ann)
    borrower = reschedule(late, choice)
    corrected = set_moves(ann, lender, 2_400)
    expect cranes_of(corrected) == [10, 10, 6, 6, 10, 10, 10, 10, 8]
    expect texts_of(corrected, ["departs", "promised_departs"])
      == [on_day(1, "17:00"), on_day(1, "16:00")]
    expect ann.get(path_of(late)).body == borrower.body
  })
}

test "a ship that has lost 24 hours can't be pushed again, whatever its count is corrected to" {
  (moves, promised) = each((360, on_day(1, "09:00")), (7_200, on_day(2, "04:00")))
  with_open_quay(() => {
    ann = agent("ann")
    (a, b) = (book_liner(ann, "06:00", 720), book_liner(ann, "08:00", 3_600))
    for arrives in [on_day(1, "17:00"), on_day(2, "04:00"), on_day(2, "06:00")] {
      expect take_option(a, arrives, "push").status() == 200
    }

    corrected = set_moves(ann, b, moves)
    expect texts_of(corrected, ["berths", "promised_departs"]) == [on_day(2, "08:00"), promised]
    expect not options_for(a, on_day(2, "07:00")).kinds().has("push")
  })
}

test "a corrected ship is planned at the present rate, and has 30 days from its berthing" {
  with_open_quay(() => {
    ann = agent("ann")
    (_, waiting) = (book_liner(ann, "06:00", 720), book_liner(ann, "06:00", 720))
    expect waiting.text_at("berths") == on_day(1, "08:00")
    faster = Quay { ..sample_quay(), moves_per_crane_hour: 60 }
    expect describe_quay(planner(), faster).status() == 200

    expect set_moves(ann, waiting, 720).body == waiting.body
    expect cranes_of(set_moves(ann, waiting, 721)) == [12, 1]
    expect refusal(set_moves(ann, waiting, 720 * 720 + 1)) == (409, "no_room")
    expect set_moves(ann, waiting, 720 * 720).text_at("departs") == "2027-04-01T08:00:00+08:00"
  })
}

// ## Options for another count

test "a count that's refused as a correction is recorded by taking an option for it" {
  with_open_quay(() => {
    ann = agent("ann")
    (a, b) = (book_liner(ann, "06:00", 720), book_liner(ann, "08:00", 3_600))
    expect refusal(set_moves(ann, a, 721)) == (409, "no_room")

    options = options_for(a, on_day(1, "06:00"), 721)
    expect options.outlines()
      == ["wait at 0 m, 18:00 to 21:00, [12, 12, 1]", "push at 0 m, 06:00 to 09:00, [12, 12, 1]"]
    expect options.pushed() == [(id_of(b), on_day(1, "09:00"), on_day(1, "19:00"))]

    choice = options.choice("push")
    expect refusal(reschedule(a, Choice { ..choice, moves: 722 })) == (409, "stale_option")
    expect refusal(reschedule(a, Choice { ..choice, moves: none })) == (409, "stale_option")
    for moves in [0, 1_000_001] {
      expect options_for(a, on_day(1, "06:00"), moves).reply.status() == 400
      expect reschedule(a, Choice { ..choice, moves }).status() == 400
    }

    expect all_bookings(ann) == [a.body, b.body]

    expect reschedule(a, choice).status() == 200
    kill()
    start([])
    saved = [a, b].map(booked => ann.get(path_of(booked)))
    expect saved.map(ship => (ship.int_at("moves"), ship.text_at("promised_departs")))
      == [(721, on_day(1, "09:00")), (3_600, on_day(1, "18:00"))]
  })
}

test "leaving the count out is the same as giving the booked one" {
  with_open_quay(() => {
    kestrel = book_kestrel(agent("ann"))
    options = options_for(kestrel, on_day(1, "10:00"))
    expect options_for(kestrel, on_day(1, "10:00"), 360).reply.body == options.reply.body

    choice = options.choice("wait")
    expect refusal(reschedule(kestrel, Choice { ..choice, moves: 359 })) == (409, "stale_option")
    expect reschedule(kestrel, Choice { ..choice, moves: 360 }).status() == 200
  })
}

test "an empty or null count means the booked one too" {
  with_open_quay(() => {
    kestrel = book_kestrel(agent("ann"))
    options = options_for(kestrel, on_day(1, "10:00"))
    expect planner().get("{options_path(kestrel, options.arrives)}&moves=").body
      == options.reply.body

    choice = Choice { ..options.choice("wait"), moves: some(none) }
    expect json.encode(choice).contains(`"moves":null`)
    taken = reschedule(kestrel, choice)
    expect taken.status() == 200 and taken.int_at("moves") == 360
  })
}

test "a count that isn't a whole number is refused, and one that takes too long has no options" {
  with_open_quay(() => {
    kestrel = book_kestrel(agent("ann"))
    for moves in ["-1", "2.5", "many"] {
      expect planner().get("{options_path(kestrel, on_day(1, "10:00"))}&moves={moves}").status()
        == 400
    }

    expect options_for(kestrel, on_day(1, "10:00"), 1_000_000).kinds().is_empty()
  })
}

test "a ship can borrow for another count, before its stay, during it or after it" {
  clock = each("05:30", "06:30", "08:30")
  with_open_quay(() => {
    ann = agent("ann")
    (kestrel, meridian) = (book_kestrel(ann), book_meridian(ann))
    wait_until(on_day(1, clock))
    options = options_for(kestrel, on_day(1, "10:00"), 180)
    expect options.outlines().last() == "borrow at 0 m, 10:00 to 11:00, [6]"
    expect reschedule(kestrel, options.choice("borrow")).int_at("moves") == 180
    observer.expect_only_lent(seen(meridian), seen(ann.get(path_of(meridian))), Clock.now())
  })
}

// ## Faults and races

test "whatever fails, a count changes with its cranes and its promise, and does if confirmed" {
  with_open_quay(() => {
    bob = agent("bob")
    meridian = book_meridian(bob)
    reply = simulate(() => set_moves(bob, meridian, 3_100))
    kept = bob.get(path_of(meridian))
    if reply.end is :status(200) { expect kept.body == reply.body }
    if kept.body != meridian.body {
      expect kept.int_at("moves") == 3_100 and kept.int_at("crane_hours") == 104
      expect kept.text_at("promised_departs") == on_day(1, "19:00")
    }

    expect set_moves(bob, meridian, 3_100).text_at("promised_departs") == on_day(1, "19:00")
  })
}

test "a longer stay and a new booking that want the same hour at once don't both get it" {
  with_open_quay(() => {
    (ann, bob) = (agent("ann"), agent("bob"))
    first = book(ann, on_day(1, "08:00"), 600, 1_500, 360)
    replies = simulate(only: [], () => tasks.map_index(2, i => if i == 0 {
      set_moves(ann, first, 720)
    } else {
      book(bob, on_day(1, "09:00"), 600, 1_500, 360)
    }))

    is_longer = replies[0].status() == 200
    expect is_longer or refusal(replies[0]) == (409, "no_room")
    handover = on_day(1, if is_longer { "10:00" } else { "09:00" })
    expect times_of(first).1 == handover and times_of(replies[1]).0 == handover
  })
}

test "a count that's corrected during a push is kept, whichever comes first" {
  with_open_quay(() => {
    (pat, ann) = (planner(), agent("ann"))
    (a, b) = (book_liner(ann, "06:00", 720), book_liner(ann, "08:00", 3_600))
    choice = options_for(a, on_day(1, "07:00")).choice("push")
    replies = simulate(only: [], () => tasks.map_index(2, i => if i == 0 {
      reschedule(a, choice, by: pat)
    } else {
      set_moves(ann, b, 2_880)
    }))

    is_pushed = replies[0].status() == 200
    expect is_pushed or refusal(replies[0]) == (409, "stale_option")
    kept = ann.get(path_of(b))
    expect kept.body == replies[1].body and kept.int_at("moves") == 2_880
    expect texts_of(kept, ["departs", "promised_departs"])
      == [on_day(1, if is_pushed { "17:00" } else { "16:00" }), on_day(1, "16:00")]
  })
}

test "of a correction and an option for another count at once, the count that's saved has its cranes" {
  with_open_quay(() => {
    (pat, ann) = (planner(), agent("ann"))
    (a, b) = (book_liner(ann, "06:00", 720), book_liner(ann, "08:00", 3_600))
    choice = options_for(a, on_day(1, "06:00"), 721).choice("push")
    replies = simulate(only: [], () => tasks.map_index(2, i => if i == 0 {
      reschedule(a, choice, by: pat)
    } else {
      set_moves(ann, a, 360)
    }))

    is_pushed = replies[0].status() == 200
    expect is_pushed or refusal(replies[0]) == (409, "stale_option")
    kept = ann.get(path_of(a))
    expect kept.body == replies[1].body and kept.int_at("moves") == 360 and cranes_of(kept) == [12]
    expect times_of(b).0 == on_day(1, if is_pushed { "09:00" } else { "08:00" })
  })
}
