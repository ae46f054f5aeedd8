// These tests run the real server on a simulated network, disk and clock.
import tasks
import time
import server/access_test { Customer }
import server/request_search
import server/scenarios { Reply, TestClient, anonymous, as_user, kill, power_loss, start, wait }
import server/two_worlds
import ./observer { Seen, SeenOption }
import ./quay { Centimeters, CraneRate, Quay }
import ./samples { sample_quay }
import ./scenes/helpers {
  admin, agent, all_bookings, book, book_four_liners, book_kestrel, book_liner, book_meridian,
  change_password, Choice, cranes_of, describe_quay, enter, id_of, offer_a_loan, on_day,
  options_for, options_path, path_of, planner, refusal, reschedule, seen, set_firm, set_moves,
  take_option, texts_of, times_of, wait_until, with_open_quay,
}

with scenarios

// ## Correcting a count

test "a corrected ship keeps its id and its place, and its promise follows its departure" {
  with_open_quay(() => {
    (ann, bob) = (agent("ann"), agent("bob"))
    (kestrel, meridian) = (book_kestrel(ann), book_meridian(bob))
    fewer = set_moves(bob, meridian, 2_400)
    expect fewer.status() == 200 and id_of(fewer) == id_of(meridian)
    expect fewer.int_at("from_m") == 400 and cranes_of(fewer) == List.filled(8, 10)
    expect times_of(meridian) == (on_day(1, "08:00"), on_day(1, "16:00"))

    kill()
    start([])
    kept = bob.get(path_of(meridian))
    expect kept.body == fewer.body and kept.int_at("moves") == 2_400
    expect kept.text_at("promised_departs") == on_day(1, "16:00")

    more = set_moves(bob, meridian, 3_100)
    expect cranes_of(more) == List.filled(10, 10) + [4]
    expect texts_of(more, ["departs", "promised_departs"])
      == [on_day(1, "19:00"), on_day(1, "19:00")]
    expect ann.get(path_of(kestrel)).body == kestrel.body
  })
}

test "a corrected ship takes only the cranes that it needs in its last hour" {
  with_open_quay(() => {
    ann = agent("ann")
    kestrel = book_kestrel(ann)
    exact = set_moves(ann, kestrel, 210)
    expect cranes_of(exact) == [7] and exact.text_at("departs") == on_day(1, "07:00")
    over = set_moves(ann, kestrel, 211)
    expect cranes_of(over) == [7, 1] and over.text_at("departs") == on_day(1, "08:00")
  })
}

test "a corrected ship takes only free cranes, and the same count doesn't plan it again" {
  with_open_quay(() => {
    ann = agent("ann")
    (kestrel, meridian) = (book_kestrel(ann), book_meridian(ann))
    longer = set_moves(ann, kestrel, 600)
    expect cranes_of(longer) == [7, 7, 2, 2, 2] and longer.text_at("departs") == on_day(1, "11:00")
    expect ann.get(path_of(meridian)).body == meridian.body

    expect ann.delete(path_of(meridian)).status() == 204
    same = set_moves(ann, kestrel, 600)
    expect same.status() == 200 and same.body == longer.body
    sooner = set_moves(ann, kestrel, 601)
    expect cranes_of(sooner) == [7, 7, 7] and sooner.text_at("departs") == on_day(1, "09:00")
  })
}

test "the hour that a push cost a corrected ship still counts, and what it gives back is free" {
  with_open_quay(() => {
    ann = agent("ann")
    (a, b) = (book_liner(ann, "06:00", 720), book_liner(ann, "08:00", 3_600))
    expect take_option(a, on_day(1, "07:00"), "push").status() == 200
    fields: List<Str> = ["arrives", "berths", "departs", "promised_departs"]
    expect texts_of(ann.get(path_of(b)), fields)
      == ["08:00", "09:00", "19:00", "18:00"].map(clock => on_day(1, clock))
    expect texts_of(set_moves(ann, b, 2_880), fields)
      == ["08:00", "09:00", "17:00", "16:00"].map(clock => on_day(1, clock))
    expect times_of(book_liner(ann, "12:00", 360)) == (on_day(1, "17:00"), on_day(1, "18:00"))
  })
}

test "another count makes a loan stale, even if the ship's cranes stay the same" {
  with_open_quay(() => {
    ann = agent("ann")
    (kestrel, meridian, choice) = offer_a_loan(ann)
    shown = options_for(kestrel, on_day(1, "10:00"))
    expect shown.reply.text_at("options.2.kind") == "borrow"
    expect set_moves(ann, meridian, 3_000).body == meridian.body
    expect options_for(kestrel, on_day(1, "10:00")).reply.body == shown.reply.body

    expect seen(set_moves(ann, meridian, 2_990)) == Seen { ..seen(meridian), moves: 2_990 }
    expect refusal(reschedule(kestrel, choice)) == (409, "stale_option")
  })
}

test "only its agent or a planner corrects a booking, which stays theirs and stays firm" {
  with_open_quay(() => {
    (pat, bob) = (planner(), agent("bob"))
    meridian = book_meridian(bob)
    expect set_firm(pat, meridian, true).status() == 200
    corrected = set_moves(bob, meridian, 2_400)
    expect corrected.status() == 200 and seen(corrected).firm

    expect set_moves(agent("ann"), meridian, 2_700).status() == 404
    expect set_moves(enter("/join", "cy"), meridian, 2_700).status() == 403
    expect bob.put("/bookings/nothing/moves", `{"moves":2700}`).status() == 404
    for body in [`{"moves":0}`, `{"moves":1000001}`, `{"moves":2.5}`, `{"moves":null}`, `{}`] {
      expect bob.put("{path_of(meridian)}/moves", body).status() == 400
    }

    expect refusal(set_moves(bob, meridian, 1_000_000)) == (409, "no_room")
    expect bob.get(path_of(meridian)).body == corrected.body and corrected.int_at("moves") == 2_400

    by_planner = set_moves(pat, meridian, 2_700)
    expect by_planner.text_at("departs") == on_day(1, "17:00") and seen(by_planner).firm
    expect by_planner.text_at("agent_id") == meridian.text_at("agent_id")
    expect bob.get(path_of(meridian)).body == by_planner.body
  })
}

test "nobody can correct a count once the stay has begun" {
  with_open_quay(() => {
    (pat, ann) = (planner(), agent("ann"))
    kestrel = book_kestrel(ann)
    wait(12h + 59m)
    expect set_moves(ann, kestrel, 300).status() == 200
    expect set_moves(ann, kestrel, 360).body == kestrel.body

    // It's 06:00, then 06:30 and then 08:00.
    for (later, code) in [(1m, "berthed"), (30m, "berthed"), (90m, "departed")] {
      wait(later)
      for client in [ann, pat] {
        for moves in [300, 360] {
          expect refusal(set_moves(client, kestrel, moves)) == (409, code)
        }
      }
    }

    expect ann.get(path_of(kestrel)).body == kestrel.body
  })
}

test "a count is refused if the ship would still be there when the next one berths" {
  with_open_quay(() => {
    (ann, bob) = (agent("ann"), agent("bob"))
    (a, b) = (book_liner(ann, "06:00", 720), book_liner(bob, "09:00", 3_600))
    fits = set_moves(ann, a, 1_080)
    expect fits.text_at("departs") == b.text_at("berths")

    refused = set_moves(ann, a, 1_081)
    expect refusal(refused) == (409, "no_room")
    expect not refused.contains(id_of(b)) and not refused.contains("bob star")
    expect refusal(set_moves(planner(), a, 1_081)) == (409, "no_room")
    expect all_bookings(planner()) == [fits.body, b.body]
  })
}

test "a correction makes just the options that show its ship stale, until it's undone" {
  at = each(0..4)
  with_open_quay(() => {
    ann = agent("ann")
    (a, b, c, d) = book_four_liners(ann)
    choice = options_for(a, on_day(1, "08:00")).choice("push")  // It pushes the next two.
    ship = [a, b, c, d][at]
    moves = ship.int_at("moves")
    expect cranes_of(set_moves(ann, ship, moves - 1)) == cranes_of(ship)
    if at < 3 {
      expect refusal(reschedule(a, choice)) == (409, "stale_option")
      expect set_moves(ann, ship, moves).body == ship.body
    }

    expect reschedule(a, choice).status() == 200
    expect ann.get(path_of(d)).int_at("moves") == if at < 3 { 360 } else { 359 }
  })
}

test "a corrected lender doesn't get its cranes back, and the hour that it lost still counts" {
  with_open_quay(() => {
    ann = agent("ann")
    (late, lender, choice) = offer_a_loan(ann)
    borrower = reschedule(late, choice)
    corrected = set_moves(ann, lender, 2_400)
    expect cranes_of(corrected) == [10, 10, 6, 6, 10, 10, 10, 10, 8]
    expect texts_of(corrected, ["departs", "promised_departs"])
      == [on_day(1, "17:00"), on_day(1, "16:00")]
    expect ann.get(path_of(late)).body == borrower.body
  })
}

test "a ship that has lost 24 hours can't be pushed again, whatever its count is corrected to" {
  (moves, promised) = each((360, on_day(1, "09:00")), (7_200, on_day(2, "04:00")))
  with_open_quay(() => {
    ann = agent("ann")
    (a, b) = (book_liner(ann, "06:00", 720), book_liner(ann, "08:00", 3_600))
    for arrives in [on_day(1, "17:00"), on_day(2, "04:00"), on_day(2, "06:00")] {
      expect take_option(a, arrives, "push").status() == 200
    }

    corrected = set_moves(ann, b, moves)
    expect texts_of(corrected, ["berths", "promised_departs"]) == [on_day(2, "08:00"), promised]
    expect not options_for(a, on_day(2, "07:00")).kinds().has("push")
  })
}

test "a corrected ship is planned at the present rate, and has 30 days from its berthing" {
  with_open_quay(() => {
    ann = agent("ann")
    (_, waiting) = (book_liner(ann, "06:00", 720), book_liner(ann, "06:00", 720))
    expect waiting.text_at("berths") == on_day(1, "08:00")
    faster = Quay { ..sample_quay(), moves_per_crane_hour: 60 }
    expect describe_quay(planner(), faster).status() == 200

    expect set_moves(ann, waiting, 720).body == waiting.body
    expect cranes_of(set_moves(ann, waiting, 721)) == [12, 1]
    expect refusal(set_moves(ann, waiting, 720 * 720 + 1)) == (409, "no_room")
    expect set_moves(ann, waiting, 720 * 720).text_at("departs") == "2027-04-01T08:00:00+08:00"
  })
}

// ## Options for another count

test "a count that's refused as a correction is recorded by taking an option for it" {
  with_open_quay(() => {
    ann = agent("ann")
    (a, b) = (book_liner(ann, "06:00", 720), book_liner(ann, "08:00", 3_600))
    expect refusal(set_moves(ann, a, 721)) == (409, "no_room")

    options = options_for(a, on_day(1, "06:00"), 721)
    expect options.outlines()
      == ["wait at 0 m, 18:00 to 21:00, [12, 12, 1]", "push at 0 m, 06:00 to 09:00, [12, 12, 1]"]
    expect options.pushed() == [(id_of(b), on_day(1, "09:00"), on_day(1, "19:00"))]

    choice = options.choice("push")
    expect refusal(reschedule(a, Choice { ..choice, moves: 722 })) == (409, "stale_option")
    expect refusal(reschedule(a, Choice { ..choice, moves: none })) == (409, "stale_option")
    for moves in [0, 1_000_001] {
      expect options_for(a, on_day(1, "06:00"), moves).reply.status() == 400
      expect reschedule(a, Choice { ..choice, moves }).status() == 400
    }

    expect all_bookings(ann) == [a.body, b.body]

    expect reschedule(a, choice).status() == 200
    kill()
    start([])
    saved = [a, b].map(booked => ann.get(path_of(booked)))
    expect saved.map(ship => (ship.int_at("moves"), ship.text_at("promised_departs")))
      == [(721, on_day(1, "09:00")), (3_600, on_day(1, "18:00"))]
  })
}

test "leaving the count out is the same as giving the booked one" {
  with_open_quay(() => {
    kestrel = book_kestrel(agent("ann"))
    options = options_for(kestrel, on_day(1, "10:00"))
    expect options_for(kestrel, on_day(1, "10:00"), 360).reply.body == options.reply.body

    choice = options.choice("wait")
    expect refusal(reschedule(kestrel, Choice { ..choice, moves: 359 })) == (409, "stale_option")
    expect reschedule(kestrel, Choice { ..choice, moves: 360 }).status() == 200
  })
}

test "a count that isn't a whole number is refused, and one that takes too long has no options" {
  with_open_quay(() => {
    kestrel = book_kestrel(agent("ann"))
    for moves in ["-1", "2.5", "many"] {
      expect planner().get("{options_path(kestrel, on_day(1, "10:00"))}&moves={moves}").status()
        == 400
    }

    expect options_for(kestrel, on_day(1, "10:00"), 1_000_000).kinds().is_empty()
  })
}

test "a ship can borrow for another count, before its stay, during it or after it" {
  clock = each("05:30", "06:30", "08:30")
  with_open_quay(() => {
    ann = agent("ann")
    (kestrel, meridian) = (book_kestrel(ann), book_meridian(ann))
    wait_until(on_day(1, clock))
    options = options_for(kestrel, on_day(1, "10:00"), 180)
    expect options.outlines().last() == "borrow at 0 m, 10:00 to 11:00, [6]"
    expect reschedule(kestrel, options.choice("borrow")).int_at("moves") == 180
    observer.expect_only_lent(seen(meridian), seen(ann.get(path_of(meridian))), Clock.now())
  })
}

// ## Any mix of requests

table Class | length_m: Int | depth_cm: Int | moves: Int {
  feeder    | 200           | 900           | 360
  regional  | 300           | 900           | 900
  liner     | 450           | 1_500         | 3_000
}

type Few = Int where 0 <= it <= 7

const counts: [Int; 8] = [1, 200, 360, 361, 900, 2_400, 3_000, 4_500]

// A booking is named by its place in the list, and an option is counted from the last.
type Action =
  | book(class: Class, hours_ahead: Few)
  | cancel(booking: Few)
  | delay(booking: Few, hours_ahead: Few, option: Few)
  | recount(booking: Few, hours_ahead: Few, option: Few, size: Few)
  | set_moves(booking: Few, size: Few)
  | set_firm(booking: Few, firm: Bool)
  | set_rate(is_fast: Bool)
  | set_depth(is_silted: Bool)
  | pass(hours: Few)
  | crash

// `booked` is what the server should hold, in the order that it was booked.
data Terminal { pat: TestClient, ann: TestClient, quay: Quay, booked: List<Seen> = [] }

fn Terminal.fetch(self, id: Str) -> Reply { @pat.get("/bookings/{id}") }

fn Terminal.open(self) -> List<Seen> {
  now = Clock.now()
  @booked.filter(booking => booking.departs > now)
}

fn Terminal.book(edit self, class: Class, arrives: Moment) {
  reply = book(@ann, time.format(arrives), class.length_m, class.depth_cm, class.moves)
  expect reply.status() == 201
  new = seen(reply)
  expect (new.length_m, new.depth_cm, new.moves, new.arrives)
    == (class.length_m, class.depth_cm, class.moves, arrives)
  expect new.promised_departs == new.departs and not new.firm
  @booked.push(new)
}

fn Terminal.cancel(edit self, at: Int) {
  is_ahead = @booked[at].berths > Clock.now()
  expect @ann.delete("/bookings/{@booked[at].id}").status() == if is_ahead { 204 } else { 409 }
  if is_ahead { @booked.remove(at) }
}

// The options without their ids.
fn Terminal.outcomes(self, at: Int, arrives: Moment) -> List<SeenOption> {
  options = options_for(@fetch(@booked[at].id), time.format(arrives), by: @pat)
  options.listed().map(option => SeenOption { ..option, id: "" })
}

fn Terminal.delay(edit self, at: Int, arrives: Moment, from_last: Int, moves: Int? = none) {
  (late, taken_at) = (Seen { ..@booked[at], moves: moves else @booked[at].moves }, Clock.now())
  booked = @fetch(late.id)
  compared = options_for(booked, time.format(arrives), moves, by: @pat)
  if taken_at >= late.departs + 72h {
    expect refusal(compared.reply) == (409, "departed")
    return
  }

  options = compared.listed().reversed()
  needed = late.moves.ceil_div(@quay.moves_per_crane_hour)
  for offered in options { expect offered.late_ship.cranes_per_hour.sum() == needed }
  if observer.is_afloat(@quay, late) {
    expect options.last()?.kind == "wait"
  } else {
    expect options.map(offered => offered.kind) == ["move"]
  }

  option = options[from_last % options.size]
  choice = Choice { ..compared.choice(option.kind), option: option.id }
  now = seen(reschedule(booked, choice, by: @pat))
  expect now.arrives == arrives and (now.from_m != late.from_m) == (option.kind == "move")
  expect now.promised_departs == now.departs and now.berths >= taken_at
  observer.expect_as_shown(option.late_ship, late, now)
  @booked[at] = now

  expect (option.pushed is not none) == (option.kind == "push")
  for outcome in option.pushed else [] {
    pushed_at = @booked.find_where(booking => booking.id == outcome.id) else panic("no such ship")
    pushed = seen(@fetch(outcome.id))
    observer.expect_as_shown(outcome, @booked[pushed_at], pushed)
    observer.expect_only_pushed(@booked[pushed_at], pushed, taken_at)
    @booked[pushed_at] = pushed
  }

  shown = option.lender else return
  lender_at = @booked.find_where(booking => booking.id == shown.id) else panic("no such lender")
  lent = seen(@fetch(shown.id))
  observer.expect_as_shown(shown, @booked[lender_at], lent)
  observer.expect_only_lent(@booked[lender_at], lent, taken_at)
  @booked[lender_at] = lent
}

fn Terminal.set_moves(edit self, at: Int, moves: Int) {
  was = copy @booked[at]
  reply = set_moves(@ann, @fetch(was.id), moves)
  if was.berths <= Clock.now() {
    expect refusal(reply) == (409, if was.departs <= Clock.now() { "departed" } else { "berthed" })
  } else if reply.status() == 200 {
    @booked[at] = seen(reply)
    observer.expect_only_corrected(was, @booked[at], moves)
  } else {
    // None of these counts takes 30 days, so a later ship has to need the place.
    expect refusal(reply) == (409, "no_room") and moves > was.moves
    expect @booked.any(
      other => other.berths >= was.departs
        and other.from_m < was.to_m + @quay.clearance_m
        and was.from_m < other.to_m + @quay.clearance_m
    )
  }
}

fn Terminal.set_firm(edit self, at: Int, firm: Bool) {
  is_open = @booked[at].departs > Clock.now()
  reply = set_firm(@pat, @fetch(@booked[at].id), firm)
  expect reply.status() == if is_open { 200 } else { 409 }
  if is_open { @booked[at].firm = firm }
}

fn Terminal.describe(edit self, rate: CraneRate, first_depth_cm: Centimeters) {
  var quay = Quay { ..@quay, moves_per_crane_hour: rate }
  quay.sections[0].depth_cm = first_depth_cm
  is_enough = @open().all(
    booking => booking.crane_hours * rate >= booking.moves and observer.is_afloat(quay, booking)
  )

  expect describe_quay(@pat, quay).status() == if is_enough { 200 } else { 409 }
  if is_enough { @quay = quay }
}

fn Terminal.act(edit self, action: Action) {
  soon = Clock.now().round_up(1h) - 10m
  match action {
    :book(class, hours) => @book(class, soon + hours * 1h)
    :cancel(n) => if @booked.size > 0 { @cancel(n % @booked.size) }
    :delay(n, hours, option) => if @booked.size > 0 {
      @delay(n % @booked.size, soon + hours * 1h, option)
    }
    :recount(n, hours, option, size) => if @booked.size > 0 {
      @delay(n % @booked.size, soon + hours * 1h, option, counts[size])
    }
    :set_moves(n, size) => if @booked.size > 0 { @set_moves(n % @booked.size, counts[size]) }
    :set_firm(n, firm) => if @booked.size > 0 { @set_firm(n % @booked.size, firm) }
    :set_rate(is_fast) => @describe(if is_fast { 45 } else { 30 }, @quay.sections[0].depth_cm)
    :set_depth(is_silted) => {
      @describe(@quay.moves_per_crane_hour, if is_silted { 900 } else { 1_200 })
    }
    :pass(hours) => wait(hours * 1h)
    :crash => {
      power_loss()
      start([])
    }
  }

  @expect_as_replied()
}

fn Terminal.expect_as_replied(self) {
  listed = @pat.get("/bookings?departs_after=2027-01-01T00:00:00Z")
  expect listed.int_at("bookings.size") == @booked.size
  for booking in @booked { expect seen(@fetch(booking.id)) == booking }
  observer.expect_safe(@quay, @open())
}

test "after any mix of requests, the schedule is safe and has changed only as the replies said" (
  actions: [Action; 12],
) {
  set_time_limit(2m)
  with_open_quay(() => {
    var terminal = Terminal { pat: planner(), ann: agent("ann"), quay: sample_quay() }

    // Loans and pushes are rare in a random schedule, so this starts with one of each.
    opening: List<Action> = [:book(:feeder, 0), :book(:liner, 3), :pass(2)]
    for action in opening { terminal.act(action) }
    lender = copy terminal.booked[1]
    terminal.act(:delay(0, 3, 0))
    expect terminal.booked[1] != lender

    terminal.act(:book(:feeder, 5))
    follower = copy terminal.booked[2]
    terminal.act(:delay(0, 5, 0))
    expect terminal.booked[2].berths > follower.berths

    for action in actions { terminal.act(action) }
  })
}

const overdue: [Duration; 8] = [1m, 30m, 1h + 1m, 5h + 30m, 24h + 1m, 68h + 1m, 71h + 59m, 72h + 1m]

test "whatever has been booked or changed since, a missed ship has safe options for just 72 hours" (
  class: Class,
  late_by: Few,
  is_silted: Bool,
  others: [(Class, Few); 4],
  passed: Few,
  hours_ahead: Few,
  option: Few,
) {
  set_time_limit(2m)
  with_open_quay(() => {
    var terminal = Terminal { pat: planner(), ann: agent("ann"), quay: sample_quay() }
    terminal.act(:book(class, 0))
    wait(terminal.booked[0].departs + overdue[late_by] - Clock.now())
    terminal.act(:set_depth(is_silted))
    for (other, hours) in others { terminal.act(:book(other, hours)) }
    terminal.act(:pass(passed))
    terminal.act(:delay(0, hours_ahead, option))
  })
}

test "any ship on a busy quay can be given any count, and no other ship's count changes" (
  ships: [(Class, Few); 5],
  passed: Few,
  booking: Few,
  hours_ahead: Few,
  option: Few,
  size: Few,
) {
  set_time_limit(2m)
  with_open_quay(() => {
    var terminal = Terminal { pat: planner(), ann: agent("ann"), quay: sample_quay() }
    for (class, hours) in ships { terminal.act(:book(class, hours)) }
    terminal.act(:pass(passed))
    terminal.act(:recount(booking, hours_ahead, option, size))
  })
}

type SecondsAgo = Int where 0 <= it < 30 * 24 * 3_600

test "a ship that has already arrived has the options of one that's ready next, and keeps its arrival" (
  ships: [(Class, Few); 4],
  passed: Few,
  booking: Few,
  ago: SecondsAgo,
  option: Few,
) {
  set_time_limit(2m)
  with_open_quay(() => {
    var terminal = Terminal { pat: planner(), ann: agent("ann"), quay: sample_quay() }
    for (class, hours) in ships { terminal.act(:book(class, hours)) }
    terminal.act(:pass(passed))

    (at, now) = (booking % ships.size, Clock.now())
    (arrived, next_hour) = (now - ago * 1s, now.round_up(1h))
    expect terminal.outcomes(at, arrived) == terminal.outcomes(at, next_hour)
    terminal.delay(at, arrived, option)
    terminal.expect_as_replied()
  })
}

// ## Failures and strangers

fn set_up_agent(name: Str) -> Customer {
  password = "{name} password"
  owner = as_user(name).with_login(change_password(agent(name), password, password))
  spare = enter("/login", name)
  booked = book(owner, on_day(1, "08:00"), 300, 900, 900)
  expect take_option(booked, on_day(1, "10:00"), "wait").status() == 200
  expect set_firm(planner(), booked, true).status() == 200
  expect set_moves(owner, booked, 930).status() == 200
  Customer {
    people: [owner],
    staff: [planner(), admin()],
    staff_only: [
      "/members/*", "PUT /quay", "/quay/plan", "/bookings/:id/options", "/bookings/:id/reschedule",
      "/bookings/:id/firm",
    ],
    refused: [
      (enter("/join", "{name}-pending"), "/* except /join /login /logout /password /healthz"),
    ],
    leavers: [(spare, spare.new_request("POST", "/logout", ""))],
  }
}

test "whatever fails, a count changes with its cranes and its promise, and does if confirmed" {
  with_open_quay(() => {
    bob = agent("bob")
    meridian = book_meridian(bob)
    reply = simulate(() => set_moves(bob, meridian, 3_100))
    kept = bob.get(path_of(meridian))
    if reply.end is :status(200) { expect kept.body == reply.body }
    if kept.body != meridian.body {
      expect kept.int_at("moves") == 3_100 and kept.int_at("crane_hours") == 104
      expect kept.text_at("promised_departs") == on_day(1, "19:00")
    }

    expect set_moves(bob, meridian, 3_100).text_at("promised_departs") == on_day(1, "19:00")
  })
}

test "a longer stay and a new booking that want the same hour at once don't both get it" {
  with_open_quay(() => {
    (ann, bob) = (agent("ann"), agent("bob"))
    first = book(ann, on_day(1, "08:00"), 600, 1_500, 360)
    replies = simulate(only: [], () => tasks.map_index(2, i => if i == 0 {
      set_moves(ann, first, 720)
    } else {
      book(bob, on_day(1, "09:00"), 600, 1_500, 360)
    }))

    is_longer = replies[0].status() == 200
    expect is_longer or refusal(replies[0]) == (409, "no_room")
    handover = on_day(1, if is_longer { "10:00" } else { "09:00" })
    expect times_of(first).1 == handover and times_of(replies[1]).0 == handover
  })
}

test "a count that's corrected during a push is kept, whichever comes first" {
  with_open_quay(() => {
    (pat, ann) = (planner(), agent("ann"))
    (a, b) = (book_liner(ann, "06:00", 720), book_liner(ann, "08:00", 3_600))
    choice = options_for(a, on_day(1, "07:00")).choice("push")
    replies = simulate(only: [], () => tasks.map_index(2, i => if i == 0 {
      reschedule(a, choice, by: pat)
    } else {
      set_moves(ann, b, 2_880)
    }))

    is_pushed = replies[0].status() == 200
    expect is_pushed or refusal(replies[0]) == (409, "stale_option")
    kept = ann.get(path_of(b))
    expect kept.body == replies[1].body and kept.int_at("moves") == 2_880
    expect texts_of(kept, ["departs", "promised_departs"])
      == [on_day(1, if is_pushed { "17:00" } else { "16:00" }), on_day(1, "16:00")]
  })
}

test "of a correction and an option for another count at once, the count that's saved has its cranes" {
  with_open_quay(() => {
    (pat, ann) = (planner(), agent("ann"))
    (a, b) = (book_liner(ann, "06:00", 720), book_liner(ann, "08:00", 3_600))
    choice = options_for(a, on_day(1, "06:00"), 721).choice("push")
    replies = simulate(only: [], () => tasks.map_index(2, i => if i == 0 {
      reschedule(a, choice, by: pat)
    } else {
      set_moves(ann, a, 360)
    }))

    is_pushed = replies[0].status() == 200
    expect is_pushed or refusal(replies[0]) == (409, "stale_option")
    kept = ann.get(path_of(a))
    expect kept.body == replies[1].body and kept.int_at("moves") == 360 and cranes_of(kept) == [12]
    expect times_of(b).0 == on_day(1, if is_pushed { "09:00" } else { "08:00" })
  })
}

test "an agent can't tell that another has booked, except by asking for the same hours" {
  two_worlds.run(
    with_open_quay,
    worlds => {
      (ann, bo) = (agent("ann"), agent("bo"))
      _ = book(bo, on_day(1, "08:00"), 200, 900, 10)
      _ = worlds.secretly(
        owner: ann,
        outsiders: [bo, anonymous()],
        () => book(ann, on_day(1, "12:00"), 600, 1_500, 360),
      )

      _ = book(bo, on_day(1, "13:00"), 600, 1_500, 360)
      expect change_password(bo, "ann password", "a new secret").status() == 403
      worlds.also_get(["/bookings?departs_after=2027-01-01T00:00:00Z"])
    },
    except: ["POST /bookings", "PUT /bookings/:id/moves"],
  )
}

test "asking for the same hours shows only the space and cranes that are taken" {
  two_worlds.run(with_open_quay, worlds => {
    (ann, bo, cy) = (agent("ann"), agent("bo"), agent("cy"))
    _ = worlds.secretly_either(
      owner: planner(),
      outsiders: [bo, anonymous()],
      () => book(ann, on_day(1, "12:00"), 600, 1_500, 360),
      () => book(cy, on_day(1, "11:20"), 600, 1_700, 331),
    )

    expect book(bo, on_day(1, "12:00"), 600, 1_500, 360).text_at("berths") == on_day(1, "13:00")

    // One would stay on at that ship's place, and the other beside it.
    ahead = book(bo, on_day(1, "11:00"), 600, 1_500, 30)
    expect refusal(set_moves(bo, ahead, 361)) == (409, "no_room")
    beside = book(bo, on_day(1, "10:00"), 200, 900, 30)
    expect cranes_of(set_moves(bo, beside, 450))[2] == 0
    expect change_password(bo, "ann password", "a new secret").status() == 403
  })
}

test "a cursor from a planner's list shows an agent nothing of the others" {
  with_open_quay(() => {
    (ann, bo) = (agent("ann"), agent("bo"))
    for _ in 0..101 { _ = book(ann, on_day(1, "08:00"), 200, 900, 10) }
    for client in [ann, planner()] {
      page = bo.get("/bookings?from={client.get("/bookings").text_at("next")}")
      expect page.body == `{"bookings":[]}`
    }
  })
}

test "each route keeps agents apart" {
  set_time_limit(5m)
  access_test.run(with_open_quay, set_up_agent)
}

test "no sequence of requests breaks a rule or gets a 500" (seed: request_search.Seed) {
  request_search.run(with_open_quay, seed, set_up_agent)
}
