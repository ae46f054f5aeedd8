// Generated mixes of requests, whose replies observer.tests judges.
import time
import server/scenarios { Reply, TestClient, power_loss, start, wait }
import ../observer { Seen, SeenOption }
import ../quay { Centimeters, CraneRate, Quay }
import ../samples { sample_quay }
import ./helpers {
  agent, book, Choice, describe_quay, options_for, planner, refusal, reschedule, seen, set_firm,
  set_moves, with_open_quay,
}

with scenarios

table Class | length_m: Int | depth_cm: Int | moves: Int {
  feeder    | 200           | 900           | 360
  regional  | 300           | 900           | 900
  liner     | 450           | 1_500         | 3_000
}

type Few = Int where 0 <= it <= 7

const counts: [Int; 8] = [1, 200, 360, 361, 900, 2_400, 3_000, 4_500]

// A booking is named by its place in the list, and an option is counted from the last.
type Action =
  | book(class: Class, hours_ahead: Few)
  | cancel(booking: Few)
  | delay(booking: Few, hours_ahead: Few, option: Few)
  | recount(booking: Few, hours_ahead: Few, option: Few, size: Few)
  | set_moves(booking: Few, size: Few)
  | set_firm(booking: Few, firm: Bool)
  | set_rate(is_fast: Bool)
  | set_depth(is_silted: Bool)
  | pass(hours: Few)
  | crash

// `booked` is what the server should hold, in the order that it was booked.
data Terminal { pat: TestClient, ann: TestClient, quay: Quay, booked: List<Seen> = [] }

fn Terminal.fetch(self, id: Str) -> Reply { @pat.get("/bookings/{id}") }

fn Terminal.open(self) -> List<Seen> {
  now = Clock.now()
  @booked.filter(booking => booking.departs > now)
}

fn Terminal.book(edit self, class: Class, arrives: Moment) {
  reply = book(@ann, time.format(arrives), class.length_m, class.depth_cm, class.moves)
  expect reply.status() == 201
  new = seen(reply)
  expect (new.length_m, new.depth_cm, new.moves, new.arrives)
    == (class.length_m, class.depth_cm, class.moves, arrives)
  expect new.promised_departs == new.departs and not new.firm
  @booked.push(new)
}

fn Terminal.cancel(edit self, at: Int) {
  is_ahead = @booked[at].berths > Clock.now()
  expect @ann.delete("/bookings/{@booked[at].id}").status() == if is_ahead { 204 } else { 409 }
  if is_ahead { @booked.remove(at) }
}

// The options without their ids.
fn Terminal.outcomes(self, at: Int, arrives: Moment) -> List<SeenOption> {
  options = options_for(@fetch(@booked[at].id), time.format(arrives), by: @pat)
  options.listed().map(option => SeenOption { ..option, id: "" })
}

fn Terminal.delay(edit self, at: Int, arrives: Moment, from_last: Int, moves: Int? = none) {
  (late, taken_at) = (Seen { ..@booked[at], moves: moves else @booked[at].moves }, Clock.now())
  booked = @fetch(late.id)
  compared = options_for(booked, time.format(arrives), moves, by: @pat)
  if taken_at >= late.departs + 72h {
    expect refusal(compared.reply) == (409, "departed")
    return
  }

  options = compared.listed().reversed()
  needed = late.moves.ceil_div(@quay.moves_per_crane_hour)
  for offered in options { expect offered.late_ship.cranes_per_hour.sum() == needed }
  if observer.is_afloat(@quay, late) {
    expect options.last()?.kind == "wait"
  } else {
    expect options.map(offered => offered.kind) == ["move"]
  }

  option = options[from_last % options.size]
  choice = Choice { ..compared.choice(option.kind), option: option.id }
  new = seen(reschedule(booked, choice, by: @pat))
  expect new.arrives == arrives and (new.from_m != late.from_m) == (option.kind == "move")
  expect new.promised_departs == new.departs and new.berths >= taken_at
  observer.expect_as_shown(option.late_ship, late, new)
  @booked[at] = new

  expect (option.pushed is not none) == (option.kind == "push")
  for outcome in option.pushed else [] {
    pushed_at = @booked.find_where(booking => booking.id == outcome.id) else panic("no such ship")
    pushed = seen(@fetch(outcome.id))
    observer.expect_as_shown(outcome, @booked[pushed_at], pushed)
    observer.expect_only_pushed(@booked[pushed_at], pushed, taken_at)
    @booked[pushed_at] = pushed
  }

  shown = option.lender else return
  lender_at = @booked.find_where(booking => booking.id == shown.id) else panic("no such lender")
  lent = seen(@fetch(shown.id))
  observer.expect_as_shown(shown, @booked[lender_at], lent)
  observer.expect_only_lent(@booked[lender_at], lent, taken_at)
  @booked[lender_at] = lent
}

fn Terminal.set_moves(edit self, at: Int, moves: Int) {
  was = copy @booked[at]
  reply = set_moves(@ann, @fetch(was.id), moves)
  if was.berths <= Clock.now() {
    expect refusal(reply) == (409, if was.departs <= Clock.now() { "departed" } else { "berthed" })
  } else if reply.status() == 200 {
    @booked[at] = seen(reply)
    observer.expect_only_corrected(was, @booked[at], moves)
  } else {
    // None of these counts takes 30 days, so a later ship has to need the place.
    expect refusal(reply) == (409, "no_room") and moves > was.moves
    expect @booked.any(
      other => other.berths >= was.departs
        and other.from_m < was.to_m + @quay.clearance_m
        and was.from_m < other.to_m + @quay.clearance_m
    )
  }
}

fn Terminal.set_firm(edit self, at: Int, firm: Bool) {
  is_open = @booked[at].departs > Clock.now()
  reply = set_firm(@pat, @fetch(@booked[at].id), firm)
  expect reply.status() == if is_open { 200 } else { 409 }
  if is_open { @booked[at].firm = firm }
}

fn Terminal.describe(edit self, rate: CraneRate, first_depth_cm: Centimeters) {
  var quay = Quay { ..@quay, moves_per_crane_hour: rate }
  quay.sections[0].depth_cm = first_depth_cm
  is_enough = @open().all(
    booking => booking.crane_hours * rate >= booking.moves and observer.is_afloat(quay, booking)
  )

  expect describe_quay(@pat, quay).status() == if is_enough { 200 } else { 409 }
  if is_enough { @quay = quay }
}

fn Terminal.act(edit self, action: Action) {
  soon = Clock.now().round_up(1h) - 10m
  match action {
    :book(class, hours) => @book(class, soon + hours * 1h)
    :cancel(n) => if @booked.size > 0 { @cancel(n % @booked.size) }
    :delay(n, hours, option) => if @booked.size > 0 {
      @delay(n % @booked.size, soon + hours * 1h, option)
    }
    :recount(n, hours, option, size) => if @booked.size > 0 {
      @delay(n % @booked.size, soon + hours * 1h, option, counts[size])
    }
    :set_moves(n, size) => if @booked.size > 0 { @set_moves(n % @booked.size, counts[size]) }
    :set_firm(n, firm) => if @booked.size > 0 { @set_firm(n % @booked.size, firm) }
    :set_rate(is_fast) => @describe(if is_fast { 45 } else { 30 }, @quay.sections[0].depth_cm)
    :set_depth(is_silted) => {
      @describe(@quay.moves_per_crane_hour, if is_silted { 900 } else { 1_200 })
    }
    :pass(hours) => wait(hours * 1h)
    :crash => {
      power_loss()
      start([])
    }
  }

  @expect_as_replied()
}

fn Terminal.expect_as_replied(self) {
  listed = @pat.get("/bookings?departs_after=2027-01-01T00:00:00Z")
  expect listed.int_at("bookings.size") == @booked.size
  for booking in @booked { expect seen(@fetch(booking.id)) == booking }
  observer.expect_safe(@quay, @open())
}

test "after any mix of requests, the schedule is safe and has changed only as the replies said" (
  actions: [Action; 12],
) {
  set_time_limit(2m)
  with_open_quay(() => {
    var terminal = Terminal { pat: planner(), ann: agent("ann"), quay: sample_quay() }

    // Loans and pushes are rare in a random schedule, so this starts with one of each.
    opening: List<Action> = [:book(:feeder, 0), :book(:liner, 3), :pass(2)]
    for action in opening { terminal.act(action) }
    lender = copy terminal.booked[1]
    terminal.act(:delay(0, 3, 0))
    expect terminal.booked[1] != lender

    terminal.act(:book(:feeder, 5))
    follower = copy terminal.booked[2]
    terminal.act(:delay(0, 5, 0))
    expect terminal.booked[2].berths > follower.berths

    for action in actions { terminal.act(action) }
  })
}

const overdue: [Duration; 8] = [1m, 30m, 1h + 1m, 5h + 30m, 24h + 1m, 68h + 1m, 71h + 59m, 72h + 1m]

test "whatever has been booked or changed since, a missed ship has safe options for just 72 hours" (
  class: Class,
  late_by: Few,
  is_silted: Bool,
  others: [(Class, Few); 4],
  passed: Few,
  hours_ahead: Few,
  option: Few,
) {
  set_time_limit(2m)
  with_open_quay(() => {
    var terminal = Terminal { pat: planner(), ann: agent("ann"), quay: sample_quay() }
    terminal.act(:book(class, 0))
    wait(terminal.booked[0].departs + overdue[late_by] - Clock.now())
    terminal.act(:set_depth(is_silted))
    for (other, hours) in others { terminal.act(:book(other, hours)) }
    terminal.act(:pass(passed))
    terminal.act(:delay(0, hours_ahead, option))
  })
}

test "any ship on a busy quay can be given any count, and no other ship's count changes" (
  ships: [(Class, Few); 5],
  passed: Few,
  booking: Few,
  hours_ahead: Few,
  option: Few,
  size: Few,
) {
  set_time_limit(2m)
  with_open_quay(() => {
    var terminal = Terminal { pat: planner(), ann: agent("ann"), quay: sample_quay() }
    for (class, hours) in ships { terminal.act(:book(class, hours)) }
    terminal.act(:pass(passed))
    terminal.act(:recount(booking, hours_ahead, option, size))
  })
}

type SecondsAgo = Int where 0 <= it < 30 * 24 * 3_600

test "a ship that has already arrived has the options of one that's ready next, and keeps its arrival" (
  ships: [(Class, Few); 4],
  passed: Few,
  booking: Few,
  ago: SecondsAgo,
  option: Few,
) {
  set_time_limit(2m)
  with_open_quay(() => {
    var terminal = Terminal { pat: planner(), ann: agent("ann"), quay: sample_quay() }
    for (class, hours) in ships { terminal.act(:book(class, hours)) }
    terminal.act(:pass(passed))

    (at, now) = (booking % ships.size, Clock.now())
    (arrived, next_hour) = (now - ago * 1s, now.round_up(1h))
    expect terminal.outcomes(at, arrived) == terminal.outcomes(at, next_hour)
    terminal.delay(at, arrived, option)
    terminal.expect_as_replied()
  })
}
