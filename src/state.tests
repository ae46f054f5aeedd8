// These tests break each rule about the stored data on purpose. The routes never do, so nothing
// else would notice if a rule were weakened or removed.
import ./samples { sample_quay, stay_of }
import ./stay { Gang }

pub fn booking_of(agent_id: Str, stay: Stay) -> Booking {
  Booking {
    agent_id,
    ship_name: "star",
    arrives: Moment.epoch(),
    stay,
    promised_departs: stay.departs(),
  }
}

// They're all Ann's. None is firm, and each is promised its departure.
pub fn bookings_of(stays: Map<Text, Stay>) -> Map<Text, Booking> {
  Map.of(stays.keys(), id => (id, booking_of("ann", stays[id])))
}

// For other modules' tests. This doesn't check that the stays are safe. The quay was described long
// ago, so that a stay before hour 0 isn't history.
pub fn state_with(quay: Quay, bookings: Map<Text, Booking>) -> State {
  var state = State { quay, quay_since: -1_000 }
  for id, booking in bookings { state.bookings.put(id, booking) }
  state
}

// Ann has the quay's first 200 m and its first crane, for as long as a stay can be.
fn with_ann_booked() -> State {
  var state = State { quay: sample_quay() }
  state.put_booking("a", booking_of("ann", stay_of(0, 200, 10, List.filled(720, (1, 1)))))
  state
}

// The first rule that an edit breaks, if any, when it's made halfway through an hour. Pat is a
// planner.
fn rule_broken_in(before: State, user_id: Str, hour: Int, make_edit: fn(edit State)) -> Text? {
  role = if user_id == "pat" { access.planner_role } else { access.agent_role }
  var after = copy before, tx = saved_state.fake_tx(user_id, hours.start(hour) + 30m, role)
  make_edit(edit after)
  saved_state.run_rules(before, after, edit tx)
  tx.broken_rule.map(broken => "{broken.text()}")
}

fn rule_broken_by(user_id: Str, hour: Int, make_edit: fn(edit State)) -> Text? {
  rule_broken_in(with_ann_booked(), user_id, hour, make_edit)
}

fn is_allowed(user_id: Str, make_edit: fn(edit State)) -> Bool {
  rule_broken_by(user_id, 0, make_edit) is none
}

fn bo_may_book(stay: Stay) -> Bool {
  var state = with_ann_booked()
  state.put_booking("b", booking_of("bo", stay)) catch error.Error { status: 500, .. } {
    return false
  }

  true
}

test "only a planner changes the quay" {
  wider = Quay { ..sample_quay(), clearance_m: 30 }
  expect is_allowed("pat", state => state.quay = wider)
  expect not is_allowed("ann", state => state.quay = wider)
}

test "a quay is described as of the present hour" {
  rule = "a quay is described as of the present hour"
  expect rule_broken_by("pat", 5, state => state.set_quay(sample_quay(), 5)) is none
  expect rule_broken_by("pat", 5, state => state.set_quay(sample_quay(), each(4, 6, 730))) == rule
  expect rule_broken_by("pat", 5, state => state.quay = Quay { ..sample_quay(), cranes: 13 })
    == rule
}

test "describing the quay changes no booking" {
  broken = rule_broken_by("pat", 5, state => {
    state.remove_booking("a")
    state.set_quay(Quay { ..sample_quay(), under_keel_cm: 201 }, 5)
  })

  expect broken == "describing the quay changes no booking"
}

test "an agent changes only their own bookings" {
  expect is_allowed("ann", state => state.remove_booking("a"))
  expect is_allowed("pat", state => state.remove_booking("a"))
  expect not is_allowed("bo", state => state.remove_booking("a"))

  stay = stay_of(0, 200, 1, [(1, 1)])
  expect is_allowed("bo", state => state.put_booking("b", booking_of("bo", stay)))
  expect not is_allowed("bo", state => state.put_booking("b", booking_of("ann", stay)))
}

fn State.change(edit self, id: Str, make_edit: fn(edit Booking)) {
  expect @bookings.update(id, make_edit)
}

test "only a planner reschedules a booking, or cancels one that has begun" {
  rule = "only a planner reschedules a booking, or cancels one that has begun"
  expect rule_broken_by("ann", 9, state => state.remove_booking("a")) is none
  expect rule_broken_by("ann", 10, state => state.remove_booking("a")) == rule
  expect rule_broken_by("pat", 10, state => state.remove_booking("a")) is none
  expect rule_broken_by("ann", 0, state => state.change("a", it => it.stay.berths = 11)) == rule
  expect rule_broken_by("pat", 0, state => state.change("a", it => it.stay.berths = 11)) is none
}

test "only a planner makes a booking firm, or clears that" {
  expect rule_broken_by("pat", each(0, 10, 729), state => state.set_firm("a", true)) is none
  expect rule_broken_by("pat", 730, state => state.set_firm("a", true)) is not none
  expect not is_allowed("ann", state => state.set_firm("a", true))

  born_firm = Booking { ..booking_of("bo", stay_of(0, 200, 1, [(1, 1)])), firm: true }
  expect rule_broken_by("bo", 0, state => state.put_booking("b", born_firm))
    == "only a planner makes a booking firm"

  var firm = with_ann_booked()
  firm.set_firm("a", true)
  expect rule_broken_in(firm, "ann", 0, state => state.set_firm("a", false)) is not none
  expect rule_broken_in(firm, "ann", 0, state => state.remove_booking("a")) is none
}

// Ann's stay ends as hour 730 begins. It's rescheduled to berth in hour 900, and then there's
// another edit.
fn rule_broken_by_rescheduling(user_id: Str, hour: Int, make_edit: fn(edit Booking)) -> Text? {
  rule_broken_by(user_id, hour, state => state.change("a", it => {
    it.stay = stay_of(100, 200, 900, [(2, 2)])
    it.arrives = hours.start(900)
    it.promised_departs = 901
    make_edit(edit it)
  }))
}

test "a planner can reschedule a stay that has ended, for 72 hours" {
  rule = "a stay that has ended changes only by being rescheduled, within 72 hours"
  expect rule_broken_by_rescheduling("pat", each(730, 801), _ => {}) is none
  expect rule_broken_by_rescheduling("pat", 802, _ => {}) == rule
  expect rule_broken_by_rescheduling("ann", 730, _ => {}) is not none
  expect rule_broken_by_rescheduling("pat", 730, it => it.firm = true) == rule
  expect rule_broken_by_rescheduling("pat", 730, it => it.agent_id = "bo") == rule
}

test "nothing else changes a stay that has ended" {
  rule = "a stay that has ended changes only by being rescheduled, within 72 hours"
  expect rule_broken_by("pat", 729, state => state.remove_booking("a")) is none
  expect rule_broken_by("pat", 730, state => state.remove_booking("a")) == rule
  expect rule_broken_by("pat", 730, state => state.change("a", it => it.stay.berths = 800)) == rule
  expect rule_broken_by("pat", 730, state => state.change("a", it => it.stay.from_m = 1)) == rule

  // The clock has been set back since the quay was described.
  described_later = State { ..with_ann_booked(), quay_since: 730 }
  expect rule_broken_in(described_later, "pat", 0, state => state.remove_booking("a")) == rule
}

fn rule_broken_by_editing(make_edit: fn(edit Booking)) -> Text? {
  rule_broken_by("pat", 5, state => state.change("a", make_edit))
}

test "a booking keeps its agent and its ship" {
  rule =
    "a booking keeps its agent and its ship, unless a correction or a reschedule changes its count"
  expect rule_broken_by_editing(it => it.agent_id = "bo") == rule
  expect rule_broken_by_editing(it => it.ship_name = "comet") == rule
  expect rule_broken_by_editing(it => it.stay.ship.depth_cm = 999) == rule
  expect rule_broken_by_editing(it => it.stay.from_m = 1) is none
}

test "no ship berths before it arrives" {
  expect rule_broken_by_editing(it => it.arrives = hours.start(10)) is none
  expect rule_broken_by_editing(it => it.arrives = hours.start(10) + 1us)
    == "no ship berths before it arrives"
}

test "a new promise is the booked departure" {
  rule = "a new promise is the booked departure, or shifts with a correction"
  expect rule_broken_by_editing(it => it.promised_departs = each(729, 731)) == rule
  expect rule_broken_by_editing(it => it.stay.berths = 11) is none
  expect rule_broken_by_editing(it => {
    it.stay.berths = 11
    it.promised_departs = 731
  }) is none

  generous = Booking { ..booking_of("bo", stay_of(0, 200, 1, [(1, 1)])), promised_departs: 3 }
  expect rule_broken_by("bo", 0, state => state.put_booking("b", generous)) == rule
}

test "a booking from before there were promises is promised its departure, and isn't firm" (
  saved: BookingV1,
) {
  booking = Booking.upgrade(saved)
  expect booking.promised_departs == saved.stay.berths + saved.stay.gangs.size and not booking.firm
  expect (booking.agent_id, booking.ship_name, booking.arrives, booking.stay)
    == (saved.agent_id, saved.ship_name, saved.arrives, saved.stay)
}

test "no hour that has begun is planned" {
  rule = "no hour that has begun is planned"
  expect rule_broken_by_editing(it => it.stay.berths = 6) is none
  expect rule_broken_by_editing(it => it.stay.berths = 5) == rule
  expect rule_broken_by("pat", 11, state => state.change("a", it => it.stay.gangs[2] = Gang {
    first: 1,
    last: 2,
  })) is none

  expect rule_broken_by("pat", 12, state => state.change("a", it => it.stay.gangs[2] = Gang {
    first: 1,
    last: 2,
  })) == rule

  // This stay would be history from the start, so nothing would compare it with its neighbors.
  described_later = State { ..with_ann_booked(), quay_since: 730 }
  clashing = booking_of("bo", stay_of(0, 200, 729, [(1, 1)]))
  expect rule_broken_in(described_later, "bo", 0, state => state.put_booking("b", clashing)) == rule
}

// At half past hour 5, a planner moves Ann's ship and makes another edit. Bo's berths in hour 20.
fn rule_broken_beside_a_move(is_firm: Bool = false, make_edit: fn(edit State)) -> Text? {
  var before = with_ann_booked()
  before.put_booking("b", booking_of("bo", stay_of(400, 200, 20, [(5, 6), (5, 6)])))
  before.set_firm("b", is_firm)
  rule_broken_in(before, "pat", 5, state => {
    state.change("a", it => it.stay.from_m = 1)
    make_edit(edit state)
  })
}

fn rule_broken_by_giving_bo(stay: Stay, is_firm: Bool = false) -> Text? {
  rule_broken_beside_a_move(is_firm, state => state.change("b", it => it.stay = stay))
}

test "one ship changes another's booking only by a loan or a push" {
  rule = "one ship changes another's booking only by a loan or a push"
  expect rule_broken_by_giving_bo(stay_of(400, 200, 20, [(6, 6), (5, 6), (5, 5)])) is none
  expect rule_broken_by_giving_bo(stay_of(400, 200, 20, [(6, 6), (5, 6), (5, 5)]), is_firm: true)
    == rule

  expect rule_broken_by_giving_bo(stay_of(401, 200, 20, [(5, 6), (5, 6)])) == rule
  expect rule_broken_beside_a_move(state => state.change("b", it => it.arrives += 1h)) == rule
  expect rule_broken_beside_a_move(state => state.remove_booking("b")) == rule

  replaced = rule_broken_by("pat", 5, state => {
    state.remove_booking("a")
    state.put_booking("b", booking_of("pat", stay_of(0, 200, 10, [(1, 1)])))
  })

  expect replaced == rule
}

test "a pushed ship keeps its place and its promise, never berths sooner, and isn't firm" {
  rule = "one ship changes another's booking only by a loan or a push"
  cranes = [(5, 6), (5, 6)]
  expect rule_broken_by_giving_bo(stay_of(400, 200, each(21, 44), cranes)) is none
  expect rule_broken_by_giving_bo(stay_of(400, 200, each(19, 45), cranes)) == rule
  expect rule_broken_by_giving_bo(stay_of(401, 200, 21, cranes)) == rule
  expect rule_broken_by_giving_bo(stay_of(400, 200, 21, cranes), is_firm: true) == rule

  promised_anew = rule_broken_beside_a_move(state => state.change("b", it => {
    it.stay.berths = 21
    it.promised_departs = 23
  }))

  expect promised_anew == rule
}

// As above, but in any hour, and Ann's ship is rescheduled to berth in hour 30.
fn rule_broken_by_giving_bo_in(hour: Int, stay: Stay) -> Text? {
  var before = with_ann_booked()
  before.put_booking("b", booking_of("bo", stay_of(400, 200, 20, [(5, 6), (5, 6)])))
  rule_broken_in(before, "pat", hour, state => {
    state.change("a", it => it.stay.berths = 30)
    state.change("b", it => it.stay = stay)
  })
}

test "a ship whose stay has begun can only lend, and gets back every crane hour" {
  rule = "one ship changes another's booking only by a loan or a push"
  later = stay_of(400, 200, 21, [(5, 6), (5, 6)])
  expect rule_broken_by_giving_bo_in(19, later) is none
  expect rule_broken_by_giving_bo_in(20, later) == rule
  expect rule_broken_by_giving_bo_in(20, stay_of(400, 200, 20, [(5, 6), (6, 6), (6, 6)])) is none
  expect rule_broken_by_giving_bo_in(20, stay_of(400, 200, 20, [(5, 6), (6, 6)])) is not none
}

test "a lender leaves at most 24 hours after its promise, whether or not its stay has begun" {
  (hour, idle_hours) = (each(19, 20), each(24, 25))
  idle = List.filled(idle_hours, (0, 0))
  broken = rule_broken_by_giving_bo_in(hour, stay_of(400, 200, 20, [(5, 6)] + idle + [(5, 6)]))
  expect (broken is none) == (idle_hours == 24)
}

// Ann's firm ship is booked for hours 10 and 11, and has lost an hour. Its count is corrected so
// that it stays an hour longer, and then there's another edit.
fn rule_broken_by_correcting(user_id: Str, hour: Int, make_edit: fn(edit Booking)) -> Text? {
  booking = booking_of("ann", stay_of(0, 200, 10, [(1, 1), (1, 1)]))
  var before = State { quay: sample_quay() }
  before.put_booking("a", Booking { ..booking, promised_departs: 11, firm: true })
  rule_broken_in(before, user_id, hour, state => state.change("a", it => {
    it.stay = stay_of(0, 200, 10, [(1, 1), (1, 1), (1, 1)])
    it.stay.ship.moves = 90
    it.promised_departs = 12
    make_edit(edit it)
  }))
}

test "its agent or a planner can correct a count until the stay begins" {
  user_id = each("ann", "pat")
  expect rule_broken_by_correcting(user_id, 9, _ => {}) is none
  expect rule_broken_by_correcting(user_id, 10, _ => {}) is not none
  expect rule_broken_by_correcting("bo", 9, _ => {}) == "an agent changes only their own bookings"
}

fn is_allowed_in_a_correction(make_edit: fn(edit Booking)) -> Bool {
  ["ann", "pat"].any(user_id => rule_broken_by_correcting(user_id, 5, make_edit) is none)
}

test "a correction changes only the count and the cranes, and shifts the promise with them" {
  expect not is_allowed_in_a_correction(it => it.agent_id = "bo")
  expect not is_allowed_in_a_correction(it => it.ship_name = "comet")
  expect not is_allowed_in_a_correction(it => it.arrives += 1h)
  expect not is_allowed_in_a_correction(it => it.firm = false)
  expect not is_allowed_in_a_correction(it => it.stay.ship.length_m = 201)
  expect not is_allowed_in_a_correction(it => it.stay.ship.depth_cm = 999)
  expect not is_allowed_in_a_correction(it => it.stay.from_m = 1)
  expect not is_allowed_in_a_correction(it => it.promised_departs = each(11, 14))
  expect not is_allowed_in_a_correction(it => {
    it.stay.berths = 11
    it.promised_departs = 13
  })

  // With the count that it had, this would just be new cranes and a new promise.
  expect not is_allowed_in_a_correction(it => it.stay.ship.moves = 1)
}

test "only a planner gives a ship another count and promises its departure, at any time that it can be rescheduled" {
  expect rule_broken_by_correcting("pat", 5, it => it.promised_departs = 13) is none
  expect rule_broken_by_correcting("ann", 5, it => it.promised_departs = 13) is not none

  hour = each(5, 10, 730)
  expect rule_broken_by_rescheduling("pat", hour, it => it.stay.ship.moves = 2) is none
  expect rule_broken_by_rescheduling("ann", hour, it => it.stay.ship.moves = 2) is not none
  expect rule_broken_by_rescheduling("pat", hour, it => it.stay.ship.length_m = 201) is not none
}

test "a loan or a push may go with a new count for the late ship, but for no other" {
  lent = stay_of(400, 200, 20, [(6, 6), (5, 6), (5, 5)])
  pushed = stay_of(400, 200, 21, [(5, 6), (5, 6)])
  (stay, moves) = (each(lent, pushed), each(1, 2))
  broken = rule_broken_beside_a_move(state => {
    state.change("a", it => it.stay.ship.moves = 2)
    state.change("b", it => it.stay = stay)
    state.change("b", it => it.stay.ship.moves = moves)
  })

  expect (broken is none) == (moves == 1)
}

test "correcting a count changes no other booking, even by a loan or a push" {
  var before = with_ann_booked()
  before.put_booking("b", booking_of("bo", stay_of(400, 200, 20, [(5, 6), (5, 6)])))

  // If it were promised its departure, the correction would look just like a reschedule.
  before.change("a", it => it.promised_departs -= 1)
  lent = stay_of(400, 200, 20, [(6, 6), (5, 6), (5, 5)])
  pushed = stay_of(400, 200, 21, [(5, 6), (5, 6)])
  broken = rule_broken_in(before, "pat", 5, state => {
    state.change("a", it => it.stay.ship.moves = 2)
    state.change("b", it => it.stay = each(lent, pushed))
  })

  expect broken == "correcting a count changes no other booking"
}

test "a quota counts only the agent's own bookings that haven't ended" {
  var state = with_ann_booked()
  state.put_booking("b", booking_of("bo", stay_of(400, 200, 20, [(5, 6)])))
  expect state.open_bookings("ann", 0) == 1 and state.open_bookings("cy", 0) == 0
  expect state.open_bookings("ann", 729) == 1 and state.open_bookings("ann", 730) == 0
}

test "a stay that isn't safe can't be saved" {
  expect bo_may_book(stay_of(220, 200, 10, [(2, 2)]))
  expect not bo_may_book(stay_of(219, 200, 10, [(2, 2)]))
  expect not bo_may_book(stay_of(220, 200, 729, [(1, 1)]))
  expect bo_may_book(stay_of(0, 200, 730, [(1, 1)]))
  expect not bo_may_book(stay_of(900, 200, 0, [(12, 12)]))
}

test "a quay that doesn't suit the booked ships can't be saved" {
  var state = with_ann_booked()
  shallow = Quay { ..sample_quay(), under_keel_cm: 201 }
  expect state.set_quay(shallow, 729) fails error.Error { status: 409, .. }
  state.set_quay(shallow, 730)
}

test "a quay whose cranes don't fit on its rail can't be saved" {
  var state = State {}
  state.set_quay(Quay { ..sample_quay(), cranes: 21 }, 0)
  expect state.set_quay(Quay { ..sample_quay(), cranes: 22 }, 0) fails error.Error {
    status: 400,
    ..,
  }
}
