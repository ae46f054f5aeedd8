// These tests break each rule about the stored data on purpose. The routes never do, so nothing
// else would notice if a rule were weakened or removed.
import ./samples { sample_quay, stay_of }

fn booking_of(agent_id: Str, stay: Stay) -> Booking {
  Booking { agent_id, ship_name: "star", arrives: Moment.epoch(), stay }
}

// Ann has the quay's first 200 m and its first crane, for as long as a stay can be.
fn with_ann_booked() -> State {
  var state = State { quay: sample_quay() }
  state.put_booking("a", booking_of("ann", stay_of(0, 200, 10, List.filled(720, (1, 1)))))
  state
}

// The first rule that an edit breaks, if any, when it's made halfway through an hour. Pat is a
// planner.
fn rule_broken_by(user_id: Str, hour: Int, make_edit: fn(edit State)) -> Text? {
  before = with_ann_booked()
  role = if user_id == "pat" { access.planner_role } else { access.agent_role }
  var after = copy before, tx = saved_state.fake_tx(user_id, hours.start(hour) + 30m, role)
  make_edit(edit after)
  saved_state.run_rules(before, after, edit tx)
  tx.broken_rule.map(broken => "{broken.text()}")
}

fn is_allowed(user_id: Str, make_edit: fn(edit State)) -> Bool {
  rule_broken_by(user_id, 0, make_edit) is none
}

fn bo_may_book(stay: Stay) -> Bool {
  var state = with_ann_booked()
  state.put_booking("b", booking_of("bo", stay)) catch error.Error { status: 500, .. } {
    return false
  }

  true
}

test "only a planner changes the quay" {
  wider = Quay { ..sample_quay(), clearance_m: 30 }
  expect is_allowed("pat", state => state.quay = wider)
  expect not is_allowed("ann", state => state.quay = wider)
}

test "a quay is described as of the present hour" {
  rule = "a quay is described as of the present hour"
  expect rule_broken_by("pat", 5, state => state.set_quay(sample_quay(), 5)) is none
  expect rule_broken_by("pat", 5, state => state.set_quay(sample_quay(), each(4, 6, 730))) == rule
  expect rule_broken_by("pat", 5, state => state.quay = Quay { ..sample_quay(), cranes: 13 })
    == rule
}

test "describing the quay changes no booking" {
  broken = rule_broken_by("pat", 5, state => {
    state.remove_booking("a")
    state.set_quay(Quay { ..sample_quay(), under_keel_cm: 201 }, 5)
  })

  expect broken == "describing the quay changes no booking"
}

test "an agent changes only their own bookings" {
  expect is_allowed("ann", state => state.remove_booking("a"))
  expect is_allowed("pat", state => state.remove_booking("a"))
  expect not is_allowed("bo", state => state.remove_booking("a"))

  stay = stay_of(0, 200, 0, [(1, 1)])
  expect not is_allowed("bo", state => state.put_booking("b", booking_of("ann", stay)))
}

test "a stay that isn't safe can't be saved" {
  expect bo_may_book(stay_of(220, 200, 10, [(2, 2)]))
  expect not bo_may_book(stay_of(219, 200, 10, [(2, 2)]))
  expect not bo_may_book(stay_of(220, 200, 729, [(1, 1)]))
  expect bo_may_book(stay_of(0, 200, 730, [(1, 1)]))
  expect not bo_may_book(stay_of(900, 200, 0, [(12, 12)]))
}

test "a quay that doesn't suit the booked ships can't be saved" {
  var state = with_ann_booked()
  shallow = Quay { ..sample_quay(), under_keel_cm: 201 }
  expect state.set_quay(shallow, 729) fails error.Error { status: 409, .. }
  state.set_quay(shallow, 730)
}

test "a quay whose cranes don't fit on its rail can't be saved" {
  var state = State {}
  state.set_quay(Quay { ..sample_quay(), cranes: 21 }, 0)
  expect state.set_quay(Quay { ..sample_quay(), cranes: 22 }, 0) fails error.Error {
    status: 400,
    ..,
  }
}
