import random
import tasks
import ./planning { places_for }
import ./safety { find_unsafe }
import ./samples {
  busy, Call, largest_quay, numbered, random_ship, sample_quay, SmallQuay, stay_of,
}
import ./state { Booking, booking_of, bookings_of, state_with }
import ./stay { Ship }

// It has all twelve cranes.
fn liner(berths: Int, hours: Int) -> Stay { busy(0, 600, berths, List.filled(hours, (1, 12))) }

// The hours at which the first ship and those that it pushes would berth and leave. Each ship is
// already `hours_lost` behind its promise.
fn hours_after_push(stays: [Stay], ready: Hour, hours_lost: Int = 0) -> List<(Int, Int)>? {
  var bookings = bookings_of(numbered(stays))
  for id in bookings.keys() { bookings[id].promised_departs -= hours_lost }
  state = state_with(sample_quay(), bookings)
  push = try find_push(state, sample_quay(), "0", stays[0], ready, -1, none)
  ([copy push.stay] + push.pushed.values()).map(stay => (Int(stay.berths), stay.departs()))
}

test "a ship follows another that's on either side of it, unless they'd have their clearance" {
  late = busy(400, 200, 0, [(6, 6)])
  for (from_m, is_pushed) in [(180, false), (181, true), (619, true), (620, false)] {
    crane = if from_m < 400 { 1 } else { 12 }
    expect hours_after_push([late, busy(from_m, 200, 1, [(crane, crane)])], 1)?.size
      == if is_pushed { 2 } else { 1 }
  }
}

test "a ship that's booked to berth earlier is never pushed, even by one that comes early" {
  expect hours_after_push([liner(5, 3), liner(2, 3), liner(8, 1)], 1) == [(5, 8)]
}

test "a pushed ship goes first if it can now finish before the late ship berths" {
  slow = busy(0, 600, 1, List.filled(6, (1, 2)))
  expect hours_after_push([liner(0, 1), slow], 3) == [(3, 4), (1, 2)]
}

test "a promise is kept to the hour, counting what the ship has already lost" {
  expect hours_after_push([liner(0, 24), liner(24, 1)], 24) == [(24, 48), (48, 49)]
  expect hours_after_push([liner(0, 25), liner(25, 1)], 25) is none

  lender = liner(30, 1)
  expect hours_after_push([liner(0, 1), lender], 30, hours_lost: 23) == [(30, 31), (31, 32)]
  expect hours_after_push([liner(0, 2), lender], 30, hours_lost: 23) is none
}

test "a push reaches ships that are months away, and each has 30 days from its booked berthing" {
  expect hours_after_push([liner(0, 700), liner(700, 719), liner(1_419, 700), liner(2_119, 1)], 1)
    == [(1, 701), (701, 1_420), (1_420, 2_120), (2_120, 2_121)]
  expect hours_after_push([liner(0, 700), liner(700, 720)], 1) is none
}

test "at most 20 ships are pushed, even if the late ship meets them all itself" {
  ships = [liner(0, 21)] + List.filled_by(21, i => liner(21 + i, 1))
  expect hours_after_push(ships[..21], 21)?.size == 21
  expect hours_after_push(ships, 21) is none
}

// ## A plain model
// It follows NOTES.md word for word, with every booking in view at once.

fn follows(quay: Quay, one: Booking, other: Booking, current: Hour) -> Bool {
  gap_m = max(one.stay.from_m - other.stay.to_m(), other.stay.from_m - one.stay.to_m())
  one.stay.berths > other.stay.berths
    and gap_m < quay.clearance_m
    and not one.firm
    and one.stay.berths > current
}

fn wait_among(quay: Quay, booked: Stay, ready: Hour, others: [Stay]) -> Stay? {
  soonest_stay(Timetable(quay, ready, others), booked.ship, [booked.from_m])
}

// The new stays in the order that they're planned, whatever the limits say.
fn model_plan(
  quay: Quay,
  booked: Map<Text, Booking>,
  late_id: Str,
  ready: Hour,
  current: Hour,
) -> List<(Text, Stay)>? {
  var untouched = booked.filter((id, _) => id != late_id)
  var to_plan: List<Text> = [late_id], planned = List<(Text, Stay)>()
  while to_plan.size > 0 {
    to_plan.sort_by(id => (booked[id].stay.berths, booked[id].stay.from_m))
    id = to_plan.remove(0)
    ship = booked[id]
    there = untouched.values().filter(other => not follows(quay, other, ship, current))
    stays = there.map(other => other.stay) + planned.map(((_, stay)) => stay)
    stay =
      try wait_among(quay, ship.stay, if id == late_id { ready } else { ship.stay.berths }, stays)

    for other_id, other in copy untouched {
      meets = any hour in stay.berths..stay.departs() { other.stay.is_in_port(hour) }
      if meets and follows(quay, other, ship, current) {
        untouched.swap_remove(other_id)
        to_plan.push(other_id)
      }
    }

    planned.push((id, stay))
  }

  planned
}

type Outcome = no_sooner | over_a_limit | pushed_one | pushed_several

// Makes one ship late, compares its push with the model's, and takes it.
fn delay_one(
  quay: Quay,
  edit booked: Map<Text, Booking>,
  id: Str,
  ready: Hour,
  current: Hour,
) -> Outcome {
  others = booked.filter((other_id, _) => other_id != id).values().map(other => other.stay)
  to_beat = wait_among(quay, booked[id].stay, ready, others)?.departs() else panic("no wait")
  found = find_push(state_with(quay, booked), quay, id, booked[id].stay, ready, current, to_beat)

  planned = model_plan(quay, booked, id, ready, current) else panic("a ship can't be planned")
  (late, pushed) = (planned[0].1, planned[1..])
  is_sooner = late.departs() < to_beat
  keeps_promises =
    pushed.all(((pushed_id, stay)) => stay.departs() - booked[pushed_id].promised_departs <= 24)
  if not (is_sooner and keeps_promises and pushed.size <= 20) {
    expect found is none
    return if is_sooner { :over_a_limit } else { :no_sooner }
  }

  expect found is some(push)
    and push.stay == late
    and push.pushed.map((pushed_id, stay) => (pushed_id, stay)) == pushed
  expect pushed.size > 0

  for (planned_id, stay) in planned { booked[planned_id].stay = stay }
  booked[id].promised_departs = late.departs()
  expect find_unsafe(quay, booked.map((each_id, booking) => (each_id, booking.stay))) is none
  if pushed.size == 1 { :pushed_one } else { :pushed_several }
}

fn book(quay: Quay, edit booked: Map<Text, Booking>, ship: Ship, ready: Hour, firm: Bool) {
  timetable = Timetable(quay, ready, booked.values().map(booking => booking.stay))
  stay = soonest_stay(timetable, ship, places_for(quay, ship)) else return
  booked["{booked.size}"] = Booking { ..booking_of("ann", stay), firm }
}

test "a push is just what the model gives, and is safe" (
  small: SmallQuay,
  calls: [(Call, Bool); 8],
  is_last_minute: Bool,
) {
  var booked = Map<Text, Booking>()
  for (call, may_be_firm) in calls {
    book(small.quay(), edit booked, call.ship(), call.ready, may_be_firm and call.depth_cm == 1)
  }

  for i, id in booked.keys() {
    ready = calls[i].0.ready + calls[i].0.depth_cm
    _ = delay_one(small.quay(), edit booked, id, ready, if is_last_minute { ready - 1 } else { 0 })
  }
}

test "so is each in a busy week of full-size ships, where all of the outcomes are common" {
  var rng = random.new(1), outcomes = Map<Outcome, Int>()
  for _ in 0..10 {
    var booked = Map<Text, Booking>()
    for _ in 0..30 {
      ship = random_ship(edit rng)
      book(sample_quay(), edit booked, ship, 10 + rng.below(168), rng.below(8) == 0)
    }

    for id in booked.keys() {
      ready = max(booked[id].stay.berths - 3 + rng.below(16), 0)
      outcomes.increment(delay_one(sample_quay(), edit booked, id, ready, -1))
    }
  }

  expect Outcome.all.all(outcome => outcomes[outcome] >= 10)
}

// ## A crowded quay

// 2,000 tiny ships lie idle from 200 m on, for a month from hour 30.
fn expect_pushed_quickly(late: Stay, followers: [Stay]) {
  crowd = List.filled_by(2_000, i => stay_of(200 + 2 * i, 1, 30, List.filled(720, (0, 0))))
  state = state_with(largest_quay(), bookings_of(numbered([copy late] + followers + crowd)))
  found = tasks.isolated(limits: tasks.Limits { cpu: :total(1s) }, () => {
    find_push(state, largest_quay(), "0", late, 1, 0, none)
  })

  expect found?.pushed.size == 20
}

// Taking a push repeats this search inside a change, which the server stops after a second.
test "20 long stays are pushed quickly beside 2,000 other ships" {
  side_by_side =
    List.filled_by(20, i => busy(5 * i, 4, 1, List.filled(700, (5 * i + 1, 5 * i + 5))))
  expect_pushed_quickly(busy(0, 100, 0, [(1, 100)]), side_by_side)
}

test "and so are 20 short ones, before 2,000 ships take their place" {
  in_turn = List.filled_by(21, hour => busy(0, 5_000, hour, [(1, 100)]))
  expect_pushed_quickly(in_turn[0], in_turn[1..])
}
