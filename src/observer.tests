// Judges a schedule as a client sees it, from the replies alone. It's written from SPEC.md and
// NOTES.md, and calls none of the server's code.
import json { Json }
import ./quay { Quay }

pub data SeenHour { starts: Moment, cranes: List<Int> }

pub data Seen is Json {
  id: Text,
  agent_id: Text,
  ship: Text,
  length_m: Int,
  depth_cm: Int,
  moves: Int,
  arrives: Moment,
  berths: Moment,
  departs: Moment,
  promised_departs: Moment,
  firm: Bool,
  from_m: Int,
  to_m: Int,
  crane_hours: Int,
  hours: List<SeenHour>,
}

pub data SeenOutcome {
  id: Text,
  ship: Text,
  from_m: Int,
  berths: Moment,
  departs: Moment,
  hours_late: Int,
  cranes_per_hour: List<Int>,
}

pub data SeenOption {
  id: Text,
  kind: Text,
  late_ship: SeenOutcome,
  lender: SeenOutcome?,
  pushed: List<SeenOutcome>?,
}

pub data SeenOptions is Json { options: List<SeenOption> }

// Rules 1 to 4, for the bookings that haven't ended.
pub fn expect_safe(quay: Quay, open: [Seen]) {
  for i, booking in open {
    expect_sound(quay, booking)
    for other in open[..i] {
      if other.from_m < booking.from_m {
        expect_in_order(quay, other, booking)
      } else {
        expect_in_order(quay, booking, other)
      }
    }
  }
}

pub fn is_afloat(quay: Quay, booking: Seen) -> Bool {
  every meter in booking.from_m..booking.to_m {
    quay.sections.first_where(section => meter < section.to_m) is some(water)
      and water.depth_cm >= booking.depth_cm + quay.under_keel_cm
  }
}

fn expect_sound(quay: Quay, booking: Seen) {
  expect booking.arrives <= booking.berths and booking.to_m == booking.from_m + booking.length_m
  expect is_afloat(quay, booking)
  for i, hour in booking.hours {
    expect hour.starts == booking.berths + i * 1h
    expect hour.cranes.all(crane => 1 <= crane <= quay.cranes)
  }

  expect booking.departs == booking.berths + booking.hours.size * 1h
  expect booking.crane_hours == booking.hours.sum(hour => hour.cranes.size)
  expect booking.crane_hours * quay.moves_per_crane_hour >= booking.moves
}

fn expect_in_order(quay: Quay, left: Seen, right: Seen) {
  for hour in left.hours {
    beside = right.hours.first_where(other => other.starts == hour.starts) else continue
    expect left.to_m + quay.clearance_m <= right.from_m
    expect hour.cranes.all(crane => beside.cranes.all(other => crane < other))
  }
}

// A booking became just what an option showed.
pub fn expect_as_shown(shown: SeenOutcome, was: Seen, new: Seen) {
  expect new == Seen {
    ..was,
    ship: shown.ship,
    from_m: shown.from_m,
    to_m: shown.from_m + was.length_m,
    berths: shown.berths,
    departs: shown.departs,
    arrives: new.arrives,
    promised_departs: new.promised_departs,
    crane_hours: new.crane_hours,
    hours: new.hours,
  }

  expect new.hours.map(hour => hour.cranes.size) == shown.cranes_per_hour
  expect new.departs == was.departs + shown.hours_late * 1h
}

// Rules 5 and 7, for a loan that was taken at the time `at`.
pub fn expect_only_lent(was: Seen, new: Seen, at: Moment) {
  expect at < was.departs and new.departs <= was.promised_departs + 24h
  expect not was.firm and new == Seen { ..was, departs: new.departs, hours: new.hours }
  expect new.hours.filter(hour => hour.starts < at) == was.hours.filter(hour => hour.starts < at)
}

// Rule 5, for a push that was taken at the time `at`.
pub fn expect_only_pushed(was: Seen, new: Seen, at: Moment) {
  expect new == Seen {
    ..was,
    berths: new.berths,
    departs: new.departs,
    crane_hours: new.crane_hours,
    hours: new.hours,
  }

  expect not was.firm and at < was.berths <= new.berths
  expect new.departs <= was.promised_departs + 24h
}

// Rule 15, for a count that was corrected to `moves`.
pub fn expect_only_corrected(was: Seen, new: Seen, moves: Int) {
  expect new == Seen {
    ..was,
    moves,
    departs: new.departs,
    promised_departs: was.promised_departs + (new.departs - was.departs),
    crane_hours: new.crane_hours,
    hours: new.hours,
  }

  if moves == was.moves { expect new == was }
  if moves < was.moves { expect new.departs <= was.departs }
}
