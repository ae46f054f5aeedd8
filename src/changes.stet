// What a change may do to a booking. `State.rules` asks these about every change, whatever made it.
import ./state { Booking }
import ./stay { crane_hours, Hour, Ship, Stay }

// This doesn't use `hours.next_from`, which the routes do.
pub fn berths_after_arriving(arrives: Moment, berths: Hour) -> Bool {
  arrives.micros() <= berths * 3_600_000_000
}

pub fn keeps_agent_and_ship(was: Booking, now: Booking) -> Bool {
  now.agent_id == was.agent_id and now.ship_name == was.ship_name and now.stay.ship == was.stay.ship
}

// Whether a booking got another count of moves, and no more happened to it than a correction may
// do, when the hour `current` is under way.
pub fn only_corrected(was: Booking, now: Booking, current: Hour) -> Bool {
  ship = Ship { ..was.stay.ship, moves: now.stay.ship.moves }
  ship != was.stay.ship
    and was.stay.berths > current
    and now == Booking { ..was, stay: now.stay, promised_departs: now.promised_departs }
    and now.stay == Stay { ..was.stay, ship, gangs: now.stay.gangs }
    and now.promised_departs == was.promised_departs + (now.stay.departs() - was.stay.departs())
}

// Whether no more happened to a booking than may happen to the late ship's, when an option is
// taken.
pub fn only_rescheduled(was: Booking, now: Booking, first_open: Hour) -> Bool {
  now == Booking {
    ..was,
    arrives: now.arrives,
    stay: now.stay,
    promised_departs: now.stay.departs(),
  }
    and now.stay.ship == Ship { ..was.stay.ship, moves: now.stay.ship.moves }
    and now.stay.berths >= first_open
}

// Whether no more happened to a booking than may happen to a lender's.
pub fn only_lends(was: Booking, now: Booking, first_open: Hour) -> Bool {
  not was.firm
    and now == Booking { ..was, stay: now.stay }
    and only_defers_cranes(was.stay, now.stay, first_open)
    and now.stay.departs() - 24 <= was.promised_departs
}

// Whether no more happened to a booking than a push may do, when the hour `current` is under way.
pub fn only_pushed(was: Booking, now: Booking, current: Hour) -> Bool {
  not was.firm
    and was.stay.berths > current
    and now == Booking { ..was, stay: now.stay }
    and now.stay.ship == was.stay.ship
    and now.stay.from_m == was.stay.from_m
    and now.stay.berths >= was.stay.berths
    and now.stay.departs() - 24 <= was.promised_departs
}

// The ship keeps its place, its berthing time, the hours that have begun and its crane hours.
pub fn only_defers_cranes(was: Stay, now: Stay, first_open: Hour) -> Bool {
  now.ship == was.ship
    and now.from_m == was.from_m
    and now.berths == was.berths
    and crane_hours(now.gangs) >= crane_hours(was.gangs)
    and every hour in was.berths..first_open { now.gang_at(hour) == was.gang_at(hour) }
}
