// What a change may do to a booking. `State.rules` asks these about every change, whatever made it.
// They spell out the 24 hours on purpose, so that they don't share a slip in the code's constant.
import ./state { Booking }
import ./stay { crane_hours, Hour, Ship, Stay }

// This doesn't use `hours.next_from`, which the routes do.
pub fn berths_after_arriving(arrives: Moment, berths: Hour) -> Bool {
  arrives.micros() <= berths * 3_600_000_000
}

pub fn keeps_agent_and_ship(was: Booking, new: Booking) -> Bool {
  new.agent_id == was.agent_id and new.ship_name == was.ship_name and new.stay.ship == was.stay.ship
}

// Whether a booking got another count of moves, and no more happened to it than a correction may
// do, when the hour `current` is under way.
pub fn only_corrected(was: Booking, new: Booking, current: Hour) -> Bool {
  ship = Ship { ..was.stay.ship, moves: new.stay.ship.moves }
  ship != was.stay.ship
    and was.stay.berths > current
    and new == Booking { ..was, stay: new.stay, promised_departs: new.promised_departs }
    and new.stay == Stay { ..was.stay, ship, gangs: new.stay.gangs }
    and new.promised_departs == was.promised_departs + (new.stay.departs() - was.stay.departs())
}

// Whether no more happened to a booking than may happen to the late ship's, when an option is
// taken.
pub fn only_rescheduled(was: Booking, new: Booking, first_open: Hour) -> Bool {
  new == Booking {
    ..was,
    arrives: new.arrives,
    stay: new.stay,
    promised_departs: new.stay.departs(),
  }
    and new.stay.ship == Ship { ..was.stay.ship, moves: new.stay.ship.moves }
    and new.stay.berths >= first_open
}

// Whether no more happened to a booking than may happen to a lender's.
pub fn only_lends(was: Booking, new: Booking, first_open: Hour) -> Bool {
  not was.firm
    and new == Booking { ..was, stay: new.stay }
    and only_defers_cranes(was.stay, new.stay, first_open)
    and new.stay.departs() - 24 <= was.promised_departs
}

// Whether no more happened to a booking than a push may do, when the hour `current` is under way.
pub fn only_pushed(was: Booking, new: Booking, current: Hour) -> Bool {
  not was.firm
    and was.stay.berths > current
    and new == Booking { ..was, stay: new.stay }
    and new.stay.ship == was.stay.ship
    and new.stay.from_m == was.stay.from_m
    and new.stay.berths >= was.stay.berths
    and new.stay.departs() - 24 <= was.promised_departs
}

// The ship keeps its place, its berthing time, the hours that have begun and its crane hours.
pub fn only_defers_cranes(was: Stay, new: Stay, first_open: Hour) -> Bool {
  new.ship == was.ship
    and new.from_m == was.from_m
    and new.berths == was.berths
    and crane_hours(new.gangs) >= crane_hours(was.gangs)
    and every hour in was.berths..first_open { new.gang_at(hour) == was.gang_at(hour) }
}
