// Which arrival times are accepted, and the first hour in which such a ship could berth.
import error
import ./hours
import ./state { State }
import ./stay { Hour }

const furthest_ahead = 366 * 24h
const longest_at_anchor = 30 * 24h

// A new booking is refused if its first hour has already begun.
pub fn ready_when_booked(state: State, arrives: Moment, now: Moment) -> Hour {
  ready = hours.next_from(arrives)
  error.check(
    ready >= state.first_open_hour(now),
    "that arrival is in the past",
    code: "in_the_past",
  )
  check_within_a_year(arrives, now)
  ready
}

// A ship that's rescheduled may already be waiting at anchor.
pub fn ready_when_rescheduled(state: State, arrives: Moment, now: Moment) -> Hour {
  error.check(
    arrives >= now - longest_at_anchor,
    "that arrival was over 30 days ago",
    code: "in_the_past",
  )
  check_within_a_year(arrives, now)
  max(hours.next_from(arrives), state.first_open_hour(now))
}

fn check_within_a_year(arrives: Moment, now: Moment) {
  error.check(
    arrives <= now + furthest_ahead,
    "that arrival is over a year away",
    code: "too_far_ahead",
  )
}
