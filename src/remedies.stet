// What a planner can do about a late ship.
import error
import json { Json }
import ./arrivals
import ./borrowing { find_loans, may_be_delayed_until }
import ./changes { only_defers_cranes }
import ./hours
import ./planning { place_suits, places_for, soonest_stay }
import ./pushing { find_push, may_be_pushed_to }
import ./quay { Quay }
import ./state { Booking, State }
import ./stay { Hour, longest_visit, Moves, Ship, Stay }
import ./timetable { Timetable }

// A ship that has missed its whole stay can be rescheduled for this long after its departure. The
// rules and claims that check this spell the number out, on purpose.
const hours_to_reschedule = 72

// The late ship's id and stay, but with the count of moves that it's to be planned for. It can
// berth from the hour `ready`, and `current` is the hour that's under way.
data Delay { quay: Quay, id: Text, booked: Stay, ready: Hour, current: Hour }

pub type Kind = wait | move | borrow | push
pub Kind is Json

// The late ship's new stay, and those of the other ships that change, by their ids. They're the one
// lender of a loan, or the ships of a push in the order that they were planned.
pub data Remedy { kind: Kind, stay: Stay, others: Map<Text, Stay> = Map() }

// Whether a remedy asks no more of the other ships than its kind may.
pub spec fn Remedy.is_fair(self, state: State, first_open: Hour, current: Hour) -> Bool {
  (if @kind == :borrow { @others.size == 1 }) and every id, stay in @others {
    match @kind {
      :wait | :move => false
      :borrow => may_be_delayed_until(state, id, stay.departs())
        and state.saved(id) is some(lender)
        and lender.stay.departs() > first_open
        and only_defers_cranes(lender.stay, stay, first_open)
      :push => may_be_pushed_to(state, id, stay, current)
    }
  }
}

// The remedies for a ship's new arrival, in the order that they're listed. Without `moves`, they're
// for the booked count.
pub fn remedies_for(
  state: State,
  id: Str,
  booking: Booking,
  arrives: Moment,
  moves: Moves?,
  now: Moment,
) -> List<Remedy> {
  // A planner can compare the options for any ship until 72 hours after its booked departure, with
  // any arrival from 30 days ago to a year ahead.
  claim succeeds
    == (state.quay is not none
      and state.current_hour(now) < booking.stay.departs() + 72
      and now - 30 * 24h <= arrives <= now + 366 * 24h)

  claim if succeeds {
    every remedy in result {
      remedy.stay.ship == Ship { ..booking.stay.ship, moves: moves else booking.stay.ship.moves }
        and remedy.stay.berths >= max(hours.next_from(arrives), state.first_open_hour(now))
        and not remedy.others.has(id)
        and remedy.is_fair(state, state.first_open_hour(now), state.current_hour(now))
    }
  }

  current = state.current_hour(now)
  if current >= booking.stay.departs() + hours_to_reschedule {
    fail error.conflict("the stay has been over for {hours_to_reschedule} hours", code: "departed")
  }

  ready = arrivals.ready_when_rescheduled(state, arrives, now)
  var booked = copy booking.stay
  if moves is some(count) { booked.ship.moves = count }
  Delay { quay: state.current_quay(), id, booked, ready, current }.remedies(state)
}

// Waiting keeps the ship's place, and moving takes the best other one that counts. Borrowing and
// pushing keep the place too, and have to beat waiting. Whatever isn't possible is left out.
fn Delay.remedies(self, state: State) -> List<Remedy> {
  claim every remedy in result {
    remedy.stay.ship == @booked.ship
      and remedy.stay.berths >= @ready
      and not remedy.others.has(@id)
      and remedy.is_fair(state, @ready, @current)
  }

  // A move is never just waiting, a little further along.
  claim every moving in result {
    if moving.kind == :move {
      moving.stay.from_m != @booked.from_m and every waiting in result {
        if waiting.kind == :wait and moving.stay.departs() >= waiting.stay.departs() {
          moving.stay.to_m() <= @booked.from_m or @booked.to_m() <= moving.stay.from_m
        }
      }
    }
  }

  others = state.stays_during(@ready, @ready + longest_visit).filter(((id, _)) => id != @id)
  timetable = Timetable(@quay, @ready, others.map(((_, stay)) => stay))
  var found = List<Remedy>()

  // Once a stay has ended, the quay may change so that its place no longer suits the ship.
  can_keep_place = place_suits(@quay, @booked.ship, @booked.from_m)
  waiting = if can_keep_place {
    soonest_stay(timetable, @booked.ship, [@booked.from_m])
  } else {
    none
  }

  to_beat = waiting?.departs()
  if waiting is some(stay) { found.push(Remedy { kind: :wait, stay }) }
  if best_move(timetable, @booked, to_beat) is some(stay) {
    found.push(Remedy { kind: :move, stay })
  }

  if not can_keep_place { return found }

  for loan in find_loans(state, timetable, @booked, others, to_beat) {
    var lender = Map<Text, Stay>()
    lender[loan.lender_id] = loan.lender
    found.push(Remedy { kind: :borrow, stay: loan.borrower, others: lender })
  }

  if find_push(state, @quay, @id, @booked, @ready, @current, to_beat) is some(push) {
    found.push(Remedy { kind: :push, stay: push.stay, others: push.pushed })
  }

  found
}

// Another place counts if the ship would leave it before the hour `to_beat`, or there's no such
// hour, or it shares no meter with the booked place.
fn best_move(timetable: Timetable, booked: Stay, to_beat: Int?) -> Stay? {
  elsewhere = places_for(timetable.quay, booked.ship).filter(from_m => from_m != booked.from_m)
  best = try soonest_stay(timetable, booked.ship, elsewhere)
  is_sooner = if to_beat is some(hour) { best.departs() < hour } else { true }
  if is_sooner or is_clear_of(booked, best.from_m) { return best }

  // If the best place doesn't beat waiting then none does, so only the clear ones count.
  soonest_stay(timetable, booked.ship, elsewhere.filter(from_m => is_clear_of(booked, from_m)))
}

fn is_clear_of(booked: Stay, from_m: Int) -> Bool {
  (from_m - booked.from_m).abs() >= booked.ship.length_m
}
