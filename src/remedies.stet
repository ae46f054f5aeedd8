// What a planner can do about a late ship.
import json { Json }
import ./borrowing { find_loans, is_fair_to_lender, keeps_promise }
import ./planning { place_suits, places_for, soonest_stay }
import ./quay { Quay }
import ./stay { Hour, Stay }
import ./timetable { Timetable }

// `booked` is the late ship's stay, but with the count of moves that it's to be planned for.
// `others` are the stays in the `longest_visit` hours from `ready`, apart from the late ship's own.
// `promises` has the promised departures of those that may lend, which leaves out the firm ones.
pub data Delay {
  quay: Quay,
  booked: Stay,
  ready: Hour,
  others: List<(Text, Stay)>,
  promises: Map<Text, Int>,
}

pub type Kind = wait | move | borrow | push
pub Kind is Json

// The late ship's new stay, and those of the other ships that change, by their ids. They're the one
// lender of a loan, or the ships of a push in the order that they were planned.
pub data Remedy { kind: Kind, stay: Stay, others: Map<Text, Stay> = Map() }

// Waiting keeps the ship's place, and moving takes the best other one that counts. Neither changes
// any other ship's stay. Borrowing has to beat waiting. Whatever isn't possible is left out. A push
// can reach far beyond the `others`, so pushing.stet finds that.
pub fn Delay.remedies(self) -> List<Remedy> {
  claim every remedy in result {
    remedy.stay.ship == @booked.ship
      and remedy.stay.berths >= @ready
      and remedy.kind != :push
      and remedy.others.size == (if remedy.kind == :borrow { 1 } else { 0 })
      and every id, lent in remedy.others {
        keeps_promise(@promises, id, lent) and is_fair_to_lender(@others, @ready, id, lent)
      }
  }

  // A move is never just waiting, a little further along.
  claim every moving in result {
    if moving.kind == :move {
      moving.stay.from_m != @booked.from_m and every waiting in result {
        if waiting.kind == :wait and moving.stay.departs() >= waiting.stay.departs() {
          moving.stay.to_m() <= @booked.from_m or @booked.to_m() <= moving.stay.from_m
        }
      }
    }
  }

  timetable = Timetable(@quay, @ready, @others.map(((_, stay)) => stay))
  var found = List<Remedy>()

  // Once a stay has ended, the quay may change so that its place no longer suits the ship.
  can_keep_place = place_suits(@quay, @booked.ship, @booked.from_m)
  waiting = if can_keep_place {
    soonest_stay(timetable, @booked.ship, [@booked.from_m])
  } else {
    none
  }

  if waiting is some(stay) { found.push(Remedy { kind: :wait, stay }) }

  if best_move(timetable, @booked, waiting?.departs()) is some(stay) {
    found.push(Remedy { kind: :move, stay })
  }

  if not can_keep_place { return found }

  for loan in find_loans(timetable, @booked, @others, @promises, waiting?.departs()) {
    var lender = Map<Text, Stay>()
    lender[loan.lender_id] = loan.lender
    found.push(Remedy { kind: :borrow, stay: loan.borrower, others: lender })
  }

  found
}

// Another place counts if the ship would leave it before the hour `to_beat`, or there's no such
// hour, or it shares no meter with the booked place.
fn best_move(timetable: Timetable, booked: Stay, to_beat: Int?) -> Stay? {
  elsewhere = places_for(timetable.quay, booked.ship).filter(from_m => from_m != booked.from_m)
  best = try soonest_stay(timetable, booked.ship, elsewhere)
  is_sooner = if to_beat is some(hour) { best.departs() < hour } else { true }
  if is_sooner or is_clear_of(booked, best.from_m) { return best }

  // If the best place doesn't beat waiting then none does, so only the clear ones count.
  soonest_stay(timetable, booked.ship, elsewhere.filter(from_m => is_clear_of(booked, from_m)))
}

fn is_clear_of(booked: Stay, from_m: Int) -> Bool {
  (from_m - booked.from_m).abs() >= booked.ship.length_m
}
