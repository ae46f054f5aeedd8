// What a planner can do about a late ship.
import json { Json }
import ./planning { places_for, soonest_stay }
import ./quay { Quay }
import ./stay { Hour, Stay }
import ./timetable { Timetable }

// `others` are the stays in the `longest_visit` hours from `ready`, apart from the late ship's own.
pub data Delay { quay: Quay, booked: Stay, ready: Hour, others: List<(Text, Stay)> }

pub type Kind = wait | move
pub Kind is Json

pub data Remedy { kind: Kind, stay: Stay }

// Waiting keeps the ship's place, and moving takes the best of the other places. Neither changes
// any other ship's stay. One that isn't possible is left out.
pub fn Delay.remedies(self) -> List<Remedy> {
  var timetable = Timetable(@quay, @ready)
  for (_, stay) in @others { timetable.add(stay) }

  var found = List<Remedy>()
  waiting = soonest_stay(timetable, @booked.ship, [@booked.from_m])
  if waiting is some(stay) { found.push(Remedy { kind: :wait, stay }) }

  elsewhere = places_for(@quay, @booked.ship).filter(from_m => from_m != @booked.from_m)
  if soonest_stay(timetable, @booked.ship, elsewhere) is some(stay) {
    found.push(Remedy { kind: :move, stay })
  }

  found
}
