// Chooses a ship's place and its cranes, using only what the booked ships leave free.
import ./quay { Meters, Quay }
import ./stay { crane_hours, Gang, Gangs, Hour, Moves, Ship, Stay }
import ./timetable { free_cranes, FreeCranes, Timetable }

// Whether the ship would be along the quay at this place, in deep enough water.
pub fn place_suits(quay: Quay, ship: Ship, from_m: Int) -> Bool {
  to_m = from_m + ship.length_m
  to_m <= quay.length_m() and quay.least_depth(from_m, to_m) >= ship.depth_cm + quay.under_keel_cm
}

pub fn places_for(quay: Quay, ship: Ship) -> List<Meters> {
  var places = List<Meters>()
  for from_m in 0..=quay.length_m() - ship.length_m {
    if place_suits(quay, ship, from_m) { places.push(from_m) }
  }

  places
}

fn crane_hours_needed(quay: Quay, ship: Ship) -> Int {
  ship.moves.ceil_div(quay.moves_per_crane_hour)
}

// How far the ship would have got at one place, since that was last taken by another ship.
data Attempt { from_m: Meters, berths: Hour, crane_hours: Int = 0 }

// Returns the stay that leaves soonest, for a ship that's ready when the timetable starts. A tie
// goes to the earlier berthing, then to the shallower water, which saves the deep water for deep
// ships, and then to the place that's nearer the quay's start.
pub fn soonest_stay(timetable: Timetable, ship: Ship, places: [Meters]) -> Stay? {
  claim if result is some(stay) { stay.ship == ship and stay.berths >= timetable.starts }
  claim if result is some(stay) { places.has(stay.from_m) }

  quay = timetable.quay
  needed = crane_hours_needed(quay, ship)
  var attempts = places.map(from_m => Attempt { from_m, berths: timetable.starts })
  for hour in timetable.starts..timetable.ends() {
    gaps = timetable.gaps(hour)
    for edit attempt in attempts {
      free = free_cranes(quay, gaps, attempt.from_m, attempt.from_m + ship.length_m)
      attempt.crane_hours = if free is some(cranes) { attempt.crane_hours + cranes.most } else { 0 }

      // The ship waits at anchor until it has both the place and a crane.
      if attempt.crane_hours == 0 { attempt.berths = hour + 1 }
    }

    finished = attempts.filter(attempt => attempt.crane_hours >= needed)
    best = finished.min_by(attempt => {
      (
        attempt.berths,
        quay.total_depth(attempt.from_m, attempt.from_m + ship.length_m),
        attempt.from_m,
      )
    })

    if best is some(Attempt { from_m, berths, .. }) {
      return finish_stay(timetable, ship, from_m, berths, [], needed)
        else panic("the attempt just finished")
    }
  }

  none
}

// Plans a booked ship's cranes again for a count of moves, at its place and from its berthing time.
// `others` are the stays in the `longest_visit` hours from then, apart from its own. Returns none
// if one of them needs the place before it's done, or time runs out.
pub fn stay_with_moves(quay: Quay, booked: Stay, moves: Moves, take others: List<Stay>) -> Stay? {
  ship = Ship { ..booked.ship, moves }
  timetable = Timetable.at_place(quay, booked.berths, others, booked)
  finish_stay(timetable, ship, booked.from_m, booked.berths, [], crane_hours_needed(quay, ship))
}

// Follows the gangs that a ship already has with all the cranes that it can use, until it has
// `total` crane hours. Returns none if another ship needs the place before then, or time runs out.
pub fn finish_stay(
  timetable: Timetable,
  ship: Ship,
  from_m: Meters,
  berths: Hour,
  so_far: [Gang?],
  total: Int,
) -> Stay? {
  claim if result is some(stay) {
    stay.ship == ship
      and stay.from_m == from_m
      and stay.berths == berths
      and crane_hours(stay.gangs) >= total
      and stay.gangs.size >= so_far.size
      and every i, gang in so_far { stay.gangs[i] == gang }
  }

  quay = timetable.quay
  to_m = from_m + ship.length_m
  var gangs = copy so_far, needed = total - crane_hours(so_far)
  while needed > 0 {
    hour = berths + gangs.size
    if hour >= timetable.ends() { return none }

    free = try free_cranes(quay, timetable.gaps(hour), from_m, to_m)
    size = min(free.most, needed)
    gangs.push(if size == 0 { none } else { choose_gang(quay, free, size, (from_m + to_m) / 2) })
    needed -= size
  }

  Stay { ship, from_m, berths, gangs: try Gangs.of(gangs) }
}

// Prefers the cranes that would be nearest if all were spread evenly along the rail. Taking the
// lowest numbers would leave none for later ships on that side.
fn choose_gang(quay: Quay, free: FreeCranes, size: Int, middle_m: Int) -> Gang {
  nearest = middle_m * quay.cranes / quay.length_m() + 1
  first = (nearest - size / 2).clamp(free.first, free.last - size + 1)
  Gang { first, last: first + size - 1 }
}
