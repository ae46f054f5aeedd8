// What the booked ships leave free, hour by hour: gaps along the quay, and the cranes that can
// reach each gap.
import ./quay { Quay }
import ./stay { Gang, Hour, longest_visit, Stay }

data Occupant { from_m: Int, to_m: Int, gang: Gang? }

// Covers `longest_visit` hours. Each hour's ships are in order along the quay.
pub type Timetable {
  pub readonly quay: Quay,
  pub readonly starts: Hour,
  hours: List<List<Occupant>>,
}

pub fn Timetable.new(quay: Quay, starts: Hour, take stays: List<Stay>) -> Timetable {
  claim result.starts == starts

  // In this order, adding a ship doesn't have to shift the others.
  stays.sort_by(stay => stay.from_m)
  var timetable = Timetable { quay, starts, hours: List.filled(longest_visit, List<Occupant>()) }
  for stay in stays { timetable.add(stay) }
  timetable
}

// A timetable for planning one ship once, at the place of `booked`, as a correction or a push does.
// It has the same room and cranes there, but is wrong anywhere else. It leaves out the idle ships
// that don't limit that place, and so saves building the whole timetable, which `around` needs.
pub fn Timetable.at_place(
  quay: Quay,
  starts: Hour,
  take stays: List<Stay>,
  booked: Stay,
) -> Timetable {
  claim result.starts == starts

  stays.sort_by(stay => stay.from_m)
  var hours = List.filled(longest_visit, List<Occupant>())
  var is_taken = List.filled(longest_visit, false)
  for stay in stays {
    is_in_the_way = are_too_close(quay, stay, booked)
    for hour in max(stay.berths, starts)..min(stay.departs(), starts + longest_visit) {
      (at, gang) = (hour - starts, stay.gang_at(hour))
      if is_taken[at] or (gang is none and not is_in_the_way) { continue }

      hours[at].push(Occupant { from_m: stay.from_m, to_m: stay.to_m(), gang })
      is_taken[at] = is_in_the_way
    }
  }

  Timetable { quay, starts, hours }
}

// Whether two ships' places keep them from being in port together.
pub fn are_too_close(quay: Quay, a: Stay, b: Stay) -> Bool {
  a.from_m < b.to_m() + quay.clearance_m and b.from_m < a.to_m() + quay.clearance_m
}

pub fn Timetable.ends(self) -> Int { @starts + @hours.size }

pub fn Timetable.add(edit self, stay: Stay) {
  for hour in max(stay.berths, @starts)..min(stay.departs(), @ends()) {
    edit occupants = @hours[hour - @starts]
    at = occupants.partition_point(other => other.from_m < stay.from_m)
    occupants.insert(at, Occupant {
      from_m: stay.from_m,
      to_m: stay.to_m(),
      gang: stay.gang_at(hour),
    })
  }
}

// Takes out a stay that was added.
pub fn Timetable.remove(edit self, stay: Stay) {
  for hour in max(stay.berths, @starts)..min(stay.departs(), @ends()) {
    @hours[hour - @starts].retain(occupant => occupant.from_m != stay.from_m)
  }
}

// A copy for planning at a few places many times over, as the search for a loan does at two. It
// has the same room and cranes there, but is wrong anywhere else. Unlike `at_place`, it also leaves
// out most ships that are at work, so each plan is quick however many are in port.
pub fn Timetable.around(self, places: [Int]) -> Timetable {
  claim result.starts == @starts

  hours = @hours.map(occupants => limiting(occupants, places, @quay.crane_spacing_m))
  Timetable { quay: @quay, starts: @starts, hours }
}

// On each side of each place: the nearest ship, the nearest with cranes, and the one whose cranes
// push the others furthest along the rail. `gaps` gets its limits from just those.
fn limiting(occupants: [Occupant], places: [Int], spacing: Int) -> List<Occupant> {
  working = occupants.filter_map(ship => (ship, try ship.gang))
  var kept = List<Occupant>()
  for from_m in places {
    at = occupants.partition_point(ship => ship.from_m < from_m)
    split = working.partition_point(((ship, _)) => ship.from_m < from_m)
    (left, right) = (working[..split], working[split..])
    found: List<Occupant?> = [
      occupants.get(at - 1),
      left.last()?.0,
      left.max_by(((ship, gang)) => ship.from_m - gang.first * spacing)?.0,
      occupants.get(at),
      right.first()?.0,
      right.min_by(((ship, gang)) => ship.to_m - gang.last * spacing)?.0,
    ]

    for ship in found { kept.push_unique(ship else continue) }
  }

  kept.sorted_by(ship => ship.from_m)
}

// How the cranes on one side of a gap limit those in it. `crane` is the nearest number that's
// free. Cranes can't close up past their spacing, so crane n also has to stay on the gap's side
// of n * spacing + `offset_m`.
data Limit { crane: Int, offset_m: Int }

// A stretch where a ship may lie, with the clearance already taken off.
pub type Gap { from_m: Int, to_m: Int, left: Limit, right: Limit }

// The gaps in one hour, in order along the quay. There's one beside each ship, even if it's empty.
pub fn Timetable.gaps(self, hour: Int) -> List<Gap> {
  require @starts <= hour < @ends()

  occupants = @hours[hour - @starts]
  spacing = @quay.crane_spacing_m
  var left = Limit { crane: 1, offset_m: -spacing }
  var right = Limit { crane: @quay.cranes, offset_m: @quay.length_m() - @quay.cranes * spacing }
  var gaps = List.filled(occupants.size + 1, Gap { from_m: 0, to_m: @quay.length_m(), left, right })

  for i, ship in occupants {
    if ship.gang is some(gang) {
      left = Limit {
        crane: gang.last + 1,
        offset_m: max(left.offset_m, ship.from_m - gang.first * spacing),
      }
    }

    gaps[i + 1].from_m = ship.to_m + @quay.clearance_m
    gaps[i + 1].left = left
  }

  for i, ship in reverse occupants {
    if ship.gang is some(gang) {
      right = Limit {
        crane: gang.first - 1,
        offset_m: min(right.offset_m, ship.to_m - gang.last * spacing),
      }
    }

    gaps[i].to_m = ship.from_m - @quay.clearance_m
    gaps[i].right = right
  }

  gaps
}

// The cranes that could work a ship. Any run of up to `most` of them can do so at once.
pub data FreeCranes { first: Int, last: Int, most: Int }

// Returns none if the ship has no room to lie there.
pub fn free_cranes(quay: Quay, gaps: [Gap], from_m: Int, to_m: Int) -> FreeCranes? {
  gap = try gaps.get(gaps.partition_point(each_gap => each_gap.to_m < to_m))
  if from_m < gap.from_m { return none }

  spacing = quay.crane_spacing_m
  first = max(gap.left.crane, (from_m - gap.right.offset_m).ceil_div(spacing))
  last = min(gap.right.crane, (to_m - gap.left.offset_m).floor_div(spacing))
  fit_over_ship = (to_m - from_m) / spacing + 1
  FreeCranes {
    first,
    last,
    most: if first > last { 0 } else { min(last - first + 1, fit_over_ship) },
  }
}
