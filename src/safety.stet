// What makes a set of stays safe. Whatever plans a stay only proposes it, and these tests decide.
import ./quay { Quay }
import ./stay { crane_hours, Gang, Stay }

// Whether a stay would be safe if it had the quay to itself.
pub fn is_sound(quay: Quay, stay: Stay) -> Bool {
  stay.to_m() <= quay.length_m()
    and quay.least_depth(stay.from_m, stay.to_m()) >= stay.ship.depth_cm + quay.under_keel_cm
    and crane_hours(stay.gangs) * quay.moves_per_crane_hour >= stay.ship.moves
    and stay.gangs.all(gang => if gang is some(cranes) {
      can_reach(quay, stay, cranes)
    } else {
      true
    })
}

// The gang has to fit over its ship, and leave room on the rail for the cranes on each side of it.
fn can_reach(quay: Quay, stay: Stay, gang: Gang) -> Bool {
  gang.last <= quay.cranes
    and fit(quay, gang.first, gang.last, stay.from_m, stay.to_m())
    and fit(quay, 1, gang.last, 0, stay.to_m())
    and fit(quay, gang.first, quay.cranes, stay.from_m, quay.length_m())
}

// Whether the cranes from `first` to `last` can all stand between two places.
fn fit(quay: Quay, first: Int, last: Int, from_m: Int, to_m: Int) -> Bool {
  (last - first) * quay.crane_spacing_m <= to_m - from_m
}

pub fn are_compatible(quay: Quay, a: Stay, b: Stay) -> Bool {
  if a.departs() <= b.berths or b.departs() <= a.berths { return true }
  if a.from_m < b.from_m { can_lie_in_order(quay, a, b) } else { can_lie_in_order(quay, b, a) }
}

// `left` is the one that's nearer to the quay's start.
fn can_lie_in_order(quay: Quay, left: Stay, right: Stay) -> Bool {
  left.to_m() + quay.clearance_m <= right.from_m
    and every hour in left.berths..left.departs() { cranes_are_in_order(quay, left, right, hour) }
}

// Any idle cranes between the two gangs need room on the rail too.
fn cranes_are_in_order(quay: Quay, left: Stay, right: Stay, hour: Int) -> Bool {
  on_left = left.gang_at(hour) else return true
  on_right = right.gang_at(hour) else return true
  on_left.last < on_right.first
    and fit(quay, on_left.first, on_right.last, left.from_m, right.to_m())
}

// Each stay comes with its booking's id.
pub spec fn are_all_safe(quay: Quay, stays: [(Text, Stay)]) -> Bool {
  every (id, stay) in stays {
    is_sound(quay, stay) and every (other_id, other) in stays {
      (id == other_id and stay == other) or are_compatible(quay, stay, other)
    }
  }
}

// Returns a stay that's unsafe, alone or beside another, with its id, or none if they're all safe.
pub fn find_unsafe(quay: Quay, stays: [(Text, Stay)]) -> (Text, Stay)? {
  claim if result is none { are_all_safe(quay, stays) }
  claim if result is some(found) { stays.has(found) }

  by_berthing = stays.sorted_by(((_, stay)) => stay.berths)
  for i, (id, stay) in by_berthing {
    if not is_sound(quay, stay) { return (id, stay) }
    if first_clash(quay, stay, by_berthing[i + 1..]) is some(other) { return other }
  }

  none
}

// `later` has to be in order of berthing.
fn first_clash(quay: Quay, stay: Stay, later: [(Text, Stay)]) -> (Text, Stay)? {
  proved require every i in 0..later.size, j in i..later.size {
    later[i].1.berths <= later[j].1.berths
  }

  claim if result is some(found) { later.has(found) }
  claim if result is none {
    every (_, other) in later { are_compatible(quay, stay, other) }
  }

  for (id, other) in later {
    if other.berths >= stay.departs() { break }
    if not are_compatible(quay, stay, other) { return (id, other) }
  }

  none
}

pub proof fn compatibility_is_mutual(quay: Quay, a: Stay, b: Stay) {
  claim are_compatible(quay, a, b) == are_compatible(quay, b, a)
}
