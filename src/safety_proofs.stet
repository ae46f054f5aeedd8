// Proofs that stays which pass the tests in safety.stet can't come to harm. They're worded for one
// meter, one hour and one crane at a time, and use none of the helpers that those tests do.
import ./quay { Quay }
import ./safety { are_compatible, is_sound }
import ./state { State }
import ./stay { Stay }

// Whether the ship is alongside the meter that starts at `meter`.
spec fn covers(stay: Stay, meter: Int) -> Bool {
  stay.from_m <= meter < stay.from_m + stay.ship.length_m
}

spec fn is_there(stay: Stay, hour: Int) -> Bool { 0 <= hour - stay.berths < stay.gangs.size }

pub spec fn works(stay: Stay, hour: Int, crane: Int) -> Bool {
  is_there(stay, hour)
    and stay.gangs[hour - stay.berths] is some(gang)
    and gang.first <= crane <= gang.last
}

// Between any part of one ship and any part of another, there's at least the clearance.
pub proof fn ships_keep_apart(quay: Quay, a: Stay, b: Stay, hour: Int, on_a: Int, on_b: Int) {
  require are_compatible(quay, a, b), is_there(a, hour), is_there(b, hour)
  require covers(a, on_a), covers(b, on_b)

  claim on_b - (on_a + 1) >= quay.clearance_m or on_a - (on_b + 1) >= quay.clearance_m
}

// Every meter of a ship is along the quay, and the section that holds it is deep enough.
pub proof fn ships_stay_afloat(quay: Quay, stay: Stay, meter: Int) {
  require is_sound(quay, stay), covers(stay, meter)

  claim quay.sections.find_where(section => meter < section.to_m) is some(at)
    and quay.sections[at].depth_cm - stay.ship.depth_cm >= quay.under_keel_cm
}

// Of two cranes on different ships, the one on the ship nearer the start has the lower number. So
// they're never the same crane.
pub proof fn cranes_keep_order(quay: Quay, a: Stay, b: Stay, hour: Int, on_a: Int, on_b: Int) {
  require are_compatible(quay, a, b), works(a, hour, on_a), works(b, hour, on_b)

  claim if a.from_m < b.from_m { on_a < on_b } else { on_b < on_a }
}

// The cranes that are booked exist, and between them they make all of the ship's moves.
pub proof fn moves_are_covered(quay: Quay, stay: Stay) {
  require is_sound(quay, stay)

  claim every hour: Int, crane: Int {
    if works(stay, hour, crane) { 1 <= crane <= quay.cranes }
  }

  claim stay.ship.moves
    <= quay.moves_per_crane_hour * stay.gangs.sum(gang => if gang is some(cranes) {
      cranes.last - cranes.first + 1
    } else {
      0
    })
}

// Two ships are never at one meter in the same hour, and their cranes are never out of order. This
// doesn't depend on the quay, so it goes on holding for stays that are history.
pub spec fn never_meet(a: Stay, b: Stay) -> Bool {
  every hour: Int {
    if is_there(a, hour) and is_there(b, hour) {
      lies_before(a, b, hour) or lies_before(b, a, hour)
    }
  }
}

spec fn lies_before(a: Stay, b: Stay, hour: Int) -> Bool {
  a.from_m + a.ship.length_m <= b.from_m and every on_a: Int, on_b: Int {
    if works(a, hour, on_a) and works(b, hour, on_b) { on_a < on_b }
  }
}

pub proof fn compatible_stays_never_meet(quay: Quay, a: Stay, b: Stay) {
  claim if are_compatible(quay, a, b) { never_meet(a, b) }
}

// The saved state gives the lemmas above what they require, for any bookings and any hour since the
// quay was last described.
pub proof fn saved_stays_are_safe(state: State, id: Str, other_id: Str, hour: Int) {
  require state.is_safe(), hour >= state.quay_since

  claim if state.saved(id) is some(a) and is_there(a.stay, hour) {
    state.quay is some(quay)
      and is_sound(quay, a.stay)
      and if other_id != id and state.saved(other_id) is some(b) and is_there(b.stay, hour) {
        are_compatible(quay, a.stay, b.stay)
      }
  }
}
