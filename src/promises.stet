// Proofs that stays which pass the tests in safety.stet can't come to harm. They're worded for one
// meter, one hour and one crane at a time, and use none of the helpers that those tests do.
import ./quay { Quay }
import ./safety { are_compatible, is_sound }
import ./stay { Stay }

// Whether the ship is alongside the meter that starts at `meter`.
spec fn covers(stay: Stay, meter: Int) -> Bool {
  stay.from_m <= meter < stay.from_m + stay.ship.length_m
}

spec fn is_there(stay: Stay, hour: Int) -> Bool { 0 <= hour - stay.berths < stay.gangs.size }

pub spec fn works(stay: Stay, hour: Int, crane: Int) -> Bool {
  is_there(stay, hour)
    and stay.gangs[hour - stay.berths] is some(gang)
    and gang.first <= crane <= gang.last
}

// Between any part of one ship and any part of another, there's at least the clearance.
pub proof fn ships_keep_apart(quay: Quay, a: Stay, b: Stay, hour: Int, on_a: Int, on_b: Int) {
  require are_compatible(quay, a, b), is_there(a, hour), is_there(b, hour)
  require covers(a, on_a), covers(b, on_b)

  claim on_b - (on_a + 1) >= quay.clearance_m or on_a - (on_b + 1) >= quay.clearance_m
}

// Every meter of a ship is along the quay, and the section that holds it is deep enough.
pub proof fn ships_stay_afloat(quay: Quay, stay: Stay, meter: Int) {
  require is_sound(quay, stay), covers(stay, meter)

  claim quay.sections.find_where(section => meter < section.to_m) is some(at)
    and quay.sections[at].depth_cm - stay.ship.depth_cm >= quay.under_keel_cm
}

// Of two cranes on different ships, the one on the ship nearer the start has the lower number. So
// they're never the same crane.
pub proof fn cranes_keep_order(quay: Quay, a: Stay, b: Stay, hour: Int, on_a: Int, on_b: Int) {
  require are_compatible(quay, a, b), works(a, hour, on_a), works(b, hour, on_b)

  claim if a.from_m < b.from_m { on_a < on_b } else { on_b < on_a }
}

// The cranes that are booked exist, and between them they make all of the ship's moves.
pub proof fn moves_are_covered(quay: Quay, stay: Stay) {
  require is_sound(quay, stay)

  claim every hour: Int, crane: Int {
    if works(stay, hour, crane) { 1 <= crane <= quay.cranes }
  }

  claim stay.ship.moves
    <= quay.moves_per_crane_hour * stay.gangs.sum(gang => if gang is some(cranes) {
      cranes.last - cranes.first + 1
    } else {
      0
    })
}
