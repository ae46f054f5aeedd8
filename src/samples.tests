// Values that several test files share.
import ./quay { Quay, Section }
import ./stay { Gang, Ship, Stay }

// 1,000 m with 12 cranes. The first 400 m are 12 m deep, and the rest 18 m.
pub fn sample_quay() -> Quay {
  Quay {
    sections: [Section { to_m: 400, depth_cm: 1_200 }, Section { to_m: 1_000, depth_cm: 1_800 }],
    clearance_m: 20,
    under_keel_cm: 100,
    cranes: 12,
    crane_spacing_m: 50,
    moves_per_crane_hour: 30,
  }
}

// A stay of a 10 m deep ship that has just one move, with the first and last crane of each hour.
// (0, 0) is an idle hour.
pub fn stay_of(from_m: Int, length_m: Int, berths: Int, cranes: [(Int, Int)]) -> Stay {
  gangs: List<Gang?> =
    cranes.map(((first, last)) => if first == 0 { none } else { some(Gang { first, last }) })
  Stay { ship: Ship { length_m, depth_cm: 1_000, moves: 1 }, from_m, berths, gangs }
}
