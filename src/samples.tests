// Values that several test files share.
import random
import ./quay { Quay, Section }
import ./stay { crane_hours, Gang, Ship, Stay }

// 1,000 m with 12 cranes. The first 400 m are 12 m deep, and the rest 18 m.
pub fn sample_quay() -> Quay {
  Quay {
    sections: [Section { to_m: 400, depth_cm: 1_200 }, Section { to_m: 1_000, depth_cm: 1_800 }],
    clearance_m: 20,
    under_keel_cm: 100,
    cranes: 12,
    crane_spacing_m: 50,
    moves_per_crane_hour: 30,
  }
}

// The longest quay, with the most cranes and the smallest margins.
pub fn largest_quay() -> Quay {
  Quay {
    sections: [Section { to_m: 5_000, depth_cm: 1_000 }],
    clearance_m: 1,
    under_keel_cm: 0,
    cranes: 100,
    crane_spacing_m: 1,
    moves_per_crane_hour: 30,
  }
}

// A stay of a 10 m deep ship that has just one move, with the first and last crane of each hour.
// (0, 0) is an idle hour.
pub fn stay_of(from_m: Int, length_m: Int, berths: Int, cranes: [(Int, Int)]) -> Stay {
  gangs: List<Gang?> =
    cranes.map(((first, last)) => if first == 0 { none } else { some(Gang { first, last }) })
  Stay { ship: Ship { length_m, depth_cm: 1_000, moves: 1 }, from_m, berths, gangs }
}

// The same, but its moves need all of its crane hours.
pub fn busy(from_m: Int, length_m: Int, berths: Int, cranes: [(Int, Int)]) -> Stay {
  var stay = stay_of(from_m, length_m, berths, cranes)
  stay.ship.moves = crane_hours(stay.gangs) * 30
  stay
}

// Their ids are their positions.
pub fn numbered<T: Copy>(items: [T]) -> Map<Text, T> {
  Map.of_pairs(List.filled_by(items.size, i => ("{i}", items[i])))
}

// A full-size ship that fits the sample quay.
pub fn random_ship(edit rng: random.Rng) -> Ship {
  Ship {
    length_m: 100 + rng.below(300),
    depth_cm: 800 + rng.below(800),
    moves: 200 + rng.below(2_500),
  }
}

// ## Generated values
// These are tiny, so that ships crowd each other and a test can try every place and every gang.

type Small = Int where 1 <= it <= 3
type Several = Int where 1 <= it <= 6
type Dozen = Int where 1 <= it <= 12

pub data SmallQuay {
  sections: [(Several, Small); 3],  // each one's extra length, and its depth
  clearance_m: Small,
  cranes: Several,
  crane_spacing_m: Small,
  rate: Small,
}

pub fn SmallQuay.quay(self) -> Quay {
  var sections = List<Section>(), to_m = 0
  for (extra_m, depth) in @sections {
    to_m += 4 + extra_m
    sections.push(Section { to_m, depth_cm: depth + 2 })
  }

  Quay {
    sections,
    clearance_m: @clearance_m,
    under_keel_cm: 1,
    cranes: @cranes,
    crane_spacing_m: @crane_spacing_m,
    moves_per_crane_hour: @rate,
  }
}

pub data Call { length_m: Dozen, depth_cm: Small, moves: Dozen, ready: Several }

pub fn Call.ship(self) -> Ship {
  Ship { length_m: @length_m, depth_cm: @depth_cm, moves: @moves }
}
