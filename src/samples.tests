// Values that several test files share.
import ./quay { Quay, Section }

// 1,000 m with 12 cranes. The first 400 m are 12 m deep, and the rest 18 m.
pub fn sample_quay() -> Quay {
  Quay {
    sections: [Section { to_m: 400, depth_cm: 1_200 }, Section { to_m: 1_000, depth_cm: 1_800 }],
    clearance_m: 20,
    under_keel_cm: 100,
    cranes: 12,
    crane_spacing_m: 50,
    moves_per_crane_hour: 30,
  }
}
