// The quay: its water, its cranes and the margins that ships have to keep. Places along it are in
// whole meters from its start.
import json { Json }

pub type Meters = Int where 0 <= it <= 5_000
pub type Length = Int where 1 <= it <= 5_000
pub type Centimeters = Int where 0 <= it <= 10_000

// Cranes are numbered along the rail, from 1 at the quay's start.
pub type Crane = Int where 1 <= it <= 100
pub type CraneRate = Int where 1 <= it <= 1_000

// The water from the end of the previous section, or else from the quay's start, up to `to_m`.
pub data Section { to_m: Length, depth_cm: Centimeters }

pub type Sections = List<Section>
  where 1 <= it.size <= 100 and is_in_order(it), "must be 1 to 100 sections, in order of to_m"

fn is_in_order(sections: [Section]) -> Bool {
  every i in 1..sections.size { sections[i - 1].to_m < sections[i].to_m }
}

pub data Quay is Json {
  sections: Sections,
  clearance_m: Length,         // the least gap between two ships
  under_keel_cm: Centimeters,  // the least water under a ship
  cranes: Crane,
  crane_spacing_m: Length,  // the least distance between two cranes' centers
  moves_per_crane_hour: CraneRate,
}

pub fn Quay.length_m(self) -> Length { @sections[@sections.size - 1].to_m }

pub fn Quay.has_room_for_cranes(self) -> Bool { (@cranes - 1) * @crane_spacing_m <= @length_m() }

// The depth of the shallowest water along a stretch of the quay.
pub fn Quay.least_depth(self, from_m: Int, to_m: Int) -> Centimeters {
  claim every i, section in @sections {
    if (i == 0 or @sections[i - 1].to_m < to_m) and from_m < section.to_m and to_m > 0 {
      result <= section.depth_cm
    }
  }

  var least: Centimeters = 10_000
  for i, section in @sections {
    starts = if i == 0 { 0 } else { @sections[i - 1].to_m }
    if starts < to_m and from_m < section.to_m { least = min(least, section.depth_cm) }
  }

  least
}

// The depth at each meter of a stretch, added up.
pub fn Quay.total_depth(self, from_m: Int, to_m: Int) -> Int {
  var total = 0, starts = 0
  for section in @sections {
    total += max(min(section.to_m, to_m) - max(starts, from_m), 0) * section.depth_cm
    starts = section.to_m
  }

  total
}
