// Where the cranes stand along the rail.
import ./safety_proofs { works }
import ./quay { Crane, Quay }
import ./safety { are_all_safe, are_compatible, is_sound }
import ./stay { Hour, Stay }

// An idle crane has no booking.
pub data PlacedCrane { crane: Int, at_m: Int, booking_id: Text? }

// Where each crane stands in one hour, and which ship it works.
pub fn place_cranes(quay: Quay, stays: [(Text, Stay)], hour: Hour) -> List<PlacedCrane> {
  claim if quay.has_room_for_cranes() and are_all_safe(quay, stays) {
    are_in_rail_order(quay, result)
  }

  claim if are_all_safe(quay, stays) {
    every placed in result { shows_its_work(placed, stays, hour) }
  }

  List.filled_by(quay.cranes, i => place_crane(quay, stays, hour, i + 1))
}

fn place_crane(quay: Quay, stays: [(Text, Stay)], hour: Hour, crane: Crane) -> PlacedCrane {
  claim result.crane == crane and result.at_m == crane_position(quay, stays, hour, crane)
  claim if are_all_safe(quay, stays) { shows_its_work(result, stays, hour) }
  claim if quay.has_room_for_cranes() and are_all_safe(quay, stays) and crane <= quay.cranes {
    0 <= result.at_m <= quay.length_m()
      and if crane < quay.cranes {
        result.at_m + quay.crane_spacing_m <= crane_position(quay, stays, hour, crane + 1)
      }
  } by {
    cranes_never_pass(quay, stays, hour, crane)
  }

  worked = stays.first_where(
    ((_, stay)) => stay.gang_at(hour) is some(gang) and gang.first <= crane <= gang.last
  )

  at_m = crane_position(quay, stays, hour, crane)
  prove every (id, stay) in stays {
    if are_all_safe(quay, stays) and works(stay, hour, crane) { stay.from_m <= at_m <= stay.to_m() }
  } by {
    cranes_reach_their_ships(quay, stays, hour, crane, id, stay)
  }

  PlacedCrane { crane, at_m, booking_id: worked?.0 }
}

// Every crane is there, on the rail, in order and far enough from the one before.
pub spec fn are_in_rail_order(quay: Quay, cranes: [PlacedCrane]) -> Bool {
  cranes.size == quay.cranes and every i, placed in cranes {
    placed.crane == i + 1
      and 0 <= placed.at_m <= quay.length_m()
      and if i > 0 { cranes[i - 1].at_m + quay.crane_spacing_m <= placed.at_m }
  }
}

// The crane names the ship that it's booked for and no other, and stands over it.
spec fn shows_its_work(placed: PlacedCrane, stays: [(Text, Stay)], hour: Hour) -> Bool {
  (every (id, stay) in stays {
    if works(stay, hour, placed.crane) {
      placed.booking_id == id and stay.from_m <= placed.at_m <= stay.to_m()
    }
  })
    and if placed.booking_id is some(worked) {
      any (id, stay) in stays { id == worked and works(stay, hour, placed.crane) }
    }
}

// As near to the quay's start as the crane can be in this hour.
pub fn crane_position(quay: Quay, stays: [(Text, Stay)], hour: Hour, crane: Crane) -> Int {
  claim result >= (crane - 1) * quay.crane_spacing_m
  claim every (_, stay) in stays { held_back_to(quay, stay, hour, crane) <= result }
  claim result == (crane - 1) * quay.crane_spacing_m
    or any (_, stay) in stays { held_back_to(quay, stay, hour, crane) == result }

  var at_m = (crane - 1) * quay.crane_spacing_m
  for (_, stay) in stays { at_m = max(at_m, held_back_to(quay, stay, hour, crane)) }
  at_m
}

// A working crane can't stand short of its ship, and so holds back every crane that comes after it.
fn held_back_to(quay: Quay, stay: Stay, hour: Hour, crane: Crane) -> Int {
  gang = stay.gang_at(hour) else return 0
  if gang.first <= crane { stay.from_m + (crane - gang.first) * quay.crane_spacing_m } else { 0 }
}

// In any hour of a safe schedule, the cranes are on the rail, in order and far enough apart.
pub proof fn cranes_never_pass(quay: Quay, stays: [(Text, Stay)], hour: Hour, crane: Crane) {
  require quay.has_room_for_cranes(), are_all_safe(quay, stays), crane <= quay.cranes

  claim 0 <= crane_position(quay, stays, hour, crane) <= quay.length_m()
  claim if crane < quay.cranes {
    crane_position(quay, stays, hour, crane) + quay.crane_spacing_m
      <= crane_position(quay, stays, hour, crane + 1)
  }
}

// And each crane that's booked for a ship stands over that ship.
pub proof fn cranes_reach_their_ships(
  quay: Quay,
  stays: [(Text, Stay)],
  hour: Hour,
  crane: Crane,
  id: Text,
  ship: Stay,
) {
  require are_all_safe(quay, stays), stays.has((id, ship))
  require ship.gang_at(hour) is some(gang) and gang.first <= crane <= gang.last

  claim ship.from_m <= crane_position(quay, stays, hour, crane) <= ship.to_m()

  prove every (_, other) in stays { held_back_to(quay, other, hour, crane) <= ship.to_m() } by {
    lets_crane_reach(quay, other, ship, hour, crane)
  }
}

proof fn lets_crane_reach(quay: Quay, other: Stay, ship: Stay, hour: Hour, crane: Crane) {
  require is_sound(quay, ship), other == ship or are_compatible(quay, ship, other)
  require ship.gang_at(hour) is some(gang) and gang.first <= crane <= gang.last

  claim held_back_to(quay, other, hour, crane) <= ship.to_m()
}
