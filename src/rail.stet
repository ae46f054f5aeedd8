// Where the cranes stand along the rail.
import ./quay { Crane, Quay }
import ./safety { are_all_safe, are_compatible, is_sound }
import ./stay { Hour, Stay }

// As near to the quay's start as the crane can be in this hour.
pub fn crane_position(quay: Quay, stays: [(Text, Stay)], hour: Hour, crane: Crane) -> Int {
  claim result >= (crane - 1) * quay.crane_spacing_m
  claim every (_, stay) in stays { held_back_to(quay, stay, hour, crane) <= result }
  claim result == (crane - 1) * quay.crane_spacing_m
    or any (_, stay) in stays { held_back_to(quay, stay, hour, crane) == result }

  var at_m = (crane - 1) * quay.crane_spacing_m
  for (_, stay) in stays { at_m = max(at_m, held_back_to(quay, stay, hour, crane)) }
  at_m
}

// A working crane can't stand short of its ship, and so holds back every crane that comes after it.
fn held_back_to(quay: Quay, stay: Stay, hour: Hour, crane: Crane) -> Int {
  gang = stay.gang_at(hour) else return 0
  if gang.first <= crane { stay.from_m + (crane - gang.first) * quay.crane_spacing_m } else { 0 }
}

// In any hour of a safe schedule, the cranes are on the rail, in order and far enough apart.
pub proof fn cranes_never_pass(quay: Quay, stays: [(Text, Stay)], hour: Hour, crane: Crane) {
  require quay.has_room_for_cranes(), are_all_safe(quay, stays), crane <= quay.cranes

  claim 0 <= crane_position(quay, stays, hour, crane) <= quay.length_m()
  claim if crane < quay.cranes {
    crane_position(quay, stays, hour, crane) + quay.crane_spacing_m
      <= crane_position(quay, stays, hour, crane + 1)
  }
}

// And each crane that's booked for a ship stands over that ship.
pub proof fn cranes_reach_their_ships(
  quay: Quay,
  stays: [(Text, Stay)],
  hour: Hour,
  crane: Crane,
  id: Text,
  ship: Stay,
) {
  require are_all_safe(quay, stays), stays.has((id, ship))
  require ship.gang_at(hour) is some(gang) and gang.first <= crane <= gang.last

  claim ship.from_m <= crane_position(quay, stays, hour, crane) <= ship.to_m()

  prove every (_, other) in stays { held_back_to(quay, other, hour, crane) <= ship.to_m() } by {
    lets_crane_reach(quay, other, ship, hour, crane)
  }
}

proof fn lets_crane_reach(quay: Quay, other: Stay, ship: Stay, hour: Hour, crane: Crane) {
  require is_sound(quay, ship), other == ship or are_compatible(quay, ship, other)
  require ship.gang_at(hour) is some(gang) and gang.first <= crane <= gang.last

  claim held_back_to(quay, other, hour, crane) <= ship.to_m()
}
