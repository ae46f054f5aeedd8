// Where the cranes stand along the rail.
import ./quay { Crane, Quay }
import ./stay { Stay }

// As near to the quay's start as the crane can be in this hour. A working crane can't stand short
// of its ship, and holds back every crane that comes after it.
pub fn crane_position(quay: Quay, stays: [Stay], hour: Int, crane: Crane) -> Int {
  var at_m = (crane - 1) * quay.crane_spacing_m
  for stay in stays {
    if stay.gang_at(hour) is some(gang) and gang.first <= crane {
      at_m = max(at_m, stay.from_m + (crane - gang.first) * quay.crane_spacing_m)
    }
  }

  at_m
}
