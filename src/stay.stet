// A ship's stay: where it lies, from when, and which cranes work it in each hour.
import ./quay { Centimeters, Crane, Length, Meters }

// Hours since 1970 began, in UTC. The range holds every Moment, and a stay that follows it.
pub type Hour = Int where -200_000_000 <= it <= 200_000_000

// A ship has to be able to leave within this many hours, or 30 days, of the first hour that it's
// planned from. For a ship that's corrected or pushed, that's its booked berthing.
pub const longest_visit = 720

// No loan or push may make another ship leave later than this. Only the search uses it. The rules
// and claims that check the search spell the number out, on purpose.
pub const most_hours_past_promise = 24

pub type Moves = Int where 1 <= it <= 1_000_000

pub data Ship { length_m: Length, depth_cm: Centimeters, moves: Moves }

// The cranes on one ship. They can't pass each other, so they're a run of consecutive numbers.
pub data Gang { first: Crane, last: Crane } where first <= last

pub fn Gang.size(self) -> Int { @last - @first + 1 }

// One for each hour at the quay, which is none if the ship lies idle in that hour.
pub type Gangs = List<Gang?> where 1 <= it.size <= longest_visit

pub data Stay { ship: Ship, from_m: Meters, berths: Hour, gangs: Gangs }

pub fn Stay.to_m(self) -> Int { @from_m + @ship.length_m }

// The ship leaves as this hour begins, so another can take its place in it.
pub fn Stay.departs(self) -> Int { @berths + @gangs.size }

pub fn Stay.is_in_port(self, hour: Int) -> Bool { @berths <= hour < @departs() }

pub fn Stay.gang_at(self, hour: Int) -> Gang? {
  if @is_in_port(hour) { @gangs[hour - @berths] } else { none }
}

pub fn crane_hours(gangs: [Gang?]) -> Int { gangs.sum(gang => gang?.size() else 0) }
