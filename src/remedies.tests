import ./samples { sample_quay, stay_of }
import ./stay { crane_hours }

// A stay whose moves need all of its crane hours.
fn busy(from_m: Int, length_m: Int, berths: Int, cranes: [(Int, Int)]) -> Stay {
  var stay = stay_of(from_m, length_m, berths, cranes)
  stay.ship.moves = crane_hours(stay.gangs) * 30
  stay
}

fn remedies_for(booked: Stay, ready: Hour, others: [Stay]) -> List<Remedy> {
  named = List.filled_by(others.size, i => ("{i}", others[i]))
  Delay { quay: sample_quay(), booked, ready, others: named }.remedies()
}

test "a late ship can wait for its place, or move to one that's free" {
  successor = busy(0, 300, 2, [(1, 5), (1, 5), (1, 5)])
  [waiting, moving] =
    remedies_for(busy(0, 200, 0, [(1, 5), (1, 5)]), 1, [successor]) else panic("not two")
  expect waiting.kind == :wait and waiting.stay.from_m == 0 and waiting.stay.berths == 5
  expect moving.kind == :move and moving.stay.from_m == 320 and moving.stay.departs() == 3
}

test "a ship that fits in only one place can't move" {
  expect remedies_for(busy(0, 1_000, 0, [(1, 12)]), 1, []).map(remedy => remedy.kind) == [:wait]
}
