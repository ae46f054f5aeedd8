import ./samples { sample_quay, stay_of }

fn is_sound_with(from_m: Int, length_m: Int, cranes: (Int, Int)) -> Bool {
  is_sound(sample_quay(), stay_of(from_m, length_m, 0, [cranes]))
}

fn agree(a: Stay, b: Stay) -> Bool {
  expect are_compatible(sample_quay(), a, b) == are_compatible(sample_quay(), b, a)
  are_compatible(sample_quay(), a, b)
}

test "a ship can't stick out past the quay's end" {
  expect is_sound_with(800, 200, (12, 12))
  expect not is_sound_with(801, 200, (12, 12))
}

test "a ship needs its depth and the margin under its whole length" {
  var stay = stay_of(399, 200, 0, [(6, 6)])
  stay.ship.depth_cm = 1_100
  expect is_sound(sample_quay(), stay)
  stay.ship.depth_cm = 1_101
  expect not is_sound(sample_quay(), stay)
  stay.from_m = 400
  expect is_sound(sample_quay(), stay)
}

test "the crane hours have to cover every move" {
  var stay = stay_of(0, 200, 0, [(1, 3), (0, 0), (2, 2)])
  stay.ship.moves = 120
  expect is_sound(sample_quay(), stay)
  stay.ship.moves = 121
  expect not is_sound(sample_quay(), stay)
}

test "a gang has to exist, fit over its ship and leave room for the other cranes" {
  expect not is_sound_with(800, 200, (12, 13))
  expect is_sound_with(400, 200, (4, 8)) and not is_sound_with(400, 199, (4, 8))
  expect is_sound_with(0, 200, (5, 5)) and not is_sound_with(0, 200, (6, 6))
  expect is_sound_with(800, 200, (8, 8)) and not is_sound_with(800, 200, (7, 7))
}

test "ships that are in port together keep their clearance, even while one is idle" {
  first = stay_of(0, 200, 10, [(1, 2), (0, 0)])
  expect agree(first, stay_of(220, 200, 11, [(3, 4)]))
  expect not agree(first, stay_of(219, 200, 11, [(3, 4)]))
  expect not agree(first, stay_of(0, 200, 11, [(3, 4)]))
  expect agree(first, stay_of(0, 200, 12, [(1, 2)])) and agree(first, stay_of(0, 200, 9, [(1, 2)]))
}

test "cranes aren't shared, and don't pass each other" {
  left = stay_of(0, 200, 0, [(1, 1), (3, 4)])
  expect agree(left, stay_of(220, 200, 0, [(2, 3), (5, 5)]))
  expect not agree(left, stay_of(220, 200, 0, [(2, 3), (4, 5)]))
  expect not agree(left, stay_of(220, 200, 0, [(2, 3), (2, 2)]))
}

test "idle cranes between two ships need room" {
  left = stay_of(300, 100, 0, [(3, 5)])
  expect agree(left, stay_of(420, 100, 0, [(7, 7)]))
  expect not agree(left, stay_of(420, 100, 0, [(8, 8)]))
}

test "a clash is found among stays in any order" {
  long = stay_of(0, 200, 0, [(1, 1), (1, 1), (1, 1)])
  (beside, clashing) = (stay_of(400, 200, 1, [(5, 5)]), stay_of(100, 200, 2, [(2, 2)]))
  expect find_unsafe(sample_quay(), [("c", clashing), ("b", beside), ("a", long)])
    == ("c", clashing)
  expect find_unsafe(sample_quay(), [("c", clashing), ("b", beside)]) is none
}
