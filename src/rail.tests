import ./samples { sample_quay, stay_of }

test "cranes stand over their ships, and idle ones park in order between them" {
  stays: List<(Text, Stay)> = [
    ("a", stay_of(700, 200, 0, [(9, 11)])),
    ("b", stay_of(120, 200, 0, [(2, 4)])),
    ("c", stay_of(400, 100, 0, [(0, 0)])),
  ]
  positions = List.filled_by(12, i => crane_position(sample_quay(), stays, 0, i + 1))
  expect positions == [0, 120, 170, 220, 270, 320, 370, 420, 700, 750, 800, 850]
}
