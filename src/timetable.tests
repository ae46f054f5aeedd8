import random
import ./samples { sample_quay, stay_of }

fn free_beside(stays: [Stay], hour: Int, from_m: Int, to_m: Int) -> FreeCranes? {
  timetable = Timetable(sample_quay(), 0, stays)
  free_cranes(sample_quay(), timetable.gaps(hour), from_m, to_m)
}

test "on an empty quay, a ship can have the cranes that reach it" {
  expect free_beside([], 0, 0, 200) == FreeCranes { first: 1, last: 5, most: 5 }
  expect free_beside([], 0, 400, 600) == FreeCranes { first: 1, last: 12, most: 5 }
  expect free_beside([], 0, 900, 1_000) == FreeCranes { first: 10, last: 12, most: 3 }
  expect free_beside([], 0, 901, 1_001) is none
}

test "neighbors leave only the space and the cranes between them" {
  stays = [stay_of(700, 300, 0, [(8, 12), (6, 12)]), stay_of(0, 300, -1, [(1, 1), (1, 5), (1, 5)])]
  expect free_beside(stays, 0, 320, 680) == FreeCranes { first: 6, last: 7, most: 2 }
  expect free_beside(stays, 1, 320, 680)?.most == 0
  expect free_beside(stays, 0, 319, 600) is none and free_beside(stays, 0, 400, 681) is none
  expect free_beside(stays, 2, 0, 1_000)?.most == 12
}

test "a crane can't pass a gang to reach a ship, even with an idle ship between them" {
  stays = [stay_of(300, 100, 0, [(7, 9)]), stay_of(420, 50, 0, [(0, 0)])]
  expect free_beside(stays, 0, 490, 520) == FreeCranes { first: 10, last: 11, most: 1 }
}

// The ships are small, and their cranes far apart, so that distant ones limit a place too.
fn small_ships(edit rng: random.Rng) -> List<Stay> {
  var stays = List<Stay>(), from_m = 0, crane = 1
  while from_m < 900 {
    (length_m, size) = (10 + rng.below(90), rng.below(3))
    gang = if size == 0 { (0, 0) } else { (crane, crane + size - 1) }
    if rng.below(3) > 0 { stays.push(stay_of(from_m, length_m, 0, [gang])) }
    from_m += length_m + 20
    crane += size
  }

  stays
}

test "a timetable for one place leaves the same room and cranes there" {
  var rng = random.new(1)
  for _ in 0..50 {
    var stays = small_ships(edit rng)
    rng.shuffle(edit stays)
    all_gaps = Timetable(sample_quay(), 0, stays).gaps(0)
    for from_m in 0..1_000 by 7 {
      booked = stay_of(from_m, 1 + rng.below(100), 0, [(1, 1)])
      few_gaps = Timetable.at_place(sample_quay(), 0, stays, booked).gaps(0)
      expect free_cranes(sample_quay(), few_gaps, from_m, booked.to_m())
        == free_cranes(sample_quay(), all_gaps, from_m, booked.to_m())
    }
  }
}

test "a copy around some places leaves the same room and cranes at each of them" {
  var rng = random.new(1)
  for _ in 0..200 {
    whole = Timetable(sample_quay(), 0, small_ships(edit rng))
    places: List<Int> = [rng.below(1_000), rng.below(1_000)]
    (all_gaps, few_gaps) = (whole.gaps(0), whole.around(places).gaps(0))
    for place in places {
      for to_m in place + 1..=1_000 {
        expect free_cranes(sample_quay(), few_gaps, place, to_m)
          == free_cranes(sample_quay(), all_gaps, place, to_m)
      }
    }
  }
}
