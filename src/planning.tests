import ./quay { Section }
import ./safety { are_compatible, is_sound }
import ./samples { Call, sample_quay, SmallQuay, stay_of }

fn plan(quay: Quay, booked: [Stay], ship: Ship, ready: Hour) -> Stay? {
  soonest_stay(Timetable(quay, ready, booked), ship, places_for(quay, ship))
}

fn ship_of(length_m: Int, depth_cm: Int, moves: Int) -> Ship { Ship { length_m, depth_cm, moves } }

fn sizes(stay: Stay) -> List<Int> { stay.gangs.map(gang => gang?.size() else 0) }

test "a ship alone gets every crane that fits, and only what it needs in its last hour" {
  stay = plan(sample_quay(), [], ship_of(200, 1_000, 331), 5) else panic("no stay")
  expect stay.from_m == 0 and stay.berths == 5 and sizes(stay) == [5, 5, 2]
}

test "deep water is kept for the ships that need it" {
  quay = Quay {
    ..sample_quay(),
    sections: [Section { to_m: 600, depth_cm: 1_800 }, Section { to_m: 1_000, depth_cm: 1_200 }],
  }

  expect plan(quay, [], ship_of(200, 1_101, 30), 0)?.from_m == 0
  expect plan(quay, [], ship_of(200, 1_100, 30), 0)?.from_m == 600
  expect places_for(quay, ship_of(601, 1_101, 30)).is_empty()
  expect places_for(quay, ship_of(1_001, 100, 30)).is_empty()
}

test "of two stays that leave together, the one that berths earlier wins, even in deeper water" {
  // The shallow water is taken for the first hour, by a ship that leaves just two cranes free.
  neighbor = stay_of(0, 450, 0, [(1, 10)])
  stay = plan(sample_quay(), [neighbor], ship_of(200, 1_000, 150), 0) else panic("no stay")
  expect stay.from_m == 470 and stay.berths == 0 and sizes(stay) == [2, 3]

  later = plan(sample_quay(), [neighbor], ship_of(200, 1_000, 150), 1) else panic("no stay")
  expect later.from_m == 0 and later.departs() == stay.departs()
}

test "a stay is longer when a neighbor has most of the cranes" {
  neighbor = stay_of(0, 500, 0, [(1, 10), (1, 10), (1, 10)])
  stay = plan(sample_quay(), [neighbor], ship_of(300, 1_000, 390), 0) else panic("no stay")
  expect stay.from_m == 520 and sizes(stay) == [2, 2, 2, 7]
}

test "a ship waits at anchor for its first crane, but lies idle once it has berthed" {
  neighbor = stay_of(0, 600, 0, [(1, 12), (1, 10), (1, 12), (1, 10)])
  stay = plan(sample_quay(), [neighbor], ship_of(300, 1_000, 120), 0) else panic("no stay")
  expect stay.berths == 1 and sizes(stay) == [2, 0, 2]
}

test "a ship uses a hole between two bookings only if it can finish there" {
  booked = [stay_of(0, 1_000, 0, [(1, 1)]), stay_of(0, 1_000, 3, [(1, 1)])]
  expect plan(sample_quay(), booked, ship_of(200, 1_000, 300), 0)?.berths == 1
  expect plan(sample_quay(), booked, ship_of(200, 1_000, 301), 0)?.berths == 4
}

test "a ship has to be able to leave within 30 days" {
  expect plan(sample_quay(), [], ship_of(40, 1_000, 720 * 30), 0)?.departs() == 720
  expect plan(sample_quay(), [], ship_of(40, 1_000, 720 * 30 + 1), 0) is none
}

// The most cranes that the safety tests would allow at a place for one hour, found by trying every
// gang. It's none if the ship couldn't even lie idle there.
fn most_cranes_allowed(quay: Quay, booked: [Stay], ship: Ship, from_m: Int, hour: Int) -> Int? {
  var trial = Stay { ship: Ship { ..ship, moves: 1 }, from_m, berths: hour, gangs: [none] }
  if not booked.all(other => are_compatible(quay, trial, other)) { return none }

  var most = 0
  for first in 1..=quay.cranes {
    for last in first..=quay.cranes {
      trial.gangs[0] = Gang { first, last }
      if is_sound(quay, trial) and booked.all(other => are_compatible(quay, trial, other)) {
        most = max(most, last - first + 1)
      }
    }
  }

  most
}

// A stay without its cranes' numbers, which NOTES.md leaves open.
data Outline { from_m: Int, berths: Int, sizes: List<Int> }

// The stay of a ship that berths at one place and hour, and takes all the cranes that it can use.
// `allowed` has the most cranes for each hour from then on.
fn sizes_until_done(quay: Quay, ship: Ship, allowed: [Int?]) -> List<Int>? {
  var taken = List<Int>()
  for most in allowed {
    var size = 0
    while size < (try most) and (taken.sum() + size) * quay.moves_per_crane_hour < ship.moves {
      size += 1
    }

    if taken.is_empty() and size == 0 { return none }  // It would wait at anchor.
    taken.push(size)
    if taken.sum() * quay.moves_per_crane_hour >= ship.moves { return taken }
  }

  none
}

fn water_under(quay: Quay, ship: Ship, from_m: Int) -> Int {
  depths = List.filled_by(ship.length_m, i => {
    quay.sections.first_where(section => from_m + i < section.to_m)?.depth_cm
      else panic("it's past the quay's end")
  })

  depths.sum()
}

// Tries every place and berthing hour for a stay that leaves by `latest`, and ranks those that are
// safe as NOTES.md says.
fn best_by_brute_force(
  quay: Quay,
  booked: [Stay],
  ship: Ship,
  ready: Int,
  latest: Int,
) -> Outline? {
  var possible = List<Outline>()
  for from_m in 0..quay.length_m() {
    allowed = List.filled_by(
      latest - ready,
      i => most_cranes_allowed(quay, booked, ship, from_m, ready + i),
    )

    for waited in 0..allowed.size {
      taken = sizes_until_done(quay, ship, allowed[waited..]) else continue
      possible.push(Outline { from_m, berths: ready + waited, sizes: taken })
    }
  }

  possible.min_by(it => {
    (it.berths + it.sizes.size, it.berths, water_under(quay, ship, it.from_m), it.from_m)
  })
}

test "every stay is safe, and no safe stay would leave sooner or win a tie" (
  small: SmallQuay,
  calls: [Call; 6],
) {
  quay = small.quay()
  var booked = List<Stay>()
  for call in calls {
    planned = plan(quay, booked, call.ship(), call.ready)
    latest = planned?.departs() else (booked.map(stay => stay.departs()).max() else 0) + 20
    expect planned.map(it => Outline { from_m: it.from_m, berths: it.berths, sizes: sizes(it) })
      == best_by_brute_force(quay, booked, call.ship(), call.ready, latest)

    stay = planned else continue
    expect stay.ship == call.ship() and stay.berths >= call.ready
    expect is_sound(quay, stay) and booked.all(other => are_compatible(quay, stay, other))
    booked.push(stay)
  }
}

// ## Correcting a count

test "a corrected ship keeps its berthing time, even if it has no crane then" {
  booked = stay_of(0, 300, 5, [(0, 0), (1, 2)])
  neighbor = stay_of(400, 600, 5, [(1, 12), (3, 12)])
  stay = stay_with_moves(sample_quay(), booked, 300, [neighbor]) else panic("no stay")
  expect stay.berths == 5 and sizes(stay) == [0, 2, 7, 1]
}

test "a corrected ship has to finish before its place or its clearance is needed" {
  (quay, booked) = (sample_quay(), stay_of(0, 300, 5, [(1, 1)]))
  next = stay_of(each(0, 319), 200, 7, [(6, 6)])
  expect stay_with_moves(quay, booked, 420, [next])?.departs() == 7
  expect stay_with_moves(quay, booked, 421, [next]) is none
  expect stay_with_moves(quay, booked, 421, [stay_of(320, 200, 7, [(6, 6)])])?.departs() == 8
}

test "a corrected ship has to be able to leave within 30 days of berthing" {
  booked = stay_of(0, 40, 5, [(1, 1)])
  expect stay_with_moves(sample_quay(), booked, 720 * 30, [])?.departs() == 725
  expect stay_with_moves(sample_quay(), booked, 720 * 30 + 1, []) is none
}

// A plain model of a correction: from its berthing time, the ship takes every crane that it safely
// can, and in its last hour only as many as it needs.
fn corrected_sizes(quay: Quay, others: [Stay], booked: Stay, moves: Int) -> List<Int>? {
  var taken = List<Int>()
  while taken.sum() * quay.moves_per_crane_hour < moves {
    hour = booked.berths + taken.size
    var size = try most_cranes_allowed(quay, others, booked.ship, booked.from_m, hour)
    while (taken.sum() + size - 1) * quay.moves_per_crane_hour >= moves { size -= 1 }
    taken.push(size)
  }

  taken
}

type Count = Int where 1 <= it <= 24

test "a corrected stay is safe, has every crane that it could, and is no later for fewer moves" (
  small: SmallQuay,
  calls: [(Call, Count); 6],
) {
  quay = small.quay()
  var booked = List<(Stay, Count)>()
  for (call, moves) in calls {
    stay = plan(quay, booked.map(it => it.0), call.ship(), call.ready) else continue
    booked.push((stay, moves))
  }

  for at in 0..booked.size {
    (was, moves) = copy booked[at]
    others = (booked[..at] + booked[at + 1..]).map(it => it.0)
    corrected = stay_with_moves(quay, was, moves, others)
    expect corrected.map(stay => sizes(stay)) == corrected_sizes(quay, others, was, moves)
    if moves <= was.ship.moves {
      expect corrected is some(stay) and stay.departs() <= was.departs()
    }

    new = corrected else continue
    expect new == Stay { ..was, ship: Ship { ..was.ship, moves }, gangs: new.gangs }
    expect is_sound(quay, new) and others.all(other => are_compatible(quay, new, other))
    booked[at].0 = new
  }
}
