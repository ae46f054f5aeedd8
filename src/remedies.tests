import random
import tasks
import ./safety { are_compatible, is_sound }
import ./samples {
  busy, Call, largest_quay, numbered, random_ship, sample_quay, SmallQuay, stay_of,
}
import ./state { Booking, booking_of, bookings_of, state_with }
import ./stay { Gang, Ship, crane_hours }

// A late ship, and the other ships' bookings.
data Setting { quay: Quay, booked: Stay, ready: Hour, others: Map<Text, Booking> }

fn setting_of(quay: Quay, booked: Stay, ready: Hour, others: Map<Text, Stay>) -> Setting {
  Setting { quay, booked, ready, others: bookings_of(others) }
}

fn Setting.delay(self) -> Delay {
  Delay { quay: @quay, id: "late", booked: @booked, ready: @ready, current: -1 }
}

fn Setting.remedies(self) -> List<Remedy> { @delay().remedies(state_with(@quay, @others)) }

fn remedies_among(booked: Stay, ready: Hour, others: [Stay], firm: [Text] = []) -> List<Remedy> {
  var setting = setting_of(sample_quay(), booked, ready, numbered(others))
  for id in firm { setting.others[id].firm = true }
  setting.remedies()
}

// The id and the new stay of the ship that lends, if it's a loan.
fn Remedy.lender(self) -> (Text, Stay)? {
  if @kind == :borrow { @others.map((id, stay) => (id, stay))[0] } else { none }
}

test "a late ship can wait for its place, move to one that's free, or push the ship that follows it" {
  successor = busy(0, 300, 2, [(1, 5), (1, 5), (1, 5)])
  [waiting, moving, pushing] =
    remedies_among(busy(0, 200, 0, [(1, 5), (1, 5)]), 1, [successor]) else panic("not three")
  expect waiting.kind == :wait and waiting.stay.from_m == 0 and waiting.stay.berths == 5
  expect moving.kind == :move and moving.stay.from_m == 320 and moving.stay.departs() == 3
  expect pushing.kind == :push and pushing.stay.berths == 1
}

test "a ship that fits in only one place can't move" {
  expect remedies_among(busy(0, 1_000, 0, [(1, 12)]), 1, []).map(remedy => remedy.kind) == [:wait]
}

// Where the ship would lie if it moved, and the hour at which it would leave.
fn move_for(booked: Stay, ready: Hour, others: [Stay]) -> (Int, Int)? {
  moving = try remedies_among(booked, ready, others).first_where(remedy => remedy.kind == :move)
  (moving.stay.from_m, moving.stay.departs())
}

test "a move that's no sooner than waiting shares no meter with the booked place, on either side" {
  expect move_for(busy(0, 500, 0, [(1, 1)]), 1, []) == (500, 2)
  expect move_for(busy(500, 500, 0, [(12, 12)]), 1, []) == (0, 2)
  expect move_for(busy(each(1, 499), 500, 0, [(6, 6)]), 1, []) is none
}

test "a move may overlap the booked place if it leaves sooner, but not if it only berths sooner" {
  late = busy(0, 600, -1, [(1, 12)])
  expect move_for(late, 0, [busy(0, 100, 0, [(1, 1), (1, 1)])]) == (120, 2)
  expect move_for(late, 0, [busy(0, 100, 0, [(1, 1)])]) is none
}

test "a ship that can't wait may move by a single meter" {
  squatter = busy(0, 100, 0, List.filled(720, (1, 1)))
  found = remedies_among(busy(119, 600, -1, [(6, 6)]), 0, [squatter])
  expect found.map(remedy => (remedy.kind, remedy.stay.from_m)) == [(:move, 120), (:push, 119)]
}

// For each loan, the hours at which the late ship and its lender would leave.
fn loans_for(booked: Stay, ready: Hour, others: [Stay]) -> List<(Int, Int)> {
  remedies_among(booked, ready, others).filter_map(remedy => {
    (_, lender) = try remedy.lender()
    (remedy.stay.departs(), lender.departs())
  })
}

// It has ten of the twelve cranes until hour 10, and is too short to catch up with more.
fn big_neighbor() -> Stay { busy(0, 450, 0, List.filled(10, (1, 10))) }

test "borrowing from either side trades the late ship's time against its neighbor's" {
  // Waiting, with two cranes, would take until hour 8.
  on_right = busy(700, 300, -2, [(7, 12), (7, 12)])
  expect loans_for(on_right, 2, [big_neighbor()]) == [(4, 11)]

  on_left = busy(0, 300, -2, [(1, 6), (1, 6)])
  expect loans_for(on_left, 2, [busy(550, 450, 0, List.filled(10, (3, 12)))]) == [(4, 11)]
}

test "a planner can choose between a larger loan and one that costs the neighbor less" {
  late = busy(700, 300, -4, List.filled(4, (6, 12)))
  neighbor = busy(0, 450, 0, List.filled(20, (1, 10)))
  expect loans_for(late, 0, [neighbor]) == [(4, 22), (10, 21)]
}

test "a ship whose place has become too shallow, or is past the quay's end, can only move" {
  neighbor = busy(550, 450, 0, List.filled(10, (3, 12)))
  var late = busy(0, 300, -2, [(1, 6), (1, 6)])
  expect remedies_among(late, 2, [neighbor]).map(remedy => remedy.kind) == [:wait, :move, :borrow]
  late.ship.depth_cm = 1_101
  expect remedies_among(late, 2, [neighbor]).map(remedy => remedy.kind) == [:move]

  cut_off = busy(701, 300, -2, [(7, 12), (7, 12)])
  expect remedies_among(cut_off, 2, [big_neighbor()]).map(remedy => remedy.kind) == [:move]
}

test "so it can't push either" {
  (late, follower) = (busy(0, 600, 0, [(1, 12)]), busy(0, 600, 1, [(1, 12)]))
  expect remedies_among(late, 1, [follower]).any(remedy => remedy.kind == :push)

  too_deep = Stay { ..late, ship: Ship { ..late.ship, depth_cm: 1_101 } }
  cut_off = Stay { ..late, from_m: 401 }
  expect remedies_among(each(too_deep, cut_off), 1, [follower]).map(remedy => remedy.kind)
    == [:move]
}

test "a neighbor doesn't lend if its place is needed before it could finish" {
  successor = busy(0, 450, 10, [(1, 1)])
  expect loans_for(busy(700, 300, -2, [(7, 12), (7, 12)]), 2, [big_neighbor(), successor])
    .is_empty()
}

// Names each lender once, though it may offer loans of several sizes.
fn lenders_for(booked: Stay, others: [Stay], firm: [Text] = []) -> List<Text> {
  Set.of(remedies_among(booked, 0, others, firm).filter_map(remedy => remedy.lender()?.0)).keys()
}

test "a ship between two others can borrow from whichever is able to lend" {
  late = busy(400, 200, -2, [(5, 9), (5, 9)])
  (left, right) =
    (busy(0, 250, 0, List.filled(12, (1, 6))), busy(800, 200, 0, List.filled(12, (8, 12))))
  expect lenders_for(late, [left, right, busy(800, 200, 12, [(12, 12)])]) == ["0"]
  expect lenders_for(late, [left, right, busy(0, 250, 12, [(1, 1)])]) == ["1"]
}

// Ships follow each other at one place, so only the last has time to make up for a loan. It's also
// beside the late ship for the fewest hours.
fn lenders_in_a_queue_of(ships: Int, firm: [Text] = []) -> List<Text> {
  queue = List.filled_by(ships, i => {
    busy(0, 450, 3 * i, List.filled(if i == ships - 1 { 2 } else { 3 }, (1, 10)))
  })

  lenders_for(busy(700, 300, -99, List.filled(3 * ships - 1, (11, 12))), queue, firm)
}

test "the eight neighbors that are beside a ship for longest are tried as lenders" {
  expect lenders_in_a_queue_of(8) == ["7"]
  expect lenders_in_a_queue_of(9).is_empty()
}

test "a firm ship doesn't lend, and isn't among the eight" {
  expect lenders_in_a_queue_of(8, firm: ["7"]).is_empty()
  expect lenders_in_a_queue_of(9, firm: ["0"]) == ["8"]
}

test "a ship that couldn't finish by waiting can still borrow" {
  neighbor = busy(0, 600, 0, List.filled(3, (1, 12)))
  successor = busy(700, 300, 2, List.filled(720, (12, 12)))
  found = remedies_among(busy(700, 300, -1, [(9, 12)]), 0, [neighbor, successor])
  expect found.filter(remedy => remedy.kind != :move).map(remedy => remedy.kind) == [:borrow, :push]
}

test "a loan is offered if the late ship would leave just 30 days after it's ready" {
  // Its place is taken until hour 718. Waiting would then give it eight crane hours of the ten.
  predecessor = busy(700, 300, 0, List.filled(718, (12, 12)))
  late = busy(700, 300, -2, [(8, 12), (8, 12)])
  expect loans_for(late, 0, [predecessor, busy(0, 500, 718, [(1, 11)])]) == [(720, 720)]
}

test "there's no loan when it wouldn't beat waiting" {
  expect loans_for(busy(700, 300, -2, [(11, 12)]), 2, [big_neighbor()]).is_empty()
}

fn expect_safe(quay: Quay, stays: [Stay]) {
  for i, stay in stays {
    expect is_sound(quay, stay) and stays[..i].all(other => are_compatible(quay, stay, other))
  }
}

// A loan never makes its lender lie idle. It only does so in an hour that was booked that way, or
// when no crane could work it even if the late ship weren't there.
fn expect_keeps_a_crane(quay: Quay, was: Stay, new: Stay, third_ships: [Stay]) {
  for hour in new.berths..new.departs() {
    if new.gang_at(hour) is not none { continue }

    expect was.gang_at(hour) is none
    if was.is_in_port(hour) { continue }

    for crane in 1..=quay.cranes {
      gangs: List<Gang?> = [Gang { first: crane, last: crane }]
      trial = Stay { ship: Ship { ..new.ship, moves: 1 }, from_m: new.from_m, berths: hour, gangs }
      expect not is_sound(quay, trial)
        or third_ships.any(other => not are_compatible(quay, trial, other))
    }
  }
}

// No loan is as good as another for both ships.
fn expect_no_needless_loan(found: [Remedy], booked: Map<Text, Stay>) {
  costs = found.filter_map(remedy => {
    (id, lent) = try remedy.lender()
    was = booked.get(id) else panic("the lender isn't booked")
    (remedy.stay.departs(), lent.departs() - was.departs())
  })

  for (departs, delay) in costs {
    expect costs.count(other => other.0 <= departs and other.1 <= delay) == 1
  }
}

// Plans the ship at each place alone, and picks the move from those as NOTES.md says.
fn move_by_trying_each_place(setting: Setting, timetable: Timetable) -> Stay? {
  (booked, ship) = (setting.booked, setting.booked.ship)
  stays =
    places_for(setting.quay, ship).filter_map(from_m => soonest_stay(timetable, ship, [from_m]))
  waiting = stays.first_where(stay => stay.from_m == booked.from_m)
  counted = stays.filter(stay => {
    shared_m = min(stay.to_m(), booked.to_m()) - max(stay.from_m, booked.from_m)
    stay.from_m != booked.from_m and match waiting {
      some(wait) => stay.departs() < wait.departs() or shared_m <= 0
      none => true
    }
  })

  counted.min_by(stay => {
    (stay.departs(), stay.berths, setting.quay.total_depth(stay.from_m, stay.to_m()), stay.from_m)
  })
}

// Between them, waiting and moving get the ship away as soon as booking it afresh would.
fn expect_best_place_offered(setting: Setting, found: [Remedy]) {
  timetable = Timetable(setting.quay, setting.ready, setting.others.map((_, other) => other.stay))
  ship = setting.booked.ship
  afresh = soonest_stay(timetable, ship, places_for(setting.quay, ship)) else panic("no stay")
  expect found.any(remedy => remedy.others.is_empty() and remedy.stay.departs() == afresh.departs())
  expect found.first_where(remedy => remedy.kind == :move)?.stay
    == move_by_trying_each_place(setting, timetable)
}

fn others_than(id: Str, booked: Map<Text, Stay>) -> Map<Text, Stay> {
  booked.filter((other_id, _) => other_id != id)
}

// Makes one ship late, and checks every remedy but a push, which pushing.tests compares with a
// model. It then takes the last, which is a loan if there's one, and returns whether there was.
fn delay_one(quay: Quay, edit booked: Map<Text, Stay>, id: Str, ready: Hour) -> Bool {
  late = copy booked.get(id) else return false
  others = others_than(id, booked)
  setting = setting_of(quay, late, ready, others)
  found = setting.remedies().filter(remedy => remedy.kind != :push)
  expect_best_place_offered(setting, found)
  before = copy booked
  for remedy in found {
    expect remedy.stay.ship == late.ship and remedy.stay.berths >= ready
    expect (remedy.stay.from_m != late.from_m) == (remedy.kind == :move)
    expect remedy.others.size == if remedy.kind == :borrow { 1 } else { 0 }

    booked = before
    booked[id] = remedy.stay
    if remedy.lender() is some((lender_id, new)) {
      was = before.get(lender_id) else panic("the lender isn't booked")
      expect new.ship == was.ship and new.from_m == was.from_m and new.berths == was.berths
      expect crane_hours(new.gangs) == crane_hours(was.gangs)
      for hour in was.berths..ready { expect new.gang_at(hour) == was.gang_at(hour) }
      third_ships = others_than(lender_id, others).values()
      expect_keeps_a_crane(quay, was, new, third_ships)

      expect found[0].kind == :wait and remedy.stay.departs() < found[0].stay.departs()
      booked[lender_id] = new
    }

    expect_safe(quay, booked.values())
  }

  expect_no_needless_loan(found, before)
  found.last()?.kind == :borrow
}

fn book_all(quay: Quay, calls: [Call]) -> Map<Text, Stay> {
  var booked = Map<Text, Stay>()
  for i, call in calls {
    timetable = Timetable(quay, call.ready, booked.values())
    booked["{i}"] =
      soonest_stay(timetable, call.ship(), places_for(quay, call.ship())) else continue
  }

  booked
}

test "every remedy is safe, and touches only what it says" (small: SmallQuay, calls: [Call; 6]) {
  var booked = book_all(small.quay(), calls)
  for i, call in calls {
    _ = delay_one(small.quay(), edit booked, "{i}", call.ready + call.depth_cm)
  }
}

// Full-size ships, which are ready in the first `hours` from hour 0.
fn book_at_random(edit rng: random.Rng, ships: Int, hours: Int) -> Map<Text, Stay> {
  var booked = Map<Text, Stay>()
  for i in 0..ships {
    ship = random_ship(edit rng)
    timetable = Timetable(sample_quay(), rng.below(hours), booked.values())
    booked["{i}"] =
      soonest_stay(timetable, ship, places_for(sample_quay(), ship)) else panic("no stay")
  }

  booked
}

test "so is every remedy in a busy week of full-size ships, many of which are loans" {
  var rng = random.new(1), loans = 0
  for _ in 0..10 {
    var booked = book_at_random(edit rng, 30, 168)
    for i in 0..30 {
      ready = (booked.get("{i}")?.berths else panic("not booked")) + 1 + rng.below(12)
      if delay_one(sample_quay(), edit booked, "{i}", ready) { loans += 1 }
    }
  }

  expect loans >= 20
}

// Each loan's lender, the hour at which the late ship would leave, and the hours that the lender
// would lose.
fn loan_costs(setting: Setting) -> List<(Text, Int, Int)> {
  setting.remedies().filter_map(remedy => {
    (id, lent) = try remedy.lender()
    (id, remedy.stay.departs(), lent.departs() - setting.others[id].stay.departs())
  })
}

// Asks each ship in turn what it could lend if it had all the time in the world. Returns how many
// of the loans on offer would have been crowded out by one that breaks a promise.
fn expect_every_allowed_loan(take setting: Setting, hours_left: Map<Text, Int>) -> Int {
  ids = setting.others.keys()
  possible = ids.flat_map(lender_id => {
    var alone = copy setting
    for id in ids { alone.others[id].firm = id != lender_id }
    alone.others[lender_id].promised_departs = 10_000
    loan_costs(alone)
  })

  for id in ids { setting.others[id].promised_departs += hours_left[id] - 24 }
  offered = loan_costs(setting)
  allowed = possible.filter(((id, _, lost)) => lost <= hours_left[id])
  expect offered.all(loan => allowed.has(loan))
  expect allowed.all(loan => offered.any(other => other.1 <= loan.1 and other.2 <= loan.2))

  broken = possible.filter(loan => not allowed.has(loan))
  offered.count(loan => broken.any(other => other.1 <= loan.1 and other.2 <= loan.2))
}

test "a loan that would break a promise is left out, and crowds out no other" {
  var rng = random.new(1), spared = 0
  for _ in 0..300 {
    booked = book_at_random(edit rng, 6, 12)
    hours_left = Map.of(booked.keys(), id => (id, rng.below(6) - 1))
    for id, late in booked {
      setting = setting_of(sample_quay(), late, rng.below(12), others_than(id, booked))
      spared += expect_every_allowed_loan(setting, hours_left)
    }
  }

  expect spared >= 10
}

// Closes the whole quay until hour 0, and has the ship ready so early that the remedy only just
// fits.
fn expect_offered_at_the_limit(setting: Setting, remedy: Remedy) {
  ready = max(remedy.stay.departs(), remedy.lender()?.1.departs() else 0) - 720
  closed = stay_of(0, setting.quay.length_m(), ready, List.filled(-ready, (0, 0)))
  var early = Setting { ..setting, ready }
  early.others["closed"] = Booking { ..booking_of("bo", closed), firm: true }
  offered = early.remedies()
  expect offered.any(it => it.kind == remedy.kind and it.stay.departs() <= remedy.stay.departs())
}

test "every remedy is still offered if it ends just 30 days after the ship is ready" {
  var rng = random.new(1)
  for _ in 0..20 {
    booked = book_at_random(edit rng, 5, 12)
    for id, late in booked {
      setting = setting_of(sample_quay(), late, 0, others_than(id, booked))
      for remedy in setting.remedies() { expect_offered_at_the_limit(setting, remedy) }
    }
  }
}

// ## A crowded quay

// Eight neighbors in turn begin with all 100 cranes, so there are 792 loans to try. The `crowd` are
// tiny ships that stay all month, and the first `working` of them have a crane when there is one.
fn crowded_setting(crowd: Int, working: Int) -> Setting {
  gangs = List.filled_by(80, hour => (1, if hour == 0 { 100 } else { 100 - working }))
  lenders = List.filled_by(8, i => busy(101, 500, 85 * i, gangs))
  tiny = List.filled_by(crowd, i => {
    cranes = List.filled_by(720, hour => if i < working and hour % 85 != 0 {
      (100 - i, 100 - i)
    } else {
      (0, 0)
    })

    stay_of(4_999 - 2 * i, 1, 0, cranes)
  })

  setting_of(
    largest_quay(),
    busy(0, 100, -30, List.filled(30, (1, 100))),
    0,
    numbered(lenders + tiny),
  )
}

fn remedies_within(limit: Duration, setting: Setting) -> List<Remedy> {
  (delay, state) = (setting.delay(), state_with(setting.quay, setting.others))
  tasks.isolated(limits: tasks.Limits { cpu: :total(limit) }, () => delay.remedies(state))
}

// Taking an option repeats this search inside a change, which the server stops after a second.
test "a late ship's options are found quickly among 1,000 other ships" {
  found = remedies_within(1s, crowded_setting(1_000, working: 0))
  expect found.map(remedy => remedy.kind) == [:wait, :move, :borrow]
}

// A test counts CPU time in steps, which here comes to about twice what the built program takes.
test "and among any crowd, up to a whole quota of ships that are idle or at work" {
  found = remedies_within(2s, crowded_setting(each(100, 1_000, 2_000), working: each(0, 50)))
  expect found.map(remedy => remedy.kind) == [:wait, :move, :borrow]
}

// A meter along is no sooner than waiting, so a month of every other place is searched twice.
test "and when the best place doesn't count for a move" {
  var setting = crowded_setting(2_000, working: 0)
  for lender in 0..8 { setting.others.swap_remove("{lender}") }
  setting.booked = busy(0, 2, -1, List.filled(720, (1, 3)))
  found = remedies_within(2s, setting)
  expect found.map(remedy => (remedy.kind, remedy.stay.from_m)) == [(:wait, 0), (:move, 2)]
}
