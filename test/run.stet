// Runs the built server at the largest sizes, on real sockets and files. A request that took too
// long would be stopped by the server's own CPU limit, and fail here. It starts in an empty folder,
// with the program's path in PROGRAM and its address in URL.
import exec
import json { Json }
import settings
import time
import web
import ../src/quay { CraneRate, Quay, Section }

data Joined is Json { token: Text }
data Booked is Json { id: Text, moves: Int, from_m: Int, berths: Text, departs: Text }
data Offer is Json { id: Text, kind: Text }
data Offers is Json { options: List<Offer> }

const password = "a long password"

// Starts the server, and waits until it says that it's ready.
fn start() -> exec.Child {
  program = settings.program("PROGRAM") else panic("PROGRAM isn't set")
  options = exec.Start {
    output: :pipe,
    error: :inherit,
    overrides: exec.any_environment(),
    settings: [
      exec.EnvVar { name: "PLANNER_NAME", value: "pat" },
      exec.EnvVar { name: "PLANNER_PASSWORD", value: password },
    ],
  }

  :started(server) = exec.start(program, options) else panic("the server didn't start")
  if Exec.stream(server, :output)?.next() is none { panic("the server didn't start") }
  server
}

// The longest quay, with the most sections and cranes. Each section is deeper than the last.
fn describe_quay(api: web.Client, moves_per_crane_hour: CraneRate) {
  quay = Quay {
    sections: List.filled_by(100, i => Section { to_m: 50 * (i + 1), depth_cm: 1_000 + i }),
    clearance_m: 1,
    under_keel_cm: 0,
    cranes: 100,
    crane_spacing_m: 1,
    moves_per_crane_hour,
  }

  _ = api.request("/quay", web.Request { method: "PUT", body: :json(json.encode(quay)) })
}

fn new_booking(arrives: Moment, length_m: Int, depth_cm: Int, moves: Int) -> Text {
  ship = json.object().put("ship", "star").put("arrives", time.format(arrives))
  ship.put("length_m", length_m).put("depth_cm", depth_cm).put("moves", moves).finish()
}

fn book(api: web.Client, arrives: Moment, length_m: Int, depth_cm: Int, moves: Int) -> Booked {
  api.post_json<Booked>("/bookings", new_booking(arrives, length_m, depth_cm, moves))
}

// Asks for the smallest booking there is.
fn expect_refusal(api: web.Client, arrives: Moment, code: Str) {
  call = web.Request { method: "POST", body: :json(new_booking(arrives, 1, 0, 1)) }
  :response(reply) = api.send("/bookings", call) else panic("there was no reply")
  if reply.status != 409 or not reply.body.contains(code) { panic("it wasn't refused as expected") }
}

// The option is for `late.moves`.
fn take_option(api: web.Client, late: Booked, arrives: Moment, kind: Str) -> Booked {
  at = time.format(arrives)
  offers = api.get_json<Offers>("/bookings/{late.id}/options?arrives={at}&moves={late.moves}")
  option = offers.options.first_where(offer => offer.kind == kind) else panic("it isn't offered")
  choice = json.object().put("arrives", at).put("moves", late.moves).put("option", option.id)
  api.post_json<Booked>("/bookings/{late.id}/reschedule", choice.finish())
}

// The late ship tries every size of loan from a neighbor that has all 100 cranes for 25 days.
fn borrow_from_a_giant(api: web.Client, first: Moment) -> Booked {
  late = book(api, first, 100, 0, 10_000)
  arrives = first + 100h
  _ = book(api, arrives, 4_000, 1_010, 60_000)

  // Each of those would cost the lender 100 hours, but for a smaller count it's just 24.
  offers = api.get_json<Offers>("/bookings/{late.id}/options?arrives={time.format(arrives)}")
  if offers.options.any(offer => offer.kind == "borrow") { panic("a loan breaks a promise") }
  take_option(api, Booked { ..late, moves: 2_400 }, arrives, "borrow")
}

// A meter along is no sooner than waiting, so 30 days of every other place are searched twice.
fn move_a_slow_ship(api: web.Client, first: Moment) {
  moved = take_option(api, book(api, first, 2, 0, 3 * 720), first + 1h, "move")
  if moved.from_m != 2 { panic("it didn't move to the next berth") }
}

// Each of 20 ships has five cranes for nearly 30 days, and the late ship is in the way of them all.
fn push_twenty_long_stays(api: web.Client, first: Moment) -> Booked {
  late = book(api, first, 100, 0, 100)
  followers = List.filled_by(20, _ => book(api, first + 1h, 4, 0, 5 * 719))
  if take_option(api, late, first + 1h, "push").berths != late.departs { panic("it had to wait") }

  pushed = followers.map(follower => api.get_json<Booked>("/bookings/{follower.id}"))
  if pushed.any(ship => time.parse(ship.berths) != first + 2h) { panic("a ship wasn't pushed") }
  pushed[19]
}

fn correct(api: web.Client, ship: Booked, moves: Int) -> Booked {
  call = web.Request { method: "PUT", body: :json(json.object().put("moves", moves).finish()) }
  json.decode<Booked>(api.request("/bookings/{ship.id}/moves", call).body)
}

// 50 ships hold every crane for 30 days, so another searches every place and hour in vain. The last
// is booked for an hour, and corrected to that.
fn fill_the_quay(api: web.Client, first: Moment) -> Booked {
  for _ in 0..49 { _ = book(api, first, 1, 0, 2 * 720) }
  corrected = correct(api, book(api, first, 1, 0, 2), 2 * 720)
  expect_refusal(api, first, "no_room")
  corrected
}

// The largest count takes all 100 cranes for nearly 30 days, at 14 moves an hour.
fn correct_to_the_most(api: web.Client, giant: Booked, berths: Moment) {
  corrected = correct(api, giant, 1_000_000)
  if time.parse(corrected.departs) != berths + 715h { panic("it didn't get every crane") }
}

// The ship has been at anchor for nearly 30 days, and turns out to have the largest count. It needs
// the whole quay, so it pushes a ship that was booked to follow it.
fn recount_at_anchor(api: web.Client) {
  first = Clock.now().round_up(1h) + 2h
  late = book(api, first, 5_000, 0, 1)
  follower = book(api, first + 700h, 5_000, 0, 1)
  recounted = take_option(api, Booked { ..late, moves: 1_000_000 }, Clock.now() - 719h, "push")
  if time.parse(recounted.berths).map(berths => berths + 715h) != time.parse(recounted.departs) {
    panic("it didn't get every crane")
  }

  if api.get_json<Booked>("/bookings/{follower.id}").berths != recounted.departs {
    panic("its follower wasn't pushed")
  }

  for ship in [late, follower] {
    _ = api.request("/bookings/{ship.id}", web.Request { method: "DELETE" })
  }
}

fn main() {
  url = settings.url("URL") else panic("URL isn't set")
  var api = web.Client { site: web.site(url) }, server = start()
  login = json.object().put("name", "pat").put("password", password).finish()
  api.auth = web.bearer_from_secret(api.post_json<Joined>("/login", login).token, url)
  describe_quay(api, 14)
  recount_at_anchor(api)
  describe_quay(api, 1)

  tomorrow = Clock.now().round_up(1h) + 24h
  borrower = borrow_from_a_giant(api, tomorrow)
  corrected = fill_the_quay(api, tomorrow + 60 * 24h)
  move_a_slow_ship(api, tomorrow + 200 * 24h)
  pushed = push_twenty_long_stays(api, tomorrow + 250 * 24h)
  giant = book(api, tomorrow + 300 * 24h, 5_000, 0, 1)

  // With those 75, this reaches the quota.
  quiet = tomorrow + 100 * 24h
  for i in 0..1_925 { _ = book(api, quiet + (i / 20) * 1h, 1, 0, 10) }
  expect_refusal(api, quiet, "too_many_bookings")
  describe_quay(api, 14)
  correct_to_the_most(api, giant, tomorrow + 300 * 24h)

  _ = exec.stop(server, :kill, 0s)
  server = start()
  for kept in [borrower, pushed, corrected] {
    if api.get_json<Booked>("/bookings/{kept.id}") != kept { panic("a booking is lost") }
  }

  if exec.stop(server, :term, 10s) is not :exited(0) { panic("the server didn't stop cleanly") }
}
