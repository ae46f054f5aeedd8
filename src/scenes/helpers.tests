// What the scenes share. A scene runs the real server on a simulated network, disk and clock, and
// calls it as a client would. Where `by` may be left out, Pat the planner signs in and asks.
import json { Json }
import time
import server/scenarios { Reply, TestClient, anonymous, as_user, wait }
import ../hours
import ../main
import ../observer { Seen, SeenOption, SeenOptions }
import ../quay { Quay }
import ../samples { sample_quay }

// ## The server and its clock

pub const planner_settings: List<Text> = ["PLANNER_NAME=pat", "PLANNER_PASSWORD=pat password"]
pub const admin_settings: List<Text> = ["ADMIN_NAME=ada", "ADMIN_PASSWORD=ada password"]

pub fn with_server(scene: fn()) {
  scenarios.run(main.main, settings: planner_settings + admin_settings, scene)
}

pub fn with_open_quay(scene: fn()) {
  with_server(() => {
    open_quay()
    scene()
  })
}

// A time in Singapore. A scene starts just after 17:00 on day 0, which is 1 March 2027.
pub fn on_day(day: Int, clock: Str) -> Text { "2027-03-{(day + 1).zero_pad(2)}T{clock}:00+08:00" }

pub fn wait_until(moment: Str) {
  wait((time.parse(moment) else panic("it isn't a time")) - Clock.now())
}

pub fn refusal(reply: Reply) -> (Int, Text) { (reply.status(), reply.text_at("error")) }

pub fn texts_of(reply: Reply, fields: [Str]) -> List<Text> {
  fields.map(field => reply.text_at(field))
}

// ## People

// `path` is /join or /login. Everyone's password is their name and " password".
pub fn enter(path: Str, name: Str) -> TestClient {
  as_user(name).with_login(anonymous().post(path, "name={name}&password={name}+password", :form))
}

pub fn planner() -> TestClient { enter("/login", "pat") }

pub fn admin() -> TestClient { enter("/login", "ada") }

pub data Account { id: Text, name: Text, role: Text }
data Accounts is Json { members: List<Account> }

pub fn account(name: Str, seen_by: TestClient) -> Account {
  listed = json.decode<Accounts>(seen_by.get("/members").body)
  listed.members.first_where(member => member.name == name) else panic("nobody has that name")
}

pub fn put_role(by: TestClient, id: Str, role: Str) -> Reply {
  by.put("/members/{id}/role", json.object().put("role", role).finish())
}

pub fn set_role(by: TestClient, name: Str, role: Str) -> Reply {
  put_role(by, account(name, planner()).id, role)
}

pub fn join_as(name: Str, role: Str) -> TestClient {
  client = enter("/join", name)
  expect set_role(if role == "planner" { admin() } else { planner() }, name, role).status() == 204
  client
}

pub fn agent(name: Str) -> TestClient { join_as(name, "agent") }

pub fn change_password(client: TestClient, was: Str, new: Str) -> Reply {
  client.post("/password", json.object().put("old_password", was).put("new_password", new).finish())
}

// ## The quay

pub fn describe_quay(by: TestClient, quay: Quay) -> Reply { by.put("/quay", json.encode(quay)) }

pub fn open_quay() {
  expect describe_quay(planner(), sample_quay()).status() == 200
}

pub fn plan_at(moment: Str, by: TestClient? = none) -> Reply {
  (by else planner()).get("/quay/plan?at={moment.percent_encode()}")
}

// ## Bookings

pub fn book(
  client: TestClient,
  arrives: Str,
  length_m: Int,
  depth_cm: Int,
  moves: Int,
  name: Text? = none,
) -> Reply {
  body = json.object()
    .put("ship", name else "{client.name} star")
    .put("arrives", arrives)
    .put("length_m", length_m)
    .put("depth_cm", depth_cm)
    .put("moves", moves)
  client.post("/bookings", body.finish())
}

pub fn id_of(booked: Reply) -> Text { booked.text_at("id") }

pub fn path_of(booked: Reply) -> Text { "/bookings/{id_of(booked)}" }

pub fn seen(booking: Reply) -> Seen { json.decode<Seen>(booking.body) }

pub fn cranes_of(booking: Reply) -> List<Int> { seen(booking).hours.map(hour => hour.cranes.size) }

// The berthing and departure that the booking has now.
pub fn times_of(booked: Reply) -> (Text, Text) {
  booking = planner().get(path_of(booked))
  (booking.text_at("berths"), booking.text_at("departs"))
}

pub fn all_bookings(client: TestClient) -> List<Text> {
  listed = json.parse(client.get("/bookings").body)
  listed.at("bookings").items().map(item => client.get("/bookings/{item.at("id").text()}").body)
}

pub fn set_moves(by: TestClient, booked: Reply, moves: Int) -> Reply {
  by.put("{path_of(booked)}/moves", json.object().put("moves", moves).finish())
}

pub fn set_firm(by: TestClient, booked: Reply, firm: Bool) -> Reply {
  by.put("{path_of(booked)}/firm", json.object().put("firm", firm).finish())
}

// ## Late ships

// The body of a reschedule. `moves` is left out if it's none, and null if it's some(none).
pub data Choice is Json { arrives: Text, moves: Int??, option: Text }

// The reply to a request for a ship's options, and what they were asked for.
pub data Options { reply: Reply, arrives: Text, moves: Int? }

pub fn options_path(booked: Reply, arrives: Str) -> Text {
  "{path_of(booked)}/options?arrives={arrives.percent_encode()}"
}

pub fn options_for(
  booked: Reply,
  arrives: Str,
  moves: Int? = none,
  by: TestClient? = none,
) -> Options {
  with_count = moves.map(count => "&moves={count}") else ""
  reply = (by else planner()).get("{options_path(booked, arrives)}{with_count}")
  Options { reply, arrives, moves }
}

// Every test that reads the options also checks the order of their kinds.
pub fn Options.listed(self) -> List<SeenOption> {
  expect @reply.status() == 200
  options = json.decode<SeenOptions>(@reply.body).options
  order: List<Text> = ["wait", "move", "borrow", "push"]
  expect options.map(option => order.find(option.kind) else panic("an unknown kind")).is_sorted()
  expect options.count(option => option.kind == "push") <= 1
  options
}

pub fn Options.kinds(self) -> List<Text> { @listed().map(option => option.kind) }

// Each option's kind, and the late ship's place, hours and cranes.
pub fn Options.outlines(self) -> List<Text> {
  @listed().map(option => {
    ship = option.late_ship
    (berths, departs) =
      (hours.local_time(ship.berths)[11..16], hours.local_time(ship.departs)[11..16])
    "{option.kind} at {ship.from_m} m, {berths} to {departs}, {ship.cranes_per_hour}"
  })
}

pub fn Options.first(self, kind: Str) -> SeenOption {
  @listed().first_where(option => option.kind == kind) else panic("that kind isn't on offer")
}

// Each pushed ship's id, berthing and departure.
pub fn Options.pushed(self) -> List<(Text, Text, Text)> {
  pushed = @first("push").pushed else panic("a push lists its ships")
  pushed.map(ship => (ship.id, hours.local_time(ship.berths), hours.local_time(ship.departs)))
}

// Asks for the first option of a kind, with the arrival and the count that it was listed for.
pub fn Options.choice(self, kind: Str) -> Choice {
  Choice { arrives: @arrives, moves: @moves.map(count => some(count)), option: @first(kind).id }
}

pub fn reschedule(booked: Reply, choice: Choice, by: TestClient? = none) -> Reply {
  (by else planner()).post("{path_of(booked)}/reschedule", json.encode(choice))
}

// Takes the first option of a kind that's on offer now.
pub fn take_option(booked: Reply, arrives: Str, kind: Str) -> Reply {
  reschedule(booked, options_for(booked, arrives).choice(kind))
}

// ## Sample ships

// It lies at 0 m from 06:00 to 08:00.
pub fn book_kestrel(client: TestClient) -> Reply { book(client, on_day(1, "06:00"), 300, 900, 360) }

// It lies at 400 m from 08:00 to 18:00.
pub fn book_meridian(client: TestClient) -> Reply {
  book(client, on_day(1, "08:00"), 450, 1_500, 3_000)
}

// A ship that's late until 10:00, a neighbor that can lend to it, and the request for that loan.
pub fn offer_a_loan(ann: TestClient) -> (Reply, Reply, Choice) {
  late = book_kestrel(ann)
  neighbor = book_meridian(ann)
  (late, neighbor, options_for(late, on_day(1, "10:00")).choice("borrow"))
}

// It's 600 m long, so it lies at 0 m with all twelve cranes, which make 360 moves an hour.
pub fn book_liner(client: TestClient, clock: Str, moves: Int) -> Reply {
  book(client, on_day(1, clock), 600, 900, moves)
}

// They lie at one place, from 06:00 to 08:00, 08:00 to 18:00, 18:00 to 20:00 and 22:00 to 23:00.
pub fn book_four_liners(client: TestClient) -> (Reply, Reply, Reply, Reply) {
  (
    book_liner(client, "06:00", 720),
    book_liner(client, "08:00", 3_600),
    book_liner(client, "18:00", 720),
    book_liner(client, "22:00", 360),
  )
}
