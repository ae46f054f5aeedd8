// Booking a ship, listing bookings and canceling one.
import tasks
import server/scenarios { Reply, TestClient, wait }
import ./helpers {
  agent, book, id_of, on_day, open_quay, options_for, path_of, planner, refusal, with_open_quay,
  with_server,
}

with scenarios

// ## Booking

test "a booking has a place, cranes for each hour and the departure that follows from them" {
  with_open_quay(() => {
    ann = agent("ann")
    first = book(ann, "2027-03-01T23:20:00Z", 400, 1_500, 1_000)
    expect first.status() == 201
    expect first.text_at("arrives") == on_day(1, "07:20")
      and first.text_at("berths") == on_day(1, "08:00")
    expect first.int_at("from_m") == 400 and first.int_at("to_m") == 800
    expect first.json_at("hours.0.cranes") == "[4,5,6,7,8,9,10,11,12]"
    expect first.int_at("crane_hours") == 34 and first.text_at("departs") == on_day(1, "12:00")
    expect ann.get(path_of(first)).body == first.body

    // Alone, this ship would have seven cranes and leave at 10:00.
    second = book(agent("bo"), on_day(1, "08:00"), 300, 900, 360)
    expect second.json_at("hours.0.cranes") == "[1,2,3]"
      and second.text_at("departs") == on_day(1, "12:00")
    expect ann.get(path_of(second)).status() == 404
    expect planner().get(path_of(second)).body == second.body
  })
}

test "an hour in which a ship lies idle shows no cranes" {
  with_open_quay(() => {
    ann = agent("ann")
    _ = book(ann, on_day(1, "09:00"), 600, 1_500, 360)
    idle = book(ann, on_day(1, "08:00"), 300, 900, 420)
    expect idle.int_at("hours.size") == 3 and idle.json_at("hours.1.cranes") == "[]"
  })
}

test "a long stay is planned around a booking that's weeks away" {
  with_open_quay(() => {
    ann = agent("ann")
    _ = book(ann, on_day(30, "08:00"), 600, 1_500, 360)

    // It needs 700 hours, and the other ship's is the 697th from 08:00 tomorrow.
    expect refusal(book(ann, on_day(1, "08:00"), 600, 1_500, 700 * 360)) == (409, "no_room")
    long = book(ann, on_day(1, "00:00"), 600, 1_500, 700 * 360)
    expect options_for(long, on_day(1, "04:00")).reply.int_at("options.size") == 1
    expect options_for(long, on_day(1, "05:00")).kinds() == ["push"]
  })
}

test "a request that can't be met says why" {
  with_server(() => {
    ann = agent("ann")
    expect refusal(book(ann, on_day(1, "08:00"), 200, 900, 10)) == (409, "no_quay")
    open_quay()
    expect refusal(book(ann, on_day(1, "08:00"), 200, 1_701, 10)) == (409, "does_not_fit")
    expect refusal(book(ann, on_day(1, "08:00"), 601, 1_101, 10)) == (409, "does_not_fit")
    expect refusal(book(ann, on_day(1, "08:00"), 200, 900, 1_000_000)) == (409, "no_room")
    expect book(ann, on_day(1, "08:00"), 200, 900, 0).text_at("field") == "moves"
    expect book(ann, "2027-03-02T08:00:00", 200, 900, 10).text_at("field") == "arrives"
    expect refusal(book(ann, "9999-12-31T23:00:00Z", 200, 900, 10)) == (400, "too_far_ahead")

    expect refusal(book(ann, "2028-03-01T17:01:00+08:00", 200, 900, 10)) == (400, "too_far_ahead")
    expect book(ann, "2028-03-01T17:00:00+08:00", 200, 900, 10).status() == 201

    wait(30m)
    expect refusal(book(ann, on_day(0, "17:00"), 200, 900, 10)) == (400, "in_the_past")
    just_arrived = book(ann, on_day(0, "17:10"), 200, 900, 10)
    expect just_arrived.text_at("berths") == on_day(0, "18:00")
  })
}

test "a ship's name has 1 to 100 characters, and isn't blank" {
  with_open_quay(() => {
    (ann, longest) = (agent("ann"), "é".repeat(100))
    booked = book(ann, on_day(1, "06:00"), 300, 900, 360, name: longest)
    expect booked.status() == 201 and booked.text_at("ship") == longest

    for name in [longest + "é", "", "   "] {
      refused = book(ann, on_day(1, "06:00"), 300, 900, 360, name)
      expect refused.status() == 400 and refused.text_at("field") == "ship"
    }
  })
}

test "agents who ask for the only deep berth at once get it one after another" {
  with_open_quay(() => {
    agents = [agent("ann"), agent("bo"), agent("cy")]
    replies = simulate(
      only: [],
      () => tasks.map_index(3, i => book(agents[i], on_day(1, "08:00"), 600, 1_500, 360)),
    )
    expect replies.map(reply => reply.text_at("berths")).sorted()
      == [on_day(1, "08:00"), on_day(1, "09:00"), on_day(1, "10:00")]
  })
}

// ## Retries

fn book_with_key(client: TestClient, i: Int) -> Reply {
  book(client.with_header("idempotency-key", "key-{i}"), on_day(1, "08:00"), 200, 900, 100)
}

test "whatever fails, a confirmed booking is kept and a retry doesn't book twice" {
  with_open_quay(() => {
    ann = agent("ann")
    replies = simulate(() => tasks.map_index(3, i => book_with_key(ann, i)))
    for reply in replies {
      if reply.end is :status(201) { expect ann.get(path_of(reply)).body == reply.body }
    }

    retries = tasks.map_index(3, i => book_with_key(ann, i))
    expect retries.all(reply => reply.status() == 201)
    expect ann.get("/bookings").int_at("bookings.size") == 3
  })
}

test "an idempotency key lasts a day, and the same request then books a second ship" {
  with_open_quay(() => {
    keyed = agent("ann").with_header("idempotency-key", "kestrel")
    first = book(keyed, on_day(3, "06:00"), 300, 900, 360)
    wait(23h)
    repeated = book(keyed, on_day(3, "06:00"), 300, 900, 360)
    expect repeated.status() == 201 and repeated.body == first.body

    wait(2h)
    second = book(keyed, on_day(3, "06:00"), 300, 900, 360)
    expect second.status() == 201 and second.int_at("from_m") == 320
    expect keyed.get("/bookings").int_at("bookings.size") == 2
  })
}

// ## Listing and canceling

test "agents list their own bookings in the order that they leave, and a planner lists all" {
  with_open_quay(() => {
    (ann, bo) = (agent("ann"), agent("bo"))
    later = book(ann, on_day(1, "12:00"), 200, 900, 10)
    _ = book(bo, on_day(1, "10:00"), 200, 900, 10)
    _ = book(ann, on_day(1, "08:00"), 200, 900, 10)
    expect ann.get("/bookings").int_at("bookings.size") == 2
    expect ann.get("/bookings").text_at("bookings.1.id") == id_of(later)
    expect planner().get("/bookings").text_at("bookings.1.ship") == "bo star"

    wait(16h)  // The first ship has just left.
    expect ann.get("/bookings").int_at("bookings.size") == 1
    expect planner().get("/bookings").int_at("bookings.size") == 2
    expect ann.get("/bookings?departs_after=2027-01-01T00:00:00Z").int_at("bookings.size") == 2
  })
}

test "a long list comes in pages" {
  with_open_quay(() => {
    ann = agent("ann")
    for _ in 0..101 {
      expect book(ann, on_day(1, "08:00"), 200, 900, 10).status() == 201
    }

    for client in [ann, planner()] {
      first = client.get("/bookings")
      expect first.int_at("bookings.size") == 100
      expect client.get("/bookings?from={first.text_at("next")}").int_at("bookings.size") == 1
    }
  })
}

test "canceling frees the place, and gets harder once the stay has begun" {
  with_open_quay(() => {
    ann = agent("ann")
    first = book(ann, on_day(1, "08:00"), 600, 1_500, 720)
    expect agent("bo").delete(path_of(first)).status() == 404
    expect ann.delete(path_of(first)).status() == 204

    second = book(ann, on_day(1, "08:00"), 600, 1_500, 720)
    third = book(ann, on_day(1, "08:00"), 600, 1_500, 720)
    expect second.text_at("berths") == on_day(1, "08:00")

    wait(15h)
    expect refusal(ann.delete(path_of(second))) == (409, "berthed")
    expect planner().delete(path_of(second)).status() == 204
    wait(4h)
    expect refusal(planner().delete(path_of(third))) == (409, "departed")
  })
}
