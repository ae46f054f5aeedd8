// The stored data, and the ways to read and change it. rules.stet has what every change has to
// pass.
part privacy, rules

import error
import server/saved_state { Tx }
import server/store
import ./access { Viewer }
import ./changes {
  berths_after_arriving, keeps_agent_and_ship, only_corrected, only_defers_cranes, only_lends,
  only_pushed, only_rescheduled,
}
import ./hours
import ./safety_proofs { never_meet }
import ./quay { Quay }
import ./safety { are_compatible, is_sound }
import ./stay { Hour, longest_visit, Stay }
import ./timetable { Timetable }

pub type ShipName = Text
  where not it.is_blank() and it.char_count() <= 100, "must have 1 to 100 characters"

pub data Booking {
  agent_id: Text,
  ship_name: ShipName,
  arrives: Moment,
  stay: Stay,

  // The hour of the departure that it got when booked, or when last rescheduled as the late ship,
  // shifted by as much as corrections have moved its departure since. No loan or push changes it.
  promised_departs: Int,
  firm: Bool = false,  // No other ship may change a firm booking.
}

pub Booking is store.Row {
  version = 2

  fn upgrade(take old: BookingV1) -> Booking {
    BookingV1 { agent_id, ship_name, arrives, stay } = old
    Booking { agent_id, ship_name, arrives, stay, promised_departs: stay.departs() }
  }
}

// A booking that was saved before there were promises.
data BookingV1 { agent_id: Text, ship_name: ShipName, arrives: Moment, stay: Stay }
pub BookingV1 is store.Row

data BookingIndexes { departure: store.Index<Int>, agent: store.Index<(Text, Int)> }

BookingIndexes is store.Indexes<Text, Booking> {
  fn add_keys(edit self, _id: Text, booking: Booking) {
    @departure.add(booking.stay.departs())
    @agent.add((booking.agent_id, booking.stay.departs()))
  }
}

pub type State {
  pub readonly quay: Quay? = none,  // There's none until a planner describes it.

  // The hour in which the quay was last described. Stays that had ended by then are history, and
  // needn't suit the quay as it is now.
  pub readonly quay_since: Hour = 0,

  // This is private, so that a handler can only get a whole booking for a viewer who may see it.
  bookings: store.Table<Text, Booking, store.InMemory, BookingIndexes> = store.Table(),
}

pub State is store.Tables

pub const database = saved_state.Database<State>.new()

// ## Reading

const page_size = 100

pub fn State.current_quay(self) -> Quay {
  @quay else fail error.conflict("a planner has to describe the quay first", code: "no_quay")
}

// The hour that's under way. If the clock was set back, the hours before `quay_since` are still
// over.
pub fn State.current_hour(self, now: Moment) -> Hour {
  claim now.micros() < (result + 1) * 3_600_000_000 and result >= @quay_since

  max(hours.containing(now), @quay_since)
}

// The first hour that hasn't begun, and so can still be planned.
pub fn State.first_open_hour(self, now: Moment) -> Hour {
  claim now.micros() <= result * 3_600_000_000 and result >= @quay_since

  max(hours.next_from(now), @quay_since)
}

// Someone else's booking gets 404, as if it didn't exist.
pub fn State.booking(self, viewer: Viewer, id: Str) -> Booking {
  claim if succeeds {
    result.agent_id == viewer.id or viewer.role >= access.planner_role
  }

  claim if @saved(id) is some(saved)
      and (saved.agent_id == viewer.id or viewer.role >= access.planner_role) {
    succeeds and result == saved
  }

  booking = error.found(@bookings.get(id))
  if not viewer.may_manage(booking.agent_id) { fail error.not_found() }
  booking
}

// One page of the viewer's bookings that leave after an hour, in the order that they leave.
pub fn State.booking_page(
  self,
  viewer: Viewer,
  after: Hour,
  cursor: Str,
) -> store.Page<(Text, Booking)> {
  claim every (_, booking) in result.items {
    booking.agent_id == viewer.id or viewer.role >= access.planner_role
  }

  if viewer.is_planner() {
    return @bookings
      .all_by(it => it.departure)
      .after(after)
      .page(cursor, page_size, (id, booking) => (id, booking))
  }

  own = @bookings.all_by(it => it.agent).under(viewer.id).after((viewer.id, after))
  own.page(cursor, page_size, (id, booking) => if viewer.may_manage(booking.agent_id) {
    (id, booking)
  } else {
    none
  })
}

pub fn State.open_bookings(self, agent_id: Str, current: Hour) -> Size {
  @bookings.all_by(it => it.agent).under(agent_id).after((agent_id, current)).count()
}

// For claims about any booking, whoever it belongs to.
pub spec fn State.saved(self, id: Str) -> Booking? { @bookings.row(id) }

// The stays that are in port for any of the hours from `first` until `end`, by their booking's id.
// Those that are history are left out.
pub fn State.stays_during(self, first: Int, end: Int) -> List<(Text, Stay)> {
  claim every (id, stay) in result {
    @current_stay(id) == stay and first < stay.departs() and stay.berths < end
  }

  claim every id: Text {
    if @current_stay(id) is some(stay) and first < stay.departs() and stay.berths < end {
      result.has((id, stay))
    }
  }

  leaving = @bookings.all_by(it => it.departure).after(max(first, @quay_since))
  rows = leaving.before(end + longest_visit).to_list()
  prove every (id, booking) in rows { @bookings.row(id) == booking }
  prove every (_, booking) in rows { booking.stay.departs() > max(first, @quay_since) }

  // This doesn't copy the rows again, since a push asks twice for each of its ships.
  var stays = List<(Text, Stay)>()
  spec all_rows = rows
  for at, (id, booking) in take rows {
    invariant every (kept_id, stay) in stays {
      @current_stay(kept_id) == stay and first < stay.departs() and stay.berths < end
    }

    invariant every (seen_id, seen) in all_rows[..at] {
      if seen.stay.berths < end { stays.has((seen_id, seen.stay)) }
    }

    if booking.stay.berths < end { stays.push((id, booking.stay)) }
  }

  stays
}

// The stays in one hour, in order along the quay.
pub fn State.in_port(self, hour: Hour) -> List<(Text, Stay)> {
  claim if @is_safe() and @quay is some(quay) { safety.are_all_safe(quay, result) }
  claim every (id, stay) in result { @saved(id)?.stay == stay }
  claim every id: Text {
    if hour >= @quay_since and @saved(id) is some(booking) and booking.stay.is_in_port(hour) {
      result.has((id, booking.stay))
    }
  }

  @stays_during(hour, hour + 1).sorted_by(((_, stay)) => stay.from_m)
}

pub fn State.is_firm(self, id: Str) -> Bool {
  claim result == (@saved(id)?.firm == true)

  @bookings.read(id, booking => booking.firm) == true
}

pub fn State.promised_departs(self, id: Str) -> Int {
  claim @saved(id)?.promised_departs == result

  @bookings.read(id, booking => booking.promised_departs) else panic("there's no such booking")
}

pub fn State.timetable(self, starts: Hour) -> Timetable {
  stays = @stays_during(starts, starts + longest_visit).map(((_, stay)) => stay)
  Timetable(@current_quay(), starts, stays)
}

// ## Changing

// Fails if the cranes don't fit, or a stay that hasn't ended would no longer be safe.
pub fn State.set_quay(edit self, take quay: Quay, current: Hour) {
  claim if succeeds { @is_safe() }

  error.check(
    quay.has_room_for_cranes(),
    "the cranes don't fit on the rail",
    code: "rail_too_short",
  )
  @quay = quay
  @quay_since = current
  if @find_unsafe_stay() is some((id, stay)) {
    // A Moment would be shown in UTC. The server made both of these texts, so they're safe to log.
    berths = error.any_text("{hours.local_start(stay.berths)}")
    booking = error.any_text("booking {id}")
    fail error.conflict(
      "the ship that berths at {stay.from_m} m at {berths} would no longer be safe ({booking})",
      code: "quay_in_use",
    )
  }
}

// Adds a booking under an id that has just been made.
pub fn State.add_booking(edit self, id: Str, take booking: Booking) {
  if @bookings.has(id) { panic("a new id is in use") }
  @put_booking(id, booking)
}

// Adds a booking or replaces one. Planning isn't proved, so this checks every stay that it's given.
// One that's unsafe is a bug, and gets 500.
pub fn State.put_booking(edit self, id: Str, take booking: Booking) {
  claim if (old self).is_safe() { @is_safe() }
  claim if (old self).keeps_ships_apart() and (old self).meets_no_history(id, (old booking).stay) {
    @keeps_ships_apart()
  }

  if not @has_room_for(id, booking.stay) { fail error.other("an unsafe stay was planned") }
  @bookings.put(id, booking)
}

pub fn State.remove_booking(edit self, id: Str) {
  claim if (old self).is_safe() { @is_safe() }
  claim if (old self).keeps_ships_apart() { @keeps_ships_apart() }

  @bookings.remove(id)
}

// All of the old stays go first, since one's new stay may use another's space and cranes.
pub fn State.replace_bookings(edit self, changed: Map<Text, Booking>) {
  claim if (old self).is_safe() { @is_safe() }
  claim if (old self).keeps_ships_apart() and (old self).all_spare_history(changed) {
    @keeps_ships_apart()
  }

  claim if succeeds {
    every id: Text {
      @saved(id) == if changed.has(id) { changed.get(id) } else { (old self).saved(id) }
    }
  }

  for id, _ in changed {
    invariant every any_id: Text {
      @saved(any_id)
        == if changed.has(any_id) and not _rest.has(any_id) {
          none
        } else {
          (old self).saved(any_id)
        }
    }

    @remove_booking(id)
  }

  for id, booking in changed {
    // A lender may have been in port beside ships that are now history, and its old stay is gone.
    proof history_is_spared(old self, self, changed, id, booking.stay)

    @put_booking(id, booking)
  }
}

pub fn State.set_firm(edit self, id: Str, firm: Bool) {
  claim @bookings.differs_only_at(old @bookings, id)
  claim if (old self).saved(id) is some(was) { @saved(id) == Booking { ..was, firm } }

  if not @bookings.update(id, booking => booking.firm = firm) { panic("there's no such booking") }
}

fn State.has_room_for(self, id: Str, stay: Stay) -> Bool {
  claim if result {
    @quay is some(described) and is_sound(described, stay) and every other_id: Text {
      if other_id != id and @current_stay(other_id) is some(other) {
        are_compatible(described, stay, other) and are_compatible(described, other, stay)
      }
    }
  }

  quay = @quay else return false
  others = @stays_during(stay.berths, stay.departs())
  is_sound(quay, stay)
    and others.all(((other_id, other)) => other_id == id or are_compatible(quay, stay, other))
}

// Looks at every stay that isn't history.
fn State.find_unsafe_stay(self) -> (Text, Stay)? {
  claim if result is none and @quay is some(described) and described.has_room_for_cranes() {
    @is_safe()
  }

  quay = try @quay
  rows = @bookings.all_by(it => it.departure).after(@quay_since).to_list()
  safety.find_unsafe(quay, rows.map(((id, booking)) => (id, booking.stay)))
}
