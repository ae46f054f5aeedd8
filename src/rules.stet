// The rules that every change to the stored data has to pass, whichever route made it. Their
// numbers are those in NOTES.md. `was` and `new` are a booking before and after the change, and are
// none if it didn't exist, or no longer does.
//
// The 72 hours are spelled out on purpose, as are the 24 in changes.stet and both in the claims. If
// these used the code's constants, a slip in one of those would change its check too.
part of state

pub State is saved_state.Stored {
  keeps_members = true

  fn rules(before: State, after: State, edit tx: Tx) {
    // A new field won't compile until it's listed here.
    State { quay, quay_since, bookings: _ } = after
    is_same_quay = quay == before.quay and quay_since == before.quay_since
    if tx.role < access.planner_role {
      tx.guard_rule("only a planner changes the quay", is_same_quay)
      guard_agents_change(before, after, edit tx)
    }

    keep_quay_dated_now(after, is_same_quay, edit tx)
    keep_bookings_when_describing(before, after, is_same_quay, edit tx)
    keep_ended_stays(before, after, edit tx)
    keep_agents_and_ships(before, after, edit tx)
    keep_berthing_after_arrival(before, after, edit tx)
    keep_promises_true(before, after, edit tx)
    keep_begun_hours(before, after, edit tx)
    keep_other_ships(before, after, edit tx)
    keep_corrections_alone(before, after, edit tx)

    // Rules 1 to 4. `set_quay` and `put_booking` test this, and the proof shows that no route gets
    // around them.
    if not tx.skips_proof {
      proved require if before.is_safe() { after.is_safe() }
      proved require if before.is_safe() and before.keeps_ships_apart() {
        after.keeps_ships_apart()
      }
    }
  }
}

// Rule 6, and what else is left to planners. These are checked, but not proved.
fn guard_agents_change(before: State, after: State, edit tx: Tx) {
  (bookings, current) = (after.bookings, before.current_hour(tx.now))
  only_own = bookings.all_changes(before.bookings, (_, was, new) => {
    (was is none or was?.agent_id == tx.user_id) and (new is none or new?.agent_id == tx.user_id)
  })

  tx.guard_rule("an agent changes only their own bookings", only_own)

  only_cancels_or_corrects = bookings.all_changes(before.bookings, (_, was, new) => {
    booking = was else return true
    if new is some(changed) {
      only_corrected(booking, changed, current)
    } else {
      booking.stay.berths > current
    }
  })

  tx.guard_rule(
    "only a planner reschedules a booking, or cancels one that has begun",
    only_cancels_or_corrects,
  )

  none_made_firm =
    bookings.all_changes(before.bookings, (_, was, new) => new?.firm != true or was?.firm == true)
  tx.guard_rule("only a planner makes a booking firm", none_made_firm)
}

// Rule 9. A later hour would make history of stays that are still to come, and nothing checks
// those.
inline fn keep_quay_dated_now(after: State, is_same_quay: Bool, edit tx: Tx) {
  holds = is_same_quay or after.quay_since == hours.containing(tx.now)
  is_kept = tx.keeps_rule("a quay is described as of the present hour", holds)
  proved require is_kept
}

// Rule 9.
inline fn keep_bookings_when_describing(
  before: State,
  after: State,
  is_same_quay: Bool,
  edit tx: Tx,
) {
  holds = is_same_quay or after.bookings.all_changes(before.bookings, (_, _, _) => false)
  is_kept = tx.keeps_rule("describing the quay changes no booking", holds)
  proved require is_kept
}

// Rule 7.
inline fn keep_ended_stays(before: State, after: State, edit tx: Tx) {
  (current, first_open) = (before.current_hour(tx.now), before.first_open_hour(tx.now))
  holds = after.bookings.all_changes(before.bookings, (_, was, new) => {
    booking = was else return true
    departs = booking.stay.departs()
    current < departs
      or (current < departs + 72
        and new is some(changed)
        and only_rescheduled(booking, changed, first_open))
  })

  is_kept =
    tx.keeps_rule("a stay that has ended changes only by being rescheduled, within 72 hours", holds)
  proved require is_kept
}

// Rules 7 and 15.
inline fn keep_agents_and_ships(before: State, after: State, edit tx: Tx) {
  (current, first_open) = (before.current_hour(tx.now), before.first_open_hour(tx.now))
  holds = after.bookings.all_changes(before.bookings, (_, was, new) => {
    (some(booking), some(changed)) = (was, new) else return true
    keeps_agent_and_ship(booking, changed)
      or only_corrected(booking, changed, current)
      or only_rescheduled(booking, changed, first_open)
  })

  is_kept = tx.keeps_rule(
    "a booking keeps its agent and its ship, unless a correction or a reschedule changes its count",
    holds,
  )
  proved require is_kept
}

// Rule 8.
inline fn keep_berthing_after_arrival(before: State, after: State, edit tx: Tx) {
  holds = after.bookings.all_new_values(
    before.bookings,
    booking => (booking.arrives, booking.stay.berths),
    ((arrives, berths)) => berths_after_arriving(arrives, berths),
  )

  is_kept = tx.keeps_rule("no ship berths before it arrives", holds)
  proved require is_kept
}

// Rule 5's 24 hours count from the promise, so a change can't just set that as it likes.
inline fn keep_promises_true(before: State, after: State, edit tx: Tx) {
  current = before.current_hour(tx.now)
  holds = after.bookings.all_changes(before.bookings, (_, was, new) => {
    changed = new else return true
    was?.promised_departs == changed.promised_departs
      or changed.promised_departs == changed.stay.departs()
      or (was is some(booking) and only_corrected(booking, changed, current))
  })

  is_kept =
    tx.keeps_rule("a new promise is the booked departure, or shifts with a correction", holds)
  proved require is_kept
}

// Rule 8. A lender may already have berthed, and keeps the hours that it has had.
inline fn keep_begun_hours(before: State, after: State, edit tx: Tx) {
  first_open = before.first_open_hour(tx.now)
  holds = after.bookings.all_changes(before.bookings, (_, was, new) => {
    changed = new else return true
    changed.stay.berths >= first_open
      or was?.stay == changed.stay
      or (was is some(booking) and only_lends(booking, changed, first_open))
  })

  is_kept = tx.keeps_rule("no hour that has begun is planned", holds)
  proved require is_kept
}

// Rule 5. This can't see which ship a request is about. So of any two that change, one may only
// lend or be pushed.
inline fn keep_other_ships(before: State, after: State, edit tx: Tx) {
  bookings = after.bookings
  (current, first_open) = (before.current_hour(tx.now), before.first_open_hour(tx.now))
  holds = bookings.all_changes(before.bookings, (id, was, new) => {
    bookings.all_changes(before.bookings, (other_id, other_was, other_new) => {
      id == other_id or match (was, new, other_was, other_new) {
        (some(a), some(new_a), some(b), some(new_b)) => only_lends(a, new_a, first_open)
          or only_lends(b, new_b, first_open)
          or only_pushed(a, new_a, current)
          or only_pushed(b, new_b, current)
        else => false
      }
    })
  })

  is_kept = tx.keeps_rule("one ship changes another's booking only by a loan or a push", holds)
  proved require is_kept
}

// Rule 15.
inline fn keep_corrections_alone(before: State, after: State, edit tx: Tx) {
  (bookings, first_open) = (after.bookings, before.first_open_hour(tx.now))
  holds = bookings.all_changes(before.bookings, (id, was, new) => {
    (some(booking), some(changed)) = (was, new) else return true
    changed.stay.ship.moves == booking.stay.ship.moves
      or only_rescheduled(booking, changed, first_open)
      or bookings.all_changes(before.bookings, (other_id, _, _) => other_id == id)
  })

  is_kept = tx.keeps_rule("correcting a count changes no other booking", holds)
  proved require is_kept
}

// ## What the proofs say of the whole state

// The booking's stay, unless it's history.
spec fn State.current_stay(self, id: Str) -> Stay? {
  if @bookings.row(id) is some(booking) and booking.stay.departs() > @quay_since {
    booking.stay
  } else {
    none
  }
}

// The cranes fit on the rail, and every stay suits the quay and every other stay.
pub spec fn State.is_safe(self) -> Bool {
  (if @quay is some(quay) { quay.has_room_for_cranes() }) and every id: Text {
    if @current_stay(id) is some(stay) {
      @quay is some(quay) and is_sound(quay, stay) and every other_id: Text {
        if other_id != id and @current_stay(other_id) is some(other) {
          are_compatible(quay, stay, other)
        }
      }
    }
  }
}

// Unlike `is_safe`, this covers the stays that are history too.
pub spec fn State.keeps_ships_apart(self) -> Bool {
  every id: Text, other_id: Text {
    if id != other_id and @saved(id) is some(a) and @saved(other_id) is some(b) {
      never_meet(a.stay, b.stay)
    }
  }
}

pub proof fn new_state_is_safe() { claim State {}.is_safe() and State {}.keeps_ships_apart() }

// Whether saving this stay would leave the hours before `quay_since` as they are.
spec fn State.spares_history(self, id: Str, stay: Stay) -> Bool {
  stay.berths >= @quay_since
    or (@current_stay(id) is some(was) and only_defers_cranes(was, stay, @quay_since))
}

pub spec fn State.all_spare_history(self, changed: Map<Text, Booking>) -> Bool {
  every id, booking in changed { @spares_history(id, booking.stay) }
}

// Whether this stay never meets another that's history. `put_booking` doesn't look at those.
pub spec fn State.meets_no_history(self, id: Str, stay: Stay) -> Bool {
  every other_id: Text {
    if other_id != id and @saved(other_id) is some(other) and other.stay.departs() <= @quay_since {
      never_meet(stay, other.stay)
    }
  }
}

// `after` is the state partway through `replace_bookings`. A new stay that spares history has only
// hours before `quay_since` that its old one had, and that one met no other ship.
proof fn history_is_spared(
  before: State,
  after: State,
  changed: Map<Text, Booking>,
  id: Text,
  stay: Stay,
) {
  require after.quay_since == before.quay_since, changed.get(id)?.stay == stay
  require every other_id: Text {
    if after.saved(other_id) is some(other) {
      before.saved(other_id) == other or changed.get(other_id) == other
    }
  }

  claim if before.keeps_ships_apart() and before.all_spare_history(changed) {
    after.meets_no_history(id, stay)
  }
}
