// The rules that every change to the stored data has to pass, whichever route made it.
part of state

pub State is saved_state.Stored {
  keeps_members = true

  fn rules(before: State, after: State, edit tx: Tx) {
    // A new field won't compile until it's listed here.
    State { quay, quay_since, bookings } = after
    is_same_quay = quay == before.quay and quay_since == before.quay_since
    if tx.role < access.planner_role {
      tx.guard_rule("only a planner changes the quay", is_same_quay)
      guard_agents_change(before, after, edit tx)
    }

    // A later hour would make history of stays that are still to come, and nothing checks those.
    is_dated_now = tx.keeps_rule(
      "a quay is described as of the present hour",
      is_same_quay or quay_since == hours.containing(tx.now),
    )
    proved require is_dated_now

    spares_bookings = tx.keeps_rule(
      "describing the quay changes no booking",
      is_same_quay or bookings.all_changes(before.bookings, (_, _, _) => false),
    )
    proved require spares_bookings

    keep_each_booking(before, after, edit tx)
    keep_other_ships(before, after, edit tx)

    // `set_quay` and `put_booking` test this, and the proof shows that no route gets around them.
    if not tx.skips_proof {
      proved require if before.is_safe() { after.is_safe() }
      proved require if before.is_safe() and before.keeps_ships_apart() {
        after.keeps_ships_apart()
      }
    }
  }
}

fn guard_agents_change(before: State, after: State, edit tx: Tx) {
  (bookings, current) = (after.bookings, before.current_hour(tx.now))
  only_own = bookings.all_changes(before.bookings, (_, was, now) => {
    (was is none or was?.agent_id == tx.user_id) and (now is none or now?.agent_id == tx.user_id)
  })

  tx.guard_rule("an agent changes only their own bookings", only_own)

  only_cancels_or_corrects = bookings.all_changes(before.bookings, (_, was, now) => {
    booking = was else return true
    if now is some(kept) {
      only_corrected(booking, kept, current)
    } else {
      booking.stay.berths > current
    }
  })

  tx.guard_rule(
    "only a planner reschedules a booking, or cancels one that has begun",
    only_cancels_or_corrects,
  )

  none_made_firm =
    bookings.all_changes(before.bookings, (_, was, now) => now?.firm != true or was?.firm == true)
  tx.guard_rule("only a planner makes a booking firm", none_made_firm)
}

inline fn keep_each_booking(before: State, after: State, edit tx: Tx) {
  bookings = after.bookings
  (current, first_open) = (before.current_hour(tx.now), before.first_open_hour(tx.now))
  spares_ended = bookings.all_changes(before.bookings, (_, was, now) => {
    booking = was else return true
    departs = booking.stay.departs()
    current < departs
      or (current < departs + 72
        and now is some(kept)
        and only_rescheduled(booking, kept, first_open))
  })

  kept_spares_ended = tx.keeps_rule(
    "a stay that has ended changes only by being rescheduled, within 72 hours",
    spares_ended,
  )
  proved require kept_spares_ended

  same_ships = bookings.all_changes(before.bookings, (_, was, now) => {
    if was is some(a) and now is some(b) {
      keeps_agent_and_ship(a, b)
        or only_corrected(a, b, current)
        or only_rescheduled(a, b, first_open)
    } else {
      true
    }
  })

  kept_same_ships = tx.keeps_rule(
    "a booking keeps its agent and its ship, unless a correction or a reschedule changes its count",
    same_ships,
  )
  proved require kept_same_ships

  none_early = bookings.all_new_values(
    before.bookings,
    booking => (booking.arrives, booking.stay.berths),
    ((arrives, berths)) => berths_after_arriving(arrives, berths),
  )

  kept_none_early = tx.keeps_rule("no ship berths before it arrives", none_early)
  proved require kept_none_early

  true_promises = bookings.all_changes(before.bookings, (_, was, now) => {
    booking = now else return true
    was?.promised_departs == booking.promised_departs
      or booking.promised_departs == booking.stay.departs()
      or (was is some(estimated) and only_corrected(estimated, booking, current))
  })

  kept_true_promises = tx.keeps_rule(
    "a new promise is the booked departure, or shifts with a correction",
    true_promises,
  )
  proved require kept_true_promises

  only_ahead = bookings.all_changes(before.bookings, (_, was, now) => {
    booking = now else return true
    booking.stay.berths >= first_open
      or was?.stay == booking.stay
      or (was is some(lender) and only_lends(lender, booking, first_open))
  })

  kept_only_ahead = tx.keeps_rule("no hour that has begun is planned", only_ahead)
  proved require kept_only_ahead
}

// A rule can't see which ship a request is about. So of any two that change, one may only lend or
// be pushed.
inline fn keep_other_ships(before: State, after: State, edit tx: Tx) {
  bookings = after.bookings
  (current, first_open) = (before.current_hour(tx.now), before.first_open_hour(tx.now))
  only_gives_way = bookings.all_changes(before.bookings, (id, was, now) => {
    bookings.all_changes(before.bookings, (other_id, other_was, other_now) => {
      id == other_id or match (was, now, other_was, other_now) {
        (some(a), some(new_a), some(b), some(new_b)) => only_lends(a, new_a, first_open)
          or only_lends(b, new_b, first_open)
          or only_pushed(a, new_a, current)
          or only_pushed(b, new_b, current)
        else => false
      }
    })
  })

  kept_only_gives_way =
    tx.keeps_rule("one ship changes another's booking only by a loan or a push", only_gives_way)
  proved require kept_only_gives_way

  corrects_alone = bookings.all_changes(before.bookings, (id, was, now) => {
    (some(booking), some(kept)) = (was, now) else return true
    kept.stay.ship.moves == booking.stay.ship.moves
      or only_rescheduled(booking, kept, first_open)
      or bookings.all_changes(before.bookings, (other_id, _, _) => other_id == id)
  })

  kept_corrects_alone = tx.keeps_rule("correcting a count changes no other booking", corrects_alone)
  proved require kept_corrects_alone
}

// The booking's stay, unless it's history.
spec fn State.current_stay(self, id: Str) -> Stay? {
  if @bookings.row(id) is some(booking) and booking.stay.departs() > @quay_since {
    booking.stay
  } else {
    none
  }
}

// The cranes fit on the rail, and every stay suits the quay and every other stay.
pub spec fn State.is_safe(self) -> Bool {
  (if @quay is some(quay) { quay.has_room_for_cranes() }) and every id: Text {
    if @current_stay(id) is some(stay) {
      @quay is some(quay) and is_sound(quay, stay) and every other_id: Text {
        if other_id != id and @current_stay(other_id) is some(other) {
          are_compatible(quay, stay, other)
        }
      }
    }
  }
}

// Unlike `is_safe`, this covers the stays that are history too.
pub spec fn State.keeps_ships_apart(self) -> Bool {
  every id: Text, other_id: Text {
    if id != other_id and @saved(id) is some(a) and @saved(other_id) is some(b) {
      never_meet(a.stay, b.stay)
    }
  }
}

pub proof fn new_state_is_safe() { claim State {}.is_safe() and State {}.keeps_ships_apart() }

// Whether saving this stay would leave the hours before `quay_since` as they are.
spec fn State.spares_history(self, id: Str, stay: Stay) -> Bool {
  stay.berths >= @quay_since
    or (@current_stay(id) is some(was) and only_defers_cranes(was, stay, @quay_since))
}

pub spec fn State.all_spare_history(self, changed: Map<Text, Booking>) -> Bool {
  every id, booking in changed { @spares_history(id, booking.stay) }
}

// Whether this stay never meets another that's history. `put_booking` doesn't look at those.
pub spec fn State.meets_no_history(self, id: Str, stay: Stay) -> Bool {
  every other_id: Text {
    if other_id != id and @saved(other_id) is some(other) and other.stay.departs() <= @quay_since {
      never_meet(stay, other.stay)
    }
  }
}

proof fn history_is_spared(
  before: State,
  after: State,
  changed: Map<Text, Booking>,
  id: Text,
  stay: Stay,
) {
  require after.quay_since == before.quay_since, changed.get(id)?.stay == stay
  require every other_id: Text {
    if after.saved(other_id) is some(other) {
      before.saved(other_id) == other or changed.get(other_id) == other
    }
  }

  claim if before.keeps_ships_apart() and before.all_spare_history(changed) {
    after.meets_no_history(id, stay)
  }
}
