// Proves that looking up a booking tells an agent nothing about anyone else's. Nothing calls this.
part of state

type Lookup = found(Booking) | refused(error.Error)

fn State.look_up(self, viewer: Viewer, id: Str) -> Lookup {
  :found(@booking(viewer, id) catch refusal { return :refused(refusal) })
}

// Adding, changing or removing someone else's booking makes no difference to what an agent gets for
// any id, even if that's a refusal. Showing and canceling a booking both start with this lookup.
pub fn others_bookings_change_no_lookup(
  edit state: State,
  viewer: Viewer,
  asked_id: Str,
  id: Str,
  other: Booking?,
) -> ProofOnly<Bool> fails nothing {
  claim result

  // This doesn't call `may_manage`, or a mistake there would change the claim along with the code.
  is_own = state.bookings.get(id)?.agent_id == viewer.id or other?.agent_id == viewer.id
  if is_own or viewer.role >= access.planner_role { return proof_only(true) }

  before = state.look_up(viewer, asked_id)
  if other is some(booking) { state.bookings.put(id, booking) } else { state.bookings.remove(id) }
  after = state.look_up(viewer, asked_id)
  proof_only(identical(before, after))
}
