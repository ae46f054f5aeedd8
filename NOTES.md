# Notes

## Rules that must always hold
1. Ships in port together never overlap or lose their clearance.
2. Every ship lies along the quay, in water that's deep enough for its whole length.
3. Cranes keep their order along the rail, and none works two ships in the same hour.
4. The crane hours booked for a ship cover all its container moves, as last corrected or rescheduled.
5. Nobody else's ship changes my booking, unless a planner borrows my cranes or pushes my ship back, and not even then if it's firm. Either way I keep my arrival, my place, my count and my promise, and leave at most 24 hours after that promise, however often it has happened.
   - If I lend, I keep my berthing time and the hours that have begun, and I get back every crane hour.
   - I'm only pushed before my stay has begun, and never berth sooner.
6. No other agent can see or change my bookings.
7. A booking that was confirmed is never lost. It keeps its agent and its ship's name and size. A stay that has ended changes only when a planner reschedules that very ship, less than 72 hours later.
8. No ship is booked to berth before it arrives, or in an hour that has begun.
9. Describing the quay changes no booking, and takes effect from the present hour. Its cranes always fit on its rail.
10. A planner who takes an option gets what it showed, for every ship in it, or is refused. All of them change or none does, even in a crash.
11. No request makes an admin or changes an admin's role, and none makes a planner unless an admin sent it.
12. Someone who has been set back has none of a planner's powers from their next request, even with an old token or after a restart.
13. Once a password is changed, neither the old one nor an earlier token gets in, even after a restart.
14. Changing a role or a password changes no booking.
15. A count of moves changes only when a planner reschedules that very ship, or by a correction before its stay begins. A correction changes no other booking. The corrected one keeps its arrival, its place, its berthing time and `firm`, and its promise shifts by as many hours as its departure.

## Other rules
**Time**
- The quay is planned in whole hours. A ship can berth at the first full hour from its arrival, and another can take its place in the hour that it leaves.
- A new booking is refused if that first hour has already begun. A ship that's rescheduled may have arrived up to 30 days ago, which is saved as given, and its first hour is then the first that hasn't begun.
- An arrival is refused if it's more than 366 days away.
- A ship is refused if it couldn't leave within 30 days of its first hour.
- The machine's clock is trusted. If it's set back, the hours before the quay was last described still count as over. So if it was described by a clock that ran fast, describe it again once the clock is right, which checks the booked ships anew.

**Places and cranes**
- Bookings are first come, first served. A booked ship doesn't gain cranes or leave sooner when a neighbor cancels.
- There are no tides, so each part of the quay has one depth. Cranes lose no time in travel.
- Among stays that leave equally soon, the earlier berthing wins, then the shallower water, and then the place nearer the quay's start.
- The clearance applies between ships, and not at the quay's ends.
- A ship takes every free crane that fits over it, and in its last hour only as many as it needs. All cranes work at the same rate.
- Cranes keep their spacing even when idle, so a crane can't serve a ship unless those on each side of it have room on the rail.
- A ship waits at anchor until it has a crane. Once berthed, it may lie idle for some hours.

**Correcting a count**
- A correction plans the ship at the present rate, and with the cranes that are free now. So it may leave sooner even with more moves, and never leaves later with fewer.
- If the ship would still be at its place when another is booked to berth there, or within the clearance, the correction gets 409 `no_room`. A planner can record that count by taking an option for it.
- It also gets `no_room` if the ship couldn't finish within 30 days of its berthing.
- Sending the count that it already has changes nothing. Once the stay has begun, that's refused like any other count.
- Any other count makes an option that shows the ship stale. If a later correction puts the booking back just as it was, that option can be taken again.

**Late ships**
- Nobody confirms berthing or leaving. A planner who reschedules or cancels a stay that has begun is saying that the ship isn't there, so its hours so far are forgotten and its place is freed, even if it's really alongside.
- A place is free from the booked departure, even if the count turns out too low once the ship has berthed.
- The new arrival may also be earlier than the booked one, so that a wrong estimate can be corrected.
- A ship can be rescheduled until 72 hours after its booked departure, and gets 409 `departed` from then on. Rescheduling a stay that has ended says that the ship never came, so that stay is forgotten, even in the plan for past hours. The booking keeps its id, its agent and `firm`.
- If the quay has changed so that a missed ship's place is too shallow or past its end, only `move` can be offered.
- With `moves`, every option is worked out for that count, and taking one saves it. Like any reschedule, that forgets the hours that the ship has had. Leaving `moves` out, empty or null means the booked count. An option is stale for any count but the one that it was listed for.
- `wait` keeps the ship's place. An option that isn't possible is left out, so the list can be empty.
- `move` takes the best of the other places that count, with the usual ties. A place counts if the ship would leave sooner there than by waiting, if there's no `wait`, or if it shares no meter with the booked place. Their ends may touch.
- `borrow` keeps the place too, and is offered only if it beats waiting. One neighbor gives up a fixed number of cranes in its booked hours, while the late ship is alongside. It then stays on to make them up, and has to finish before its own place is needed.
- The planner alone decides on a loan, and nobody is notified.
- A lender keeps at least one crane until it has finished, unless the hour was booked as idle or third ships leave it none.
- A loan is offered only if both ships would leave within 30 days of the late ship's first hour.
- A loan is left out if its lender would leave later than rule 5 allows, or if another that's allowed is as good for both ships. The search doesn't try slowing the late ship to keep a lender within those 24 hours.
- Up to eight neighbors that aren't firm are tried as lenders. One whose loans would all break its promise still counts among the eight.

**Pushing**
- One ship follows another if it's booked to berth later, their places are too close for both to be in port, it isn't firm, and its stay hasn't begun.
- `push` keeps the late ship's place, and plans it as for `wait`, as if its followers weren't there. Each follower that would then be in port with it is pushed, and its old stay is forgotten.
- Pushed ships are planned one at a time, by booked berthing and then nearest the quay's start. Each keeps its place and is ready at its booked berthing, from which its 30 days count. It's planned as for `wait`, around the ships already planned, as if its own followers weren't there, so it may push them in turn. No other ship changes, not even its cranes.
- A pushed ship takes the cranes that are free now, so it may leave as soon as it was booked to, or sooner.
- `push` is listed last, and only if the late ship leaves sooner than by waiting, or there's no `wait`. It's left out if a ship can't be planned, if it would push more than 20 ships, or if it would break a promise.
- An agent isn't told which ship pushed theirs.

**Promises and firm bookings**
- A booking's promise is the departure that it got when booked, or when last rescheduled as the late ship, shifted by any corrections since. One that was saved before there were promises is promised the departure that it had then.
- The hours that a ship has lost to a push or a loan still count after a correction, even if that wins them back. So a promise can be earlier than the ship's berthing, or even its arrival.
- A booking isn't firm until a planner says so, which changes nothing else about it.
- `firm` only protects a booking from other ships. It can be canceled, and stays firm when it's rescheduled or corrected, so its agent can stretch it to 30 days without a planner.
- Setting or clearing `firm` counts as a change to that ship, so an option that shows it goes stale, even if it's the late ship.

**The quay and accounts**
- A change to the quay is refused while a booking depends on the old one: that is, if a stay that hasn't ended would become unsafe. The message has the id of one such booking. Of two that would clash, it's the one that berths later, or either if they berth together.
- All of such a stay's hours are checked, so a crane can't be taken away while a ship that it has worked is still in port.
- The plan can't be shown for hours before the quay was last described, even if that changed nothing.
- There's one crane rate, which also applies to the hours that an open stay has already had. A higher one takes no crane hours from a ship until that ship is itself rescheduled, pushed or given another count. A lower one plans no ship again, so each that it would leave short has to be canceled first, or have its count raised for the time being.
- An agent can tell from the stay that they're given or refused, by booking or correcting, which space and cranes are taken, but not by whom.
- An agent can cancel until the stay begins, and a planner until it ends. A canceled booking is deleted.
- An admin is never removed. One who leaves keeps full control, unless they hand over their password to be changed.
- Whoever is set back keeps their bookings, which a planner can cancel. Anyone whom they let in keeps their role.
- Someone can join under a name that looks like another's, such as `ann` with a Cyrillic first letter, and the name is all that a planner has to go on.
- In a change of password, a wrong old one gets 403, a new one that joining would refuse gets 400, and neither changes anything. The new one may be the same as the old, which just ends the tokens.
- There's no password reset, so whoever has a leaked password can change it first. Its owner then has to join under a new name and have the old account set to `pending`, and its bookings stay with it.
- A password has at least 8 characters and at most 4,096 bytes, and can't be a common one or the account's name.
- After ten wrong old passwords, an account gets one try every 30 seconds, whichever of its tokens is used. One that comes sooner waits or gets 429.

**Sizes**
- A quay has up to 5,000 m, 100 sections, 100 cranes and 100 m of depth, and a crane makes up to 1,000 moves an hour.
- A ship has 1 to 1,000,000 moves, and a name of up to 100 characters that isn't blank. An account can't book while it has 2,000 bookings that haven't ended, but its missed ships can still be rescheduled.
- Agents are let in by a planner and trusted, so there's no quota of hours and no least length. One agent can fill the quay for a year, until a planner cancels each booking.
