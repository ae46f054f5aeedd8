# Notes

## Open questions
- **Who confirms that a ship has really berthed or left?** The spec has no such step, so the service knows only what's booked. It trusts a planner who reschedules or cancels a stay that has begun: the hours so far are forgotten, and the place goes to the next ship that asks. It can't record a ship that overstays. A step that confirms berthing and leaving would close both gaps.
- **Should a ship that has missed its whole stay still get options?** Once its booked departure has passed, it counts as having left, and its agent has to book again. For a short call, an hour's delay is enough. Allowing it would mean changing stays that have ended (rule 7).
- **How does a planner lose access?** Today they can't. Nobody can demote a planner or change a password, so one who leaves, or was appointed by mistake, keeps full control. The alternative is a role above planner.
- **What should happen when a crane breaks down or the water silts up?** The change is refused while any booking in the next year depends on the old quay, and new ships are still booked on the old one meanwhile. The planner has to cancel or reschedule those ships one at a time, and can't say where they go. The alternative is to accept the change and replan them.
- **Should one agent be able to take the whole quay?** The only limit is 2,000 open bookings, so a dozen huge ones close it for a year, until a planner cancels them. Ships may also be 1 m long, and thousands of those in port together could make a change too slow to be saved. The alternative is a quota of crane hours, and a least length.
- **Should `move` mean a different berth?** It's the best other place, which is often a meter or two from the booked one and no better than waiting. It could instead need a place clear of the old one, or one that the planner names.
- **Are there tides?** The spec gives none, so each part of the quay has one depth. Enter the depth at the lowest tide.
- **Does a crane lose time when it travels?** It's taken to change ships on the hour at no cost, so the crane rate should allow for that.
- **Does a new crane rate apply to hours that have been worked?** One rate is stored. A lower one is refused unless every open stay's hours, past ones too, cover its moves at that rate. A higher one takes no crane hours from a ship, not even a lender, until that ship is itself rescheduled.
- **Does a neighbor have to agree to lend cranes?** Here the planner decides alone, and the neighbor's agent isn't notified. They see the later departure when they next read their booking. A loan may cost the lender many more hours than it saves the late ship.
- **Can the machine's clock be trusted?** If it runs fast, ships that are still to come count as gone, so a change to the quay isn't checked against them. After it's set back, booking ids count up until it catches up, which lets an agent estimate how many others have booked.

## Rules that must always hold
1. Ships in port together never overlap or lose their clearance.
2. Every ship lies along the quay, in water that's deep enough for its whole length.
3. Cranes keep their order along the rail, and none works two ships in the same hour.
4. The crane hours booked for a ship cover all its container moves.
5. Nobody else's ship changes my booking, unless a planner borrows my cranes. Even then I keep my place, my berthing time and the hours that have begun, and I get back every crane hour.
6. No other agent can see or change my bookings.
7. A booking that was confirmed is never lost. It keeps its agent and its ship, and never changes once its stay has ended.
8. No ship is booked to berth before it arrives, or in an hour that has begun.
9. Describing the quay changes no booking, and takes effect from the present hour. Its cranes always fit on its rail.
10. A planner who takes an option gets what it showed, for both ships, or is refused.

## Other rules
**Time**
- The quay is planned in whole hours. A ship can berth at the first full hour from its arrival, and another can take its place in the hour that it leaves.
- An arrival is refused if that first hour has already begun, or if it's more than 366 days away.
- A ship is refused if it couldn't leave within 30 days of that hour.
- If the clock is set back, the hours before the quay was last described still count as over. So if it was described by a clock that ran fast, describe it again once the clock is right, which checks the booked ships anew.

**Places and cranes**
- Bookings are first come, first served. A booked ship doesn't gain cranes or leave sooner when a neighbor cancels.
- Among stays that leave equally soon, the earlier berthing wins, then the shallower water, and then the place nearer the quay's start.
- The clearance applies between ships, and not at the quay's ends.
- A ship takes every free crane that fits over it, and in its last hour only as many as it needs. All cranes work at the same rate.
- Cranes keep their spacing even when idle, so a crane can't serve a ship unless those on each side of it have room on the rail.
- A ship waits at anchor until it has a crane. Once berthed, it may lie idle for some hours.

**Late ships**
- The new arrival may also be earlier than the booked one, so that a wrong estimate can be corrected. A stay whose departure time has passed can't be rescheduled or canceled.
- `wait` keeps the ship's place, and `move` takes the best of the other places, even if that is no better or only a meter away. An option that isn't possible is left out, so the list can be empty.
- `borrow` keeps the place too, and is offered only if it beats waiting. One neighbor gives up a fixed number of cranes in its booked hours, while the late ship is alongside. It then stays on to make them up, and has to finish before its own place is needed.
- A lender keeps at least one crane until it has finished, unless the hour was booked as idle or third ships leave it none.
- A loan is offered only if both ships would leave within 30 days of the late ship's first hour.
- Up to eight neighbors are tried as lenders. A loan is left out if another is as good for both ships.

**The quay and accounts**
- A change to the quay is refused if a stay that hasn't ended would become unsafe. Stays that have ended are kept as they were, but the plan can't be shown for hours before the change.
- An agent can tell from the stay that they're given which space and cranes are taken, but not by whom.
- An agent can cancel until the stay begins, and a planner until it ends. A canceled booking is deleted.
- A planner can't change another planner's role. An agent who's set back to `pending` keeps their bookings, which a planner can cancel.

**Sizes**
- A quay has up to 5,000 m, 100 sections, 100 cranes and 100 m of depth, and a crane makes up to 1,000 moves an hour.
- A ship has 1 to 1,000,000 moves, and a name of up to 100 characters. An account has up to 2,000 bookings that haven't ended.
