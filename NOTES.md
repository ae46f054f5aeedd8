# Notes

## Open questions
- **Who confirms that a ship has really berthed or left?** The spec has no such step, so the service knows only what's booked. It trusts a planner who reports a ship late after its booked berthing time, and it can't record a ship that overstays.
- **Are there tides?** The spec gives none, so each part of the quay has one depth. Enter the depth at the lowest tide.
- **Does a crane lose time when it travels?** It's taken to change ships on the hour at no cost, so the crane rate should allow for that.
- **Does a neighbor have to agree to lend cranes?** Here the planner decides alone, and the neighbor's agent isn't notified. They see the later departure when they next read their booking.

## Rules that must always hold
1. Ships in port together never overlap or lose their clearance.
2. Every ship lies along the quay, in water that's deep enough for its whole length.
3. Cranes keep their order along the rail, and none works two ships in the same hour.
4. The crane hours booked for a ship cover all its container moves.
5. Nobody else's ship changes my booking, unless a planner borrows my cranes. Even then I keep my place, my berthing time and the hours that have begun.
6. No other agent can see or change my bookings.
7. A booking that was confirmed is never lost.
