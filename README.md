# Quay Space and Cranes

An HTTP service that books ships along a continuous quay. An agent gives a ship's arrival time, length, depth and container moves. The service picks the place and the hourly cranes that let it leave soonest, using only what the ships already booked leave free. When a ship is late, a planner compares waiting, moving, borrowing a neighbor's cranes and pushing back the ships that follow it.

## Running it

    stet build
    ADMIN_NAME=ada ADMIN_PASSWORD='another long password' \
      PLANNER_NAME=pat PLANNER_PASSWORD='a long password' tmp/main

Those settings add an admin and the first planner, and either pair can be left out. Each is added once, and needs a name that nobody else has taken. The server listens on `HOST` and `PORT` (127.0.0.1:8080), and keeps its data in the folder `DATA` (data/). In another shell, describe the quay and book two ships:

    api() { curl -sS -H "Authorization: Bearer $token" -H 'Content-Type: application/json' "127.0.0.1:8080$@"; }
    first() { grep -o "\"$1\":\"[^\"]*" | head -n 1 | cut -d '"' -f 4; }
    day=$(date -d '+2 days' +%F)

    token=$(curl -sS 127.0.0.1:8080/login -d 'name=pat&password=a+long+password' | first token)
    api /quay -X PUT -d '{"sections": [{"to_m": 400, "depth_cm": 1200}, {"to_m": 1000, "depth_cm": 1800}],
      "clearance_m": 20, "under_keel_cm": 100, "cranes": 12, "crane_spacing_m": 50, "moves_per_crane_hour": 30}'

    late=$(api /bookings -d '{"ship": "Kestrel", "arrives": "'$day'T06:00:00+08:00", "length_m": 300, "depth_cm": 900, "moves": 360}' | first id)
    api /bookings -d '{"ship": "Meridian", "arrives": "'$day'T08:00:00+08:00", "length_m": 450, "depth_cm": 1500, "moves": 3000}'

Kestrel will be four hours late. Compare the options, and take the last one. It borrows four cranes, so Kestrel leaves four hours sooner than by waiting, and Meridian one hour later.

    api "/bookings/$late/options?arrives=${day}T10:00:00%2B08:00"
    option=$(api "/bookings/$late/options?arrives=${day}T10:00:00%2B08:00" | grep -o '"id":"[^"]*","kind":"borrow"' | first id)
    api /bookings/$late/reschedule -d '{"arrives": "'$day'T10:00:00+08:00", "option": "'$option'"}'
    api "/quay/plan?at=${day}T10:00:00%2B08:00"

A ship that has missed its whole stay can still be rescheduled, until 72 hours after its booked departure. That says that it never came, so its old stay is forgotten. A ship that's waiting at anchor can be given its true arrival, up to 30 days ago, and is then planned from the first hour that hasn't begun.

Every booking shows `promised_departs`, and no loan or push makes another ship leave more than 24 hours after that. A booking that a planner has made `firm` is never pushed and never lends.

Until a stay begins, its agent or a planner can correct the count of moves. The ship keeps its place and berthing time, its cranes are planned again, and its promise shifts with its departure. That gets 409 `no_room` if it couldn't finish before another ship needs the place, or within 30 days of berthing.

    api /bookings/$late/moves -X PUT -d '{"moves": 180}'

To record a count that's refused, a planner adds `moves` to the request for options, and to the reschedule. Every option is then worked out for that count. Like any reschedule, that plans the whole stay again, and forgets any hours that the ship has had.

Only an admin or the settings can add a planner. Planners could once appoint each other, and those keep their role, so look through `GET /members` for any that shouldn't.

`GET /healthz` doesn't cover saving, so it gives 200 even while nothing can be saved. If the data folder is empty or missing, the server starts with no bookings and only logs a warning. Once there's data, set `DATA_THERE=1`, which stops such a start.

Data from before there were promises opens as it is. Back it up first, since an older build can't open it afterward.

## Routes

| Route | Who | What it does |
|-|-|-|
| `POST /join`, `/login` | anyone | Takes a `name` and `password`, and gives a bearer `token`. `POST /logout` ends it. Whoever joins is `pending`. |
| `POST /password` | anyone signed in | Takes an `old_password` and a `new_password`, and gives a new `token`. The account's earlier tokens stop working. |
| `GET /members` | planner | Lists the accounts. |
| `PUT /members/:id/role` | planner | Sets a `role`: `pending`, `agent` or `planner`. A planner can do all that an agent can, and an `admin` all that a planner can. Only an admin can make a planner or set one back, and no request makes or changes an admin. |
| `GET /quay`, `PUT /quay` | agent, planner | Shows or describes the quay. Each section runs from the end of the one before. |
| `GET /quay/plan?at=` | planner | Shows where each ship and crane is in an hour, by default this one. |
| `POST /bookings` | agent | Books a ship. An `Idempotency-Key` header makes a retry safe for a day. After that, the same request books a second ship. |
| `GET /bookings?departs_after=` | agent | Lists your bookings, or all for a planner. By default, those that haven't left. |
| `GET`, `DELETE /bookings/:id` | its agent, planner | Shows a booking with its cranes for each hour, or cancels it. |
| `PUT /bookings/:id/moves` | its agent, planner | Corrects `moves`, until the stay begins. Sending the count that it has changes nothing. |
| `PUT /bookings/:id/firm` | planner | Sets `firm` to `true` or `false`, until the stay has ended. |
| `GET /bookings/:id/options?arrives=&moves=` | planner | Lists the `wait`, `move`, `borrow` and `push` options for a new arrival and an optional new count, until 72 hours after the booked departure, and changes nothing. Beside the `late_ship`, a loan shows its `lender`, and a push the ships that are `pushed`. |
| `POST /bookings/:id/reschedule` | planner | Takes an `option` by its id, with the same `arrives` and `moves`. It's refused if that option has changed. |

Times are RFC 3339 with an offset, and come back in Singapore time. A list with more pages has a `next`, to send as `?from=`. An error is `{"error": CODE, "message": …}`. NOTES.md has the finer rules and the limits.

## What's proved, checked and tested

The proofs trust the store's library and the machine's clock. Those about the whole schedule start from an empty store, and show that every change keeps them true. They're about what's booked: the service never learns where a ship really is.

All of them leave two things to the tests. One is that valid requests are accepted. The other is that each route acts on the caller, booking, count and time in the request, and that its reply shows the result.

**The schedule.** The search for a stay isn't proved. **Each stay is checked as it's saved,** and so is each change to the quay. It's **proved** that no route gets around those checks, and that they guarantee these rules:

- Ships in port together never overlap or lose their clearance.
- Every meter of a ship is along the quay, with its depth and the under-keel margin beneath it.
- No crane works two ships in an hour, and the cranes on different ships are in rail order.
- A ship's booked cranes exist, and their hours cover its moves at the quay's present rate.

Stays that had ended when the quay was last described aren't held to its new measurements. For those it's proved just that ships never overlap and that their cranes are in order.

**The plan.** It's **proved** that `GET /quay/plan` places every crane on the rail, idle ones too, in order and properly spaced. A working crane is shown with the booking that it works in that hour, and stands over that ship. An idle one is shown with no booking. The plan's list of ships is only tested.

**Changes.** These are checked on every change, and it's **proved** that no route breaks them, even for a planner:

- A ship is never booked to berth before it arrives, or in an hour that has begun.
- A booking keeps its agent and its ship's name and size.
- A stay that has ended is never removed, and changes only by being rescheduled, less than 72 hours later. It then gets a new stay in hours that haven't begun, is promised that departure, and keeps `firm`.
- A count of moves changes only by a reschedule or a correction. A reschedule gives the ship a stay in hours that haven't begun, and promises that departure. A correction comes before the stay begins, and changes no other booking. The booking keeps its arrival, its place, its berthing time and `firm`, and its promise shifts by as many hours as its departure.
- Any other new or changed promise is the departure that the booking has at that moment.
- If a request changes several bookings, all but one of them only lend cranes or are only pushed. Those aren't firm, and each keeps its arrival, its place, its count and its promise, and leaves at most 24 hours after that promise.
  - A lender also keeps its berthing time and the hours that have begun, and has no fewer crane hours.
  - A pushed ship's stay hadn't begun. It berths no sooner.
- Describing the quay changes no booking, and takes effect from the present hour.

Those rules don't stop a planner from rescheduling or canceling a stay that's under way, or rescheduling one that has just ended, which forgets it whether or not the ship came.

**Taking an option.** A planner gets the option that they chose, just as it was shown, or is refused. That's only tested. What's **proved** is that whichever option is taken:

- The late ship is saved with its new arrival and stay, and is promised that departure. Its `firm` doesn't change.
- Each other ship in the option is saved with the stay that the option has for it, and no other booking changes.
- Only `borrow` makes a ship lend, and only `push` pushes one.
- A lender or a pushed ship leaves at most 24 hours after its promise, however often it has been pushed or has lent before.
- No booking that's firm or has ended changes, unless it's the late ship's own.
- The late ship gets the count that was given, or else keeps its own. No other ship's count changes.

So taking an option loses no booking. The compiler checks that the only other route that could remove one is canceling. That it removes the right one is only tested.

**Corrections.** It's **proved** that only the booking's agent, a planner or an admin can correct a count, and only before the stay begins. A correction saves the new count, and changes no other booking. If it's refused, or the ship already has that count, no booking changes at all. That the crane hours cover the new count is checked as it's saved, like any stay's. Which cranes the ship gets, and which error a refusal gives, are only tested.

**Finding options.** It's **proved** that the search is refused just if the booked departure was 72 hours ago or more, or the arrival is over 30 days ago or over 366 days away. It's proved that the search for a `move` never picks the booked place. If there's a `wait`, the move either leaves sooner or shares no meter with that place. It's also proved that the search for a `push` keeps the late ship's place and pushes at most 20 ships. The rest is only tested: when each option is offered, that none keeps a place which no longer suits the ship, that `wait` and `borrow` keep the late ship's place, that `move` takes the best place, and which ships are pushed.

**Accounts.** It's **proved** that no route changes anyone's role to `admin`, and that none changes it to `planner` unless its caller is an admin. The compiler checks that the routes which change a role or a password can't save a booking, remove one or set `firm`. The rest, including the role that someone gets on joining, is up to the library that keeps the accounts, and is only tested.

**Privacy.** It's **proved** that looking up or listing bookings gives an agent only their own, and that nobody else's booking makes any difference to a lookup, even one that's refused. A list's pages and the other replies give away no more than which space and cranes are taken. That's only tested, by comparing runs with and without another agent's booking.

**Checked on every change, but not proved:** only a planner or an admin changes the quay or someone else's booking, reschedules a ship, sets or clears `firm`, or cancels a stay that has begun.

**Only tested:**

- A new booking leaves as soon as any safe stay could, and ties go as NOTES.md says. That's compared with a brute-force search on small quays.
- A corrected ship takes every crane that it safely can, is refused for lack of room only if it couldn't finish, and leaves no later with fewer moves. That's compared with trying every gang in each hour on small quays.
- Another count makes the options that show that ship stale, and an option can only be taken for the count that it was listed for.
- `move` is the best place that counts. That's compared with planning the ship at each place in turn.
- `push` plans the ships that NOTES.md says, in that order. That's compared with a plain model, which shares the code that plans one ship's wait.
- A loan that would break a promise crowds out no other. That's compared with asking each neighbor alone.
- A ship that has already arrived gets the options of one that arrives at the next full hour.
- Which options a late ship gets, that each is safe before it's taken, and that a lender keeps a crane until it has finished.
- Replies show what was saved. After random mixes of requests, a separate observer checks rules 1 to 5 and 15 of NOTES.md from the replies alone.
- Roles keep people out of the other routes, and someone who's `pending` out of all but signing in and out and changing their password.
- Only an admin sets a planner back, and nobody changes an admin's role. Someone who's set back loses a planner's powers at once, and a changed password ends the old one and its tokens. Both hold through restarts, races and faults.
- A refused change to the quay gives the id of a booking that's in its way.
- Confirmed bookings survive crashes, power cuts and a full disk, and a loan or a push changes all of its ships or none. A count is saved together with its cranes and its promise.
- A booking from before there were promises is promised its departure, and isn't firm.
- Requests that race don't get the same space, slip past a change to the quay, bring back a canceled ship, lose a correction, return a missed ship to water that has become too shallow, or push one that has just been made firm.
- The largest quay, the longest stays, a push of 20 of them, a correction or a reschedule to the largest count and a full quota work in the built program. Options are found in time among 2,000 ships in port.
