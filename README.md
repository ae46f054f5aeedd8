# Quay Space and Cranes

This is an HTTP service that books ships along a continuous quay. A shipping agent gives a ship's arrival time, length, depth and count of container moves. The service picks the place and the hourly cranes that let it leave soonest, using only what the ships already booked leave free.

When a ship is late, a planner compares its options and takes one. It can `wait` for its place, `move` to another, `borrow` a neighbor's cranes, or `push` back the ships that follow it. Every booking has a promised departure, and no loan or push makes another ship leave more than 24 hours after that. A booking that a planner has made `firm` is never pushed and never lends.

## Running it

Build the server, and start it with an admin and a first planner:

    stet build
    ADMIN_NAME=ada ADMIN_PASSWORD='another long password' \
      PLANNER_NAME=pat PLANNER_PASSWORD='a long password' tmp/main

In another shell, define two helpers. `api` sends a request with someone's token, and `first` picks a field out of a reply. The ships will arrive in two days.

    api() { curl -sS -w '\n' -H "Authorization: Bearer $1" -H 'Content-Type: application/json' "127.0.0.1:8080$2" "${@:3}"; }
    first() { grep -o "\"$1\":\"[^\"]*" | head -n 1 | cut -d '"' -f 4; }
    day=$(date -d '+2 days' +%F)

Pat, the planner, signs in and describes the quay:

    pat=$(curl -sS 127.0.0.1:8080/login -d 'name=pat&password=a+long+password' | first token)
    api $pat /quay -X PUT -d '{"sections": [{"to_m": 400, "depth_cm": 1200}, {"to_m": 1000, "depth_cm": 1800}],
      "clearance_m": 20, "under_keel_cm": 100, "cranes": 12, "crane_spacing_m": 50, "moves_per_crane_hour": 30}'

Ann joins. She can't book until Pat finds her among the members, and lets her in as an agent:

    ann=$(curl -sS 127.0.0.1:8080/join -d 'name=ann&password=her+own+password' | first token)
    ann_id=$(api $pat /members | grep -o '"id":"[^"]*","name":"ann"' | first id)
    api $pat /members/$ann_id/role -X PUT -d '{"role": "agent"}'

Ann books two ships. Kestrel gets 06:00 to 08:00, and Meridian 08:00 to 18:00:

    kestrel=$(api $ann /bookings -d '{"ship": "Kestrel", "arrives": "'$day'T06:00:00+08:00", "length_m": 300, "depth_cm": 900, "moves": 360}' | first id)
    api $ann /bookings -d '{"ship": "Meridian", "arrives": "'$day'T08:00:00+08:00", "length_m": 450, "depth_cm": 1500, "moves": 3000}'

Kestrel will be four hours late, so Pat compares its options and takes the loan. With four of Meridian's cranes, Kestrel leaves four hours sooner than by waiting, and Meridian leaves one hour later:

    options=$(api $pat "/bookings/$kestrel/options?arrives=${day}T10:00:00%2B08:00")
    echo "$options"
    loan=$(echo "$options" | grep -o '"id":"[^"]*","kind":"borrow"' | first id)
    api $pat /bookings/$kestrel/reschedule -d '{"arrives": "'$day'T10:00:00+08:00", "option": "'$loan'"}'

Pat sees where each ship and crane will be at 10:00, and Ann sees her new times:

    api $pat "/quay/plan?at=${day}T10:00:00%2B08:00"
    api $ann /bookings

## Settings and data

- The server listens on `HOST` and `PORT` (127.0.0.1:8080), and keeps its data in the folder `DATA` (data/).
- The admin's or the planner's pair of settings can be left out. Each adds an account only under a name that's new, and never changes an existing one.
- If the data folder is empty or missing, the server starts with no bookings and only logs a warning. Once you have data, set `DATA_THERE=1`, which stops such a start.
- `GET /healthz` doesn't cover saving, so it gives 200 even while nothing can be saved.
- Data from an older build opens as it is. Back it up first, since that build may not open it afterward. Older builds let planners appoint each other, so look through `GET /members` for any who shouldn't be one.

## Routes

A planner can do all that an agent can, and an admin all that a planner can.

| Route | Who | What it does |
|-|-|-|
| `POST /join`, `/login` | anyone | Takes a `name` and `password`, and gives a bearer `token`. `POST /logout` ends it. Whoever joins is `pending`. |
| `POST /password` | anyone signed in | Takes an `old_password` and a `new_password`, and gives a new `token`. The account's earlier tokens stop working. |
| `GET /members` | planner | Lists the accounts. |
| `PUT /members/:id/role` | planner | Sets a `role`: `pending`, `agent` or `planner`. Only an admin can make a planner or set one back. |
| `GET /quay`, `PUT /quay` | agent, planner | Shows or describes the quay. Each section runs from the end of the one before. |
| `GET /quay/plan?at=` | planner | Shows where each ship and crane is in an hour, by default this one. |
| `POST /bookings` | agent | Books a ship. An `Idempotency-Key` header makes a retry safe, and lasts a day. After that, the same request books a second ship. |
| `GET /bookings?departs_after=` | agent | Lists your bookings, or all for a planner. By default, it lists those that haven't left. |
| `GET`, `DELETE /bookings/:id` | its agent, planner | Shows a booking with its cranes for each hour, or cancels it. |
| `PUT /bookings/:id/moves` | its agent, planner | Corrects `moves`, until the stay begins. The ship keeps its place and berthing time, and its cranes are planned again. |
| `PUT /bookings/:id/firm` | planner | Sets `firm` to `true` or `false`, until the stay has ended. |
| `GET /bookings/:id/options?arrives=&moves=` | planner | Lists the options for a new arrival and an optional new count, and changes nothing. Beside the `late_ship`, a loan shows its `lender`, and a push the ships that are `pushed`. |
| `POST /bookings/:id/reschedule` | planner | Takes an `option` by its id, with the same `arrives` and `moves`. It's refused if that option has changed. |

Times are RFC 3339 with an offset, and come back in Singapore time. A list with more pages has a `next`, to send as `?from=`. An error is `{"error": CODE, "message": …}`. NOTES.md has the finer rules and the limits.

## What's proved and what's only tested

`stet prove` checks the proofs, and `stet test --scripts` runs the tests. The proofs trust the store's library and the clock, and those about the whole schedule start from an empty store. They're about what's booked, since the service never learns where a ship really is.

The search for a stay isn't proved. Instead, every change is checked as it's saved, and it's **proved** that no route gets around those checks, and that these always hold:

- Ships keep their clearance and lie along the quay in deep enough water. Their cranes exist, keep their order, work one ship at a time and cover all its moves. Stays that ended before the quay was last described are only proved not to overlap or have their cranes out of order.
- No ship is booked to berth before it arrives, or in an hour that has begun.
- A booking keeps its agent and its ship's name and size. A stay that has ended changes only by being rescheduled within 72 hours, and describing the quay changes no booking.
- When a request changes several bookings, all but one only lend cranes or are pushed. Those aren't firm, keep their place, count and promise, and leave at most 24 hours after that promise.
- A count changes only by a reschedule, or by a correction before the stay begins, which changes no other booking.

These are **proved** too:

- Taking an option saves the stays that it holds, and changes no other booking. Asking for options is refused from 72 hours after the booked departure.
- Only a booking's agent or a planner corrects it, and a refused correction changes nothing.
- The plan shows every crane in order and properly spaced, and each working one over its ship.
- Looking up or listing bookings gives an agent only their own.
- No route changes a role to `admin`, and only an admin changes one to `planner`.

It's **checked on every change, but not proved,** that only a planner changes the quay or someone else's booking, reschedules a ship, sets or clears `firm`, or cancels a stay that has begun.

The rest is **only tested**, including these:

- Valid requests are accepted, each route acts on what it was asked, and its reply shows the result. After random mixes of requests, a separate observer checks rules 1 to 5 and 15 of NOTES.md from the replies alone.
- The right options are offered, and a planner gets the one that they chose, as it was shown.
- New stays, corrections, moves and pushes are planned as NOTES.md says. They're compared with slow, plain searches, though those for moves and pushes share the code that plans a ship at one place.
- Roles and passwords keep people out, and replies give away no more than which space and cranes are taken.
- Confirmed changes survive crashes, power cuts, a full disk and races, and an option changes all of its ships or none.
- The largest quay, stays and counts work in the built program, and options are found in time among 2,000 ships.
