# Reviews

## 2027-01-09, at 6a5b540 (after correcting a count of moves)

**No bug found.**

### What I tried
In the built program, unless it says otherwise:
- About 148,000 random bookings, corrections, reschedules, cancellations and changes of `firm` or the crane rate, on 2,470 small quays. A separate brute-force model agreed with every booking, correction, `wait` and `move`, and with the late ship's stay in every `push` on offer. Each option that was taken, including 7,700 pushes and 1,450 loans, did what it showed, changed no other booking and left a safe schedule.
- Odd counts, bodies, ids, cursors, times and ship names. Strangers, `pending` accounts and other agents. Repeats with an `Idempotency-Key`, also after a restart and with a 320 KB reply. An option that went stale in just one hour of a 300-hour stay.
- Seven callers correcting and rescheduling at once, with the server killed six times. No confirmed count was lost, and no ships clashed.
- Data from before there were promises, a second server on the same folder (refused), and an `ADMIN_NAME` that a stranger had taken (not promoted). With the journal cut short, it refuses to start if it had stopped cleanly. If it had been killed, it logs the torn end and starts with what's left.
- A year of 3,500 ships on the largest quay, where no booking or search for options took over 50 ms. With 922 ships in port at once, a quay change and a search for options each took under 0.2 s.
- On the tests' simulated clock: correcting and rescheduling during a stay and after it, and the plan for past hours.

### For the owner to decide
These all follow the ticket or NOTES.md, but could hurt a user. I saw each on README.md's quay, unless it says otherwise.

1. **A true count can be refused, and then there's no remedy for it.** Book two 600 m ships, A with 720 moves at 06:00 and B with 3,600 at 08:00. Correcting A to 721 gets 409 `no_room`. A keeps 720, so its cranes don't cover the real work, no planner is told, and its options are still worked out for 720. On the busy year above, 97 of 500 corrections by +10% were refused. Should a planner be offered a move or a push for the new count? This is NOTES.md's open question.
2. **A ship that's still there can lose its place.** At 06:30, reschedule Kestrel, which berthed at 06:00, to 10:00. The next booking gets its place from 07:00, and nothing asks whether Kestrel is alongside. Likewise, a count that turns out too low after berthing gets 409 `berthed`, and the place is free from the old departure. Should berthing and leaving be confirmed?
3. **A loan can break a promise by any amount.** Book a 300 m ship with 12,600 moves, and Meridian with 24,000 for the hour that it leaves. Make the first 60 hours late, and take its first `borrow`. Meridian leaves 30 hours after its promise, and its agent isn't notified. Should loans have the 24-hour limit that pushes have?
4. **An agent can stretch a firm booking to 30 days.** Meridian is made firm with 3,000 moves, for 10 hours. Its agent corrects it to 216,000. It's still firm, holds the deep berth and ten cranes for 30 days, and the next deep ship gets `no_room`. Should a large rise need a planner?
5. **A promise can come before the berthing.** With A and B as in 1, push for A's arrival at 16:00, and correct B to 360 moves. B lies there from 18:00 to 19:00, and its agent sees `promised_departs` 09:00. Should the lost hours be shown separately?
6. **Slower cranes can't be recorded.** With only Kestrel booked, lowering the rate from 30 to 29 gets 409 `quay_in_use`. Each ship without slack has to be canceled first, or have its count raised and put back afterward. Should a planner be able to have them planned again?
7. **Sending the same quay again hides the past.** After a `PUT /quay` that changes nothing, `GET /quay/plan` for an earlier hour gets `in_the_past`, though it worked just before. Should an unchanged quay keep those hours?
8. **Whoever has a leaked password can keep the account.** Once they change it, the owner's token and password both get 401. Nobody can reset it or hand over its bookings, and an admin's account can't even be set back. Should there be a reset?

## 2027-01-09, at 8ec9723 (a second look, where the first didn't)

**No bug found.**

### What I tried
All in the built program:
- **Time passing.** About 170,000 random steps on 143 small quays, with the server's wall clock moved from outside to each side of an hour's start, 3,900 changes to the quay and 286 kills. The ship had already berthed in 5,400 reschedules, and the lender in 318 loans. A separate model agreed with every booking, correction, `wait`, cancellation, list and refused quay, and with the plan's ships and working cranes. The schedule stayed safe.
- **Options that might be missing.** That model also worked out every ship of every push, and loans from all neighbors, in 62,000 requests for options. The pushes all matched. Two searches missed a loan, and both had nine neighbors, of which NOTES.md says that eight are tried.
- **Several cores and accounts.** A count or a role that was changed on one connection showed at once on all twelve. A former planner's repeat of an `Idempotency-Key` is refused. I also tried 424 members in pages, look-alike names, wrong passwords and a token after 30 days.
- **The data folder.** It works through a link, and a second server by the real path is refused. Removing, renaming or replacing it while in use soon makes writes get 503. Emptying the journal in use, or copying an old one over it, can lose writes that are then confirmed, but the next start refuses it as damaged. Nothing was lost in 12,000 corrections of month-long stays with four kills.
- **Size and odd times.** Finding or taking a loan beside eight ships of 100 cranes in turn, with 685 ships in port, took at most 0.15 s. I also tried the years 0 and 9999, a leap second, and a quay described by a fast clock.

### For the owner to decide
These are in addition to the eight above. I saw each on README.md's quay.

9. **A ship that's later than its stay is long drops out.** Kestrel is booked from 06:00 to 08:00. If the planner first asks at 08:00, its options get 409 `departed`, and the plan shows for good that it was there. If the planner books it again, the booking is the planner's, and its agent gets 404. Should a missed stay be open to rescheduling, or a planner be able to book for an agent?
10. **A later ship can take the turn of one that's waiting at anchor.** Book two 600 m ships, A with 3,600 moves at 06:00 and B with 720 at 07:00, and cancel A at 08:30. B stays booked for 16:00, and a new ship gets 09:00. Options for B's true arrival get `in_the_past`, so a planner can bring it in only by overwriting that arrival. Should a past arrival be allowed when rescheduling?
11. **Setting a planner back doesn't shut them out.** A planner joins under a second name and makes that a planner. After the admin sets the first account back, the second still cancels other people's bookings. `GET /members` doesn't show who appointed whom. Should only an admin appoint planners?
12. **A stranger can join under a name that looks like an agent's.** With `ann` taken, `аnn` with a Cyrillic first letter is accepted. The name is all that a planner has to go on when letting someone in. Should such names be refused?
13. **One agent can close the quay for a year.** Thirteen bookings of 1,000 m and 259,200 moves, 30 days apart, give everyone else `no_room`. Setting that agent to `pending` frees nothing until each is canceled. Should there be a quota of hours?
14. **A retry after a day books the ship twice.** The same request and `Idempotency-Key` gave the first booking after 23 hours, and a second one after 25. README.md gives no limit. Is a day enough?
15. **A crane can't be taken away because of an hour that's over.** A 600 m ship with 390 moves has all 12 cranes at 06:00, and only crane 4 at 07:00. At 07:30, describing the quay with 11 cranes gets 409 `quay_in_use`, though nothing still needs crane 12. Should only the hours to come be checked?
16. **`/healthz` says 200 while nothing can be saved.** With the data folder removed, each booking gets 503, and a monitor wouldn't notice. A restart then begins with no bookings and only logs a warning, unless `DATA_THERE=1` is set, which README.md doesn't mention. Should the check cover saving?
