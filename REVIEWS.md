# Reviews

## 9 January 2027, at 5d8ed7c (late cancellations)

**No bug found.** Six things that could hurt a user are listed below, for the owner to decide.

### What I tried
- A separate model, written from README.md's rules, against the built server: 318 random histories of
  150 steps, with requests, retries, cancellations, outages, make-ups, new policies and kills. Every
  slot, bump count, charge, owed minute and institution's total agreed. The clock only ran in real time.
- 24 calls as five kinds of caller, from a stranger to the institution's manager. Operators dismissing
  each other and themselves. Odd names, times from year 0 to 9999, mistyped fields, and foreign cursors.
- 16 callers at once, for one slot, one cancellation, one debt and one idempotency key. Logins racing a
  change of password. A repeat after a kill, data from the first release, and README.md's example.
- On a simulated clock, fading over 438 days, and setting the clock back.
- Speed. An outage over 200,000 late cancellations took 7.6 s of the 10 s allowed, on a busy machine.
  Handing a fragmented month to 30,000 waiting requests took 1.9 s.

### For the owner to decide
Each was seen with the default policy and equal shares, unless it says otherwise. Each follows the rules
as they're written. The worst is first.

1. **An outage can move a distant booking to where canceling it is charged.** Optics asks for 600
   minutes at any time in three weeks, and gets day 20. Tomorrow then comes free. An operator records a
   one-minute outage on day 20, and withdraws it at once. The booking is now tomorrow, 19 days early, and
   stays there. Canceling it costs 300 minutes. Should a team be able to decline, for free, a protected
   time that the service chose? The same goes for bookings from the waiting list.
2. **A team can hide its bookings for long enough to win a bump.** North has 240 booked minutes, with an
   hour that's 48 hours and a minute away. South has a whole day booked a month ahead, so its request
   for that hour waits. South cancels the day for free, retries, wins, and books the same day again. A
   minute later the hour is protected, and north can't take it back. South has 1,500 minutes to north's
   180, and north's notice says that south had 60. It needs nobody to be waiting for that day.
3. **A friendly institution can make a booking safe from everyone else, at no cost.** North holds an
   hour on day 20. South (100 shares) asks for 5 minutes of it and cancels, twice. North is booked again
   each time, and has no outside bumps left. East (1,000,000 shares, no use) then asks for the hour, and
   waits. NOTES.md says that a bump counts even if the winner cancels.
4. **A later outage wipes out a charge, with no notice.** This is NOTES.md's open question. Optics
   cancels 10:00–12:00 tomorrow, and is charged 60. Ions books that time, and an outage then covers it.
   Optics's `charged_minutes` becomes 0, though the ticket says that the charge stays.
5. **Setting the machine's clock back lets a team cancel a session that it has had.** Optics loses an
   hour to an outage, and runs another at 12:00–13:00. Its make-up for 12:00 expires, and at 14:00 it
   books a new one. The clock goes back to 11:00. Both make-ups are live, so `owed_minutes` is -60, and
   canceling the session that ran cuts its use from 60 to 30. README.md named only the make-ups.
6. **Two gaps that the owner has already accepted still show.** A split can win minutes in one handout:
   with two hours free, north and south ended on 120 minutes each without a split, and on 180 and 60 with
   one, since north's turn went to its longer request. And lowering `protected_hours` to 1 let a booking
   for tomorrow, which had shown `is_protected`, be displaced.
