# Reviews

## 9 January 2027, at 5d8ed7c (late cancellations)

**No bug found.** Six things that could hurt a user are listed below, for the owner to decide.

### What I tried
- A separate model, written from README.md's rules, against the built server: 318 random histories of
  150 steps, with requests, retries, cancellations, outages, make-ups, new policies and kills. Every
  slot, bump count, charge, owed minute and institution's total agreed. The clock only ran in real time.
- 24 calls as five kinds of caller, from a stranger to the institution's manager. Operators dismissing
  each other and themselves. Odd names, times from year 0 to 9999, mistyped fields, and foreign cursors.
- 16 callers at once, for one slot, one cancellation, one debt and one idempotency key. Logins racing a
  change of password. A repeat after a kill, data from the first release, and README.md's example.
- On a simulated clock, fading over 438 days, and setting the clock back.
- Speed. An outage over 200,000 late cancellations took 7.6 s of the 10 s allowed, on a busy machine.
  Handing a fragmented month to 30,000 waiting requests took 1.9 s.

### For the owner to decide
Each was seen with the default policy and equal shares, unless it says otherwise. Each follows the rules
as they're written. The worst is first.

1. **An outage can move a distant booking to where canceling it is charged.** Optics asks for 600
   minutes at any time in three weeks, and gets day 20. Tomorrow then comes free. An operator records a
   one-minute outage on day 20, and withdraws it at once. The booking is now tomorrow, 19 days early, and
   stays there. Canceling it costs 300 minutes. Should a team be able to decline, for free, a protected
   time that the service chose? The same goes for bookings from the waiting list.
2. **A team can hide its bookings for long enough to win a bump.** North has 240 booked minutes, with an
   hour that's 48 hours and a minute away. South has a whole day booked a month ahead, so its request
   for that hour waits. South cancels the day for free, retries, wins, and books the same day again. A
   minute later the hour is protected, and north can't take it back. South has 1,500 minutes to north's
   180, and north's notice says that south had 60. It needs nobody to be waiting for that day.
3. **A friendly institution can make a booking safe from everyone else, at no cost.** North holds an
   hour on day 20. South (100 shares) asks for 5 minutes of it and cancels, twice. North is booked again
   each time, and has no outside bumps left. East (1,000,000 shares, no use) then asks for the hour, and
   waits. NOTES.md says that a bump counts even if the winner cancels.
4. **A later outage wipes out a charge, with no notice.** This is NOTES.md's open question. Optics
   cancels 10:00–12:00 tomorrow, and is charged 60. Ions books that time, and an outage then covers it.
   Optics's `charged_minutes` becomes 0, though the ticket says that the charge stays.
5. **Setting the machine's clock back lets a team cancel a session that it has had.** Optics loses an
   hour to an outage, and runs another at 12:00–13:00. Its make-up for 12:00 expires, and at 14:00 it
   books a new one. The clock goes back to 11:00. Both make-ups are live, so `owed_minutes` is -60, and
   canceling the session that ran cuts its use from 60 to 30. README.md named only the make-ups.
6. **Two gaps that the owner has already accepted still show.** A split can win minutes in one handout:
   with two hours free, north and south ended on 120 minutes each without a split, and on 180 and 60 with
   one, since north's turn went to its longer request. And lowering `protected_hours` to 1 let a booking
   for tomorrow, which had shown `is_protected`, be displaced.

## 9 January 2027, at cd381f4 (a second look, where the first didn't)

**One small bug,** where a reply isn't what README.md promises. I found none in the scheduling or the
saved data. Six more things are listed for the owner to decide.

### The bug
**A repeat of joining, logging in or logging out doesn't get the first reply.**
- **Input:** `POST /join` with `{"name":"zed","password":"a long password"}`, twice, with the same
  `idempotency-key` header.
- **Right answer:** the first reply again. README.md says that a write that repeats the header "gets the
  first reply, unless it changed a password".
- **What it did:** 200, and then 409 `taken`. So someone whose first reply was lost is told that the
  name is taken, though the account is theirs and they can log in. Likewise, a repeat of `POST /login`
  gets a new token, and one of `POST /logout` gets 401 in place of 204.

### What I tried
- Time passing. A new model of the rules, against the whole server on a simulated clock: 300 histories
  of 150 steps, covering about 6,500 days. The clock stopped at midnights, expiries and the edges of
  slots and of the protected period, and the server was killed 256 times. Sessions, notices, standings
  and the calendar agreed to the byte, notices' figures included. A slip that I put in the model was caught.
- Upgrades. 24 random histories went through some of the three earlier releases and then this one.
  Nothing saved had changed, and no later call got a 5xx. Each earlier release refused the newer data.
- The data folder: opened twice, reached through a link, replaced while in use, and with a limit on its
  files' size. No write that had been confirmed was lost. A journal that was emptied, removed or altered
  was refused, as was one cut in half after a clean stop. Cut in half after a kill, it started with the
  earlier half, and logged that it had removed a torn end.
- Paging each kind of list by 1, 7 and 200, with ties. Odd patches to the policy, time zones, and names
  that look alike or need escaping in a path.
- Speed, with 32,400 short outages among 97,000 bookings. The slowest change took 1.4 s, and a restart
  0.4 s. While one researcher retried on 200 connections, an operator's writes took 0.15 s at most.

### For the owner to decide
Each was seen with the default policy and equal shares, and follows the rules as they're written. The
worst is first.

1. **A dismissed operator can come back, and nobody can list the operators.** Eve, an appointed operator,
   appoints a spare account. The first operator dismisses her, and the spare appoints her again. To dismiss
   it takes its name, which no route shows, and the log has only its id. Eve also stays the manager of any
   institution that she gave herself.
2. **A thief who changes the first operator's password runs the machine for good.** NOTES.md accepts
   this. Restarting with a new `OPERATOR_NAME` doesn't help: that operator gets 403 `outranked` for
   dismissing the old one, and the thief's token still sets shares.
3. **A repair of over 30 days leaves minutes that are owed but can't be claimed.** Optics holds two hours
   tomorrow, and outages then cover the next 35 days. It's owed 120. A make-up that may finish after the
   repair gets 409 `too_late`, and one inside the 30 days waits, with no time that it could get.
4. **Five minutes a day can keep a long session off an idle machine.** North books 5 minutes at noon on
   each of 30 days, though any time until midnight would have suited it. South has no use, and asks for 24
   hours anywhere in those days. It waits, since it's judged on 1,440 minutes against north's 150.
5. **One team can stop its whole institution from booking, for 5 minutes of use.** NOTES.md accepts that
   quotas are shared. Optics has one booking, and traps asks 999 times for the same 5 minutes, 360 days
   ahead. Optics then gets 409 for a new request, and for a make-up that it's owed. Those waiting requests
   stay open for the year, unless someone in traps cancels them one by one.
6. **A cancellation can seem to come from a colleague.** Someone joins as `аnn`, with a Cyrillic first
   letter. A manager adds that account to optics, it cancels Ann's booking, and the manager removes it.
   The notice says "Canceled by аnn.", and the team's only researcher is `ann`.
