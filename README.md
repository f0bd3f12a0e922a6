# Fair shares of machine time

An HTTP service that books research time on one quantum computer. Operators divide the machine among
institutions, whose managers divide their part among teams. Researchers ask for sessions, and when
time is short it goes to those who have had the least for their shares.

## Running it

    stet build
    OPERATOR_NAME=olga OPERATOR_PASSWORD='a long password' tmp/main

Those two settings create an operator who's called a founder. If the name is taken they change nothing,
not even the password. `HOST` and `PORT` default to 127.0.0.1:8080, and the data is kept in the folder
`DATA`, which defaults to data/. In another shell:

```sh
url=http://127.0.0.1:8080
token() { curl -s $url$1 --json "{\"name\":\"$2\",\"password\":\"a long password\"}" | sed 's/.*"token":"\([^"]*\)".*/\1/'; }
call() { curl -s -w '\n' -H "Authorization: Bearer $1" -X $2 $url$3 ${4:+--json "$4"}; }
olga=$(token /login olga) ann=$(token /join ann) bo=$(token /join bo)
optics=/institutions/north/teams/optics ions=/institutions/south/teams/ions

call $olga PUT /institutions/north '{"shares":1}'
call $olga PUT /institutions/south '{"shares":3}'
call $olga PUT $optics '{"shares":1}'
call $olga PUT $ions '{"shares":1}'
call $olga PUT $optics/researchers/ann
call $olga PUT $ions/researchers/bo

# Ann takes any hour of a morning. Bo needs that very hour, and his institution is worse served.
day=$(date -u -d '+20 days' +%F)
call $ann POST $optics/sessions '{"minutes":60,"not_before":"'$day'T09:00:00Z","finish_by":"'$day'T12:00:00Z"}'
call $bo POST $ions/sessions '{"minutes":60,"not_before":"'$day'T09:00:00Z","finish_by":"'$day'T10:00:00Z"}'
call $ann GET $optics/notices   # She was moved to 10:00, and this says why.
call $ann GET $optics           # Her team's standing, and her institution's.
```

### Taking the machine back

A new founder outranks every earlier one, and may dismiss them. Nobody may dismiss themselves or a later
founder. So if a founder's account is stolen:

1. Restart with an `OPERATOR_NAME` that nobody has joined under, and a new `OPERATOR_PASSWORD`.
2. Log in under that name, and dismiss the stolen account with `DELETE /operators/:person`. Its tokens
   lose an operator's rights at once.
3. The operators whom it appointed stay, so dismiss any in `GET /operators` that you don't trust.
4. A dismissal leaves a person's other parts, so check each institution's managers and each team's
   researchers. Check the shares, the outages and the policy too.

## How time is shared

- **Standing** is minutes of use for each share, and less ranks first. Minutes booked for today or
  later count in full. Earlier ones halve every `half_life_days`. Minutes in an outage don't count.
- **Teams of different institutions are compared by their institutions' standings.** A team's own
  standing only counts inside its institution.
- **A request** is for some minutes in a row, anywhere in a window. It gets the earliest free time
  there. If there's none, it displaces the fewest bookings that it can, and otherwise it waits.
- **To be displaced,** a booking can't be a make-up. It has to start more than `protected_hours` away,
  and to have a bump left for the challenger's side. And its holder's standing has to be at least this
  percentage of what the challenger's would be with the time:
  `far + (near - far) × protected period ÷ time until the booking`, rounded down to a whole
  percent. By default that's 400% at two days, 255% at four and 139% at twenty.
- **A challenger is judged** as if it took the minutes that it asks for, or all the minutes outside
  outages of the bookings that it would displace, whichever is more. The notice's
  `their_minutes_per_share` shows that figure, but its real use only counts what it books.
- **A request's `max_bumps` are divided in advance.** If that's 2 or more, one is for its own
  institution and the rest are for others. If it's 1, that's for others. Neither side may use the
  other's part, and no bump takes the total, `bumps`, over the limit that's then set.
- **A bumped request** waits like any other, and so is moved at once if its window has free time
  after the warning. Free time goes to waiting make-ups first, and then to the other requests. Among
  each, it goes by rank and then by age.
- **Canceling late costs half.** A cancellation is late if the session is booked and inside the protected
  period at that moment, unless it declines a time as below. Half of its minutes outside outages, rounded
  down, then stay as its team's use, on the day that it would have started, and it shows them as
  `charged_minutes`. They already count when the time that it frees is handed out. Later outages over that
  slot lower the charge to half of the minutes that they leave, and withdrawing or correcting one never
  takes it above what it first was. Any other cancellation is free.
- **A time that the service chose may be declined.** When a session gets its slot from the waiting list or
  by a move, canceling isn't late while less than `warning_hours` have passed since that whole minute.
  That goes by the setting at the cancellation, which then stays free. Each new slot from the service
  starts the count again. A slot that a team takes by its own request or retry has no such time.
- **The service gives warning.** When it books a waiting or bumped request by itself, that's in the
  earliest free time that starts at least `warning_hours` after the current whole minute. A request
  with no such time keeps waiting, and has no part in whose turn it is. Lowering the setting serves
  the waiting list at once, and raising it moves nothing. A team's own request or retry may take the
  next minute.
- **Recording or correcting an outage moves the bookings that it overlaps,** in order of start, and
  then serves the waiting list. Each goes to the earliest free time in its window that gives the
  warning, counting its own slot and those that earlier moves left. That displaces nobody and isn't a
  bump. A booking stays, and loses minutes, if it has begun, is protected, has a live make-up or has no
  such time. Withdrawing an outage moves nobody back.
- **A make-up** claims back a session's `owed_minutes`, which are its `lost_minutes` less those of its
  live make-ups. One is live unless it's canceled or expired. It's a request like any other, except that
  it goes first on the waiting list, and can't be displaced once it's booked. Its `makes_up` is the
  lost session's id.
- **A make-up is too late** if more than 30 days' worth of minutes outside outages lie between the end of
  the lost slot and its `finish_by`, rounded down. That's judged once, by the outages that are recorded
  when it's asked for. Like any request, it may not end more than 366 days ahead.
- **If a session's `lost_minutes` fall** below what its live make-ups add up to, those become ordinary
  requests for good, newest first, until the rest fit. They fall when an outage is corrected or
  withdrawn, or when the session is canceled or bumped.

## If the clock is set back

While the clock is behind the minute of the last saved change to a session, an outage or the policy, by
24 hours or less, that minute is the present. That holds for all scheduling, standings and sessions shown,
and after a restart. It has these limits:
- A clock that's further behind is followed, since it may be a fast one that's been put right. A session
  that has run can then be canceled, and an expired make-up can come back to life.
- The same goes for a session that only began or expired after that change.
- If a change was saved while the clock ran fast by up to 24 hours, the present stays at that minute until
  the true time catches up, and nothing can be booked before it.
- Data from an earlier release is only covered from its next such change.

## Known limits

Each of these follows from the rules, and is accepted.

- A team can pass a slot from one of its requests to the next, by declining each in turn. That's free, and
  lasts until just before the slot starts, unless someone is ahead on the waiting list.
- A team can cancel its distant bookings, win a bump with its better standing, and then book them again.
- An ally can bump a booking and then cancel. The bump still counts, so that can make the booking safe.
- A split can change which request uses an institution's turn, and so the minutes that the turn wins.
- A shorter protected period exposes bookings that the longer one covered.
- Five minutes booked each day can keep a long session waiting, since it's judged on its whole length.
- One team can fill its institution's quota of requests, which blocks make-ups too.
- Two people's names can look alike, such as when one has a Cyrillic letter.

## Routes

Bodies are JSON, and times are RFC 3339. TEAM stands for `/institutions/:institution/teams/:team`. A
partner is any operator, manager or researcher, and operators may do all that managers may. Lists of
sessions, notices, outages and the calendar take `limit`, and a page's `next` as `cursor`. A write
that repeats an `idempotency-key` header gets the first reply, unless it changed a password. But a
repeat of joining, logging in or logging out is handled afresh, whatever its key.

| Route | Who | What |
|-|-|-|
| `POST /join`, `POST /login` | anyone | `name` and `password`, for a bearer `token` |
| `GET /me`, `POST /logout` | anyone signed in | Their own parts, and ending their login |
| `POST /password` | anyone signed in | `old_password` and `new_password`, for a new `token`. It ends all their earlier logins |
| `GET /operators` | operators | All their names, sorted, as `people` |
| `PUT`, `DELETE /operators/:person` | founders | Appoint or dismiss an operator. A dismissed founder is no longer one, even if appointed again |
| `GET`, `PATCH /policy` | partners, operators | `half_life_days` (14), `protected_hours` (48), `max_bumps` (3), `near_advantage_percent` (400), `far_advantage_percent` (110), `warning_hours` (12, from 0 to 168) |
| `PUT /institutions/:institution` | operators | Create it, or set its `shares` |
| `PUT`, `DELETE /institutions/:institution/managers/:person` | operators | Appoint or remove a manager |
| `GET /institutions/:institution/managers` | its managers | Their names |
| `PUT TEAM` | its managers | Create it, or set its `shares` |
| `POST TEAM/split` | its managers | Move `shares` to a new team called `name` |
| `PUT`, `DELETE TEAM/researchers/:person` | its managers | Add or remove a researcher |
| `GET /institutions` | partners | The institutions' standings, by rank |
| `GET /institutions/:institution/teams` | its people | Its teams' standings, by rank |
| `GET TEAM`, `TEAM/researchers`, `TEAM/sessions`, `/sessions/:id` | the team, its managers | Its standing, people and sessions |
| `GET TEAM/notices` | the team, its managers | Each bump with its reason, each booking from the waiting list, each outage that hit it, each time it was `moved` `from` one slot to another, each `make_up_ended`, and each cancellation, with whom it was `by` and any `slot` that it had |
| `POST TEAM/sessions` | the team | `minutes`, `finish_by` and, optionally, `not_before` |
| `POST /sessions/:id/make-up` | the team | The same, for minutes that this session is owed. It gets 409 if it asks for more (`not_owed`), or if its `finish_by` is `too_late` |
| `POST /sessions/:id/cancel` | the team | Give up a session that hasn't begun, for a charge if that's late |
| `POST /sessions/:id/retry` | the team | Have a waiting request take free time with no warning, or try again to displace a booking |
| `GET /calendar?from=` | partners | When the machine is booked, and by which institution |
| `GET /outages` | partners | Past and planned outages |
| `POST /outages`, `PUT`, `DELETE /outages/:id` | operators | `start`, `end` and `reason`, to record, correct or withdraw one |
| `GET /healthz` | anyone | Whether the server is up |

A session's `status` is `waiting`, `booked`, `running`, `finished`, `canceled`, or `expired` if it
waited until it could no longer fit in its window.

## How we know

**Proved of every route,** including any that's added later (`State.rules`, in src/state.stet):
- No two bookings overlap.
- A session inside the protected period isn't displaced or moved. One that has begun can't be canceled
  either, so a team can't erase its use.
- Every displacement counts as a bump, and none takes a request over `max_bumps`. The request's own
  institution and the others each use only their own part of that limit.
- A booking counts for just its minutes outside outages, however they overlap or are corrected.
- Canceling a waiting request, or a booking that isn't yet protected, costs nothing, then or later.
- Nor does declining a slot within `warning_hours`, if it came by a move, or by a change that someone
  outside the team made. That any other slot from the waiting list may be declined is checked on every change.
- Canceling a protected booking, other than to decline it, costs half of its minutes outside outages,
  rounded down. If outages change afterward, it costs half of the minutes that they now leave, but never
  more than it first did.
- While the clock is no more than 24 hours behind the last saved change, no change cancels, moves or books
  a session that had begun or expired by then. It's only tested that the time of that change is saved, and
  that replies show the same present.
- Each team's and institution's daily totals are the sums of what its sessions count for, charges
  included.
- Unless it's canceled, a booking only loses its slot in two ways:
  - A request takes some of its time, and beats its holder by the margin above, even when it's counted
    with all the time that it displaces. Between institutions, that's on their standings and not their
    teams'. Fading the daily totals into a standing is only tested.
  - An outage overlaps it, and it's moved to a whole slot in its window that's clear of outages. That
    isn't counted as a bump.
- A booked make-up is never displaced. Once it has become an ordinary request, it can be.
- A session's live make-ups never add up to more minutes than it lost.
- No booking is moved to a time with less than the set warning. A waiting request only gets such a time
  through something that one of its own team's researchers does.
- A session stays with the team that asked for it. Only that team's researchers ask for it or cancel
  it, though its managers and the operators can make themselves researchers.

Those proofs have these limits:
- Each change is judged by the policy and the standings at that moment. So a shorter protected period
  exposes bookings, and a team that wins a bump may book more time straight afterward.
- They go by the present, and assume that it doesn't fall. "If the clock is set back" says when it can.
- They start from an empty store, or from data that has no overlaps and whose minutes add up. They trust
  the store and sign-in to work as documented.
- They're about what's saved. It's only tested that a valid request succeeds, and that its reply is right.

**Proved of the deciding functions,** for every input on which they return:
- A split moves shares from one team to a new one in the same institution, and changes nothing else.
  Apart from the quota on teams, it's only refused if the name is taken, or the team is missing or
  would have no shares left.
- The teams' entitlements never add up to more than their institution's.
- While `max_bumps` stays the same, a bump within an institution doesn't reduce the number that others
  have left.
- If the rules above let a request displace its way into any slot, the search finds one, with the fewest
  bumps and then the earliest start. It bumps just the bookings in its way. It's only tested that the
  search is given the whole window, and is told rightly which bookings belong to the same rival.
- The margin never falls as the date nears. So on the same standings, waiting never makes a
  displacement possible.
- A request, a retry, a cancellation, an outage or a new policy gives the set warning to every session
  that it books, apart from the one that was requested or retried.
- A slot that a team takes by its own request or retry can't be declined.
- A make-up is judged too late just when over 30 days of minutes outside outages come before its
  `finish_by`, counted from the end of the lost slot.
- A cancellation leaves its session with no slot, whether or not it's charged. That others can then book
  the time at once is only tested.
- Among waiting make-ups, or among the other requests, each turn goes to the institution with the least
  use for each share, and then to the one with the oldest request that fits. Teams play no part in that
  choice. The rest is only tested: that the right requests and standings are compared, that the time
  then goes to that institution and to the right one of its requests, and that every request that fits
  is served. A split may change which request uses a turn, and so how many minutes that turn wins.
- The reason that's shown for a bump between institutions doesn't depend on the winning team's name.
  The institutions' standings are worked out from their own shares and totals, and not their teams'.

**Checked on every change** (src/guards.stet). A change that breaks one of these saves nothing:
- All that's proved of every route.
- Every bump has a notice, which names the real winner and margin and doesn't overstate the case. Every
  cancellation has one that names who made it, and every move has one with both slots.
- Only a founder appoints or dismisses an operator.
- Only an operator's change moves a booking, and never one that has a live make-up.
- A make-up is for the team that lost the time, and within the 30 days. It only becomes an ordinary
  request when its session's lost minutes fall, and its team is told.
- Each booking from the waiting list gives the set warning and the time to decline it, and nothing new is
  booked in an outage.
- The quotas in NOTES.md hold.
- Only the right people change shares, teams, outages or the policy, or displace a booking in a team's
  name.

**Only tested:**
- The scheduler as a whole, against a plain model (src/schedule.tests): fading, the earliest free slot,
  the order within an institution, a notice's exact figures, which bookings an outage moves and where
  to, that make-ups go first, that the newest end first and no more than have to, the exact
  `owed_minutes`, and that a charge counts before the waiting list is served. Its random histories go by
  the minute or by two hours, aim at the edges of bookings, outages and the protected period, change the
  policy and split teams. Only those that go by the minute have a warning, of up to three hours.
- Who may read what, and that no reply tells one institution about another's teams. For that,
  src/privacy.tests compares the routes' replies in two worlds, with bumps turned on.
- Which founder outranks which, against a plain list (src/operators.tests).
- That no reply shows a clock that was set back by up to 24 hours just after a change. For that,
  src/clock.tests plays each random history twice.
- Changing a password, which is left to the server library.
- Races, crashes and disk faults.
- Speed. With 99,000 open requests, the heaviest change took about 2 s (slow/largest.sh). That was an
  outage that moved 8,928 bookings, each past a year of gaps too short for it. An outage also
  recounts each late cancellation that it overlaps. For 200,000, which is every institution's quota for
  a day, that took about 6 s. A change is refused after 10 s, so an outage over many more than that has
  to be recorded in parts.
