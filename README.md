# Fair shares of machine time

This is an HTTP service that books research time on one quantum computer. Operators divide the machine
among institutions, whose managers divide their part among teams. A team's researchers ask for sessions,
and when time is short it goes to those who have had the least for their shares.

These words are used throughout:

- A *session* is a request for some minutes in a row, anywhere in a *window* of time. Once it's given a
  *slot* it's a *booking*, and until then it's on the *waiting list*.
- A group's *standing* is its minutes of use for each of its shares. A group with less is worse served.
- A *bump* is when a request displaces the booking of a group that's better served. The group that asks
  is the *challenger*, and the one that has the booking is the *holder*.
- A booking is *protected* from 48 hours before it starts. It can't then be bumped or moved.
- An *outage* is a time when the machine is down. A booking that stays in one *loses* those minutes.
- A *make-up* is a session that claims back the minutes that another one lost.
- The *warning* is the least time, 12 hours, between the service choosing a slot by itself and its start.
- A *charge* is the use that a team is left with when it cancels a protected booking.

Operators can change those hours, and the other settings in the *policy*.

## Running it

Build the server and start it:

    stet build
    OPERATOR_NAME=olga OPERATOR_PASSWORD='a long password' tmp/main

Those two settings create a *founder*, which is an operator who may appoint and dismiss the others. If the
name is taken they change nothing, not even the password. `HOST` and `PORT` default to 127.0.0.1:8080, and
the data is kept in the folder `DATA`, which defaults to data/.

Then run this in another shell. It sets up two institutions, and has them compete for one hour.

```sh
url=http://127.0.0.1:8080
token() { curl -s $url$1 --json "{\"name\":\"$2\",\"password\":\"a long password\"}" | sed 's/.*"token":"\([^"]*\)".*/\1/'; }
call() { curl -s -w '\n' -H "Authorization: Bearer $1" -X $2 $url$3 ${4:+--json "$4"}; }
olga=$(token /login olga) ann=$(token /join ann) bo=$(token /join bo)
optics=/institutions/north/teams/optics ions=/institutions/south/teams/ions

call $olga PUT /institutions/north '{"shares":1}'
call $olga PUT /institutions/south '{"shares":3}'
call $olga PUT $optics '{"shares":1}'
call $olga PUT $ions '{"shares":1}'
call $olga PUT $optics/researchers/ann
call $olga PUT $ions/researchers/bo

# Ann takes any hour of a morning. Bo needs that very hour, and his institution is worse served.
day=$(date -u -d '+20 days' +%F)
call $ann POST $optics/sessions '{"minutes":60,"not_before":"'$day'T09:00:00Z","finish_by":"'$day'T12:00:00Z"}'
call $bo POST $ions/sessions '{"minutes":60,"not_before":"'$day'T09:00:00Z","finish_by":"'$day'T10:00:00Z"}'
call $ann GET $optics/notices
call $ann GET $optics
```

Ann is booked for 09:00, and then Bo bumps her. Her team's notices say why, and that she's now booked for
10:00. The last call shows her team's standing and her institution's.

## How time is shared

NOTES.md lists the rules that must always hold, and the finer points that are left out here.

### Standings

Minutes that are booked for today or later count in full, and earlier ones halve every `half_life_days`.
Minutes in an outage don't count. Teams of different institutions are compared by their institutions'
standings, so a team's own standing only counts inside its institution.

### Requests and bumps

A request gets the earliest free time in its window. If there's none, it bumps the fewest bookings that it
can, and otherwise it waits. Its team may retry it later.

A booking can only be bumped if it starts more than `protected_hours` away, isn't a make-up, and has a
bump left. Its holder's standing also has to exceed the challenger's by a *margin*, which grows as the
date nears. It has to be at least this percentage of what the challenger's would be with the time, rounded
down to a whole percent:

    far + (near - far) × protected period ÷ time until the booking

By default that's 400% at two days, 255% at four and 139% at twenty.

A challenger is judged as if it took the minutes that it asks for, or all the minutes outside outages of
the bookings that it would displace, whichever is more. The notice's `their_minutes_per_share` shows that
figure, but the challenger's real use only counts what it books.

A request's `max_bumps` are divided in advance. If that's 2 or more, one is for its own institution and
the rest are for others. If it's 1, that's for others. Neither side may use the other's part, and no bump
takes the total, `bumps`, over the limit that's then set.

### The waiting list

Free time goes to waiting make-ups first, and then to the other requests. Among each, it goes to the worst
served, and then by age. A bumped request waits like any other, so it's booked again at once if its window
has room.

The service books a waiting request in the earliest free time that starts at least `warning_hours` after
the current whole minute. A request with no such time keeps waiting, and has no part in whose turn it is.
Lowering that setting serves the waiting list at once, and raising it moves nothing. A team's own request
or retry needs no warning, and may take the next minute.

### Canceling

A team may cancel any session that hasn't begun. That's free unless it's *late*, which means that the
session is booked and protected at that moment. Half of its minutes outside outages, rounded down, then
stay as its team's use, on the day that it would have started. It shows them as `charged_minutes`, and
they already count when the freed time is handed out. Later outages over that slot lower the charge to half
of the minutes that they leave, and withdrawing or correcting one never takes it above what it first was.

A team may *decline* a time that the service chose. When a session gets its slot from the waiting list or
by a move out of an outage, canceling isn't late while less than `warning_hours` have passed since that
whole minute. That goes by the setting at the cancellation, which then stays free. Each new slot from the
service starts the count again. A slot that a team takes by its own request or retry can't be declined.

### Outages and make-ups

Recording or correcting an outage *moves* the bookings that it overlaps, in order of start, and then serves
the waiting list. Each goes to the earliest free time in its window that gives the warning, counting its
own slot and those that earlier moves left. A move displaces nobody and isn't a bump. A booking stays, and
loses minutes, if it has begun, is protected, has a live make-up or has no such time. Withdrawing an outage
moves nobody back.

A make-up is *live* unless it's canceled or expired. A session's `owed_minutes` are its `lost_minutes` less
those of its live make-ups, and a new make-up may ask for up to that many. It's a request like any other,
except that it goes first on the waiting list and can't be bumped. Its `makes_up` is the lost session's id.

A make-up is too late if more than 30 days' worth of minutes outside outages lie between the end of the
lost slot and its `finish_by`, rounded down. That's judged once, by the outages that are recorded when it's
asked for.

A session's `lost_minutes` fall when an outage is corrected or withdrawn, or when the session is canceled
or bumped. If they fall below what its live make-ups add up to, those become ordinary requests for good,
newest first, until the rest fit.

## Known limits

Each of these follows from the rules, and is accepted.

- A team can pass a slot from one of its requests to the next, by declining each in turn. That's free, and
  lasts until just before the slot starts, unless someone is ahead on the waiting list.
- A team can cancel its distant bookings, win a bump with its better standing, and then book them again.
- An ally can bump a booking and then cancel. The bump still counts, so that can make the booking safe.
- A split can change which request uses an institution's turn, and so the minutes that the turn wins.
- A shorter protected period exposes bookings that the longer one covered.
- Five minutes booked each day can keep a long session waiting, since it's judged on its whole length.
- One team can fill its institution's quota of requests, which blocks make-ups too.
- Two people's names can look alike, such as when one has a Cyrillic letter.

## Routes

Bodies are JSON, and times are RFC 3339. TEAM stands for `/institutions/:institution/teams/:team`. A
*partner* is any operator, manager or researcher, and operators may do all that managers may. Lists of
sessions, notices, outages and the calendar take `limit`, and a page's `next` as `cursor`. A write
that repeats an `idempotency-key` header gets the first reply, unless it changed a password. But a
repeat of joining, logging in or logging out is handled afresh, whatever its key.

| Route | Who | What |
|-|-|-|
| `POST /join`, `POST /login` | anyone | `name` and `password`, for a bearer `token` |
| `GET /me`, `POST /logout` | anyone signed in | Their own parts, and ending their login |
| `POST /password` | anyone signed in | `old_password` and `new_password`, for a new `token`. It ends all their earlier logins |
| `GET /operators` | operators | All their names, sorted, as `people` |
| `PUT`, `DELETE /operators/:person` | founders | Appoint or dismiss an operator. A dismissed founder is no longer one, even if appointed again |
| `GET`, `PATCH /policy` | partners, operators | `half_life_days` (14), `protected_hours` (48), `max_bumps` (3), `near_advantage_percent` (400), `far_advantage_percent` (110), `warning_hours` (12, from 0 to 168) |
| `PUT /institutions/:institution` | operators | Create it, or set its `shares` |
| `PUT`, `DELETE /institutions/:institution/managers/:person` | operators | Appoint or remove a manager |
| `GET /institutions/:institution/managers` | its managers | Their names |
| `PUT TEAM` | its managers | Create it, or set its `shares` |
| `POST TEAM/split` | its managers | Move `shares` to a new team called `name` |
| `PUT`, `DELETE TEAM/researchers/:person` | its managers | Add or remove a researcher |
| `GET /institutions` | partners | The institutions' standings, by rank |
| `GET /institutions/:institution/teams` | its people | Its teams' standings, by rank |
| `GET TEAM`, `TEAM/researchers`, `TEAM/sessions`, `/sessions/:id` | the team, its managers | Its standing, people and sessions |
| `GET TEAM/notices` | the team, its managers | Each bump with its reason, each booking from the waiting list, each outage that hit it, each time it was `moved` `from` one slot to another, each `make_up_ended`, and each cancellation, with whom it was `by` and any `slot` that it had |
| `POST TEAM/sessions` | the team | `minutes`, `finish_by` and, optionally, `not_before` |
| `POST /sessions/:id/make-up` | the team | The same, for minutes that this session is owed. It gets 409 if it asks for more (`not_owed`), or if its `finish_by` is `too_late` |
| `POST /sessions/:id/cancel` | the team | Give up a session that hasn't begun, for a charge if that's late |
| `POST /sessions/:id/retry` | the team | Have a waiting request take free time with no warning, or try again to displace a booking |
| `GET /calendar?from=` | partners | When the machine is booked, and by which institution |
| `GET /outages` | partners | Past and planned outages |
| `POST /outages`, `PUT`, `DELETE /outages/:id` | operators | `start`, `end` and `reason`, to record, correct or withdraw one |
| `GET /healthz` | anyone | Whether the server is up |

Anyone may join, but sees nothing until they're given a part. Managers and operators may add themselves to
a team.

A session's `status` is `waiting`, `booked`, `running`, `finished`, `canceled`, or `expired` if it
waited until it could no longer fit in its window.

## If something goes wrong

### If a founder's account is stolen

A new founder outranks every earlier one, and may dismiss them. Nobody may dismiss themselves or a later
founder. So take the machine back like this:

1. Restart with an `OPERATOR_NAME` that nobody has joined under, and a new `OPERATOR_PASSWORD`.
2. Log in under that name, and dismiss the stolen account with `DELETE /operators/:person`. Its tokens
   lose an operator's rights at once.
3. The operators whom it appointed stay, so dismiss any in `GET /operators` that you don't trust.
4. A dismissal leaves a person's other parts, so check each institution's managers and each team's
   researchers. Check the shares, the outages and the policy too.

### If the clock is set back

While the clock is behind the minute of the last saved change to a session, an outage or the policy, by
24 hours or less, that minute is the present. That holds for all scheduling, standings and sessions shown,
and after a restart. Data from an earlier release is covered from its next such change.

A clock that's further behind is followed, since it may be a fast one that's been put right. A session that
has run can then be canceled, and an expired make-up can come back to life. The same goes for a session that
only began or expired after the last change. And if a change was saved while the clock ran fast by up to
24 hours, the present stays at that minute until the true time catches up, and nothing can be booked before it.

## What's proved and what's tested

`stet prove --thorough` runs the proofs, and `stet test --thorough --scripts` runs the tests.

A rule that's *proved of every route* holds for any route that's added later too. One that's *checked* is
tested on every change as the server runs, and a change that breaks it saves nothing. Both kinds are listed
in src/state/rules.stet. Other proofs are about one function, for every input on which it returns.

The proofs are about what's saved, so it's only tested that a valid request succeeds and that its reply is
right. They judge each change by the policy and the standings at that moment, and assume that the present
doesn't fall. They start from an empty store, or from data that has no overlaps and whose minutes add up,
and they trust the store and sign-in to work as documented.

### Bookings and use

It's proved of every route that:
- No two bookings overlap.
- A protected booking isn't bumped or moved, and one that has begun can't be canceled.
- Unless it's canceled, a booking only loses its slot by a bump or by a move out of an outage.
- A booking counts for just its minutes outside outages, however they overlap or are corrected.
- Each team's and institution's daily totals are the sums of what its sessions count for, charges included.

It's checked that nothing new is booked in an outage. Fading the daily totals into a standing, and choosing
the earliest free slot, are only tested.

### Bumps

It's proved of every route that:
- The challenger takes some of the booking's time, and beats its holder by the margin, even when it's counted
  with all the time that it displaces. Between institutions, that's on their standings and not their teams'.
- Every bump is counted, none takes a request over `max_bumps`, and each side only uses its own part.
- A booked make-up is never bumped.

The search for a slot is proved to find one whenever the rules allow, with the fewest bumps and then the
earliest start, and to bump just the bookings in its way. It's only tested that it's given the whole window,
and is told rightly which bookings belong to the same rival. It's also proved that the margin never falls as
the date nears, and that while `max_bumps` stays the same, a bump within an institution doesn't reduce the
number that others have left.

It's checked that every bump has a notice, which names the real winner and margin and doesn't overstate the
case. The notice's exact figures are only tested.

### The waiting list and the warning

It's proved of every route that no booking is moved to a time with less than the warning, and that a waiting
request only gets such a time through something that one of its own team's researchers does. The scheduler is
proved to give the warning to every session that it books, apart from one that's being requested or retried.

Among make-ups, or among the other requests, each turn is proved to go to the institution with the least use
for each share, and then to the one with the oldest request that fits. Teams play no part in that choice.
The rest is only tested: that make-ups go first, that the right requests and standings are compared, that
the time goes to that institution and to the right one of its requests, and that every request that fits
is served.

### Canceling

It's proved of every route that:
- Canceling a waiting request, or a booking that isn't yet protected, costs nothing, then or later.
- Declining a slot within the warning costs nothing, if the slot came by a move or by a change that someone
  outside the team made.
- Canceling a protected booking, other than to decline it, costs half of its minutes outside outages. If
  outages then change, it costs half of what they leave, but never more than it first did.

It's also proved that a cancellation leaves its session with no slot, and that a slot that a team takes by
its own request or retry can't be declined. It's checked that every slot from the waiting list may be
declined, and that every cancellation has a notice that names who made it. It's only tested that others can
book the freed time at once, and that the charge counts before they do.

### Outages and make-ups

It's proved of every route that a move takes a booking out of an outage, to a whole slot in its window that's
clear of outages, and that a session's live make-ups never add up to more minutes than it lost. The test for
a make-up that's too late is proved to follow the rule on 30 days exactly.

It's checked that only an operator's change moves a booking, never one that has a live make-up, and always
with a notice of both slots. It's also checked that a make-up is for the team that lost the time and is within
the 30 days, and that it only becomes ordinary when its session's lost minutes fall, with a notice. It's only
tested which bookings an outage moves and where to, which make-ups end, and what `owed_minutes` is exactly.

### Shares, rights and privacy

It's proved of every route that a session stays with the team that asked for it, and that only that team's
researchers ask for it or cancel it.

A split is proved to move shares from one team to a new one in the same institution, and to change nothing
else. Apart from the quota on teams, it's only refused if the name is taken, or the team is missing or would
have no shares left. The teams' entitlements are proved never to add up to more than their institution's.
It's also proved that the institutions' standings are worked out from their own shares and totals, and not
their teams', and that the reason that's shown for a bump between institutions doesn't depend on the winning
team's name.

It's checked that only a founder appoints or dismisses an operator, that only the right people change shares,
teams, outages or the policy, or bump in a team's name, and that the quotas in NOTES.md hold. Who may read
what, which founder outranks which, and changing a password are only tested. So is the rule that no reply
tells one institution about another's teams.

### The clock

It's proved of every route that while the clock is no more than 24 hours behind the last saved change, no
change cancels, moves or books a session that had begun or expired by then. It's only tested that the time
of that change is saved, and that replies show the same present.

### How the rest is tested

Most tests run the real server on a simulated network, disk and clock, and some add races, crashes and disk
faults. src/schedule.tests runs random histories through the scheduler and through a plain model, and
compares them after every step. Those histories go by the minute, with a warning of up to three hours, or
by two hours, with none. src/privacy.tests compares replies in two worlds that differ only in one
institution's teams, and src/clock.tests plays each history with a right clock and with one that's set back.

slow/largest.sh measures speed. With 99,000 open requests, an outage that moved 8,928 bookings took about
2 s. An outage over 200,000 late cancellations, which is every institution's quota for a day, took about
6 s. A change is refused after 10 s, so an outage over many more than that has to be recorded in parts.
