# Notes

README.md explains the words that are used here, and lists the known limits.

## Rules that must always hold
1. Nobody else is booked on the machine during my session.
2. Unless my team cancels it, I only lose my slot in two ways, and neither happens inside the protected
   period. One is a bump by someone who is worse served than I am, by a margin that grows as the date
   nears, even when they're counted with all the time that they displace. The other is a move out of an
   outage, which leaves me a whole booking in my window.
3. My request isn't bumped more than the set number of times. While that limit stays the same, bumps
   within my institution never reduce how often other institutions may bump it.
4. My team is told why it lost a slot, and is told of every cancellation of its sessions and who made it.
5. The service never books my session by itself with less than the set warning.
6. Minutes lost to outages never count as my use, not even in the charge for a late cancellation.
7. My session's live make-ups never add up to more minutes than it lost, and a booked make-up is never
   displaced.
8. Canceling costs me nothing if my request is waiting, if my booking isn't yet protected, or if I decline
   a time that the service chose, within the warning. Otherwise it never costs more than half of the
   session's minutes. Later outages lower that charge to half of the minutes that they leave, and nothing
   takes it above what it first was. Charged or not, the time is free for others at once.
9. Nobody erases their use by canceling a session that has begun. A clock that's up to 24 hours behind
   the last saved change never reopens a session that had begun or expired by then.
10. Splitting a team never increases its institution's share. That's its entitlement, its standing, its
    turn on the waiting list, and how often others may bump its requests.
11. Only my team can book or cancel in its name.
12. No reply shows another institution my institution's teams, or which of them holds or won a booking.
13. Changing my password ends all my earlier logins, and only the new one logs in.
14. A dismissed operator stays dismissed until a founder appoints them.

## Other rules that a user would notice

### Time and use
- Time is in whole minutes. A request's window is rounded inward, and an outage outward. The first
  minute that can be booked is the next one.
- A session lasts from 5 minutes to 24 hours. An outage lasts up to 31 days, so a longer one is
  recorded in parts. Neither may end more than 366 days ahead.
- A write that changes nothing, such as a retry that goes on waiting, doesn't count as the last change
  when the clock is set back. One that's made while the present is held counts as made in that minute.
- A session counts on the day that it starts, in UTC, whether or not the team turns up. Use fades at
  midnight, evenly between one halving and the next, and is gone after 17 half-lives.

### Bumps and the waiting list
- When a request would displace several of one rival's bookings, each is judged as if the rival had
  already lost the others. Among slots that displace equally few, the earliest is taken.
- The time that a challenger is judged on includes any of its own institution's that it displaces.
- A request only displaces others when it's made, or when its team retries it. A bump never sets off
  another.
- A new policy applies at once. A lower `max_bumps` undoes no earlier bump, and a bump within the
  institution counts toward it, even if it's now 1.
- A tie between institutions on the waiting list goes to the one with the oldest request that fits.

### Outages, make-ups and charges
- A move may be to an earlier time, or into the protected period. Only recording or correcting an outage
  moves a booking, so one that had no room stays where it is if room comes later.
- A correction decides its moves first. So a booking that had a live make-up stays, even if the same
  correction ends that make-up.
- A make-up lasts at least 5 minutes, like any session, so less than that can't be claimed.
- A make-up that's canceled or expired keeps its `makes_up`. One that's running or finished can still
  become ordinary, and its notice then has its `slot`.
- A late cancellation of a make-up is charged too, and all its minutes are owed again.
- An outage that changes a charge gives no notice, and leaves nothing owed.

### Institutions, teams and people
- Shares are from 1 to 1,000,000. Entitlements are shown rounded down to a millionth of the machine,
  but ranks are worked out from the exact shares.
- A team that's split off starts with no people and no use. Those stay with the original team.
- Institutions, teams, sessions and accounts are never removed. To retire a team, cancel its sessions
  and remove its researchers. A session stays with its team when the researcher who asked for it leaves.
- An institution's or a team's name is up to 64 lower-case letters, digits or hyphens. A person's
  name can't have an @.
- A person may have several parts, in any institutions.
- A founder who's appointed stays a founder. Appointing yourself or a later founder gets 403.
- A stolen account isn't recovered. If a thief changes the password first, its owner joins under a new
  name, and the old one's parts are taken away. For a founder, see README.md.
- A change of password that's refused changes nothing. A wrong old password gets 403, and a new one
  has to be one that joining would accept, which may be the old one. After five wrong guesses, more
  have to wait or get 429. If the reply is lost, log in again, since a repeat gets 401.
- When someone is removed from any team, or as a manager, a repeat of any of their earlier writes gets
  409 in place of its first reply. It isn't done again.
- There may be 100 institutions, 200 teams in each and 1,000 researchers in a team. An institution
  may make 2,000 requests a day, and have 1,000 that are waiting or still to come. Past any of those,
  the request gets 409.

### Data from earlier releases
- Bumps that were saved before the limit was divided count as from other institutions.
- Minutes that were lost before there were make-ups are owed too.
- Founders who were saved before they had ranks are equals, so only a new one can dismiss them.
