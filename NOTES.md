# Notes

## Open questions about the spec
- **Should a team be able to pass one slot from one of its requests to the next, for free?** It can queue
  several requests for a slot that it holds, and cancel the first just before it's protected. The waiting
  list gives the slot to the next, which may be declined for `warning_hours`, and so on. So unless someone
  else is ahead on the waiting list, it can keep the slot until just before it starts, and never be
  charged. That follows from rule 19, so it's allowed today.

## Rules that must always hold
1. Splitting a team never increases its institution's share. That's its entitlement, its standing, its
   turn on the waiting list, and how often others may bump its requests.
2. My session can't be displaced once it's inside the protected period.
3. My request isn't bumped more than the set number of times. While that limit stays the same, bumps
   within my institution never reduce how often other institutions may bump it.
4. Minutes lost to outages never count as my use, not even in the charge for a late cancellation.
5. Nobody else is booked on the machine during my session.
6. Unless my team cancels it, I only lose my slot in two ways, and neither happens inside the protected
   period. One is to someone who is worse served than I am, by a margin that grows as the date nears,
   even when they're counted with all the time that they displace. The other is by a move out of an
   outage, which leaves me a whole booking in my window. And I'm told why.
7. Only my team can book or cancel in its name.
8. No reply shows another institution my institution's teams, or which of them holds or won a booking.
9. Nobody erases their use by canceling a session that has begun.
10. The service never books my session by itself with less than the set warning.
11. My team is told of every cancellation of its sessions, and who made it.
12. Changing my password ends all my earlier logins, and only the new one logs in.
13. My session's live make-ups never add up to more minutes than it lost.
14. A booked make-up is never displaced.
15. Canceling a waiting request, or a booking that isn't yet protected, costs me nothing.
16. A late cancellation never costs me more than half of the session's minutes.
17. The time that I cancel is free for others at once, whether or not I'm charged.
18. A dismissed operator stays dismissed until a founder appoints them.
19. Declining a time that the service chose, within the warning, costs me nothing.
20. A clock that's up to 24 hours behind the last saved change never reopens a session that had begun
    or expired by then.
21. Later outages lower a charge to half of the minutes that they leave. Withdrawing or correcting one
    never takes it above what it first was.
22. A repeat of joining, logging in or logging out is handled afresh, whatever its `idempotency-key`.

## Other rules that a user would notice
- Time is in whole minutes. A request's window is rounded inward, and an outage outward. The first
  minute that can be booked is the next one.
- A session lasts from 5 minutes to 24 hours. An outage lasts up to 31 days, so a longer one is
  recorded in parts. Neither may end more than 366 days ahead.
- A write that changes nothing, such as a retry that goes on waiting, doesn't count as the last change
  when the clock is set back. One that's made while the present is held counts as made in that minute.
- A session counts on the day that it starts, in UTC, whether or not the team turns up. Use fades at
  midnight, evenly between one halving and the next, and is gone after 17 half-lives.
- When a request would displace several of one rival's bookings, each is judged as if the rival had
  already lost the others. Among slots that displace equally few, the earliest is taken.
- The time that a challenger is judged on includes any of its own institution's that it displaces.
- A request only displaces others when it's made, or when its team retries it. A bump never sets off
  another.
- A bump counts even if the winner cancels.
- Bumps that were saved before the limit was divided count as from other institutions.
- Institutions are compared by their own standings, and a tie on the waiting list goes to the one with
  the oldest request that fits. Which of its requests uses a turn is its own affair, even if a split
  changes that.
- The time that a bumped request is then given comes from the waiting list, so it may be declined.
- Slots that were saved before they could be declined are charged as if the team had taken them.
- A late cancellation of a make-up is charged too, and all its minutes are owed again.
- An outage that changes a charge gives no notice, and leaves nothing owed.
- Cancellations that were saved before there were charges stay free.
- Recording or correcting an outage moves the bookings that it overlaps, where it can. Nothing else
  does, not even starting up. Those that stay lose minutes, and their teams are told.
- A correction decides its moves first. So a booking that had a live make-up stays, even if the same
  correction ends that make-up.
- A move may be to an earlier time, or into the protected period.
- Lost minutes are owed, including those from before there were make-ups. A make-up lasts at least 5
  minutes, like any session, so less than that can't be claimed.
- A session with live make-ups may be bumped, and those then become ordinary requests.
- A make-up that's canceled or expired keeps its `makes_up`. One that's running or finished can still
  become ordinary, and its notice then has its `slot`.
- A new policy applies at once. So a shorter protected period exposes sessions that the longer one
  covered. A lower `max_bumps` undoes no earlier bump, and a bump within the institution counts toward
  it, even if it's now 1.
- A team that's split off starts with no people and no use. Those stay with the original team.
- Shares are from 1 to 1,000,000. Entitlements are shown rounded down to a millionth of the machine,
  but ranks are worked out from the exact shares.
- Institutions, teams, sessions and accounts are never removed. To retire a team, cancel its sessions
  and remove its researchers.
- An institution's or a team's name is up to 64 lower-case letters, digits or hyphens. A person's
  name can't have an @.
- Anyone may join, but sees nothing until they're given a part. A person may have several, in any
  institutions, and managers and operators may add themselves to a team.
- A founder who's appointed stays a founder. Appointing yourself or a later founder gets 403.
- Founders who were saved before they had ranks are equals, so only a new one can dismiss them.
- A stolen account isn't recovered. If a thief changes the password first, its owner joins under a new
  name, and the old one's parts are taken away. For a founder, see README.md.
- A change of password that's refused changes nothing. A wrong old password gets 403, and a new one
  has to be one that joining would accept, which may be the old one. After five wrong guesses, more
  have to wait or get 429. If the reply is lost, log in again, since a repeat gets 401.
- When someone is removed from any team, or as a manager, a repeat of any of their earlier writes gets
  409 in place of its first reply. It isn't done again.
- A session belongs to its team, and stays when the researcher who asked for it leaves.
- There may be 100 institutions, 200 teams in each and 1,000 researchers in a team. An institution
  may make 2,000 requests a day, and have 1,000 that are waiting or still to come. Past any of those,
  the request gets 409. Quotas belong to the institution, so one team can use them up.
