# Notes

## Open questions about the spec
src/open_questions.tests plays out the first two.

- **May a split change which request gets an institution's turn on the waiting list?** It may, since
  its best ranked team uses the turn. A longer request can then take time that another institution
  would have had next. That time counts as use, and can be displaced.
- **Should a bump still count if the winner cancels?** It does. So a friendly institution can bump a
  booking and cancel until it's safe from all other institutions, at no cost. Charging for a canceled session that
  displaced another would put a price on that.
- **Should a late cancellation count as use?** The spec doesn't say, so a session that's canceled
  before it starts costs nothing, even in the protected period.
- **Should an outage move the sessions that it covers?** That could move a protected session, or
  bump one too often. So they stay, their lost minutes aren't counted, and their teams are told.
- **Does a team's standing count against other institutions?** If it did, an institution could split
  off a team with no history and outrank everyone. So teams of different institutions are compared
  by their institutions' standings, and teams of one institution by their own.
- **Who wins a tie between institutions on the waiting list?** The one with the oldest request that
  fits, whichever of its teams made it, so that a split can't decide the tie.
- **Does a new policy apply to existing bookings?** It does, at once. So a shorter protected period
  exposes sessions that the longer one covered, and a lower `max_bumps` undoes no earlier bump.
- **Should a team be told who canceled its session?** It gets no notice. So a manager or an operator
  can add themselves to the team, cancel even a protected session and leave, and only the log shows it.
- **Should each team have part of its institution's quotas?** It has none, so that a split adds
  nothing. One team can use them up, and the others then get 409, however underserved they are.
- **How is a leaked password dealt with?** No password can be changed. Anyone's parts can be taken
  away, except the first operator's, whom nobody can dismiss.

## Rules that must always hold
1. Splitting a team never increases its institution's share.
2. My session can't be displaced once it's inside the protected period.
3. My request isn't bumped more than the set number of times. While that limit stays the same, bumps
   within my institution never reduce how often other institutions may bump it.
4. Minutes lost to outages never count as my use.
5. Nobody else is booked on the machine during my session.
6. I only lose a booking to someone who is worse served than I am, by a margin that grows as the
   date nears, even when they're counted with all the time that they displace. And I'm told why.
7. Only my team can book or cancel in its name.
8. No reply shows another institution my institution's teams, or which of them holds or won a booking.
9. Nobody erases their use by canceling a session that has begun.
10. The service never books my session by itself with less than the set warning.

## Other rules that a user would notice
- Time is in whole minutes. A request's window is rounded inward, and an outage outward. The first
  minute that can be booked is the next one.
- A session lasts from 5 minutes to 24 hours. An outage lasts up to 31 days, so a longer one is
  recorded in parts. Neither may end more than 366 days ahead.
- A session counts on the day that it starts, in UTC, whether or not the team turns up. Use fades at
  midnight, evenly between one halving and the next, and is gone after 17 half-lives.
- When a request would displace several of one rival's bookings, each is judged as if the rival had
  already lost the others. Among slots that displace equally few, the earliest is taken.
- A request only displaces others when it's made, or when its team retries it. A bump never sets off
  another.
- Bumps that were saved before the limit was divided count as from other institutions.
- A team that's split off starts with no people and no use. Those stay with the original team.
- Shares are from 1 to 1,000,000. Entitlements are shown rounded down to a millionth of the machine,
  but ranks are worked out from the exact shares.
- Institutions, teams, sessions and accounts are never removed. To retire a team, cancel its sessions
  and remove its researchers.
- An institution's or a team's name is up to 64 lower-case letters, digits or hyphens. A person's
  name can't have an @.
- Anyone may join, but sees nothing until they're given a part. A person may have several, in any
  institutions, and managers and operators may add themselves to a team.
- When someone is removed from any team, or as a manager, a repeat of any of their earlier writes gets
  409 in place of its first reply. It isn't done again.
- A session belongs to its team, and stays when the researcher who asked for it leaves.
- There may be 100 institutions, 200 teams in each and 1,000 researchers in a team. An institution
  may make 2,000 requests a day, and have 1,000 that are waiting or still to come. Past any of those,
  the request gets 409.
