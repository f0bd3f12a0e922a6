# Notes

## Open questions about the spec
- **Should a late cancellation count as use?** The spec doesn't say, so a session that's canceled
  before it starts costs nothing.
- **Should an outage move the sessions that it covers?** That could move a protected session, or
  bump one too often. So they stay, their lost minutes aren't counted, and their teams are told.
- **Does a team's standing count against other institutions?** If it did, an institution could split
  off a team with no history and outrank everyone. So teams of different institutions are compared
  by their institutions' standings, and teams of one institution by their own.

## Rules that must always hold
1. Splitting a team never increases its institution's share.
2. My session can't be displaced once it's inside the protected period.
3. My request isn't bumped more than the set number of times.
4. Minutes lost to outages never count as my use.
5. Nobody else is booked on the machine during my session.
6. I only lose a booking to someone who is worse served than I am, by a margin that grows as the
   date nears, and I'm told why.
7. Only my team can book or cancel in its name.
