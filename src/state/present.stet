// The present, which is the clock's time unless the clock has been set back.
part of state

// The time to schedule and show everything by, in place of the clock's. It waits for a clock that's
// been set back to catch up with the last change. But one that's over a day behind that is
// followed, since it may be a fast clock that's been put right.
pub fn State.present(self, clock: Moment) -> Moment {
  last = @changed_at else return clock
  if 0 < minute_of(last) - minute_of(clock) <= day { last } else { clock }
}

pub fn State.present_minute(self, clock: Moment) -> Int { minute_of(@present(clock)) }

// Does what `database.read` does, and gives `f` the present minute too. A read that depends on the
// time goes through here, so that it can't take that straight from the clock.
pub fn read_at_present<T: Copy + Owned>(
  request: http.Request,
  f: pure fn(State, Int) -> T fails error.Error,
) -> T {
  clock = Clock.now()
  database.read(request, state => f(state, state.present_minute(clock)))
}

// Whether a session, an outage or the policy differs. Only such a change holds the present.
fn changes_schedule(before: State, after: State) -> Bool {
  after.policy != before.policy
    or has_edits(before.sessions, after.sessions)
    or has_edits(before.outages, after.outages)
}

// `all_changes` tests each row that was edited, so a test that none can pass is only met if there
// are no such rows.
fn has_edits<V: Copy + Owned + Equal, By: store.Indexes<Text, V>>(
  before: store.Table<Text, V, store.InMemory, By>,
  after: store.Table<Text, V, store.InMemory, By>,
) -> Bool {
  not after.all_changes(before, (_, _, _) => false)
}
