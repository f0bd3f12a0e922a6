// When a make-up may be asked for, and when it ends.
part of guards

pub fn Change.only_adds_valid_make_ups(self) -> Bool {
  @after.sessions.all_changes(@before.sessions, (_, was, is_now) => {
    session = is_now else return true
    id = session.makes_up else return true
    if was?.makes_up == id and not asks_anew(was, session) { return true }
    lost = @before.sessions.get(id) else return false
    was is none
      and lost.team == session.team
      and lost.slot() is some(slot)
      and is_in_make_up_period(@before, slot, session.window.end)
  })
}

fn is_in_make_up_period(state: State, lost: Span, finish_by: Int) -> Bool {
  delay = spans.between(lost.end, finish_by) else return true
  delay.minutes() <= make_up_period
    or spans.gaps(delay, state.outages_in(delay)).sum(gap => gap.minutes()) <= make_up_period
}

pub fn Change.keeps_make_ups_covered(self) -> Bool {
  @after.sessions.all_changes(@before.sessions, (id, was, is_now) => {
    if has_lost_less(@before, @after, id) and not has_lost_enough(@after, id, @now) { return false }
    lost = is_now?.makes_up else return true
    was?.is_live(@now) == true or has_lost_enough(@after, lost, @now)
  })
}

pub fn Change.only_ends_unowed_make_ups(self) -> Bool {
  @after.sessions.all_changes(@before.sessions, (id, was, is_now) => {
    (lost, session) = (was?.makes_up else return true, is_now else return true)
    session.makes_up is not none
      or (has_lost_less(@before, @after, lost)
        and @after.notices.all_with_key(it => it.ended_make_up, id).under(session.team).count()
          == 1)
  })
}

fn saved_lost_minutes(state: State, id: Str) -> Int { state.sessions.get(id)?.lost_minutes else 0 }

fn has_lost_less(before: State, after: State, id: Str) -> Bool {
  saved_lost_minutes(after, id) < saved_lost_minutes(before, id)
}

fn has_lost_enough(state: State, id: Str, now: Int) -> Bool {
  state.live_make_ups(id, now).sum(make_up => make_up.minutes) <= saved_lost_minutes(state, id)
}
