// Why a session's live make-ups go on fitting in the minutes that it lost.
part of calendar_rules

// Whether no session claims more from any other than it did.
pub spec fn claims_no_more(before: State, after: State, now: Int) -> Bool {
  every key: Text {
    every id: Text {
      claim_on(after.sessions.contents().get(key), id, now)
        <= claim_on(before.sessions.contents().get(key), id, now)
    }
  }
}

pub proof fn totals_fall(before: State, after: State, now: Int) {
  require claims_no_more(before, after, now)
  claim every id: Text {
    minutes_claimed(after.sessions.contents(), id, now)
      <= minutes_claimed(before.sessions.contents(), id, now)
  } by {
    total_falls(before.sessions.contents(), after.sessions.contents(), id, now, now)
  }
}

// A new session only adds its own claim.
pub proof fn totals_gain(before: State, after: State, added: Text, now: Int) {
  require every key: Text {
    key == added or after.sessions.contents().get(key) == before.sessions.contents().get(key)
  }

  claim every id: Text {
    minutes_claimed(after.sessions.contents(), id, now)
      <= minutes_claimed(before.sessions.contents(), id, now)
        + claim_on(after.sessions.contents().get(added), id, now)
  } by {
    total_falls(before.sessions.contents(), after.sessions.contents().without(added), id, now, now)
  }
}

// Between changes, a make-up can only expire.
pub proof fn time_keeps_make_ups_covered(state: State, now: Int, later: Int) {
  require covers_make_ups(state, now) and now <= later
  claim covers_make_ups(state, later)
}

proof fn total_falls(
  before: SpecMap<Text, Session>,
  after: SpecMap<Text, Session>,
  id: Text,
  now: Int,
  later: Int,
) {
  require every key: Text {
    claim_on(after.get(key), id, later) <= claim_on(before.get(key), id, now)
  }

  claim minutes_claimed(after, id, later) <= minutes_claimed(before, id, now)
  decreases after.size()

  if after.entry_list().last() is some(last) {
    total_falls(before.without(last.key), after.without(last.key), id, now, later)
  }
}

// Whether the list has each of the session's live make-ups.
pub spec fn lists_claims(
  sessions: SpecMap<Text, Session>,
  make_ups: [MakeUp],
  id: Text,
  now: Int,
) -> Bool {
  every key: Text {
    if claim_on(sessions.get(key), id, now) > 0 {
      any make_up in make_ups {
        make_up.id == key and make_up.minutes == claim_on(sessions.get(key), id, now)
      }
    }
  }
}

pub proof fn list_bounds_total(
  sessions: SpecMap<Text, Session>,
  make_ups: [MakeUp],
  id: Text,
  now: Int,
) {
  require lists_claims(sessions, make_ups, id, now)
  claim minutes_claimed(sessions, id, now) <= make_ups.sum(make_up => make_up.minutes)
  decreases make_ups.size

  if make_ups.last() is some(last) {
    rest = make_ups[..make_ups.size - 1]
    if claim_on(sessions.get(last.id), id, now) == last.minutes {
      list_bounds_total(sessions.without(last.id), rest, id, now)
    } else {
      list_bounds_total(sessions, rest, id, now)
    }
  }
}
