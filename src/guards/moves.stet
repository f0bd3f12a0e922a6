// When a booking may be moved out of an outage.
part of guards

// Other rules keep a move out of the protected period, and its new slot free, whole and in time.
pub fn Change.only_moves_out_of_outages(self) -> Bool {
  @after.sessions.all_changes(@before.sessions, (_, was, is_now) => {
    (from, _) = move_of(was, is_now) else return true
    @is_by_operator()
      and not @after.outages_in(from).is_empty()
      and is_now?.minutes == was?.minutes
      and is_now?.window == was?.window
  })
}

pub fn Change.only_moves_without_make_ups(self) -> Bool {
  @after.sessions.all_changes(@before.sessions, (id, was, is_now) => {
    move_of(was, is_now) is none or @before.live_make_ups(id, @now).is_empty()
  })
}

pub fn Change.tells_of_moves(self) -> Bool {
  @after.sessions.all_changes(@before.sessions, (id, was, is_now) => {
    (team, (from, to)) = (was?.team else return true, move_of(was, is_now) else return true)
    added = @after.notices
      .all_with_key(it => it.moved_session, id)
      .under(team)
      .after((team, @before.notices.count_under(team)))
    added.values() == [Notice { session: id, at: @now, event: :moved(from, to) }]
  })
}
