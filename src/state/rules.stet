// The rules that every change has to pass, whichever route made it. A change that breaks one saves
// nothing. Each is named here, and has its test in a part of guards.stet.
part of state

pub State is saved_state.Stored {
  keeps_members = true

  // Runs at the end of every change, and saves the time that `State.present` holds to.
  fn add_to_change(before: State, edit after: State, edit tx: Tx) {
    after.changed_at = if changes_schedule(before, after) {
      before.present(tx.now)
    } else {
      before.changed_at
    }
  }

  // The first rule that's broken is the one that's reported.
  fn rules(before: State, after: State, edit tx: Tx) {
    // A new table won't compile until it's listed here, and then it needs a rule.
    State {
      policy: _,
      institutions: _,
      teams: _,
      managers: _,
      researchers: _,
      sessions: _,
      team_minutes: _,
      institution_minutes: _,
      outages: _,
      notices: _,
      changed_at: _,
    } = after

    change = Change(before, after, tx)

    // Who may change what
    only_founders_set_roles = change.only_founders_set_roles()
    tx.guard_rule("only a founder appoints or dismisses operators", only_founders_set_roles)
    only_operators_set_policy = change.only_operators_set_policy()
    tx.guard_rule("only an operator changes the policy", only_operators_set_policy)
    only_operators_set_outages = change.only_operators_set_outages()
    tx.guard_rule("only an operator records outages", only_operators_set_outages)
    only_operators_set_institutions = change.only_operators_set_institutions()
    tx.guard_rule(
      "only an operator changes an institution's shares or managers",
      only_operators_set_institutions,
    )
    only_managers_set_teams = change.only_managers_set_teams()
    tx.guard_rule(
      "only an operator or an institution's manager changes its teams",
      only_managers_set_teams,
    )
    keeps_teams = change.keeps_teams()
    tx.guard_rule("a session stays with the team that asked for it", keeps_teams)
    only_researchers_ask = change.only_researchers_ask()
    tx.guard_rule("only a team's researchers ask for time in its name", only_researchers_ask)
    only_researchers_cancel = change.only_researchers_cancel()
    tx.guard_rule("only a team's researchers cancel its sessions", only_researchers_cancel)

    // Bookings
    keeps_bookings_apart = change.keeps_bookings_apart()
    tx.guard_rule("no two bookings overlap", keeps_bookings_apart)
    avoids_outages = change.avoids_outages()
    tx.guard_rule("nothing new is booked in an outage", avoids_outages)
    spares_protected = change.spares_protected()
    tx.guard_rule(
      "a session inside the protected period isn't displaced or moved",
      spares_protected,
    )
    keeps_begun = change.keeps_begun()
    tx.guard_rule("a session that has begun stays booked", keeps_begun)
    reopens_nothing = change.reopens_nothing()
    tx.guard_rule("a clock that's set back by up to 24 hours reopens no session", reopens_nothing)

    // Cancellations
    charges_late_cancellations = change.charges_late_cancellations()
    tx.guard_rule(
      "a late cancellation is charged half of its use, and no other is",
      charges_late_cancellations,
    )
    tells_of_cancellations = change.tells_of_cancellations()
    tx.guard_rule("a team is told of every cancellation, and who made it", tells_of_cancellations)

    // Moves
    only_moves_out_of_outages = change.only_moves_out_of_outages()
    tx.guard_rule(
      "a move is counted as a bump, unless an operator's change takes it out of an outage",
      only_moves_out_of_outages,
    )
    only_moves_without_make_ups = change.only_moves_without_make_ups()
    tx.guard_rule("a booking that has a live make-up isn't moved", only_moves_without_make_ups)
    tells_of_moves = change.tells_of_moves()
    tx.guard_rule("a team is told of every move", tells_of_moves)

    // Bumps
    spares_make_ups = change.spares_make_ups()
    tx.guard_rule("a booked make-up is never displaced", spares_make_ups)
    counts_bumps = change.counts_bumps()
    tx.guard_rule("every bump is counted, and none is over the limit", counts_bumps)
    divides_bumps = change.divides_bumps()
    tx.guard_rule("each side only uses its own part of a request's bumps", divides_bumps)
    tells_of_bumps = change.tells_of_bumps()
    tx.guard_rule("a team is told of every bump", tells_of_bumps)
    only_bumps_by_margin = change.only_bumps_by_margin()
    tx.guard_rule(
      "a booking is only lost to a group that's worse served, by the margin",
      only_bumps_by_margin,
    )
    gives_true_reasons = change.gives_true_reasons()
    tx.guard_rule("the notice of a bump gives the true reason", gives_true_reasons)
    counts_bumps_by_side = change.counts_bumps_by_side()
    tx.guard_rule("a bump comes out of the part of the side that made it", counts_bumps_by_side)
    only_researchers_displace = change.only_researchers_displace()
    tx.guard_rule(
      "only a team's researchers displace others in its name",
      only_researchers_displace,
    )

    // Make-ups
    only_adds_valid_make_ups = change.only_adds_valid_make_ups()
    tx.guard_rule(
      "a make-up is a new request by the team that lost the time, within 30 days outside outages",
      only_adds_valid_make_ups,
    )
    keeps_make_ups_covered = change.keeps_make_ups_covered()
    tx.guard_rule(
      "a session's live make-ups add up to no more than it lost",
      keeps_make_ups_covered,
    )
    only_ends_unowed_make_ups = change.only_ends_unowed_make_ups()
    tx.guard_rule(
      "a make-up only ends when its session's lost minutes fall, and its team is told",
      only_ends_unowed_make_ups,
    )

    // Warning
    gives_warning = change.gives_warning()
    tx.guard_rule("only a team books its request with less than the set warning", gives_warning)
    dates_given_slots = change.dates_given_slots()
    tx.guard_rule("each slot from the service starts the time to decline it", dates_given_slots)
    warns_and_dates_offers = change.warns_and_dates_offers()
    tx.guard_rule(
      "the waiting list gives the set warning, and the time to decline",
      warns_and_dates_offers,
    )

    // Use
    leaves_out_lost_minutes = change.leaves_out_lost_minutes()
    tx.guard_rule("minutes lost to outages don't count as use", leaves_out_lost_minutes)
    team_use_adds_up = change.team_use_adds_up()
    tx.guard_rule("a team's use adds up", team_use_adds_up)
    institution_use_adds_up = change.institution_use_adds_up()
    tx.guard_rule("an institution's use adds up", institution_use_adds_up)

    // Quotas. A request may run into these, so each has a message, which is sent with 409. They
    // come last, so that they hide no bug.
    limits_institutions = change.limits_institutions()
    tx.guard_rule(
      "there are at most 100 institutions",
      limits_institutions,
      message: "There are too many institutions.",
    )
    limits_teams = change.limits_teams()
    tx.guard_rule(
      "an institution has at most 200 teams",
      limits_teams,
      message: "The institution has too many teams.",
    )
    limits_researchers = change.limits_researchers()
    tx.guard_rule(
      "a team has at most 1,000 researchers",
      limits_researchers,
      message: "The team has too many researchers.",
    )
    limits_open_requests = change.limits_open_requests()
    tx.guard_rule(
      "an institution has at most 1,000 open requests",
      limits_open_requests,
      message: "The institution has too many sessions that are waiting or still to come.",
    )
    limits_daily_requests = change.limits_daily_requests()
    tx.guard_rule(
      "an institution makes at most 2,000 requests a day",
      limits_daily_requests,
      message: "The institution has made too many requests today.",
    )

    // These are also proved for every route, including any that's added later. Only tests skip
    // them. They have to be in this function, and use the results above in place of new calls.
    if not tx.skips_proof {
      proved require if is_valid(before) { is_valid(after) }
      proved require if is_valid(before) { keeps_teams }
      proved require if is_valid(before) { only_researchers_ask and only_researchers_cancel }
      proved require if is_valid(before) { spares_protected and keeps_begun }
      proved require if is_valid(before) { reopens_nothing }
      proved require if is_valid(before) { charges_late_cancellations and dates_given_slots }
      proved require if is_valid(before) { spares_make_ups }
      proved require if is_valid(before) { counts_bumps and divides_bumps }
      proved require if is_valid(before) { gives_warning }
      proved require if is_valid(before) { loses_only_by_margin_or_move(before, after, change.now) }
      proved require if is_valid(before) and covers_make_ups(before, change.now) {
        covers_make_ups(after, change.now)
      }
    }
  }
}
