// These tests break each rule in `State.rules` on purpose. The routes never do, so nothing else
// would notice if a rule were weakened or removed.

fn example_state() -> State {
  var state = State {}
  state.institutions.put("north", Institution { shares: 1 })
  state
}

// Returns the rule that this edit of the example breaks, or "" if it breaks none.
fn broken_rule(role: Int, make_edit: fn(edit State)) -> Text {
  before = example_state()
  var after = copy before, tx = saved_state.fake_tx("ann", Moment.epoch(), role)
  make_edit(edit after)
  saved_state.run_rules(before, after, edit tx)
  if tx.broken_rule is some(rule) { "{rule.text()}" } else { "" }
}

fn add_institutions(edit state: State, count: Int) {
  for number in 0..count {
    state.institutions.put("new-{number}", Institution { shares: 1 })
  }
}

test "only an operator changes an institution's shares" {
  expect broken_rule(1, state => add_institutions(edit state, 1)) == ""
  expect broken_rule(0, state => add_institutions(edit state, 1)).contains("only an operator")
}

test "there are at most 100 institutions" {
  expect broken_rule(1, state => add_institutions(edit state, 99)) == ""
  expect broken_rule(1, state => add_institutions(edit state, 100)).contains("too many")
}
