// These tests break each rule in `State.rules` on purpose. The routes never do, so nothing else
// would notice if a rule were weakened or removed.

fn sample_state() -> State {
  var state = State {}
  state.preferences.put("ann", preferences_of("ann"))
  state
}

fn preferences_of(owner: Str) -> Private<Preferences> {
  Private(owner, Preferences { topics: [], daily_limit: 5 })
}

// Returns whether the rules let `user_id` make this edit to the sample state.
fn is_allowed(user_id: Str, make_edit: fn(edit State)) -> Bool {
  before = sample_state()
  var after = copy before, tx = saved_state.fake_tx(user_id, Moment.epoch())
  make_edit(edit after)
  saved_state.run_rules(before, after, edit tx)
  tx.broken_rule is none
}

test "a reader can change only their own preferences" {
  expect is_allowed("ann", state => state.preferences.remove("ann"))
  expect is_allowed("bo", state => state.preferences.put("bo", preferences_of("bo")))
  expect not is_allowed("bo", state => state.preferences.remove("ann"))
  expect not is_allowed("bo", state => state.preferences.put("ann", preferences_of("bo")))
  expect not is_allowed("bo", state => state.preferences.put("bo", preferences_of("ann")))
}

test "a removed member's preferences are deleted, and nobody else's are" {
  var state = sample_state(), tx = saved_state.fake_tx("ann", Moment.epoch())
  state.preferences.put("bo", preferences_of("bo"))
  state.remove_member(edit tx, "ann")
  expect state.preferences.all().keys() == ["bo"]
}
