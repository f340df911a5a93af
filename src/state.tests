// These tests break each rule in `State.rules` on purpose. The routes never do, so nothing else
// would notice if a rule were weakened or removed.

// Returns the name of the rule that refuses this edit, or none if they all allow it.
fn refusal(before: State, user_id: Str, make_edit: fn(edit State)) -> Text? {
  var after = copy before, tx = saved_state.fake_tx(user_id, Moment.epoch())
  make_edit(edit after)
  saved_state.run_rules(before, after, edit tx)
  tx.broken_rule.map(broken => "{broken.text()}")
}

fn with_ann() -> State {
  var state = State {}
  state.consents.put("ann", Moment.epoch())
  state
}

test "only a contributor changes their consent" {
  rule = "only a contributor changes their consent"
  expect refusal(with_ann(), "ann", state => state.withdraw("ann")) is none
  expect refusal(with_ann(), "bo", state => state.withdraw("ann")) == rule
  expect refusal(with_ann(), "ann", state => state.consents.put("bo", Moment.epoch())) == rule
}
