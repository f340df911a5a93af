// These tests break each rule in `State.rules` on purpose. The routes never do, so nothing else
// would notice if a rule were weakened or removed.
import ./roles { Role }

// Returns the name of the rule that refuses this edit, or none if they all allow it.
fn refusal(before: State, user_id: Str, role: Role, make_edit: fn(edit State)) -> Text? {
  var after = copy before, tx = saved_state.fake_tx(user_id, Moment.epoch(), role.rank)
  make_edit(edit after)
  saved_state.run_rules(before, after, edit tx)
  tx.broken_rule.map(broken => "{broken.text()}")
}

fn living_in(community: Term) -> Profile { Profile { code: "p1", community, age_group: "1980s" } }

fn with_ann() -> State {
  var state = State {}
  state.consents.put("ann", Moment.epoch())
  state.profiles.put("ann", living_in("managua"))
  state
}

test "only a contributor changes their consent" {
  rule = "only a contributor changes their consent"
  expect refusal(with_ann(), "ann", :contributor, state => state.withdraw("ann")) is none
  expect refusal(with_ann(), "bo", :admin, state => state.withdraw("ann")) == rule
  expect refusal(with_ann(), "ann", :admin, state => state.consents.put("bo", Moment.epoch()))
    == rule
}

test "a profile isn't held without consent" {
  rule = "nothing is held without consent"
  profile = living_in("león")
  expect refusal(State {}, "ed", :editor, state => state.profiles.put("bo", profile)) == rule
  expect refusal(with_ann(), "ann", :contributor, state => state.consents.remove("ann")) == rule
}

test "a researcher notes a profile, and an editor corrects it" {
  rule = "a researcher notes a profile, and an editor corrects it"
  profile = living_in("león")
  var unnoted = with_ann()
  unnoted.profiles.remove("ann")
  expect refusal(unnoted, "ann", :contributor, state => state.profiles.put("ann", profile)) == rule
  expect refusal(unnoted, "rey", :researcher, state => state.profiles.put("ann", profile)) is none
  expect refusal(with_ann(), "rey", :researcher, state => state.profiles.put("ann", profile))
    == rule
  expect refusal(with_ann(), "ed", :editor, state => state.profiles.put("ann", profile)) is none
  expect refusal(with_ann(), "rey", :researcher, state => state.profiles.remove("ann")) == rule
}
