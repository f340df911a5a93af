// These tests break each rule in `State.rules` on purpose. The routes never do, so nothing else
// would notice if a rule were weakened or removed.
import server/members
import ./observations { Observation }
import ./roles { Role }
import ./signs { Form, Sign }

// Returns the name of the rule that refuses this edit, or none if they all allow it.
fn refusal(before: State, user_id: Str, role: Role, make_edit: fn(edit State)) -> Text? {
  var after = copy before, tx = saved_state.fake_tx(user_id, Moment.epoch(), role.rank)
  make_edit(edit after)
  saved_state.run_rules(before, after, edit tx)
  tx.broken_rule.map(broken => "{broken.text()}")
}

fn living_in(community: Term) -> Profile { Profile { code: "p1", community, age_group: "1980s" } }

fn water(handshape: Term, variant: Str) -> Observation {
  sign = Sign { gloss: "agua", form: Form { handshape, location: "chin", movement: "tap" } }
  Observation(sign, "", Moment.epoch(), variant)
}

fn with_ann() -> State {
  var state = State {}
  state.consents.put("ann", Moment.epoch())
  state.profiles.put("ann", living_in("managua"))
  state.observations.put(("ann", "1"), water("w", "v1"))
  state
}

// Withdrawing these takes more than one step.
fn with_three_examples() -> State {
  var state = with_ann()
  for id in ["2", "3"] { state.observations.put(("ann", id), water("w", "v1")) }
  state
}

test "only its signer gives consent, and they or an editor withdraw it" {
  rule = "only its signer gives consent, and they or an editor withdraw it"
  expect refusal(with_ann(), "ann", :contributor, state => state.withdraw("ann")) is none
  expect refusal(with_ann(), "ed", :editor, state => state.withdraw("ann")) is none
  expect refusal(with_ann(), "rey", :researcher, state => state.withdraw("ann")) == rule
  expect refusal(with_ann(), "bo", :admin, state => state.consents.put("ann", Moment.epoch() + 1h))
    == rule
  expect refusal(with_ann(), "ann", :admin, state => state.consents.put("bo", Moment.epoch()))
    == rule
}

test "only its signer or an editor begins a withdrawal, and it then needs nobody" {
  rule = "only its signer gives consent, and they or an editor withdraw it"
  var before = with_three_examples()
  expect refusal(before, "ann", :contributor, state => state.withdraw("ann")) is none
  expect refusal(before, "ed", :editor, state => state.withdraw("ann")) is none
  expect refusal(before, "rey", :researcher, state => state.withdraw("ann")) == rule
  expect refusal(before, "", :contributor, state => state.withdraw("ann")) == rule

  before.withdraw("ann")
  expect refusal(before, "", :contributor, state => state.erase_some(each(1, 2))) is none
}

test "a withdrawal lasts until the consent is gone" {
  rule = "a withdrawal lasts until the consent is gone"
  var before = with_three_examples()
  before.withdraw("ann")
  expect refusal(before, "ann", :admin, state => state.withdrawals.remove("ann")) == rule
  expect refusal(before, "ann", :admin, state => {
    state.erase_some(2)
    state.withdrawals.put("ann", Withdrawal {})
  }) == rule
}

test "a profile isn't held without consent" {
  rule = "nothing is held without consent"
  profile = living_in("león")
  expect refusal(State {}, "ed", :editor, state => state.profiles.put("bo", profile)) == rule
  expect refusal(with_ann(), "ann", :contributor, state => state.consents.remove("ann")) == rule
}

test "a withdrawal touches nobody else" {
  var before = with_three_examples()
  for signer in ["bo", "cy"] { before.consents.put(signer, Moment.epoch()) }
  expect refusal(before, "ed", :editor, state => state.withdraw("bo")) is none

  slip = each(0..4)
  expect refusal(before, "ed", :editor, state => {
    state.withdraw("bo")
    match slip {
      0 => state.withdraw("cy")
      1 => state.profiles.put("ann", living_in("león"))
      2 => state.withdrawals.put("ann", Withdrawal {})
      else => state.observations.remove(("ann", "1"))
    }
  }) == "a withdrawal touches nobody else"

  expect refusal(before, "ed", :editor, state => {
    state.withdraw("ann")
    state.consents.put("ed", Moment.epoch())
  }) == "a withdrawal touches nobody else"
}

test "a researcher notes a profile, and an editor corrects it" {
  rule = "a researcher notes a profile, and an editor corrects it"
  profile = living_in("león")
  var unnoted = with_ann()
  unnoted.profiles.remove("ann")
  expect refusal(unnoted, "ann", :contributor, state => state.profiles.put("ann", profile)) == rule
  expect refusal(unnoted, "rey", :researcher, state => state.profiles.put("ann", profile)) is none
  expect refusal(with_ann(), "rey", :researcher, state => state.profiles.put("ann", profile))
    == rule
  expect refusal(with_ann(), "ed", :editor, state => state.profiles.put("ann", profile)) is none
  expect refusal(with_ann(), "rey", :researcher, state => state.profiles.remove("ann")) == rule
}

test "an example isn't held without consent" {
  rule = "nothing is held without consent"
  add = water("y", "v2")
  expect refusal(with_ann(), "ed", :editor, state => state.observations.put(("bo", "2"), add))
    == rule
  expect refusal(with_ann(), "ann", :contributor, state => {
    state.consents.remove("ann")
    state.profiles.remove("ann")
  }) == rule
}

test "only its signer or an editor removes an example" {
  rule = "only its signer or an editor removes an example"
  key: (Text, Text) = ("ann", "1")
  expect refusal(with_ann(), "ann", :contributor, state => state.observations.remove(key)) is none
  expect refusal(with_ann(), "ed", :editor, state => state.observations.remove(key)) is none
  expect refusal(with_ann(), "rey", :researcher, state => state.observations.remove(key)) == rule
}

// Returns the rule that keeps someone with this role from adding an example of Ann's.
fn refusal_to_add(role: Role, example: Observation) -> Text? {
  refusal(with_ann(), "someone", role, state => state.observations.put(("ann", "2"), example))
}

test "only a researcher records an example" {
  expect refusal_to_add(:researcher, water("y", "v2")) is none
  expect refusal_to_add(:contributor, water("y", "v2")) == "only a researcher records an example"
}

test "only an editor decides on an example" {
  rule = "only an editor decides on an example"
  key: ObservationKey = ("ann", "1")
  standing = Standing { variant: "v1", review: :approved }
  expect refusal(with_ann(), "ed", :editor, state => state.set_standing(key, standing)) is none
  expect refusal(with_ann(), "rey", :researcher, state => state.set_standing(key, standing)) == rule
  expect refusal_to_add(:researcher, Observation { ..water("w", "v1"), standing }) == rule
}

test "a researcher can't merge variants" {
  rule = "a new example joins only its own sign"
  expect refusal_to_add(:researcher, water("w", "v1")) is none
  expect refusal_to_add(:researcher, water("y", "v1")) == rule
  expect refusal_to_add(:researcher, water("w", "v2")) == rule

  moved = Standing { variant: "v2", review: :pending }
  expect refusal(with_ann(), "rey", :researcher, state => state.set_standing(("ann", "1"), moved))
    == "only an editor decides on an example"
}

test "only an editor changes a gloss" {
  key: ObservationKey = ("ann", "1")
  expect refusal(with_ann(), "ed", :editor, state => state.set_gloss("zumo", [key])) is none
  expect refusal(with_ann(), "rey", :researcher, state => state.set_gloss("zumo", [key]))
    == "only an editor changes a gloss"
}

test "a correction loses and decides nothing" {
  key: ObservationKey = ("ann", "1")
  other: ObservationKey = ("ann", "2")
  var before = with_ann()
  before.observations.put(other, water("w", "v1"))
  expect refusal(before, "ed", :editor, state => state.set_gloss("zumo", [key, other])) is none
  before.observations.put(("ann", "3"), water("y", "v3").with_gloss("zumo", released: 0))
  expect refusal(before, "ed", :editor, state => {
    state.set_gloss("zumo", [key, other])
    state.move_to("v3", [key, other])
  }) is none

  slip = each(0..4)
  expect refusal(before, "ed", :editor, state => {
    state.set_gloss("zumo", [key, other])
    match slip {
      0 => state.observations.remove(other)
      1 => state.set_standing(other, Standing { variant: "v1", review: :approved })
      2 => state.set_standing(other, Standing { variant: "v3", review: :approved })
      else => state.move_to("v2", [key, other])
    }
  }) == "a correction loses and decides nothing"
}

fn titled(title: Title) -> Edition {
  Edition { title, min_signers: 3, released_at: Moment.epoch() }
}

fn with_edition() -> State {
  var state = with_ann()
  state.editions.put(1, titled("First"))
  state
}

test "only an editor adds an edition, and none changes" {
  rule = "only an editor adds an edition, and none changes"
  (before, next) = (with_edition(), titled("Second"))
  expect refusal(before, "ed", :editor, state => state.editions.put(2, next)) is none
  expect refusal(before, "rey", :researcher, state => state.editions.put(2, next)) == rule
  expect refusal(before, "ed", :editor, state => state.editions.put(each(1, 3), next)) == rule
  expect refusal(before, "ed", :editor, state => state.editions.remove(1)) == rule
}

test "a released edition's examples aren't rewritten" {
  rule = "a released edition's examples aren't rewritten"
  key: ObservationKey = ("ann", "1")
  standing = Standing { variant: "v1", review: :approved }
  backdated = Observation { ..water("w", "v1"), standing }
  before = with_edition()
  expect refusal(before, "ed", :editor, state => state.set_standing(key, standing)) is none
  expect refusal(before, "ed", :editor, state => state.observations.put(key, backdated)) == rule
  expect refusal(before, "ed", :editor, state => state.observations.put(key, water("y", "v1")))
    == rule
  expect refusal_to_add(:editor, backdated) == rule

  respelt = water("w", "v1").with_gloss("zumo", released: 0)
  expect refusal(before, "ed", :editor, state => state.set_gloss("zumo", [key])) is none
  expect refusal(before, "ed", :editor, state => state.observations.put(key, respelt)) == rule
}

// Returns the rule that keeps a member who has this role from demoting themselves, or someone else.
fn refusal_to_demote(role: Role, is_own: Bool) -> Text? {
  var setup = saved_state.fake_tx("", Moment.epoch())
  ann = members.add_account(edit setup, "ann", members.no_password(), database).id
  bo = members.add_account(edit setup, "bo", members.no_password(), database).id
  var tx = saved_state.fake_tx(if is_own { ann } else { bo }, Moment.epoch(), role.rank)
  tx.members = setup.members
  members.set_role(edit tx, ann, Role.researcher.rank, members.allowed_by_app(), database)
  saved_state.run_rules(State {}, State {}, edit tx)
  tx.broken_rule.map(broken => "{broken.text()}")
}

test "only an admin changes a role, and never their own" {
  rule = "only an admin changes a role, and never their own"
  expect refusal_to_demote(:admin, is_own: false) is none
  expect refusal_to_demote(:admin, is_own: true) == rule
  expect refusal_to_demote(:editor, is_own: false) == rule
}

// Returns the rule that keeps a member who has this role from leaving only `other` behind.
fn refusal_to_leave(role: Role, other: Role) -> Text? {
  var setup = saved_state.fake_tx("", Moment.epoch())
  ann = members.add_account(edit setup, "ann", members.no_password(), database).id
  bo = members.add_account(edit setup, "bo", members.no_password(), database).id
  if other is not :contributor {
    members.set_role(edit setup, bo, other.rank, members.allowed_by_app(), database)
  }

  var tx = saved_state.fake_tx(ann, Moment.epoch(), role.rank)
  tx.members = setup.members
  members.remove_account(edit tx, ann, members.allowed_by_app(), database)
  saved_state.run_rules(State {}, State {}, edit tx)
  tx.broken_rule.map(broken => "{broken.text()}")
}

test "the last admin doesn't leave" {
  expect refusal_to_leave(:admin, other: :editor) == "the last admin doesn't leave"
  expect refusal_to_leave(:admin, other: :admin) is none
  expect refusal_to_leave(:editor, other: :contributor) is none
}
