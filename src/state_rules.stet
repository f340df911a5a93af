// The rules that every change to the State has to follow. Each is a function, named after the
// words that the log gives when it's broken.
part of state

pub State is saved_state.Stored {
  keeps_members = true

  // These are checked at every change. Each that has a `proved require` is also proved for every
  // route, including any added later. If a change breaks several, the log names the first.
  fn rules(before: State, after: State, edit tx: Tx) {
    // A new table won't compile until it's listed here.
    State { consents: _, profiles: _, observations: _, editions: _, withdrawals: _ } = after

    // Consent and withdrawal
    signer_consents_and_they_or_editor_withdraw(before, after, edit tx)
    nothing_is_held_without_consent(before, after, edit tx)
    withdrawal_lasts_until_consent_is_gone(before, after, edit tx)
    withdrawal_touches_nobody_else(before, after, edit tx)

    // Profiles and examples
    researcher_notes_profile_and_editor_corrects_it(before, after, edit tx)
    only_signer_or_editor_removes_example(before, after, edit tx)
    only_researcher_records_example(before, after, edit tx)

    // Corrections
    is_correction = after.changes_a_gloss_of(before)
    only_editor_changes_gloss(is_correction, edit tx)
    correction_loses_and_decides_nothing(is_correction, before, after, edit tx)

    // Reviews and variants
    only_editor_decides_on_example(before, after, edit tx)
    new_example_joins_only_its_own_sign(before, after, edit tx)

    // Editions
    only_editor_adds_edition_and_none_changes(before, after, edit tx)
    released_examples_are_not_rewritten(before, after, edit tx)

    // Roles
    only_admin_changes_role_and_never_their_own(edit tx)
    last_admin_does_not_leave(edit tx)

    // The whole store, in the terms of specs/state.stet. Checking these would mean reading rows
    // that didn't change, so they're only proved.
    if not tx.skips_proof {
      proved require if observations.keeps_signs_together(before.observations) {
        observations.keeps_signs_together(after.observations)
      }

      proved require if observations.keeps_glosses_apart(before.observations) {
        observations.keeps_glosses_apart(after.observations)
      }

      proved require if before.holds_only_consented() { after.holds_only_consented() }
      proved require if before.numbers_editions() { after.numbers_editions() }
      proved require if before.numbers_editions() { after.keeps_editions_of(before) }
      proved require if before.numbers_editions() { after.releases_latest_since(before) }
    }
  }
}

// ## Consent and withdrawal

// Erasing has no caller, so a withdrawal that has begun needs nobody's right to go on.
fn signer_consents_and_they_or_editor_withdraw(before: State, after: State, edit tx: Tx) {
  is_editor = roles.acts_as(tx, :editor)
  holds = after.consents.all_changes(before.consents, (signer, _, consent) => {
    signer == tx.user_id or (consent is none and (is_editor or before.withdrawals.has(signer)))
  })
    and after.withdrawals.all_changes(before.withdrawals, (signer, was, _) => {
      was is not none or signer == tx.user_id or is_editor
    })

  kept = tx.keeps_rule("only its signer gives consent, and they or an editor withdraw it", holds)
  proved require kept
}

fn nothing_is_held_without_consent(before: State, after: State, edit tx: Tx) {
  State { consents, profiles, observations: examples, .. } = after
  holds = profiles.all_changes(before.profiles, (signer, _, profile) => {
    profile is none or consents.has(signer)
  })
    and consents.all_changes(before.consents, (signer, _, consent) => {
      consent is not none or (not profiles.has(signer) and examples.count_under(signer) == 0)
    })
    and examples.all_changes(before.observations, ((signer, _), was, example) => {
      was is not none or example is none or (consents.has(signer) and profiles.has(signer))
    })

  kept = tx.keeps_rule("nothing is held without consent", holds)
  proved require kept
}

// If it ended any sooner, readers would see it half done. Any later, and it would take a new
// consent too.
fn withdrawal_lasts_until_consent_is_gone(before: State, after: State, edit tx: Tx) {
  holds = after.withdrawals.all_changes(before.withdrawals, (signer, _, withdrawal) => {
    withdrawal is not none or not after.consents.has(signer)
  })
    and after.consents.all_changes(before.consents, (signer, _, consent) => {
      consent is not none or not after.withdrawals.has(signer)
    })

  kept = tx.keeps_rule("a withdrawal lasts until the consent is gone", holds)
  proved require kept
}

// An editor may remove anyone's example, so the other rules would let a withdrawal take too much.
fn withdrawal_touches_nobody_else(before: State, after: State, edit tx: Tx) {
  holds = after.consents.all_changes(before.consents, (signer, _, consent) => {
    consent is not none or after.differs_only_for(before, signer)
  })
    and after.withdrawals.all_changes(before.withdrawals, (signer, _, _) => {
      after.differs_only_for(before, signer)
    })

  kept = tx.keeps_rule("a withdrawal touches nobody else", holds)
  proved require kept
}

fn State.differs_only_for(self, before: State, signer: Str) -> Bool {
  @consents.all_changes(before.consents, (owner, _, _) => owner == signer)
    and @profiles.all_changes(before.profiles, (owner, _, _) => owner == signer)
    and @observations.all_changes(before.observations, ((owner, _), _, _) => owner == signer)
    and @withdrawals.all_changes(before.withdrawals, (owner, _, _) => owner == signer)
}

// ## Profiles and examples

fn researcher_notes_profile_and_editor_corrects_it(before: State, after: State, edit tx: Tx) {
  holds = after.profiles.all_changes(before.profiles, (signer, was, profile) => {
    if profile is none { return not after.consents.has(signer) }
    roles.acts_as(tx, if was is none { :researcher } else { :editor })
  })

  kept = tx.keeps_rule("a researcher notes a profile, and an editor corrects it", holds)
  proved require kept
}

fn only_signer_or_editor_removes_example(before: State, after: State, edit tx: Tx) {
  is_editor = roles.acts_as(tx, :editor)
  holds = after.observations.all_changes(before.observations, ((signer, _), _, example) => {
    example is not none or signer == tx.user_id or is_editor or before.withdrawals.has(signer)
  })

  kept = tx.keeps_rule("only its signer or an editor removes an example", holds)
  proved require kept
}

fn only_researcher_records_example(before: State, after: State, edit tx: Tx) {
  holds = after.observations.all_changes(before.observations, (_, _, example) => {
    example is none or roles.acts_as(tx, :researcher)
  })

  kept = tx.keeps_rule("only a researcher records an example", holds)
  proved require kept
}

// ## Corrections

fn State.changes_a_gloss_of(self, before: State) -> Bool {
  not @observations.all_changes(before.observations, (_, was, example) => {
    was is none or example is none or example?.sign.gloss == was?.sign.gloss
  })
}

fn only_editor_changes_gloss(is_correction: Bool, edit tx: Tx) {
  holds = not is_correction or roles.acts_as(tx, :editor)
  kept = tx.keeps_rule("only an editor changes a gloss", holds)
  proved require kept
}

// An editor may remove or approve any example, so the other rules would let a correction do so. It
// may only move one to a variant that's already there.
fn correction_loses_and_decides_nothing(
  is_correction: Bool,
  before: State,
  after: State,
  edit tx: Tx,
) {
  holds = not is_correction
    or after.observations.all_changes(before.observations, (_, was, example) => {
      now = example else return false
      now.standing.review == was?.standing.review
        and (now.standing.variant == was?.standing.variant
          or before.observations.count_by(it => it.variant, now.standing.variant) > 0)
    })

  kept = tx.keeps_rule("a correction loses and decides nothing", holds)
  proved require kept
}

// ## Reviews and variants

fn only_editor_decides_on_example(before: State, after: State, edit tx: Tx) {
  is_editor = roles.acts_as(tx, :editor)
  holds = after.observations.all_changes(before.observations, (_, was, example) => {
    is_editor or example is none or (was is none and example?.standing.review == :pending)
  })

  kept = tx.keeps_rule("only an editor decides on an example", holds)
  proved require kept
}

// Only an editor moves an example between variants, by the rule above. A new one mustn't do that
// job either, by bringing a second sign into a variant.
fn new_example_joins_only_its_own_sign(before: State, after: State, edit tx: Tx) {
  holds = after.observations.all_changes(before.observations, (_, was, example) => {
    if was is not none { return true }
    added = example else return true
    match observations.variant_of(before.observations, added.sign) {
      some(variant) => added.standing.variant == variant
      none => after.observations.count_by(it => it.variant, added.standing.variant) == 1
    }
  })

  kept = tx.keeps_rule("a new example joins only its own sign", holds)
  proved require kept
}

// ## Editions

fn only_editor_adds_edition_and_none_changes(before: State, after: State, edit tx: Tx) {
  is_editor = roles.acts_as(tx, :editor)
  holds = after.editions.all_changes(before.editions, (number, was, _) => {
    is_editor and was is none and number == before.editions.size() + 1
  })

  kept = tx.keeps_rule("only an editor adds an edition, and none changes", holds)
  proved require kept
}

// `with_standing` and `with_gloss` claim that they leave the released editions as they were.
fn released_examples_are_not_rewritten(before: State, after: State, edit tx: Tx) {
  holds = after.observations.all_changes(before.observations, (_, was, example) => {
    now = example else return true
    match was {
      some(earlier) if now.sign.gloss != earlier.sign.gloss => {
        respelt = earlier.with_gloss(now.sign.gloss, before.editions.size())
        now == respelt or now == respelt.with_standing(now.standing, before.editions.size())
      }
      some(earlier) => now == earlier.with_standing(now.standing, before.editions.size())
      none => now.standing.review is :pending and now.past.is_empty()
    }
  })

  kept = tx.keeps_rule("a released edition's examples aren't rewritten", holds)
  proved require kept
}

// ## Roles

// So whoever changes a role is still an admin afterward. A proof doesn't know that `new_roles`
// starts out empty, so this rule is proved at `accounts.assign_role` instead.
fn only_admin_changes_role_and_never_their_own(edit tx: Tx) {
  holds = tx.members.new_roles().all(set => { roles.acts_as(tx, :admin) and set.id != tx.user_id })
  tx.guard_rule("only an admin changes a role, and never their own", holds)
}

// This one isn't proved. It looks only at the caller, since nobody removes any account but their
// own.
fn last_admin_does_not_leave(edit tx: Tx) {
  holds = not roles.acts_as(tx, :admin)
    or tx.members.get(tx.user_id) is not none
    or roles.has_other_admin(tx)

  tx.guard_rule("the last admin doesn't leave", holds)
}
