// The stored data, and the rules that every change to it has to follow.
import server/saved_state { Tx }
import server/store
import ./entries { MinSigners }
import ./observations { ObservationKey, Observations, Standing }
import ./roles
import ./terms { Term }

// What a researcher has noted about a signer. `code` is the study's name for the person, which
// keeps someone who has two accounts from being counted twice.
pub data Profile { code: Term, community: Term, age_group: Term }

pub data ProfileIndexes { code: store.Index<Text> }

pub ProfileIndexes is store.Indexes<Text, Profile> {
  fn add_keys(edit self, _signer: Text, profile: Profile) { @code.add_unique(profile.code) }
}

pub type Title = Text where not it.is_blank() and it.size <= 200, "must be 1 to 200 bytes"
pub data Edition { title: Title, min_signers: MinSigners, released_at: Moment }

// A withdrawal that has been accepted, and whose examples are still being erased.
pub data Withdrawal {}

pub type State {
  // When each contributor consented, by their account's id. A withdrawal removes the row.
  pub consents: store.Table<Text, Moment> = store.Table(),
  pub profiles: store.Table<Text, Profile, store.InMemory, ProfileIndexes> = store.Table(),
  pub observations: Observations = store.Table(),
  pub editions: store.Table<Int, Edition> = store.Table(),         // numbered from 1
  pub withdrawals: store.Table<Text, Withdrawal> = store.Table(),  // by signer
}

pub State is store.Tables

pub const database = saved_state.Database<State>.new()

// `signer` has to have an observation. The rules keep a profile for each such signer.
pub fn State.profile_of(self, signer: Str) -> Profile {
  @profiles.get(signer) else panic("an observation's signer has a profile")
}

pub fn State.set_standing(edit self, key: ObservationKey, take standing: Standing) {
  observation = @observations.get(key) else panic("the caller has just found it")
  @observations.put(key, observation.with_standing(standing, @editions.size()))
}

// Moves these observations to `variant`. Each keeps its review.
pub fn State.move_to(edit self, variant: Str, keys: [ObservationKey]) {
  claim every key: ObservationKey {
    @observations.row(key)?.sign == (old self).observations.row(key)?.sign
  }

  // The rules let an editor's change approve anything, so only this keeps a merge from doing it.
  claim every key: ObservationKey {
    @observations.row(key)?.standing.review == (old self).observations.row(key)?.standing.review
  }

  claim every key: ObservationKey {
    if @observations.row(key) is some(row) {
      if keys.has(key) {
        row.standing.variant == variant
          and (old self).observations.row(key) is some(was)
          and row.is_same_example_as(was)
      } else {
        (old self).observations.row(key) == row
      }
    }
  }

  for done, moved in keys {
    invariant every key: ObservationKey {
      @observations.row(key)?.sign == (old self).observations.row(key)?.sign
    }

    invariant every key: ObservationKey {
      @observations.row(key)?.standing.review == (old self).observations.row(key)?.standing.review
    }

    invariant every key: ObservationKey {
      if @observations.row(key) is some(row) {
        if keys[..done].has(key) {
          row.standing.variant == variant
            and (old self).observations.row(key) is some(was)
            and row.is_same_example_as(was)
        } else {
          (old self).observations.row(key) == row
        }
      }
    }

    observation = @observations.get(moved) else panic("the caller has just found it")
    @set_standing(moved, Standing { ..observation.standing, variant })
  }
}

// Gives these observations that gloss, from the next edition on.
pub fn State.set_gloss(edit self, gloss: Term, keys: [ObservationKey]) {
  proved require keys.all_distinct(key => key)
  claim every key in keys { @observations.row(key)?.sign.gloss == gloss }
  claim every key: ObservationKey {
    if keys.has(key) {
      (old self).observations.row(key) is some(was)
        and @observations.row(key) is some(now)
        and now.is_respelling_of(was)
    } else {
      @observations.row(key) == (old self).observations.row(key)
    }
  }

  for done, key in keys {
    invariant every other: ObservationKey {
      if keys[..done].has(other) {
        (old self).observations.row(other) is some(was)
          and @observations.row(other) == was.with_gloss(gloss, @editions.size())
      } else {
        @observations.row(other) == (old self).observations.row(other)
      }
    }

    observation = @observations.get(key) else panic("the caller has just found it")
    @observations.put(key, observation.with_gloss(gloss, @editions.size()))
  }
}

// Removes a contributor's consent, and all that was recorded under it. If that's over `count`
// examples, `erase_some` has to finish it. The first step removes one, since a store that's short
// of memory takes only a change that frees more than it adds.
pub fn State.withdraw(edit self, signer: Str, count: Size = 1) {
  claim @withdrawals.has(signer)
    or (not @consents.has(signer)
      and not @profiles.has(signer)
      and every id: Text { @observations.row((signer, id)) is none })

  // A new table won't compile until it's listed here.
  State { consents: _, profiles: _, observations: _, editions: _, withdrawals: _ } = self
  _ = @observations.remove_range(:under(signer), limit: count)
  if @observations.count_under(signer) > 0 { return @withdrawals.put(signer, Withdrawal {}) }
  @profiles.remove(signer)
  @consents.remove(signer)
  @withdrawals.remove(signer)
}

pub fn State.is_erasing(self) -> Bool { @withdrawals.size() > 0 }

// Takes one withdrawal up to `count` examples further.
pub fn State.erase_some(edit self, count: Size) {
  [signer] = @withdrawals.all().limit(1).keys() else return
  @withdraw(signer, count)
}

// An example that's waiting to be erased doesn't count.
pub fn State.has_example(self, signer: Str, id: Str) -> Bool {
  @observations.has((signer, id)) and not @withdrawals.has(signer)
}

pub State is saved_state.Stored {
  keeps_members = true

  // These are checked at every change, and proved for every route, including any added later.
  fn rules(before: State, after: State, edit tx: Tx) {
    // A new table won't compile until it's listed here.
    State { consents, profiles, observations: examples, editions, withdrawals } = after
    is_editor = roles.acts_as(tx, :editor)

    is_own_consent = consents.all_changes(before.consents, (signer, _, consent) => {
      signer == tx.user_id or (consent is none and (is_editor or before.withdrawals.has(signer)))
    })
      and withdrawals.all_changes(before.withdrawals, (signer, was, _) => {
        was is not none or signer == tx.user_id or is_editor
      })

    kept_own_consent = tx.keeps_rule(
      "only its signer gives consent, and they or an editor withdraw it",
      is_own_consent,
    )
    proved require kept_own_consent

    has_consent = profiles.all_changes(before.profiles, (signer, _, profile) => {
      profile is none or consents.has(signer)
    })
      and consents.all_changes(before.consents, (signer, _, consent) => {
        consent is not none or (not profiles.has(signer) and examples.count_under(signer) == 0)
      })
      and examples.all_changes(before.observations, ((signer, _), was, example) => {
        was is not none or example is none or (consents.has(signer) and profiles.has(signer))
      })

    kept_consent = tx.keeps_rule("nothing is held without consent", has_consent)
    proved require kept_consent

    // If it ended any sooner, readers would see it half done. Any later, and it would take a new
    // consent too.
    ends_with_consent = withdrawals.all_changes(before.withdrawals, (signer, _, withdrawal) => {
      withdrawal is not none or not consents.has(signer)
    })
      and consents.all_changes(before.consents, (signer, _, consent) => {
        consent is not none or not withdrawals.has(signer)
      })

    kept_ending = tx.keeps_rule("a withdrawal lasts until the consent is gone", ends_with_consent)
    proved require kept_ending

    // An editor may remove anyone's example, so the other rules would let a withdrawal take too
    // much.
    spares_others = consents.all_changes(before.consents, (signer, _, consent) => {
      consent is not none or after.differs_only_for(before, signer)
    })
      and withdrawals.all_changes(before.withdrawals, (signer, _, _) => {
        after.differs_only_for(before, signer)
      })

    kept_others = tx.keeps_rule("a withdrawal touches nobody else", spares_others)
    proved require kept_others

    is_noted_by_staff = profiles.all_changes(before.profiles, (signer, was, profile) => {
      if profile is none { return not consents.has(signer) }
      roles.acts_as(tx, if was is none { :researcher } else { :editor })
    })

    kept_profiles =
      tx.keeps_rule("a researcher notes a profile, and an editor corrects it", is_noted_by_staff)
    proved require kept_profiles

    is_own_withdrawal = examples.all_changes(before.observations, ((signer, _), _, example) => {
      example is not none or signer == tx.user_id or is_editor or before.withdrawals.has(signer)
    })

    kept_withdrawals =
      tx.keeps_rule("only its signer or an editor removes an example", is_own_withdrawal)
    proved require kept_withdrawals

    is_recorded_by_staff = examples.all_changes(before.observations, (_, _, example) => {
      example is none or roles.acts_as(tx, :researcher)
    })

    kept_recording = tx.keeps_rule("only a researcher records an example", is_recorded_by_staff)
    proved require kept_recording

    keeps_glosses = examples.all_changes(before.observations, (_, was, example) => {
      was is none or example is none or example?.sign.gloss == was?.sign.gloss
    })

    kept_glosses = tx.keeps_rule("only an editor changes a gloss", keeps_glosses or is_editor)
    proved require kept_glosses

    // An editor may remove or approve any example, so the other rules would let a correction do so.
    // It may only move one to a variant that's already there.
    only_corrects = keeps_glosses
      or examples.all_changes(before.observations, (_, was, example) => {
        now = example else return false
        now.standing.review == was?.standing.review
          and (now.standing.variant == was?.standing.variant
            or before.observations.count_by(it => it.variant, now.standing.variant) > 0)
      })

    kept_examples = tx.keeps_rule("a correction loses and decides nothing", only_corrects)
    proved require kept_examples

    is_reviewed_by_editor = examples.all_changes(before.observations, (_, was, example) => {
      is_editor or example is none or (was is none and example?.standing.review == :pending)
    })

    kept_reviews = tx.keeps_rule("only an editor decides on an example", is_reviewed_by_editor)
    proved require kept_reviews

    // Only an editor moves an example between variants, by the rule above. A new one mustn't do
    // that job either, by bringing a second sign into a variant.
    is_clustered = examples.all_changes(before.observations, (_, was, example) => {
      if was is not none { return true }
      added = example else return true
      match observations.variant_of(before.observations, added.sign) {
        some(variant) => added.standing.variant == variant
        none => examples.count_by(it => it.variant, added.standing.variant) == 1
      }
    })

    kept_variants = tx.keeps_rule("a new example joins only its own sign", is_clustered)
    proved require kept_variants

    is_next_edition = editions.all_changes(before.editions, (number, was, _) => {
      is_editor and was is none and number == before.editions.size() + 1
    })

    kept_editions =
      tx.keeps_rule("only an editor adds an edition, and none changes", is_next_edition)
    proved require kept_editions

    // `with_standing` and `with_gloss` claim that they leave the released editions as they were.
    leaves_the_past = examples.all_changes(before.observations, (_, was, example) => {
      now = example else return true
      match was {
        some(earlier) if now.sign.gloss != earlier.sign.gloss => {
          respelt = earlier.with_gloss(now.sign.gloss, before.editions.size())
          now == respelt or now == respelt.with_standing(now.standing, before.editions.size())
        }
        some(earlier) => now == earlier.with_standing(now.standing, before.editions.size())
        none => now.standing.review is :pending and now.past.is_empty()
      }
    })

    kept_past = tx.keeps_rule("a released edition's examples aren't rewritten", leaves_the_past)
    proved require kept_past

    // So whoever changes a role is still an admin afterward. A proof doesn't know that `new_roles`
    // starts out empty, so this rule is proved at `accounts.assign_role` instead.
    is_set_by_admin =
      tx.members.new_roles().all(set => { roles.acts_as(tx, :admin) and set.id != tx.user_id })

    tx.guard_rule("only an admin changes a role, and never their own", is_set_by_admin)

    // Nobody removes any account but their own.
    leaves_an_admin = not roles.acts_as(tx, :admin)
      or tx.members.get(tx.user_id) is not none
      or roles.has_other_admin(tx)

    tx.guard_rule("the last admin doesn't leave", leaves_an_admin)

    // Checking these would mean reading rows that didn't change, so they're only proved.
    if not tx.skips_proof {
      proved require if observations.keeps_signs_together(before.observations) {
        observations.keeps_signs_together(examples)
      }

      proved require if observations.keeps_glosses_apart(before.observations) {
        observations.keeps_glosses_apart(examples)
      }

      proved require if before.holds_only_consented() { after.holds_only_consented() }
      proved require if before.numbers_editions() { after.numbers_editions() }
      proved require if before.numbers_editions() { after.keeps_editions_of(before) }
      proved require if before.numbers_editions() { after.releases_latest_since(before) }
    }
  }
}

fn State.differs_only_for(self, before: State, signer: Str) -> Bool {
  @consents.all_changes(before.consents, (owner, _, _) => owner == signer)
    and @profiles.all_changes(before.profiles, (owner, _, _) => owner == signer)
    and @observations.all_changes(before.observations, ((owner, _), _, _) => owner == signer)
    and @withdrawals.all_changes(before.withdrawals, (owner, _, _) => owner == signer)
}

// ## What the proofs of whole states mean

// Each observation's signer has a profile, and each signer with a profile consents.
pub spec fn State.holds_only_consented(self) -> Bool {
  (every key: ObservationKey {
    @observations.row(key) is none or @profiles.row(key.0) is not none
  })
    and every signer: Text {
      @profiles.row(signer) is none or @consents.row(signer) is not none
    }
}

// The table's size is the latest edition's number, and no observation's past is about a later one.
spec fn State.numbers_editions(self) -> Bool {
  (every number: Int {
    (@editions.row(number) is not none) == (1 <= number <= @editions.size())
  })
    and every key: ObservationKey {
      if @observations.row(key) is some(row) {
        (every past in row.past { past.last_edition <= @editions.size() })
          and every past in row.past_glosses { past.last_edition <= @editions.size() }
      }
    }
}

// A new edition has each observation as the editors last left it, and not as it once was.
spec fn State.releases_latest_since(self, before: State) -> Bool {
  every number: Int {
    if before.editions.row(number) is none and @editions.row(number) is not none {
      every key: ObservationKey {
        if @observations.row(key) is some(row) {
          row.standing_in(number) == row.standing and row.gloss_in(number) == row.sign.gloss
        }
      }
    }
  }
}

// The harm to rule out is that an edition which is out shows an example that it didn't show before,
// shows one differently, or drops one that's still held.
spec fn State.keeps_editions_of(self, before: State) -> Bool {
  every number: Int {
    if before.editions.row(number) is some(edition) {
      @editions.row(number) == edition and every key: ObservationKey {
        if @observations.row(key) is some(now) {
          if before.observations.row(key) is some(was) {
            now.standing_in(number) == was.standing_in(number)
              and now.gloss_in(number) == was.gloss_in(number)
              and now.sign.form == was.sign.form
              and now.note == was.note
          } else {
            now.standing_in(number).review is :pending
          }
        }
      }
    }
  }
}

// In each edition that's out, all the examples of one sign are in one variant.
pub spec fn State.publishes_signs_together(self) -> Bool {
  every number: Int {
    every one: ObservationKey {
      every other: ObservationKey {
        if @editions.row(number) is not none
            and @observations.row(one) is some(a)
            and @observations.row(other) is some(b)
            and a.gloss_in(number) == b.gloss_in(number)
            and a.sign.form == b.sign.form
            and a.standing_in(number).review is :approved
            and b.standing_in(number).review is :approved {
          a.standing_in(number).variant == b.standing_in(number).variant
        }
      }
    }
  }
}

// Every change keeps that true, since the rules above prove the rest of what this requires.
pub proof fn editions_keep_signs_together(before: State, after: State) {
  require before.publishes_signs_together(), observations.keeps_signs_together(after.observations)
  require after.keeps_editions_of(before), after.releases_latest_since(before)
  claim after.publishes_signs_together()
}

pub proof fn a_new_store_is_valid() {
  claim State {}.publishes_signs_together()
  claim State {}.holds_only_consented() and State {}.numbers_editions()
  claim observations.keeps_signs_together(State {}.observations)
  claim observations.keeps_glosses_apart(State {}.observations)
}
