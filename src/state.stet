// The stored data, and the steps that change it.
part state_rules, specs/state

import server/saved_state { Tx }
import server/store
import ./entries { MinSigners }
import ./observations { ObservationKey, Observations, Standing }
import ./roles
import ./terms { Term }

// What a researcher has noted about a signer. `code` is the study's name for the person, which
// keeps someone who has two accounts from being counted twice.
pub data Profile { code: Term, community: Term, age_group: Term }

pub data ProfileIndexes { code: store.Index<Text> }

pub ProfileIndexes is store.Indexes<Text, Profile> {
  fn add_keys(edit self, _signer: Text, profile: Profile) { @code.add_unique(profile.code) }
}

pub type Title = Text where not it.is_blank() and it.size <= 200, "must be 1 to 200 bytes"
pub data Edition { title: Title, min_signers: MinSigners, released_at: Moment }

// A withdrawal that has been accepted, and whose examples are still being erased.
pub data Withdrawal {}

pub type State {
  // When each contributor consented, by their account's id. A withdrawal removes the row.
  pub consents: store.Table<Text, Moment> = store.Table(),
  pub profiles: store.Table<Text, Profile, store.InMemory, ProfileIndexes> = store.Table(),
  pub observations: Observations = store.Table(),
  pub editions: store.Table<Int, Edition> = store.Table(),         // numbered from 1
  pub withdrawals: store.Table<Text, Withdrawal> = store.Table(),  // by signer
}

pub State is store.Tables

pub const database = saved_state.Database<State>.new()

// `signer` has to have an observation. The rules keep a profile for each such signer.
pub fn State.profile_of(self, signer: Str) -> Profile {
  @profiles.get(signer) else panic("an observation's signer has a profile")
}

pub fn State.set_standing(edit self, key: ObservationKey, take standing: Standing) {
  observation = @observations.get(key) else panic("the caller has just found it")
  @observations.put(key, observation.with_standing(standing, @editions.size()))
}

// Moves these observations to `variant`. Each keeps its review.
pub fn State.move_to(edit self, variant: Str, keys: [ObservationKey]) {
  claim every key: ObservationKey {
    @observations.row(key)?.sign == (old self).observations.row(key)?.sign
  }

  // The rules let an editor's change approve anything, so only this keeps a merge from doing it.
  claim every key: ObservationKey {
    @observations.row(key)?.standing.review == (old self).observations.row(key)?.standing.review
  }

  claim every key: ObservationKey {
    if @observations.row(key) is some(row) {
      if keys.has(key) {
        row.standing.variant == variant
          and (old self).observations.row(key) is some(was)
          and row.is_same_example_as(was)
      } else {
        (old self).observations.row(key) == row
      }
    }
  }

  for done, moved in keys {
    invariant every key: ObservationKey {
      @observations.row(key)?.sign == (old self).observations.row(key)?.sign
    }

    invariant every key: ObservationKey {
      @observations.row(key)?.standing.review == (old self).observations.row(key)?.standing.review
    }

    invariant every key: ObservationKey {
      if @observations.row(key) is some(row) {
        if keys[..done].has(key) {
          row.standing.variant == variant
            and (old self).observations.row(key) is some(was)
            and row.is_same_example_as(was)
        } else {
          (old self).observations.row(key) == row
        }
      }
    }

    observation = @observations.get(moved) else panic("the caller has just found it")
    @set_standing(moved, Standing { ..observation.standing, variant })
  }
}

// Gives these observations that gloss, from the next edition on.
pub fn State.set_gloss(edit self, gloss: Term, keys: [ObservationKey]) {
  proved require keys.all_distinct(key => key)
  claim every key in keys { @observations.row(key)?.sign.gloss == gloss }
  claim every key: ObservationKey {
    if keys.has(key) {
      (old self).observations.row(key) is some(was)
        and @observations.row(key) is some(now)
        and now.is_respelling_of(was)
    } else {
      @observations.row(key) == (old self).observations.row(key)
    }
  }

  for key in keys {
    observation = @observations.get(key) else panic("the caller has just found it")
    @observations.put(key, observation.with_gloss(gloss, @editions.size()))
  }
}

// Removes a contributor's consent, and all that was recorded under it. If that's over `count`
// examples, `erase_some` has to finish it. The first step removes one, since a store that's short
// of memory takes only a change that frees more than it adds.
pub fn State.withdraw(edit self, signer: Str, count: Size = 1) {
  claim @withdrawals.has(signer)
    or (not @consents.has(signer)
      and not @profiles.has(signer)
      and every id: Text { @observations.row((signer, id)) is none })

  // A new table won't compile until it's listed here.
  State { consents: _, profiles: _, observations: _, editions: _, withdrawals: _ } = self
  _ = @observations.remove_range(:under(signer), limit: count)
  if @observations.count_under(signer) > 0 { return @withdrawals.put(signer, Withdrawal {}) }
  @profiles.remove(signer)
  @consents.remove(signer)
  @withdrawals.remove(signer)
}

pub fn State.is_erasing(self) -> Bool { @withdrawals.size() > 0 }

// Takes one withdrawal up to `count` examples further.
pub fn State.erase_some(edit self, count: Size) {
  [signer] = @withdrawals.all().limit(1).keys() else return
  @withdraw(signer, count)
}

// An example that's waiting to be erased doesn't count.
pub fn State.has_example(self, signer: Str, id: Str) -> Bool {
  @observations.has((signer, id)) and not @withdrawals.has(signer)
}
