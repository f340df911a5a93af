// The stored data, and the rules that every change to it has to follow.
import server/saved_state { Tx }
import server/store
import ./roles
import ./terms { Term }

// What a researcher has noted about a signer. `code` is the study's name for the person, which
// keeps someone who has two accounts from being counted twice.
pub data Profile { code: Term, community: Term, age_group: Term }

pub data ProfileIndexes { code: store.Index<Text> }

pub ProfileIndexes is store.Indexes<Text, Profile> {
  fn add_keys(edit self, _signer: Text, profile: Profile) { @code.add_unique(profile.code) }
}

pub type State {
  // When each contributor consented, by their account's id. A withdrawal removes the row.
  pub consents: store.Table<Text, Moment> = store.Table(),
  pub profiles: store.Table<Text, Profile, store.InMemory, ProfileIndexes> = store.Table(),
}

pub State is store.Tables

pub const database = saved_state.Database<State>.new()

// Removes a contributor's consent, and all that was recorded under it.
pub fn State.withdraw(edit self, signer: Str) {
  State { consents: _, profiles: _ } = self  // A new table won't compile until it's listed here.
  @profiles.remove(signer)
  @consents.remove(signer)
}

pub State is saved_state.Stored {
  keeps_members = true

  // These are checked at every change, and proved for every route, including any added later.
  fn rules(before: State, after: State, edit tx: Tx) {
    State { consents, profiles } = after  // A new table won't compile until it's listed here.

    is_own_consent = consents.all_changes(before.consents, (signer, _, _) => signer == tx.user_id)
    kept_own_consent = tx.keeps_rule("only a contributor changes their consent", is_own_consent)
    proved require kept_own_consent

    is_noted_with_consent = profiles.all_changes(before.profiles, (signer, _, profile) => {
      profile is none or consents.has(signer)
    })
      and consents.all_changes(before.consents, (signer, _, consent) => {
        consent is not none or not profiles.has(signer)
      })

    kept_consent = tx.keeps_rule("nothing is held without consent", is_noted_with_consent)
    proved require kept_consent

    is_noted_by_staff = profiles.all_changes(before.profiles, (signer, was, profile) => {
      if profile is none { return not consents.has(signer) }
      roles.acts_as(tx, if was is none { :researcher } else { :editor })
    })

    kept_profiles =
      tx.keeps_rule("a researcher notes a profile, and an editor corrects it", is_noted_by_staff)
    proved require kept_profiles
  }
}
