// The stored data, and the rules that every change to it has to follow.
import server/saved_state { Tx }
import server/store

pub type State {
  // When each contributor consented, by their account's id. A withdrawal removes the row.
  pub consents: store.Table<Text, Moment> = store.Table(),
}

pub State is store.Tables

pub const database = saved_state.Database<State>.new()

// Removes a contributor's consent, and all that was recorded under it.
pub fn State.withdraw(edit self, signer: Str) {
  State { consents: _ } = self  // A new table won't compile until it's listed here.
  @consents.remove(signer)
}

pub State is saved_state.Stored {
  keeps_members = true

  // These are checked at every change, and proved for every route, including any added later.
  fn rules(before: State, after: State, edit tx: Tx) {
    State { consents } = after  // A new table won't compile until it's listed here.

    is_own_consent = consents.all_changes(before.consents, (signer, _, _) => signer == tx.user_id)
    kept_own_consent = tx.keeps_rule("only a contributor changes their consent", is_own_consent)
    proved require kept_own_consent
  }
}
