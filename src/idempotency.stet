// Whose idempotency keys are kept. Each is stored for a day, so they could fill the server.
import server/http { SignedIn }
import server/rules { Actor }
import ./memory
import ./roles { Role }

// A contributor's keys are ignored. All that they can write is safe to do twice.
pub fn author(caller: SignedIn<Text>) -> Actor<Text> {
  by = rules.caller(caller)
  if caller.role == Role.contributor.rank { by.ignore_idempotency_key() } else { by }
}

// `own_data` is the caller's consent, or one of their examples.
pub type Removal = own_data | own_account | by_editor

// A removal is never refused for lack of memory, so its key may go into what's kept in reserve.
pub fn author_of_removal(caller: SignedIn<Text>, removal: Removal) -> Actor<Text> {
  by = rules.caller(caller)
  match removal {
    // A withdrawal of consent succeeds even with nothing left to remove, so there'd be no end to
    // its keys.
    :own_data => if memory.is_full_for(:other) {
      by.ignore_idempotency_key()
    } else {
      author(caller)
    }

    // This succeeds only once, and the member's keys go with their account.
    :own_account => by

    // This succeeds only if it removes something. Without its key, a repeat could take a consent
    // that the signer has since given again.
    :by_editor => by
  }
}
