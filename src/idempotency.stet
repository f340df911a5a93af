// Whose idempotency keys are kept. Each is stored for a day, so they could fill the server.
import server/http { SignedIn }
import server/rules { Actor }
import ./memory
import ./roles { Role }

// A contributor's keys are ignored. All that they can write is safe to do twice.
pub fn author(caller: SignedIn<Text>) -> Actor<Text> {
  by = rules.caller(caller)
  if caller.role == Role.contributor.rank { by.ignore_idempotency_key() } else { by }
}

// Someone's own withdrawal is never refused, so once memory is full it can't store a key either.
pub fn withdrawer(caller: SignedIn<Text>) -> Actor<Text> {
  if memory.is_full_for(:other) {
    rules.caller(caller).ignore_idempotency_key()
  } else {
    author(caller)
  }
}
