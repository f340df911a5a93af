// How requests share the store and its memory, so that there's always room to log in and
// withdraw.
//
// A change copies each part of an index that it touches, so removing 10,000 examples in one would
// take most of the store's size again. A withdrawal saves that it has begun, and the examples
// are then erased in batches. Other requests wait for that, so they find it whole.
import error
import runtime
import serving
import tasks
import server/http { Request, Response, SignedIn }
import server/marks
import server/rules
import server/saved_state
import server/slots
import server/store
import ./roles { Role }
import ./state { database, State }

// The percentage of the memory limit at which each kind of write stops. The library refuses logins
// from 77. Recording stops first, so that editors can still work on what has been recorded.
pub table Growth | stops_at: Int {
  recording      | 60
  other          | 65
}

const batch_size = 100

// This is under a request's time limit, so that one which waits too long gets 503.
const max_wait = 25s

// The memory limit, or 1 GB where none is known.
fn memory_limit() -> Size { runtime.read(:memory_limit) else (1 << 30) }

// The most that the large responses which are waiting for slow readers may hold.
pub fn max_body_memory() -> Size { memory_limit() / 16 }

// Anyone may join, and an account takes up to about 11 KB with its sessions. This keeps them all
// under a tenth of memory.
pub fn max_accounts() -> saved_state.Count { memory_limit() / (128 << 10) }

// A read holds its own work, and whatever has been replaced in the store since it began.
fn max_readers() -> Size { max(memory_limit() / (128 << 20), 1) }

// Runs `f` in that many of the readers' slots, or returns none if it waits too long for them.
fn in_slots<T, E>(count: Size, f: fn() -> T fails E) -> T? {
  slots.run_when_free_by_size("readers", count, max_readers(), max_wait, f)
}

fn is_past(growth: Growth) -> Bool { serving.lasts_past(growth.stops_at, 0) }

// If memory is that full, this lets the reads that are under way end, and so free what they hold.
fn make_room(growth: Growth) {
  if is_past(growth) { _ = in_slots(max_readers(), () => ()) }
}

// Runs for as long as the server does, and so also finishes what a crash cut short.
pub fn erase_withdrawn() {
  while store.on_sync.wait_until(() => database.state().is_erasing()) {
    make_room(:recording)
    database.change(rules.no_caller(), (state, tx) => {
      tx.allow_when_full()
      state.erase_some(batch_size)
    })
  }
}

// Another may begin as soon as this returns, so the caller has to look again in its own State.
fn wait_for_erasure() {
  if not store.on_sync.wait_until(max_wait, () => not database.state().is_erasing()) {
    fail erasing()
  }
}

// Every read of the State comes through here (see package.stet).
pub fn read<T: Copy + Owned>(
  request: Request,
  f: pure fn(State) -> T fails error.Error allowing marks.Rows,
) -> T {
  tasks.limit_waits(max_wait, () => {
    loop {
      wait_for_erasure()
      found = in_slots(1, () => {
        database.read(request, state => if state.is_erasing() { none } else { some(f(state)) })
      }) else fail error.unavailable("too many reads are waiting")

      if found is some(value) { return value }
    }
  })
}

// An idempotency key is stored for a day, so a contributor's are ignored. All that they can write
// is safe to do twice.
fn author(caller: SignedIn<Text>) -> rules.Actor<Text> {
  by = rules.caller(caller)
  if caller.role == Role.contributor.rank { by.ignore_idempotency_key() } else { by }
}

// Someone's own withdrawal is never refused, so once memory is full it can't store a key either.
pub fn withdrawer(caller: SignedIn<Text>) -> rules.Actor<Text> {
  if is_past(:other) { rules.caller(caller).ignore_idempotency_key() } else { author(caller) }
}

// Makes a change that may add data. A removal calls `database.write` instead, since it mustn't wait
// or be refused.
pub fn write(
  request: Request,
  caller: SignedIn<Text>,
  growth: Growth = :other,
  f: saved_state.Edit<State, Response>,
) -> Response {
  loop {
    wait_for_erasure()
    make_room(growth)
    is_full = is_past(growth)
    return database.write(request, author(caller), (state, tx) => {
      if state.is_erasing() {
        tx.rollback()  // This lets the request write again.
        fail erasing()
      }

      // It's refused in here, so that a repeat of a saved write still gets its response.
      response = f(edit state, edit tx)
      if is_full { fail full() }
      response
    }) catch error.Error { code: "erasing", .. } {
      continue
    }
  }
}

fn erasing() -> error.Error {
  error.unavailable("a withdrawal is still being erased", code: "erasing")
}

fn full() -> error.Error {
  refusal = error.new(507, "the rest of memory is kept for withdrawals", code: "memory")
  error.with_client_message(refusal, "The service is full, so nothing was saved.")
}
