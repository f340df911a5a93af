// How requests share the store and its memory, so that there's always room to withdraw.
//
// A change copies each part of an index that it touches, so removing 10,000 examples in one would
// take most of the store's size again. A withdrawal only saves that it has begun, and the examples
// are erased in batches. Other requests wait for that, so they find it whole.
import error
import tasks
import server/http { Request, Response, SignedIn }
import server/marks
import server/rules
import server/saved_state
import server/store
import ./state { database, State }

const batch_size = 100

// This is under a request's time limit, so that one which waits too long gets 503.
const max_wait = 25s

// Runs for as long as the server does, and so also finishes what a crash cut short.
pub fn erase_withdrawn() {
  while store.on_sync.wait_until(() => database.state().is_erasing()) {
    database.change(rules.no_caller(), (state, tx) => {
      tx.allow_when_full()
      state.erase_some(batch_size)
    })
  }
}

fn wait_for_erasure() {
  if not store.on_sync.wait_until(max_wait, () => not database.state().is_erasing()) {
    fail error.unavailable("a withdrawal is still being erased")
  }
}

// Every read of the State comes through here (see package.stet).
pub fn read<T: Copy + Owned>(
  request: Request,
  f: pure fn(State) -> T fails error.Error allowing marks.Rows,
) -> T {
  tasks.limit_waits(max_wait, () => {
    loop {
      wait_for_erasure()

      // Another withdrawal may have just begun.
      found =
        database.read(request, state => if state.is_erasing() { none } else { some(f(state)) })
      if found is some(value) { return value }
    }
  })
}

// Makes a route's change. A removal calls `database.write` instead, since it mustn't wait.
pub fn write(
  request: Request,
  caller: SignedIn<Text>,
  f: saved_state.Edit<State, Response>,
) -> Response {
  wait_for_erasure()
  database.write(request, caller, f)
}
