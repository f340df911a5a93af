// Finishing a withdrawal.
//
// A change copies each part of an index that it touches, so removing 10,000 examples in one would
// take most of the store's size again. A withdrawal saves that it has begun, and the examples
// are then erased in batches. Other requests wait for that, so they find it whole.
import error
import server/rules
import server/store
import ./state { database }
import ./turns

const batch_size = 100

// Runs for as long as the server does, and so also finishes what a crash cut short.
pub fn erase_withdrawn() {
  while store.on_sync.wait_until(() => database.state().is_erasing()) {
    turns.make_room(:recording)
    database.change(rules.no_caller(), (state, tx) => {
      tx.allow_when_full()
      state.erase_some(batch_size)
    })
  }
}

// Another may begin as soon as this returns, so the caller has to look again in its own State.
pub fn wait_until_done() {
  if not store.on_sync.wait_until(turns.max_wait, () => not database.state().is_erasing()) {
    fail error.unavailable("a withdrawal is still being erased", code: "erasing")
  }
}
