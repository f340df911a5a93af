// How a route reads and changes the State, so that none finds a withdrawal half done, or uses up
// the memory that one needs.
import error
import tasks
import server/http { Request, Response, SignedIn }
import server/marks
import server/saved_state
import ./erasure
import ./idempotency
import ./memory { Growth }
import ./state { database, State }
import ./turns

// Every read of the State comes through here (see package.stet).
pub fn read<T: Copy + Owned>(
  request: Request,
  f: pure fn(State) -> T fails error.Error allowing marks.Rows,
) -> T {
  tasks.limit_waits(turns.max_wait, () => {
    loop {
      erasure.wait_until_done()
      found = turns.read_in_turn(() => {
        database.read(request, state => if state.is_erasing() { none } else { some(f(state)) })
      })

      if found is some(value) { return value }
    }
  })
}

// Makes a change that may add data. A removal calls `database.write` instead, since it mustn't wait
// or be refused.
pub fn write(
  request: Request,
  caller: SignedIn<Text>,
  growth: Growth = :other,
  f: saved_state.Edit<State, Response>,
) -> Response {
  loop {
    erasure.wait_until_done()
    turns.make_room(growth)
    is_full = memory.is_full_for(growth)
    return database.write(request, idempotency.author(caller), (state, tx) => {
      if state.is_erasing() {
        tx.rollback()  // This lets the request write again.
        fail erasure.unfinished()
      }

      // It's refused in here, so that a repeat of a saved write still gets its response.
      response = f(edit state, edit tx)
      if is_full { fail memory.full() }
      response
    }) catch error.Error { code: "erasing", .. } {
      continue
    }
  }
}
