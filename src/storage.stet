// How a route reads and changes the State, so that none finds a withdrawal half done, or uses up
// the memory that one needs.
import error
import tasks
import server/http { Request, Response, SignedIn }
import server/marks
import server/saved_state
import ./erasure
import ./idempotency { Removal }
import ./memory { Growth }
import ./state { database, State }
import ./turns

// Every read of the State comes through here (see package.stet).
pub fn read<T: Copy + Owned>(
  request: Request,
  f: pure fn(State) -> T fails error.Error allowing marks.Rows,
) -> T {
  tasks.limit_waits(turns.max_wait, () => {
    loop {
      erasure.wait_until_done()
      found = turns.read_in_turn(() => {
        database.read(request, state => if state.is_erasing() { none } else { some(f(state)) })
      })

      if found is some(value) { return value }
    }
  })
}

// Makes a change that may add data.
pub fn write(
  request: Request,
  caller: SignedIn<Text>,
  growth: Growth = :other,
  f: saved_state.Edit<State, Response>,
) -> Response {
  loop {
    erasure.wait_until_done()
    turns.make_room(growth)
    if write_unless_erasing(request, caller, growth, f) is some(response) { return response }
  }
}

// Returns none, and saves nothing, if another withdrawal has begun since the caller waited. Only
// the change itself can tell that, and it can't wait, so it has to be given up and made again.
fn write_unless_erasing(
  request: Request,
  caller: SignedIn<Text>,
  growth: Growth,
  f: saved_state.Edit<State, Response>,
) -> Response? {
  is_full = memory.is_full_for(growth)
  database.write(request, idempotency.author(caller), (state, tx) => {
    // A request may write again only after a rollback and a refusal. That has to be an
    // `error.Error`, so it's told from those of `f` by its code.
    if state.is_erasing() {
      tx.rollback()
      fail error.unavailable("a withdrawal has just begun", code: "given_up")
    }

    // It's refused in here, so that a repeat of a saved write still gets its response.
    response = f(edit state, edit tx)
    if is_full { fail memory.full() }
    response
  }) catch error.Error { code: "given_up", .. } {
    return none
  }
}

// Makes a change that only removes data, and answers 204. It doesn't wait for an erasure, and a
// full server still takes it. So `f` may find another withdrawal half done.
pub fn remove(
  request: Request,
  caller: SignedIn<Text>,
  removal: Removal,
  f: saved_state.Edit<State>,
) -> Response {
  database.write(request, idempotency.author_of_removal(caller, removal), (state, tx) => {
    f(edit state, edit tx)
    tx.allow_when_full()
    http.empty(204)
  })
}
