// Reads take turns, since memory has room for only a few at a time.
import error
import server/slots
import ./memory { Growth }

// This is under a request's time limit, so that one which waits too long gets 503.
pub const max_wait = 25s

pub fn read_in_turn<T, E>(f: fn() -> T fails E) -> T {
  in_slots(1, f) else fail error.unavailable("too many reads are waiting")
}

// If memory is that full, this lets the reads that are under way end, and so free what they hold.
pub fn make_room(growth: Growth) {
  if memory.is_full_for(growth) { _ = in_slots(memory.max_readers(), () => ()) }
}

// Runs `f` in that many of the readers' slots, or returns none if it waits too long for them.
fn in_slots<T, E>(count: Size, f: fn() -> T fails E) -> T? {
  slots.run_when_free_by_size("readers", count, memory.max_readers(), max_wait, f)
}
