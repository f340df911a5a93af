// How the memory limit is shared out, so that there's always room to log in and withdraw.
import error
import runtime
import serving
import server/saved_state

// The percentage of the memory limit at which each kind of write stops. The library refuses logins
// from 77. Recording stops first, so that editors can still work on what has been recorded.
pub table Growth | stops_at: Int {
  recording      | 60
  other          | 65
}

pub fn is_full_for(growth: Growth) -> Bool { serving.lasts_past(growth.stops_at, 0) }

pub fn full() -> error.Error {
  refusal = error.new(507, "the rest of memory is kept for withdrawals", code: "memory")
  error.with_client_message(refusal, "The service is full, so nothing was saved.")
}

// The memory limit, or 1 GB where none is known.
fn limit() -> Size { runtime.read(:memory_limit) else (1 << 30) }

// The most that the large responses which are waiting for slow readers may hold.
pub fn max_body_memory() -> Size { limit() / 16 }

// Anyone may join, and an account takes up to about 11 KB with its sessions. This keeps them all
// under a tenth of memory.
pub fn max_accounts() -> saved_state.Count { limit() / (128 << 10) }

// A read holds its own work, and whatever has been replaced in the store since it began.
pub fn max_readers() -> Size { max(limit() / (128 << 20), 1) }
