// Lets just one command at a time poll the machines.
import io

// While this is held, no run starts and no other `replace` or `forecast` polls. Two pollers could
// save their statuses out of order, which across a restart would count seconds twice.
pub fn hold_off_pollers() -> io.Lock { io.lock("records/poll.lock") }

// Returns none if a run is going. The caller has to be holding off other pollers.
pub fn try_run_lock() -> io.Lock? {
  io.lock("records/run.lock", 0s) catch io.Error { reason: :busy, .. } { return none }
}

// The caller has to be holding off other pollers, for as long as it relies on the answer.
pub fn is_run_going() -> Bool { try_run_lock() is none }
