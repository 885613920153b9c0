// Times how long one run has seen a machine's check running, or its cut with no new seconds.
import ./station { Position }

pub type Standstill {
  latest: (Position, MonotonicTime)? = none,  // and when it was first seen
  pub readonly duration: Duration = 0s,       // as of the last status
}

pub fn Standstill.new() -> Standstill { Standstill {} }

// A status with no position may just be a bad one, so the timing goes on if the order is seen
// again.
pub fn Standstill.note(edit self, position: Position?, now: MonotonicTime) {
  @duration = 0s
  reached = position else return
  if @latest is some((known, since)) and known == reached {
    @duration = now - since
  } else {
    @latest = (reached, now)
  }
}
