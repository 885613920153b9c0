// Times how long one run has seen a machine's check running, or its cut with no new seconds.
import ./plan { Seconds }
import ./protocol { Status }
import ./station { Station }

// Which order is running, and how far it has got.
pub data Position { boot: Text, ticket: Int, activity: Activity }

// A cut has got as far as its meter. Nothing shows how far a check has.
pub type Activity = cutting(meter: Seconds) | checking

// Returns none unless this status shows the open order running.
pub fn position(tended: Station, status: Status) -> Position? {
  order = try tended.order
  latest = try status.order
  if tended.magazine.boot != status.boot or latest.ticket != order.ticket { return none }
  if latest.state is not :running { return none }

  activity: Activity = match order.task {
    // A meter that runs backward has got no further.
    :cut(cut) => {
      pocket = cut.tool.pocket
      :cutting(max(status.meter(pocket).seconds, tended.magazine.cutter(pocket).meter))
    }
    :check(_) => :checking
  }

  Position { boot: status.boot, ticket: order.ticket, activity }
}

pub type Standstill {
  latest: (Position, MonotonicTime)? = none,  // and when it was first seen
  pub readonly duration: Duration = 0s,       // as of the last status
}

pub fn Standstill.new() -> Standstill { Standstill {} }

// A status with no position may just be a bad one, so the timing goes on if the order is seen
// again.
pub fn Standstill.note(edit self, seen: Position?, now: MonotonicTime) {
  @duration = 0s
  reached = seen else return
  if @latest is some((known, since)) and known == reached {
    @duration = now - since
  } else {
    @latest = (reached, now)
  }
}
