// One machine's statuses that were heard, but couldn't be saved. Each is kept until a later one
// makes up for it, so that a night of them stays short enough to go through at every poll.
import ./ledger { Ledger }
import ./protocol { Status }
import ./station { Turn }

pub type Backlog { statuses: List<Status> = [] }

pub fn Backlog.new() -> Backlog { Backlog {} }

pub fn Backlog.keep(edit self, status: Status) {
  while @statuses.last() is some(earlier) and makes_up_for(status, earlier) { _ = @statuses.pop() }

  // It will be too old to give an order with.
  @statuses.push(Status { ..status, is_ready: false })
}

// It says the same of the order, has all of the earlier one's seconds, and at no lighter a load.
fn makes_up_for(later: Status, earlier: Status) -> Bool {
  later.boot == earlier.boot
    and later.order?.ticket == earlier.order?.ticket
    and later.order?.state == earlier.order?.state
    and earlier.meters.all(was => {
      now = later.meter(was.pocket)
      now.seconds >= was.seconds and now.load >= was.load
    })
}

pub fn Backlog.replay(self, edit records: Ledger, edit turn: Turn) {
  // A save that failed may have taken effect, and going back to an earlier boot would count its
  // seconds twice.
  first = @statuses.find_where(status => status.boot == records.magazine(turn.machine.name).boot)
  for status in @statuses[(first else 0)..] {
    // One that's refused is left out, as it would have been at the time.
    var stepped = copy records
    _ = stepped.step(status, edit turn) catch _ { continue }
    records = stepped
  }
}
