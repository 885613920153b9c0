// One machine's statuses that were heard, but couldn't be saved. The next status makes up for a
// lost one only until the machine restarts, so the last from each of its boots is kept.
import ./ledger { Ledger }
import ./protocol { Status }
import ./station { Turn }

pub type Backlog { statuses: List<Status> = [] }

pub fn Backlog.new() -> Backlog { Backlog {} }

pub fn Backlog.keep(edit self, status: Status) {
  if @statuses.last()?.boot == status.boot { _ = @statuses.pop() }

  // It will be too old to give an order with.
  @statuses.push(Status { ..status, is_ready: false })
}

pub fn Backlog.replay(self, edit records: Ledger, edit turn: Turn) {
  // A save that failed may have taken effect, and going back to an earlier boot would count its
  // seconds twice.
  first = @statuses.find_where(status => status.boot == records.magazine(turn.machine.name).boot)
  for status in @statuses[(first else 0)..] {
    // One that's refused is left out, as it would have been at the time.
    var stepped = copy records
    _ = stepped.step(status, edit turn) catch _ { continue }
    records = stepped
  }
}
