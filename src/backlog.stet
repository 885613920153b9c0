// One machine's statuses that were heard, but couldn't be saved. Each is kept until a later one
// makes up for it, so that a night of them stays short enough to go through at every poll.
import ./ledger { Ledger }
import ./magazine
import ./protocol { Status }
import ./station { Turn }

pub type Backlog {
  pub readonly saved: Ledger,  // the ledger that these statuses follow, cut down by `for_stopping`
  statuses: List<Status> = [],
  // This many are kept whatever follows, since a gap is charged by the statuses at its two ends.
  pinned: Int = 0,
}

pub data Replaced {}

pub Replaced is Shown {
  fn text(self) -> LogLine {
    "records/ledger.json has been removed or replaced during this run"
  }
}

pub fn Backlog.new(saved: Ledger, machine: Str) -> Backlog {
  Backlog { saved: saved.for_stopping(machine) }
}

pub fn Backlog.is_empty(self) -> Bool { @statuses.is_empty() }

pub fn Backlog.keep(edit self, status: Status) {
  if @follows_gap(status) { @pinned = @statuses.size + 1 }
  var is_merged = false
  while @statuses.size > @pinned
      and @statuses.last() is some(earlier)
      and makes_up_for(status, earlier) {
    _ = @statuses.pop()
    is_merged = true
  }

  // It will be too old to give an order with.
  @statuses.push(Status { ..status, is_ready: false, is_merged })
}

fn Backlog.follows_gap(self, status: Status) -> Bool {
  tended = @saved.stations.get(status.machine) else return false
  pocket = tended.open_cut()?.tool.pocket else return false
  earlier = @statuses.last()?.meter(pocket).seconds else tended.magazine.cutter(pocket).meter
  magazine.is_gap(status.meter(pocket).seconds - earlier)
}

// It says the same of the order, has all of the earlier one's seconds, and at no lighter a load.
fn makes_up_for(later: Status, earlier: Status) -> Bool {
  later.boot == earlier.boot
    and later.order?.ticket == earlier.order?.ticket
    and later.order?.state == earlier.order?.state
    and earlier.meters.all(was => {
      now = later.meter(was.pocket)
      now.seconds >= was.seconds and now.load >= was.load
    })
}

// What the machine's records would be if all had been saved, whatever has become of their file.
pub fn Backlog.outcome(self, on_file: Ledger?, edit turn: Turn) -> Ledger {
  var records = match on_file {
    some(found) if not found.has_lost(@saved) => found.for_stopping(turn.machine.name)
    else => copy @saved
  }

  @replay(edit records, edit turn)
  records
}

pub fn Backlog.replay(self, edit records: Ledger, edit turn: Turn) {
  // Going on from such a ledger would have pieces cut again, and cutters taken for new.
  if records.has_lost(@saved) { fail Replaced {} }

  // A save that failed may have taken effect, and going back to an earlier boot would count its
  // seconds twice.
  first = @statuses.find_where(status => status.boot == records.magazine(turn.machine.name).boot)
  var follows_refusal = false
  for kept in @statuses[(first else 0)..] {
    // One that's refused is left out, as it would have been at the time, and that may leave a gap.
    var status = copy kept, stepped = copy records
    if follows_refusal { status.is_merged = false }
    _ = stepped.step(status, edit turn) catch _ {
      follows_refusal = true
      continue
    }

    follows_refusal = false
    records = stepped
  }
}
