import ./plan { Seconds }
import ./protocol { Meter }
import ./samples { machine, no_reserve, piece, rough, tool }

type Save = works | is_lost | fails_but_takes_effect
type Poll { has_restarted: Bool, more_seconds: u8, save: Save }

fn status_of(boot: Int, ticket: Int, seconds: Seconds) -> Status {
  meters = [Meter { pocket: 1, seconds, load: 40 }]
  Status { machine: "mill-1", boot: "{boot}", ticket, is_ready: true, meters }
}

// As a run would change the ledger for this status.
fn stepped(records: Ledger, backlog: Backlog, status: Status) -> Ledger {
  mill = machine([tool(1, "flat", 9999)], [piece("core", [rough("flat", 10)])])
  var changed = copy records, turn = Turn { machine: mill, policy: no_reserve, now: Moment.epoch() }
  backlog.replay(edit changed, edit turn)
  _ = changed.step(status, edit turn)
  changed
}

test "whichever saves fail, every second that was heard is counted once" (polls: List<Poll>) {
  var records = Ledger.new(), backlog = Backlog.new(), boot = 0, meter = 0, heard = 0
  for ticket, poll in polls {
    if poll.has_restarted { (boot, meter) = (boot + 1, 0) }
    meter += poll.more_seconds
    heard += poll.more_seconds
    status = status_of(boot, ticket, meter)
    if poll.save is not :is_lost { records = stepped(records, backlog, status) }
    if poll.save is :works { backlog = Backlog.new() } else { backlog.keep(status) }
  }

  records = stepped(records, backlog, status_of(boot + 1, 0, 0))
  expect records.magazine("mill-1").cutter(1).total_seconds == heard
}

test "an old status orders nothing, and one that's refused changes nothing" {
  mill = machine([tool(1, "flat", 99)], [piece("core", [rough("flat", 10)])])
  var turn = Turn { machine: mill, policy: no_reserve, now: Moment.epoch() }
  var records = Ledger.new(), backlog = Backlog.new()
  backlog.keep(status_of(0, 1, 5))
  backlog.replay(edit records, edit turn)
  expect records.stations["mill-1"].order is none

  before = copy records
  backlog.keep(status_of(0, 2, 4))
  backlog.replay(edit records, edit turn)
  expect records == before
}
