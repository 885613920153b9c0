import ./mill/model { Mill }
import ./plan { Machine, Seconds }
import ./protocol { Meter }
import ./station { Decision }
import ./samples { finish, machine, no_reserve, piece, rough, tool }

type Save = works | is_lost | fails_but_takes_effect
type Poll { has_restarted: Bool, more_seconds: u8, save: Save }

fn status_of(boot: Int, ticket: Int, seconds: Seconds) -> Status {
  meters = [Meter { pocket: 1, seconds, load: 40 }]
  Status { machine: "mill-1", boot: "{boot}", ticket, is_ready: true, meters }
}

// As a run would change the ledger for this status.
fn stepped(records: Ledger, backlog: Backlog, status: Status) -> Ledger {
  mill = machine([tool(1, "flat", 9999)], [piece("core", [rough("flat", 10)])])
  var changed = copy records, turn = Turn { machine: mill, policy: no_reserve, now: Moment.epoch() }
  backlog.replay(edit changed, edit turn)
  _ = changed.step(status, edit turn)
  changed
}

test "whichever saves fail, every second that was heard is counted once" (polls: List<Poll>) {
  var records = Ledger.new()
  var backlog = Backlog.new(Ledger.new(), "mill-1")
  var boot = 0
  var meter = 0
  var heard = 0
  for ticket, poll in polls {
    if poll.has_restarted { (boot, meter) = (boot + 1, 0) }
    meter += poll.more_seconds
    heard += poll.more_seconds
    status = status_of(boot, ticket, meter)
    if poll.save is not :is_lost { records = stepped(records, backlog, status) }
    if poll.save is :works {
      backlog = Backlog.new(Ledger.new(), "mill-1")
    } else {
      backlog.keep(status)
    }
  }

  records = stepped(records, backlog, status_of(boot + 1, 0, 0))
  expect records.magazine("mill-1").cutter(1).total_seconds == heard
}

test "an old status orders nothing, and one that's refused changes nothing" {
  mill = machine([tool(1, "flat", 99)], [piece("core", [rough("flat", 10)])])
  var turn = Turn { machine: mill, policy: no_reserve, now: Moment.epoch() }
  var records = Ledger.new(), backlog = Backlog.new(Ledger.new(), "mill-1")
  backlog.keep(status_of(0, 1, 5))
  backlog.replay(edit records, edit turn)
  expect records.stations["mill-1"].order is none

  before = copy records
  backlog.keep(status_of(0, 2, 4))
  backlog.replay(edit records, edit turn)
  expect records == before
}

type Gap = Int where 0 <= it <= 12
type Strain = Int where 20 <= it <= 100  // The cutter is rated for 40, and may take 90.
type Stretch { seconds: Gap, load: Strain, is_stop_lost: Bool }

fn step(edit records: Ledger, planned: Machine, status: Status) -> Decision {
  var turn = Turn { machine: planned, policy: no_reserve, now: Moment.epoch() }
  records.step(status, edit turn)
}

fn run_until_cutting(edit records: Ledger, planned: Machine, edit mill: Mill) {
  while mill.tick() is none {
    if step(edit records, planned, mill.status()) is :send(request) { _ = mill.obey(request) }
  }
}

test "a cut is judged no more lightly for being heard while nothing could be saved" (
  is_finishing: Bool,
  stretches: List<Stretch>,
) {
  operation = if is_finishing { finish("flat", 40) } else { rough("flat", 40) }
  planned = machine([tool(1, "flat", 50)], [piece("core", [operation])])
  var mill = Mill.new(planned, "a")
  var records = Ledger.new()
  var backlog = Backlog.new(Ledger.new(), "mill-1")
  run_until_cutting(edit records, planned, edit mill)

  // This ledger takes in each status as it comes.
  var ideal = copy records, heaviest = 40
  for stretch in stretches {
    mill.loads["core"] = stretch.load
    heaviest = max(heaviest, stretch.load)
    for _ in 0..stretch.seconds { _ = mill.tick() }
    status = Status { ..mill.status(), is_ready: false }
    backlog.keep(status)
    if step(edit ideal, planned, status) is :send(stop) and not stretch.is_stop_lost {
      _ = mill.obey(stop)
    }
  }

  var turn = Turn { machine: planned, policy: no_reserve, now: Moment.epoch() }
  backlog.replay(edit records, edit turn)
  (cutter, due) = (records.magazine("mill-1").cutter(1), ideal.magazine("mill-1").cutter(1))
  expect cutter.total_seconds == due.total_seconds and cutter.fault == due.fault
  expect due.wear <= cutter.wear <= cutter.total_seconds * (100 * heaviest).ceil_div(40)

  // Only the extra wear may set aside a piece that would have been sound.
  has_outrun = is_finishing and cutter.wear > 50 * 100 and mill.is_ready()
  expect records.pieces.is_suspect("core") == (ideal.pieces.is_suspect("core") or has_outrun)
  if not ideal.pieces.is_suspect("core") {
    expect records.stations["mill-1"].open_cut() == ideal.stations["mill-1"].open_cut()
  }
}

test "a night of statuses leaves no more of them than there were loads" {
  var backlog = Backlog.new(Ledger.new(), "mill-1")
  for ticket in 0..20_000 {
    var status = status_of(0, ticket, 2 * ticket)
    status.meters[0].load = 60 - ticket % 31
    backlog.keep(status)
    expect backlog.statuses.size <= 31
  }
}

type Lull = Int where 0 <= it <= 90

test "statuses that couldn't be saved have just the gaps that they were heard with" (
  lulls: List<Lull>,
) {
  operation = plan.Operation { ..rough("flat", 1_000_000), load: 60 }
  planned = machine([tool(1, "flat", 9_000_000)], [piece("core", [operation])])
  var mill = Mill.new(planned, "a"), records = Ledger.new()
  mill.loads["core"] = 80
  run_until_cutting(edit records, planned, edit mill)
  _ = step(edit records, planned, mill.status())

  var backlog = Backlog.new(records, "mill-1"), ideal = copy records
  mill.loads["core"] = 40
  for lull in lulls {
    for _ in 0..lull { _ = mill.tick() }
    status = mill.status()
    backlog.keep(status)
    _ = step(edit ideal, planned, status)
  }

  var turn = Turn { machine: planned, policy: no_reserve, now: Moment.epoch() }
  backlog.replay(edit records, edit turn)
  expect records.magazine("mill-1") == ideal.magazine("mill-1")
}

test "a gap is still charged if the unsaved status that ended it is refused" {
  operation = plan.Operation { ..rough("flat", 3000), load: 80 }
  planned = machine([tool(1, "flat", 8000)], [piece("core", [operation])])
  var mill = Mill.new(planned, "a"), records = Ledger.new()
  mill.cut_by_hand(2, 1, 40)
  mill.loads["core"] = 5
  run_until_cutting(edit records, planned, edit mill)
  for _ in 1..100 { _ = mill.tick() }

  var backlog = Backlog.new(records, "mill-1"), backward = mill.status()
  backward.meters[0].seconds = 0
  for status in [backward, mill.status(), mill.status()] { backlog.keep(status) }
  var turn = Turn { machine: planned, policy: no_reserve, now: Moment.epoch() }
  backlog.replay(edit records, edit turn)
  expect records.magazine("mill-1").cutter(1).wear == 200 * 100
}
