import ./bench { Bench }
import ./plan { Seconds }
import ./protocol { Meter }
import ./samples { finish, piece, rough, tool, turn_in }

type Save = works | is_lost | fails_but_takes_effect
type Poll { has_restarted: Bool, more_seconds: u8, save: Save }

fn status_of(boot: Int, ticket: Int, seconds: Seconds) -> Status {
  meters = [Meter { pocket: 1, seconds, load: 40 }]
  Status { machine: "mill-1", boot: "{boot}", ticket, is_ready: true, meters }
}

fn replay(backlog: Backlog, edit bench: Bench) {
  var turn = turn_in(bench.shop)
  backlog.replay(edit bench.ledger, edit turn)
}

// As a run would change the ledger for this status.
fn save(backlog: Backlog, status: Status, edit bench: Bench) {
  replay(backlog, edit bench)
  _ = bench.step(status)
}

test "whichever saves fail, every second that was heard is counted once" (polls: List<Poll>) {
  var bench = Bench.new([tool(1, "flat", 9999)], [piece("core", [rough("flat", 10)])])
  var backlog = Backlog.new(Ledger.new(), "mill-1")
  var boot = 0
  var meter = 0
  var heard = 0
  for ticket, poll in polls {
    if poll.has_restarted { (boot, meter) = (boot + 1, 0) }
    meter += poll.more_seconds
    heard += poll.more_seconds
    status = status_of(boot, ticket, meter)
    if poll.save is not :is_lost { save(backlog, status, edit bench) }
    if poll.save is :works {
      backlog = Backlog.new(Ledger.new(), "mill-1")
    } else {
      backlog.keep(status)
    }
  }

  save(backlog, status_of(boot + 1, 0, 0), edit bench)
  expect bench.cutter(1).total_seconds == heard
}

test "an old status orders nothing, and one that's refused changes nothing" {
  var bench = Bench.new([tool(1, "flat", 99)], [piece("core", [rough("flat", 10)])])
  var backlog = Backlog.new(Ledger.new(), "mill-1")
  backlog.keep(status_of(0, 1, 5))
  replay(backlog, edit bench)
  expect bench.station().order is none

  before = copy bench.ledger
  backlog.keep(status_of(0, 2, 4))
  replay(backlog, edit bench)
  expect bench.ledger == before
}

type Gap = Int where 0 <= it <= 12
type Strain = Int where 20 <= it <= 100  // The cutter is rated for 40, and may take 90.
type Stretch { seconds: Gap, load: Strain, is_stop_lost: Bool }

test "a cut is judged no more lightly for being heard while nothing could be saved" (
  is_finishing: Bool,
  stretches: List<Stretch>,
) {
  operation = if is_finishing { finish("flat", 40) } else { rough("flat", 40) }
  var bench = Bench.new([tool(1, "flat", 50)], [piece("core", [operation])])
  var backlog = Backlog.new(Ledger.new(), "mill-1")
  bench.run_until_cut()
  bench.run_unwatched(1)

  // This one's ledger takes in each status as it comes.
  var ideal = copy bench, heaviest = 40
  for stretch in stretches {
    bench.mill.loads["core"] = stretch.load
    heaviest = max(heaviest, stretch.load)
    bench.run_unwatched(stretch.seconds)
    status = Status { ..bench.mill.status(), is_ready: false }
    backlog.keep(status)
    decision = ideal.step(status)
    if not stretch.is_stop_lost { bench.deliver(decision) }
  }

  replay(backlog, edit bench)
  (cutter, due) = (bench.cutter(1), ideal.cutter(1))
  expect cutter.total_seconds == due.total_seconds and cutter.fault == due.fault
  expect due.wear <= cutter.wear <= cutter.total_seconds * (100 * heaviest).ceil_div(40)

  // Only the extra wear may set aside a piece that would have been sound.
  has_outrun = is_finishing and cutter.wear > 50 * 100 and bench.mill.is_ready()
  expect bench.ledger.pieces.is_suspect("core")
    == (ideal.ledger.pieces.is_suspect("core") or has_outrun)
  if not ideal.ledger.pieces.is_suspect("core") {
    expect bench.station().open_cut() == ideal.station().open_cut()
  }
}

test "a night of statuses leaves no more of them than there were loads" {
  var backlog = Backlog.new(Ledger.new(), "mill-1")
  for ticket in 0..20_000 {
    var status = status_of(0, ticket, 2 * ticket)
    status.meters[0].load = 60 - ticket % 31
    backlog.keep(status)
    expect backlog.statuses.size <= 31
  }
}

type Lull = Int where 0 <= it <= 90

test "statuses that couldn't be saved have just the gaps that they were heard with" (
  lulls: List<Lull>,
) {
  operation = rough("flat", 1_000_000, 60)
  var bench = Bench.new([tool(1, "flat", 9_000_000)], [piece("core", [operation])])
  bench.mill.loads["core"] = 80
  bench.run_until_cut()
  bench.run_unwatched(1)
  _ = bench.step(bench.mill.status())

  var backlog = Backlog.new(bench.ledger, "mill-1"), ideal = copy bench
  bench.mill.loads["core"] = 40
  for lull in lulls {
    bench.run_unwatched(lull)
    status = bench.mill.status()
    backlog.keep(status)
    _ = ideal.step(status)
  }

  replay(backlog, edit bench)
  expect bench.station().magazine == ideal.station().magazine
}

test "a gap is still charged if the unsaved status that ended it is refused" {
  operation = rough("flat", 3000, 80)
  var bench = Bench.new([tool(1, "flat", 8000)], [piece("core", [operation])])
  bench.mill.cut_by_hand(2, 1, 40)
  bench.mill.loads["core"] = 5
  bench.run_until_cut()
  bench.run_unwatched(100)

  var backlog = Backlog.new(bench.ledger, "mill-1"), backward = bench.mill.status()
  backward.meters[0].seconds = 0
  for status in [backward, bench.mill.status(), bench.mill.status()] { backlog.keep(status) }
  replay(backlog, edit bench)
  expect bench.cutter(1).wear == 200 * 100
}
