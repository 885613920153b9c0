import json { Json }
import ./bench { Bench }
import ./pieces { Cut, Doubt, Pieces }
import ./samples { finish, machine, piece, plan_of, rough, tool }

// Only its own methods can change a ledger, so one is made up by way of its saved form.
data Saved { stations: Map<Text, SavedStation>, pieces: Pieces }
data SavedStation { magazine: Magazine }

Saved is Json

fn ledger_with(magazine: Magazine, pieces: Pieces) -> Ledger {
  stations: Map<Text, SavedStation> = Map.of_pairs([("mill-1", SavedStation { magazine })])
  json.decode_saved<Ledger>(json.encode(Saved { stations, pieces }))
}

test "the report has each kind of line" {
  tools = [tool(1, "flat", 100), tool(2, "flat", 100), tool(3, "ball", 100), tool(4, "ball", 50)]
  work = [
    piece("core", [rough("flat", 60), finish("ball", 60)]),
    piece("lid", [rough("flat", 40), finish("ball", 10)]),
    piece("slide", [finish("ball", 10)]),
  ]

  var magazine = Magazine {}, records = Pieces.new()
  magazine.cutter_to_edit(1).fault = :broken
  magazine.cutter_to_edit(2).charge(3700, 100)
  magazine.cutter_to_edit(3).charge(41, 100)
  night = Moment.from_seconds(1_799_370_000)
  for (name, seconds, at) in [("core", 60, night + 1h), ("lid", 40, night)] {
    cut = Cut {
      piece: name,
      operation: rough("flat", seconds),
      tool: tools[0],
      from: 0,
      to: seconds,
    }

    records.record(cut, at)
  }

  doubt = Doubt { reason: :overload, machine: "mill-1", operation: "rough", pocket: 1, at: night }
  records.set_aside("lid", doubt)
  var ledger = ledger_with(magazine, records)
  ledger.hold_up("mill-1", :failure("it closed the connection"), night + 2h)
  ledger.hold_up("mill-1", :failure("it can't be reached"), night + 3h)
  expect text(plan_of([machine(tools, work)]), ledger, Zone.new_utc()) == """
    Finished operations
      2027-01-08 01:00  mill-1  lid   rough  (suspect)
      2027-01-08 02:00  mill-1  core  rough

    Suspect pieces
      2027-01-08 01:00  mill-1  lid  rough with pocket 1  the motor was overloaded

    Tools to replace
      mill-1  pocket 1  flat  broken
      mill-1  pocket 2  flat  worn out
      mill-1  pocket 3  ball  has 0:00:59 left, and core is short of this kind for finish

    Unfinished work
      mill-1  core   finish  needs a ball cutter that can do finish
      mill-1  lid    finish  waits to be cleared
      mill-1  slide  finish

    Machines
      mill-1  1:02:21 of cutting in all  held up since 2027-01-08 03:00: it can't be reached

    """
}

fn report_of(bench: Bench) -> Text { text(bench.shop, bench.ledger, Zone.new_utc()) }

fn listed_pockets(bench: Bench) -> List<Int> {
  report = report_of(bench)
  bench.shop.machines[0].tools
    .filter(fitted => report.contains("mill-1  pocket {fitted.pocket} "))
    .map(fitted => Int(fitted.pocket))
}

// Each cutter has had these seconds of use.
fn used_bench(tools: [Tool], work: [Piece], seconds: [plan.Seconds]) -> Bench {
  var bench = Bench.new(tools, work)
  for at, fitted in tools { _ = bench.replace(fitted.pocket, seconds[at]) }
  bench
}

test "a cutter isn't called short for the pass that it's in the middle of" {
  var bench = Bench.new([tool(1, "ball", 100)], [piece("core", [finish("ball", 70)])])
  bench.run_for(50)
  expect listed_pockets(bench) == []
}

test "a cutter is called short for an operation that an edit to the plan has started over" {
  var bench = Bench.new([tool(1, "flat", 100)], [piece("core", [rough("flat", 70)])])
  bench.run_for(50)
  edited = each<List<Operation>>([rough("flat", 71)], [finish("flat", 1), rough("flat", 70)])
  bench.shop.machines[0].pieces[0].operations = edited
  expect listed_pockets(bench) == [1]
}

test "a cutter isn't listed for a pass that a new one couldn't make either" {
  work = [piece("core", [finish("ball", 101)])]
  expect listed_pockets(used_bench([tool(1, "ball", 100)], work, [1])) == []
}

test "each kind that a piece is short of is listed" {
  tools = [tool(1, "flat", 100), tool(2, "ball", 100)]
  work = [piece("core", [rough("flat", 50), finish("ball", 50)])]
  expect listed_pockets(used_bench(tools, work, [60, 60])) == [1, 2]
}

type Used = Int where 0 <= it <= 60
type Length = Int where 1 <= it <= 70
type Job { is_flat: Bool, is_finishing: Bool, seconds: Length }

// Lets the machine do all that it can, and returns how many operations that finished.
fn night(take bench: Bench, each_second: fn(Bench)) -> Int {
  for _ in 0..300 {
    bench.run_for(1)
    if bench.mill.is_ready() and bench.station().order is none { break }
    each_second(bench)
  }

  core = bench.shop.machines[0].pieces[0]
  core.operations.size - bench.ledger.pieces.remaining(core).size
}

fn calls_a_cutter_short(bench: Bench) -> Bool { report_of(bench).contains("is short of this kind") }

test "the tools to replace are the ones that the machine turns out to need" (
  used: [Used; 4],
  jobs: [Job; 3],
) {
  var operations = List<Operation>()
  for at, job in jobs {
    kind = if job.is_flat { "flat" } else { "ball" }
    operation = if job.is_finishing { finish(kind, job.seconds) } else { rough(kind, job.seconds) }
    operations.push(Operation { ..operation, name: "op-{at}" })
  }

  tools = [tool(0, "flat", 60), tool(1, "flat", 60), tool(2, "ball", 60), tool(3, "ball", 60)]
  work = [piece("core", operations)]
  bench = used_bench(tools, work, used.map(seconds => plan.Seconds(seconds)))
  var was_called_short = false
  as_it_is = night(bench, now => {
    if calls_a_cutter_short(now) { was_called_short = true }
  })

  if as_it_is == jobs.size { expect not was_called_short }

  with_all_new = night(Bench.new(tools, work), _ => {})
  if jobs.all(job => job.is_flat == jobs[0].is_flat) and with_all_new <= as_it_is {
    expect not calls_a_cutter_short(bench)
  }

  var renewed = copy bench
  for pocket in listed_pockets(bench) { _ = renewed.replace(u16(pocket)) }
  expect night(renewed, _ => {}) >= with_all_new
}

test "a machine whose probe fails every time is reported as held up" {
  var bench = Bench.new([tool(1, "ball", 100)], [piece("core", [finish("ball", 70)])])
  for _ in 0..20 {
    bench.run_for(1)
    bench.mill.raise_alarm()
    bench.mill.is_in_alarm = false
  }

  expect report_of(bench).contains("held up since")
}
