import random
import ./bench { Bench, Made, interrupted_bench, random_bench }
import ./samples { finish, piece, rough, tool }

fn night_of(bench: Bench, hours: Hours? = none) -> Projection {
  begin(bench.shop, bench.ledger, hours)[0].played()
}

fn Projection.made(self) -> List<Made> {
  @cuts.map(timed => Made {
    piece: timed.cut.piece,
    operation: timed.cut.operation.name,
    pocket: timed.cut.tool.pocket,
    start: timed.start,
    end: timed.end,
  })
}

// The run has to make the same cuts, and leave the cutters and the pieces just as was foreseen.
fn expect_run_to_agree(bench: Bench) {
  night = night_of(bench)
  var run = copy bench
  made = run.run_until_idle()
  expect night.made() == made and night.cutting_seconds() == made.sum(cut => cut.end - cut.start)
  for fitted in night.machine.tools {
    cutter = run.ledger.magazine("mill-1").cutter(fitted.pocket)
    expect night.magazine.cutter(fitted.pocket).wear == cutter.wear
    expect night.magazine.cutter(fitted.pocket).fault == cutter.fault
  }

  for planned in night.machine.pieces {
    remaining = run.ledger.pieces.remaining(planned)
    expect night.pieces.remaining(planned) == remaining
    expect night.pieces.is_suspect(planned.name) == run.ledger.pieces.is_suspect(planned.name)
    if remaining.first() is some(next) {
      expect night.pieces.resume_at(planned.name, next)
        == run.ledger.pieces.resume_at(planned.name, next)
    }
  }
}

test "on a night that goes as planned, a run makes just the cuts that were forecast" (seed: u64) {
  var rng = random.new(seed)
  expect_run_to_agree(random_bench(edit rng))
}

test "so does a run that takes up a night partway, whatever went wrong before" (seed: u64) {
  var rng = random.new(seed)
  for _ in 0..10 { expect_run_to_agree(interrupted_bench(edit rng)) }
}

test "a cut that's under way goes as far as a run would let it" {
  (pass, load, rest, is_suspect) = each<(plan.Pass, plan.Load, List<(Int, Int)>, Bool)>(
    (:roughing, 40, [(1, 50)], false),
    (:roughing, 60, [(1, 25), (2, 25)], false),  // It's swapped partway.
    (:roughing, 80, [(2, 50)], false),           // It's swapped at once.
    (:roughing, 91, [], true),
    (:finishing, 40, [(1, 50)], false),
    (:finishing, 80, [(1, 50)], true),  // It outruns its cutter.
    (:finishing, 91, [], true),
  )
  work = [piece("core", [plan.Operation { ..rough("flat", 100), pass }])]
  var bench = Bench.new([tool(1, "flat", 100), tool(2, "flat", 200)], work)
  bench.mill.loads["core"] = load
  bench.run_until_cut()
  bench.run_unwatched(50)
  bench.observe()
  bench.mill.loads.clear()

  night = night_of(bench)
  expect night.made().map(cut => (Int(cut.pocket), cut.end - cut.start)) == rest
  expect night.pieces.is_suspect("core") == is_suspect
  expect_run_to_agree(bench)
}

test "a cleared piece is suspect again if its cut is stopped for a fault, and not for a swap" {
  is_swapping = each(false, true)
  work = [piece("core", [rough("flat", 100)])]
  var bench = Bench.new([tool(1, "flat", 100), tool(2, "flat", 200)], work)
  bench.run_until_cut()
  bench.mill.loads["core"] = if is_swapping { 80 } else { 40 }
  bench.run_unwatched(50)
  _ = bench.step(bench.mill.status())  // Any stop is lost.
  bench.mill.loads["core"] = 91
  bench.run_unwatched(1)
  bench.observe()
  bench.mill.loads.clear()
  expect bench.ledger.clear("core")

  expect night_of(bench).cutting_seconds() == if is_swapping { 49 } else { 0 }
  expect_run_to_agree(bench)
}

test "no cut starts once the hours are up, but one that has begun is listed whole" {
  (first, ends, cutting_seconds) = each(
    (3598, [3598, 3599, 3699], 3600),
    (3599, [3599, 3600], 3600),
    (3600, [3600], 3600),
    (3601, [3601], 3600),
    (10, [10, 11, 111], 111),
  )
  work = [
    piece("core", [rough("flat", first), finish("flat", 1)]),
    piece("lid", [rough("flat", 100)]),
  ]
  bench = Bench.new([tool(1, "flat", 9000)], work)
  night = night_of(bench, 1)
  expect night.cuts.map(timed => timed.end) == ends and night.cutting_seconds() == cutting_seconds
}

test "a machine with no cutters or no work cuts nothing" {
  bench =
    each(Bench.new([], [piece("core", [rough("flat", 1)])]), Bench.new([tool(1, "flat", 9)], []))
  expect night_of(bench).cuts.is_empty() and night_of(bench).cutting_seconds() == 0
}
