import random
import ./bench { Bench, interrupted_bench, random_bench }
import ./plan { Pocket, Seconds }
import ./samples { finish, piece, tool }

fn advice_for(bench: Bench, hours: projection.Hours? = none) -> (List<Pocket>, Int)? {
  nights = projection.begin(bench.shop, bench.ledger, hours)
  advice = try advise(nights[0])
  (advice.tools.map(fitted => fitted.pocket), advice.cutting_seconds)
}

// What the mill really cuts once these are replaced, which mustn't make any piece suspect.
fn seconds_with_new(bench: Bench, pockets: [Pocket]) -> Int {
  var run = copy bench
  for pocket in pockets { expect run.replace(pocket) is none }
  expect run.ledger.pieces.suspects == bench.ledger.pieces.suspects
  run.run_until_idle().sum(cut => cut.end - cut.start)
}

// The rule as README.md words it, with a whole run at the mill for each try.
fn slow_advice(bench: Bench) -> (List<Pocket>, Int)? {
  in_use = bench.ledger.stations.get("mill-1")?.open_cut()?.tool.pocket
  var turns = List<(Int, Int, Pocket)>(), pockets = List<Pocket>()
  for place, fitted in bench.shop.machines[0].tools {
    cutter = bench.ledger.magazine("mill-1").cutter(fitted.pocket)
    if in_use == fitted.pocket or (cutter.wear == 0 and cutter.fault is none) { continue }
    usable = fitted.life_seconds * (100 - bench.shop.policy.reserve_percent) - cutter.wear
    life = if cutter.fault is none { max(usable, 0) / 100 } else { 0 }
    turns.push((-life, place, fitted.pocket))
    pockets.push(fitted.pocket)
  }

  if seconds_with_new(bench, pockets) <= seconds_with_new(bench, []) { return none }
  for (_, _, kept) in turns.sorted() {
    others = pockets.filter(pocket => pocket != kept)
    if seconds_with_new(bench, others) >= seconds_with_new(bench, pockets) { pockets = others }
  }

  seconds = seconds_with_new(bench, pockets)
  (pockets, seconds)
}

test "the advice follows its rule, and a run then cuts for as long as was promised" (
  seed: u64,
  is_partway: Bool,
) {
  set_time_limit(120s)
  var rng = random.new(seed)
  bench = if is_partway { interrupted_bench(edit rng) } else { random_bench(edit rng) }
  advice = advice_for(bench)
  expect advice == slow_advice(bench)
  if advice is some((pockets, promised)) {
    expect seconds_with_new(bench, pockets) == promised and promised > seconds_with_new(bench, [])
  }
}

// Pockets 7 and 5 have ball cutters of 4,000 s, and each piece is one finishing pass.
fn two_cutters(used: [Seconds], passes: [plan.Period]) -> Bench {
  var work = List<plan.Piece>()
  for at, seconds in passes { work.push(piece("piece-{at}", [finish("ball", seconds)])) }
  var bench = Bench.new([tool(7, "ball", 4000), tool(5, "ball", 4000)], work)
  _ = bench.replace(7, used[0])
  _ = bench.replace(5, used[1])
  bench
}

test "the cutter with more life is kept, or in a tie the first in the plan" {
  expect advice_for(two_cutters([2000, 1000], [3600])) == ([7], 3600)
  expect advice_for(two_cutters([1000, 2000], [3600])) == ([5], 3600)
  expect advice_for(two_cutters([1000, 1000], [3600])) == ([5], 3600)
}

test "nothing is advised for work that a new cutter couldn't do, or that the night has no time for" {
  expect advice_for(two_cutters([1000, 1000], [4001])) is none
  bench = two_cutters([0, 1000], [3600, 3700])
  expect advice_for(bench, 1) is none
  expect advice_for(bench, 2) == ([5], 7200) and advice_for(bench) == ([5], 7300)
}

test "a cutter isn't advised from the start of its cut until its length check" {
  var bench = two_cutters([3990, 0], [10, 4000, 3000])
  var stages = List<Bool>()
  while bench.ledger.pieces.finished.is_empty() {
    stages.push(advice_for(bench) is some((pockets, _)) and pockets == [7])
    bench.run_for(1)
  }

  stages.dedup()
  expect stages == [true, false] and advice_for(bench) == ([7], 7000)
}
