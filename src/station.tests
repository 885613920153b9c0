import ./bench { Bench }
import ./ledger { Ledger }
import ./mill/model { Mill }
import ./samples { finish, machine, piece, rough, tool }

// The first cut, of core, runs from the 5th second to the 65th.
fn usual_bench() -> Bench {
  Bench.new(
    [tool(1, "flat", 500), tool(2, "flat", 600), tool(3, "ball", 500)],
    [piece("core", [rough("flat", 60), finish("ball", 30)]), piece("lid", [rough("flat", 20)])],
  )
}

test "a cutter is checked before and after it cuts" {
  var bench = usual_bench()
  bench.run_for(300)
  expect bench.taken == [
    "check T1",
    "core/rough 0..60 T1",
    "check T1",
    "check T3",
    "core/finish 0..30 T3",
    "check T3",
    "check T1",
    "lid/rough 0..20 T1",
    "check T1",
  ]
  expect bench.step(bench.mill.status()) == :idle and bench.ledger.pieces.suspects.is_empty()
  expect bench.has_finished("core", "finish") and bench.cutter(1).total_seconds == 80
}

test "after a break the piece is set aside, and once cleared its cut is made again" {
  var bench = usual_bench()
  bench.mill.breaks_on.add("core")
  bench.run_for(300)
  expect bench.taken[2..] == ["check T1", "check T2", "lid/rough 0..20 T2", "check T2"]
  expect bench.reasons("core") == [:cutter_broke] and not bench.has_finished("core", "rough")

  expect bench.ledger.clear("core")
  bench.run_for(1)
  expect bench.taken.last() == "core/rough 0..60 T2"
}

test "a cutter that's wrong before it cuts spoils no piece" {
  var bench = usual_bench()
  bench.mill.broken.add(1)
  bench.run_for(300)
  expect bench.taken[..3] == ["check T1", "check T2", "core/rough 0..60 T2"]
  expect bench.ledger.pieces.suspects.is_empty()
}

test "a cutter that has cut by hand since its length check is measured again" {
  var bench = usual_bench()
  bench.run_for(5)  // The check has ended, and the keeper hasn't heard yet.
  if each(true, false) {
    expect bench.step(Status { ..bench.mill.status(), is_ready: false }) == :wait
  }

  bench.mill.cut_by_hand(1, 10, 40)
  bench.mill.broken.add(1)
  bench.run_for(300)
  expect bench.taken[..4] == ["check T1", "check T1", "check T2", "core/rough 0..60 T2"]
  expect bench.ledger.pieces.suspects.is_empty()
}

test "an order that's lost is given again, and does nothing if it turns up late" {
  var bench = usual_bench()
  bench.run_for(5)
  lost = bench.step(bench.mill.status())
  expect lost is :send(:cut(_))
  bench.run_for(300)
  bench.deliver(lost)
  expect bench.taken.count(order => order.starts_with("core/rough")) == 1
  expect bench.has_finished("core", "finish") and bench.ledger.pieces.suspects.is_empty()
}

test "a cut that ends while the machine is out of reach is charged and counted" {
  var bench = usual_bench()
  bench.run_for(20)
  bench.run_unwatched(500)
  bench.run_for(6)
  expect bench.has_finished("core", "rough") and bench.cutter(1).wear == 6000
}

test "an alarm makes the piece suspect, and nothing is ordered until it's reset" {
  var bench = usual_bench()
  bench.run_for(20)
  bench.mill.raise_alarm()
  expect bench.step(bench.mill.status()) == :wait and bench.reasons("core") == [:stopped]
  bench.mill.is_in_alarm = false
  bench.run_for(300)
  expect bench.taken[2..] == ["check T1", "lid/rough 0..20 T1", "check T1"]
}

test "a length check that's cut short is made again" {
  var bench = usual_bench()
  bench.run_for(67)
  if each(true, false) { bench.mill.restart("b") } else { bench.mill.raise_alarm() }
  bench.run_for(10)
  expect not bench.ledger.pieces.is_suspect("core")
  bench.mill.is_in_alarm = false
  bench.run_for(10)
  expect bench.taken[2..4] == ["check T1", "check T1"] and bench.has_finished("core", "rough")
}

test "a machine that restarts in a cut leaves its piece suspect" {
  var bench = usual_bench()
  bench.run_for(20)
  bench.mill.restart("b")
  bench.run_for(300)
  expect bench.reasons("core") == [:lost_track] and not bench.has_finished("core", "rough")
  expect bench.taken[2..] == ["check T1", "lid/rough 0..20 T1", "check T1"]
}

test "an order that somebody else gave is stopped" {
  var bench = usual_bench()
  bench.run_for(20)
  bench.run_unwatched(100)
  other = CheckOrder { boot: "a", ticket: bench.mill.status().ticket, pocket: 2 }
  expect bench.mill.obey(:check(other))
  bench.run_for(1)
  expect bench.taken.last() == "stop" and bench.reasons("core") == [:lost_track]
}

test "a status from another machine, or from before the order, is refused" {
  var bench = usual_bench()
  status = bench.mill.status()
  expect bench.step(Status { ..status, machine: "mill-2" }) fails BadStatus.wrong_machine
  bench.deliver(bench.step(status))
  expect bench.step(status) fails BadStatus.stale
}

test "a restart charges the unreported rest of the cut as wear, but not as seconds" {
  var bench = usual_bench()
  bench.run_for(21)
  bench.mill.restart("b")
  bench.run_for(2)
  cutter = bench.cutter(1)
  expect cutter.total_seconds == 15 and cutter.wear == 6000
}

fn roughing_bench() -> Bench {
  Bench.new([tool(1, "flat", 100), tool(2, "flat", 900)], [piece("core", [rough("flat", 150)])])
}

test "a spare takes over roughing when the first cutter reaches its reserve" {
  var bench = roughing_bench()
  bench.shop.policy = Policy { reserve_percent: 10 }
  bench.run_for(300)
  expect bench.taken[1..]
    == ["core/rough 0..90 T1", "check T1", "check T2", "core/rough 90..150 T2", "check T2"]
  expect bench.has_finished("core", "rough")
}

test "an edit during an operation's last cut starts it over from 0, unless it has left the plan" {
  same = rough("flat", 150)
  face = rough("flat", 5, name: "face")
  (operations, cuts) = each<(List<plan.Operation>, List<Text>)>(
    ([rough("flat", 160)], ["core/rough 0..160 T2"]),
    ([rough("flat", 140)], ["core/rough 0..140 T2"]),
    ([plan.Operation { ..same, load: 30 }], ["core/rough 0..150 T2"]),
    ([plan.Operation { ..same, pass: :finishing }], ["core/rough 0..150 T2"]),
    ([face, same], ["core/face 0..5 T2", "core/rough 0..150 T2"]),
    ([same, face], ["core/face 0..5 T2"]),
    ([face], ["core/face 0..5 T2"]),
  )
  var bench = roughing_bench()
  bench.mill = Mill.new(machine(bench.shop.machines[0].tools, [piece("core", [face, same])]), "a")
  bench.run_for(130)
  expect bench.taken.last() == "core/rough 100..150 T2"
  bench.taken.clear()
  bench.shop.machines[0].pieces[0].operations = operations
  bench.run_for(400)
  expect bench.taken.filter(order => order != "check T2") == cuts
  expect bench.has_finished("core", "rough") and bench.ledger.pieces.suspects.is_empty()
}

test "a heavy load brings the swap forward" {
  var bench = roughing_bench()
  bench.shop.policy = Policy { reserve_percent: 10 }
  bench.mill.loads["core"] = 80
  bench.run_for(300)
  expect bench.taken[1..]
    == ["core/rough 0..90 T1", "stop", "check T1", "check T2", "core/rough 45..150 T2", "check T2"]
  expect bench.cutter(1).wear == 9000
  expect bench.has_finished("core", "rough") and bench.ledger.pieces.suspects.is_empty()
}

test "a swap that ends in an alarm, or at no believable place, leaves the piece suspect" {
  var bench = roughing_bench()
  bench.mill.loads["core"] = 80
  bench.run_for(56)
  expect bench.taken.last() == "stop"
  var status = bench.mill.status()
  edit order = status.order else panic("it has taken an order")
  match each(0..3) {
    0 => order.state = :failed
    1 => order.reached = none
    else => order.reached = 101
  }

  _ = bench.step(status)
  expect bench.reasons("core") == [:stopped]
}

test "an overload stops the cut, even if the first stop is lost, and retires the cutter" {
  var bench = usual_bench()
  bench.mill.loads["core"] = 90
  bench.run_for(20)
  expect not bench.ledger.pieces.is_suspect("core")
  bench.mill.loads["core"] = 91
  bench.run_unwatched(1)
  expect bench.step(bench.mill.status()) is :send(:stop(_))
  bench.run_for(300)
  expect bench.taken[2..] == ["stop", "check T1", "check T2", "lid/rough 0..20 T2", "check T2"]
  expect bench.reasons("core") == [:overload, :stopped]
  expect bench.cutter(1).fault == :overloaded
}

test "an overload that's only seen after the cut still makes the piece suspect" {
  var bench = usual_bench()
  bench.run_for(20)
  bench.mill.loads["core"] = 91
  bench.run_unwatched(100)
  bench.run_for(300)
  expect bench.reasons("core") == [:overload] and not bench.has_finished("core", "finish")
}

test "a finishing pass that outruns its cutter isn't interrupted, but is suspect" {
  var bench = Bench.new([tool(1, "ball", 100)], [piece("core", [finish("ball", 60)])])
  bench.mill.loads["core"] = 80
  bench.run_for(300)
  expect bench.taken == ["check T1", "core/finish 0..60 T1", "check T1"]
  expect bench.reasons("core") == [:outran_life] and bench.has_finished("core", "finish")
}

test "a pocket where the probe finds nothing fails its check, however wide the tolerance" {
  var bench = usual_bench()
  bench.shop.policy.setup_tolerance_um = 100_000
  bench.run_for(5)
  var status = bench.mill.status()
  edit order = status.order else panic("it has taken an order")
  order.length_um = 0
  expect bench.step(status) is :send(:check(next)) and next.pocket == 2
  expect bench.cutter(1).fault is not none
}

test "an overloaded finishing pass is stopped, though its piece is cleared first" {
  var bench = Bench.new([tool(1, "ball", 500)], [piece("core", [finish("ball", 60)])])
  bench.run_for(20)
  bench.mill.loads["core"] = 91
  bench.run_unwatched(1)
  expect bench.step(bench.mill.status()) is :send(:stop(_))  // It's lost.
  bench.mill.loads["core"] = 40
  expect bench.ledger.clear("core")
  bench.run_for(300)
  expect bench.taken[2..] == ["stop", "check T1"] and bench.reasons("core") == [:stopped]
}

type Lull = Int where 0 <= it <= 120
type SafeLoad = Int where 0 <= it <= 90
type Stretch { seconds: Lull, load: SafeLoad, ends_run: Bool }

// Its mill has just taken a long cut, and hasn't begun it.
fn bench_in_a_cut(operation: plan.Operation) -> Bench {
  var bench =
    Bench.new([tool(1, "flat", 9_000_000), tool(2, "ball", 99)], [piece("core", [operation])])
  bench.mill.cut_by_hand(1, 4, 90)  // This load stays on the meter, but isn't the cut's.
  bench.run_until_cut()
  expect bench.station().open_cut() is not none
  bench
}

test "however a cut is watched, no gap is charged more lightly than the cut was known to be" (
  pass: plan.Pass,
  planned_load: SafeLoad,
  stretches: List<Stretch>,
) {
  var bench =
    bench_in_a_cut(plan.Operation { ..rough("flat", 1_000_000), pass, load: planned_load })
  var due: Int = bench.cutter(1).wear, seen = List<Int>()
  for stretch in stretches {
    bench.mill.loads["core"] = stretch.load
    bench.run_unwatched(stretch.seconds)
    expect bench.step(bench.mill.status()) == :wait

    var loads: List<Int> = [40, stretch.load]
    if stretch.seconds > 60 {
      loads.push(planned_load)
      loads.extend(seen.last_items(1))
    }

    due += stretch.seconds * (100 * (loads.max() else panic("it has items"))).ceil_div(40)
    expect bench.cutter(1).wear == due and bench.ledger.pieces.suspects.is_empty()
    if stretch.seconds > 0 { seen.push(stretch.load) }
    if stretch.ends_run {
      bench.ledger = json.decode<Ledger>(json.encode(bench.ledger))
    }
  }
}

test "60 new seconds are charged at their meter's load, and 61 at the planned one" {
  (seconds, wear_seconds) = each((60, 60), (61, 122))
  var bench = bench_in_a_cut(rough("flat", 3000, 80))
  before = bench.cutter(1).wear

  // The plan may have dropped the pocket since.
  if each(false, true) { bench.shop.machines[0].tools.clear() }
  bench.mill.loads["core"] = 5
  bench.run_unwatched(seconds)
  _ = bench.step(bench.mill.status())
  expect bench.cutter(1).wear - before == wear_seconds * 100
}

test "a cut's load isn't charged to another pocket, or to the seconds after a restart" {
  var bench = bench_in_a_cut(rough("flat", 100, 80))
  before = bench.cutter(1).wear
  bench.run_unwatched(100)
  has_restarted = each(false, true)
  if has_restarted {
    bench.mill.restart("b")
    bench.mill.cut_by_hand(1, 70, 5)
  }

  bench.mill.cut_by_hand(2, 70, 5)
  _ = bench.step(bench.mill.status())
  expect bench.cutter(1).wear - before == if has_restarted { 27_000 } else { 20_000 }
  expect bench.cutter(2).wear == 7000
}

test "a gap in a finishing pass makes it suspect only if a heavy load was seen first" {
  load = each(40, 80)
  var bench = Bench.new([tool(1, "ball", 100)], [piece("core", [finish("ball", 100)])])
  bench.mill.loads["core"] = load
  bench.run_for(10)
  bench.mill.loads["core"] = 5
  bench.run_unwatched(100)
  bench.run_for(10)
  expect bench.has_finished("core", "finish")
  expect bench.ledger.pieces.is_suspect("core") == (load == 80)
}

// Its only cutter has just overloaded the motor in core's cut, and the stop has been lost.
fn overloaded_bench() -> Bench {
  work = [piece("core", [rough("flat", 60)]), piece("lid", [rough("flat", 20)])]
  var bench = Bench.new([tool(1, "flat", 500)], work)
  bench.run_for(20)
  bench.mill.loads["core"] = 91
  bench.run_unwatched(1)
  expect bench.step(bench.mill.status()) is :send(:stop(_))
  bench.mill.loads.clear()
  bench.taken.clear()
  bench
}

// Ends the check that's under way with this length.
fn measure(edit bench: Bench, length_um: Microns) {
  bench.run_unwatched(5)
  var status = bench.mill.status()
  edit order = status.order else panic("it has taken an order")
  order.length_um = length_um
  bench.deliver(bench.step(status))
}

test "a restored cutter is measured afresh before it cuts, and is then judged by that length" {
  var bench = overloaded_bench()
  bench.run_for(30)
  before = bench.cutter(1)
  bench.restore(1)
  expect bench.cutter(1) == Cutter { ..before, fault: none, first_length_um: none }

  bench.run_for(1)
  measure(edit bench, 75_500)
  bench.run_for(21)
  expect bench.taken == ["stop", "check T1", "check T1", "lid/rough 0..20 T1", "check T1"]
  has_broken = each(false, true)
  measure(edit bench, if has_broken { 75_000 } else { 75_500 })
  expect (bench.cutter(1).fault == :broken) == has_broken
  expect bench.has_finished("lid", "rough") != has_broken
  expect bench.reasons("core") == [:overload, :stopped]
}

test "an overloaded cutter isn't restored before its cut has been stopped" {
  var bench = overloaded_bench()
  expect bench.restore(1) fails Unrestorable.in_use
  expect bench.ledger.clear("core")
  bench.run_for(1)
  expect bench.taken == ["stop"]
}

test "a cutter that fails its check isn't restored, before or after that's heard" {
  var bench = overloaded_bench()
  bench.run_for(2)
  expect bench.taken == ["stop", "check T1"]
  expect bench.restore(1) fails Unrestorable.in_use
  measure(edit bench, 74_500)  // This would pass as a first measurement.
  expect bench.restore(1) fails Unrestorable.failed_check
}

test "a cutter at a machine in alarm isn't restored until it has passed the check that it's owed" {
  var bench = overloaded_bench()
  bench.mill.raise_alarm()
  bench.run_for(10)
  expect bench.restore(1) fails Unrestorable.unchecked

  bench.mill.is_in_alarm = false
  bench.run_for(1)
  if each(true, false) {
    measure(edit bench, 75_000)
    bench.restore(1)
    bench.run_for(6)
    expect bench.taken == ["check T1", "check T1", "lid/rough 0..20 T1"]
    expect bench.reasons("core") == [:overload, :stopped]
  } else {
    measure(edit bench, 74_500)
    expect bench.taken == ["check T1"] and bench.reasons("core").has(:cutter_broke)
    expect bench.restore(1) fails Unrestorable.failed_check
  }
}

test "a cutter that's owed its check, and isn't retired, is refused for that" {
  var bench = usual_bench()
  bench.run_for(20)
  bench.mill.raise_alarm()
  bench.run_for(1)
  expect bench.station().unchecked is not none
  expect bench.restore(1) fails Unrestorable.not_retired
}

test "restoring a cutter doesn't disturb its spare's check or cut" {
  (seconds, rest) = each<(Int, List<Text>)>(
    (14, ["check T2", "check T1", "lid/rough 0..20 T1", "check T1"]),  // It has less life left.
    (25, ["check T2", "lid/rough 0..20 T2", "check T2"]),
  )
  var bench = usual_bench()
  bench.mill.loads["core"] = 91
  bench.run_for(seconds)
  bench.restore(1)
  bench.run_for(300)
  expect bench.taken[2..4] == ["stop", "check T1"] and bench.taken[4..] == rest
  expect bench.has_finished("lid", "rough") and not bench.ledger.pieces.is_suspect("lid")
}
