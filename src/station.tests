import ./mill/model { Mill }
import ./plan { Piece }
import ./samples { finish, machine, no_reserve, piece, rough, tool }

// A station and a simulated mill, which is polled once a second.
type Rig {
  machine: Machine,
  mill: Mill,
  policy: Policy = no_reserve,
  station: Station = Station.new(),
  pieces: Pieces = Pieces.new(),
  taken: List<Text> = [],  // the orders that the mill took
}

fn Rig.new(tools: [Tool], work: [Piece]) -> Rig {
  Rig { machine: machine(tools, work), mill: Mill.new(machine(tools, work), "a") }
}

fn Rig.step(edit self, status: Status) -> Decision {
  var turn = Turn { machine: @machine, policy: @policy, now: Moment.epoch() }
  @station.step(edit @pieces, status, edit turn)
}

fn Rig.deliver(edit self, decision: Decision) {
  :send(request) = decision else return
  if not @mill.obey(request) { return }
  @taken.push(match request {
    :cut(cut) => "{cut.piece}/{cut.operation} {cut.from}..{cut.to} T{cut.pocket}"
    :check(check) => "check T{check.pocket}"
    :stop(_) => "stop"
    :poll => "poll"
  })
}

fn Rig.run_for(edit self, seconds: Int) {
  for _ in 0..seconds {
    @deliver(@step(@mill.status()))
    _ = @mill.tick()
  }
}

fn Rig.run_unwatched(edit self, seconds: Int) {
  for _ in 0..seconds { _ = @mill.tick() }
}

fn Rig.reasons(self, name: Str) -> List<Reason> {
  (@pieces.suspects.get(name) else return []).map(doubt => doubt.reason)
}

fn Rig.has_finished(self, name: Str, operation: Str) -> Bool {
  @pieces.finished_at(name, operation) is not none
}

// The first cut, of core, runs from the 5th second to the 65th.
fn usual_rig() -> Rig {
  Rig.new(
    [tool(1, "flat", 500), tool(2, "flat", 600), tool(3, "ball", 500)],
    [piece("core", [rough("flat", 60), finish("ball", 30)]), piece("lid", [rough("flat", 20)])],
  )
}

test "a cutter is checked before and after it cuts" {
  var rig = usual_rig()
  rig.run_for(300)
  expect rig.taken == [
    "check T1",
    "core/rough 0..60 T1",
    "check T1",
    "check T3",
    "core/finish 0..30 T3",
    "check T3",
    "check T1",
    "lid/rough 0..20 T1",
    "check T1",
  ]
  expect rig.step(rig.mill.status()) == :idle and rig.pieces.suspects.is_empty()
  expect rig.has_finished("core", "finish") and rig.station.magazine.cutter(1).total_seconds == 80
}

test "after a break the piece is set aside, and once cleared its cut is made again" {
  var rig = usual_rig()
  rig.mill.breaks_on.add("core")
  rig.run_for(300)
  expect rig.taken[2..] == ["check T1", "check T2", "lid/rough 0..20 T2", "check T2"]
  expect rig.reasons("core") == [:cutter_broke] and not rig.has_finished("core", "rough")

  expect rig.pieces.clear("core")
  rig.run_for(1)
  expect rig.taken.last() == "core/rough 0..60 T2"
}

test "a cutter that's wrong before it cuts spoils no piece" {
  var rig = usual_rig()
  rig.mill.broken.add(1)
  rig.run_for(300)
  expect rig.taken[..3] == ["check T1", "check T2", "core/rough 0..60 T2"]
  expect rig.pieces.suspects.is_empty()
}

test "a cutter that has cut by hand since its length check is measured again" {
  var rig = usual_rig()
  rig.run_for(5)  // The check has ended, and the keeper hasn't heard yet.
  if each(true, false) {
    expect rig.step(Status { ..rig.mill.status(), is_ready: false }) == :wait
  }

  rig.mill.cut_by_hand(1, 10, 40)
  rig.mill.broken.add(1)
  rig.run_for(300)
  expect rig.taken[..4] == ["check T1", "check T1", "check T2", "core/rough 0..60 T2"]
  expect rig.pieces.suspects.is_empty()
}

test "an order that's lost is given again, and does nothing if it turns up late" {
  var rig = usual_rig()
  rig.run_for(5)
  lost = rig.step(rig.mill.status())
  expect lost is :send(:cut(_))
  rig.run_for(300)
  rig.deliver(lost)
  expect rig.taken.count(order => order.starts_with("core/rough")) == 1
  expect rig.has_finished("core", "finish") and rig.pieces.suspects.is_empty()
}

test "a cut that ends while the machine is out of reach is charged and counted" {
  var rig = usual_rig()
  rig.run_for(20)
  rig.run_unwatched(500)
  rig.run_for(6)
  expect rig.has_finished("core", "rough") and rig.station.magazine.cutter(1).wear == 6000
}

test "an alarm makes the piece suspect, and nothing is ordered until it's reset" {
  var rig = usual_rig()
  rig.run_for(20)
  rig.mill.raise_alarm()
  expect rig.step(rig.mill.status()) == :wait and rig.reasons("core") == [:stopped]
  rig.mill.is_in_alarm = false
  rig.run_for(300)
  expect rig.taken[2..] == ["check T1", "lid/rough 0..20 T1", "check T1"]
}

test "a length check that's cut short is made again" {
  var rig = usual_rig()
  rig.run_for(67)
  if each(true, false) { rig.mill.restart("b") } else { rig.mill.raise_alarm() }
  rig.run_for(10)
  expect not rig.pieces.is_suspect("core")
  rig.mill.is_in_alarm = false
  rig.run_for(10)
  expect rig.taken[2..4] == ["check T1", "check T1"] and rig.has_finished("core", "rough")
}

test "a machine that restarts in a cut leaves its piece suspect" {
  var rig = usual_rig()
  rig.run_for(20)
  rig.mill.restart("b")
  rig.run_for(300)
  expect rig.reasons("core") == [:lost_track] and not rig.has_finished("core", "rough")
  expect rig.taken[2..] == ["check T1", "lid/rough 0..20 T1", "check T1"]
}

test "an order that somebody else gave is stopped" {
  var rig = usual_rig()
  rig.run_for(20)
  rig.run_unwatched(100)
  other = CheckOrder { boot: "a", ticket: rig.mill.status().ticket, pocket: 2 }
  expect rig.mill.obey(:check(other))
  rig.run_for(1)
  expect rig.taken.last() == "stop" and rig.reasons("core") == [:lost_track]
}

test "a status from another machine, or from before the order, is refused" {
  var rig = usual_rig()
  status = rig.mill.status()
  expect rig.step(Status { ..status, machine: "mill-2" }) fails BadStatus.wrong_machine
  rig.deliver(rig.step(status))
  expect rig.step(status) fails BadStatus.stale
}

test "a restart charges the unreported rest of the cut as wear, but not as seconds" {
  var rig = usual_rig()
  rig.run_for(21)
  rig.mill.restart("b")
  rig.run_for(2)
  cutter = rig.station.magazine.cutter(1)
  expect cutter.total_seconds == 15 and cutter.wear == 6000
}

fn roughing_rig() -> Rig {
  Rig.new([tool(1, "flat", 100), tool(2, "flat", 900)], [piece("core", [rough("flat", 150)])])
}

test "a spare takes over roughing when the first cutter reaches its reserve" {
  var rig = roughing_rig()
  rig.policy = Policy { reserve_percent: 10 }
  rig.run_for(300)
  expect rig.taken[1..]
    == ["core/rough 0..90 T1", "check T1", "check T2", "core/rough 90..150 T2", "check T2"]
  expect rig.has_finished("core", "rough")
}

test "an edit during an operation's last cut starts it over from 0, unless it has left the plan" {
  same = rough("flat", 150)
  face = plan.Operation { ..rough("flat", 5), name: "face" }
  (operations, cuts) = each<(List<plan.Operation>, List<Text>)>(
    ([rough("flat", 160)], ["core/rough 0..160 T2"]),
    ([rough("flat", 140)], ["core/rough 0..140 T2"]),
    ([plan.Operation { ..same, load: 30 }], ["core/rough 0..150 T2"]),
    ([plan.Operation { ..same, pass: :finishing }], ["core/rough 0..150 T2"]),
    ([face, same], ["core/face 0..5 T2", "core/rough 0..150 T2"]),
    ([same, face], ["core/face 0..5 T2"]),
    ([face], ["core/face 0..5 T2"]),
  )
  var rig = roughing_rig()
  rig.mill = Mill.new(machine(rig.machine.tools, [piece("core", [face, same])]), "a")
  rig.run_for(130)
  expect rig.taken.last() == "core/rough 100..150 T2"
  rig.taken.clear()
  rig.machine.pieces[0].operations = operations
  rig.run_for(400)
  expect rig.taken.filter(order => order != "check T2") == cuts
  expect rig.has_finished("core", "rough") and rig.pieces.suspects.is_empty()
}

test "a heavy load brings the swap forward" {
  var rig = roughing_rig()
  rig.policy = Policy { reserve_percent: 10 }
  rig.mill.loads["core"] = 80
  rig.run_for(300)
  expect rig.taken[1..]
    == ["core/rough 0..90 T1", "stop", "check T1", "check T2", "core/rough 45..150 T2", "check T2"]
  expect rig.station.magazine.cutter(1).wear == 9000
  expect rig.has_finished("core", "rough") and rig.pieces.suspects.is_empty()
}

test "a swap that ends in an alarm, or at no believable place, leaves the piece suspect" {
  var rig = roughing_rig()
  rig.mill.loads["core"] = 80
  rig.run_for(56)
  expect rig.taken.last() == "stop"
  var status = rig.mill.status()
  edit order = status.order else panic("it has taken an order")
  match each(0..3) {
    0 => order.state = :failed
    1 => order.reached = none
    else => order.reached = 101
  }

  _ = rig.step(status)
  expect rig.reasons("core") == [:stopped]
}

test "an overload stops the cut, even if the first stop is lost, and retires the cutter" {
  var rig = usual_rig()
  rig.mill.loads["core"] = 90
  rig.run_for(20)
  expect not rig.pieces.is_suspect("core")
  rig.mill.loads["core"] = 91
  rig.run_unwatched(1)
  expect rig.step(rig.mill.status()) is :send(:stop(_))
  rig.run_for(300)
  expect rig.taken[2..] == ["stop", "check T1", "check T2", "lid/rough 0..20 T2", "check T2"]
  expect rig.reasons("core") == [:overload, :stopped]
  expect rig.station.magazine.cutter(1).fault == :overloaded
}

test "an overload that's only seen after the cut still makes the piece suspect" {
  var rig = usual_rig()
  rig.run_for(20)
  rig.mill.loads["core"] = 91
  rig.run_unwatched(100)
  rig.run_for(300)
  expect rig.reasons("core") == [:overload] and not rig.has_finished("core", "finish")
}

test "a finishing pass that outruns its cutter isn't interrupted, but is suspect" {
  var rig = Rig.new([tool(1, "ball", 100)], [piece("core", [finish("ball", 60)])])
  rig.mill.loads["core"] = 80
  rig.run_for(300)
  expect rig.taken == ["check T1", "core/finish 0..60 T1", "check T1"]
  expect rig.reasons("core") == [:outran_life] and rig.has_finished("core", "finish")
}

test "a pocket where the probe finds nothing fails its check, however wide the tolerance" {
  var rig = usual_rig()
  rig.policy.setup_tolerance_um = 100_000
  rig.run_for(5)
  var status = rig.mill.status()
  edit order = status.order else panic("it has taken an order")
  order.length_um = 0
  expect rig.step(status) is :send(:check(next)) and next.pocket == 2
  expect rig.station.magazine.cutter(1).fault is not none
}

test "an overloaded finishing pass is stopped, though its piece is cleared first" {
  var rig = Rig.new([tool(1, "ball", 500)], [piece("core", [finish("ball", 60)])])
  rig.run_for(20)
  rig.mill.loads["core"] = 91
  rig.run_unwatched(1)
  expect rig.step(rig.mill.status()) is :send(:stop(_))  // It's lost.
  rig.mill.loads["core"] = 40
  expect rig.pieces.clear("core")
  rig.run_for(300)
  expect rig.taken[2..] == ["stop", "check T1"] and rig.reasons("core") == [:stopped]
}

type Lull = Int where 0 <= it <= 120
type SafeLoad = Int where 0 <= it <= 90
type Stretch { seconds: Lull, load: SafeLoad, ends_run: Bool }

// Its mill has just taken a long cut, and hasn't begun it.
fn rig_in_a_cut(operation: plan.Operation) -> Rig {
  var rig = Rig.new([tool(1, "flat", 9_000_000), tool(2, "ball", 99)], [piece("core", [operation])])
  rig.mill.cut_by_hand(1, 4, 90)  // This load stays on the meter, but isn't the cut's.
  rig.run_for(5)
  rig.deliver(rig.step(rig.mill.status()))
  expect rig.station.open_cut() is not none
  rig
}

test "however a cut is watched, no gap is charged more lightly than the cut was known to be" (
  pass: plan.Pass,
  planned_load: SafeLoad,
  stretches: List<Stretch>,
) {
  var rig = rig_in_a_cut(plan.Operation { ..rough("flat", 1_000_000), pass, load: planned_load })
  var due: Int = rig.station.magazine.cutter(1).wear, seen = List<Int>()
  for stretch in stretches {
    rig.mill.loads["core"] = stretch.load
    rig.run_unwatched(stretch.seconds)
    expect rig.step(rig.mill.status()) == :wait

    var loads: List<Int> = [40, stretch.load]
    if stretch.seconds > 60 {
      loads.push(planned_load)
      loads.extend(seen.last_items(1))
    }

    due += stretch.seconds * (100 * (loads.max() else panic("it has items"))).ceil_div(40)
    expect rig.station.magazine.cutter(1).wear == due and rig.pieces.suspects.is_empty()
    if stretch.seconds > 0 { seen.push(stretch.load) }
    if stretch.ends_run { rig.station = json.decode<Station>(json.encode(rig.station)) }
  }
}

test "60 new seconds are charged at their meter's load, and 61 at the planned one" {
  (seconds, wear_seconds) = each((60, 60), (61, 122))
  var rig = rig_in_a_cut(plan.Operation { ..rough("flat", 3000), load: 80 })
  before = rig.station.magazine.cutter(1).wear
  if each(false, true) { rig.machine.tools.clear() }  // The plan may have dropped the pocket since.
  rig.mill.loads["core"] = 5
  rig.run_unwatched(seconds)
  _ = rig.step(rig.mill.status())
  expect rig.station.magazine.cutter(1).wear - before == wear_seconds * 100
}

test "a cut's load isn't charged to another pocket, or to the seconds after a restart" {
  var rig = rig_in_a_cut(plan.Operation { ..rough("flat", 100), load: 80 })
  before = rig.station.magazine.cutter(1).wear
  rig.run_unwatched(100)
  has_restarted = each(false, true)
  if has_restarted {
    rig.mill.restart("b")
    rig.mill.cut_by_hand(1, 70, 5)
  }

  rig.mill.cut_by_hand(2, 70, 5)
  _ = rig.step(rig.mill.status())
  expect rig.station.magazine.cutter(1).wear - before == if has_restarted { 27_000 } else { 20_000 }
  expect rig.station.magazine.cutter(2).wear == 7000
}

test "a gap in a finishing pass makes it suspect only if a heavy load was seen first" {
  load = each(40, 80)
  var rig = Rig.new([tool(1, "ball", 100)], [piece("core", [finish("ball", 100)])])
  rig.mill.loads["core"] = load
  rig.run_for(10)
  rig.mill.loads["core"] = 5
  rig.run_unwatched(100)
  rig.run_for(10)
  expect rig.has_finished("core", "finish")
  expect rig.pieces.is_suspect("core") == (load == 80)
}

// Its only cutter has just overloaded the motor in core's cut, and the stop has been lost.
fn overloaded_rig() -> Rig {
  work = [piece("core", [rough("flat", 60)]), piece("lid", [rough("flat", 20)])]
  var rig = Rig.new([tool(1, "flat", 500)], work)
  rig.run_for(20)
  rig.mill.loads["core"] = 91
  rig.run_unwatched(1)
  expect rig.step(rig.mill.status()) is :send(:stop(_))
  rig.mill.loads.clear()
  rig.taken.clear()
  rig
}

// Ends the check that's under way with this length.
fn Rig.measure(edit self, length_um: Microns) {
  @run_unwatched(5)
  var status = @mill.status()
  edit order = status.order else panic("it has taken an order")
  order.length_um = length_um
  @deliver(@step(status))
}

test "a restored cutter is measured afresh before it cuts, and is then judged by that length" {
  var rig = overloaded_rig()
  rig.run_for(30)
  before = rig.station.magazine.cutter(1)
  rig.station.restore_cutter(1)
  expect rig.station.magazine.cutter(1) == Cutter { ..before, fault: none, first_length_um: none }

  rig.run_for(1)
  rig.measure(75_500)
  rig.run_for(21)
  expect rig.taken == ["stop", "check T1", "check T1", "lid/rough 0..20 T1", "check T1"]
  has_broken = each(false, true)
  rig.measure(if has_broken { 75_000 } else { 75_500 })
  expect (rig.station.magazine.cutter(1).fault == :broken) == has_broken
  expect rig.has_finished("lid", "rough") != has_broken
  expect rig.reasons("core") == [:overload, :stopped]
}

test "an overloaded cutter isn't restored before its cut has been stopped" {
  var rig = overloaded_rig()
  expect rig.station.restore_cutter(1) fails Unrestorable.in_use
  expect rig.pieces.clear("core")
  rig.run_for(1)
  expect rig.taken == ["stop"]
}

test "a cutter that fails its check isn't restored, before or after that's heard" {
  var rig = overloaded_rig()
  rig.run_for(2)
  expect rig.taken == ["stop", "check T1"]
  expect rig.station.restore_cutter(1) fails Unrestorable.in_use
  rig.measure(74_500)  // This would pass as a first measurement.
  expect rig.station.restore_cutter(1) fails Unrestorable.failed_check
}

test "a cutter at a machine in alarm isn't restored until it has passed the check that it's owed" {
  var rig = overloaded_rig()
  rig.mill.raise_alarm()
  rig.run_for(10)
  expect rig.station.restore_cutter(1) fails Unrestorable.unchecked

  rig.mill.is_in_alarm = false
  rig.run_for(1)
  if each(true, false) {
    rig.measure(75_000)
    rig.station.restore_cutter(1)
    rig.run_for(6)
    expect rig.taken == ["check T1", "check T1", "lid/rough 0..20 T1"]
    expect rig.reasons("core") == [:overload, :stopped]
  } else {
    rig.measure(74_500)
    expect rig.taken == ["check T1"] and rig.reasons("core").has(:cutter_broke)
    expect rig.station.restore_cutter(1) fails Unrestorable.failed_check
  }
}

test "a cutter that's owed its check, and isn't retired, is refused for that" {
  var rig = usual_rig()
  rig.run_for(20)
  rig.mill.raise_alarm()
  rig.run_for(1)
  expect rig.station.unchecked is not none
  expect rig.station.restore_cutter(1) fails Unrestorable.not_retired
}

test "restoring a cutter doesn't disturb its spare's check or cut" {
  (seconds, rest) = each<(Int, List<Text>)>(
    (14, ["check T2", "check T1", "lid/rough 0..20 T1", "check T1"]),  // It has less life left.
    (25, ["check T2", "lid/rough 0..20 T2", "check T2"]),
  )
  var rig = usual_rig()
  rig.mill.loads["core"] = 91
  rig.run_for(seconds)
  rig.station.restore_cutter(1)
  rig.run_for(300)
  expect rig.taken[2..4] == ["stop", "check T1"] and rig.taken[4..] == rest
  expect rig.has_finished("lid", "rough") and not rig.pieces.is_suspect("lid")
}
