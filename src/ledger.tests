// Plays random nights, with lost messages, restarts and breaks, and judges them by what happened
// at the mill. The judge keeps its own books, and calls none of the keeper's rules.
import random { Rng }
import ./mill/model { Mill }
import ./plan { Machine, Operation, Policy }
import ./protocol { CutOrder, Request }
import ./samples { finish, machine, piece, rough, tool }

const kinds: List<Text> = ["flat", "ball"]
const pockets = 6
const rated_load = 40  // of every sample tool, and the planned load of every sample operation

type Night {
  rng: Rng,
  machine: Machine,
  policy: Policy,
  mill: Mill,
  ledger: Ledger = Ledger {},
  late_orders: List<Request> = [],
  // The judge's books.
  reported: Map<(Text, Pocket), Int> = Map(),  // the last reading that reached the keeper, by boot
  work: Map<Pocket, Int> = Map(),  // load times seconds, by the cutter that's now in each pocket
  unreported_work: Map<Pocket, Int> = Map(),  // how much of that is an extra load not yet reported
  damaged: Set<Text> = Set(),  // cut by a broken cutter, and not cleared since
  ever_suspect: Set<Text> = Set(),
  passes: Map<(Text, Text), Int> = Map(),  // seconds cut, by piece and operation
  awaits_check: Pocket? = none,
}

fn Night.new(seed: u64) -> Night {
  var rng = random.new(seed), tools = List<plan.Tool>(), work = List<plan.Piece>()
  for pocket in 0..pockets {
    tools.push(tool(u16(pocket), kinds[pocket % 2], rng.between(10, 150)))
  }

  for number in 0..5 {
    roughing = rough(kinds[rng.below(2)], rng.between(1, 70))
    work.push(piece("piece-{number}", [roughing, finish(kinds[rng.below(2)], rng.between(1, 50))]))
  }

  var mill = Mill.new(machine(tools, work), "first")
  for each_piece in work {
    if rng.chance(0.2) { mill.breaks_on.add(each_piece.name) }
    if rng.chance(0.3) { mill.loads[each_piece.name] = rng.between(rated_load, 100) }
  }

  policy = Policy { reserve_percent: rng.below(3) * 10 }
  Night { rng, machine: machine(tools, work), policy, mill }
}

fn Night.operation(self, cut: CutOrder) -> Operation {
  found = @machine.pieces.first_where(each_piece => each_piece.name == cut.piece)
  found?.operations.first_where(each_one => each_one.name == cut.operation)
    else panic("it's planned")
}

fn Night.poll(edit self) -> Decision {
  status = @mill.status()
  for meter in status.meters { @reported[(status.boot, meter.pocket)] = meter.seconds }
  @unreported_work.clear()
  suspects = @ledger.pieces.suspects.keys()
  var turn = Turn { machine: @machine, policy: @policy, now: Moment.epoch() }
  decision = @ledger.step(status, edit turn)
  expect suspects.all(name => @ledger.pieces.suspects.has(name))
  @ever_suspect.extend(@ledger.pieces.suspects.keys())
  decision
}

fn Night.deliver(edit self, request: Request) {
  if not @mill.obey(request) { return }
  if request is :check(check) and @awaits_check == check.pocket { @awaits_check = none }
  :cut(cut) = request else return
  expect not @ledger.pieces.suspects.has(cut.piece) and not @damaged.has(cut.piece)
  expect @awaits_check is none and not @mill.broken.has(cut.pocket)
  @awaits_check = cut.pocket

  operation = @operation(cut)
  fitted = copy @machine.tools[Int(cut.pocket)]
  expect fitted.kind == operation.kind
  if operation.pass is :finishing { expect cut.from == 0 and cut.to == operation.seconds }
  work_before = @work.get(cut.pocket) else 0
  expect work_before + (cut.to - cut.from) * rated_load <= fitted.life_seconds * rated_load
}

fn Night.tick(edit self) {
  cut = @mill.tick() else return
  load = @mill.loads.get(cut.piece) else rated_load
  @work.get_or_insert(cut.pocket, 0) += load
  @unreported_work.get_or_insert(cut.pocket, 0) += load - rated_load
  @passes.increment((cut.piece, cut.operation))
  if @mill.broken.has(cut.pocket) { @damaged.add(cut.piece) }
}

fn Night.restart_mill(edit self, boot: Str) {
  // No keeper could know of a heavy load that was never reported.
  for pocket, extra in @unreported_work { @work[pocket] -= extra }
  @unreported_work.clear()
  @mill.restart(boot)
}

fn Night.visit(edit self) {
  @mill.is_in_alarm = false
  name = "piece-{@rng.below(5)}"
  if @ledger.pieces.clear(name) { @damaged.swap_remove(name) }

  // A cutter can only be changed at a machine that's standing, and that uses up its ticket.
  if @rng.chance(0.6) or not @mill.status().is_ready { return }
  pocket = u16(@rng.below(pockets))
  @mill.broken.swap_remove(pocket)
  @work.swap_remove(pocket)
  @unreported_work.swap_remove(pocket)
  if @awaits_check == pocket { @awaits_check = none }
  if @ledger.replace_cutter("mill-1", pocket, 0, Moment.epoch()) is some(spoiled) {
    @ever_suspect.add(spoiled)
  }
}

fn Night.play_badly(edit self, second: Int) {
  match @rng.below(200) {
    0 => @restart_mill("boot-{second}")
    1 => @mill.raise_alarm()
    2..=9 => @visit()
    10..=13 => for _ in 0..@rng.below(60) { @tick() }
    14..=29 => { _ = @mill.status() }
    30..=49 => if @poll() is :send(request) { @late_orders.push(request) }
    50..=69 => if @rng.choice(@late_orders.last_items(3)) is some(request) { @deliver(request) }
    else => if @poll() is :send(request) { @deliver(request) }
  }

  @tick()
}

fn Night.play_until_idle(edit self) {
  @mill.is_in_alarm = false
  for _ in 0..2000 {
    match @poll() {
      :send(request) => @deliver(request)
      :wait => {}
      :idle => return
    }

    @tick()
  }

  panic("the machine never came to rest")
}

fn Night.check_books(self) {
  for pocket in 0..u16(pockets) {
    seconds =
      @reported.entry_list().filter(entry => entry.key.1 == pocket).sum(entry => entry.value)
    expect @ledger.stations["mill-1"].magazine.cutter(pocket).total_seconds == seconds
  }

  expect @damaged.all(name => @ledger.pieces.suspects.has(name))
  for each_piece in @machine.pieces {
    for operation in each_piece.operations {
      if @ledger.pieces.finished_at(each_piece.name, operation.name) is none { continue }
      seconds = @passes[(each_piece.name, operation.name)]
      expect seconds >= operation.seconds
      if not @ever_suspect.has(each_piece.name) { expect seconds == operation.seconds }
    }
  }
}

test "the rules hold through a bad night" (seed: u64) {
  var night = Night.new(seed)
  for second in 0..600 { night.play_badly(second) }
  night.play_until_idle()
  night.check_books()
  expect json.decode_saved<Ledger>(json.encode(night.ledger)) == night.ledger
}

test "with enough sound cutters, lost messages don't keep any work from being done" (seed: u64) {
  var night = Night.new(seed)
  for edit fitted in night.machine.tools { fitted.life_seconds += 250 }
  night.mill = Mill.new(night.machine, "first")
  for _ in 0..600 {
    if night.rng.chance(0.5) and night.poll() is :send(request) and night.rng.chance(0.5) {
      night.deliver(request)
    }

    night.tick()
  }

  night.play_until_idle()
  night.check_books()
  expect night.ever_suspect.is_empty()
  expect night.machine.pieces.all(
    each_piece => night.ledger.pieces.remaining(each_piece).is_empty()
  )
}
