// Plays random nights in a shop of several machines, with lost messages, restarts, breaks, cutting
// by hand, moved pieces and restored cutters, and judges them by what happened at the mills. The
// judge keeps its own books, and calls none of the keeper's rules.
import random { Rng }
import ./mill/model { Mill }
import ./plan { Load, Machine, Operation, Piece, Policy, Tool }
import ./protocol { CutOrder, Request }
import ./samples { finish, machine, piece, random_tool, rough, turn_in }

const kinds: List<Text> = ["flat", "ball"]
const machines = 3
const pockets = 6
const pieces_per_machine = 5
const heaviest_planned_load = 80
const now = Moment.epoch()

type Night {
  rng: Rng,
  shop: Plan,
  bays: List<Bay>,  // one for each of the shop's machines
  ledger: Ledger = Ledger {},
  // The judge's books on the pieces.
  damaged: Set<Text> = Set(),  // cut by a broken cutter, and not cleared since
  ever_suspect: Set<Text> = Set(),
  // These two are by piece and operation.
  passes: Map<(Text, Text), Int> = Map(),    // seconds cut
  sound_to: Map<(Text, Text), Int> = Map(),  // how far unbroken cutters have got, with no gap
}

// A mill, and the judge's books on it.
type Bay {
  mill: Mill,
  late_orders: List<Request> = [],
  old_orders: Size = 0,  // how many of those an earlier run gave
  is_last_check_old: Bool = true,  // an earlier run ordered it
  reported: Map<(Text, Pocket), Int> = Map(),  // the last reading that reached the keeper, by boot
  work: Map<Pocket, Int> = Map(),  // effort times seconds, by the cutter that's now in each pocket
  unreported_work: Map<Pocket, Int> = Map(),  // how much of that the keeper can't know of yet
  last_load: Map<Pocket, Load> = Map(),
  cut_to: Int = 0,  // the second that its last cut has reached
  awaits_check: Pocket? = none,
  checking: Pocket? = none,
  measured: Pocket? = none,        // and nothing has cut since
  just_failed: Pocket? = none,     // in a check whose result the mill still has
  condemned: Set<Pocket> = Set(),  // the keeper has heard that these failed a check
}

// A load below the rated one earns nothing.
fn effort(fitted: Tool, load: Int) -> Int { max(load, fitted.rated_load) }

fn random_piece(edit rng: Rng, name: Str) -> Piece {
  var operations = [
    rough(kinds[rng.below(2)], rng.between(1, 70)),
    finish(kinds[rng.below(2)], rng.between(1, 50)),
  ]
  for edit operation in operations { operation.load = rng.between(10, heaviest_planned_load) }
  piece(name, operations)
}

fn random_shop(edit rng: Rng) -> Plan {
  var shop = Plan { machines: [], policy: Policy { reserve_percent: rng.below(3) * 10 } }
  for number in 0..machines {
    var planned = Machine { ..machine([], []), name: "mill-{number}" }
    for pocket in 0..pockets {
      planned.tools.push(random_tool(edit rng, u16(pocket), kinds[pocket % 2], 250))
    }

    for place in 0..pieces_per_machine {
      planned.pieces.push(random_piece(edit rng, "piece-{number}-{place}"))
    }

    shop.machines.push(planned)
  }

  shop
}

fn all_pieces(shop: Plan) -> List<Piece> { shop.machines.flat_map(planned => planned.pieces) }

// Every mill has every piece's programs, in case one is moved.
fn Night.new(take rng: Rng, shop: Plan) -> Night {
  bays = shop.machines.map(planned => Bay {
    mill: Mill.new(Machine { ..planned, pieces: all_pieces(shop) }, "first"),
  })

  Night { rng, shop, bays }
}

// Has some pieces break a cutter at this machine, or cut at another load than was planned.
fn Night.lay_traps(edit self, at: Int) {
  for each_piece in all_pieces(@shop) {
    if @rng.chance(0.2) { @bays[at].mill.breaks_on.add(each_piece.name) }
    if @rng.chance(0.3) {
      @bays[at].mill.loads[each_piece.name] = @rng.between(10, 120)
    }
  }
}

fn Night.operations(self, name: Str) -> read List<Operation> {
  for planned in @shop.machines {
    if planned.pieces.first_where(found => found.name == name) is some(found) {
      return found.operations
    }
  }

  panic("it's planned")
}

fn Night.operation(self, cut: CutOrder) -> Operation {
  @operations(cut.piece).first_where(found => found.name == cut.operation)
    else panic("it's planned")
}

fn Night.poll(edit self, at: Int) -> Decision {
  edit bay = @bays[at]
  status = bay.mill.status()
  for meter in status.meters { bay.reported[(status.boot, meter.pocket)] = meter.seconds }
  bay.unreported_work.clear()
  if bay.just_failed.take() is some(pocket) { bay.condemned.add(pocket) }

  suspects = @ledger.pieces.suspects.keys()
  var turn = turn_in(@shop, at, now)
  decision = @ledger.step(status, edit turn)
  expect suspects.all(name => @ledger.pieces.suspects.has(name))
  @ever_suspect.extend(@ledger.pieces.suspects.keys())
  decision
}

fn Night.deliver(edit self, at: Int, request: Request) {
  if not @bays[at].mill.obey(request) { return }
  @bays[at].checking = if request is :check(check) { check.pocket } else { none }
  is_old = @bays[at].late_orders[..@bays[at].old_orders].has(request)
  if request is :check(_) { @bays[at].is_last_check_old = is_old }
  :cut(cut) = request else return
  expect is_old or not @bays[at].is_last_check_old
  @judge_piece(at, cut)
  @judge_cutter(at, cut)
  edit bay = @bays[at]
  bay.awaits_check = cut.pocket
  bay.measured = none
  bay.cut_to = cut.from
}

fn Night.judge_piece(self, at: Int, cut: CutOrder) {
  expect @shop.machines[at].pieces.any(found => found.name == cut.piece)
  expect not @ledger.pieces.suspects.has(cut.piece) and not @damaged.has(cut.piece)
  expect @ledger.pieces.finished_at(cut.piece, cut.operation) is none
  for earlier in @operations(cut.piece) {
    if earlier.name == cut.operation { break }
    expect @sound_to.get((cut.piece, earlier.name)) == earlier.seconds
  }

  operation = @operation(cut)
  reached = @sound_to.get((cut.piece, cut.operation)) else 0
  expect cut.from <= reached and cut.from < cut.to <= operation.seconds
  if not @ever_suspect.has(cut.piece) { expect cut.from == reached }
  if operation.pass is :finishing { expect cut.from == 0 and cut.to == operation.seconds }
}

fn Night.judge_cutter(self, at: Int, cut: CutOrder) {
  bay = @bays[at]
  expect bay.awaits_check is none and bay.measured == cut.pocket
  expect not bay.mill.broken.has(cut.pocket) and not bay.condemned.has(cut.pocket)

  operation = @operation(cut)
  fitted = @shop.machines[at].tools[Int(cut.pocket)]
  expect fitted.kind == operation.kind and operation.load <= fitted.max_load
  work = (bay.work.get(cut.pocket) else 0) + (cut.to - cut.from) * effort(fitted, operation.load)
  expect 100 * work
    <= (100 - @shop.policy.reserve_percent) * fitted.life_seconds * fitted.rated_load
}

fn Night.tick(edit self, at: Int) {
  cut = @bays[at].mill.tick() else return @bays[at].note_check()
  planned_load = @operation(cut).load
  fitted = @shop.machines[at].tools[Int(cut.pocket)]
  edit bay = @bays[at]
  load = bay.mill.loads.get(cut.piece) else planned_load
  bay.note_work(fitted, 1, load, expected: effort(fitted, planned_load))
  bay.cut_to += 1

  @passes.increment((cut.piece, cut.operation))
  edit reached = @sound_to.get_or_insert((cut.piece, cut.operation), 0)
  if bay.mill.broken.has(cut.pocket) {
    @damaged.add(cut.piece)
  } else if bay.cut_to == reached + 1 {
    reached += 1
  }
}

fn Bay.note_work(edit self, fitted: Tool, seconds: Int, load: Load, expected: Int) {
  @work.get_or_insert(fitted.pocket, 0) += seconds * effort(fitted, load)
  @unreported_work.get_or_insert(fitted.pocket, 0) += seconds
    * max(effort(fitted, load) - expected, 0)
  @last_load[fitted.pocket] = load
}

// A check only counts once it has run to its end.
fn Bay.note_check(edit self) {
  if not @mill.is_ready() { return }
  pocket = @checking.take() else return
  if @awaits_check == pocket { @awaits_check = none }
  if @mill.broken.has(pocket) { @just_failed = pocket } else { @measured = pocket }
}

fn Bay.restart(edit self, boot: Str) {
  // No keeper could know of a heavy load, or of cutting by hand, that was never reported.
  for pocket, extra in @unreported_work { @work[pocket] -= extra }
  @unreported_work.clear()
  @checking = none
  @just_failed = none
  @mill.restart(boot)
}

fn Bay.raise_alarm(edit self) {
  @checking = none
  @mill.raise_alarm()
}

fn Night.visit(edit self, at: Int) {
  @bays[at].mill.is_in_alarm = false
  if @rng.choice(@shop.machines[at].pieces) is some(seen) and @ledger.clear(seen.name) {
    @damaged.swap_remove(seen.name)
  }

  if @rng.chance(0.5) { @restore_cutters(at) }

  // The rest can only be done at a machine that's standing, and that uses up its ticket.
  if @rng.chance(0.3) or not @bays[at].mill.status().is_ready { return }
  match @rng.below(7) {
    0 | 1 => @cut_by_hand(at)
    2 => @move_piece(at)
    else => @fit_cutter(at)
  }
}

fn Night.cut_by_hand(edit self, at: Int) {
  edit bay = @bays[at]
  pocket = bay.measured else u16(@rng.below(pockets))
  seconds = @rng.between(1, 20)

  // A meter only gives its last load, so a lighter one would hide what came before it (NOTES.md).
  load = max(@rng.between(10, 100), bay.last_load.get(pocket) else 0)
  bay.mill.cut_by_hand(pocket, seconds, load)
  bay.note_work(@shop.machines[at].tools[Int(pocket)], seconds, load, expected: 0)
  bay.measured = none
  if @rng.chance(0.3) { bay.mill.broken.add(pocket) }
}

fn Night.fit_cutter(edit self, at: Int) {
  pocket = u16(@rng.below(pockets))
  used_seconds = @rng.below(3) * 10
  planned = @shop.machines[at]
  edit bay = @bays[at]
  bay.mill.broken.swap_remove(pocket)
  bay.condemned.swap_remove(pocket)
  bay.work[pocket] = used_seconds * planned.tools[Int(pocket)].rated_load
  bay.unreported_work.swap_remove(pocket)
  if bay.awaits_check == pocket { bay.awaits_check = none }
  if bay.measured == pocket { bay.measured = none }
  if bay.just_failed == pocket { bay.just_failed = none }
  if @ledger.replace_cutter(planned.name, pocket, used_seconds, now) is some(spoiled) {
    @ever_suspect.add(spoiled)
  }
}

// The judge gives back no life and pardons no failed check. It only asks for a new measurement.
fn Night.restore_cutters(edit self, at: Int) {
  edit bay = @bays[at]
  for pocket in 0..u16(pockets) {
    @ledger.restore_cutter(@shop.machines[at].name, pocket) catch Unrestorable(_) { continue }
    expect not bay.condemned.has(pocket) and bay.just_failed != pocket and bay.checking != pocket
    expect bay.awaits_check != pocket
    if bay.measured == pocket { bay.measured = none }
  }
}

// It's often the piece that's being worked on, as that's the hard case.
fn Night.move_piece(edit self, at: Int) {
  open = copy @ledger.stations.get(@shop.machines[at].name)?.open_cut()?.piece
  edit left = @shop.machines[at].pieces
  if left.is_empty() { return }
  moved = left.remove(left.find_where(found => found.name == open) else @rng.below(left.size))
  @shop.machines[(at + @rng.between(1, machines - 1)) % machines].pieces.insert(0, moved)
  @restart_keeper()
}

fn Night.restart_keeper(edit self) {
  reloaded = json.decode_saved<Ledger>(json.encode(@ledger))
  expect reloaded == @ledger
  @ledger = reloaded
  @ledger.take_up_plan(@shop, now)
  @ever_suspect.extend(@ledger.pieces.suspects.keys())
  for edit bay in @bays {
    bay.old_orders = bay.late_orders.size
    bay.is_last_check_old = true
  }
}

fn Night.play_badly(edit self, at: Int, second: Int) {
  match @rng.below(200) {
    0 => @bays[at].restart("boot-{second}")
    1 => @bays[at].raise_alarm()
    2..=9 => @visit(at)
    10..=13 => {
      for _ in 0..@rng.below(60) { @tick(at) }
      if @rng.chance(0.5) { @visit(at) }
    }
    14..=29 => { _ = @bays[at].mill.status() }
    30..=49 => if @poll(at) is :send(request) { @bays[at].late_orders.push(request) }
    50..=69 => if copy @rng.choice(@bays[at].late_orders.last_items(3)) is some(request) {
      @deliver(at, request)
    }

    // Chips may build up on a broken cutter until it has its old length again.
    70 => for pocket in @bays[at].condemned.keys() { @bays[at].mill.broken.swap_remove(pocket) }
    else => if @poll(at) is :send(request) { @deliver(at, request) }
  }

  @tick(at)
}

fn Night.lose_messages(edit self, at: Int) {
  if @rng.chance(0.5) and @poll(at) is :send(request) and @rng.chance(0.5) { @deliver(at, request) }
  @tick(at)
}

fn Night.play_until_idle(edit self, at: Int) {
  @bays[at].mill.is_in_alarm = false
  for _ in 0..4000 {
    match @poll(at) {
      :send(request) => @deliver(at, request)
      :wait => {}
      :idle => return @judge_rest(at)
    }

    @tick(at)
  }

  panic("the machine never came to rest")
}

// A machine only rests if its last cut was checked, and no cutter could do a next operation.
fn Night.judge_rest(self, at: Int) {
  expect @bays[at].awaits_check is none
  planned = @shop.machines[at]
  for each_piece in planned.pieces {
    if @ledger.pieces.suspects.has(each_piece.name) { continue }
    next = each_piece.operations.first_where(
      operation => @ledger.pieces.finished_at(each_piece.name, operation.name) is none
    ) else continue

    for fitted in planned.tools {
      cutter = @ledger.magazine(planned.name).cutter(fitted.pocket)
      wear = next.seconds * (100 * effort(fitted, next.load)).ceil_div(fitted.rated_load)
      expect fitted.kind != next.kind
        or fitted.max_load < next.load
        or cutter.fault is not none
        or cutter.wear + wear > fitted.life_seconds * (100 - @shop.policy.reserve_percent)
    }
  }
}

fn Night.finish(edit self) {
  for at in 0..machines { @play_until_idle(at) }
  @restart_keeper()
  for at, bay in @bays {
    for pocket in 0..u16(pockets) {
      seconds =
        bay.reported.entry_list().filter(entry => entry.key.1 == pocket).sum(entry => entry.value)
      expect @ledger.magazine(@shop.machines[at].name).cutter(pocket).total_seconds == seconds
    }
  }

  expect @damaged.all(name => @ledger.pieces.suspects.has(name))
  for each_piece in all_pieces(@shop) {
    for operation in each_piece.operations {
      if @ledger.pieces.finished_at(each_piece.name, operation.name) is none { continue }
      expect @sound_to[(each_piece.name, operation.name)] == operation.seconds
      if not @ever_suspect.has(each_piece.name) {
        expect @passes[(each_piece.name, operation.name)] == operation.seconds
      }
    }
  }
}

test "the rules hold through a bad night" (seed: u64) {
  set_time_limit(120s)
  var rng = random.new(seed)
  shop = random_shop(edit rng)
  var night = Night.new(rng, shop)
  for at in 0..machines { night.lay_traps(at) }
  for second in 0..600 {
    for at in 0..machines { night.play_badly(at, second) }
  }

  night.finish()
}

test "with enough sound cutters, lost messages don't keep any work from being done" (seed: u64) {
  set_time_limit(120s)
  var rng = random.new(seed)
  var shop = random_shop(edit rng)
  for edit planned in shop.machines {
    for edit fitted in planned.tools {
      fitted.max_load = max(fitted.max_load, heaviest_planned_load)
      fitted.life_seconds =
        (fitted.life_seconds + 250) * heaviest_planned_load.ceil_div(fitted.rated_load)
    }
  }

  var night = Night.new(rng, shop)
  for _ in 0..600 {
    for at in 0..machines { night.lose_messages(at) }
  }

  night.finish()
  expect night.ever_suspect.is_empty()
  expect all_pieces(shop).all(each_piece => night.ledger.pieces.remaining(each_piece).is_empty())
}
