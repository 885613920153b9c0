// A run of one machine at the simulated mill, a second at a time. The unit tests all drive the mill
// with this, apart from the random nights in ledger.tests, whose judge has to see each second.
import random { Rng }
import ./cutters { Cutter }
import ./ledger { Ledger }
import ./mill/model { Mill }
import ./pieces { Cut, Reason }
import ./plan { Machine, Operation, Piece, Plan, Pocket, Seconds, Tool }
import ./protocol { CutOrder, Status }
import ./samples { random_tool, turn_in }
import ./station { Decision, Station, Unrestorable }

const kinds: List<Text> = ["flat", "ball"]

// Its times count only the seconds in which the mill was cutting.
pub data Made { piece: Text, operation: Text, pocket: Pocket, start: Int, end: Int }

pub data Bench {
  shop: Plan,
  ledger: Ledger,
  mill: Mill,
  now: Moment = Moment.epoch(),
  taken: List<Text> = [],  // the orders that the mill took
}

// Its machine is mill-1, and has no reserve.
pub fn Bench.new(tools: [Tool], work: [Piece]) -> Bench {
  planned = samples.machine(tools, work)
  Bench { shop: samples.plan_of([planned]), ledger: Ledger.new(), mill: Mill.new(planned, "a") }
}

// ---- What's on record

pub fn Bench.station(self) -> read Station { @ledger.stations["mill-1"] }

pub fn Bench.cutter(self, pocket: Pocket) -> Cutter { @ledger.magazine("mill-1").cutter(pocket) }

pub fn Bench.reasons(self, piece: Str) -> List<Reason> {
  (@ledger.pieces.suspects.get(piece) else return []).map(doubt => doubt.reason)
}

pub fn Bench.has_finished(self, piece: Str, operation: Str) -> Bool {
  @ledger.pieces.finished_at(piece, operation) is not none
}

// ---- What the keeper and the operator do

// What it decides is lost, unless it's passed to `deliver`.
pub fn Bench.step(edit self, status: Status) -> Decision {
  var turn = turn_in(@shop, now: @now)
  @ledger.step(status, edit turn)
}

pub fn Bench.deliver(edit self, decision: Decision) {
  :send(request) = decision else return
  if not @mill.obey(request) { return }
  @taken.push(match request {
    :cut(cut) => "{cut.piece}/{cut.operation} {cut.from}..{cut.to} T{cut.pocket}"
    :check(check) => "check T{check.pocket}"
    :stop(_) => "stop"
    :poll => "poll"
  })
}

pub fn Bench.poll(edit self) -> Decision {
  decision = @step(@mill.status())
  @deliver(decision)
  decision
}

// Takes in a status as a command does with no run going.
pub fn Bench.observe(edit self) {
  var turn = turn_in(@shop, now: @now)
  @ledger.observe(@mill.status(), edit turn)
}

pub fn Bench.replace(edit self, pocket: Pocket, used_seconds: Seconds = 0) -> Text? {
  @mill.broken.swap_remove(pocket)
  @ledger.replace_cutter("mill-1", pocket, used_seconds, @now)
}

pub fn Bench.restore(edit self, pocket: Pocket) { @ledger.restore_cutter("mill-1", pocket) }

// ---- Letting time pass

// It polls before each second.
pub fn Bench.run_for(edit self, seconds: Int) {
  for _ in 0..seconds {
    _ = @poll()
    _ = @mill.tick()
  }
}

pub fn Bench.run_unwatched(edit self, seconds: Int) {
  for _ in 0..seconds { _ = @mill.tick() }
}

// Stops when the mill has taken a cut, and hasn't begun it.
pub fn Bench.run_until_cut(edit self) {
  while @poll() is not :send(:cut(_)) { _ = @mill.tick() }
}

// Starts a run, and returns what the mill cuts before that has nothing more for it.
pub fn Bench.run_until_idle(edit self) -> List<Made> {
  @ledger.take_up_plan(@shop, @now)
  var made = List<Made>(), ticket: Int? = none
  loop {
    decision = @poll()
    if decision is :idle { break }
    if decision is :send(:cut(cut)) { @load_program(cut) }
    order = @mill.tick() else continue
    if ticket != order.ticket {
      start = made.last()?.end else 0
      made.push(Made {
        piece: order.piece,
        operation: order.operation,
        pocket: order.pocket,
        start,
        end: start,
      })
    }

    ticket = order.ticket
    made[made.size - 1].end += 1
  }

  made
}

// The mill was given its programs before any edit to the plan.
fn Bench.load_program(edit self, cut: CutOrder) {
  for planned in @shop.machines[0].pieces {
    for operation in planned.operations {
      if planned.name == cut.piece and operation.name == cut.operation {
        @mill.loads[cut.piece] = operation.load
      }
    }
  }
}

// ---- Random benches

fn random_kind(edit rng: Rng) -> Text { kinds[rng.below(2)] }

fn short_lived_tool(edit rng: Rng, pocket: Pocket) -> Tool {
  kind = random_kind(edit rng)
  random_tool(edit rng, pocket, kind, 120)
}

fn random_operation(edit rng: Rng, number: Int) -> Operation {
  Operation {
    name: "op-{number}",
    pass: if rng.chance(0.5) { :roughing } else { :finishing },
    kind: random_kind(edit rng),
    seconds: rng.between(1, 50),
    load: rng.between(10, 70),
  }
}

// A machine that's often short of cutters, about half of which are worn.
pub fn random_bench(edit rng: Rng) -> Bench {
  var planned = samples.machine([], [])
  for pocket in 0..u16(5) { planned.tools.push(short_lived_tool(edit rng, pocket)) }
  rng.shuffle(edit planned.tools)
  for place in 0..4 {
    var operations = List<Operation>()
    for number in 0..rng.between(1, 3) { operations.push(random_operation(edit rng, number)) }
    planned.pieces.push(samples.piece("piece-{place}", operations))
  }

  var bench = Bench.new(planned.tools, planned.pieces)
  bench.shop.policy.reserve_percent = rng.below(3) * 10
  for fitted in planned.tools {
    if rng.chance(0.5) {
      _ = bench.replace(fitted.pocket, rng.between(1, fitted.life_seconds))
    }
  }

  bench
}

// The same, partway through a night of breaks and heavy loads, and with its plan perhaps edited.
// From here on, everything goes as planned.
pub fn interrupted_bench(edit rng: Rng) -> Bench {
  var bench = random_bench(edit rng)
  for planned in bench.shop.machines[0].pieces {
    if rng.chance(0.15) { bench.mill.breaks_on.add(planned.name) }
    if rng.chance(0.6) { bench.mill.loads[planned.name] = rng.between(40, 100) }
  }

  bench.run_for(rng.below(120))

  // No order follows the last status, so a cut that it shows to be bad is still running.
  bench.run_unwatched(rng.below(2) * rng.below(20))
  bench.observe()
  bench.mill.breaks_on.clear()
  bench.mill.broken.clear()
  bench.mill.loads.clear()
  for name in bench.ledger.pieces.suspects.keys() {
    if rng.chance(0.5) { _ = bench.ledger.clear(name) }
  }

  for pocket in 0..u16(5) {
    if rng.chance(0.5) {
      bench.restore(pocket) catch Unrestorable(_) {}
    }
  }

  if bench.station().open_cut() is some(cut) { bench.edit_plan(cut, edit rng) }
  bench
}

// Each edit touches the open cut.
fn Bench.edit_plan(edit self, cut: Cut, edit rng: Rng) {
  edit planned = @shop.machines[0]
  place = planned.tools.find(cut.tool) else panic("it was planned")
  match rng.below(14) {
    0 => planned.tools[place] = short_lived_tool(edit rng, cut.tool.pocket)
    1 => { _ = planned.tools.remove(place) }
    2 => @shop.policy.reserve_percent = rng.below(60)
    3 => planned.pieces.retain(found => found.name != cut.piece)
    4 => {
      moved = planned.pieces.filter(found => found.name == cut.piece)
      planned.pieces.retain(found => found.name != cut.piece)
      @shop.machines.push(Machine { ..samples.machine([], moved), name: "mill-2" })
    }
    5..=8 => for edit found in planned.pieces {
      if found.name == cut.piece {
        edit_operations(edit found.operations, cut.operation, edit rng)
      }
    }
    else => {}
  }
}

fn edit_operations(edit operations: List<Operation>, open: Operation, edit rng: Rng) {
  place = operations.find(open) else panic("it was planned")
  other = random_operation(edit rng, 0)
  match rng.below(6) {
    0 => operations[place].pass = other.pass
    1 => operations[place].kind = other.kind
    2 => operations[place].seconds = other.seconds
    3 => operations[place].load = other.load
    4 => rng.shuffle(edit operations)
    else => { _ = operations.remove(place) }
  }
}
