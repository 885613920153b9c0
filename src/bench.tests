// A run of one machine at the simulated mill, a second at a time, to hold forecasts against.
import random { Rng }
import ./ledger { Ledger }
import ./mill/model { Mill }
import ./pieces { Cut }
import ./plan { Machine, Operation, Piece, Plan, Pocket, Policy, Seconds, Tool }
import ./protocol { CutOrder }
import ./samples
import ./station { Decision, Turn, Unrestorable }

const kinds: List<Text> = ["flat", "ball"]

// Its times count only the seconds in which the mill was cutting.
pub data Made { piece: Text, operation: Text, pocket: Pocket, start: Int, end: Int }

pub data Bench { shop: Plan, ledger: Ledger, mill: Mill }

pub fn Bench.new(shop: Plan) -> Bench {
  Bench { shop, ledger: Ledger.new(), mill: Mill.new(shop.machines[0], "a") }
}

pub fn Bench.poll(edit self) -> Decision {
  var turn = Turn { machine: @shop.machines[0], policy: @shop.policy, now: Moment.epoch() }
  decision = @ledger.step(@mill.status(), edit turn)
  if decision is :send(request) { _ = @mill.obey(request) }
  decision
}

pub fn Bench.replace(edit self, pocket: Pocket, used_seconds: Seconds = 0) -> Text? {
  @mill.broken.swap_remove(pocket)
  @ledger.replace_cutter("mill-1", pocket, used_seconds, Moment.epoch())
}

// Starts a run, and returns what the mill cuts before that has nothing more for it.
pub fn Bench.run_until_idle(edit self) -> List<Made> {
  @ledger.adopt(@shop, Moment.epoch())
  var made = List<Made>(), ticket: Int? = none
  loop {
    decision = @poll()
    if decision is :idle { break }
    if decision is :send(:cut(cut)) { @load_program(cut) }
    order = @mill.tick() else continue
    if ticket != order.ticket {
      start = made.last()?.end else 0
      made.push(Made {
        piece: order.piece,
        operation: order.operation,
        pocket: order.pocket,
        start,
        end: start,
      })
    }

    ticket = order.ticket
    made[made.size - 1].end += 1
  }

  made
}

// The mill was given its programs before any edit to the plan.
fn Bench.load_program(edit self, cut: CutOrder) {
  for planned in @shop.machines[0].pieces {
    for operation in planned.operations {
      if planned.name == cut.piece and operation.name == cut.operation {
        @mill.loads[cut.piece] = operation.load
      }
    }
  }
}

fn random_tool(edit rng: Rng, pocket: Pocket) -> Tool {
  sample = samples.tool(pocket, kinds[rng.below(2)], rng.between(10, 120))
  Tool { ..sample, rated_load: rng.between(20, 60), max_load: rng.between(65, 110) }
}

fn random_operation(edit rng: Rng, number: Int) -> Operation {
  Operation {
    name: "op-{number}",
    pass: if rng.chance(0.5) { :roughing } else { :finishing },
    kind: kinds[rng.below(2)],
    seconds: rng.between(1, 50),
    load: rng.between(10, 70),
  }
}

// A machine that's often short of cutters, about half of which are worn.
pub fn random_bench(edit rng: Rng) -> Bench {
  var planned = samples.machine([], [])
  for pocket in 0..u16(5) { planned.tools.push(random_tool(edit rng, pocket)) }
  rng.shuffle(edit planned.tools)
  for place in 0..4 {
    var operations = List<Operation>()
    for number in 0..rng.between(1, 3) { operations.push(random_operation(edit rng, number)) }
    planned.pieces.push(samples.piece("piece-{place}", operations))
  }

  policy = Policy { reserve_percent: rng.below(3) * 10 }
  var bench = Bench.new(Plan { machines: [planned], policy })
  for fitted in planned.tools {
    if rng.chance(0.5) {
      _ = bench.replace(fitted.pocket, rng.between(1, fitted.life_seconds))
    }
  }

  bench
}

// The same, partway through a night of breaks and heavy loads, and with its plan perhaps edited.
// From here on, everything goes as planned.
pub fn interrupted_bench(edit rng: Rng) -> Bench {
  var bench = random_bench(edit rng)
  for planned in bench.shop.machines[0].pieces {
    if rng.chance(0.15) { bench.mill.breaks_on.add(planned.name) }
    if rng.chance(0.6) { bench.mill.loads[planned.name] = rng.between(40, 100) }
  }

  for _ in 0..rng.below(120) {
    _ = bench.poll()
    _ = bench.mill.tick()
  }

  // No order follows the last status, so a cut that it shows to be bad is still running.
  for _ in 0..rng.below(2) * rng.below(20) { _ = bench.mill.tick() }
  bench.observe()
  bench.mill.breaks_on.clear()
  bench.mill.broken.clear()
  bench.mill.loads.clear()
  for name in bench.ledger.pieces.suspects.keys() {
    if rng.chance(0.5) { _ = bench.ledger.clear(name) }
  }

  for pocket in 0..u16(5) {
    if rng.chance(0.5) {
      bench.ledger.restore_cutter("mill-1", pocket) catch Unrestorable(_) {}
    }
  }

  if bench.ledger.stations["mill-1"].open_cut() is some(cut) { bench.edit_plan(cut, edit rng) }
  bench
}

pub fn Bench.observe(edit self) {
  var turn = Turn { machine: @shop.machines[0], policy: @shop.policy, now: Moment.epoch() }
  @ledger.observe(@mill.status(), edit turn)
}

// Each edit touches the open cut.
fn Bench.edit_plan(edit self, cut: Cut, edit rng: Rng) {
  edit planned = @shop.machines[0]
  place = planned.tools.find(cut.tool) else panic("it was planned")
  match rng.below(14) {
    0 => planned.tools[place] = random_tool(edit rng, cut.tool.pocket)
    1 => { _ = planned.tools.remove(place) }
    2 => @shop.policy.reserve_percent = rng.below(60)
    3 => planned.pieces.retain(found => found.name != cut.piece)
    4 => {
      moved = planned.pieces.filter(found => found.name == cut.piece)
      planned.pieces.retain(found => found.name != cut.piece)
      @shop.machines.push(Machine { ..samples.machine([], moved), name: "mill-2" })
    }
    5..=8 => for edit found in planned.pieces {
      if found.name == cut.piece {
        edit_operations(edit found.operations, cut.operation, edit rng)
      }
    }
    else => {}
  }
}

fn edit_operations(edit operations: List<Operation>, open: Operation, edit rng: Rng) {
  place = operations.find(open) else panic("it was planned")
  other = random_operation(edit rng, 0)
  match rng.below(6) {
    0 => operations[place].pass = other.pass
    1 => operations[place].kind = other.kind
    2 => operations[place].seconds = other.seconds
    3 => operations[place].load = other.load
    4 => rng.shuffle(edit operations)
    else => { _ = operations.remove(place) }
  }
}
