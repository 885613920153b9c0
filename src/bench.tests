// A run of one machine at the simulated mill, a second at a time, to hold forecasts against.
import random { Rng }
import ./ledger { Ledger }
import ./mill/model { Mill }
import ./plan { Machine, Operation, Piece, Plan, Pocket, Policy, Seconds, Tool }
import ./samples
import ./station { Decision, Turn }

const kinds: List<Text> = ["flat", "ball"]

// Its times count only the seconds in which the mill was cutting.
pub data Made { piece: Text, operation: Text, pocket: Pocket, start: Int, end: Int }

pub data Bench { shop: Plan, ledger: Ledger, mill: Mill }

pub fn Bench.new(shop: Plan) -> Bench {
  Bench { shop, ledger: Ledger.new(), mill: Mill.new(shop.machines[0], "a") }
}

pub fn Bench.poll(edit self) -> Decision {
  var turn = Turn { machine: @shop.machines[0], policy: @shop.policy, now: Moment.epoch() }
  decision = @ledger.step(@mill.status(), edit turn)
  if decision is :send(request) { _ = @mill.obey(request) }
  decision
}

pub fn Bench.replace(edit self, pocket: Pocket, used_seconds: Seconds = 0) -> Text? {
  @mill.broken.swap_remove(pocket)
  @ledger.replace_cutter("mill-1", pocket, used_seconds, Moment.epoch())
}

// Starts a run, and returns what the mill cuts before that has nothing more for it.
pub fn Bench.run_until_idle(edit self) -> List<Made> {
  @ledger.adopt(@shop, Moment.epoch())
  var made = List<Made>(), ticket: Int? = none
  while @poll() is not :idle {
    order = @mill.tick() else continue
    if ticket != order.ticket {
      start = made.last()?.end else 0
      made.push(Made {
        piece: order.piece,
        operation: order.operation,
        pocket: order.pocket,
        start,
        end: start,
      })
    }

    ticket = order.ticket
    made[made.size - 1].end += 1
  }

  made
}

fn random_tool(edit rng: Rng, pocket: Pocket) -> Tool {
  sample = samples.tool(pocket, kinds[rng.below(2)], rng.between(10, 120))
  Tool { ..sample, rated_load: rng.between(20, 60), max_load: rng.between(65, 110) }
}

fn random_operation(edit rng: Rng, number: Int) -> Operation {
  Operation {
    name: "op-{number}",
    pass: if rng.chance(0.5) { :roughing } else { :finishing },
    kind: kinds[rng.below(2)],
    seconds: rng.between(1, 50),
    load: rng.between(10, 70),
  }
}

// A machine that's often short of cutters, about half of which are worn.
pub fn random_bench(edit rng: Rng) -> Bench {
  var planned = samples.machine([], [])
  for pocket in 0..u16(5) { planned.tools.push(random_tool(edit rng, pocket)) }
  rng.shuffle(edit planned.tools)
  for place in 0..4 {
    var operations = List<Operation>()
    for number in 0..rng.between(1, 3) { operations.push(random_operation(edit rng, number)) }
    planned.pieces.push(samples.piece("piece-{place}", operations))
  }

  policy = Policy { reserve_percent: rng.below(3) * 10 }
  var bench = Bench.new(Plan { machines: [planned], policy })
  for fitted in planned.tools {
    if rng.chance(0.5) {
      _ = bench.replace(fitted.pocket, rng.between(1, fitted.life_seconds))
    }
  }

  bench
}
