// Small plans for the tests to start from.
import random { Rng }
import system { Setting }
import ./plan { Load, Machine, Operation, Period, Piece, Plan, Pocket, Policy, Tool }
import ./station { Turn }

// With no reserve, a cutter's usable life is the round number that a test gave it.
pub const no_reserve = Policy { reserve_percent: 0 }

pub fn tool(pocket: Pocket, kind: Str, life_seconds: Period) -> Tool {
  Tool { pocket, kind, length_um: 75_000, life_seconds, rated_load: 40, max_load: 90 }
}

pub fn random_tool(edit rng: Rng, pocket: Pocket, kind: Str, longest_life: Period) -> Tool {
  sample = tool(pocket, kind, rng.between(10, longest_life))
  Tool { ..sample, rated_load: rng.between(20, 60), max_load: rng.between(65, 110) }
}

pub fn rough(kind: Str, seconds: Period, load: Load = 40, name: Str = "rough") -> Operation {
  Operation { name, pass: :roughing, kind, seconds, load }
}

pub fn finish(kind: Str, seconds: Period, load: Load = 40) -> Operation {
  Operation { name: "finish", pass: :finishing, kind, seconds, load }
}

pub fn piece(name: Str, operations: [Operation]) -> Piece { Piece { name, operations } }

pub fn machine(
  tools: [Tool],
  pieces: [Piece],
  name: Str = "mill-1",
  address: Setting = "127.0.0.1:7001",
) -> Machine {
  Machine { name, address, tools, pieces }
}

pub fn plan_of(machines: [Machine]) -> Plan { Plan { machines, policy: no_reserve } }

// The turn of the machine at this place in the plan.
pub fn turn_in(shop: Plan, place: Int = 0, now: Moment = Moment.epoch()) -> Turn {
  Turn { machine: shop.machines[place], policy: shop.policy, now }
}
