// Small plans for the tests to start from.
import system { Setting }
import ./plan { Load, Machine, Operation, Period, Piece, Plan, Pocket, Policy, Tool }

// With no reserve, a cutter's usable life is the round number that a test gave it.
pub const no_reserve = Policy { reserve_percent: 0 }

pub fn tool(pocket: Pocket, kind: Str, life_seconds: Period) -> Tool {
  Tool { pocket, kind, length_um: 75_000, life_seconds, rated_load: 40, max_load: 90 }
}

pub fn rough(kind: Str, seconds: Period, load: Load = 40, name: Str = "rough") -> Operation {
  Operation { name, pass: :roughing, kind, seconds, load }
}

pub fn finish(kind: Str, seconds: Period, load: Load = 40) -> Operation {
  Operation { name: "finish", pass: :finishing, kind, seconds, load }
}

pub fn piece(name: Str, operations: [Operation]) -> Piece { Piece { name, operations } }

pub fn machine(
  tools: [Tool],
  pieces: [Piece],
  name: Str = "mill-1",
  address: Setting = "127.0.0.1:7001",
) -> Machine {
  Machine { name, address, tools, pieces }
}

pub fn plan_of(machines: [Machine]) -> Plan { Plan { machines, policy: no_reserve } }
