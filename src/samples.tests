// Small plans for the tests to start from.
import ./plan { Machine, Operation, Period, Piece, Plan, Pocket, Policy, Tool }

// With no reserve, a cutter's usable life is the round number that a test gave it.
pub const no_reserve = Policy { reserve_percent: 0 }

pub fn tool(pocket: Pocket, kind: Str, life_seconds: Period) -> Tool {
  Tool { pocket, kind, length_um: 75_000, life_seconds, rated_load: 40, max_load: 90 }
}

pub fn rough(kind: Str, seconds: Period) -> Operation {
  Operation { name: "rough", pass: :roughing, kind, seconds, load: 40 }
}

pub fn finish(kind: Str, seconds: Period) -> Operation {
  Operation { name: "finish", pass: :finishing, kind, seconds, load: 40 }
}

pub fn piece(name: Str, operations: [Operation]) -> Piece { Piece { name, operations } }

pub fn machine(tools: [Tool], pieces: [Piece]) -> Machine {
  Machine { name: "mill-1", address: "127.0.0.1:7001", tools, pieces }
}

pub fn plan_of(machines: [Machine]) -> Plan { Plan { machines, policy: no_reserve } }
