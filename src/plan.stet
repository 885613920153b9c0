// The operator's plan: each machine, the cutters in its magazine, and the pieces on its pallets.
import error
import json { Json }
import settings
import system { Setting }

pub type Name = Text where not it.is_blank(), "can't be blank"
pub type Pocket = u16
pub type Seconds = Int where 0 <= it <= 0xffff_ffff
pub type Period = Int where 1 <= it <= 0xffff_ffff  // in seconds
pub type Microns = Int where 0 <= it <= 0xffff_ffff

// A motor load is a percentage of the spindle's rating.
pub type Load = Int where 0 <= it <= 1000
pub type RatedLoad = Int where 1 <= it <= 1000

pub type Percent = Int where 0 <= it < 100
pub type PollMs = Int where 1 <= it <= 60_000
pub type StallSeconds = Int where 1 <= it <= 86_400

pub data Plan { machines: List<Machine>, policy: Policy = Policy {} }

pub data Policy {
  poll_ms: PollMs = 2000,
  // The last part of each cutter's life. No cut is planned to use it, so it's there for a cut that
  // turns out heavier than planned.
  reserve_percent: Percent = 10,
  // How far a cutter's length may be from the plan's, and from its own first measurement.
  setup_tolerance_um: Microns = 1000,
  break_tolerance_um: Microns = 100,
  // How long a check may run, or a cut with no new seconds, before its machine is held up.
  stall_seconds: StallSeconds = 600,
}

pub data Machine { name: Name, address: Setting, tools: List<Tool>, pieces: List<Piece> }

// What belongs in one pocket of a magazine. Tools of the same kind are spares for each other.
pub data Tool {
  pocket: Pocket,
  kind: Name,
  length_um: Microns,
  life_seconds: Period,  // how long it lasts at its rated load
  rated_load: RatedLoad,
  max_load: Load,
} where rated_load <= max_load, "max_load is below rated_load"

pub data Piece { name: Name, operations: List<Operation> }

pub type Pass = roughing | finishing

pub data Operation { name: Name, pass: Pass, kind: Name, seconds: Period, load: Load }

pub Plan is Json

pub fn load() -> Plan {
  plan = settings.load(() => settings.read_json<Plan>("plan.json"))
  if plan.ambiguity() is some(problem) {
    fail error.other("plan.json: {system.unquoted_line(problem)}")
  }

  for machine in plan.machines {
    if settings.parse_peer(machine.address) is none {
      fail error.other("plan.json: the address of {machine.name} isn't HOST:PORT")
    }
  }

  plan
}

pub fn Machine.tool(self, pocket: Pocket) -> read Tool? {
  @tools.first_where(tool => tool.pocket == pocket)
}

pub fn Machine.has_piece(self, name: Str) -> Bool { @pieces.any(piece => piece.name == name) }

pub fn Plan.machine(self, name: Str) -> read Machine? {
  @machines.first_where(machine => machine.name == name)
}

// Saved records are found by name, so a name that's used twice would mix two things up.
fn Plan.ambiguity(self) -> Text? {
  if first_repeat(@machines.map(machine => machine.name)) is some(name) {
    return "two machines are named {name}"
  }

  pieces = @machines.flat_map(machine => machine.pieces)
  if first_repeat(pieces.map(piece => piece.name)) is some(name) {
    return "two pieces are named {name}"
  }

  for piece in pieces {
    if first_repeat(piece.operations.map(operation => operation.name)) is some(name) {
      return "{piece.name} has two operations named {name}"
    }
  }

  for machine in @machines {
    if first_repeat(machine.tools.map(tool => "{tool.pocket}")) is some(pocket) {
      return "{machine.name} has two tools in pocket {pocket}"
    }
  }

  none
}

fn first_repeat(names: [Text]) -> Text? {
  var seen = Set<Text>()
  for name in names {
    if not seen.add(name) { return name }
  }

  none
}
