// The machines that the scenes are played with, and how a scene looks at what the keeper saved.
import json { Json }
import system { Setting }
import tasks
import server/scenarios {
  CommandResult, HostProcess, host, main_host, read_file, run_command, start_command, wait,
  write_file,
}
import ../cutters
import ../ledger { Ledger }
import ../main { with_shop }
import ../plan { Machine, Operation, Period, Piece, Tool }
import ../samples { finish, machine, piece, rough, tool }

// ---- Plans

pub fn first_machine(address: Setting = "one:7001") -> Machine {
  ball = Tool { ..tool(3, "ball", 100), length_um: 60_000 }
  work = [piece("core", [rough("flat", 60), finish("ball", 30)]), piece("lid", [rough("flat", 50)])]
  machine([tool(1, "flat", 100), tool(2, "flat", 200), ball], work, address: address)
}

// The same, at the address where a test plays it.
pub fn scripted_machine() -> Machine { first_machine("127.0.0.1:7001") }

pub fn second_machine(piece_name: Str = "slide", seconds: Period = 40) -> Machine {
  work = [piece(piece_name, [rough("flat", seconds)])]
  machine([tool(1, "flat", 100)], work, "mill-2", "two:7001")
}

// A machine for the test to play, with one cutter and the piece core.
pub fn one_cutter_machine(life_seconds: Period, operations: [Operation]) -> Machine {
  machine([tool(1, "ball", life_seconds)], [piece("core", operations)])
}

pub fn flat_and_ball(name: Str, pieces: [Piece]) -> Machine {
  machine([tool(1, "flat", 10_000), tool(2, "ball", 10_000)], pieces, name)
}

// A plan that leaves out its policy, as an operator may.
data BarePlan { machines: List<Machine> }

BarePlan is Json

pub fn plan_text(machines: [Machine]) -> Text { json.encode(BarePlan { machines }) }

pub fn write_plan(machines: [Machine]) { write_file("plan.json", plan_text(machines)) }

pub fn set_policy(fields: Str) {
  text = read_file("plan.json") else panic("the shop has a plan")
  write_file("plan.json", "\{\"policy\": \{{fields}}, {text[1..]}")
}

// ---- Other programs

// Starts the mill program on the host that the machine's address names.
pub fn start_mill(planned: Machine, options: Str = "") -> HostProcess {
  (name, _) = planned.address.cut(':')
  host(name).write_file("plan.json", plan_text([Machine { ..planned, address: "0.0.0.0:7001" }]))
  process = host(name).start_command(options, program: "mill")
  wait(100ms)
  process
}

// A command that hangs in the middle of its change, with the ledger locked.
pub fn hang() -> u8 {
  ledger.change((edit _records) => { _ = tasks.sleep(2m) }) catch e { panic("{e}") }
  0
}

pub fn hold_the_ledger() -> HostProcess {
  command = main_host().start_command("", program: "hang")
  wait(100ms)
  command
}

// ---- What was saved

pub fn saved() -> Ledger {
  json.decode_saved<Ledger>(read_file("records/ledger.json") else panic("nothing was saved"))
}

pub fn seconds_cut(name: Str) -> List<Int> {
  magazine = copy saved().stations[name].magazine
  [
    magazine.cutter(1).total_seconds,
    magazine.cutter(2).total_seconds,
    magazine.cutter(3).total_seconds,
  ]
}

pub fn has_finished(piece: Str, operation: Str) -> Bool {
  saved().pieces.finished_at(piece, operation) is not none
}

pub fn first_cutter() -> cutters.Cutter { saved().magazine("mill-1").cutter(1) }

pub fn expect_first_machine_done() {
  expect has_finished("core", "finish") and has_finished("lid", "rough")
  expect seconds_cut("mill-1") == [90, 20, 30] and saved().pieces.suspects.is_empty()
}

// ---- Ways to begin

// Leaves core's first cut running with no keeper, and moves core to the second machine in the plan.
pub fn move_core_in_a_cut() {
  keeper = start_command("run")
  wait(20s)
  keeper.signal(:kill)
  emptied = Machine { ..first_machine(), pieces: [] }
  moved = second_machine("core")
  write_plan([emptied, moved])
  _ = start_mill(moved)
}

// Leaves core suspect, and the cutter in pocket 1 broken.
pub fn after_a_break(scene: fn()) {
  with_shop([first_machine()], () => {
    controller = start_mill(first_machine(), "--break core --speed 100")
    expect run_command("run --until-idle").exit_code == 0
    controller.signal(:kill)
    scene()
  })
}

// A cut of rough with pocket 1, as it's saved. It was planned to take 1000 s.
pub fn saved_cut(piece: Str, to: Int) -> Text {
  `
    {"piece":"PIECE",
    "operation":{"name":"rough","pass":"roughing","kind":"flat","seconds":1000,"load":40},
    "tool":{"pocket":1,"kind":"flat","length_um":75000,"life_seconds":10000,
      "rated_load":40,"max_load":90},
    "from":0,"to":END,"is_void":false}
    `
    .replace("PIECE", piece)
    .replace("END", "{to}")
}

// ---- What the keeper says

pub const unread_meters = "keeper: couldn't read the meters of mill-1, so any unreported cutting "
  + "will be charged to the new cutter\n"

pub fn from_the_records(name: Str) -> Text {
  "keeper: couldn't read the meters of {name}, so its forecast is from the records\n"
}

// With no run going and mill-1 out of reach.
pub fn forecast_of(options: Str = "") -> Text {
  result = run_command("forecast {options}".trim())
  expect result.exit_code == 0 and result.stderr.starts_with(from_the_records("mill-1"))
  result.stdout
}

// The command fails with this message, and changes nothing.
pub fn expect_refusal(command: Str, message: Str) {
  before = read_file("records/ledger.json")
  expect run_command(command) == CommandResult { exit_code: 1, stderr: "keeper: {message}\n" }
  expect read_file("records/ledger.json") == before
}
