// keeper: keeps milling machines cutting overnight. README.md describes the commands.
import cli
import error
import io
import system
import zone
import ./between_runs
import ./forecast
import ./ledger
import ./link
import ./locks
import ./night
import ./pieces
import ./plan { Machine, Plan, Pocket, Seconds }
import ./projection { Hours }
import ./refit { Refit }
import ./report
import ./spool
import ./station { Unrestorable }

// Keeps milling machines cutting overnight. Use it in the folder that has plan.json.
type Command =
  | run(Run)  // tend the machines until Ctrl-C, and then print the report
  | report  // list finished operations, suspect pieces and tools to replace
  | forecast(Forecast)  // list the night's cuts, and the cutters to replace before leaving
  | clear(piece: Text)  // let a suspect piece be cut again, once you've inspected it
  | replace(machine: Text, pocket: Pocket, Replace)  // record a new cutter in a pocket
  | restore(machine: Text, pocket: Pocket)  // put a cutter that overloaded the motor back to work

data Run {
  until_idle: Bool,  // end once no machine has anything that it can cut
}

data Forecast {
  hours: Hours?,  // the length of the night
}

data Replace {
  used: Seconds = 0,  // how much of its rated life it has had already
}

Command is cli.Cli
Run is cli.Cli
Forecast is cli.Cli { hours as "--hours N" }
Replace is cli.Cli { used as "--used SECONDS" }

// The claims on these functions cover all that reaches a machine or the ledger's file. The spool
// only writes to standard error, which counts as a connection.
claim never uses link.Link.send except [
  night.Watch.converse,
  refit.Refit.perform,
  between_runs.refresh,
]

claim never uses network except [link.Link.open, link.Link.send, link.Link.poll, spool.write_out]
claim never uses programs except [spool.write_out]
claim never uses files except [files.read, io.make_folders, io.lock, ledger.change]

fn run(shop: Plan, options: Run) {
  claim never uses pieces.Pieces.clear
  claim never uses ledger.Ledger.replace_cutter
  claim never uses ledger.Ledger.restore_cutter

  io.make_folders("records")
  starting = locks.hold_off_pollers()
  _lock = locks.try_run_lock() else fail error.other("another keeper is running in this folder")
  _ = take starting

  now = Clock.now()
  saved = ledger.change((edit records) => {
    records.take_up_plan(shop, now)
    copy records
  })

  behind = night.run(shop, saved, options.until_idle)
  print_report(shop)
  if not behind.is_empty() {
    names = system.unquoted_line(behind.join(", "))
    fail error.other(
      "the report is out of date, as some of what {names} reported couldn't be saved"
    )
  }
}

fn print_report(shop: Plan) {
  io.write_stdout(report.text(shop, ledger.load(), zone.local(system.time_zone())))
}

fn print_forecast(shop: Plan, hours: Hours?) {
  claim never uses ledger.change except [between_runs.refresh]
  claim never uses pieces.Pieces.clear
  claim never uses ledger.Ledger.replace_cutter
  claim never uses ledger.Ledger.restore_cutter

  io.make_folders("records")
  for name in between_runs.refresh(shop) {
    Log.line("keeper: {meters_problem(name)}, so its forecast is from the records")
  }

  io.write_stdout(forecast.text(shop, ledger.load(), hours, zone.local(system.time_zone())))
}

fn clear(piece: Str) {
  io.make_folders("records")
  if not ledger.change((edit records) => records.clear(piece)) {
    fail error.other("no piece named {piece} is suspect")
  }
}

fn machine_with_pocket(shop: Plan, name: Str, pocket: Pocket) -> read Machine {
  machine = shop.machine(name) else fail error.other("the plan has no machine named {name}")
  if machine.tool(pocket) is none {
    fail error.other("the plan has no pocket {pocket} in {name}")
  }

  machine
}

fn replace_cutter(shop: Plan, name: Str, pocket: Pocket, used_seconds: Seconds) {
  machine = machine_with_pocket(shop, name, pocket)
  io.make_folders("records")
  outcome = Refit { shop, machine, pocket, used_seconds }.perform()
  if outcome.missed_meters {
    problem = meters_problem(name)
    Log.line("keeper: {problem}, so any unreported cutting will be charged to the new cutter")
  }

  if outcome.spoiled is some(piece) {
    Log.line("keeper: {piece} is now suspect, as the old cutter hadn't had its length check")
  }
}

fn restore_cutter(shop: Plan, name: Str, pocket: Pocket) {
  claim never uses network
  claim never uses pieces.Pieces.clear
  claim never uses ledger.Ledger.replace_cutter

  machine = machine_with_pocket(shop, name, pocket)
  io.make_folders("records")
  ledger.change((edit records) => {
    records.restore_cutter(machine.name, pocket)
  }) catch Unrestorable(reason) {
    fail error.other("pocket {pocket} of {system.unquoted_line(name)} {reason.description}")
  }
}

fn meters_problem(machine: Str) -> LogLine {
  "couldn't read the meters of {system.unquoted_line(machine)}"
}

fn perform(command: Command, shop: Plan) {
  match command {
    :run(options) => run(shop, options)
    :report => print_report(shop)
    :forecast(options) => print_forecast(shop, options.hours)
    :clear(piece) => clear(piece)
    :replace(machine, pocket, options) => replace_cutter(shop, machine, pocket, options.used)
    :restore(machine, pocket) => restore_cutter(shop, machine, pocket)
  }
}

fn main() -> u8 {
  command = cli.read<Command>("keeper") catch e { return cli.report(e) }
  shop = plan.load() catch e { return io.report(2, "keeper: {e}") }
  perform(command, shop) catch e { return io.report(1, "keeper: {e}") }
  0
}
