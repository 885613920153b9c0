// keeper: keeps milling machines cutting overnight. README.md describes the commands.
import cli
import error
import io
import sockets
import system
import zone
import ./ledger
import ./night
import ./plan { Plan }
import ./report

// Keeps milling machines cutting overnight. Use it in the folder that has plan.json.
type Command =
  | run(Run)  // tend the machines until Ctrl-C, and then print the report
  | report    // list finished operations, suspect pieces and tools to replace

data Run {
  until_idle: Bool,  // end once no machine has anything that it can cut
}

Command is cli.Cli
Run is cli.Cli

fn run(shop: Plan, options: Run) {
  io.make_folders("saved")
  _lock = io.lock("saved/run.lock", 0s) catch io.Error { reason: :busy, .. } {
    fail error.other("another keeper is running in this folder")
  }

  _ = ledger.load()
  _ = sockets.until_signal([:int, :term], 5s, () => night.run(shop, options.until_idle))
  print_report(shop)
}

fn print_report(shop: Plan) {
  io.write_stdout(report.text(shop, ledger.load(), zone.local(system.time_zone())))
}

fn perform(command: Command, shop: Plan) {
  match command {
    :run(options) => run(shop, options)
    :report => print_report(shop)
  }
}

fn main() -> u8 {
  command = cli.read<Command>("keeper") catch e { return cli.report(e) }
  shop = plan.load() catch e { return io.report(2, "keeper: {e}") }
  perform(command, shop) catch e { return io.report(1, "keeper: {e}") }
  0
}
