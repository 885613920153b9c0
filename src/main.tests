// These tests run the real keeper on a simulated computer, and the mill program on others.
// Those here are about all the commands. Each command's own are in scenes/.
import server/scenarios {
  CommandResult, check_all_or_nothing, check_concurrent, run_command, write_file,
}
import ./mill/main as mill
import ./plan { Machine }
import ./samples { finish }
import ./scenes/shop {
  after_a_break, first_machine, hang, one_cutter_machine, plan_text, set_policy,
}

// ---- Running the keeper

// Gives the keeper a plan of these machines, and starts nothing.
pub fn with_shop(machines: [Machine], scene: fn()) {
  text = plan_text(machines)
  scenarios.run(
    main,
    autostart: false,
    files: [("plan.json", text)],
    other_programs: name => if name == "hang" { hang() } else { mill.main() },
    scene,
  )
}

// The same, for one machine whose mill runs beside the scene, where no fault reaches it.
pub fn with_mill_beside(planned: Machine, speed: u8, scene: fn()) {
  text = plan_text([planned])
  options = mill.Options { speed, breaks_on: [], overloads_on: [] }
  scenarios.run(
    main,
    autostart: false,
    files: [("plan.json", text)],
    beside: () => mill.play(planned, options) catch e { panic("the mill failed: {e}") },
    scene,
  )
}

// ---- The plan and the command line

// No `Machine` can hold a mistake, so this one is text.
const written_plan = `
  {"machines": [{"name": "mill-1", "address": "one:7001",
  "tools": [
    {"pocket": 1, "kind": "flat", "length_um": 75000, "life_seconds": 100,
     "rated_load": 40, "max_load": 90},
    {"pocket": 2, "kind": "flat", "length_um": 75000, "life_seconds": 200,
     "rated_load": 40, "max_load": 90},
    {"pocket": 3, "kind": "ball", "length_um": 60000, "life_seconds": 100,
     "rated_load": 40, "max_load": 90}],
  "pieces": [
    {"name": "core", "operations": [
      {"name": "rough", "pass": "roughing", "kind": "flat", "seconds": 60, "load": 40},
      {"name": "finish", "pass": "finishing", "kind": "ball", "seconds": 30, "load": 40}]},
    {"name": "lid", "operations": [
      {"name": "rough", "pass": "roughing", "kind": "flat", "seconds": 50, "load": 40}]}]}]}
  `

test "a mistake in the plan is named" with scenarios {
  (right, wrong, message) = each(
    (`"lid"`, `"core"`, "two pieces are named core"),
    ("one:7001", "one", "the address of mill-1 isn't HOST:PORT"),
    (`"max_load": 90`, `"max_load": 39`, "max_load is below rated_load"),
    (`"seconds": 60`, `"seconds": 0`, ":11: seconds must be 1 to"),
    (`"pieces"`, `"peices"`, "peices"),
    (`"load": 40`, `"load": 40.5`, "load must be a whole number"),
  )
  with_shop([], () => {
    write_file("plan.json", written_plan.replace(right, wrong))
    result = run_command("run")
    expect result.exit_code == 2 and result.stderr.contains(message)
  })
}

test "stall_seconds is from 1 to 86400" with scenarios {
  (seconds, is_valid) = each((0, false), (1, true), (86_400, true), (86_401, false))
  with_shop([one_cutter_machine(8000, [finish("ball", 3000)])], () => {
    set_policy("\"stall_seconds\": {seconds}")
    result = run_command("report")
    if is_valid {
      expect result == CommandResult {
        stdout: "Finished operations\n  none\n\nSuspect pieces\n  none\n\n"
          + "Tools to replace\n  none\n\nUnfinished work\n  mill-1  core  finish\n\n"
          + "Machines\n  mill-1  0:00:00 of cutting in all\n",
      }
    } else {
      expect result.exit_code == 2
        and result.stdout == ""
        and result.stderr.contains("stall_seconds")
    }
  })
}

test "clear, replace and restore refuse what they don't know" with scenarios {
  with_shop([first_machine()], () => {
    for (command, message) in [
      ("clear core", "no piece named core is suspect"),
      ("replace mill-9 1", "the plan has no machine named mill-9"),
      ("replace mill-1 4", "the plan has no pocket 4 in mill-1"),
      ("restore mill-9 1", "the plan has no machine named mill-9"),
      ("restore mill-1 4", "the plan has no pocket 4 in mill-1"),
    ] {
      expect run_command(command) == CommandResult { exit_code: 1, stderr: "keeper: {message}\n" }
    }

    expect run_command("replace mill-1 1 --used -1").exit_code == 2
  })
}

// ---- Changing the ledger

table Chore | arguments: Str {
  clear     | "clear core"
  replace   | "replace mill-1 1"
  report    | "report"
  forecast  | "forecast"
}

test "two commands at once act as if one ran after the other" with scenarios {
  first = each(Chore.clear, Chore.replace)
  second = each(Chore.all)
  after_a_break(() => check_concurrent(first.arguments, second.arguments, reads: ["report"]))
}

test "whatever fails, a command is saved whole or not at all" with scenarios {
  chore = each(Chore.clear, Chore.replace)
  after_a_break(() => check_all_or_nothing(chore.arguments, reads: ["report"]))
}
