// These tests run the real keeper on a simulated computer, and the mill program on others.
import server/scenarios {
  CommandResult, check_all_or_nothing, check_concurrent, heal_network, host, partition, run_command,
  start_command, wait, write_file,
}
import ./mill/main as mill
import ./plan { Machine }
import ./samples { finish }
import ./scenes/shop {
  after_a_break, first_machine, hang, has_finished, move_core_in_a_cut, one_cutter_machine,
  plan_text, saved, seconds_cut, set_policy, start_mill,
}

// Gives the keeper a plan of these machines, and starts nothing.
pub fn with_shop(machines: [Machine], scene: fn()) {
  text = plan_text(machines)
  scenarios.run(
    main,
    autostart: false,
    files: [("plan.json", text)],
    other_programs: name => if name == "hang" { hang() } else { mill.main() },
    scene,
  )
}

// The same, for one machine whose mill runs beside the scene, where no fault reaches it.
pub fn with_mill_beside(planned: Machine, speed: u8, scene: fn()) {
  text = plan_text([planned])
  options = mill.Options { speed, breaks_on: [], overloads_on: [] }
  scenarios.run(
    main,
    autostart: false,
    files: [("plan.json", text)],
    beside: () => mill.play(planned, options) catch e { panic("the mill failed: {e}") },
    scene,
  )
}

// No `Machine` can hold a mistake, so this one is text.
const written_plan = `
  {"machines": [{"name": "mill-1", "address": "one:7001",
  "tools": [
    {"pocket": 1, "kind": "flat", "length_um": 75000, "life_seconds": 100,
     "rated_load": 40, "max_load": 90},
    {"pocket": 2, "kind": "flat", "length_um": 75000, "life_seconds": 200,
     "rated_load": 40, "max_load": 90},
    {"pocket": 3, "kind": "ball", "length_um": 60000, "life_seconds": 100,
     "rated_load": 40, "max_load": 90}],
  "pieces": [
    {"name": "core", "operations": [
      {"name": "rough", "pass": "roughing", "kind": "flat", "seconds": 60, "load": 40},
      {"name": "finish", "pass": "finishing", "kind": "ball", "seconds": 30, "load": 40}]},
    {"name": "lid", "operations": [
      {"name": "rough", "pass": "roughing", "kind": "flat", "seconds": 50, "load": 40}]}]}]}
  `

test "a mistake in the plan is named" with scenarios {
  (right, wrong, message) = each(
    (`"lid"`, `"core"`, "two pieces are named core"),
    ("one:7001", "one", "the address of mill-1 isn't HOST:PORT"),
    (`"max_load": 90`, `"max_load": 39`, "max_load is below rated_load"),
    (`"seconds": 60`, `"seconds": 0`, ":11: seconds must be 1 to"),
    (`"pieces"`, `"peices"`, "peices"),
    (`"load": 40`, `"load": 40.5`, "load must be a whole number"),
  )
  with_shop([], () => {
    write_file("plan.json", written_plan.replace(right, wrong))
    result = run_command("run")
    expect result.exit_code == 2 and result.stderr.contains(message)
  })
}

test "after a break, the morning report says what was done and what to see to" with scenarios {
  with_shop([first_machine()], () => {
    _ = start_mill(first_machine(), "--break core")
    keeper = start_command("run")
    wait(5m)
    expected = """
      Finished operations
        2027-03-01 09:02  mill-1  lid  rough

      Suspect pieces
        2027-03-01 09:01  mill-1  core  rough with pocket 1  the cutter failed its length check

      Tools to replace
        mill-1  pocket 1  flat  broken

      Unfinished work
        mill-1  core  rough, finish  waits to be cleared

      Machines
        mill-1  0:01:50 of cutting in all

      """
    expect run_command("report") == CommandResult { stdout: expected }
    keeper.signal(:int)
    expect keeper.wait_for_exit(1s) == 0 and keeper.stdout() == expected
  })
}

test "a running keeper takes up a piece that's cleared, and a cutter that's replaced"
    with scenarios {
  with_shop([first_machine()], () => {
    _ = start_mill(first_machine(), "--break core")
    _ = start_command("run")
    wait(4m)
    expect run_command("replace mill-1 3 --used 61") == CommandResult {}
    expect run_command("clear core") == CommandResult {}
    wait(3m)
    expect has_finished("core", "rough") and not has_finished("core", "finish")

    // The pass takes 30 s, and 10 s of the cutter's 100 are its reserve.
    expect run_command("replace mill-1 3 --used 60") == CommandResult {}
    wait(1m)
    expect has_finished("core", "finish") and seconds_cut("mill-1") == [60, 110, 30]
  })
}

test "once a moved piece is cleared, its old machine has no more say over it" with scenarios {
  with_shop([first_machine()], () => {
    _ = start_mill(first_machine(), each("", "--break core"))
    move_core_in_a_cut()
    partition([host("one")])
    keeper = start_command("run")
    wait(5s)
    expect run_command("clear core") == CommandResult {}
    wait(2m)
    finished = saved().pieces.finished_at("core", "rough") else panic("mill-2 has cut it")
    keeper.signal(:kill)

    heal_network()
    expect run_command("run --until-idle").exit_code == 0
    expect saved().pieces.suspects.is_empty() and seconds_cut("mill-1") == [60, 0, 0]
    expect saved().pieces.finished_at("core", "rough") == finished
  })
}

test "clear, replace and restore refuse what they don't know" with scenarios {
  with_shop([first_machine()], () => {
    for (command, message) in [
      ("clear core", "no piece named core is suspect"),
      ("replace mill-9 1", "the plan has no machine named mill-9"),
      ("replace mill-1 4", "the plan has no pocket 4 in mill-1"),
      ("restore mill-9 1", "the plan has no machine named mill-9"),
      ("restore mill-1 4", "the plan has no pocket 4 in mill-1"),
    ] {
      expect run_command(command) == CommandResult { exit_code: 1, stderr: "keeper: {message}\n" }
    }

    expect run_command("replace mill-1 1 --used -1").exit_code == 2
  })
}

table Chore | arguments: Str {
  clear     | "clear core"
  replace   | "replace mill-1 1"
  report    | "report"
  forecast  | "forecast"
}

test "two commands at once act as if one ran after the other" with scenarios {
  first = each(Chore.clear, Chore.replace)
  second = each(Chore.all)
  after_a_break(() => check_concurrent(first.arguments, second.arguments, reads: ["report"]))
}

test "whatever fails, a command is saved whole or not at all" with scenarios {
  chore = each(Chore.clear, Chore.replace)
  after_a_break(() => check_all_or_nothing(chore.arguments, reads: ["report"]))
}

test "a run that's stopped in a cut says that the piece hasn't been checked" with scenarios {
  with_shop([first_machine()], () => {
    _ = start_mill(first_machine())
    keeper = start_command("run")
    wait(20s)
    keeper.signal(:int)
    expect keeper.wait_for_exit(1s) == 0
    expect keeper.stdout().contains("core  rough, finish  has a cut whose length check is still")
  })
}

test "stall_seconds is from 1 to 86400" with scenarios {
  (seconds, is_valid) = each((0, false), (1, true), (86_400, true), (86_401, false))
  with_shop([one_cutter_machine(8000, [finish("ball", 3000)])], () => {
    set_policy("\"stall_seconds\": {seconds}")
    result = run_command("report")
    if is_valid {
      expect result == CommandResult {
        stdout: "Finished operations\n  none\n\nSuspect pieces\n  none\n\n"
          + "Tools to replace\n  none\n\nUnfinished work\n  mill-1  core  finish\n\n"
          + "Machines\n  mill-1  0:00:00 of cutting in all\n",
      }
    } else {
      expect result.exit_code == 2
        and result.stdout == ""
        and result.stderr.contains("stall_seconds")
    }
  })
}
