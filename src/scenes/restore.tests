// `keeper restore`.
import server/scenarios {
  CommandResult, check_all_or_nothing, check_concurrent, run_command, start_command, wait,
  write_file,
}
import ../cutters
import ../main { with_shop }
import ../plan { Machine }
import ../protocol { OrderStatus }
import ../samples { finish, machine, piece, rough, tool }
import ./script {
  answer, cut_is_done, cut_runs, end_scripted_run, in_a_scripted_cut, passed_check, poll, stop,
}
import ./shop {
  after_a_break, expect_refusal, first_cutter, first_machine, flat_and_ball, forecast_of, saved,
  saved_cut, second_machine, start_mill,
}

// ---- What it does

fn with_retired_cutters(scene: fn()) {
  work = [
    piece("core", [finish("ball", 1500)]),
    piece("cavity", [finish("ball", 2400)]),
    piece("slide", [finish("ball", 2399)]),
    piece("lid", [rough("flat", 600)]),
  ]
  records = `
    {"stations":{"mill-1":{"magazine":{"boot":"b1","cutters":[
      [1,{"meter":1199,"total_seconds":1199,"wear":120050,"first_length_um":75000,
        "fault":"overloaded"}],
      [2,{"meter":300,"total_seconds":300,"wear":30150,"first_length_um":75000,
        "fault":"overloaded"}]]}}},
    "pieces":{"finished":{},"partial":{},"suspects":{"core":[
      {"reason":"overload","machine":"mill-1","operation":"finish","pocket":1,
        "at":"2027-01-08T02:15:08Z"}]}},
    "troubles":{}}
    `
  with_shop([machine([tool(1, "ball", 4000), tool(2, "flat", 8000)], work)], () => {
    write_file("records/ledger.json", records)
    scene()
  })
}

test "a restored cutter has just the life that it had, and its piece stays suspect" with scenarios {
  with_retired_cutters(() => {
    expect run_command("restore mill-1 1") == CommandResult {}
    expect forecast_of() == """
      Cuts
        mill-1  0:00:00  0:39:59  slide  finish  pocket 1

      Unfinished work
        mill-1  core    finish  waits to be cleared
        mill-1  cavity  finish  needs a ball cutter that can do finish
        mill-1  lid     rough   needs a flat cutter that can do rough

      Replace before leaving
        mill-1  pocket 1  ball
        mill-1  pocket 2  flat

      Machines
        mill-1  cuts for 0:39:59, or 0:50:00 with those replaced

      """
    expect_refusal("restore mill-1 1", "pocket 1 of mill-1 isn't retired")
  })
}

test "restore does nothing for a cutter's being worn out" with scenarios {
  tools = [tool(1, "flat", 4000), tool(2, "flat", 4000), tool(3, "flat", 4000)]
  lid = piece("lid", [rough("flat", 600)])
  records = `
    {"stations":{"mill-1":{"magazine":{"boot":"b1","cutters":[
      [1,{"meter":3599,"total_seconds":3599,"wear":360050,"first_length_um":75000,
        "fault":"overloaded"}],
      [2,{"meter":300,"total_seconds":300,"wear":30150,"first_length_um":75000,
        "fault":"overloaded"}],
      [3,{"meter":3600,"total_seconds":3600,"wear":360000,"first_length_um":75000}]]}}},
    "pieces":{"finished":{},"partial":{},"suspects":{}},"troubles":{}}
    `
  with_shop([machine(tools, [lid])], () => {
    write_file("records/ledger.json", records)
    expect run_command("restore mill-1 1") == CommandResult {}
    expect_refusal("restore mill-1 3", "pocket 3 of mill-1 isn't retired")
    expect_refusal("restore mill-1 9", "the plan has no pocket 9 in mill-1")
    for operands in ["mill-1", "mill-1 two", "mill-1 -1", "mill-1 2 --used 5"] {
      result = run_command("restore {operands}")
      expect result.exit_code == 2 and result.stdout == ""
    }

    expected = """
      Finished operations
        none

      Suspect pieces
        none

      Tools to replace
        mill-1  pocket 1  flat  worn out
        mill-1  pocket 2  flat  overloaded the motor
        mill-1  pocket 3  flat  worn out

      Unfinished work
        mill-1  lid  rough  needs a flat cutter that can do rough

      Machines
        mill-1  2:04:59 of cutting in all

      """
    expect run_command("report") == CommandResult { stdout: expected }
  })
}

test "a running keeper uses a restored cutter, and can retire it again" with scenarios {
  with_shop([second_machine()], () => {
    _ = start_mill(second_machine(), "--overload slide")
    keeper = start_command("run")
    for round in 1..=2 {
      wait(1m)
      expect saved().magazine("mill-2").cutter(1).fault == :overloaded
      expect run_command("restore mill-2 1") == CommandResult {}
      wait(1m)
      expect keeper.stderr().count("slide: cutting") == round
      expect run_command("clear slide") == CommandResult {}
    }
  })
}

// ---- When it's refused

const owed_a_check = "pocket 1 of mill-1 is owed a length check, so let a run make it first"

test "a cutter that has no record isn't retired" with scenarios {
  with_shop([Machine { ..first_machine(), name: "Old Mill" }], () => {
    expect_refusal("restore 'Old Mill' 1", "pocket 1 of Old Mill isn't retired")
  })
}

test "restore refuses a broken cutter" with scenarios {
  after_a_break(() => {
    expect_refusal(
      "restore mill-1 1",
      "pocket 1 of mill-1 failed a length check, so its cutter has to be replaced",
    )
  })
}

test "restore is refused until a forecast has heard how the cutter's order ended" with scenarios {
  is_checking = each(false, true)
  stopped = OrderStatus { ticket: 2, state: :stopped, reached: 10 }
  in_a_scripted_cut(keeper => {
    expect answer(3, cut_runs, 10, 200).contains(stop)
    if is_checking {
      expect answer(4, stopped, 10, 200).contains(`"type":"check"`)
    }

    end_scripted_run(keeper)
    expect_refusal(
      "restore mill-1 1",
      "pocket 1 of mill-1 is in a cut or a check, until a run or a forecast hears that it has ended",
    )

    command = start_command("forecast")
    expect answer(5, if is_checking { passed_check(4) } else { stopped }, 10, 200) == poll
    expect command.wait_for_exit(1s) == 0
    if not is_checking { return expect_refusal("restore mill-1 1", owed_a_check) }
    expect run_command("restore mill-1 1") == CommandResult {}
    expect first_cutter() == cutters.Cutter { meter: 10, total_seconds: 10, wear: 5000 }
  })
}

test "a cutter that was chipped in an overload with no run going finishes no other piece"
    with scenarios {
  in_a_scripted_cut(keeper => {
    end_scripted_run(keeper)
    command = start_command("forecast")
    expect answer(3, cut_is_done, 60, 200) == poll and command.wait_for_exit(1s) == 0
    expect_refusal("restore mill-1 1", owed_a_check)

    _ = start_command("run")
    expect answer(4, cut_is_done, 60, 200).contains(`"pocket":1`)
    chipped = OrderStatus { ..passed_check(4), length_um: 74_500 }
    expect answer(5, chipped, 60, 200).contains(`"pocket":2`) and first_cutter().fault == :broken
  })
}

test "restore waits for its own cutter's length check, and for no other's" with scenarios {
  work = [piece("core", [rough("flat", 1000)]), piece("lid", [finish("ball", 600)])]
  records = `
    {"stations":{"mill-1":{"magazine":{"boot":"b1","cutters":[
      [1,{"meter":302,"total_seconds":302,"wear":30750,"first_length_um":75000,
        "fault":"overloaded"}],
      [2,{"meter":100,"total_seconds":100,"wear":10275,"first_length_um":75000,
        "fault":"overloaded"}]]},
      "unchecked":CUT}},
    "pieces":{"finished":{},"partial":{},"suspects":{}},"troubles":{}}
    `
  with_shop([flat_and_ball("mill-1", work)], () => {
    write_file("records/ledger.json", records.replace("CUT", saved_cut("core", 0)))
    expect_refusal("restore mill-1 1", owed_a_check)
    expect run_command("restore mill-1 2") == CommandResult {}
    expected = """
      Finished operations
        none

      Suspect pieces
        none

      Tools to replace
        mill-1  pocket 1  flat  overloaded the motor

      Unfinished work
        mill-1  core  rough   has a cut whose length check is still to come
        mill-1  lid   finish

      Machines
        mill-1  0:06:42 of cutting in all

      """
    expect run_command("report") == CommandResult { stdout: expected }
  })
}

// ---- Beside other commands, and failures

test "restore and another command at once act as if one ran after the other" with scenarios {
  other = each("restore mill-1 1", "restore mill-1 2", "replace mill-1 1", "clear core")
  with_retired_cutters(() => check_concurrent("restore mill-1 1", other, reads: ["report"]))
}

test "whatever fails, restore is saved whole or not at all" with scenarios {
  with_retired_cutters(() => check_all_or_nothing("restore mill-1 1", reads: ["report"]))
}
