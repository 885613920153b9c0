// `keeper replace`.
import server/scenarios {
  CommandResult, check_all_or_nothing, check_concurrent, listen_at, run_command, start_command,
  wait, write,
}
import ../main { with_shop }
import ../protocol { OrderStatus }
import ../samples { finish }
import ./script {
  WireStatus, answer, cut_is_done, cut_runs, end_scripted_run, in_a_scripted_cut, meter,
  passed_check, poll, send, status,
}
import ./shop {
  first_cutter, first_machine, has_finished, one_cutter_machine, saved, scripted_machine,
  second_machine, seconds_cut, start_mill, unread_meters, write_plan,
}

// ---- During a run

test "replacing a cutter before its length check makes its piece suspect" with scenarios {
  with_shop([first_machine()], () => {
    _ = start_mill(first_machine())
    _ = start_command("run")
    wait(each(20s, 69s))
    expect run_command("replace mill-1 2") == CommandResult {}
    expect run_command("replace mill-1 1").stderr.contains("core is now suspect")
    wait(3m)
    expect saved().pieces.is_suspect("core") and not has_finished("core", "rough")
    expect has_finished("lid", "rough")
  })
}

test "during a run, replace leaves the polling to the run" with scenarios {
  with_shop([first_machine()], () => {
    _ = start_command("run")
    wait(1s)
    expect run_command("replace mill-1 1") == CommandResult {}
  })
}

// ---- With no run going, when it polls the machine first

test "a cutter that's fitted with no run going isn't charged for the old one's day" with scenarios {
  with_shop([one_cutter_machine(14_400, [finish("ball", 10_800)])], () => {
    listen_at("mill", 7001)
    fitter = start_command("replace mill-1 1")
    sent = answer(1, none, 7200, 40)
    expect fitter.wait_for_exit(1s) == 0 and fitter.stdout() == "" and fitter.stderr() == ""

    keeper = start_command("run --until-idle")
    expect answer(2, none, 7200, 40).contains(`"type":"check"`)
    expect answer(3, passed_check(2), 7200, 40).contains(`"to":10800`)
    _ = answer(4, OrderStatus { ticket: 3, state: :done }, 18_000, 40)
    _ = answer(5, passed_check(4), 18_000, 40)
    expect keeper.wait_for_exit(1s) == 0
      and keeper.stdout().ends_with("5:00:00 of cutting in all\n")
    expect has_finished("core", "finish") and saved().pieces.suspects.is_empty() and sent == poll
  })
}

test "whatever was cut since the last run, the cutter that did it gets the wear" with scenarios {
  pocket = each(1, 2)
  state: protocol.OrderState = each(:running, :done, :failed)
  (seconds, load, wear) = each((30, 60, 4500), (50, 80, 10_000), (10, 200, 5000), (0, 0, 0))
  in_a_scripted_cut(keeper => {
    end_scripted_run(keeper)
    word = OrderStatus { ticket: 2, state }
    fitter = start_command("replace mill-1 {pocket} --used 7")
    sent = answer(3, word, seconds, load)
    expect fitter.wait_for_exit(1s) == 0
    replaced = saved()

    _ = start_command("run")
    _ = answer(4, word, seconds, load)
    expect saved().magazine("mill-1").cutter(u16(pocket)).wear == 700
    expect first_cutter().wear == if pocket == 1 { 700 } else { wear }
    expect (first_cutter().fault is not none) == (pocket == 2 and load == 200)
    expect seconds_cut("mill-1") == [seconds, 0, 0]

    // It's left to the run to give orders, even a stop.
    expect sent == poll and replaced.hold_ups.is_empty()
    expect (replaced.stations["mill-1"].order is not none) == (pocket == 2 and state is :running)
    expect replaced.pieces.is_suspect("core") == (pocket == 1 or load == 200 or state is :failed)
  })
}

test "with its machine out of reach, replace says so and goes ahead" with scenarios {
  with_shop([one_cutter_machine(8000, [finish("ball", 3000)])], () => {
    expect run_command("replace mill-1 1 --used 6000") == CommandResult { stderr: unread_meters }
    expected = """
      Finished operations
        none

      Suspect pieces
        none

      Tools to replace
        mill-1  pocket 1  ball  has 0:20:00 left, and core is short of this kind for finish

      Unfinished work
        mill-1  core  finish  needs a ball cutter that can do finish

      Machines
        mill-1  0:00:00 of cutting in all

      """
    expect run_command("report") == CommandResult { stdout: expected }
  })
}

test "replace takes nothing from a status that's late, unreadable or refused" with scenarios {
  good = status(9, cut_runs, [meter(20, 200), meter(5, pocket: 2)])
  reply = each<Text>(
    "",
    "hello\n",
    WireStatus { ..good, machine: "mill-9" }.line(),
    WireStatus { ..good, ticket: 2 }.line(),
    WireStatus { ..good, meters: [meter(20, 200), meter(4, pocket: 2)] }.line(),
  )

  in_a_scripted_cut(keeper => {
    _ = send(status(9, cut_runs, [meter(10), meter(5, pocket: 2)]))
    end_scripted_run(keeper)
    var expected = saved()
    _ = expected.replace_cutter("mill-1", 2, 0, Moment.epoch())

    fitter = start_command("replace mill-1 2")
    _ = write("mill", reply, 1s)
    if reply == "" { expect fitter.wait_for_exit(8s) is none }
    expect fitter.wait_for_exit(2.1s) == 0 and fitter.stderr() == unread_meters
    expect saved() == expected and saved().hold_ups.is_empty()
  })
}

test "a run, a replace or a forecast waits for a replace or a forecast that's polling"
    with scenarios {
  poller = each("replace mill-1 1", "forecast")
  command = each("run --until-idle", "replace mill-1 1", "forecast")
  with_shop([one_cutter_machine(8000, [])], () => {
    listen_at("mill", 7001)
    first = start_command(poller)
    wait(1s)
    second = start_command(command)
    expect second.wait_for_exit(5s) is none
    listen_at("next", 7001)
    for (process, connection, seconds) in [(first, "mill", 100), (second, "next", 130)] {
      busy = WireStatus { ..status(9, cut_is_done, [meter(seconds)]), is_ready: false }
      _ = write(connection, busy.line(), 1s)
      expect process.wait_for_exit(1s) == 0 and not process.stderr().contains("keeper:")
    }

    expect first_cutter().total_seconds == 130
    before = if poller == "forecast" { 10_000 } else { 0 }
    expect first_cutter().wear == if command.starts_with("replace") { 0 } else { before + 3000 }
  })
}

test "replace counts a cut whose check has passed, unless its piece has been moved" with scenarios {
  is_moved = each(false, true)
  in_a_scripted_cut(keeper => {
    expect answer(3, cut_is_done, 60, 40).contains(`"type":"check"`)
    end_scripted_run(keeper)
    if is_moved {
      var left = scripted_machine()
      left.pieces[0].name = "base"
      write_plan([left, second_machine("core")])
    }

    fitter = start_command("replace mill-1 1")
    expect answer(4, passed_check(3), 60, 40) == poll and fitter.wait_for_exit(1s) == 0
    expect saved().pieces.is_suspect("core") == is_moved
      and has_finished("core", "rough") != is_moved
  })
}

test "whatever fails, replace saves its status and its cutter together" with scenarios {
  with_shop([first_machine()], () => {
    _ = start_mill(first_machine())
    keeper = start_command("run")
    wait(20s)
    keeper.signal(:kill)
    wait(1m)

    // The report shows these as worn out. A suspect piece would show the time, which may differ.
    if each(true, false) {
      check_concurrent("replace mill-1 2 --used 200", "replace mill-1 3 --used 100", reads: [
        "report",
      ])
    } else {
      check_all_or_nothing("replace mill-1 2 --used 200", reads: ["report"])
    }
  })
}
