// `keeper run`. run_unsaved.tests has what it does without its ledger.
import json
import server/scenarios {
  CommandResult, listen_at, power_loss, run_command, start_command, wait, write_file,
}
import ../main { with_mill_beside, with_shop }
import ../plan { Machine, Tool }
import ../protocol { OrderStatus, WireMeter }
import ../samples { finish, machine, piece, rough, tool }
import ./script {
  answer, cut_is_done, cut_runs, end_scripted_run, in_a_scripted_cut, meter, passed_check, poll,
  send, start_scripted_cut, status, stop,
}
import ./shop {
  expect_first_machine_done, first_cutter, first_machine, has_finished, move_core_in_a_cut,
  one_cutter_machine, saved, scripted_machine, second_machine, seconds_cut, start_mill, write_plan,
}

// ---- One run

test "a second keeper refuses to start" with scenarios {
  with_shop([first_machine()], () => {
    _ = start_command("run")
    wait(1s)
    expect run_command("run") == CommandResult {
      exit_code: 1,
      stderr: "keeper: another keeper is running in this folder\n",
    }
  })
}

test "a load with a fraction, or over 1000, stops a cut if it's too heavy" with scenarios {
  (load, is_overload) = each(("200.5", true), ("1001", true), ("90.1", true), ("89.5", false))
  in_a_scripted_cut(_ => {
    loaded = WireMeter { ..meter(2), load: json.decode<json.Number>(load) }
    expect send(status(9, cut_runs, [loaded])).contains(stop) == is_overload
    expect saved().pieces.is_suspect("core") == is_overload
    expect (first_cutter().fault == :overloaded) == is_overload
    expect first_cutter().total_seconds == 2 and saved().hold_ups.is_empty()
  })
}

test "a machine that restarts in a cut keeps its seconds, and moves on to other work"
    with scenarios {
  with_shop([first_machine()], () => {
    controller = start_mill(first_machine())
    keeper = start_command("run --until-idle")
    wait(27s)
    controller.signal(:kill)
    _ = start_mill(first_machine())
    expect keeper.wait_for_exit(10m) == 0
    expect keeper.stdout().contains("how the cut ended isn't known")
      and has_finished("lid", "rough")

    // The first cutter is charged for all 60 s of core, which leaves it 30 s for lid.
    expect seconds_cut("mill-1") == [20 + 30, 20, 0]
  })
}

test "whatever fails at the keeper, each second is cut once and counted once" with scenarios {
  set_time_limit(300s)
  brief = machine([tool(1, "flat", 100)], [piece("slide", [rough("flat", 3)])])
  with_mill_beside(brief, 3, () => {
    simulate(() => {
      keeper = start_command("run --until-idle")
      if keeper.wait_for_exit(1m) is none { keeper.signal(:kill) }
    })

    expect run_command("run --until-idle").exit_code == 0
    expect seconds_cut("mill-1") == [3, 0, 0] and has_finished("slide", "rough")
  })
}

test "two machines and a command change the ledger at once, and no change is lost" with scenarios {
  set_time_limit(300s)
  work = [piece("core", [rough("flat", 4), finish("ball", 2)]), piece("lid", [rough("flat", 1)])]
  one = Machine { ..first_machine(), pieces: work }
  two = second_machine(seconds: 3)
  with_shop([one, two], () => {
    _ = start_mill(one, "--speed 10")
    _ = start_mill(two, "--speed 10")
    simulate(only: [], () => {
      keeper = start_command("run --until-idle")
      for used in 1..=3 {
        expect run_command("replace mill-1 2 --used {used}") == CommandResult {}
        expect saved().magazine("mill-1").cutter(2).wear == used * 100
        wait(2s)
      }

      expect keeper.wait_for_exit(10m) == 0
    })

    expect seconds_cut("mill-1") == [5, 0, 2] and seconds_cut("mill-2") == [3, 0, 0]
    expect saved().magazine("mill-1").cutter(2).wear == 300 and saved().pieces.suspects.is_empty()
    expect has_finished("core", "finish")
      and has_finished("lid", "rough")
      and has_finished("slide", "rough")
  })
}

// ---- Taking up an earlier run

test "a run that's interrupted at any time is taken up by the next" with scenarios {
  with_shop([first_machine()], () => {
    _ = start_mill(first_machine())
    keeper = start_command("run")
    wait(each(1s, 7s, 30s, 69s))
    if each(true, false) {
      power_loss()
    } else {
      keeper.signal(:term)
      expect keeper.wait_for_exit(1s) == 0
    }

    wait(40s)
    expect run_command("run --until-idle").exit_code == 0
    expect_first_machine_done()
  })
}

test "roughing that ends unwatched on a light second leaves no life for the finishing pass"
    with scenarios {
  (planned_load, seconds_seen) = each((80, 0), (40, 10))
  work = [rough("ball", 3000, planned_load), finish("ball", 3000)]
  with_shop([one_cutter_machine(8000, work)], () => {
    keeper = start_scripted_cut()
    if seconds_seen > 0 { expect answer(3, cut_runs, seconds_seen, 80) == poll }
    end_scripted_run(keeper)

    next = start_command("run --until-idle")
    expect answer(4, cut_is_done, 3000, 5).contains(`"type":"check"`)
    expect answer(5, passed_check(4), 3000, 5) == poll
    expect next.wait_for_exit(1s) == 0 and saved().pieces.suspects.is_empty()
    expect first_cutter().wear == 6000 * 100 and first_cutter().total_seconds == 3000
  })
}

test "a ledger that was saved in a cut, before orders had a last load, is taken up" with scenarios {
  earlier = `
    {"stations":{"mill-1":{
      "magazine":{"boot":"a",
        "cutters":[[1,{"meter":0,"total_seconds":0,"wear":0,"first_length_um":75000}]]},
      "order":{"ticket":2,"task":{"cut":{"piece":"core",
        "operation":{"name":"roughing","pass":"roughing","kind":"ball","seconds":3000,"load":80},
        "tool":{"pocket":1,"kind":"ball","length_um":75000,"life_seconds":8000,
          "rated_load":40,"max_load":90},
        "from":0,"to":3000,"is_void":false}},"seconds_before":0,"is_swapping":false}}},
    "pieces":{"finished":{},"partial":{},"suspects":{}},"troubles":{}}
    `
  with_shop([one_cutter_machine(8000, [rough("ball", 3000, 80, "roughing")])], () => {
    write_file("records/ledger.json", earlier)
    listen_at("mill", 7001)
    _ = start_command("run")
    expect answer(3, cut_is_done, 3000, 5).contains(`"type":"check"`)
    expect first_cutter().wear == 6000 * 100
  })
}

test "a check that an earlier run ordered settles its cut, but doesn't let the cutter cut again"
    with scenarios {
  is_emptied = each(true, false)
  work = [piece("a", [finish("ball", 60)]), piece("b", [finish("ball", 600)])]
  planned = machine([tool(1, "ball", 10_000)], work)
  with_shop([planned], () => {
    keeper = start_scripted_cut()
    expect answer(3, cut_is_done, 60, 40).contains(`"type":"check"`)
    end_scripted_run(keeper)

    _ = start_command("run")
    expect answer(4, passed_check(3), 60, 40).contains(`"type":"check"`)
    expect has_finished("a", "finish")
    if is_emptied {
      expect answer(5, OrderStatus { ..passed_check(4), length_um: 0 }, 60, 40) == poll
      expect first_cutter().fault == :broken
    } else {
      expect answer(5, passed_check(4), 60, 40).contains(`"piece":"b"`)
    }

    expect saved().pieces.suspects.is_empty()
  })
}

test "a check that an earlier run ordered can still retire its cutter" with scenarios {
  in_a_scripted_cut(keeper => {
    expect answer(3, cut_is_done, 60, 40).contains(`"type":"check"`)
    end_scripted_run(keeper)
    _ = start_command("run")
    _ = answer(4, OrderStatus { ..passed_check(3), length_um: 74_500 }, 60, 40)
    expect first_cutter().fault == :broken and saved().pieces.is_suspect("core")
  })
}

// ---- After an edit to the plan

test "a cutter is measured again if the plan has given its pocket another tool" with scenarios {
  with_shop([second_machine()], () => {
    _ = start_mill(second_machine())
    keeper = start_command("run")
    wait(each(49s, 2m))  // The check after slide's cut is under way, or long over.
    keeper.signal(:kill)
    expect seconds_cut("mill-2") == [40, 0, 0]
    wait(1m)

    // The old cutter is still in the pocket, and is 25 mm longer.
    shorter = Tool { ..tool(1, "ball", 100), length_um: 50_000 }
    work = [piece("insert", [rough("ball", 40)])]
    edited = Machine { ..second_machine(), tools: [shorter], pieces: work }
    write_plan([edited])
    keeper_again = start_command("run --until-idle")
    exit_code = keeper_again.wait_for_exit(5m)
    expect not keeper_again.stderr().contains("insert: cutting") and exit_code == 0
    expect has_finished("slide", "rough") and saved().magazine("mill-2").cutter(1).fault is not none
  })
}

test "roughing that's lengthened during its cut is cut again in full before it's finished"
    with scenarios {
  taker = each("run", "forecast", "replace mill-1 2")
  var lengthened = scripted_machine()
  lengthened.pieces[0].operations[0].seconds = 70
  in_a_scripted_cut(keeper => {
    expect answer(3, cut_runs, 10, 40) == poll
    end_scripted_run(keeper)
    write_plan([lengthened])
    next = start_command("run")
    expect answer(4, cut_runs, 20, 40) == poll
    expect answer(5, cut_is_done, 60, 40).contains(`"type":"check"`)
    end_scripted_run(next)

    _ = start_command(taker)
    _ = answer(6, passed_check(5), 60, 40)
    expect not has_finished("core", "rough") and saved().pieces.suspects.is_empty()
    expect first_cutter().wear == 6000
    expect run_command("report").stdout.contains("Unfinished work\n  mill-1  core  rough, finish")
  })
}

test "a piece that's moved to another machine in the middle of a cut is suspect" with scenarios {
  with_shop([first_machine()], () => {
    _ = start_mill(first_machine())
    _ = start_command("run")
    wait(20s)
    power_loss()

    moved = second_machine("core")
    write_plan([moved])
    _ = start_mill(moved)
    expect run_command("run --until-idle").stdout.contains("moved to another machine")
    expect seconds_cut("mill-2") == [0, 0, 0]

    expect run_command("clear core") == CommandResult {}
    expect run_command("run --until-idle").exit_code == 0 and has_finished("core", "rough")
  })
}

test "the cutter that a moved piece leaves behind still has its length check" with scenarios {
  with_shop([first_machine()], () => {
    _ = start_mill(first_machine(), "--break core")
    move_core_in_a_cut()
    wait(1m)
    expect run_command("run --until-idle").exit_code == 0
    expect saved().magazine("mill-1").cutter(1).fault == :broken
  })
}

test "a restart in the cut of a moved piece is still charged to its cutter" with scenarios {
  with_shop([first_machine()], () => {
    controller = start_mill(first_machine())
    move_core_in_a_cut()
    wait(1m)
    controller.signal(:kill)
    _ = start_mill(first_machine())
    expect run_command("run --until-idle").exit_code == 0
    expect saved().magazine("mill-1").cutter(1).wear == 60 * 100
  })
}
