// `keeper forecast`.
import system { Setting }
import server/scenarios {
  CommandResult, host, listen_at, partition, read_file, run_command, set_disk_fault, start_command,
  wait, write, write_file,
}
import ../main { with_shop }
import ../plan { Machine }
import ../samples { finish, machine, piece, rough, tool }
import ./script {
  WireStatus, answer, cut_runs, end_scripted_run, in_a_scripted_cut, meter, poll, send,
  start_scripted_cut, status,
}
import ./shop {
  expect_first_machine_done, first_cutter, first_machine, flat_and_ball, forecast_of,
  from_the_records, move_core_in_a_cut, one_cutter_machine, saved, saved_cut, second_machine,
  seconds_cut, start_mill, unread_meters,
}

// ---- From the records

test "with three passes and cutters for two, the forecast leaves one unfinished" with scenarios {
  work = ["core", "cavity", "slide"].map(name => piece(name, [finish("ball", 3000)]))
  with_shop([machine([tool(1, "ball", 4000), tool(2, "ball", 4000)], work)], () => {
    expect forecast_of() == """
      Cuts
        mill-1  0:00:00  0:50:00  core    finish  pocket 1
        mill-1  0:50:00  1:40:00  cavity  finish  pocket 2

      Unfinished work
        mill-1  slide  finish  needs a ball cutter that can do finish

      Replace before leaving
        none

      Machines
        mill-1  cuts for 1:40:00

      """
  })
}

fn with_worn_cutters(scene: fn()) {
  one = machine(
    [tool(1, "flat", 6000), tool(2, "flat", 6000), tool(3, "ball", 8000), tool(4, "ball", 8000)],
    [
      piece("core", [rough("flat", 1800, 60), finish("ball", 3600, 20)]),
      piece("cavity", [rough("flat", 1200), finish("ball", 3000, 20)]),
    ],
  )

  lid = piece("lid", [finish("ball", 3600)])
  two = machine([tool(7, "ball", 4000), tool(5, "ball", 4000)], [lid], "mill-2")
  records = `
    {"stations":{
      "mill-1":{"magazine":{"cutters":[
        [1,{"meter":0,"total_seconds":0,"wear":390000}],
        [2,{"meter":0,"total_seconds":0,"wear":100000}],
        [3,{"meter":0,"total_seconds":0,"wear":300000}],
        [4,{"meter":0,"total_seconds":0,"wear":500000}]]}},
      "mill-2":{"magazine":{"cutters":[
        [7,{"meter":0,"total_seconds":0,"wear":100}],
        [5,{"meter":0,"total_seconds":0,"wear":100}]]}}},
    "pieces":{"finished":{},"partial":{},"suspects":{}},"troubles":{}}
    `
  with_shop([one, two], () => {
    write_file("records/ledger.json", records)
    scene()
  })
}

test "a cutter that the forecast advises gives the time that it promised" with scenarios {
  with_worn_cutters(() => {
    expect forecast_of() == """
      Cuts
        mill-1  0:00:00  0:16:40  core    rough   pocket 1
        mill-1  0:16:40  0:30:00  core    rough   pocket 2
        mill-1  0:30:00  1:30:00  core    finish  pocket 3
        mill-1  1:30:00  1:50:00  cavity  rough   pocket 2

      Unfinished work
        mill-1  cavity  finish  needs a ball cutter that can do finish
        mill-2  lid     finish  needs a ball cutter that can do finish

      Replace before leaving
        mill-1  pocket 4  ball
        mill-2  pocket 5  ball

      Machines
        mill-1  cuts for 1:50:00, or 2:40:00 with those replaced
        mill-2  cuts for 0:00:00, or 1:00:00 with those replaced

      """

    expect run_command("replace mill-1 4") == CommandResult { stderr: unread_meters }
    expect forecast_of() == """
      Cuts
        mill-1  0:00:00  0:16:40  core    rough   pocket 1
        mill-1  0:16:40  0:30:00  core    rough   pocket 2
        mill-1  0:30:00  1:30:00  core    finish  pocket 3
        mill-1  1:30:00  1:50:00  cavity  rough   pocket 2
        mill-1  1:50:00  2:40:00  cavity  finish  pocket 4

      Unfinished work
        mill-2  lid  finish  needs a ball cutter that can do finish

      Replace before leaving
        mill-2  pocket 5  ball

      Machines
        mill-1  cuts for 2:40:00
        mill-2  cuts for 0:00:00, or 1:00:00 with those replaced

      """
  })
}

test "a short night needs fewer cutters" with scenarios {
  with_worn_cutters(() => {
    expect forecast_of("--hours 1") == """
      Cuts
        mill-1  0:00:00  0:16:40  core  rough   pocket 1
        mill-1  0:16:40  0:30:00  core  rough   pocket 2
        mill-1  0:30:00  1:30:00  core  finish  pocket 3

      Unfinished work
        mill-1  cavity  rough, finish  needs a ball cutter that can do finish
        mill-2  lid     finish         needs a ball cutter that can do finish

      Replace before leaving
        mill-2  pocket 5  ball

      Machines
        mill-1  cuts for 1:00:00
        mill-2  cuts for 0:00:00, or 1:00:00 with those replaced

      """
  })
}

test "--hours is a whole number from 1 to 168" with scenarios {
  with_worn_cutters(() => {
    for bad in ["0", "169", "-1", "1.5", "8h", ""] {
      result = run_command("forecast --hours {bad}".trim())
      expect result.exit_code == 2 and result.stdout == "" and result.stderr.contains("hours")
    }

    expect forecast_of("--hours 168") == forecast_of()
  })
}

test "a forecast begins with the cut that's under way, and advises a broken cutter" with scenarios {
  planned = machine(
    [tool(1, "flat", 3000), tool(2, "flat", 4000), tool(3, "ball", 8000)],
    [
      piece("core", [rough("flat", 600), finish("ball", 600)]),
      piece("cavity", [rough("flat", 3000), finish("ball", 1800)]),
      piece("slide", [rough("flat", 2400)]),
    ],
  )

  records = `
    {"stations":{"mill-1":{
      "magazine":{"boot":"b1","cutters":[
        [1,{"meter":600,"total_seconds":600,"wear":60000,"first_length_um":75000,"fault":"broken"}],
        [2,{"meter":1200,"total_seconds":1200,"wear":120000,"first_length_um":75000}]]},
      "order":{"ticket":24,"task":{"cut":{"piece":"cavity",
        "operation":{"name":"rough","pass":"roughing","kind":"flat","seconds":3000,"load":40},
        "tool":{"pocket":2,"kind":"flat","length_um":75000,"life_seconds":4000,
          "rated_load":40,"max_load":90},
        "from":0,"to":3000,"is_void":false}},
        "seconds_before":0,"is_swapping":false,"last_load":40}}},
    "pieces":{"finished":{},"partial":{},"suspects":{"core":[{"reason":"cutter_broke",
      "machine":"mill-1","operation":"rough","pocket":1,"at":"2027-01-08T07:15:08.177210Z"}]}},
    "troubles":{}}
    `
  with_shop([planned], () => {
    write_file("records/ledger.json", records)
    expect forecast_of() == """
      Cuts
        mill-1  0:00:00  0:30:00  cavity  rough   pocket 2
        mill-1  0:30:00  1:00:00  cavity  finish  pocket 3

      Unfinished work
        mill-1  core   rough, finish  waits to be cleared
        mill-1  slide  rough          needs a flat cutter that can do rough

      Replace before leaving
        mill-1  pocket 1  flat

      Machines
        mill-1  cuts for 1:00:00, or 1:40:00 with those replaced

      """
  })
}

test "work that the night has no time for is unfinished, and needs no cutter" with scenarios {
  planned = machine(
    [tool(1, "ball", 20_000)],
    [
      piece("core", [rough("ball", 3600, name: "semi"), finish("ball", 1800)]),
      piece("pin", [rough("drill", 60, name: "drill")]),
    ],
  )

  with_shop([planned], () => {
    expect forecast_of("--hours 1") == """
      Cuts
        mill-1  0:00:00  1:00:00  core  semi  pocket 1

      Unfinished work
        mill-1  core  finish
        mill-1  pin   drill   needs a drill cutter that can do drill

      Replace before leaving
        none

      Machines
        mill-1  cuts for 1:00:00

      """
  })
}

test "a machine that's held up is forecast all the same" with scenarios {
  with_shop([second_machine()], () => {
    _ = start_command("run")
    wait(1m)
    note = run_command("report").stdout.cut_text("of cutting in all").1 else panic("it's listed")
    expect note.starts_with("  held up since 2027-03-01 09:00: ")
    expect run_command("forecast").stdout.ends_with("Machines\n  mill-2  cuts for 0:00:40{note}")
  })
}

// ---- After an edit to the plan

test "a forecast goes by the plan as it is now, and saves nothing of that" with scenarios {
  with_shop([first_machine()], () => {
    _ = start_mill(first_machine())
    move_core_in_a_cut()
    partition([host("one")])
    printed = forecast_of()
    expect printed.starts_with("Cuts\n  none\n")
    expect printed.contains("mill-2  core  rough  waits to be cleared\n")
    expect saved().pieces.suspects.is_empty()
  })
}

test "a forecast starts an operation over if it has been changed during its cut" with scenarios {
  core = piece("core", [rough("flat", 3000), finish("ball", 600)])
  records = `
    {"stations":{"mill-1":{
      "magazine":{"boot":"b1","cutters":[
        [1,{"meter":10,"total_seconds":10,"wear":1000,"first_length_um":75000}]]},
      "order":{"ticket":2,"task":{"cut":CUT},
        "seconds_before":0,"is_swapping":false,"last_load":40}}},
    "pieces":{"finished":{},"partial":{},"suspects":{}},"troubles":{}}
    `
  with_shop([flat_and_ball("mill-1", [core])], () => {
    write_file("records/ledger.json", records.replace("CUT", saved_cut("core", 1000)))
    expect forecast_of() == """
      Cuts
        mill-1  0:00:00  0:16:30  core  rough   pocket 1
        mill-1  0:16:30  1:06:30  core  rough   pocket 1
        mill-1  1:06:30  1:16:30  core  finish  pocket 2

      Unfinished work
        none

      Replace before leaving
        none

      Machines
        mill-1  cuts for 1:16:30

      """
  })
}

test "an operation that's put ahead undoes an unchecked cut, but other edits undo nothing"
    with scenarios {
  face = rough("flat", 100, name: "face")
  as_cut = rough("flat", 1000)
  machines = [
    flat_and_ball("mill-1", [piece("core", [face, as_cut, finish("ball", 600)])]),
    flat_and_ball("mill-2", [piece("lid", [as_cut, finish("ball", 900)])]),
    flat_and_ball("mill-3", [piece("slide", [rough("flat", 3000), finish("ball", 600)])]),
  ]
  records = `
    {"stations":{
      "mill-1":{"magazine":MAGAZINE,"unchecked":CORE},
      "mill-2":{"magazine":MAGAZINE,"unchecked":LID},
      "mill-3":{"magazine":MAGAZINE}},
    "pieces":{"finished":{"slide":{"rough":"2027-01-08T02:15:08Z"}},"partial":{},"suspects":{}},
    "troubles":{}}
    `
  magazine = `
    {"boot":"b1","cutters":[
      [1,{"meter":1000,"total_seconds":1000,"wear":100000,"first_length_um":75000}]]}
    `
  with_shop(machines, () => {
    write_file(
      "records/ledger.json",
      records
        .replace("MAGAZINE", magazine)
        .replace("CORE", saved_cut("core", 1000))
        .replace("LID", saved_cut("lid", 1000)),
    )
    expect forecast_of() == """
      Cuts
        mill-1  0:00:00  0:01:40  core   face    pocket 1
        mill-1  0:01:40  0:18:20  core   rough   pocket 1
        mill-1  0:18:20  0:28:20  core   finish  pocket 2
        mill-2  0:00:00  0:15:00  lid    finish  pocket 2
        mill-3  0:00:00  0:10:00  slide  finish  pocket 2

      Unfinished work
        none

      Replace before leaving
        none

      Machines
        mill-1  cuts for 0:28:20
        mill-2  cuts for 0:15:00
        mill-3  cuts for 0:10:00

      """
  })
}

// ---- Polling the machines first

fn three_hour_machine() -> Machine { one_cutter_machine(14_400, [finish("ball", 10_800)]) }

test "a forecast counts the day's cutting by hand, and counts it once" with scenarios {
  with_shop([three_hour_machine()], () => {
    listen_at("mill", 7001)
    for ticket in 1..=2 {
      command = start_command("forecast")
      expect answer(ticket, none, 7200, 40) == poll
      expect command.wait_for_exit(1s) == 0 and command.stderr() == ""
      expect command.stdout() == """
        Cuts
          none

        Unfinished work
          mill-1  core  finish  needs a ball cutter that can do finish

        Replace before leaving
          mill-1  pocket 1  ball

        Machines
          mill-1  cuts for 0:00:00, or 3:00:00 with those replaced

        """
    }

    expect run_command("report").stdout.ends_with("mill-1  2:00:00 of cutting in all\n")
  })
}

test "during a run, a forecast contacts no machine and changes nothing" with scenarios {
  with_shop([three_hour_machine()], () => {
    _ = start_scripted_cut()
    expect answer(3, cut_runs, 1800, 40) == poll
    _ = send(status(9, cut_runs, [meter(1800)]), 100ms)
    before = read_file("records/ledger.json")

    // It would wait for an answer if it had connected.
    command = start_command("forecast")
    expect command.wait_for_exit(500ms) == 0 and command.stderr() == ""
    expect read_file("records/ledger.json") == before
    expect command.stdout() == """
      Cuts
        mill-1  0:00:00  2:30:00  core  finish  pocket 1

      Unfinished work
        none

      Replace before leaving
        none

      Machines
        mill-1  cuts for 2:30:00

      """
  })
}

test "a forecast waits for its silent machines all at once" with scenarios {
  addresses: [Setting; 3] = ["127.0.0.1:7001", "127.0.0.1:7002", "127.0.0.1:7003"]
  machines = [1, 2, 3].map(number => {
    work = [piece("core-{number}", [finish("ball", 10_800)])]
    machine([tool(1, "ball", 14_400)], work, "mill-{number}", addresses[number - 1])
  })

  with_shop(machines, () => {
    listen_at("first", 7001)
    listen_at("second", 7002)
    listen_at("third", 7003)
    command = start_command("forecast")
    expect command.wait_for_exit(9.9s) is none and command.wait_for_exit(200ms) == 0
    expect command.stderr() == ["mill-1", "mill-2", "mill-3"].map(from_the_records).join("")
    expect command.stdout().ends_with(
      "Machines\n  mill-1  cuts for 3:00:00\n  mill-2  cuts for 3:00:00\n  mill-3  cuts for 3:00:00\n"
    )

    expect read_file("records/ledger.json") is none
  })
}

test "a forecast takes nothing from a status that's unreadable or refused" with scenarios {
  good = status(9, cut_runs, [meter(20, 200)])
  reply = each<Text>(
    "hello\n",
    WireStatus { ..good, machine: "mill-9" }.line(),
    WireStatus { ..good, ticket: 2 }.line(),
    WireStatus { ..good, meters: [meter(9, 200)] }.line(),
  )

  in_a_scripted_cut(keeper => {
    _ = answer(3, cut_runs, 10, 40)
    end_scripted_run(keeper)
    before = read_file("records/ledger.json")
    command = start_command("forecast")
    _ = write("mill", reply, 1s)
    expect command.wait_for_exit(1s) == 0 and command.stderr() == from_the_records("mill-1")
    expect command.stdout().starts_with("Cuts\n  mill-1  0:00:00  0:00:50  core  rough ")
    expect read_file("records/ledger.json") == before
  })
}

test "a forecast saves an overload that it hears of, and leaves the stop to a run" with scenarios {
  in_a_scripted_cut(keeper => {
    end_scripted_run(keeper)
    command = start_command("forecast")
    expect answer(3, cut_runs, 10, 200) == poll and command.wait_for_exit(1s) == 0
    expect command.stdout()
      .starts_with("Cuts\n  mill-1  0:00:00  0:00:50  lid  rough  pocket 2\n\n")
    expect saved().pieces.is_suspect("core") and first_cutter().fault == :overloaded
    expect saved().stations["mill-1"].order is not none
  })
}

test "a forecast that's given up on has saved the statuses that came" with scenarios {
  silent = Machine { ..second_machine(), address: "127.0.0.1:7002" }
  with_shop([three_hour_machine(), silent], () => {
    listen_at("mill", 7001)
    listen_at("silent", 7002)
    command = start_command("forecast")
    _ = answer(1, none, 7200, 40)
    expect command.wait_for_exit(0s) is none
    command.signal(:kill)
    expect first_cutter().total_seconds == 7200
  })
}

test "a forecast whose status can't be saved fails, and the next one counts it" with scenarios {
  with_shop([three_hour_machine()], () => {
    listen_at("mill", 7001)
    command = start_command("forecast")
    wait(1s)
    set_disk_fault(:full)
    _ = answer(1, none, 7200, 40)
    expect command.wait_for_exit(1s) == 1 and command.stdout() == ""

    set_disk_fault(:ok)
    _ = start_command("forecast")
    _ = answer(2, none, 7200, 40)
    expect first_cutter().total_seconds == 7200
  })
}

test "however two forecasts and a run overlap, each second is counted once" with scenarios {
  set_time_limit(300s)
  with_shop([first_machine(), second_machine()], () => {
    _ = start_mill(first_machine(), "--speed 10")
    _ = start_mill(second_machine(), "--speed 10")
    keeper = start_command("run")
    wait(3s)
    keeper.signal(:kill)
    wait(1s)
    simulate(only: [], () => {
      commands = ["forecast", "forecast", "run --until-idle"].map(line => start_command(line))
      for command in commands {
        expect command.wait_for_exit(10m) == 0 and not command.stderr().contains("keeper:")
      }
    })

    expect_first_machine_done()
    expect seconds_cut("mill-2") == [40, 0, 0]
  })
}
