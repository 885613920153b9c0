// `keeper clear`.
import server/scenarios {
  CommandResult, heal_network, host, partition, run_command, start_command, wait, write_file,
}
import ../main { with_shop }
import ../samples { finish, machine, piece, rough, tool }
import ./shop {
  expect_refusal, first_machine, forecast_of, has_finished, move_core_in_a_cut, saved, seconds_cut,
  set_policy, start_mill,
}

test "a running keeper takes up a piece that's cleared, and a cutter that's replaced"
    with scenarios {
  with_shop([first_machine()], () => {
    _ = start_mill(first_machine(), "--break core")
    _ = start_command("run")
    wait(4m)
    expect run_command("replace mill-1 3 --used 61") == CommandResult {}
    expect run_command("clear core") == CommandResult {}
    wait(3m)
    expect has_finished("core", "rough") and not has_finished("core", "finish")

    // The pass takes 30 s, and 10 s of the cutter's 100 are its reserve.
    expect run_command("replace mill-1 3 --used 60") == CommandResult {}
    wait(1m)
    expect has_finished("core", "finish") and seconds_cut("mill-1") == [60, 110, 30]
  })
}

test "once a moved piece is cleared, its old machine has no more say over it" with scenarios {
  with_shop([first_machine()], () => {
    _ = start_mill(first_machine(), each("", "--break core"))
    move_core_in_a_cut()
    partition([host("one")])
    keeper = start_command("run")
    wait(5s)
    expect run_command("clear core") == CommandResult {}
    wait(2m)
    finished = saved().pieces.finished_at("core", "rough") else panic("mill-2 has cut it")
    keeper.signal(:kill)

    heal_network()
    expect run_command("run --until-idle").exit_code == 0
    expect saved().pieces.suspects.is_empty() and seconds_cut("mill-1") == [60, 0, 0]
    expect saved().pieces.finished_at("core", "rough") == finished
  })
}

test "a cleared piece resumes from its last sound cut, and its broken cutter stays retired"
    with scenarios {
  tools = [
    tool(1, "flat", 2000),
    tool(2, "flat", 2000),
    tool(3, "ball", 1000),
    tool(4, "flat", 2000),
  ]
  work = [
    piece("pin", [rough("flat", 300, 80), rough("drill", 60, name: "drill")]),
    piece("core", [rough("flat", 1500), finish("ball", 800, 20)]),
  ]
  records = `
    {"stations":{"mill-1":{"magazine":{"boot":"b1","cutters":[
      [1,{"meter":1600,"total_seconds":1600,"wear":160000,"first_length_um":75000}],
      [2,{"meter":600,"total_seconds":600,"wear":60000,"first_length_um":75000,
        "fault":"broken"}]]}}},
    "pieces":{"finished":{},
      "partial":{"core":{"reached":900,
        "operation":{"name":"rough","pass":"roughing","kind":"flat","seconds":1500,"load":40}}},
      "suspects":{"core":[{"reason":"cutter_broke","machine":"mill-1","operation":"rough",
        "pocket":2,"at":"2027-01-08T02:15:08Z"}]}},
    "troubles":{"mill-9":{"problem":"its cut is standing still","since":"2027-01-07T23:40:00Z"}}}
    `
  with_shop([machine(tools, work)], () => {
    set_policy(`"reserve_percent": 20`)
    write_file("records/ledger.json", records)
    expect run_command("clear core") == CommandResult {}
    expect forecast_of() == """
      Cuts
        mill-1  0:00:00  0:10:00  core  rough   pocket 4
        mill-1  0:10:00  0:23:20  core  finish  pocket 3
        mill-1  0:23:20  0:28:20  pin   rough   pocket 4

      Unfinished work
        mill-1  pin  drill  needs a drill cutter that can do drill

      Replace before leaving
        none

      Machines
        mill-1  cuts for 0:28:20

      """
    expect_refusal("clear core", "no piece named core is suspect")
    expect_refusal(
      "restore mill-1 2",
      "pocket 2 of mill-1 failed a length check, so its cutter has to be replaced",
    )
  })
}
