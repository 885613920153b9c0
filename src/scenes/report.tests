// `keeper report`, and the report that ends a run.
import server/scenarios { CommandResult, run_command, start_command, wait, write_file }
import ../main { with_shop }
import ../samples { machine, piece, rough, tool }
import ./shop { first_machine, forecast_of, start_mill, unread_meters }

test "after a break, the morning report says what was done and what to see to" with scenarios {
  with_shop([first_machine()], () => {
    _ = start_mill(first_machine(), "--break core")
    keeper = start_command("run")
    wait(5m)
    expected = """
      Finished operations
        2027-03-01 09:02  mill-1  lid  rough

      Suspect pieces
        2027-03-01 09:01  mill-1  core  rough with pocket 1  the cutter failed its length check

      Tools to replace
        mill-1  pocket 1  flat  broken

      Unfinished work
        mill-1  core  rough, finish  waits to be cleared

      Machines
        mill-1  0:01:50 of cutting in all

      """
    expect run_command("report") == CommandResult { stdout: expected }
    keeper.signal(:int)
    expect keeper.wait_for_exit(1s) == 0 and keeper.stdout() == expected
  })
}

test "a run that's stopped in a cut says that the piece hasn't been checked" with scenarios {
  with_shop([first_machine()], () => {
    _ = start_mill(first_machine())
    keeper = start_command("run")
    wait(20s)
    keeper.signal(:int)
    expect keeper.wait_for_exit(1s) == 0
    expect keeper.stdout().contains("core  rough, finish  has a cut whose length check is still")
  })
}

test "the report takes a heavy cut to its planned end, where the forecast swaps its cutter"
    with scenarios {
  work = [piece("core", [rough("flat", 800)]), piece("lid", [rough("flat", 100)])]
  records = `
    {"stations":{"mill-1":{
      "magazine":{"boot":"b1","cutters":[
        [1,{"meter":300,"total_seconds":300,"wear":60000,"first_length_um":75000}],
        [2,{"meter":650,"total_seconds":650,"wear":65000,"first_length_um":75000}]]},
      "order":{"ticket":2,"task":{"cut":{"piece":"core",
        "operation":{"name":"rough","pass":"roughing","kind":"flat","seconds":800,"load":40},
        "tool":{"pocket":1,"kind":"flat","length_um":75000,"life_seconds":1000,
          "rated_load":40,"max_load":90},
        "from":0,"to":800,"is_void":false}},
        "seconds_before":0,"is_swapping":false,"last_load":80,"is_inherited":false}}},
    "pieces":{"finished":{},"partial":{},"suspects":{}},"troubles":{}}
    `
  with_shop([machine([tool(1, "flat", 1000), tool(2, "flat", 1000)], work)], () => {
    write_file("records/ledger.json", records)
    expected = """
      Finished operations
        none

      Suspect pieces
        none

      Tools to replace
        none

      Unfinished work
        mill-1  core  rough  has a cut whose length check is still to come
        mill-1  lid   rough

      Machines
        mill-1  0:15:50 of cutting in all

      """
    expect run_command("report") == CommandResult { stdout: expected }
    expect forecast_of() == """
      Cuts
        mill-1  0:00:00  0:05:00  core  rough  pocket 1
        mill-1  0:05:00  0:08:20  core  rough  pocket 2

      Unfinished work
        mill-1  lid  rough  needs a flat cutter that can do rough

      Replace before leaving
        mill-1  pocket 2  flat

      Machines
        mill-1  cuts for 0:08:20, or 0:10:00 with those replaced

      """

    spoiled = "keeper: core is now suspect, as the old cutter hadn't had its length check\n"
    expect run_command("replace mill-1 1") == CommandResult { stderr: unread_meters + spoiled }
    expect forecast_of() == """
      Cuts
        mill-1  0:00:00  0:01:40  lid  rough  pocket 2

      Unfinished work
        mill-1  core  rough  waits to be cleared

      Replace before leaving
        none

      Machines
        mill-1  cuts for 0:01:40

      """
  })
}
