// `keeper report`, and the report that ends a run.
import server/scenarios { CommandResult, run_command, start_command, wait }
import ../main { with_shop }
import ./shop { first_machine, start_mill }

test "after a break, the morning report says what was done and what to see to" with scenarios {
  with_shop([first_machine()], () => {
    _ = start_mill(first_machine(), "--break core")
    keeper = start_command("run")
    wait(5m)
    expected = """
      Finished operations
        2027-03-01 09:02  mill-1  lid  rough

      Suspect pieces
        2027-03-01 09:01  mill-1  core  rough with pocket 1  the cutter failed its length check

      Tools to replace
        mill-1  pocket 1  flat  broken

      Unfinished work
        mill-1  core  rough, finish  waits to be cleared

      Machines
        mill-1  0:01:50 of cutting in all

      """
    expect run_command("report") == CommandResult { stdout: expected }
    keeper.signal(:int)
    expect keeper.wait_for_exit(1s) == 0 and keeper.stdout() == expected
  })
}

test "a run that's stopped in a cut says that the piece hasn't been checked" with scenarios {
  with_shop([first_machine()], () => {
    _ = start_mill(first_machine())
    keeper = start_command("run")
    wait(20s)
    keeper.signal(:int)
    expect keeper.wait_for_exit(1s) == 0
    expect keeper.stdout().contains("core  rough, finish  has a cut whose length check is still")
  })
}
