// `keeper clear`.
import server/scenarios {
  CommandResult, heal_network, host, partition, run_command, start_command, wait,
}
import ../main { with_shop }
import ./shop { first_machine, has_finished, move_core_in_a_cut, saved, seconds_cut, start_mill }

test "a running keeper takes up a piece that's cleared, and a cutter that's replaced"
    with scenarios {
  with_shop([first_machine()], () => {
    _ = start_mill(first_machine(), "--break core")
    _ = start_command("run")
    wait(4m)
    expect run_command("replace mill-1 3 --used 61") == CommandResult {}
    expect run_command("clear core") == CommandResult {}
    wait(3m)
    expect has_finished("core", "rough") and not has_finished("core", "finish")

    // The pass takes 30 s, and 10 s of the cutter's 100 are its reserve.
    expect run_command("replace mill-1 3 --used 60") == CommandResult {}
    wait(1m)
    expect has_finished("core", "finish") and seconds_cut("mill-1") == [60, 110, 30]
  })
}

test "once a moved piece is cleared, its old machine has no more say over it" with scenarios {
  with_shop([first_machine()], () => {
    _ = start_mill(first_machine(), each("", "--break core"))
    move_core_in_a_cut()
    partition([host("one")])
    keeper = start_command("run")
    wait(5s)
    expect run_command("clear core") == CommandResult {}
    wait(2m)
    finished = saved().pieces.finished_at("core", "rough") else panic("mill-2 has cut it")
    keeper.signal(:kill)

    heal_network()
    expect run_command("run --until-idle").exit_code == 0
    expect saved().pieces.suspects.is_empty() and seconds_cut("mill-1") == [60, 0, 0]
    expect saved().pieces.finished_at("core", "rough") == finished
  })
}
