// What holds a machine up, and for how long.
import server/scenarios {
  heal_network, host, listen_at, partition, run_command, start_command, wait, write,
}
import ../main { with_shop }
import ../protocol { OrderStatus }
import ../samples { finish, rough }
import ./script {
  WireStatus, answer, check_runs, cut_is_done, cut_runs, end_scripted_run, hang_up,
  in_a_scripted_cut, keep_answering, meter, passed_check, poll, send, start_scripted_cut, status,
  stop,
}
import ./shop {
  expect_first_machine_done, first_cutter, first_machine, has_finished, hold_the_ledger,
  one_cutter_machine, saved, scripted_machine, second_machine, seconds_cut, set_policy, start_mill,
}

// ---- A machine that can't be heard

test "one machine works on while another is out of reach, and that one catches up" with scenarios {
  with_shop([first_machine(), second_machine()], () => {
    _ = start_mill(first_machine())
    _ = start_mill(second_machine())
    keeper = start_command("run --until-idle")
    wait(20s)
    partition([host("one")])
    wait(80s)
    expect has_finished("slide", "rough") and not has_finished("core", "rough")
    expect saved().hold_ups.keys() == ["mill-1"]

    heal_network()
    expect keeper.wait_for_exit(10m) == 0
    expect_first_machine_done()
    expect seconds_cut("mill-2") == [40, 0, 0] and saved().hold_ups.is_empty()
  })
}

test "a machine that talks nonsense is reported, and the others work on" with scenarios {
  (line, message) = each<(Text, Text)>(
    ("hello\n", "its status can't be read"),
    ("", "timed out"),
    (WireStatus { ..status(1, none, []), machine: "x" }.line(), "another"),
  )

  with_shop([scripted_machine(), second_machine()], () => {
    _ = start_mill(second_machine())
    listen_at("impostor", 7001)
    keeper = start_command("run")
    wait(1s)
    _ = write("impostor", line, 1s)
    wait(2m)
    expect keeper.stderr().contains(message) and has_finished("slide", "rough")
    expect saved().hold_ups.has("mill-1") and not saved().stations.has("mill-1")
  })
}

test "a machine whose meter runs backward is stopped, and keeps its seconds" with scenarios {
  with_shop([scripted_machine()], () => {
    listen_at("mill", 7001)
    keeper = start_command("run")
    wait(1s)
    expect send(status(1, none, [meter(10)])).contains(`"type":"check"`)

    wait(3s)
    is_locked = each(false, true)
    if is_locked { _ = hold_the_ledger() }
    limit = if is_locked { 3s } else { 1s }  // It waits 2 s for the ledger.
    backward = status(2, OrderStatus { ticket: 1, state: :running }, [meter(9)])
    expect send(WireStatus { ..backward, is_ready: true }, limit).contains(stop)
    wait(limit)  // It logs the hold-up after it has closed the connection.
    expect keeper.stderr().contains("a meter ran backward") and seconds_cut("mill-1") == [10, 0, 0]
  })
}

test "a status with a second meter for a pocket holds the machine up, and stops nothing"
    with scenarios {
  in_a_scripted_cut(_ => {
    expect send(status(9, cut_runs, [meter(2), meter(2, 200)])) == poll
    wait(1s)
    expect run_command("report").stdout.contains("its status can't be read")
    expect first_cutter().total_seconds == 0 and saved().pieces.suspects.is_empty()
  })
}

// ---- A cut that stands still

// Whether the report ends by saying that this, a "cut" or a "length check", is standing still.
fn is_called_stalled(work: Str) -> Bool {
  run_command("report").stdout.ends_with(": its {work} is standing still\n")
}

type Turnabout =
  | nothing
  | other_meter_moves
  | load_changes
  | reconnects
  | meter_moves
  | order_ends
  | new_run

test "a cut that has stood still for ten minutes is in the report" with scenarios {
  in_a_scripted_cut(_ => {
    same = status(9, cut_runs, [meter(10)])
    keep_answering(same, 595s)
    expect not is_called_stalled("cut")
    keep_answering(same, 10s)
    expect is_called_stalled("cut")
  })
}

test "a cut is called still just if this run has seen it so for long enough" with scenarios {
  turnabout = each(Turnabout.all)
  first_spell = each(5m, 11m)
  reading = each(0, 10)
  in_a_scripted_cut(keeper => {
    var same = status(9, cut_runs, [meter(reading)])
    keep_answering(same, first_spell)
    expect is_called_stalled("cut") == (first_spell > 10m)
    match turnabout {
      :nothing => {}
      :other_meter_moves => same.meters.insert(0, meter(1, pocket: 2))
      :load_changes => same.meters = [meter(reading, 5)]
      :reconnects => hang_up()
      :meter_moves => same.meters = [meter(reading + 1)]
      :order_ends => same.order = cut_is_done
      :new_run => {
        end_scripted_run(keeper)
        _ = start_command("run")
      }
    }

    keep_answering(same, 6m)
    expect is_called_stalled("cut") == (turnabout is not :meter_moves | :order_ends | :new_run)
    keep_answering(same, 5m)
    expect is_called_stalled("cut") == (turnabout is not :order_ends)
    expect saved().pieces.suspects.is_empty()
  })
}

test "a pass that stands still is held up until its meter moves, and is then finished"
    with scenarios {
  with_shop([one_cutter_machine(8000, [finish("ball", 3000)])], () => {
    set_policy(`"poll_ms": 100, "stall_seconds": 2`)
    _ = start_scripted_cut()
    for (seconds, spell, is_held_up) in [(10, 1s, false), (10, 2s, true), (11, 200ms, false)] {
      keep_answering(status(9, cut_runs, [meter(seconds)]), spell, poll_time: 100ms)
      expect is_called_stalled("cut") == is_held_up and saved().hold_ups.has("mill-1") == is_held_up
    }

    expect answer(10, cut_is_done, 3000, 40).contains(`"type":"check"`)
    _ = answer(11, passed_check(10), 3000, 40)
    expect has_finished("core", "finish") and saved().pieces.suspects.is_empty()
  })
}

test "replace leaves a cut that stands still in the report, unless it has moved or ended"
    with scenarios {
  (word, seconds, is_still) =
    each((cut_runs, 10, true), (cut_runs, 11, false), (cut_is_done, 10, false))
  in_a_scripted_cut(keeper => {
    keep_answering(status(9, cut_runs, [meter(10)]), 11m)
    end_scripted_run(keeper)
    expect keeper.stdout().ends_with(": its cut is standing still\n")
    fitter = start_command("replace mill-1 2")
    expect answer(10, word, seconds, 40) == poll and fitter.wait_for_exit(1s) == 0
    expect is_called_stalled("cut") == is_still
  })
}

// ---- A length check that stands still

test "a length check that stands still is held up until it passes, and the cut is then ordered"
    with scenarios {
  with_shop([one_cutter_machine(10_000, [rough("ball", 1000)])], () => {
    set_policy(`"poll_ms": 100, "stall_seconds": 2`)
    listen_at("mill", 7001)
    _ = start_command("run")
    expect answer(1, none, 0, 0).contains(`"type":"check"`)
    checking = status(9, OrderStatus { ticket: 1, state: :running }, [])
    keep_answering(checking, 1s, poll_time: 100ms)
    expect saved().hold_ups.is_empty()
    keep_answering(checking, 2s, poll_time: 100ms)
    expect is_called_stalled("length check")

    expect send(status(9, passed_check(1), []), 100ms).contains(`"type":"cut"`)
    expect saved().hold_ups.is_empty() and saved().pieces.suspects.is_empty()
    expect first_cutter().fault is none
  })
}

test "a check is called still just if this run has seen that one running for long enough"
    with scenarios {
  turnabout = each(Turnabout.all)
  first_spell = each(5m, 11m)
  in_a_scripted_cut(keeper => {
    expect answer(3, cut_is_done, 60, 40).contains(`"type":"check"`)
    var same = status(9, check_runs, [meter(60)])
    keep_answering(same, first_spell)
    expect is_called_stalled("length check") == (first_spell > 10m)
    match turnabout {
      :nothing => {}
      :other_meter_moves => same.meters.insert(0, meter(1, pocket: 2))
      :load_changes => same.meters = [meter(60, 5)]
      :meter_moves => same.meters = [meter(61)]
      :reconnects => hang_up()
      :order_ends => {
        expect answer(8, OrderStatus { ticket: 3, state: :failed }, 60, 40).contains(`"check"`)
        same.order = OrderStatus { ticket: 8, state: :running }
      }
      :new_run => {
        end_scripted_run(keeper)
        _ = start_command("run --until-idle")
      }
    }

    keep_answering(same, 6m)
    expect is_called_stalled("length check") == (turnabout is not :order_ends | :new_run)
    keep_answering(same, 5m)
    expect is_called_stalled("length check")
    expect saved().pieces.suspects.is_empty() and first_cutter().fault is none
  })
}

test "replace and forecast leave a check that stands still in the report, unless it has ended"
    with scenarios {
  command = each("replace mill-1 2", "forecast")
  (word, seconds) = each((check_runs, 60), (check_runs, 61), (passed_check(3), 60))
  in_a_scripted_cut(keeper => {
    expect answer(3, cut_is_done, 60, 40).contains(`"type":"check"`)
    keep_answering(status(9, check_runs, [meter(60)]), 11m)
    end_scripted_run(keeper)
    poller = start_command(command)
    expect answer(10, word, seconds, 40) == poll and poller.wait_for_exit(1s) == 0
    expect is_called_stalled("length check") == (word == check_runs)
    expect saved().hold_ups.has("mill-1") == (word == check_runs)
  })
}
