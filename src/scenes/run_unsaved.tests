// `keeper run`, while its ledger can't be read or saved.
import json
import server/scenarios {
  HostProcess, close, main_host, read_file, remove_file, run_command, set_disk_fault, start_command,
  wait, write_file,
}
import ../ledger { Ledger }
import ../main { with_shop }
import ../protocol { OrderStatus }
import ./script { answer, cut_is_done, cut_runs, in_a_scripted_cut, poll, stop }
import ./shop {
  expect_first_machine_done, first_machine, has_finished, hold_the_ledger, saved, seconds_cut,
  start_mill,
}

// ---- Work waits, and bad cuts are stopped

test "a damaged ledger stops the run, and is left as it is" with scenarios {
  with_shop([first_machine()], () => {
    write_file("records/ledger.json", `{"stations`)
    result = run_command("run")
    expect result.exit_code == 1 and result.stderr.contains("records/ledger.json is damaged")
    expect read_file("records/ledger.json") == `{"stations`
  })
}

test "with a full disk no cut is ordered, and the work goes on once there's room" with scenarios {
  with_shop([first_machine()], () => {
    _ = start_mill(first_machine())
    keeper = start_command("run --until-idle")
    wait(3s)
    set_disk_fault(:full)
    wait(2m)
    set_disk_fault(:ok)
    expect keeper.wait_for_exit(10m) == 0
    expect_first_machine_done()
  })
}

test "an overloaded cut is stopped even when a command hangs with the ledger locked"
    with scenarios {
  with_shop([first_machine()], () => {
    _ = start_mill(first_machine(), "--overload core")
    keeper = start_command("run --until-idle")
    wait(7s)
    _ = hold_the_ledger()
    expect keeper.wait_for_exit(10m) == 0
    expect seconds_cut("mill-1") == [4, 50, 0]
    expect saved().pieces.suspects["core"][0].reason == :overload
  })
}

test "an overloaded cut is stopped even when the disk is full" with scenarios {
  with_shop([first_machine()], () => {
    _ = start_mill(first_machine(), "--overload core")
    keeper = start_command("run --until-idle")
    wait(7s)
    set_disk_fault(:full)
    wait(2m)
    set_disk_fault(:ok)
    expect keeper.wait_for_exit(10m) == 0
    expect seconds_cut("mill-1") == [2, 50, 0]
    expect saved().pieces.suspects["core"][0].reason == :overload
  })
}

test "an overloaded cut is stopped and charged, though the ledger is damaged" with scenarios {
  in_a_scripted_cut(_ => {
    whole = read_file("records/ledger.json") else panic("the cut was saved")
    write_file("records/ledger.json", `{"stations`)
    expect answer(3, cut_runs, 10, 200).contains(stop)
    write_file("records/ledger.json", whole)
    _ = answer(4, cut_is_done, 60, 40)
    expect saved().magazine("mill-1").cutter(1).fault == :overloaded
  })
}

test "a run doesn't start afresh if its ledger is taken away" with scenarios {
  with_shop([first_machine()], () => {
    _ = start_mill(first_machine(), "--overload core")
    keeper = start_command("run")
    wait(3m)
    expect saved().pieces.is_suspect("core") and has_finished("lid", "rough")
    remove_file("records/ledger.json")
    wait(3m)
    expect keeper.stderr().count("core: cutting") == 1
    expect keeper.stderr().count("lid: cutting") == 1
  })
}

type Mishap = disk_is_full | cannot_be_read | cut_short | emptied | removed | goes_back | begun_anew

fn Mishap.strike(self, earlier: Str) {
  match self {
    :disk_is_full => set_disk_fault(:full)
    :cannot_be_read => main_host().edit_disk(disk => disk.denied.push("records/ledger.json"))
    :cut_short => write_file("records/ledger.json", earlier.first_bytes(earlier.size / 2))
    :emptied => write_file("records/ledger.json", "")
    :removed => remove_file("records/ledger.json")
    :goes_back => write_file("records/ledger.json", earlier)
    :begun_anew => write_file("records/ledger.json", json.encode(Ledger.new()))
  }
}

test "whatever befalls the ledger in a run, just the bad cuts are stopped, and nothing is forgotten"
    with scenarios {
  mishap = each(Mishap.all)
  (load, wear, must_stop) = each((40, 4500, false), (80, 9000, true), (200, 19_500, true))
  in_a_scripted_cut(_ => {
    earlier = read_file("records/ledger.json") else panic("the cut was saved")
    _ = answer(3, cut_runs, 10, min(load, 80))
    latest = read_file("records/ledger.json") else panic("the cut was saved")

    mishap.strike(earlier)
    expect answer(4, cut_runs, 20, min(load, 80)) == poll
    expect answer(5, cut_runs, 45, load).contains(stop) == must_stop
    expect answer(6, cut_is_done, 45, 40) == poll

    set_disk_fault(:ok)
    main_host().edit_disk(disk => disk.denied.clear())
    write_file("records/ledger.json", latest)
    expect answer(7, cut_is_done, 45, 40).contains(`"type":"check"`)
    cutter = saved().magazine("mill-1").cutter(1)
    expect cutter.total_seconds == 45 and cutter.wear == wear
    expect saved().pieces.is_suspect("core") == (load == 200)
  })
}

// ---- What's heard meanwhile is counted later

test "seconds that couldn't be saved aren't lost if the machine then restarts" with scenarios {
  with_shop([first_machine()], () => {
    controller = start_mill(first_machine())
    keeper = start_command("run --until-idle")
    wait(11s)
    set_disk_fault(:full)
    wait(16s)
    controller.signal(:kill)
    _ = start_mill(first_machine())
    wait(10s)
    set_disk_fault(:ok)
    expect keeper.wait_for_exit(10m) == 0

    // These are the same as if the disk had had room.
    expect seconds_cut("mill-1") == [20 + 30, 20, 0]
  })
}

test "a brief overload counts, though the disk was full and the stop came too late" with scenarios {
  in_a_scripted_cut(_ => {
    set_disk_fault(:full)
    expect answer(3, cut_runs, 50, 200).contains(stop)
    expect answer(4, cut_runs, 55, 40).contains(stop)
    _ = answer(5, cut_is_done, 60, 40)
    set_disk_fault(:ok)
    _ = answer(6, cut_is_done, 60, 40)
    expect saved().pieces.is_suspect("core")
    expect saved().magazine("mill-1").cutter(1).fault == :overloaded
  })
}

test "a heavy load is charged, though the disk was full and a light one followed" with scenarios {
  in_a_scripted_cut(_ => {
    set_disk_fault(:full)
    _ = answer(3, cut_runs, 30, 60)
    _ = answer(4, cut_is_done, 60, 40)
    set_disk_fault(:ok)
    _ = answer(5, cut_is_done, 60, 40)
    expect saved().magazine("mill-1").cutter(1).wear == 30 * 150 + 30 * 100
  })
}

test "a swap while the disk is full doesn't make the piece suspect" with scenarios {
  in_a_scripted_cut(_ => {
    set_disk_fault(:full)
    expect answer(3, cut_runs, 45, 80).contains(stop)
    stopped = OrderStatus { ticket: 2, state: :stopped, reached: 45 }
    _ = answer(4, stopped, 45, 80)
    set_disk_fault(:ok)
    _ = answer(5, stopped, 45, 80)
    expect saved().pieces.suspects.is_empty() and saved().stations["mill-1"].unchecked?.to == 45
  })
}

test "what couldn't be saved is saved later, though its machine has been turned off"
    with scenarios {
  in_a_scripted_cut(_ => {
    set_disk_fault(:full)
    _ = answer(3, cut_runs, 50, 200)
    close("mill")
    wait(1m)
    set_disk_fault(:ok)
    wait(1m)
    expect seconds_cut("mill-1") == [50, 0, 0] and saved().pieces.is_suspect("core")
  })
}

// ---- Ending the run

test "a run that ends with the disk still full says that its report is out of date" with scenarios {
  in_a_scripted_cut(keeper => {
    set_disk_fault(:full)
    _ = answer(3, cut_runs, 50, 200)
    keeper.signal(:int)
    expect keeper.wait_for_exit(5s) == 1
    expect keeper.stdout().starts_with("Finished operations")
    expect keeper.stderr().ends_with(
      "keeper: the report is out of date, as some of what mill-1 reported couldn't be saved\n"
    )
  })
}

type Outage = full_disk | hung_command

test "however a run is ended, it has saved all that it heard, or it fails" with scenarios {
  outage = each(Outage.all)
  is_machine_off = each(false, true)
  room_before_the_end: Duration? = each(none, 0s, 1m)
  in_a_scripted_cut(keeper => {
    var holder: HostProcess? = none
    match outage {
      :full_disk => set_disk_fault(:full)
      :hung_command => holder = hold_the_ledger()
    }

    _ = answer(3, cut_runs, 50, 200, limit: 3s)
    if is_machine_off { close("mill") }
    if room_before_the_end is some(pause) {
      set_disk_fault(:ok)
      if holder is some(command) { command.signal(:kill) }
      wait(pause)
    }

    keeper.signal(:term)
    is_saved = room_before_the_end is not none
    expect keeper.wait_for_exit(5s) == if is_saved { 0 } else { 1 }
    expect seconds_cut("mill-1") == [if is_saved { 50 } else { 0 }, 0, 0]
    expect keeper.stdout().contains("the motor was overloaded") == is_saved
  })
}
