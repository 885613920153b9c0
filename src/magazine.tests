import ./plan { Seconds }
import ./samples { machine, tool }

fn report(edit magazine: Magazine, boot: Str, meters: [Meter]) {
  status = Status { machine: "mill-1", boot, ticket: 1, is_ready: true, meters }
  magazine.charge(status, machine([tool(1, "flat", 1000), tool(2, "flat", 1000)], []), none)
}

fn meter(pocket: Pocket, seconds: Seconds) -> Meter { Meter { pocket, seconds, load: 40 } }

test "each pocket is charged at its own load, whether or not it's in the plan" {
  var magazine = Magazine {}
  report(edit magazine, "a", [meter(1, 10), Meter { ..meter(2, 10), load: 60 }, meter(9, 10)])
  expect [magazine.cutter(1).wear, magazine.cutter(2).wear, magazine.cutter(9).wear]
    == [1000, 1500, 1000]
}

test "after a restart the meters count from 0, even if they're past their old readings" {
  var magazine = Magazine {}
  report(edit magazine, "a", [meter(1, 100), meter(2, 100)])
  report(edit magazine, "b", [meter(1, 150)])
  report(edit magazine, "b", [meter(1, 150), meter(2, 5)])
  expect magazine.cutter(1).total_seconds == 250 and magazine.cutter(2).total_seconds == 105
}

test "a meter that drops or vanishes without a restart is refused" {
  var magazine = Magazine {}
  report(edit magazine, "a", [meter(1, 100)])
  expect report(edit magazine, "a", [meter(1, 99)]) fails cutters.BadMeter.ran_backward
  expect report(edit magazine, "a", []) fails cutters.BadMeter.ran_backward
}

test "however many statuses are lost or repeated, the total is what was cut" (
  polls: List<(u8, u8)>,
) {
  var magazine = Magazine {}, seconds = 0
  for (more, copies) in polls {
    seconds += more
    for _ in 0..Int(copies) % 3 { report(edit magazine, "a", [meter(1, seconds)]) }
  }

  report(edit magazine, "a", [meter(1, seconds)])
  expect magazine.cutter(1).total_seconds == seconds and magazine.cutter(1).wear == seconds * 100
}
