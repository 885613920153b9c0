// Logs the numbers from 0 up, in bursts that are a second apart, and returns what the reader gets.
// That begins to read after `pause`.
fn read_back(bursts: [Int], pause: Duration) -> List<Text> {
  var lines = List<Text>()
  with Spool = Lines.new() {
    _ = tasks.all(
      () => drain(line => {
        if lines.is_empty() { _ = tasks.sleep(pause) }
        lines.push("{line}")
        true
      }),
      () => with Log = Spooler {} {
        var number = 0
        for burst in bursts {
          for _ in 0..burst {
            Log.line("{number}")
            number += 1
          }

          _ = tasks.sleep(1s)
        }

        Spool.close()
      },
    )
  }

  lines
}

fn numbers(from: Int, to: Int) -> List<Text> { List.filled_by(to - from, at => "{from + at}") }

test "a log that's being read loses nothing, however long it is" {
  expect read_back([max_lines, 0, max_lines, 1], 0s) == numbers(0, 2 * max_lines + 1)
}

test "lines wait in order for a reader, even one that only comes after the run" (bursts: List<u8>) {
  sizes = bursts.first_items(10).map(burst => Int(burst))
  expect read_back(sizes, each(2.5s, 1h)) == numbers(0, sizes.sum())
}

test "lines that don't fit are counted where they would have been, and later ones are kept" {
  // The first line is being written, so it takes no room.
  lines = read_back([1, max_lines + 3, 4, 2], 2.5s)
  kept = max_lines + 1
  expect lines[..kept] == numbers(0, kept)
  expect lines[kept].ends_with(" keeper: dropped 7 of the log's lines, as it was paused or failed")
  expect lines[kept + 1..] == numbers(kept + 7, kept + 9)
}

test "lines that can't be written are counted before the next that can" with Spool = Lines.new() {
  for number in 0..5 { Spool.add("{number}") }
  Spool.close()
  var lines = List<Text>(), tries = 0
  drain(line => {
    tries += 1
    if 2 <= tries <= 4 { return false }  // These are 1, the notice of that, and 2.
    lines.push("{line}")
    true
  })

  expect lines[0] == "0" and lines[1].contains(" dropped 2 ") and lines[2..] == ["3", "4"]
}
