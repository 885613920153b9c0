// Holds a run's log lines for a task that does nothing but write them, so that a log which isn't
// being read keeps no machine waiting.
import exec
import system { LogLevel, LogRecord }
import tasks

// That's about a megabyte, and far more than a run logs at once.
const max_lines = 10_000

const changed = tasks.Notify.new()

pub shared port Spool = Lines { add, close, next }

pub type Lines { waiting: List<LogLine> = [], dropped: Int = 0, is_closed: Bool = false }
  where waiting.size <= max_lines

pub fn Lines.new() -> Lines { Lines {} }

fn Lines.add(edit self, take line: LogLine) {
  if @waiting.size < max_lines { @waiting.push(line) } else { @dropped += 1 }
  changed.wake_all()
}

fn Lines.close(edit self) {
  @is_closed = true
  changed.wake_all()
}

// Takes all that's waiting, so any lines that were dropped came just after these. The batch is only
// empty once the spool has been closed.
fn Lines.next(edit self) -> Batch? {
  if @waiting.is_empty() and not @is_closed { return none }
  Batch { lines: replace(edit @waiting, []), dropped: replace(edit @dropped, 0) }
}

pub data Batch { lines: List<LogLine>, dropped: Int }

// As the provider of `Log`, it takes the libraries' lines too.
pub data Spooler {}

pub Spooler is Log {
  fn line(self, line: LogLine) { Spool.add(line) }
  fn record(self, record: LogRecord) { Spool.add(record.text()) }
  fn is_enabled(self, _level: LogLevel) -> Bool { true }
}

// Writes the lines to standard error as they come, until the spool is closed and empty.
pub fn write_out() uses tasks, Clock, Spool, Log, Exec.standard_stream, Net.write {
  match Exec.standard_stream(:error) {
    // Other tasks run while this waits.
    :ok(stream) => drain(line => Net.write(stream, "{line}\n") is :sent)

    // A simulated computer has no such stream. A real one gives it if it has a descriptor to spare.
    :failed(_) => drain(line => {
      Log.line(line)
      true
    })
  }
}

// A line that `write` refuses, as on a full disk, is counted with those that didn't fit.
fn drain(write: fn(LogLine) -> Bool) {
  var dropped = 0
  while changed.wait_for_item(() => Spool.next()) is :ok(batch) and not batch.lines.is_empty() {
    for line in batch.lines {
      if dropped > 0 and write(drop_notice(dropped)) { dropped = 0 }
      if not write(line) { dropped += 1 }
    }

    dropped += batch.dropped
    if dropped > 0 and write(drop_notice(dropped)) { dropped = 0 }
  }
}

fn drop_notice(dropped: Int) -> LogLine {
  "{Clock.now()} keeper: dropped {dropped} of the log's lines, as it was paused or failed"
}
