// Tends all the machines at once, each in a task of its own.
import io
import sockets
import system
import tasks
import ./backlog { Backlog }
import ./cutters
import ./ledger { Ledger }
import ./link { Link }
import ./plan { Machine, Plan, Policy }
import ./protocol { Status }
import ./spool { Spool }
import ./standstill { Position, Standstill }
import ./station { Decision, Turn }

// A command that hangs with the ledger locked mustn't leave the machines unwatched.
const ledger_wait = 2s

type Watch {
  machine: read Machine,
  policy: Policy,
  until_idle: Bool,
  unsaved: Backlog,
  standstill: Standstill = Standstill.new(),
  last_news: Text? = none,  // so that news which lasts all night is logged once
}

// Runs until Ctrl-C or SIGTERM or, with `until_idle`, until no machine has anything that it can do.
// Returns the names of the machines whose statuses couldn't all be saved, once the log is written.
pub fn run(shop: Plan, saved: Ledger, until_idle: Bool) -> List<Text> {
  with Spool = spool.Lines.new() {
    // The writer is outside `until_signal`, which would cancel it, or kill the run as it waited.
    (behind, _) = tasks.all(() => run_spooled(shop, saved, until_idle), () => spool.write_out())
    behind
  }
}

// `Log`, `Stderr` and `Stdout` mustn't be listed. While one of them waits for its reader, no task
// runs, so no cut can be stopped.
fn run_spooled(shop: Plan, saved: Ledger, until_idle: Bool) -> List<Text>
    uses tasks, Clock, Random, Timer, files, network, Spool, Log.implement, Signals.catch,
      Signals.received, Signals.release {
  with Log = spool.Spooler {} {
    (behind, _) = sockets.until_signal([:int, :term], 5s, () => tend_all(shop, saved, until_idle))
    Spool.close()
    behind
  }
}

fn tend_all(shop: Plan, saved: Ledger, until_idle: Bool) -> List<Text> {
  behind = tasks.map(shop.machines, machine => {
    unsaved = Backlog.new(saved, machine.name)
    var watch = Watch { machine, policy: shop.policy, until_idle, unsaved }
    watch.tend()
    name: Text? = if as_cleanup(() => watch.catch_up()) { none } else { machine.name }
    name
  })

  behind.filter_map(name => name)
}

// Whatever goes wrong, it connects again. The next status then says what was missed.
fn Watch.tend(edit self) {
  loop {
    @converse() catch e {
      if tasks.is_canceled() { return }
      @hold_up("{e}")
      if @pause() { continue }
    }

    return
  }
}

fn Watch.converse(edit self) {
  // A cut or a check is only ordered if the step on the latest status decided on it, and was saved.
  claim before Link.send(_, request) {
    request is :poll | :stop(_)
      or (last Link.poll returned latest
        and last Watch.save_step(watch, status) returned :send(request)
        and status == latest
        and watch.machine == old @machine)
  }

  // Whatever a saved step decides to send, such as a stop, is sent.
  claim after Watch.save_step returned :send(request) { Link.send(_, request) called }

  claim before Link.open(machine) { machine == old @machine }
  claim Link.open.calls.size <= 1

  var link = Link.open(@machine)
  loop {
    status = link.poll()
    @standstill.note(@position(status), Clock.monotonic())
    decision = @save_step(status) catch e {
      if e is io.Error(_) | ledger.Damaged(_) | backlog.Replaced(_) {
        if status.machine == @machine.name { @unsaved.keep(status) }
        @stop_if_unsafe(link, status)
      }

      if e is cutters.BadMeter(_) { stop_unmetered(link, status) }
      fail e
    }

    if decision is :send(request) { link.send(request) }
    if decision is :idle and @until_idle { return }
    if not @pause() { return }
  }
}

fn Watch.position(self, status: Status) -> Position? {
  standstill.position(try @unsaved.saved.stations.get(@machine.name), status)
}

fn Watch.save_step(edit self, status: Status) -> Decision {
  // Its answer is the ledger's, for this machine and this status.
  claim if succeeds {
    last Ledger.step(_, stepped, turn) returned result
      and stepped == status
      and turn.machine == old @machine
      and turn.policy == old @policy
  }

  claim if succeeds { io.update returned _ }

  decision = @save((edit records, edit turn) => records.step(status, edit turn))
  @log_news(if decision is :idle { "there's nothing more that it can cut" } else { "in touch" })
  decision
}

// Each change takes in the backlog first, since the machine may never answer again.
fn Watch.save<R, E>(edit self, apply: readonly fn(edit Ledger, edit Turn) -> R fails E) -> R {
  now = Clock.now()
  (answer, lines, emptied) = ledger.change(wait: ledger_wait, (edit records) => {
    var turn = Turn { machine: @machine, policy: @policy, now, still_for: @standstill.duration }
    @unsaved.replay(edit records, edit turn)
    applied = apply(edit records, edit turn)
    (applied, take turn.log, Backlog.new(records, @machine.name))
  })

  @unsaved = emptied
  for line in lines { @log(line) }
  answer
}

// Returns false if some statuses are still unsaved.
fn Watch.catch_up(edit self) -> Bool {
  if @unsaved.is_empty() { return true }
  @save((edit _records, edit _turn) => {}) catch e {
    @log("{e}")
    return false
  }

  true
}

// No order may be given that hasn't been saved, but no failure of the ledger may keep a cut from
// being stopped.
fn Watch.stop_if_unsafe(self, link: Link, status: Status) {
  on_file: Ledger? = ledger.load() catch _ { none }
  var turn = Turn { machine: @machine, policy: @policy, now: Clock.now() }
  var records = @unsaved.outcome(on_file, edit turn)
  decision = records.step(status, edit turn) catch e {
    if e is cutters.BadMeter(_) { stop_unmetered(link, status) }
    fail e
  }

  if decision is :send(:stop(stop)) { link.send(:stop(stop)) }
}

// A cut can't be watched by meters that aren't believed.
fn stop_unmetered(link: Link, status: Status) {
  if status.stop_for_running() is some(stop) { link.send(:stop(stop)) }
}

fn Watch.hold_up(edit self, message: Str) {
  @save((edit records, edit turn) => {
    records.hold_up(turn.machine.name, :failure(message), turn.now)
  }) catch e {
    return @log_news("{message} (and that can't be saved for the report: {e})")
  }

  @log_news(message)
}

// Returns false if the run has been canceled.
fn Watch.pause(self) -> Bool { tasks.sleep(Duration.from_ms(@policy.poll_ms)) is :woke }

fn Watch.log_news(edit self, news: Str) {
  if @last_news != news { @log(news) }
  @last_news = news
}

fn Watch.log(self, line: Str) {
  Log.line("{Clock.now()} {@machine.name}: {system.unquoted_line(line)}")
}
