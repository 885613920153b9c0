// Supervises one machine: takes in its status, and decides what to tell it next. All that's here is
// about what has happened. What the report and the forecast only suppose is in outlook.stet.
import json { Json }
import ./cutters { Cutter }
import ./magazine { Gap, Magazine }
import ./pieces { Cut, Pieces, Reason }
import ./plan { Load, Machine, Microns, Plan, Pocket, Policy, Seconds, Tool }
import ./promises { intake }
import ./protocol { CheckOrder, CutOrder, OrderStatus, Request, Status, StopOrder }
import ./rules
import ./scheduler { Scheduler }

pub type Station {
  pub readonly magazine: Magazine = Magazine {},
  // It was saved before it was sent, and hasn't been seen to end.
  pub readonly order: Order? = none,
  // It has ended, and doesn't count until its cutter is measured.
  pub readonly unchecked: Cut? = none,
  // It passed a length check that this run ordered, and nothing has cut since.
  pub readonly just_checked: Pocket? = none,
}
  // While a cut is unchecked, the only order that's open is for its check.
  claim if @unchecked is some(cut) and @order is some(order) {
    order.task is :check(tool) and tool == cut.tool
  }

  claim @order is none or @just_checked is none
  claim if @order is some(order) and order.task is :cut(cut) {
    order.seconds_before <= @magazine.cutter(cut.tool.pocket).total_seconds
  }

pub Station is Json

pub fn Station.new() -> Station { Station {} }

pub data Order {
  ticket: Int,
  task: Task,
  seconds_before: Size,        // its pocket's total when it was given
  is_swapping: Bool = false,   // it's being stopped because its cutter is used up
  last_load: Load? = none,     // that of the last second reported in this cut
  is_inherited: Bool = false,  // an earlier run gave it, however long ago
}

// Wears the cutter by all that its cut hasn't yet reported, at the planned load.
pub fn Order.charge_rest(self, edit fitted: Magazine) {
  :cut(cut) = @task else return
  edit cutter = fitted.cutter_to_edit(cut.tool.pocket)
  reported = cutter.total_seconds - @seconds_before
  unreported = cut.to - cut.from - reported
  if unreported > 0 {
    cutter.add_wear(unreported, cutters.wear_rate(cut.tool, cut.operation.load))
  }
}

pub type Task = cut(Cut) | check(Tool)

fn Task.tool(self) -> Tool {
  match self {
    :cut(cut) => cut.tool
    :check(tool) => tool
  }
}

// The setting for one step, and what it has to tell the operator.
pub data Turn {
  machine: read Machine,
  policy: Policy,
  now: Moment,
  still_for: Duration = 0s,  // how long this run has seen the open order at its present position
  log: List<Text> = [],
}

// A machine is `idle` if there's nothing left that it can do.
pub type Decision = send(Request) | wait | idle

pub table BadStatus | message: LogLine {
  wrong_machine     | "another machine answered at its address"
  stale             | "its status is older than its last order"
}

pub BadStatus is Shown {
  fn text(self) -> LogLine { @message }
}

// Why a cutter can't be restored. Each is said of its pocket.
pub table Unrestorable | description: LogLine {
  not_retired          | "isn't retired"
  failed_check         | "failed a length check, so its cutter has to be replaced"
  in_use               | "is in a cut or a check, until a run or a forecast hears that it has ended"
  unchecked            | "is owed a length check, so let a run make it first"
}

// The caller has to save the result before it sends anything, and to discard it if this fails.
pub fn Station.step(edit self, edit pieces: Pieces, status: Status, edit turn: Turn) -> Decision {
  // These only carry the proof of `Ledger.step`.
  claim if rules.is_fair(old self, status, old turn.machine) { succeeds }
  claim rules.keeps_suspects(old pieces, pieces)
  claim if succeeds {
    intake(old self, self, old pieces, pieces, status, old turn).charges_meters()
  }

  claim if succeeds {
    intake(old self, self, old pieces, pieces, status, old turn).settles_order()
  }

  claim if succeeds {
    intake(old self, self, old pieces, pieces, status, old turn).decides_safely(result)
  }

  @observe(edit pieces, status, edit turn)
  @decide(pieces, status, edit turn)
}

// The cut that's running, or waiting for its length check.
pub fn Station.open_cut(self) -> Cut? {
  if @order?.task is some(:cut(cut)) { cut } else { @unchecked }
}

// One machine's part of `Ledger.take_up_plan`.
pub fn Station.take_up_plan(edit self, edit pieces: Pieces, name: Str, shop: Plan, now: Moment) {
  @just_checked = none
  if edit @order is some(order) { order.is_inherited = true }
  cut = @open_cut() else return
  if cut.is_void { return }
  if shop.machines.any(machine => machine.name != name and machine.has_piece(cut.piece)) {
    pieces.set_aside(cut.piece, cut.doubt(:moved, name, now))
    @void_open_cut()
  }
}

// If the machine is still making the open cut, the next step stops it.
fn Station.void_open_cut(edit self) {
  if edit @order is some(order) and edit order.task is :cut(cut) { cut.is_void = true }
  if edit @unchecked is some(cut) { cut.is_void = true }
}

// Forgets any order or cut that the old cutter had open, and returns that cut, which may be
// running or awaiting its check. If the machine is still at it, the next step stops it.
pub fn Station.replace_cutter(edit self, pocket: Pocket, used_seconds: Seconds) -> Cut? {
  @magazine.cutter_to_edit(pocket).replace(used_seconds)
  @just_checked = none
  in_use = @order.map(order => order.task.tool().pocket) else @unchecked?.tool.pocket
  if in_use != pocket { return none }
  forgotten = @open_cut()
  @order = none
  @unchecked = none
  forgotten
}

// Only an overload can be undone.
pub fn Station.restore_cutter(edit self, pocket: Pocket) {
  fault = @magazine.cutter(pocket).fault else fail Unrestorable.not_retired
  if fault is not :overloaded { fail Unrestorable.failed_check }

  // Its cut may still have to be stopped for the fault, and its check may have failed already.
  if @order is some(order) and order.task.tool().pocket == pocket { fail Unrestorable.in_use }

  // That check needs the old length to find a small break by.
  if @unchecked?.tool.pocket == pocket { fail Unrestorable.unchecked }

  edit cutter = @magazine.cutter_to_edit(pocket)
  cutter.fault = none
  cutter.first_length_um = none
  if @just_checked == pocket { @just_checked = none }
}

// The first half of a step, which takes in the status.
pub fn Station.observe(edit self, edit pieces: Pieces, status: Status, edit turn: Turn) {
  // These only carry the proofs of `Ledger.step` and `Ledger.observe`.
  claim if rules.is_fair(old self, status, old turn.machine) { succeeds }
  claim if succeeds {
    intake(old self, self, old pieces, pieces, status, old turn).charges_meters()
  }

  claim if succeeds {
    intake(old self, self, old pieces, pieces, status, old turn).settles_order()
  }

  claim if succeeds {
    intake(old self, self, old pieces, pieces, status, old turn).orders_nothing()
  }

  if status.machine != turn.machine.name { fail BadStatus.wrong_machine }
  has_restarted = @magazine.boot != status.boot
  if not has_restarted and @order is some(order) and status.ticket <= order.ticket {
    fail BadStatus.stale
  }

  has_cut = @magazine.has_cut(status)
  gap = @gap(status, turn.machine)
  if has_restarted and copy @order is some(lost) {
    // It may have gone on cutting after its last status. Nobody can say for how long, so the cutter
    // is taken to have made the whole cut.
    lost.charge_rest(edit @magazine)
    @lose_track(edit pieces, lost, edit turn)
  }

  @watch_load(edit pieces, status, edit turn)
  prove rules.keeps_seconds(old @magazine, @magazine)
  prove every pocket: Pocket {
    rules.cutter_in(@magazine, pocket).wear
      == rules.cutter_in(old @magazine, pocket).wear
        + rules.unreported_wear(old self, status, pocket)
  }

  prove every pocket: Pocket {
    rules.reported_wear(@magazine, status, turn.machine, pocket)
      == rules.reported_wear(old @magazine, status, old turn.machine, pocket)
  }

  @magazine.charge(status, turn.machine, gap)
  @settle_order(edit pieces, status, edit turn)

  // This comes last, since seconds that arrive with a check's result may have been cut after it.
  if has_restarted or has_cut { @just_checked = none }

  // The prover only finds these two if it's asked for one at a time.
  spec taken = intake(old self, self, old pieces, pieces, status, old turn)
  prove taken.retires_bad_cutters()
  prove taken.sets_aside_spoiled_piece()
}

// A cut often ends on a light second, so a stretch that nobody watched is charged at the heaviest
// load that the cut is known for.
fn Station.gap(self, status: Status, machine: Machine) -> Gap? {
  claim every pocket: Pocket {
    (result?.pocket == pocket) == rules.is_unwatched(self, status, pocket)
  }

  claim if result is some(gap) { gap.rate == rules.unwatched_rate(self, status, machine) }

  order = try @order
  :cut(cut) = order.task else return none
  pocket = cut.tool.pocket
  if @magazine.boot != status.boot or status.is_merged { return none }
  if not magazine.is_gap(@magazine.new_seconds(status, pocket)) { return none }
  load = max(status.meter(pocket).load, max(cut.operation.load, order.last_load else 0))
  Gap { pocket, rate: cutters.wear_rate(machine.tool(pocket) else cut.tool, load) }
}

// Works out what became of the open order.
fn Station.settle_order(edit self, edit pieces: Pieces, status: Status, edit turn: Turn) {
  proved require @magazine.boot == status.boot
  proved require every pocket: Pocket { rules.new_seconds(@magazine, status, pocket) == 0 }
  proved require if @order is some(open) { status.ticket > open.ticket }

  // These only carry observe's proof, past the many ways in which an order can end.
  claim rules.keeps_seconds(old @magazine, @magazine)
  claim every pocket: Pocket {
    rules.cutter_in(@magazine, pocket).wear == rules.cutter_in(old @magazine, pocket).wear
  }

  claim intake(old self, self, old pieces, pieces, status, old turn).settles_order()
  claim intake(old self, self, old pieces, pieces, status, old turn).orders_nothing()

  order = copy @order else return
  match status.order {
    some(latest) if latest.ticket == order.ticket => @follow(edit pieces, order, latest, edit turn)
    some(latest) if latest.ticket > order.ticket => @lose_track(edit pieces, order, edit turn)
    else => {
      @order = none
      turn.log.push("the last order wasn't taken")
    }
  }
}

// The cutter is retired whatever its length, since a chipped one would spoil each piece in turn.
fn Station.watch_load(edit self, edit pieces: Pieces, status: Status, edit turn: Turn) {
  claim rules.keeps_seconds(old @magazine, @magazine)
  claim every other: Pocket {
    rules.cutter_in(@magazine, other).wear == rules.cutter_in(old @magazine, other).wear
  }

  claim if old @magazine.boot == status.boot {
    every piece: Text {
      pieces.suspects.has(piece)
        == ((old pieces).suspects.has(piece)
          or (rules.ordered_cut(old self) is some(open)
            and open.piece == piece
            and not open.is_void
            and rules.overloads(old self, status, open.tool.pocket)))
    }
  }

  edit order = @order else return
  :cut(cut) = copy order.task else return
  pocket = cut.tool.pocket

  // Until the meter moves, its load is that of an earlier cut.
  if not @magazine.has_new_seconds(status, pocket) { return }
  load = status.meter(pocket).load
  order.last_load = load
  if load > cut.tool.max_load {
    edit cutter = @magazine.cutter_to_edit(pocket)
    if cutter.fault is none { cutter.fault = :overloaded }
    turn.set_aside(edit pieces, cut, :overload)
  }
}

// Takes in the machine's word on the open order.
fn Station.follow(
  edit self,
  edit pieces: Pieces,
  order: Order,
  latest: OrderStatus,
  edit turn: Turn,
) {
  if latest.state is :running { return }
  @order = none
  match order.task {
    :cut(cut) => @end_cut(edit pieces, cut, sound_end(cut, order.is_swapping, latest), edit turn)
    :check(tool) => if latest.state is :done and latest.length_um is some(length_um) {
      @end_check(edit pieces, tool, length_um, order.is_inherited, edit turn)
    } else {
      turn.log.push("the length check of pocket {tool.pocket} gave no length")
    }
  }
}

// How far a cut got, if it ended as the keeper meant it to.
fn sound_end(cut: Cut, is_swapping: Bool, latest: OrderStatus) -> Seconds? {
  if latest.state is :done { return cut.to }
  reached = try latest.reached
  if is_swapping and latest.state is :stopped and cut.from <= reached <= cut.to {
    reached
  } else {
    none
  }
}

fn Station.end_cut(edit self, edit pieces: Pieces, cut: Cut, end: Seconds?, edit turn: Turn) {
  proved require @order is none

  @unchecked = cut.ended_at(end)
  if flaw(cut, end, @magazine.cutter(cut.tool.pocket)) is some(reason) {
    turn.set_aside(edit pieces, cut, reason)
  }
}

// Why the way that a cut ended makes its piece suspect, if it does.
pub fn flaw(cut: Cut, end: Seconds?, cutter: Cutter) -> Reason? {
  if end is none { return :stopped }
  if cut.operation.pass is :finishing and cutter.is_past_rated_life(cut.tool) {
    :outran_life
  } else {
    none
  }
}

// The machine no longer knows of the open order, which it may or may not have carried out.
fn Station.lose_track(edit self, edit pieces: Pieces, order: Order, edit turn: Turn) {
  @order = none
  :cut(cut) = order.task else return
  turn.set_aside(edit pieces, cut, :lost_track)
  @unchecked = cut.ended_at(none)  // Its cutter still has to be checked.
}

fn Station.end_check(
  edit self,
  edit pieces: Pieces,
  tool: Tool,
  length_um: Microns,
  is_inherited: Bool,
  edit turn: Turn,
) {
  proved require @order is none

  if @magazine.cutter_to_edit(tool.pocket).check_length(length_um, tool, turn.policy) {
    // The pocket may have been emptied since an earlier run's check. And the check after a cut is
    // of the tool that made it, which the plan may have changed since.
    if not is_inherited and turn.machine.tools.has(tool) { @just_checked = tool.pocket }
    cut = @unchecked.take() else return
    if cut.is_void { return }
    pieces.settle(cut, turn.machine, turn.now)
    if cut.to == cut.operation.seconds {
      is_done = pieces.finished_at(cut.piece, cut.operation.name) is not none
      outcome = if is_done { "is done" } else { "starts over, as the plan has changed" }
      turn.log.push("{cut.piece}: {cut.operation.name} {outcome}")
    }
  } else {
    turn.log.push("pocket {tool.pocket} failed its length check, at {length_um} um")
    cut = @unchecked.take() else return
    turn.set_aside(edit pieces, cut, :cutter_broke)
  }
}

fn Turn.set_aside(edit self, edit pieces: Pieces, cut: Cut, reason: Reason) {
  if cut.is_void { return }
  pieces.set_aside(cut.piece, cut.doubt(reason, @machine.name, @now))
  @log.push("{cut.piece} is suspect: {reason.description}")
}

fn Station.decide(edit self, pieces: Pieces, status: Status, edit turn: Turn) -> Decision {
  claim identical(@magazine, old @magazine)

  if @order is not none { return @supervise(pieces, status, edit turn) }

  // Nobody is watching an order that the keeper has no record of.
  if status.stop_for_running() is some(stop) { return :send(:stop(stop)) }

  task = @next_task(pieces, turn) else return :idle
  if not status.is_ready { return :wait }
  seconds_before = @magazine.cutter(task.tool().pocket).total_seconds
  @order = Order { ticket: status.ticket, task, seconds_before }
  @just_checked = none
  if task is :cut(cut) { turn.log.push(describe(cut)) }
  :send(request_for(task, status))
}

// Stops the running cut if it mustn't go on. That's repeated at each step, as a stop may be lost.
fn Station.supervise(edit self, pieces: Pieces, status: Status, edit turn: Turn) -> Decision {
  edit order = @order else return :wait
  :cut(cut) = copy order.task else return :wait
  stop = Decision.send(:stop(StopOrder { boot: status.boot, ticket: order.ticket }))
  cutter = @magazine.cutter(cut.tool.pocket)
  if must_abandon(cut, cutter, pieces) { return stop }

  // A cut is planned to end in time, so this only happens under a heavier load than planned.
  left = cutter.seconds_left(cut.tool, cut.operation.load, turn.policy)
  if cut.operation.pass is :finishing or left > 0 { return :wait }
  if not order.is_swapping {
    turn.log.push("pocket {cut.tool.pocket} is used up, so stopping it")
  }

  order.is_swapping = true
  stop
}

pub fn must_abandon(cut: Cut, cutter: Cutter, pieces: Pieces) -> Bool {
  cut.is_void or pieces.is_suspect(cut.piece) or cutter.fault is not none
}

// A cutter is measured after each cut, and before one unless that was the last thing done.
fn Station.next_task(self, pieces: Pieces, turn: Turn) -> Task? {
  if @unchecked is some(ended) { return :check(ended.tool) }
  scheduler = Scheduler { machine: turn.machine, policy: turn.policy, magazine: @magazine, pieces }
  cut = try scheduler.next_cut()
  if @just_checked == cut.tool.pocket { :cut(cut) } else { :check(cut.tool) }
}

fn request_for(task: Task, status: Status) -> Request {
  match task {
    :check(tool) =>
      :check(CheckOrder { boot: status.boot, ticket: status.ticket, pocket: tool.pocket })
    :cut(cut) => :cut(CutOrder {
      boot: status.boot,
      ticket: status.ticket,
      piece: cut.piece,
      operation: cut.operation.name,
      pocket: cut.tool.pocket,
      from: cut.from,
      to: cut.to,
    })
  }
}

fn describe(cut: Cut) -> Text {
  stretch = "{cut.from} to {cut.to} of {cut.operation.seconds} s"
  "{cut.piece}: cutting {cut.operation.name} with pocket {cut.tool.pocket}, from {stretch}"
}
