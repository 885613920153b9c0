// Supervises one machine: takes in its status, and decides what to tell it next.
import ./magazine { Magazine }
import ./pieces { Cut, Doubt, Pieces, Reason }
import ./plan { Machine, Microns, Pocket, Policy, Tool }
import ./protocol { CheckOrder, CutOrder, OrderStatus, Request, Status, StopOrder }
import ./scheduler { Scheduler }

pub data Station {
  magazine: Magazine = Magazine {},
  order: Order? = none,          // was saved before it was sent, and hasn't been seen to end
  unchecked: Cut? = none,        // has ended, and doesn't count until its cutter is measured
  just_checked: Pocket? = none,  // passed its length check, and nothing has cut since
}

pub data Order { ticket: Int, task: Task }
pub type Task = cut(Cut) | check(Tool)

// The setting for one step, and what it has to tell the operator.
pub data Turn { machine: read Machine, policy: Policy, now: Moment, log: List<Text> = [] }

// A machine is `idle` if there's nothing left that it can do.
pub type Decision = send(Request) | wait | idle

pub table BadStatus | message: LogLine {
  wrong_machine     | "another machine answered at its address"
  stale             | "its status is older than its last order"
}

// The caller has to save the result before it sends anything, and to discard it if this fails.
pub fn Station.step(edit self, edit pieces: Pieces, status: Status, edit turn: Turn) -> Decision {
  @observe(edit pieces, status, edit turn)
  @decide(pieces, status, edit turn)
}

fn Station.observe(edit self, edit pieces: Pieces, status: Status, edit turn: Turn) {
  if status.machine != turn.machine.name { fail BadStatus.wrong_machine }
  has_restarted = @magazine.boot != status.boot
  if not has_restarted and @order is some(order) and status.ticket <= order.ticket {
    fail BadStatus.stale
  }

  if has_restarted or status.meters.any(meter => @magazine.has_new_seconds(status, meter.pocket)) {
    @just_checked = none
  }

  @magazine.charge(status, turn.machine)
  order = copy @order else return
  if has_restarted { return @lose_track(edit pieces, order, edit turn) }
  match status.order {
    some(latest) if latest.ticket == order.ticket => @follow(edit pieces, order, latest, edit turn)
    some(latest) if latest.ticket > order.ticket => @lose_track(edit pieces, order, edit turn)
    else => {
      @order = none
      turn.log.push("the last order wasn't taken")
    }
  }
}

// Takes in the machine's word on the open order.
fn Station.follow(
  edit self,
  edit pieces: Pieces,
  order: Order,
  latest: OrderStatus,
  edit turn: Turn,
) {
  if latest.state is :running { return }
  @order = none
  match order.task {
    :cut(cut) if latest.state is :done => @unchecked = cut
    :cut(cut) => @spoil(edit pieces, cut, :stopped, edit turn)
    :check(tool) => if latest.state is :done and latest.length_um is some(length_um) {
      @end_check(edit pieces, tool, length_um, edit turn)
    } else {
      turn.log.push("the length check of pocket {tool.pocket} gave no length")
    }
  }
}

// The machine no longer knows of the open order, which it may or may not have carried out.
fn Station.lose_track(edit self, edit pieces: Pieces, order: Order, edit turn: Turn) {
  @order = none
  if order.task is :cut(cut) { @spoil(edit pieces, cut, :lost_track, edit turn) }
}

// None of this cut counts, though its cutter still has to be checked.
fn Station.spoil(edit self, edit pieces: Pieces, cut: Cut, reason: Reason, edit turn: Turn) {
  turn.set_aside(edit pieces, cut, reason)
  @unchecked = Cut { ..cut, to: cut.from }
}

fn Station.end_check(
  edit self,
  edit pieces: Pieces,
  tool: Tool,
  length_um: Microns,
  edit turn: Turn,
) {
  if @magazine.cutter_to_edit(tool.pocket).check_length(length_um, tool, turn.policy) {
    @just_checked = tool.pocket
    cut = @unchecked.take() else return
    pieces.record(cut, turn.now)
    if cut.to == cut.operation.seconds {
      turn.log.push("{cut.piece}: {cut.operation.name} is done")
    }
  } else {
    turn.log.push("pocket {tool.pocket} failed its length check, at {length_um} um")
    cut = @unchecked.take() else return
    turn.set_aside(edit pieces, cut, :cutter_broke)
  }
}

fn Turn.set_aside(edit self, edit pieces: Pieces, cut: Cut, reason: Reason) {
  doubt = Doubt {
    reason,
    machine: @machine.name,
    operation: cut.operation.name,
    pocket: cut.tool.pocket,
    at: @now,
  }

  pieces.set_aside(cut.piece, doubt)
  @log.push("{cut.piece} is suspect: {reason.description}")
}

fn Station.decide(edit self, pieces: Pieces, status: Status, edit turn: Turn) -> Decision {
  if @order is not none { return :wait }

  // Nobody is watching an order that the keeper has no record of.
  if status.order is some(unknown) and unknown.state is :running {
    return :send(:stop(StopOrder { boot: status.boot, ticket: unknown.ticket }))
  }

  task = @next_task(pieces, turn) else return :idle
  if not status.is_ready { return :wait }
  @order = Order { ticket: status.ticket, task }
  @just_checked = none
  if task is :cut(cut) { turn.log.push(describe(cut)) }
  :send(request_for(task, status))
}

// A cutter is measured after each cut, and before one unless that was the last thing done.
fn Station.next_task(self, pieces: Pieces, turn: Turn) -> Task? {
  if @unchecked is some(ended) { return :check(ended.tool) }
  scheduler = Scheduler { machine: turn.machine, policy: turn.policy, magazine: @magazine, pieces }
  cut = try scheduler.next_cut()
  if @just_checked == cut.tool.pocket { :cut(cut) } else { :check(cut.tool) }
}

fn request_for(task: Task, status: Status) -> Request {
  match task {
    :check(tool) =>
      :check(CheckOrder { boot: status.boot, ticket: status.ticket, pocket: tool.pocket })
    :cut(cut) => :cut(CutOrder {
      boot: status.boot,
      ticket: status.ticket,
      piece: cut.piece,
      operation: cut.operation.name,
      pocket: cut.tool.pocket,
      from: cut.from,
      to: cut.to,
    })
  }
}

fn describe(cut: Cut) -> Text {
  stretch = "{cut.from} to {cut.to} of {cut.operation.seconds} s"
  "{cut.piece}: cutting {cut.operation.name} with pocket {cut.tool.pocket}, from {stretch}"
}
