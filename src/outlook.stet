// Supposes that a machine's open cut has ended, for the report and the forecast. None of this has
// happened, so it's worked out on copies of the cutters and the pieces, and is never saved.
//
// The two suppose different things, and so can disagree about what's short afterwards.
// - The report says where things stand, and takes the order at its word: the cut goes to its
//   planned end, even with a cutter that a heavy load has left too worn for that.
// - The forecast has to list just the cuts that a run would make (rule 9), so the cut ends where a
//   run would stop it or swap its cutter, and a spare may be used for the rest.
import ./magazine { Magazine }
import ./pieces { Cut, Pieces }
import ./plan { Machine, Policy, Seconds }
import ./scheduler { Scheduler }
import ./station { Order, Station }

// What a machine has to work with.
pub data Outlook { machine: read Machine, policy: Policy, magazine: Magazine, pieces: Pieces }

// It starts as the records are now.
pub fn Outlook.new(machine: Machine, policy: Policy, tended: Station, pieces: Pieces) -> Outlook {
  from machine

  Outlook { machine, policy, magazine: tended.magazine, pieces: pieces.for_scheduling(machine) }
}

pub fn Outlook.scheduler(self) -> Scheduler {
  Scheduler { machine: @machine, policy: @policy, magazine: @magazine, pieces: @pieces }
}

// For the report: the open cut is made as it was ordered, and counts unless its piece is suspect.
pub fn Outlook.end_as_ordered(edit self, tended: Station) {
  if tended.order is some(order) { order.charge_rest(edit @magazine) }
  if tended.open_cut() is some(cut) and not @pieces.is_suspect(cut.piece) { @pass_check(cut) }
}

// For the forecast: the open cut goes on at its planned load for as long as a run would let it, and
// its cutter then passes its check. Returns the seconds that it still had to cut.
pub fn Outlook.end_as_a_run_would(edit self, tended: Station) -> Seconds {
  if tended.order is some(order) and order.task is :cut(cut) { return @end_ordered_cut(order, cut) }
  if tended.unchecked is some(cut) { @pass_check(cut) }
  0
}

fn Outlook.end_ordered_cut(edit self, order: Order, cut: Cut) -> Seconds {
  cutter = @magazine.cutter(cut.tool.pocket)
  reached = min(cut.from + cutter.total_seconds - order.seconds_before, cut.to)
  is_abandoned = station.must_abandon(cut, cutter, @pieces)
  seconds = if is_abandoned { 0 } else { @cut_on(cut, cut.to - reached) }
  end: Seconds? = if is_abandoned and not order.is_swapping { none } else { reached + seconds }
  if not cut.is_void and station.flaw(cut, end, @magazine.cutter(cut.tool.pocket)) is some(reason) {
    @pieces.set_aside(cut.piece, cut.doubt(reason, @machine.name, Moment.epoch()))
  }

  @pass_check(cut.ended_at(end))
  seconds
}

// Wears the cutter by the rest of its cut, or until it's swapped, and returns how long that took.
fn Outlook.cut_on(edit self, cut: Cut, rest: Seconds) -> Seconds {
  rate = magazine.watched_rate(@machine, cut.tool.pocket, cut.operation.load)
  edit cutter = @magazine.cutter_to_edit(cut.tool.pocket)
  seconds = match cut.operation.pass {
    :finishing => rest
    :roughing => min(rest, cutter.seconds_until_swap(cut.tool, cut.operation.load, @policy, rate))
  }

  cutter.add_wear(seconds, rate)
  seconds
}

fn Outlook.pass_check(edit self, cut: Cut) {
  if not cut.is_void { @pieces.settle(cut, @machine, Moment.epoch()) }
}
