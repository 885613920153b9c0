// The terms in which the claims state the shop's rules. They're written from SPEC.md and NOTES.md,
// whose numbers they go by, and use none of the code that they judge.
import ./cutters { Cutter }
import ./magazine { Magazine }
import ./pieces { Cut, Pieces }
import ./plan { Machine, Operation, Piece, Plan, Pocket, Policy, Tool }
import ./protocol { CutOrder, OrderStatus, Status }
import ./station { Decision, Order, Station }

// ---- What the ledger and a status say

pub spec fn cutter_in(magazine: Magazine, pocket: Pocket) -> Cutter {
  magazine.cutters.get(pocket) else Cutter {}
}

pub spec fn ordered_cut(station: Station) -> Cut? {
  if station.order?.task is some(:cut(cut)) { cut } else { none }
}

pub spec fn ordered_pocket(station: Station) -> Pocket? {
  match (try station.order).task {
    :cut(cut) => cut.tool.pocket
    :check(tool) => tool.pocket
  }
}

// The cut that has been ordered, and hasn't had its length check.
pub spec fn open_cut(station: Station) -> Cut? { ordered_cut(station) else station.unchecked }

pub spec fn reading(status: Status, pocket: Pocket) -> Int {
  status.meters.first_where(meter => meter.pocket == pocket)?.seconds else 0
}

pub spec fn reported_load(status: Status, pocket: Pocket) -> Int {
  status.meters.first_where(meter => meter.pocket == pocket)?.load else 0
}

// The seconds that this status is the first to report.
pub spec fn new_seconds(before: Magazine, status: Status, pocket: Pocket) -> Int {
  reading(status, pocket)
    - if before.boot == status.boot { cutter_in(before, pocket).meter } else { 0 }
}

// What the machine says of the station's order, if it still knows of it.
pub spec fn word_on_order(station: Station, status: Status) -> OrderStatus? {
  order = try station.order
  latest = try status.order
  if station.magazine.boot == status.boot and latest.ticket == order.ticket { latest } else { none }
}

pub spec fn is_running(station: Station, status: Status) -> Bool {
  word_on_order(station, status) is some(word) and word.state is :running
}

// The machine hasn't taken the cut that was ordered, and its ticket is too old for it to do so now.
pub spec fn was_never_cut(station: Station, status: Status) -> Bool {
  station.order is some(order)
    and order.task is :cut(_)
    and station.magazine.boot == status.boot
    and status.ticket > order.ticket
    and not (status.order is some(latest) and latest.ticket >= order.ticket)
}

// Where the ordered cut ended, if it ran to its end or was stopped for a swap.
pub spec fn sound_end(station: Station, status: Status) -> Int? {
  cut = try ordered_cut(station)
  word = try word_on_order(station, status)
  if word.state is :done { return cut.to }
  end = try word.reached
  is_swap = station.order is some(order) and order.is_swapping and word.state is :stopped
  if is_swap and cut.from <= end <= cut.to { end } else { none }
}

// The length that this status gives for a check that was ordered of this pocket.
pub spec fn measured_length(station: Station, status: Status, pocket: Pocket) -> Int? {
  some(:check(tool)) = station.order?.task else return none
  word = try word_on_order(station, status)
  length = try word.length_um
  if tool.pocket == pocket and word.state is :done { length } else { none }
}

// ---- Rule 1: a cut has the life that it needs

// The cutter is sound, and would still be within its rated life after cutting for this long at this
// load. Both sides are multiplied by the rated load, so nothing is rounded.
pub spec fn lasts(cutter: Cutter, tool: Tool, seconds: Int, load: Int) -> Bool {
  cutter.fault is none
    and load <= tool.max_load
    and cutter.wear * tool.rated_load + 100 * seconds * max(load, tool.rated_load)
      <= 100 * tool.life_seconds * tool.rated_load
}

// The cut is made by one of this machine's cutters, of the right kind, with the life for all of it.
// If it's a finishing pass, it's the whole pass.
pub spec fn has_fit_cutter(cut: Cut, machine: Machine, magazine: Magazine) -> Bool {
  machine.tools.has(cut.tool)
    and cut.tool.kind == cut.operation.kind
    and lasts(cutter_in(magazine, cut.tool.pocket), cut.tool, cut.to - cut.from, cut.operation.load)
    and (cut.operation.pass is :roughing or (cut.from == 0 and cut.to == cut.operation.seconds))
}

pub spec fn is_planned(cut: Cut, machine: Machine) -> Bool {
  any piece in machine.pieces {
    piece.name == cut.piece and piece.operations.has(cut.operation)
  }
}

pub spec fn is_safe(cut: Cut, machine: Machine, magazine: Magazine, pieces: Pieces) -> Bool {
  is_planned(cut, machine)
    and has_fit_cutter(cut, machine, magazine)
    and not pieces.suspects.has(cut.piece)
}

pub spec fn asks_for(order: CutOrder, cut: Cut) -> Bool {
  order.piece == cut.piece
    and order.operation == cut.operation.name
    and order.pocket == cut.tool.pocket
    and order.from == cut.from
    and order.to == cut.to
}

// The wear from a second at this load: in proportion above the rated load, and rounded up.
pub spec fn rate(tool: Tool, load: Int) -> Int {
  claim result * tool.rated_load >= 100 * max(load, tool.rated_load)
  claim (result - 1) * tool.rated_load < 100 * max(load, tool.rated_load)

  (100 * max(load, tool.rated_load) + tool.rated_load - 1) / tool.rated_load
}

// New seconds wear a cutter at the load that their meter gives, unless they went unwatched.
pub spec fn reported_wear(
  before: Magazine,
  status: Status,
  machine: Machine,
  pocket: Pocket,
) -> Int {
  seconds = new_seconds(before, status, pocket)
  tool = machine.tools.first_where(tool => tool.pocket == pocket) else return seconds * 100
  seconds * rate(tool, reported_load(status, pocket))
}

// Over a minute of the ordered cut has gone by since the last status that was heard.
pub spec fn is_unwatched(before: Station, status: Status, pocket: Pocket) -> Bool {
  ordered_cut(before) is some(cut)
    and cut.tool.pocket == pocket
    and before.magazine.boot == status.boot
    and new_seconds(before.magazine, status, pocket) > 60
    and not status.is_merged
}

// Those seconds are at the highest of the meter's load, the planned one and the last seen in the
// cut.
pub spec fn unwatched_rate(before: Station, status: Status, machine: Machine) -> Int {
  cut = ordered_cut(before) else return 0
  tool = machine.tools.first_where(tool => tool.pocket == cut.tool.pocket) else cut.tool
  load = max(reported_load(status, cut.tool.pocket), cut.operation.load)
  rate(tool, if before.order?.last_load is some(seen) { max(load, seen) } else { load })
}

// If the machine restarted in a cut, the rest of that cut wears its cutter at the planned load.
pub spec fn unreported_wear(before: Station, status: Status, pocket: Pocket) -> Int {
  order = before.order else return 0
  :cut(cut) = order.task else return 0
  if before.magazine.boot == status.boot or cut.tool.pocket != pocket { return 0 }
  reported = cutter_in(before.magazine, pocket).total_seconds - order.seconds_before
  max(cut.to - cut.from - reported, 0) * rate(cut.tool, cut.operation.load)
}

pub spec fn wears_exactly(
  before: Station,
  after: Station,
  status: Status,
  machine: Machine,
  pocket: Pocket,
) -> Bool {
  reported = if is_unwatched(before, status, pocket) {
    new_seconds(before.magazine, status, pocket) * unwatched_rate(before, status, machine)
  } else {
    reported_wear(before.magazine, status, machine, pocket)
  }

  cutter_in(after.magazine, pocket).wear
    == cutter_in(before.magazine, pocket).wear + reported + unreported_wear(before, status, pocket)
}

// A cut that goes as planned while nobody watches takes no more of its cutter than is recorded.
pub spec fn covers_unwatched_cut(
  before: Station,
  after: Station,
  status: Status,
  machine: Machine,
) -> Bool {
  cut = ordered_cut(before) else return true
  pocket = cut.tool.pocket
  tool = machine.tools.first_where(tool => tool.pocket == pocket) else cut.tool
  not is_unwatched(before, status, pocket)
    or cutter_in(after.magazine, pocket).wear - cutter_in(before.magazine, pocket).wear
      >= new_seconds(before.magazine, status, pocket) * rate(tool, cut.operation.load)
}

// The cutter is unfit, or another second would reach into its reserve.
pub spec fn is_used_up(cutter: Cutter, tool: Tool, load: Int, policy: Policy) -> Bool {
  cutter.fault is not none
    or load > tool.max_load
    or cutter.wear + rate(tool, load) > tool.life_seconds * (100 - policy.reserve_percent)
}

// ---- Rule 2: a suspect piece isn't cut

pub spec fn keeps_suspects(before: Pieces, after: Pieces) -> Bool {
  every piece, _ in before.suspects { after.suspects.has(piece) }
}

// Something has gone wrong with the open cut: its cutter failed the check or overloaded the motor,
// it ended early or in a way that isn't known, or it was a finishing pass that outran its cutter.
pub spec fn is_spoiled(
  before: Station,
  after: Station,
  status: Status,
  policy: Policy,
  cut: Cut,
) -> Bool {
  pocket = cut.tool.pocket
  if ordered_cut(before) is none { return fails_check(before, status, policy, pocket) }
  if overloads(before, status, pocket) { return true }
  if is_running(before, status) or was_never_cut(before, status) { return false }
  sound_end(before, status) is none
    or (cut.operation.pass is :finishing
      and cutter_in(after.magazine, pocket).wear > 100 * cut.tool.life_seconds)
}

pub spec fn spoils(
  before: Station,
  after: Station,
  status: Status,
  policy: Policy,
  piece: Str,
) -> Bool {
  open_cut(before) is some(cut)
    and cut.piece == piece
    and not cut.is_void
    and is_spoiled(before, after, status, policy, cut)
}

// Whether the order that the machine is running has to be stopped.
pub spec fn must_stop(station: Station, pieces: Pieces, policy: Policy) -> Bool {
  cut = ordered_cut(station) else return station.order is none
  cutter = cutter_in(station.magazine, cut.tool.pocket)
  cut.is_void
    or pieces.suspects.has(cut.piece)
    or cutter.fault is not none
    or (cut.operation.pass is :roughing
      and is_used_up(cutter, cut.tool, cut.operation.load, policy))
}

pub spec fn stops_when_it_must(
  after: Station,
  pieces: Pieces,
  status: Status,
  policy: Policy,
  decision: Decision,
) -> Bool {
  if status.order is some(latest) and latest.state is :running {
    if must_stop(after, pieces, policy) {
      decision is :send(:stop(stop)) and stop.boot == status.boot and stop.ticket == latest.ticket
    } else {
      decision is :wait
    }
  } else {
    decision is not :send(:stop(_))
  }
}

// An open cut is made void just if the plan gives its piece to another machine.
pub spec fn voids_moved_cut(
  before: Station,
  after: Station,
  name: Str,
  shop: Plan,
  pieces: Pieces,
) -> Bool {
  cut = open_cut(before) else return true
  if cut.is_void { return true }
  is_moved = any machine in shop.machines {
    machine.name != name and any piece in machine.pieces { piece.name == cut.piece }
  }

  open_cut(after)?.is_void == is_moved and (not is_moved or pieces.suspects.has(cut.piece))
}

// ---- Rule 3: each second is counted once

// The seconds from before the machine's present start.
pub spec fn earlier_seconds(magazine: Magazine, pocket: Pocket, boot: Str) -> Int {
  cutter = cutter_in(magazine, pocket)
  if magazine.boot == boot { cutter.total_seconds - cutter.meter } else { cutter.total_seconds }
}

// A pocket's total is its earlier seconds plus its present reading, whichever readings were seen in
// between. Each second that this adds is at least a second of wear.
pub spec fn is_charged(before: Magazine, now: Cutter, status: Status, pocket: Pocket) -> Bool {
  was = cutter_in(before, pocket)
  now.meter == reading(status, pocket)
    and now.total_seconds == earlier_seconds(before, pocket, status.boot) + reading(status, pocket)
    and now.total_seconds >= was.total_seconds
    and now.wear >= was.wear + 100 * (now.total_seconds - was.total_seconds)
}

pub spec fn counts_once(before: Magazine, after: Magazine, status: Status, pocket: Pocket) -> Bool {
  after.boot == status.boot and is_charged(before, cutter_in(after, pocket), status, pocket)
}

pub spec fn keeps_seconds(before: Magazine, after: Magazine) -> Bool {
  after.boot == before.boot and every pocket: Pocket {
    cutter_in(after, pocket).meter == cutter_in(before, pocket).meter
      and cutter_in(after, pocket).total_seconds == cutter_in(before, pocket).total_seconds
  }
}

// ---- Rule 4: each cut is checked, and a failed cutter is retired

pub spec fn is_near(a: Int, b: Int, tolerance: Int) -> Bool { -tolerance <= a - b <= tolerance }

// The probe found a cutter, whose length is near both the plan's and its own first.
pub spec fn passes_check(station: Station, status: Status, policy: Policy, pocket: Pocket) -> Bool {
  some(:check(tool)) = station.order?.task else return false
  length = measured_length(station, status, pocket) else return false
  first = cutter_in(station.magazine, pocket).first_length_um
  length > 0
    and is_near(length, tool.length_um, policy.setup_tolerance_um)
    and (if first is some(known) {
      is_near(length, known, policy.break_tolerance_um)
    } else {
      true
    })
}

pub spec fn fails_check(station: Station, status: Status, policy: Policy, pocket: Pocket) -> Bool {
  measured_length(station, status, pocket) is not none
    and not passes_check(station, status, policy, pocket)
}

pub spec fn overloads(station: Station, status: Status, pocket: Pocket) -> Bool {
  ordered_cut(station) is some(cut)
    and cut.tool.pocket == pocket
    and station.magazine.boot == status.boot
    and new_seconds(station.magazine, status, pocket) > 0
    and reported_load(status, pocket) > cut.tool.max_load
}

pub spec fn has_same_verdict(was: Cutter, now: Cutter) -> Bool {
  now.fault == was.fault and now.first_length_um == was.first_length_um
}

pub spec fn has_failed_check(cutter: Cutter) -> Bool {
  cutter.fault is some(:broken | :wrong_length)
}

// A cutter has a fault just if it had one or has earned one, and no overload hides a failed check.
// Its first length is never changed.
pub spec fn judges_cutter(
  before: Station,
  after: Station,
  status: Status,
  policy: Policy,
  pocket: Pocket,
) -> Bool {
  was = cutter_in(before.magazine, pocket)
  now = cutter_in(after.magazine, pocket)
  is_unsound = was.fault is not none
    or fails_check(before, status, policy, pocket)
    or overloads(before, status, pocket)
  is_first = was.first_length_um is none and passes_check(before, status, policy, pocket)
  (now.fault is not none) == is_unsound
    and has_failed_check(now)
      == (has_failed_check(was) or fails_check(before, status, policy, pocket))
    and now.first_length_um
      == if is_first { measured_length(before, status, pocket) } else { was.first_length_um }
}

// The cutter has passed a check that this run ordered, as the tool that the plan now gives, and the
// machine has neither restarted nor cut since.
pub spec fn is_measured(
  station: Station,
  status: Status,
  machine: Machine,
  policy: Policy,
  pocket: Pocket,
) -> Bool {
  is_as_planned = station.order?.task is some(:check(tool)) and machine.tools.has(tool)
  is_own = station.order is some(order) and not order.is_inherited
  (station.just_checked == pocket
      or (passes_check(station, status, policy, pocket) and is_as_planned and is_own))
    and station.magazine.boot == status.boot
    and every meter in status.meters { new_seconds(station.magazine, status, meter.pocket) <= 0 }
}

// No status could let a cutter cut, until another check has been ordered.
pub spec fn vouches_for_no_cutter(station: Station) -> Bool {
  every status: Status, machine: Machine, policy: Policy, pocket: Pocket {
    not is_measured(station, status, machine, policy, pocket)
  }
}

// An open cut stays open, with no other cut ordered and no rest, until its cutter is measured or it
// turns out not to have been made. And a cutter only cuts if it has just passed a check.
pub spec fn checks_between_cuts(
  before: Station,
  after: Station,
  status: Status,
  machine: Machine,
  policy: Policy,
  decision: Decision,
) -> Bool {
  if open_cut(before) is some(cut)
      and measured_length(before, status, cut.tool.pocket) is none
      and not was_never_cut(before, status) {
    if decision is :send(:cut(_)) | :idle or open_cut(after)?.tool != cut.tool { return false }
  }

  if decision is :send(:cut(next))
      and not is_measured(before, status, machine, policy, next.pocket) {
    return false
  }

  if after.just_checked is some(pocket) {
    is_measured(before, status, machine, policy, pocket)
  } else {
    true
  }
}

// The cutter of a cut that hasn't had its length check is on record just as it was.
pub spec fn keeps_unchecked_cutter(before: Station, after: Station) -> Bool {
  cut = open_cut(before) else return true
  cutter_in(after.magazine, cut.tool.pocket) == cutter_in(before.magazine, cut.tool.pocket)
}

// The pocket has a sound cutter with this much wear, yet to be measured. No other is changed.
pub spec fn fits_cutter(
  before: Station,
  after: Station,
  pocket: Pocket,
  used_seconds: Int,
) -> Bool {
  fitted = cutter_in(after.magazine, pocket)
  fitted.wear == 100 * used_seconds
    and fitted.fault is none
    and fitted.first_length_um is none
    and after.just_checked is none
    and not (after.order?.task is some(:check(tool)) and tool.pocket == pocket)
    and every other: Pocket {
      other == pocket or cutter_in(after.magazine, other) == cutter_in(before.magazine, other)
    }
}

// ---- Rule 5: no cut is repeated or forgotten

pub spec fn is_finished(pieces: Pieces, piece: Str, operation: Str) -> Bool {
  pieces.finished.get(piece) is some(operations) and operations.has(operation)
}

// How much of an unfinished operation counts as cut. No part of a finishing pass does.
pub spec fn reached(pieces: Pieces, piece: Str, operation: Operation) -> Int {
  partial = pieces.partial.get(piece) else return 0
  if partial.operation == operation and operation.pass is :roughing { partial.reached } else { 0 }
}

pub spec fn next_operation(pieces: Pieces, piece: Piece) -> Operation? {
  piece.operations.first_where(found => not is_finished(pieces, piece.name, found.name))
}

// The cut is of its piece's first unfinished operation, and goes on from just where that was left.
pub spec fn is_next(cut: Cut, machine: Machine, pieces: Pieces) -> Bool {
  not cut.is_void
    and cut.from == reached(pieces, cut.piece, cut.operation)
    and cut.from < cut.to <= cut.operation.seconds
    and any piece in machine.pieces {
      piece.name == cut.piece and next_operation(pieces, piece) == cut.operation
    }
}

pub spec fn keeps_progress(before: Pieces, after: Pieces) -> Bool {
  identical(after.finished, before.finished) and identical(after.partial, before.partial)
}

// The cut's operation has got to where the cut ended, and nothing else has moved on or back.
pub spec fn records(before: Pieces, after: Pieces, cut: Cut) -> Bool {
  is_whole = cut.to >= cut.operation.seconds
  has_own_progress = if after.partial.get(cut.piece) is some(partial) {
    not is_whole and partial.operation == cut.operation and partial.reached == cut.to
  } else {
    is_whole
  }

  has_own_progress
    and (every other: Text {
      other == cut.piece or after.partial.get(other) == before.partial.get(other)
    })
    and every piece: Text {
      every operation: Text {
        is_finished(after, piece, operation)
          == (is_finished(before, piece, operation)
            or (is_whole and piece == cut.piece and operation == cut.operation.name))
      }
    }
}

// The plan still has the cut's operation, but not as it was cut, or not as its piece's next.
pub spec fn is_outdated(cut: Cut, machine: Machine, pieces: Pieces) -> Bool {
  any piece in machine.pieces {
    piece.name == cut.piece
      and (any operation in piece.operations { operation.name == cut.operation.name })
      and next_operation(pieces, piece) != cut.operation
  }
}

// The cut is recorded, unless it's an operation's last and is outdated. That then starts over.
pub spec fn settles(before: Pieces, after: Pieces, cut: Cut, machine: Machine) -> Bool {
  if cut.to >= cut.operation.seconds and is_outdated(cut, machine, before) {
    identical(after.finished, before.finished)
      and after.partial.get(cut.piece) is none
      and every other: Text {
        other == cut.piece or after.partial.get(other) == before.partial.get(other)
      }
  } else {
    records(before, after, cut)
  }
}

// A cut counts as its cutter passes the check that follows it, and at no other time.
pub spec fn counts_checked_cut(
  station: Station,
  before: Pieces,
  after: Pieces,
  status: Status,
  machine: Machine,
  policy: Policy,
) -> Bool {
  if station.unchecked is some(cut)
      and not cut.is_void
      and passes_check(station, status, policy, cut.tool.pocket) {
    settles(before, after, cut, machine)
  } else {
    keeps_progress(before, after)
  }
}

// A cut that has ended waits for its check, as far as it's known to have got.
pub spec fn awaits_check(before: Station, after: Station, status: Status) -> Bool {
  if ordered_cut(before) is some(cut)
      and not is_running(before, status)
      and not was_never_cut(before, status) {
    after.unchecked is some(ended)
      and ended == Cut { ..cut, to: ended.to }
      and ended.to == (sound_end(before, status) else cut.from)
  } else if before.unchecked is some(cut)
      and measured_length(before, status, cut.tool.pocket) is none {
    after.unchecked == cut
  } else {
    after.unchecked is none
  }
}

// An order stays on record for as long as it runs, and no longer. So does a cut's latest load.
pub spec fn follows_order(before: Station, after: Station, status: Status) -> Bool {
  if before.order is some(was) and is_running(before, status) {
    after.order is some(now)
      and now == Order { ..was, is_swapping: now.is_swapping, last_load: now.last_load }
      and if was.task is :cut(cut) and new_seconds(before.magazine, status, cut.tool.pocket) > 0 {
        now.last_load is some(load) and load == reported_load(status, cut.tool.pocket)
      } else {
        now.last_load == was.last_load
      }
  } else {
    after.order is none
  }
}

// A new order is on record just as it's sent, with this status's ticket, and overwrites none that's
// running.
pub spec fn records_order(
  before: Station,
  after: Station,
  status: Status,
  decision: Decision,
) -> Bool {
  (boot, ticket, pocket) = match decision {
    :send(:cut(request)) => (request.boot, request.ticket, request.pocket)
    :send(:check(request)) => (request.boot, request.ticket, request.pocket)
    else => return follows_order(before, after, status)
  }

  order = after.order else return false
  is_as_sent = match order.task {
    :cut(cut) => decision is :send(:cut(request)) and asks_for(request, cut)
    :check(tool) => decision is :send(:check(_)) and tool.pocket == pocket
  }

  is_as_sent
    and boot == status.boot
    and ticket == status.ticket
    and order.ticket == ticket
    and order.seconds_before == cutter_in(after.magazine, pocket).total_seconds
    and not order.is_swapping
    and not order.is_inherited
    and order.last_load is none
    and status.is_ready
    and not is_running(before, status)
}

// The same order and cut are open, though the order may have been inherited, and the cut made void.
pub spec fn keeps_open_work(before: Station, after: Station) -> Bool {
  after.order?.ticket == before.order?.ticket
    and after.order?.seconds_before == before.order?.seconds_before
    and after.order?.last_load == before.order?.last_load
    and (before.order?.is_inherited != true or after.order?.is_inherited == true)
    and (after.just_checked is none or after.just_checked == before.just_checked)
    and (after.unchecked is none) == (before.unchecked is none)
    and if open_cut(before) is some(was) {
      open_cut(after) is some(now) and now == Cut { ..was, is_void: was.is_void or now.is_void }
    } else {
      open_cut(after) is none
    }
}

// ---- Rule 11: a restored cutter gets no life back

// The cutter has just the wear that it had, and is yet to be measured. Nothing else is changed.
pub spec fn restores_cutter(before: Station, after: Station, pocket: Pocket) -> Bool {
  was = cutter_in(before.magazine, pocket)
  cutter_in(after.magazine, pocket) == Cutter { ..was, fault: none, first_length_um: none }
    and after.just_checked
      == (if before.just_checked == pocket { none } else { before.just_checked })
    and after.order == before.order
    and after.unchecked == before.unchecked
    and every other: Pocket {
      other == pocket or cutter_in(after.magazine, other) == cutter_in(before.magazine, other)
    }
}

// ---- Rule 12: a finished operation was cut as the plan gives it

// Only a piece's next operation becomes finished, by a cut to its end of just what the plan gives.
pub spec fn finishes_as_planned(
  station: Station,
  before: Pieces,
  after: Pieces,
  machine: Machine,
) -> Bool {
  every piece in machine.pieces {
    every operation in piece.operations {
      is_finished(after, piece.name, operation.name)
          == is_finished(before, piece.name, operation.name)
        or (station.unchecked is some(cut)
          and cut.piece == piece.name
          and cut.operation.name == operation.name
          and cut.to >= cut.operation.seconds
          and next_operation(before, piece) == cut.operation)
    }
  }
}

// ---- The statuses that a step has to take

// It's this machine's, it's newer than its order, and no meter has run backward. Nor has any cutter
// had millions of years of use.
pub spec fn is_fair(station: Station, status: Status, machine: Machine) -> Bool {
  status.machine == machine.name
    and not (station.order is some(order)
      and station.magazine.boot == status.boot
      and status.ticket <= order.ticket)
    and can_charge(station.magazine, status, 1 << 54)
}

pub spec fn can_charge(magazine: Magazine, status: Status, limit: Int) -> Bool {
  every pocket: Pocket {
    new_seconds(magazine, status, pocket) >= 0
      and cutter_in(magazine, pocket).wear < limit
      and cutter_in(magazine, pocket).total_seconds < limit
  }
}
