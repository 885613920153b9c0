// All that's promised of taking in a status and of deciding what to send, with each promise written
// once. The numbers are those of the rules in NOTES.md, and the terms are from rules.stet.
//
// The program relies on the claims of `Ledger.step` and `Ledger.observe`. Those on `Station` name
// the same promises, only to carry their proofs.
import ./hold_ups { Cause }
import ./pieces { Pieces }
import ./plan { Pocket }
import ./protocol { Status }
import ./rules
import ./station { Decision, Station, Turn }

// One machine's records, before and after a status was taken in.
pub spec data Intake {
  was: Station,
  now: Station,
  pieces_were: Pieces,
  pieces: Pieces,
  status: Status,
  turn: Turn,
}

pub spec fn intake(
  was: Station,
  now: Station,
  pieces_were: Pieces,
  pieces: Pieces,
  status: Status,
  turn: Turn,
) -> Intake {
  Intake { was, now, pieces_were, pieces, status, turn }
}

// ---- Of every status that's accepted, in a run or not

// Rules 1 and 3: no reported second is lost or doubled. Wear goes up by just what the new seconds
// cost at their load, or at a gap's, and by the rest of any cut that a restart has hidden.
pub spec fn Intake.charges_meters(self) -> Bool {
  every pocket: Pocket {
    rules.counts_once(@was.magazine, @now.magazine, @status, pocket)
      and rules.wears_exactly(@was, @now, @status, @turn.machine, pocket)
  }
}

pub spec fn Intake.settles_order(self) -> Bool {
  @sets_aside_spoiled_piece()
    and @retires_bad_cutters()
    and @vouches_rightly()
    and @counts_progress()
}

// Rule 2: a piece becomes suspect just when its cut goes wrong.
pub spec fn Intake.sets_aside_spoiled_piece(self) -> Bool {
  every piece: Text {
    @pieces.suspects.has(piece)
      == (@pieces_were.suspects.has(piece)
        or rules.spoils(@was, @now, @status, @turn.policy, piece))
  }
}

// Rule 4: a cutter that fails its check or overloads the motor gets a fault, which then stays.
pub spec fn Intake.retires_bad_cutters(self) -> Bool {
  every pocket: Pocket {
    rules.judges_cutter(@was, @now, @status, @turn.policy, pocket)
  }
}

// Rule 4: a cutter only counts as measured if it has just passed a check that this run ordered.
spec fn Intake.vouches_rightly(self) -> Bool {
  pocket = @now.just_checked else return true
  rules.is_measured(@was, @status, @turn.machine, @turn.policy, pocket)
}

// Rule 5: a cut that has ended waits for its check, and counts once its cutter has passed.
spec fn Intake.counts_progress(self) -> Bool {
  rules.awaits_check(@was, @now, @status)
    and rules.counts_checked_cut(@was, @pieces_were, @pieces, @status, @turn.machine, @turn.policy)
}

// Rules 1 and 12, as the harm that must never happen. However light its last second, an unwatched
// stretch of a cut costs at least what was planned. However the plan has been edited, nothing in it
// is called finished that wasn't cut as it says.
pub spec fn Intake.does_no_harm(self) -> Bool {
  rules.covers_unwatched_cut(@was, @now, @status, @turn.machine)
    and rules.finishes_as_planned(@was, @pieces_were, @pieces, @turn.machine)
}

// ---- If nothing is decided

// Rules 5 and 7: an order stays on record for as long as it runs, and no new one is recorded.
pub spec fn Intake.orders_nothing(self) -> Bool { rules.follows_order(@was, @now, @status) }

// ---- Of what a run's step decides

pub spec fn Intake.decides_safely(self, decision: Decision) -> Bool {
  @cuts_safely(decision)
    and @checks_between_cuts(decision)
    and @records_order(decision)
    and @stops_when_it_must(decision)
    and @stops_overload(decision)
}

// Rules 1, 2 and 5: a cut is never ordered on a suspect piece, or with a cutter that won't last for
// all of it, and it goes on from where its piece was left.
spec fn Intake.cuts_safely(self, decision: Decision) -> Bool {
  :send(:cut(request)) = decision else return true
  rules.ordered_cut(@now) is some(cut)
    and rules.asks_for(request, cut)
    and rules.is_safe(cut, @turn.machine, @now.magazine, @pieces)
    and rules.is_next(cut, @turn.machine, @pieces)
}

// Rule 4: no cut is ordered while the last is unchecked, or with a cutter that isn't measured.
spec fn Intake.checks_between_cuts(self, decision: Decision) -> Bool {
  rules.checks_between_cuts(@was, @now, @status, @turn.machine, @turn.policy, decision)
}

// Rule 5: an order is on record from when it's sent until the machine says what became of it.
spec fn Intake.records_order(self, decision: Decision) -> Bool {
  rules.records_order(@was, @now, @status, decision)
}

// Rule 2: a running cut is stopped just if its piece is suspect or moved, its cutter has a fault,
// or it's roughing with a cutter that's used up. So is an order that isn't on record.
spec fn Intake.stops_when_it_must(self, decision: Decision) -> Bool {
  rules.stops_when_it_must(@now, @pieces, @status, @turn.policy, decision)
}

// Rule 8: whatever else is so, an overload in a running cut stops it.
spec fn Intake.stops_overload(self, decision: Decision) -> Bool {
  cut = rules.ordered_cut(@was) else return true
  is_overloaded =
    rules.is_running(@was, @status) and rules.overloads(@was, @status, cut.tool.pocket)
  not is_overloaded or decision is :send(:stop(_))
}

// `cause` is what holds the machine up after the step.
pub spec fn Intake.reports_standstill(self, decision: Decision, cause: Cause?) -> Bool {
  is_overdue = @turn.still_for >= Duration.from_seconds(@turn.policy.stall_seconds)

  // A cut or a check is said to stand still just while it's running and overdue.
  is_still = is_overdue and rules.is_running(@was, @status)
  names_cut = (cause == :cut_stands_still) == (is_still and rules.ordered_cut(@was) is not none)
  names_check = (cause == :check_stands_still) == (is_still and @was.order?.task is some(:check(_)))

  // Whatever it's waiting for, a run never waits that long without giving a reason.
  gives_reason = cause is not none or not (is_overdue and decision is :wait)

  names_cut and names_check and gives_reason
}
