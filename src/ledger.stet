// Everything that the keeper remembers. It's one file, so each change is saved whole or not at all,
// and every change starts from that file, so other commands can be used while a run is going.
import io
import json { Json }
import ./hold_ups { Cause, HoldUp, Signs }
import ./magazine { Magazine }
import ./pieces { Pieces }
import ./plan { Plan, Pocket, Policy, Seconds }
import ./promises { Intake }
import ./protocol { Status }
import ./rules
import ./station { Decision, Station, Turn, Unrestorable }

pub type Ledger {
  pub readonly stations: Map<Text, Station> = Map(),  // by machine
  pub readonly pieces: Pieces = Pieces.new(),
  pub readonly hold_ups: Map<Text, HoldUp> = Map(),  // by machine
}
  // Only a machine's status changes its seconds, or how far a piece has got.
  claim every method except [step, observe] {
    every name: Text {
      rules.keeps_seconds((old self).station(name).magazine, @station(name).magazine)
    }
  }

  claim every method except [step, observe] { rules.keeps_progress(old @pieces, @pieces) }

  // Nothing else changes a cutter's wear or fault, until it's replaced or restored.
  claim every method except [step, observe, replace_cutter, restore_cutter] {
    every name: Text {
      identical(@station(name).magazine, (old self).station(name).magazine)
    }
  }

  // Only a status or a new cutter forgets an order, or a cut that's owed its length check.
  claim every method except [step, observe, replace_cutter] {
    every name: Text {
      rules.keeps_open_work((old self).station(name), @station(name))
    }
  }

  // Nor does anything else change what that check will judge the cutter by.
  claim every method except [step, observe, replace_cutter] {
    every name: Text {
      rules.keeps_unchecked_cutter((old self).station(name), @station(name))
    }
  }

  claim every method except [clear] { rules.keeps_suspects(old @pieces, @pieces) }

pub Ledger is Json {
  is_saved = true
  hold_ups as "troubles"
}

pub data Damaged { reason: LogLine }

pub Damaged is Shown {
  fn text(self) -> LogLine { "records/ledger.json is damaged: {@reason}" }
}

pub fn Ledger.new() -> Ledger { Ledger {} }

pub fn Ledger.magazine(self, machine: Str) -> Magazine {
  @stations.get(machine)?.magazine else Magazine {}
}

// Just what it takes to tell whether this machine's order has to be stopped. It has no piece's
// progress, so no cut may be chosen from it.
pub fn Ledger.for_stopping(self, machine: Str) -> Ledger {
  var stations = Map<Text, Station>()
  if @stations.get(machine) is some(found) { stations[machine] = found }
  Ledger { stations, pieces: @pieces.suspects_only() }
}

// No change takes away a station or any of its seconds, so a ledger that lacks some of an earlier
// one's has been removed or replaced.
pub fn Ledger.has_lost(self, earlier: Ledger) -> Bool {
  earlier.stations.any((name, was) => {
    now = @stations.get(name) else return true
    was.magazine.cutters.any(
      (pocket, cutter) => now.magazine.cutter(pocket).total_seconds < cutter.total_seconds
    )
  })
}

spec fn Ledger.station(self, machine: Str) -> Station { @stations.get(machine) else Station.new() }

spec fn intake(before: Ledger, after: Ledger, status: Status, turn: Turn) -> Intake {
  name = turn.machine.name
  promises.intake(
    before.station(name),
    after.station(name),
    before.pieces,
    after.pieces,
    status,
    turn,
  )
}

// Rule 6: no other machine's cutters or orders are changed.
spec fn spares_others(before: Ledger, after: Ledger, machine: Str) -> Bool {
  every other: Text {
    other == machine or identical(after.stations.get(other), before.stations.get(other))
  }
}

// All that a run does with a status goes through here. promises.stet spells out its claims.
pub fn Ledger.step(edit self, status: Status, edit turn: Turn) -> Decision {
  spec machine = (old turn).machine

  // A fair status is never refused, and none can crash or hang the run that all the machines share.
  claim if rules.is_fair((old self).station(machine.name), status, machine) { succeeds }
  claim never panics
  claim terminates

  claim spares_others(old self, self, machine.name)
  claim if succeeds { intake(old self, self, status, old turn).charges_meters() }
  claim if succeeds { intake(old self, self, status, old turn).settles_order() }
  claim if succeeds { intake(old self, self, status, old turn).does_no_harm() }
  claim if succeeds {
    intake(old self, self, status, old turn).decides_safely(result)
  }

  claim if succeeds {
    cause = @hold_ups.get(machine.name)?.cause
    intake(old self, self, status, old turn).reports_standstill(result, cause)
  }

  name = copy turn.machine.name
  edit tended = @stations.get_or_insert(name, Station.new())
  signs = Signs(tended, status)
  is_overdue = turn.still_for >= Duration.from_seconds(turn.policy.stall_seconds)
  decision = tended.step(edit @pieces, status, edit turn)
  match signs.after_step(@hold_ups.get(name)?.cause, decision, is_overdue) {
    some(cause) => @hold_up(name, cause, turn.now)
    none => { @hold_ups.swap_remove(name) }
  }

  decision
}

// Takes in a status as a step does, but decides nothing. So it can end a machine's hold-up, but not
// begin one. The caller has to discard the ledger if this fails.
pub fn Ledger.observe(edit self, status: Status, edit turn: Turn) {
  spec machine = (old turn).machine

  claim if rules.is_fair((old self).station(machine.name), status, machine) { succeeds }
  claim spares_others(old self, self, machine.name)
  claim if succeeds { intake(old self, self, status, old turn).charges_meters() }
  claim if succeeds { intake(old self, self, status, old turn).settles_order() }
  claim if succeeds { intake(old self, self, status, old turn).does_no_harm() }
  claim if succeeds { intake(old self, self, status, old turn).orders_nothing() }

  name = copy turn.machine.name
  edit tended = @stations.get_or_insert(name, Station.new())
  signs = Signs(tended, status)
  tended.observe(edit @pieces, status, edit turn)
  if @hold_ups.get(name) is some(held) and signs.ends(held.cause) { @hold_ups.swap_remove(name) }
}

// A machine that's held up already keeps the time at which that began.
pub fn Ledger.hold_up(edit self, machine: Str, take cause: Cause, now: Moment) {
  @hold_ups[machine] = HoldUp { cause, since: @hold_ups.get(machine)?.since else now }
}

// Returns false if the piece wasn't suspect.
pub fn Ledger.clear(edit self, piece: Str) -> Bool {
  claim result == (old @pieces).suspects.has(piece)
  claim every name: Text {
    @pieces.suspects.has(name) == ((old @pieces).suspects.has(name) and name != piece)
  }

  @pieces.clear(piece)
}

// Returns the piece that this makes suspect, if any.
pub fn Ledger.replace_cutter(
  edit self,
  machine: Str,
  pocket: Pocket,
  used_seconds: Seconds,
  now: Moment,
) -> Text? {
  spec was = (old self).station(machine)

  claim rules.fits_cutter(was, @station(machine), pocket, used_seconds)
  claim every other: Text {
    other == machine or identical(@station(other), (old self).station(other))
  }

  // A cut that can no longer be checked leaves its piece suspect. Any other stays open.
  claim if rules.open_cut(was) is some(cut) and cut.tool.pocket == pocket {
    cut.is_void or @pieces.suspects.has(cut.piece)
  } else {
    rules.open_cut(@station(machine)) == rules.open_cut(was)
      and (rules.ordered_cut(was) is none or @station(machine).order == was.order)
  }

  // Replacing any other cutter makes no piece suspect.
  claim if rules.open_cut(was)?.tool.pocket != pocket { identical(@pieces, old @pieces) }

  cut = try @stations.get_or_insert(machine, Station.new()).replace_cutter(pocket, used_seconds)
  if cut.is_void { return none }
  @pieces.set_aside(cut.piece, cut.doubt(:unchecked, machine, now))
  cut.piece
}

pub fn Ledger.restore_cutter(edit self, machine: Str, pocket: Pocket) {
  spec was = (old self).station(machine)

  claim succeeds
    == (rules.cutter_in(was.magazine, pocket).fault == :overloaded
      and rules.ordered_pocket(was) != pocket
      and was.unchecked?.tool.pocket != pocket)
  claim if succeeds {
    rules.restores_cutter(was, @station(machine), pocket)
  } else {
    identical(self, old self)
  }

  claim every other: Text {
    other == machine or identical(@station(other), (old self).station(other))
  }

  claim identical(@pieces, old @pieces)

  // It never brings back a cutter that failed a check, or lets a cut go on that had to be stopped.
  claim if rules.has_failed_check(rules.cutter_in(was.magazine, pocket)) { fails }
  claim every policy: Policy {
    rules.must_stop(@station(machine), @pieces, policy) == rules.must_stop(was, @pieces, policy)
  }

  edit tended = @stations.get(machine) else fail Unrestorable.not_retired
  tended.restore_cutter(pocket)
}

// Brings the records into line with a plan that may have been edited. A run does this as it starts,
// and a forecast does it to a copy. No earlier check counts afterwards. If the plan has given a
// piece to another machine while its last cut was still open, that machine mustn't take it for
// sound.
pub fn Ledger.take_up_plan(edit self, shop: Plan, now: Moment) {
  // Just such cuts are made void, and their pieces are then suspect.
  claim every name: Text {
    rules.voids_moved_cut((old self).station(name), @station(name), name, shop, @pieces)
  }

  // No check that was passed under an earlier plan lets a cutter cut.
  claim every name: Text { @station(name).just_checked is none }

  // Nor does one that was ordered before now, whatever the machine goes on to say of it.
  claim every name: Text { rules.vouches_for_no_cutter(@station(name)) }

  for name, edit tended in @stations {
    invariant rules.keeps_suspects(old @pieces, @pieces)
      and rules.keeps_progress(old @pieces, @pieces)
    invariant every other: Text {
      if _rest.has(other) {
        identical(@station(other), (old self).station(other))
      } else {
        identical(@station(other).magazine, (old self).station(other).magazine)
          and @station(other).just_checked is none
          and rules.vouches_for_no_cutter(@station(other))
          and rules.keeps_open_work((old self).station(other), @station(other))
          and rules.voids_moved_cut(
            (old self).station(other),
            @station(other),
            other,
            shop,
            @pieces,
          )
      }
    }

    tended.take_up_plan(edit @pieces, name, shop, now)
  }
}

// The same, for the one machine that `replace` or `forecast` has polled. They save this.
pub fn Ledger.take_up_plan_for(edit self, machine: Str, shop: Plan, now: Moment) {
  claim rules.voids_moved_cut(
    (old self).station(machine),
    @station(machine),
    machine,
    shop,
    @pieces,
  )

  edit tended = @stations.get(machine) else return
  tended.take_up_plan(edit @pieces, machine, shop, now)
}

pub fn load() -> Ledger {
  decode(io.read("records/ledger.json") catch io.Error { reason: :missing, .. } {
    return Ledger {}
  })
}

// Nothing is saved if `apply` fails. `wait` is the time allowed for another command's change to
// end.
pub fn change<R, E>(wait: Duration = forever, apply: readonly fn(edit Ledger) -> R fails E) -> R {
  var answer: R? = none
  io.update("records/ledger.json", wait: wait, contents => {
    var ledger = if contents is some(saved) { decode(saved) } else { Ledger {} }
    answer = apply(edit ledger)
    json.encode(ledger).into_bytes()
  })

  answer else panic("an update that succeeds has called its function")
}

fn decode(saved: [u8]) -> Ledger {
  json.decode_saved<Ledger>(saved) catch e { fail Damaged { reason: "{e}" } }
}
