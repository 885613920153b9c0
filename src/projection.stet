// Plays a machine's night on a copy of its records. It's the night that a run would have if the
// machine were always ready, each cut went as planned, and each check passed at once.
import ./ledger { Ledger }
import ./magazine { Magazine }
import ./outlook { Outlook }
import ./pieces { Cut, Pieces }
import ./plan { Machine, Plan, Pocket, Policy, Tool }
import ./rules
import ./scheduler { Scheduler }
import ./station { Station }

// The length of a night.
pub type Hours = Int where 1 <= it <= 168

// Its times are in seconds from now.
pub data TimedCut { cut: Cut, start: Int, end: Int }

pub type Projection {
  pub readonly machine: read Machine,
  pub readonly policy: Policy,
  hours: Hours?,
  pub readonly busy_pocket: Pocket?,  // its cut is under way now, or awaits its length check
  pub readonly magazine: Magazine,
  pub readonly pieces: Pieces,
  pub readonly cuts: List<TimedCut> = [],
}

// Each machine as a run of this plan would have it, once any open cut had been seen through.
pub fn begin(shop: Plan, take records: Ledger, hours: Hours?) -> List<Projection> {
  records.take_up_plan(shop, Moment.epoch())
  var nights = List<Projection>()
  for machine in shop.machines { nights.push(begin_at(machine, shop.policy, records, hours)) }
  nights
}

fn begin_at(machine: Machine, policy: Policy, records: Ledger, hours: Hours?) -> Projection {
  from machine

  claim if succeeds {
    result.busy_pocket
      == rules.open_cut(records.stations.get(machine.name) else Station.new())?.tool.pocket
  }

  tended = records.stations.get(machine.name) else Station.new()
  open_cut = tended.open_cut()
  var ahead = Outlook(machine, policy, tended, records.pieces)
  seconds = ahead.end_as_a_run_would(tended)
  var night = Projection {
    machine,
    policy,
    hours,
    busy_pocket: open_cut?.tool.pocket,
    magazine: take ahead.magazine,
    pieces: take ahead.pieces,
  }

  if open_cut is some(cut) and seconds > 0 { night.list(cut, seconds) }
  night
}

pub fn Projection.with_new(self, tools: [Tool]) -> Projection {
  claim has_new(@magazine, result.magazine, tools)

  var night = copy self
  for at, tool in tools {
    invariant has_new(@magazine, night.magazine, tools[..at])

    night.magazine.cutter_to_edit(tool.pocket).replace(0)
  }

  night
}

// Just these cutters have been replaced.
spec fn has_new(before: Magazine, after: Magazine, tools: [Tool]) -> Bool {
  every pocket: Pocket {
    cutter = rules.cutter_in(after, pocket)
    if tools.any(tool => tool.pocket == pocket) {
      cutter.wear == 0 and cutter.fault is none
    } else {
      cutter == rules.cutter_in(before, pocket)
    }
  }
}

// The same night, once the machine has nothing more to cut or the hours are up.
pub fn Projection.played(take self) -> Projection {
  var night = self
  while not night.is_over() {
    cut = night.scheduler().next_cut() else break
    night.magazine.add_planned_wear(cut)
    night.pieces.record(cut, Moment.epoch())
    night.list(cut, cut.to - cut.from)
  }

  night
}

// The sum of its cuts, up to the length of the night.
pub fn Projection.cutting_seconds(self) -> Int {
  if @hours is some(hours) { min(@elapsed(), hours * 3600) } else { @elapsed() }
}

pub fn Projection.scheduler(self) -> Scheduler {
  Scheduler { machine: @machine, policy: @policy, magazine: @magazine, pieces: @pieces }
}

fn Projection.list(edit self, take cut: Cut, seconds: Int) {
  start = @elapsed()
  @cuts.push(TimedCut { cut, start, end: start + seconds })
}

fn Projection.elapsed(self) -> Int { @cuts.last()?.end else 0 }

fn Projection.is_over(self) -> Bool { @hours is some(hours) and @elapsed() >= hours * 3600 }
