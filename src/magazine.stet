// One machine's cutters, and how its meters are charged to them.
//
// A meter gives a running total, and the reading is saved together with the wear that it caused. So
// a status that's lost is made up by the next, and one that's seen twice adds nothing.
import ./cutters { Cutter }
import ./pieces { Cut }
import ./plan { Load, Machine, Pocket }
import ./protocol { Meter, Status }
import ./rules

// A meter only gives its last load, which is believed for no more new seconds than this.
const max_watched_seconds = 60

// A pocket whose new seconds went unwatched, and the wear from each of them.
pub data Gap { pocket: Pocket, rate: cutters.Rate }

pub data Magazine { boot: Text? = none, cutters: Map<Pocket, Cutter> = Map() }

// A cutter that has no record yet is new.
pub fn Magazine.cutter(self, pocket: Pocket) -> Cutter { @cutters.get(pocket) else Cutter {} }

pub fn Magazine.cutter_to_edit(edit self, pocket: Pocket) -> edit Cutter {
  @cutters.get_or_insert(pocket, Cutter {})
}

// Whether this pocket has cut since the meters were last charged.
pub fn Magazine.has_new_seconds(self, status: Status, pocket: Pocket) -> Bool {
  claim result == (rules.new_seconds(self, status, pocket) > 0)

  @new_seconds(status, pocket) > 0
}

pub fn Magazine.new_seconds(self, status: Status, pocket: Pocket) -> Int {
  status.meter(pocket).seconds - if @boot == status.boot { @cutter(pocket).meter } else { 0 }
}

pub fn is_gap(new_seconds: Int) -> Bool { new_seconds > max_watched_seconds }

pub fn Magazine.has_cut(self, status: Status) -> Bool {
  status.meters.any(meter => @has_new_seconds(status, meter.pocket))
}

// For trying out a cut that the scheduler has chosen, on a copy of the magazine.
pub fn Magazine.add_planned_wear(edit self, cut: Cut) {
  rate = cutters.wear_rate(cut.tool, cut.operation.load)
  @cutter_to_edit(cut.tool.pocket).wear += (cut.to - cut.from) * rate
}

// If this fails, some cutters may have been charged, so the caller has to discard the magazine.
pub fn Magazine.charge(edit self, status: Status, machine: Machine, gap: Gap?) {
  claim if succeeds {
    every pocket: Pocket { rules.counts_once(old self, self, status, pocket) }
  }

  claim if succeeds {
    every pocket: Pocket {
      rules.cutter_in(self, pocket).wear
        == rules.cutter_in(old self, pocket).wear + wear_due(old self, status, machine, gap, pocket)
    }
  }

  claim every pocket: Pocket {
    rules.has_same_verdict(rules.cutter_in(old self, pocket), rules.cutter_in(self, pocket))
  }

  claim every pocket: Pocket {
    rules.cutter_in(self, pocket).total_seconds >= rules.cutter_in(old self, pocket).total_seconds
  }

  claim if rules.can_charge(old self, status, 1 << 55) { succeeds }

  has_restarted = @boot != status.boot
  for at, meter in status.meters {
    invariant @boot == old @boot
    invariant every pocket: Pocket {
      rules.cutter_in(self, pocket) == rules.cutter_in(old self, pocket)
    }

    invariant every seen in status.meters[..at] { @cutters.has(seen.pocket) }

    _ = @cutter_to_edit(meter.pocket)
  }

  spec uncharged = self
  for pocket, edit cutter in @cutters {
    invariant @boot == old @boot
    invariant every other: Pocket {
      if _rest.has(other) {
        rules.cutter_in(self, other) == rules.cutter_in(uncharged, other)
      } else {
        rules.is_charged(old self, rules.cutter_in(self, other), status, other)
          and rules.cutter_in(self, other).wear
            == rules.cutter_in(old self, other).wear
              + wear_due(old self, status, machine, gap, other)
      }
    }

    invariant every other: Pocket {
      rules.has_same_verdict(rules.cutter_in(old self, other), rules.cutter_in(self, other))
    }

    meter = status.meter(pocket)
    if has_restarted { cutter.meter = 0 }
    cutter.charge(meter.seconds, rate_of(meter, machine, gap))
  }

  @boot = status.boot
}

spec fn wear_due(
  before: Magazine,
  status: Status,
  machine: Machine,
  gap: Gap?,
  pocket: Pocket,
) -> Int {
  if gap is some(unwatched) and unwatched.pocket == pocket {
    rules.new_seconds(before, status, pocket) * unwatched.rate
  } else {
    rules.reported_wear(before, status, machine, pocket)
  }
}

fn rate_of(meter: Meter, machine: Machine, gap: Gap?) -> cutters.Rate {
  if gap is some(unwatched) and unwatched.pocket == meter.pocket { return unwatched.rate }
  watched_rate(machine, meter.pocket, meter.load)
}

// A pocket that isn't in the plan is charged too, in case it's added later.
pub fn watched_rate(machine: Machine, pocket: Pocket, load: Load) -> cutters.Rate {
  tool = machine.tool(pocket) else return cutters.wear_per_second
  cutters.wear_rate(tool, load)
}
