// Records a new cutter. With no run going, nobody has been reading the machine's meters, so that's
// done first, and what they show is the old cutter's.
import ./between_runs
import ./ledger { Ledger }
import ./link { Link }
import ./locks
import ./plan { Machine, Plan, Pocket, Seconds }
import ./protocol { Status }
import ./rules

pub data Refit { shop: read Plan, machine: read Machine, pocket: Pocket, used_seconds: Seconds }

pub data Outcome {
  missed_meters: Bool,  // no run was going, and no acceptable status came
  spoiled: Text?,       // the piece whose cut can no longer be checked
}

pub fn Refit.perform(self) -> Outcome {
  // It sends one poll at most, and never a cut, a check or a stop.
  claim before Link.send(_, request) { request is :poll }
  claim Link.send.calls.size <= 1
  claim before Link.open(machine) { machine == @machine }

  _lock = locks.hold_off_pollers()
  is_run_going = locks.is_run_going()
  heard = if is_run_going { none } else { between_runs.poll_once(@machine) }
  now = Clock.now()
  outcome = ledger.change((edit records) => @record(edit records, heard, now))
  Outcome { ..outcome, missed_meters: outcome.missed_meters and not is_run_going }
}

fn Refit.record(self, edit records: Ledger, heard: Status?, now: Moment) -> Outcome {
  spec before = (old records).magazine(@machine.name)

  // Each second in the status is counted once, so none is left over for the new cutter. A status
  // that's refused counts for nothing.
  claim if heard is some(status) and not result.missed_meters {
    every pocket: Pocket {
      rules.new_seconds(records.magazine(@machine.name), status, pocket) == 0
        and rules.cutter_in(records.magazine(@machine.name), pocket).total_seconds
          == rules.earlier_seconds(before, pocket, status.boot) + rules.reading(status, pocket)
    }
  } else {
    result.missed_meters and rules.keeps_seconds(before, records.magazine(@machine.name))
  }

  claim rules.cutter_in(records.magazine(@machine.name), @pocket).wear == 100 * @used_seconds

  was_read =
    heard is some(status) and between_runs.take_in(edit records, @shop, @machine, status, now)
  spoiled = records.replace_cutter(@machine.name, @pocket, @used_seconds, now)
  Outcome { missed_meters: not was_read, spoiled }
}
