// Polls the machines for `replace` and `forecast` when no run is going, and takes in their
// statuses.
import tasks
import ./ledger { Ledger }
import ./link { Link }
import ./locks
import ./plan { Machine, Plan, Pocket }
import ./protocol { Status }
import ./rules
import ./station { Turn }

// This is for connecting and answering together.
const status_limit = 10s

type Refused {}

// Brings the records of all the machines up to date, unless a run is doing that. Returns the names
// of those that gave no acceptable status.
pub fn refresh(shop: Plan) -> List<Text> {
  // It never sends a cut, a check or a stop.
  claim before Link.send(_, request) { request is :poll }

  // During a run, it contacts no machine and saves nothing.
  claim before Link.open(_) { last locks.is_run_going returned false }
  claim before ledger.change(_, _) { last locks.is_run_going returned false }

  _lock = locks.hold_off_pollers()
  if locks.is_run_going() { return [] }
  unread = tasks.map(shop.machines, machine => {
    name: Text? = if refresh_one(shop, machine) { none } else { machine.name }
    name
  })

  unread.filter_map(name => name)
}

// The status is saved at once, since whoever is waiting for a silent machine may give up.
fn refresh_one(shop: Plan, machine: Machine) -> Bool {
  claim Link.send.calls.size <= 1
  claim before Link.open(opened) { opened == machine }

  status = poll_once(machine) else return false
  now = Clock.now()
  ledger.change((edit records) => {
    if not take_in(edit records, shop, machine, status, now) { fail Refused {} }
  }) catch Refused(_) {
    return false
  }

  true
}

pub fn poll_once(machine: Machine) -> Status? {
  tasks.limit_waits(status_limit, () => {
    var link = Link.open(machine)
    link.poll()
  }) catch _ {
    return none
  }
}

// Returns false, and changes nothing, if a run would have refused the status.
pub fn take_in(
  edit records: Ledger,
  shop: Plan,
  machine: Machine,
  status: Status,
  now: Moment,
) -> Bool {
  // No reported second is lost or doubled, or charged to another machine.
  claim if result {
    every pocket: Pocket {
      rules.counts_once(
        (old records).magazine(machine.name),
        records.magazine(machine.name),
        status,
        pocket,
      )
    }
  } else {
    identical(records, old records)
  }

  claim every other: Text {
    other == machine.name or identical(records.magazine(other), (old records).magazine(other))
  }

  var trial = copy records, turn = Turn { machine, policy: shop.policy, now }
  trial.take_up_plan_for(machine.name, shop, now)
  trial.observe(status, edit turn) catch _ { return false }
  records = trial
  true
}
