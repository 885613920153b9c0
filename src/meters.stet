// Reads a machine's meters for a command that's used with no run going.
import tasks
import ./ledger { Ledger }
import ./link { Link }
import ./plan { Machine, Plan }
import ./protocol { Status }
import ./station { Turn }

// This is for connecting and answering together.
const status_limit = 10s

pub fn poll_once(machine: Machine) -> Status? {
  tasks.limit_waits(status_limit, () => {
    var link = Link.open(machine)
    link.poll()
  }) catch _ {
    return none
  }
}

// Returns false, and changes nothing, if a run would have refused the status.
pub fn take_in(
  edit records: Ledger,
  shop: Plan,
  machine: Machine,
  status: Status,
  now: Moment,
) -> Bool {
  var trial = copy records, turn = Turn { machine, policy: shop.policy, now }
  trial.adopt_for(machine.name, shop, now)
  trial.observe(status, edit turn) catch _ { return false }
  records = trial
  true
}
