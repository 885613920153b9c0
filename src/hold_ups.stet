// Why a machine is getting no work done, and when that begins and ends. The report shows a hold-up,
// but no order depends on one.
import json { Json }
import ./protocol { Status }
import ./standstill { Activity }
import ./station { Decision, Station }

pub data HoldUp { cause: Cause, since: Moment }

pub HoldUp is Json { cause as "problem" }

pub type Cause =
  | not_ready
  | not_taken
  | no_length
  | cut_stands_still
  | check_stands_still
  | failure(message: Text)  // it's out of reach, or its status is refused or can't be saved

// A cause is saved as this text, so to reword one would make old ledgers read it as a failure.
pub Cause is Shown {
  fn text(self) -> Text {
    match self {
      :not_ready => "it isn't ready for orders"
      :not_taken => "it didn't take an order, and hasn't cut since"
      :no_length => "a length check gave no length, and it hasn't cut since"
      :cut_stands_still => "its cut is standing still"
      :check_stands_still => "its length check is standing still"
      :failure(message) => message
    }
  }
}

pub Cause is FromText {
  fn read(text: Str) -> Cause? {
    known = [Cause.not_ready, :not_taken, :no_length, :cut_stands_still, :check_stands_still]
    known.first_where(cause => cause.text() == text) else Cause.failure(text)
  }
}

// What a status shows, against the records from before it's taken in.
pub type Signs {
  is_ready: Bool,
  has_cut: Bool,       // with any pocket
  has_moved: Bool,     // the pocket of the ordered cut has new seconds
  running: Activity?,  // the open order, if it's running
  setback: Cause?,     // why the open order came to nothing, if it did
}

pub fn Signs.new(tended: Station, status: Status) -> Signs {
  Signs {
    is_ready: status.is_ready,
    has_cut: tended.magazine.has_cut(status),
    has_moved: tended.order?.task is some(:cut(cut))
      and tended.magazine.has_new_seconds(status, cut.tool.pocket),
    running: standstill.position(tended, status)?.activity,
    setback: setback(tended, status),
  }
}

fn setback(tended: Station, status: Status) -> Cause? {
  order = try tended.order
  if tended.magazine.boot != status.boot { return none }
  latest = status.order else return :not_taken
  if latest.ticket < order.ticket { return :not_taken }
  is_measured = latest.state is :done and latest.length_um is not none
  if order.task is :cut(_) or latest.state is :running or is_measured { none } else { :no_length }
}

// What holds the machine up after a run's step, if `was` did before it. Only a run begins a
// hold-up.
pub fn Signs.after_step(self, was: Cause?, decision: Decision, is_overdue: Bool) -> Cause? {
  if is_overdue and @running is some(activity) {
    return match activity {
      :cutting(_) => :cut_stands_still
      :checking => :check_stands_still
    }
  }

  match decision {
    :idle => return none
    :wait => if @running is none { return :not_ready }
    :send(_) => if @setback is not none { return @setback }
  }

  // A machine looks busy as it tries an order again, so a setback lasts until it cuts.
  if was is some(:not_taken | :no_length) and not @has_cut { was } else { none }
}

// Whether a status that's taken in between runs shows the hold-up to be over.
pub fn Signs.ends(self, cause: Cause) -> Bool {
  match cause {
    :not_ready => @is_ready
    :not_taken | :no_length => @has_cut
    :cut_stands_still => @running is not some(:cutting(_)) or @has_moved
    :check_stands_still => @running is not some(:checking)
    :failure(_) => true
  }
}
