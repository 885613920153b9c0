// What the keeper and a machine say to each other. Each message is one line of JSON.
//
// Every status has a new ticket, and a machine takes an order only with its latest one. So a status
// settles what became of any earlier order: either the machine has taken it, or it never will.
import decimal
import json { Json }
import ./plan { Load, Microns, Pocket, Seconds }

pub const max_line_bytes = 1 << 20

// Only a poll is answered.
pub type Request = poll | cut(CutOrder) | check(CheckOrder) | stop(StopOrder)

// Runs an operation's program from one of its planned seconds to another.
pub data CutOrder {
  boot: Text,
  ticket: Int,
  piece: Text,
  operation: Text,
  pocket: Pocket,
  from: Seconds,
  to: Seconds,
}

pub data CheckOrder { boot: Text, ticket: Int, pocket: Pocket }

// Its ticket is that of the order to stop, so a late one can't stop the next.
pub data StopOrder { boot: Text, ticket: Int }

pub data Status {
  machine: Text,
  boot: Text,  // is new each time that the machine starts, and its meters begin again from 0
  ticket: Int,
  is_ready: Bool,
  meters: Meters,
  order: OrderStatus? = none,  // the last one that it took
  // No machine sends this. A backlog sets it on a status that stands for several, with no gap.
  is_merged: Bool = false,
}

// All the seconds cut from one pocket since the machine started, and the load in the last of them.
pub data Meter { pocket: Pocket, seconds: Seconds, load: Load }

pub type Meters = List<Meter> where has_distinct_pockets(it), "a pocket has two meters"

fn has_distinct_pockets(meters: [Meter]) -> Bool {
  Set.of(meters.map(meter => meter.pocket)).size == meters.size
}

// On the wire a load is any number from 0 up.
pub data WireMeter { pocket: Pocket, seconds: Seconds, load: json.Number }

pub WireMeter is Json

pub Meter is StandIn {
  rejection = "can't have a negative load"

  fn stand_in(self) -> WireMeter {
    WireMeter { pocket: @pocket, seconds: @seconds, load: json.Number.from_int(@load) }
  }

  fn from_stand_in(take sent: WireMeter) -> Meter? {
    Meter { pocket: sent.pocket, seconds: sent.seconds, load: try counted_load(sent.load) }
  }
}

// Rounds a fraction up, and counts anything over 1000 as 1000. It goes by the digits, since a float
// would lose a small fraction, and can't hold every number.
fn counted_load(number: json.Number) -> Load? {
  written = try decimal.split(number.source)
  (digits, power) = written.significant()
  if digits.is_empty() { return 0 }
  if written.is_negative { return none }
  whole_digits = digits.size + power
  if whole_digits <= 0 { return 1 }
  if whole_digits > 3 { return 1000 }
  whole = try digits.first_bytes(whole_digits).pad_end(whole_digits, '0').to_int()
  Load.of(if power < 0 { whole + 1 } else { whole })
}

// An order is `stopped` at the keeper's request, and has `failed` if anything else ended it early.
pub type OrderState = running | done | stopped | failed

pub data OrderStatus {
  ticket: Int,
  state: OrderState,
  reached: Seconds? = none,    // for a cut that was stopped
  length_um: Microns? = none,  // for a check that's done
}

pub Request is Json { tag = :member("type") }
pub Status is Json { skip is_merged }

// A machine may leave out a pocket that hasn't cut.
pub fn Status.meter(self, pocket: Pocket) -> Meter {
  @meters.first_where(meter => meter.pocket == pocket) else Meter { pocket, seconds: 0, load: 0 }
}

// What would stop the order that the machine is running, if there is one.
pub fn Status.stop_for_running(self) -> StopOrder? {
  order = try @order
  if order.state is :running { StopOrder { boot: @boot, ticket: order.ticket } } else { none }
}

expect json.encode(Request.poll) == `{"type":"poll"}`

expect json.encode(Request.check(CheckOrder { boot: "b", ticket: 7, pocket: 2 }))
  == `{"type":"check","boot":"b","ticket":7,"pocket":2}`

expect not json.decode<Status>(
  `{"machine":"m","boot":"b","ticket":1,"is_ready":true,"meters":[],"is_merged":true}`
).is_merged
