// Lets a scene play mill-1 itself, so that it can choose each status.
import json { Json }
import server/scenarios { HostProcess, close, listen_at, start_command, wait, write }
import ../main { with_shop }
import ../plan { Load, Pocket, Seconds }
import ../protocol { OrderStatus, WireMeter }
import ./shop { scripted_machine }

// ---- Statuses

// A status as it is on the wire, where it may have what the keeper would round or refuse.
pub data WireStatus {
  machine: Text = "mill-1",
  boot: Text = "a",
  ticket: Int,
  is_ready: Bool,
  meters: List<WireMeter>,
  order: OrderStatus?,
}

pub WireStatus is Json

pub fn WireStatus.line(self) -> Text { "{json.encode(self)}\n" }

pub fn status(ticket: Int, order: OrderStatus?, meters: [WireMeter]) -> WireStatus {
  WireStatus { ticket, is_ready: order?.state != :running, meters, order }
}

pub fn meter(seconds: Seconds, load: Load = 40, pocket: Pocket = 1) -> WireMeter {
  WireMeter { pocket, seconds, load: json.Number.from_int(load) }
}

pub fn passed_check(ticket: Int) -> OrderStatus {
  OrderStatus { ticket, state: :done, length_um: 75_000 }
}

pub const cut_runs = OrderStatus { ticket: 2, state: :running }
pub const cut_is_done = OrderStatus { ticket: 2, state: :done }
pub const check_runs = OrderStatus { ticket: 3, state: :running }  // the one after that cut

// ---- Answering the keeper

pub const stop = `"type":"stop"`
pub const poll = `{"type":"poll"}` + "\n"

// Answers a poll, and returns what the keeper sends within the limit.
pub fn send(sent: WireStatus, limit: Duration = 1s) -> Text {
  write("mill", sent.line(), limit).map(reply => reply.body).join("")
}

// Answers a poll with pocket 1's meter and hangs up. Returns what the keeper sent before its next.
pub fn answer(
  ticket: Int,
  order: OrderStatus?,
  seconds: Seconds,
  load: Load,
  limit: Duration = 1s,
) -> Text {
  requests = send(status(ticket, order, [meter(seconds, load)]), limit)
  hang_up()
  requests
}

pub fn hang_up() {
  listen_at("mill", 7001)
  wait(5s)  // The keeper pauses before it connects again.
}

// Answers each poll with the same status for this long, and expects no stop.
pub fn keep_answering(sent: WireStatus, duration: Duration, poll_time: Duration = 2s) {
  end = Clock.monotonic() + duration
  while Clock.monotonic() < end {
    expect not send(sent, 100ms).contains(stop)
    wait(poll_time)
  }
}

// ---- A run in its first cut

// The test plays mill-1 itself, so that it can choose each status. The keeper has just ordered the
// first 60 s cut of core, with pocket 1 and ticket 2.
pub fn in_a_scripted_cut(scene: fn(HostProcess)) {
  with_shop([scripted_machine()], () => scene(start_scripted_cut()))
}

pub fn start_scripted_cut() -> HostProcess {
  listen_at("mill", 7001)
  keeper = start_command("run")
  expect answer(1, none, 0, 0).contains(`"type":"check"`)
  expect answer(2, passed_check(1), 0, 0).contains(`"type":"cut"`)
  keeper
}

pub fn end_scripted_run(keeper: HostProcess) {
  keeper.signal(:int)
  expect keeper.wait_for_exit(1s) == 0
  close("mill")  // The run's last connection may still be waiting to be accepted.
  listen_at("mill", 7001)
}
