// Everything that the keeper remembers. It's one file, so each change is saved whole or not at all,
// and every change starts from that file, so other commands can be used while a run is going.
import io
import json { Json }
import ./pieces { Pieces }
import ./plan { Plan, Pocket, Seconds }
import ./protocol { Status }
import ./station { Decision, Station, Turn }

pub data Ledger {
  stations: Map<Text, Station> = Map(),  // by machine
  pieces: Pieces = Pieces.new(),
  troubles: Map<Text, Trouble> = Map(),  // by machine
}

pub Ledger is Json { is_saved = true }

// Why a machine can't be given work.
pub data Trouble { problem: Text, since: Moment }

pub data Damaged { reason: LogLine }

pub Damaged is Shown {
  fn text(self) -> LogLine { "records/ledger.json is damaged: {@reason}" }
}

pub fn Ledger.step(edit self, status: Status, edit turn: Turn) -> Decision {
  name = copy turn.machine.name
  edit tended = @stations.get_or_insert(name, Station {})
  decision = tended.step(edit @pieces, status, edit turn)
  if decision is :wait and tended.order is none {
    @note_trouble(name, "it isn't ready for orders", turn.now)
  } else {
    @troubles.swap_remove(name)
  }

  decision
}

pub fn Ledger.note_trouble(edit self, machine: Str, problem: Str, now: Moment) {
  @troubles[machine] = Trouble { problem, since: @troubles.get(machine)?.since else now }
}

// Returns the piece that this makes suspect, if any.
pub fn Ledger.replace_cutter(
  edit self,
  machine: Str,
  pocket: Pocket,
  used_seconds: Seconds,
  now: Moment,
) -> Text? {
  cut = try @stations.get_or_insert(machine, Station {}).replace_cutter(pocket, used_seconds)
  @pieces.set_aside(cut.piece, cut.doubt(:unchecked, machine, now))
  cut.piece
}

// If the plan has given a piece to another machine while its last cut was still open, that machine
// mustn't take the piece for sound.
pub fn Ledger.adopt(edit self, shop: Plan, now: Moment) {
  for name, edit tended in @stations {
    cut = tended.open_cut() else continue
    if shop.machines.any(machine => machine.name != name and machine.has_piece(cut.piece)) {
      @pieces.set_aside(cut.piece, cut.doubt(:moved, name, now))
      tended.abandon()
    }
  }
}

pub fn load() -> Ledger {
  decode(io.read("records/ledger.json") catch io.Error { reason: :missing, .. } {
    return Ledger {}
  })
}

// Nothing is saved if `apply` fails. `wait` is the time allowed for another command's change to
// end.
pub fn change<R, E>(wait: Duration = forever, apply: readonly fn(edit Ledger) -> R fails E) -> R {
  var answer: R? = none
  io.make_folders("records")
  io.update("records/ledger.json", wait: wait, contents => {
    var ledger = if contents is some(saved) { decode(saved) } else { Ledger {} }
    answer = apply(edit ledger)
    json.encode(ledger).into_bytes()
  })

  answer else panic("an update that succeeds has called its function")
}

fn decode(saved: [u8]) -> Ledger {
  json.decode_saved<Ledger>(saved) catch e { fail Damaged { reason: "{e}" } }
}
