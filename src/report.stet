// The morning report.
import unicode
import zone { Zone }
import ./cutters { Cutter }
import ./ledger { Ledger }
import ./magazine { Magazine }
import ./outlook { Outlook }
import ./pieces { Pieces }
import ./plan { Machine, Operation, Piece, Plan, Tool }
import ./scheduler { Scheduler }
import ./station { Station }

pub type Row = List<Text>
type Report { shop: read Plan, ledger: read Ledger, zone: read Zone }

pub fn text(shop: Plan, ledger: Ledger, zone: Zone) -> Text {
  report = Report { shop, ledger, zone }
  sections = [
    section("Finished operations", report.finished_operations()),
    section("Suspect pieces", report.suspect_pieces()),
    section(
      "Tools to replace",
      shop.machines.flat_map(machine => report.tools_to_replace(machine)),
    ),
    section("Unfinished work", shop.machines.flat_map(machine => report.unfinished_work(machine))),
    section("Machines", shop.machines.map(machine => report.machine_row(machine))),
  ]

  sections.join("\n")
}

pub fn section(title: Str, rows: [Row]) -> Text {
  if rows.is_empty() { return "{title}\n  none\n" }
  var text = "{title}\n"
  for line in unicode.format_table(rows, []).lines() { text.add("  {line}\n") }
  text
}

fn Report.finished_operations(self) -> List<Row> {
  var finished = List<(Moment, Row)>()
  for machine in @shop.machines {
    for piece in machine.pieces {
      for operation in piece.operations {
        at = @ledger.pieces.finished_at(piece.name, operation.name) else continue
        var row: Row = [local_time(at, @zone), machine.name, piece.name, operation.name]
        if @ledger.pieces.is_suspect(piece.name) { row.push("(suspect)") }
        finished.push((at, row))
      }
    }
  }

  finished.sorted_by(((at, _)) => at).map(((_, row)) => row)
}

// These are listed even if they've been taken out of the plan.
fn Report.suspect_pieces(self) -> List<Row> {
  var rows = List<Row>()
  for piece, doubts in @ledger.pieces.suspects {
    for doubt in doubts {
      place = "{doubt.operation} with pocket {doubt.pocket}"
      rows.push([
        local_time(doubt.at, @zone),
        doubt.machine,
        piece,
        place,
        doubt.reason.description,
      ])
    }
  }

  rows
}

fn Report.tools_to_replace(self, machine: Machine) -> List<Row> {
  magazine = @ledger.magazine(machine.name)
  ahead = @outlook(machine)
  machine.tools.filter_map(tool => {
    reason = try @reason_to_replace(tool, magazine.cutter(tool.pocket), ahead)
    row: Row = [machine.name, "pocket {tool.pocket}", tool.kind, reason]
    row
  })
}

fn Report.reason_to_replace(self, tool: Tool, cutter: Cutter, ahead: Outlook) -> Text? {
  if cutter.fault is some(fault) { return fault.description }

  // Another new one would be no better.
  if cutter.wear == 0 { return none }
  if cutter.is_worn_out(tool, @shop.policy) { return "worn out" }
  for piece in ahead.machine.pieces {
    operation = shortage(ahead.scheduler(), piece, tool.kind) else continue
    left = cutter.seconds_left(tool, tool.rated_load, @shop.policy)
    return "has {duration(left)} left, and {piece.name} is short of this kind for {operation.name}"
  }

  none
}

fn Report.unfinished_work(self, machine: Machine) -> List<Row> {
  ahead = @outlook(machine)
  open_piece = @ledger.stations.get(machine.name)?.open_cut()?.piece
  unfinished_work(ahead.scheduler(), @ledger.pieces, open_piece)
}

// `ahead` is the machine once any open cut has ended as planned.
pub fn unfinished_work(ahead: Scheduler, pieces: Pieces, open_piece: Text?) -> List<Row> {
  ahead.machine.pieces.filter_map(piece => {
    remaining = pieces.remaining(piece)
    if remaining.is_empty() { return none }
    names = remaining.map(operation => operation.name).join(", ")
    var row: Row = [ahead.machine.name, piece.name, names]
    if pieces.is_suspect(piece.name) {
      row.push("waits to be cleared")
    } else if open_piece == piece.name {
      row.push("has a cut whose length check is still to come")
    } else if ahead.obstacle(piece) is some(operation) {
      row.push("needs a {operation.kind} cutter that can do {operation.name}")
    }

    row
  })
}

fn Report.machine_row(self, machine: Machine) -> Row {
  seconds = @ledger.magazine(machine.name).cutters.values().sum(cutter => cutter.total_seconds)
  var row: Row = [machine.name, "{duration(seconds)} of cutting in all"]
  if hold_up_note(@ledger, machine.name, @zone) is some(note) { row.push(note) }
  row
}

pub fn hold_up_note(ledger: Ledger, machine: Str, zone: Zone) -> Text? {
  held = try ledger.hold_ups.get(machine)
  "held up since {local_time(held.since, zone)}: {held.cause.text()}"
}

// What a machine will have to work with, once its open cut has ended as planned.
fn Report.outlook(self, machine: Machine) -> Outlook {
  tended = @ledger.stations.get(machine.name) else Station.new()
  var ahead = Outlook(machine, @shop.policy, tended, @ledger.pieces)
  ahead.end_as_ordered(tended)
  ahead
}

// The operation that the cutters of this kind wouldn't get through, if new ones would.
fn shortage(ahead: Scheduler, piece: Piece, kind: Str) -> Operation? {
  var share = copy piece
  share.operations.retain(operation => operation.kind == kind)
  operation = try ahead.obstacle(share)
  share.operations.truncate((share.operations.find(operation) else panic("it came from there")) + 1)
  all_new = Magazine {}
  if Scheduler { ..ahead, magazine: all_new }.obstacle(share) is none { operation } else { none }
}

fn local_time(at: Moment, local: Zone) -> Text { local.format("%Y-%m-%d %H:%M", at) }

pub fn duration(seconds: Int) -> Text {
  "{seconds / 3600}:{(seconds / 60 % 60).zero_pad(2)}:{(seconds % 60).zero_pad(2)}"
}
