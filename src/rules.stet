// The terms in which the claims state the shop's rules. They're written from SPEC.md, and use none
// of the code that they judge.
import ./cutters { Cutter }
import ./magazine { Magazine }
import ./pieces { Cut, Pieces }
import ./plan { Machine, Pocket, Tool }
import ./protocol { CutOrder, Status }

pub spec fn cutter_in(magazine: Magazine, pocket: Pocket) -> Cutter {
  magazine.cutters.get(pocket) else Cutter {}
}

// The cutter is sound, and would still be within its rated life after cutting for this long at this
// load. Both sides are multiplied by the rated load, so nothing is rounded.
pub spec fn lasts(cutter: Cutter, tool: Tool, seconds: Int, load: Int) -> Bool {
  cutter.fault is none
    and cutter.wear * tool.rated_load + 100 * seconds * max(load, tool.rated_load)
      <= 100 * tool.life_seconds * tool.rated_load
}

// The cut is made by one of this machine's cutters, of the right kind, with the life for all of it.
// If it's a finishing pass, it's the whole pass.
pub spec fn has_fit_cutter(cut: Cut, machine: Machine, magazine: Magazine) -> Bool {
  machine.tools.has(cut.tool)
    and cut.tool.kind == cut.operation.kind
    and lasts(cutter_in(magazine, cut.tool.pocket), cut.tool, cut.to - cut.from, cut.operation.load)
    and (cut.operation.pass is :roughing or (cut.from == 0 and cut.to == cut.operation.seconds))
}

pub spec fn is_planned(cut: Cut, machine: Machine) -> Bool {
  any piece in machine.pieces {
    piece.name == cut.piece and piece.operations.has(cut.operation)
  }
}

pub spec fn is_safe(cut: Cut, machine: Machine, magazine: Magazine, pieces: Pieces) -> Bool {
  is_planned(cut, machine)
    and has_fit_cutter(cut, machine, magazine)
    and not pieces.suspects.has(cut.piece)
}

pub spec fn asks_for(order: CutOrder, cut: Cut) -> Bool {
  order.piece == cut.piece
    and order.operation == cut.operation.name
    and order.pocket == cut.tool.pocket
    and order.from == cut.from
    and order.to == cut.to
}

pub spec fn keeps_suspects(before: Pieces, after: Pieces) -> Bool {
  every piece, _ in before.suspects { after.suspects.has(piece) }
}

pub spec fn reading(status: Status, pocket: Pocket) -> Int {
  status.meters.first_where(meter => meter.pocket == pocket)?.seconds else 0
}

// The seconds from before the machine's present start.
pub spec fn earlier_seconds(magazine: Magazine, pocket: Pocket, boot: Str) -> Int {
  cutter = cutter_in(magazine, pocket)
  if magazine.boot == boot { cutter.total_seconds - cutter.meter } else { cutter.total_seconds }
}

// A pocket's total is its earlier seconds plus its present reading, whichever readings were seen in
// between. Each second that this adds is at least a second of wear.
pub spec fn is_charged(before: Magazine, now: Cutter, status: Status, pocket: Pocket) -> Bool {
  was = cutter_in(before, pocket)
  now.meter == reading(status, pocket)
    and now.total_seconds == earlier_seconds(before, pocket, status.boot) + reading(status, pocket)
    and now.total_seconds >= was.total_seconds
    and now.wear >= was.wear + 100 * (now.total_seconds - was.total_seconds)
}

pub spec fn counts_once(before: Magazine, after: Magazine, status: Status, pocket: Pocket) -> Bool {
  after.boot == status.boot and is_charged(before, cutter_in(after, pocket), status, pocket)
}
