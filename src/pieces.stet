// How far each workpiece has got, and which are suspect. A record is kept by the piece's name, so
// it follows a piece that's moved to another machine.
import json { Json }
import ./plan { Machine, Operation, Piece, Pocket, Seconds, Tool }
import ./rules

// A stretch of an operation that one cutter makes. It has its own copy of what the plan said, since
// the plan may be edited before the cut has been seen through.
pub data Cut {
  piece: Text,
  operation: Operation,
  tool: Tool,
  from: Seconds,
  to: Seconds,
  // Its piece has gone to another machine, so it's seen through only for its cutter's sake.
  is_void: Bool = false,
}

// The part that counts. If it isn't known to have ended soundly, none does.
pub fn Cut.ended_at(self, end: Seconds?) -> Cut { Cut { ..self, to: end else @from } }

pub table Reason | description: Str {
  cutter_broke   | "the cutter failed its length check"
  overload       | "the motor was overloaded"
  stopped        | "the cut was stopped early"
  lost_track     | "how the cut ended isn't known"
  outran_life    | "the finishing pass outran its cutter's life"
  unchecked      | "the cutter was replaced before its length check"
  moved          | "it was moved to another machine before the length check"
}

pub data Doubt { reason: Reason, machine: Text, operation: Text, pocket: Pocket, at: Moment }

pub fn Cut.doubt(self, reason: Reason, machine: Str, at: Moment) -> Doubt {
  Doubt { reason, machine, operation: @operation.name, pocket: @tool.pocket, at }
}

// A roughing operation that's been cut this far, by cutters that then passed their length checks.
pub data Partial { operation: Operation, reached: Seconds }

pub type Pieces {
  pub readonly finished: Map<Text, Map<Text, Moment>> = Map(),  // by piece, and then by operation
  pub readonly partial: Map<Text, Partial> = Map(),
  pub readonly suspects: Map<Text, List<Doubt>> = Map(),
}
  claim every _, begun in @partial { begun.reached < begun.operation.seconds }
  claim every method except [clear] { rules.keeps_suspects(old self, self) }

pub Pieces is Json

pub fn Pieces.new() -> Pieces { Pieces {} }

pub fn Pieces.is_suspect(self, piece: Str) -> Bool { @suspects.has(piece) }

pub fn Pieces.suspects_only(self) -> Pieces { Pieces { suspects: @suspects } }

// Just what it takes to choose this machine's cuts, which is how far its own pieces have got. Every
// suspect piece is kept, as one may have left the plan in the middle of a cut.
pub fn Pieces.for_scheduling(self, machine: Machine) -> Pieces {
  var own = @suspects_only()
  for piece in machine.pieces {
    if @finished.get(piece.name) is some(operations) { own.finished[piece.name] = operations }
    if @partial.get(piece.name) is some(begun) { own.partial[piece.name] = begun }
  }

  own
}

pub fn Pieces.set_aside(edit self, piece: Str, doubt: Doubt) {
  claim @suspects.has(piece)

  edit doubts = @suspects.get_or_insert(piece, [])
  if not doubts.any(earlier => earlier.reason == doubt.reason) { doubts.push(doubt) }
}

// Returns false if the piece wasn't suspect.
pub fn Pieces.clear(edit self, piece: Str) -> Bool { @suspects.swap_remove(piece) is not none }

pub fn Pieces.finished_at(self, piece: Str, operation: Str) -> Moment? {
  (try @finished.get(piece)).get(operation)
}

pub fn Pieces.remaining(self, piece: Piece) -> List<Operation> {
  piece.operations.filter(operation => @finished_at(piece.name, operation.name) is none)
}

// Where the operation's next cut begins. A finishing pass is never joined partway, since that
// leaves a mark, and nor is an operation that has been changed in the plan.
pub fn Pieces.resume_at(self, piece: Str, operation: Operation) -> Seconds {
  if operation.pass is :finishing { return 0 }
  partial = @partial.get(piece) else return 0
  if partial.operation == operation { partial.reached } else { 0 }
}

// Takes in a cut whose cutter has passed the length check that followed it. The plan may have been
// edited since it was ordered, so its operation may have to start over.
pub fn Pieces.settle(edit self, cut: Cut, machine: Machine, now: Moment) {
  claim rules.settles(old self, self, cut, machine)
  claim identical(@suspects, old @suspects)

  if cut.to >= cut.operation.seconds and @is_outdated(cut, machine) {
    @partial.swap_remove(cut.piece)
  } else {
    @record(cut, now)
  }
}

// The plan still has the cut's operation, but has changed it or put an unfinished one ahead of it.
fn Pieces.is_outdated(self, cut: Cut, machine: Machine) -> Bool {
  claim result == rules.is_outdated(cut, machine, self)

  machine.pieces.any(piece => {
    piece.name == cut.piece
      and piece.operations.any(operation => operation.name == cut.operation.name)
      and @remaining(piece).first() != cut.operation
  })
}

// Counts a cut as it was ordered. One that the plan may have changed since goes through `settle`.
pub fn Pieces.record(edit self, cut: Cut, now: Moment) {
  claim rules.records(old self, self, cut)
  claim identical(@suspects, old @suspects)

  if cut.to < cut.operation.seconds {
    @partial[cut.piece] = Partial { operation: cut.operation, reached: cut.to }
    return
  }

  @partial.swap_remove(cut.piece)
  @finished.get_or_insert(cut.piece, Map()).put(cut.operation.name, now)
}
