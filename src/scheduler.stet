// Chooses a machine's next cut: which piece, which cutter, and how far.
import ./magazine { Magazine }
import ./pieces { Cut, Pieces }
import ./plan { Machine, Operation, Piece, Policy, Seconds, Tool }
import ./rules

// All that the choice depends on.
pub data Scheduler {
  machine: read Machine,
  policy: Policy,
  magazine: read Magazine,
  pieces: read Pieces,
}

// Takes the first piece in the plan that the remaining tools can finish. If there's none, it takes
// the first whose next operation they can.
pub fn Scheduler.next_cut(self) -> Cut? {
  claim if result is some(cut) { rules.is_safe(cut, @machine, @magazine, @pieces) }
  claim if result is some(cut) { rules.is_next(cut, @machine, @pieces) }

  var fallback: Cut? = none
  for piece in @machine.pieces {
    if @pieces.is_suspect(piece.name) { continue }
    remaining = @pieces.remaining(piece)
    operation = remaining.first() else continue
    from = @pieces.resume_at(piece.name, operation)
    cut = @cut_from(@magazine, piece.name, operation, from) else continue
    obstacle = @obstacle(piece) else return cut
    if fallback is none and obstacle != operation { fallback = cut }
  }

  fallback
}

// Tries the rest of a piece on a copy of the magazine, and returns the first operation that the
// tools wouldn't get through.
pub fn Scheduler.obstacle(self, piece: Piece) -> Operation? {
  var trial = copy @magazine
  for operation in @pieces.remaining(piece) {
    var from = @pieces.resume_at(piece.name, operation)
    while from < operation.seconds {
      cut = @cut_from(trial, piece.name, operation, from) else return operation
      trial.add_planned_wear(cut)
      from = cut.to
    }
  }

  none
}

// Uses the most worn cutter that will do, which saves the fresh ones for finishing. Roughing can be
// shared among cutters, so its cut ends where this one's life does.
fn Scheduler.cut_from(
  self,
  magazine: Magazine,
  piece: Str,
  operation: Operation,
  from: Seconds,
) -> Cut? {
  needed = if operation.pass is :finishing { operation.seconds } else { 1 }
  tool = try @machine.tools
    .filter(tool => tool.kind == operation.kind and @life(magazine, tool, operation) >= needed)
    .min_by(tool => @life(magazine, tool, operation))
  to = min(from + @life(magazine, tool, operation), operation.seconds)
  Cut { piece, operation, tool, from, to }
}

fn Scheduler.life(self, magazine: Magazine, tool: Tool, operation: Operation) -> Seconds {
  magazine.cutter(tool.pocket).seconds_left(tool, operation.load, @policy)
}
