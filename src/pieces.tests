import ./samples { finish, piece, rough, tool }

const now = Moment.epoch()
const core = piece("core", [rough("flat", 100), finish("ball", 50)])

fn cut_to(operation: Operation, to: Seconds) -> Cut {
  Cut { piece: "core", operation, tool: tool(1, "flat", 999), from: 0, to }
}

fn doubt(reason: Reason) -> Doubt {
  Doubt { reason, machine: "mill-1", operation: "rough", pocket: 1, at: now }
}

test "roughing resumes where it was left, unless the plan has changed it" {
  var pieces = Pieces.new()
  pieces.record(cut_to(rough("flat", 100), 60), now)
  expect pieces.remaining(core) == core.operations
  expect pieces.resume_at("core", rough("flat", 100)) == 60
  expect pieces.resume_at("core", rough("flat", 120)) == 0
  expect pieces.resume_at("lid", rough("flat", 100)) == 0

  pieces.record(cut_to(rough("flat", 100), 100), now)
  expect pieces.remaining(core) == [finish("ball", 50)]
  expect pieces.finished_at("core", "rough") == now
}

test "a finishing pass starts over" {
  var pieces = Pieces.new()
  pieces.record(cut_to(finish("ball", 50), 49), now)
  expect pieces.resume_at("core", finish("ball", 50)) == 0
}

test "a piece is suspect until it's cleared, and keeps each reason once" {
  var pieces = Pieces.new()
  for reason in [Reason.overload, :overload, :cutter_broke] {
    pieces.set_aside("core", doubt(reason))
  }

  pieces.record(cut_to(rough("flat", 100), 100), now)
  expect pieces.suspects["core"] == [doubt(:overload), doubt(:cutter_broke)]
  expect not pieces.clear("lid") and pieces.is_suspect("core")
  expect pieces.clear("core") and not pieces.is_suspect("core")
}

test "saved progress that's past its operation's end is refused" {
  var pieces = Pieces.new()
  pieces.record(cut_to(rough("flat", 100), 99), now)
  saved = json.encode(pieces)
  expect json.decode<Pieces>(saved) == pieces
  expect json.decode<Pieces>(saved.replace(`"reached":99`, `"reached":100`)) fails json.Error(_)
}
