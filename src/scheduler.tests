import ./pieces { Doubt }
import ./samples { finish, machine, no_reserve, piece, rough, tool }
import ./cutters

fn choice(
  tools: [Tool],
  work: [Piece],
  magazine: Magazine = Magazine {},
  records: Pieces = Pieces.new(),
) -> Text {
  mill = machine(tools, work)
  scheduler = Scheduler { machine: mill, policy: no_reserve, magazine, pieces: records }
  cut = scheduler.next_cut() else return "nothing"
  "{cut.piece} {cut.operation.name} {cut.from}..{cut.to} with {cut.tool.pocket}"
}

test "finishing takes the most worn cutter of its kind that lasts the whole pass" {
  tools = [tool(1, "ball", 99), tool(2, "flat", 100), tool(3, "ball", 500), tool(4, "ball", 100)]
  expect choice(tools, [piece("core", [finish("ball", 100)])]) == "core finish 0..100 with 4"
  expect choice(tools, [piece("core", [finish("ball", 101)])]) == "core finish 0..101 with 3"
  expect choice(tools, [piece("core", [finish("ball", 501)])]) == "nothing"
}

test "a heavy pass needs more life, and one over the cutter's greatest load isn't made" {
  heavy = [piece("core", [Operation { ..finish("ball", 100), load: 80 }])]
  expect choice([tool(1, "ball", 199)], heavy) == "nothing"
  expect choice([tool(1, "ball", 200)], heavy) == "core finish 0..100 with 1"
  expect choice([Tool { ..tool(1, "ball", 999), max_load: 79 }], heavy) == "nothing"
}

test "roughing uses up a worn cutter, but only if the spares can do the rest" {
  work = [piece("core", [rough("flat", 100)])]
  expect choice([tool(1, "flat", 70), tool(2, "flat", 30)], work) == "core rough 0..30 with 2"
  expect choice([tool(1, "flat", 69), tool(2, "flat", 30)], work) == "nothing"
}

test "a cutter with a fault is passed over" {
  var magazine = Magazine {}
  magazine.cutter_to_edit(1).fault = each(cutters.Fault.all)
  work = [piece("core", [rough("flat", 10)])]
  expect choice([tool(1, "flat", 50), tool(2, "flat", 99)], work, magazine)
    == "core rough 0..10 with 2"
}

test "a suspect piece is passed over" {
  var records = Pieces.new()
  doubt = Doubt { reason: :stopped, machine: "m", operation: "o", pocket: 1, at: Moment.epoch() }
  records.set_aside("core", doubt)
  work = [piece("core", [rough("flat", 10)]), piece("lid", [rough("flat", 10)])]
  expect choice([tool(1, "flat", 50)], work, records: records) == "lid rough 0..10 with 1"
}

test "a piece that can be finished goes before one that can only be begun" {
  // The cutter would do for either of core's operations, but not for both.
  tools = [tool(1, "flat", 100)]
  core = piece("core", [rough("flat", 60), finish("flat", 60)])
  lid = piece("lid", [rough("flat", 50), finish("flat", 50)])
  expect choice(tools, [core, lid]) == "lid rough 0..50 with 1"
  expect choice(tools, [core, Piece { ..core, name: "slide" }]) == "core rough 0..60 with 1"
}

test "operations are never done out of order" {
  work = [piece("core", [rough("drill", 10), finish("flat", 10)])]
  expect choice([tool(1, "flat", 99)], work) == "nothing"
}

expect choice([], []) == "nothing" and choice([], [piece("empty", [])]) == "nothing"
