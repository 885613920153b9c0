import ../protocol { CheckOrder, StopOrder }
import ../samples { machine, piece, rough, tool }

fn new_mill() -> Mill {
  Mill.new(machine([tool(1, "flat", 99)], [piece("core", [rough("flat", 10)])]), "a")
}

fn cut(boot: Str, ticket: Int) -> Request {
  :cut(CutOrder { boot, ticket, piece: "core", operation: "rough", pocket: 1, from: 0, to: 10 })
}

fn Mill.run_for(edit self, seconds: Int) {
  for _ in 0..seconds { _ = @tick() }
}

test "an order is taken once, and only with the latest ticket" {
  var mill = new_mill()
  expect mill.status().ticket == 1 and mill.status().ticket == 2
  expect not mill.obey(cut("a", 1)) and not mill.obey(cut("b", 2))
  expect mill.obey(cut("a", 2))
  mill.run_for(20)
  expect not mill.obey(cut("a", 2))
  expect mill.status().meters == [Meter { pocket: 1, seconds: 10, load: 40 }]
}

test "a cut that's stopped says how far it got, and a check finds the break" {
  var mill = new_mill()
  mill.breaks_on.add("core")
  expect mill.obey(cut("a", mill.status().ticket))
  mill.run_for(7)
  expect not mill.obey(:stop(StopOrder { boot: "a", ticket: 0 }))
  expect mill.obey(:stop(StopOrder { boot: "a", ticket: 1 }))
  expect mill.status().order == OrderStatus { ticket: 1, state: :stopped, reached: 7 }

  expect mill.obey(:check(CheckOrder { boot: "a", ticket: 2, pocket: 1 }))
  mill.run_for(5)
  expect mill.status().order?.length_um == 71_000
}
