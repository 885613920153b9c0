import ./samples { finish, machine, piece, plan_of, rough, tool }

test "a plan with distinct names is unambiguous" {
  pieces = [piece("core", [rough("flat", 9), finish("flat", 9)]), piece("lid", [rough("flat", 9)])]
  expect plan_of([machine([tool(1, "flat", 99), tool(2, "flat", 99)], pieces)]).ambiguity() is none
}

test "each kind of repeated name is found" {
  empty = machine([], [])
  expect plan_of([empty, empty]).ambiguity() == "two machines are named mill-1"

  with_core = machine([], [piece("core", [])])
  expect plan_of([with_core, Machine { ..with_core, name: "mill-2" }]).ambiguity()
    == "two pieces are named core"

  expect plan_of([machine([], [piece("core", [rough("flat", 1), rough("ball", 2)])])]).ambiguity()
    == "core has two operations named rough"
  expect plan_of([machine([tool(3, "flat", 9), tool(3, "ball", 9)], [])]).ambiguity()
    == "mill-1 has two tools in pocket 3"
}
