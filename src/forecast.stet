// The evening's forecast, which is laid out as the report is.
import zone { Zone }
import ./advice { Advice }
import ./ledger { Ledger }
import ./plan { Plan }
import ./projection { Hours, Projection }
import ./report { Row, duration, section }

pub fn text(shop: Plan, ledger: Ledger, hours: Hours?, zone: Zone) -> Text {
  var cuts = List<Row>(), unfinished = List<Row>(), tools = List<Row>(), machines = List<Row>()
  for beginning in projection.begin(shop, ledger, hours) {
    name = beginning.machine.name
    night = beginning.played()
    cuts += cut_rows(night)
    unfinished += report.unfinished_work(night.scheduler(), night.pieces, open_piece: none)
    advised = advice.advise(beginning)
    if advised is some(change) {
      for tool in change.tools { tools.push([name, "pocket {tool.pocket}", tool.kind]) }
    }

    var row: Row = [name, cutting_time(night, advised)]
    if report.hold_up_note(ledger, name, zone) is some(note) { row.push(note) }
    machines.push(row)
  }

  sections = [
    section("Cuts", cuts),
    section("Unfinished work", unfinished),
    section("Replace before leaving", tools),
    section("Machines", machines),
  ]

  sections.join("\n")
}

fn cut_rows(night: Projection) -> List<Row> {
  night.cuts.map(timed => {
    row: Row = [
      night.machine.name,
      duration(timed.start),
      duration(timed.end),
      timed.cut.piece,
      timed.cut.operation.name,
      "pocket {timed.cut.tool.pocket}",
    ]

    row
  })
}

fn cutting_time(night: Projection, advised: Advice?) -> Text {
  as_it_is = "cuts for {duration(night.cutting_seconds())}"
  change = advised else return as_it_is
  "{as_it_is}, or {duration(change.cutting_seconds)} with those replaced"
}
