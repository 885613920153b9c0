// A simulated milling machine that speaks the keeper's protocol, a second at a time.
import ../plan { Load, Machine, Microns, Period, Pocket }
import ../protocol { CutOrder, Meter, OrderState, OrderStatus, Request, Status }

const check_seconds = 5
const broken_off_um = 4000

type Work = idle | cutting(order: CutOrder, at: Int) | checking(pocket: Pocket, seconds_left: Int)

pub type Mill {
  machine: Machine,
  boot: Text,
  ticket: Int = 0,
  meters: Map<Pocket, Meter> = Map(),
  order: OrderStatus? = none,
  work: Work = :idle,
  pub broken: Set<Pocket> = Set(),
  pub is_in_alarm: Bool = false,
  pub breaks_on: Set<Text> = Set(),    // pieces that each break one cutter, halfway through a cut
  pub loads: Map<Text, Load> = Map(),  // pieces that don't cut at their planned load
}

pub fn Mill.new(machine: Machine, boot: Str) -> Mill { Mill { machine, boot } }

// Forgets its meters and its order, as it would in a power cut.
pub fn Mill.restart(edit self, boot: Str) {
  self = Mill { ..self, boot, ticket: 0, meters: Map(), order: none, work: :idle }
}

pub fn Mill.raise_alarm(edit self) {
  @is_in_alarm = true
  if @work is not :idle { @end_order(:failed) }
}

// Somebody takes a standing machine in hand, which uses up its ticket. Its last order is unchanged.
pub fn Mill.cut_by_hand(edit self, pocket: Pocket, seconds: Period, load: Load) {
  require @is_ready()

  @ticket += 1
  @run_meter(pocket, seconds, load)
}

pub fn Mill.status(edit self) -> Status {
  @ticket += 1
  Status {
    machine: @machine.name,
    boot: @boot,
    ticket: @ticket,
    is_ready: @is_ready(),
    meters: @meters.values(),
    order: @order,
  }
}

// Returns whether it took the order.
pub fn Mill.obey(edit self, request: Request) -> Bool {
  match request {
    :cut(cut) => @begin(cut.boot, cut.ticket, :cutting(cut, cut.from))
    :check(check) => @begin(check.boot, check.ticket, :checking(check.pocket, check_seconds))
    :stop(stop) => {
      if stop.boot != @boot or @order?.ticket != stop.ticket or @work is :idle { return false }
      @end_order(:stopped)
      true
    }
    :poll => false
  }
}

// Lets a second pass, and returns the order that it cut for, if any.
pub fn Mill.tick(edit self) -> CutOrder? {
  match copy @work {
    :idle => {}
    :checking(pocket, 1) => @end_order(:done, @length(pocket))
    :checking(pocket, seconds_left) => @work = :checking(pocket, seconds_left - 1)
    :cutting(cut, at) => {
      @cut_for_a_second(cut, at)
      return cut
    }
  }

  none
}

pub fn Mill.is_ready(self) -> Bool { @work is :idle and not @is_in_alarm }

fn Mill.begin(edit self, boot: Str, ticket: Int, work: Work) -> Bool {
  if boot != @boot or ticket != @ticket or @order?.ticket == ticket { return false }
  if not @is_ready() { return false }
  @order = OrderStatus { ticket, state: :running }
  @work = work
  true
}

fn Mill.end_order(edit self, state: OrderState, length_um: Microns? = none) {
  ticket = @order?.ticket else panic("only work that was ordered can end")
  reached = if @work is :cutting(_, at) { plan.Seconds.of(at) } else { none }
  @order = OrderStatus { ticket, state, reached, length_um }
  @work = :idle
}

fn Mill.cut_for_a_second(edit self, cut: CutOrder, at: Int) {
  load = @load(cut) else return @raise_alarm()
  @run_meter(cut.pocket, 1, load)
  if at >= (cut.from + cut.to) / 2 and @breaks_on.has(cut.piece) {
    @breaks_on.swap_remove(cut.piece)
    @broken.add(cut.pocket)
  }

  @work = :cutting(cut, at + 1)
  if at + 1 >= cut.to { @end_order(:done) }
}

fn Mill.run_meter(edit self, pocket: Pocket, seconds: Period, load: Load) {
  @meters[pocket] = Meter { pocket, seconds: (@meters.get(pocket)?.seconds else 0) + seconds, load }
}

// Returns none if it has no such program.
fn Mill.load(self, cut: CutOrder) -> Load? {
  piece = try @machine.pieces.first_where(piece => piece.name == cut.piece)
  operation = try piece.operations.first_where(operation => operation.name == cut.operation)
  @loads.get(cut.piece) else operation.load
}

fn Mill.length(self, pocket: Pocket) -> Microns {
  tool = @machine.tool(pocket) else return 0
  if @broken.has(pocket) { max(tool.length_um - broken_off_um, 0) } else { tool.length_um }
}
