// mill: plays the machines in plan.json, so that the keeper can be tried without any steel.
import cli
import io
import json { Json }
import net
import settings
import streams
import tasks
import uuid
import ../plan { Machine }
import ../protocol { Request, Status }
import ./model { Mill }

const overload = 250

// Plays the machines in plan.json.
pub data Options {
  speed: Speed = 1,          // cut this many times faster than real machines
  breaks_on: List<Text>,     // break a cutter in the first cut on this piece
  overloads_on: List<Text>,  // overload the motor in every cut on this piece
}

Options is cli.Cli {
  breaks_on as "--break PIECE", overloads_on as "--overload PIECE"
}

type Speed = Int where 1 <= it <= 100_000

type Simulation { mill: Mill, speed: Speed, started: MonotonicTime, seconds: Int = 0 }

shared port Controller = Simulation { answer }

fn Simulation.answer(edit self, request: Request, now: MonotonicTime) -> Status? {
  while @seconds < (now - @started).ms() * @speed / 1000 {
    _ = @mill.tick()
    @seconds += 1
  }

  if request is :poll { return @mill.status() }
  _ = @mill.obey(request)
  none
}

fn talk(client: net.Conn) {
  var lines = streams.LineReader.new_fail_fast(protocol.max_line_bytes)
  while client.next_line(edit lines) {
    request = json.decode<Request>(lines.line())
    if Controller.answer(request, Clock.monotonic()) is some(status) {
      client.add("{json.encode(status)}\n")
    }
  }
}

pub fn play(machine: Machine, options: Options) {
  (host, port) = settings.parse_address(machine.address) else panic("the plan was checked")
  listener = net.listen(host, port)
  var mill = Mill.new(machine, "{uuid.v4(Random.bytes(16))}")
  mill.breaks_on.extend(options.breaks_on)
  for piece in options.overloads_on { mill.loads[piece] = overload }
  with Controller = Simulation { mill, speed: options.speed, started: Clock.monotonic() } {
    tasks.workers(
      max_tasks: 100,
      () => listener.next_client(),
      client => {
        talk(client) catch e { Log.line("{machine.name}: {e}") }
      },
    )
  }
}

pub fn main() -> u8 {
  options = cli.read<Options>("mill") catch e { return cli.report(e) }
  shop = plan.load() catch e { return io.report(2, "mill: {e}") }
  _ = tasks.map(shop.machines, machine => play(machine, options)) catch e {
    return io.report(1, "mill: {e}")
  }

  0
}
