// A connection to one machine.
import error
import json
import net
import settings
import streams
import tasks
import ./plan { Machine }
import ./protocol { Request, Status }

// A machine that takes longer is taken to be out of reach.
const answer_limit = 10s

pub type Link { connection: net.Conn, lines: streams.LineReader }

pub fn Link.open(machine: Machine) -> Link {
  peer = settings.parse_peer(machine.address) else panic("the plan was checked")
  Link {
    connection: net.connect(peer.host, peer.port),
    lines: streams.LineReader.new_fail_fast(protocol.max_line_bytes),
  }
}

pub fn Link.send(self, request: Request) {
  tasks.limit_waits(answer_limit, () => @connection.add("{json.encode(request)}\n"))
}

pub fn Link.poll(edit self) -> Status {
  @send(:poll)
  if not tasks.limit_waits(answer_limit, () => @connection.next_line(edit @lines)) {
    fail error.other("it closed the connection")
  }

  json.decode<Status>(@lines.line()) catch e { fail error.other("its status can't be read: {e}") }
}
