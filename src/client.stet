// Asks the intake over its socket.
import error
import json
import net
import streams
import system
import ./protocol { Outages, Reply, Request }

pub fn outages(socket: Path) -> Outages {
  :outages(found) = ask(socket, :outages) else fail unexpected_reply()
  found
}

fn ask(socket: Path, request: Request) -> Reply { read_reply(send(socket, request)) }

fn send(socket: Path, request: Request) -> net.Conn {
  connection = net.connect_at(socket)
  connection.add("{json.encode(request)}\n")
  connection
}

fn read_reply(connection: net.Conn) -> Reply {
  var lines = streams.LineReader.new(system.no_limit)
  if not connection.next_line(edit lines) { fail error.other("the intake hung up") }

  // allow(mass-assignment): the client only prints what it reads.
  reply = json.decode<Reply>(lines.line()) catch _ { fail unexpected_reply() }
  if reply is :refused(refusal) { fail error.other(refusal.message) }
  reply
}

fn unexpected_reply() -> error.Error { error.other("the intake's reply makes no sense") }
