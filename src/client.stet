// Asks the intake over its socket.
import error
import io
import json
import net
import streams
import system
import ./filing { Arrival }
import ./protocol { FilingName, Order, Outages, PartHeader, Query, Reply, Request, Status, Summary }

pub fn send_part(socket: Path, header: PartHeader, file: io.File) -> Arrival {
  connection = send(socket, :send(header))
  var sent = 0
  file.read_with(max_bytes: header.size, chunk => {
    connection.add(chunk)
    sent += chunk.size
  })

  if sent < header.size { fail file.error(:changed) }
  :stored(arrival) = read_reply(connection) else fail unexpected_reply()
  arrival
}

pub fn show(socket: Path, name: FilingName) -> Status {
  :status(status) = ask(socket, :show(name)) else fail unexpected_reply()
  status
}

pub fn decide(socket: Path, order: Order) -> Status {
  :status(status) = ask(socket, :decide(order)) else fail unexpected_reply()
  status
}

pub fn list(socket: Path, only_undecided: Bool) -> List<Summary> {
  var query = Query { only_undecided }, filings = List<Summary>()
  loop {
    :listing(page) = ask(socket, :list(query)) else fail unexpected_reply()
    filings.extend(page.filings)
    query.after = page.next else return filings
  }
}

pub fn outages(socket: Path) -> Outages {
  :outages(found) = ask(socket, :outages) else fail unexpected_reply()
  found
}

pub fn ping(socket: Path) {
  if ask(socket, :ping) is not :pong { fail unexpected_reply() }
}

fn ask(socket: Path, request: Request) -> Reply { read_reply(send(socket, request)) }

fn send(socket: Path, request: Request) -> net.Conn {
  connection = net.connect_at(socket) catch e {
    fail error.with_context(e, "the intake can't be reached")
  }

  connection.add("{json.encode(request)}\n")
  connection
}

fn read_reply(connection: net.Conn) -> Reply {
  var lines = streams.LineReader.new(system.no_limit)
  if not connection.next_line(edit lines) { fail error.other("the intake hung up") }

  // allow(mass-assignment): the client only prints what it reads.
  reply = json.decode<Reply>(lines.line()) catch _ { fail unexpected_reply() }
  if reply is :refused(refusal) { fail refusal }
  reply
}

fn unexpected_reply() -> error.Error { error.other("the intake's reply makes no sense") }
