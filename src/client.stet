// Asks the intake over its socket.
import backoff
import error
import io
import json
import net
import ./filing { Arrival, Label }
import ./protocol {
  DecisionOrder, DocumentName, FilingName, Outages, PartHeader, Query, Reply, Request, ReturnOrder,
  Status, Summary, Vouched,
}
import ./refusal { Refusal }

// With up to a second between them, these take about a minute.
const max_attempts = 80

const chunk_bytes = 64 << 10

// Breaks off unless the file stays as `measured` has it.
pub fn send_part(socket: Path, header: PartHeader, file: io.File, measured: io.Stat) -> Arrival {
  until_let_in(() => send_part_once(socket, header, file, measured))
}

// An upload counts once it's whole, so the file is looked at just before its last byte goes. For an
// empty one, that's the header's.
fn send_part_once(socket: Path, header: PartHeader, file: io.File, measured: io.Stat) -> Arrival {
  fail_if_changed(file, measured)
  connection = send(socket, :send(header))
  var sent = 0
  while sent < header.size {
    all_but_last = header.size - sent - 1
    chunk = file.read_exact(sent, all_but_last.clamp(1, chunk_bytes)) else fail file_changed()
    fail_if_changed(file, measured)
    connection.add(chunk)
    sent += chunk.size
  }

  (:stored(arrival), _) = read_reply(connection) else fail unexpected_reply()
  arrival
}

fn fail_if_changed(file: io.File, measured: io.Stat) {
  now = file.stat()
  if now.size != measured.size or now.modified != measured.modified { fail file_changed() }
}

fn file_changed() -> error.Error { error.other("it changed while it was being sent") }

pub fn show(socket: Path, name: FilingName) -> Status {
  :status(status) = until_let_in(() => ask(socket, :show(name))) else fail unexpected_reply()
  status
}

// Passes the document's bytes to `add` as they come, and doesn't check them.
pub fn fetch(socket: Path, name: DocumentName, add: fn([u8]) fails io.Error) {
  (connection, (reply, start)) = until_let_in(() => {
    opened = send(socket, :fetch(name))
    answer = read_reply(opened)
    (opened, answer)
  })

  :document(document) = reply else fail unexpected_reply()
  add(start)
  var received = start.size
  while received < document.size {
    chunk = connection.next() else fail error.other("the intake hung up partway through it")
    add(chunk)
    received += chunk.size
  }
}

pub fn decide(socket: Path, order: DecisionOrder) -> Status {
  :status(status) = ask(socket, :decide(order)) else fail unexpected_reply()
  status
}

pub fn return_part(socket: Path, order: ReturnOrder) -> Status {
  :status(status) = ask(socket, :return_part(order)) else fail unexpected_reply()
  status
}

pub fn vouch(socket: Path, reason: Label) -> Vouched {
  :vouched(saved) = ask(socket, :vouch(reason)) else fail unexpected_reply()
  saved
}

pub fn list(socket: Path, only_undecided: Bool, only_returned: Bool) -> List<Summary> {
  var query = Query { only_undecided, only_returned }, filings = List<Summary>()
  loop {
    :listing(page) = ask(socket, :list(query)) else fail unexpected_reply()
    filings.extend(page.filings)
    query.after = page.next else return filings
  }
}

pub fn outages(socket: Path) -> Outages {
  :outages(found) = ask(socket, :outages) else fail unexpected_reply()
  found
}

pub fn ping(socket: Path) {
  if ask(socket, :ping) is not :pong { fail unexpected_reply() }
}

// An intake with no room hangs up. It may also hang up after it has acted, so `attempt` has to be
// safe to repeat.
fn until_let_in<T>(attempt: fn() -> T fails error.Error | io.Error | Refusal) -> T {
  var retries = backoff.Backoff.new(max_attempts, max_delay: 1s)
  loop {
    return attempt() catch error.Error(e) {
      if e.cause is :gone and retries.wait() { continue }
      fail e
    }
  }
}

fn ask(socket: Path, request: Request) -> Reply { read_reply(send(socket, request)).0 }

fn send(socket: Path, request: Request) -> net.Conn {
  connection = net.connect_at(socket) catch e {
    fail error.with_context(e, "the intake can't be reached")
  }

  connection.add("{json.encode(request)}\n")
  connection
}

// Also returns any bytes that were read after the reply's line.
fn read_reply(connection: net.Conn) -> (Reply, List<u8>) {
  var line = List<u8>()
  loop {
    chunk = connection.next() else fail error.outcome_unknown("the intake hung up", :gone, :peer)
    (piece, after) = chunk.cut('\n')
    line.extend(piece)
    if after is some(rest) { return (parse_reply(line), copy rest) }
  }
}

fn parse_reply(line: [u8]) -> Reply {
  // allow(mass-assignment): the client only passes on what it reads.
  reply = json.decode<Reply>(line) catch _ { fail unexpected_reply() }
  if reply is :refused(refusal) { fail refusal }
  reply
}

fn unexpected_reply() -> error.Error { error.other("the intake's reply makes no sense") }
