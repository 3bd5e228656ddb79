// Serves one connection.
import error
import json
import sockets { Sockets }
import server/listener
import server/rules
import ./access
import ./assessment
import ./documents { Folder }
import ./filing { Decision, FilingId }
import ./protocol { Order, Outages, PartStatus, Reply, Request, Stage, Status }
import ./receiving
import ./refusal { Refusal }
import ./rulebook { Rulebook }
import ./state { database }

pub fn handle(edit connection: listener.Connection, folder: Folder) {
  // The kernel says who is calling, so there are no passwords.
  :known(peer) = Sockets.peer_credentials(connection.socket) else return
  caller = u32.of(peer.user) else panic("Linux's user ids have 32 bits")

  line = connection.read_line(protocol.max_request_bytes)
  reply = answer(edit connection, folder, caller, line) catch refusal { Reply.refused(refusal) }
  connection.send("{json.encode(reply)}\n")
}

fn answer(edit connection: listener.Connection, folder: Folder, caller: u32, line: [u8]) -> Reply {
  // allow(mass-assignment): the filer chooses all of a cover.
  request = json.decode<Request>(line) catch _ { fail Refusal.bad_request }
  match request {
    :send(header) => :stored(receiving.receive(edit connection, folder, caller, header))
    :show(name) => :status(status(access.visible_id(Rulebook.court(), caller, name)))
    :list(query) =>
      :listing(database.state().list(access.listed_filer(Rulebook.court(), caller), query))
    :decide(order) => :status(decide(caller, order))
    :outages => :outages(outages())
    :ping => :pong
  }
}

fn decide(caller: u32, order: Order) -> Status {
  court = Rulebook.court()
  id: FilingId = (order.filing.filer else caller, order.filing.reference)
  decision = Decision { clerk: caller, at: Clock.now(), ruling: order.ruling, reason: order.reason }
  database.change(
    rules.no_caller(),
    (state, _) => state.decide(id, court, decision),
  ) catch error.Error(e) {
    Log.line("a decision may not have been saved: {e}")
    fail Refusal.not_saved
  }

  status(id)
}

fn status(id: FilingId) -> Status {
  state = database.state()
  court = Rulebook.court()
  filing = state.filing(id)
  stage: Stage = if filing.receipt is some(receipt) {
    :receipted(receipt)
  } else if filing.has_work() {
    :processing
  } else {
    :incomplete(assessment.assess(filing, court, state.uptime_record(), Clock.now()))
  }

  parts = filing.cover.parts.map(name => PartStatus {
    name,
    standing: filing.standing(name),
    send_by: assessment.send_by(filing, name, court),
  })

  Status {
    id,
    time_zone: court.time_zone(),
    deadline: filing.cover.deadline,
    parts,
    uploads: filing.uploads.values(),
    stage,
    decisions: filing.decisions,
  }
}

fn outages() -> Outages {
  Outages { time_zone: Rulebook.court().time_zone(), record: database.state().uptime_record() }
}
