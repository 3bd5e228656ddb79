// Serves one connection.
import io
import json
import sockets { Sockets }
import server/listener
import server/saved_state { Database }
import server/slots
import ./access
import ./assessment
import ./basis { Basis }
import ./clerks
import ./court { Court }
import ./documents { Folder }
import ./due_times
import ./filing { Arrival, Filing, FilingId, Label }
import ./heartbeat { Heart }
import ./protocol { DocumentName, Outages, PartStatus, Reply, Request, Stage, Status, Vouched }
import ./receiving
import ./refusal { Refusal }
import ./rulebook { Rulebook }
import ./running { Running }
import ./state { State, database }
import ./uptime

// `share` is how many connections one user may have at once.
pub fn handle(edit connection: listener.Connection, folder: Folder, heart: Heart, share: Int) {
  // A request is answered for the user that the kernel names, under the court's current rules.
  claim before answer(_, _, _, court, caller, _) {
    last Sockets.peer_credentials returned :known(peer)
      and peer.user == caller
      and last Rulebook.court returned current
      and identical(current.value, court)
  }

  // The only document that it sends is the one in that answer.
  claim before Folder.read(_, digest, _) {
    last answer returned :document(named) and named.sha256 == digest
  }

  // The kernel says who is calling, so there are no passwords.
  :known(peer) = Sockets.peer_credentials(connection.socket) else return
  caller = u32.of(peer.user) else panic("Linux's user ids have 32 bits")

  // A caller who already has their share is hung up on.
  _ = slots.try_run(slots.Limit { name: "users", max_per_key: share }, "{caller}", () => {
    line = connection.read_line(protocol.max_request_bytes)
    reply = answer(edit connection, folder, heart, Rulebook.court(), caller, line) catch refusal {
      Reply.refused(refusal)
    }

    connection.send("{json.encode(reply)}\n")
    if reply is :document(document) { send_document(edit connection, folder, document) }
    connection.flush()
  })
}

fn answer(
  edit connection: listener.Connection,
  folder: Folder,
  heart: Heart,
  court: Court,
  caller: u32,
  line: [u8],
) -> Reply {
  // Only its filer and the clerks can see a filing.
  claim if succeeds { access.may_be_told(court, caller, result) }
  claim before State.filing(_, id) { access.may_see(court, caller, id) }

  // So a document is only given to them, and only if one of its receipts names it.
  claim if succeeds and result is :document(document) {
    any State.filing(_, _) returned found { found.has_on_a_receipt(document) }
  }

  // Only its filer can add to it.
  claim before State.record_upload(_, id, _, _, _) { id.0 == caller }
  claim before receiving.save_stored(id, _, _) { id.0 == caller }

  // Only a clerk can decide it, and only in their own name.
  claim before Filing.decide(_, made) { court.is_clerk(caller) and made.clerk == caller }

  // The same goes for a return and a vouch.
  claim before Filing.return_part(_, _, clerk, _, _) { court.is_clerk(caller) and clerk == caller }
  claim before State.add_vouch(_, clerk, _) { court.is_clerk(caller) and clerk == caller }

  // A clerk is told of the very vouch that was added.
  claim if succeeds and result is :vouched(told) {
    any clerks.vouch(_, _, _, _) returned added { added == told.vouch }
  }

  // allow(mass-assignment): the filer chooses all of a cover.
  request = json.decode<Request>(line) catch _ { fail Refusal.bad_request }
  match request {
    :send(header) => :stored(receiving.receive(edit connection, folder, caller, header))
    :show(name) => :status(status(heart, court, access.visible_id(court, caller, name)))
    :fetch(name) => :document(find_document(folder, court, caller, name))
    :list(query) => :listing(database.state().list(access.listed_filer(court, caller), query))
    :decide(order) => {
      id = order.filing.id(caller)
      clerks.decide(court, caller, id, order.ruling, order.reason)
      :status(status(heart, court, id))
    }
    :return_part(order) => {
      id = order.filing.id(caller)
      clerks.return_part(court, caller, id, order.part, order.reason)
      :status(status(heart, court, id))
    }
    :vouch(reason) => {
      vouch = clerks.vouch(court, caller, heart, reason)
      :vouched(Vouched { time_zone: court.time_zone(), vouch })
    }
    :outages => :outages(outages(court))
    :ping => :pong
  }
}

fn find_document(folder: Folder, court: Court, caller: u32, name: DocumentName) -> Arrival {
  filing = database.state().filing(access.visible_id(court, caller, name.filing))
  document = filing.receipted_document(name.sha256) else fail Refusal.no_such_document
  is_there = folder.has(document) catch e {
    Log.line("a document can't be read: {e}")
    false
  }

  if not is_there { fail Refusal.document_lost }
  document
}

// If the disk fails, the client finds that the bytes end early.
fn send_document(edit connection: listener.Connection, folder: Folder, document: Arrival) {
  folder.read(document.sha256, chunk => connection.send(chunk)) catch io.Error(e) {
    Log.line("a document wasn't sent: {e}")
  }
}

fn status(heart: Heart, court: Court, id: FilingId) -> Status {
  // Showing a filing saves nothing, so it can't change a mark.
  claim Database.change never called
  claim if succeeds { result.id == id }

  state = database.state()
  filing = state.filing(id)

  // A receipt follows a heartbeat, which ends any stall. This one isn't saved, as the disk may be
  // full.
  beat = heart.read_clocks()
  record = state.uptime_record_after(beat)
  stage: Stage = if not filing.lacks_receipt() and filing.receipt() is some(receipt) {
    :receipted(receipt)
  } else if filing.has_work() {
    :processing
  } else {
    supposed = filing.if_sent_now(Running.uploads_to(id), state.vouch_count(), beat.wall)
    :incomplete(assessment.assess(supposed, court, record, beat.wall))
  }

  basis = Basis.of(filing, court, record)
  Status {
    id,
    time_zone: court.time_zone(),
    deadline: filing.cover.deadline,
    parts: filing.cover.parts.map(name => part_status(filing, name, basis)),
    uploads: filing.uploads.values(),
    stage,
    decisions: filing.decisions(),
    docket: filing.docket,
  }
}

// There's no basis for a due time if the court hasn't listed the deadline.
fn part_status(filing: Filing, name: Label, listed: Basis?) -> PartStatus {
  standing = filing.standing(name)
  basis = listed else return PartStatus { name, standing, send_by: none }
  is_due = standing.usable_arrival() is none
  PartStatus {
    name,
    standing,
    send_by: due_times.send_by(basis, name),
    moved_to: if is_due { due_times.moved_send_by(basis, name) } else { none },
  }
}

fn outages(court: Court) -> Outages {
  Outages { time_zone: court.time_zone(), record: database.state().uptime_record() }
}
