// Serves one connection.
import json
import server/listener
import ./protocol { Outages, Reply, Request }
import ./rulebook { Rulebook }
import ./state { database }

pub fn handle(edit connection: listener.Connection) {
  line = connection.read_line(protocol.max_request_bytes)
  request = json.decode<Request>(line) catch _ {
    return send(edit connection, :refused(:bad_request))
  }

  reply: Reply = match request {
    :outages => :outages(outages())
  }

  send(edit connection, reply)
}

fn outages() -> Outages {
  Outages { time_zone: Rulebook.court().time_zone(), record: database.state().uptime_record() }
}

fn send(edit connection: listener.Connection, reply: Reply) {
  connection.send("{json.encode(reply)}\n")
}
