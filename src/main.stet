// The command line. `serve` runs the intake, and the other commands talk to it.
import cli
import io
import system
import ./checker
import ./clerks
import ./client
import ./daemon
import ./display
import ./fetch
import ./filing { Label, Reference, Ruling }
import ./heartbeat
import ./protocol { DecisionOrder, FilingName, ReturnOrder }
import ./receiving
import ./session
import ./state
import ./submit
import ./documents

// There's no way around the claims in these functions.
claim never uses filing.Filing.note_stored except [receiving.save_stored]
claim never uses receiving.save_stored except [receiving.receive]
claim never uses filing.Filing.note_finding except [checker.check]
claim never uses state.State.add_heartbeat except [heartbeat.Heart.beat]
claim never uses filing.Filing.issue_receipt except [state.State.issue_receipt]
claim never uses state.State.issue_receipt except [checker.issue_receipt]
claim never uses filing.Filing.record except [state.State.record_upload]
claim never uses state.State.record_upload except [receiving.receive]
claim never uses receiving.receive except [session.answer]
claim never uses filing.Filing.decide except [clerks.decide]
claim never uses clerks.decide except [session.answer]
claim never uses filing.Filing.return_part except [clerks.return_part]
claim never uses clerks.return_part except [session.answer]
claim never uses state.State.add_vouch except [clerks.vouch]
claim never uses clerks.vouch except [session.answer]
claim never uses documents.Folder.read except [session.handle]
claim never uses state.State.list except [session.answer]
claim never uses session.answer except [session.handle]

// Takes a court's filings, and keeps the evidence of when they arrived.
data Options {
  socket: cli.File,  // where the intake listens
  command: Command,
}

type Command =
  | serve(Serve)  // run the intake
  | file(reference: Reference, files: Files, File)  // send a main document and its exhibits
  | show(filing: FilingName)  // print a filing, as REFERENCE or USER/REFERENCE
  | fetch(filing: FilingName, Fetch)  // write a receipt's documents to a new folder
  | list(Filter)  // list your filings, or for a clerk, everyone's
  | decide(filing: FilingName, Decide)  // as a clerk, rule on a filing
  | return_part(filing: FilingName, part: Label, Return)  // as a clerk, send a part back
  | vouch(Vouch)  // as a clerk, record that the clock is right now
  | outages  // list the downtime that the heartbeats show

data Serve {
  data: cli.File,                 // the folder for the records and the documents
  rules: cli.File,                // the court's rules, as JSON
  max_connections: Connections?,  // serve at most N at once, and not as many as fit
}

data File {
  deadline: Label,  // the court's name for the deadline that the filing answers
}

data Fetch {
  to: cli.File,   // the folder to make
  receipt: Int?,  // the receipt's number, if it isn't the latest
}

data Filter {
  undecided: Bool,  // only those that need a clerk's decision
  returned: Bool,   // only those that are returned for correction
}

data Decide {
  ruling: Ruling,  // the filing's mark from now on
  reason: Label,   // why, for the record
}

data Return {
  reason: Label,  // what the filer has to correct
}

data Vouch {
  reason: Label,  // how you know, for the record
}

type Connections = Int where it >= 8, "must be at least 8"
type Files = List<cli.File> where 1 <= it.size <= filing.max_parts, "must be 1 to 100 files"

Options is cli.Cli { socket as "-s --socket PATH", command as "COMMAND" }
Command is cli.Cli { return_part as "return" }

Serve is cli.Cli {
  data as "--data FOLDER", rules as "--rules FILE", max_connections as "--max-connections N"
}

File is cli.Cli { deadline as "--deadline NAME" }
Fetch is cli.Cli { to as "--to FOLDER", receipt as "--receipt N" }
Filter is cli.Cli
Decide is cli.Cli { ruling as "--mark", reason as "--reason TEXT" }
Return is cli.Cli { reason as "--reason TEXT" }
Vouch is cli.Cli { reason as "--reason TEXT" }

fn run(socket: Path, command: Command) -> u8 {
  match command {
    :serve(serve) => {
      daemon.serve(socket, serve.data.path(), serve.rules.path(), serve.max_connections)
    }
    :file(reference, files, options) => {
      return report(submit.submit(socket, reference, options.deadline, files))
    }
    :show(name) => io.write_stdout(display.status(client.show(socket, name)))
    :fetch(name, options) => {
      return report_fetched(fetch.fetch(socket, name, options.receipt, options.to.path()))
    }
    :list(filter) => {
      io.write_stdout(display.list(client.list(socket, filter.undecided, filter.returned)))
    }
    :decide(name, Decide { ruling, reason }) => {
      order = DecisionOrder { filing: name, ruling, reason }
      io.write_stdout(display.status(client.decide(socket, order)))
    }
    :return_part(name, part, Return { reason }) => {
      order = ReturnOrder { filing: name, part, reason }
      io.write_stdout(display.status(client.return_part(socket, order)))
    }
    :vouch(vouch) => io.write_stdout(display.vouched(client.vouch(socket, vouch.reason)))
    :outages => io.write_stdout(display.outages(client.outages(socket)))
  }

  0
}

fn report(outcome: submit.Outcome) -> u8 {
  if outcome.status is some(status) { io.write_stdout(display.status(status)) }
  for problem in outcome.problems { io.print_error("error: {problem}") }
  if outcome.status?.stage is some(:receipted(_)) and outcome.problems.is_empty() { 0 } else { 1 }
}

fn report_fetched(outcome: fetch.Outcome) -> u8 {
  for name in outcome.written { io.write_stdout("{name}\n") }
  for problem in outcome.problems { io.print_error("error: {problem}") }
  if outcome.problems.is_empty() { 0 } else { 1 }
}

fn main() -> u8 {
  system.private_file_modes()
  options = cli.read<Options>("intake") catch e { return cli.report(e) }
  run(options.socket.path(), options.command)
}
