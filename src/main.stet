// The command line. `serve` runs the intake, and the other commands talk to it.
import cli
import io
import system
import ./client
import ./daemon
import ./display

// Takes a court's filings, and keeps the evidence of when they arrived.
data Options {
  socket: cli.File,  // where the intake listens
  command: Command,
}

type Command =
  | serve(Serve)  // run the intake
  | outages       // list the intake's downtime, as its heartbeats bound it

data Serve {
  data: cli.File,   // the folder for the records and the documents
  rules: cli.File,  // the court's rules, as JSON
}

Options is cli.Cli { socket as "-s --socket PATH", command as "COMMAND" }
Serve is cli.Cli { data as "--data FOLDER", rules as "--rules FILE" }

fn run(socket: Path, command: Command) {
  match command {
    :serve(serve) => daemon.serve(socket, serve.data.path(), serve.rules.path())
    :outages => io.write_stdout(display.outages(client.outages(socket)))
  }
}

fn main() -> u8 {
  system.private_file_modes()
  options = cli.read<Options>("intake") catch e { return cli.report(e) }
  run(options.socket.path(), options.command)
  0
}
