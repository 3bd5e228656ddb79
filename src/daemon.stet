// Starts the intake, and runs it until SIGTERM.
import error
import file_details
import io
import net { Net }
import tasks
import server/listener
import server/saved_state
import ./checker
import ./documents { Folder }
import ./heartbeat
import ./rulebook { Rulebook }
import ./running { Running }
import ./session
import ./state { database }

pub fn serve(socket: Path, data: Path, rules: Path, max_connections: Int?) {
  options = listener.Options {
    max_connections,
    shutdown_timeout: 10s,
    close_wait: 0s,
    memory_per_connection: 256 << 10,
  }

  with Rulebook = rulebook.open(rules), Running = running.none_yet() {
    // The store locks its folder, so a second intake stops here.
    with saved_state.Store = database.open_in("{data}/store") {
      database.upkeep().run(() => listen(socket, options, documents.open(data), rules))
    }
  }
}

fn listen(socket: Path, options: listener.Options, folder: Folder, rules: Path) {
  // The listener can't tell users apart, so one could take all of its connections. Each is closed
  // as soon as its session ends, or a user could keep more than their share by going on sending.
  share = options.effective_max_connections().ceil_div(4)
  heart = heartbeat.start(socket)
  has_listened = listener.serve(
    net.socket_at(socket),
    0,
    options,
    _ => open_to_all(socket),
    connection => session.handle(edit connection, folder, heart, share),
    (connection, _) => Net.close(connection),
    background: () => {
      _ = tasks.all(
        () => heart.keep_beating(),
        () => checker.keep_checking(folder, heart),
        () => rulebook.keep_current(rules),
      )
    },
  )
  if not has_listened { fail error.other("can't listen at {socket.display()}") }
}

// Any local user may connect, unless the socket's folder keeps them out.
fn open_to_all(socket: Path) {
  file_details.chmod(socket, 0o666) catch e {
    // Heartbeats mustn't vouch for an intake that no filer can reach.
    tasks.quit(io.report(1, "intake: {e}"))
  }

  Log.line("listening at {socket.display()}")
}
