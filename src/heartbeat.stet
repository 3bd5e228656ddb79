// Saves the heartbeats that show when the intake was working.
import codec
import io
import tasks
import unix { Process }
import server/listener
import server/rules
import server/saved_state { Database }
import ./client
import ./state { State, database }
import ./uptime { Heartbeat, Run }

pub type Heart { run: Run, socket: Path }

// Call this just before listening.
pub fn start(socket: Path) -> Heart {
  boot_id = io.read_text("/proc/sys/kernel/random/boot_id")
  run = Run { id: codec.hex(Random.bytes(16)), boot_id: boot_id.trim(), opened: Clock.now() }
  Heart { run, socket }
}

pub fn Heart.read_clocks(self) -> Heartbeat {
  Heartbeat {
    run: @run,
    wall: Clock.now(),
    since_boot_micros: Process.read_clock(:since_boot) / 1000,
  }
}

// A heartbeat takes a filer's own path, through the socket and into the store. So it's missed
// when the intake takes no callers or can't save, even if the process is still running.
pub fn Heart.beat(self) {
  claim before State.add_heartbeat(_, saved) { saved.run == @run and client.ping returned _ }
  claim if succeeds {
    Database.change returned _ and State.add_heartbeat returned _
  }

  beat = @read_clocks()
  tasks.limit_waits(uptime.longest_silence, () => client.ping(@socket))
  database.change(rules.no_caller(), (state, tx) => {
    tx.allow_when_full()
    state.add_heartbeat(beat)
  })
}

// An intake that's shutting down takes no new filers, so it doesn't count as up.
pub fn Heart.keep_beating(self) {
  while not listener.is_stopping() {
    @beat() catch e { Log.line("a heartbeat wasn't saved: {e}") }
    if tasks.sleep(uptime.heartbeat_interval) is not :woke { return }
  }
}
