// Reads the system's clocks, and saves heartbeats.
import codec
import io
import tasks
import unix { Process }
import server/listener
import server/rules
import ./state { database }
import ./uptime { Heartbeat, Run }

// Call this just before listening.
pub fn begin_run() -> Run {
  boot_id = io.read_text("/proc/sys/kernel/random/boot_id")
  Run { id: codec.hex(Random.bytes(16)), boot_id: boot_id.trim(), opened: Clock.now() }
}

// The heartbeats share the filings' store, so they stop whenever filings can't be saved.
pub fn save(run: Run) {
  beat = Heartbeat {
    run,
    wall: Clock.now(),
    since_boot_micros: Process.read_clock(:since_boot) / 1000,
  }

  database.change(rules.no_caller(), (state, tx) => {
    tx.allow_when_full()
    state.add_heartbeat(beat)
  })
}

// An intake that's shutting down takes no new filers, so it doesn't count as up.
pub fn keep_beating(run: Run) {
  while not listener.is_stopping() {
    save(run) catch e { Log.line("a heartbeat wasn't saved: {e}") }
    if tasks.sleep(uptime.heartbeat_interval) is not :woke { return }
  }
}
