// Helpers for the tests that run the real main on a simulated machine.
import server/scenarios { CommandResult, main_host, run_command, wait, write_file }
import ./main

const boot_id = "/proc/sys/kernel/random/boot_id"

// A scene begins on Monday 2027-03-01 at 09:00 UTC, and this court closes two minutes later.
pub const rules: Str = """
  \{
    "time_zone": "Europe/London",
    "closing_time": "09:02",
    "closed_weekdays": ["saturday", "sunday"],
    "holidays": ["2027-03-02"],
    "correction_days": 2,
    "exhibit_days": 0,
    "outage": \{ "down_seconds": 30, "within_last_seconds": 100 },
    "clerks": [],
    "deadlines": \{ "answer": "2027-03-01" }
  }
  """

// Runs a scene beside an intake that has just started.
pub fn with_intake(scene: fn()) {
  files: [(Str, [u8])] = [(boot_id, "first boot\n"), ("court.json", rules)]
  scenarios.run(main.main, autostart: false, files: files, () => {
    main_host().start_service("-s socket serve --data data --rules court.json")
    wait(500ms)
    scene()
  })
}

pub fn intake(arguments: Str) -> CommandResult { run_command("-s socket {arguments}") }

pub fn crash_for(time: Duration) {
  main_host().kill()
  restart_after(time)
}

pub fn restart_after(time: Duration) {
  wait(time)
  main_host().start()
  wait(500ms)
}
