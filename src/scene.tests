// Helpers for the tests that run the real main on a simulated machine.
import server/scenarios { CommandResult, main_host, run_command, wait, write_file }
import ./main

const boot_id = "/proc/sys/kernel/random/boot_id"

// Runs a scene beside an intake, which starts on Monday 2027-03-01 at 09:00 UTC.
pub fn with_intake(scene: fn()) {
  scenarios.run(main.main, autostart: false, files: [(boot_id, "first boot\n")], () => {
    main_host().start_service("-s socket serve --data data")
    wait(500ms)
    scene()
  })
}

pub fn intake(arguments: Str) -> CommandResult { run_command("-s socket {arguments}") }

pub fn crash_for(time: Duration) {
  main_host().kill()
  restart_after(time)
}

pub fn restart_after(time: Duration) {
  wait(time)
  main_host().start()
  wait(500ms)
}
