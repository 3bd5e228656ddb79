import io
import server/scenarios { main_host, move_clock, set_disk_fault, wait, write_file }
import ./helpers/scene { begin_upload, crash_for, intake, outages, restart_after, with_intake }

with scenarios

test "an intake that keeps running has no outages" {
  with_intake(() => {
    wait(20s)
    expect intake("outages").stdout.ends_with(" GMT  the intake first started\n")
    expect outages().is_empty()
  })
}

test "a crash is bounded by the heartbeats on each side, and is remembered" {
  with_intake(() => {
    crash_for(60s)
    main_host().power_loss()
    restart_after(20s)
    expect outages() == [
      "the intake restarted, and was down for 57.5 s to 60.5 s",
      "the intake restarted, and was down for 17.5 s to 20.5 s",
    ]
  })
}

test "a reboot is told from a restart by the kernel's boot id" {
  with_intake(() => {
    main_host().power_loss()
    write_file(scene.boot_id, "second boot\n")
    restart_after(20s)
    expect outages() is [line, ..] and line.starts_with("the machine restarted, ")
  })
}

test "a frozen intake may have been down" {
  with_intake(() => {
    main_host().pause(30s)
    wait(32s)
    expect outages() == ["the intake stalled, and was down for 0.0 s to 30.5 s"]
  })
}

test "an intake that can't save may have been down" {
  with_intake(() => {
    set_disk_fault(:full)
    wait(30s)
    set_disk_fault(:ok)
    wait(10s)
    expect outages() is [line]
      and line.starts_with("the intake stalled, and was down for 0.0 s to 3")
  })
}

test "an intake whose socket has been removed is down, though it's still running" {
  with_intake(() => {
    main_host().run_function(() => io.remove("socket") catch e { panic("it exists: {e}") })
    wait(60s)
    expect intake("outages").stderr.contains("the intake can't be reached")
    crash_for(0s)
    expect outages() == ["the intake restarted, and was down for 57.5 s to 60.5 s"]
  })
}

test "an intake that's shutting down is down, though it waits for an upload" {
  with_intake(() => {
    _connection = begin_upload("brief", 5, "he")
    main_host().send_sigterm()  // This returns when the intake exits, 9.4 s later.
    restart_after(20s)
    expect outages() == ["the intake restarted, and was down for 26.9 s to 29.9 s"]
  })
}

test "a change of the clock is noticed" {
  with_intake(() => {
    move_clock(-1h)
    wait(2s)
    expect outages() == ["the clock was set back by 3600.0 s"]
  })
}

test "a second intake refuses to share the data" {
  with_intake(() => {
    expect intake("serve --data data --rules court.json").exit_code == 3
    expect intake("outages").exit_code == 0
  })
}
