fn at(seconds: Int) -> Moment { Moment.from_seconds(seconds) }
fn between(start: Int, end: Int) -> Span { Span { start: at(start), end: at(end) } }

// A heartbeat of a run that opened a second earlier.
fn beat(run: Str, boot: Str, wall: Int, since_boot: Int) -> Heartbeat {
  Heartbeat {
    run: Run { id: run, boot_id: boot, opened: at(wall - 1) },
    wall: at(wall),
    since_boot_micros: since_boot * 1_000_000,
  }
}

fn last_beat() -> Heartbeat { beat("run 1", "boot 1", 1000, 500) }

test "a silence of up to three seconds is no gap, and a longer one is a stall" {
  expect gap_between(last_beat(), beat("run 1", "boot 1", 1003, 503)) is none
  expect gap_between(last_beat(), beat("run 1", "boot 1", 1004, 504))
    == Gap { cause: :stall, possibly: between(1000, 1004), surely: none }
}

test "a restart is bounded on both sides" {
  expect gap_between(last_beat(), beat("run 2", "boot 1", 1100, 600))
    == Gap { cause: :restart, possibly: between(1000, 1100), surely: between(1003, 1099) }
  expect gap_between(last_beat(), beat("run 2", "boot 1", 1002, 502))
    == Gap { cause: :restart, possibly: between(1000, 1002), surely: none }
}

test "across a reboot, the wall clock is believed if it can be right" {
  next = beat("run 2", "boot 2", 1100, 20)
  expect clock_step_between(last_beat(), next) is none
  expect gap_between(last_beat(), next)
    == Gap { cause: :reboot, possibly: between(1000, 1100), surely: between(1003, 1099) }
}

test "a machine that booted before its last heartbeat has had its clock set back" {
  next = beat("run 2", "boot 2", 900, 20)
  expect clock_step_between(last_beat(), next) == ClockStep { before: at(1020), after: at(900) }
  expect gap_between(last_beat(), next)
    == Gap { cause: :reboot, possibly: between(880, 1020), surely: none }
}

test "setting the clock of a working intake isn't downtime" {
  size = each(-600, 600)
  next = beat("run 1", "boot 1", 1001 + size, 501)
  expect gap_between(last_beat(), next) is none
  expect clock_step_between(last_beat(), next)?.size() == size * 1s
}

test "a restart during which the clock was set has no sure part" {
  expect gap_between(last_beat(), beat("run 2", "boot 1", 1700, 600))
    == Gap { cause: :restart, possibly: between(1000, 1700), surely: none }
  expect gap_between(last_beat(), beat("run 2", "boot 1", 500, 600))
    == Gap { cause: :restart, possibly: between(400, 1100), surely: none }
}

test "the clocks may disagree by a second, and no more" {
  sign = each(-1, 1)
  next = beat("run 1", "boot 1", 1001 + sign, 501)
  expect clock_step_between(last_beat(), next) is none
  expect clock_step_between(last_beat(), Heartbeat { ..next, wall: next.wall + sign * 1us })?.size()
    == sign * (1s + 1us)
}
