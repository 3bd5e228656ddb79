// Works out from two saved heartbeats what can have happened between them.
import json { Json }
import ./filing { Label }
import ./span { Span }

pub const heartbeat_interval = 1s

// A working intake saves a heartbeat at least this often. A longer silence is a gap.
pub const longest_silence = 3s

// The two clocks are read one after the other, so they never agree exactly.
const clock_tolerance = 1s

// One life of the intake's process.
pub data Run {
  id: Text,
  boot_id: Text,   // The kernel's, which changes when the machine restarts.
  opened: Moment,  // The run took no connection before this.
}

// Unlike `wall`, `since_boot_micros` isn't changed when someone sets the clock.
pub data Heartbeat { run: Run, wall: Moment, since_boot_micros: Int }

pub table Cause | text: Str {
  first_start   | "the intake first started"
  restart       | "the intake restarted"
  reboot        | "the machine restarted"
  stall         | "the intake stalled"
}

// The intake was down for all of `surely`, and at most for all of `possibly`.
pub data Gap { cause: Cause, possibly: Span, surely: Span? }

// The wall clock was set, so that it read `after` when it would have read `before`.
pub data ClockStep { before: Moment, after: Moment }

// A clerk's word that the clock was right. The counts give its place in the record, since times
// from a clock that has been set can't.
pub data Vouch {
  clerk: u32,
  at: Moment,
  reason: Label,
  gaps_before: Size,
  clock_steps_before: Size,
}

// Anyone may see these.
pub Gap is Json
pub ClockStep is Json
pub Vouch is Json

// This is negative if the clock went back.
pub fn ClockStep.size(self) -> Duration { @after - @before }

// All that the heartbeats have shown, and that clerks have said of the clock, oldest first.
pub data Record {
  gaps: List<Gap> = [],
  clock_steps: List<ClockStep> = [],
  vouches: List<Vouch> = [],
}

// Two tasks that save heartbeats may overtake each other.
pub fn Heartbeat.is_older_than(self, other: Heartbeat) -> Bool {
  // A new run's heartbeat is never set aside, though a reboot makes it look older.
  claim if @run.id != other.run.id { not result }

  @run.id == other.run.id and @since_boot_micros < other.since_boot_micros
}

// Nothing is known of the time before the first heartbeat.
pub fn gap_before(first: Heartbeat) -> Gap {
  claim result.possibly.covers(Span { start: Moment.epoch(), end: first.wall })
    and result.surely is none

  Gap {
    cause: :first_start,
    possibly: Span { start: Moment.epoch(), end: first.wall },
    surely: none,
  }
}

pub fn gap_between(last: Heartbeat, next: Heartbeat) -> Gap? {
  // Only a run that went on saving heartbeats counts as having been up.
  claim if last.run.id != next.run.id { result is not none }
  claim if result is some(gap) {
    gap.possibly.start <= last.wall and next.wall <= gap.possibly.end
  }

  claim if result?.surely is some(down) { last.wall <= down.start and down.end <= next.run.opened }

  cause = try cause_of_gap(last, next)
  if clock_step_between(last, next) is some(step) {
    // Either setting of the clock may be the right one, so the gap has no sure place.
    start = min(last.wall, last.wall + step.size())
    end = max(next.wall, next.wall - step.size())
    return Gap { cause, possibly: Span { start, end }, surely: none }
  }

  // A stalled intake may have gone on receiving, so no part of a stall is sure.
  down = Span { start: last.wall + longest_silence, end: next.run.opened }
  is_sure = cause is not :stall and down.start < down.end
  Gap {
    cause,
    possibly: Span { start: last.wall, end: next.wall },
    surely: if is_sure { down } else { none },
  }
}

pub fn clock_step_between(last: Heartbeat, next: Heartbeat) -> ClockStep? {
  size = if last.run.boot_id == next.run.boot_id {
    (next.wall - last.wall) - elapsed(last, next)
  } else {
    // The machine can't have booted before its last heartbeat, unless the clock went back.
    booted = next.wall - next.since_boot_micros * 1us
    min(booted - last.wall, 0s)
  }

  if size.abs() > clock_tolerance {
    ClockStep { before: next.wall - size, after: next.wall }
  } else {
    none
  }
}

fn cause_of_gap(last: Heartbeat, next: Heartbeat) -> Cause? {
  if last.run.boot_id != next.run.boot_id { return :reboot }
  if last.run.id != next.run.id { return :restart }
  if elapsed(last, next) > longest_silence { :stall } else { none }
}

// This only has a meaning within one boot.
fn elapsed(last: Heartbeat, next: Heartbeat) -> Duration {
  next.since_boot_micros * 1us - last.since_boot_micros * 1us
}
