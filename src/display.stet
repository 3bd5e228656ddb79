// Words the intake's replies for people.
import tzdata
import zone { Zone }
import ./protocol { Outages }
import ./uptime { Gap }

pub fn outages(found: Outages) -> Text {
  clock = court_clock(found.time_zone)
  var text = ""
  for gap in found.record.gaps { text.add("{gap_line(gap, clock)}\n") }
  for step in found.record.clock_steps {
    direction = if step.size() < 0s { "back" } else { "forward" }
    text.add(
      "{when(step.after, clock)}  the clock was set {direction} by {seconds(step.size().abs())}\n"
    )
  }

  text
}

fn gap_line(gap: Gap, clock: Zone) -> Text {
  if gap.cause is :first_start { return "{when(gap.possibly.end, clock)}  {gap.cause.text}" }
  at_least = gap.surely?.length() else 0s
  "{when(gap.possibly.start, clock)}  {gap.cause.text}, and was down for {seconds(at_least)} to "
    + "{seconds(gap.possibly.length())}"
}

// Each time is printed with its zone, so UTC will do if this build doesn't know the court's.
fn court_clock(time_zone: Str) -> Zone { tzdata.load(time_zone) else Zone.new_utc() }

fn when(moment: Moment, clock: Zone) -> Text {
  local = clock.to_local(moment)
  "{clock.format("%F %T", moment)}.{Int(local.time.ms).zero_pad(3)} {clock.format("%Z", moment)}"
}

fn seconds(length: Duration) -> Text { "{length.float_seconds().to_fixed(1)} s" }
