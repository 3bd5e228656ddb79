// Words the intake's replies for people.
import zone { Zone }
import ./uptime { Gap }

pub fn outages(record: uptime.Record, clock: Zone) -> Text {
  var text = ""
  for gap in record.gaps { text.add("{gap_line(gap, clock)}\n") }
  for step in record.clock_steps {
    direction = if step.size() < 0s { "back" } else { "forward" }
    text.add(
      "{when(step.after, clock)}  the clock was set {direction} by {seconds(step.size().abs())}\n"
    )
  }

  text
}

fn gap_line(gap: Gap, clock: Zone) -> Text {
  if gap.cause is :first_start { return "{when(gap.possibly.end, clock)}  {gap.cause.text}" }
  at_least = gap.surely?.length() else 0s
  "{when(gap.possibly.start, clock)}  {gap.cause.text}, and was down for {seconds(at_least)} to "
    + "{seconds(gap.possibly.length())}"
}

fn when(moment: Moment, clock: Zone) -> Text {
  local = clock.to_local(moment)
  "{clock.format("%F %T", moment)}.{Int(local.time.ms).zero_pad(3)} {clock.format("%Z", moment)}"
}

fn seconds(length: Duration) -> Text { "{length.float_seconds().to_fixed(1)} s" }
