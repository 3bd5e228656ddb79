// Words the intake's replies for people.
import tzdata
import zone { Zone }
import ./filing { Arrival, Upload }
import ./protocol { Outages, PartStatus, Status }
import ./uptime { Gap }

pub fn status(found: Status) -> Text {
  clock = court_clock(found.time_zone)
  (filer, reference) = found.id
  var lines: List<Text> = ["Filing {filer}/{reference}, for {found.deadline}"]
  for part in found.parts {
    lines.append(part_lines(part, clock))
    for upload in found.uploads {
      if upload.part == part.name and unfinished_line(upload, clock) is some(line) {
        lines.push(line)
      }
    }
  }

  lines.join("\n") + "\n"
}

fn part_lines(part: PartStatus, clock: Zone) -> List<Text> {
  (state, arrival): (Text, Arrival) = match part.standing {
    :missing => return ["  {part.name}: missing"]
    :not_stored(arrival) => ("not stored, so send the same file again", arrival)
    :checking(arrival) => ("being checked", arrival)
    :defective(arrival, defect) => ("defective, since {defect.text}", arrival)
    :accepted(arrival) => ("accepted", arrival)
  }

  [
    "  {part.name}: {state}",
    "    arrived {when(arrival.at, clock)}, {arrival.size.with_noun("byte", "bytes")}",
    "    sha256 {arrival.sha256}",
  ]
}

fn unfinished_line(upload: Upload, clock: Zone) -> Text? {
  began = "    an upload began {when(upload.began, clock)}"
  match upload.progress {
    :under_way => "{began}, and has no saved ending"
    :broke_off(_, size) => "{began}, and broke off after {size.with_noun("byte", "bytes")}"
    :arrived(_) => none
  }
}

pub fn outages(found: Outages) -> Text {
  clock = court_clock(found.time_zone)
  var text = ""
  for gap in found.record.gaps { text.add("{gap_line(gap, clock)}\n") }
  for step in found.record.clock_steps {
    direction = if step.size() < 0s { "back" } else { "forward" }
    text.add(
      "{when(step.after, clock)}  the clock was set {direction} by {seconds(step.size().abs())}\n"
    )
  }

  text
}

fn gap_line(gap: Gap, clock: Zone) -> Text {
  if gap.cause is :first_start { return "{when(gap.possibly.end, clock)}  {gap.cause.text}" }
  at_least = gap.surely?.length() else 0s
  "{when(gap.possibly.start, clock)}  {gap.cause.text}, and was down for {seconds(at_least)} to "
    + "{seconds(gap.possibly.length())}"
}

// Each time is printed with its zone, so UTC will do if this build doesn't know the court's.
fn court_clock(time_zone: Str) -> Zone { tzdata.load(time_zone) else Zone.new_utc() }

fn when(moment: Moment, clock: Zone) -> Text {
  local = clock.to_local(moment)
  "{clock.format("%F %T", moment)}.{Int(local.time.ms).zero_pad(3)} {clock.format("%Z", moment)}"
}

fn seconds(length: Duration) -> Text { "{length.float_seconds().to_fixed(1)} s" }
