// Words the intake's replies for people.
import tzdata
import zone { Zone }
import ./filing { Arrival, Decision, Entry, Receipt, Return, Upload }
import ./protocol { Outages, PartStatus, Status, Summary, Vouched }
import ./timeliness { Assessment }
import ./uptime { Gap, Vouch }

pub fn status(found: Status) -> Text {
  clock = court_clock(found.time_zone)
  (filer, reference) = found.id
  var lines: List<Text> = ["Filing {filer}/{reference}, for {found.deadline}"]
  lines.append(docket_lines(found.docket, clock))
  no_receipt = if found.docket.is_empty() { "No receipt yet" } else { "No new receipt yet" }
  match found.stage {
    :receipted(_) => {}
    :processing => lines.append(
      ["{no_receipt}: the checks are under way, or an upload is"] + progress_lines(found, clock)
    )
    :incomplete(outlook) => {
      lines.push("{no_receipt}: the package is incomplete")
      lines.append(progress_lines(found, clock))
      lines.append(assessment_lines("If completed now", outlook, clock))
    }
  }

  lines.append(found.uploads.filter_map(upload => unfinished_line(upload, clock)))
  lines.join("\n") + "\n"
}

fn docket_lines(docket: [Entry], clock: Zone) -> List<Text> {
  var lines = List<Text>()
  var previous: Int? = none
  for entry in docket {
    match entry {
      :issued(receipt) => {
        lines.append(receipt_lines(receipt, previous, clock))
        previous = receipt.number
      }
      :decided(decision) => lines.push(decision_line(decision, clock))
      :returned(returned) => lines.push(return_line(returned, clock))
    }
  }

  lines
}

fn receipt_lines(receipt: Receipt, previous: Int?, clock: Zone) -> List<Text> {
  replacing: Text = if previous is some(number) { ", replacing receipt {number}" } else { "" }
  var lines: List<Text> = [
    "Receipt {receipt.number}, issued {when(receipt.issued, clock)}{replacing}",
  ]
  for line in receipt.lines {
    lines.append(["  {line.part}"] + arrival_lines(line.arrival, clock))
    if line.original_arrived is some(original) {
      lines.push("    corrects a file that arrived {when(original, clock)}")
    }
  }

  lines + assessment_lines("Marked", receipt.assessment, clock)
}

fn assessment_lines(label: Str, assessment: Assessment, clock: Zone) -> List<Text> {
  mark: Text = "{label}: {assessment.ground.mark.text} ({assessment.ground.text})"
  due = assessment.due else return [mark]
  ["Due: {due_time(due, assessment.moved_to, clock)}", mark]
}

fn due_time(due: Moment, moved_to: Moment?, clock: Zone) -> Text {
  moved = moved_to else return when(due, clock)
  "{when(moved, clock)} (moved by an outage from {when(due, clock)})"
}

fn decision_line(decision: Decision, clock: Zone) -> Text {
  "Decided: {decision.ruling.name}, by user {decision.clerk} on {when(decision.at, clock)} ({decision.reason})"
}

fn return_line(returned: Return, clock: Zone) -> Text {
  Return { line, clerk, at, reason } = returned
  "Returned: {line.part}, by user {clerk} on {when(at, clock)} ({reason})"
}

fn progress_lines(found: Status, clock: Zone) -> List<Text> {
  found.parts.flat_map(part => part_lines(part, clock))
}

fn part_lines(part: PartStatus, clock: Zone) -> List<Text> {
  due: Text = if part.send_by is some(moment) {
    ", due {due_time(moment, part.moved_to, clock)}"
  } else {
    ""
  }

  (state, arrival): (Text, Arrival) = match part.standing {
    :missing => return ["  {part.name}: missing{due}"]
    :returned(arrival) => ("returned{due}", arrival)
    :not_stored(arrival) => ("not stored, so send the same file again", arrival)
    :checking(arrival) => ("being checked", arrival)
    :defective(arrival, defect) => ("defective ({defect.text}){due}", arrival)
    :accepted(arrival) => ("accepted", arrival)
  }

  ["  {part.name}: {state}"] + arrival_lines(arrival, clock)
}

fn arrival_lines(arrival: Arrival, clock: Zone) -> List<Text> {
  [
    "    arrived {when(arrival.at, clock)}, {arrival.size.with_noun("byte", "bytes")}",
    "    sha256 {arrival.sha256}",
  ]
}

fn unfinished_line(upload: Upload, clock: Zone) -> Text? {
  began = "Note: an upload of {upload.part} began {when(upload.began, clock)}"
  match upload.progress {
    :under_way => "{began}, and has no saved ending"
    :broke_off(_, size) => "{began}, and broke off after {size.with_noun("byte", "bytes")}"
    :arrived(_) => none
  }
}

pub fn list(filings: [Summary]) -> Text {
  var text = ""
  for Summary { id: (filer, reference), deadline, mark, is_returned } in filings {
    unmarked = if is_returned { "returned for correction" } else { "no receipt yet" }
    text.add("{filer}/{reference}\t{deadline}\t{mark?.text else unmarked}\n")
  }

  text
}

pub fn outages(found: Outages) -> Text {
  clock = court_clock(found.time_zone)
  var text = ""
  for gap in found.record.gaps { text.add("{gap_line(gap, clock)}\n") }
  for step in found.record.clock_steps {
    direction = if step.size() < 0s { "back" } else { "forward" }
    text.add(
      "{when(step.after, clock)}  the clock was set {direction} by {seconds(step.size().abs())}\n"
    )
  }

  for vouch in found.record.vouches { text.add("{vouch_line(vouch, clock)}\n") }
  text
}

pub fn vouched(saved: Vouched) -> Text {
  "{vouch_line(saved.vouch, court_clock(saved.time_zone))}\n"
}

fn vouch_line(vouch: Vouch, clock: Zone) -> Text {
  "{when(vouch.at, clock)}  user {vouch.clerk} vouched for the clock ({vouch.reason})"
}

fn gap_line(gap: Gap, clock: Zone) -> Text {
  if gap.cause is :first_start { return "{when(gap.possibly.end, clock)}  {gap.cause.text}" }
  at_least = gap.surely?.length() else 0s
  "{when(gap.possibly.start, clock)}  {gap.cause.text}, and was down for {seconds(at_least)} to "
    + "{seconds(gap.possibly.length())}"
}

// Each time is printed with its zone, so UTC will do if this build doesn't know the court's.
fn court_clock(time_zone: Str) -> Zone { tzdata.load(time_zone) else Zone.new_utc() }

fn when(moment: Moment, clock: Zone) -> Text {
  local = clock.to_local(moment)
  "{clock.format("%F %T", moment)}.{Int(local.time.ms).zero_pad(3)} {clock.format("%Z", moment)}"
}

fn seconds(length: Duration) -> Text { "{length.float_seconds().to_fixed(1)} s" }
