// Turns a filing's evidence into the best and the worst history that it allows, and judges them.
import time { Date }
import ./court { Court }
import ./filing { Filing, Label, Upload }
import ./span { Span }
import ./timeliness { Assessment, Correction, History, Part }
import ./uptime { Gap }

// A clock that had to be set may have been wrong before, or be wrong after. So a step puts in doubt
// every filing that was still open, or that began or fell due within this time.
const clock_doubt_lasts = 24h

data Bounds { best: History, worst: History }

// A part that isn't there yet is taken to arrive `now`.
pub fn assess(filing: Filing, court: Court, record: uptime.Record, now: Moment) -> Assessment {
  last_day = court.last_day_for_main(filing.cover.deadline)
    else return Assessment { due: none, ground: :unlisted_deadline }
  Bounds { best, worst } = bounds(filing, court, last_day, record, now)
  Assessment {
    due: court.cutoff(last_day),
    ground: timeliness.judge(best, worst, court.outage_rule()),
  }
}

// Returns when a part is due, or when its correction period ends if that's later.
pub fn send_by(filing: Filing, part: Label, court: Court) -> Moment? {
  main_day = try court.last_day_for_main(filing.cover.deadline)
  due = court.cutoff(last_day_for(filing, part, court, main_day))
  (_, found) = filing.first_defective(part) else return due
  max(due, court.cutoff(court.last_day_to_correct(found) else return due))
}

fn last_day_for(filing: Filing, part: Label, court: Court, main_day: Date) -> Date {
  if part == filing.cover.parts[0] { main_day } else { court.last_day_for_exhibits(main_day) }
}

fn bounds(
  filing: Filing,
  court: Court,
  main_day: Date,
  record: uptime.Record,
  now: Moment,
) -> Bounds {
  var start = court.cutoff(main_day)
  for _, upload in filing.uploads { start = min(start, upload.began) }
  doubt = clock_doubt(record, start - clock_doubt_lasts)

  var best = History { parts: [], outages: record.gaps.map(gap => longest(gap, doubt)) }
  var worst = History { parts: [], outages: record.gaps.map(gap => shortest(gap, doubt)) }
  for name in filing.cover.parts {
    arrived = filing.standing(name).usable_arrival()?.at else now
    latest = arrived + doubt
    deadline = court.deadline(last_day_for(filing, name, court, main_day), latest)
    earliest = earliest_chance(filing, name, record.gaps, arrived, of_defective: false) - doubt
    var at_best = Part { arrived: earliest, deadline }
    var at_worst = Part { arrived: latest, deadline }

    if filing.first_defective(name) is some((original, found))
        and court.last_day_to_correct(found - doubt) is some(last_day)
        and court.last_day_to_correct(found + doubt) is some(last_day_at_best) {
      period = court.deadline(last_day, latest)
      ends_at_best = court.cutoff(last_day_at_best)
      first_chance = earliest_chance(filing, name, record.gaps, original, of_defective: true)
      at_best.correction = Correction {
        original_arrived: first_chance - doubt,
        deadline: period.filter(cutoff => cutoff >= ends_at_best),
      }

      at_worst.correction = Correction { original_arrived: original + doubt, deadline: period }
    }

    best.parts.push(at_best)
    worst.parts.push(at_worst)
  }

  Bounds { best, worst }
}

// ## Doubt about arrivals

// Returns the earliest that a part would have arrived if the intake had never failed. It looks
// either at the uploads that proved defective, or at all the others.
fn earliest_chance(
  filing: Filing,
  part: Label,
  gaps: [Gap],
  arrived: Moment,
  of_defective: Bool,
) -> Moment {
  claim result <= arrived

  var earliest = arrived
  for _, upload in filing.uploads {
    if upload.part != part or filing.is_defective(upload) != of_defective { continue }
    if chance(upload, gaps) is some(moment) { earliest = min(earliest, moment) }
  }

  earliest
}

// Returns none if the filer dropped the upload while the intake was working.
fn chance(upload: Upload, gaps: [Gap]) -> Moment? {
  var (ended, earliest): (Moment, Moment?) = match upload.progress {
    :under_way => (upload.began, upload.began)
    :broke_off(at, _) => (at, none)
    :arrived(arrival) => (arrival.at, arrival.at)
  }

  for gap in gaps {
    if may_have_held_up(gap, upload.began, ended) {
      earliest = min(earliest else ended, min(upload.began, gap.possibly.start))
    }
  }

  earliest
}

// The kernel goes on taking connections and bytes for a stalled intake, which reads them when it
// wakes. That may be just after its next heartbeat, or it may exit without saving one.
fn may_have_held_up(gap: Gap, began: Moment, ended: Moment) -> Bool {
  backlog = if gap.cause is :stall { uptime.heartbeat_interval } else { 0s }
  gap.possibly.start <= ended and began <= gap.possibly.end + backlog
}

// ## Doubt about outages and the clock

// Returns how far off any time after `since` may be.
fn clock_doubt(record: uptime.Record, since: Moment) -> Duration {
  var doubt = 0s
  for step in record.clock_steps {
    if max(step.before, step.after) >= since { doubt += step.size().abs() }
  }

  doubt
}

fn longest(gap: Gap, doubt: Duration) -> Span { gap.possibly.widened(doubt) }

fn shortest(gap: Gap, doubt: Duration) -> Span {
  gap.surely?.widened(-doubt) else Span { start: gap.possibly.end, end: gap.possibly.end }
}
