// What a filing's evidence leaves open, as NOTES.md words it. Only claims use this. It judges the
// code in assessment.stet, so it shares none of it.
import time { Date }
import ./court { Court }
import ./filing { Filing, Label, Upload }
import ./span { Span }
import ./timeliness { Correction, History, Mark, Part }
import ./uptime { ClockStep, Gap }

// A sure mark is right whatever really happened, and a clerk is asked only if that could matter.
pub spec fn bears_out(
  mark: Mark,
  filing: Filing,
  court: Court,
  record: uptime.Record,
  now: Moment,
) -> Bool {
  main_day = court.last_day_for_main(filing.cover.deadline) else return mark is :needs_clerk
  could_be_timely = any truth: History {
    could_have_happened(truth, filing, court, main_day, record, now)
      and timeliness.is_timely(truth, court.outage_rule())
  }

  could_be_late = any truth: History {
    could_have_happened(truth, filing, court, main_day, record, now)
      and not timeliness.is_timely(truth, court.outage_rule())
  }

  match mark {
    :timely => not could_be_late
    :late => not could_be_timely
    :needs_clerk =>
      (could_be_timely and could_be_late) or not record.gaps.all(gap => is_coherent(gap))
  }
}

// Whether `truth` fits the evidence. It has one outage for each gap, which may be empty.
pub spec fn could_have_happened(
  truth: History,
  filing: Filing,
  court: Court,
  main_day: Date,
  record: uptime.Record,
  now: Moment,
) -> Bool {
  error = clock_error(filing, court.cutoff(main_day), record.clock_steps)
  truth.outages.size == record.gaps.size
    and every i in 0..record.gaps.size { could_be_outage(truth.outages[i], record.gaps[i], error) }
    and truth.parts.size == filing.cover.parts.size
    and every i in 0..truth.parts.size {
      name = filing.cover.parts[i]
      last_day = if i == 0 { main_day } else { court.last_day_for_exhibits(main_day) }
      could_be_part(truth.parts[i], filing, name, court, last_day, record.gaps, error, now)
    }
}

// ## The clock

// Any time may be off by this much either way.
pub spec fn clock_error(filing: Filing, due: Moment, steps: [ClockStep]) -> Duration {
  min(steps.sum(step => error_from(step, filing, due)), 1 << 60) * 1us  // The longest Duration.
}

// A step counts unless the filing both began and fell due more than a day after it.
pub spec fn error_from(step: ClockStep, filing: Filing, due: Moment) -> Int {
  until = max(step.before, step.after) + 24h
  counts = due <= until or any _, upload in filing.uploads { upload.began <= until }
  if counts { (step.after - step.before).abs().micros() } else { 0 }
}

// ## Outages

// The intake was down for all of the gap's sure part, and at no time outside the gap.
pub spec fn could_be_outage(down: Span, gap: Gap, error: Duration) -> Bool {
  is_inside(down.start, down.end, gap.possibly.start - error, gap.possibly.end + error)
    and (gap.surely is not some(sure)
      or is_inside(sure.start + error, sure.end - error, down.start, down.end))
}

// No outage fits a gap whose sure part is outside it.
pub spec fn is_coherent(gap: Gap) -> Bool {
  gap.surely is not some(sure)
    or (gap.possibly.start <= sure.start and sure.end <= gap.possibly.end)
}

spec fn is_inside(start: Moment, end: Moment, outer_start: Moment, outer_end: Moment) -> Bool {
  end <= start or (outer_start <= start and end <= outer_end)
}

// ## Arrivals

pub spec fn could_be_part(
  part: Part,
  filing: Filing,
  name: Label,
  court: Court,
  last_day: Date,
  gaps: [Gap],
  error: Duration,
  now: Moment,
) -> Bool {
  saved = filing.standing(name).usable_arrival()?.at else now
  part.deadline == court.deadline(last_day, saved + error)
    and could_be_arrival(part.arrived, saved, filing, name, false, gaps, error)
    and could_be_correction(part.correction, filing, name, court, gaps, error, saved + error)
}

// The period ends when it would for some time at which the defect may have been found.
pub spec fn could_be_correction(
  correction: Correction?,
  filing: Filing,
  name: Label,
  court: Court,
  gaps: [Gap],
  error: Duration,
  latest: Moment,
) -> Bool {
  (original, found) = filing.first_defective(name) else return correction is none
  first_day = court.last_day_to_correct(found - error) else return correction is none
  last_day = court.last_day_to_correct(found + error) else return correction is none
  made = correction else return false
  cutoffs = court.deadline(first_day, latest)
  could_be_arrival(made.original_arrived, original, filing, name, true, gaps, error)
    and every cutoff in made.deadline { cutoffs.has(cutoff) }
    and every cutoff in cutoffs { cutoff < court.cutoff(last_day) or made.deadline.has(cutoff) }
}

// It came no later than its saved time, and no earlier than that or another upload's chance.
pub spec fn could_be_arrival(
  arrived: Moment,
  saved: Moment,
  filing: Filing,
  name: Label,
  is_defective: Bool,
  gaps: [Gap],
  error: Duration,
) -> Bool {
  arrived <= saved + error and any chance: Moment {
    chance - error <= arrived
      and (saved <= chance or any _, upload in filing.uploads {
        upload.part == name
          and filing.is_defective(upload) == is_defective
          and could_have_come_by(chance, upload, gaps)
      })
  }
}

pub spec fn could_have_come_by(moment: Moment, upload: Upload, gaps: [Gap]) -> Bool {
  by_itself = match upload.progress {
    :under_way => upload.began <= moment
    :broke_off(_, _) => false
    :arrived(arrival) => arrival.at <= moment
  }

  by_itself or any gap in gaps {
    overlaps(upload, gap) and min(upload.began, gap.possibly.start) <= moment
  }
}

// An upload with no saved ending may have lasted for any time.
pub spec fn overlaps(upload: Upload, gap: Gap) -> Bool {
  ended_before = match upload.progress {
    :under_way => false
    :broke_off(at, _) => at < gap.possibly.start
    :arrived(arrival) => arrival.at < gap.possibly.start
  }

  not ended_before and upload.began <= gap.possibly.end + if gap.cause is :stall { 1s } else { 0s }
}

// A new gap rules out no arrival that was possible without it.
pub proof fn more_gaps_allow_more(
  part: Part,
  filing: Filing,
  name: Label,
  court: Court,
  last_day: Date,
  gaps: [Gap],
  more: [Gap],
  error: Duration,
  now: Moment,
) {
  require gaps.is_prefix_of(more)
  claim if could_be_part(part, filing, name, court, last_day, gaps, error, now) {
    could_be_part(part, filing, name, court, last_day, more, error, now)
  }

  prove every gap in gaps { more.has(gap) }
}
