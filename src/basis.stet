// What a filing's mark and its due times are both worked out from, and what that leaves in doubt.
import time { Date }
import ./court { Court }
import ./evidence { Evidence }
import ./filing { Filing, Label, Slot, Upload }
import ./span { Span }
import ./uptime { ClockStep, Gap, Vouch }

// A clock that had to be set may have been wrong before, or be wrong after. So a step puts in doubt
// every filing that was still open, or that began or fell due within this time.
const clock_doubt_lasts = 24h

// How long the intake may take to get to all the filers who waited out a stall.
const longest_backlog = 1m

// A vouch only covers a filing that falls due more than this long after it.
const vouch_margin = 24h

pub type Basis {
  pub readonly filing: read Filing,
  pub readonly court: read Court,
  pub readonly main_day: Date,   // The last day for the main document, before any outage moves it.
  pub readonly gaps: [Gap],      // Those since the latest vouch that covers the filing.
  pub readonly doubt: Duration,  // How far off any time may be.
}
  claim @doubt >= 0s

// Returns none if the court hasn't listed the filing's deadline.
pub fn Basis.of(filing: Filing, court: Court, record: uptime.Record) -> Basis? {
  claim if court.last_day_for_main(filing.cover.deadline) is some(main_day) {
    result is some(basis) and every now: Moment {
      identical(basis.evidence(now), evidence.of(filing, court, main_day, record, now))
    }
  } else {
    result is none
  }

  main_day = try court.last_day_for_main(filing.cover.deadline)
  due = court.cutoff(main_day)
  vouch = covering_vouch(filing, due, record.vouches)
  Basis {
    filing,
    court,
    main_day,
    gaps: record.gaps[(vouch?.gaps_before else 0)..],
    doubt: clock_doubt(filing, due, record.clock_steps[(vouch?.clock_steps_before else 0)..]),
  }
}

// The same facts, as the claims take them. Their proofs need this to be inline.
pub inline spec fn Basis.evidence(self, now: Moment) -> Evidence {
  Evidence { filing: @filing, court: @court, main_day: @main_day, gaps: @gaps, error: @doubt, now }
}

// This lets a proof compare two records.
pub inline spec fn Basis.with_gaps(self, gaps: [Gap]) -> Basis { Basis { ..self, gaps } }

pub fn Basis.last_day_for(self, part: Label) -> Date {
  if part == @filing.cover.parts[0] { @main_day } else { @court.last_day_for_exhibits(@main_day) }
}

// ## Vouches and the clock

fn covering_vouch(filing: Filing, due: Moment, vouches: [Vouch]) -> Vouch? {
  claim result == evidence.latest_to_cover(filing, due, vouches)

  var before_filing = vouches.size
  for _, upload in filing.uploads { before_filing = min(before_filing, upload.vouches_before) }
  prove before_filing == vouches.size
    or any _, upload in filing.uploads { upload.vouches_before == before_filing }

  for i, vouch in reverse vouches {
    invariant evidence.latest_to_cover(filing, due, vouches)
      == evidence.latest_to_cover(filing, due, vouches[..i])

    if i < before_filing and vouch.at + vouch_margin < due {
      prove every _, upload in filing.uploads { upload.vouches_before > i }

      return vouch
    }
  }

  none
}

// Returns how far off any time that bears on the filing may be.
fn clock_doubt(filing: Filing, due: Moment, steps: [ClockStep]) -> Duration {
  claim result == evidence.clock_error(filing, due, steps) and result >= 0s

  var start = due
  for _, upload in filing.uploads { start = min(start, upload.began) }
  prove every moment: Moment {
    (start <= moment)
      == (due <= moment or any _, upload in filing.uploads { upload.began <= moment })
  }

  var doubt = 0s
  for step in steps {
    if max(step.before, step.after) + clock_doubt_lasts >= start { doubt += step.size().abs() }
  }

  doubt
}

// ## Doubt about outages

pub fn Basis.longest_outages(self) -> List<Span> { @gaps.map(gap => longest(gap, @doubt)) }
pub fn Basis.shortest_outages(self) -> List<Span> { @gaps.map(gap => shortest(gap, @doubt)) }

fn longest(gap: Gap, doubt: Duration) -> Span { gap.possibly.widened(doubt) }

fn shortest(gap: Gap, doubt: Duration) -> Span {
  gap.surely?.widened(-doubt) else Span { start: gap.possibly.end, end: gap.possibly.end }
}

// ## Doubt about arrivals

// Returns the earliest that a part would have arrived if the intake had never failed. It looks
// either at the uploads that proved defective, or at all the others.
pub fn Basis.earliest_chance(self, slot: Slot, arrived: Moment, of_defective: Bool) -> Moment {
  claim result <= arrived
  claim every moment: Moment {
    (result <= moment)
      == (arrived <= moment or evidence.had_chance(@filing, slot, of_defective, @gaps, moment))
  }

  var earliest = arrived
  for _, upload in @filing.uploads {
    if not @filing.counts_for(upload, slot) or @filing.is_defective(upload) != of_defective {
      continue
    }

    if chance(upload, @gaps) is some(moment) { earliest = min(earliest, moment) }
  }

  earliest
}

// Returns none if the filer dropped the upload while the intake was working.
fn chance(upload: Upload, gaps: [Gap]) -> Moment? {
  claim every moment: Moment {
    (result is some(earliest) and earliest <= moment)
      == evidence.could_have_come_by(moment, upload, gaps)
  }

  var (ended, earliest): (Moment, Moment?) = match upload.progress {
    :under_way => (upload.began, upload.began)
    :broke_off(at, _) => (at, none)
    :arrived(arrival) => (arrival.at, arrival.at)
  }

  for gap in gaps {
    if may_have_held_up(gap, upload.began, ended) {
      earliest = min(earliest else ended, min(upload.began, gap.possibly.start))
    }
  }

  earliest
}

// The kernel goes on taking connections and bytes for a stalled intake, which reads them when it
// wakes. That may be well after its next heartbeat, or it may exit without saving one.
fn may_have_held_up(gap: Gap, began: Moment, ended: Moment) -> Bool {
  backlog = if gap.cause is :stall { longest_backlog } else { 0s }
  gap.possibly.start <= ended and began <= gap.possibly.end + backlog
}
