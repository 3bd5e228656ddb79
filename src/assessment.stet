// Turns a filing's evidence into the best and the worst history that it allows, and judges them.
import time { Date }
import ./court { Court }
import ./evidence { Evidence }
import ./filing { Filing, Label, Slot, Upload }
import ./span { Span }
import ./timeliness { Assessment, Correction, Deadline, Ground, History, Part, Version }
import ./uptime { ClockStep, Gap, Vouch }

// A clock that had to be set may have been wrong before, or be wrong after. So a step puts in doubt
// every filing that was still open, or that began or fell due within this time.
const clock_doubt_lasts = 24h

// How long the intake may take to get to all the filers who waited out a stall.
const longest_backlog = 1m

// A vouch only covers a filing that falls due more than this long after it.
const vouch_margin = 24h

data Bounds { best: History, worst: History }

// A part that isn't there yet is taken to arrive `now`.
pub fn assess(filing: Filing, court: Court, record: uptime.Record, now: Moment) -> Assessment {
  claim evidence.bears_out(result.ground.mark, filing, court, record, now)

  // Once a clerk has decided a filing, only a clerk marks it.
  claim (result.ground is :decided_earlier) == filing.was_decided()

  // A wait is the reason just when the filing is surely late without one, and not with one.
  claim if not filing.was_decided()
      and court.last_day_for_main(filing.cover.deadline) is some(main_day) {
    known = evidence.of(filing, court, main_day, record, now)
    not known.is_coherent()
      or (result.ground is :unsure_wait)
        == (known.could_be(true, court.longest_wait()) and not known.could_be(true, 0s))
  }

  // Whoever beat every cutoff is told so, and nobody else is.
  claim if not filing.was_decided()
      and court.last_day_for_main(filing.cover.deadline) is some(main_day) {
    known = evidence.of(filing, court, main_day, record, now)
    (result.ground is :in_time)
      == every name in filing.cover.parts { known.is_punctual(filing.current_slot(name)) }
  }

  // The deadline is moved as far as is sure, however any doubt about the downtime is resolved.
  claim if court.last_day_for_main(filing.cover.deadline) is some(main_day) {
    result.due == court.cutoff(main_day)
      and result.moved_to != result.due
      and evidence.for_due_times(filing, court, main_day, record)
        .is_sure_cutoff(main_day, result.moved_to else court.cutoff(main_day))
  } else {
    result.due is none and result.moved_to is none
  }

  was_decided = filing.was_decided()
  last_day = court.last_day_for_main(filing.cover.deadline) else return Assessment {
    due: none,
    ground: if was_decided { :decided_earlier } else { :unlisted_deadline },
  }

  due = court.cutoff(last_day)
  moved_to = moved_due(filing, court, last_day, record)
  if was_decided {
    return Assessment { due, ground: :decided_earlier, moved_to }
  }

  counted = what_counts(filing, due, record)
  doubt = clock_doubt(filing, due, counted.clock_steps)
  Bounds { best, worst } = bounds(filing, court, last_day, counted.gaps, doubt, now)
  ground = timeliness.judge(best, worst, court.outage_rule(), court.longest_wait())
  prove evidence.bears_out(ground.mark, filing, court, record, now) by {
    if court.last_day_for_main(filing.cover.deadline) is some(day) {
      known = evidence.of(filing, court, day, record, now)
      given = Evidence { filing, court, main_day: last_day, gaps: counted.gaps, error: doubt, now }
      prove identical(known, given)
      prove every seen: History {
        if known.allows(seen) { given.allows(seen) }
      } by {
        evidence.equal_evidence_allows_the_same(known, last_day, given.gaps, doubt, seen)
      }

      if given.is_coherent() {
        evidence.equal_evidence_allows_the_same(given, day, known.gaps, known.error, best)
        evidence.equal_evidence_allows_the_same(given, day, known.gaps, known.error, worst)
      }

      judgment_is_borne_out(
        evidence.of(filing, court, day, record, now),
        best,
        worst,
        court.longest_wait(),
        ground,
      )
    }
  }

  Assessment { due, ground, moved_to }
}

// ## Due times

// The downtime that a timely mark can rely on, and how far off any time may be.
data SureDowntime { outages: List<Span>, doubt: Duration }

fn sure_downtime(
  filing: Filing,
  court: Court,
  main_day: Date,
  record: uptime.Record,
) -> SureDowntime {
  claim result.is_least_in(evidence.for_due_times(filing, court, main_day, record))

  due = court.cutoff(main_day)
  counted = what_counts(filing, due, record)
  doubt = clock_doubt(filing, due, counted.clock_steps)
  SureDowntime { outages: counted.gaps.map(gap => shortest(gap, doubt)), doubt }
}

// The intake was down for at least these outages, and perhaps for no longer.
spec fn SureDowntime.is_least_in(self, known: Evidence) -> Bool {
  @doubt == known.error
    and (not known.is_coherent() or known.allows_outages(@outages))
    and every truth: List<Span> {
      if known.allows_outages(truth) { timeliness.covers(truth, @outages) }
    }
}

fn SureDowntime.cutoff(self, court: Court, last_day: Date) -> Moment {
  claim every known: Evidence {
    if @is_least_in(known) and identical(known.court, court) {
      known.is_sure_cutoff(last_day, result)
    }
  }

  court.cutoff(court.last_day_after_outages(last_day, @outages))
}

// Returns none unless an outage has surely moved the main document's cutoff.
fn moved_due(filing: Filing, court: Court, main_day: Date, record: uptime.Record) -> Moment? {
  claim evidence.for_due_times(filing, court, main_day, record)
    .is_sure_cutoff(main_day, result else court.cutoff(main_day))
  claim result != court.cutoff(main_day)

  moved = sure_downtime(filing, court, main_day, record).cutoff(court, main_day)
  if moved != court.cutoff(main_day) { moved } else { none }
}

// Returns when a part is due, before any outage has moved that.
pub fn send_by(filing: Filing, part: Label, court: Court, record: uptime.Record) -> Moment? {
  main_day = try court.last_day_for_main(filing.cover.deadline)
  holds_place = may_hold_place(filing, filing.current_slot(part), court, main_day, record)
  part_due(filing, part, court, main_day, SureDowntime { outages: [], doubt: 0s }, holds_place)
}

// Returns none unless an outage has surely moved that time.
pub fn moved_send_by(filing: Filing, part: Label, court: Court, record: uptime.Record) -> Moment? {
  // A moved time is later than the old one, and the filer has until then whatever the downtime was.
  claim if result is some(moved) {
    send_by(filing, part, court, record) is some(unmoved)
      and unmoved < moved
      and court.last_day_for_main(filing.cover.deadline) is some(main_day)
      and evidence.for_due_times(filing, court, main_day, record).is_sure_end(part, moved)
  }

  main_day = try court.last_day_for_main(filing.cover.deadline)
  sure = sure_downtime(filing, court, main_day, record)
  holds_place = may_hold_place(filing, filing.current_slot(part), court, main_day, record)
  moved = part_due(filing, part, court, main_day, sure, holds_place)
  if moved > try send_by(filing, part, court, record) { moved } else { none }
}

// Whether the slot has a first defective file that may have been in time.
fn may_hold_place(
  filing: Filing,
  slot: Slot,
  court: Court,
  main_day: Date,
  record: uptime.Record,
) -> Bool {
  spec known = evidence.for_due_times(filing, court, main_day, record)
  claim if known.may_hold_place(slot) { result }
  claim if result and known.is_coherent() { known.may_hold_place(slot) }

  original = filing.first_defective(slot) else return false
  due = court.cutoff(main_day)
  counted = what_counts(filing, due, record)
  doubt = clock_doubt(filing, due, counted.clock_steps)
  deadline = court.deadline(last_day_for(filing, slot.part, court, main_day), original.arrival.at)

  // An upload that was lost may have been of the same file.
  chance = min(
    earliest_chance(filing, slot, counted.gaps, original.arrival.at, of_defective: true),
    earliest_chance(filing, slot, counted.gaps, original.arrival.at, of_defective: false),
  )

  earliest = chance - doubt - court.longest_wait()
  outages = counted.gaps.map(gap => longest(gap, doubt))

  // No history has the file come earlier or an outage last longer, and one has it just so.
  prove known.gaps == counted.gaps and known.error == doubt
  prove if known.is_coherent() { known.allows_outages(outages) }
  prove every truth: List<Span> {
    if known.allows_outages(truth) { timeliness.covers(outages, truth) }
  }

  prove every moment: Moment {
    (chance <= moment) == known.may_have_come_by(slot, original.arrival.at, moment)
  }

  is_met = timeliness.meets(earliest, deadline, outages, court.outage_rule())
  prove every arrived: Moment {
    if earliest <= arrived and known.may_meet(arrived, deadline) { is_met }
  }

  prove if is_met and known.is_coherent() { known.may_meet(earliest, deadline) }
  prove known.may_have_come_by(slot, original.arrival.at, chance)
  is_met
}

// Returns the part's deadline, or the end of a correction period if that's later.
fn part_due(
  filing: Filing,
  part: Label,
  court: Court,
  main_day: Date,
  sure: SureDowntime,
  holds_place: Bool,
) -> Moment {
  claim every known: Evidence {
    if sure.is_least_in(known)
        and identical(known, Evidence { ..known, filing, court, main_day })
        and (not holds_place
          or not known.is_coherent()
          or known.may_hold_place(filing.current_slot(part))) {
      known.is_sure_end(part, result)
    }
  }

  due = sure.cutoff(court, last_day_for(filing, part, court, main_day))
  slot = filing.current_slot(part)
  returned = filing.return_for(slot)
  var last = due
  if returned is some(made) {
    last = max(last, end_of_period(court, made.at, sure) else due)
  }

  // A defective replacement only brings a period if it surely came by the deadline.
  if filing.first_defective(slot) is some(original)
      and if returned is none { holds_place } else { original.arrival.at + sure.doubt <= due } {
    last = max(last, end_of_period(court, original.found, sure) else due)
  }

  last
}

fn end_of_period(court: Court, start: Moment, sure: SureDowntime) -> Moment? {
  sure.cutoff(court, try court.last_day_to_correct(start - sure.doubt))
}

fn last_day_for(filing: Filing, part: Label, court: Court, main_day: Date) -> Date {
  if part == filing.cover.parts[0] { main_day } else { court.last_day_for_exhibits(main_day) }
}

// ## The best and the worst history

// `doubt` is how far off any time may be.
fn bounds(
  filing: Filing,
  court: Court,
  main_day: Date,
  gaps: [Gap],
  doubt: Duration,
  now: Moment,
) -> Bounds {
  spec known = Evidence { filing, court, main_day, gaps, error: doubt, now }
  spec names = filing.cover.parts
  proved require doubt >= 0s

  // The truth lies between the two, and may be either of them.
  claim every truth: History {
    if known.allows(truth) {
      timeliness.is_no_worse(result.best, truth) and timeliness.is_no_worse(truth, result.worst)
    }
  }

  claim if known.is_coherent() { known.allows(result.best) and known.allows(result.worst) }
  claim result.best.parts.size == names.size and result.worst.parts.size == names.size
  claim every i, name in names {
    timeliness.beats_every_cutoff(result.worst.parts[i])
      == known.is_punctual(filing.current_slot(name))
  }

  // These let a proof compare two records.
  claim result.best.outages == gaps.map(gap => longest(gap, doubt))
  claim result.worst.outages == gaps.map(gap => shortest(gap, doubt))
  claim every i, name in names { known.allows_part(name, result.best.parts[i]) }
  claim every i, name in names {
    Evidence { ..known, gaps: [] }.allows_part(name, result.worst.parts[i])
  }

  claim every i, name in names {
    every part: Part {
      if known.allows_part(name, part) {
        timeliness.is_no_later(result.best.parts[i], part)
          and timeliness.is_no_later(part, result.worst.parts[i])
      }
    }
  }

  parts =
    filing.cover.parts.map(name => part_bounds(filing, name, court, main_day, gaps, doubt, now))
  best = History { parts: parts.map(both => both.0), outages: gaps.map(gap => longest(gap, doubt)) }
  worst = History {
    parts: parts.map(both => both.1),
    outages: gaps.map(gap => shortest(gap, doubt)),
  }

  prove every i, name in names { known.allows_part(name, best.parts[i]) }
  prove every i, name in names { known.allows_part(name, worst.parts[i]) }
  prove every i, name in names {
    every part: Part {
      if known.allows_part(name, part) {
        timeliness.is_no_later(best.parts[i], part) and timeliness.is_no_later(part, worst.parts[i])
      }
    }
  }

  Bounds { best, worst }
}

// Returns one part at its best, and at its worst.
fn part_bounds(
  filing: Filing,
  name: Label,
  court: Court,
  main_day: Date,
  gaps: [Gap],
  doubt: Duration,
  now: Moment,
) -> (Part, Part) {
  proved require doubt >= 0s
  spec known = Evidence { filing, court, main_day, gaps, error: doubt, now }
  claim known.allows_part(name, result.0) and known.allows_part(name, result.1)
  claim Evidence { ..known, gaps: [] }.allows_part(name, result.1)
  claim timeliness.beats_every_cutoff(result.1) == known.is_punctual(filing.current_slot(name))
  claim every part: Part {
    if known.allows_part(name, part) {
      timeliness.is_no_later(result.0, part) and timeliness.is_no_later(part, result.1)
    }
  }

  slots = filing.slots(name)
  versions = slots.map(slot => version_bounds(filing, slot, court, main_day, gaps, doubt, now))
  best = Part { versions: versions.map(both => both.0) }
  worst = Part { versions: versions.map(both => both.1) }
  proof versions_bound_the_part(known, name, best, worst)
  (best, worst)
}

fn version_bounds(
  filing: Filing,
  slot: Slot,
  court: Court,
  main_day: Date,
  gaps: [Gap],
  doubt: Duration,
  now: Moment,
) -> (Version, Version) {
  proved require doubt >= 0s
  spec known = Evidence { filing, court, main_day, gaps, error: doubt, now }

  // The evidence allows both, and nothing outside them. The worst doesn't depend on any gap.
  claim known.allows_version(slot, result.0) and known.allows_version(slot, result.1)
  claim Evidence { ..known, gaps: [] }.allows_version(slot, result.1)
  claim (every cutoff in result.1.deadline { result.1.arrived <= cutoff })
    == known.is_punctual(slot)
  claim every version: Version {
    if known.allows_version(slot, version) {
      timeliness.is_version_no_later(result.0, version)
        and timeliness.is_version_no_later(version, result.1)
    }
  }

  arrived = filing.standing_in(slot).usable_arrival()?.at else now
  latest = arrived + doubt
  deadline = court.deadline(last_day_for(filing, slot.part, court, main_day), latest)
  earliest = earliest_chance(filing, slot, gaps, arrived, of_defective: false) - doubt
  var at_best = Version { arrived: earliest, deadline }
  var at_worst = Version { arrived: latest, deadline }

  if filing.first_defective(slot) is some(original)
      and period_bounds(court, original.found, doubt, latest) is some((longer, shorter)) {
    first_chance = earliest_chance(filing, slot, gaps, original.arrival.at, of_defective: true)
    at_best.correction = Correction { original_arrived: first_chance - doubt, deadline: longer }
    at_worst.correction = Correction {
      original_arrived: original.arrival.at + doubt,
      deadline: shorter,
    }
  }

  if filing.return_for(slot) is some(returned)
      and period_bounds(court, returned.at, doubt, latest) is some((longer, shorter)) {
    at_best.period = longer
    at_worst.period = shorter
  }

  (at_best, at_worst)
}

// Returns a correction period at its longest and at its shortest, or none if the court grants none.
fn period_bounds(
  court: Court,
  start: Moment,
  doubt: Duration,
  latest: Moment,
) -> (Deadline, Deadline)? {
  cutoffs = court.deadline(try court.last_day_to_correct(start - doubt), latest)
  ends_at_best = court.cutoff(try court.last_day_to_correct(start + doubt))
  (cutoffs.filter(cutoff => cutoff >= ends_at_best), cutoffs)
}

proof fn versions_bound_the_part(known: Evidence, name: Label, best: Part, worst: Part) {
  spec slots = known.filing.slots(name)

  require best.versions.size == slots.size, worst.versions.size == slots.size
  require every i, slot in slots {
    every version: Version {
      if known.allows_version(slot, version) {
        timeliness.is_version_no_later(best.versions[i], version)
          and timeliness.is_version_no_later(version, worst.versions[i])
      }
    }
  }

  claim every part: Part {
    if known.allows_part(name, part) {
      timeliness.is_no_later(best, part) and timeliness.is_no_later(part, worst)
    }
  }
}

// ## Doubt about arrivals

// Returns the earliest that a part would have arrived if the intake had never failed. It looks
// either at the uploads that proved defective, or at all the others.
fn earliest_chance(
  filing: Filing,
  slot: Slot,
  gaps: [Gap],
  arrived: Moment,
  of_defective: Bool,
) -> Moment {
  claim result <= arrived
  claim every moment: Moment {
    (result <= moment)
      == (arrived <= moment or evidence.had_chance(filing, slot, of_defective, gaps, moment))
  }

  var earliest = arrived
  for _, upload in filing.uploads {
    if not filing.counts_for(upload, slot) or filing.is_defective(upload) != of_defective {
      continue
    }

    if chance(upload, gaps) is some(moment) { earliest = min(earliest, moment) }
  }

  earliest
}

// Returns none if the filer dropped the upload while the intake was working.
fn chance(upload: Upload, gaps: [Gap]) -> Moment? {
  claim every moment: Moment {
    (result is some(earliest) and earliest <= moment)
      == evidence.could_have_come_by(moment, upload, gaps)
  }

  var (ended, earliest): (Moment, Moment?) = match upload.progress {
    :under_way => (upload.began, upload.began)
    :broke_off(at, _) => (at, none)
    :arrived(arrival) => (arrival.at, arrival.at)
  }

  for gap in gaps {
    if may_have_held_up(gap, upload.began, ended) {
      earliest = min(earliest else ended, min(upload.began, gap.possibly.start))
    }
  }

  earliest
}

// The kernel goes on taking connections and bytes for a stalled intake, which reads them when it
// wakes. That may be well after its next heartbeat, or it may exit without saving one.
fn may_have_held_up(gap: Gap, began: Moment, ended: Moment) -> Bool {
  backlog = if gap.cause is :stall { longest_backlog } else { 0s }
  gap.possibly.start <= ended and began <= gap.possibly.end + backlog
}

// ## Doubt about outages and the clock

// Returns the gaps and the steps that bear on a filing, which are those since the latest vouch that
// covers it.
fn what_counts(filing: Filing, due: Moment, record: uptime.Record) -> uptime.Record {
  vouch = covering_vouch(filing, due, record.vouches)
  uptime.Record {
    gaps: record.gaps[(vouch?.gaps_before else 0)..],
    clock_steps: record.clock_steps[(vouch?.clock_steps_before else 0)..],
  }
}

fn covering_vouch(filing: Filing, due: Moment, vouches: [Vouch]) -> Vouch? {
  claim result == evidence.latest_to_cover(filing, due, vouches)

  var before_filing = vouches.size
  for _, upload in filing.uploads { before_filing = min(before_filing, upload.vouches_before) }
  prove before_filing == vouches.size
    or any _, upload in filing.uploads { upload.vouches_before == before_filing }

  for i, vouch in reverse vouches {
    invariant evidence.latest_to_cover(filing, due, vouches)
      == evidence.latest_to_cover(filing, due, vouches[..i])

    if i < before_filing and vouch.at + vouch_margin < due {
      prove every _, upload in filing.uploads { upload.vouches_before > i }

      return vouch
    }
  }

  none
}

// Returns how far off any time that bears on the filing may be.
fn clock_doubt(filing: Filing, due: Moment, steps: [ClockStep]) -> Duration {
  claim result == evidence.clock_error(filing, due, steps) and result >= 0s

  var start = due
  for _, upload in filing.uploads { start = min(start, upload.began) }
  prove every moment: Moment {
    (start <= moment)
      == (due <= moment or any _, upload in filing.uploads { upload.began <= moment })
  }

  var doubt = 0s
  for step in steps {
    if max(step.before, step.after) + clock_doubt_lasts >= start { doubt += step.size().abs() }
  }

  doubt
}

fn longest(gap: Gap, doubt: Duration) -> Span { gap.possibly.widened(doubt) }

fn shortest(gap: Gap, doubt: Duration) -> Span {
  gap.surely?.widened(-doubt) else Span { start: gap.possibly.end, end: gap.possibly.end }
}

// ## Why two histories are enough

proof fn judgment_is_borne_out(
  known: Evidence,
  best: History,
  worst: History,
  wait: Duration,
  ground: Ground,
) {
  spec rule = known.court.outage_rule()

  require wait >= 0s
  require every seen: History {
    if known.allows(seen) {
      timeliness.is_no_worse(best, seen) and timeliness.is_no_worse(seen, worst)
    }
  }

  require if known.is_coherent() { known.allows(best) and known.allows(worst) }
  require ground == timeliness.judge(best, worst, rule, wait)

  claim if ground.mark is :timely { not known.could_be(false, wait) }
  claim if ground.mark is :late { not known.could_be(true, wait) }
  claim if ground.mark is :needs_clerk and known.is_coherent() {
    known.could_be(true, wait) and known.could_be(false, wait)
  }

  claim if known.is_coherent() {
    (ground is :unsure_wait) == (known.could_be(true, wait) and not known.could_be(true, 0s))
  }

  extremes_decide(known, best, worst, wait)
  extremes_decide(known, best, worst, 0s)
  if known.is_coherent() { timeliness.better_stays_timely(best, worst, rule) }
}

// To learn what a filing could have been, it's enough to judge its best and its worst history.
proof fn extremes_decide(known: Evidence, best: History, worst: History, wait: Duration) {
  spec rule = known.court.outage_rule()

  require wait >= 0s
  require every seen: History {
    if known.allows(seen) {
      timeliness.is_no_worse(best, seen) and timeliness.is_no_worse(seen, worst)
    }
  }

  claim if known.could_be(true, wait) { timeliness.is_timely(best.earlier_by(wait), rule) }
  claim if known.could_be(false, wait) { not timeliness.is_timely(worst, rule) }
  claim if known.allows(best) and timeliness.is_timely(best.earlier_by(wait), rule) {
    known.could_be(true, wait)
  }

  claim if known.allows(worst) and not timeliness.is_timely(worst, rule) {
    known.could_be(false, wait)
  }

  prove every seen: History {
    every truth: History {
      if known.allows(seen) and evidence.is_before_wait(truth, seen, wait) {
        (not timeliness.is_timely(worst, rule) or timeliness.is_timely(truth, rule))
          and (not timeliness.is_timely(truth, rule)
            or timeliness.is_timely(best.earlier_by(wait), rule))
      }
    }
  } by {
    wait_stays_in_bounds(best, seen, worst, truth, wait)
    timeliness.better_stays_timely(best.earlier_by(wait), truth, rule)
    timeliness.better_stays_timely(truth, worst, rule)  // If the worst is timely, so is the truth.
  }

  prove evidence.is_before_wait(best.earlier_by(wait), best, wait)
  prove evidence.is_before_wait(worst, worst, wait)  // There may have been no wait at all.
}

proof fn wait_stays_in_bounds(
  best: History,
  seen: History,
  worst: History,
  truth: History,
  wait: Duration,
) {
  require timeliness.is_no_worse(best, seen), timeliness.is_no_worse(seen, worst)
  require evidence.is_before_wait(truth, seen, wait)
  claim timeliness.is_no_worse(best.earlier_by(wait), truth)
  claim timeliness.is_no_worse(truth, worst)
}

// ## More vouches

// A vouch never affects a filing that began before it.
pub proof fn later_vouches_change_nothing(
  filing: Filing,
  court: Court,
  record: uptime.Record,
  more: uptime.Record,
  now: Moment,
) {
  require any _, upload in filing.uploads { upload.vouches_before <= record.vouches.size }
  require record.vouches.is_prefix_of(more.vouches)
  require more.gaps == record.gaps, more.clock_steps == record.clock_steps
  claim if assess(filing, court, record, now) returns before
      and assess(filing, court, more, now) returns after {
    after == before
  }

  if court.last_day_for_main(filing.cover.deadline) returns some(day)
      and court.cutoff(day) returns due {
    evidence.later_vouches_never_cover(filing, due, record.vouches, more.vouches)
  }
}

// ## More downtime

// New gaps never take away a timely mark, and never bring about a late one.
pub proof fn more_gaps_never_hurt(
  filing: Filing,
  court: Court,
  record: uptime.Record,
  more: uptime.Record,
  now: Moment,
) {
  require record.gaps.is_prefix_of(more.gaps), more.clock_steps == record.clock_steps
  require more.vouches == record.vouches
  claim if assess(filing, court, record, now) returns before
      and assess(filing, court, more, now) returns after {
    (before.ground.mark is not :timely or after.ground.mark is :timely)
      and (after.ground.mark is not :late or before.ground.mark is :late)
  }

  if court.last_day_for_main(filing.cover.deadline) returns some(day)
      and court.cutoff(day) returns due
      and what_counts(filing, due, record) returns counted
      and what_counts(filing, due, more) returns more_counted
      and clock_doubt(filing, due, counted.clock_steps) returns doubt
      and clock_doubt(filing, due, more_counted.clock_steps) returns same_doubt
      and bounds(filing, court, day, counted.gaps, doubt, now) returns was
      and bounds(filing, court, day, more_counted.gaps, same_doubt, now) returns wider {
    prove same_doubt == doubt
    more_gaps_widen_bounds(filing, court, day, counted.gaps, more_counted.gaps, doubt, now)
    timeliness.more_downtime_stays_timely(wider.worst, was.worst, court.outage_rule())
    timeliness.more_downtime_stays_timely(wider.best, was.best, court.outage_rule())
    timeliness.wait_keeps_more_downtime(wider.best, was.best, court.longest_wait())
    timeliness.more_downtime_stays_timely(
      wider.best.earlier_by(court.longest_wait()),
      was.best.earlier_by(court.longest_wait()),
      court.outage_rule(),
    )

    prove if not filing.was_decided() and assess(filing, court, record, now) returns before {
      before.ground
        == timeliness.judge(was.best, was.worst, court.outage_rule(), court.longest_wait())
    }

    prove if not filing.was_decided() and assess(filing, court, more, now) returns after {
      after.ground
        == timeliness.judge(wider.best, wider.worst, court.outage_rule(), court.longest_wait())
    }
  }
}

proof fn more_gaps_widen_bounds(
  filing: Filing,
  court: Court,
  main_day: Date,
  gaps: [Gap],
  more: [Gap],
  doubt: Duration,
  now: Moment,
) {
  require gaps.is_prefix_of(more), doubt >= 0s
  claim if bounds(filing, court, main_day, gaps, doubt, now) returns was
      and bounds(filing, court, main_day, more, doubt, now) returns wider {
    timeliness.has_more_downtime(wider.worst, was.worst)
      and timeliness.has_more_downtime(wider.best, was.best)
  }

  if bounds(filing, court, main_day, gaps, doubt, now) returns was
      and bounds(filing, court, main_day, more, doubt, now) returns wider {
    known = Evidence { filing, court, main_day, gaps, error: doubt, now }

    // The old outages are still there.
    prove was.worst.outages.is_prefix_of(wider.worst.outages)

    // The new worst doesn't depend on any gap, so the old evidence allowed it too.
    prove every i, name in filing.cover.parts { known.allows_part(name, wider.worst.parts[i]) } by {
      evidence.more_gaps_allow_more(
        Evidence { ..known, gaps: [] },
        known,
        name,
        wider.worst.parts[i],
      )
    }

    prove every i, _ in filing.cover.parts {
      timeliness.is_no_later(wider.worst.parts[i], was.worst.parts[i])
    }

    // The new evidence still allows the old best.
    known_more = Evidence { filing, court, main_day, gaps: more, error: doubt, now }
    prove every i, name in filing.cover.parts {
      known_more.allows_part(name, was.best.parts[i])
    } by {
      evidence.more_gaps_allow_more(known, known_more, name, was.best.parts[i])
    }
  }
}
