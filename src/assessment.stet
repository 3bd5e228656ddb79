// Turns a filing's evidence into the best and the worst history that it allows, and judges them.
import ./basis { Basis }
import ./court { Court }
import ./due_times
import ./evidence { Evidence }
import ./filing { Filing, Label, Slot }
import ./timeliness { Assessment, Correction, Deadline, Ground, History, Part, Version }
import ./uptime { Gap }

data Bounds { best: History, worst: History }

// A part that isn't there yet is taken to arrive `now`.
pub fn assess(filing: Filing, court: Court, record: uptime.Record, now: Moment) -> Assessment {
  claim evidence.bears_out(result.ground.mark, filing, court, record, now)

  // Once a clerk has decided a filing, only a clerk marks it.
  claim (result.ground is :decided_earlier) == filing.was_decided()

  // A wait is the reason just when the filing is surely late without one, and not with one.
  claim if not filing.was_decided()
      and court.last_day_for_main(filing.cover.deadline) is some(main_day) {
    known = evidence.of(filing, court, main_day, record, now)
    not known.is_coherent()
      or (result.ground is :unsure_wait)
        == (known.could_be(true, court.longest_wait()) and not known.could_be(true, 0s))
  }

  // Whoever beat every cutoff is told so, and nobody else is.
  claim if not filing.was_decided()
      and court.last_day_for_main(filing.cover.deadline) is some(main_day) {
    known = evidence.of(filing, court, main_day, record, now)
    (result.ground is :in_time)
      == every name in filing.cover.parts { known.is_punctual(filing.current_slot(name)) }
  }

  // The deadline is moved as far as is sure, however any doubt about the downtime is resolved.
  claim if court.last_day_for_main(filing.cover.deadline) is some(main_day) {
    result.due == court.cutoff(main_day)
      and result.moved_to != result.due
      and evidence.for_due_times(filing, court, main_day, record)
        .is_sure_cutoff(main_day, result.moved_to else court.cutoff(main_day))
  } else {
    result.due is none and result.moved_to is none
  }

  was_decided = filing.was_decided()
  basis = Basis.of(filing, court, record) else return Assessment {
    due: none,
    ground: if was_decided { :decided_earlier } else { :unlisted_deadline },
  }

  due = court.cutoff(basis.main_day)
  moved_to = due_times.moved_due(basis)
  if was_decided {
    return Assessment { due, ground: :decided_earlier, moved_to }
  }

  Bounds { best, worst } = bounds(basis, now)
  ground = timeliness.judge(best, worst, court.outage_rule(), court.longest_wait())
  prove evidence.bears_out(ground.mark, filing, court, record, now) by {
    if court.last_day_for_main(filing.cover.deadline) is some(day) {
      known = evidence.of(filing, court, day, record, now)
      given = basis.evidence(now)
      prove identical(known, given)
      prove every seen: History {
        if known.allows(seen) { given.allows(seen) }
      } by {
        evidence.equal_evidence_allows_the_same(known, given, seen)
      }

      if given.is_coherent() {
        evidence.equal_evidence_allows_the_same(given, known, best)
        evidence.equal_evidence_allows_the_same(given, known, worst)
      }

      judgment_is_borne_out(
        evidence.of(filing, court, day, record, now),
        best,
        worst,
        court.longest_wait(),
        ground,
      )
    }
  }

  Assessment { due, ground, moved_to }
}

// ## The best and the worst history

fn bounds(basis: Basis, now: Moment) -> Bounds {
  spec known = basis.evidence(now)
  spec names = basis.filing.cover.parts

  // The truth lies between the two, and may be either of them.
  claim every truth: History {
    if known.allows(truth) {
      timeliness.is_no_worse(result.best, truth) and timeliness.is_no_worse(truth, result.worst)
    }
  }

  claim if known.is_coherent() { known.allows(result.best) and known.allows(result.worst) }
  claim result.best.parts.size == names.size and result.worst.parts.size == names.size
  claim every i, name in names {
    timeliness.beats_every_cutoff(result.worst.parts[i])
      == known.is_punctual(basis.filing.current_slot(name))
  }

  // These let a proof compare two records.
  claim result.best.outages == basis.longest_outages()
  claim result.worst.outages == basis.shortest_outages()
  claim every i, name in names { known.allows_part(name, result.best.parts[i]) }
  claim every i, name in names {
    Evidence { ..known, gaps: [] }.allows_part(name, result.worst.parts[i])
  }

  claim every i, name in names {
    every part: Part {
      if known.allows_part(name, part) {
        timeliness.is_no_later(result.best.parts[i], part)
          and timeliness.is_no_later(part, result.worst.parts[i])
      }
    }
  }

  parts = basis.filing.cover.parts.map(name => part_bounds(basis, name, now))
  best = History { parts: parts.map(both => both.0), outages: basis.longest_outages() }
  worst = History { parts: parts.map(both => both.1), outages: basis.shortest_outages() }

  prove every i, name in names { known.allows_part(name, best.parts[i]) }
  prove every i, name in names { known.allows_part(name, worst.parts[i]) }
  prove every i, name in names {
    every part: Part {
      if known.allows_part(name, part) {
        timeliness.is_no_later(best.parts[i], part) and timeliness.is_no_later(part, worst.parts[i])
      }
    }
  }

  Bounds { best, worst }
}

// Returns one part at its best, and at its worst.
fn part_bounds(basis: Basis, name: Label, now: Moment) -> (Part, Part) {
  spec known = basis.evidence(now)
  claim known.allows_part(name, result.0) and known.allows_part(name, result.1)
  claim Evidence { ..known, gaps: [] }.allows_part(name, result.1)
  claim timeliness.beats_every_cutoff(result.1)
    == known.is_punctual(basis.filing.current_slot(name))
  claim every part: Part {
    if known.allows_part(name, part) {
      timeliness.is_no_later(result.0, part) and timeliness.is_no_later(part, result.1)
    }
  }

  versions = basis.filing.slots(name).map(slot => version_bounds(basis, slot, now))
  best = Part { versions: versions.map(both => both.0) }
  worst = Part { versions: versions.map(both => both.1) }
  proof versions_bound_the_part(known, name, best, worst)
  (best, worst)
}

fn version_bounds(basis: Basis, slot: Slot, now: Moment) -> (Version, Version) {
  spec known = basis.evidence(now)

  // The evidence allows both, and nothing outside them. The worst doesn't depend on any gap.
  claim known.allows_version(slot, result.0) and known.allows_version(slot, result.1)
  claim Evidence { ..known, gaps: [] }.allows_version(slot, result.1)
  claim (every cutoff in result.1.deadline { result.1.arrived <= cutoff })
    == known.is_punctual(slot)
  claim every version: Version {
    if known.allows_version(slot, version) {
      timeliness.is_version_no_later(result.0, version)
        and timeliness.is_version_no_later(version, result.1)
    }
  }

  filing = basis.filing
  doubt = basis.doubt
  arrived = filing.standing_in(slot).usable_arrival()?.at else now
  latest = arrived + doubt
  deadline = basis.court.deadline(basis.last_day_for(slot.part), latest)
  earliest = basis.earliest_chance(slot, arrived, of_defective: false) - doubt
  var at_best = Version { arrived: earliest, deadline }
  var at_worst = Version { arrived: latest, deadline }

  if filing.first_defective(slot) is some(original)
      and period_bounds(basis, original.found, latest) is some((longer, shorter)) {
    saved = original.arrival.at
    first_chance = basis.earliest_chance(slot, saved, of_defective: true)
    at_best.correction = Correction { original_arrived: first_chance - doubt, deadline: longer }
    at_worst.correction = Correction { original_arrived: saved + doubt, deadline: shorter }
  }

  if filing.return_for(slot) is some(returned)
      and period_bounds(basis, returned.at, latest) is some((longer, shorter)) {
    at_best.period = longer
    at_worst.period = shorter
  }

  (at_best, at_worst)
}

// Returns a correction period at its longest and at its shortest, or none if the court grants none.
fn period_bounds(basis: Basis, start: Moment, latest: Moment) -> (Deadline, Deadline)? {
  court = basis.court
  cutoffs = court.deadline(try court.last_day_to_correct(start - basis.doubt), latest)
  ends_at_best = court.cutoff(try court.last_day_to_correct(start + basis.doubt))
  (cutoffs.filter(cutoff => cutoff >= ends_at_best), cutoffs)
}

proof fn versions_bound_the_part(known: Evidence, name: Label, best: Part, worst: Part) {
  spec slots = known.filing.slots(name)

  require best.versions.size == slots.size, worst.versions.size == slots.size
  require every i, slot in slots {
    every version: Version {
      if known.allows_version(slot, version) {
        timeliness.is_version_no_later(best.versions[i], version)
          and timeliness.is_version_no_later(version, worst.versions[i])
      }
    }
  }

  claim every part: Part {
    if known.allows_part(name, part) {
      timeliness.is_no_later(best, part) and timeliness.is_no_later(part, worst)
    }
  }
}

// ## Why two histories are enough

proof fn judgment_is_borne_out(
  known: Evidence,
  best: History,
  worst: History,
  wait: Duration,
  ground: Ground,
) {
  spec rule = known.court.outage_rule()

  require wait >= 0s
  require every seen: History {
    if known.allows(seen) {
      timeliness.is_no_worse(best, seen) and timeliness.is_no_worse(seen, worst)
    }
  }

  require if known.is_coherent() { known.allows(best) and known.allows(worst) }
  require ground == timeliness.judge(best, worst, rule, wait)

  claim if ground.mark is :timely { not known.could_be(false, wait) }
  claim if ground.mark is :late { not known.could_be(true, wait) }
  claim if ground.mark is :needs_clerk and known.is_coherent() {
    known.could_be(true, wait) and known.could_be(false, wait)
  }

  claim if known.is_coherent() {
    (ground is :unsure_wait) == (known.could_be(true, wait) and not known.could_be(true, 0s))
  }

  extremes_decide(known, best, worst, wait)
  extremes_decide(known, best, worst, 0s)
  if known.is_coherent() { timeliness.better_stays_timely(best, worst, rule) }
}

// To learn what a filing could have been, it's enough to judge its best and its worst history.
proof fn extremes_decide(known: Evidence, best: History, worst: History, wait: Duration) {
  spec rule = known.court.outage_rule()

  require wait >= 0s
  require every seen: History {
    if known.allows(seen) {
      timeliness.is_no_worse(best, seen) and timeliness.is_no_worse(seen, worst)
    }
  }

  claim if known.could_be(true, wait) { timeliness.is_timely(best.earlier_by(wait), rule) }
  claim if known.could_be(false, wait) { not timeliness.is_timely(worst, rule) }
  claim if known.allows(best) and timeliness.is_timely(best.earlier_by(wait), rule) {
    known.could_be(true, wait)
  }

  claim if known.allows(worst) and not timeliness.is_timely(worst, rule) {
    known.could_be(false, wait)
  }

  prove every seen: History {
    every truth: History {
      if known.allows(seen) and evidence.is_before_wait(truth, seen, wait) {
        (not timeliness.is_timely(worst, rule) or timeliness.is_timely(truth, rule))
          and (not timeliness.is_timely(truth, rule)
            or timeliness.is_timely(best.earlier_by(wait), rule))
      }
    }
  } by {
    wait_stays_in_bounds(best, seen, worst, truth, wait)
    timeliness.better_stays_timely(best.earlier_by(wait), truth, rule)
    timeliness.better_stays_timely(truth, worst, rule)  // If the worst is timely, so is the truth.
  }

  prove evidence.is_before_wait(best.earlier_by(wait), best, wait)
  prove evidence.is_before_wait(worst, worst, wait)  // There may have been no wait at all.
}

proof fn wait_stays_in_bounds(
  best: History,
  seen: History,
  worst: History,
  truth: History,
  wait: Duration,
) {
  require timeliness.is_no_worse(best, seen), timeliness.is_no_worse(seen, worst)
  require evidence.is_before_wait(truth, seen, wait)
  claim timeliness.is_no_worse(best.earlier_by(wait), truth)
  claim timeliness.is_no_worse(truth, worst)
}

// ## More vouches

// A vouch never affects a filing that began before it.
pub proof fn later_vouches_change_nothing(
  filing: Filing,
  court: Court,
  record: uptime.Record,
  more: uptime.Record,
  now: Moment,
) {
  require any _, upload in filing.uploads { upload.vouches_before <= record.vouches.size }
  require record.vouches.is_prefix_of(more.vouches)
  require more.gaps == record.gaps, more.clock_steps == record.clock_steps
  claim if assess(filing, court, record, now) returns before
      and assess(filing, court, more, now) returns after {
    after == before
  }

  if court.last_day_for_main(filing.cover.deadline) returns some(day)
      and court.cutoff(day) returns due {
    evidence.later_vouches_never_cover(filing, due, record.vouches, more.vouches)
  }
}

// ## More downtime

// New gaps never take away a timely mark, and never bring about a late one.
pub proof fn more_gaps_never_hurt(
  filing: Filing,
  court: Court,
  record: uptime.Record,
  more: uptime.Record,
  now: Moment,
) {
  require record.gaps.is_prefix_of(more.gaps), more.clock_steps == record.clock_steps
  require more.vouches == record.vouches
  claim if assess(filing, court, record, now) returns before
      and assess(filing, court, more, now) returns after {
    (before.ground.mark is not :timely or after.ground.mark is :timely)
      and (after.ground.mark is not :late or before.ground.mark is :late)
  }

  if Basis.of(filing, court, record) returns some(basis)
      and Basis.of(filing, court, more) returns some(more_basis)
      and bounds(basis, now) returns was
      and bounds(more_basis, now) returns wider {
    prove identical(more_basis, basis.with_gaps(more_basis.gaps))
    more_gaps_widen_bounds(basis, more_basis.gaps, now)
    timeliness.more_downtime_stays_timely(wider.worst, was.worst, court.outage_rule())
    timeliness.more_downtime_stays_timely(wider.best, was.best, court.outage_rule())
    timeliness.wait_keeps_more_downtime(wider.best, was.best, court.longest_wait())
    timeliness.more_downtime_stays_timely(
      wider.best.earlier_by(court.longest_wait()),
      was.best.earlier_by(court.longest_wait()),
      court.outage_rule(),
    )

    prove if not filing.was_decided() and assess(filing, court, record, now) returns before {
      before.ground
        == timeliness.judge(was.best, was.worst, court.outage_rule(), court.longest_wait())
    }

    prove if not filing.was_decided() and assess(filing, court, more, now) returns after {
      after.ground
        == timeliness.judge(wider.best, wider.worst, court.outage_rule(), court.longest_wait())
    }
  }
}

proof fn more_gaps_widen_bounds(basis: Basis, gaps: [Gap], now: Moment) {
  spec more = basis.with_gaps(gaps)
  spec known = basis.evidence(now)
  spec known_more = more.evidence(now)
  spec names = basis.filing.cover.parts

  require basis.gaps.is_prefix_of(gaps)

  claim if bounds(basis, now) returns was and bounds(more, now) returns wider {
    timeliness.has_more_downtime(wider.worst, was.worst)
      and timeliness.has_more_downtime(wider.best, was.best)
  }

  if bounds(basis, now) returns was and bounds(more, now) returns wider {
    // The old outages are still there.
    prove was.worst.outages.is_prefix_of(wider.worst.outages)

    // The new worst doesn't depend on any gap, so the old evidence allowed it too.
    prove every i, name in names { known.allows_part(name, wider.worst.parts[i]) } by {
      evidence.more_gaps_allow_more(
        Evidence { ..known, gaps: [] },
        known,
        name,
        wider.worst.parts[i],
      )
    }

    prove every i, _ in names {
      timeliness.is_no_later(wider.worst.parts[i], was.worst.parts[i])
    }

    // The new evidence still allows the old best.
    prove every i, name in names { known_more.allows_part(name, was.best.parts[i]) } by {
      evidence.more_gaps_allow_more(known, known_more, name, was.best.parts[i])
    }
  }
}
