// Why the claims on `assess` hold, and how its marks change as the record grows.
part of assessment

// ## Why two histories are enough

// The bounds are found from `given`, and the claims are about `known`.
proof fn same_evidence_has_same_bounds(
  given: Evidence,
  known: Evidence,
  best: History,
  worst: History,
) {
  require identical(known, given)
  require every seen: History {
    if given.allows(seen) {
      timeliness.is_no_worse(best, seen) and timeliness.is_no_worse(seen, worst)
    }
  }

  require if given.is_coherent() { given.allows(best) and given.allows(worst) }

  claim every seen: History {
    if known.allows(seen) {
      timeliness.is_no_worse(best, seen) and timeliness.is_no_worse(seen, worst)
    }
  }

  claim if known.is_coherent() { known.allows(best) and known.allows(worst) }

  // Each allows all that the other does.
  prove every seen: History {
    if known.allows(seen) { given.allows(seen) }
  } by {
    evidence.equal_evidence_allows_the_same(known, given, seen)
  }

  if given.is_coherent() {
    evidence.equal_evidence_allows_the_same(given, known, best)
    evidence.equal_evidence_allows_the_same(given, known, worst)  // And likewise the worst.
  }
}

proof fn judgment_is_borne_out(
  known: Evidence,
  best: History,
  worst: History,
  wait: Duration,
  ground: Ground,
) {
  spec rule = known.court.outage_rule()

  require wait >= 0s
  require every seen: History {
    if known.allows(seen) {
      timeliness.is_no_worse(best, seen) and timeliness.is_no_worse(seen, worst)
    }
  }

  require if known.is_coherent() { known.allows(best) and known.allows(worst) }
  require ground == timeliness.judge(best, worst, rule, wait)

  claim if ground.mark is :timely { not known.could_be(false, wait) }
  claim if ground.mark is :late { not known.could_be(true, wait) }
  claim if ground.mark is :needs_clerk and known.is_coherent() {
    known.could_be(true, wait) and known.could_be(false, wait)
  }

  claim if known.is_coherent() {
    (ground is :unsure_wait) == (known.could_be(true, wait) and not known.could_be(true, 0s))
  }

  extremes_decide(known, best, worst, wait)
  extremes_decide(known, best, worst, 0s)
  if known.is_coherent() { timeliness.better_stays_timely(best, worst, rule) }
}

// To learn what a filing could have been, it's enough to judge its best and its worst history.
proof fn extremes_decide(known: Evidence, best: History, worst: History, wait: Duration) {
  spec rule = known.court.outage_rule()

  require wait >= 0s
  require every seen: History {
    if known.allows(seen) {
      timeliness.is_no_worse(best, seen) and timeliness.is_no_worse(seen, worst)
    }
  }

  claim if known.could_be(true, wait) { timeliness.is_timely(best.earlier_by(wait), rule) }
  claim if known.could_be(false, wait) { not timeliness.is_timely(worst, rule) }
  claim if known.allows(best) and timeliness.is_timely(best.earlier_by(wait), rule) {
    known.could_be(true, wait)
  }

  claim if known.allows(worst) and not timeliness.is_timely(worst, rule) {
    known.could_be(false, wait)
  }

  prove every seen: History {
    every truth: History {
      if known.allows(seen) and evidence.is_before_wait(truth, seen, wait) {
        (not timeliness.is_timely(worst, rule) or timeliness.is_timely(truth, rule))
          and (not timeliness.is_timely(truth, rule)
            or timeliness.is_timely(best.earlier_by(wait), rule))
      }
    }
  } by {
    wait_stays_in_bounds(best, seen, worst, truth, wait)
    timeliness.better_stays_timely(best.earlier_by(wait), truth, rule)
    timeliness.better_stays_timely(truth, worst, rule)  // If the worst is timely, so is the truth.
  }

  prove evidence.is_before_wait(best.earlier_by(wait), best, wait)
  prove evidence.is_before_wait(worst, worst, wait)  // There may have been no wait at all.
}

proof fn wait_stays_in_bounds(
  best: History,
  seen: History,
  worst: History,
  truth: History,
  wait: Duration,
) {
  require timeliness.is_no_worse(best, seen), timeliness.is_no_worse(seen, worst)
  require evidence.is_before_wait(truth, seen, wait)
  claim timeliness.is_no_worse(best.earlier_by(wait), truth)
  claim timeliness.is_no_worse(truth, worst)
}

// ## More vouches

// A vouch never affects a filing that began before it.
pub proof fn later_vouches_change_nothing(
  filing: Filing,
  court: Court,
  record: uptime.Record,
  more: uptime.Record,
  now: Moment,
) {
  require any _, upload in filing.uploads { upload.vouches_before <= record.vouches.size }
  require record.vouches.is_prefix_of(more.vouches)
  require more.gaps == record.gaps, more.clock_steps == record.clock_steps
  claim if assess(filing, court, record, now) returns before
      and assess(filing, court, more, now) returns after {
    after == before
  }

  if court.last_day_for_main(filing.cover.deadline) returns some(day)
      and court.cutoff(day) returns due {
    evidence.later_vouches_never_cover(filing, due, record.vouches, more.vouches)
  }
}

// ## More downtime

// New gaps never take away a timely mark, and never bring about a late one.
pub proof fn more_gaps_never_hurt(
  filing: Filing,
  court: Court,
  record: uptime.Record,
  more: uptime.Record,
  now: Moment,
) {
  require record.gaps.is_prefix_of(more.gaps), more.clock_steps == record.clock_steps
  require more.vouches == record.vouches
  claim if assess(filing, court, record, now) returns before
      and assess(filing, court, more, now) returns after {
    (before.ground.mark is not :timely or after.ground.mark is :timely)
      and (after.ground.mark is not :late or before.ground.mark is :late)
  }

  if Basis.of(filing, court, record) returns some(basis)
      and Basis.of(filing, court, more) returns some(more_basis)
      and Bounds.of(basis, now) returns was
      and Bounds.of(more_basis, now) returns wider {
    prove identical(more_basis, basis.with_gaps(more_basis.gaps))
    more_gaps_widen_bounds(basis, more_basis.gaps, now)
    timeliness.more_downtime_stays_timely(wider.worst, was.worst, court.outage_rule())
    timeliness.more_downtime_stays_timely(wider.best, was.best, court.outage_rule())
    timeliness.wait_keeps_more_downtime(wider.best, was.best, court.longest_wait())
    timeliness.more_downtime_stays_timely(
      wider.best.earlier_by(court.longest_wait()),
      was.best.earlier_by(court.longest_wait()),
      court.outage_rule(),
    )

    prove if not filing.was_decided() and assess(filing, court, record, now) returns before {
      before.ground
        == timeliness.judge(was.best, was.worst, court.outage_rule(), court.longest_wait())
    }

    prove if not filing.was_decided() and assess(filing, court, more, now) returns after {
      after.ground
        == timeliness.judge(wider.best, wider.worst, court.outage_rule(), court.longest_wait())
    }
  }
}

proof fn more_gaps_widen_bounds(basis: Basis, gaps: [Gap], now: Moment) {
  spec more = basis.with_gaps(gaps)
  spec known = basis.evidence(now)
  spec known_more = more.evidence(now)
  spec names = basis.filing.cover.parts

  require basis.gaps.is_prefix_of(gaps)

  claim if Bounds.of(basis, now) returns was and Bounds.of(more, now) returns wider {
    timeliness.has_more_downtime(wider.worst, was.worst)
      and timeliness.has_more_downtime(wider.best, was.best)
  }

  if Bounds.of(basis, now) returns was and Bounds.of(more, now) returns wider {
    // The old outages are still there.
    prove was.worst.outages.is_prefix_of(wider.worst.outages)

    // The new worst doesn't depend on any gap, so the old evidence allowed it too.
    prove every i, name in names { known.allows_part(name, wider.worst.parts[i]) } by {
      evidence.more_gaps_allow_more(
        Evidence { ..known, gaps: [] },
        known,
        name,
        wider.worst.parts[i],
      )
    }

    prove every i, _ in names {
      timeliness.is_no_later(wider.worst.parts[i], was.worst.parts[i])
    }

    // The new evidence still allows the old best.
    prove every i, name in names { known_more.allows_part(name, was.best.parts[i]) } by {
      // A new gap rules out no arrival.
      evidence.more_gaps_allow_more(known, known_more, name, was.best.parts[i])
    }
  }
}
