// Turns a filing's evidence into the best and the worst history that it allows.
import ./basis { Basis }
import ./evidence { Evidence }
import ./filing { Label, Slot }
import ./timeliness { Correction, Deadline, History, Part, Version }

pub data Bounds { best: History, worst: History }

// A part that isn't there yet is taken to arrive `now`.
pub fn Bounds.of(basis: Basis, now: Moment) -> Bounds {
  spec known = basis.evidence(now)
  spec names = basis.filing.cover.parts

  // The truth lies between the two, and may be either of them.
  claim every truth: History {
    if known.allows(truth) {
      timeliness.is_no_worse(result.best, truth) and timeliness.is_no_worse(truth, result.worst)
    }
  }

  claim if known.is_coherent() { known.allows(result.best) and known.allows(result.worst) }
  claim result.best.parts.size == names.size and result.worst.parts.size == names.size
  claim every i, name in names {
    timeliness.beats_every_cutoff(result.worst.parts[i])
      == known.is_punctual(basis.filing.current_slot(name))
  }

  // These let a proof compare two records.
  claim result.best.outages == basis.longest_outages()
  claim result.worst.outages == basis.shortest_outages()
  claim every i, name in names { known.allows_part(name, result.best.parts[i]) }
  claim every i, name in names {
    Evidence { ..known, gaps: [] }.allows_part(name, result.worst.parts[i])
  }

  claim every i, name in names {
    every part: Part {
      if known.allows_part(name, part) {
        timeliness.is_no_later(result.best.parts[i], part)
          and timeliness.is_no_later(part, result.worst.parts[i])
      }
    }
  }

  parts = basis.filing.cover.parts.map(name => part_bounds(basis, name, now))
  best = History { parts: parts.map(both => both.0), outages: basis.longest_outages() }
  worst = History { parts: parts.map(both => both.1), outages: basis.shortest_outages() }

  prove every i, name in names { known.allows_part(name, best.parts[i]) }
  prove every i, name in names { known.allows_part(name, worst.parts[i]) }

  Bounds { best, worst }
}

// Returns one part at its best, and at its worst.
fn part_bounds(basis: Basis, name: Label, now: Moment) -> (Part, Part) {
  spec known = basis.evidence(now)
  claim known.allows_part(name, result.0) and known.allows_part(name, result.1)
  claim Evidence { ..known, gaps: [] }.allows_part(name, result.1)
  claim timeliness.beats_every_cutoff(result.1)
    == known.is_punctual(basis.filing.current_slot(name))
  claim every part: Part {
    if known.allows_part(name, part) {
      timeliness.is_no_later(result.0, part) and timeliness.is_no_later(part, result.1)
    }
  }

  versions = basis.filing.slots(name).map(slot => version_bounds(basis, slot, now))
  best = Part { versions: versions.map(both => both.0) }
  worst = Part { versions: versions.map(both => both.1) }
  proof versions_bound_the_part(known, name, best, worst)
  (best, worst)
}

fn version_bounds(basis: Basis, slot: Slot, now: Moment) -> (Version, Version) {
  spec known = basis.evidence(now)

  // The evidence allows both, and nothing outside them. The worst doesn't depend on any gap.
  claim known.allows_version(slot, result.0) and known.allows_version(slot, result.1)
  claim Evidence { ..known, gaps: [] }.allows_version(slot, result.1)
  claim (every cutoff in result.1.deadline { result.1.arrived <= cutoff })
    == known.is_punctual(slot)
  claim every version: Version {
    if known.allows_version(slot, version) {
      timeliness.is_version_no_later(result.0, version)
        and timeliness.is_version_no_later(version, result.1)
    }
  }

  filing = basis.filing
  doubt = basis.doubt
  arrived = filing.standing_in(slot).usable_arrival()?.at else now
  latest = arrived + doubt
  deadline = basis.court.deadline(basis.last_day_for(slot.part), latest)
  earliest = basis.earliest_chance(slot, arrived, of_defective: false) - doubt
  var at_best = Version { arrived: earliest, deadline }
  var at_worst = Version { arrived: latest, deadline }

  if filing.first_defective(slot) is some(original)
      and period_bounds(basis, original.found, latest) is some((longer, shorter)) {
    saved = original.arrival.at
    first_chance = basis.earliest_chance(slot, saved, of_defective: true)
    at_best.correction = Correction { original_arrived: first_chance - doubt, deadline: longer }
    at_worst.correction = Correction { original_arrived: saved + doubt, deadline: shorter }
  }

  if filing.return_for(slot) is some(returned)
      and period_bounds(basis, returned.at, latest) is some((longer, shorter)) {
    at_best.period = longer
    at_worst.period = shorter
  }

  (at_best, at_worst)
}

// Returns a correction period at its longest and at its shortest, or none if the court grants none.
fn period_bounds(basis: Basis, start: Moment, latest: Moment) -> (Deadline, Deadline)? {
  court = basis.court
  cutoffs = court.deadline(try court.last_day_to_correct(start - basis.doubt), latest)
  ends_at_best = court.cutoff(try court.last_day_to_correct(start + basis.doubt))
  (cutoffs.filter(cutoff => cutoff >= ends_at_best), cutoffs)
}

proof fn versions_bound_the_part(known: Evidence, name: Label, best: Part, worst: Part) {
  spec slots = known.filing.slots(name)

  require best.versions.size == slots.size, worst.versions.size == slots.size
  require every i, slot in slots {
    every version: Version {
      if known.allows_version(slot, version) {
        timeliness.is_version_no_later(best.versions[i], version)
          and timeliness.is_version_no_later(version, worst.versions[i])
      }
    }
  }

  claim every part: Part {
    if known.allows_part(name, part) {
      timeliness.is_no_later(best, part) and timeliness.is_no_later(part, worst)
    }
  }
}
