// Marks a filing, by judging the best and the worst history that its evidence allows.
part assessment/proofs

import ./basis { Basis }
import ./bounds { Bounds }
import ./court { Court }
import ./due_times
import ./evidence { Evidence }
import ./filing { Filing }
import ./timeliness { Assessment, Ground, History }
import ./uptime { Gap }

// A part that isn't there yet is taken to arrive `now`.
pub fn assess(filing: Filing, court: Court, record: uptime.Record, now: Moment) -> Assessment {
  claim evidence.bears_out(result.ground.mark, filing, court, record, now)

  // Once a clerk has decided a filing, only a clerk marks it.
  claim (result.ground is :decided_earlier) == filing.was_decided()

  // A wait is the reason just when the filing is surely late without one, and not with one.
  claim if not filing.was_decided()
      and court.last_day_for_main(filing.cover.deadline) is some(main_day) {
    known = evidence.of(filing, court, main_day, record, now)
    not known.is_coherent()
      or (result.ground is :unsure_wait)
        == (known.could_be(true, court.longest_wait()) and not known.could_be(true, 0s))
  }

  // Whoever beat every cutoff is told so, and nobody else is.
  claim if not filing.was_decided()
      and court.last_day_for_main(filing.cover.deadline) is some(main_day) {
    known = evidence.of(filing, court, main_day, record, now)
    (result.ground is :in_time)
      == every name in filing.cover.parts { known.is_punctual(filing.current_slot(name)) }
  }

  // The deadline is moved as far as is sure, however any doubt about the downtime is resolved.
  claim if court.last_day_for_main(filing.cover.deadline) is some(main_day) {
    result.due == court.cutoff(main_day)
      and result.moved_to != result.due
      and evidence.for_due_times(filing, court, main_day, record)
        .is_sure_cutoff(main_day, result.moved_to else court.cutoff(main_day))
  } else {
    result.due is none and result.moved_to is none
  }

  was_decided = filing.was_decided()
  basis = Basis.of(filing, court, record) else return Assessment {
    due: none,
    ground: if was_decided { :decided_earlier } else { :unlisted_deadline },
  }

  due = court.cutoff(basis.main_day)
  moved_to = due_times.moved_due(basis)
  if was_decided {
    return Assessment { due, ground: :decided_earlier, moved_to }
  }

  Bounds { best, worst } = Bounds.of(basis, now)
  ground = timeliness.judge(best, worst, court.outage_rule(), court.longest_wait())
  prove evidence.bears_out(ground.mark, filing, court, record, now) by {
    if court.last_day_for_main(filing.cover.deadline) is some(day) {
      known = evidence.of(filing, court, day, record, now)
      same_evidence_has_same_bounds(basis.evidence(now), known, best, worst)
      judgment_is_borne_out(known, best, worst, court.longest_wait(), ground)
    }
  }

  Assessment { due, ground, moved_to }
}
