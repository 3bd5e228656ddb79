// When a filing and each of its parts are due, and how far an outage has surely moved that.
import time { Date }
import ./basis { Basis }
import ./court { Court }
import ./evidence { Evidence }
import ./filing { DefectiveFile, Label, Slot }
import ./span { Span }
import ./timeliness

// A due time doesn't depend on when it's asked for.
pub inline spec fn known_from(basis: Basis) -> Evidence { basis.evidence(Moment.epoch()) }

// Returns none unless an outage has surely moved the main document's cutoff.
pub fn moved_due(basis: Basis) -> Moment? {
  spec unmoved = basis.court.cutoff(basis.main_day)
  claim known_from(basis).is_sure_cutoff(basis.main_day, result else unmoved)
  claim result != unmoved

  moved = sure_downtime(basis).cutoff(basis.court, basis.main_day)
  if moved != basis.court.cutoff(basis.main_day) { moved } else { none }
}

// Returns when a part is due, before any outage has moved that.
pub fn send_by(basis: Basis, part: Label) -> Moment {
  part_due(basis, part, periods_for(basis, part), no_downtime())
}

// Returns none unless an outage has surely moved that time.
pub fn moved_send_by(basis: Basis, part: Label) -> Moment? {
  // A moved time is later than the old one, and the filer has until then whatever the downtime was.
  claim if result is some(moved) {
    send_by(basis, part) < moved and known_from(basis).is_sure_end(part, moved)
  }

  periods = periods_for(basis, part)
  moved = part_due(basis, part, periods, sure_downtime(basis))
  if moved > part_due(basis, part, periods, no_downtime()) { moved } else { none }
}

// ## Correction periods

// What opened a part's correction periods. This doesn't depend on how far an outage moves them.
type Periods =
  | no_period
  | after_defect(found: Moment)
  | after_return(at: Moment, replacement: DefectiveFile?)

fn periods_for(basis: Basis, part: Label) -> Periods {
  slot = basis.filing.current_slot(part)
  defective = basis.filing.first_defective(slot)
  if basis.filing.return_for(slot) is some(returned) {
    return :after_return(returned.at, defective)
  }

  original = defective else return :no_period
  if may_hold_place(basis, slot, original) { :after_defect(original.found) } else { :no_period }
}

// Returns the part's deadline, or the end of a correction period if that's later.
fn part_due(basis: Basis, part: Label, periods: Periods, sure: SureDowntime) -> Moment {
  claim every known: Evidence {
    if sure.is_least_in(known)
        and identical(known, known_from(basis))
        and periods == periods_for(basis, part) {
      known.is_sure_end(part, result)
    }
  }

  court = basis.court
  due = sure.cutoff(court, basis.last_day_for(part))
  match periods {
    :no_period => due
    :after_defect(found) => with_period(court, due, found, sure)
    :after_return(at, replacement) => {
      last = with_period(court, due, at, sure)

      // A defective replacement only brings a period if it surely came by the deadline.
      if replacement is some(defective) and defective.arrival.at + sure.doubt <= due {
        with_period(court, last, defective.found, sure)
      } else {
        last
      }
    }
  }
}

// Returns `due`, or the end of a period that runs from `start` if that's later.
fn with_period(court: Court, due: Moment, start: Moment, sure: SureDowntime) -> Moment {
  last_day = court.last_day_to_correct(start - sure.doubt) else return due
  max(due, sure.cutoff(court, last_day))
}

// Whether the slot's first defective file may have been in time.
fn may_hold_place(basis: Basis, slot: Slot, original: DefectiveFile) -> Bool {
  spec known = known_from(basis)
  proved require basis.filing.first_defective(slot) == original
  claim if known.may_hold_place(slot) { result }
  claim if result and known.is_coherent() { known.may_hold_place(slot) }

  court = basis.court
  saved = original.arrival.at
  deadline = court.deadline(basis.last_day_for(slot.part), saved)

  // An upload that was lost may have been of the same file.
  chance = min(
    basis.earliest_chance(slot, saved, of_defective: true),
    basis.earliest_chance(slot, saved, of_defective: false),
  )

  earliest = chance - basis.doubt - court.longest_wait()
  outages = basis.longest_outages()

  // No history has the file come earlier or an outage last longer, and one has it just so.
  prove if known.is_coherent() { known.allows_outages(outages) }
  prove every truth: List<Span> {
    if known.allows_outages(truth) { timeliness.covers(outages, truth) }
  }

  prove every moment: Moment {
    (chance <= moment) == known.may_have_come_by(slot, saved, moment)
  }

  is_met = timeliness.meets(earliest, deadline, outages, court.outage_rule())
  prove every arrived: Moment {
    if earliest <= arrived and known.may_meet(arrived, deadline) { is_met }
  }

  prove if is_met and known.is_coherent() { known.may_meet(earliest, deadline) }
  prove known.may_have_come_by(slot, saved, chance)
  is_met
}

// ## Sure downtime

// The downtime that a timely mark can rely on, and how far off any time may be.
data SureDowntime { outages: List<Span>, doubt: Duration }

fn no_downtime() -> SureDowntime { SureDowntime { outages: [], doubt: 0s } }

fn sure_downtime(basis: Basis) -> SureDowntime {
  claim result.is_least_in(known_from(basis))

  SureDowntime { outages: basis.shortest_outages(), doubt: basis.doubt }
}

// The intake was down for at least these outages, and perhaps for no longer.
spec fn SureDowntime.is_least_in(self, known: Evidence) -> Bool {
  @doubt == known.error
    and (not known.is_coherent() or known.allows_outages(@outages))
    and every truth: List<Span> {
      if known.allows_outages(truth) { timeliness.covers(truth, @outages) }
    }
}

fn SureDowntime.cutoff(self, court: Court, last_day: Date) -> Moment {
  claim every known: Evidence {
    if @is_least_in(known) and identical(known.court, court) {
      known.is_sure_cutoff(last_day, result)
    }
  }

  court.cutoff(court.last_day_after_outages(last_day, @outages))
}
