// What a filing's evidence leaves open, as NOTES.md words it. Only claims use this. It judges the
// code that works out marks and due times, so it shares none of it.
import time { Date }
import ./court { Court }
import ./filing { Filing, Label, Slot, Upload }
import ./span { Span }
import ./timeliness { Correction, Deadline, History, Mark, Part, Version }
import ./uptime { ClockStep, Gap, Record, Vouch }

// A sure mark is right whatever really happened, and a clerk is asked only if that could matter.
pub spec fn bears_out(
  mark: Mark,
  filing: Filing,
  court: Court,
  record: Record,
  now: Moment,
) -> Bool {
  if filing.was_decided() { return mark is :needs_clerk }
  main_day = court.last_day_for_main(filing.cover.deadline) else return mark is :needs_clerk
  known = of(filing, court, main_day, record, now)
  could_be_timely = known.could_be(true, court.longest_wait())
  could_be_late = known.could_be(false, court.longest_wait())
  match mark {
    :timely => not could_be_late
    :late => not could_be_timely
    :needs_clerk => (could_be_timely and could_be_late) or not known.is_coherent()
  }
}

// Any time may be off by `error` either way. A part that isn't there yet is taken to arrive `now`.
pub spec data Evidence {
  filing: Filing,
  court: Court,
  main_day: Date,
  gaps: List<Gap>,
  error: Duration,
  now: Moment,
}

pub spec fn of(
  filing: Filing,
  court: Court,
  main_day: Date,
  record: Record,
  now: Moment,
) -> Evidence {
  due = court.cutoff(main_day)
  vouch = latest_to_cover(filing, due, record.vouches)
  error =
    clock_error(filing, due, without_first(record.clock_steps, vouch?.clock_steps_before else 0))
  Evidence {
    filing,
    court,
    main_day,
    gaps: without_first(record.gaps, vouch?.gaps_before else 0),
    error,
    now,
  }
}

// A history has one outage for each gap, which may be empty.
pub spec fn Evidence.allows(self, truth: History) -> Bool {
  names = @filing.cover.parts
  @allows_outages(truth.outages)
    and truth.parts.size == names.size
    and every i in 0..names.size { @allows_part(names[i], truth.parts[i]) }
}

// Whether the filing could have been timely, or else late, if the intake may have kept the filer
// waiting for up to `wait`.
pub spec fn Evidence.could_be(self, timely: Bool, wait: Duration) -> Bool {
  opaque
  any seen: History {
    @allows(seen) and any truth: History {
      is_before_wait(truth, seen, wait)
        and timeliness.is_timely(truth, @court.outage_rule()) == timely
    }
  }
}

// ## Waiting

// The two are the same, except that in `truth` each file may have come up to `wait` earlier.
pub spec fn is_before_wait(truth: History, seen: History, wait: Duration) -> Bool {
  truth.outages == seen.outages
    and truth.parts.size == seen.parts.size
    and every i in 0..seen.parts.size { is_part_before_wait(truth.parts[i], seen.parts[i], wait) }
}

spec fn is_part_before_wait(truth: Part, seen: Part, wait: Duration) -> Bool {
  truth.versions.size == seen.versions.size and every i in 0..seen.versions.size {
    is_version_before_wait(truth.versions[i], seen.versions[i], wait)
  }
}

spec fn is_version_before_wait(truth: Version, seen: Version, wait: Duration) -> Bool {
  truth.deadline == seen.deadline
    and truth.period == seen.period
    and seen.arrived - wait <= truth.arrived <= seen.arrived
    and match (truth.correction, seen.correction) {
      (some(made), some(noted)) => made.deadline == noted.deadline
        and noted.original_arrived - wait <= made.original_arrived <= noted.original_arrived
      (none, none) => true
      else => false
    }
}

// ## Vouches

// What came before this vouch counts for nothing, and that takes in what came before earlier ones.
pub spec fn latest_to_cover(filing: Filing, due: Moment, vouches: [Vouch]) -> Vouch? {
  latest = try vouches.last()
  began_after = every _, upload in filing.uploads { upload.vouches_before >= vouches.size }
  if began_after and due - latest.at > 24h { return latest }
  latest_to_cover(filing, due, vouches[..vouches.size - 1])
}

pub proof fn later_vouches_never_cover(
  filing: Filing,
  due: Moment,
  earlier: [Vouch],
  all: [Vouch],
) {
  require any _, upload in filing.uploads { upload.vouches_before <= earlier.size }
  require earlier.is_prefix_of(all)
  claim latest_to_cover(filing, due, all) == latest_to_cover(filing, due, earlier)

  if all.size > earlier.size {
    later_vouches_never_cover(filing, due, earlier, all[..all.size - 1])
  }
}

spec fn without_first<T: Exact>(items: [T], count: Size) -> [T] { items[min(count, items.size)..] }

// ## The clock

pub spec fn clock_error(filing: Filing, due: Moment, steps: [ClockStep]) -> Duration {
  min(steps.sum(step => error_from(step, filing, due)), 1 << 60) * 1us  // The longest Duration.
}

// A step counts unless the filing both began and fell due more than a day after it.
pub spec fn error_from(step: ClockStep, filing: Filing, due: Moment) -> Int {
  until = max(step.before, step.after) + 24h
  counts = due <= until or any _, upload in filing.uploads { upload.began <= until }
  if counts { (step.after - step.before).abs().micros() } else { 0 }
}

// ## Outages

pub spec fn Evidence.allows_outages(self, outages: [Span]) -> Bool {
  outages.size == @gaps.size and every i in 0..@gaps.size { @allows_outage(@gaps[i], outages[i]) }
}

// The intake was down for all of the gap's sure part, and at no time outside the gap.
spec fn Evidence.allows_outage(self, gap: Gap, down: Span) -> Bool {
  is_inside(down.start, down.end, gap.possibly.start - @error, gap.possibly.end + @error)
    and (gap.surely is not some(sure)
      or is_inside(sure.start + @error, sure.end - @error, down.start, down.end))
}

// No outage fits a gap whose sure part is outside it.
pub spec fn Evidence.is_coherent(self) -> Bool {
  every gap in @gaps {
    gap.surely is not some(sure)
      or (gap.possibly.start <= sure.start and sure.end <= gap.possibly.end)
  }
}

spec fn is_inside(start: Moment, end: Moment, outer_start: Moment, outer_end: Moment) -> Bool {
  end <= start or (outer_start <= start and end <= outer_end)
}

// ## Due times

// A due time doesn't depend on when it's asked for.
pub spec fn for_due_times(
  filing: Filing,
  court: Court,
  main_day: Date,
  record: Record,
) -> Evidence {
  of(filing, court, main_day, record, Moment.epoch())
}

// Whatever the downtime really was, what's due on `day` may come until `time`. That isn't sure of
// any later time.
pub spec fn Evidence.is_sure_cutoff(self, day: Date, time: Moment) -> Bool {
  opaque
  any last: Date {
    @court.cutoff(last) == time and every outages: List<Span> {
      if @allows_outages(outages) { @court.is_excused_until(day, last, outages) }
    }
  }
    and (not @is_coherent() or any outages: List<Span> {
      @allows_outages(outages) and not timeliness.is_excused(time, outages, @court.outage_rule())
    })
}

// It's the sure cutoff of the part's deadline, or of one of its correction periods.
pub spec fn Evidence.is_sure_end(self, part: Label, time: Moment) -> Bool {
  slot = @filing.current_slot(part)
  returned = @filing.return_for(slot)
  if @is_sure_cutoff(@last_day(part), time) { return true }
  if returned is some(made) and @is_sure_end_of_period(made.at, time) { return true }
  original = @filing.first_defective(slot) else return false
  if not @is_sure_end_of_period(original.found, time) { return false }
  if returned is none { return @may_hold_place(slot) or not @is_coherent() }
  any deadline: Moment {
    @is_sure_cutoff(@last_day(part), deadline) and original.arrival.at + @error <= deadline
  }
}

// The slot's first defective file may have been in time, after any fault, wait or outage.
pub spec fn Evidence.may_hold_place(self, slot: Slot) -> Bool {
  original = @filing.first_defective(slot) else return false
  deadline = @court.deadline(@last_day(slot.part), original.arrival.at)
  any chance: Moment {
    @may_have_come_by(slot, original.arrival.at, chance)
      and @may_meet(chance - @error - @court.longest_wait(), deadline)
  }
}

// An upload that was lost may have been of the file that came at `saved`.
pub spec fn Evidence.may_have_come_by(self, slot: Slot, saved: Moment, moment: Moment) -> Bool {
  opaque
  saved <= moment
    or had_chance(@filing, slot, true, @gaps, moment)
    or had_chance(@filing, slot, false, @gaps, moment)
}

pub spec fn Evidence.may_meet(self, arrived: Moment, deadline: Deadline) -> Bool {
  opaque
  any outages: List<Span> {
    @allows_outages(outages) and timeliness.meets(arrived, deadline, outages, @court.outage_rule())
  }
}

pub spec fn Evidence.is_sure_end_of_period(self, start: Moment, time: Moment) -> Bool {
  @court.last_day_to_correct(start - @error) is some(day) and @is_sure_cutoff(day, time)
}

// ## Arrivals

// This is the time that a receipt gives the file.
spec fn Evidence.saved_time(self, slot: Slot) -> Moment {
  @filing.standing_in(slot).usable_arrival()?.at else @now
}

spec fn Evidence.last_day(self, name: Label) -> Date {
  if name == @filing.cover.parts[0] { @main_day } else { @court.last_day_for_exhibits(@main_day) }
}

pub spec fn Evidence.is_punctual(self, slot: Slot) -> Bool {
  @saved_time(slot) + @error <= @court.cutoff(@last_day(slot.part))
}

pub spec fn Evidence.allows_part(self, name: Label, part: Part) -> Bool {
  opaque
  slots = @filing.slots(name)
  part.versions.size == slots.size
    and every i in 0..slots.size { @allows_version(slots[i], part.versions[i]) }
}

pub spec fn Evidence.allows_version(self, slot: Slot, version: Version) -> Bool {
  opaque
  saved = @saved_time(slot)
  version.deadline == @court.deadline(@last_day(slot.part), saved + @error)
    and @allows_arrival(slot, saved, version.arrived, is_defective: false)
    and @allows_correction(slot, version.correction, saved + @error)
    and if @filing.return_for(slot) is some(returned) {
      @allows_period(returned.at, version.period, saved + @error)
    } else {
      version.period is none
    }
}

spec fn Evidence.allows_correction(
  self,
  slot: Slot,
  correction: Correction?,
  latest: Moment,
) -> Bool {
  original = @filing.first_defective(slot) else return correction is none
  made = correction else return @allows_period(original.found, none, latest)
  @allows_arrival(slot, original.arrival.at, made.original_arrived, is_defective: true)
    and @allows_period(original.found, made.deadline, latest)
}

// The period ends no sooner and no later than the clock's error could make it.
spec fn Evidence.allows_period(self, start: Moment, period: Deadline?, latest: Moment) -> Bool {
  first_day = @court.last_day_to_correct(start - @error) else return period is none
  last_day = @court.last_day_to_correct(start + @error) else return period is none
  granted = period else return false
  cutoffs = @court.deadline(first_day, latest)
  every cutoff in granted { cutoffs.has(cutoff) }
    and every cutoff in cutoffs { cutoff < @court.cutoff(last_day) or granted.has(cutoff) }
}

// A document came no later than its saved time, and no earlier than that or an upload's chance.
spec fn Evidence.allows_arrival(
  self,
  slot: Slot,
  saved: Moment,
  arrived: Moment,
  is_defective: Bool,
) -> Bool {
  arrived <= saved + @error and any chance: Moment {
    chance - @error <= arrived
      and (saved <= chance or had_chance(@filing, slot, is_defective, @gaps, chance))
  }
}

pub spec fn had_chance(
  filing: Filing,
  slot: Slot,
  is_defective: Bool,
  gaps: [Gap],
  moment: Moment,
) -> Bool {
  any _, upload in filing.uploads {
    filing.counts_for(upload, slot)
      and filing.is_defective(upload) == is_defective
      and could_have_come_by(moment, upload, gaps)
  }
}

pub spec fn could_have_come_by(moment: Moment, upload: Upload, gaps: [Gap]) -> Bool {
  by_itself = match upload.progress {
    :under_way => upload.began <= moment
    :broke_off(_, _) => false
    :arrived(arrival) => arrival.at <= moment
  }

  by_itself or any gap in gaps {
    overlaps(upload, gap) and min(upload.began, gap.possibly.start) <= moment
  }
}

// An upload with no saved ending may have lasted for any time. One that began within a minute after
// a stall may have waited it out.
spec fn overlaps(upload: Upload, gap: Gap) -> Bool {
  ended_before = match upload.progress {
    :under_way => false
    :broke_off(at, _) => at < gap.possibly.start
    :arrived(arrival) => arrival.at < gap.possibly.start
  }

  not ended_before and upload.began <= gap.possibly.end + if gap.cause is :stall { 1m } else { 0s }
}

// A new gap rules out no arrival that was possible without it.
pub proof fn more_gaps_allow_more(known: Evidence, more: Evidence, name: Label, part: Part) {
  require identical(more, Evidence { ..known, gaps: more.gaps }), known.gaps.is_prefix_of(more.gaps)
  require known.allows_part(name, part)
  claim more.allows_part(name, part)
}

// It doesn't matter how the evidence was worked out.
pub proof fn equal_evidence_allows_the_same(known: Evidence, same: Evidence, seen: History) {
  spec names = known.filing.cover.parts
  spec same_names = same.filing.cover.parts

  require identical(known, same), known.allows(seen)

  claim same.allows(seen)

  prove every i in 0..same_names.size { same.allows_part(same_names[i], seen.parts[i]) } by {
    equal_evidence_allows_the_part(known, same, names[i], same_names[i], seen.parts[i])
  }
}

proof fn equal_evidence_allows_the_part(
  known: Evidence,
  same: Evidence,
  name: Label,
  same_name: Label,
  part: Part,
) {
  require identical(known, same), name == same_name, known.allows_part(name, part)
  claim same.allows_part(same_name, part)
}
