// The rule for whether a filing was on time, and what to do when the facts are in doubt.
import json { Json }
import ./span { Span }

// A cutoff is excused if the intake was down for `threshold` in all, in the `window` before it.
pub data OutageRule { window: Duration, threshold: Duration }

// A deadline is its own cutoff, and then the cutoff of each later court day that an outage could
// move it to. It can leave out the ones after the arrival that it judges.
pub type Deadline = List<Moment>

// A part that replaces a defective one keeps the original's time, if it meets this deadline.
pub data Correction { original_arrived: Moment, deadline: Deadline }

// One of the files that a part has had. If it replaces one that a clerk returned, it keeps that
// one's time by meeting `period`.
pub data Version {
  arrived: Moment,
  deadline: Deadline,
  correction: Correction? = none,
  period: Deadline? = none,
}

// A part's first file, and then each replacement.
pub data Part { versions: List<Version> }

// One exact account of what happened.
pub data History { parts: List<Part>, outages: List<Span> }

pub table Mark | text: Str {
  timely       | "timely"
  late         | "late"
  needs_clerk  | "needs a clerk's decision"
}

pub table Ground    | mark: Mark   | text: Str {
  in_time           | :timely      | "every part arrived by its deadline"
  corrected         | :timely      | "a defect was corrected within the correction period"
  extended          | :timely      | "an outage moved the deadline"
  missed            | :late        | "a part arrived after its deadline"
  unsure_outage     | :needs_clerk | "it depends on how long the intake was down"
  unsure_arrival    | :needs_clerk | "it depends on when a part would have arrived, but for a fault"
  unsure_wait       | :needs_clerk | "it depends on how long a busy intake kept the filer waiting"
  unlisted_deadline | :needs_clerk | "the court's rules don't list this deadline"
  decided_earlier   | :needs_clerk | "a clerk decided an earlier receipt"
}

// `due` is the main document's cutoff, and `moved_to` is a later one if an outage surely moved it.
pub data Assessment { due: Moment?, ground: Ground, moved_to: Moment? = none }

pub Assessment is Json
pub Mark is Json

// ## The court's rule

pub fn is_timely(history: History, rule: OutageRule) -> Bool {
  history.parts.all(part => is_part_timely(part, history.outages, rule))
}

// One file was in time by itself, and each one since came within its return's period.
fn is_part_timely(part: Part, outages: [Span], rule: OutageRule) -> Bool {
  versions = part.versions
  any i in 0..versions.size {
    is_timely_alone(versions[i], outages, rule)
      and every later in i + 1..versions.size { meets_period(versions[later], outages, rule) }
  }
}

fn is_timely_alone(version: Version, outages: [Span], rule: OutageRule) -> Bool {
  if meets(version.arrived, version.deadline, outages, rule) { return true }
  correction = version.correction else return false
  meets(correction.original_arrived, version.deadline, outages, rule)
    and meets(version.arrived, correction.deadline, outages, rule)
}

fn meets_period(version: Version, outages: [Span], rule: OutageRule) -> Bool {
  version.period is some(period) and meets(version.arrived, period, outages, rule)
}

pub fn meets(arrived: Moment, deadline: Deadline, outages: [Span], rule: OutageRule) -> Bool {
  deadline.all(cutoff => arrived <= cutoff or is_excused(cutoff, outages, rule))
}

pub fn is_excused(cutoff: Moment, outages: [Span], rule: OutageRule) -> Bool {
  window = Span { start: cutoff - rule.window, end: cutoff }
  outages.sum(outage => i128(outage.overlap(window).length().micros())) >= rule.threshold.micros()
}

// ## Doubt

// Judges a filing whose history is somewhere between the best and the worst for the filer, apart
// from up to `wait` for which a busy intake may have held up each file.
pub fn judge(best: History, worst: History, rule: OutageRule, wait: Duration) -> Ground {
  claim (result.mark is :timely) == is_timely(worst, rule)
  claim (result is :unsure_arrival | :unsure_outage)
    == (is_timely(best, rule) and not is_timely(worst, rule))
  claim (result is :missed | :unsure_wait) == not (is_timely(best, rule) or is_timely(worst, rule))
  claim if result is :missed | :unsure_wait {
    (result is :unsure_wait) == is_timely(best.earlier_by(wait), rule)
  }

  claim if rule.threshold > 0s {
    (result is :in_time) == every part in worst.parts { beats_every_cutoff(part) }
  }

  if is_timely(worst, rule) {
    if worst.parts.all(part => needs_no_excuse(part, rule)) { return :in_time }
    return if is_timely(History { ..worst, outages: [] }, rule) { :corrected } else { :extended }
  }

  if not is_timely(best, rule) {
    return if is_timely(best.earlier_by(wait), rule) { :unsure_wait } else { :missed }
  }

  with_earliest_arrivals = History { ..worst, parts: best.parts }
  if is_timely(with_earliest_arrivals, rule) { :unsure_arrival } else { :unsure_outage }
}

fn needs_no_excuse(part: Part, rule: OutageRule) -> Bool {
  part.versions.last() is some(latest) and meets(latest.arrived, latest.deadline, [], rule)
}

pub fn History.earlier_by(self, wait: Duration) -> History {
  History { parts: @parts.map(part => part.earlier_by(wait)), outages: @outages }
}

fn Part.earlier_by(self, wait: Duration) -> Part {
  Part { versions: @versions.map(version => version.earlier_by(wait)) }
}

fn Version.earlier_by(self, wait: Duration) -> Version {
  correction =
    @correction.map(made => Correction { ..made, original_arrived: made.original_arrived - wait })
  Version { ..self, arrived: @arrived - wait, correction }
}

pub spec fn beats_every_cutoff(part: Part) -> Bool {
  part.versions.last() is some(latest)
    and every cutoff in latest.deadline { latest.arrived <= cutoff }
}

// The parts are due at the same times in both. But in `a` no part came later, no correction period
// ended sooner and no outage was shorter.
pub fn is_no_worse(a: History, b: History) -> Bool {
  a.parts.size == b.parts.size
    and every i in 0..a.parts.size { is_no_later(a.parts[i], b.parts[i]) }
    and covers(a.outages, b.outages)
}

pub fn is_no_later(a: Part, b: Part) -> Bool {
  a.versions.size == b.versions.size
    and every i in 0..a.versions.size { is_version_no_later(a.versions[i], b.versions[i]) }
}

pub fn is_version_no_later(a: Version, b: Version) -> Bool {
  if a.deadline != b.deadline or a.arrived > b.arrived { return false }
  if b.period is some(period) and not (a.period is some(own) and ends_no_sooner(own, period)) {
    return false
  }

  theirs = b.correction else return true
  a.correction is some(ours)
    and ends_no_sooner(ours.deadline, theirs.deadline)
    and ours.original_arrived <= theirs.original_arrived
}

fn ends_no_sooner(a: Deadline, b: Deadline) -> Bool { a.all(cutoff => b.has(cutoff)) }

pub fn covers(longer: [Span], shorter: [Span]) -> Bool {
  longer.size == shorter.size and every i in 0..longer.size { longer[i].covers(shorter[i]) }
}

// Allowing for a wait only ever turns a late mark into a question for a clerk.
pub proof fn wait_changes_only_late(
  best: History,
  worst: History,
  rule: OutageRule,
  wait: Duration,
) {
  claim if judge(best, worst, rule, 0s) returns plain
      and judge(best, worst, rule, wait) returns allowing {
    plain is not :unsure_wait
      and (allowing == plain or (plain is :missed and allowing is :unsure_wait))
  }
}

// Nobody is hurt by arriving earlier, or by a longer outage.
pub proof fn better_stays_timely(better: History, worse: History, rule: OutageRule) {
  require is_no_worse(better, worse)
  claim if is_timely(worse, rule) { is_timely(better, rule) }

  prove every i in 0..worse.parts.size {
    not is_part_timely(worse.parts[i], worse.outages, rule)
      or is_part_timely(better.parts[i], better.outages, rule)
  } by {
    better_part_stays_timely(better.parts[i], worse.parts[i], better.outages, worse.outages, rule)
  }
}

proof fn better_part_stays_timely(
  better: Part,
  worse: Part,
  longer: [Span],
  shorter: [Span],
  rule: OutageRule,
) {
  require is_no_later(better, worse), covers(longer, shorter)
  claim if is_part_timely(worse, shorter, rule) { is_part_timely(better, longer, rule) }

  prove every i in 0..worse.versions.size {
    (not is_timely_alone(worse.versions[i], shorter, rule)
        or is_timely_alone(better.versions[i], longer, rule))
      and (not meets_period(worse.versions[i], shorter, rule)
        or meets_period(better.versions[i], longer, rule))
  } by {
    better_version_stays_timely(better.versions[i], worse.versions[i], longer, shorter, rule)
  }
}

proof fn better_version_stays_timely(
  better: Version,
  worse: Version,
  longer: [Span],
  shorter: [Span],
  rule: OutageRule,
) {
  require is_version_no_later(better, worse), covers(longer, shorter)
  claim if is_timely_alone(worse, shorter, rule) { is_timely_alone(better, longer, rule) }
  claim if meets_period(worse, shorter, rule) { meets_period(better, longer, rule) }
}

// In `a` no part came later, and `b`'s outages were followed by others.
pub spec fn has_more_downtime(a: History, b: History) -> Bool {
  a.parts.size == b.parts.size
    and every i in 0..a.parts.size { is_no_later(a.parts[i], b.parts[i]) }
    and b.outages.is_prefix_of(a.outages)
}

// Nobody is hurt by further outages either.
pub proof fn more_downtime_stays_timely(more: History, less: History, rule: OutageRule) {
  require has_more_downtime(more, less)
  claim if is_timely(less, rule) { is_timely(more, rule) }

  better_stays_timely(History { ..more, outages: less.outages }, less, rule)
}

// That's still so if the files in both may have come earlier by the same wait.
pub proof fn wait_keeps_more_downtime(more: History, less: History, wait: Duration) {
  require has_more_downtime(more, less)
  claim has_more_downtime(more.earlier_by(wait), less.earlier_by(wait))
}

// Nobody who was timely is made late by returns that they answer within their periods.
pub proof fn prompt_replacements_stay_timely(before: History, after: History, rule: OutageRule) {
  require after.outages == before.outages and after.parts.size == before.parts.size
  require every i, part in after.parts {
    before.parts[i].versions.is_prefix_of(part.versions)
      and every later in before.parts[i].versions.size..part.versions.size {
        part.versions[later].period is some(period)
          and every cutoff in period { part.versions[later].arrived <= cutoff }
      }
  }

  claim if is_timely(before, rule) { is_timely(after, rule) }
}
