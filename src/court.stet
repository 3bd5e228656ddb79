// The rules that the court supplies, and the calendar that follows from them.
import json { Json }
import time { Date, TimeOfDay }
import tzdata
import zone { LocalTime, Zone }
import ./span { Span }
import ./timeliness { Deadline, OutageRule }

// The ranges catch slips, such as a mistyped year, before any filing is judged by them.
type RuleDate = Date where 2000 <= it.year <= 2999, "must be in the years 2000 to 2999"
type CourtDays = Int where 0 <= it <= 365
type SecondsOfDay = Int where 1 <= it <= 86_400
type BusySeconds = Int where 0 <= it <= 3600

type ClosingTime = TimeOfDay where it.ms_since_midnight() > 0, "must be left out for midnight"

type Weekday = monday | tuesday | wednesday | thursday | friday | saturday | sunday

data OutageSetting { down_seconds: SecondsOfDay, within_last_seconds: SecondsOfDay }
  where down_seconds <= within_last_seconds, "down_seconds is more than within_last_seconds"

// README.md explains each field.
data Rules {
  time_zone: Text,
  closing_time: ClosingTime? = none,
  closed_weekdays: List<Weekday>,
  holidays: List<RuleDate>,
  correction_days: CourtDays,
  exhibit_days: CourtDays,
  outage: OutageSetting,
  busy_seconds: BusySeconds = 60,
  clerks: List<u32>,
  deadlines: Map<Text, RuleDate>,
}

Rules is Json

pub type Court { rules: Rules, pub readonly clock: Zone }

pub data InvalidRules { reason: LogLine }

pub fn parse(text: [u8]) -> Court {
  rules = json.decode_strict<Rules>(text) catch e { fail InvalidRules { reason: "{e}" } }
  clock = tzdata.load(rules.time_zone)
    else fail InvalidRules { reason: "there's no time zone named {rules.time_zone}" }
  if Weekday.all.all(day => rules.closed_weekdays.has(day)) {
    fail InvalidRules { reason: "the court is closed on every day of the week" }
  }

  Court { rules, clock }
}

pub fn Court.time_zone(self) -> Str { @rules.time_zone }

pub fn Court.is_clerk(self, user: u32) -> Bool { @rules.clerks.has(user) }

pub fn Court.outage_rule(self) -> OutageRule {
  OutageRule {
    window: @rules.outage.within_last_seconds * 1s,
    threshold: @rules.outage.down_seconds * 1s,
  }
}

// How long a busy intake may have kept a filer waiting, with nothing on record to show it.
pub fn Court.longest_wait(self) -> Duration { @rules.busy_seconds * 1s }

// ## The last day for each thing

// Returns none if the court hasn't listed this deadline.
pub fn Court.last_day_for_main(self, deadline: Str) -> Date? {
  @first_court_day_from(try @rules.deadlines.get(deadline))
}

pub fn Court.last_day_for_exhibits(self, last_day_for_main: Date) -> Date {
  @court_days_after(last_day_for_main, @rules.exhibit_days)
}

// The period runs from when the defect was found, so a slow check takes none of it from the filer.
// Returns none if the court grants no period.
pub fn Court.last_day_to_correct(self, found: Moment) -> Date? {
  if @rules.correction_days == 0 { return none }
  @court_days_after(@clock.to_local(found).date, @rules.correction_days)
}

// Returns `last_day` itself unless these outages excuse its cutoff.
pub fn Court.last_day_after_outages(self, last_day: Date, outages: [Span]) -> Date {
  claim @is_excused_until(last_day, result, outages)
  claim not timeliness.is_excused(@cutoff(result), outages, @outage_rule())

  var day = last_day
  while timeliness.is_excused(@cutoff(day), outages, @outage_rule()) {
    invariant @is_excused_until(last_day, day, outages)

    day = @first_court_day_from(next_day(day))
  }

  day
}

// `last` is `first`, or else a later court day, with no cutoff before it that still stands.
pub spec fn Court.is_excused_until(self, first: Date, last: Date, outages: [Span]) -> Bool {
  (last == first or (@is_open(last) and first.day_number() < last.day_number()))
    and every day: Date {
      if first.day_number() <= day.day_number() < last.day_number()
          and (day == first or @is_open(day)) {
        timeliness.is_excused(@cutoff(day), outages, @outage_rule())
      }
    }
}

// ## The calendar

// Returns the last moment at which something counts as filed on this day.
pub fn Court.cutoff(self, day: Date) -> Moment {
  time = @rules.closing_time else return @clock.start_of_day(next_day(day))
  match @clock.to_moment(LocalTime { date: day, time }) {
    :unique(moment) | :ambiguous(_, moment) | :skipped(_, moment) => moment
  }
}

// Lists the cutoffs of `last_day` and the court days after it, up to the first that `latest` meets.
pub fn Court.deadline(self, last_day: Date, latest: Moment) -> Deadline {
  claim result.size > 0 and latest <= result[result.size - 1]
  claim result[0] == @cutoff(last_day) and (result.size == 1) == (latest <= result[0])

  var day = last_day, cutoffs = List<Moment>()
  loop {
    cutoff = @cutoff(day)
    cutoffs.push(cutoff)
    if latest <= cutoff { return cutoffs }
    day = @court_days_after(day, 1)
  }
}

fn Court.is_open(self, day: Date) -> Bool {
  not @rules.closed_weekdays.has(Weekday.all[day.weekday() - 1])
    and not @rules.holidays.any(holiday => holiday == day)
}

fn Court.first_court_day_from(self, start: Date) -> Date {
  // No deadline falls on a day when the court is closed, and a closure never brings one forward.
  claim @is_open(result) and result.day_number() >= start.day_number()

  // No court day is passed over.
  claim every day: Date {
    if start.day_number() <= day.day_number() < result.day_number() { not @is_open(day) }
  }

  var day = start
  while not @is_open(day) { day = next_day(day) }
  day
}

fn Court.court_days_after(self, start: Date, count: CourtDays) -> Date {
  var day = start
  for _ in 0..count { day = @first_court_day_from(next_day(day)) }
  day
}

fn next_day(day: Date) -> Date {
  day.plus_days(1) else panic("the calendar ends in the year 9999")
}
