// Filings and records of uptime for the example court. Each Duration counts from their deadline.
import ../basis { Basis }
import ../court
import ../due_times
import ../filing { Filing }
import ../span { Span }
import ../uptime { ClockStep, Gap, Record, Vouch }
import ./courts { example }
import ./samples { brief_with_exhibit, deliver, issue, pass_checks, send_back }

// The samples are due at midnight on Tuesday 2027-01-19, in New York. Ten minutes of downtime in
// the last two hours move that by a day, and there are two days for corrections.
pub fn due() -> Moment { Moment.from_seconds(1_800_421_200) }

pub fn brief_due(filing: Filing, record: Record = Record {}) -> Moment? {
  rules = court.parse(example)
  due_times.send_by(try Basis.of(filing, rules, record), "brief")
}

pub fn accept(edit filing: Filing, part: Str, after_due: Duration) {
  deliver(edit filing, part, "sound {part}", due() + after_due)
  pass_checks(edit filing, part, "sound {part}", due() + 900h)
}

// The exhibit is in good time.
pub fn with_brief_at(after_due: Duration) -> Filing {
  var filing = brief_with_exhibit()
  accept(edit filing, "exhibit", -48h)
  accept(edit filing, "brief", after_due)
  filing
}

pub fn around_due(start: Duration, end: Duration) -> Span {
  Span { start: due() + start, end: due() + end }
}

pub fn crash(start: Duration, end: Duration) -> Record {
  surely = around_due(start + 3s, end)
  Record { gaps: [Gap { cause: :restart, possibly: around_due(start, end), surely }] }
}

pub fn stall(start: Duration, end: Duration) -> Record {
  Record { gaps: [Gap { cause: :stall, possibly: around_due(start, end), surely: none }] }
}

pub fn clock_set_by(size: Duration) -> Record {
  Record { clock_steps: [ClockStep { before: due() - 2h, after: due() - 2h + size }] }
}

// The clock has slipped by a year, and each vouch is for all that's on record.
pub fn vouched_at(after_due: [Duration]) -> Record {
  vouches = after_due.map(offset => Vouch {
    clerk: 0,
    at: due() + offset,
    reason: "checked",
    gaps_before: 0,
    clock_steps_before: 1,
  })

  Record { ..clock_set_by(8760h), vouches }
}

pub fn begun_after(vouches_before_brief: Size, vouches_before_exhibit: Size) -> Filing {
  var filing = brief_with_exhibit()
  deliver(edit filing, "brief", "sound", due() - 1h, vouches_before_brief)
  deliver(edit filing, "exhibit", "sound", due() - 1m, vouches_before_exhibit)
  filing
}

// The brief was in good time, and is returned on Wednesday. So it's due on Friday, at 72h.
pub fn with_brief_out() -> Filing {
  var filing = with_brief_at(-12h)
  expect issue(edit filing)
  send_back(edit filing, "brief", due() + 10h)
  filing
}
