import ./assessment { assess }
import ./filing { Decision, Filing, Upload }
import ./helpers/courts { example }
import ./helpers/samples {
  add_upload, brief_with_exhibit, deliver, fail_checks, issue, send_back, send_defective,
}
import ./helpers/timed {
  begun_after, brief_due, clock_set_by, crash, due, stall, vouched_at, with_brief_at,
  with_brief_out,
}
import ./timeliness { Assessment }
import ./uptime { Record, Vouch }

// Returns how far an outage is shown to have moved the deadline.
fn moved_by(record: Record, filing: Filing = with_brief_at(-12h)) -> Duration? {
  (try assess(filing, court.parse(example), record, due() - 11h).moved_to) - due()
}

// The intake is surely down for just the threshold, in the last hour before each cutoff.
fn outages_before(cutoffs: [Duration]) -> Record {
  Record { gaps: cutoffs.flat_map(cutoff => crash(cutoff - 1h, cutoff - 1h + 603s).gaps) }
}

test "only enough sure downtime in the window moves a due time" {
  expect moved_by(crash(-603s, 8h)) == 24h and moved_by(crash(-603s + 1us, 8h)) is none
  expect moved_by(crash(-9h, -110m)) == 24h and moved_by(crash(-9h, -110m - 1us)) is none
  expect moved_by(Record { gaps: crash(-1h, -1h + 303s).gaps + crash(-303s, 0s).gaps }) == 24h
  expect moved_by(stall(-9h, 8h)) is none
}

test "a due time moves again only for an outage on its new day, and skips the weekend" {
  expect moved_by(outages_before([24h, 0s])) == 48h
  expect moved_by(outages_before([0s, 48h])) == 24h and moved_by(outages_before([24h])) is none
  expect moved_by(outages_before([0s, 24h, 48h, 72h])) == 144h
}

test "a move that a change of the clock puts in doubt isn't shown" {
  (length, expected) = each<(Duration, Duration?)>((12m + 3s - 1us, none), (12m + 3s, 24h))
  expect moved_by(Record { ..clock_set_by(each(-1m, 1m)), gaps: crash(-1h, -1h + length).gaps })
    == expected
}

test "a vouch that covers a filing takes away earlier doubt, and earlier downtime" {
  record = Record { ..vouched_at([-100h]), gaps: outages_before([0s]).gaps }
  expect moved_by(record, begun_after(1, 1)) == 24h and moved_by(record, begun_after(0, 1)) is none

  after_gap = Record { ..record, vouches: [Vouch { ..record.vouches[0], gaps_before: 1 }] }
  expect moved_by(after_gap, begun_after(1, 1)) is none
}

test "a filing that a clerk has decided is shown its moved time too" {
  var filing = with_brief_at(-12h)
  expect issue(edit filing)
  filing.decide(Decision { clerk: 0, at: due(), ruling: :late, reason: "so" })
  send_back(edit filing, "brief", due() + 10h)
  expect assess(filing, court.parse(example), outages_before([0s]), due() + 11h)
    == Assessment { due: due(), ground: :decided_earlier, moved_to: due() + 24h }
}

// Returns when the brief is shown as due after an outage, or none if that hasn't moved.
fn brief_moved_to(filing: Filing, record: Record) -> Duration? {
  rules = court.parse(example)
  basis = Basis.of(filing, rules, record) else panic("the deadline is listed")
  (try moved_send_by(basis, "brief")) - due()
}

test "a part's deadline and its period are each moved, and the later one is shown" {
  var filing = brief_with_exhibit()
  send_defective(edit filing, "brief", "broken", due() - 12h)
  expect brief_moved_to(filing, outages_before([0s, 24h])) is none
  expect brief_moved_to(filing, outages_before([48h])) == 72h
  expect brief_moved_to(filing, outages_before([48h, 72h])) == 144h

  var early = brief_with_exhibit()
  send_defective(edit early, "brief", "broken", due() - 500h)
  expect brief_moved_to(early, outages_before([0s])) == 24h
}

test "a first defective file brings a period unless it surely came late" {
  (latest, record) = each(
    (60s, Record {}),
    (6m, clock_set_by(5m)),
    (90s, stall(-2s, 20s)),
    (24h + 60s, stall(-1h, -50m)),
  )
  for (arrived, has_period) in [(latest, true), (latest + 1s, false)] {
    var filing = brief_with_exhibit()
    send_defective(edit filing, "brief", "broken", due() + arrived)
    expect (brief_due(filing, record) != due()) == has_period
    expect brief_moved_to(filing, record) is none
  }
}

test "a late defective file brings a period if it may have been sent in time, and lost" {
  var filing = brief_with_exhibit()
  add_upload(edit filing, Upload { part: "brief", began: due() - 5s, progress: :under_way })
  send_defective(edit filing, "brief", "broken", due() + 12h)
  expect brief_due(filing) == due() + 72h
}

test "a defective replacement holds a place if it surely came by the moved deadline" {
  (arrived, clock_error, expected) =
    each((24h, 0s, 144h), (24h + 1us, 0s, 24h), (24h - 1m, 1m, 144h), (24h - 59s, 1m, 24h))
  var filing = with_brief_at(-500h)
  expect issue(edit filing)
  send_back(edit filing, "brief", due() - 499h)
  deliver(edit filing, "brief", "broken", due() + arrived)
  fail_checks(edit filing, "brief", "broken", due() + 30h)
  record = Record { ..clock_set_by(clock_error), gaps: crash(-1h, 0s).gaps }
  expect brief_due(filing) == due()
  expect brief_moved_to(filing, record) == expected
}

// It may have been returned on Tuesday, and so be due on Thursday and not on Friday.
test "a period whose last day is in doubt is moved from the earliest that it could be" {
  var filing = with_brief_at(-12h)
  expect issue(edit filing)
  send_back(edit filing, "brief", due() + 1m)
  thursday = crash(47h, 48h).gaps
  friday = crash(71h, 72h).gaps
  expect brief_moved_to(filing, Record { gaps: friday }) == 144h

  doubt = clock_set_by(each(-5m, 5m))
  expect brief_moved_to(filing, doubt) is none
  expect brief_moved_to(filing, Record { ..doubt, gaps: each(thursday, friday) }) is none
  expect brief_moved_to(filing, Record { ..doubt, gaps: thursday + friday }) == 144h
}

test "a clock that was off by thousands of years moves nothing" {
  record = Record { ..clock_set_by(5000 * 8760h), gaps: crash(-1h, 100h).gaps }
  expect brief_moved_to(with_brief_out(), record) is none
}
