import ./filing { Decision, Upload }
import ./helpers/courts { example, with_busy_seconds }
import ./helpers/samples {
  add_upload, arrive, brief_with_exhibit, deliver, fail_checks, issue, pass_checks, send_back,
  send_defective, send_sound,
}
import ./helpers/timed {
  accept, begun_after, brief_due, clock_set_by, crash, due, stall, vouched_at, with_brief_at,
  with_brief_out,
}
import ./uptime { ClockStep, Record }

const never_busy: Text = with_busy_seconds(example, 0)

fn ground(filing: Filing, record: Record = Record {}, rules: Str = never_busy) -> Ground {
  assess(filing, court.parse(rules), record, due() + 1000h).ground
}

test "it's the arrival that counts, and not the check" {
  expect assess(with_brief_at(0s), court.parse(example), Record {}, due() + 1000h)
    == Assessment { due: due(), ground: :in_time }
  expect ground(with_brief_at(1us)) == :missed
}

test "a deadline that the court hasn't listed goes to a clerk" {
  expect ground(with_brief_at(-1h), rules: example.replace("answer", "motion"))
    == :unlisted_deadline
}

test "an exhibit has only the extra days that the court gives it" {
  one_more_day = never_busy.replace(`"exhibit_days": 0`, `"exhibit_days": 1`)
  var filing = brief_with_exhibit()
  accept(edit filing, "brief", -1m)
  expect ground(filing, rules: one_more_day) == :missed
  accept(edit filing, "exhibit", 24h)
  expect ground(filing) == :missed and ground(filing, rules: one_more_day) == :in_time
  expect ground(with_brief_at(1m), rules: one_more_day) == :missed
}

test "the correction period runs from the first defect's finding, and only once" {
  (found, corrected, expected) =
    each((-1s, 48h, Ground.corrected), (-1s, 49h, Ground.missed), (1m, 72h, Ground.corrected))
  var filing = with_brief_at(corrected)
  deliver(edit filing, "brief", "broken", due() - 1m)
  fail_checks(edit filing, "brief", "broken", due() + found)
  deliver(edit filing, "brief", "still broken", due() + 40h)
  fail_checks(edit filing, "brief", "still broken", due() + 40h)
  expect ground(filing) == expected
  expect brief_due(filing) == due() + if found < 0s { 48h } else { 72h }
  expect ground(filing, rules: example.replace(`"correction_days": 2`, `"correction_days": 0`))
    == :missed
}

test "a crash near the court's threshold goes to a clerk" {
  expect ground(with_brief_at(9h), crash(-599s, 8h)) == :missed
  expect ground(with_brief_at(9h), crash(-601s, 8h)) == :unsure_outage
  expect ground(with_brief_at(9h), crash(-603s, 8h)) == :extended
  expect ground(with_brief_at(9h), stall(-1h, 8h)) == :unsure_outage
}

test "an upload that the intake lost before the deadline goes to a clerk" {
  var dropped = with_brief_at(1m), interrupted = with_brief_at(1m), lost = with_brief_at(1m)
  begun = Upload { part: "brief", began: due() - 5s, progress: :under_way }
  add_upload(edit dropped, Upload { ..begun, progress: :broke_off(due() - 4s, 100) })
  add_upload(edit interrupted, begun)
  arrive(edit lost, "brief", "another draft", due() - 1s)
  expect ground(dropped) == :missed and ground(dropped, stall(-9s, 9s)) == :unsure_arrival
  expect ground(interrupted) == :unsure_arrival and ground(lost) == :unsure_arrival
}

test "a document that only has to be sent again is still in time" {
  var filing = brief_with_exhibit()
  accept(edit filing, "exhibit", -48h)
  arrive(edit filing, "brief", "draft", due())
  expect ground(filing) == :in_time
}

test "bytes that may have waited out a stall go to a clerk" {
  expect ground(with_brief_at(each(30s, 90s)), stall(-2s, 20s)) == :unsure_arrival
  expect ground(with_brief_at(91s), stall(-2s, 20s)) == :missed
  expect ground(with_brief_at(30s), stall(1s, 20s)) == :missed
}

test "bytes that were read after a run's last heartbeat go to a clerk" {
  expect ground(with_brief_at(30s), crash(-2s, 1m)) == :unsure_arrival
  expect ground(with_brief_at(71s), crash(-2s, 1m)) == :missed
}

test "an upload that may have waited out a stall, and then was lost, goes to a clerk" {
  (began, expected) = each((80s, Ground.unsure_arrival), (81s, Ground.missed))
  var filing = with_brief_at(5m)
  add_upload(edit filing, Upload { part: "brief", began: due() + began, progress: :under_way })
  expect ground(filing, stall(-2s, 20s)) == expected
}

// Gaps are in the order that they were saved, so they can overlap once the clock has been set.
test "an upload may have arrived when the earliest of its gaps began" {
  expect ground(with_brief_at(25s), Record { gaps: stall(10s, 20s).gaps + crash(-2s, 30s).gaps })
    == :unsure_arrival
}

test "a clock that was set puts only the close cases in doubt" {
  step = ClockStep { before: due() - 2h, after: due() - 2h + each(-5m, 5m) }
  record = Record { clock_steps: [step] }
  expect ground(with_brief_at(-5m), record) == :in_time
  expect ground(with_brief_at(each(-4m, 4m)), record) == :unsure_arrival
  expect ground(with_brief_at(6m), record) == :missed

  last_week = ClockStep { before: step.before - 168h, after: step.after - 168h }
  expect ground(with_brief_at(-4m), Record { clock_steps: [last_week] }) == :in_time
}

// The threshold is ten minutes, and each end of the crash may be off by one.
test "a clock that was set puts in doubt how long a crash lasted" {
  (length, expected) = each(
    (8m - 1us, Ground.missed),
    (8m, Ground.unsure_outage),
    (12m + 3s - 1us, Ground.unsure_outage),
    (12m + 3s, Ground.extended),
  )
  record = Record { ..clock_set_by(each(-1m, 1m)), gaps: crash(-1h, -1h + length).gaps }
  expect ground(with_brief_at(9h), record) == expected
}

// The defect is found in the morning, and corrected in the afternoon.
fn with_original_at(after_due: Duration) -> Filing {
  var filing = with_brief_at(15h)
  deliver(edit filing, "brief", "broken", due() + after_due)
  fail_checks(edit filing, "brief", "broken", due() + 9h)
  filing
}

test "a clock that was set puts a defective original's time in doubt" {
  (arrived, expected) = each(
    (-5m, Ground.corrected),
    (-5m + 1us, Ground.unsure_arrival),
    (5m, Ground.unsure_arrival),
    (5m + 1us, Ground.missed),
  )
  expect ground(with_original_at(arrived), clock_set_by(each(-5m, 5m))) == expected
}

test "a defective original that may have waited out a stall goes to a clerk" {
  expect ground(with_original_at(each(30s, 90s)), stall(-2s, 20s)) == :unsure_arrival
  expect ground(with_original_at(91s), stall(-2s, 20s)) == :missed
}

test "a clock that was set can put in doubt which day a defect was found on" {
  (found, corrected, expected) = each(
    (-6m, 60h, Ground.missed),
    (-4m, 60h, Ground.unsure_arrival),
    (5m - 1us, 60h, Ground.unsure_arrival),
    (5m, 60h, Ground.corrected),
    (-4m, 40h, Ground.corrected),
    (4m, 80h, Ground.missed),
  )
  var filing = with_brief_at(corrected)
  deliver(edit filing, "brief", "broken", due() - 1h)
  fail_checks(edit filing, "brief", "broken", due() + found)
  expect ground(filing, clock_set_by(5m)) == expected
}

// ## A busy intake

test "a filing that's late by no more than a minute goes to a clerk" {
  (arrived, expected) = each(
    (0s, Ground.in_time),
    (1s, Ground.unsure_wait),
    (60s, Ground.unsure_wait),
    (60s + 1us, Ground.missed),
    (61s, Ground.missed),
  )
  expect ground(with_brief_at(arrived), rules: example) == expected
}

test "an exhibit may have waited for a busy intake, and no longer than the main document" {
  (arrived, expected) = each((60s, Ground.unsure_wait), (120s, Ground.missed))
  var filing = brief_with_exhibit()
  accept(edit filing, "brief", 30s)
  accept(edit filing, "exhibit", arrived)
  expect ground(filing, rules: example) == expected
}

test "the court says how long a wait may have been" {
  (seconds, arrived, expected) =
    each((0, 1s, Ground.missed), (300, 300s, Ground.unsure_wait), (300, 301s, Ground.missed))
  expect ground(with_brief_at(arrived), rules: with_busy_seconds(example, seconds)) == expected
}

test "a defective file may have waited, and so may its correction" {
  (original, corrected, expected) = each(
    (30s, 12h, Ground.unsure_wait),
    (61s, 12h, Ground.missed),
    (-12h, 48h + 30s, Ground.unsure_wait),
    (-12h, 48h + 61s, Ground.missed),
    (60s, 72h + 60s, Ground.unsure_wait),
  )
  var filing = with_brief_at(corrected)
  deliver(edit filing, "brief", "broken", due() + original)
  fail_checks(edit filing, "brief", "broken", due() + original)
  expect ground(filing, rules: example) == expected
}

test "a wait is allowed for at a deadline that an outage has moved" {
  outage = crash(-1h, -1h + 703s)
  expect ground(with_brief_at(30s), outage, example) == :extended
  expect ground(with_brief_at(24h + 30s), outage, example) == :unsure_wait
}

test "a wait adds to the doubt about the clock, and keeps its reason" {
  (arrived, expected) = each(
    (-5m, Ground.in_time),
    (5m, Ground.unsure_arrival),
    (6m, Ground.unsure_wait),
    (6m + 1us, Ground.missed),
  )
  expect ground(with_brief_at(arrived), clock_set_by(each(-5m, 5m)), example) == expected
}

test "an upload that a fault cut short may have waited, and one that the filer dropped doesn't count" {
  (began, expected) = each((60s, Ground.unsure_wait), (61s, Ground.missed))
  var interrupted = with_brief_at(1h), dropped = with_brief_at(1h)
  begun = Upload { part: "brief", began: due() + began, progress: :under_way }
  add_upload(edit interrupted, begun)
  add_upload(edit dropped, Upload { ..begun, progress: :broke_off(begun.began, 100) })
  expect ground(interrupted, rules: example) == expected
  expect ground(dropped, rules: example) == :missed
}

// ## Vouches

test "a vouch covers only a filing that falls due more than a day after it" {
  expect ground(begun_after(1, 1), vouched_at([-24h - 1us])) == :in_time
  expect ground(begun_after(1, 1), vouched_at([each(-24h, 0s, 8760h)])) == :unsure_arrival
}

test "a vouch covers only a filing whose every upload began after it, whatever the clock read" {
  (brief, exhibit) = each((0, 0), (0, 1), (1, 0))
  expect ground(begun_after(brief, exhibit), vouched_at([-100h])) == :unsure_arrival
}

test "one vouch that covers a filing is enough, among others that don't" {
  expect ground(begun_after(2, 2), vouched_at([-100h, -2h])) == :in_time
  expect ground(begun_after(2, 2), vouched_at([8760h, -100h])) == :in_time
  expect ground(begun_after(1, 2), vouched_at([-100h, -50h])) == :in_time
}

// ## Returns

// Returns the filing's brief, and replaces it. The third day after the deadline is a Friday.
fn replacing(take filing: Filing, returned: Duration, replaced: Duration) -> Filing {
  expect issue(edit filing)
  send_back(edit filing, "brief", due() + returned)
  send_sound(edit filing, "brief", "replacement {filing.docket.size}", due() + replaced)
  filing
}

test "a replacement keeps the returned file's time within the return's period" {
  (replaced, expected) = each(
    (11h, Ground.corrected),
    (72h, Ground.corrected),
    (72h + 30s, Ground.unsure_wait),
    (72h + 61s, Ground.missed),
  )
  filing = replacing(with_brief_at(-12h), 10h, replaced)
  expect ground(filing, rules: example) == expected
  expect ground(filing, rules: example.replace(`"correction_days": 2`, `"correction_days": 0`))
    == :missed
}

test "a replacement can't improve on a late or a doubtful file, however often it's replaced" {
  (first, expected) = each((30s, Ground.unsure_wait), (61s, Ground.missed))
  once = replacing(with_brief_at(first), 10h, 11h)
  expect ground(once, rules: example) == expected
  expect ground(replacing(once, 12h, 13h), rules: example) == expected
  expect ground(replacing(replacing(with_brief_at(-12h), 10h, 73h), 74h, 75h)) == :missed
}

test "a part that's returned early can be replaced or corrected as if it were new" {
  expect ground(replacing(with_brief_at(-500h), -499h, 0s)) == :in_time

  // The same defective bytes came long before, and their period is over.
  (arrived, expected) = each((0s, Ground.corrected), (1s, Ground.missed))
  var filing = brief_with_exhibit()
  send_defective(edit filing, "brief", "broken", due() - 501h)
  for part in ["brief", "exhibit"] { accept(edit filing, part, -500h) }
  expect issue(edit filing)
  send_back(edit filing, "brief", due() - 499h)
  expect brief_due(filing) == due()
  send_defective(edit filing, "brief", "broken", due() + arrived)
  expect brief_due(filing) == due() + if arrived > 0s { 0s } else { 72h }
  send_sound(edit filing, "brief", "signed", due() + 60h)
  expect ground(filing) == expected
}

test "neither a defective file nor the returned one holds a place beyond the return's period" {
  var filing = with_brief_out()
  send_defective(edit filing, "brief", "broken", due() + 60h)
  deliver(edit filing, "brief", "sound brief", due() + 61h)
  expect brief_due(filing) == due() + 72h
  expect ground(filing) == :missed
  send_sound(edit filing, "brief", "signed", due() + 73h)
  expect ground(filing) == :missed
}

test "an outage or a fault bears on a return's period" {
  late = replacing(with_brief_at(-12h), 10h, 80h)
  expect ground(late, crash(71h, 71h + 603s)) == :extended
  expect ground(late, crash(71h, 71h + 601s)) == :unsure_outage
  expect ground(late, crash(71h, 71h + 599s)) == :missed

  var interrupted = with_brief_out()
  round = interrupted.current_slot("brief").round
  add_upload(edit interrupted, Upload {
    part: "brief",
    began: due() + 71h,
    progress: :under_way,
    round,
  })

  send_sound(edit interrupted, "brief", "signed", due() + 80h)
  expect ground(interrupted) == :unsure_arrival
}

test "an upload that was lost before a return is no chance to have answered it" {
  var filing = with_brief_at(-12h)
  add_upload(edit filing, Upload { part: "brief", began: due() - 13h, progress: :under_way })
  expect ground(replacing(filing, 10h, 80h)) == :missed
}

test "a clock that was set can put in doubt which day a part was returned on" {
  (returned, expected) =
    each((-6m, Ground.missed), (-4m, Ground.unsure_arrival), (5m, Ground.corrected))
  expect ground(replacing(with_brief_at(-12h), returned, 60h), clock_set_by(5m)) == expected
}

test "once a clerk has decided a filing, each later receipt is for a clerk" {
  var filing = with_brief_at(-12h)
  expect issue(edit filing)
  filing.decide(Decision { clerk: 0, at: due(), ruling: each(:timely, :late), reason: "so" })
  send_back(edit filing, "brief", due() + 10h)
  send_sound(edit filing, "brief", "signed", due() + 11h)
  expect assess(filing, court.parse(example), Record {}, due() + 11h)
    == Assessment { due: due(), ground: :decided_earlier }
  expect ground(replacing(filing, 12h, 13h), rules: example.replace("answer", "motion"))
    == :decided_earlier
}
