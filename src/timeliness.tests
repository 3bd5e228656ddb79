const rule = OutageRule { window: 60s, threshold: 10s }

fn at(seconds: Int) -> Moment { Moment.from_seconds(seconds) }
fn down(start: Int, end: Int) -> Span { Span { start: at(start), end: at(end) } }

// The court days end at 1000, 2000 and 3000, and the part is due on the first.
fn arriving(seconds: Int) -> Part {
  Part { versions: [Version { arrived: at(seconds), deadline: [at(1000), at(2000), at(3000)] }] }
}

// A defective original can be corrected until the end of the second day.
fn correcting(original: Int, seconds: Int) -> Part {
  correction = Correction { original_arrived: at(original), deadline: [at(2000), at(3000)] }
  Part { versions: [Version { ..arriving(seconds).versions[0], correction }] }
}

fn judge_exactly(parts: List<Part>, outages: List<Span> = []) -> Ground {
  history = History { parts, outages }
  judge(history, history, rule, 0s)
}

test "a filing is as late as its latest part, and a tie goes to the filer" {
  expect judge_exactly([arriving(5), arriving(1000)]) == :in_time
  expect judge_exactly([arriving(5), arriving(1001)]) == :missed
}

test "only downtime inside the window counts, and it adds up" {
  expect judge_exactly([arriving(1500)], [down(990, 1400)]) == :extended
  expect judge_exactly([arriving(1500)], [down(991, 1400)]) == :missed
  expect judge_exactly([arriving(1500)], [down(0, 949)]) == :missed
  expect judge_exactly([arriving(1500)], [down(980, 985), down(0, 945)]) == :extended
}

test "each outage moves the deadline by one court day" {
  expect judge_exactly([arriving(2001)], [down(900, 1100)]) == :missed
  expect judge_exactly([arriving(2001)], [down(1900, 2000)]) == :missed
  expect judge_exactly([arriving(3000)], [down(900, 2000)]) == :extended
}

test "a correction keeps the original's time, and can't improve on it" {
  expect judge_exactly([correcting(1000, 2000)]) == :corrected
  expect judge_exactly([correcting(1000, 2001)]) == :missed
  expect judge_exactly([correcting(1001, 1002)]) == :missed
  expect judge_exactly([correcting(1000, 2001)], [down(1990, 2000)]) == :extended
}

test "doubt about an outage needs a clerk only if it matters" {
  (seconds, longest, shortest, expected) = each(
    (1500, 12, 9, Ground.unsure_outage),
    (1000, 12, 9, Ground.in_time),
    (2500, 12, 9, Ground.missed),
    (1500, 12, 10, Ground.extended),
    (1500, 9, 0, Ground.missed),
  )
  best = History { parts: [arriving(seconds)], outages: [down(950, 950 + longest)] }
  worst = History { ..best, outages: [down(950, 950 + shortest)] }
  expect judge(best, worst, rule, 0s) == expected
}

test "doubt about an arrival needs a clerk" {
  best = History { parts: [arriving(999)], outages: [] }
  expect judge(best, History { ..best, parts: [arriving(1001)] }, rule, 0s) == :unsure_arrival
}
