import ./access
import ./court
import ./filing { Decision }
import ./helpers/courts { example }
import ./helpers/samples
import ./timeliness { Assessment }
import ./uptime { Run }

// The example's only clerk is user 0.
const clerk: u32 = 0
const ann: u32 = 1000
const bo: u32 = 1001

fn add_filing(edit state: State, filer: u32, reference: Str) {
  upload = Upload { part: "brief", began: Moment.epoch(), progress: :under_way }
  state.record_upload(
    (filer, reference),
    Cover { deadline: "answer", parts: ["brief"] },
    "id",
    upload,
  )
}

fn listed_for(state: State, caller: u32) -> List<FilingId> {
  var query = Query {}, ids = List<FilingId>()
  loop {
    page = state.list(access.listed_filer(court.parse(example), caller), query)
    ids.append(page.filings.map(summary => summary.id))
    query.after = page.next else return ids
  }
}

test "a filer lists only their own filings, over any number of pages" {
  var state = State {}
  for i in 0..1000 { add_filing(edit state, ann, "filing {i}") }
  add_filing(edit state, bo, "filing 0")
  expect listed_for(state, bo) == [(bo, "filing 0")]
  expect listed_for(state, ann).size == 1000 and listed_for(state, clerk).size == 1001

  // A made-up place in the list doesn't lead to another filer's pages.
  expect state.list(bo, Query { after: (clerk, "a") }).filings.map(summary => summary.id)
    == [(bo, "filing 0")]
}

fn breaks_a_rule(before: State, change: fn(edit State)) -> Bool {
  var after = copy before, tx = saved_state.fake_tx("", Moment.epoch())
  change(edit after)
  saved_state.run_rules(before, after, edit tx)
  tx.broken_rule is not none
}

fn at(seconds: Int) -> Moment { Moment.from_seconds(seconds) }

// Each argument is the time of one piece of evidence.
fn filing_with(
  began: Int = 1,
  found: Int = 3,
  issued: Int = 4,
  decided: Int = 5,
  returned: Int? = 6,
) -> Filing {
  var made = Filing.new(Cover { deadline: "answer", parts: ["brief"] })
  samples.add_upload(edit made, Upload { part: "brief", began: at(began), progress: :under_way })
  samples.deliver(edit made, "brief", "draft", at(2))
  samples.pass_checks(edit made, "brief", "draft", at(found))
  _ = made.issue_receipt(1, at(issued), Assessment { due: none, ground: :unlisted_deadline })
  made.decide(Decision { clerk, at: at(decided), ruling: :timely, reason: "fine" })
  if returned is some(seconds) { samples.send_back(edit made, "brief", at(seconds)) }
  made
}

test "a change that alters or drops a filing's evidence isn't saved" {
  id: FilingId = (ann, "mine")
  var state = State {}
  state.filings.put(id, filing_with())
  altered = each(
    filing_with(began: 0),
    filing_with(found: 0),
    filing_with(issued: 0),
    filing_with(decided: 0),
    filing_with(returned: 0),
    filing_with(returned: none),
  )
  expect breaks_a_rule(state, (edit after) => after.filings.put(id, altered))
  expect breaks_a_rule(state, (edit after) => { _ = after.filings.remove(id) })
  expect not breaks_a_rule(state, (edit after) => after.filings.put((bo, "mine"), altered))
}

test "a change that alters an arrival isn't saved, even before there's a receipt" {
  id: FilingId = (ann, "mine")
  var state = State {}, first = samples.brief_with_exhibit(), moved = samples.brief_with_exhibit()
  begun = Upload { part: "brief", began: at(1), progress: :under_way }
  first.record("a", Upload { ..begun, progress: :arrived(samples.arrival("draft", at(2))) })
  moved.record("a", Upload { ..begun, progress: :arrived(samples.arrival("draft", at(3))) })
  state.filings.put(id, first)
  expect breaks_a_rule(state, (edit after) => after.filings.put(id, moved))
}

test "a change that moves an upload's beginning to after a vouch isn't saved" {
  id: FilingId = (ann, "mine")
  var state = State {}, first = samples.brief_with_exhibit(), moved = samples.brief_with_exhibit()
  begun = Upload { part: "brief", began: at(1), progress: :under_way }
  first.record("a", begun)
  moved.record("a", Upload { ..begun, progress: :broke_off(at(2), 0), vouches_before: 1 })
  state.filings.put(id, first)
  expect breaks_a_rule(state, (edit after) => after.filings.put(id, moved))
}

test "a change that drops a gap or a clock step, or drops or alters a vouch, isn't saved" {
  var state = State {}
  for wall in [0, 60] { state.add_heartbeat(beat("run", wall, 0)) }
  expect breaks_a_rule(state, (edit after) => { _ = after.gaps.remove(0) })
  expect breaks_a_rule(state, (edit after) => { _ = after.clock_steps.remove(0) })

  vouch = state.add_vouch(clerk, "checked")
  expect breaks_a_rule(state, (edit after) => { _ = after.vouches.remove(0) })
  expect breaks_a_rule(state, (edit after) => after.vouches.put(0, Vouch { ..vouch, clerk: ann }))
}

fn beat(run: Str, wall: Int, since_boot: Int) -> Heartbeat {
  Heartbeat {
    run: Run { id: run, boot_id: run, opened: at(wall) },
    wall: at(wall),
    since_boot_micros: since_boot * 1_000_000,
  }
}

test "a heartbeat that was overtaken makes no gap, and one from after a reboot does" {
  var state = State {}
  for second in [100, 103, 102, 106] { state.add_heartbeat(beat("first", second, second)) }
  state.add_heartbeat(beat("second", 200, 5))
  expect state.uptime_record().gaps.map(gap => (gap.cause, gap.possibly.start))
    == [(:first_start, at(0)), (:reboot, at(106))]
}

test "a gap stays sure unless an upload began in its sure part" {
  (began, is_sure) = each((103, true), (104, false), (199, false), (200, true))
  var state = State {}
  state.add_heartbeat(beat("first", 100, 100))
  state.filings.put((ann, "mine"), filing_with(began: began))
  state.add_heartbeat(beat("second", 200, 5))
  expect (state.uptime_record().gaps[1].surely is not none) == is_sure
}
