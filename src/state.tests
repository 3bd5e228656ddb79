import ./access
import ./court

const example: [u8] = embed "../examples/court.json"

// The example's only clerk is user 0.
const clerk: u32 = 0
const ann: u32 = 1000
const bo: u32 = 1001

fn add_filing(edit state: State, filer: u32, reference: Str) {
  upload = Upload { part: "brief", began: Moment.epoch(), progress: :under_way }
  state.record_upload(
    (filer, reference),
    Cover { deadline: "answer", parts: ["brief"] },
    "id",
    upload,
  )
}

fn listed_for(state: State, caller: u32) -> List<FilingId> {
  var query = Query {}, ids = List<FilingId>()
  loop {
    page = state.list(access.listed_filer(court.parse(example), caller), query)
    ids.append(page.filings.map(summary => summary.id))
    query.after = page.next else return ids
  }
}

test "a filer lists only their own filings, over any number of pages" {
  var state = State {}
  for i in 0..1000 { add_filing(edit state, ann, "filing {i}") }
  add_filing(edit state, bo, "filing 0")
  expect listed_for(state, bo) == [(bo, "filing 0")]
  expect listed_for(state, ann).size == 1000 and listed_for(state, clerk).size == 1001

  // A made-up place in the list doesn't lead to another filer's pages.
  expect state.list(bo, Query { after: (clerk, "a") }).filings.map(summary => summary.id)
    == [(bo, "filing 0")]
}

test "a filer can't find out by deciding whether another's filing exists" {
  var state = State {}
  add_filing(edit state, ann, "mine")
  decision = Decision { clerk: bo, at: Moment.epoch(), ruling: :late, reason: "spite" }
  expect state.decide(
    (ann, each("mine", "other")),
    court.parse(example),
    decision,
  ) fails :not_a_clerk
}
