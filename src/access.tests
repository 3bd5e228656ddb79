import ./helpers/courts { example }

// The example's only clerk is user 0.
const clerk: u32 = 0
const ann: u32 = 1000
const bo: u32 = 1001

test "a filing is shown to its filer and to a clerk" {
  anns = FilingName { filer: ann, reference: "mine" }
  expect visible_id(court.parse(example), each(ann, clerk), anns) == (ann, "mine")
  expect visible_id(court.parse(example), bo, anns) fails :no_such_filing
  expect visible_id(court.parse(example), bo, FilingName { reference: "mine" }) == (bo, "mine")
}
