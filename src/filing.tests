import ./helpers/samples {
  add_upload, fail_checks, pass_checks, arrival, arrive, brief_with_exhibit, deliver, issue,
  send_back, send_defective, send_sound,
}

fn at(seconds: Int) -> Moment { Moment.from_seconds(seconds) }

test "a part is missing until all of it has arrived" {
  var filing = brief_with_exhibit()
  add_upload(edit filing, Upload { part: "brief", began: at(1), progress: :under_way })
  add_upload(edit filing, Upload { part: "brief", began: at(2), progress: :broke_off(at(3), 7) })
  deliver(edit filing, "exhibit", "a photo", at(4))
  expect filing.standing("brief") == :missing
}

test "a document that was lost keeps its time when the same bytes come again" {
  var filing = brief_with_exhibit()
  arrive(edit filing, "brief", "draft", at(10))
  arrive(edit filing, "brief", "draft", at(20))
  expect filing.standing("brief") == :not_stored(arrival("draft", at(10)))
  deliver(edit filing, "brief", "draft", at(30))
  expect filing.standing("brief") == :checking(arrival("draft", at(10)))
}

test "other bytes don't inherit a lost document's time" {
  var filing = brief_with_exhibit()
  arrive(edit filing, "brief", "draft", at(10))
  deliver(edit filing, "brief", "better", at(30))
  expect filing.standing("brief") == :checking(arrival("better", at(30)))
}

test "the earliest document counts, in whatever order they were saved" {
  var filing = brief_with_exhibit()
  deliver(edit filing, "brief", "second", at(20))
  deliver(edit filing, "brief", "first", at(10))
  deliver(edit filing, "brief", "third", at(30))
  expect filing.standing("brief") == :checking(arrival("first", at(10)))
}

test "an accepted document gives way to an earlier upload, but not to its bytes sent again" {
  resent_as = each<Str?>(none, "brief", "exhibit")
  var filing = brief_with_exhibit()
  arrive(edit filing, "brief", "first", at(10))
  send_sound(edit filing, "brief", "second", at(20))
  if resent_as is some(part) { arrive(edit filing, part, "first", at(30)) }
  filing.note_stored("first", first_round)
  expect filing.standing("brief")
    == if resent_as is none {
      :checking(arrival("first", at(10)))
    } else {
      :accepted(arrival("second", at(20)))
    }
}

test "a record that's saved late doesn't undo an arrival" {
  var filing = brief_with_exhibit()
  began = Upload { part: "brief", began: at(1), progress: :under_way }
  filing.record("a", Upload { ..began, progress: :arrived(arrival("draft", at(2))) })
  filing.record("a", began)
  expect filing.standing("brief") == :not_stored(arrival("draft", at(2)))
}

test "an upload that's under way can end even when no more may begin" {
  var filing = brief_with_exhibit()
  began = Upload { part: "brief", began: at(1), progress: :under_way }
  for _ in 0..max_uploads { add_upload(edit filing, began) }
  expect add_upload(edit filing, began) fails :too_many_uploads
  filing.record("upload 0", Upload { ..began, progress: :arrived(arrival("draft", at(2))) })
}

test "a document that the intake kept failing to store can still be sent again" {
  var filing = brief_with_exhibit()
  for i in 0..max_uploads { arrive(edit filing, "brief", "draft", at(10 + i)) }
  expect arrive(edit filing, "brief", "other", at(5000)) fails :too_many_uploads
  expect arrive(edit filing, "exhibit", "draft", at(5000)) fails :too_many_uploads

  deliver(edit filing, "brief", "draft", at(5000))
  expect filing.standing("brief") == :checking(arrival("draft", at(10)))
  expect arrive(edit filing, "brief", "draft", at(6000)) fails :too_many_uploads
}

test "a part has to be listed, and only once" {
  var filing = brief_with_exhibit()
  expect arrive(edit filing, "appendix", "a table", at(1)) fails :unlisted_part
  expect json.try_decode<Cover>(`{"deadline":"d","parts":["a","b"]}`) is not none
  for parts in [`["a","a"]`, `[]`, `[""]`, `["a\nb"]`] {
    expect json.try_decode<Cover>("\{\"deadline\":\"d\",\"parts\":{parts}}") is none
  }
}

test "a correction that's sent before the defect is found waits its turn, and keeps its time" {
  var filing = brief_with_exhibit()
  deliver(edit filing, "brief", "broken", at(10))
  deliver(edit filing, "brief", "mended", at(20))
  fail_checks(edit filing, "brief", "broken", at(500))
  expect filing.standing("brief") == :checking(arrival("mended", at(20)))
  pass_checks(edit filing, "brief", "mended", at(900))
  expect filing.standing("brief") == :accepted(arrival("mended", at(20)))
  expect not filing.has_work()
}

test "the same bytes are checked under each name, and lost under both" {
  var filing = brief_with_exhibit()
  for part in ["brief", "exhibit"] { deliver(edit filing, part, "same", at(10)) }
  pass_checks(edit filing, "brief", "same", at(11))
  expect filing.standing("exhibit") is :checking(_)
  filing.note_lost("same", first_round)
  expect filing.standing("brief") == :not_stored(arrival("same", at(10)))
}

test "a receipt needs every part, and then closes the filing" {
  timely = Assessment { due: at(100), ground: :in_time }
  var filing = brief_with_exhibit()
  deliver(edit filing, "brief", "draft", at(10))
  pass_checks(edit filing, "brief", "draft", at(11))
  arrive(edit filing, "exhibit", "a photo", at(12))
  pass_checks(edit filing, "exhibit", "a photo", at(13))
  expect not filing.issue_receipt(1, at(14), timely)

  filing.note_stored("a photo", first_round)
  expect filing.has_work() and filing.issue_receipt(1, at(15), timely)
  expect not filing.has_work() and not filing.issue_receipt(2, at(16), timely)
  expect arrive(edit filing, "brief", "second thoughts", at(17)) fails :has_receipt
}

test "a document that's stored after the receipt doesn't displace the one on it" {
  var filing = brief_with_exhibit()
  arrive(edit filing, "brief", "slow", at(10))
  for part in ["brief", "exhibit"] {
    deliver(edit filing, part, "quick", at(20))
    pass_checks(edit filing, part, "quick", at(21))
  }

  expect filing.issue_receipt(1, at(22), Assessment { due: at(100), ground: :in_time })
  filing.note_stored("slow", first_round)
  expect filing.standing("brief") == :accepted(arrival("quick", at(20)))
  expect not filing.has_work()
}

test "a receipt doesn't say that a document corrects one that came after it" {
  var filing = brief_with_exhibit()
  arrive(edit filing, "brief", "draft", at(10))
  for part in ["brief", "exhibit"] {
    deliver(edit filing, part, "broken", at(20))
    fail_checks(edit filing, part, "broken", at(21))
    deliver(edit filing, part, "draft", at(30))
    pass_checks(edit filing, part, "draft", at(31))
  }

  expect filing.issue_receipt(1, at(32), Assessment { due: at(100), ground: :in_time })
  expect (filing.receipt()?.lines else []).map(line => (line.arrival.at, line.original_arrived))
    == [(at(10), none), (at(30), some(at(20)))]
}

// ## Returns

fn with_receipt() -> Filing {
  var filing = brief_with_exhibit()
  send_sound(edit filing, "brief", "draft", at(10))
  send_sound(edit filing, "exhibit", "a photo", at(11))
  expect issue(edit filing)
  filing
}

fn times_on_receipt(filing: Filing) -> List<(Moment, Moment?)> {
  (filing.receipt()?.lines else []).map(line => (line.arrival.at, line.original_arrived))
}

const ruled_late = Decision { clerk: 0, at: Moment.epoch(), ruling: :late, reason: "unanswered" }

test "a part can be returned if it's on a receipt, and isn't out already" {
  var open = brief_with_exhibit(), filing = with_receipt()
  expect send_back(edit open, "brief", at(20)) fails :nothing_to_return
  expect send_back(edit filing, "appendix", at(20)) fails :unlisted_part

  send_back(edit filing, "brief", at(20))
  expect filing.standing("brief") == :returned(arrival("draft", at(10))) and filing.mark() is none
  expect send_back(edit filing, "brief", at(21)) fails :already_returned
  expect arrive(edit filing, "exhibit", "another photo", at(22)) fails :has_receipt
}

test "a new receipt waits for every returned part, and the others keep their lines" {
  var filing = with_receipt()
  for part in ["brief", "exhibit"] { send_back(edit filing, part, at(20)) }
  send_sound(edit filing, "brief", "signed", at(30))
  expect not filing.has_work() and not issue(edit filing)
  expect send_back(edit filing, "brief", at(31)) fails :already_returned

  send_defective(edit filing, "exhibit", "broken", at(35))
  send_sound(edit filing, "exhibit", "a clear photo", at(40))
  expect issue(edit filing) and not issue(edit filing)
  expect times_on_receipt(filing) == [(at(30), some(at(10))), (at(40), some(at(11)))]

  send_back(edit filing, "brief", at(50))
  send_sound(edit filing, "brief", "signed and dated", at(60))
  expect issue(edit filing)
  expect times_on_receipt(filing) == [(at(60), some(at(30))), (at(40), some(at(11)))]
}

test "a file that was ever returned for a part doesn't replace it, but can replace another" {
  var filing = with_receipt()
  send_back(edit filing, "brief", at(20))
  send_sound(edit filing, "brief", "signed", at(30))
  expect issue(edit filing)

  for part in ["brief", "exhibit"] { send_back(edit filing, part, at(40)) }
  for contents in ["draft", "signed"] { send_sound(edit filing, "brief", contents, at(50)) }
  expect filing.standing("brief") == :returned(arrival("signed", at(30)))
  send_sound(edit filing, "exhibit", "draft", at(50))
  expect filing.standing("exhibit") == :accepted(arrival("draft", at(50)))
}

test "a file from before a return has to be sent and checked again, and has its new time" {
  var filing = brief_with_exhibit()
  send_sound(edit filing, "brief", "first", at(10))
  send_sound(edit filing, "brief", "second", at(11))
  send_sound(edit filing, "exhibit", "a photo", at(12))
  expect issue(edit filing)

  // The clock has been set back.
  send_back(edit filing, "brief", at(5))
  expect filing.standing("brief") is :returned(_) and not filing.has_work()
  arrive(edit filing, "brief", "second", at(30))
  expect filing.standing("brief") == :not_stored(arrival("second", at(30)))
  deliver(edit filing, "brief", "second", at(40))
  expect filing.standing("brief") == :checking(arrival("second", at(30)))
}

test "a replacement that the disk loses takes nothing from the receipt" {
  var filing = with_receipt()
  send_back(edit filing, "brief", at(20))
  deliver(edit filing, "brief", "a photo", at(30))
  filing.note_lost("a photo", filing.current_slot("brief").round)
  expect filing.standing("brief") == :not_stored(arrival("a photo", at(30)))
  expect filing.standing("exhibit") == :accepted(arrival("a photo", at(11)))
}

test "a decision ends the returns, and what was sent for them answers no later one" {
  var filing = with_receipt()
  for part in ["brief", "exhibit"] { send_back(edit filing, part, at(20)) }
  send_sound(edit filing, "brief", "signed", at(30))
  round = filing.current_slot("exhibit").round
  begun = Upload { part: "exhibit", began: at(31), progress: :under_way, round }
  filing.record("slow", begun)

  filing.decide(ruled_late)
  expect filing.mark() == :late and not filing.has_work() and not issue(edit filing)
  expect filing.standing("brief") == :accepted(arrival("draft", at(10)))
  expect arrive(edit filing, "brief", "signed", at(40)) fails :has_receipt

  for part in ["brief", "exhibit"] { send_back(edit filing, part, at(50)) }
  expect filing.standing("brief") == :returned(arrival("draft", at(10)))
  ended = Upload { ..begun, progress: :arrived(arrival("a clear photo", at(60))) }
  expect filing.record("slow", ended) fails :has_receipt
}
