// The slow work, which runs behind the uploads. What's left to do is read from the saved filings,
// so a restart carries on where the last run stopped.
import tasks
import server/listener
import server/rules
import ./documents { Folder }
import ./filing { Arrival, Filing, FilingId, Finding, Slot }
import ./heartbeat { Heart }
import ./rulebook { Rulebook }
import ./running { Running }
import ./state { State, database }

const document_stored = tasks.Notify.new()

pub fn wake() { document_stored.wake_all() }

pub fn keep_checking(folder: Folder, heart: Heart) {
  while not listener.is_stopping() and not tasks.is_canceled() {
    var has_failed = false
    for id in ready_filings() {
      // One filing's trouble doesn't hold up the others.
      tasks.isolated(() => process(folder, heart, id)) catch e {
        Log.line("a filing's checks will be tried again: {e}")
        has_failed = true
      }
    }

    if has_failed { _ = tasks.sleep(1s) }
    _ = document_stored.wait_until(1s, () => not ready_filings().is_empty())
  }
}

// Leaves out a filing that's only waiting for an upload to end.
fn ready_filings() -> List<FilingId> {
  state = database.state()
  state.filings_with_work()
    .filter(id => not (Running.has_upload_to(id) and state.awaits_receipt(id)))
}

fn process(folder: Folder, heart: Heart, id: FilingId) {
  // An upload that's still running would be taken for one that the intake lost.
  claim before issue_receipt(_, _) { last Running.has_upload_to(id) returned false }

  filing = database.state().filing(id)
  for part in filing.cover.parts {
    slot = filing.current_slot(part)
    if filing.standing_in(slot) is :checking(arrival) { check(folder, id, slot, arrival) }
  }

  if Running.has_upload_to(id) or listener.is_stopping() { return }
  if database.state().awaits_receipt(id) { issue_receipt(heart, id) }
}

fn check(folder: Folder, id: FilingId, slot: Slot, arrival: Arrival) {
  // A finding is what the checks made of those bytes, as they were read back from the disk.
  claim before Filing.note_finding(_, noted, digest, finding) {
    any Folder.inspect(_, inspected, read) returned :intact(defect) {
      inspected == noted.part and read == digest and finding.defect == defect
    }
  }

  inspection = folder.inspect(slot.part, arrival.sha256)
  now = Clock.now()
  database.change(rules.no_caller(), (state, tx) => state.edit_filing(id, (edit filing) => {
    match inspection {
      :intact(defect) => filing.note_finding(slot, arrival.sha256, Finding { at: now, defect })
      :damaged => {
        tx.log_after_commit("the disk has lost or damaged the document {arrival.sha256}")
        filing.note_lost(arrival.sha256, slot.round)
      }
    }
  }))
}

fn issue_receipt(heart: Heart, id: FilingId) {
  // A gap is only on record once a heartbeat has ended it, and the mark depends on all of them.
  claim before State.issue_receipt(_, _, _, _) { Heart.beat returned _ }

  heart.beat()
  court = Rulebook.court()
  now = Clock.now()
  database.change(rules.no_caller(), (state, _) => state.issue_receipt(id, court, now))
}
