// All that the intake saves apart from the documents, and the rules for changing it.
import server/saved_state
import server/store
import ./assessment
import ./court { Court }
import ./filing { Cover, Filing, FilingId, Label, Round, Upload }
import ./protocol { Listing, Query, Summary }
import ./refusal { Refusal }
import ./span { Span }
import ./uptime { ClockStep, Gap, Heartbeat, Vouch }

const max_filings_per_filer = 100_000
const page_size = 500

data FilingIndexes { has_work: store.Index<Int> }

FilingIndexes is store.Indexes<FilingId, Filing> {
  fn add_keys(edit self, _id: FilingId, row: Filing) {
    if row.has_work() { @has_work.add(0) }
  }
}

pub type State {
  filings: store.Table<FilingId, Filing, store.InMemory, FilingIndexes> = store.Table(),
  receipts_issued: Int = 0,
  last_heartbeat: Heartbeat? = none,
  gaps: store.Table<Int, Gap> = store.Table(),
  clock_steps: store.Table<Int, ClockStep> = store.Table(),
  vouches: store.Table<Int, Vouch> = store.Table(),
}

pub State is store.Tables

pub const database = saved_state.Database<State>.new()

pub State is saved_state.Stored {
  fn rules(before: State, after: State, edit tx: saved_state.Tx) {
    evidence_is_kept = after.filings.all_changes(before.filings, (_, was, now) => {
      earlier = was else return true
      now is some(later) and filing.keeps_evidence(earlier, later)
    })

    kept_evidence =
      tx.keeps_rule("a filing's evidence is never changed or removed", evidence_is_kept)
    proved require kept_evidence

    history_is_fixed = after.gaps.all_old_rows(before.gaps, _ => false)
      and after.clock_steps.all_old_rows(before.clock_steps, _ => false)
      and after.vouches.all_old_rows(before.vouches, _ => false)
    kept_history =
      tx.keeps_rule("a gap, a clock step or a vouch is never changed or removed", history_is_fixed)
    proved require kept_history
  }
}

// ## Filings

pub fn State.filing(self, id: FilingId) -> Filing {
  @filings.get(id) else fail Refusal.no_such_filing
}

pub fn State.filings_with_work(self) -> List<FilingId> { @filings.all_by(it => it.has_work).keys() }

pub fn State.awaits_receipt(self, id: FilingId) -> Bool {
  @filings.get(id) is some(found) and found.awaits_receipt()
}

// Returns the round of an upload that begins now. If a receipt has closed that round, the upload
// will be refused, even if the part is returned before it ends.
pub fn State.current_round(self, id: FilingId, part: Label) -> Round {
  opened = @filings.get(id) else return filing.first_round
  opened.current_slot(part).round
}

pub fn State.next_turn(self, id: FilingId) -> Int { @filings.get(id)?.next_turn() else 1 }

pub fn State.edit_filing(edit self, id: FilingId, change: fn(edit Filing) fails Refusal) {
  if not @filings.update(id, change) { fail Refusal.no_such_filing }
}

// The first upload opens the filing, and fixes its cover.
pub fn State.record_upload(edit self, id: FilingId, cover: Cover, upload_id: Str, upload: Upload) {
  // An upload that has already ended keeps its first ending.
  spec earlier = (old @filings).row(id)?.uploads.get(upload_id)
  claim if succeeds {
    @filings.row(id) is some(opened)
      and opened.cover == cover
      and opened.uploads.get(upload_id)
        == if earlier?.progress is none | some(:under_way) { upload } else { earlier }
  }

  if not @filings.has(id) {
    (filer, _) = id
    if @filings.count_under(filer) >= max_filings_per_filer { fail Refusal.too_many_filings }
    @filings.insert(id, Filing.new(cover))
  }

  @edit_filing(id, (edit opened) => {
    if opened.cover != cover { fail Refusal.other_cover }
    opened.record(upload_id, upload)
  })
}

// Does nothing unless the filing is ready for its receipt.
pub fn State.issue_receipt(edit self, id: FilingId, court: Court, now: Moment) {
  claim if (old @filings).row(id) is some(ready) and ready.awaits_receipt() {
    succeeds
      and @filings.row(id)?.receipt() is some(receipt)
      and ready.is_stated_by(receipt)
      and receipt.assessment == assessment.assess(ready, court, (old self).uptime_record(), now)
  } else {
    @filings.row(id) == (old @filings).row(id)
  }

  var ready = @filing(id)
  verdict = assessment.assess(ready, court, @uptime_record(), now)
  if ready.issue_receipt(@receipts_issued + 1, now, verdict) {
    @receipts_issued += 1
    @filings.put(id, ready)
  }
}

// Looks through one page of a filer's filings, or of everyone's.
pub fn State.list(self, filer: u32?, query: Query) -> Listing {
  claim if filer is some(user) {
    every summary in result.filings { summary.id.0 == user }
      and (result.next is none or result.next?.0 == user)
  }

  rows = if filer is some(user) {
    @filings.all().under(user).after(query.after).limit(page_size).to_list()
  } else {
    @filings.all().after(query.after).limit(page_size).to_list()
  }

  filings = rows.map(((id, row)) => Summary {
    id,
    deadline: row.cover.deadline,
    mark: row.mark(),
    is_returned: row.has_parts_out(),
  })

  Listing {
    filings: filings.filter(each => is_wanted(each, query)),
    next: if rows.size == page_size { rows[page_size - 1].0 } else { none },
  }
}

fn is_wanted(summary: Summary, query: Query) -> Bool {
  (not query.only_undecided or summary.mark is some(:needs_clerk))
    and (not query.only_returned or summary.is_returned)
}

// ## Uptime

// A gap is saved in the same change as the heartbeat that ends it, so a crash can't lose it.
pub fn State.add_heartbeat(edit self, next: Heartbeat) {
  spec was = old self
  claim if was.last_heartbeat is some(last) {
    if next.is_older_than(last) {
      @last_heartbeat == last
    } else {
      @last_heartbeat == next
        and (uptime.gap_between(last, next) is not some(gap)
          or @gaps.row(was.gaps.size()) == gap
          or (gap.surely is some(down)
            and was.has_upload_from(down)
            and @gaps.row(was.gaps.size()) == Gap { ..gap, surely: none }))
        and (uptime.clock_step_between(last, next) is not some(step)
          or @clock_steps.row(was.clock_steps.size()) == step)
    }
  } else {
    @last_heartbeat == next and @gaps.row(was.gaps.size()) == uptime.gap_before(next)
  }

  // The intake is never said to have been surely down at a time when it took an upload.
  claim if @gaps.size() > was.gaps.size() and @gaps.row(was.gaps.size())?.surely is some(down) {
    not was.has_upload_from(down)
  }

  if @last_heartbeat is some(last) and next.is_older_than(last) { return }
  (new_gap, new_step) = @revealed_by(next)
  if new_gap is some(gap) { @gaps.insert(@gaps.size(), gap) }
  if new_step is some(step) { @clock_steps.insert(@clock_steps.size(), step) }
  @last_heartbeat = next
}

// Returns what a heartbeat shows to have happened since the last one that was saved.
fn State.revealed_by(self, next: Heartbeat) -> (Gap?, ClockStep?) {
  last = @last_heartbeat else return (uptime.gap_before(next), none)
  (
    uptime.gap_between(last, next).map(gap => @doubt_if_busy(gap)),
    uptime.clock_step_between(last, next),
  )
}

// An intake that took an upload after its heartbeats had stopped was only stalled, and nobody knows
// when it went down.
fn State.doubt_if_busy(self, gap: Gap) -> Gap {
  if gap.surely is some(down) and @has_upload_from(down) {
    Gap { ..gap, surely: none }
  } else {
    gap
  }
}

// This reads every filing, so it's only for a run that hasn't saved a heartbeat yet.
fn State.has_upload_from(self, span: Span) -> Bool {
  claim result == any (_, row) in @filings.entries() { row.has_upload_from(span) }

  @filings.all().keys().any(id => @filings.get(id) is some(row) and row.has_upload_from(span))
}

// A vouch is for the clock as the latest heartbeat read it. So it follows just the gaps and the
// steps that are on record.
pub fn State.add_vouch(edit self, clerk: u32, reason: Label) -> Vouch {
  spec was = old self
  claim @vouches.row(was.vouches.size()) == result
  claim result.clerk == clerk and result.reason == reason and result.at == was.last_heartbeat?.wall
  claim result.gaps_before == was.gaps.size()
    and result.clock_steps_before == was.clock_steps.size()

  latest = @last_heartbeat else panic("a vouch follows a heartbeat")
  vouch = Vouch {
    clerk,
    at: latest.wall,
    reason,
    gaps_before: @gaps.size(),
    clock_steps_before: @clock_steps.size(),
  }

  @vouches.insert(@vouches.size(), vouch)
  vouch
}

pub fn State.vouch_count(self) -> Size { @vouches.size() }

pub fn State.uptime_record(self) -> uptime.Record {
  claim result.gaps == @gaps.entries().map(((_, gap)) => gap)
  claim result.clock_steps == @clock_steps.entries().map(((_, step)) => step)
  claim result.vouches == @vouches.entries().map(((_, vouch)) => vouch)

  uptime.Record {
    gaps: @gaps.all().values(),
    clock_steps: @clock_steps.all().values(),
    vouches: @vouches.all().values(),
  }
}

// Returns the record as it would be if this heartbeat were saved.
pub fn State.uptime_record_after(self, next: Heartbeat) -> uptime.Record {
  var record = @uptime_record()
  (new_gap, new_step) = @revealed_by(next)
  if new_gap is some(gap) { record.gaps.push(gap) }
  if new_step is some(step) { record.clock_steps.push(step) }
  record
}
