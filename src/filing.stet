// One filing: the parts that it lists, and the evidence of what arrived when.
part filing/outlook, filing/standing, filing/upgrade

import json { Json }
import server/store
import ./defects { Defect }
import ./refusal { Refusal }
import ./span { Span }
import ./timeliness { Assessment, Mark }

pub const max_parts = 100
pub const max_uploads = 1000

// A name that's safe to print for a clerk.
pub type Label = Text
  where 1 <= it.size <= 255 and not it.chars.any(char => char.is_unsafe_to_print()),
    "must have 1 to 255 bytes, and no control characters"

// The filer's own name for a filing.
pub type Reference = Label where not it.contains("/"), "can't contain a slash"

// The filer, who is a Linux user, and their reference.
pub type FilingId = (u32, Reference)

// What a filing is for, and what it's made of. The first part is the main document.
pub data Cover { deadline: Label, parts: List<Label> }
  where 1 <= parts.size <= max_parts, "a filing has 1 to 100 parts",
    Set.of(parts).size == parts.size, "two parts have the same name"

// A document's SHA-256, in hex.
pub type Digest = Text

// `at` is when the last byte was read. The digest says which bytes those were, so the time holds
// even if they're lost and have to be sent again.
pub data Arrival { at: Moment, size: Size, sha256: Digest, turn: Turn = Turn {} }

// This orders a filing's arrivals, which a clock that's set can't. `number` is above that of each
// one that had been saved by then. So two only share it within one run, where the steady clock
// tells them apart.
pub data Turn { number: Int = 0, steady_micros: Int = 0 }

// The lower came first. Those that an earlier version saved have no turns, and go by the clock.
fn Arrival.rank(self) -> (Int, Int, Moment) { (@turn.number, @turn.steady_micros, @at) }

// An upload stays under way for good if the intake fails before it has saved the ending.
pub type Progress = under_way | broke_off(at: Moment, size: Size) | arrived(Arrival)

// The package is first sent in round 0. Each return opens another for its part, whose number is the
// return's place on the docket. That orders uploads and returns, which a clock that's set can't.
pub type Round = Size

pub const first_round: Round = 0

// One part in one round. Its files are stored, checked and timed as if they were its only ones.
pub data Slot { part: Label, round: Round = 0 }

// `vouches_before` is how many vouches for the clock had been saved when it began, and `round` is
// the one that its part was in then.
pub data Upload {
  part: Label,
  began: Moment,
  progress: Progress,
  vouches_before: Size = 0,
  round: Round = 0,
}

pub fn Upload.slot(self) -> Slot { Slot { part: @part, round: @round } }

// What the checks made of a document, and when.
pub data Finding { at: Moment, defect: Defect? }

// A document that failed its checks, and when that was found.
pub data DefectiveFile { arrival: Arrival, found: Moment }

// How far a part has got. Each case has the first arrival of the document that it's about.
pub type Standing =
  | missing
  | returned(Arrival)
  | not_stored(Arrival)
  | checking(Arrival)
  | defective(Arrival, Defect)
  | accepted(Arrival)

// Returns the arrival of a document that has no known defect.
pub fn Standing.usable_arrival(self) -> Arrival? {
  match self {
    :not_stored(arrival) | :checking(arrival) | :accepted(arrival) => arrival
    :missing | :returned(_) | :defective(_, _) => none
  }
}

// `original_arrived` is when a defective or returned document first came, if this one corrects it.
pub data ReceiptLine { part: Label, arrival: Arrival, original_arrived: Moment?, round: Round = 0 }

pub fn ReceiptLine.slot(self) -> Slot { Slot { part: @part, round: @round } }

pub data Receipt { number: Int, issued: Moment, lines: List<ReceiptLine>, assessment: Assessment }

fn Receipt.line_for(self, part: Label) -> read ReceiptLine? {
  @lines.first_where(line => line.part == part)
}

pub type Ruling = timely | late

pub data Decision { clerk: u32, at: Moment, ruling: Ruling, reason: Label }

// A clerk sent a part back for correction. `line` is that part as the latest receipt had it.
pub data Return { line: ReceiptLine, clerk: u32, at: Moment, reason: Label }

pub type Entry = issued(Receipt) | decided(Decision) | returned(Return)

pub fn Entry.returns_file(self, part: Label, sha256: Digest) -> Bool {
  self is :returned(returned)
    and returned.line.part == part
    and returned.line.arrival.sha256 == sha256
}

pub type Filing {
  pub readonly cover: Cover,
  pub readonly uploads: Map<Text, Upload> = Map(),
  stored: Set<(Round, Digest)> = Set(),  // The documents that are durable.
  findings: Map<(Slot, Digest), Finding> = Map(),
  pub readonly docket: List<Entry> = [],  // In the order that they were saved.
}
  // Nothing is decided or returned until there's a receipt.
  claim @docket.is_empty() or @docket[0] is :issued(_)
  // There's no receipt unless every listed part is stored and has passed its checks.
  claim every place, entry in @docket {
    if entry is :issued(issued) {
      issued.lines.size == @cover.parts.size and every i, line in issued.lines {
        line.part == @cover.parts[i]
          and line.round <= place
          and @stored.has((line.round, line.arrival.sha256))
          and @findings.get((line.slot(), line.arrival.sha256)) is some(finding)
          and finding.defect is none
      }
    }
  }
  // Each of its times is the first saved arrival of those bytes for that part, in that round.
  // allow(slow-guard): it's read once at each start, and a filing's parts and uploads are limited.
  claim every entry in @docket {
    if entry is :issued(issued) {
      every line in issued.lines { is_first_arrival(@uploads, line.slot(), line.arrival) }
    }
  }
  // The beginning of an upload, an arrival, a finding, a receipt, a decision or a return is never
  // changed or removed.
  claim every method { keeps_evidence(old self, self) }

pub Filing is store.Row {
  version = 2
  fn upgrade(take old: FilingV1) -> Filing { with_docket(old) }
}

pub Cover is Json
pub Upload is Json
pub Arrival is Json { skip turn }
pub Arrival is store.Row
pub Receipt is Json
pub Decision is Json
pub Entry is Json

pub fn keeps_evidence(before: Filing, after: Filing) -> Bool {
  after.cover == before.cover
    and after.docket.first_items(before.docket.size) == before.docket
    and every key, finding in before.findings { after.findings.get(key) == finding }
    and every id, upload in before.uploads {
      after.uploads.get(id) is some(later) and (later == upload or continues(upload, later))
    }
}

// An upload that's under way can only gain its ending.
fn continues(begun: Upload, later: Upload) -> Bool {
  begun.progress is :under_way and later == Upload { ..begun, progress: later.progress }
}

pub spec fn is_first_arrival(uploads: Map<Text, Upload>, slot: Slot, arrival: Arrival) -> Bool {
  any _, upload in uploads { arrival_of(upload, slot) == arrival } and every _, upload in uploads {
    arrival_of(upload, slot) is not some(other)
      or other.sha256 != arrival.sha256
      or arrival.rank() <= other.rank()
  }
}

spec fn arrival_of(upload: Upload, slot: Slot) -> Arrival? {
  if upload.round != slot.round or upload.part != slot.part { return none }
  if upload.progress is :arrived(arrival) { arrival } else { none }
}

pub fn Filing.new(take cover: Cover) -> Filing { Filing { cover } }

// Whether one began strictly inside the span.
pub fn Filing.has_upload_from(self, span: Span) -> Bool {
  any _, upload in @uploads { span.start < upload.began < span.end }
}

// ## Recording

// Returns the turn number for an upload whose last byte has just been read.
pub fn Filing.next_turn(self) -> Int {
  claim result > 0 and every _, upload in @uploads {
    if upload.progress is :arrived(saved) { saved.turn.number < result }
  }

  var latest = 0
  for _, upload in @uploads {
    if upload.progress is :arrived(saved) { latest = max(latest, saved.turn.number) }
  }

  latest + 1
}

// It's safe to repeat this, as after a save whose outcome isn't known.
pub fn Filing.record(edit self, id: Str, upload: Upload) {
  require @uploads.get(id) is not some(begun) or @has_ended(id) or continues(begun, upload)
  claim if succeeds and not (old self).has_ended(id) { @uploads.get(id) == upload }

  // Until they're on a receipt, bytes that the intake has lost can always be sent again.
  spec was = old self
  claim if was.open_slot(upload.part) == upload.slot()
      and was.cover.parts.has(upload.part)
      and upload.progress is :arrived(again)
      and not was.stored.has((upload.round, again.sha256))
      and any _, earlier in was.uploads {
        was.counted_arrival(earlier, upload.slot())?.sha256 == again.sha256
      } {
    succeeds
  }

  if not @cover.parts.has(upload.part) { fail Refusal.unlisted_part }
  if @has_ended(id) { return }
  if @open_slot(upload.part) != upload.slot() { fail Refusal.has_receipt }
  if @uploads.size >= max_uploads and not @uploads.has(id) and not @makes_good_a_loss(upload) {
    fail Refusal.too_many_uploads
  }

  @uploads[id] = upload
}

pub fn Filing.note_stored(edit self, sha256: Digest, round: Round) { @stored.add((round, sha256)) }

// A decision may have ended the round while the checks were running.
pub fn Filing.note_lost(edit self, sha256: Digest, round: Round) {
  if @is_open(round) { @stored.swap_remove((round, sha256)) }
}

// The first finding stands, since a correction period runs from it.
pub fn Filing.note_finding(edit self, slot: Slot, sha256: Digest, finding: Finding) {
  if not @findings.has((slot, sha256)) { @findings[(slot, sha256)] = finding }
}

// Returns false if a part hasn't been accepted, or there's a receipt and no part is out.
pub fn Filing.issue_receipt(edit self, number: Int, now: Moment, assessment: Assessment) -> Bool {
  claim result == (old self).awaits_receipt()
  claim if result {
    @receipt() is some(issued)
      and issued.assessment == assessment
      and (old self).is_stated_by(issued)
  } else {
    identical(self, old self)
  }

  // Nothing on a first receipt is said to correct a document that came after it.
  claim if result and (old @docket).is_empty() and @receipt() is some(issued) {
    every line in issued.lines {
      line.original_arrived is not some(at) or any _, upload in @uploads {
        arrival_of(upload, line.slot()) is some(original)
          and original.at == at
          and original.rank() <= line.arrival.rank()
      }
    }
  }

  if not @lacks_receipt() { return false }

  var lines = List<ReceiptLine>()
  for part in @cover.parts { lines.push(@next_line(part) else return false) }
  @docket.push(:issued(Receipt { number, issued: now, lines, assessment }))
  true
}

// This also ends any returns.
pub fn Filing.decide(edit self, decision: Decision) {
  claim if succeeds {
    not @lacks_receipt() and every part: Label { @open_slot(part) is none }
  }

  if @docket.is_empty() { fail Refusal.no_receipt }
  @docket.push(:decided(decision))
}

pub fn Filing.return_part(edit self, part: Label, clerk: u32, at: Moment, reason: Label) {
  // It adds the return of the part as the latest receipt has it, and changes nothing else.
  spec was = old self
  claim succeeds
    == (was.cover.parts.has(part) and was.receipt() is not none and was.open_slot(part) is none)
  claim if succeeds {
    was.latest_line(part) is some(line)
      and @docket == was.docket + [:returned(Return { line, clerk, at, reason })]
      and @open_slot(part) == Slot { part, round: was.docket.size }
  } else {
    @docket == was.docket
  }

  claim @uploads == was.uploads and @stored == was.stored and @findings == was.findings

  if not @cover.parts.has(part) { fail Refusal.unlisted_part }
  line = @latest_line(part) else fail Refusal.nothing_to_return
  if @open_slot(part) is not none { fail Refusal.already_returned }
  @docket.push(:returned(Return { line, clerk, at, reason }))
}

// The receipt has the same times that a mark is made from.
pub spec fn Filing.is_stated_by(self, receipt: Receipt) -> Bool {
  receipt.lines.size == @cover.parts.size
    and every i, line in receipt.lines { line.part == @cover.parts[i] and @is_next_line(line) }
}

// A part that isn't out keeps its line. One that is gets a file that was sent in answer to its
// return, and was never returned for it.
spec fn Filing.is_next_line(self, line: ReceiptLine) -> Bool {
  @standing(line.part) == :accepted(line.arrival)
    and if @open_slot(line.part) is some(slot) {
      line.slot() == slot
        and not @was_returned(slot, line.arrival.sha256)
        and line.original_arrived == @original_of(slot, line.arrival)
    } else {
      @latest_line(line.part) == line
    }
}

// Returns the part's line on the next receipt, or none if it isn't ready for one.
fn Filing.next_line(self, part: Label) -> ReceiptLine? {
  claim if @cover.parts.has(part) { (result is not none) == (@standing(part) is :accepted(_)) }
  claim if result is some(line) { line.part == part and @is_next_line(line) }

  slot = @open_slot(part) else return @latest_line(part)
  :accepted(arrival) = @standing_in(slot) else return none
  ReceiptLine { part, arrival, original_arrived: @original_of(slot, arrival), round: slot.round }
}

// Returns when the returned or defective document that this one corrects arrived. A defective one
// that came later, while this one was lost, needed no correcting.
fn Filing.original_of(self, slot: Slot, arrival: Arrival) -> Moment? {
  if @return_for(slot) is some(returned) { return returned.line.arrival.at }
  original = (try @first_defective(slot)).arrival
  if original.rank() <= arrival.rank() { original.at } else { none }
}

// The same bytes have arrived for this slot before, and the intake doesn't have them.
fn Filing.makes_good_a_loss(self, upload: Upload) -> Bool {
  upload.progress is :arrived(again)
    and not @stored.has((upload.round, again.sha256))
    and @arrivals(upload.slot()).any(earlier => earlier.sha256 == again.sha256)
}

fn Filing.has_ended(self, id: Str) -> Bool {
  @uploads.get(id) is some(upload) and upload.progress is not :under_way
}

// ## The docket

// Returns the latest receipt.
pub fn Filing.receipt(self) -> read Receipt? {
  for entry in reverse @docket {
    if entry is :issued(receipt) { return receipt }
  }

  none
}

pub fn Filing.decisions(self) -> List<Decision> {
  @docket.filter_map(entry => if entry is :decided(made) { some(made) } else { none })
}

pub fn Filing.was_decided(self) -> Bool { @docket.any(entry => entry is :decided(_)) }

pub spec fn Filing.has_on_a_receipt(self, document: Arrival) -> Bool {
  any entry in @docket {
    entry is :issued(receipt) and any line in receipt.lines { line.arrival == document }
  }
}

// Returns none unless a receipt names this document.
pub fn Filing.receipted_document(self, sha256: Digest) -> Arrival? {
  claim if result is some(document) { document.sha256 == sha256 and @has_on_a_receipt(document) }

  for entry in @docket {
    :issued(receipt) = entry else continue
    if receipt.lines.first_where(line => line.arrival.sha256 == sha256) is some(line) {
      return line.arrival
    }
  }

  none
}

// The latest receipt or decision stands. Returns none until there's one, and while parts are out.
pub fn Filing.mark(self) -> Mark? {
  match try @docket.last() {
    :issued(receipt) => receipt.assessment.ground.mark
    :decided(decision) => if decision.ruling is :timely { :timely } else { :late }
    :returned(_) => none
  }
}

pub fn Filing.has_parts_out(self) -> Bool { @docket.last() is some(:returned(_)) }

// It has had no receipt yet, or needs a new one.
pub fn Filing.lacks_receipt(self) -> Bool { @docket.is_empty() or @has_parts_out() }

// A round lasts until the next receipt or decision.
fn Filing.is_open(self, round: Round) -> Bool {
  every i in round..@docket.size { @docket[i] is :returned(_) }
}

// Returns the slot that a file for this part would go to now, or none if it can't be replaced.
pub fn Filing.open_slot(self, part: Label) -> Slot? {
  claim if result is some(slot) {
    slot.part == part and @is_open(slot.round) and slot.round <= @docket.size
  }

  // Once there's a receipt, it's that of the part's latest return, unless that has ended.
  claim if result is some(slot) and not @docket.is_empty() { @return_for(slot)?.line.part == part }
  claim every round, entry in @docket {
    if entry is :returned(returned) and returned.line.part == part and @is_open(round) {
      result is some(slot) and slot.round >= round
    }
  }

  if @docket.is_empty() { return Slot { part } }
  for round, entry in reverse @docket {
    :returned(returned) = entry else break
    if returned.line.part == part { return Slot { part, round } }
  }

  none
}

pub fn Filing.current_slot(self, part: Label) -> Slot {
  @open_slot(part) else @latest_line(part)?.slot() else Slot { part }
}

// Returns the slot of each file that was returned for the part, and then its current one.
pub fn Filing.slots(self, part: Label) -> List<Slot> {
  claim result.last() == @current_slot(part)

  var slots = List<Slot>()
  for entry in @docket {
    if entry is :returned(returned) and returned.line.part == part {
      slots.push(returned.line.slot())
    }
  }

  slots + [@current_slot(part)]
}

// Returns none for a part as it was first sent.
pub fn Filing.return_for(self, slot: Slot) -> read Return? {
  :returned(returned) = try @docket.get(slot.round) else return none
  returned
}

fn Filing.latest_line(self, part: Label) -> ReceiptLine? {
  claim if result is some(line) { line.part == part }
  claim if @cover.parts.has(part) and not @docket.is_empty() { result is not none }

  (try @receipt()).line_for(part)
}

// Returns the document that a receipt gives for this slot.
fn Filing.settled_arrival(self, slot: Slot) -> Arrival? {
  claim if @is_open(slot.round) { result is none }
  claim if @latest_line(slot.part) is some(line) and line.round == slot.round {
    result == line.arrival
  }

  for i in reverse slot.round..@docket.size {
    :issued(receipt) = @docket[i] else continue
    line = receipt.line_for(slot.part) else continue
    if line.round == slot.round { return line.arrival }
  }

  none
}

// Whether these bytes had been returned for the part by the time that this slot opened.
fn Filing.was_returned(self, slot: Slot, sha256: Digest) -> Bool {
  @docket.first_items(slot.round + 1).any(entry => entry.returns_file(slot.part, sha256))
}
