// One filing: the parts that it lists, and the evidence of what arrived when.
import json { Json }
import server/store
import ./defects { Defect }
import ./refusal { Refusal }
import ./span { Span }
import ./timeliness { Assessment, Mark }

pub const max_parts = 100
pub const max_uploads = 1000

// A name that's safe to print for a clerk.
pub type Label = Text
  where 1 <= it.size <= 255 and not it.chars.any(char => char.is_unsafe_to_print()),
    "must have 1 to 255 bytes, and no control characters"

// The filer's own name for a filing.
pub type Reference = Label where not it.contains("/"), "can't contain a slash"

// The filer, who is a Linux user, and their reference.
pub type FilingId = (u32, Reference)

// What a filing is for, and what it's made of. The first part is the main document.
pub data Cover { deadline: Label, parts: List<Label> }
  where 1 <= parts.size <= max_parts, "a filing has 1 to 100 parts",
    Set.of(parts).size == parts.size, "two parts have the same name"

// A document's SHA-256, in hex.
pub type Digest = Text

// `at` is when the last byte was read. The digest says which bytes those were, so the time holds
// even if they're lost and have to be sent again.
pub data Arrival { at: Moment, size: Size, sha256: Digest }

// An upload stays under way for good if the intake fails before it has saved the ending.
pub type Progress = under_way | broke_off(at: Moment, size: Size) | arrived(Arrival)

// `vouches_before` is how many vouches for the clock had been saved when it began.
pub data Upload { part: Label, began: Moment, progress: Progress, vouches_before: Size = 0 }

// What the checks made of a document, and when.
pub data Finding { at: Moment, defect: Defect? }

// How far a part has got. Each case has the first arrival of the document that it's about.
pub type Standing =
  | missing
  | not_stored(Arrival)
  | checking(Arrival)
  | defective(Arrival, Defect)
  | accepted(Arrival)

// Returns the arrival of a document that has no known defect.
pub fn Standing.usable_arrival(self) -> Arrival? {
  match self {
    :not_stored(arrival) | :checking(arrival) | :accepted(arrival) => arrival
    :missing | :defective(_, _) => none
  }
}

// `original_arrived` is when a defective document first came, if this one corrects it.
pub data ReceiptLine { part: Label, arrival: Arrival, original_arrived: Moment? }

pub data Receipt { number: Int, issued: Moment, lines: List<ReceiptLine>, assessment: Assessment }

pub type Ruling = timely | late

pub data Decision { clerk: u32, at: Moment, ruling: Ruling, reason: Label }

pub type Entry = issued(Receipt) | decided(Decision)

pub type Filing {
  pub readonly cover: Cover,
  pub readonly uploads: Map<Text, Upload> = Map(),
  stored: Set<Digest> = Set(),  // The documents that are durable.
  findings: Map<(Label, Digest), Finding> = Map(),
  pub readonly docket: List<Entry> = [],  // In the order that they were saved.
}
  // There's no receipt unless every listed part is stored and has passed its checks.
  claim every entry in @docket {
    if entry is :issued(issued) {
      issued.lines.size == @cover.parts.size and every i in 0..issued.lines.size {
        issued.lines[i].part == @cover.parts[i]
          and @stored.has(issued.lines[i].arrival.sha256)
          and @findings.get((@cover.parts[i], issued.lines[i].arrival.sha256)) is some(finding)
          and finding.defect is none
      }
    }
  }
  // Each of its times is the first saved arrival of those bytes for that part.
  // allow(slow-guard): it's read once at each start, and a filing's parts and uploads are limited.
  claim every entry in @docket {
    if entry is :issued(issued) {
      every line in issued.lines { is_first_arrival(@uploads, line.part, line.arrival) }
    }
  }
  // The beginning of an upload, an arrival, a finding, a receipt or a decision is never changed or
  // removed.
  claim every method { keeps_evidence(old self, self) }

pub Filing is store.Row {
  version = 2
  fn upgrade(take old: FilingV1) -> Filing { with_docket(old) }
}

pub Cover is Json
pub Upload is Json
pub Arrival is Json
pub Receipt is Json
pub Decision is Json
pub Entry is Json

pub fn keeps_evidence(before: Filing, after: Filing) -> Bool {
  after.cover == before.cover
    and after.docket.first_items(before.docket.size) == before.docket
    and every key, finding in before.findings { after.findings.get(key) == finding }
    and every id, upload in before.uploads {
      after.uploads.get(id) is some(later) and (later == upload or continues(upload, later))
    }
}

// An upload that's under way can only gain its ending.
fn continues(begun: Upload, later: Upload) -> Bool {
  begun.progress is :under_way and later == Upload { ..begun, progress: later.progress }
}

pub spec fn is_first_arrival(uploads: Map<Text, Upload>, part: Label, arrival: Arrival) -> Bool {
  any _, upload in uploads { arrival_of(upload, part) == arrival } and every _, upload in uploads {
    arrival_of(upload, part) is not some(other)
      or other.sha256 != arrival.sha256
      or arrival.at <= other.at
  }
}

spec fn arrival_of(upload: Upload, part: Label) -> Arrival? {
  if upload.part == part and upload.progress is :arrived(arrival) { arrival } else { none }
}

pub fn Filing.new(take cover: Cover) -> Filing { Filing { cover } }

// ## Recording

// It's safe to repeat this, as after a save whose outcome isn't known.
pub fn Filing.record(edit self, id: Str, upload: Upload) {
  require @uploads.get(id) is not some(begun) or @has_ended(id) or continues(begun, upload)
  claim if succeeds and not (old self).has_ended(id) { @uploads.get(id) == upload }

  // Until there's a receipt, bytes that the intake has lost can always be sent again.
  spec was = old self
  claim if was.docket.is_empty()
      and was.cover.parts.has(upload.part)
      and upload.progress is :arrived(again)
      and not was.stored.has(again.sha256)
      and any _, earlier in was.uploads {
        arrival_of(earlier, upload.part)?.sha256 == again.sha256
      } {
    succeeds
  }

  if not @cover.parts.has(upload.part) { fail Refusal.unlisted_part }
  if @has_ended(id) { return }
  if not @docket.is_empty() { fail Refusal.has_receipt }
  if @uploads.size >= max_uploads and not @uploads.has(id) and not @makes_good_a_loss(upload) {
    fail Refusal.too_many_uploads
  }

  @uploads[id] = upload
}

pub fn Filing.note_stored(edit self, sha256: Digest) { @stored.add(sha256) }

// Only the checks call this, and they're over once there's a receipt.
pub fn Filing.note_lost(edit self, sha256: Digest) {
  require @docket.is_empty()

  @stored.swap_remove(sha256)
}

// The first finding stands, since a correction period runs from it.
pub fn Filing.note_finding(edit self, part: Label, sha256: Digest, finding: Finding) {
  if not @findings.has((part, sha256)) { @findings[(part, sha256)] = finding }
}

// Returns false if a part hasn't been accepted, or there's already a receipt.
pub fn Filing.issue_receipt(edit self, number: Int, now: Moment, assessment: Assessment) -> Bool {
  claim result == (old self).awaits_receipt()
  claim if result {
    @receipt() is some(issued)
      and issued.assessment == assessment
      and (old self).is_stated_by(issued)
  } else {
    identical(self, old self)
  }

  // Nothing is said to correct a document that came after it.
  claim if result and @receipt() is some(issued) {
    every line in issued.lines {
      line.original_arrived is not some(original) or original <= line.arrival.at
    }
  }

  if not @docket.is_empty() { return false }

  var lines = List<ReceiptLine>()
  for part in @cover.parts {
    :accepted(arrival) = @standing(part) else return false
    lines.push(ReceiptLine { part, arrival, original_arrived: @original_of(part, arrival) })
  }

  @docket.push(:issued(Receipt { number, issued: now, lines, assessment }))
  true
}

pub fn Filing.decide(edit self, decision: Decision) {
  if @docket.is_empty() { fail Refusal.no_receipt }
  @docket.push(:decided(decision))
}

// The receipt has the same times that a mark is made from.
pub spec fn Filing.is_stated_by(self, receipt: Receipt) -> Bool {
  receipt.lines.size == @cover.parts.size and every i, line in receipt.lines {
    line.part == @cover.parts[i]
      and @standing(line.part) == :accepted(line.arrival)
      and line.original_arrived == @original_of(line.part, line.arrival)
  }
}

// Returns when the defective document that this one corrects arrived. One that came later, while
// this one was lost, needed no correcting.
fn Filing.original_of(self, part: Label, arrival: Arrival) -> Moment? {
  (original, _) = try @first_defective(part)
  if original <= arrival.at { original } else { none }
}

// The same bytes have arrived for this part before, and the intake doesn't have them.
fn Filing.makes_good_a_loss(self, upload: Upload) -> Bool {
  upload.progress is :arrived(again)
    and not @stored.has(again.sha256)
    and @arrivals(upload.part).any(earlier => earlier.sha256 == again.sha256)
}

fn Filing.has_ended(self, id: Str) -> Bool {
  @uploads.get(id) is some(upload) and upload.progress is not :under_way
}

// ## Reading

// The earliest stored document with no known defect counts as the part. So a later upload can
// correct it but can't displace it, however long the checks take.
pub fn Filing.standing(self, part: Label) -> Standing {
  claim if result is :accepted(arrival) { @is_sound(part, arrival.sha256) }
  claim if result is :not_stored(arrival)
      | :checking(arrival)
      | :defective(arrival, _)
      | :accepted(arrival) {
    is_first_arrival(@uploads, part, arrival)
  }

  claim if @docket.is_empty() {
    every _, upload in @uploads {
      if arrival_of(upload, part) is some(other)
          and @stored.has(other.sha256)
          and not @is_defective(upload) {
        result is :checking(arrival) | :accepted(arrival) and arrival.at <= other.at
      }
    }
  }

  // An earlier document may still be stored after the receipt, and that's too late for it.
  if @receipt() is some(issued)
      and issued.lines.first_where(line => line.part == part) is some(line) {
    return :accepted(line.arrival)
  }

  arrivals = @arrivals(part)
  for arrival in arrivals {
    if @is_sound(part, arrival.sha256) { return :accepted(arrival) }
    if @stored.has(arrival.sha256) and @finding(part, arrival) is none { return :checking(arrival) }
  }

  latest = first_of_same(arrivals, arrivals.last() else return :missing)
  defect = @finding(part, latest)?.defect else return :not_stored(latest)
  :defective(latest, defect)
}

// Returns when the part's first defective document arrived, and when its defect was found.
pub fn Filing.first_defective(self, part: Label) -> (Moment, Moment)? {
  claim every _, upload in @uploads {
    if arrival_of(upload, part) is some(other) and @is_defective(upload) {
      result is some((original, _)) and original <= other.at
    }
  }

  claim if result is some((original, found)) {
    any _, upload in @uploads {
      arrival_of(upload, part) is some(arrival)
        and arrival.at == original
        and @is_defective(upload)
        and @finding(part, arrival)?.at == found
    }
  }

  for arrival in @arrivals(part) {
    if @finding(part, arrival) is some(finding) and finding.defect is not none {
      return (arrival.at, finding.at)
    }
  }

  none
}

// Whether one began strictly inside the span.
pub fn Filing.has_upload_from(self, span: Span) -> Bool {
  any _, upload in @uploads { span.start < upload.began < span.end }
}

pub fn Filing.is_defective(self, upload: Upload) -> Bool {
  upload.progress is :arrived(arrival) and @finding(upload.part, arrival)?.defect is not none
}

fn Filing.finding(self, part: Label, arrival: Arrival) -> Finding? {
  @findings.get((part, arrival.sha256))
}

// Returns the latest receipt.
pub fn Filing.receipt(self) -> read Receipt? {
  for entry in reverse @docket {
    if entry is :issued(receipt) { return receipt }
  }

  none
}

pub fn Filing.decisions(self) -> List<Decision> {
  @docket.filter_map(entry => if entry is :decided(made) { some(made) } else { none })
}

// Returns none unless a receipt names this document.
pub fn Filing.receipted_document(self, sha256: Digest) -> Arrival? {
  for entry in @docket {
    :issued(receipt) = entry else continue
    if receipt.lines.first_where(line => line.arrival.sha256 == sha256) is some(line) {
      return line.arrival
    }
  }

  none
}

// The latest decision stands. Returns none until there's a receipt.
pub fn Filing.mark(self) -> Mark? {
  match try @docket.last() {
    :issued(receipt) => receipt.assessment.ground.mark
    :decided(decision) => if decision.ruling is :timely { :timely } else { :late }
  }
}

pub fn Filing.awaits_receipt(self) -> Bool {
  @docket.is_empty() and @cover.parts.all(part => @standing(part) is :accepted(_))
}

pub fn Filing.has_work(self) -> Bool {
  @awaits_receipt() or @cover.parts.any(part => @standing(part) is :checking(_))
}

fn Filing.is_sound(self, part: Label, sha256: Digest) -> Bool {
  @stored.has(sha256) and @findings.get((part, sha256)) is some(finding) and finding.defect is none
}

// Returns the part's arrivals, earliest first.
fn Filing.arrivals(self, part: Label) -> List<Arrival> {
  claim every arrival in result {
    any _, upload in @uploads { arrival_of(upload, part) == arrival }
  }

  claim every _, upload in @uploads {
    if arrival_of(upload, part) is some(arrival) { result.has(arrival) }
  }

  claim every i in 0..result.size {
    every j in i..result.size { result[i].at <= result[j].at }
  }

  var arrivals = List<Arrival>()
  for _, upload in @uploads {
    if upload.part == part and upload.progress is :arrived(arrival) { arrivals.push(arrival) }
  }

  arrivals.sort_by(arrival => arrival.at)
  arrivals
}

fn first_of_same(arrivals: [Arrival], one: Arrival) -> Arrival {
  arrivals.first_where(arrival => arrival.sha256 == one.sha256) else panic("it's one of them")
}

// ## Filings that were saved before there was a docket

type FilingV1 {
  cover: Cover,
  uploads: Map<Text, Upload> = Map(),
  stored: Set<Digest> = Set(),
  findings: Map<(Label, Digest), Finding> = Map(),
  receipt: Receipt? = none,
  decisions: List<Decision> = [],
}
  claim if @receipt is some(issued) {
    issued.lines.size == @cover.parts.size and every i in 0..issued.lines.size {
      issued.lines[i].part == @cover.parts[i]
        and @stored.has(issued.lines[i].arrival.sha256)
        and @findings.get((@cover.parts[i], issued.lines[i].arrival.sha256)) is some(finding)
        and finding.defect is none
    }
  }
  claim if @receipt is some(issued) {
    every line in issued.lines { is_first_arrival(@uploads, line.part, line.arrival) }
  }

pub FilingV1 is store.Row

fn with_docket(saved: FilingV1) -> Filing {
  receipts: List<Entry> = if saved.receipt is some(receipt) { [:issued(receipt)] } else { [] }
  Filing {
    cover: saved.cover,
    uploads: saved.uploads,
    stored: saved.stored,
    findings: saved.findings,
    docket: receipts + saved.decisions.map(decision => Entry.decided(decision)),
  }
}
