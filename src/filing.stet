// One filing: the parts that it lists, and the evidence of what arrived when. This file has its
// types and the rules that they keep, and filing/ has what can be done with them.
part filing/recording, filing/docket, filing/standing, filing/outlook, filing/upgrade

import json { Json }
import server/store
import ./defects { Defect }
import ./refusal { Refusal }
import ./span { Span }
import ./timeliness { Assessment, Mark }

pub const max_parts = 100
pub const max_uploads = 1000

// A name that's safe to print for a clerk.
pub type Label = Text
  where 1 <= it.size <= 255 and not it.chars.any(char => char.is_unsafe_to_print()),
    "must have 1 to 255 bytes, and no control characters"

// The filer's own name for a filing.
pub type Reference = Label where not it.contains("/"), "can't contain a slash"

// The filer, who is a Linux user, and their reference.
pub type FilingId = (u32, Reference)

// What a filing is for, and what it's made of. The first part is the main document.
pub data Cover { deadline: Label, parts: List<Label> }
  where 1 <= parts.size <= max_parts, "a filing has 1 to 100 parts",
    Set.of(parts).size == parts.size, "two parts have the same name"

// A document's SHA-256, in hex.
pub type Digest = Text

// `at` is when the last byte was read. The digest says which bytes those were, so the time holds
// even if they're lost and have to be sent again.
pub data Arrival { at: Moment, size: Size, sha256: Digest, turn: Turn = Turn {} }

// This orders a filing's arrivals, which a clock that's set can't. `number` is above that of each
// one that had been saved by then. So two only share it within one run, where the steady clock
// tells them apart.
pub data Turn { number: Int = 0, steady_micros: Int = 0 }

// The lower came first. Those that an earlier version saved have no turns, and go by the clock.
fn Arrival.rank(self) -> (Int, Int, Moment) { (@turn.number, @turn.steady_micros, @at) }

// An upload stays under way for good if the intake fails before it has saved the ending.
pub type Progress = under_way | broke_off(at: Moment, size: Size) | arrived(Arrival)

// The package is first sent in round 0. Each return opens another for its part, whose number is the
// return's place on the docket. That orders uploads and returns, which a clock that's set can't.
pub type Round = Size

pub const first_round: Round = 0

// One part in one round. Its files are stored, checked and timed as if they were its only ones.
pub data Slot { part: Label, round: Round = 0 }

// `vouches_before` is how many vouches for the clock had been saved when it began, and `round` is
// the one that its part was in then.
pub data Upload {
  part: Label,
  began: Moment,
  progress: Progress,
  vouches_before: Size = 0,
  round: Round = 0,
}

pub fn Upload.slot(self) -> Slot { Slot { part: @part, round: @round } }

// What the checks made of a document, and when.
pub data Finding { at: Moment, defect: Defect? }

// A document that failed its checks, and when that was found.
pub data DefectiveFile { arrival: Arrival, found: Moment }

// How far a part has got. Each case has the first arrival of the document that it's about.
pub type Standing =
  | missing
  | returned(Arrival)
  | not_stored(Arrival)
  | checking(Arrival)
  | defective(Arrival, Defect)
  | accepted(Arrival)

// Returns the arrival of a document that has no known defect.
pub fn Standing.usable_arrival(self) -> Arrival? {
  match self {
    :not_stored(arrival) | :checking(arrival) | :accepted(arrival) => arrival
    :missing | :returned(_) | :defective(_, _) => none
  }
}

// `original_arrived` is when a defective or returned document first came, if this one corrects it.
pub data ReceiptLine { part: Label, arrival: Arrival, original_arrived: Moment?, round: Round = 0 }

pub fn ReceiptLine.slot(self) -> Slot { Slot { part: @part, round: @round } }

pub data Receipt { number: Int, issued: Moment, lines: List<ReceiptLine>, assessment: Assessment }

fn Receipt.line_for(self, part: Label) -> read ReceiptLine? {
  @lines.first_where(line => line.part == part)
}

pub type Ruling = timely | late

pub data Decision { clerk: u32, at: Moment, ruling: Ruling, reason: Label }

// A clerk sent a part back for correction. `line` is that part as the latest receipt had it.
pub data Return { line: ReceiptLine, clerk: u32, at: Moment, reason: Label }

pub type Entry = issued(Receipt) | decided(Decision) | returned(Return)

pub fn Entry.returns_file(self, part: Label, sha256: Digest) -> Bool {
  self is :returned(returned)
    and returned.line.part == part
    and returned.line.arrival.sha256 == sha256
}

pub type Filing {
  pub readonly cover: Cover,
  pub readonly uploads: Map<Text, Upload> = Map(),
  stored: Set<(Round, Digest)> = Set(),  // The documents that are durable.
  findings: Map<(Slot, Digest), Finding> = Map(),
  pub readonly docket: List<Entry> = [],  // In the order that they were saved.
}
  // Nothing is decided or returned until there's a receipt.
  claim @docket.is_empty() or @docket[0] is :issued(_)
  // There's no receipt unless every listed part is stored and has passed its checks.
  claim every place, entry in @docket {
    if entry is :issued(issued) {
      issued.lines.size == @cover.parts.size and every i, line in issued.lines {
        line.part == @cover.parts[i]
          and line.round <= place
          and @stored.has((line.round, line.arrival.sha256))
          and @findings.get((line.slot(), line.arrival.sha256)) is some(finding)
          and finding.defect is none
      }
    }
  }
  // Each of its times is the first saved arrival of those bytes for that part, in that round.
  // allow(slow-guard): it's read once at each start, and a filing's parts and uploads are limited.
  claim every entry in @docket {
    if entry is :issued(issued) {
      every line in issued.lines { is_first_arrival(@uploads, line.slot(), line.arrival) }
    }
  }
  // The beginning of an upload, an arrival, a finding, a receipt, a decision or a return is never
  // changed or removed.
  claim every method { keeps_evidence(old self, self) }

pub Filing is store.Row {
  version = 2
  fn upgrade(take old: FilingV1) -> Filing { with_docket(old) }
}

pub Cover is Json
pub Upload is Json
pub Arrival is Json { skip turn }
pub Arrival is store.Row
pub Receipt is Json
pub Decision is Json
pub Entry is Json

pub fn keeps_evidence(before: Filing, after: Filing) -> Bool {
  after.cover == before.cover
    and after.docket.first_items(before.docket.size) == before.docket
    and every key, finding in before.findings { after.findings.get(key) == finding }
    and every id, upload in before.uploads {
      after.uploads.get(id) is some(later) and (later == upload or continues(upload, later))
    }
}

// An upload that's under way can only gain its ending.
fn continues(begun: Upload, later: Upload) -> Bool {
  begun.progress is :under_way and later == Upload { ..begun, progress: later.progress }
}

pub spec fn is_first_arrival(uploads: Map<Text, Upload>, slot: Slot, arrival: Arrival) -> Bool {
  any _, upload in uploads { arrival_of(upload, slot) == arrival } and every _, upload in uploads {
    arrival_of(upload, slot) is not some(other)
      or other.sha256 != arrival.sha256
      or arrival.rank() <= other.rank()
  }
}

spec fn arrival_of(upload: Upload, slot: Slot) -> Arrival? {
  if upload.round != slot.round or upload.part != slot.part { return none }
  if upload.progress is :arrived(arrival) { arrival } else { none }
}

pub fn Filing.new(take cover: Cover) -> Filing { Filing { cover } }

// Whether one began strictly inside the span.
pub fn Filing.has_upload_from(self, span: Span) -> Bool {
  any _, upload in @uploads { span.start < upload.began < span.end }
}
