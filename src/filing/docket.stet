// A filing's receipts, decisions and returns, and the rounds that they open and close.
part of filing

// ## Adding to the docket

// Returns false if a part hasn't been accepted, or there's a receipt and no part is out.
pub fn Filing.issue_receipt(edit self, number: Int, now: Moment, assessment: Assessment) -> Bool {
  claim result == (old self).awaits_receipt()
  claim if result {
    @receipt() is some(issued)
      and issued.assessment == assessment
      and (old self).is_stated_by(issued)
  } else {
    identical(self, old self)
  }

  // Nothing on a first receipt is said to correct a document that came after it.
  claim if result and (old @docket).is_empty() and @receipt() is some(issued) {
    every line in issued.lines {
      line.original_arrived is not some(at) or any _, upload in @uploads {
        arrival_of(upload, line.slot()) is some(original)
          and original.at == at
          and original.rank() <= line.arrival.rank()
      }
    }
  }

  if not @lacks_receipt() { return false }

  var lines = List<ReceiptLine>()
  for part in @cover.parts { lines.push(@next_line(part) else return false) }
  @docket.push(:issued(Receipt { number, issued: now, lines, assessment }))
  true
}

// This also ends any returns.
pub fn Filing.decide(edit self, decision: Decision) {
  claim if succeeds {
    not @lacks_receipt() and every part: Label { @open_slot(part) is none }
  }

  if @docket.is_empty() { fail Refusal.no_receipt }
  @docket.push(:decided(decision))
}

pub fn Filing.return_part(edit self, part: Label, clerk: u32, at: Moment, reason: Label) {
  // It adds the return of the part as the latest receipt has it, and changes nothing else.
  spec was = old self
  claim succeeds
    == (was.cover.parts.has(part) and was.receipt() is not none and was.open_slot(part) is none)
  claim if succeeds {
    was.latest_line(part) is some(line)
      and @docket == was.docket + [:returned(Return { line, clerk, at, reason })]
      and @open_slot(part) == Slot { part, round: was.docket.size }
  } else {
    @docket == was.docket
  }

  claim @uploads == was.uploads and @stored == was.stored and @findings == was.findings

  if not @cover.parts.has(part) { fail Refusal.unlisted_part }
  line = @latest_line(part) else fail Refusal.nothing_to_return
  if @open_slot(part) is not none { fail Refusal.already_returned }
  @docket.push(:returned(Return { line, clerk, at, reason }))
}

// The receipt has the same times that a mark is made from.
pub spec fn Filing.is_stated_by(self, receipt: Receipt) -> Bool {
  receipt.lines.size == @cover.parts.size
    and every i, line in receipt.lines { line.part == @cover.parts[i] and @is_next_line(line) }
}

// A part that isn't out keeps its line. One that is gets a file that was sent in answer to its
// return, and was never returned for it.
spec fn Filing.is_next_line(self, line: ReceiptLine) -> Bool {
  @standing(line.part) == :accepted(line.arrival)
    and if @open_slot(line.part) is some(slot) {
      line.slot() == slot
        and not @was_returned(slot, line.arrival.sha256)
        and line.original_arrived == @original_of(slot, line.arrival)
    } else {
      @latest_line(line.part) == line
    }
}

// Returns the part's line on the next receipt, or none if it isn't ready for one.
fn Filing.next_line(self, part: Label) -> ReceiptLine? {
  claim if @cover.parts.has(part) { (result is not none) == (@standing(part) is :accepted(_)) }
  claim if result is some(line) { line.part == part and @is_next_line(line) }

  slot = @open_slot(part) else return @latest_line(part)
  :accepted(arrival) = @standing_in(slot) else return none
  ReceiptLine { part, arrival, original_arrived: @original_of(slot, arrival), round: slot.round }
}

// Returns when the returned or defective document that this one corrects arrived. A defective one
// that came later, while this one was lost, needed no correcting.
fn Filing.original_of(self, slot: Slot, arrival: Arrival) -> Moment? {
  if @return_for(slot) is some(returned) { return returned.line.arrival.at }
  original = (try @first_defective(slot)).arrival
  if original.rank() <= arrival.rank() { original.at } else { none }
}

// ## Reading the docket

// Returns the latest receipt.
pub fn Filing.receipt(self) -> read Receipt? {
  for entry in reverse @docket {
    if entry is :issued(receipt) { return receipt }
  }

  none
}

pub fn Filing.decisions(self) -> List<Decision> {
  @docket.filter_map(entry => if entry is :decided(made) { some(made) } else { none })
}

pub fn Filing.was_decided(self) -> Bool { @docket.any(entry => entry is :decided(_)) }

pub spec fn Filing.has_on_a_receipt(self, document: Arrival) -> Bool {
  any entry in @docket {
    entry is :issued(receipt) and any line in receipt.lines { line.arrival == document }
  }
}

// Returns none unless a receipt names this document.
pub fn Filing.receipted_document(self, sha256: Digest) -> Arrival? {
  claim if result is some(document) { document.sha256 == sha256 and @has_on_a_receipt(document) }

  for entry in @docket {
    :issued(receipt) = entry else continue
    if receipt.lines.first_where(line => line.arrival.sha256 == sha256) is some(line) {
      return line.arrival
    }
  }

  none
}

// The latest receipt or decision stands. Returns none until there's one, and while parts are out.
pub fn Filing.mark(self) -> Mark? {
  match try @docket.last() {
    :issued(receipt) => receipt.assessment.ground.mark
    :decided(decision) => if decision.ruling is :timely { :timely } else { :late }
    :returned(_) => none
  }
}

pub fn Filing.has_parts_out(self) -> Bool { @docket.last() is some(:returned(_)) }

// It has had no receipt yet, or needs a new one.
pub fn Filing.lacks_receipt(self) -> Bool { @docket.is_empty() or @has_parts_out() }

// A round lasts until the next receipt or decision.
fn Filing.is_open(self, round: Round) -> Bool {
  every i in round..@docket.size { @docket[i] is :returned(_) }
}

// Returns the slot that a file for this part would go to now, or none if it can't be replaced.
pub fn Filing.open_slot(self, part: Label) -> Slot? {
  claim if result is some(slot) {
    slot.part == part and @is_open(slot.round) and slot.round <= @docket.size
  }

  // Once there's a receipt, it's that of the part's latest return, unless that has ended.
  claim if result is some(slot) and not @docket.is_empty() { @return_for(slot)?.line.part == part }
  claim every round, entry in @docket {
    if entry is :returned(returned) and returned.line.part == part and @is_open(round) {
      result is some(slot) and slot.round >= round
    }
  }

  if @docket.is_empty() { return Slot { part } }
  for round, entry in reverse @docket {
    :returned(returned) = entry else break
    if returned.line.part == part { return Slot { part, round } }
  }

  none
}

pub fn Filing.current_slot(self, part: Label) -> Slot {
  @open_slot(part) else @latest_line(part)?.slot() else Slot { part }
}

// Returns the slot of each file that was returned for the part, and then its current one.
pub fn Filing.slots(self, part: Label) -> List<Slot> {
  claim result.last() == @current_slot(part)

  var slots = List<Slot>()
  for entry in @docket {
    if entry is :returned(returned) and returned.line.part == part {
      slots.push(returned.line.slot())
    }
  }

  slots + [@current_slot(part)]
}

// Returns none for a part as it was first sent.
pub fn Filing.return_for(self, slot: Slot) -> read Return? {
  :returned(returned) = try @docket.get(slot.round) else return none
  returned
}

fn Filing.latest_line(self, part: Label) -> ReceiptLine? {
  claim if result is some(line) { line.part == part }
  claim if @cover.parts.has(part) and not @docket.is_empty() { result is not none }

  (try @receipt()).line_for(part)
}

// Returns the document that a receipt gives for this slot.
fn Filing.settled_arrival(self, slot: Slot) -> Arrival? {
  claim if @is_open(slot.round) { result is none }
  claim if @latest_line(slot.part) is some(line) and line.round == slot.round {
    result == line.arrival
  }

  for i in reverse slot.round..@docket.size {
    :issued(receipt) = @docket[i] else continue
    line = receipt.line_for(slot.part) else continue
    if line.round == slot.round { return line.arrival }
  }

  none
}

// Whether these bytes had been returned for the part by the time that this slot opened.
fn Filing.was_returned(self, slot: Slot, sha256: Digest) -> Bool {
  @docket.first_items(slot.round + 1).any(entry => entry.returns_file(slot.part, sha256))
}
