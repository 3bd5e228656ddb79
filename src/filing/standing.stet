// Works out how far each part has got, from its uploads and what the checks found.
part of filing

pub fn Filing.standing(self, part: Label) -> Standing { @standing_in(@current_slot(part)) }

// The earliest stored document with no known defect fills the slot. So a later upload can correct
// it but can't displace it, however long the checks take.
pub fn Filing.standing_in(self, slot: Slot) -> Standing {
  claim if result is :accepted(arrival) { @is_sound(slot, arrival.sha256) }
  claim if result is :not_stored(arrival)
      | :checking(arrival)
      | :defective(arrival, _)
      | :accepted(arrival) {
    is_first_arrival(@uploads, slot, arrival)
  }

  claim if @settled_arrival(slot) is some(arrival) { result == :accepted(arrival) }
  claim if @is_open(slot.round) and result is :accepted(arrival) {
    not @was_returned(slot, arrival.sha256)
  }

  claim if @is_open(slot.round) {
    every _, upload in @uploads {
      if @counted_arrival(upload, slot) is some(other)
          and @stored.has((slot.round, other.sha256))
          and not @is_defective(upload) {
        result is :checking(arrival) | :accepted(arrival)
          and (arrival.rank() <= other.rank() or @came_after_accepted(slot, other.sha256))
      }
    }
  }

  // Once a document is accepted, bytes that came after it aren't even checked.
  claim if result is :checking(arrival) { not @came_after_accepted(slot, arrival.sha256) }

  // An earlier document may still be stored after the receipt, and that's too late for it.
  if @settled_arrival(slot) is some(arrival) { return :accepted(arrival) }

  arrivals = @arrivals(slot)
  if arrivals.find_where(arrival => @is_sound(slot, arrival.sha256)) is some(place) {
    sound = arrivals[place]
    rival = arrivals[..place].first_where(earlier => @may_displace(slot, earlier, sound))
    return if rival is some(earlier) { :checking(earlier) } else { :accepted(sound) }
  }

  if arrivals.first_where(arrival => @awaits_check(slot, arrival)) is some(next) {
    return :checking(next)
  }

  // No file can fill the slot, so the latest one says why.
  if arrivals.last() is some(last) {
    latest = first_of_same(arrivals, last)
    defect = @finding(slot, latest)?.defect
    return if defect is some(found) { :defective(latest, found) } else { :not_stored(latest) }
  }

  if @return_for(slot) is some(returned) { :returned(returned.line.arrival) } else { :missing }
}

fn Filing.awaits_check(self, slot: Slot, arrival: Arrival) -> Bool {
  @stored.has((slot.round, arrival.sha256)) and @finding(slot, arrival) is none
}

// An earlier document is still checked, unless its bytes came again after the sound one. So a lost
// one that's sent again can't displace one that was accepted meanwhile.
fn Filing.may_displace(self, slot: Slot, earlier: Arrival, sound: Arrival) -> Bool {
  @awaits_check(slot, earlier) and not @came_after(sound, slot.round, earlier.sha256)
}

spec fn Filing.came_after_accepted(self, slot: Slot, sha256: Digest) -> Bool {
  any _, upload in @uploads {
    @counted_arrival(upload, slot) is some(kept)
      and @is_sound(slot, kept.sha256)
      and @came_after(kept, slot.round, sha256)
  }
}

// Whether these bytes were sent after that arrival. Sending them for any part stores them.
fn Filing.came_after(self, earlier: Arrival, round: Round, sha256: Digest) -> Bool {
  any _, upload in @uploads {
    upload.round == round
      and upload.progress is :arrived(later)
      and later.sha256 == sha256
      and earlier.rank() < later.rank()
  }
}

pub fn Filing.first_defective(self, slot: Slot) -> DefectiveFile? {
  claim every _, upload in @uploads {
    if @counted_arrival(upload, slot) is some(other) and @is_defective(upload) {
      result is some(first) and first.arrival.rank() <= other.rank()
    }
  }

  claim if result is some(first) {
    any _, upload in @uploads {
      @counted_arrival(upload, slot) == first.arrival
        and @is_defective(upload)
        and @finding(slot, first.arrival)?.at == first.found
    }
  }

  for arrival in @arrivals(slot) {
    if @finding(slot, arrival) is some(finding) and finding.defect is not none {
      return DefectiveFile { arrival, found: finding.at }
    }
  }

  none
}

// A file that was returned counts for nothing if it's sent again.
pub fn Filing.counts_for(self, upload: Upload, slot: Slot) -> Bool {
  upload.round == slot.round
    and upload.part == slot.part
    and not (upload.progress is :arrived(arrival) and @was_returned(slot, arrival.sha256))
}

spec fn Filing.counted_arrival(self, upload: Upload, slot: Slot) -> Arrival? {
  if @counts_for(upload, slot) { arrival_of(upload, slot) } else { none }
}

pub fn Filing.is_defective(self, upload: Upload) -> Bool {
  upload.progress is :arrived(arrival) and @finding(upload.slot(), arrival)?.defect is not none
}

fn Filing.finding(self, slot: Slot, arrival: Arrival) -> Finding? {
  @findings.get((slot, arrival.sha256))
}

pub fn Filing.awaits_receipt(self) -> Bool {
  @lacks_receipt() and @cover.parts.all(part => @standing(part) is :accepted(_))
}

pub fn Filing.has_work(self) -> Bool {
  @awaits_receipt() or @cover.parts.any(part => @standing(part) is :checking(_))
}

fn Filing.is_sound(self, slot: Slot, sha256: Digest) -> Bool {
  @stored.has((slot.round, sha256))
    and @findings.get((slot, sha256)) is some(finding)
    and finding.defect is none
}

// Returns the arrivals that count for the slot, earliest first.
fn Filing.arrivals(self, slot: Slot) -> List<Arrival> {
  claim every arrival in result {
    any _, upload in @uploads { @counted_arrival(upload, slot) == arrival }
  }

  claim every _, upload in @uploads {
    if @counted_arrival(upload, slot) is some(arrival) { result.has(arrival) }
  }

  claim every i in 0..result.size {
    every j in i..result.size { result[i].rank() <= result[j].rank() }
  }

  var arrivals = List<Arrival>()
  for _, upload in @uploads {
    if @counts_for(upload, slot) and upload.progress is :arrived(arrival) { arrivals.push(arrival) }
  }

  arrivals.sort_by(arrival => arrival.rank())
  arrivals
}

fn first_of_same(arrivals: [Arrival], one: Arrival) -> Arrival {
  arrivals.first_where(arrival => arrival.sha256 == one.sha256) else panic("it's one of them")
}
