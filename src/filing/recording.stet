// Records a filing's uploads, and what became of their documents.
part of filing

// Returns the turn number for an upload whose last byte has just been read.
pub fn Filing.next_turn(self) -> Int {
  claim result > 0 and every _, upload in @uploads {
    if upload.progress is :arrived(saved) { saved.turn.number < result }
  }

  var latest = 0
  for _, upload in @uploads {
    if upload.progress is :arrived(saved) { latest = max(latest, saved.turn.number) }
  }

  latest + 1
}

// It's safe to repeat this, as after a save whose outcome isn't known.
pub fn Filing.record(edit self, id: Str, upload: Upload) {
  require @uploads.get(id) is not some(begun) or @has_ended(id) or continues(begun, upload)
  claim if succeeds and not (old self).has_ended(id) { @uploads.get(id) == upload }

  // Until they're on a receipt, bytes that the intake has lost can always be sent again.
  spec was = old self
  claim if was.open_slot(upload.part) == upload.slot()
      and was.cover.parts.has(upload.part)
      and upload.progress is :arrived(again)
      and not was.stored.has((upload.round, again.sha256))
      and any _, earlier in was.uploads {
        was.counted_arrival(earlier, upload.slot())?.sha256 == again.sha256
      } {
    succeeds
  }

  if not @cover.parts.has(upload.part) { fail Refusal.unlisted_part }
  if @has_ended(id) { return }
  if @open_slot(upload.part) != upload.slot() { fail Refusal.has_receipt }
  if @uploads.size >= max_uploads and not @uploads.has(id) and not @makes_good_a_loss(upload) {
    fail Refusal.too_many_uploads
  }

  @uploads[id] = upload
}

pub fn Filing.note_stored(edit self, sha256: Digest, round: Round) { @stored.add((round, sha256)) }

// A decision may have ended the round while the checks were running.
pub fn Filing.note_lost(edit self, sha256: Digest, round: Round) {
  if @is_open(round) { @stored.swap_remove((round, sha256)) }
}

// The first finding stands, since a correction period runs from it.
pub fn Filing.note_finding(edit self, slot: Slot, sha256: Digest, finding: Finding) {
  if not @findings.has((slot, sha256)) { @findings[(slot, sha256)] = finding }
}

// The same bytes have arrived for this slot before, and the intake doesn't have them.
fn Filing.makes_good_a_loss(self, upload: Upload) -> Bool {
  upload.progress is :arrived(again)
    and not @stored.has((upload.round, again.sha256))
    and @arrivals(upload.slot()).any(earlier => earlier.sha256 == again.sha256)
}

fn Filing.has_ended(self, id: Str) -> Bool {
  @uploads.get(id) is some(upload) and upload.progress is not :under_way
}
