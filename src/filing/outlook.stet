// Makes up the evidence that "If completed now" is judged by.
part of filing

// Returns a copy with the evidence that there would be if the running uploads ended now, and each
// part that's still wanted were sent at once. It's only for judging, and is never saved.
pub fn Filing.if_sent_now(
  self,
  running: Map<Text, Upload>,
  vouches_before: Size,
  now: Moment,
) -> Filing {
  var supposed = copy self
  for id, upload in running {
    progress = if upload.progress is :under_way { :broke_off(now, 0) } else { upload.progress }
    supposed.suppose(id, Upload { ..upload, progress })
  }

  // Nobody knows a missing file's bytes, so its upload has no ending. It's judged as arriving now.
  for part in @cover.parts {
    if @standing(part) is :accepted(_) { continue }
    round = @current_slot(part).round
    begun = Upload { part, began: now, progress: :under_way, vouches_before, round }
    supposed.suppose("supposed {part}", begun)
  }

  supposed
}

fn Filing.suppose(edit self, id: Str, upload: Upload) {
  is_open_ended = @uploads.get(id) is not some(begun) or continues(begun, upload)
  if is_open_ended and @open_slot(upload.part) == upload.slot() { @uploads[id] = upload }
}
