// The uploads that this run is still receiving or saving. In the store, one of those looks just
// like one that a crash cut short, or isn't there yet.
import ./filing { FilingId, Progress, Upload }

pub shared port Running = Uploads { add, note_ending, remove, has_upload_to, uploads_to }

pub type Uploads { by_filing: Map<FilingId, Map<Text, Upload>> = Map() }

pub fn none_yet() -> Uploads { Uploads {} }

// An upload is running until this is dropped.
pub unique type RunningUpload { id: FilingId, upload_id: Text }
  cleanup Running.remove(id, upload_id)

pub fn Uploads.add(edit self, id: FilingId, upload_id: Str, begun: Upload) -> RunningUpload {
  @by_filing.get_or_insert(id, Map()).put(upload_id, begun)
  RunningUpload { id, upload_id }
}

pub fn Uploads.note_ending(edit self, id: FilingId, upload_id: Str, progress: Progress) {
  edit uploads = @by_filing.get(id) else return
  if edit uploads.get(upload_id) is some(upload) { upload.progress = progress }
}

pub fn Uploads.remove(edit self, id: FilingId, upload_id: Str) {
  edit uploads = @by_filing.get(id) else return
  uploads.swap_remove(upload_id)
  if uploads.is_empty() { @by_filing.swap_remove(id) }
}

pub fn Uploads.has_upload_to(self, id: FilingId) -> Bool { @by_filing.has(id) }

pub fn Uploads.uploads_to(self, id: FilingId) -> Map<Text, Upload> { @by_filing.get(id) else Map() }
