// The uploads that this run is still receiving or saving. In the store, one of those looks just
// like one that a crash cut short.
import ./filing { FilingId }

pub shared port Running = Uploads { add, remove, has_upload_to }

pub type Uploads { by_filing: Map<FilingId, Set<Text>> = Map() }

pub fn none_yet() -> Uploads { Uploads {} }

// An upload is running until this is dropped.
pub unique type Entry { id: FilingId, upload_id: Text } cleanup Running.remove(id, upload_id)

pub fn Uploads.add(edit self, id: FilingId, upload_id: Str) -> Entry {
  @by_filing.get_or_insert(id, Set()).add(upload_id)
  Entry { id, upload_id }
}

pub fn Uploads.remove(edit self, id: FilingId, upload_id: Str) {
  edit upload_ids = @by_filing.get(id) else return
  upload_ids.swap_remove(upload_id)
  if upload_ids.is_empty() { @by_filing.swap_remove(id) }
}

pub fn Uploads.has_upload_to(self, id: FilingId) -> Bool { @by_filing.has(id) }
