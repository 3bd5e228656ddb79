// Receives one part. The order is what keeps its time: read the clock at the last byte, save that
// evidence, and only then wait for the document to reach the disk.
import error
import tasks
import server/listener
import server/rules
import server/saved_state { Database }
import ./checker
import ./documents { Folder, Incoming }
import ./filing { Arrival, Cover, Digest, Filing, FilingId, Progress, Round, Turn, Upload }
import ./protocol { PartHeader }
import ./refusal { Refusal }
import ./running { Running }
import ./state { State, database }

const chunk_bytes = 64 << 10

// How long evidence is held in memory while the store refuses it.
const patience = 30s

pub fn receive(
  edit connection: listener.Connection,
  folder: Folder,
  filer: u32,
  header: PartHeader,
) -> Arrival {
  // A document is synced, and so can be checked, only once its arrival is saved.
  claim before Folder.keep(_, _) {
    any save_upload(_, _, _, upload) returned _ { upload.progress is :arrived(_) }
  }

  // A document only counts as stored once it's durable.
  claim before save_stored(_, noted, _) { last Folder.keep(_, _) returned kept and kept == noted }

  // The filer is only told of an arrival that's saved, for a document that's stored.
  claim if succeeds {
    save_stored returned _
      and any save_upload(_, _, _, upload) returned _ { upload.progress == :arrived(result) }
  }

  id: FilingId = (filer, header.reference)
  upload_id = documents.new_upload_id()
  begun = Upload {
    part: header.part,
    began: Clock.now(),
    progress: :under_way,
    vouches_before: database.state().vouch_count(),
    round: database.state().current_round(id, header.part),
  }

  _running = Running.add(id, upload_id, begun)
  var incoming = folder.begin(upload_id)

  // The beginning is saved on the side, so that a slow disk doesn't hold up the last byte.
  progress = tasks.cancel_when(
    () => read_body(edit connection, edit incoming, id, header.size),
    () => {
      // The next save reports any failure.
      save_upload(id, header.cover, upload_id, begun) catch _ {}
      _ = tasks.sleep(forever)
    },
  )

  Running.note_ending(id, upload_id, progress)

  // This has already happened, so a shutdown doesn't cancel saving it.
  tasks.uncanceled(patience, () => {
    save_upload(id, header.cover, upload_id, Upload { ..begun, progress })
  }) catch error.Error(e) {
    Log.line("the record of an upload wasn't saved: {e}")
    fail Refusal.not_saved
  }

  :arrived(arrival) = progress else fail Refusal.cut_short
  digest = folder.keep(incoming) catch e {
    Log.line("a document wasn't stored: {e}")
    fail Refusal.not_stored
  }

  save_stored(id, digest, begun.round)
  checker.wake()
  arrival
}

fn read_body(
  edit connection: listener.Connection,
  edit incoming: Incoming,
  id: FilingId,
  size: Size,
) -> Progress {
  var last_read = Clock.now()
  while incoming.size < size {
    chunk = connection.read_some(min(size - incoming.size, chunk_bytes)) catch reason {
      by_filer = reason is :closed | :idle | :aborted and not listener.is_stopping()
      return if by_filer { :broke_off(Clock.now(), incoming.size) } else { :under_way }
    }

    last_read = Clock.now()
    incoming.add(chunk)
  }

  // Nothing has waited since the last byte, so no other upload has come between.
  turn = Turn { number: database.state().next_turn(id), steady_micros: Clock.monotonic_micros() }
  :arrived(Arrival { at: last_read, size, sha256: incoming.digest(), turn })
}

// Tries until the task is canceled or runs out of time.
fn save_upload(id: FilingId, cover: Cover, upload_id: Str, upload: Upload) {
  claim before State.record_upload(_, filed, _, key, saved) {
    filed == id and key == upload_id and saved == upload
  }

  claim if succeeds {
    Database.change returned _ and State.record_upload returned _
  }

  loop {
    return database.change(rules.no_caller(), (state, tx) => {
      tx.allow_when_full()
      state.record_upload(id, cover, upload_id, upload)
    }) catch error.Error(e) {
      if tasks.sleep(200ms) is :woke { continue }
      fail e
    }
  }
}

fn save_stored(id: FilingId, digest: Digest, round: Round) {
  claim before Filing.note_stored(_, noted, noted_round) {
    noted == digest and noted_round == round
  }

  claim if succeeds { Database.change returned _ and Filing.note_stored returned _ }

  database.change(rules.no_caller(), (state, tx) => {
    tx.allow_when_full()
    state.edit_filing(id, (edit filing) => filing.note_stored(digest, round))
  }) catch error.Error(e) {
    Log.line("a stored document wasn't recorded: {e}")
    fail Refusal.not_stored
  }
}
