// The documents on disk. An upload is written to incoming/, or to intake-incoming/ if that can't be
// used. It's then moved to documents/, where its name is its digest. The court may have files of
// its own in all three.
import codec
import io
import sha256 { Sha256 }
import tasks
import ./defects { Defect }
import ./filing { Arrival, Digest, Label }

pub type Folder { data: Path, incoming: Path }

// This names an upload's file, as it has in every version.
pub type UploadId = Text where it.size == 32 and it.bytes.all(c => c is '0'..='9' | 'a'..='f')

pub fn new_upload_id() -> UploadId { codec.hex(Random.bytes(16)) }

// Call this while no upload is under way.
pub fn open(data: Path) -> Folder {
  io.make_folders("{data}/documents")
  usual: Path = "{data}/incoming"
  spare: Path = "{data}/intake-incoming"
  if io.stat_no_follow(spare)?.kind is some(:folder) { clear_uploads(spare) }

  {
    io.make_folders(usual)
    clear_uploads(usual)
    write_trial_file(usual)
  } catch io.Error { reason: :exists | :missing | :not_folder | :denied, .. } {
    Log.line("uploads go to {spare.display()}, since {usual.display()} can't take them")
    io.make_folders(spare)
    return Folder { data, incoming: spare }
  }

  Folder { data, incoming: usual }
}

// Fails unless the intake may write in the folder. A full disk doesn't stop a start.
fn write_trial_file(incoming: Path) {
  trial = new_upload_id()
  _ = io.create_new("{incoming}/{trial}", none) catch io.Error { reason: :full, .. } { return }
  discard(incoming, trial)
}

fn clear_uploads(incoming: Path) {
  for entry in io.list(incoming) {
    if entry.stat.kind is :file and UploadId.of(entry.name) is some(id) { discard(incoming, id) }
  }
}

fn Folder.path_of(self, digest: Digest) -> Path { "{@data}/documents/{digest}" }

// A document that's being received. If the disk fails, it goes on counting and hashing, since the
// evidence of its arrival can be saved without it.
pub unique type Incoming {
  folder: Path,
  id: UploadId,
  spool: Spool,
  hash: Sha256 = Sha256.new(),
  pub readonly size: Size = 0,
} cleanup discard(folder, id)

type Spool = writing(io.File) | failed(io.Error)

pub fn Folder.begin(self, id: UploadId) -> Incoming {
  spool = Spool.writing(io.create_new("{@incoming}/{id}", none)) catch e { Spool.failed(e) }
  Incoming { folder: @incoming, id, spool }
}

pub fn Incoming.add(edit self, chunk: [u8]) {
  @hash.add(chunk)
  @size += chunk.size
  :writing(file) = @spool else return
  file.add(chunk) catch e {
    @spool = :failed(e)
    discard(@folder, @id)  // On a full disk, the evidence needs the room.
  }
}

pub fn Incoming.digest(self) -> Digest { codec.hex(@hash.digest()) }

// Makes the document's bytes and its name durable, and returns its digest.
pub fn Folder.keep(self, incoming: Incoming) -> Digest {
  claim if succeeds { io.File.sync returned _ and io.rename(_, _, true) returned _ }
  claim before io.rename(_, _, _) { io.File.sync returned _ }

  match incoming.spool {
    :writing(file) => file.sync()
    :failed(e) => fail e
  }

  digest = incoming.digest()
  io.rename("{incoming.folder}/{incoming.id}", @path_of(digest))
  digest
}

// Damage is the intake's fault, and a defect is the filer's.
pub type Inspection = damaged | intact(Defect?)

// Reads a stored document back.
pub fn Folder.inspect(self, part: Label, digest: Digest) -> Inspection {
  file = io.open(@path_of(digest)) catch io.Error { reason: :missing, .. } { return :damaged }
  if digest_of(file) != digest { return :damaged }

  size = file.size()
  end_size = min(size, defects.end_bytes)
  head = file.read_exact(0, end_size) else return :damaged
  tail = file.read_exact(size - end_size, end_size) else return :damaged
  :intact(defects.find(part, head, tail))
}

// Whether there's a file of this document's size. Its bytes aren't read.
pub fn Folder.has(self, document: Arrival) -> Bool {
  io.stat(@path_of(document.sha256))?.size == document.size
}

pub fn Folder.read<E>(self, digest: Digest, add: fn([u8]) fails E | io.Error) {
  read_in_turns(io.open(@path_of(digest)), add)
}

pub fn digest_of(file: io.File) -> Digest {
  var hash = Sha256.new()
  read_in_turns(file, chunk => hash.add(chunk))
  codec.hex(hash.digest())
}

// Uploads and heartbeats go on meanwhile.
fn read_in_turns<E>(file: io.File, add: fn([u8]) fails E | io.Error) {
  file.read_with(chunk => {
    add(chunk)
    if not tasks.yield_now() { fail file.error(:canceled) }
  })
}

fn discard(incoming: Path, id: UploadId) {
  io.remove("{incoming}/{id}", durable: false) catch e {
    Log.line("left for the next start to remove: {e}")
  }
}
