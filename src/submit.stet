// The filer's side: sends whichever parts the intake doesn't have yet.
import cli
import error
import io
import tasks
import ./client
import ./documents
import ./filing { Cover, Digest, Label, Reference }
import ./protocol { FilingName, PartHeader, PartSize, Status }
import ./refusal { Refusal }

// How long to wait for the checks. They go on without the filer, and can't change an arrival time.
const patience = 1m

// `problems` says why the intake doesn't hold some of the files as they are now.
pub data Outcome { status: Status?, problems: List<Text> }

type Offer = taken(Digest) | failed(Text)

// It's safe to run this again after any failure.
pub fn submit(socket: Path, reference: Reference, deadline: Label, files: [cli.File]) -> Outcome {
  cover = cover_for(deadline, files)
  name = FilingName { reference }
  earlier = find(socket, name)
  if earlier is some(status) and status.cover() != cover { fail Refusal.other_cover }

  // The parts go side by side, so that none waits for the intake to store another.
  offers = tasks.map_index(files.size, i => {
    Offer.taken(offer(socket, reference, cover, cover.parts[i], files[i].path(), earlier)) catch e {
      Offer.failed("{e}")
    }
  })

  status = wait_for_checks(socket, name)
  var problems = List<Text>()
  for i, part in cover.parts {
    match offers[i] {
      :failed(reason) => problems.push("{part}: {reason}")
      :taken(digest) => if status?.parts[i].standing is some(:accepted(kept))
          and kept.sha256 != digest {
        problems.push("{part}: an earlier file was accepted for this part, and can't be replaced")
      } else if status?.parts[i].standing is not some(:accepted(_))
          and was_returned(status, part, digest) {
        problems.push("{part}: a clerk returned this file, so its replacement has to differ")
      }
    }
  }

  Outcome { status, problems }
}

fn wait_for_checks(socket: Path, name: FilingName) -> Status? {
  start = Clock.monotonic()
  loop {
    status = try find(socket, name)
    if status.stage is not :processing or Clock.monotonic() - start > patience { return status }
    if tasks.sleep(200ms) is not :woke { return status }
  }
}

// A part is named after its file.
fn cover_for(deadline: Label, files: [cli.File]) -> Cover {
  var parts = List<Label>()
  for file in files {
    (whole, after_slash) = file.text().cut_last('/')
    part = Label.of(after_slash else whole) else fail error.other("{file} can't name a part")
    if parts.has(part) { fail error.other("two parts are named {part}") }
    parts.push(part)
  }

  Cover { deadline, parts }
}

fn find(socket: Path, name: FilingName) -> Status? {
  some(client.show(socket, name)) catch Refusal.no_such_filing { none }
}

fn was_returned(status: Status?, part: Label, digest: Digest) -> Bool {
  status is some(found) and found.docket.any(entry => entry.returns_file(part, digest))
}

// Sends the file unless that would change nothing, and returns its digest.
fn offer(
  socket: Path,
  reference: Reference,
  cover: Cover,
  part: Label,
  path: Path,
  earlier: Status?,
) -> Digest {
  file = open_plain_file(path)
  if digest_if_needless(file, part, earlier) is some(digest) { return digest }
  send(socket, reference, cover, part, file) catch Refusal.has_receipt {
    documents.digest_of(file)  // Another run got there first, perhaps with the same file.
  }
}

fn open_plain_file(path: Path) -> io.File {
  file = io.open(path)
  kind = file.stat().kind
  if kind is :folder { fail error.other("it's a folder") }
  if kind is not :file { fail file.error(:not_file) }
  file
}

// Returns none if the file has to be sent. It's only read if the intake holds one for this part.
fn digest_if_needless(file: io.File, part: Label, earlier: Status?) -> Digest? {
  standing = try earlier?.parts.first_where(each => each.name == part)?.standing
  held = match standing {
    :missing | :not_stored(_) => return none
    :returned(arrival) | :checking(arrival) | :defective(arrival, _) | :accepted(arrival) => arrival
  }

  digest = documents.digest_of(file)
  is_needless =
    digest == held.sha256 or standing is :accepted(_) or was_returned(earlier, part, digest)
  if is_needless { digest } else { none }
}

fn send(socket: Path, reference: Reference, cover: Cover, part: Label, file: io.File) -> Digest {
  measured = file.stat()
  size = PartSize.of(measured.size) else fail error.other("a part can be at most 1 GiB")
  client.send_part(socket, PartHeader { reference, cover, part, size }, file, measured).sha256
}
