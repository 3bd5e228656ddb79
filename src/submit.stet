// The filer's side: sends whichever parts the intake doesn't have yet.
import cli
import codec
import error
import io
import sha256 { Sha256 }
import tasks
import ./client
import ./filing { Cover, Digest, Label, Reference, Standing }
import ./protocol { FilingName, PartHeader, PartSize, Status }
import ./refusal { Refusal }

// `problems` says why the intake doesn't hold some of the files as they are now.
pub data Outcome { status: Status?, problems: List<Text> }

// It's safe to run this again after any failure.
pub fn submit(socket: Path, reference: Reference, deadline: Label, files: [cli.File]) -> Outcome {
  cover = cover_for(deadline, files)
  name = FilingName { reference }
  earlier = find(socket, name)
  if earlier is some(status) and status.cover() != cover { fail Refusal.other_cover }

  // The parts go side by side, so that none waits for the intake to store another.
  results = tasks.map_index(files.size, i => {
    part = cover.parts[i]
    standing = earlier?.parts[i].standing else Standing.missing
    send_if_needed(socket, reference, cover, part, files[i].path(), standing) catch e {
      return some(Text("{part}: {e}"))
    }

    none
  })

  Outcome { status: find(socket, name), problems: results.filter_map(problem => problem) }
}

// A part is named after its file.
fn cover_for(deadline: Label, files: [cli.File]) -> Cover {
  var parts = List<Label>()
  for file in files {
    (whole, after_slash) = file.text().cut_last('/')
    part = Label.of(after_slash else whole) else fail error.other("{file} can't name a part")
    if parts.has(part) { fail error.other("two parts are named {part}") }
    parts.push(part)
  }

  Cover { deadline, parts }
}

fn find(socket: Path, name: FilingName) -> Status? {
  some(client.show(socket, name)) catch Refusal.no_such_filing { none }
}

fn send_if_needed(
  socket: Path,
  reference: Reference,
  cover: Cover,
  part: Label,
  path: Path,
  standing: Standing,
) {
  file = io.open(path)
  if file.stat().kind is not :file { fail file.error(:not_file) }
  if standing is :stored(arrival) {
    if digest_of(file) == arrival.sha256 { return }
    fail error.other("the intake already has another file for this part")
  }

  size = PartSize.of(file.size()) else fail error.other("a part can be at most 1 GiB")
  _ = client.send_part(socket, PartHeader { reference, cover, part, size }, file)
}

fn digest_of(file: io.File) -> Digest {
  var hash = Sha256.new()
  file.read_with(chunk => {
    hash.add(chunk)
    _ = tasks.yield_now()  // Other parts may be on their way.
  })

  codec.hex(hash.digest())
}
