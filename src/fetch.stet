// The reader's side: copies the documents on a receipt into a new folder.
import codec
import error
import file_details
import io
import sha256 { Sha256 }
import ./client
import ./filing { Receipt, ReceiptLine }
import ./protocol { DocumentName, FilingName, Status }
import ./refusal { Refusal }

// `written` has the files' names, and `problems` says why any document was left out.
pub data Outcome { written: List<Text> = [], problems: List<Text> = [] }

// With no number, it fetches the latest receipt.
pub fn fetch(socket: Path, filing: FilingName, number: Int?, to: Path) -> Outcome {
  // It replaces no file, and only removes a draft that it has just made.
  claim never uses files except [
    files.read,
    file_details.make_folder,
    io.Folder.open_to_edit,
    io.Folder.stage_with,
    io.Folder.rename_new,
    io.Folder.remove,
  ]

  claim before io.Folder.remove(_, removed, _) { last io.Folder.stage_with(at: removed) returned _ }

  receipt = find_receipt(client.show(socket, filing), number) else fail Refusal.no_such_receipt
  file_details.make_folder(to, 0o700)
  folder = io.Folder.open_to_edit(to)

  var outcome = Outcome {}
  for line in receipt.lines {
    name = file_name(line, receipt.lines)
    if outcome.written.has(name) { continue }
    save(socket, DocumentName { filing, sha256: line.arrival.sha256 }, folder, name) catch e {
      outcome.problems.push("{line.part}: {e}")
      continue
    }

    outcome.written.push(name)
  }

  outcome
}

fn find_receipt(status: Status, number: Int?) -> Receipt? {
  for entry in reverse status.docket {
    if entry is :issued(receipt) and (number is none or number == receipt.number) { return receipt }
  }

  none
}

// Once any file has to be named for its digest, a part that's named like one gives way too.
fn file_name(line: ReceiptLine, lines: [ReceiptLine]) -> Text {
  may_clash = lines.any(other => not can_name_a_file(other.part))
    and lines.any(other => other.arrival.sha256 == line.part)
  if can_name_a_file(line.part) and not may_clash { line.part } else { line.arrival.sha256 }
}

fn can_name_a_file(name: Str) -> Bool { not name.contains("/") and name != "." and name != ".." }

// The file only appears once all of it has come, and has matched its digest. A filer chooses the
// other names in the folder, so its draft has one that they can't guess.
fn save(socket: Path, document: DocumentName, folder: io.Folder, name: Str) {
  draft: Text = ".{codec.hex(Random.bytes(16))}.draft"
  folder.stage_with(name, at: draft, fill: add => {
    var hash = Sha256.new()
    client.fetch(socket, document, chunk => {
      hash.add(chunk)
      add(chunk)
    })

    if codec.hex(hash.digest()) != document.sha256 {
      fail error.other("the intake's copy is damaged, and doesn't match its SHA-256")
    }
  })

  folder.rename_new(draft, name) catch e {
    folder.remove(draft)
    fail e
  }
}

// Two different documents are never given one name.
pub proof fn names_never_clash(lines: [ReceiptLine], a: ReceiptLine, b: ReceiptLine) {
  require lines.has(a), lines.has(b), a.part != b.part
  claim if file_name(a, lines) == file_name(b, lines) { a.arrival.sha256 == b.arrival.sha256 }
}
