// Each folder in old_store/ is a store that an earlier version wrote in a scene, and the text file
// of the same name is what that version printed of it.
// - marks has each kind of mark, from before busy_seconds and vouches.
// - excused is from just before moved due times were shown.
// - set_back is from when a clock that was set back could reorder a part's files.
import server/scenarios { move_clock, wait, write_file }
import ./helpers/scene { intake, start_intake, with_machine }

with scenarios

const marks_files = embed "old_store/marks/"
const marks: [u8] = embed "old_store/marks.txt"
const excused_files = embed "old_store/excused/"
const excused: [u8] = embed "old_store/excused.txt"
const set_back_files = embed "old_store/set_back/"
const set_back: [u8] = embed "old_store/set_back.txt"

// Starts the intake on that store, on a machine that booted after the store's last heartbeat.
fn with_store(store: [(Str, [u8])], story: fn()) {
  with_machine(() => {
    write_file(scene.boot_id, "second boot\n")
    move_clock(1h)
    for (name, contents) in store { write_file("data/store/{name}", contents) }
    start_intake()
    story()
  })
}

test "an old store opens, and its receipts read as they did" {
  with_store(marks_files, () => {
    names = ["timely", "unlisted", "corrected", "late", "doubtful"]
    expect names.map(name => intake("show {name}").stdout).join("").bytes == marks

    write_file("brief", "hello")
    write_file("photo", "hello")
    expect intake("file open --deadline answer brief photo").stdout.contains("\nReceipt 6,")
  })
}

test "an old receipt keeps its due time, though an outage had moved it" {
  with_store(excused_files, () => {
    expect intake("show excused").stdout.bytes == excused

    write_file("brief", "hello")
    expect intake("file new --deadline answer brief").stdout
      .contains("Due: 2027-03-03 09:02:00.000 GMT (moved by an outage from 2027-03-01 09:02:00.000")
  })
}

test "old receipts stay as they are, though a change of the clock had reordered their files" {
  with_store(set_back_files, () => {
    names = ["retimed", "displaced", "corrected"]
    expect names.map(name => intake("show {name}").stdout).join("").bytes == set_back
  })
}

test "a file in an old store is earlier than any that's sent now, whatever the clock reads" {
  with_store(set_back_files, () => {
    arrived = copy intake("show open").stdout.lines()[3]
    expect arrived.starts_with("    arrived 2027-03-01 09:00:")

    move_clock(-2h)
    write_file("brief", "hello")
    write_file("photo", "hello")
    expect intake("file open --deadline answer brief photo").stdout.lines()[3] == arrived
  })
}

test "an old filing can be fetched, returned and corrected" {
  (name, deadline, mark) = each(
    ("timely", "answer", "timely (a defect was corrected within the correction period)"),
    ("unlisted", "motion", "needs a clerk's decision (a clerk decided an earlier receipt)"),
  )
  with_store(marks_files, () => {
    scene.appoint_clerks([0])
    write_file("data/documents/{scene.digest("hello")}", "hello")
    expect intake("fetch {name} --to out").exit_code == 0
    expect scene.files_in("out") == [("brief", "hello")]

    before = intake("show {name}").stdout
    expect intake("return 0/{name} brief --reason unsigned").exit_code == 0
    write_file("brief", "signed")
    corrected = intake("file {name} --deadline {deadline} brief")
    expect corrected.exit_code == 0 and corrected.stdout.starts_with(before)
    expect corrected.stdout.ends_with("Marked: {mark}\n")

    scene.crash_for(1s)
    expect intake("show {name}") == corrected
  })
}
