// Stories in which the data folder has files that the intake didn't make.
import file_details
import io
import server/scenarios { checkpoint, main_host, read_file, remove_file, wait, write_file }
import ./helpers/scene { begin_upload, crash_for, files_in, intake, start_intake, with_machine }

with scenarios

fn take_a_filing() {
  write_file("brief", "hello")
  expect intake("file first --deadline answer brief").exit_code == 0
}

fn crash_during_an_upload() {
  _connection = begin_upload("brief", 100, "half of a brief")
  wait(1s)
  expect scenarios.count_files_containing("half of a brief") == 1
  crash_for(1s)
  expect scenarios.count_files_containing("half of a brief") == 0
}

test "a start leaves the court's files in incoming, and clears its own away" {
  theirs: List<(Text, Text)> = [("2026/scan.pdf", "a scan"), ("motion.pdf", "a motion")]
  with_machine(() => {
    for (name, contents) in theirs { write_file("data/incoming/{name}", contents) }
    start_intake()
    take_a_filing()
    expect files_in("data/incoming") == theirs
    crash_during_an_upload()
    expect files_in("data/incoming") == theirs
  })
}

const upload_name: Str = "0123456789abcdef0123456789abcdef"

test "an earlier version's unfinished upload is cleared away" {
  with_machine(() => {
    write_file("data/incoming/{upload_name}", "half of a brief")
    start_intake()
    expect files_in("data/incoming").is_empty()
  })
}

table Place      | path: Str {
  top            | "data"
  incoming       | "data/incoming"
  below_incoming | "data/incoming/2026"
  lookalike      | "data/incoming/ffffffffffffffffffffffffffffffff"
  documents      | "data/documents"
  store          | "data/store"
}

table Name | text: Str {
  plain    | "motion.pdf"
  hidden   | ".motion"
  upload   | "0123456789abcdef0123456789abcdef"
  shorter  | "0123456789abcdef0123456789abcde"
  longer   | "0123456789abcdef0123456789abcdef0"
  capitals | "0123456789ABCDEF0123456789ABCDEF"
  not_hex  | "0123456789abcdef0123456789abcdeg"
  suffixed | "0123456789abcdef0123456789abcdef.pdf"
}

test "whatever else is in the data folder, it's left as it was" (drawn: List<(Place, Name)>) {
  set_time_limit(120s)

  // README.md gives that name in that place to the intake.
  paths: List<Text> = drawn
    .filter(file => file != (:incoming, :upload))
    .map(((place, name)) => "{place.path}/{name.text}")
  with_machine(() => {
    for path in paths { write_file(path, path) }
    start_intake()
    take_a_filing()
    crash_during_an_upload()
    for path in paths { expect read_file(path) == path }
  })
}

type Obstacle = file | link_out | broken_link | locked_folder

fn put_at_incoming(obstacle: Obstacle) {
  write_file("elsewhere/{upload_name}", "theirs")
  io.make_folders("data")
  match obstacle {
    :file => write_file("data/incoming", "theirs")
    :link_out => file_details.make_symlink("/here/elsewhere", "data/incoming")
    :broken_link => file_details.make_symlink("nowhere", "data/incoming")
    :locked_folder => file_details.make_folder("data/incoming", 0o555)
  }
}

fn is_at_incoming(obstacle: Obstacle) -> Bool {
  match obstacle {
    :file => io.read_text("data/incoming") == "theirs"
    :link_out => file_details.link_target("data/incoming") == "/here/elsewhere".bytes
    :broken_link => file_details.link_target("data/incoming") == "nowhere".bytes
    :locked_folder => io.list_names("data/incoming").is_empty()
  }
}

test "an incoming that the intake can't use is left as it was" {
  obstacle = each(Obstacle.all)
  with_machine(() => {
    main_host().run_function(() => put_at_incoming(obstacle))
    start_intake()
    take_a_filing()
    crash_during_an_upload()
    expect read_file("elsewhere/{upload_name}") == "theirs"
    expect main_host().run_function(() => is_at_incoming(obstacle))
  })
}

test "uploads go to intake-incoming while incoming is a file, and it's cleared even afterward" {
  with_machine(() => {
    write_file("data/incoming", "theirs")
    since = checkpoint()
    start_intake()
    expect since.was_logged("uploads go to data/intake-incoming")

    _connection = begin_upload("brief", 100, "half of a brief")
    wait(1s)
    expect files_in("data/intake-incoming") is [(_, contents)] and contents == "half of a brief"

    main_host().kill()
    remove_file("data/incoming")
    scene.restart_after(1s)
    expect files_in("data/intake-incoming").is_empty()
  })
}
