import server/scenarios { CommandResult, main_host, remove_file, set_disk_fault, wait, write_file }
import ./filing { Label }
import ./helpers/scene { begin_upload, digest, files_in, intake, pdf, reply_on, with_intake }

with scenarios

fn file_package(photo: Str = "hello") {
  write_file("brief.pdf", pdf)
  write_file("photo", photo)
  expect intake("file mine --deadline answer brief.pdf photo").exit_code == 0
}

// Files as another client would, whose parts needn't be named after files.
fn file_parts(parts: [(Label, Text)]) {
  for (name, contents) in parts {
    connection = begin_upload(name, contents.size, contents, parts.map(part => part.0))
    expect reply_on(connection) is :stored(_)
  }

  wait(2s)
}

fn exists(path: Path) -> Bool {
  main_host().run_function(() => io.exists(path) catch _ { true })
}

fn all_paths() -> List<Text> { main_host().edit_disk(disk => disk.files.keys()) }

test "a fetch writes the bytes that were sent, and prints each name" {
  photo = each("\n", "a line\n".repeat(40_000))
  with_intake(() => {
    file_package(photo)
    expect intake("fetch mine --to out {each("", "--receipt 1")}")
      == CommandResult { stdout: "brief.pdf\nphoto\n" }
    expect files_in("out") == [("brief.pdf", pdf), ("photo", photo)]
  })
}

test "a fetch that's refused makes no folder, and changes none" {
  no_receipt = CommandResult { exit_code: 1, stderr: "error: the filing has no such receipt\n" }
  with_intake(() => {
    file_package()
    expect intake("file other --deadline answer photo").stdout.contains("\nReceipt 2,")
    expect intake("file open --deadline answer photo map").exit_code == 1
    expect intake("fetch open --to out") == no_receipt
    expect intake("fetch mine --to out --receipt 2") == no_receipt
    expect intake("fetch mine --to out --receipt 0") == no_receipt
    expect intake("fetch unknown --to out").stderr == "error: there's no such filing\n"
    expect intake("fetch mine --to out/below").exit_code == 1
    expect not exists("out")

    write_file("taken/photo", "my own")
    main_host().run_function(() => io.make_folders("empty"))
    for to in ["taken", "taken/photo", "empty"] {
      result = intake("fetch mine --to {to}")
      expect result.exit_code == 1 and result.stdout == "" and result.stderr.contains("exists")
    }

    expect files_in("taken") == [("photo", "my own")] and files_in("empty").is_empty()
  })
}

test "a part whose name can't be a file's is written inside the folder, under its SHA-256" {
  name: Label = each("../x", "/x", "a/b", "x/", ".", "..")
  with_intake(() => {
    file_parts([(name, "hello"), ("photo", "a photo")])
    before = all_paths()
    expect intake("fetch mine --to out") == CommandResult { stdout: "{digest("hello")}\nphoto\n" }
    expect files_in("out") == [(digest("hello"), "hello"), ("photo", "a photo")]
    expect all_paths().size == before.size + 2
  })
}

test "no fetched file takes another's place" {
  with_intake(() => {
    file_parts([("../x", "one"), (digest("one"), "two"), (digest("two"), "three"), ("/", "one")])
    contents: List<Text> = ["one", "two", "three"]
    expect intake("fetch mine --to out")
      == CommandResult { stdout: contents.map(text => "{digest(text)}\n").join("") }
    expect files_in("out") == contents.map(text => (digest(text), copy text)).sorted()
  })
}

test "a part that's named like a hidden draft of another is fetched too" {
  parts: List<(Label, Text)> = [(".v.af63eb4c86020609.saving~", "one"), ("v", "two")]
  filed = if each(true, false) { copy parts } else { parts.reversed() }
  with_intake(() => {
    file_parts(filed)
    expect intake("fetch mine --to out") == CommandResult { stdout: "{filed[0].0}\n{filed[1].0}\n" }
    expect files_in("out") == [(".v.af63eb4c86020609.saving~", "one"), ("v", "two")]
  })
}

// Returns the names that a fetch has in its folder while it waits for a document.
fn names_on_the_way() -> List<Text> {
  set_disk_fault(:stalled("data/documents"))
  reader = scenarios.start_command("-s socket fetch first --to spied")
  wait(1s)
  names = files_in("spied").map(file => copy file.0)
  set_disk_fault(:ok)
  expect reader.wait_for_exit(1m) == 0 and not names.is_empty()
  names
}

test "whatever a filer learns of fetch's own names, each file that it prints is there" {
  (name, is_first) = (each("v", ".v", "brief.pdf", "x".repeat(255)), each(true, false))
  with_intake(() => {
    write_file(name, pdf)
    expect intake("file first --deadline answer {name}").exit_code == 0
    var names = names_on_the_way()
    names.insert(if is_first { 0 } else { names.size }, name)

    file_parts(names.map(part => (Label.of(part) else panic("it's a name"), pdf + part)))
    expect intake("fetch mine --to out") == CommandResult { stdout: names.join("\n") + "\n" }
    expect files_in("out") == names.map(part => (copy part, pdf + part)).sorted()
  })
}

test "on a disk that takes two names for one, the second is reported and left out" {
  with_intake(() => {
    file_parts([("brief", "one"), ("BRIEF", "two")])
    main_host().edit_disk(disk => { disk.ignores_case = true })
    result = intake("fetch mine --to out")
    expect result.exit_code == 1 and result.stdout == "brief\n"
    expect result.stderr.starts_with("error: BRIEF: ") and files_in("out") == [("brief", "one")]
  })
}

test "a document that's missing or damaged is reported and left out, and the others are written" {
  damage: Text? = each(none, some(""), some(pdf + "x"), some(pdf.replace("denies", "admits")))
  with_intake(() => {
    file_package()
    path = "data/documents/{digest(pdf)}"
    if damage is some(contents) { write_file(path, contents) } else { remove_file(path) }
    result = intake("fetch mine --to out")
    expect result.exit_code == 1 and result.stdout == "photo\n"
    expect result.stderr.starts_with("error: brief.pdf: the intake's copy is ")
    expect files_in("out") == [("photo", "hello")]
  })
}

test "a document can be restored from a backup while the intake runs" {
  with_intake(() => {
    file_package()
    shown = intake("show mine")
    path = "data/documents/{digest(pdf)}"
    if each(true, false) { write_file(path, pdf.upper_ascii()) } else { remove_file(path) }
    expect intake("fetch mine --to damaged").exit_code == 1

    write_file(path, pdf)
    expect intake("fetch mine --to out").exit_code == 0
    expect files_in("out") == [("brief.pdf", pdf), ("photo", "hello")]
    expect intake("show mine") == shown
  })
}

test "whatever fails, a fetched file is whole, and the exit code says whether all of them came" {
  set_time_limit(120s)
  with_intake(() => {
    file_package()
    result = simulate(() => intake("fetch mine --to out"))
    whole: List<(Text, Text)> = [("brief.pdf", pdf), ("photo", "hello")]

    // A fetch that's killed may leave a hidden draft.
    found = files_in("out").filter(((name, _)) => not name.starts_with("."))
    expect found.all(file => whole.has(file))
    if result.exit_code == 0 { expect files_in("out") == whole }
  })
}
