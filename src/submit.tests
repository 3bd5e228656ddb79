import server/scenarios { CommandResult, main_host, wait, write_file }
import ./helpers/scene { intake, second, status, with_intake }

with scenarios

test "a package is sent a part at a time, as the files become ready" {
  command = "file mine --deadline answer drafts/brief photo"
  with_intake(() => {
    write_file("drafts/brief", "hello")
    first = intake(command)
    expect first.exit_code == 1
    expect first.stderr == "error: photo: \"photo\": no such file or folder\n"
    expect first.stdout.contains("  brief: accepted\n")
      and first.stdout.contains("  photo: missing, due ")

    wait(10s)
    write_file("photo", "a photo")
    expect intake(command).exit_code == 0
    expect status().uploads.map(upload => (upload.part, second(upload.began)))
      == [("brief", 0), ("photo", 10)]
  })
}

test "a folder is reported as one, and the other parts are sent" {
  with_intake(() => {
    for path in ["brief", "drafts/old", "photo"] { write_file(path, "hello") }
    result = intake("file mine --deadline answer brief drafts photo")
    expect result.exit_code == 1 and result.stderr == "error: drafts: it's a folder\n"
    expect status().parts.map(part => part.standing) is [:accepted(_), :missing, :accepted(_)]
  })
}

test "a part that's accepted isn't replaced, and a reference isn't reused" {
  with_intake(() => {
    write_file("brief", "hello")
    expect intake("file mine --deadline answer brief").exit_code == 0
    write_file("brief", "goodbye")
    expect intake("file mine --deadline answer brief").stderr.contains("can't be replaced")
    expect intake("file mine --deadline reply brief").stderr.contains("that reference is in use")
    expect status().uploads.size == 1
  })
}

test "mistakes on the command line are refused" {
  with_intake(() => {
    expect intake("file a/b --deadline answer brief").exit_code == 2
    expect intake("file mine --deadline answer").exit_code == 2
    expect intake("file mine --deadline answer a/brief b/brief")
      == CommandResult { exit_code: 1, stderr: "error: two parts are named brief\n" }
    expect intake("show mine")
      == CommandResult { exit_code: 1, stderr: "error: there's no such filing\n" }
  })
}

test "a filing can be named with its filer" {
  with_intake(() => {
    write_file("brief", "hello")
    filed = intake("file mine --deadline answer brief")
    expect intake("show mine") == filed and intake("show 0/mine") == filed
    expect intake("show 1/mine").exit_code == 1
  })
}

// The lost draft has the earlier time, and at some delays it's stored just after the receipt.
test "of two drafts that are sent at once, only the one on the receipt is reported as filed" {
  delay = each(0..12) * 4ms
  with_intake(() => {
    write_file("lost/brief", "hello")
    write_file("other/brief", "goodbye")
    main_host().edit_disk(disk => { disk.denied = ["data/incoming"] })
    expect intake("file mine --deadline answer lost/brief").stderr.contains("it wasn't stored")
    main_host().edit_disk(disk => { disk.denied = [] })

    other = scenarios.start_command("-s socket file mine --deadline answer other/brief")
    wait(delay)
    lost = intake("file mine --deadline answer lost/brief")
    other_exit_code = other.wait_for_exit(1m)
    kept = scene.receipt().lines[0].arrival
    expect (lost.exit_code, other_exit_code else 2) == if kept.size == 5 { (0, 1) } else { (1, 0) }
    expect status().parts[0].standing == :accepted(kept)
  })
}

test "a path that ends in a slash names no part, and nothing is filed" {
  with_intake(() => {
    for path in ["brief", "drafts/old"] { write_file(path, "hello") }
    expect intake("file mine --deadline answer brief drafts/")
      == CommandResult { exit_code: 1, stderr: "error: drafts/ can't name a part\n" }
    expect intake("list") == CommandResult {}
  })
}
