// Stories in which the data folder has files that the intake didn't make.
import server/scenarios { main_host, wait, write_file }
import ./main
import ./scene { begin_upload, crash_for, files_in, intake }

with scenarios

// `prepare` fills the data folder before the intake has ever used it.
fn with_used_folder(prepare: fn(), story: fn()) {
  files: [(Str, [u8])] = [(scene.boot_id, "first boot\n"), ("court.json", scene.rules)]
  scenarios.run(main.main, autostart: false, files: files, () => {
    prepare()
    main_host().start_service("-s socket serve --data data --rules court.json")
    wait(500ms)
    story()
  })
}

fn take_a_filing() {
  write_file("brief", "hello")
  expect intake("file first --deadline answer brief").exit_code == 0
}

fn crash_during_an_upload() {
  _connection = begin_upload("brief", 100, "half of a brief")
  wait(1s)
  expect scenarios.count_files_containing("half of a brief") == 1
  crash_for(1s)
  expect scenarios.count_files_containing("half of a brief") == 0
}

test "a start leaves the court's files in incoming, and clears its own away" {
  theirs: List<(Text, Text)> = [("2026/scan.pdf", "a scan"), ("motion.pdf", "a motion")]
  with_used_folder(
    () => for (name, contents) in theirs { write_file("data/incoming/{name}", contents) },
    () => {
      take_a_filing()
      expect files_in("data/incoming") == theirs
      crash_during_an_upload()
      expect files_in("data/incoming") == theirs
    },
  )
}
