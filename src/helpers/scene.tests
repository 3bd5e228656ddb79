// Helpers for the tests that run the real main on a simulated machine.
import codec
import json
import net
import sha256
import server/scenarios { CommandResult, main_host, run_command, wait, write_file }
import ../filing { Cover, Label, Receipt }
import ../main
import ./courts
import ../protocol { PartHeader, Reply, Request, Status }

pub const boot_id = "/proc/sys/kernel/random/boot_id"

// Runs a scene beside an intake that has just started.
pub fn with_intake(scene: fn()) {
  with_machine(() => {
    start_intake()
    scene()
  })
}

// Runs a scene that starts the intake itself.
pub fn with_machine(scene: fn()) { with_machine_running(main.main, scene) }

// The same, for a test that wraps main to stand in for the kernel.
pub fn with_machine_running(program: concurrent fn() -> u8, scene: fn()) {
  files: [(Str, [u8])] = [(boot_id, "first boot\n"), ("court.json", courts.closing_soon)]
  scenarios.run(program, autostart: false, files: files, scene)
}

pub fn start_intake(flags: Str = "") {
  main_host().start_service("-s socket serve --data data --rules court.json {flags}")
  wait(500ms)
}

// Waits until the running intake has taken these up.
pub fn set_rules(rules: Str) {
  write_file("court.json", rules)
  wait(10s)
}

// A scene's own user is 0.
pub fn appoint_clerks(users: [u32]) {
  set_rules(courts.closing_soon.replace(`"clerks": []`, "\"clerks\": {json.encode(copy users)}"))
}

pub fn intake(arguments: Str) -> CommandResult { run_command("-s socket {arguments}") }

// This command files the package that `write_package` writes.
pub const file_both: Str = "file mine --deadline answer brief.pdf photo"

pub fn write_package() {
  write_file("brief.pdf", pdf)
  write_file("photo", "hello")
}

pub fn crash_for(time: Duration) {
  main_host().kill()
  restart_after(time)
}

pub fn restart_after(time: Duration) {
  wait(time)
  main_host().start()
  wait(500ms)
}

// Opens a connection of the test's own, and sends a part's header and the start of its bytes.
pub fn begin_upload(part: Str, size: Int, start: Str, parts: [Label] = ["brief"]) -> net.Conn {
  cover = Cover { deadline: "answer", parts }
  request = Request.send(PartHeader { reference: "mine", cover, part, size })
  connect_and_send("{json.encode(request)}\n{start}")
}

pub fn connect_and_send(text: Str) -> net.Conn {
  main_host().run_function(() => {
    connection = net.connect_at("socket") catch e { panic("the intake is up: {e}") }
    connection.add(text) catch e { panic("the intake is reading: {e}") }
    connection
  })
}

pub fn reply_on(connection: net.Conn) -> Reply {
  // allow(mass-assignment): it's only compared.
  json.decode<Reply>(connection.next() else [])
}

pub fn status() -> Status {
  reply = reply_on(connect_and_send(`{"show":"mine"}` + "\n"))
  :status(found) = reply else panic("the filing exists")
  found
}

pub fn receipt() -> Receipt {
  :receipted(issued) = status().stage else panic("the filing has a receipt")
  issued
}

// Returns the lines that `outages` prints after the first start, without their times.
pub fn outages() -> List<Text> {
  intake("outages").stdout.lines()[1..].map(line => copy line[29..])
}

// The times' fractions depend on the simulation.
pub fn without_milliseconds(printed: Str) -> Text {
  var text: Text = printed
  for zone in [" GMT", " UTC"] {
    text = text.split_text(zone)
      .map(piece => {
        (before, after) = piece.cut_last('.')
        if after?.size == 3 { before } else { piece }
      })
      .join(zone)
  }

  text
}

pub fn digest(contents: Str) -> Text { codec.hex(sha256.sha256(contents)) }

// Returns the name and the contents of each file in a folder, in the order of their names.
pub fn files_in(folder: Str) -> List<(Text, Text)> {
  paths = main_host().edit_disk(disk => disk.files.keys().sorted())
  paths.filter_map(path => {
    name = try path.strip_prefix("{folder}/")
    some((copy name, try scenarios.read_file(path)))
  })
}

// Returns how many bytes the intake has of each upload that it hasn't stored yet.
pub fn incoming_sizes() -> List<Int> {
  main_host().edit_disk(disk => disk.files.filter_map((path, contents) => {
    if path.starts_with("data/incoming/") { some(contents.size) } else { none }
  }))
}

// A time on the scene's first day, in seconds after 09:00.
pub fn second(moment: Moment) -> Int { moment.seconds() - 1_803_891_600 }

pub const pdf: Str = "%PDF-1.7\nThe defendant denies it.\n%%EOF\n"
pub const signed: Str = "%PDF-1.7\nSigned.\n%%EOF\n"
pub const truncated_pdf: Str = "%PDF-1.7\nThe defendant den"
