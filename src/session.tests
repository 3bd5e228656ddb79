// The rules between users, through the socket. A scene has only one user, so these tests stand in
// for the kernel, and name each caller themselves.
import net
import sockets { Credentials, Sockets }
import tasks
import server/scenarios {
  CommandResult, DiskFault, set_disk_fault, start_command, wait, write_file,
}
import ./main
import ./helpers/scene {
  appoint_clerks, begin_upload, intake, receipt, reply_on, start_intake, with_machine_running,
}

shared port Login = Seat { user, switch_to }

type Seat { current: u32? = 0 }

fn Seat.user(self) -> u32? { @current }
fn Seat.switch_to(edit self, user: u32?) { @current = user }

type Kernel {}

Kernel is Sockets {
  fn peer_credentials(self, _c: net.Conn) -> Sockets.peer_credentials {
    user = Login.user() else return :unknown
    :known(Credentials { process: 1, user, group: 100 })
  }

  forward open, pair, set_option, get_option, bind, listen, connect, peer_address, local_address
  forward original_destination, peer_namespaces, set_permissions, send_descriptors
  forward receive_descriptors, inherited, inherited_input, interfaces
}

with scenarios
with Login = Seat {}

const ann: u32 = 1000
const bo: u32 = 1001
const clerk: u32 = 7
const root: u32 = 0

const max_connections = 16

fn with_users(story: fn()) {
  with_machine_running(
    () => with Sockets = Kernel {} { main.main() },
    () => {
      start_intake("--max-connections {max_connections}")
      appoint_clerks([clerk])
      write_file("brief", "hello")
      story()
    },
  )
}

fn run_as(user: u32?, arguments: Str) -> CommandResult {
  Login.switch_to(user)
  intake(arguments)
}

// The court hasn't listed this deadline, so the filing needs a decision.
const file_motion: Str = "file mine --deadline motion brief"
const undecided: Str = "mine\tmotion\tneeds a clerk's decision\n"

test "a filing is shown and listed to its filer and to a clerk" {
  with_users(() => {
    filed = run_as(ann, file_motion)
    expect filed.stdout.starts_with("Filing 1000/mine,") and run_as(bo, file_motion).exit_code == 0
    expect run_as(ann, "show mine") == filed and run_as(ann, "show 1000/mine") == filed
    expect run_as(clerk, "show 1000/mine") == filed
    for command in ["list", "list --undecided"] {
      expect run_as(ann, command).stdout == "1000/{undecided}"
      expect run_as(bo, command).stdout == "1001/{undecided}"
      expect run_as(clerk, command).stdout == "1000/{undecided}1001/{undecided}"
    }
  })
}

test "nobody else can tell that a filing exists, or decide it" {
  outsider = each(bo, root)
  probes = [
    "show mine",
    "show 1000/mine",
    "fetch mine --to out",
    "fetch 1000/mine --to out",
    "list",
    "list --undecided",
    "list --returned",
    "return 1000/mine brief --reason spite",
    "decide mine --mark late --reason spite",
    "decide 1000/mine --mark late --reason spite",
  ]
  with_users(() => {
    without_filing = probes.map(probe => run_as(outsider, probe))
    filed = run_as(ann, file_motion)
    expect filed.exit_code == 0
    expect probes.map(probe => run_as(outsider, probe)) == without_filing
    expect run_as(ann, "show mine") == filed
  })
}

test "a filer can't find out by deciding whether another's filing exists" {
  with_users(() => {
    expect run_as(ann, file_motion).exit_code == 0
    expect run_as(bo, "decide 1000/{each("mine", "other")} --mark late --reason spite")
      == CommandResult { exit_code: 1, stderr: "error: only a clerk can decide\n" }
  })
}

test "a filing is fetched by its filer and by a clerk, and by nobody else" {
  with_users(() => {
    expect run_as(ann, file_motion).exit_code == 0
    expect run_as(each(bo, root), "fetch 1000/mine --to out")
      == CommandResult { exit_code: 1, stderr: "error: there's no such filing\n" }
    expect run_as(each(ann, clerk), "fetch 1000/mine --to out")
      == CommandResult { stdout: "brief\n" }
    expect scene.files_in("out") == [("brief", "hello")]
  })
}

fn ask_for_document(user: u32, filing: Str, sha256: Str) -> Reply {
  Login.switch_to(user)
  reply_on(
    scene.connect_and_send("\{\"fetch\":\{\"filing\":\"{filing}\",\"sha256\":\"{sha256}\"}}\n")
  )
}

test "knowing a document's SHA-256 doesn't get it, even through a filing of one's own" {
  secret = scene.digest("hello")
  with_users(() => {
    expect run_as(ann, file_motion).exit_code == 0
    write_file("brief", "goodbye")
    expect run_as(bo, file_motion).exit_code == 0
    expect ask_for_document(bo, "1000/mine", secret) == :refused(:no_such_filing)
    expect ask_for_document(bo, "mine", secret) == :refused(:no_such_document)
    expect ask_for_document(bo, "mine", "../store/state.0") == :refused(:no_such_document)
  })
}

test "a decision is in the name of the clerk who made it, for as long as they are one" {
  decide = "decide 1000/mine --mark timely --reason fine"
  with_users(() => {
    expect run_as(ann, file_motion).exit_code == 0
    expect run_as(ann, decide).stderr == "error: only a clerk can decide\n"
    expect run_as(clerk, decide).stdout.contains("Decided: timely, by user 7 ")

    appoint_clerks([])
    expect run_as(clerk, decide).stderr == "error: only a clerk can decide\n"
    expect run_as(clerk, "show 1000/mine").stderr == "error: there's no such filing\n"
    expect run_as(clerk, "list") == CommandResult { exit_code: 0 }
    expect run_as(ann, "show mine").stdout.count("Decided: ") == 1
  })
}

test "only a clerk can return a part, and only its filer can replace it" {
  send_back = "return 1000/mine brief --reason unsigned"
  with_users(() => {
    filed = run_as(ann, file_motion)
    expect run_as(each(ann, bo, root), send_back)
      == CommandResult { exit_code: 1, stderr: "error: only a clerk can return a part\n" }
    expect run_as(ann, "show mine") == filed
    expect run_as(clerk, send_back).stdout.contains("\nReturned: brief, by user 7 on ")

    write_file("brief", "signed")
    for other in [bo, clerk] { expect run_as(other, file_motion).exit_code == 0 }
    for user in [ann, clerk] {
      expect run_as(user, "list --returned").stdout
        == "1000/mine\tmotion\treturned for correction\n"
    }

    expect run_as(bo, "list --returned").stdout == ""
      and run_as(ann, "list --undecided").stdout == ""
    expect run_as(ann, file_motion).stdout.contains(", replacing receipt 1\n")
  })
}

test "only a clerk can vouch for the clock, and everyone sees who did" {
  with_users(() => {
    before = run_as(ann, "outages").stdout
    for outsider in [ann, root] {
      expect run_as(outsider, "vouch --reason fine")
        == CommandResult { exit_code: 1, stderr: "error: only a clerk can vouch for the clock\n" }
    }

    expect run_as(ann, "outages").stdout == before
    line = run_as(clerk, "vouch --reason fine").stdout
    expect line.ends_with(" GMT  user 7 vouched for the clock (fine)\n")

    appoint_clerks([])
    expect run_as(clerk, "vouch --reason again").exit_code == 1
    expect run_as(ann, "outages").stdout == before + line
  })
}

test "someone who isn't a clerk is told so on a bad disk, unless a decision can't reach the store" {
  not_saved = "the intake couldn't confirm that it was saved, so send it again"
  (fault, action, message) = each<(DiskFault, Str, Str)>(
    (:full, "decide mine --mark timely", "only a clerk can decide"),
    (:error, "decide mine --mark timely", not_saved),
    (:full, "return mine brief", "only a clerk can return a part"),
    (:error, "return mine brief", "only a clerk can return a part"),
    (:full, "vouch", "only a clerk can vouch for the clock"),
    (:error, "vouch", "only a clerk can vouch for the clock"),
  )
  with_users(() => {
    expect run_as(ann, file_motion).exit_code == 0
    set_disk_fault(fault)
    wait(5s)
    expect run_as(ann, "{action} --reason fine").stderr == "error: {message}\n"
  })
}

test "users who upload at once under one reference each add only to their own filing" {
  users = [ann, bo, clerk]
  with_users(() => {
    connections = users.map(user => {
      Login.switch_to(user)
      connection = begin_upload("brief", user, "")
      wait(10ms)
      connection
    })

    // Each sends as many bytes as their user id.
    for i, connection in connections { connection.add("x".repeat(users[i])) }
    for connection in connections { expect reply_on(connection) is :stored(_) }
    wait(2s)
    for user in users {
      Login.switch_to(user)
      expect scene.status().id == (user, "mine") and scene.status().uploads.size == 1
      expect receipt().lines[0].arrival.size == user
    }
  })
}

test "a caller whom the kernel can't name gets no answer" {
  with_users(() => {
    appoint_clerks([root])
    expect run_as(ann, file_motion).exit_code == 0
    result = run_as(none, "list")
    expect result.exit_code == 1 and result.stdout == ""
  })
}

test "a clerk's list goes on past its first page" {
  with_users(() => {
    for user in 1..=501 {
      Login.switch_to(u32(user))
      expect reply_on(begin_upload("brief", 0, "")) is :stored(_)
    }

    expect run_as(clerk, "list").stdout.lines().map(line => line.cut('/').0.to_int() else 0)
      == List.filled_by(501, i => i + 1)
  })
}

// Writes a package with this many parts, and returns the command that files it.
fn package_of(parts: Int) -> Text {
  names: List<Text> = List.filled_by(parts, i => "part-{i}")
  for name in names { write_file(name, name) }
  "file mine --deadline answer {names.join(" ")}"
}

test "a package with more parts than the intake has connections is filed in time" {
  with_users(() => {
    expect run_as(ann, package_of(40)).stdout.contains("Marked: timely (every part arrived")
  })
}

type PartCount = Int where 1 <= it <= 30

test "however large a rush is, everyone in it is filed in time" (sizes: [PartCount; 4]) {
  set_time_limit(120s)
  with_users(() => {
    commands = List.filled_by(4, i => package_of(sizes[i]).replace("mine", "filing-{i}"))
    for result in tasks.map(commands, command => intake(command)) {
      expect result.exit_code == 0 and result.stdout.contains("Marked: timely (every part arrived")
    }
  })
}

test "a filer who starts in time, and is kept waiting past the cutoff, isn't marked late" {
  with_users(() => {
    wait(108500ms)

    // A crowd fills the intake from a second before the cutoff, too briefly for a stall.
    crowd = List.filled_by(max_connections, i => {
      Login.switch_to(u32(2000 + i))
      connection = begin_upload("brief", 5, "h")
      wait(1ms)
      connection
    })

    Login.switch_to(ann)
    filer = start_command("-s socket file mine --deadline answer brief")
    wait(1500ms)
    _ = take crowd
    expect filer.wait_for_exit(1m) == 0
    expect not intake("outages").stdout.contains("stalled")
    expect receipt().assessment.ground.mark == :needs_clerk
  })
}

test "a user who holds every connection that they can get doesn't make another late" {
  with_users(() => {
    wait(90s)
    Login.switch_to(bo)
    _held = List.filled_by(max_connections, _ => begin_upload("brief", 5, "h"))
    wait(1s)
    expect run_as(ann, "file mine --deadline answer brief").exit_code == 0
    expect receipt().assessment.ground == :in_time
  })
}

// A connection that's stuck at each point where the intake waits for a caller.
fn hold_connection(stage: Int) -> net.Conn {
  match stage {
    0 => scene.connect_and_send("")
    1 => scene.connect_and_send(`{"show"`)
    2 => scene.connect_and_send(`"ping"` + "\nand more")
    3 => begin_upload("brief", 5, "")
    else => begin_upload("brief", 5, "h")
  }
}

test "whatever three users do with their connections, another is served at once" {
  (hogs, stage, tries) = (each(1..=3), each(0..5), each(1, 3) * max_connections)
  with_users(() => {
    var held = List<net.Conn>()
    for hog in 0..hogs {
      Login.switch_to(u32(2000 + hog))
      for _ in 0..tries { held.push(hold_connection(stage)) }
      wait(100ms)
    }

    start = Clock.now()
    expect run_as(ann, "file mine --deadline answer brief").exit_code == 0
    expect receipt().lines[0].arrival.at - start < 100ms
  })
}

// The heartbeats are turned away from 09:00:30, as an overloaded intake's can be, but not the
// filer.
test "an intake that was taking filings wasn't surely down, though it then crashed" {
  with_users(() => {
    wait(20s)
    Login.switch_to(none)
    wait(50s)
    Login.switch_to(bo)
    expect reply_on(begin_upload("brief", 5, "hello")) is :stored(_)
    scene.crash_for(1s)
    wait(1m)
    expect run_as(ann, "file mine --deadline answer brief").exit_code == 0
    expect receipt().assessment.ground == :unsure_outage
  })
}
