// Stories about which of a part's files counts, mostly with the clock set between two uploads.
import net
import random
import server/scenarios { main_host, move_clock, set_disk_fault, wait, write_file }
import ./filing { Arrival }
import ./helpers/days { begin_brief, file, photo, send_brief, with_clerk }
import ./main
import ./protocol { Reply }
import ./helpers/scene { digest, pdf, receipt, reply_on, signed, status, truncated_pdf }

with scenarios

// The intake saves its arrival, and loses any bytes that it has.
fn send_brief_to_full_disk(contents: Str) -> Reply {
  set_disk_fault(:full)
  connection = begin_brief(contents, contents)
  wait(1s)
  set_disk_fault(:ok)
  reply_on(connection)
}

fn set_clock_back() {
  move_clock(-1m)
  wait(5s)
}

test "a lost brief keeps its time when it's sent again after the clock is set back" {
  with_clerk(() => {
    expect send_brief_to_full_disk(pdf) == :refused(:not_stored)
    :not_stored(first) = status().parts[0].standing else panic("its arrival is saved")
    set_clock_back()
    expect file(pdf).exit_code == 0
    expect receipt().lines is [brief, exhibit]
      and brief.arrival == first
      and exhibit.arrival.sha256 == digest(photo)
      and exhibit.arrival.at < first.at
    expect receipt().assessment.ground.mark == :timely
  })
}

test "a brief that's sent after the clock is set back doesn't displace the accepted one" {
  with_clerk(() => {
    :stored(first) = send_brief(pdf) else panic("it was refused")
    wait(1s)
    set_clock_back()
    expect send_brief(signed) is :stored(_)
    wait(1s)
    expect file(pdf).exit_code == 0 and receipt().lines[0].arrival == first
  })
}

test "a defect and a correction that follow a change of the clock are told from the first file" {
  with_clerk(() => {
    expect file("").exit_code == 1
    :defective(empty, _) = status().parts[0].standing else panic("the brief is empty")
    set_clock_back()
    cut = file(truncated_pdf).stdout
    expect cut.contains("brief.pdf: defective (the PDF's end is missing)")
      and cut.contains(digest(truncated_pdf))
    expect file(pdf).exit_code == 0 and receipt().lines[0].original_arrived == empty.at
  })
}

test "uploads keep the order of their last bytes, in whatever order they're saved" {
  set_time_limit(120s)
  with_clerk(() => {
    set_disk_fault(:full)
    second = begin_brief(signed, signed[..4])
    wait(each(50ms, 150ms))
    first = begin_brief(pdf, pdf[..4])
    wait(1s)
    first.add(pdf[4..])
    wait(10ms)
    set_clock_back()
    wait(each(50ms, 150ms))
    second.add(signed[4..])
    wait(each(50ms, 150ms))
    set_disk_fault(:ok)
    for connection in [first, second] { expect reply_on(connection) == :refused(:not_stored) }
    expect status().parts[0].standing is :not_stored(latest) and latest.sha256 == digest(signed)
  })
}

test "a lost brief that's sent again doesn't displace one that was accepted meanwhile" {
  with_clerk(() => {
    expect send_brief_to_full_disk(signed) == :refused(:not_stored)
    :stored(accepted) = send_brief(pdf) else panic("it was refused")
    wait(1s)
    expect send_brief(signed) is :stored(_)
    wait(1s)
    expect file(pdf).exit_code == 0 and receipt().lines[0].arrival == accepted
  })
}

// A scene's steady clock runs on through a reboot, so this one counts from the program's start.
type SinceBoot { booted_micros: Int }

SinceBoot is Clock {
  fn monotonic_micros(self) -> Int { Clock.monotonic_micros() - @booted_micros }
  forward now, monotonic
}

fn main_at_boot() -> u8 {
  with Clock = SinceBoot { booted_micros: Clock.monotonic_micros() } { main.main() }
}

test "a brief that's sent after a reboot doesn't displace the accepted one" {
  scene.with_machine_running(main_at_boot, () => {
    scene.start_intake()
    wait(1m)
    :stored(first) = send_brief(pdf) else panic("it was refused")
    wait(1s)

    main_host().power_loss()
    write_file(scene.boot_id, "second boot\n")
    scene.restart_after(1s)
    expect send_brief(signed) is :stored(_)
    wait(1s)
    expect status().parts.map(part => part.standing) == [:accepted(first), :missing]
  })
}

test "a brief that the disk had no room for is shown with its arrival, and no due time" {
  with_clerk(() => {
    expect send_brief_to_full_disk(pdf) == :refused(:not_stored)
    expect scene.without_milliseconds(scene.intake("show mine").stdout).contains("""
      No receipt yet: the package is incomplete
        brief.pdf: not stored, so send the same file again
          arrived 2027-03-01 09:00:10 UTC, 40 bytes
          sha256 {digest(pdf)}
        photo.pdf: missing, due
      """)
  })
}

// ## Any story

table Draft | contents: Str {
  empty     | ""
  cut       | truncated_pdf
  unsigned  | pdf
  signed    | signed
}

fn Draft.is_sound(self) -> Bool { self is :unsigned | :signed }

type Step =
  | send(Draft)
  | send_to_full_disk(Draft)
  | begin_slowly(Draft)
  | finish_slow_one
  | set_clock(minutes: Int)
  | restart
  | reboot

fn draw_step(edit rng: random.Rng) -> Step {
  draft = Draft.all[rng.below(Draft.all.size)]
  match rng.below(12) {
    0 | 1 => :send(draft)
    2..=4 => :send_to_full_disk(draft)
    5 => :begin_slowly(draft)
    6 => :finish_slow_one
    7..=9 => :set_clock(rng.below(12) - 8)
    10 => :restart
    else => :reboot
  }
}

// The brief's files in the order that they really came. It never compares two times.
type Model {
  came: List<(Draft, Arrival)> = [],
  checked: Set<Draft> = Set(),
  accepted: Draft? = none,
}

fn Model.first_of(self, draft: Draft) -> Arrival {
  @came.first_where(((each, _)) => each == draft)?.1 else panic("it came")
}

fn Model.corrected(self) -> Moment? {
  for (draft, arrival) in @came {
    if draft == @accepted { return none }
    if not draft.is_sound() and @checked.has(draft) { return arrival.at }
  }

  none
}

fn arrivals_of_brief() -> List<Arrival> {
  status().uploads.filter_map(upload => {
    if upload.part == "brief.pdf" and upload.progress is :arrived(at) { some(at) } else { none }
  })
}

fn Model.note(edit self, draft: Draft, reply: Reply) {
  wait(1s)
  expect reply is :stored(_) | :refused(:not_stored)
  if reply is :stored(_) and @accepted is none {
    @checked.add(draft)
    if draft.is_sound() { @accepted = draft }
  }

  arrival = arrivals_of_brief().first_where(saved => not @came.any(((_, known)) => known == saved))
  @came.push((draft, arrival else panic("its arrival is saved")))

  standing = status().parts[0].standing
  if @accepted is some(accepted) {
    expect standing == :accepted(@first_of(accepted))
  } else {
    expect standing is :defective(shown, _) | :not_stored(shown) and shown == @first_of(draft)
  }
}

test "whatever the clock does, a part's files count in the order that they came" {
  set_time_limit(120s)
  var rng = random.new(each(0..100))
  steps = List.filled_by(10, _ => draw_step(edit rng))
  with_clerk(() => {
    var model = Model {}, slow = List<(Draft, net.Conn)>()
    for i, step in steps {
      match step {
        :send(draft) => model.note(draft, send_brief(draft.contents))
        :send_to_full_disk(draft) => model.note(draft, send_brief_to_full_disk(draft.contents))
        :begin_slowly(:empty) => model.note(:empty, send_brief(""))  // Its header is all of it.
        :begin_slowly(draft) => slow.push((draft, begin_brief(draft.contents, "")))
        :finish_slow_one => if slow.pop() is some((draft, connection)) {
          connection.add(draft.contents)
          model.note(draft, reply_on(connection))
        }
        :set_clock(minutes) => move_clock(minutes * 1m)
        :restart | :reboot => {
          slow.clear()
          main_host().power_loss()
          if step is :reboot { write_file(scene.boot_id, "boot {i}\n") }
          scene.restart_after(1s)
        }
      }
    }

    slow.clear()
    model.note(:signed, send_brief(signed))
    accepted = model.accepted else panic("a sound brief is stored")
    expect file(accepted.contents).exit_code == 0
    expect receipt().lines[0].arrival == model.first_of(accepted)
    expect receipt().lines[0].original_arrived == model.corrected()
  })
}
