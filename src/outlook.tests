// Stories about the mark that `show` gives for "If completed now".
import net
import random
import server/scenarios { main_host, move_clock, set_disk_fault, start_command, wait, write_file }
import ./helpers/courts { closing_soon, with_busy_seconds }
import ./helpers/days { skip_to, stay_up_until, with_clerk }
import ./helpers/scene { intake, pdf, receipt, with_intake }

with scenarios

const clerk: Str = "needs a clerk's decision"

fn mark_in(shown: Str) -> Text {
  shown.cut_text("\nIf completed now: ").1?.cut_text(" (").0 else panic("it's incomplete")
}

fn outlook() -> Text { mark_in(intake("show mine").stdout) }

// The brief is in by noon on the last day, and the intake is well until then.
fn with_photo_missing_at(day_and_time: Str, story: fn()) {
  with_clerk(() => {
    skip_to("02T12:00")
    write_file("brief.pdf", pdf)
    expect intake("file mine --deadline answer brief.pdf lacking/photo.pdf").exit_code == 1
    skip_to("02T22:00")
    stay_up_until(day_and_time)
    story()
  })
}

test "a disk that's still full after the cutoff may be an outage" {
  set_time_limit(120s)
  with_photo_missing_at("02T23:45", () => {
    set_disk_fault(:full)
    stay_up_until("02T23:50")
    expect outlook() == "timely"
    stay_up_until("03T00:05")
    expect outlook() == clerk
  })
}

test "a short stall over the cutoff may hold a file up for a minute after it" {
  set_time_limit(120s)
  with_photo_missing_at("02T23:58", () => {
    set_disk_fault(:full)
    stay_up_until("03T00:04")
    expect outlook() == clerk
    stay_up_until("03T00:05")
    set_disk_fault(:ok)
    wait(5s)
    expect outlook() == clerk
    expect days.file(pdf).exit_code == 0 and receipt().assessment.ground.mark == :needs_clerk
  })
}

test "a stall that began well after the cutoff excuses nothing" {
  set_time_limit(120s)
  with_photo_missing_at("03T00:10", () => {
    set_disk_fault(:full)
    stay_up_until("03T00:15")
    expect outlook() == "late"
  })
}

test "a show that waits out a freeze allows for it" {
  set_time_limit(120s)
  with_photo_missing_at("02T23:45", () => {
    main_host().pause(20m)
    stay_up_until("03T00:04")
    wait(30s)
    reader = start_command("-s socket show mine")
    expect reader.wait_for_exit(1m) == 0 and mark_in(reader.stdout()) == clerk
  })
}

// Unlike a PDF, these parts are sound unless they're empty.
fn begin_part(part: Str, size: Int, start: Str) -> net.Conn {
  scene.begin_upload(part, size, start, ["brief", "photo"])
}

test "a restart on a full disk counts before it's on record" {
  with_intake(() => {
    write_file("photo", "hello")
    expect intake("file mine --deadline answer brief photo").exit_code == 1
    wait(1m)
    set_disk_fault(:full)
    scene.crash_for(5m)
    expect outlook() == "timely"

    set_disk_fault(:ok)
    wait(10m)
    expect scene.reply_on(begin_part("brief", 5, "hello")) is :stored(_)
    wait(2s)
    expect receipt().assessment.ground == :extended
  })
}

// ## Any trouble

// Each takes one step of 13 s, so that no mark hangs on a fraction of a second.
type Trouble = quiet | fill_disk | free_disk | freeze | crash | set_clock | begin | send_in_vain

type Troubled { is_full: Bool = false, open: List<net.Conn> = [] }

fn Troubled.set_full(edit self, is_full: Bool) {
  set_disk_fault(if is_full { :full } else { :ok }, optional: true)
  @is_full = is_full
}

// A brief arrives, and the filing has to stay incomplete. A full disk loses a sound one, and
// otherwise only a defective one will do.
fn Troubled.send_in_vain(edit self) {
  contents = if @is_full { "hello" } else { "" }
  @open.push(begin_part("brief", contents.size, contents))
}

fn Troubled.meet(edit self, trouble: Trouble, edit rng: random.Rng) {
  match trouble {
    :quiet => {}
    :fill_disk => @set_full(true)
    :free_disk => @set_full(false)
    :freeze => main_host().pause(13s)
    :crash => {
      @set_full(false)  // A store that's opened on a full disk can't be made to recover at once.
      return scene.crash_for(12500ms)
    }
    :set_clock => move_clock(if rng.below(2) == 0 { -23s } else { 23s })
    :begin => @open.push(begin_part("brief", 5, "he"))
    :send_in_vain => @send_in_vain()
  }

  wait(13s)
}

test "whatever has gone wrong, show gives the mark that the receipt then gets" {
  set_time_limit(120s)
  var rng = random.new(each(0..300))
  with_intake(() => {
    write_file("court.json", with_busy_seconds(closing_soon, rng.below(2) * 60))
    expect scene.reply_on(begin_part("photo", 1, "x")) is :stored(_)
    wait(83s + rng.below(4) * 13s)

    var troubled = Troubled {}
    for _ in 0..1 + rng.below(9) { troubled.meet(Trouble.all[rng.below(8)], edit rng) }
    :incomplete(told) = scene.status().stage else panic("the brief isn't stored")

    troubled.set_full(false)
    troubled.open.clear()
    expect scene.reply_on(begin_part("brief", 5, "hello")) is :stored(_)
    wait(2s)
    expect told.ground.mark == receipt().assessment.ground.mark
  })
}
