// Stories about the mark that `show` gives for "If completed now".
import server/scenarios { main_host, set_disk_fault, start_command, wait, write_file }
import ./march { skip_to, stay_up_until, with_clerk }
import ./scene { intake, pdf, receipt }

with scenarios

const clerk: Str = "needs a clerk's decision"

fn mark_in(shown: Str) -> Text {
  shown.cut_text("\nIf completed now: ").1?.cut_text(" (").0 else panic("it's incomplete")
}

fn outlook() -> Text { mark_in(intake("show mine").stdout) }

// The brief is in by noon on the last day, and the intake is well until then.
fn with_photo_missing_at(day_and_time: Str, story: fn()) {
  with_clerk(() => {
    skip_to("02T12:00")
    write_file("brief.pdf", pdf)
    expect intake("file mine --deadline answer brief.pdf lacking/photo.pdf").exit_code == 1
    skip_to("02T22:00")
    stay_up_until(day_and_time)
    story()
  })
}

test "a disk that's still full after the cutoff may be an outage" {
  set_time_limit(120s)
  with_photo_missing_at("02T23:45", () => {
    set_disk_fault(:full)
    stay_up_until("02T23:50")
    expect outlook() == "timely"
    stay_up_until("03T00:05")
    expect outlook() == clerk
  })
}

test "a short stall over the cutoff may hold a file up for a minute after it" {
  set_time_limit(120s)
  with_photo_missing_at("02T23:58", () => {
    set_disk_fault(:full)
    stay_up_until("03T00:04")
    expect outlook() == clerk
    stay_up_until("03T00:05")
    set_disk_fault(:ok)
    wait(5s)
    expect outlook() == clerk
    expect march.file(pdf).exit_code == 0 and receipt().assessment.ground.mark == :needs_clerk
  })
}

test "a stall that began well after the cutoff excuses nothing" {
  set_time_limit(120s)
  with_photo_missing_at("03T00:10", () => {
    set_disk_fault(:full)
    stay_up_until("03T00:15")
    expect outlook() == "late"
  })
}

test "a show that waits out a freeze allows for it" {
  set_time_limit(120s)
  with_photo_missing_at("02T23:45", () => {
    main_host().pause(20m)
    stay_up_until("03T00:04")
    wait(30s)
    reader = start_command("-s socket show mine")
    expect reader.wait_for_exit(1m) == 0 and mark_in(reader.stdout()) == clerk
  })
}
