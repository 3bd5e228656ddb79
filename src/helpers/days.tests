// Helpers for the stories that take several days, in March 2027.
import net
import time
import server/scenarios { CommandResult, wait, write_file }
import ../protocol { Reply }
import ./courts
import ./scene { crash_for, intake }

pub const photo: Str = "%PDF-1.7\nA photo.\n%%EOF\n"

// The story begins on Monday 2027-03-01 at 09:00:10.
pub fn with_clerk(story: fn()) {
  scene.with_intake(() => {
    write_file("photo.pdf", photo)
    scene.set_rules(courts.closing_at_midnight)
    story()
  })
}

fn time_until(day_and_time: Str) -> Duration {
  (time.parse("2027-03-{day_and_time}:00Z") else panic("that's a time")) - Clock.now()
}

// Days of heartbeats take too long, so the intake is down until a minute before.
pub fn skip_to(day_and_time: Str) {
  crash_for(time_until(day_and_time) - 1m)
  wait(time_until(day_and_time) + 10ms)  // A wait is in whole milliseconds, and may end just short.
}

pub fn file(brief: Str, deadline: Str = "answer") -> CommandResult {
  write_file("brief.pdf", brief)
  intake("file mine --deadline {deadline} brief.pdf photo.pdf")
}

// Acts as another client of the same filing, and sends just the `start` of the brief.
pub fn begin_brief(contents: Str, start: Str) -> net.Conn {
  scene.begin_upload("brief.pdf", contents.size, start, ["brief.pdf", "photo.pdf"])
}

pub fn send_brief(contents: Str) -> Reply { scene.reply_on(begin_brief(contents, contents)) }

pub fn send_back(part: Str = "brief.pdf") -> Text {
  result = intake("return 0/mine {part} --reason unsigned")
  expect result.exit_code == 0
  result.stdout
}

pub fn stay_up_until(day_and_time: Str) {
  while time_until(day_and_time) > 1ms { wait(min(time_until(day_and_time), 10m)) }
}

// The intake is up for enough of the last two hours that this day's cutoff isn't excused.
pub fn stay_up_late(day: Str) {
  skip_to("{day}T22:06")
  stay_up_until("{day}T23:59")
}
