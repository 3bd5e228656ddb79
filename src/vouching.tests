// Stories in which a clerk vouches for the clock.
import tasks
import server/scenarios { main_host, move_clock, set_disk_fault, wait, write_file }
import ./scene { begin_upload, intake, restart_after, with_intake }

with scenarios

// A scene's one user is this court's clerk. It closes at midnight.
const rules: Str = """
  \{
    "time_zone": "UTC", "closed_weekdays": ["saturday", "sunday"], "holidays": [], "clerks": [0],
    "correction_days": 2, "exhibit_days": 0,
    "outage": \{ "down_seconds": 600, "within_last_seconds": 7200 },
    "deadlines": \{ "answer": "2027-03-10", "today": "2027-03-01" }
  }
  """

// The story begins on Monday 2027-03-01 at 09:00:10.
fn with_clerk(story: fn()) {
  with_intake(() => {
    write_file("court.json", rules)
    wait(10s)
    story()
  })
}

fn vouch(reason: Str = "checked") -> Text {
  result = intake("vouch --reason {reason}")
  expect result.exit_code == 0
  result.stdout
}

// The lines that follow the first start, without their times.
fn outages() -> List<Text> {
  intake("outages").stdout.lines()[1..].map(line => copy line[29..])
}

test "vouches are listed last, in the order that they were made, and outlast a power cut" {
  with_clerk(() => {
    first = vouch("'by the radio'")
    expect first.starts_with("2027-03-01 09:00:10.")
    expect first[23..] == " UTC  user 0 vouched for the clock (by the radio)\n"
    move_clock(-1h)
    second = vouch()
    expect second.starts_with("2027-03-01 08:00:10.")

    main_host().power_loss()
    restart_after(1s)
    expect intake("outages").stdout.ends_with("the clock was set back by 3600.0 s\n{first}{second}")
    expect outages().size == 4
  })
}

test "a vouch's reason has the limits of a decision's" {
  with_clerk(() => {
    for reason in ["", "x".repeat(256), "two\nlines"] {
      expect intake("vouch --reason '{reason}'").exit_code == 2
    }

    expect intake("vouch").exit_code == 2 and outages().is_empty()
    expect scene.reply_on(scene.connect_and_send(`{"vouch":"two\nlines"}` + "\n"))
      == :refused(:bad_request)
    expect vouch("x".repeat(255)).ends_with("x)\n")
  })
}

test "a vouch that can't be saved isn't confirmed" {
  with_clerk(() => {
    set_disk_fault(:full)
    result = intake("vouch --reason checked")
    expect result.exit_code == 1 and result.stdout == ""
  })
}

test "whatever fails, a vouch that was confirmed is kept" {
  set_time_limit(120s)
  with_clerk(() => {
    told = simulate(() => intake("vouch --reason checked"))
    main_host().power_loss()
    restart_after(1s)
    listed = intake("outages").stdout
    expect listed.ends_with(told.stdout) and (told.exit_code == 0) == (told.stdout != "")
    expect listed.count("vouched") <= 1
  })
}

test "vouches that are made at once are all kept" {
  set_time_limit(120s)
  with_clerk(() => {
    lines = simulate(only: [], () => tasks.map(["a", "b", "c"], reason => vouch(reason)))
    listed = intake("outages").stdout
    expect listed.count("vouched") == 3 and lines.all(line => listed.contains(line))
  })
}

test "an upload notes the vouches that came before it began, and not before it ended" {
  with_clerk(() => {
    earlier = begin_upload("brief", 5, "he", ["brief", "photo"])
    _ = vouch()
    move_clock(-1h)
    expect scene.reply_on(begin_upload("photo", 1, "x", ["brief", "photo"])) is :stored(_)
    earlier.add("llo")
    expect scene.reply_on(earlier) is :stored(_)
    expect scene.status().uploads.map(upload => upload.vouches_before) == [0, 1]
  })
}
