// Stories in which a clerk vouches for the clock.
import tasks
import server/scenarios { main_host, move_clock, set_disk_fault, wait, write_file }
import ./helpers/days { skip_to, stay_up_until, with_clerk }
import ./helpers/scene { begin_upload, crash_for, intake, outages, restart_after }

with scenarios

fn vouch(reason: Str = "checked") -> Text {
  result = intake("vouch --reason {reason}")
  expect result.exit_code == 0
  result.stdout
}

test "vouches are listed last, in the order that they were made, and outlast a power cut" {
  with_clerk(() => {
    first = vouch("'by the radio'")
    expect first.starts_with("2027-03-01 09:00:10.")
    expect first[23..] == " UTC  user 0 vouched for the clock (by the radio)\n"
    move_clock(-1h)
    second = vouch()
    expect second.starts_with("2027-03-01 08:00:10.")

    main_host().power_loss()
    restart_after(1s)
    expect intake("outages").stdout.ends_with("the clock was set back by 3600.0 s\n{first}{second}")
    expect outages().size == 4
  })
}

test "a vouch's reason has the limits of a decision's" {
  with_clerk(() => {
    for reason in ["", "x".repeat(256), "two\nlines"] {
      expect intake("vouch --reason '{reason}'").exit_code == 2
    }

    expect intake("vouch").exit_code == 2 and outages().is_empty()
    expect scene.reply_on(scene.connect_and_send(`{"vouch":"two\nlines"}` + "\n"))
      == :refused(:bad_request)
    expect vouch("x".repeat(255)).ends_with("x)\n")
  })
}

test "a vouch that can't be saved isn't confirmed" {
  with_clerk(() => {
    set_disk_fault(:full)
    result = intake("vouch --reason checked")
    expect result.exit_code == 1 and result.stdout == ""
  })
}

test "whatever fails, a vouch that was confirmed is kept" {
  set_time_limit(120s)
  with_clerk(() => {
    told = simulate(() => intake("vouch --reason checked"))
    main_host().power_loss()
    restart_after(1s)
    listed = intake("outages").stdout
    expect listed.ends_with(told.stdout) and (told.exit_code == 0) == (told.stdout != "")
    expect listed.count("vouched") <= 1
  })
}

test "vouches that are made at once are all kept" {
  set_time_limit(120s)
  with_clerk(() => {
    lines = simulate(only: [], () => tasks.map(["a", "b", "c"], reason => vouch(reason)))
    listed = intake("outages").stdout
    expect listed.count("vouched") == 3 and lines.all(line => listed.contains(line))
  })
}

test "an upload notes the vouches that came before it began, and not before it ended" {
  with_clerk(() => {
    earlier = begin_upload("brief", 5, "he", ["brief", "photo"])
    _ = vouch()
    move_clock(-1h)
    expect scene.reply_on(begin_upload("photo", 1, "x", ["brief", "photo"])) is :stored(_)
    earlier.add("llo")
    expect scene.reply_on(earlier) is :stored(_)
    expect scene.status().uploads.map(upload => upload.vouches_before) == [0, 1]
  })
}

// ## What a vouch does to the marks

const year = 365 * 24h
const timely: Str = "timely (every part arrived by its deadline)"

const doubtful: Str =
  "needs a clerk's decision (it depends on when a part would have arrived, but for a fault)"

const late: Str = "late (a part arrived after its deadline)"

// Files a package whole, and returns its mark.
fn mark_on_filing(reference: Str, deadline: Str = "appeal", parts: Str = "brief") -> Text {
  for name in parts.words() { write_file(name, name) }
  result = intake("file {reference} --deadline {deadline} {parts}")
  result.stdout.cut_text("Marked: ").1?.trim() else panic("it has a receipt")
}

fn slip_and_mend_the_clock() {
  move_clock(year)
  wait(3s)
  move_clock(-year)
}

fn skip_to_noon_after_the_deadline() {
  skip_to("10T21:55")
  stay_up_until("11T00:05")
  skip_to("11T12:00")
}

test "a vouch ends the doubt about the clock, for filings that begin after it" {
  set_time_limit(120s)
  with_clerk(() => {
    move_clock(year)
    write_file("brief", "brief")
    expect intake("file a --deadline appeal brief photo").exit_code == 1
    wait(3s)
    move_clock(-year)
    expect mark_on_filing("b") == doubtful
    receipt_of_b = intake("show b")

    _ = vouch()
    crash_for(1s)
    expect outages()[1..] == [
      "the clock was set forward by 31536000.0 s",
      "the clock was set back by 31536000.0 s",
      "user 0 vouched for the clock (checked)",
    ]
    expect mark_on_filing("c") == timely
    expect mark_on_filing("a", parts: "brief photo") == doubtful

    skip_to_noon_after_the_deadline()
    expect mark_on_filing("d") == late
    expect intake("show b") == receipt_of_b
  })
}

test "a vouch doesn't cover that day's deadline, or a later change of the clock" {
  set_time_limit(120s)
  with_clerk(() => {
    slip_and_mend_the_clock()
    skip_to("01T12:00")
    _ = vouch()
    expect mark_on_filing("today", deadline: "today") == doubtful

    skip_to("10T12:00")
    move_clock(-5m)
    wait(2s)
    skip_to("10T21:45")
    stay_up_until("10T23:54")
    expect mark_on_filing("sooner") == timely
    stay_up_until("10T23:56")
    expect mark_on_filing("later") == doubtful
  })
}

test "a vouch sets aside the year of downtime that a reboot with a wrong clock showed" {
  set_time_limit(120s)
  with_clerk(() => {
    main_host().power_loss()
    write_file(scene.boot_id, "second boot\n")
    move_clock(year)
    restart_after(1m)
    expect outages()[0].starts_with("the machine restarted, and was down for 315360")
    move_clock(-year)
    _ = vouch()

    skip_to_noon_after_the_deadline()
    expect mark_on_filing("mine") == late
  })
}

test "a vouch takes in a change of the clock just before it, and not one just after it" {
  with_clerk(() => {
    slip_and_mend_the_clock()
    _ = vouch()
    expect mark_on_filing("covered") == timely
    _ = vouch()
    move_clock(-year)
    wait(3s)
    move_clock(year)
    expect mark_on_filing("not-covered") == doubtful
  })
}

test "a vouch doesn't cover a filing whose first upload was still running" {
  with_clerk(() => {
    slip_and_mend_the_clock()
    connection = begin_upload("brief", 5, "he")
    _ = vouch()
    expect scene.reply_on(begin_upload("brief", 5, "hello")) is :stored(_)
    _ = take connection
    wait(2s)
    expect scene.receipt().assessment.ground == :unsure_arrival
  })
}
