// Stories in which an outage moves a due time.
import server/scenarios { main_host, wait, write_file }
import ./helpers/courts { closing_at_midnight }
import ./helpers/days { file, send_back, skip_to, stay_up_late, stay_up_until, with_clerk }
import ./helpers/scene { crash_for, intake, pdf }

with scenarios

// These are the midnights that begin the days.
fn unmoved(day: Str) -> Text { "2027-03-{day} 00:00:00.000 UTC" }

fn moved(day: Str, from: Str) -> Text { "{unmoved(day)} (moved by an outage from {unmoved(from)})" }

// The first 3 s of a crash are in doubt.
fn outage_on(day: Str) {
  skip_to("{day}T22:00")
  stay_up_until("{day}T23:10")
  crash_for(703s)
  stay_up_until("{day}T23:59")
}

fn file_only_brief(reference: Str = "mine", deadline: Str = "answer") {
  write_file("brief.pdf", pdf)
  expect intake("file {reference} --deadline {deadline} brief.pdf lacking/photo.pdf").exit_code == 1
}

// Returns the lines that give a due time.
fn due_lines(reference: Str = "mine") -> List<Text> {
  lines = intake("show {reference}").stdout.lines()
  lines.filter(line => line.contains(", due ") or line.starts_with("Due: ")).map(line => copy line)
}

fn lacks_photo(due: Str) -> List<Text> { ["  photo.pdf: missing, due {due}", "Due: {due}"] }

test "an outage moves the due times, and the receipt has the same one" {
  set_time_limit(120s)
  with_clerk(() => {
    skip_to("02T12:00")
    file_only_brief()
    outage_on("02")
    skip_to("03T12:00")
    due = "2027-03-04 00:00:00.000 UTC (moved by an outage from 2027-03-03 00:00:00.000 UTC)"
    expect due_lines() == lacks_photo(due)
    expect file(pdf).stdout
      .ends_with("\nDue: {due}\nMarked: timely (an outage moved the deadline)\n")
  })
}

test "a second outage moves the due times again, and one on a Friday moves them to Monday" {
  set_time_limit(120s)
  with_clerk(() => {
    skip_to("02T12:00")
    file_only_brief()
    file_only_brief("other", "reply")
    outage_on("02")
    outage_on("03")
    skip_to("04T12:00")
    expect due_lines() == lacks_photo(moved("05", from: "03"))

    outage_on("05")
    skip_to("06T12:00")
    expect due_lines("other") == lacks_photo(moved("09", from: "06"))
  })
}

type Trouble = long_crash | freeze | short_crash

test "a sure move is shown before the cutoff, and a doubtful one never is" {
  set_time_limit(120s)
  (trouble, due, outlook) = each(
    (Trouble.long_crash, moved("04", from: "03"), "timely"),
    (Trouble.freeze, unmoved("03"), "needs a clerk's decision"),
    (Trouble.short_crash, unmoved("03"), "late"),
  )
  with_clerk(() => {
    skip_to("02T12:00")
    file_only_brief()
    skip_to("02T22:00")
    stay_up_until("02T22:15")
    match trouble {
      :long_crash => crash_for(703s)
      :freeze => main_host().pause(700s)
      :short_crash => crash_for(500s)
    }

    stay_up_until("02T23:00")
    expect due_lines() == lacks_photo(due)
    stay_up_until("03T00:01")
    skip_to("03T12:00")
    expect due_lines() == lacks_photo(due)
    expect intake("show mine").stdout.contains("\nIf completed now: {outlook} (")
  })
}

// The intake is up for the evening of each other day until then.
fn only_outage_on(day: Str) {
  for earlier in ["02", "03"] {
    if earlier < day { stay_up_late(earlier) }
  }

  outage_on(day)
}

test "an exhibit with an extra day is only moved by an outage on that day" {
  set_time_limit(120s)
  (day, exhibit_due, main_due) = each(
    ("02", unmoved("04"), moved("04", from: "03")),
    ("03", moved("05", from: "04"), unmoved("03")),
  )
  with_clerk(() => {
    write_file("court.json", closing_at_midnight.replace(`"exhibit_days": 0`, `"exhibit_days": 1`))
    skip_to("02T12:00")
    file_only_brief()
    only_outage_on(day)
    expect due_lines() == ["  photo.pdf: missing, due {exhibit_due}", "Due: {main_due}"]
  })
}

test "a defective part is only moved by an outage on the last day of its period" {
  set_time_limit(120s)
  (day, brief_due, main_due) = each(
    ("02", unmoved("05"), moved("04", from: "03")),
    ("04", moved("06", from: "05"), unmoved("03")),
  )
  with_clerk(() => {
    skip_to("02T12:00")
    expect file("").exit_code == 1
    only_outage_on(day)
    expect due_lines()
      == ["  brief.pdf: defective (the file is empty), due {brief_due}", "Due: {main_due}"]
  })
}

test "a returned part is moved by an outage on the last day of its period" {
  set_time_limit(120s)
  with_clerk(() => {
    skip_to("02T12:00")
    expect file(pdf).exit_code == 0
    stay_up_late("02")
    skip_to("05T10:00")
    _ = send_back()
    outage_on("09")
    skip_to("10T12:00")
    due: Text = "Due: {unmoved("03")}"
    expect due_lines() == [due, "  brief.pdf: returned, due {moved("11", from: "10")}", due]
  })
}

test "a defective file that surely came late brings no later due time" {
  set_time_limit(120s)
  (has_outage, sent, brief_due, outlook) = each(
    (false, "03T12:00", unmoved("03"), "late"),
    (false, "03T00:00", unmoved("06"), "needs a clerk's decision"),
    (true, "03T12:00", unmoved("06"), "timely"),
    (true, "04T12:00", moved("04", from: "03"), "late"),
  )
  with_clerk(() => {
    skip_to("02T12:00")
    expect intake("file mine --deadline answer lacking/brief.pdf photo.pdf").exit_code == 1
    if has_outage { outage_on("02") } else { stay_up_late("02") }
    if sent == "04T12:00" { stay_up_late("03") }
    if sent == "03T00:00" { stay_up_until(sent) } else { skip_to(sent) }
    wait(30s)
    expect file("").stdout.contains("\nIf completed now: {outlook} (")
    expect due_lines()[0] == "  brief.pdf: defective (the file is empty), due {brief_due}"
  })
}

test "a receipt keeps the due time that it was issued with" {
  (filed, due) = each(("02T12:00", unmoved("03")), ("03T12:00", moved("04", from: "03")))
  with_clerk(() => {
    skip_to(filed)
    issued = file(pdf)
    expect issued.exit_code == 0 and issued.stdout.contains("\nDue: {due}\n")

    skip_to("05T12:00")
    expect intake("show mine") == issued

    main_host().power_loss()
    write_file("court.json", closing_at_midnight.replace("2027-03-02", "2027-03-22"))
    scene.restart_after(1s)
    expect intake("show mine") == issued
  })
}
