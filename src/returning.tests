// Stories in which a clerk returns a part.
import server/scenarios { CommandResult, main_host, move_clock, set_disk_fault, wait, write_file }
import ./helpers/courts { closing_at_midnight }
import ./helpers/days {
  begin_brief, file, photo, send_back, send_brief, skip_to, stay_up_late, stay_up_until, with_clerk,
}
import ./helpers/scene {
  crash_for, digest, files_in, intake, pdf, receipt, reply_on, signed, without_milliseconds,
}

with scenarios

fn refusal(message: Str) -> CommandResult {
  CommandResult { exit_code: 1, stderr: "error: {message}\n" }
}

// The intake is down for the days that are skipped, and that moves the deadline.
test "a returned part is shown as due, and its replacement brings a new receipt" {
  with_clerk(() => {
    skip_to("02T12:00")
    first = file(pdf).stdout
    skip_to("05T10:00")
    returned = send_back()
    expect returned.starts_with(first) and returned == intake("show mine").stdout
    expect without_milliseconds(returned[first.size..]) == """
      Returned: brief.pdf, by user 0 on 2027-03-05 10:00:00 UTC (unsigned)
      No new receipt yet: the package is incomplete
        brief.pdf: returned, due 2027-03-10 00:00:00 UTC
          arrived 2027-03-02 12:00:00 UTC, 40 bytes
          sha256 {digest(pdf)}
        photo.pdf: accepted
          arrived 2027-03-02 12:00:00 UTC, 24 bytes
          sha256 {digest(photo)}
      Due: 2027-03-06 00:00:00 UTC (moved by an outage from 2027-03-03 00:00:00 UTC)
      If completed now: timely (a defect was corrected within the correction period)

      """

    for command in ["list", "list --returned"] {
      expect intake(command).stdout == "0/mine\tanswer\treturned for correction\n"
    }

    expect file(pdf) == CommandResult {
      ..refusal("brief.pdf: a clerk returned this file, so its replacement has to differ"),
      stdout: returned,
    }

    skip_to("09T12:00")
    replaced = file(signed)
    history = returned.cut_text("No new receipt yet").0
    expect replaced.exit_code == 0 and replaced.stdout.starts_with(history)
    expect without_milliseconds(replaced.stdout[history.size..]) == """
      Receipt 2, issued 2027-03-09 12:00:00 UTC, replacing receipt 1
        brief.pdf
          arrived 2027-03-09 12:00:00 UTC, 23 bytes
          sha256 {digest(signed)}
          corrects a file that arrived 2027-03-02 12:00:00 UTC
        photo.pdf
          arrived 2027-03-02 12:00:00 UTC, 24 bytes
          sha256 {digest(photo)}
      Due: 2027-03-10 00:00:00 UTC (moved by an outage from 2027-03-03 00:00:00 UTC)
      Marked: timely (a defect was corrected within the correction period)

      """

    expect intake("list").stdout == "0/mine\tanswer\ttimely\n"
    expect intake("list --returned").stdout == ""
    expect intake("fetch mine --to new").exit_code == 0
    expect intake("fetch mine --to old --receipt 1").exit_code == 0
    expect files_in("new") == [("brief.pdf", signed), ("photo.pdf", photo)]
    expect files_in("old") == [("brief.pdf", pdf), ("photo.pdf", photo)]
  })
}

test "a return that's refused changes nothing" {
  with_clerk(() => {
    expect intake("return 0/mine brief.pdf --reason no") == refusal("there's no such filing")
    expect file("").exit_code == 1
    expect intake("return 0/mine photo.pdf --reason no")
      == refusal("a part can't be returned until its filing has a receipt")

    expect file(pdf).exit_code == 0
    returned = send_back()
    expect intake("return 0/mine brief.pdf --reason no")
      == refusal("that part is already out for correction")
    expect intake("return 0/mine map --reason no") == refusal("the filing doesn't list that part")
    for reason in ["", "x".repeat(256), "two\nlines"] {
      expect intake("return 0/mine photo.pdf --reason '{reason}'").exit_code == 2
    }

    set_disk_fault(:full)
    expect intake("return 0/mine photo.pdf --reason no").exit_code == 1
    set_disk_fault(:ok)
    crash_for(1s)
    expect intake("show mine").stdout == returned
  })
}

test "an upload that began before a return doesn't answer it, whatever the clock read" {
  was_replaced = each(false, true)
  with_clerk(() => {
    if was_replaced {
      expect file(pdf + "\n").exit_code == 0
      _ = send_back()
    }

    expect file(pdf).exit_code == 0
    early = begin_brief(signed, signed[..4])
    wait(1s)
    move_clock(-1h)
    _ = send_back()
    early.add(signed[4..])
    expect reply_on(early) == :refused(:has_receipt)
    expect scene.status().parts[0].standing is :returned(_)

    move_clock(-1h)
    expect file(signed).exit_code == 0
  })
}

test "another client can't answer a return with the returned file" {
  with_clerk(() => {
    expect file(pdf).exit_code == 0
    returned = send_back()
    expect send_brief(pdf) is :stored(_)
    wait(2s)
    expect intake("show mine").stdout == returned
  })
}

// ## The marks

const in_time: Str = "timely (every part arrived by its deadline)"
const corrected: Str = "timely (a defect was corrected within the correction period)"
const late: Str = "late (a part arrived after its deadline)"

// Files the package, and returns the mark on its latest receipt.
fn mark_of(brief: Str, deadline: Str = "answer") -> Text {
  result = file(brief, deadline)
  expect result.exit_code == 0
  result.stdout.split_text("Marked: ").last()?.trim() else panic("it has a receipt")
}

fn return_a_timely_brief() {
  skip_to("02T12:00")
  expect mark_of(pdf) == in_time
  stay_up_late("02")
  skip_to("05T10:00")
  _ = send_back()
}

test "a replacement just after its period may have waited, and a later one is late" {
  set_time_limit(120s)
  (delay, expected) = each(
    (-1s, corrected),
    (30s, "needs a clerk's decision (it depends on how long a busy intake kept the filer waiting)"),
    (61s, late),
  )
  with_clerk(() => {
    return_a_timely_brief()
    stay_up_late("09")
    wait(1m + delay)
    expect mark_of(signed) == expected
  })
}

test "an empty file doesn't lengthen a return's period" {
  set_time_limit(120s)
  with_clerk(() => {
    return_a_timely_brief()
    skip_to("09T12:00")
    expect file("").stdout
      .contains("  brief.pdf: defective (the file is empty), due 2027-03-10 00:00:00.000 UTC\n")
    stay_up_late("09")
    skip_to("10T12:00")
    expect mark_of(signed) == late
  })
}

test "an outage on the last day of a return's period lengthens it" {
  set_time_limit(120s)
  with_clerk(() => {
    return_a_timely_brief()
    skip_to("09T22:00")
    stay_up_until("09T23:10")
    crash_for(703s)
    stay_up_until("10T00:01")
    skip_to("10T12:00")
    expect mark_of(signed) == "timely (an outage moved the deadline)"
  })
}

test "a court that grants no correction period grants none for a return" {
  set_time_limit(120s)
  with_clerk(() => {
    write_file(
      "court.json",
      closing_at_midnight.replace(`"correction_days": 2`, `"correction_days": 0`),
    )
    skip_to("02T12:00")
    expect mark_of(pdf) == in_time
    stay_up_late("02")
    skip_to("05T10:00")
    expect send_back().contains("  brief.pdf: returned, due 2027-03-03 00:00:00.000 UTC\n")
    skip_to("05T11:00")
    expect mark_of(signed) == late
  })
}

fn return_a_corrected_brief() {
  skip_to("02T12:00")
  expect file("").exit_code == 1
  skip_to("04T12:00")
  expect mark_of(pdf) == corrected
  skip_to("08T10:00")
  _ = send_back()
}

test "each return has its own period, and no returned file answers a later one" {
  with_clerk(() => {
    return_a_corrected_brief()
    skip_to("10T12:00")
    expect mark_of(signed) == corrected
    skip_to("11T10:00")
    returned = send_back()
    for brief in [pdf, signed] {
      result = file(brief)
      expect result.exit_code == 1 and result.stdout == returned
    }

    skip_to("15T12:00")
    expect mark_of(signed + "\n") == corrected
    expect intake("show mine").stdout.contains(" UTC, replacing receipt 2\n")
  })
}

test "a late replacement stays late when it's replaced in turn" {
  set_time_limit(120s)
  with_clerk(() => {
    return_a_corrected_brief()
    stay_up_late("10")
    skip_to("11T12:00")
    expect mark_of(signed) == late
    _ = send_back()
    expect mark_of(signed + "\n") == late
  })
}

test "a part that's returned early still has its own deadline, and a period for a defect" {
  with_clerk(() => {
    expect mark_of(pdf, "reply") == in_time
    expect send_back().contains("  brief.pdf: returned, due 2027-03-06 00:00:00.000 UTC\n")
    skip_to("05T12:00")
    if each(true, false) {
      expect mark_of(signed, "reply") == in_time
    } else {
      expect file("", "reply").stdout.contains("is empty), due 2027-03-10 00:00:00.000 UTC\n")
      skip_to("09T12:00")
      expect mark_of(signed, "reply") == corrected
    }
  })
}

test "several parts can be out, each with its own period, and outlast a power cut" {
  set_time_limit(120s)
  with_clerk(() => {
    return_a_timely_brief()
    write_file("photo.pdf", photo + "\n")
    expect file(pdf).stderr
      .contains("photo.pdf: an earlier file was accepted for this part, and can't be replaced")

    write_file("photo.pdf", photo)
    skip_to("08T10:00")
    returned = send_back("photo.pdf")
    main_host().power_loss()
    scene.restart_after(1s)
    expect intake("show mine").stdout == returned and returned.count("\nReturned: ") == 2
    expect returned.contains("  photo.pdf: returned, due 2027-03-11 00:00:00.000 UTC\n")

    skip_to("09T12:00")
    waiting = file(signed)
    expect waiting.exit_code == 1 and not waiting.stdout.contains("Receipt 2")
    skip_to("10T12:00")
    write_file("photo.pdf", photo + "\n")
    expect mark_of(signed) == corrected and receipt().number == 2
  })
}

test "a second draft from before a return only replaces the first once it's sent again" {
  with_clerk(() => {
    for brief in [pdf, signed] { expect send_brief(brief) is :stored(_) }
    expect file(pdf).exit_code == 0
    returned = send_back()
    wait(1m)
    expect intake("show mine").stdout == returned and returned.contains("brief.pdf: returned, due")
    expect file(signed).exit_code == 0 and scene.second(receipt().lines[0].arrival.at) >= 70
  })
}

// ## Decisions

// The first word of each receipt, decision and return.
fn docket_shown() -> List<Text> {
  words = intake("show mine").stdout.lines().map(line => copy line.cut(' ').0)
  words.filter(word => word is "Receipt" | "Decided:" | "Returned:")
}

test "a receipt that follows a decision needs another" {
  set_time_limit(120s)
  with_clerk(() => {
    stay_up_late("02")
    skip_to("03T12:00")
    expect mark_of(pdf) == late
    expect intake("decide mine --mark timely --reason excused").exit_code == 0
    skip_to("05T10:00")
    _ = send_back()
    expect intake("list --undecided").stdout == ""

    skip_to("08T12:00")
    expect mark_of(signed) == "needs a clerk's decision (a clerk decided an earlier receipt)"
    expect intake("list --undecided").stdout == "0/mine\tanswer\tneeds a clerk's decision\n"
    expect intake("decide mine --mark timely --reason still").exit_code == 0
    expect intake("list --undecided").stdout == ""
    expect docket_shown() == ["Receipt", "Decided:", "Returned:", "Receipt", "Decided:"]
  })
}

test "a decision closes a return that's never answered" {
  set_time_limit(120s)
  with_clerk(() => {
    return_a_timely_brief()
    stay_up_late("09")
    skip_to("11T12:00")
    expect intake("show mine").stdout.ends_with("If completed now: {late}\n")
    decided = intake("decide mine --mark late --reason unanswered").stdout
    expect decided.ends_with(" UTC (unanswered)\n") and receipt().number == 1
    expect intake("list").stdout == "0/mine\tanswer\tlate\n"
    expect intake("list --returned").stdout == ""

    expect file(signed) == CommandResult {
      ..refusal("brief.pdf: an earlier file was accepted for this part, and can't be replaced"),
      stdout: decided,
    }

    expect send_brief(signed) == :refused(:has_receipt)
    expect file(pdf) == CommandResult { stdout: decided }
  })
}

// Both need a clerk, since the court hasn't listed their deadline.
fn file_a_and_b() {
  write_file("brief.pdf", pdf)
  for reference in ["a", "b"] {
    expect intake("file {reference} --deadline motion brief.pdf photo.pdf").exit_code == 0
  }
}

test "a filing is listed as returned or as undecided, and never as both" {
  with_clerk(() => {
    file_a_and_b()
    expect intake("return a brief.pdf --reason unsigned").exit_code == 0
    expect intake("list --returned").stdout == "0/a\tmotion\treturned for correction\n"
    expect intake("list --undecided").stdout == "0/b\tmotion\tneeds a clerk's decision\n"
    expect intake("list --returned --undecided") == CommandResult {}
  })
}

test "another client is given a filing's decisions in the order that they were made" {
  with_clerk(() => {
    file_a_and_b()
    for mark in ["late", "timely"] {
      expect intake("decide b --mark {mark} --reason 'it was {mark}'").exit_code == 0
    }

    :status(shown) =
      reply_on(scene.connect_and_send(`{"show":"b"}` + "\n")) else panic("the filing exists")
    expect shown.decisions.map(made => (made.ruling, copy made.reason))
      == [(:late, "it was late"), (:timely, "it was timely")]
  })
}
