// Whole stories, from the first upload to the mark.
import tasks
import server/scenarios { CommandResult, main_host, move_clock, wait, write_file }
import ./helpers/courts { closing_soon, with_busy_seconds }
import ./helpers/scene {
  begin_upload, crash_for, file_both, intake, pdf, receipt, restart_after, second, set_rules,
  truncated_pdf, with_intake, without_milliseconds,
}
import ./timeliness { Ground }

with scenarios

fn file_now() -> Ground {
  scene.write_package()
  expect intake(file_both).exit_code == 0
  receipt().assessment.ground
}

// Runs a scene in which the court allows for no wait, from a few seconds after the start.
fn with_no_allowance(story: fn()) {
  with_intake(() => {
    write_file("court.json", with_busy_seconds(closing_soon, 0))
    story()
  })
}

test "a package that's filed in time gets its receipt, and the same one ever after" {
  with_intake(() => {
    expect file_now() == :in_time
    first = intake("show mine").stdout
    expect without_milliseconds(first) == """
      Filing 0/mine, for answer
      Receipt 1, issued 2027-03-01 09:00:00 GMT
        brief.pdf
          arrived 2027-03-01 09:00:00 GMT, 40 bytes
          sha256 3a69f1cf5495e62f7d9db039e5781d67d19c6cab1f2443db57d57717b0faac91
        photo
          arrived 2027-03-01 09:00:00 GMT, 5 bytes
          sha256 2cf24dba5fb0a30e26e83b2ac5b9e29e1b161e5c1fa7425e73043362938b9824
      Due: 2027-03-01 09:02:00 GMT
      Marked: timely (every part arrived by its deadline)

      """

    main_host().power_loss()
    write_file("court.json", closing_soon.replace("2027-03-01", "2027-02-01"))
    restart_after(100h)
    expect intake(file_both).stdout == first
  })
}

test "a package is late if an exhibit is" {
  with_no_allowance(() => {
    write_file("brief.pdf", pdf)
    expect intake(file_both).stdout.contains("If completed now: timely")
    wait(2m)
    expect intake("show mine").stdout.contains("If completed now: late")
    expect file_now() == :missed
  })
}

test "a package that may have waited for a busy intake goes to a clerk" {
  mark = "needs a clerk's decision (it depends on how long a busy intake kept the filer waiting)"
  with_intake(() => {
    write_file("brief.pdf", pdf)
    expect intake(file_both).exit_code == 1
    wait(179s)
    expect intake("show mine").stdout.contains("If completed now: {mark}\n")
    expect file_now() == :unsure_wait and second(receipt().lines[1].arrival.at) == 179
    expect intake("show mine").stdout.contains("Marked: {mark}\n")
    expect intake("list --undecided").stdout == "0/mine\tanswer\tneeds a clerk's decision\n"
  })
}

test "a new busy_seconds leaves a receipt as it is, and a mistaken one is ignored" {
  with_no_allowance(() => {
    wait(121s)
    expect file_now() == :missed
    late = intake("show mine")

    set_rules(with_busy_seconds(closing_soon, 300))
    write_file("court.json", with_busy_seconds(closing_soon, each(-1, 3601)))
    wait(287s)
    expect intake("file second --deadline answer photo").stdout.contains("a busy intake")
    wait(2s)
    expect intake("file third --deadline answer photo").stdout.contains("Marked: late")
    expect intake("show mine") == late
  })
}

test "a correction keeps the original's time for two court days, which skip the holiday" {
  (delay, expected) = each((71h, Ground.corrected), (73h, Ground.missed))
  with_no_allowance(() => {
    write_file("brief.pdf", truncated_pdf)
    write_file("photo", "hello")
    expect intake(file_both).stdout.contains("is missing), due 2027-03-04 09:02:00.000 GMT")

    // The intake is down in the meantime, but it's back before the last day's cutoff.
    crash_for(71h)
    if delay > 72h {
      crash_for(1h - 30s)
      wait(3m)
    }

    expect file_now() == expected
    expect receipt().lines[0].original_arrived is some(original) and second(original) == 0
  })
}

// The filer comes back at 09:02:30, and the court excuses 30 s of downtime.
test "whenever the crash came, the mark agrees with how long the intake was really down" {
  tenths = each(0, 250, 285, 295, 299, 301, 305, 315, 325, 340, 800)
  down = tenths * 100ms
  with_no_allowance(() => {
    wait(30s + each(0ms, 450ms))
    crash_for(down)
    wait(2m - down)
    match file_now() {
      :extended => expect down >= 30s
      :missed => expect down < 30s
      else => expect receipt().assessment.ground == :unsure_outage and 28s < down < 34s
    }
  })
}

test "an upload that a short crash interrupts goes to a clerk" {
  with_intake(() => {
    wait(115s)
    _connection = begin_upload("brief.pdf", pdf.size, "%PDF", ["brief.pdf", "photo"])
    write_file("photo", "hello")
    _ = intake(file_both)
    crash_for(10s)
    expect file_now() == :unsure_arrival
    expect intake("show mine").stdout
      .contains("Note: an upload of brief.pdf began 2027-03-01 09:01:55")
  })
}

test "an upload that waits out a freeze, and is then lost in a crash, goes to a clerk" {
  with_intake(() => {
    write_file("photo", "hello")
    _ = intake(file_both)
    wait(110s)
    main_host().pause(20s)
    _connection = begin_upload("brief.pdf", pdf.size, "%PDF", ["brief.pdf", "photo"])
    wait(25s)
    crash_for(10s)
    expect file_now() == :unsure_arrival
  })
}

test "an upload that the filer gives up on during a freeze goes to a clerk" {
  with_intake(() => {
    write_file("photo", "hello")
    _ = intake(file_both)
    wait(105s)
    connection = begin_upload("brief.pdf", pdf.size, "%PDF", ["brief.pdf", "photo"])
    wait(5s)
    main_host().pause(20s)
    _ = take connection
    wait(1m)
    expect file_now() == :unsure_arrival
  })
}

test "an upload that the filer keeps open over the deadline doesn't excuse a late one" {
  with_no_allowance(() => {
    wait(115s)
    placeholder = begin_upload("brief", 5, "")
    wait(10s)
    expect scene.reply_on(begin_upload("brief", 5, "hello")) is :stored(_)
    wait(10s)
    _ = take placeholder
    wait(2s)
    expect receipt().assessment.ground == :missed
    expect scene.status().uploads[0].progress is :broke_off(_, 0)
  })
}

test "an upload that has gone silent holds up the receipt for a minute, and not the checks" {
  with_intake(() => {
    _silent = begin_upload("brief", 5, "he")
    expect scene.reply_on(begin_upload("brief", 5, "hello")) is :stored(_)
    wait(59s)
    expect scene.status().stage is :processing and scene.status().parts[0].standing is :accepted(_)
    wait(3s)
    expect receipt().assessment.ground == :in_time
  })
}

// In seconds. An attempt starts this long after 09:01:50, and the cutoff is at 09:02.
type Seconds = Int where 0 <= it <= 20
data Attempt { start: Seconds, length: Seconds, is_finished: Bool }

test "with no fault, nothing that a filer does brings in a clerk" (drawn: [Attempt; 3]) {
  set_time_limit(120s)
  attempts = drawn[..] + [Attempt { start: 15, length: 0, is_finished: true }]
  with_no_allowance(() => {
    wait(110s)
    _ = tasks.map(attempts, attempt => {
      _ = tasks.sleep(attempt.start * 1s)
      connection = begin_upload("brief", 5, "hell")
      _ = tasks.sleep(attempt.length * 1s)
      if attempt.is_finished { connection.add("o") }
    })

    wait(2s)
    is_timely = attempts.any(attempt => attempt.is_finished and attempt.start + attempt.length < 10)
    expect receipt().assessment.ground == if is_timely { :in_time } else { :missed }
  })
}

test "a clock that's set back doesn't make a late filing timely" {
  with_intake(() => {
    wait(150s)
    move_clock(-1m)
    expect file_now() == :unsure_arrival
  })
}

test "a deadline from before the first heartbeat goes to a clerk" {
  with_intake(() => {
    set_rules(closing_soon.replace("2027-03-01", "2027-02-26"))
    expect file_now() == :unsure_outage
  })
}

test "a clerk, and nobody else, settles a doubtful filing" {
  with_intake(() => {
    write_file("brief.pdf", pdf)
    expect intake("file mine --deadline motion brief.pdf").exit_code == 0
    expect intake("file sure --deadline answer brief.pdf").exit_code == 0
    expect intake("file unfinished --deadline answer brief.pdf photo").exit_code == 1
    expect intake("list --undecided").stdout == "0/mine\tmotion\tneeds a clerk's decision\n"
    expect intake("decide mine --mark timely --reason please").stderr.contains("only a clerk")

    scene.appoint_clerks([0])
    issued = receipt()
    expect intake("decide unfinished --mark late --reason no").stderr
      .contains("until it has its receipt")
    expect intake("decide 0/mine --mark late --reason untimely").exit_code == 0
    expect intake("list").stdout.starts_with("0/mine\tmotion\tlate\n")
    expect intake("decide 0/mine --mark timely --reason reconsidered").exit_code == 0

    main_host().power_loss()
    restart_after(1m)
    expect intake("list --undecided").stdout == ""
    expect intake("list").stdout
      == "0/mine\tmotion\ttimely\n0/sure\tanswer\ttimely\n0/unfinished\tanswer\tno receipt yet\n"
    expect intake("show mine").stdout.count("Decided: ") == 2 and receipt() == issued
  })
}

test "a filing for an unlisted deadline is shown with no due times" {
  with_intake(() => {
    set_rules(closing_soon.replace(`"answer"`, `"reply"`))
    _ = begin_upload("photo.pdf", 24, "%PD", ["brief.pdf", "photo.pdf"])
    wait(1s)
    write_file("brief.pdf", "hello")
    expect without_milliseconds(intake("file mine --deadline answer brief.pdf photo.pdf").stdout)
      == """
        Filing 0/mine, for answer
        No receipt yet: the package is incomplete
          brief.pdf: defective (it isn't a PDF)
            arrived 2027-03-01 09:00:11 GMT, 5 bytes
            sha256 {scene.digest("hello")}
          photo.pdf: missing
        If completed now: needs a clerk's decision (the court's rules don't list this deadline)
        Note: an upload of photo.pdf began 2027-03-01 09:00:10 GMT, and broke off after 3 bytes

        """
  })
}

test "serve needs room for at least eight connections" {
  scene.with_machine(() => {
    expect intake("serve --data data --rules court.json --max-connections 7") == CommandResult {
      exit_code: 2,
      stderr: "intake: --max-connections: must be at least 8 (see --help)\n",
    }
  })
}
