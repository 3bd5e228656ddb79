import codec
import sha256
import server/scenarios { main_host, remove_file, set_disk_fault, wait, write_file }
import ./helpers/scene {
  begin_upload, intake, pdf, reply_on, restart_after, second, status, truncated_pdf, with_intake,
}

with scenarios

const file_brief: Str = "file mine --deadline answer brief.pdf"

fn stored_path() -> Text { "data/documents/{codec.hex(sha256.sha256(pdf))}" }

// Leaves the brief stored, with the intake killed partway through its checks.
fn crash_during_checks(brief: Str = pdf) {
  set_disk_fault(:slow(1s))
  expect reply_on(begin_upload("brief.pdf", brief.size, brief, ["brief.pdf"])) is :stored(_)
  main_host().power_loss()
  set_disk_fault(:ok)
}

test "a defective part is reported, and can be corrected" {
  with_intake(() => {
    write_file("brief.pdf", truncated_pdf)
    for _ in 0..2 {
      result = intake(file_brief)
      expect result.exit_code == 1
      expect result.stdout.contains("brief.pdf: defective (the PDF's end is missing)")
    }

    write_file("brief.pdf", pdf)
    expect intake(file_brief).exit_code == 0
    expect status().uploads.size == 2
  })
}

test "only a PDF's last kilobyte can hold its end" {
  with_intake(() => {
    write_file("brief.pdf", pdf + " ".repeat(1024))
    expect intake(file_brief).exit_code == 1
    write_file("brief.pdf", pdf + " ".repeat(200_000) + pdf)
    expect intake(file_brief).exit_code == 0
  })
}

test "checks that a crash interrupts are finished after it" {
  with_intake(() => {
    crash_during_checks()
    restart_after(1h)
    expect status().parts[0].standing is :accepted(arrival) and second(arrival.at) == 0
  })
}

// Found on Monday, it would be due on Thursday. Found on Wednesday, it's due on Friday.
test "checks that are held up take no time from a correction period" {
  with_intake(() => {
    crash_during_checks(truncated_pdf)
    restart_after(48h)
    expect intake("show mine").stdout.contains("is missing), due 2027-03-05 09:02:00.000 GMT")
  })
}

test "a document that the disk damages is asked for again, and keeps its time" {
  with_intake(() => {
    crash_during_checks()
    if each(true, false) { remove_file(stored_path()) } else { write_file(stored_path(), "%PDF-") }
    restart_after(1h)
    expect status().parts[0].standing is :not_stored(_)

    write_file("brief.pdf", pdf)
    expect intake(file_brief).exit_code == 0
    expect status().parts[0].standing is :accepted(arrival) and second(arrival.at) == 0
  })
}

test "a filer isn't kept waiting for checks that are stuck" {
  with_intake(() => {
    crash_during_checks()
    main_host().edit_disk(disk => { disk.denied = [stored_path()] })
    restart_after(1s)
    write_file("brief.pdf", pdf)
    result = intake(file_brief)
    expect result.exit_code == 1 and result.stdout.contains("the checks are under way")

    main_host().edit_disk(disk => { disk.denied = [] })
    wait(2s)
    expect intake(file_brief).exit_code == 0
  })
}
