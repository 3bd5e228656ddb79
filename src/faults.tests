// These tests run many times, with a crash, a power cut or a disk error at each step in turn, and
// with the intake's tasks in different orders.
import tasks
import server/scenarios { main_host, read_file, wait, write_file }
import ./filing { Arrival, Upload }
import ./helpers/scene {
  file_both, intake, pdf, receipt, restart_after, signed, status, truncated_pdf, with_intake,
  write_package,
}

with scenarios

fn cut_power() {
  main_host().power_loss()
  restart_after(1s)
  wait(2s)
}

fn saved_arrivals() -> List<Upload> {
  if intake("show mine").exit_code != 0 { return [] }
  status().uploads.filter(upload => upload.progress is :arrived(_))
}

fn expect_documents_on_disk() {
  contents = receipt().lines.map(line => read_file("data/documents/{line.arrival.sha256}") else "")
  expect contents == [pdf, "hello"]
}

fn first_arrival(uploads: [Upload], sha256: Str) -> Arrival? {
  uploads
    .filter_map(upload => if upload.progress is :arrived(arrival) { some(arrival) } else { none })
    .filter(arrival => arrival.sha256 == sha256)
    .min_by(arrival => arrival.at)
}

test "whatever fails, a receipt is backed by its documents, and arrivals keep their times" {
  set_time_limit(120s)
  with_intake(() => {
    write_package()
    told = simulate(() => intake(file_both))
    wait(2s)
    arrivals = saved_arrivals()
    cut_power()

    // What the filer was told still holds.
    expect saved_arrivals() == arrivals
    shown = intake("show mine").stdout
    if told.exit_code == 0 { expect shown == told.stdout }
    for line in told.stdout.lines() {
      if line.starts_with("    arrived") { expect shown.contains(line) }
    }

    if shown.contains("\nReceipt") { expect_documents_on_disk() }

    // The same command finishes the job.
    expect intake(file_both).exit_code == 0
    cut_power()
    expect_documents_on_disk()
    for line in receipt().lines {
      if first_arrival(arrivals, line.arrival.sha256) is some(first) {
        expect line.arrival == first
      }
    }
  })
}

test "whatever fails during a correction, the original's time is kept" {
  set_time_limit(120s)
  with_intake(() => {
    write_package()
    write_file("brief.pdf", truncated_pdf)
    expect intake(file_both).exit_code == 1
    :defective(original, _) = status().parts[0].standing else panic("the brief is cut short")

    scene.crash_for(10m)
    write_package()
    _ = simulate(() => intake(file_both))
    cut_power()
    expect intake(file_both).exit_code == 0
    expect receipt().lines[0].original_arrived == original.at
    expect receipt().assessment.ground.mark is not :late
    expect_documents_on_disk()
  })
}

test "filers who act at once get one receipt for each filing, each with its own number" {
  set_time_limit(120s)
  with_intake(() => {
    write_package()
    commands = [file_both, file_both, "file other --deadline answer photo"]
    results = simulate(only: [], () => tasks.map(commands, command => intake(command)))
    expect results.all(result => result.exit_code == 0)
    receipts = results.map(result => result.stdout.lines()[1])
    expect receipts[0] == receipts[1]
    expect receipts[1..].map(line => line.cut(',').0).sorted() == ["Receipt 1", "Receipt 2"]
    expect_documents_on_disk()
  })
}

// ## Returns

const return_brief: Str = "return 0/mine brief.pdf --reason unsigned"

// Makes the scene's user a clerk, files the package and returns what `file` printed.
fn file_as_clerk() -> Text {
  scene.appoint_clerks([0])
  write_package()
  intake(file_both).stdout
}

test "whatever fails, a return that was confirmed is kept, and the receipt is as it was" {
  set_time_limit(120s)
  with_intake(() => {
    first = file_as_clerk()
    told = simulate(() => intake(return_brief))
    cut_power()
    shown = intake("show mine").stdout
    expect shown.starts_with(first) and shown.count("\nReturned: ") <= 1
    if told.exit_code == 0 {
      expect shown == told.stdout and shown.contains("\nReturned: ")
    }
  })
}

test "whatever fails during a replacement, it keeps its time, and brings one new receipt" {
  set_time_limit(120s)
  with_intake(() => {
    _ = file_as_clerk()
    history = intake(return_brief).stdout.cut_text("No new receipt yet").0
    scene.crash_for(10m)
    write_file("brief.pdf", signed)
    told = simulate(() => intake(file_both))
    wait(2s)
    arrivals = saved_arrivals()
    cut_power()
    if told.exit_code == 0 { expect intake("show mine").stdout == told.stdout }

    finished = intake(file_both)
    expect finished.exit_code == 0 and finished.stdout.starts_with(history)
    expect receipt().number == 2 and receipt().assessment.ground.mark is not :late
    if first_arrival(arrivals, scene.digest(signed)) is some(first) {
      expect receipt().lines[0].arrival == first
    }

    cut_power()
    expect intake("fetch mine --to out").exit_code == 0
    expect scene.files_in("out") == [("brief.pdf", signed), ("photo", "hello")]
  })
}

test "of two clerks who return a part at once, one is refused" {
  set_time_limit(120s)
  with_intake(() => {
    _ = file_as_clerk()
    commands = [return_brief, return_brief, "return 0/mine photo --reason blurred"]
    results = simulate(only: [], () => tasks.map(commands, command => intake(command)))
    expect results[0].exit_code + results[1].exit_code == 1 and results[2].exit_code == 0
    expect intake("show mine").stdout.count("\nReturned: ") == 2
  })
}

// At some delays, the decision comes during the upload, the checks or the making of the receipt.
test "a decision that races a replacement either ends the return or follows the new receipt" {
  set_time_limit(120s)
  delay = each(0..40) * 2ms
  with_intake(() => {
    _ = file_as_clerk()
    expect intake(return_brief).exit_code == 0
    write_file("brief.pdf", signed)
    filer = scenarios.start_command("-s socket {file_both}")
    reader = scenarios.start_command("-s socket fetch mine --to out --receipt 1")
    wait(delay)
    expect intake("decide mine --mark late --reason closed").exit_code == 0
    exit_codes = (filer.wait_for_exit(1m) else 2, reader.wait_for_exit(1m) else 2)
    wait(2s)

    expect status().docket.last() is some(:decided(_))
    expect exit_codes == (if receipt().number == 2 { 0 } else { 1 }, 0)
    expect scene.files_in("out") == [("brief.pdf", pdf), ("photo", "hello")]
  })
}
