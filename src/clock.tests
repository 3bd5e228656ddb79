// Stories in which the clock is set between two uploads of a part.
import server/scenarios { move_clock, set_disk_fault, wait }
import ./march { file, photo, signed, with_clerk }
import ./protocol { Reply }
import ./scene { begin_upload, digest, pdf, receipt, reply_on, status, truncated_pdf }

with scenarios

fn send_brief(contents: Str) -> Reply {
  reply_on(begin_upload("brief.pdf", contents.size, contents, ["brief.pdf", "photo.pdf"]))
}

// The intake saves its arrival, and loses its bytes.
fn send_brief_to_full_disk(contents: Str) {
  set_disk_fault(:full)
  connection = begin_upload("brief.pdf", contents.size, contents, ["brief.pdf", "photo.pdf"])
  wait(1s)
  set_disk_fault(:ok)
  expect reply_on(connection) == :refused(:not_stored)
}

fn set_clock_back() {
  move_clock(-1m)
  wait(5s)
}

test "a lost brief keeps its time when it's sent again after the clock is set back" {
  with_clerk(() => {
    send_brief_to_full_disk(pdf)
    :not_stored(first) = status().parts[0].standing else panic("its arrival is saved")
    set_clock_back()
    expect file(pdf).exit_code == 0
    expect receipt().lines is [brief, exhibit]
      and brief.arrival == first
      and exhibit.arrival.sha256 == digest(photo)
      and exhibit.arrival.at < first.at
    expect receipt().assessment.ground.mark == :timely
  })
}

test "a brief that's sent after the clock is set back doesn't displace the accepted one" {
  with_clerk(() => {
    :stored(first) = send_brief(pdf) else panic("it was refused")
    wait(1s)
    set_clock_back()
    expect send_brief(signed) is :stored(_)
    wait(1s)
    expect file(pdf).exit_code == 0 and receipt().lines[0].arrival == first
  })
}

test "a defect and a correction that follow a change of the clock are told from the first file" {
  with_clerk(() => {
    expect file("").exit_code == 1
    :defective(empty, _) = status().parts[0].standing else panic("the brief is empty")
    set_clock_back()
    cut = file(truncated_pdf).stdout
    expect cut.contains("brief.pdf: defective (the PDF's end is missing)")
      and cut.contains(digest(truncated_pdf))
    expect file(pdf).exit_code == 0 and receipt().lines[0].original_arrived == empty.at
  })
}
