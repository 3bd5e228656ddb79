// Stories in which a file changes while it's being sent.
import io
import server/scenarios { CommandResult, main_host, start_command, wait, write_file }
import ./helpers/scene { digest, intake, pdf, receipt, status, with_intake }

with scenarios

const file_with_exhibit: Str = "file mine --deadline answer brief.pdf exhibit.pdf"
const changed: Str = "error: exhibit.pdf: it changed while it was being sent\n"

// With the usual count, that's much more than a socket holds.
fn long_pdf(line: Str, count: Size = 400_000) -> Text { "%PDF-1.7\n{line.repeat(count)}%%EOF\n" }

// Returns none unless the intake is receiving it.
fn exhibit_so_far() -> Int? { scene.incoming_sizes().first_where(size => size != pdf.size) }

// Files both parts, and calls `change` once the intake has at least this much of the exhibit.
fn file_changing(exhibit: Str, received: Size, change: fn()) -> CommandResult {
  write_file("brief.pdf", pdf)
  write_file("exhibit.pdf", exhibit)
  wait(1s)  // A second write within one tick of the disk's clock wouldn't alter the file's time.
  filer = start_command("-s socket {file_with_exhibit}")
  while (exhibit_so_far() else 0) < received and filer.exit_code() is none { wait(1ms) }

  change()
  exit_code = filer.wait_for_exit(1m) else panic("it ends")
  CommandResult { exit_code, stdout: filer.stdout(), stderr: filer.stderr() }
}

test "a file that grows, is overwritten or shrinks doesn't count, and can be sent again" {
  first = long_pdf("page\n")
  second = each(first + first, long_pdf("PAGE\n"), pdf)
  with_intake(() => {
    result = file_changing(first, 100_000, () => write_file("exhibit.pdf", second))
    expect result.exit_code == 1 and result.stderr == changed
    expect result.stdout.contains("\nNo receipt yet: the package is incomplete\n")
    expect result.stdout.contains("\n  exhibit.pdf: missing, due ")
    :accepted(brief) = status().parts[0].standing else panic("the brief was still sent")

    wait(10s)
    expect intake(file_with_exhibit).exit_code == 0
    expect receipt().lines is [kept, whole]
      and kept.arrival == brief
      and (whole.arrival.size, whole.arrival.sha256) == (second.size, digest(second))
  })
}

test "a file that another is renamed over is still sent whole, as it was opened" {
  opened = long_pdf("page\n")
  with_intake(() => {
    write_file("newer.pdf", long_pdf("another page\n"))
    result = file_changing(opened, 100_000, () => {
      expect exhibit_so_far() is some(size) and size < opened.size / 2
      main_host().run_function(() => io.rename("newer.pdf", "exhibit.pdf"))
    })

    expect result.exit_code == 0 and result.stderr == ""
    kept = receipt().lines[1].arrival
    expect (kept.size, kept.sha256) == (opened.size, digest(opened))
  })
}

type Percent = Int where 0 <= it <= 100
type Edit = append | overwrite(at: Percent) | cut(to: Percent) | touch

fn apply(change: Edit, size: Size) {
  main_host().run_function(() => {
    file = io.open_to_write("exhibit.pdf", durable: false)
    match change {
      :append => file.write_at(size, "more")
      :overwrite(at) => file.write_at((size - 1) * at / 100, "x")
      :cut(to) => file.resize((size - 1) * to / 100)
      :touch => file.write_at(0, "%")
    }
  })
}

type Lines = Int where 0 <= it <= 400_000

// The test can't tell just when the last byte leaves, so a change near the end may be too late.
test "however and whenever a file changes, only the whole of one version arrives" (
  change: Edit,
  lines: Lines,
  progress: Percent,
) {
  set_time_limit(120s)
  exhibit = long_pdf("page\n", lines)
  received = max(exhibit.size * progress / 100, 1)
  with_intake(() => {
    var still_to_come = 0
    result = file_changing(exhibit, received, () => {
      still_to_come = exhibit.size - (exhibit_so_far() else exhibit.size)
      apply(change, exhibit.size)
    })

    if status().parts[1].standing is :missing {
      expect result.exit_code == 1 and result.stderr == changed
    } else {
      expect result.exit_code == 0 and receipt().lines[1].arrival.sha256 == digest(exhibit)
      expect still_to_come <= 128 << 10  // The socket and the intake's buffer hold that much.
    }
  })
}
