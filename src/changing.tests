// Stories in which a file changes while it's being sent.
import server/scenarios { CommandResult, start_command, wait, write_file }
import ./scene { digest, intake, pdf, receipt, status, with_intake }

with scenarios

const file_both: Str = "file mine --deadline answer brief.pdf exhibit.pdf"
const changed: Str = "error: exhibit.pdf: it changed while it was being sent\n"

// With the usual count, that's much more than a socket holds.
fn long_pdf(line: Str, count: Size = 400_000) -> Text { "%PDF-1.7\n{line.repeat(count)}%%EOF\n" }

// Files both parts, and calls `change` once the intake has this much of the exhibit.
fn file_changing(exhibit: Str, received: Size, change: fn()) -> CommandResult {
  write_file("brief.pdf", pdf)
  write_file("exhibit.pdf", exhibit)
  filer = start_command("-s socket {file_both}")
  while scene.incoming_sizes().all(size => size < received) and filer.exit_code() is none {
    wait(1ms)
  }

  change()
  exit_code = filer.wait_for_exit(1m) else panic("it ends")
  CommandResult { exit_code, stdout: filer.stdout(), stderr: filer.stderr() }
}

test "a file that grows, is overwritten or shrinks doesn't count, and can be sent again" {
  first = long_pdf("page\n")
  second = each(first + first, long_pdf("PAGE\n"), pdf)
  with_intake(() => {
    result = file_changing(first, 100_000, () => write_file("exhibit.pdf", second))
    expect result.exit_code == 1 and result.stderr == changed
    expect result.stdout.contains("\nNo receipt yet: the package is incomplete\n")
    expect result.stdout.contains("\n  exhibit.pdf: missing, due ")
    :accepted(brief) = status().parts[0].standing else panic("the brief was still sent")

    wait(10s)
    expect intake(file_both).exit_code == 0
    expect receipt().lines is [kept, whole]
      and kept.arrival == brief
      and (whole.arrival.size, whole.arrival.sha256) == (second.size, digest(second))
  })
}
