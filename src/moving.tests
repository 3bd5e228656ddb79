// Stories in which an outage moves a due time.
import server/scenarios { main_host, write_file }
import ./march { file, rules, skip_to, with_clerk }
import ./scene { intake, pdf }

with scenarios

// These are the midnights that begin the days.
fn unmoved(day: Str) -> Text { "2027-03-{day} 00:00:00.000 UTC" }

fn moved(day: Str, from: Str) -> Text { "{unmoved(day)} (moved by an outage from {unmoved(from)})" }

test "a receipt keeps the due time that it was issued with" {
  (filed, due) = each(("02T12:00", unmoved("03")), ("03T12:00", moved("04", from: "03")))
  with_clerk(() => {
    skip_to(filed)
    issued = file(pdf)
    expect issued.exit_code == 0 and issued.stdout.contains("\nDue: {due}\n")

    skip_to("05T12:00")
    expect intake("show mine") == issued

    main_host().power_loss()
    write_file("court.json", rules.replace("2027-03-02", "2027-03-22"))
    scene.restart_after(1s)
    expect intake("show mine") == issued
  })
}
