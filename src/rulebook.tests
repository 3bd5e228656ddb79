import server/scenarios { wait, write_file }
import ./helpers/scene { intake, rules, with_intake }

with scenarios

test "new rules take effect with no outage, and broken ones don't" {
  with_intake(() => {
    write_file("court.json", rules.replace("Europe/London", "Asia/Tokyo"))
    wait(10s)
    write_file("court.json", "[")
    wait(10s)
    expect intake("outages").stdout.lines() is [line] and line.contains(" JST ")
  })
}

test "the intake doesn't start with broken rules" {
  (broken, reason): (Text, Str) = each(
    (rules.replace("London", "Londres"), "there's no time zone named Europe/Londres"),
    (scene.with_busy_seconds(-1), "busy_seconds"),
    (scene.with_busy_seconds(3601), "busy_seconds"),
  )
  with_intake(() => {
    write_file("bad.json", broken)
    result = intake("serve --data other --rules bad.json")
    expect result.exit_code == 1
    expect result.stderr.contains(reason)
  })
}
