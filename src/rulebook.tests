import server/scenarios { write_file }
import ./helpers/courts { closing_soon, with_busy_seconds }
import ./helpers/scene { intake, set_rules, with_intake }

with scenarios

test "new rules take effect with no outage, and broken ones don't" {
  with_intake(() => {
    set_rules(closing_soon.replace("Europe/London", "Asia/Tokyo"))
    set_rules("[")
    expect intake("outages").stdout.lines() is [line] and line.contains(" JST ")
  })
}

test "the intake doesn't start with broken rules" {
  (broken, reason): (Text, Str) = each(
    (closing_soon.replace("London", "Londres"), "there's no time zone named Europe/Londres"),
    (with_busy_seconds(closing_soon, -1), "busy_seconds"),
    (with_busy_seconds(closing_soon, 3601), "busy_seconds"),
  )
  with_intake(() => {
    write_file("bad.json", broken)
    result = intake("serve --data other --rules bad.json")
    expect result.exit_code == 1
    expect result.stderr.contains(reason)
  })
}
