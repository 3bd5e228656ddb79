import server/scenarios { wait, write_file }
import ./scene { intake, rules, with_intake }

with scenarios

test "new rules take effect with no outage, and broken ones don't" {
  with_intake(() => {
    write_file("court.json", rules.replace("Europe/London", "Asia/Tokyo"))
    wait(10s)
    write_file("court.json", "[")
    wait(10s)
    expect intake("outages").stdout.lines() is [line] and line.contains(" JST ")
  })
}

test "the intake doesn't start with broken rules" {
  with_intake(() => {
    write_file("bad.json", rules.replace("London", "Londres"))
    result = intake("serve --data other --rules bad.json")
    expect result.exit_code == 1
    expect result.stderr.contains("there's no time zone named Europe/Londres")
  })
}
