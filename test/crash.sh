#!/bin/sh
# Runs the built program, $PROGRAM, with real signals, clocks and a real deadline.
set -eu

intake() { "$PROGRAM" -s socket "$@"; }

expect_text() {
  grep -qF -- "$2" "$1" || { echo "expected '$2' in: $(cat "$1")"; exit 1; }
}

start() {
  timeout 120 sh -c 'echo $$ > pid; exec "$0" -s socket serve --data data --rules court.json' \
    "$PROGRAM" 2>> log &
  for _ in $(seq 200); do
    if intake outages > /dev/null 2>&1; then return; fi
    sleep 0.1
  done
  cat log
  exit 1
}

trap 'kill -KILL "$(cat pid)" 2> /dev/null || true' EXIT

# The court closes in 25 seconds, in a time zone where it's about noon.
zone=$(printf 'Etc/GMT%+d' $(($(date -u +%-H) - 12)))
closing=$(($(date +%s) + 25))
local_closing=$((closing - ($(date -u +%-H) - 12) * 3600))
cat > court.json <<END
{
  "time_zone": "$zone", "closing_time": "$(date -u -d @$local_closing +%T)",
  "closed_weekdays": [], "holidays": [], "correction_days": 1, "exhibit_days": 0,
  "outage": { "down_seconds": 5, "within_last_seconds": 20 },
  "clerks": [$(id -u)], "deadlines": { "answer": "$(date -u -d @$local_closing +%F)" }
}
END
printf '%%PDF-1.7\n%%%%EOF\n' > brief.pdf
printf '%%PDF-1.7\n' > exhibit.pdf

start
test "$(stat -c %a socket data/store data/documents | xargs)" = "666 700 700"
intake file early --deadline answer brief.pdf > receipt
expect_text receipt "Marked: timely (every part arrived by its deadline)"
expect_text receipt "$(sha256sum < brief.pdf | cut -c1-64)"
if intake file mended --deadline answer brief.pdf exhibit.pdf > out; then exit 1; fi
expect_text out "exhibit.pdf: defective"

# The intake is killed, and stays down over the deadline.
kill -KILL "$(cat pid)"
wait || true
if intake outages 2> /dev/null; then exit 1; fi
while [ "$(date +%s)" -le $closing ]; do sleep 0.5; done
start

intake show early | diff receipt -
intake file after --deadline answer brief.pdf > out
expect_text out "Marked: timely (an outage moved the deadline)"
expect_text out "(moved by an outage from $(sed -n 's/^Due: //p' receipt))"
echo '%%EOF' >> exhibit.pdf
intake file mended --deadline answer brief.pdf exhibit.pdf > out
expect_text out "Marked: timely (a defect was corrected"

# A freeze shows up in the heartbeats.
kill -STOP "$(cat pid)"
sleep 4
kill -CONT "$(cat pid)"
intake file unlisted --deadline motion brief.pdf > out
expect_text out "Marked: needs a clerk's decision"
intake outages > out
expect_text out "the intake restarted"
expect_text out "the intake stalled"

# SIGHUP reloads the rules, and doesn't end the intake.
sed -i 's/"answer":/"motion": "2999-01-01", "answer":/' court.json
kill -HUP "$(cat pid)"
sleep 1
intake file listed --deadline motion brief.pdf > out
expect_text out "Marked: timely"

intake decide "$(id -u)/unlisted" --mark late --reason "The motion was withdrawn" > out
expect_text out "Decided: late"

intake vouch --reason "It agrees with the radio" > vouch
expect_text vouch "user $(id -u) vouched for the clock (It agrees with the radio)"
kill -KILL "$(cat pid)"
wait || true
start
intake outages | tail -1 | diff vouch -

kill -TERM "$(cat pid)"
wait $!
