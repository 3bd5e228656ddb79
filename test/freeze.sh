#!/bin/sh
# Freezes the built program, $PROGRAM, over a real deadline, while a crowd of filers waits for it.
set -eu

intake() { "$PROGRAM" -s socket "$@"; }
wait_until() { while [ "$(date +%s)" -lt "$1" ]; do sleep 0.1; done; }

mkdir parts
for i in $(seq 100); do echo "part $i" > "parts/$i"; done

# The court closes in 10 seconds, in a time zone where it's about noon. It excuses no such freeze.
hours=$(($(date -u +%-H) - 12))
closing=$(($(date +%s) + 10))
local_closing=$((closing - hours * 3600))
cat > court.json <<END
{
  "time_zone": "$(printf 'Etc/GMT%+d' $hours)", "closing_time": "$(date -u -d @$local_closing +%T)",
  "closed_weekdays": [], "holidays": [], "correction_days": 1, "exhibit_days": 0,
  "outage": { "down_seconds": 7, "within_last_seconds": 7 },
  "clerks": [], "deadlines": { "answer": "$(date -u -d @$local_closing +%F)" }
}
END
timeout 300 sh -c 'echo $$ > pid; exec "$0" -s socket serve --data data --rules court.json' \
  "$PROGRAM" 2> log &
trap 'kill -KILL "$(cat pid)"' EXIT
for _ in $(seq 200); do
  if intake outages > /dev/null 2>&1; then break; fi
  sleep 0.1
done

wait_until $((closing - 4))
kill -STOP "$(cat pid)"
filers=
for i in $(seq 30); do
  intake file "crowd-$i" --deadline answer parts/* > /dev/null &
  filers="$filers $!"
done
wait_until $((closing + 1))
kill -CONT "$(cat pid)"

# Each of them began in time, and nobody knows when a working intake would have had their parts.
for filer in $filers; do wait "$filer"; done
marks=$(intake list | cut -f3 | sort | uniq -c | sed 's/^ *//')
test "$marks" = "30 needs a clerk's decision" || { echo "$marks"; exit 1; }
