#!/bin/sh
# Sends the built program, $PROGRAM, 4 GB from 100 filers, who start 2 s before a real deadline.
# Run it alone, in an empty folder. It would starve the scripts in test/, which run side by side.
set -eu

intake() { "$PROGRAM" -s socket "$@"; }

mkdir parts
for i in $(seq 6); do head -c 6666667 /dev/urandom > "parts/$i"; done

# The court closes in 10 seconds, in a time zone where it's about noon. It excuses no such rush.
hours=$(($(date -u +%-H) - 12))
closing=$(($(date +%s) + 10))
local_closing=$((closing - hours * 3600))
cutoff=$(date -u -d @$local_closing +%T)
cat > court.json <<END
{
  "time_zone": "$(printf 'Etc/GMT%+d' $hours)", "closing_time": "$cutoff",
  "closed_weekdays": [], "holidays": [], "correction_days": 2, "exhibit_days": 0,
  "outage": { "down_seconds": 7, "within_last_seconds": 7 },
  "clerks": [], "deadlines": { "answer": "$(date -u -d @$local_closing +%F)" }
}
END
timeout 300 "$PROGRAM" -s socket serve --data data --rules court.json 2> log &
daemon=$!
trap 'kill $daemon; wait; rm -rf data parts' EXIT

while [ "$(date +%s)" -lt $((closing - 2)) ]; do sleep 0.05; done
filers=
for i in $(seq 100); do
  intake file "rush-$i" --deadline answer parts/* > "receipt-$i" &
  filers="$filers $!"
done
for filer in $filers; do wait "$filer"; done
intake list | cut -f3 | sort | uniq -c

# Whoever had every part in by the cutoff is timely, and the rest need a clerk.
for receipt in receipt-*; do
  expected=$(awk -v cutoff="$cutoff.000" '
    $1 == "arrived" && $3 > last { last = $3 }
    END { print (last < cutoff ? "timely" : last > cutoff ? "needs" : "(timely|needs)") }
  ' "$receipt")
  grep -qE "^Marked: $expected " "$receipt" || { cat "$receipt"; exit 1; }
done
