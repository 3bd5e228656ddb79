#!/bin/sh
# Sends the built program, $PROGRAM, the largest part, the longest list of parts, and a rush of filers.
# It fetches the first two, and returns and replaces every part on that list.
set -eu

intake() { "$PROGRAM" -s socket "$@"; }

cat > court.json <<END
{
  "time_zone": "UTC", "closed_weekdays": [], "holidays": [], "correction_days": 1, "exhibit_days": 0,
  "outage": { "down_seconds": 600, "within_last_seconds": 7200 },
  "clerks": [$(id -u)], "deadlines": { "answer": "2999-01-01" }
}
END
timeout 300 "$PROGRAM" -s socket serve --data data --rules court.json 2> log &
daemon=$!
trap 'kill $daemon; wait; rm -rf data video copy fetched' EXIT
for _ in $(seq 200); do
  if intake outages > /dev/null 2>&1; then break; fi
  sleep 0.1
done

truncate -s 1G video
intake file video --deadline answer video | grep -q ' 1,\?073,\?741,\?824 bytes'

# Another filer is served while it's fetched, and the heartbeats go on.
echo hello > note
stalls=$(intake outages | grep -c stalled || true)
intake fetch video --to fetched > names &
reader=$!
intake file meanwhile --deadline answer note > /dev/null
wait $reader
test "$(cat names)" = video
cmp video fetched/video
test "$(intake outages | grep -c stalled || true)" = "$stalls"
rm -r fetched

# A copy that's still being written doesn't count.
truncate -s 1G copy
intake file copying --deadline answer note copy > out 2> err &
filer=$!
for _ in $(seq 2000); do
  if [ "$(du -sm data/incoming | cut -f1)" -gt 2 ]; then break; fi
  sleep 0.01
done
echo frame | dd of=copy conv=notrunc status=none
if wait $filer; then exit 1; fi
test "$(cat err)" = "error: copy: it changed while it was being sent"
grep -q '^  note: accepted' out
grep -q '^  copy: missing' out

truncate -s +1 video
if intake file longer --deadline answer video 2> err; then exit 1; fi
grep -q 'at most 1 GiB' err

# Each name has 255 bytes, and most of them double in JSON.
mkdir parts
quotes=$(printf '"%.0s' $(seq 252))
for i in $(seq 100 199); do head -c 100000 /dev/urandom > "parts/$quotes$i"; done
intake file many --deadline answer parts/* > out
test "$(grep -c '^    sha256 ' out)" = 100

cp -R parts sent
for part in parts/*; do
  intake return many "${part#parts/}" --reason "$quotes..." > /dev/null
  echo signed >> "$part"
done
intake file many --deadline answer parts/* > out
test "$(grep -c '^    corrects a file that arrived ' out)" = 100
intake fetch many --to new > names
test "$(wc -l < names)" = 100
intake fetch many --to old --receipt 3 > /dev/null
diff -r parts new
diff -r sent old

filers=
for i in $(seq 200); do
  intake file "rush-$i" --deadline answer parts/*10[012] > /dev/null &
  filers="$filers $!"
done
for filer in $filers; do wait "$filer"; done
test "$(intake list | grep -c 'timely$')" = 203
test -z "$(ls data/incoming)"
