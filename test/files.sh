#!/bin/sh
# Gives the built program, $PROGRAM, a link and a named pipe, and looks at the modes of what it fetches.
set -eu

intake() { timeout 60 "$PROGRAM" -s socket "$@"; }

cat > court.json <<END
{
  "time_zone": "UTC", "closed_weekdays": [], "holidays": [], "correction_days": 1, "exhibit_days": 0,
  "outage": { "down_seconds": 600, "within_last_seconds": 7200 },
  "clerks": [$(id -u)], "deadlines": { "answer": "2999-01-01" }
}
END
timeout 300 "$PROGRAM" -s socket serve --data data --rules court.json 2> log &
daemon=$!
trap 'kill $daemon; wait' EXIT
for _ in $(seq 200); do
  if intake outages > /dev/null 2>&1; then break; fi
  sleep 0.1
done

# A link is followed, and keeps its own name. Nobody writes to the pipe.
printf '%%PDF-1.7\n%%%%EOF\n' > photo.pdf
ln -s photo.pdf brief.pdf
mkfifo pipe
code=0
intake file piped --deadline answer brief.pdf pipe > out 2> err || code=$?
test $code = 1
test "$(cat err)" = "error: pipe: \"pipe\": it's a pipe, a socket or a device that can't be used here"
grep -q '^  brief.pdf: accepted$' out
grep -q '^  pipe: missing' out

# Only its user can read a fetched filing, whatever their umask is.
umask 0
intake file returned --deadline motion brief.pdf photo.pdf > /dev/null
intake return returned brief.pdf --reason unsigned > /dev/null
intake fetch returned --to fetched > /dev/null
test "$(stat -c %a fetched fetched/brief.pdf fetched/photo.pdf | xargs)" = "700 600 600"
