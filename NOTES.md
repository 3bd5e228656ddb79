# Notes

## Open questions

- Should a receipt's `Due:` line follow an outage that's recorded after the receipt? It doesn't, since
  a receipt never changes. Receipts from earlier versions keep their unmoved line too.
- Is it enough to know the intake's unfinished uploads by their names? An earlier version's may not be
  on record, so a plain file in incoming/ that's named with just 32 lower-case hex digits is taken for
  one, whoever made it. README.md reserves those names.

## Rules that must always hold

1. Once my part's arrival time is saved, nothing changes it: not a slow check, a restart, a second
   upload or a correction, whatever the clock does.
2. I get no receipt until every part that I listed is safely on disk and has passed its checks.
   A receipt never changes.
3. Whatever the intake has told me it has, it still has after a crash or a power cut.
4. If doubt about an outage could change whether I was on time, a clerk decides. I'm marked timely
   or late only if that's so however the doubt is resolved.
5. More downtime on record never turns my timely filing into a late one.
6. Only I and the clerks can see or fetch my filing, only I can add to it, and only a clerk can
   decide it or return a part of it.
7. A wait of up to `busy_seconds` never gets me marked late, and that allowance never makes a filing
   timely without a clerk.
8. Only a clerk can vouch for the clock. A vouch is never lost or altered, and never affects a filing
   that began before it.
9. Stores and rules files that an earlier version wrote still open, and every receipt in them reads
   as it did.
10. If my filing was timely, and I replace each returned part within its period, I'm never marked
    late under the same rules.
11. A return never alters an earlier receipt or arrival time, and is never lost.
12. What I fetch is exactly what the receipt names, and nothing is written outside the folder. Each
    file that `fetch` prints is there when it ends.
13. I'm only told that my time has moved if it has, however any doubt about the outage is resolved.
14. Showing a moved time changes no mark.
15. Starting the intake never removes a file that it didn't make.
16. No later upload displaces an accepted file that no clerk returned, whatever the clock does.
17. `show` never calls me late when files arriving at that moment wouldn't be marked late.

## Other rules

- The court says when a filing is due, and a filer only names the deadline. One that the court hasn't
  listed goes to a clerk, and the filing is still taken.
- A filing's deadline and list of parts are fixed by its first upload. A part is named after its file.
- A part has arrived when the intake has read its last byte.
- Each time at which a file arrived, or might have but for a fault, may really have been up to
  `busy_seconds` earlier, on top of any doubt about the clock. That goes for exhibits, defective files,
  corrections and `show`'s "If completed now". It's only given as the reason for a filing that would
  otherwise be late, and it changes no saved time.
- A listed file that can't be read is reported, and the others are still sent.
- A file is watched for changes until its last byte is sent, including any wait to be let in. Its time
  of last change is its modification time. If another file is renamed over it meanwhile, the one that
  was opened is still sent whole.
- An upload that breaks off doesn't count, and has to be sent from its start. It's noted on the filing.
- If the intake saved a part's arrival but lost its bytes, the same bytes keep that time whenever
  they're sent again, even past the limit on uploads. Other bytes don't, but they go to a clerk if the
  difference matters.
- A part's files are in the order that their last bytes were read, whatever the clock read then. So a
  receipt can say that a file corrects one whose time reads later. Files that an earlier version saved
  come first, and among themselves they still go by the clock.
- The earliest stored file with no defect is the part. A later one can't replace it, and nor
  can any file once there's a receipt, unless a clerk returns the part. Once a file is accepted, a
  lost one that's sent again isn't checked, so it can neither replace it nor count as its original.
- A part is defective if it's empty, or if it's named .pdf and lacks a PDF's marker in its first or
  last 1,024 bytes.
- Any defective file, even an empty one, holds a part's place if the court grants a correction period.
  The receipt shows that the part was corrected.
- A part has one correction period for its defects, which runs from when its first defective file was
  found to be so. Outages extend it as they do a deadline.
- A filing is as late as its latest part. An arrival exactly at a cutoff is in time. A closing time
  that a change of the clocks repeats or skips is read as the later moment.
- A deadline that an outage has moved moves again if the new day has such an outage too. Extra days
  for exhibits count from the original day.
- A short crash right at the deadline is judged by the court's threshold like any other, so a filer who
  couldn't connect may be late. So may one whose upload the intake couldn't put on record for 30 s, as
  on a full disk. A court that excuses any downtime can set `down_seconds` to 1.
- A fault brings in a clerk for an upload that's on record as begun in time and was still running, even
  if the fault came after the deadline. So a filer who keeps one open until the next stall or restart
  gets a clerk, and not a late mark.
- A receipt waits for any upload to its filing that's still running. One that's silent for a minute
  has broken off.
- The mark is made with the receipt, under the rules in force then. An incomplete filing stays open
  and unmarked.
- "If completed now" is the mark that the receipt would have if any stall ended now, any running upload
  ended too, and the missing files came at once. All that `show` prints allows for a gap or a change of
  the clock that the next heartbeat would put on record.
- Receipts have one series of numbers, so a filer can tell how many came before theirs.
- A clerk may overrule a sure mark, as for a closure that's declared afterward. Clerks file for people
  at the counter, so they may decide their own filings. The receipt and every decision stay on record,
  and the latest decision stands until a part is returned.
- A heartbeat is saved each second, if the intake can reach its own socket and save. Up to 3 s without
  one isn't downtime, unless the intake restarted.
- After a crash or a shutdown, the intake was surely down from 3 s after its last heartbeat until it
  listened again. The rest of that gap is in doubt. So is all of a stall, such as a freeze or a full
  disk, all of a gap in whose sure part an upload began, and all the time before the very first
  heartbeat.
- An upload with no saved ending may have arrived as early as it began. So may any upload that
  overlaps a gap, or that began within a minute after a stall, and also as early as any such gap
  began. That can send a late filing to a clerk, and never makes it timely.
- If the clock is set by more than 1 s, times may be off by that much either way. That applies to
  each receipt that's still to come, unless its filing both began and fell due more than a day after
  the later of the clock's two readings. It includes when a defect was found or a part was returned,
  so the last day of a correction period can be in doubt too. A clock that jumps forward across a
  reboot is believed.
- A vouch covers a filing whose first upload began after the vouch was saved, whatever the clock read,
  and whose main document falls due more than 24 hours after the vouch's time. For that filing, the
  gaps and the changes of the clock from before the vouch count for nothing. Later ones count as usual,
  and so does a vouch by someone who has since stopped being a clerk.
- A vouch saves a heartbeat first, and has the latest heartbeat's time. So it fails while heartbeats
  do. `vouch` doesn't try again by itself, and running it twice records two.
- Time zones come from the data that the program was built with, and not from the machine's.
- One user may have a quarter of the intake's connections. An intake with no room for a caller hangs
  up, and `file` and `show` then try again for about a minute. That wait isn't downtime unless
  heartbeats are turned away too. Four users together can take every connection.
- `file` waits up to a minute for the checks, which go on without it.
- A part may have 1 GiB, a filing 100 parts and 1,000 uploads, and a filer 100,000 filings. A name or a
  reason may have 255 bytes. Nothing is ever deleted, and there are no quotas on disk, memory or
  processor time.
- Any local user may connect. To narrow that, put the socket in a folder that only filers can enter.
  Heartbeats connect as the intake's own user, so they don't notice a mode that keeps filers out.

### Due times

- A due time that an outage has moved reads `NEW (moved by an outage from OLD)`. OLD is that time
  before any outage moved it, however many days it has moved.
- Only sure downtime moves it, and as soon as the intake is back. The threshold, the window, vouches and
  doubt about the clock count as they do for a timely mark, so new doubt can take a shown move away.
- A part is due at the latest of its deadline, the end of a return's period and the end of the period
  for a defect. Each is moved first. For a returned part, the period for a defect only counts if the
  defective file came since the return, and by the moved deadline. For any other, it counts unless the
  first defective file surely came late, allowing for waits, faults, the clock and any possible outage.
  An upload that the intake lost may have been of that file.
- If the clock leaves a period's last day in doubt, it's moved from the earliest day that it could be.
  A defective replacement that may have missed the moved deadline brings no move. No time is shown as
  earlier than OLD.
- A receipt's `Due:` line allows for the outages that were on record when it was issued.

### Returns

- A returned part is out until the next receipt or decision, even once its replacement is accepted.
  Until then it can't be returned again.
- A file is sent after a return if its upload began after the return was saved, whatever the clock
  read. It answers only that return, and is checked afresh. Bytes that came before can be sent again,
  and then have their new time.
- A file that was ever returned for a part counts for nothing if it's sent for that part again, even
  if a decision ended that return. It doesn't hold the part's place as a defective one does.
- Each return opens its own period, of `correction_days` court days. A replacement is in time if the
  returned file was and it arrived within that period. It's also in time if the files sent since the
  return would be, had they been the part's only ones. So a defective one doesn't lengthen the period.
- Once a file has come since the return, the part's line is about that file, as in an incomplete filing.
- Replacements count toward a filing's 1,000 uploads. So one that has used them all can't be corrected,
  and only a decision closes its returns.
- A new receipt's mark is made afresh for every part, under the rules and the record at that time.
- Once a clerk has decided a filing, each later receipt needs a decision, and "If completed now" says
  so. A decision ends the returns that are out, and drops any replacement that isn't on a receipt.
- `return` doesn't try again by itself. `list --returned --undecided` lists nothing.

### Fetching

- `fetch` makes only FOLDER itself, so the folder above has to exist. Only its user can read it.
- A name can't be a file's if it has a slash, or is `.` or `..`. On a receipt that has such a name,
  neither can the SHA-256 of one of its documents, so that no file takes another's place.
- A document that can't be fetched or written for any other reason is reported and left out too. So is
  one whose name the disk takes for an earlier file's, as where it ignores case.
