# Notes

## Rules that must always hold

1. Once my part's arrival time is saved, nothing changes it: not a slow check, a restart, a second
   upload, a correction or a return, whatever the clock does. No later upload displaces an accepted
   file that no clerk returned, except after the damage to a shared file that README.md describes.
2. I get no receipt until every part that I listed is safely on disk and has passed its checks.
3. Whatever the intake has confirmed, it still has after a crash or a power cut. A receipt, a return
   or a vouch is never lost or altered, even by an upgrade. Stores and rules files that an earlier
   version wrote still open.
4. If doubt about an outage, or a wait of up to `busy_seconds`, could change whether I was on time, a
   clerk decides. I'm marked timely or late only if that's so however the doubt is resolved.
5. `show` changes no mark. It only says that my time has moved if it has, however any doubt is
   resolved, and never calls me late when files arriving at that moment wouldn't be marked late.
6. More downtime on record never turns my timely filing into a late one.
7. If my filing was timely, and I replace each returned part within its period, I'm never marked
   late under the same rules.
8. Only I and the clerks can see or fetch my filing, and only I can add to it. Only a clerk can
   decide it, return a part of it or vouch for the clock.
9. A vouch never affects a filing that began before it.
10. What I fetch is exactly what the receipt names, and nothing is written outside the folder. Each
    file that `fetch` prints is there when it ends.
11. Starting the intake never removes a file that it didn't make. It knows its own by the names that
    README.md reserves.

## Other rules

### Uploads

- A part is named after its file. A listed file that can't be read is reported, and the others are
  still sent.
- A part has arrived when the intake has read its last byte. An upload that breaks off, or is silent
  for a minute, doesn't count and has to be sent from its start. It's noted on the filing.
- A file's size and modification time are watched until its last byte is sent, including any wait to
  be let in. If another file is renamed over it meanwhile, the one that was opened is still sent whole.
- If the intake saved a part's arrival but lost its bytes, the same bytes keep that time whenever
  they're sent again, even past the limit on uploads. Other bytes don't, but they go to a clerk if the
  difference matters.
- A part's files are in the order that their last bytes were read, whatever the clock read then. So a
  receipt can say that a file corrects one whose time reads later. Files that were saved before the
  intake kept that order come first, and go by the clock among themselves.
- The earliest stored file with no defect is the part. Once a file is accepted, a lost one that's sent
  again isn't checked, so it can neither replace it nor count as its original. Once there's a receipt,
  only a returned part takes a file.
- A part is defective if it's empty, or if it's named .pdf and lacks a PDF's marker in its first or
  last 1,024 bytes. The receipt shows that such a part was corrected.
- A receipt waits for any upload to its filing that's still running. `file` waits up to a minute for
  the checks, which go on without it.

### Marks

- The mark is made with each receipt, for every part, under the rules and the record at that time. An
  incomplete filing stays open and unmarked. Receipts have one series of numbers, so a filer can tell
  how many came before theirs.
- A filing is as late as its latest part. An arrival exactly at a cutoff is in time.
- A `closing_time` that a change of the clocks repeats or skips is read as the later moment. Without
  one, a day ends when the next first begins. Time zones come from the data that the program was built
  with, and not from the machine's.
- A deadline that an outage has moved moves again if the new day has such an outage too. Outages move
  the end of a correction period in the same way. Extra days for exhibits count from the original day.
- `busy_seconds` applies to each time at which any file arrived, or might have but for a fault, on top
  of any doubt about the clock. It changes no saved time.
- "If completed now" is the mark that the receipt would have if any stall ended now, any running upload
  ended too, and the missing files came at once. All that `show` prints allows for a gap or a change of
  the clock that the next heartbeat would put on record.
- A clerk may overrule a sure mark, as for a closure that's declared afterward. Clerks file for people
  at the counter, so they may decide their own filings. The latest decision stands until a part is
  returned.

### Downtime and the clock

- A heartbeat is saved each second, if the intake can reach its own socket and save. Up to 3 s without
  one isn't downtime, unless the intake restarted.
- After a crash or a shutdown, the intake was surely down from 3 s after its last heartbeat until it
  listened again. The rest of that gap is in doubt. So is all of a stall, such as a freeze or a full
  disk, all of a gap in whose sure part an upload began, and all the time before the very first
  heartbeat.
- An upload with no saved ending may have arrived as early as it began. So may any upload that
  overlaps a gap, or that began within a minute after a stall, and also as early as any such gap
  began. That can send a late filing to a clerk, and never makes it timely. So a filer who begins an
  upload in time, and keeps it open until the next stall or restart, gets a clerk and not a late mark.
- A filer may be late if the intake couldn't put their upload on record for 30 s, as on a full disk. A
  court that excuses any downtime can set `down_seconds` to 1.
- If the clock is set by more than 1 s, times may be off by that much either way. That applies to
  each receipt that's still to come, unless its filing both began and fell due more than a day after
  the later of the clock's two readings. It includes when a defect was found or a part was returned,
  so the last day of a correction period can be in doubt too.
- A vouch covers a filing by whether it was saved before the first upload began, whatever the clock
  read, and by when the main document falls due. It sets aside sure downtime as well as doubt, and it
  still counts once its author has stopped being a clerk.
- A vouch saves a heartbeat first, and has the latest heartbeat's time. So it fails while heartbeats do.

### Due times

- A part is due at the latest of its deadline, the end of a return's period and the end of the period
  for a defect. Each is moved first. For a returned part, the period for a defect only counts if the
  defective file came since the return, and surely by the moved deadline. For any other, it counts
  unless the first defective file surely came late, allowing for waits, faults, the clock and any
  possible outage. An upload that the intake lost may have been of that file.
- A move is shown as soon as the intake is back. Downtime counts for it as it does for a timely mark,
  so new doubt can take a shown move away. If the clock leaves a period's last day in doubt, it's moved
  from the earliest day that it could be.
- The old time that's shown with a move is the one before any outage, however many days it has moved.
  No time is shown as earlier than that.

### Returns

- A returned part is out until the next receipt or decision, even once its replacement is accepted.
  Until then it can't be returned again. A decision drops any replacement that isn't on a receipt.
- A file is sent after a return if its upload began after the return was saved, whatever the clock
  read. It answers only that return, is checked afresh, and is then what the part's line is about.
  Bytes that came before can be sent again, and then have their new time.
- A file that was ever returned for a part counts for nothing if it's sent for that part again, even
  if a decision ended that return. It doesn't hold the part's place as a defective one does.
- Each return opens its own period. A replacement is in time if the returned file was and it arrived
  within that period. It's also in time if the files sent since the return would be, had they been the
  part's only ones. So a defective one doesn't lengthen the period.

### Fetching

- `fetch` makes only FOLDER itself, so the folder above has to exist. Only its user can read it.
- A name can't be a file's if it has a slash, or is `.` or `..`. On a receipt that has such a name,
  neither can the SHA-256 of one of its documents, so that no file takes another's place.
- A document that can't be fetched or written for any reason is reported and left out. So is one whose
  name the disk takes for an earlier file's, as where it ignores case.

### Limits and connections

- A part may have 1 GiB, a filing 100 parts and 1,000 uploads, and a filer 100,000 filings. A name or a
  reason may have 255 bytes. No filing or document is ever deleted.
- Replacements count toward a filing's uploads. So one that has used them all can't be corrected, and
  only a decision closes its returns.
- Any local user may connect. To narrow that, put the socket in a folder that only filers can enter.
  Heartbeats connect as the intake's own user, so they don't notice a mode that keeps filers out.
- One user may have a quarter of the intake's connections, so four together can take them all. An
  intake with no room for a caller hangs up, which isn't downtime unless heartbeats are turned away too.
- `file`, `show` and `fetch` then try again for about a minute. A clerk's actions don't, and running
  `vouch` twice records two.
