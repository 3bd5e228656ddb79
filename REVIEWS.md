# Reviews

## 2027-01-09, at 931e2bb

I ran the built program with odd and 255-byte names, links, pipes, documents that look like HTTP,
bad requests and bad rules, 1,000 filings, 1,000 uploads, and 500 returns on a filing of 100 parts.
I killed it during uploads, froze it over a cutoff, started a second one, cut its store short and
replaced the store while it ran. On the simulated clock I tried a full disk, late defects and clock
changes of days and decades. I didn't call as a second user, and only read the rules between users.

### Bugs

1. **A file that changes while it's being sent gets a receipt for the wrong bytes, with no warning.**
   - Input: copy 100 MiB into video.mp4 at 1 MiB every 10 ms. After 0.6 s, run
     `file v --deadline a video.mp4`. Or file a PDF of 300 MiB, and once 20 MiB have gone, overwrite it
     with another of that size by `dd conv=notrunc`.
   - Right answer: the change is reported, `file` exits with 1, and the filer can send the file again.
     That's what happens if the file shrinks. README.md says that `file` exits with 0 only if there's a
     receipt for the files given.
   - What it did: both got a timely receipt and exit 0. The video's was for 47,185,920 of its
     104,857,600 bytes. The PDF's was for the start of one version and the rest of the other, with a
     SHA-256 that neither had. Running `file` again gave "an earlier file was accepted for this part,
     and can't be replaced", so the court keeps the broken document unless a clerk returns it.

2. **During a stall, and just as one ends, `show` says "late" for a filing that would go to a clerk.**
   - Input, in the ticket's court on the simulated clock: a filing lacks photo.pdf, and is due on
     March 2nd. The disk is full from 23:45. Run `show` at 00:05, while it's still full.
   - Input, on the built program, where 5 s of downtime in the last 8 s move a cutoff: send SIGSTOP
     7 s before the cutoff, run `show` a second later, and send SIGCONT 63 s after the cutoff.
   - Right answer: "If completed now: needs a clerk's decision". The stall may be an outage that moves
     the deadline, and SPEC.md gives that doubt to a clerk. NOTES.md says that `show` gives the mark
     that the filing would get if it were completed now.
   - What it did: "If completed now: late (a part arrived after its deadline)", in both. So did all
     five `show`s that waited out another freeze. Once the stall was over, `show` said that it needs
     a clerk, and so did the receipt. No receipt was wrong, but a filer who's told "late" may give up.

### For the owner to decide

README.md or NOTES.md allows each of these, and each could hurt someone. Dates are in the ticket's court.

- **A due time that can't be met.** An empty brief first came on the 3rd at noon, which is late. It was
  shown as "due 2027-03-06", and after an outage as due on the 9th, "moved by an outage". It was
  corrected on the 8th, and marked late. This is an open question in NOTES.md.
- **A clock that's wrong after a reboot makes an outage.** A reboot of 10 s on the 1st, with the clock
  72 hours fast, was recorded as three days of sure downtime. `show` moved the deadline from the 2nd to
  the 4th, and a receipt kept that line after the clock was put right. Rule 13 says that a filer is
  only told of a move that's real.
- **A return can make a timely filing late at once.** With `correction_days` at 0, a part was returned
  after its deadline and replaced in the same second. The filing went from timely to late.
- **A receipt can name a document that's gone.** I removed an accepted brief from FOLDER/documents
  while its filing still lacked an exhibit. `file` didn't send the brief again, and exited with 0 and
  a receipt. Only `fetch` noticed.
- **A short crash makes a filer late.** The intake was down from 23:55 to 00:02, which is under the
  threshold. A filing that was sent as soon as it came back was marked late, with no clerk.
- **A filer can hold a place without a document.** An empty file before the cutoff made a later brief
  timely. An upload that trickled from 23:59 until a restart at 00:09 turned a late mark into a clerk's.
- **A filing that has had 1,000 uploads can be returned, but not corrected.** It's told to start another,
  which wouldn't have its arrival times.

## 2027-01-09, a second review, at 65cfb5d

The code hasn't changed since the review above, so I looked elsewhere. On the built program I tried
a data folder that's already in use or holds links, a second intake on one socket, rules that are
renamed in or swapped by a link, more odd names, interrupted fetches, a flood of connections during a
slow upload, 100,000 filings and a restart, and resuming a package of 41 GiB. I compared every cutoff
of 2027 and 2041 in 16 time zones with Python's, whose older data differs for Havana and Casablanca.
On the simulated clock I changed the clock between uploads and during an outage, and the rules between
receipts. I didn't call as a second user either.

### Bugs

1. **`serve` deletes whatever is in a folder named `incoming` under `--data`, with no warning.**
   - Input: a court's folder has court/incoming/motion.pdf and court/incoming/2026/scan.pdf, and has
     never been used by the intake. Run `serve --data court --rules court.json`.
   - Right answer: the files are left alone, or the intake refuses to start. It didn't make them.
     Neither README.md nor NOTES.md names that folder or asks for an empty one, and NOTES.md says
     "Nothing is ever deleted". Other files in court/documents and court/store are left alone.
   - What it did: it removed both files and the subfolder, and started. The log doesn't mention them.

2. **After the clock is set back, a later upload changes a saved arrival time, or replaces an accepted
   part.** These are in the ticket's court, on the simulated clock. Each begins on the 1st at 09:00:10.
   The clock is then set back by 1 minute, and the second upload follows 5 s later.
   - Input A: brief.pdf arrives on a full disk, and `show` has it as "not stored", arrived 09:00:10.553.
     After the change, `file` sends the same bytes.
   - Input B: brief.pdf is accepted while an exhibit is missing. After the change, another client sends
     a different brief.pdf by src/protocol.stet. Then `file` is run with the first brief and the exhibit.
   - Input C: an empty brief.pdf is found defective. After the change, `file` sends a sound one, or one
     that's cut short.
   - Right answer: A's receipt has 09:00:10.553, by rule 1, which names a second upload. B's names the
     first brief, since NOTES.md says "A later one can't replace it", and it does if the clock is left
     alone. C's receipt shows that the part was corrected, and the cut file is reported as cut.
   - What it did: A's receipt has 08:59:27.670. B's names the second brief, so the accepted one is on no
     receipt and can't be fetched. `file` then exits with 1, and says of the first brief that "an
     earlier file was accepted". C's receipt has no "corrects" line, and for the cut file, `file` prints
     "defective (the file is empty)" with the old SHA-256. All the marks were right.

3. **`fetch` can leave a document out, print its name, and exit with 0.**
   - Input: `file x --deadline a .v.af63eb4c86020609.saving~ v`, with different bytes in the two files,
     and then `fetch x --to out`. That first name is what an interrupted fetch of `v` leaves behind, so
     a filer can learn it. It's unlikely by accident.
   - Right answer: out has both documents, or the one that's left out is reported, with exit 1. Rule 12
     says that what I fetch is exactly what the receipt names.
   - What it did: it printed both names and exited with 0, but out has only `v`. The main document is
     gone. With the parts in the other order, both are written.

### For the owner to decide

Each of these looks deliberate, and could hurt someone. Dates are in the ticket's court.

- **One wrong name in the list strands a filing.** `file` was given a brief, an exhibit and a subfolder,
  as `pkg/*` would give. Both documents were accepted. Running it without the subfolder was refused, and
  a clerk could neither fetch nor decide the filing. The filer has to invent a file of that name, or
  start again and lose the arrival times.
- **Trying early can make a filer late.** A brief was due on Friday the 5th. One that was cut short came
  that day at 23:59, and was corrected on Monday. That's timely, but it was late when an empty brief had
  also been sent on the 1st, which used up the part's one correction period.
- **New rules reach back through a return.** A filing was timely on the 2nd at 20:00. On the 4th the
  court set `closing_time` to 17:00, and a returned brief was replaced at once. The new receipt is
  late, with no clerk.
- **A 2 s change of the clock during an outage puts all of it in doubt.** The intake was down from 22:30
  to 23:30 on the 2nd, and the clock was set forward by 2 s meanwhile. `outages` says "down for 0.0 s to
  3602.8 s", no move is shown, and a filing on the 3rd goes to a clerk. With that change a minute after
  the restart, it's timely. A test expects this, but NOTES.md's list of doubtful gaps leaves it out.
- **A mistake in the rules turns the next crash into an outage.** The running intake kept its last good
  rules, and said so only in its log. After a kill, it wouldn't start.
- **Only a PDF is checked for being whole.** Half of a .docx got a timely receipt, so the whole one
  can't be sent unless a clerk returns the part.
- **A midnight that comes twice is read as the first.** In Atlantic/Azores, Saturday 2027-10-30 ends at
  00:00 UTC and not 01:00. NOTES.md says that a repeated closing time is read as the later moment.
