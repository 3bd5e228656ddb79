# Reviews

## 2027-01-09, at 931e2bb

I ran the built program with odd and 255-byte names, links, pipes, documents that look like HTTP,
bad requests and bad rules, 1,000 filings, 1,000 uploads, and 500 returns on a filing of 100 parts.
I killed it during uploads, froze it over a cutoff, started a second one, cut its store short and
replaced the store while it ran. On the simulated clock I tried a full disk, late defects and clock
changes of days and decades. I didn't call as a second user, and only read the rules between users.

### Bugs

1. **A file that changes while it's being sent gets a receipt for the wrong bytes, with no warning.**
   - Input: copy 100 MiB into video.mp4 at 1 MiB every 10 ms. After 0.6 s, run
     `file v --deadline a video.mp4`. Or file a PDF of 300 MiB, and once 20 MiB have gone, overwrite it
     with another of that size by `dd conv=notrunc`.
   - Right answer: the change is reported, `file` exits with 1, and the filer can send the file again.
     That's what happens if the file shrinks. README.md says that `file` exits with 0 only if there's a
     receipt for the files given.
   - What it did: both got a timely receipt and exit 0. The video's was for 47,185,920 of its
     104,857,600 bytes. The PDF's was for the start of one version and the rest of the other, with a
     SHA-256 that neither had. Running `file` again gave "an earlier file was accepted for this part,
     and can't be replaced", so the court keeps the broken document unless a clerk returns it.

2. **During a stall, and just as one ends, `show` says "late" for a filing that would go to a clerk.**
   - Input, in the ticket's court on the simulated clock: a filing lacks photo.pdf, and is due on
     March 2nd. The disk is full from 23:45. Run `show` at 00:05, while it's still full.
   - Input, on the built program, where 5 s of downtime in the last 8 s move a cutoff: send SIGSTOP
     7 s before the cutoff, run `show` a second later, and send SIGCONT 63 s after the cutoff.
   - Right answer: "If completed now: needs a clerk's decision". The stall may be an outage that moves
     the deadline, and SPEC.md gives that doubt to a clerk. NOTES.md says that `show` gives the mark
     that the filing would get if it were completed now.
   - What it did: "If completed now: late (a part arrived after its deadline)", in both. So did all
     five `show`s that waited out another freeze. Once the stall was over, `show` said that it needs
     a clerk, and so did the receipt. No receipt was wrong, but a filer who's told "late" may give up.

### For the owner to decide

README.md or NOTES.md allows each of these, and each could hurt someone. Dates are in the ticket's court.

- **A due time that can't be met.** An empty brief first came on the 3rd at noon, which is late. It was
  shown as "due 2027-03-06", and after an outage as due on the 9th, "moved by an outage". It was
  corrected on the 8th, and marked late. This is an open question in NOTES.md.
- **A clock that's wrong after a reboot makes an outage.** A reboot of 10 s on the 1st, with the clock
  72 hours fast, was recorded as three days of sure downtime. `show` moved the deadline from the 2nd to
  the 4th, and a receipt kept that line after the clock was put right. Rule 13 says that a filer is
  only told of a move that's real.
- **A return can make a timely filing late at once.** With `correction_days` at 0, a part was returned
  after its deadline and replaced in the same second. The filing went from timely to late.
- **A receipt can name a document that's gone.** I removed an accepted brief from FOLDER/documents
  while its filing still lacked an exhibit. `file` didn't send the brief again, and exited with 0 and
  a receipt. Only `fetch` noticed.
- **A short crash makes a filer late.** The intake was down from 23:55 to 00:02, which is under the
  threshold. A filing that was sent as soon as it came back was marked late, with no clerk.
- **A filer can hold a place without a document.** An empty file before the cutoff made a later brief
  timely. An upload that trickled from 23:59 until a restart at 00:09 turned a late mark into a clerk's.
- **A filing that has had 1,000 uploads can be returned, but not corrected.** It's told to start another,
  which wouldn't have its arrival times.
