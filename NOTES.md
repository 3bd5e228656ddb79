# Notes

## Open questions

SPEC.md is a short brief. These are the guesses that a court should confirm.

1. **Who says when a filing is due?** The court does, in its rules file. A filer only names the
   deadline. One that the court hasn't listed goes to a clerk, and the filing is still taken.
2. **When has a part arrived?** When its last byte has, and not its first.
3. **What does an outage earn?** If the intake was down for long enough shortly before a deadline,
   the deadline moves to the next court day, and again if that day has such an outage too.
4. **Can any defective file hold a filing's place?** Yes, even an empty one, if the court grants a
   correction period. The receipt shows that the part was corrected.

## Rules that must always hold

1. Once my part's arrival time is saved, nothing changes it: not a slow check, a restart, a second
   upload or a correction.
2. I get no receipt until every part that I listed is safely on disk and has passed its checks.
   A receipt never changes.
3. Whatever the intake has told me it has, it still has after a crash or a power cut.
4. If doubt about an outage could change whether I was on time, a clerk decides. I'm marked timely
   or late only if that's so however the doubt is resolved.
5. An outage never makes me later than I'd have been without it.
6. Only I and the clerks can see my filing, only I can add to it, and only a clerk can decide it.
