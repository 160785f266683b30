# Notes

## Open questions
- **What do the real logs look like?** SPEC.md gives no format, so README.md defines one in CSV. It
  needs each promotion's term (a timeline or an epoch), and each confirmation to name the server and
  term that it copied. Can the hospital's export supply those?
- **Is the clock uncertainty for one clock, or between two?** It's taken as the most by which any two
  clocks differ. If each is within 1s of true time, state 2s.
- **Is a leader whose log just stops dead?** The logs can't say, so it isn't assumed. Its branch may
  be the survivor until a `demote` row or `--survivor` says otherwise.

## Rules that must always hold
1. Every acknowledged write is listed exactly once, as surviving, stranded or undetermined.
2. We're never told that a lost write survived, or to resend one that did survive. Where the logs
   can't tell, the write is undetermined.
3. Equal sequence numbers on different branches are never treated as the same write.
4. An overlap smaller than the stated clock uncertainty is only called possible.
5. No time at which two servers may both have led is left out of the report.
6. Logs that can't be read or can't be true are refused, and no row is silently skipped.
