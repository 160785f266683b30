# Notes

## Open questions
There are none.

## Rules that must always hold
1. Every acknowledged write is listed exactly once, as surviving, stranded or undetermined.
2. We're never told that a lost write survived, or to resend one that did survive. Where the logs
   and the answers can't tell, the write is undetermined. With `--answers`, this needs them to be true.
3. Equal sequence numbers on different branches are never treated as the same write.
4. An overlap smaller than the stated clock uncertainty is only called possible.
5. No time at which two servers may both have led is left out of the report. If a leader's
   promotion is missing, its times aren't known, and a warning takes the place of its overlaps.
6. Logs that can't be read or can't be true are refused, and no row is silently skipped.
7. If the logs end with no branch still led and none cut off, and `--survivor` isn't given, each
   possible survivor gets a warning, and the run never exits with 0.
8. A branch with no `demote` row gets a warning that counts its unacknowledged writes that are
   stranded or undetermined, if there are any, and the run then never exits with 0. That leaves out
   a write that's stranded and resent.
9. No department is told to resend a write that's marked resent, or to resend one reference twice
   without a note to check first.
10. Every answer that's given is used or refused. Answers that contradict each other or a definite
    verdict of the logs are refused, even if it's only by inference. No refusal of an answers file
    quotes a cell.
11. An answer has the same effect whichever way its write is named, and a `no` or a `resent` is taken
    only if it names exactly one write. A row that fills in `server`, `term` and `seq` names its write
    by those alone.

## Other rules
These add to what SPEC.md and README.md say.

### Reading files
- Names are compared exactly, after trimming spaces.
- Sequence numbers rise by one. A skipped number gets a warning, and one that doesn't rise is refused.
- An `ack` may be repeated, or follow a demotion. A `write` outside its server's term is refused.
- A missing line end is refused before any row is read, even if the file stops inside a character. A
  file that's empty, or has just a byte-order mark, is refused for its header.
- A cell with a line break (LF or CR) is refused, by the line on which its row begins, even in a column
  that's ignored. The exception is a break at either end of a log's cell, which is trimmed like a space
  unless the cell has a whole row's commas, as it does between two ditto marks. A row that isn't valid
  CSV is refused for that instead, by the line of the fault.

### Clocks and periods
- If each clock is within 1s of true time, the uncertainty to state is 2s. It also has to cover any
  drift of the clocks together that the logs don't show.
- A *step* is how far a row's time is before the latest earlier row of its server. "The uncertainty" is
  the stated one plus the largest step, for every period, verdict and warning.
- A leader that logs no demotion led until its last row as leader, and possibly until its next role.
  An `ack`, even a repeated one, is such a row, unless a demotion or a new role came first.
- An overlap or a gap that equals the uncertainty is only possible. A handover that's closer than the
  uncertainty is reported both as a possible overlap and as a possible gap.
- Overlaps are reported for each pair of leaders, so three at once make three periods.
- No gap is reported before the first promotion, or after the last row of a leader that's still leading.
  Nor is one between two terms of the same server, if by its own clock no time passed.
- Every gap is only possible while a leader's log is known to be missing, or a server was promoted at
  a number that no log shows being written by then. That leaves out a number that it had logged
  holding or, if its log begins there, one that's no higher than an earlier leader started with.

### Survivors and verdicts
- A leader whose log stops or is missing isn't assumed dead. Its branch may be the survivor until a
  `demote` row or `--survivor` says otherwise.
- A branch is *cut off* if only confirmations name it, and its server's log is missing or doesn't go on
  past the last of them by more than the uncertainty.
- The survivor is the branch that's still led when the logs end, or one that's cut off. A branch that a
  server is left holding is a candidate too if nobody leads, if the clocks allow that it outlived every
  such leader's last row, or if its promotion is missing. With several candidates, a verdict is definite
  only where they all agree.
- A write isn't called surviving unless some server's log ends with it holding a possible survivor
  that far, even if the survivor is stated.
- Standbys are assumed to log each switch of branch, so one that's promoted at the very number that it
  last logged hasn't switched. Rules 2 and 3 rest on that.
- A server that's promoted at another number than its log last showed may have switched branch. What
  it inherited is definite only where all the branches that could have supplied that number agree, and
  not at all if there's none, if a confirmation names a branch whose promotion is missing, or if an
  earlier leader's log begins with a promotion at that number or above. A branch can't have supplied
  a number that it wrote more than the uncertainty after the promotion.

### Answers
- The file is read as a log is, so a row of empty cells is refused. Its header has all of `server`,
  `term` and `seq`, or none of them and both `department` and `reference`. Any of the other columns of
  `--csv` may be there.
- A `'` is dropped only where `--csv` would add one, or from the start of a server, term or seq such as
  `'db-1`.
- A `yes` says nothing about a number that its own branch's log skips. One that settles only its own
  write can still be a contradiction. Nothing is inferred beyond README.md's table, so answers change no
  period and no survivor.
- A verdict that rests on `--survivor` counts as one of the logs'.
- If two answers contradict each other, the refusal is for the later line, and names the other too.
- The totals, the "check first" notes and rule 8's warning go by the settled verdicts, and count resent
  writes too, apart from those that rule 8 leaves out.
- "Still to do" counts the acknowledged writes that aren't resent and are stranded, then those that are
  undetermined, and then every resent write that isn't stranded, acknowledged or not.
- "Look up next" takes the later of two middle writes. Branches come in the warnings' order, so `a/10`
  precedes `a/1`.

### Shared references
Logged writes *share* a reference if they have the same department and the same nonempty reference,
with or without an `ack`.
- A write that's stranded or undetermined keeps its verdict, and gets a "check first" note for each of
  these that's true, in this order:
  1. It shares its reference with a surviving write.
  2. It's one of several acknowledged writes that share it and aren't surviving. The note counts them.
  3. It's acknowledged, and shares it with a write that has no `ack` and isn't surviving.
- A reply for a shared reference settles nothing. Its `no` or `resent` is refused even beside a `yes`,
  and a `yes` that's refused is refused by its own line.

### The report and the sheet
- Each department's writes are listed by number.
- Writes with no `ack` are listed apart with their verdicts. They aren't in the totals, and only change
  the exit code by rule 8, or if one is resent and isn't stranded.
- A write's notes come in this order: its verdict (under RESENT and NOT ACKNOWLEDGED), its reason or
  `settled by lookup`, `already resent`, and any "check first".
- A reference of more than 64 characters (Unicode code points) doesn't count toward its column's
  width. It's printed whole, with two spaces before any note.
- The CSV begins with a byte-order mark. A `'` goes before a cell that a spreadsheet would run as a
  formula or change as a number, such as `007`. A code such as `MAR12` may still be shown as a date.
  A row whose note has a semicolon has every cell quoted.
