# Notes

## Open questions
There are none.

## Rules that must always hold
1. Every acknowledged write is listed exactly once, as surviving, stranded or undetermined.
2. We're never told that a lost write survived, or to resend one that did survive. Where the logs
   and the answers can't tell, the write is undetermined. With `--answers`, this needs them to be true.
3. Equal sequence numbers on different branches are never treated as the same write.
4. An overlap smaller than the stated clock uncertainty is only called possible.
5. No time at which two servers may both have led is left out of the report. If a leader's
   promotion is missing, its times aren't known, and a warning takes the place of its overlaps.
6. Logs that can't be read or can't be true are refused, and no row is silently skipped.
7. If the logs end with no branch still led and none cut off, and `--survivor` isn't given, each
   possible survivor gets a warning, and the run never exits with 0.
8. A branch with no `demote` row gets a warning that counts its unacknowledged writes that are
   stranded or undetermined, if there are any, and the run then never exits with 0. That leaves out
   a write that's stranded and resent.
9. No department is told to resend one reference twice without a note to check first.
10. No department is told to resend a write that's marked resent.
11. Answers that contradict each other or a definite verdict of the logs are refused, even if it's only
    by inference. No refusal of an answers file quotes a cell.
12. Without `--answers`, nothing about answers shows in any output or exit code.
13. An answer has the same effect whichever way its write is named.
14. A row that fills in `server`, `term` and `seq` names its write by those alone, so no file of such
    rows is affected by what its `department` and `reference` cells hold, unless that's a line break.
15. A `no` or a `resent` is taken only if it names exactly one write.
16. Every answer that's given is used or refused.

## Other rules
- The clock uncertainty is between any two clocks, so if each is within 1s of true time, it's 2s.
  It also has to cover any correction, or drift of the clocks together, that the logs don't show.
- A *step* is how far a row's time is before the latest earlier row of its server. One above the stated
  uncertainty is refused. The largest in any log is added to what's stated, and "the uncertainty" below
  is that sum, for every period, verdict and warning. The line about clocks then gives both parts.
- A leader whose log stops or is missing isn't assumed dead. Its branch may be the survivor until a
  `demote` row or `--survivor` says otherwise.
- Standbys are assumed to log each switch of branch, so one that's promoted at the very number that it
  last logged hasn't switched. Rules 2 and 3 rest on that.
- An `ack`, even a repeated one, shows that its server still leads, unless a demotion or a new role
  came first. Downtime that no row shows counts as leading.
- An overlap or a gap that equals the clock uncertainty is only possible. A handover that's closer
  than the uncertainty is reported both as a possible overlap and as a possible gap.
- Overlaps are reported for each pair of leaders, so three at once make three periods.
- A leader that logs no demotion led until its last row as leader, and possibly until its next role.
- No gap is reported before the first promotion, or after the last row of a leader that's still leading.
  Nor is one between two terms of the same server, if by its own clock no time passed.
- Every gap is only possible while a leader's log is known to be missing, or a server was promoted at
  a number that no log shows being written by then. That leaves out a number that it had logged
  holding or, if its log begins there, one that's no higher than an earlier leader started with.
- A branch is *cut off* if only confirmations name it, and its server's log is missing or doesn't go on
  past the last of them by more than the uncertainty.
- The survivor is the branch that's still led when the logs end, or one that's cut off. A branch that a
  server is left holding is a candidate too if nobody leads, if the clocks allow that it outlived every
  such leader's last row, or if its promotion is missing. With several candidates, a fate is definite
  only where they all agree.
- A write isn't called surviving unless some server's log ends with it holding a possible survivor
  that far, even if the survivor is stated.
- A server that's promoted at another number than its log last showed may have switched branch. What
  it inherited is definite only where all the branches that could have supplied that number agree, and
  not at all if there's none, if a confirmation names a branch whose promotion is missing, or if an
  earlier leader's log begins with a promotion at that number or above. A branch can't have supplied
  a number that it wrote more than the uncertainty after the promotion.
- Sequence numbers rise by one. A skipped number gets a warning, and one that doesn't rise is refused.
- A log whose last line has no line end is refused for that before any row is read, even if it stops
  inside a character. One that's empty, or has just a byte-order mark, is refused for its header.
- A line break at either end of a log's cell is trimmed like a space, unless the cell has a whole row's
  commas, as it does between two ditto marks. That's refused, as is a line break inside the text.
- An `ack` may be repeated, or follow a demotion. A `write` outside its server's term is refused.
- Writes with no `ack` are listed apart with their fates. They aren't in the totals or the CSV, and
  only change the exit code by rule 8, or if one is resent and isn't stranded.
- A write whose department and reference also appear on a surviving write keeps its fate, and is
  marked "check first".
- So is each of several acknowledged writes that are stranded or undetermined, and share a department
  and a nonempty reference. That note gives their count, and follows the one above.
- So is an acknowledged write, even a resent one, that shares a department and a nonempty reference with
  one that has no `ack`, if neither is surviving. That note comes once, and last.
- A reference of more than 64 characters (Unicode code points) doesn't count toward its column's
  width. It's printed whole, with two spaces before any note.
- The CSV begins with a byte-order mark. A `'` goes before a cell that a spreadsheet would run as a
  formula or change as a number, such as `007`. A code such as `MAR12` may still be shown as a date.
  A row whose note has a semicolon has every cell quoted.
- Names are compared exactly, after trimming spaces. Each department's writes are listed by number.

## Rules for `--answers`
- A `no` strands its write, and its branch's later writes.
- A `yes` makes its write surviving, and its branch's earlier writes. Another branch's write at the
  number of any of those counts as a `no`. It says nothing about a number that its own branch's log skips.
- A `yes` settles only its own write if that's resent, or shares its department and a nonempty reference
  with another logged write, since the lookup may have seen a copy. It can still be a contradiction.
- Nothing else is inferred. `resent` settles nothing, and periods and the survivor don't change.
- A verdict that rests on `--survivor` counts as one of the logs'.
- If two answers contradict each other, the refusal is for the later line, and names the other too.
- The file is read as a log is, so a row of empty cells is refused. Any of the other columns of `--csv`
  may be there. A `'` is dropped only where `--csv` would add one, or from the start of a server, term
  or seq such as `'db-1`.
- A line break (LF or CR) in any cell is refused, even in a column that's ignored, by the line on which
  its row begins. A row that isn't valid CSV is refused for that instead, by the line of the fault.
- The header has all of `server`, `term` and `seq`, or none of them and both `department` and `reference`.
- A row that fills in only some of those three is refused. One with none of them names the logged write
  with its department and reference, acknowledged or not. It's refused if either is empty or missing, or
  if no log shows the pair.
- If several writes have that pair, a `no` or a `resent` is refused, by rule 15, even beside a `yes`.
  A `yes` alone doesn't say which was found, so by rule 2 it settles nothing. It's refused, by its own
  line, unless the logs or the other answers make all of them surviving.
- The totals, the "check first" notes and rule 8's warning go by the settled verdicts, and count resent
  writes too, apart from those that rule 8 leaves out.
- A write's notes come in this order: its verdict (under RESENT and NOT ACKNOWLEDGED), its reason or
  `settled by lookup`, `already resent`, and any "check first".
- "Still to do" counts the acknowledged writes that aren't resent and are stranded, then those that are
  undetermined, and then every resent write that isn't stranded, acknowledged or not.
- "Look up next" names the middle one, or the later of two, of a branch's writes to look up whose
  reference is nonempty and isn't shared. Branches come in the warnings' order, so `a/10` precedes `a/1`.
