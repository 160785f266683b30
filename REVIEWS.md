# Reviews

## 2027-01-08, at bcb9db3

### What was tried
All of it was through the built program.
- 20,000 nights from a simulator written for this review, with two to four servers, skewed clocks,
  crashes, rewinds, late confirmations and reused references. Each was run plain, with `--survivor`, and
  with true lookups in both forms. No verdict was wrong, no write was missing or listed twice, and no
  period was wrongly certain. 13 nights left out a gap in their first seconds (bug 3).
- 3,000 sheets with quotes, commas, formulas and apostrophes in their names. All could be fed back, in
  both forms. The same names, typed as they were logged, showed bug 2.
- Repeated options, files, headers and columns, cut and malformed files, links, pipes, a full disk, and
  the largest terms and numbers. Only repeated options went wrong (bug 1).
- A million writes with a reply for each, with marked or heavily shared references: 3 to 4 seconds.
- The gaps that README.md and NOTES.md name. See "For the owner to decide".

### Bugs, worst first

**1. Given `--answers` twice, it silently ignores the first file.** That's a natural thing to type when
each department sends its own reply.

    printf 'department,reference,found,resent\nPharmacy,RX-502,,yes\n' > pharmacy.csv
    printf 'department,reference,found,resent\nRadiology,IMG-77,yes,\n' > radiology.csv
    tmp/main --clock-uncertainty 2s --answers pharmacy.csv --answers radiology.csv example/db-?.csv

- Right: both files count, giving "1 to resend", or the command is refused with 2. No department may be
  told to resend a write that's marked resent (NOTES.md, rule 10).
- Seen: "Still to do: 2 to resend", with RX-502 under "STRANDED: these departments must resend these
  writes", and no note or warning. Pharmacy would send the order again.
- It can also give a false all-clear. With RX-1 and then RX-2 undetermined on one branch, `no` for RX-1
  in the first file and `yes` for RX-2 in the second make both surviving, with exit code 0. In one file,
  those rows are refused as a contradiction (rule 11).
- The first file needn't even exist. `--survivor` and `--clock-uncertainty` also keep only their last
  value, though the report shows which one was used.

**2. A reply that matches a logged reference exactly is refused, if that's like `'007`.** This is minor.

    printf '%s\n' time,server,event,term,seq,source,department,reference \
      2027-01-06T01:00:00Z,a,promote,1,0,,, \
      "2027-01-06T01:00:01Z,a,write,1,1,,Lab,'007" \
      2027-01-06T01:00:01Z,a,ack,1,1,,, > log.csv
    printf "department,reference,found,resent\nLab,'007,yes,\n" > answers.csv
    tmp/main --clock-uncertainty 2s --answers answers.csv log.csv

- Right: it answers for a/1 #1. The log and the report both have `'007`, and README.md sets aside only a
  `'` that `--csv` added. That prints `''007` here, so it didn't add this one.
- Seen: exit code 2, with "no log shows a write with this department and reference", which is untrue.
- If Lab has a write `007` too, the answer goes to that one, with no warning that it could mean either.

**3. A possible period with no leader is left out, if the first term is shorter than the clock
uncertainty.** This is minor, and changes no verdict.

    printf '%s\n' time,server,event,term,seq,source,department,reference \
      2027-01-06T01:00:05Z,a,promote,1,0,,, \
      2027-01-06T01:00:06Z,a,demote,1,,,, \
      2027-01-06T01:00:04Z,b,promote,2,0,,, \
      2027-01-06T01:00:25Z,b,write,2,1,,Lab,R1 > log.csv
    tmp/main --clock-uncertainty 5s log.csv

- Right: one possible period with no leader. If a's clock is 5s ahead, it led from :00 to :01, and nobody
  led until :04. NOTES.md says that such a close handover is both a possible overlap and a possible gap.
- Seen: the possible overlap, but "Periods with no leader: 0 certain, 0 possible".

### For the owner to decide
Each of these was seen, and follows a written rule or limit, but could hurt a user.

1. **One `resent` reply clears every write with that reference** (NOTES.md's open question). With a/1 #101
   and #102 both RX-1 and stranded, `Pharmacy,RX-1,,yes` puts both under "don't send these again", and
   the run exits with 0. If they're an order and its amendment, one stays lost, and the only sign is their
   "check first" note. In the example, `Laboratory,LAB-18,,yes` also marks the surviving copy, which leaves
   "1 to check for a duplicate". I'd refuse a shared `resent`, like a shared `yes`.
2. **Some answers that can't both be true are accepted,** since "nothing else is inferred". Rule 11 reads
   as if they'd be refused.
   - a/1 #101 and b/2 #101 are both RX-1, and the survivor holds one of them. A `yes` for each by number
     makes both surviving, with exit code 0, though a database has only one #101.
   - The logs confirm that b/2 began from a/1 #101, and leave the survivor open. `yes` for b/2 #102 with
     `no` for a/1 #101 is accepted, and Pharmacy is told to resend #101.
3. **A department's "it's there" may be about its resent copy.** With RX-1 and then RX-2 undetermined,
   `Pharmacy,RX-2,yes,` with no `resent` makes both surviving, with exit code 0. If both were lost and
   Pharmacy has resent just RX-2, RX-1 stays lost. The full story, of `no`, then `resent`, then `yes`, is
   refused as a contradiction.
4. **A twin with no `ack` brings no "check first" unless it's surviving.** A stranded RX-1 is listed to
   resend with no note, even if another RX-1 with no `ack` is undetermined, or already marked resent.
5. **A saved sheet drops answers about writes with no `ack`,** including one that's still to be checked
   for a duplicate.
6. **README.md's seven cases in which the report can be wrong still hold.** A lost `write` row, a missing
   term, logs that stop early, a dead last leader, and a lost `ack` with a hand-added `demote` can each exit
   with 0. An unlogged switch reverses two verdicts, and a repeated `ack` made a certain overlap of 16
   minutes' downtime. The hand-added `demote` is the likeliest, since README.md advises adding that row.
7. **Crashes that each lose the end of a log get slow quickly:** 1,000 took 2.5 seconds, 2,000 took 13, and
   3,000 took 59.

## 2027-01-08, second review, at 5c2a649

The code hasn't changed since the review above, so its bugs and questions still stand. This one looked
elsewhere.

### What was tried
All of it was through the built program.
- 40,000 nights from a new simulator, with three to seven servers, data from before the logs, stepping
  clocks, mixed offsets and line ends, and each log rotated into three files. "Look up next" was followed
  to its end with true answers. No verdict was wrong, no true answer was refused, and no overlap was
  wrongly certain. Both forms of answer gave the same report, and a sheet fed back gave the same sheet.
- Those nights' answers by number, on the build from before the ticket (4a5a863). Every output and exit
  code was the same, as the ticket requires.
- The same nights with the servers in another order, which only reordered lines, and with one server's
  middle file lost. That made a verdict wrong in 274. In 265 the survivor's promotion was lost. I read
  five of the other nine, and each had lost a switch of branch. README.md names both cases.
- Clocks that step back together (bug 1), and logs taken again after a resend.
- Ways to write times, durations and numbers, invisible characters, stray quotes, blank lines, the line
  numbers in refusals, and closed outputs. Nothing was misread, apart from items 4 and 5 below.
- A million departments with two million confirmations, 10,000 failovers with late confirmations, 2,000
  dead leaders, a loop of 20,000 crashes, and an uncertainty of an hour. None took over 8 seconds.

### Bugs, worst first

**1. If two clocks step back together during a handover, a period is wrongly certain and the real one is
left out.** That happens when their time source is corrected. NOTES.md lets clocks step, and move together
by up to the uncertainty. It's rare, since the step has to come within seconds of the handover. In each
case here the uncertainty is 5s, the clocks are always 3s apart, and both step back by 4s, once.

    printf '%s\n' time,server,event,term,seq,source,department,reference \
      2027-01-06T01:00:00Z,a,promote,1,0,,, \
      2027-01-06T01:00:14Z,a,demote,1,,,, \
      2027-01-06T01:00:20Z,b,replicated,1,0,a,, \
      2027-01-06T01:00:16Z,b,promote,2,0,,, \
      2027-01-06T01:00:17Z,b,write,2,1,,Lab,R1 \
      2027-01-06T01:00:17Z,b,ack,2,1,,, > log.csv
    tmp/main --clock-uncertainty 5s log.csv

- Right: a possible overlap and a possible gap, since the demotion and the promotion are logged 2s apart.
  b's clock is ahead, so it was promoted at :13 by a's, and both led for a second (NOTES.md, rule 5).
- Seen: no overlap, and "no leader", "certain", from :14 to :20, with exit code 0. The same report lists
  b/2's write at :17, inside that period, and says that b/2 was promoted at :20.

It also happens the other way round:

    printf '%s\n' time,server,event,term,seq,source,department,reference \
      2027-01-06T01:00:00Z,a,promote,1,0,,, \
      2027-01-06T01:00:20Z,a,write,1,1,,Lab,R1 \
      2027-01-06T01:00:16Z,a,demote,1,,,, \
      2027-01-06T01:00:14Z,b,promote,2,0,,, \
      2027-01-06T01:00:40Z,b,write,2,1,,Lab,R2 > log.csv
    tmp/main --clock-uncertainty 5s log.csv

- Right: both only possible, since SPEC.md says so of an overlap that's smaller than the uncertainty. a's
  clock is ahead, so it stepped down a second before b was promoted, and they never both led.
- Seen: "two leaders", "certain", for 6s, and no gap.

And it can reverse two verdicts. Here b last logged a/1 #1, and then copied c/2 through #2 without logging
that. It's none of README.md's seven cases, since b ends at a new number, on a write that the logs show.

    printf '%s\n' time,server,event,term,seq,source,department,reference \
      2027-01-06T01:00:00Z,a,promote,1,0,,, \
      2027-01-06T01:00:01Z,a,write,1,1,,Lab,A1 2027-01-06T01:00:01Z,a,ack,1,1,,, \
      2027-01-06T01:00:02Z,a,write,1,2,,Lab,A2 2027-01-06T01:00:03Z,a,demote,1,,,, \
      2027-01-06T01:00:08Z,c,promote,2,0,,, \
      2027-01-06T01:00:09Z,c,write,2,1,,Lab,C1 2027-01-06T01:00:09Z,c,ack,2,1,,, \
      2027-01-06T01:00:20Z,c,write,2,2,,Lab,C2 2027-01-06T01:00:16Z,c,demote,2,,,, \
      2027-01-06T01:00:02Z,b,replicated,1,1,a,, \
      2027-01-06T01:00:14Z,b,promote,3,2,,, 2027-01-06T01:00:40Z,b,write,3,3,,Lab,B3 > log.csv
    tmp/main --clock-uncertainty 5s --csv log.csv

- Right: A1 and C1 are undetermined (rule 2). c's clock is ahead, so it wrote #2 before b was promoted.
- Seen: the lost A1 is surviving, and the kept C1 is stranded, with no warning.

If NOTES.md's "drift together" is meant to rule these nights out, README.md's `--clock-uncertainty` should
say so. It asks only for the most by which two clocks differ.

### For the owner to decide
Each of these was seen, and follows a written rule, but could hurt a user.

1. **"It wasn't there, so we resent it" can make another department resend a write that survived.** If the
   logs have the resent copy and leave the survivor open, the `no` also strands the copy, and every later
   write on the live branch. README.md does say that a `no` covers all of them, but a shared `yes` is
   refused for a like risk. I'd refuse a shared `no` too, at least with `resent`.

       printf '%s\n' time,server,event,term,seq,source,department,reference \
         2027-01-06T01:00:00Z,a,promote,1,0,,, \
         2027-01-06T02:00:00Z,a,write,1,1,,Lab,L1 2027-01-06T02:00:00Z,a,ack,1,1,,, \
         2027-01-06T02:01:00Z,b,promote,2,0,,, \
         2027-01-06T03:00:00Z,b,write,2,1,,Lab,L1 2027-01-06T03:00:00Z,b,ack,2,1,,, \
         2027-01-06T03:10:00Z,b,write,2,2,,Pharmacy,RX-9 2027-01-06T03:10:00Z,b,ack,2,2,,, > log.csv
       printf 'department,reference,found,resent\nLab,L1,no,yes\n' > answers.csv
       tmp/main --clock-uncertainty 2s --answers answers.csv log.csv

   Pharmacy is told to resend RX-9, "settled by lookup", with no "check first" and no warning.
2. **A reply changes its meaning when the logs are taken again,** since it then covers the resent copy too.
   This adds to item 1 of the first review. Take README.md's mixed answers, which exit with 0, and add
   Pharmacy's resend of RX-502 to the logs as db-a/9 #106.
   - If the copy survives, it's "1 to check for a duplicate", though there's none.
   - If a second failover strands it, both are under "don't send these again", and the run exits with 0.
     RX-502 isn't in the database at all.
3. **"Look up next" trusts a reference to be unique even when the survivor's log is missing.** That log is
   where a resent copy would be. With RX-2 suggested, its `yes` made an earlier write surviving too. The
   warning about the missing log stays, but doesn't say that a lookup may find a copy.
4. **Two stray quotes in the answers' `note` column hide the rows between them.** With `"` as a ditto mark
   on two rows, the second row becomes part of the first one's note, and its resent write is still listed
   to resend. That's valid CSV, but a log refuses a cell with a line break.
5. **A leap second can get a true log refused,** if the uncertainty is under 1s. With 500ms, `23:59:60.9Z`
   and then `00:00:00.1Z` is a time that "goes back".
