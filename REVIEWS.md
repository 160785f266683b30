# Reviews

## 2027-01-08, at bcb9db3

### What was tried
All of it was through the built program.
- 20,000 nights from a simulator written for this review, with two to four servers, skewed clocks,
  crashes, rewinds, late confirmations and reused references. Each was run plain, with `--survivor`, and
  with true lookups in both forms. No verdict was wrong, no write was missing or listed twice, and no
  period was wrongly certain. 13 nights left out a gap in their first seconds (bug 3).
- 3,000 sheets with quotes, commas, formulas and apostrophes in their names. All could be fed back, in
  both forms. The same names, typed as they were logged, showed bug 2.
- Repeated options, files, headers and columns, cut and malformed files, links, pipes, a full disk, and
  the largest terms and numbers. Only repeated options went wrong (bug 1).
- A million writes with a reply for each, with marked or heavily shared references: 3 to 4 seconds.
- The gaps that README.md and NOTES.md name. See "For the owner to decide".

### Bugs, worst first

**1. Given `--answers` twice, it silently ignores the first file.** That's a natural thing to type when
each department sends its own reply.

    printf 'department,reference,found,resent\nPharmacy,RX-502,,yes\n' > pharmacy.csv
    printf 'department,reference,found,resent\nRadiology,IMG-77,yes,\n' > radiology.csv
    tmp/main --clock-uncertainty 2s --answers pharmacy.csv --answers radiology.csv example/db-?.csv

- Right: both files count, giving "1 to resend", or the command is refused with 2. No department may be
  told to resend a write that's marked resent (NOTES.md, rule 10).
- Seen: "Still to do: 2 to resend", with RX-502 under "STRANDED: these departments must resend these
  writes", and no note or warning. Pharmacy would send the order again.
- It can also give a false all-clear. With RX-1 and then RX-2 undetermined on one branch, `no` for RX-1
  in the first file and `yes` for RX-2 in the second make both surviving, with exit code 0. In one file,
  those rows are refused as a contradiction (rule 11).
- The first file needn't even exist. `--survivor` and `--clock-uncertainty` also keep only their last
  value, though the report shows which one was used.

**2. A reply that matches a logged reference exactly is refused, if that's like `'007`.** This is minor.

    printf '%s\n' time,server,event,term,seq,source,department,reference \
      2027-01-06T01:00:00Z,a,promote,1,0,,, \
      "2027-01-06T01:00:01Z,a,write,1,1,,Lab,'007" \
      2027-01-06T01:00:01Z,a,ack,1,1,,, > log.csv
    printf "department,reference,found,resent\nLab,'007,yes,\n" > answers.csv
    tmp/main --clock-uncertainty 2s --answers answers.csv log.csv

- Right: it answers for a/1 #1. The log and the report both have `'007`, and README.md sets aside only a
  `'` that `--csv` added. That prints `''007` here, so it didn't add this one.
- Seen: exit code 2, with "no log shows a write with this department and reference", which is untrue.
- If Lab has a write `007` too, the answer goes to that one, with no warning that it could mean either.

**3. A possible period with no leader is left out, if the first term is shorter than the clock
uncertainty.** This is minor, and changes no verdict.

    printf '%s\n' time,server,event,term,seq,source,department,reference \
      2027-01-06T01:00:05Z,a,promote,1,0,,, \
      2027-01-06T01:00:06Z,a,demote,1,,,, \
      2027-01-06T01:00:04Z,b,promote,2,0,,, \
      2027-01-06T01:00:25Z,b,write,2,1,,Lab,R1 > log.csv
    tmp/main --clock-uncertainty 5s log.csv

- Right: one possible period with no leader. If a's clock is 5s ahead, it led from :00 to :01, and nobody
  led until :04. NOTES.md says that such a close handover is both a possible overlap and a possible gap.
- Seen: the possible overlap, but "Periods with no leader: 0 certain, 0 possible".

### For the owner to decide
Each of these was seen, and follows a written rule or limit, but could hurt a user.

1. **One `resent` reply clears every write with that reference** (NOTES.md's open question). With a/1 #101
   and #102 both RX-1 and stranded, `Pharmacy,RX-1,,yes` puts both under "don't send these again", and
   the run exits with 0. If they're an order and its amendment, one stays lost, and the only sign is their
   "check first" note. In the example, `Laboratory,LAB-18,,yes` also marks the surviving copy, which leaves
   "1 to check for a duplicate". I'd refuse a shared `resent`, like a shared `yes`.
2. **Some answers that can't both be true are accepted,** since "nothing else is inferred". Rule 11 reads
   as if they'd be refused.
   - a/1 #101 and b/2 #101 are both RX-1, and the survivor holds one of them. A `yes` for each by number
     makes both surviving, with exit code 0, though a database has only one #101.
   - The logs confirm that b/2 began from a/1 #101, and leave the survivor open. `yes` for b/2 #102 with
     `no` for a/1 #101 is accepted, and Pharmacy is told to resend #101.
3. **A department's "it's there" may be about its resent copy.** With RX-1 and then RX-2 undetermined,
   `Pharmacy,RX-2,yes,` with no `resent` makes both surviving, with exit code 0. If both were lost and
   Pharmacy has resent just RX-2, RX-1 stays lost. The full story, of `no`, then `resent`, then `yes`, is
   refused as a contradiction.
4. **A twin with no `ack` brings no "check first" unless it's surviving.** A stranded RX-1 is listed to
   resend with no note, even if another RX-1 with no `ack` is undetermined, or already marked resent.
5. **A saved sheet drops answers about writes with no `ack`,** including one that's still to be checked
   for a duplicate.
6. **README.md's seven cases in which the report can be wrong still hold.** A lost `write` row, a missing
   term, logs that stop early, a dead last leader, and a lost `ack` with a hand-added `demote` can each exit
   with 0. An unlogged switch reverses two verdicts, and a repeated `ack` made a certain overlap of 16
   minutes' downtime. The hand-added `demote` is the likeliest, since README.md advises adding that row.
7. **Crashes that each lose the end of a log get slow quickly:** 1,000 took 2.5 seconds, 2,000 took 13, and
   3,000 took 59.
