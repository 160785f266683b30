#!/bin/sh
# Runs the built program on a very bad night: a million writes and 2,000 promotions. Each leader
# makes 500 writes, and the next one takes over without the last 10 of them.
set -eu

awk -v terms=2000 -v writes=500 'BEGIN {
  print "time,server,event,term,seq,source,department,reference"
  base = 0
  for (term = 1; term <= terms; term++) {
    time = sprintf("2027-01-06T%02d:%02d:%02dZ", term / 3600, term / 60 % 60, term % 60)
    start = time ",db-" term % 2
    if (term > 1) print start ",replicated," term - 1 "," base ",db-" (term - 1) % 2 ",,"
    print start ",promote," term "," base ",,,"
    for (seq = base + 1; seq <= base + writes; seq++) {
      print start ",write," term "," seq ",,Ward " seq % 20 ",R-" term "-" seq
      print start ",ack," term "," seq ",,,"
    }
    print start ",demote," term ",,,,"
    base += writes - 10
  }
}' > log.csv

code=0
"$PROGRAM" --clock-uncertainty 500ms --survivor db-0/2000 log.csv > out || code=$?
test "$code" = 1
grep -qxF 'Acknowledged writes: 1000000 (19990 stranded, 0 undetermined, 980010 surviving)' out
grep -qxF 'Periods with no leader: 2000 certain, 0 possible' out
test "$(grep -c ' R-' out)" -eq 1000000
test "$(grep -o ' R-.*' out | sort -u | wc -l)" -eq 1000000

# The whole sheet is fed back, with every write looked up and every stranded one resent.
code=0
"$PROGRAM" --clock-uncertainty 500ms --survivor db-0/2000 --csv log.csv > sheet.csv 2> err || code=$?
test "$code" = 1
sed -e '1s/$/,found,resent/' -e '/^surviving/s/$/,yes,/' -e '/^stranded/s/$/,no,yes/' \
  sheet.csv > answers.csv
"$PROGRAM" --clock-uncertainty 500ms --survivor db-0/2000 --answers answers.csv log.csv > out
grep -qxF 'Still to do: 0 to resend, 0 to look up, 0 to check for a duplicate' out
test "$(grep -c 'stranded; already resent$' out)" -eq 19990
test "$(grep -c ' R-' out)" -eq 1000000

# The same sheet without its server, term and seq gives the same report.
cut -d, -f2,3,9,10 answers.csv > replies.csv
"$PROGRAM" --clock-uncertainty 500ms --survivor db-0/2000 --answers replies.csv log.csv > replied
cmp out replied

# A reference that 100,000 writes share is answered for once per write, which mustn't be quadratic.
awk 'BEGIN {
  print "time,server,event,term,seq,source,department,reference"
  print "department,reference,found,resent" > "replies.csv"
  start = "2027-01-06T01:00:00Z,a"
  print start ",promote,1,0,,,"
  for (seq = 1; seq <= 100000; seq++) {
    print start ",write,1," seq ",,Lab,R"
    print "Lab,R,yes," > "replies.csv"
  }
  print start ",demote,1,,,,"
  print "2027-01-06T01:00:00Z,b,replicated,1,100000,a,,"
  print "2027-01-06T02:00:00Z,b,promote,2,100000,,,"
}' > log.csv
"$PROGRAM" --clock-uncertainty 2s --answers replies.csv log.csv > out
test "$(grep -c ' R  surviving$' out)" -eq 100000
