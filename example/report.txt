Surviving branch: db-a/9
Acknowledged writes: 7 (2 stranded, 1 undetermined, 4 surviving)
Periods with two leaders: 1 certain, 0 possible
Periods with no leader: 1 certain, 0 possible
Times are in UTC. Two servers' clocks may differ by up to 2s.

BRANCHES
  branch  promoted                  led until                            starts after
  db-a/7  2027-01-06T01:00:00.000Z  2027-01-06T02:14:00.000Z (demoted)   #100, from before its log begins
  db-b/8  2027-01-06T02:10:30.000Z  2027-01-06T04:00:00.000Z (demoted)   #102, last known to hold db-a/7 #101
  db-a/9  2027-01-06T04:00:45.000Z  2027-01-06T04:05:00.000Z (or later)  db-b/8 #104

PERIODS WITH TWO LEADERS OR NONE
  2027-01-06T02:10:30.000Z to 2027-01-06T02:14:00.000Z (210s)  two leaders, db-a/7 and db-b/8  certain
  2027-01-06T04:00:00.000Z to 2027-01-06T04:00:45.000Z (45s)   no leader                       certain

STRANDED: these departments must resend these writes
Laboratory: 1 write
  db-a/7 #104  2027-01-06T02:12:40.000Z  LAB-18  check first: the same reference survives as db-b/8 #104
Pharmacy: 1 write
  db-a/7 #103  2027-01-06T02:11:05.000Z  RX-502

UNDETERMINED: look for these in the database, and resend any that are missing
Radiology: 1 write
  db-a/7 #102  2027-01-06T02:09:58.000Z  IMG-77  no confirmation shows whose write the survivor holds at this number

SURVIVING: nothing to do
Admissions: 2 writes
  db-b/8 #103  2027-01-06T02:11:20.000Z  ADM-9
  db-a/9 #105  2027-01-06T04:05:00.000Z  ADM-10
Laboratory: 1 write
  db-b/8 #104  2027-01-06T02:20:00.000Z  LAB-18
Pharmacy: 1 write
  db-a/7 #101  2027-01-06T02:09:10.000Z  RX-501

NOT ACKNOWLEDGED: no log shows that the sender was told these were saved
Pharmacy: 1 write
  db-a/7 #105  2027-01-06T02:13:59.000Z  RX-503  stranded
