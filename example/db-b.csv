time,server,event,term,seq,source,department,reference
2027-01-06T02:09:11Z,db-b,replicated,7,101,db-a,,
2027-01-06T02:10:30Z,db-b,promote,8,102,,,
2027-01-06T02:11:20Z,db-b,write,8,103,,Admissions,ADM-9
2027-01-06T02:11:20Z,db-b,ack,8,103,,,
2027-01-06T02:20:00Z,db-b,write,8,104,,Laboratory,LAB-18
2027-01-06T02:20:00Z,db-b,ack,8,104,,,
2027-01-06T04:00:00Z,db-b,demote,8,,,,
2027-01-06T04:05:01Z,db-b,replicated,9,105,db-a,,
