time,server,event,term,seq,source,department,reference
2027-01-06T01:00:00Z,db-a,promote,7,100,,,
2027-01-06T02:09:10Z,db-a,write,7,101,,Pharmacy,RX-501
2027-01-06T02:09:10Z,db-a,ack,7,101,,,
2027-01-06T02:09:58Z,db-a,write,7,102,,Radiology,IMG-77
2027-01-06T02:09:58Z,db-a,ack,7,102,,,
2027-01-06T02:11:05Z,db-a,write,7,103,,Pharmacy,RX-502
2027-01-06T02:11:05Z,db-a,ack,7,103,,,
2027-01-06T02:12:40Z,db-a,write,7,104,,Laboratory,LAB-18
2027-01-06T02:12:40Z,db-a,ack,7,104,,,
2027-01-06T02:13:59Z,db-a,write,7,105,,Pharmacy,RX-503
2027-01-06T02:14:00Z,db-a,demote,7,,,,
2027-01-06T02:40:00Z,db-a,replicated,8,104,db-b,,
2027-01-06T04:00:45Z,db-a,promote,9,104,,,
2027-01-06T04:05:00Z,db-a,write,9,105,,Admissions,ADM-10
2027-01-06T04:05:00Z,db-a,ack,9,105,,,
