tag,gantry,time,arrived
car,B,2027-01-05T08:02:00Z,2027-01-05T08:02:01Z
car,A,2027-01-05T08:00:00Z,2027-01-05T08:03:00Z
car,B,2027-01-05T08:02:00Z,2027-01-05T08:04:00Z
car,D,2027-01-05T08:06:00Z,2027-01-05T08:06:01Z
car,E,2027-01-05T08:08:00Z,2027-01-05T08:08:01Z
van,C,2027-01-05T08:10:00Z,2027-01-05T08:10:01Z
car,C,2027-01-05T08:04:00Z,2027-01-05T11:00:00Z
