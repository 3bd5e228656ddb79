Filing 0/excused, for answer
Receipt 1, issued 2027-03-01 09:02:31.132 GMT
  brief
    arrived 2027-03-01 09:02:31.089 GMT, 5 bytes
    sha256 2cf24dba5fb0a30e26e83b2ac5b9e29e1b161e5c1fa7425e73043362938b9824
Due: 2027-03-01 09:02:00.000 GMT
Marked: timely (an outage moved the deadline)
