Filing 0/timely, for answer
Receipt 1, issued 2027-03-01 09:00:10.599 GMT
  brief
    arrived 2027-03-01 09:00:10.555 GMT, 5 bytes
    sha256 2cf24dba5fb0a30e26e83b2ac5b9e29e1b161e5c1fa7425e73043362938b9824
Due: 2027-03-01 09:02:00.000 GMT
Marked: timely (every part arrived by its deadline)
Filing 0/unlisted, for motion
Receipt 2, issued 2027-03-01 09:00:10.837 GMT
  brief
    arrived 2027-03-01 09:00:10.794 GMT, 5 bytes
    sha256 2cf24dba5fb0a30e26e83b2ac5b9e29e1b161e5c1fa7425e73043362938b9824
Marked: needs a clerk's decision (the court's rules don't list this deadline)
Decided: timely, by user 0 on 2027-03-01 09:00:11.031 GMT (fine)
Filing 0/corrected, for answer
Receipt 3, issued 2027-03-01 09:02:21.563 GMT
  brief
    arrived 2027-03-01 09:00:11.042 GMT, 5 bytes
    sha256 2cf24dba5fb0a30e26e83b2ac5b9e29e1b161e5c1fa7425e73043362938b9824
  photo
    arrived 2027-03-01 09:02:21.520 GMT, 5 bytes
    sha256 2cf24dba5fb0a30e26e83b2ac5b9e29e1b161e5c1fa7425e73043362938b9824
    corrects a file that arrived 2027-03-01 09:00:11.039 GMT
Due: 2027-03-01 09:02:00.000 GMT
Marked: timely (a defect was corrected within the correction period)
Filing 0/late, for answer
Receipt 4, issued 2027-03-01 09:02:21.803 GMT
  brief
    arrived 2027-03-01 09:02:21.760 GMT, 5 bytes
    sha256 2cf24dba5fb0a30e26e83b2ac5b9e29e1b161e5c1fa7425e73043362938b9824
Due: 2027-03-01 09:02:00.000 GMT
Marked: late (a part arrived after its deadline)
Filing 0/doubtful, for answer
Receipt 5, issued 2027-03-01 09:01:22.043 GMT
  brief
    arrived 2027-03-01 09:01:22.001 GMT, 5 bytes
    sha256 2cf24dba5fb0a30e26e83b2ac5b9e29e1b161e5c1fa7425e73043362938b9824
Due: 2027-03-01 09:02:00.000 GMT
Marked: needs a clerk's decision (it depends on when a part would have arrived, but for a fault)
