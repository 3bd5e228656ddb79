Filing 0/retimed, for answer
Receipt 1, issued 2027-03-01 08:59:20.614 GMT
  brief
    arrived 2027-03-01 08:59:19.569 GMT, 5 bytes
    sha256 2cf24dba5fb0a30e26e83b2ac5b9e29e1b161e5c1fa7425e73043362938b9824
  photo
    arrived 2027-03-01 08:59:20.570 GMT, 5 bytes
    sha256 2cf24dba5fb0a30e26e83b2ac5b9e29e1b161e5c1fa7425e73043362938b9824
Due: 2027-03-01 09:02:00.000 GMT
Marked: timely (every part arrived by its deadline)
Filing 0/displaced, for answer
Receipt 2, issued 2027-03-01 08:59:21.853 GMT
  brief
    arrived 2027-03-01 08:59:20.810 GMT, 5 bytes
    sha256 2cf24dba5fb0a30e26e83b2ac5b9e29e1b161e5c1fa7425e73043362938b9824
  photo
    arrived 2027-03-01 08:59:21.811 GMT, 5 bytes
    sha256 2cf24dba5fb0a30e26e83b2ac5b9e29e1b161e5c1fa7425e73043362938b9824
Due: 2027-03-01 09:02:00.000 GMT
Marked: timely (every part arrived by its deadline)
Filing 0/corrected, for answer
Receipt 3, issued 2027-03-01 08:59:23.094 GMT
  brief
    arrived 2027-03-01 08:59:22.050 GMT, 5 bytes
    sha256 2cf24dba5fb0a30e26e83b2ac5b9e29e1b161e5c1fa7425e73043362938b9824
  photo
    arrived 2027-03-01 08:59:23.052 GMT, 5 bytes
    sha256 2cf24dba5fb0a30e26e83b2ac5b9e29e1b161e5c1fa7425e73043362938b9824
Due: 2027-03-01 09:02:00.000 GMT
Marked: timely (every part arrived by its deadline)
