job,status,first_day,last_day,hours,replace,cut
OAK-1,done,2027-01-06,2027-01-07,8 a.m. to 2 p.m.,oak-shared,
ELM-1,planned,2027-03-15,2027-03-16,8 a.m. to 4 p.m.,elm-tap; elm-shared; elm-12,
