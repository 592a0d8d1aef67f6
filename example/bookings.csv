booking,passenger,phone,date,step_free,extra_minutes,meet,from,departs,to,arrives,train
B101,Ann Lee,07700 900101,2027-01-07,yes,5,08:45,Avonford,09:10,Carrick,10:05,1A10
B102,Bo Sandhu,07700 900102,2027-01-07,yes,4,08:45,Avonford,09:10,Brayton,09:40,1A10
B102,,,,,,,Brayton,09:55,Elmsea,10:30,2E14
B103,Cy Okafor,07700 900103,2027-01-07,no,0,10:40,Avonford,11:00,Dunmere,12:10,1D22
