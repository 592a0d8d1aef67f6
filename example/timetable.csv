train,portion,station,arrives,departs,platform,status
1K40,front,Avonford,,09:14,3,
1K40,front,Brayton,09:43,09:46,1,
1K40,front,Dunmere,10:20,,1,
1K40,rear,Avonford,,09:14,3,
1K40,rear,Brayton,09:43,09:49,1,
1K40,rear,Carrick,10:09,,2,
2E14,,Brayton,,09:55,4,
2E14,,Elmsea,10:30,,1,
1D22,,Avonford,,11:00,1,
1D22,,Brayton,11:30,,1,
1D24,,Avonford,,11:30,1,
1D24,,Brayton,12:00,12:02,1,
1D24,,Dunmere,12:40,,1,
