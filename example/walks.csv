station,from,to,minutes,way,status
Avonford,entrance,1,1,level,
Avonford,1,3,2,stairs,
Avonford,1,footbridge,2,lift,
Avonford,footbridge,3,2,lift,
Brayton,1,4,2,stairs,
Brayton,1,4,3,lift,closed
Brayton,1,4,8,ramp,
Carrick,entrance,2,2,ramp,
Elmsea,entrance,1,1,level,
