name,year,age,requests
Ana Silva,1,18,
Ben Okafor,1,17,quiet room
Chen Wei,3,22,step-free access; quiet room
Dara Walsh,2,20,
Eli Cohen,4,31,quiet room
