spelling,publisher
Ash Ltd,Ash
ASH MUSIC,Ash
