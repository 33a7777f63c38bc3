song,publisher,share,rights,territories,from,to
Paper Moon Rising,Alder Music,50,all,WORLD,2020-01-01,
Paper Moon Rising,Birch Songs,50,all,WORLD,2020-01-01,
Night Bus,Alder Music,60,performance mechanical,WORLD,,
Night Bus,Dune Editions,40,performance mechanical,WORLD except JP,,
