song,publisher,share,rights,territories,from,to
Paper Moon Rising,Alder Music,50,all,WORLD,2020-01-01,
Paper Moon Rising,Birch Songs,50,all,WORLD,2020-01-01,2023-06-30
Paper Moon Rising,Cedar Rights,50,all,WORLD except US CA,2023-07-01,
Paper Moon Rising,Cedar Rights,30,all,US CA,2023-07-01,
Paper Moon Rising,Dune Editions,20,all,US CA,2023-07-01,
Night Bus,Alder Music,60,performance mechanical,WORLD,,
Night Bus,Dune Editions,40,performance mechanical,WORLD except JP,,
Night Bus,Elm House,10,mechanical,DE,2024-01-01,2024-12-31
