date,seller,buyer,song,rights,territories
2024-01-01,Ash,Elm,Rain,all,WORLD
