date,seller,buyer,song,rights,territories
2023-07-01,Birch Songs,Cedar Rights,,all,WORLD
