song,right,country,date,amount
Dust,mechanical,GB,2024-02-29,100.01
