song,right,country,date,amount
Rain,performance,US,2024-01-31,1000.00
