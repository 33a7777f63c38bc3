song,right,country,date,amount
Paper Moon Rising,performance,GB,2023-06-30,200.00
Paper Moon Rising,performance,GB,2024-03-01,100.01
Paper Moon Rising,mechanical,US,2024-03-01,1000.00
Night Bus,mechanical,DE,2024-03-01,80.00
Night Bus,performance,JP,2024-03-01,50.00
