song,publisher,amount
