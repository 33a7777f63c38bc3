#!/bin/sh
# Runs the built program on README.md's examples.
set -eu

example=$(dirname "$0")/../example
"$PROGRAM" "$example/society.csv" "$example/publishers.csv" \
  --sales "$example/sales.csv" --earnings "$example/earnings.csv" --out results > summary

diff - summary <<END
2 songs, 2 conflicts
earned 1430.01 = payable 1130.00 + held 300.01
END

diff - results/conflicts.csv <<END
conflict,song,reason,held_share,rights,territories,from,to,shares
1,Night Bus,over 100%,100,mechanical,DE,2024-01-01,2024-12-31,Alder Music 60% vs 60% | Dune Editions 40% vs 40% | Elm House 0% vs 10% | in all 100% vs 110%
2,Paper Moon Rising,shares differ,20,all,CA US,2023-07-01,,Cedar Rights 50% vs 30% | Dune Editions 0% vs 20%
END

diff - results/payable.csv <<END
song,publisher,amount
Night Bus,Alder Music,30.00
Paper Moon Rising,Alder Music,650.00
Paper Moon Rising,Birch Songs,100.00
Paper Moon Rising,Cedar Rights,350.00
END

diff - results/held.csv <<END
song,reason,conflict,amount
Night Bus,over 100%,1,80.00
Night Bus,unclaimed,,20.00
Paper Moon Rising,shares differ,2,200.00
Paper Moon Rising,rounding,,0.01
END

# A summary that can't be printed doesn't stop the results from being saved.
status=0
"$PROGRAM" "$example/society.csv" "$example/publishers.csv" --sales "$example/sales.csv" \
  --earnings "$example/earnings.csv" --out unprinted > /dev/full 2> errors || status=$?
test "$status" = 101
diff -r results unprinted

# README.md's two months and a correction.
cp "$example"/months/*.csv .
"$PROGRAM" a.csv b.csv --earnings jan.csv --paid none.csv --out one > summary
"$PROGRAM" b.csv b.csv --earnings jan.csv --earnings feb.csv --paid one/paid.csv --out two >> summary
"$PROGRAM" b.csv b.csv --sales sales.csv --earnings jan.csv --earnings feb.csv \
  --paid two/paid.csv --out three >> summary

diff - summary <<END
2 songs, 1 conflict
earned 1200.01 = payable 800.00 + held 400.01
payable 800.00 = paid 0.00 + due 800.00 - overpaid 0.00
2 songs, 0 conflicts
earned 1300.02 = payable 1300.02 + held 0.00
payable 1300.02 = paid 800.00 + due 500.02 - overpaid 0.00
2 songs, 0 conflicts
earned 1300.02 = payable 1300.02 + held 0.00
payable 1300.02 = paid 1300.02 + due 600.00 - overpaid 600.00
END

cat one/payments.csv two/payments.csv three/payments.csv > payments
diff - payments <<END
publisher,payable,paid,due,overpaid
Ash,700.00,0.00,700.00,0.00
Elm,100.00,0.00,100.00,0.00
publisher,payable,paid,due,overpaid
Ash,750.01,700.00,50.01,0.00
Elm,550.01,100.00,450.01,0.00
publisher,payable,paid,due,overpaid
Ash,150.01,750.01,0.00,600.00
Elm,1150.01,550.01,600.00,0.00
END

# README.md's spellings.
cp "$example"/spellings/*.csv .
"$PROGRAM" first.csv second.csv --names names.csv --earnings earnings.csv --out named > summary
"$PROGRAM" first.csv second.csv --earnings earnings.csv --out unnamed >> summary

diff - summary <<END
1 song, 0 conflicts
earned 1000.00 = payable 1000.00 + held 0.00
1 song, 1 conflict
earned 1000.00 = payable 400.00 + held 600.00
END

diff - named/payable.csv <<END
song,publisher,amount
Rain,Ash,600.00
Rain,Elm,400.00
END
