# Who Owns This Song

`who-owns` is a command for royalty accountants who have two registers that disagree about who owns some songs. It follows catalog sales, finds the shares on which both registers agree, and describes each conflict. Given earnings, it says how much is payable to each publisher and how much to hold. Given what has been paid so far too, it says what is still due.

## A first run
Run these commands from the project's top folder. They build the program, put it on your PATH, and copy the examples to tmp/example.

    stet build
    cp tmp/main tmp/who-owns
    export PATH="$PWD/tmp:$PATH"
    cp -R example tmp/

A register is a CSV file of claims. Each row gives a publisher's share of a song, in percent, for some rights, countries and dates. The first register is society.csv:

    song,publisher,share,rights,territories,from,to
    Paper Moon Rising,Alder Music,50,all,WORLD,2020-01-01,
    Paper Moon Rising,Birch Songs,50,all,WORLD,2020-01-01,
    Night Bus,Alder Music,60,performance mechanical,WORLD,,
    Night Bus,Dune Editions,40,performance mechanical,WORLD except JP,,

The second is publishers.csv:

    song,publisher,share,rights,territories,from,to
    Paper Moon Rising,Alder Music,50,all,WORLD,2020-01-01,
    Paper Moon Rising,Birch Songs,50,all,WORLD,2020-01-01,2023-06-30
    Paper Moon Rising,Cedar Rights,50,all,WORLD except US CA,2023-07-01,
    Paper Moon Rising,Cedar Rights,30,all,US CA,2023-07-01,
    Paper Moon Rising,Dune Editions,20,all,US CA,2023-07-01,
    Night Bus,Alder Music,60,performance mechanical,WORLD,,
    Night Bus,Dune Editions,40,performance mechanical,WORLD except JP,,
    Night Bus,Elm House,10,mechanical,DE,2024-01-01,2024-12-31

The first register doesn't show that Birch Songs has sold its catalog, but sales.csv does:

    date,seller,buyer,song,rights,territories
    2023-07-01,Birch Songs,Cedar Rights,,all,WORLD

The money to divide is in earnings.csv:

    song,right,country,date,amount
    Paper Moon Rising,performance,GB,2023-06-30,200.00
    Paper Moon Rising,performance,GB,2024-03-01,100.01
    Paper Moon Rising,mechanical,US,2024-03-01,1000.00
    Night Bus,mechanical,DE,2024-03-01,80.00
    Night Bus,performance,JP,2024-03-01,50.00

Run this in tmp/example. Only the two registers and `--out`, which names a new or empty folder, are required.

    $ who-owns society.csv publishers.csv --sales sales.csv --earnings earnings.csv --out results
    2 songs, 2 conflicts
    earned 1430.01 = payable 1130.00 + held 300.01

Each publisher gets the smaller of its two shares, and the rest is held:

    $ cat results/payable.csv
    song,publisher,amount
    Night Bus,Alder Music,30.00
    Paper Moon Rising,Alder Music,650.00
    Paper Moon Rising,Birch Songs,100.00
    Paper Moon Rising,Cedar Rights,350.00
    $ cat results/held.csv
    song,reason,conflict,amount
    Night Bus,over 100%,1,80.00
    Night Bus,unclaimed,,20.00
    Paper Moon Rising,shares differ,2,200.00
    Paper Moon Rising,rounding,,0.01

| Money is held as | When |
|-|-|
| `shares differ` | One register gives someone more than the other does. |
| `over 100%` | A register totals over 100% for that right, country and date, so all of it is held. |
| `unclaimed` | Even the fuller register totals under 100%, or neither has the song. |
| `rounding` | Fractions of a cent are left once each of a song's totals is rounded down. |

A conflict gives the share that's held, and then the first register's shares against the second's:

    $ tail -n 1 results/conflicts.csv
    2,Paper Moon Rising,shares differ,20,all,CA US,2023-07-01,,Cedar Rights 50% vs 30% | Dune Editions 0% vs 20%

## Paying month after month
Give each run **all the earnings to date,** with one `--earnings` for each file, and give `--paid` the last run's paid.csv. Then send each publisher what payments.csv says is `due`. Run these examples in tmp/example/months.

In January nothing has been paid, so none.csv has only its header. The registers disagree about 40% of the song Rain. Ash is due 700.00, and Elm 100.00.

    $ who-owns a.csv b.csv --earnings jan.csv --paid none.csv --out one
    2 songs, 1 conflict
    earned 1200.01 = payable 800.00 + held 400.01
    payable 800.00 = paid 0.00 + due 800.00 - overpaid 0.00

By February the first register has been corrected to match b.csv, which releases what was held.

    $ who-owns b.csv b.csv --earnings jan.csv --earnings feb.csv --paid one/paid.csv --out two
    2 songs, 0 conflicts
    earned 1300.02 = payable 1300.02 + held 0.00
    payable 1300.02 = paid 800.00 + due 500.02 - overpaid 0.00

Then it turns out that Ash sold Rain to Elm on the first of January.

    $ who-owns b.csv b.csv --sales sales.csv --earnings jan.csv --earnings feb.csv \
        --paid two/paid.csv --out three
    2 songs, 0 conflicts
    earned 1300.02 = payable 1300.02 + held 0.00
    payable 1300.02 = paid 1300.02 + due 600.00 - overpaid 600.00
    $ cat three/payments.csv
    publisher,payable,paid,due,overpaid
    Ash,150.01,750.01,0.00,600.00
    Elm,1150.01,550.01,600.00,0.00

Send Elm its 600.00 now. Ash is sent nothing until its songs have earned that much back. If it returns the money instead, add the refund `Rain,Ash,-600.00` to the paid file.

A file named payable.csv is refused as the paid file, since it doesn't show who was overpaid. To start an account from a run that had no `--paid`, copy its payable.csv to another name.

## Listing a publisher's other spellings
One register may say `Ash` where the other says `Ash Ltd`. With `--names`, a listed spelling is read as its publisher in the registers, the sales and the paid file. Run this in tmp/example/spellings.

    $ cat names.csv
    spelling,publisher
    Ash Ltd,Ash
    ASH MUSIC,Ash
    $ who-owns first.csv second.csv --names names.csv --earnings earnings.csv --out named
    1 song, 0 conflicts
    earned 1000.00 = payable 1000.00 + held 0.00

## What it reads
Each file is UTF-8 CSV with a header. It needs the columns that are shown above, in any order, and other columns are ignored. The paid file's columns are `song,publisher,amount`.

- Songs and publishers have to be spelled the same everywhere, apart from listed spellings, so ids are safer than names.
- A share has up to four decimal places. An amount has up to two, and all amounts are in one currency.
- Rights are `all`, or some of `performance mechanical sync print`.
- Territories are ISO country codes, as in `US CA`, `WORLD` or `WORLD except US CA`.
- A claim includes both its `from` and its `to` date, and a blank date leaves that end open.
- A sale gives the seller's share to the buyer from its date on, in both registers. A blank `song` means the seller's whole catalog. Sales are followed in order of date, and those of one day in the order listed.

A sale moves nothing where a register **shows that the seller kept a part.** That means that on the sale's date the buyer's share rises, and the seller's changes to something above 0. So if both registers go from Ash 100% to Ash 40% and Elm 60% on that date, Ash is still paid 40%.

## What it writes
| File | It has a row for each | It needs |
|-|-|-|
| agreed.csv | share that can be released | |
| conflicts.csv | stretch of rights, territories and dates with the same dispute | |
| payable.csv | song and publisher with something payable to date | `--earnings` |
| held.csv | song and reason for holding money | `--earnings` |
| payments.csv | publisher with anything payable or paid, over all its songs | `--earnings` and `--paid` |
| adjustments.csv | song and publisher whose payable and paid amounts differ | `--earnings` and `--paid` |
| paid.csv | song and publisher in the next run's paid file | `--earnings` and `--paid` |

The exit code is 0 even if there are conflicts or warnings. It is 1 for a mistake in a file, 2 for a bad command line or an unreadable file, and 3 if the results can't be written. NOTES.md has the finer rules.

## Limits
### Sales
- The list of sales is taken on trust, so a buyer is paid even if its name is misspelled and neither register has it.
- A partial sale moves everything, with no warning, unless the registers show it on its date. They don't if they date the change a day early or late, give the kept part to an earlier owner, or leave out a buyer that sold its part on the same day.
- Registers without dates can't show a kept part, so a sale moves everything.
- A seller's row that was never closed adds to the buyer's share. If the registers leave Ash's 50% open and add Elm's 50% from the day of the sale, Elm is paid 100%.
- A day's break in the seller's claims ends a sale. The claims after the break stay with the seller.
- A publisher can't sell something and then buy any of it on the same day, and a catalog counts as every song. If Elm sold its old catalog and then bought Ash's, list those deals song by song.
- A co-owner that sells its share of a song and then buys another's on one day is refused, even song by song. Date the second deal a day later, in the registers too.

### Payments
- A missing month can go unnoticed, and a copy of a month's file is counted again. Check the `earned` total against your own books.
- The paid file is taken on trust. A run's paid.csv supposes that all that was due has been sent, and an older one makes later payments due again. A renamed payable.csv is accepted, and forgets who was overpaid.
- A publisher whose name changes is a new publisher, so all of its money is due again. List the old name in `--names`, and give that list to every run. If one of its rows was wrong, take it out, and divide those payments in the paid file by hand.
- A spreadsheet changes the id `00123456789` to `123456789`, unless you keep it as text. A run warns of each paid publisher that is in neither register and is no sale's buyer, so check the warnings before you send anything. There's no warning if a register has the name that was paid, for any song.
- A run is refused if a publisher has been paid more for a song than the whole song earned, even if the earnings really were corrected downward. First check that no earnings file is missing. Then move the excess to any song that has room for it, by adding rows such as `Rain,Ash,-50.00` and `Dust,Ash,50.00` to the paid file. That changes nobody's due or overpaid. If no song has room, take the excess off and keep it in your own books. Add it back before the next run, or it will be paid again.

### Running
- If the summary can't be printed, the results are saved but the exit code is 101. If it's sent to a closed pipe, the run ends with 141 instead.
- A million songs, with eight million claims and ten million lines of earnings, take about 45 seconds and 2 GB. A paid file for them adds about 8 seconds and 1 GB.
- A song with very many claims is slow. One with 40,000 claims and 100,000 lines of earnings took 15 seconds.

## What's proved
The compiler proves these statements for every input. Apart from the last group, the proofs begin once the files have been read, and end before the results are turned into text. They don't rule out a crash or a slow run.

**Shares and earnings** (src/rules.stet). A share here is the one that a publisher has after the sales.
- What's payable to a publisher is its agreed share of a song's earnings, rounded down to a cent. It's never more than the smaller of its two shares.
- Whatever is earned where either register totals over 100% is held.
- A song's payable and held amounts add up to its earnings exactly, and none is negative.
- What's held as `unclaimed` is the share that even the fuller register leaves, rounded down to a cent.
- Every agreed share is in exactly one row of agreed.csv, and nothing else is there.
- Every disagreement, and every total over 100%, is in exactly one conflict, and nothing else is in any. The conflict gives the right reason, and the two shares of just the publishers whose money it holds.
- Money that's held for a conflict names a conflict of the same song.

**Sales** (src/sales.stet and src/deal_order.stet).
- Sales are followed in order of date. A day's rows may be reordered, so that those of one sale can be joined. That loses no row, and keeps each row after the earlier ones that it depends on. A row depends on one in which its seller bought some of the same thing, or sold a song before the rest of its catalog, with a right and a country in common.
- The buyer gets the share that the seller had on the day of the sale. If the seller's claims later drop below that, the buyer's share drops with them, and doesn't rise again. Nothing moves where the register shows that the seller kept a part.
- Sales never create or lose a share. Only a buyer gains and only a seller loses, and only in that sale's songs, rights and countries, from its date on.

**What's due** (src/ledger.stet, src/input.stet and src/warnings.stet), once the paid file's rows are added up for each song and publisher.
- Such a sum is refused just if it's below 0, or above all that its song earned.
- payments.csv and adjustments.csv have just the rows that the table above gives, with the right amounts.
- For each publisher, paid plus due less overpaid is exactly its payable total. Nothing is due to one that has already had that much.
- In paid.csv, an overpaid publisher keeps its sums, and every other has what's payable. So its total there is what it had been paid plus what's due.
- A rerun with the same payable amounts and the new paid.csv has nothing due, and the same overpaid.
- Given the names of the registers' publishers and the buyers, each other publisher that has been paid anything is picked for a warning once, with its total, and nobody else is.

**Reading and saving** (src/spellings.stet, src/input.stet and src/main.stet).
- A names file's row is refused for a clash just if it gives a spelling two publishers, or makes a publisher a spelling of another. Looking up a listed spelling gives its publisher, and any other name stays as it is.
- An accepted claim covers just the rights, countries and dates that its row names.
- A run saves its results once at most, and writes no other files.

## What's only tested
- All seven result files are compared with a slow, plain model, on generated inputs. That tests reading and writing the files, how much each conflict holds, the order of the rows, which sales are refused, and which paid publishers get a warning.
- Joining the rows of a sale is only tested. So is that a day's joined and reordered rows give the same shares as they do one by one.
- Other generated inputs test that spellings give the results of files that were corrected by hand, that paid.csv is read back as it was written, and that nobody is sent too much over several months.
- Examples test several earnings files, the printed lines, the words and order of the warnings, and the refusal of bad files and options. Damaged files test that a run doesn't crash.
- Simulated crashes, disk failures and two runs at once test that the results appear whole or not at all. Examples test that they never replace other files.
- test/speed.py checks that awkwardly sorted or divided files take at most twice as long as plain ones, or a second.

Every run with earnings also checks, before it saves anything, that the payable and held amounts add up to them.
