# Who Owns This Song

`who-owns` reconciles two registers of who owns which songs. It follows catalog sales, finds the shares that both registers agree on, and describes each conflict. Given earnings, it says what to pay each publisher and what to hold. Given what's been paid from them too, it says what's still due.

    stet build
    tmp/main example/society.csv example/publishers.csv \
      --sales example/sales.csv --earnings example/earnings.csv --out tmp/results

prints

    2 songs, 2 conflicts
    earned 1430.01 = payable 1130.00 + held 300.01

`--sales`, `--names`, `--earnings` and `--paid` are optional. `--earnings` may be given several times, with a different file each time, and the results are those of one file with all their lines. `--paid` needs `--earnings`. `--out` has to be a new or empty folder.

## Listing a publisher's other spellings
In example/spellings, one register gives 60% of Rain to `Ash`, and the other to `Ash Ltd`. That would be held, but names.csv says that they're one publisher:

    spelling,publisher
    Ash Ltd,Ash
    ASH MUSIC,Ash

So, with the program on your PATH as `who-owns`,

    who-owns first.csv second.csv --names names.csv --earnings earnings.csv --out named

prints

    1 song, 0 conflicts
    earned 1000.00 = payable 1000.00 + held 0.00

- **A listed spelling is read as its publisher** in both registers, in a sale's seller and buyer, and in the paid file. So the results say `Ash`, and what was sent to `Ash Ltd` isn't due again.
- **It has to match the whole name,** and case matters. Songs are never renamed.
- **The other rules apply to the names as they're then read.** Claims under two spellings in one register add up, and so do payments. A sale between two spellings of one publisher is refused, as a sale to itself.
- **The file is refused** if one spelling has two different publishers, or if a row's publisher is listed as a spelling of some other publisher. The message gives that name. A repeated row is fine, and so are `Ash,Ash`, a spelling that's used nowhere, and a file with only its header.

## Paying month after month
Give each run **all the earnings to date,** and the last run's paid.csv. Then send each publisher what payments.csv says is `due`. These runs use the files in example/months.

**January.** Nothing has been paid, so none.csv has only its header. The registers disagree on 40% of Rain, and that's held.

    who-owns a.csv b.csv --earnings jan.csv --paid none.csv --out one

    2 songs, 1 conflict
    earned 1200.01 = payable 800.00 + held 400.01
    payable 800.00 = paid 0.00 + due 800.00 - overpaid 0.00

Send Ash 700.00 and Elm 100.00.

**February.** The first register has been corrected to match b.csv. That releases the 400.00, and January's cent of rounding is paid along with February's.

    who-owns b.csv b.csv --earnings jan.csv --earnings feb.csv --paid one/paid.csv --out two

    2 songs, 0 conflicts
    earned 1300.02 = payable 1300.02 + held 0.00
    payable 1300.02 = paid 800.00 + due 500.02 - overpaid 0.00

Send Ash 50.01 and Elm 450.01.

**A correction.** It turns out that Ash sold Rain to Elm on the first of January.

    who-owns b.csv b.csv --sales sales.csv --earnings jan.csv --earnings feb.csv \
      --paid two/paid.csv --out three

    2 songs, 0 conflicts
    earned 1300.02 = payable 1300.02 + held 0.00
    payable 1300.02 = paid 1300.02 + due 600.00 - overpaid 600.00

| File | Rows |
|-|-|
| payments.csv | `Ash,150.01,750.01,0.00,600.00` `Elm,1150.01,550.01,600.00,0.00` |
| adjustments.csv | `Rain,Ash,0.00,600.00,0.00,600.00` `Rain,Elm,1000.00,400.00,600.00,0.00` |
| paid.csv | `Dust,Ash,150.01` `Dust,Elm,150.01` `Rain,Ash,600.00` `Rain,Elm,1000.00` |

Send Elm 600.00 now, since one publisher's debt never delays another's money. Ash is sent nothing until its songs have earned back the 600.00. If it sends the money back instead, add `Rain,Ash,-600.00` to the paid file.

**payable.csv is refused as the paid file,** in any folder, since it doesn't show what anyone was overpaid. Give that run's paid.csv. To start an account from a run that had no `--paid`, copy its payable.csv to another name.

**Keep ids as text in a spreadsheet.** Otherwise it takes `00123456789` for a number and saves `123456789`, which is another publisher, so all that was paid is due again. A run warns on standard error of each publisher that has been paid more than 0.00 in all, is in neither register and is no sale's buyer:

    who-owns: warning: neither register has the publisher 123456789, which has been paid 1000.00

The results and the exit code are the same as without it, so check each such name before you send anything.

### When earnings are corrected downward
A run is refused if one publisher has been paid more for a song than the whole song earned. That's so even if the song's earnings really were corrected downward, since a run can't tell that from a missing month. It also happens if a song was paid twice, under two spellings that are now listed as one publisher.

First check that no earnings file is missing. Then, in the paid file, move the excess to another song in the earnings. If Ash has had 600.00 for Rain, which now earned only 550.00, add

    Rain,Ash,-50.00
    Dust,Ash,50.00

Any song will do, or several, so long as Ash's sum for each is no more than that song earned. Ash's total is the same, so nobody's due or overpaid changes, though adjustments.csv shows the 50.00 under Dust. The new paid.csv needs no more mending.

If no song has room, take the rest off in the same way and keep it in your own books. Nothing is due to Ash in that run, but its overpaid is too low by that much. Add it back before the next run, or it will be paid again.

### What a run can't notice
- **A missing month can go unnoticed.** It's only caught if one publisher has been paid more for a song than the whole song earned in the run. Otherwise too little is due, and publishers may be called overpaid. So check the `earned` total against your own books. A copy of a month's file is counted again, too.
- **The paid file is taken on trust.** paid.csv supposes that all that's due was sent, so only use it once that's so. And an older paid.csv makes the money that was sent since then due again.
- **payable.csv is only known by that exact name.** A copy or a link with any other name is accepted as the paid file. If its run had `--paid`, that wipes out every overpaid publisher's debt.
- **A publisher whose name changes is a new publisher,** and all of its money is due again. List the old name in `--names`, or change it in the paid file as well. The warning only catches a paid name that no register has and no sale gives as its buyer. There's none if the changed name is another publisher's, or if either register still has the old name for any song.
- **Leaving out `--names`, or one of its rows, changes names too.** paid.csv says `Ash`, so whatever is then payable to `Ash Ltd` is due again. Give the list to every run. If a row was wrong, take it out, and divide those payments in the paid file by hand.

## What it reads
Each file is UTF-8 CSV with a header. Every column below has to be there, in any order, and others are ignored.

| File | Columns |
|-|-|
| A register | `song,publisher,share,rights,territories,from,to` |
| Sales | `date,seller,buyer,song,rights,territories` |
| Names | `spelling,publisher` |
| Earnings | `song,right,country,date,amount` |
| Paid | `song,publisher,amount` |

- **Songs and publishers** have to be spelled the same everywhere, apart from the spellings in `--names`, so ids are safer than names. No name or spelling can be blank, except for a sale's `song`.
- **A share** is a percentage with up to four decimal places, such as `33.3333`.
- **Rights** are `all`, or some of `performance mechanical sync print`.
- **Territories** are ISO country codes, as in `US CA`, `WORLD` or `WORLD except US CA`.
- **Dates** look like `2024-03-01`. `from` and `to` are both included, and a blank one is open.
- **A sale** gives the seller's share to the buyer from its date on, in both registers, unless one shows that the seller kept a part. A blank `song` means the seller's whole catalog.
- **An amount** has up to two decimal places. All are in one currency.
- **The paid file's rows** for one song and publisher add up, and a negative amount is a refund. The file is refused if such a sum is below 0, or above all that the song earned in this run. The publisher needn't be in either register, and a sale never moves a past payment. The `'` that the results put before a name like `=Ash` is no part of the name, but `'Til` keeps its own.

### When the seller kept a part
For a song, a right and a country, a register **shows that the seller kept a part** if both of these happen between the day before the sale and the sale's date:
- The buyer's share rises.
- The seller's share changes, to something above 0. A change from 0 counts, since some registers list only current claims.

These are the shares that the register's own rows add up to, before any sale is followed. Where a register shows that, the sale moves nothing in it, on any date. The sale is still followed for other songs, rights and countries, and the other register is judged for itself. A later sale moves the kept part like any other share.

Say that Ash sells to Elm, and one register goes from Ash 100% to Ash 40% and Elm 60% on that date. If the other does too, Ash is paid 40% and Elm 60%. If the other still has Ash at 100%, Elm is paid 60%, and 40% is held for the conflict `Ash 40% vs 0% | Elm 60% vs 100%`.

**A partial sale that the registers don't show on its date still moves everything,** with no warning. That happens if they date the change a day early or late, if they still give the kept part under an earlier owner's name, or if the buyer sold its part on the same day and so never appears.

### Selling and then buying on one day
A list of sales is refused if a publisher sells something and then, on a later row with the same date, buys any of the same songs, rights and countries. A catalog counts as every song. The message names the publisher and the line of the first such purchase.
- If the sales are a chain, put them in the order that they happened: Ash to Elm, and then Elm to Oak.
- Or else list the deals song by song. If Elm sold its old catalog to Oak and then bought Ash's, give each of those songs its own row.

## What it writes
| File | A row for each |
|-|-|
| `agreed.csv` | share that can be released: the smaller of a publisher's two |
| `conflicts.csv` | stretch of rights, territories and dates with the same dispute |
| `payable.csv` | song and publisher with something to be paid, if there are earnings |
| `held.csv` | song and reason for holding money, if there are earnings |
| `payments.csv` | publisher with anything payable or paid, if there's a paid file |
| `adjustments.csv` | song and publisher whose payable and paid differ, if there's a paid file |
| `paid.csv` | song and publisher in the next run's `--paid`, if there's a paid file |

`--paid` changes nothing in the first four, so payable.csv is the total to date. No amount is negative.
- **payments.csv** has `publisher,payable,paid,due,overpaid`, in order of publisher. Payable and paid are totals over all songs, so an excess on one song comes out of the publisher's others, even if it's only now held for a conflict. The third printed line has this file's totals.
- **adjustments.csv** has `song,publisher,payable,paid,credit,debit`, in order of song and then publisher. A shortfall is the credit, and an excess is the debit.
- **paid.csv** is in the same order. An overpaid publisher keeps its sums from `--paid`, and every other has its rows of payable.csv.

A conflict gives the share that's held, and then the first register's shares against the second's:

    conflict,song,reason,held_share,rights,territories,from,to,shares
    2,Paper Moon Rising,shares differ,20,all,CA US,2023-07-01,,Cedar Rights 50% vs 30% | Dune Editions 0% vs 20%

| Money is held as | When |
|-|-|
| `shares differ` | a register gives someone more than the other does. The row names the conflict |
| `over 100%` | a register totals over 100% for that right, country and date, so all of it is held. The row names the conflict |
| `unclaimed` | even the fuller register totals under 100%, or neither has the song |
| `rounding` | fractions of a cent are left, after each amount has been added up for the song and rounded down |

The exit code is 0 even if there are conflicts. It's 1 for a mistake in a file, which is reported with its line, or for a paid file's sum with its song and publisher. It's 2 for a bad command line, such as `--paid payable.csv`, or an unreadable file, and 3 if the results can't be written.

A million songs, with eight million claims and ten million lines of earnings, took 45 seconds and 2 GB. Listing 5,000 spellings, and using them in most of those claims, adds about a second. A paid file of 600,000 rows adds about a second and 100 MB to a run with as many payable rows. On the million songs, with five million payable rows, it added 8 seconds and 1 GB. Each line of earnings is checked against all of its song's claims, so 100,000 lines for one song with 40,000 claims took 15 seconds.

A sale may have a row for each country or right, and those rows needn't be together. One with a different buyer or date in each country takes little longer than registers that already show it. The registers needn't be cut alike, say one by country and one by year, since each one's rows are joined before they're compared. 9,000 earnings files add about half a second.

## What's proved
The proofs cover the working out, for any input. Reading the files and writing the results are only tested, as "Where the proofs stop" says below.

Of each song's rows in agreed.csv, conflicts.csv, payable.csv and held.csv (src/rules.stet, and `tabulate` in src/report.stet). Here "paid" means payable to date, and a share is the one that a publisher has after the sales:
- No publisher is paid more than the smaller of its two shares.
- Whatever is earned where either register totals over 100% is held.
- A song's payable and held rows add up to its earnings exactly, and none is negative.
- Each publisher is paid all of its agreed share of a song's earnings, rounded down to a cent.
- What's held as `unclaimed` is the share that even the fuller register leaves, rounded down to a cent.
- For each right, country and date, every agreed share is in exactly one row of agreed.csv, and nothing else is there.
- Every disagreement, and every total over 100%, lies in exactly one conflict, and nothing else lies in any. The conflict gives the right reason. It lists just the publishers whose money it holds, each with its two shares.
- Money that's held for a conflict names a conflict of the same song, and looking for it can't stop the run (`conflict_at`, in src/settlement.stet). How much each conflict holds is only tested.

Of what's due, once the paid file's rows are added up for each song and publisher (`Ledger.of`, in src/ledger.stet, and src/ledger_rules.stet):
- Each publisher with anything payable or paid has one row of payments.csv, with its two totals. Paid plus due less overpaid is exactly its payable total, and nothing is due to one that has already had that much.
- Each song and publisher whose payable and paid differ has one row of adjustments.csv, with those amounts, and no other has any.
- In paid.csv, an overpaid publisher keeps its sums, and every other has what's payable. Each publisher's total there is what it had been paid plus what's due.
- A rerun with the same payable amounts and the new paid.csv has nothing due, and the same overpaid (`rerun_has_nothing_due`). That the rerun accepts that file, and reads its names back unchanged, is only tested.
- Given the names of the registers' publishers and the buyers, each other publisher that has been paid anything is listed for a warning once, with its total, and nobody else is (`paid_to_others`). Collecting those names, and the warnings' order and words, are only tested.
- A paid sum is refused if it's below 0 or above all that its song earned, and no other sum is (`checked_amounts`, in src/input.stet).

Of sales (`History`, in src/sales.stet):
- They're taken in order of date, and on one day in the order that `History` is given. Before that, the rows are regrouped, so that those of one sale can be joined. That loses no row, and keeps each after any earlier one of its day, with a right and a country in common, in which its seller bought any of the same songs, or sold a song before the rest of its catalog (`regroup`, in src/deal_order.stet). Joining the rows is only tested.
- The buyer gets the share that the seller had on the day of the sale. If the seller's share later drops, what the buyer gets drops to that, and doesn't rise again. Nothing moves where the register shows that the seller kept a part.
- They never create or lose a share. Only a buyer gains and only a seller loses, and only in that sale's songs, rights and countries, from its date on.

Of spellings (src/spellings.stet):
- Two rows are refused if they give one spelling two publishers, or make a publisher a spelling of another. No other rows clash.
- Looking up a listed spelling gives its row's publisher, and any other name stays as it is. Looking that up again changes nothing. That the results are those of files corrected by hand is only tested.

Of a register's row, if it's accepted (`ClaimRow.region`, in src/input.stet, and src/rights.stet and src/territories.stet):
- It covers just the rights and countries that it names, from its first date to its last. `all` has every right, `WORLD` has every country, and `WORLD except` leaves out just those that it lists.

A run saves its results once at most, and writes no other files (src/main.stet).

**Where the proofs stop.**
- They begin once the files have been read, and end before the results are turned into text. So it's only tested that every row is read, that spellings are replaced in the right cells, and that several earnings files, or several rows of one sale, are joined correctly. Joining a register's rows is covered by the proofs.
- They take the list of sales on trust. A buyer can be paid though neither register names it, even if its name is misspelled. And a partial sale that the registers don't show on its date moves everything.
- They're about runs that finish, so they don't rule out a crash or a slow run.

## What's only tested or checked
- **Tested against a plain model,** on generated files: all seven result files as text, which covers reading the inputs, joining the rows of one sale and writing the results. Beyond the proofs, that tests a conflict's `held_share`, how the rest of the held money is divided among conflicts and rounding, and which sales are refused for selling one thing twice, or for selling and then buying it. The same files test the conflicts' numbers and order, the order of the account's rows, and that `--paid` changes no other file.
- **Tested on other generated files:** the order of the columns, other columns and spaces change nothing. Sales change nothing in registers that already show them, apart from a partial sale that isn't shown on its date. Over five months of changing registers, a publisher is sent the most that was ever payable to it, and no more. Odd names are read back from paid.csv as they were written. Listed spellings in the registers, sales and paid file give the same seven result files, and the same clashes between sales, as files that were corrected by hand. The warnings about the paid file are the model's. A day's sales give the same shares when their rows are joined as they do one by one.
- **Tested by examples:** joining several earnings files, the printed lines, splitting a cell into words, which right or country a word stands for, refusing bad files, repeated options and payable.csv as the paid file, a blank cell in each column of each file, the warnings, and that pieces are joined into few rows. Damaged files test that a run doesn't crash.
- **Timed,** by test/speed.py: sales that are sorted by country or differ by country, registers that are cut differently, and thousands of earnings files. Each run takes at most twice as long as a plainer one with the same results, or a second.
- **Tested by simulation,** of crashes, disk failures and two runs at once: the results appear whole or not at all. That they never replace other files is tested by examples.
- **Checked on every run,** before anything is saved: the payable and held rows add up to the earnings file's total.

NOTES.md has the open questions and the finer rules.
