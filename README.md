# Who Owns This Song

`who-owns` reconciles two registers of who owns which songs. It follows catalog sales, finds the shares that both registers agree on, and describes each conflict. Given earnings, it says what to pay each publisher and what to hold.

    stet build
    tmp/main example/society.csv example/publishers.csv \
      --sales example/sales.csv --earnings example/earnings.csv --out tmp/results

prints

    2 songs, 2 conflicts
    earned 1430.01 = payable 1130.00 + held 300.01

`--sales` and `--earnings` are optional, and each takes one file. `--out` has to be a new or empty folder.

## What it reads
Each file is UTF-8 CSV with a header. Every column below has to be there, in any order, and others are ignored.

| File | Columns |
|-|-|
| A register | `song,publisher,share,rights,territories,from,to` |
| Sales | `date,seller,buyer,song,rights,territories` |
| Earnings | `song,right,country,date,amount` |

- **Songs and publishers** have to be spelled the same everywhere, so ids are safer than names. They can't be blank, except for a sale's `song`.
- **A share** is a percentage with up to four decimal places, such as `33.3333`.
- **Rights** are `all`, or some of `performance mechanical sync print`.
- **Territories** are ISO country codes, as in `US CA`, `WORLD` or `WORLD except US CA`.
- **Dates** look like `2024-03-01`. `from` and `to` are both included, and a blank one is open.
- **A sale** gives the seller's share to the buyer from its date on, in both registers, unless one shows that the seller kept a part. A blank `song` means the seller's whole catalog.
- **An amount** has up to two decimal places. All are in one currency.

### When the seller kept a part
For a song, a right and a country, a register **shows that the seller kept a part** if both of these happen between the day before the sale and the sale's date:
- The buyer's share rises.
- The seller's share changes, to something above 0. A change from 0 counts, since some registers list only current claims.

These are the shares that the register's own rows add up to, before any sale is followed. Where a register shows that, the sale moves nothing in it, on any date. The sale is still followed for other songs, rights and countries, and the other register is judged for itself. A later sale moves the kept part like any other share.

Say that Ash sells to Elm, and one register goes from Ash 100% to Ash 40% and Elm 60% on that date. If the other does too, Ash is paid 40% and Elm 60%. If the other still has Ash at 100%, Elm is paid 60%, and 40% is held for the conflict `Ash 40% vs 0% | Elm 60% vs 100%`.

**A partial sale that the registers don't show on its date still moves everything,** with no warning. That happens if they date the change a day early or late, if they still give the kept part under an earlier owner's name, or if the buyer sold its part on the same day and so never appears.

### Selling and then buying on one day
A list of sales is refused if a publisher sells something and then, on a later row with the same date, buys any of the same songs, rights and countries. A catalog counts as every song. The message names the publisher and the line of the first such purchase.
- If the sales are a chain, put them in the order that they happened: Ash to Elm, and then Elm to Oak.
- Or else list the deals song by song. If Elm sold its old catalog to Oak and then bought Ash's, give each of those songs its own row.

## What it writes
| File | A row for each |
|-|-|
| `agreed.csv` | share that can be released: the smaller of a publisher's two |
| `conflicts.csv` | stretch of rights, territories and dates with the same dispute |
| `payable.csv` | song and publisher with something to be paid, if there are earnings |
| `held.csv` | song and reason for holding money, if there are earnings |

A conflict gives the share that's held, and then the first register's shares against the second's:

    conflict,song,reason,held_share,rights,territories,from,to,shares
    2,Paper Moon Rising,shares differ,20,all,CA US,2023-07-01,,Cedar Rights 50% vs 30% | Dune Editions 0% vs 20%

| Money is held as | When |
|-|-|
| `shares differ` | a register gives someone more than the other does. The row names the conflict |
| `over 100%` | a register totals over 100% for that right, country and date, so all of it is held. The row names the conflict |
| `unclaimed` | even the fuller register totals under 100%, or neither has the song |
| `rounding` | fractions of a cent are left, after each amount has been added up for the song and rounded down |

The exit code is 0 even if there are conflicts. It's 1 for a mistake in a file, which is reported with its line, 2 for a bad command line or an unreadable file, and 3 if the results can't be written.

A million songs, with eight million claims and ten million lines of earnings, took 45 seconds and 2 GB. Each line of earnings is checked against all of its song's claims, so 100,000 lines for one song with 40,000 claims took 15 seconds. If a sale has a row for each country or right, keep those rows together, since hundreds of scattered ones slow down every song in the catalog.

## What's proved
These hold for any registers, sales and earnings, from the claims as they're recorded to each song's rows in the four result files. src/rules.stet states them, and `tabulate`, in src/report.stet, claims them. A publisher's share is the one that it has after the sales.
- No publisher is paid more than the smaller of its two shares.
- Whatever is earned where either register totals over 100% is held.
- A song's payable and held rows add up to its earnings exactly, and none is negative.
- Each publisher is paid all of its agreed share of a song's earnings, rounded down to a cent. What's held as `unclaimed` is exact in the same way.
- For each right, country and date, every agreed share is in exactly one row of agreed.csv, and nothing else is there.
- Every disagreement, and every total over 100%, lies in exactly one conflict, and nothing else lies in any. The conflict has the right reason, and both shares of just the publishers whose money it holds.
- Money that's held for a conflict names one of its own song's, and looking for that conflict can't stop the run (`conflict_at`, in src/settlement.stet).

Of sales (`History`, in src/sales.stet):
- They're taken in order of date, and on one day in the order listed. Each gives the buyer the least that the seller has had since the day of the sale, or nothing where the register shows that the seller kept a part.
- They never create or lose a share. Only a buyer gains and only a seller loses, and only in that sale's songs, rights and countries, from its date on.

Of what a claim covers (`ClaimRow.region`, in src/input.stet, and src/rights.stet and src/territories.stet):
- It covers just the rights and countries of its row, from its first date to its last. `all` has every right, `WORLD` has every country, and `WORLD except` leaves out just those that it lists.

A run writes files only by one call of `save`, in src/main.stet.

**Where the proofs stop.** They begin once the files have been read into claims, sales and earnings, and end at rows that are not yet text. They're about runs that finish, so they don't rule out a crash. And they know of a kept part only by the rule above, so they allow a partial sale that isn't shown on its date to move everything.

## What's only tested or checked
- **Tested against a plain model,** on generated files: all four result files as text, which covers reading the inputs, joining the rows of one sale and writing the results. Beyond the proofs, that tests a conflict's `held_share`, how the rest of the held money is divided among conflicts and rounding, and which sales are refused for selling one thing twice, or for selling and then buying it. The same files test the conflicts' numbers and order.
- **Tested on other generated files:** the order of the columns, other columns and spaces change nothing. Sales change nothing in registers that already show them, apart from a partial sale that isn't shown on its date.
- **Tested by examples:** splitting a cell into words, which right or country a word stands for, refusing bad files and repeated options, a blank cell in each column of each file, the warnings, and that pieces are joined into few rows. Damaged files test that a run doesn't crash.
- **Tested by simulation,** of crashes, disk failures and two runs at once: the results appear whole or not at all. That they never replace other files is tested by examples.
- **Checked on every run,** before anything is saved: the payable and held rows add up to the earnings file's total.

NOTES.md has the open questions and the finer rules.
