# Who Owns This Song

`who-owns` reconciles two registers of who owns which songs. It follows catalog sales, finds the shares that both registers agree on, and describes each conflict. Given earnings, it says what to pay each publisher and what to hold.

    stet build
    tmp/main example/society.csv example/publishers.csv \
      --sales example/sales.csv --earnings example/earnings.csv --out tmp/results

prints

    2 songs, 2 conflicts
    earned 1430.01 = payable 1130.00 + held 300.01

`--sales` and `--earnings` are optional. `--out` has to be a new or empty folder.

## What it reads
Each file is UTF-8 CSV with a header. Every column below has to be there, in any order, and others are ignored.

| File | Columns |
|-|-|
| A register | `song,publisher,share,rights,territories,from,to` |
| Sales | `date,seller,buyer,song,rights,territories` |
| Earnings | `song,right,country,date,amount` |

- **Songs and publishers** have to be spelled the same everywhere, so ids are safer than names.
- **A share** is a percentage with up to four decimal places, such as `33.3333`.
- **Rights** are `all`, or some of `performance mechanical sync print`.
- **Territories** are ISO country codes, as in `US CA`, `WORLD` or `WORLD except US CA`.
- **Dates** look like `2024-03-01`. `from` and `to` are both included, and a blank one is open.
- **A sale** gives the seller's share to the buyer from its date on, in both registers. A blank `song` means the seller's whole catalog.
- **An amount** has up to two decimal places. All are in one currency.

## What it writes
| File | A row for each |
|-|-|
| `agreed.csv` | share that can be released: the smaller of a publisher's two |
| `conflicts.csv` | stretch of rights, territories and dates with the same dispute |
| `payable.csv` | song and publisher with something to be paid, if there are earnings |
| `held.csv` | song and reason for holding money, if there are earnings |

A conflict gives the share that's held, and then the first register's shares against the second's:

    conflict,song,reason,held_share,rights,territories,from,to,shares
    2,Paper Moon Rising,shares differ,20,all,CA US,2023-07-01,,Cedar Rights 50% vs 30% | Dune Editions 0% vs 20%

| Money is held as | When |
|-|-|
| `shares differ` | a register gives someone more than the other does. The row names the conflict |
| `over 100%` | a register totals over 100% for that right, country and date, so all of it is held. The row names the conflict |
| `unclaimed` | even the fuller register totals under 100%, or neither has the song |
| `rounding` | fractions of a cent are left, after each amount has been added up for the song and rounded down |

The exit code is 0 even if there are conflicts. It's 1 for a mistake in a file, which is reported with its line, 2 for a bad command line or an unreadable file, and 3 if the results can't be written.

A million songs, with eight million claims and ten million lines of earnings, took 45 seconds and 2 GB. Each line of earnings is checked against all of its song's claims, so 100,000 lines for one song with 40,000 claims took 15 seconds.

## What's proved
For any song's claims, as they stand after the sales, and any earnings (`settle`, in src/settlement.stet):
- No publisher is paid more than the smaller of its two recorded shares.
- Whatever is earned where either register totals over 100% is held.
- Paid and held cents equal the earnings exactly, and the rounding that's held is never negative.
- Each publisher is paid all of its agreed share of the song's earnings, rounded down to a cent.

## What's only tested or checked
- **Tested against a plain model,** on generated files: following sales, whether a claim covers a right, country and date, the rows of all four result files, and the reason given for each hold.
- **Tested by examples:** reading the files and refusing bad ones. A simulation of crashes and disk failures tests that the results appear whole or not at all.
- **Checked on every run,** before anything is saved: the payable and held rows add up to the earnings file's total, and all disputed money falls under a listed conflict.

NOTES.md has the open questions and the finer rules.
