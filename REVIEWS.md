# Reviews

## 2027-01-07, of ef11069
One bug, of speed. No amount broke a rule in SPEC.md, README.md or NOTES.md.

### Bug: thousands of earnings files take minutes
README.md says to give each run all the earnings to date, and sets no limit on the files. Three years of monthly statements for each country are 9,000 files.

    printf 'song,publisher,share,rights,territories,from,to\nRain,Ash,100,all,WORLD,,\n' > a.csv
    mkdir m
    for i in $(seq 9000); do
      printf 'song,right,country,date,amount\nRain,sync,US,2024-01-01,1.00\n' > m/e$i.csv
    done
    who-owns a.csv a.csv $(for f in m/*; do echo --earnings $f; done) --out results

- **Right answer:** `earned 9000.00 = payable 9000.00 + held 0.00`, in about a second. The same lines in one file take 0.01 s, and joining the files with `tail` takes 0.2 s.
- **What it did:** gave that answer after **176 s**. 1,000 files took 2 s and 3,000 took 22 s, so three times the files take about nine times as long.

### For the owner to decide
Each of these follows README.md or NOTES.md, but could hurt. Rain earned 1000.00 in each, and none gives a warning.

Money goes to the wrong publisher:
1. **A partial sale that's dated a day off moves everything.** The sale is on 2024-01-01, and both registers go from Ash 100% to Ash 40% and Elm 60% on 2024-01-02. Elm is paid 1000.00 for June, though both registers give it 60%.
2. **A misspelled buyer is paid.** Both registers have Ash, and the sale's buyer is `Elmm`, which is in neither. Elmm is paid 1000.00. An unknown seller would get a warning.
3. **A sale can move nothing.** If Ash's claim begins the day after it sold its catalog, Ash is paid 1000.00. If Ash sells its catalog to Elm and two months later to Oak, Elm is paid.
4. **Listing a spelling can double a share.** Both registers have Rain twice, as `Ash` 50% and `Ash Ltd` 50%. With `Ash Ltd,Ash`, Ash is paid 1000.00. The ticket asks for that, but one claim entered twice looks the same.

Money is due twice, or wrongly called overpaid:

5. **`--names` is left out.** paid.csv has `Rain,Ash,1000.00` and the registers say `Ash Ltd`. Ash Ltd is due 1000.00, and Ash is overpaid by as much.
6. **A month is given twice as a copy.** The run earns 2000.00, and all of it is payable.
7. **The paid file is old or cut short.** Cut to `Rain,Ash,10`, with no line ending, it's accepted, and 990.00 is due again.
8. **A month is missing.** Ash and Elm have 50% each, and have had 1000.00 each. Both are called overpaid by 500.00, though together they've had twice what the song earned in the run.

A run is slow:

9. **A sales file is sorted by country.** Ash and Oak have 50% each of 10,000 songs, and both sell their catalogs to Elm on one day, with a row for each of the 250 countries. With each seller's rows together, the run takes 0.1 s. With the same 500 rows sorted by country, it takes **160 s**. With a row for each right too, it was stopped after nine minutes. README.md says only that scattered rows "slow down every song".

### What was tried
- 4,000 generated sets of registers, sales, spellings and earnings. 804 were refused for clashing sales on one day. In the rest, payable.csv matched a model that was written for this review.
- 400 runs of 300 odd names each, with formula signs, quotes, line breaks and invisible characters. A rerun with the new paid.csv never had anything due.
- Names files with chains, loops and clashes in either order, a spelling that's also a song, payments under two spellings, and README.md's way on from that refusal.
- Odd numbers, dates and territories, the largest share and amount, byte-order marks, CR line endings, stray quotes, Latin-1, UTF-16 and empty files.
- Links, pipes, results given back as input, and an `--out` that's a file or a link.
- 300,000 songs with 5,000 spellings and 3 million lines of earnings (6 s, and the same files as if corrected by hand), 200,000 sales of single songs (2 s), 500,000 spellings (0.1 s), and one song with 100,000 claims in each register (5 s).
