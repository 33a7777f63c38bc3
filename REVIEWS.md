# Reviews

## 2027-01-07, of ef11069
One bug, of speed. No amount broke a rule in SPEC.md, README.md or NOTES.md.

### Bug: thousands of earnings files take minutes
README.md says to give each run all the earnings to date, and sets no limit on the files. Three years of monthly statements for each country are 9,000 files.

    printf 'song,publisher,share,rights,territories,from,to\nRain,Ash,100,all,WORLD,,\n' > a.csv
    mkdir m
    for i in $(seq 9000); do
      printf 'song,right,country,date,amount\nRain,sync,US,2024-01-01,1.00\n' > m/e$i.csv
    done
    who-owns a.csv a.csv $(for f in m/*; do echo --earnings $f; done) --out results

- **Right answer:** `earned 9000.00 = payable 9000.00 + held 0.00`, in about a second. The same lines in one file take 0.01 s, and joining the files with `tail` takes 0.2 s.
- **What it did:** gave that answer after **176 s**. 1,000 files took 2 s and 3,000 took 22 s, so three times the files take about nine times as long.

### For the owner to decide
Each of these follows README.md or NOTES.md, but could hurt. Rain earned 1000.00 in each, and none gives a warning.

Money goes to the wrong publisher:
1. **A partial sale that's dated a day off moves everything.** The sale is on 2024-01-01, and both registers go from Ash 100% to Ash 40% and Elm 60% on 2024-01-02. Elm is paid 1000.00 for June, though both registers give it 60%.
2. **A misspelled buyer is paid.** Both registers have Ash, and the sale's buyer is `Elmm`, which is in neither. Elmm is paid 1000.00. An unknown seller would get a warning.
3. **A sale can move nothing.** If Ash's claim begins the day after it sold its catalog, Ash is paid 1000.00. If Ash sells its catalog to Elm and two months later to Oak, Elm is paid.
4. **Listing a spelling can double a share.** Both registers have Rain twice, as `Ash` 50% and `Ash Ltd` 50%. With `Ash Ltd,Ash`, Ash is paid 1000.00. The ticket asks for that, but one claim entered twice looks the same.

Money is due twice, or wrongly called overpaid:

5. **`--names` is left out.** paid.csv has `Rain,Ash,1000.00` and the registers say `Ash Ltd`. Ash Ltd is due 1000.00, and Ash is overpaid by as much.
6. **A month is given twice as a copy.** The run earns 2000.00, and all of it is payable.
7. **The paid file is old or cut short.** Cut to `Rain,Ash,10`, with no line ending, it's accepted, and 990.00 is due again.
8. **A month is missing.** Ash and Elm have 50% each, and have had 1000.00 each. Both are called overpaid by 500.00, though together they've had twice what the song earned in the run.

A run is slow:

9. **A sales file is sorted by country.** Ash and Oak have 50% each of 10,000 songs, and both sell their catalogs to Elm on one day, with a row for each of the 250 countries. With each seller's rows together, the run takes 0.1 s. With the same 500 rows sorted by country, it takes **160 s**. With a row for each right too, it was stopped after nine minutes. README.md says only that scattered rows "slow down every song".

### What was tried
- 4,000 generated sets of registers, sales, spellings and earnings. 804 were refused for clashing sales on one day. In the rest, payable.csv matched a model that was written for this review.
- 400 runs of 300 odd names each, with formula signs, quotes, line breaks and invisible characters. A rerun with the new paid.csv never had anything due.
- Names files with chains, loops and clashes in either order, a spelling that's also a song, payments under two spellings, and README.md's way on from that refusal.
- Odd numbers, dates and territories, the largest share and amount, byte-order marks, CR line endings, stray quotes, Latin-1, UTF-16 and empty files.
- Links, pipes, results given back as input, and an `--out` that's a file or a link.
- 300,000 songs with 5,000 spellings and 3 million lines of earnings (6 s, and the same files as if corrected by hand), 200,000 sales of single songs (2 s), 500,000 spellings (0.1 s), and one song with 100,000 claims in each register (5 s).

## 2027-01-07, second review, of 4cdee69
Two more bugs, both of speed. No amount broke a written rule. The code hasn't changed since the review above, so its bug and its nine cases still stand.

Both bugs' commands are for bash, from the project's top, after

    countries=$(sed -n '/"""/,/"""/p' src/territories.stet | grep -o '[A-Z][A-Z]')
    header=song,publisher,share,rights,territories,from,to

### Bug 1: one register by country and the other by year take minutes
The registers agree that four publishers have 25% each of 1,000 songs, from 2000 to 2026. One has a row for each country and right, and the other a row for each year. There are no sales or earnings.

    { echo $header; for c in $countries; do
        printf '%s\n' S{1..1000},{Ash,Elm,Fir,Oak},25,{performance,mechanical,sync,print},$c,2000-01-01,2026-12-31
      done; } > a.csv
    { echo $header; for y in {2000..2026}; do
        printf '%s\n' S{1..1000},{Ash,Elm,Fir,Oak},25,all,WORLD,$y-01-01,$y-12-31
      done; } > b.csv
    who-owns a.csv b.csv --out results

- **Right answer:** `1,000 songs, 0 conflicts` and 4,000 agreed rows, in seconds. Comparing registers that cut their claims differently is the job in SPEC.md. With b.csv's 27 years on one row, the same results take 10 s. README.md gives 45 s for twice these 4.1 million claims, and warns of no such slowdown.
- **What it did:** gave that answer after **171 s**. With a row for each country but not for each right, 500 songs took 10 s.

### Bug 2: a catalog that's sold country by country takes minutes
Ash sells 30,000 songs on one day, to a local publisher in each country. The sale's 250 rows are together, as README.md advises, so unlike case 9 above, sorting the file can't help.

    { echo $header; printf '%s\n' S{1..30000},Ash,100,all,WORLD,,; } > c.csv
    { echo date,seller,buyer,song,rights,territories
      for c in $countries; do echo 2024-01-01,Ash,Sub-$c,,all,$c; done; } > s.csv
    who-owns c.csv c.csv --sales s.csv --out sold

- **Right answer:** `30,000 songs, 0 conflicts` and 7.5 million agreed rows, in seconds. A run that reads 15 million claims and writes as many agreed rows takes 8 s.
- **What it did:** gave that answer after **117 s**. The first 50 buyers alone took 8 s, and the first 100 took 25 s. One buyer, with a different closing date in each country, is as slow for each song.

### For the owner to decide
Each of these follows README.md or NOTES.md, but could hurt, and no run that pays gives a warning. In 10 to 13, Rain earned 1000.00 in June 2024, the two registers are the same, and the sales are dated 2024-01-01.

Money goes to the wrong publisher:

10. **Registers without dates lose a kept part.** They have Ash 40% and Elm 60%, with `from` and `to` blank, and the sales list Ash's sale to Elm. Elm is paid 1000.00. README.md's ways for a partial sale to move everything leave this one out.
11. **A co-owner that sells and buys on one day can't be listed.** Ash and Elm have 50% each. Elm sells its half to Oak and then buys Ash's, and the registers show Elm 50% and Oak 50% from that day. In the true order the sales are refused, even song by song as README.md advises. In the other order, Oak is paid 1000.00. Dating the second deal a day later, in the registers too, pays each 500.00.
12. **A seller's row that was never closed doubles the buyer's share.** The registers have Ash 50% with no end, and add Elm 50% from the day of the sale. Elm is paid 1000.00, though only a half was ever sold.
13. **One missing day undoes a sale.** Ash sells to Elm, and the registers still have Ash 100%, to 2024-02-28 and again from 2024-03-01. They skip the leap day, so Ash is paid 1000.00.

Money is due twice:

14. **payable.csv is accepted as the paid file,** since it has the same columns. After README.md's correction, Dust earns 1000.00 more. With three/paid.csv, Ash is still overpaid by 100.00. With three/payable.csv, its debt is gone and it's due 500.00.
15. **An id loses its leading zeros.** README.md recommends ids, and has paid.csv mended by hand. The program writes the publisher `00123456789` bare, which a spreadsheet takes for a number. With the zeros taken off (by `sed`, as there's no spreadsheet here), the 1000.00 that was sent is due again.

### What was tried
- 1,500 generated histories of four months, with changing registers and sales around a leap day, and each run's paid.csv given to the next. All seven result files matched a model that was written for this review, and no two conflicts could be joined across countries or rights.
- Every Unicode character as a name, and 427,000 short names with formula signs, quotes and separators, through paid.csv and back. Nothing was due again.
- A save that's interrupted, killed or out of room, and four runs at once. The results were whole or absent. A killed save leaves a hidden `.partial-tree-of-NAME` folder until the next save of that name.
- A private `--out` folder, odd folder names, hard links, named pipes, mistyped options, and closed or full outputs. If the summary can't be printed, the results are saved and the exit code is 101, which README.md doesn't list.
- A 4.5 GB earnings file of 45 million lines (11 s, 5.5 GB), 2 million rows of sales by song, country and right (4 s), a chain of 50 sales of 10,000 songs (2 s), and 300,000 warnings (0.6 s).
