# Notes

## Open questions
None.

## Rules that must always hold
1. No publisher is paid more than the smaller of its two recorded shares, once sales have been followed.
2. If either register totals over 100% for a right, a country and a date, all of those earnings are held.
3. Paid and held cents equal the earnings exactly, and no amount is negative.
4. Only what's in doubt is held: a publisher gets all of its agreed share of a song, short of less than a cent.
5. A sale moves shares from the seller to the buyer from its date on. It never creates or loses a share, or touches anyone else's. It moves nothing where the register shows that its seller kept a part, as README.md defines that.
6. Every disagreement is described in exactly one conflict, and nothing else is called one.
7. The results are written whole or not at all, and never over other files.
8. No song, publisher, seller or buyer is blank, except a sale's song.
9. No cent is paid twice. A rerun of the same inputs with the new paid.csv has nothing due, and the same overpaid, whatever the names. What was paid under a listed spelling counts as paid to its publisher.
10. For every publisher, paid plus due less overpaid is exactly its payable total, and nothing is due to one that has already had that much.
11. Several earnings files give the results of one file with all their lines, and `--paid` changes nothing in the other four files or the first two printed lines.
12. With `--names`, the agreed shares, conflicts, payable and held amounts are just what they'd be if the registers and sales had been corrected by hand.

## Other rules
- The 100% limit is for each kind of right. Each kind is totaled apart, so too much of one doesn't hold the earnings of another.
- Repeated rows add up. That goes for lines of earnings, and for a publisher's overlapping claims in one register, even identical ones. So a 50% row that's repeated in both registers is paid 100%.
- A single share over 100% isn't an input error. It holds the earnings, like any other total over 100%.
- A song that only one register has is in conflict wherever it's claimed.
- The share held for differing shares is the fuller register's total, less the agreed shares.
- Unless the register shows that the seller kept a part, a sale moves all of the seller's share, including a claim that starts on the day of the sale.
- A sale dated 0000-01-01 has no day before it, so no register shows that its seller kept a part.
- A claim that begins after a sale stays with the seller. The buyer gets the share that the seller had on the day of the sale, for as long as the register shows it without a break.
- A sale changes nothing before its date, so a register that backdates the buyer is in conflict for those days.
- Sales happen in order of date, and those on one day in the order listed.
- A seller can't sell to itself, or sell the same thing to two buyers on one day. It may sell a song and then, on a later row, the rest of its catalog.
- A publisher can't buy any of what it sold on an earlier row of the same day: the same song, or either one a catalog, with a right and a country in common. That's so whatever the registers say, and even for a swap of catalogs or one song that's sold back.
- A sale gets a warning if neither register has its song, or if its seller is in neither register and bought nothing. The run goes on.
- The paid file's warnings come after the sales', in order of publisher, with names as they're read after `--names`. A claim of 0% counts as being in a register, and being a sale's seller doesn't.
- A sale that moves nothing gets no warning if its names are known. So a song that Ash sells to Elm, and a year later to Oak, is paid to Elm.
- Spaces of any kind around a cell, even no-break ones, are dropped. Case matters in songs and publishers, but not in headers, rights or territories. Names that only look alike, such as two encodings of é, are different names.
- A listed spelling is replaced as each file is read, so every other rule, warning and message has the publisher's name. It has to match the whole name, and songs are never renamed.
- A names file is refused if a spelling has two publishers, or if a publisher is a spelling of another. That's so in either order, and even if no other file has those names. The first row that clashes with an earlier one is reported.
- Empty rows are skipped. A column that's needed can't be there twice, and no option but `--earnings` can be given twice.
- One earnings file can't be given twice, even under two names, such as `jan.csv` and `./jan.csv`.
- A paid file named `payable.csv` is refused before any file is read, whatever it holds. Case matters, so `Payable.csv` is accepted.
- The countries are those of ISO 3166-1, and XK for Kosovo. Any other code, such as UK, is refused.
- A share or an amount with too many decimal places is refused, even if they are zeros, and never rounded. So is a register whose shares add up to more than 64 bits can hold, and so are earnings that do, over all their files. The paid file's total has no limit, so that a run's paid.csv is never too large for the next.
- Negative earnings are refused.
- Fractions of a cent are held as `rounding`. Each run rounds a song's earnings from all its files together, so a publisher's fractions are paid once they add up to a cent.
- Only the sum of a song and publisher's rows in the paid file is judged, so a refund may come before its payment. A song with no earnings has earned 0.00. The first bad sum in the file is reported, without a line.
- Paid rows under a publisher's several spellings add up before they're judged. So a song that was paid under two spellings, for more in all than it earned, is refused.
- A paid sum above what its song earned is refused even if the earnings really were corrected downward, since a run can't tell that from a missing month.
- Amounts of 0.00 get no row.
- Conflicts are numbered afresh in each run, in order of song and then date.
- An empty `--out` folder is replaced by a new one, which doesn't keep its group. It can't be `.` or a link.
- In the results, a name that a spreadsheet would run as a formula gets a `'` before it. A name such as `'=Ash` or `'80s` gets a second one.
- A name in the paid file loses a `'` only if it's written just as the results would write it. So `'80s` and `''80s` are both the name `'80s`. That comes before it's looked up as a spelling. No other file's names lose one.
