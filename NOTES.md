# Notes

## Open questions
None.

## Rules that must always hold
1. No more is payable to a publisher than the smaller of its two recorded shares, once sales have been followed.
2. If either register totals over 100% for a right, a country and a date, all of those earnings are held.
3. Payable and held cents equal the earnings exactly, and no amount in the results is negative.
4. Only what's in doubt is held: a publisher gets all of its agreed share of a song, short of less than a cent.
5. A sale moves shares from the seller to the buyer from its date on. It never creates or loses a share, or touches anyone else's. It moves nothing where the register shows that its seller kept a part, as README.md defines that.
6. Every disagreement is described in exactly one conflict, and nothing else is called one.
7. The results are written whole or not at all, and never over other files.
8. No song, publisher, seller, buyer or spelling is blank, except a sale's song.
9. No cent is paid twice. A rerun of the same inputs with the new paid.csv has nothing due, and the same overpaid, whatever the names.
10. For every publisher, paid plus due less overpaid is exactly its payable total, and nothing is due to one that has already had that much.
11. Several earnings files give the results of one file with all their lines. What's been paid has no effect on what's agreed, in conflict, payable or held.
12. With `--names`, the results, warnings and refusals are just what they'd be if the registers, the sales and the paid file had been corrected by hand. So claims and payments under two spellings add up before they're judged.

## Other rules
### Registers and earnings
- Repeated rows add up, even identical ones. That goes for lines of earnings, and for a publisher's overlapping claims in one register.
- A single share over 100% isn't an input error. It holds the earnings, like any other total over 100%.
- A song that only one register has is in conflict wherever it's claimed.
- The share held for differing shares is the fuller register's total, less the agreed shares.
- Negative earnings are refused.

### Sales
- A sale moves a claim that starts on its date, but not one that starts later. A register that backdates the buyer is in conflict for the days before the sale.
- A kept part is judged for each register, song, right and country, from the register's own rows before any sale is followed. A seller's change from 0 counts. The sale then moves nothing there on any date, but a later sale moves the kept part like any other share.
- A sale dated 0000-01-01 has no day before it, so no register shows that its seller kept a part.
- A seller can't sell to itself, or sell the same thing to two buyers on one day. It may sell a song and then, on a later row, the rest of its catalog. A sale's rows needn't be together.
- Buying after selling on one day is refused only if the rows have a right and a country in common, and then whatever the registers say. The message names the publisher and the first such purchase.

### Spellings
- A spelling has to match the whole name, and songs are never renamed.
- A names file with a clash is refused in either order, and even if no other file has those names. The message gives the name, and the first row that clashes with an earlier one. A repeated row, `Ash,Ash`, an unused spelling and a file with only its header are accepted.

### The paid file
- Only the sum of a song and publisher's rows is judged, so a refund may come before its payment. A song with no earnings has earned 0.00. The first bad sum in the file is reported with its song and publisher, and no line.
- Its publishers needn't be in either register, and a sale never moves a past payment.
- The name `payable.csv` is refused in any folder, with exit code 2, before any file is read. Case matters, so `Payable.csv` is accepted.
- A name loses a `'` only if it's written just as the results would write it. So `'80s` and `''80s` are both the name `'80s`. That comes before it's looked up as a spelling. No other file's names lose one.

### Warnings
- A sale gets a warning if neither register has its song, or if its seller is in neither register and bought nothing. Otherwise it gets none, even if it moves nothing.
- A paid publisher gets one only if its total is above 0.00. A claim of 0% counts as being in a register, and being a sale's seller doesn't.
- Warnings go to standard error, once each, and change no result. The sales' come first, in the order listed, and then the paid file's, in order of publisher.

### Reading files and options
- A mistake in a row is reported with its file and line. Empty rows are skipped, and a column that's needed can't be there twice.
- Spaces of any kind around a cell, even no-break ones, are dropped. Case matters in songs, publishers and spellings, but not in headers, rights or territories. Names that only look alike, such as two encodings of é, are different names.
- The countries are those of ISO 3166-1, and XK for Kosovo. Any other code, such as UK, is refused.
- A share or an amount with too many decimal places is refused, even if they are zeros. So is a register whose shares add up to more than 64 bits can hold, and so are earnings that do, over all their files. The paid file's total has no limit.
- No option but `--earnings` can be given twice. One earnings file can't be given twice, even under two names, such as `jan.csv` and `./jan.csv`.

### Results
- Amounts of 0.00 get no row in payable.csv, held.csv or paid.csv.
- Conflicts are numbered afresh in each run, in order of song and then date.
- payments.csv is in order of publisher, and the third printed line has its totals. An excess on one song comes out of the publisher's others, even if that money is only now held for a conflict.
- adjustments.csv has `song,publisher,payable,paid,credit,debit`, where a shortfall is the credit and an excess is the debit. It and paid.csv are in order of song and then publisher.
- A name that a spreadsheet would run as a formula gets a `'` before it. A name such as `'=Ash` or `'80s` gets a second one.
- An empty `--out` folder is replaced by a new one, which doesn't keep its group. It can't be `.` or a link.
