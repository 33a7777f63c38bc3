# Notes

## Open questions
- **Is the 100% limit for each kind of right?** The spec says "for a territory and date". A song is normally owned in full once for each kind of right, so each kind is totaled apart, and too much of one doesn't hold the earnings of another.
- **Does a sale cover a claim that begins after it?** It may be a stale name, or a song that the seller signed later. It stays with the seller, as recorded. The buyer gets the share that the seller had on the day of the sale, for as long as the register shows it without a break.
- **What if a publisher sells and then buys on one day?** Say that Elm sells its catalog to Oak, and on a later row buys Ash's. A register that already shows Elm with Ash's songs from that day has them moved on to Oak, who is paid if both registers do. A chain that's listed backwards stops at Elm, and a swap of two catalogs leaves both with one publisher. These get a warning, and the run goes on. The alternative is to refuse them, which would also refuse a catalog that's sold with one song sold back.
- **Can earnings be negative?** The spec doesn't say who bears a refund on a disputed share, so a negative amount is refused.

## Rules that must always hold
1. No publisher is paid more than the smaller of its two recorded shares, once sales have been followed.
2. If either register totals over 100% for a right, a country and a date, all of those earnings are held.
3. Paid and held cents equal the earnings exactly, and no amount is negative.
4. Only what's in doubt is held: a publisher gets all of its agreed share of a song, short of less than a cent.
5. A sale moves shares from the seller to the buyer from its date on. It never creates or loses a share, or touches anyone else's.
6. Every disagreement is described in exactly one conflict, and nothing else is called one.
7. The results are written whole or not at all, and never over other files.

## Other rules
- A publisher's overlapping claims in one register add up, even if the rows are identical.
- A single share over 100% isn't an input error. It holds the earnings, like any other total over 100%.
- A song that only one register has is in conflict wherever it's claimed.
- The share held for differing shares is the fuller register's total, less the agreed shares.
- A sale moves all of the seller's share, including a claim that starts on the day of the sale. Part of a share can't be sold.
- A sale changes nothing before its date, so a register that backdates the buyer is in conflict for those days.
- Sales happen in order of date, and those on one day in the order listed.
- A seller can't sell to itself, or sell the same thing to two buyers on one day. It may sell a song and then, on a later row, the rest of its catalog.
- A sale gets a warning if neither register has its song, or if its seller is in neither register and bought nothing. So does a purchase of something that its buyer sold on an earlier row of the same day. The run goes on.
- Spaces of any kind around a cell, even no-break ones, are dropped. Case matters in songs and publishers, but not in headers, rights or territories.
- The countries are those of ISO 3166-1, and XK for Kosovo. Any other code, such as UK, is refused.
- A share or an amount with too many decimal places is refused, even if they are zeros, and never rounded. So is a file whose shares or amounts add up to more than 64 bits can hold.
- Fractions of a cent aren't carried from one run to the next, and amounts of 0.00 get no row.
- Conflicts are numbered afresh in each run, in order of song and then date.
- In the results, a name that a spreadsheet would run as a formula gets a `'` before it.
