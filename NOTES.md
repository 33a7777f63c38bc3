# Notes

## Open questions
- **Is the 100% limit for each kind of right?** The spec says "for a territory and date". A song is normally owned in full once for each kind of right, so each kind is totaled apart, and too much of one doesn't hold the earnings of another.
- **Does a sale cover a claim that begins after it?** It may be a stale name, or a song that the seller signed later. It stays with the seller, as recorded. The buyer gets the share that the seller had on the day of the sale, for as long as the register shows it without a break.
- **Can earnings be negative?** The spec doesn't say who bears a refund on a disputed share, so a negative amount is refused.

## Rules that must always hold
1. No publisher is paid more than the smaller of its two recorded shares, once sales have been followed.
2. If either register totals over 100% for a right, a country and a date, all of those earnings are held.
3. Paid and held cents equal the earnings exactly, and no amount is negative.
4. Only what's in doubt is held: a publisher gets all of its agreed share of a song, short of less than a cent.
5. A sale moves shares from the seller to the buyer from its date on. It never creates or loses a share, or touches anyone else's.
6. Every disagreement is described in exactly one conflict, and nothing else is called one.
7. The results are written whole or not at all, and never over other files.
