# Notes

## Rules that must always hold
1. A replacement never earns less than the legs that the airline changed in it would have, and its
   top-up is never more than that. So changes that I chose myself earn just what I flew, unless they
   share a replacement with a forced one.
2. The new award is never less than the old one, and if I flew what I booked, it's exactly the old one.
3. Bonuses never earn further bonuses.
4. Each leg that I flew is credited once: never twice, and never left out. If I booked that flight,
   it covers that booking, wherever it landed.
5. No trip pays me for one date and route both as canceled by the airline and as added.
6. One flight never earns in two of my trips, even under two airlines' numbers, and settling never
   pays me for one that stays paid in another trip. Between runs, only legs with a balance in the
   ledger are known to have earned.
7. Once a settlement's lines are appended, each of my trips in the file has exactly its new award in
   the ledger, whatever it had before, unless it waits. A waiting trip's miles stay just as they
   were. Settling the same trips again, through the same date if there was one, prints nothing.
8. Settling never takes back my miles for a listed leg that has no chart.

## Other rules
### Awards
- The program knows nothing of refunds, so leave a refunded leg out of the booking.
- The lining up is guessed from all the legs between two flights that landed where they were booked
  to. Only if that guess breaks one of README.md's two rules for splits is it made again, between the
  splits that they call for.
- A journey stops over where its next leg leaves more than two days after the last one left, or
  flies straight back on a later day. Any other pause is a connection.
- In the totals, a replacement with several changes counts under the first of: another airline, a
  rerouting, a cabin change.

### Refusals
- An unknown JSON name is refused, and so is the year 0.
- A top-up counts as paying for every booked leg in its replacement, even when it's capped. If one
  flight would earn in two trips, the refusal names the trip that comes later in the file.
- The charts and trips are checked before the ledger is read, so their refusals come first. A flight
  that would stay paid in a waiting trip is refused last.

### The ledger
- A trip's name is matched with the ledger's exactly, including its case and spaces.
- A flight number is written as in JSON, so 007 and +7 are refused. Miles are digits with an optional
  sign, and may be of any size.
- Any field may be quoted, and the first line may start with a byte-order mark. A line of spaces
  isn't empty. Empty lines count toward a line's number.
- Every booked leg has a place in the order of the `top-up` lines, even one that's due 0.
- A negative balance that's due 0 is brought up to 0, even if its flight is paid in another trip.
- A flight that moves into a waiting trip is taken back from its old trip now, and paid later.
