# Notes

## Rules that must always hold
1. A top-up is never more than the legs that the airline changed would have earned, and their
   replacement never earns less than those legs would have.
2. Each leg that I flew is credited once: never twice, and never left out.
3. Bonuses never earn further bonuses.
4. If I flew what I booked, I get exactly the old award.
5. The new award is never less than the old one.
6. Changes that I chose myself earn just what I flew, unless they share a replacement with a forced
   one.
7. One flight never earns in two of my trips, even under two airlines' numbers. Between runs, only
   legs with a balance in the ledger are known to have earned.
8. Once a settlement's lines are appended, each of my trips in the file has exactly its new award in
   the ledger, whatever it had before, unless it waits.
9. Settling the same trips again, through the same date if there was one, then prints nothing.
10. Settling never pays me for a flight that stays paid in another of my trips.
11. A waiting trip's miles in the ledger stay just as they were.
12. No trip pays me for one date and route both as canceled by the airline and as added.
13. Settling never takes back my miles for a listed leg that has no chart.
14. A flight that I flew always covers its own booking, wherever it landed.

## Other rules
- A leg that the airline canceled, and nothing replaced, earns what it would have. The program knows
  nothing of refunds, so leave a refunded leg out of the booking.
- The guarantee is for each change, and not only for the whole trip. A detour on the way out doesn't
  pay for a downgrade on the way home.
- Where the files don't say which flight replaced which, the lining up is a guess. README.md gives
  the known shapes where it goes wrong.
- The guess is made from all the legs between two kept flights. Only if it breaks one of README.md's
  two rules for splits is it made again, between the splits that they call for.
- A booked leg is valued by the chart for its booked date, and a flown leg by the one for its flown
  date. So a forced delay into a worse chart is topped up.
- A journey stops over where its next leg leaves more than two days after the last one left, or
  flies straight back on a later day. Any other pause is a connection.
- A forced upgrade or detour keeps all that it earns.
- A carrier with no chart on that date earns nothing, and the report says "no chart". A cabin at 0%
  earns nothing either, not even the minimum.
- Half a mile rounds up, in the base and in each bonus. The minimum is base miles, so it earns bonuses.
- A member has one status for the whole trip.
- A flight is its date, carrier, number and origin. It can earn in only one of a member's trips,
  whether it was flown, the airline took it away, or a top-up pays for it. The refusal names the
  trip that comes later in the file.
- A top-up counts as paying for every booked leg in its replacement, even when it's capped.
- Within one trip, a route that's repeated on one day, with no return in between, is refused as a
  codeshare that both partners reported. A return is a leg that lands at any airport of the origin's
  city. The booked legs and the flown ones are each checked by themselves.
- Dates are local, so a leg may be dated one day before an earlier one, for the date line.
- Also refused: a leg that lands where it took off, flights that were booked in one order and flown
  in another, two charts for one carrier and date, an unknown airport or JSON name, and the year 0.
- One bad trip refuses the whole file, and no report is printed.
- In the totals, a replacement with several changes counts under the first of: another airline, a
  rerouting, a cabin change.
- In a settlement, every booked leg has a place among the `top-up` entries, even one that's due 0.
- A negative balance that's due 0 is brought up to 0, even if its flight is paid in another trip.
- A trip's name is matched with the ledger's exactly, including its case and spaces.
- In the ledger, a flight number is written as in JSON, so 007 and +7 are refused. Miles are digits
  with an optional sign, and may be of any size.
- Any field of the ledger may be quoted, and the file may start with a byte-order mark. A line of
  spaces isn't empty. Empty lines count toward a line's number.
- The charts and trips are checked before the ledger is read, so their refusals come first.
- Only a trip's legs in the file decide whether it waits. The dates of its ledger entries don't.
- A flight that moves into a waiting trip is taken back from its old trip now, and paid later.
- A flight that would stay paid in a waiting trip refuses the file, since letting both trips wait
  would leave an old trip unpaid without a word. That refusal comes after all the others.
- If `--through` is given twice, only the last one is read, as with `--settle`.
