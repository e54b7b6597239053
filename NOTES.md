# Notes

## Open questions
- **Does a leg that the airline canceled, and nothing replaced, still earn?** The spec says that a
  forced change never earns less than the booking, so it does. A refunded leg shouldn't, but the
  program knows nothing of refunds: leave such a leg out of the booking.
- **What if one replacement covers a leg that the airline changed and one that the passenger
  changed?** Its flights can't be shared out between the two, so all of it counts as forced.
  Otherwise the passenger's own flights could use up what the airline owes.
- **Is the guarantee for each change, or for the trip as a whole?** For each change, which gives
  both. A detour on the way out doesn't pay for a downgrade on the way home.

## Rules that must always hold
1. A change that the airline forced on me never earns less than my booking would have.
2. Each leg that I flew is credited once: never twice, and never left out.
3. Bonuses never earn further bonuses.
4. If I flew what I booked, I get exactly the old award.
5. The new award is never less than the old one.
6. Changes that I chose myself earn just what I flew.
