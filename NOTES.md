# Notes

## Open questions for the owner
- **Do free days start again when crates pass to another customer?** They do here, under the
  receiver's contract. Two customers could therefore avoid rent by passing crates back and forth.
  The office sees every transfer, and can correct one to zero.
- **Should a transfer wait for the receiver to confirm it?** It doesn't here. It counts at once, and
  the receiver can dispute it.
- **May a late count or a settlement reach into days that were already billed?** It may here. An
  issued statement never changes, so the difference goes on each customer's next one. Until then,
  one customer can have been billed for a day that's still to be credited to another.
- **What makes a customer worth a collection trip?** Here it's the replacement value of the
  undisputed crates that they've kept past their free days. Distance isn't known.

## What must always hold
1. No crate appears or vanishes. For each type, the depot, the trucks, the customers and the
   recorded losses add up to what was bought, and none of them ends a day with fewer than zero.
2. No crate earns rent from two customers on the same day.
3. A return counts against my oldest crates, and I pay no rent for my free days.
4. I'm not billed for a disputed quantity until it's settled, and the rest is billed as usual.
5. Nothing is billed twice or dropped: my statements add up to what I owe, and one that was issued
   never changes.
6. No other customer can see my statements or give away my crates, and only the office settles a
   dispute.
