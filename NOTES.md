# Notes

## Open questions for the owner
None.

## What must always hold
Each holds on any number of copies, even if requests race.
1. No crate appears or vanishes. For each type, the depot, the trucks, the customers and the
   recorded losses add up to what was bought, and none of them ends a day with fewer than zero.
2. No crate earns rent from two customers on the same day.
3. A return counts against my oldest crates, and I pay no rent for my free days.
4. I'm not billed for a disputed quantity until the office settles it, and the rest is billed as usual.
5. Nothing is billed twice or dropped: my statements add up to what I owe, and one that was issued
   never changes. No transfer that I report lands on a day already billed to me.
6. No other customer can see my statements or the notes on my disputes, or learn anything of my terms
   by trying to pass me crates that they don't have.
7. No other customer can give away my crates, and no claim of theirs takes more of mine off rent than
   were ever recorded as passing between us.
8. No one customer or driver can shut me out by sending many requests at once.
9. I'm never credited more for recovered crates than I was charged for losing them, in forfeited
   deposits and unwaived fees, whatever is disputed or corrected.
10. Only the office waives a fee. That lets me off exactly that loss's fee, once, and moves no crates.
11. A count of my crates changes no stock and no bill until the office accepts it. It's then booked
    once, and the books for its day equal it. It's never accepted after a later one, and books no
    difference while it's stale or an open dispute leaves its day's balance in doubt.
12. Whenever the books stop agreeing with my latest accepted count, the office can find it in one list.

## Other rules
These are the ones that neither SPEC.md nor README.md gives. Stock, `/crates`, a count's balance and
the limits on movements and claims go by the recorded quantities. Statements, stays and the collection
list leave out what's disputed.

### Movements
- A day belongs to whoever has the crate when it ends, so the day of arrival is the first free day.
  Within a day, arrivals count before departures. Of its arrivals, recoveries count as oldest, then
  transfers, then drops, and otherwise the first recorded is older.
- A movement, a correction or a settlement that would leave any place short, then or on a later day,
  gets 409 `not_enough_crates`. The office first records or corrects whatever explains the difference.
- A correction or a settlement applies from the movement's own day, between the same two places. Crates
  that this puts back on a truck stay there until they're unloaded or written off. The office corrects
  one movement at a time, so to undo a round trip whose crates were collected, it records a drop that
  covers the gap, and corrects that to zero last.
- A transfer counts at once, and needs no confirmation. If a customer dates one on a day that their own
  statements cover, or before, it gets 409 `already_billed`, ahead of `not_enough_crates` and
  `no_terms`. The receiver's statements play no part.
- Any driver may use any truck. Transfers, disputes and counts aren't limited in number.

### Terms and statements
- Crates keep the terms in force on the day they arrived. A drop or a transfer to a customer who has
  none for that type and day gets 409 `no_terms`, if the giver has the crates. So a customer who has
  crates may learn when another's terms begin.
- Terms sent again for the same start day replace the old, and `loss_fee_cents` is then 0 if it's left
  out. `transfer_free_days` runs from 0 to the same terms' `free_days`. Anything else for either
  gets 400, including null.
- A deposit is charged on arrival. It's refunded at the price paid when the crates are collected or
  passed on, and forfeited when they're written off, which also ends their rent.
- A first statement starts at the customer's first movement. Late entries, corrections, settlements and
  waivers may reach days that were billed. A negative total is a credit, and payments aren't tracked.
  A statement that was issued before fees, waivers or credits existed shows them as 0.
- The collection list ranks customers by the replacement value of their overdue crates, which are
  overdue from their first day of rent. In a tie, whoever has been overdue longest comes first.

### Losses
- A loss's fee is charged on the day of the loss. The office may waive it, even if it's 0. The waived
  amount is the whole fee as it now stands, after any dispute, correction or change of terms, and shows
  on that same day. The deposits stay forfeited, and the movement shows `fee_waived`. Any other
  movement gets 409 `not_customer_loss`, and waiving again gets 409 `already_waived`.
- Through any day, a customer's recoveries of a type can't exceed their own losses of it. A recovery,
  correction or settlement that would break this gets 409 `more_than_lost`, ahead of
  `not_enough_crates`. Crates that are found at the depot refund nothing.
- Recovered crates arrive anew, with that day's terms and a new deposit, but no free days. Their credit
  is on that day, and is never for a later day's loss. A crate whose fee is waived, before the recovery
  or after it, keeps its turn to be credited.

### Counts
- A count's `recorded` follows the books while it's open, and then stays as it was just before it was
  closed. Any open count may be rejected. Counts are listed in the order they were sent. Any driver may
  count at any customer, and so learns their balance.
- Accepting a count records the office's own loss or recovery on the count's day, which may be disputed
  or corrected like any other. If there's no difference, `movement_id` is left out.
- Closing a count again gets 409 `already_closed`. The refusals in README.md come next, in its order,
  and only `later_count` applies to a count that agrees with the books. Last comes any refusal that its
  movement would get, including 400 for over 100,000 crates.
  - `open_dispute` is for anyone's open dispute over a movement of its type, to or from its customer,
    dated on or before its day. Such a dispute contradicts no count.
  - A drop, collection or transfer makes it stale even if that was still being recorded when the count
    was sent, or has since been corrected to 0. Correcting an older one doesn't.
  - A later day's loss or recovery makes it stale whenever that was recorded.

### Disputes
- A customer may dispute any movement to or from them, and can't withdraw or amend that. They can
  dispute it again only if its quantity changes to one that none of their disputes was settled at.
- A drop or a recovery may be disputed in either direction. The receiver of a transfer may only claim
  fewer than are recorded, or gets 409 `more_than_recorded`. For crates that left them, a customer may
  claim at most the recorded quantity plus what they had of that type when that day ended, or gets 409
  `not_enough_crates`. These limits come after the other refusals, also apply to the office, and are
  only checked when a dispute is opened.
- The disputed quantity is the gap between the lowest and highest quantities given. It brings no rent,
  deposit, fee or credit. On a transfer that applies to both customers, and each one's dispute is
  settled separately. A correction closes no dispute.
- Each party to a transfer sees the other's disputes of it even once they're settled. The `customer_id`
  filter means whose dispute it is.

### Requests
- A waiver, an acceptance or a rejection whose body isn't empty or `{}` gets 400, ahead of 404 and
  409, whatever its content type. The routes for tokens ignore their body.
- A driver's or a customer's movements and disputes go one at a time, across all copies and crate types.
  So, separately, do a customer's drafts and `/stays`. Their own may therefore wait, or time out after
  30 s. A customer's transfer also waits while their statement is issued.
- Anyone's backdated movement gives way if others are writing about its type. It pauses for about half
  as long as it will take, and then waits its turn.
