# Notes

## Open questions for the owner
None.

## What must always hold
1. No crate appears or vanishes. For each type, the depot, the trucks, the customers and the
   recorded losses add up to what was bought, and none of them ends a day with fewer than zero.
2. No crate earns rent from two customers on the same day.
3. A return counts against my oldest crates, and I pay no rent for my free days.
4. I'm not billed for a disputed quantity until it's settled, and the rest is billed as usual.
5. Nothing is billed twice or dropped: my statements add up to what I owe, and one that was issued
   never changes.
6. No other customer can see my statements or give away my crates, and only the office settles a
   dispute.
7. A customer learns nothing of my terms by trying to pass me crates that they don't have.
8. No one customer or driver can shut me out by sending many requests at once, on any number of copies.
9. No transfer that I report lands on a day already billed to me, even if I send it while my
   statement is being issued.
10. No claim that another customer opens takes more of my crates off rent than were ever recorded as
    passing between us.
11. Another customer never reads the notes on my disputes.
12. I'm never credited more for recovered crates than I was charged for losing them, in fees and
    forfeited deposits, whatever is disputed or corrected. A waived fee doesn't count as charged.
13. A count of my crates changes no stock and no bill until the office accepts it.
14. At the moment a count is accepted, the books for its day equal it. It's booked once, even if
    requests race.
15. I'm let off exactly the fee of the loss that was waived, once, even if requests race.
16. Only the office waives a fee, and a waiver moves no crates.
17. No count writes off or recovers my crates while an open dispute leaves that day's balance in doubt.
18. No count that differs from the books is accepted once it's stale, or once a later one was
    accepted, even if requests race.
19. Whenever the books stop agreeing with my latest accepted count, the office can find it in one list.

## Other rules
- A day belongs to whoever has the crate when it ends. The day of arrival is the first free day, and
  the day of leaving isn't charged. Within a day, arrivals count before departures. Of its arrivals,
  recoveries count as oldest, then transfers, then drops, and otherwise the first recorded is older.
- Crates that arrive by transfer begin their free days again, and get the receiver's
  `transfer_free_days`. That runs from 0 to the same terms' `free_days`, which it equals if it's left
  out. Anything else gets 400, including null.
- Crates keep the terms in force on the day they arrived. A drop or a transfer to a customer who has
  no terms for that type and day is refused, as `no_terms` if the giver has the crates, and otherwise
  as `not_enough_crates`. Terms sent again for the same start day replace the old.
- A deposit is charged on arrival. It's refunded at the price paid when the crates are collected or
  passed on, and forfeited when they're written off, which also ends their rent. Crates that are
  found at the depot refund nothing.
- A loss fee is charged on exactly the crates whose deposits are forfeited, on the day of the loss,
  at the terms they arrived under. `loss_fee_cents` is 0 if it's left out, even where the terms replace
  ones that had a fee. Null gets 400.
- The office may waive the fee of a loss at a customer, even a fee of 0, and can't undo that. Any other
  movement gets 409 `not_customer_loss`, and waiving again gets 409 `already_waived`. Every movement
  shows `fee_waived`.
- A waived fee stays in `loss_fees_cents`, and is also in `waived_cents`, on the day of the loss. That's
  the loss's whole fee as it now stands, after any dispute, correction or change of terms. The crates
  stay lost, and their deposits forfeited. Statements from before waivers show 0.
- A recovery takes crates from the losses to a customer. Through any day, by the recorded counts, a
  customer's recoveries of a type can't exceed their own losses of it. A recovery, correction or
  settlement that would break this gets 409 `more_than_lost`, ahead of `not_enough_crates`.
- Recovered crates arrive anew, with that day's terms and a new deposit, but no free days. Each earns,
  on its day, a credit of the fee and deposit of the earliest lost crate of that type not yet
  credited, waived or not, among those that the customer has forfeited by that day's end. If there's
  none, it earns no credit, even from a later loss. If that crate's fee is waived, before the recovery
  or after it, the credit is only its deposit.
- A count of a customer's crates says what was there when its day ended. Its `recorded` is their
  balance then, by the recorded counts. That follows the books while it's open, and then stays as it
  was just before the office accepted or rejected it. Counts are listed in the order they were sent,
  and aren't limited in number. Any driver may count at any customer, and so learns their balance.
- Accepting a count records the difference on the count's day, as the office's own loss or recovery,
  which `movement_id` names. That field is left out if there's none. The movement may be disputed or
  corrected like any other, and later entries don't change it.
- Every count shows `contradicted`. It's true only for a customer's latest accepted count of a type,
  while their balance for its day, by the recorded counts, differs from it. The entry that does that is
  taken as usual. An open dispute contradicts nothing.
- Of two counts, the later is the one of the later day, or for one day, the one that was sent later.
- Closing a count again gets 409 `already_closed`. Otherwise, accepting gets 409 `later_count` if a
  later one was accepted for that customer and type, even if this one agrees with the books. Then come
  409 `open_dispute`, 409 `stale_count`, and any refusal that its movement would get, including 400 for
  over 100,000 crates. A refused count stays open.
- A count gets `open_dispute` if it differs from the books while anyone has an open dispute over a
  movement of its type, to or from its customer, dated on or before its day. One that agrees with the
  books may be accepted, and any may be rejected.
- A count that differs from the books gets `stale_count` if a drop, collection or transfer of its type,
  to or from its customer and dated on its day, has been recorded since it was sent. That includes one
  that was still being recorded then, and one since corrected to 0. A correction isn't a new movement.
- A count also gets `stale_count` if it would record a loss while its customer has a loss of that type,
  of more than 0, on a later day, whenever that was recorded. So does one that would record a recovery
  while they have such a recovery.
- The office's waiver, acceptance or rejection gets 400, ahead of 404 and 409, unless its body is absent,
  empty or `{}`, whatever its content type. The routes for tokens ignore their body.
- A movement or a count may be dated from 2000 through today. A movement that would leave any place
  short, then or on a later day, gets 409, and so does such a correction or settlement. The office
  first records or corrects whatever explains the difference.
- A transfer counts at once, and needs no confirmation. Transfers and disputes aren't limited in
  number. A customer who has crates may learn from `no_terms` that another has none yet, and so when
  they begin.
- Drivers' and the office's late entries, corrections, settlements and waivers may reach days that were
  billed. The difference goes on each customer's next statement.
- A transfer that a customer dates on or before the last day of their own latest statement gets 409
  `already_billed`, ahead of `not_enough_crates` and `no_terms`. The receiver's statements play no
  part, and the office may record it. A customer's transfer waits while their statement is issued.
- Any driver may use any truck. Only the office records purchases, losses and finds.
- A movement is never deleted, and only its count changes. A correction or a settlement applies from
  the movement's own day, between the same two places. Crates that this puts back on a truck stay
  there until they're unloaded or written off. The office corrects one movement at a time, so to undo
  a round trip whose crates were collected, it records a drop that covers the gap, and corrects that
  to zero last.
- A customer may dispute any movement to or from them, and can't withdraw or amend that. They can
  dispute it again only if its count changes to one that none of their disputes was settled at.
- A drop or a recovery may be disputed in either direction. The receiver of a transfer may only claim
  fewer than are recorded, or gets 409 `more_than_recorded`. For crates that left them, a customer may
  claim at most the recorded count plus what they had of that type when that day ended, by the recorded
  counts, or gets 409 `not_enough_crates`. These limits come after the other refusals, and also apply to
  the office. They're only checked when a dispute is opened, and not on a settlement or a correction.
- The disputed quantity is the gap between the lowest and highest counts given. It brings no rent, fee
  or credit, and no deposit on it is charged, refunded or forfeited. On a transfer that applies to both
  customers, and each one's dispute is settled separately. A correction closes no dispute.
- Each party to a transfer finds the other's disputes of it in `GET /disputes`, open or settled,
  without `note` and `settlement_note`. The `customer_id` filter means whose dispute it is.
- Stock and `/crates` show the recorded counts. Statements, stays and the collection list leave out
  what's disputed.
- A first statement starts at the customer's first movement, and each later one on the day after the
  last. A negative total is a credit. Payments aren't tracked.
- The collection list ranks customers by the replacement value of their overdue crates, which are
  overdue from their first day of rent. In a tie, whoever has been overdue longest comes first.
- A movement or a count has at most 100,000 crates, a price or a fee at most 1,000,000 cents, and
  terms at most 3,650 free days.
- A driver, or a customer with all their accounts, may have six requests open on each copy of the
  server. Any more get 429 and change nothing.
- Their movements and disputes go one at a time, across all copies and crate types. So, separately, do
  a customer's drafts and `/stays`. Their own may therefore wait, or time out after 30 s. The office's
  aren't held back like that.
- Anyone's backdated movement gives way if others are writing about its type. It pauses for about half
  as long as it will take, which is half a second for 27 years of daily entries, and then waits its turn.
- `ADMIN_TOKEN` can only be revoked by changing that setting.
