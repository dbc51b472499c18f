# Reviews

## 2027-01-07, at 6386ab9: no bug found

### What was tried
All of it ran on the built program, with two copies on one Postgres.
- 200 random histories of 150 steps, against a new model written from NOTES.md. They mixed three
  customers' movements, terms, disputes, corrections, counts, waivers and statements. Every refusal,
  statement and draft agreed, as did the rent in `/stays` and the paged collection list.
- 60 races of waivers, count acceptances, a dispute, a correction, a transfer and statements, and 4,000
  drafts read while statements were issued. Nothing was waived or billed twice.
- `kill -9` during 600 drops, then all 600 again with their keys. Exactly 600 were recorded.
- Strangers and the wrong roles, and odd names, dates, numbers, ids and cursors. None got a 500.
- Crates kept from 9,000 different days, and up to 300,000 open disputes for one customer. Writes
  worked at 150,000. At 300,000, which no real customer would have, one drop ran out of CPU time.

### For the owner to decide
Each of these follows the written rules, but could hurt someone. The likeliest come first. Unless it
says otherwise, the terms are 7 free days, 10 cents a day, a deposit of 300 and a loss fee of 400, and
A got ten crates on 1 January 2026.

1. **A count for today can write off crates that came after it.** A driver counts 7, then drops 20,
   and the office accepts the count. That writes off 23, for 9,200 in fees, though 3 were missing. A
   count means the day's end, but today is its default day. Should accepting wait until the day is over?
2. **A waiver can show as given and save nothing.** A loses 3 on 10 January and 3 on the 20th, and 3
   turn up on the 21st. The total through January is 5,910. Once the first loss is waived, the line
   shows 1,200 waived, its credit falls from 2,100 to 900, and the total is still 5,910. Waiving the
   second saves 1,200. This comes from the open question in NOTES.md: the ticket has the other amounts
   stay as before. Should recoveries be credited against unwaived losses first?
3. **Missing crates can still be taken off twice.** A count of 7 is accepted, with a loss of 3. A then
   disputes the drop, and it's settled at 7. The books now say 4, and A owes 2,100 in fees and deposits
   for a loss that never happened, until someone corrects it. It's the same if the office writes off 3
   directly while that dispute is open, since only counts wait. Should either be refused or flagged?
4. **One customer can put past rent on another, unasked.** B has an accepted count of 0 for 31 January
   and a statement through that day. A, not yet billed, reports passing B all ten on 1 January. A's
   January comes to 0, and B's next draft has a correction of 5,400, unless B disputes it.
5. **An open dispute can raise a bill, even if it's someone else's.** A has only 5 crates from B at a
   fee of 0, then 5 dropped on 10 January at a fee of 900, and loses 5 on the 20th. January comes to
   4,350, with no fees. B claims that the transfer was 0, and it comes to 6,150, with 4,500 in fees.
6. **One claim can stop all of a customer's rent.** A has 1,000 crates, passes on 1 and claims that it
   was 1,000. January's rent falls from 239,760 to 0, A leaves the collection list, and counts that
   differ are refused, all until the office settles it.
7. **A waiver ignores its body.** Sending `{"quantity":1}` for a loss of 3 gets 200 and waives all
   three, which can't be undone. Should a body be refused?
8. **Terms sent again without `loss_fee_cents` cancel the fees on past losses,** with no warning.
9. **A lost crate that's found at the depot refunds nothing.** If three of A's are, A still pays 2,100
   for them, and a recovery is then refused unless other crates are lost.
10. **Swapping avoids rent by default.** A and B pass the ten across every six days, and neither pays any
    for January. README.md says how to stop that.
11. **Two limits in README.md are real.** At 2.6 million movements a customer's statement gets 503, though
    at 1.3 million it takes 9 s. Three customers with six waiting writes each held up a fourth's read
    until the lock that they waited for was released.

## 2027-01-07, at 346eb58: one bug, in rule 8
This looked where the review above didn't. It found no wrong amount and no lost data.

### Bug: one driver can hold up everyone's writes until they time out
**Input.** All of it goes through the API, on a new database.
1. The office buys 100,000 crates dated 2000-01-01, and loads 10,000 on a second truck that day. A
   customer has terms from then.
2. One driver loads 1 crate on the first truck for each of the last 9,800 days. That takes 70 s.
3. That driver keeps six requests open on each copy of the server, so none gets 429. Each is
   `POST /trucks/3/loads` with `{"crate_type_id":1,"quantity":1,"day":"2000-01-01"}`.
4. Meanwhile 30 other drivers each drop one crate from the second truck, dated today, and pause 5 s
   between drops.

**The right answer.** Their drops get 201 without a long wait. Rule 8 in NOTES.md says that no one
driver can shut others out by sending many requests at once, and README.md allows any number of copies.
It does say that backdated writes are slower, and that writes take turns, but not that rule 8 gives way.

**What it did,** for as long as that driver kept sending:

| Copies | The others' drops, median | Worst | A customer's read, worst |
|-|-|-|-|
| 2 or 6, without step 3 | 0.02 s | 0.05 s | 0.005 s |
| 1 | 5.5 s | 9 s | 5.7 s |
| 2 | 14 s | 25 s | 6.5 s |
| 4 | 27 s | 29 s | 13 s |
| 6 | 29.6 s | 3 of 84 got 503 after 30 s | 0.02 s |

Only six copies gave the others a 503. It takes a driver who means harm or a device that's stuck in a
loop, and books that go back years. It doesn't need step 2, though. With six years of weekly visits to
4,000 customers and four copies, one driver's drops dated 2020-01-01 made another's take 11 s.

### What else was tried
- 2.4 million movements over 4,000 customers and 40 trucks, with disputes, counts and waivers. Most
  requests took under 40 ms, and none took over a second, even a drop dated six years back.
- One customer sending many drafts and `/stays`, hanging up on them, or never reading the replies. With
  324,000 movements, others waited 2.4 s at most. With 1.3 million, 1 of another's 330 drops got 503.
- Upgrades from the builds at 88e3a12 and e186a21, then both builds writing at once, and a dump and
  restore. Statements, drafts, stock and the collection list stayed the same.
- Database connections cut at random, during 120 runs from a drop to a waiver and two statements, each
  step retried with its key. After 569 replies of 503, every customer's totals were right.
- Keys repeated, shared between accounts and reused; misspelled and doubled fields; a statement of 400
  crate types; lists read three at a time; and three time zones, one of them still on yesterday.

### For the owner to decide
These go on from the list above, with the same terms and the same ten crates. The likeliest come first.

12. **A late entry takes counted crates off twice, with no dispute involved.** A count of 7 for
    20 January is accepted. A driver then enters the collection of 3 on the 15th that explains it. The
    books say 4, and January comes to 4,830 instead of 3,990. Likewise, if the office wrote the 3 off on
    the 25th, accepting that count writes off 3 more, for 2,400 in fees. Should either be flagged?
13. **A mistaken count can be accepted after its recount.** Counts of 7 and then 10 are sent for one day,
    and the 10 is accepted. Accepting the 7 still gets 200, and charges 1,200 in fees. `later_count`
    only looks at later days. Should it also cover a count of the same day that was sent later?
14. **A retry is only safe for a day,** which README.md doesn't say. With its stored key aged by 25 hours,
    a repeated drop of 10 was recorded again. A driver's device that's offline for a weekend could do that.
15. **A dispute has no deadline, and is credited before it's settled.** A is billed 35,700 through
    November, and then claims that January's drop was 0. December's statement is -35,700.
16. **The order of typing can decide a fee.** A's first ten have a fee of 0, and ten more on 10 January a
    fee of 900. On the 20th ten are lost and ten collected. The fees are 0 if the loss is entered first,
    and 9,000 if the collection is.
17. **A driver alone can cancel a loss's charges.** After a loss of 3, any driver's recovery of 3 credits
    A with 2,100 at once. The same surplus, sent as a count, would wait for the office.
