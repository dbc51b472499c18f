# Reviews

## 2027-01-07, at 6386ab9: no bug found

### What was tried
All of it ran on the built program, with two copies on one Postgres.
- 200 random histories of 150 steps, against a new model written from NOTES.md. They mixed three
  customers' movements, terms, disputes, corrections, counts, waivers and statements. Every refusal,
  statement and draft agreed, as did the rent in `/stays` and the paged collection list.
- 60 races of waivers, count acceptances, a dispute, a correction, a transfer and statements, and 4,000
  drafts read while statements were issued. Nothing was waived or billed twice.
- `kill -9` during 600 drops, then all 600 again with their keys. Exactly 600 were recorded.
- Strangers and the wrong roles, and odd names, dates, numbers, ids and cursors. None got a 500.
- Crates kept from 9,000 different days, and up to 300,000 open disputes for one customer. Writes
  worked at 150,000. At 300,000, which no real customer would have, one drop ran out of CPU time.

### For the owner to decide
Each of these follows the written rules, but could hurt someone. The likeliest come first. Unless it
says otherwise, the terms are 7 free days, 10 cents a day, a deposit of 300 and a loss fee of 400, and
A got ten crates on 1 January 2026.

1. **A count for today can write off crates that came after it.** A driver counts 7, then drops 20,
   and the office accepts the count. That writes off 23, for 9,200 in fees, though 3 were missing. A
   count means the day's end, but today is its default day. Should accepting wait until the day is over?
2. **A waiver can show as given and save nothing.** A loses 3 on 10 January and 3 on the 20th, and 3
   turn up on the 21st. The total through January is 5,910. Once the first loss is waived, the line
   shows 1,200 waived, its credit falls from 2,100 to 900, and the total is still 5,910. Waiving the
   second saves 1,200. This comes from the open question in NOTES.md: the ticket has the other amounts
   stay as before. Should recoveries be credited against unwaived losses first?
3. **Missing crates can still be taken off twice.** A count of 7 is accepted, with a loss of 3. A then
   disputes the drop, and it's settled at 7. The books now say 4, and A owes 2,100 in fees and deposits
   for a loss that never happened, until someone corrects it. It's the same if the office writes off 3
   directly while that dispute is open, since only counts wait. Should either be refused or flagged?
4. **One customer can put past rent on another, unasked.** B has an accepted count of 0 for 31 January
   and a statement through that day. A, not yet billed, reports passing B all ten on 1 January. A's
   January comes to 0, and B's next draft has a correction of 5,400, unless B disputes it.
5. **An open dispute can raise a bill, even if it's someone else's.** A has only 5 crates from B at a
   fee of 0, then 5 dropped on 10 January at a fee of 900, and loses 5 on the 20th. January comes to
   4,350, with no fees. B claims that the transfer was 0, and it comes to 6,150, with 4,500 in fees.
6. **One claim can stop all of a customer's rent.** A has 1,000 crates, passes on 1 and claims that it
   was 1,000. January's rent falls from 239,760 to 0, A leaves the collection list, and counts that
   differ are refused, all until the office settles it.
7. **A waiver ignores its body.** Sending `{"quantity":1}` for a loss of 3 gets 200 and waives all
   three, which can't be undone. Should a body be refused?
8. **Terms sent again without `loss_fee_cents` cancel the fees on past losses,** with no warning.
9. **A lost crate that's found at the depot refunds nothing.** If three of A's are, A still pays 2,100
   for them, and a recovery is then refused unless other crates are lost.
10. **Swapping avoids rent by default.** A and B pass the ten across every six days, and neither pays any
    for January. README.md says how to stop that.
11. **Two limits in README.md are real.** At 2.6 million movements a customer's statement gets 503, though
    at 1.3 million it takes 9 s. Three customers with six waiting writes each held up a fourth's read
    until the lock that they waited for was released.
