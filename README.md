# Crates Out With Customers

An HTTP service on Postgres that tracks interchangeable returnable crates. It matches returns to the
oldest drops, charges rent after each contract's free days, refunds deposits, and leaves disputed
crates off the bill until the office settles them. It takes counts of customers' crates, bills the
missing ones unless the office waives their fee, and credits those that turn up. NOTES.md has the
finer rules.

## Running it

`stet build` writes tmp/main. It needs Postgres 14 or later, and creates its own tables. Any number
of copies can share a database.

    export ADMIN_TOKEN=$(openssl rand -hex 16)
    DATABASE_URL=postgres://… tmp/main     # or, on a development database:
    kit/bin/with-database tmp/main

It listens on `HOST` and `PORT` (127.0.0.1:8080), and answers to the names in `HOSTS`. Days begin
and end in `TIME_ZONE`, such as Europe/Berlin (UTC by default). `ADMIN_TOKEN` signs in as the office.

The first start on a database that has no `day_end` table yet reads every movement, which takes about
6 seconds for a million and holds up writes. With that many, stop the older build first.
A build from before loss fees and recoveries can't bill them, so stop those before you use either.
One from before waivers ignores them, and gets 500 if it accepts a count that should wait for a dispute.
One from before stale counts gets 500 if it accepts one, or one whose recount was accepted, and lets a
driver hold up the other copies' writes.

    api() { curl -s "127.0.0.1:8080$1" -H "Authorization: Bearer $ADMIN_TOKEN" \
      ${2:+-H} ${2:+content-type:application/json} ${2:+-d} ${2:+"$2"}; echo; }
    api /crate-types '{"name":"Bread tray","value_cents":600}'
    api /trucks '{"name":"Van"}'          # id 3, since the depot is place 1 and the losses are 2
    api /customers '{"name":"Cafe"}'      # id 4
    api /customers/4/terms '{"crate_type_id":1,"starts_on":"2026-01-01","free_days":7,"daily_rent_cents":10,"deposit_cents":300}'
    api /depot/purchases '{"crate_type_id":1,"quantity":100,"day":"2026-01-01"}'
    api /trucks/3/loads '{"crate_type_id":1,"quantity":40,"day":"2026-01-01"}'
    api /customers/4/drops '{"truck_id":3,"crate_type_id":1,"quantity":10,"day":"2026-01-01"}'
    api /customers/4/disputes '{"movement_id":3,"quantity":7}'
    api /customers/4/statements '{"through":"2026-01-31"}'   # 7 crates: 1680 rent, 2100 deposits
    api /disputes/1/settlement '{"quantity":9}'
    api /customers/4/next-statement                          # has a correction of 1080
    api /collection-list

## Routes

Bodies are JSON, and money is in cents. *Crates* means `crate_type_id`, `quantity` and an optional
`day`, which defaults to today. The office may call every route, and the last column says who else
may. A customer only reaches their own records. Lists take `limit` and `after`, and return `items`
and `next`. Send an `Idempotency-Key` header to make a write safe to retry.

| Route | Takes | Also for |
|-|-|-|
| `GET`, `POST /accounts` | `name`, `role` (office, driver or customer), a customer's `customer_id` | |
| `POST`, `DELETE /accounts/:id/token` | Nothing. Replaces or revokes the bearer token | |
| `GET`, `POST /crate-types` | `name`, `value_cents` (the cost to replace one) | Everyone reads |
| `GET`, `POST /trucks`, `/customers` | `name` | Drivers read |
| `GET`, `POST /customers/:id/terms` | `crate_type_id`, `starts_on`, `free_days`, `daily_rent_cents`, `deposit_cents`, optional `transfer_free_days` and `loss_fee_cents` | Customer reads |
| `POST /depot/purchases`, `/depot/finds` | Crates | |
| `POST /depot/losses`, `/trucks/:id/losses`, `/customers/:id/losses` | Crates | |
| `POST /trucks/:id/loads`, `/trucks/:id/unloads` | Crates | Drivers |
| `POST /customers/:id/drops`, `/customers/:id/collections` | Crates, `truck_id` | Drivers |
| `POST /customers/:id/transfers` | Crates, `to_customer_id` | Customer |
| `POST /customers/:id/recoveries` | Crates that the customer lost, and that have turned up | Drivers |
| `POST /customers/:id/counts` | Crates that were there when the day ended, which may be 0 | Drivers, customer |
| `GET /counts` | `?status=open&customer_id=&contradicted=true`. Each has the books' balance as `recorded`, and `contradicted` | Its customer, its driver |
| `POST /counts/:id/acceptance`, `/counts/:id/rejection` | No body, or `{}`. Accepting records the difference as a loss or a recovery (see Counts) | |
| `GET /movements`, `/movements/:id` | `?place_id=&crate_type_id=` | Its customers, its driver |
| `GET`, `POST /movements/:id/corrections` | `quantity`, optional `note` | They read |
| `POST /movements/:id/waiver` | No body, or `{}`. Waives the whole fee of a loss at a customer, for good | |
| `POST /customers/:id/disputes` | `movement_id`, `quantity`, optional `note` | Customer |
| `GET /disputes` | `?status=open&customer_id=` | Customer, who also sees the other party's to a transfer, without notes |
| `POST /disputes/:id/settlement` | `quantity`, optional `note` | |
| `GET /stock` | Each type at the depot, on trucks, with customers and lost | |
| `GET /trucks/:id/crates` | | Drivers |
| `GET /customers/:id/crates` | | Customer |
| `GET /customers/:id/stays` | `?from=&through=`. Each return's match and its rent, on one page | Customer |
| `GET /customers/:id/next-statement` | `?through=`. A draft, which saves nothing | Customer |
| `GET`, `POST /customers/:id/statements` | `through`, a day that has ended | Customer reads |
| `GET /customers/:id/statements/:id` | | Customer |
| `GET /collection-list` | | |
| `GET /healthz` | | Anyone |

`transfer_free_days` is the free days of crates that another customer passes on, and is `free_days`
unless you set it. Two customers can avoid rent by swapping crates before those days run out.
**Setting it to 0 in both customers' terms stops such swapping.**

A statement's line adds `loss_fees_cents` to its total, and subtracts `waived_cents` and
`recovered_cents`. A crate's fee is that of the terms it arrived under, so new terms put none on crates
that are already out. Sending their old terms again with a fee does, and also bills their past losses.
If a crate whose fee was waived turns up, it's credited only its deposit.

## Counts

**A count describes the end of its day.** Movements have a day and no time, so the service can't tell
whether a count was taken before or after that day's drops, collections and transfers. It takes all
that were recorded before the count was sent as having come before it. So count after the day's last
movement, and send the count once that's recorded.

| If accepting gets | It's because | The office |
|-|-|-|
| `later_count` | A count of a later day has been accepted, or one sent later for the same day | Rejects it |
| `open_dispute` | That day's balance is in dispute | Settles the dispute, and accepts it again |
| `stale_count` | A drop, collection or transfer has been recorded for its day since it was sent | Rejects it, and has a new count sent for what was there when the day ended |
| `stale_count` | It would record a loss and a later day has one, or the same for a recovery | Rejects it if the later entry has dealt with those crates. To book them on the count's day instead, corrects that entry to 0 and accepts the count again |

A refused count stays open. One that agrees with the books is never stale.

A late entry, a correction or a settlement is still taken after a count was accepted, and can take the
same crates off twice. The customer's latest accepted count of that type then shows `contradicted`, for
as long as the books for its day differ from it. **Nothing is put right by itself, so look at
`GET /counts?contradicted=true` before issuing statements.** If the new entry explains the count's loss
or recovery, correct that movement, which `movement_id` names. If the entry is wrong, correct it. Or
accept a new count, which books the difference on its own day and leaves the earlier charges as they are.

## How large it can get

These times are from a machine with four cores.
- A statement, a draft and `/stays` read all of the customer's movements. That takes about 2 s for
  324,000, and 7 s and 600 MB for 1.3 million. At 2.6 million a statement can't be issued.
- Writes about one crate type take turns. One takes 5 to 60 ms, even for a customer with 324,000
  movements, or with crates from 15,000 drops.
- A write takes longer the further back it's dated, and the more open disputes the customer has:
  0.3 s with 40,000 of them. Accepting a count also looks through everyone's open disputes, and with
  that many it takes 1 s for a customer with 1.3 million movements.
- A load that's dated back over 9,800 days of entries takes 1 s. While one driver floods one, two or six
  copies with those, 30 others' drops take under 1 s, and 1.7 s at worst. While a customer with 333,000
  movements floods them with drafts, drops take 0.02 s, and about 1 s at worst. slow/floods.py checks both.
- The list of contradicted counts takes 0.1 s for 4,000 customers with 1.2 million accepted counts, as
  slow/many_counts.py checks.
- A waiver takes 10 ms however old its loss is, and doesn't take turns with other writes.
- A recovery, or a correction that returns lost crates, adds up that place's losses and recoveries,
  which takes 80 ms for 324,000. slow/many_losses.py checks that.
- A customer's list of disputes looks for their transfers, which takes 80 ms among 324,000 movements.

The gate doesn't run the scripts in slow/. Run one like this:
`DATA=$(mktemp -d) PORT=8090 PROGRAM=tmp/main kit/bin/with-database slow/floods.py`.

## How sure it is

The proofs start from a customer's history: their movements in order, each with its terms, free days,
open disputes and any waiver. Reading that from the database is only tested. So is reading what was
billed before, choosing a statement's days, and saving or sending the answer.

**Proved,** for any history of one customer and one crate type:
- The oldest crates leave first. Each keeps the day and terms that it arrived with, and only counts as
  lost or waived if the movement that took it was.
- An undisputed crate earns rent on exactly the days after its free days and before the day it leaves.
- A loss fee is charged on exactly the crates whose deposits are forfeited. A statement's line waives
  exactly the fees of the waived losses in its days, and never more than the fees that it charges.
- An undisputed recovered crate is credited for the earliest forfeited one that hasn't been credited
  yet: its deposit, and its fee unless that was waived. If there's none by that day's end, it gets nothing.
- Through any day, these credits come to no more than the forfeited deposits and unwaived fees.
- Each amount on a statement's line is what these crates give for its days, at their own terms. With
  what was billed before, its total comes to all that's owed through its last day.

**Proved,** for the same histories, while disputes are open:
- No day's rent is more than it will be once they're settled, anywhere between the parties' counts.
  This is only about rent. A dispute can change which crates count as having left, and so the price
  of a refund or a loss fee. **The total can be higher while a dispute is open than after it.**
- The crates counted as held fall short of the settled number by no more than are in dispute.
- The other party's claim about a transfer lowers the crates counted as held by no more than the highest
  count recorded for it. This assumes that a receiver claims no more than is recorded, which the
  database checks when a dispute is opened.
- An arrival is charged deposits on exactly the lowest count given for it. A departure refunds or
  forfeits them on its lowest count too. It may be fewer if, by the lowest counts, more crates have at
  some point left than came.

**Proved, for all customers at once:** no crate earns rent from two customers on one day, whatever is in
dispute. That is, the crates that earn rent and those at the depot, on trucks or lost are together no
more than had been bought. This assumes that no customer ends a day short, which the database checks.

All of these are about the books as they stand. After a late entry, a dispute, a correction, a waiver
or a change of terms, a statement that was already issued stands until the next one corrects it.
And they're about requests that succeed: one fails if an amount is too large for 64 bits, or if a
history is read out of order.

A customer can't learn whether another has terms by passing on crates that they don't have. It's proved
that the giver's crates are checked before the receiver's terms. The checks themselves are only tested.

**Checked by the database on every write,** whichever route or program makes it:
- Each type's counts add up to the crates owned, each place's count is what its movements add up to,
  and no place ends any day with fewer than zero. That relies on a trigger, which keeps each day's
  closing count in the table `day_end`. Nothing else may write to that table.
- A movement is never deleted, and its kind, type, day and places never change.
- Each drop, transfer and recovery has terms, which can't be deleted or given another start.
- A statement begins on the day after the customer's last, and its total is that of its lines. It and
  its lines can't be edited or deleted, and no line can be added later.
- Only the office records a transfer on a day that the giver's issued statements cover.
- `transfer_free_days` is from 0 to the same terms' `free_days`.
- A dispute begins open, for a party to the movement, and its count can't be amended. It's settled
  once, by an office account, at the count that the movement then has. A transfer's receiver can't
  open one for more than is recorded.
- A count begins open, and can't be amended or deleted. It's closed once, by an office account, and is
  only accepted if the books for its day then equal it. It books no difference while there's an open
  dispute over a movement of its type, to or from its customer, on or before its day.
- A count isn't accepted after a later one, and books no difference once it's stale.
- A waiver is by an office account, for a loss at a customer. A loss has at most one, which can't be
  changed or deleted.

**Only tested:**
- The SQL, including reading a history, finding the terms in force for an arrival, and reading the
  earlier total; saving and showing a statement; `/stays`; and the collection list. A model that
  follows each crate is compared with every amount on every statement, and with every place's counts,
  over two crate types, two trucks and changing terms.
- Which free days an arrival gets, and the order of a day's recoveries, transfers and drops, and that
  only a recovery earns a credit, by that model.
  Drawn transfers test that with `transfer_free_days` 0, passing crates around lowers no rent.
- The limit on a claim about crates that left, and which disputes a customer sees, by that model.
- That recoveries stay within the customer's own losses, by that model.
- What a count shows as `recorded`, which movement or refusal accepting it gives, and that an open or
  rejected one changes no stock and no bill, by that model.
- Which counts are contradicted, by that model after every step.
- That honest counts never bill more crates than really went missing, over drawn days of movements,
  write-offs and acceptances that are each recorded as they happen.
- That a waiver, an acceptance or a rejection changes nothing unless its body is empty or `{}`.
- That a waiver moves no crates, and that a history marks just the losses that were waived, by that
  model.
- That a count which is accepted while a dispute is being opened either comes first or is refused. So
  does one that's accepted while a drop is being recorded for its day.
- That a transfer which is sent while its giver's statement is being issued is on it or is refused.
- The lots behind the collection list. Writes work them out without the proved matching, so generated
  histories compare the two.
- Who may do what, by trying each route as each kind of caller.
- That replies to a customer don't depend on another's prices, counts, disputes, notes, waivers or bills,
  or on when their terms begin if the caller has no crates to pass on. The exception is a dispute over a
  transfer between the two, which both see, though not each other's notes. Timing isn't tested. Ids
  come from counters, so they show how many records there are, and a transfer shows whether an id is a
  customer's. NOTES.md says what a customer who has crates can learn.
- Races and retries, in simulation and with two real servers.
- That one customer or driver can't take all of a server's connections to the database. Three of them
  together can, and so can the office.
- That a write waits for just one of any driver's or customer's, on two real servers, and that a
  customer's requests read their history one at a time. Several senders each add one to the wait, and
  the office isn't limited.
