# Crates Out With Customers

This is an HTTP service for a distributor who delivers in returnable crates that have no serial
numbers. Drivers record how many they drop off and collect. The service matches each return to the
oldest drop, and bills the customer for deposits, for rent after their free days, and for lost crates.
A customer can pass crates to another, or dispute a quantity, which then stays off the bill until the
office settles it. The office issues the statements, and sees which customers are most worth a
collection trip.

## From a drop to a statement

You need `stet`, Postgres 14 or later, `curl` and `openssl`. Run all of this in one shell, from the
project's folder. It starts the server in the background on a new database, and stops it at the end.

```sh
stet build
export ADMIN_TOKEN=$(openssl rand -hex 16)    # This signs in as the office.
DATABASE_URL= DATA=$(mktemp -d) kit/bin/with-database tmp/main >tmp/server.log 2>&1 &
curl -s -o /dev/null --retry 60 --retry-delay 1 --retry-connrefused 127.0.0.1:8080/healthz
post() { curl -s -w '\n' "127.0.0.1:8080$1" -H "Authorization: Bearer $ADMIN_TOKEN" \
  -H 'Content-Type: application/json' -d "$2"; }

post /crate-types '{"name":"Bread tray","value_cents":600}'
post /trucks '{"name":"Van"}'        # Its id is 3, since the depot is 1 and the losses are 2.
post /customers '{"name":"Cafe"}'    # Its id is 4.
post /customers/4/terms '{"crate_type_id":1,"starts_on":"2026-01-01","free_days":7,"daily_rent_cents":10,"deposit_cents":300}'
post /depot/purchases '{"crate_type_id":1,"quantity":100,"day":"2026-01-01"}'
post /trucks/3/loads '{"crate_type_id":1,"quantity":40,"day":"2026-01-01"}'

post /customers/4/drops '{"truck_id":3,"crate_type_id":1,"quantity":10,"day":"2026-01-01"}'
post /customers/4/collections '{"truck_id":3,"crate_type_id":1,"quantity":4,"day":"2026-01-15"}'
post /customers/4/statements '{"through":"2026-01-31"}'
kill $!
```

The last reply is the cafe's statement, whose `total_cents` is 3520. Rent begins on 8 January, so the
four collected trays pay for 7 days and the other six for 24, which comes to 1720. The ten deposits
add 3000, and the four refunds take off 1200.

## What is proved, and what is only tested

**The arithmetic of a bill is proved.** The proofs start from one customer's history of one crate type,
which is their movements in order, each with its terms, free days, open disputes and any waiver.
- The oldest crates leave first. Each keeps the day and terms that it arrived with, and only counts as
  lost or waived if the movement that took it was.
- An undisputed crate earns rent on exactly the days after its free days and before the day it leaves.
- A loss fee is charged on exactly the crates whose deposits are forfeited. A statement's line waives
  exactly the fees of the waived losses in its days, and never more than the fees that it charges.
- An undisputed recovered crate is credited for the earliest forfeited one that hasn't been credited
  yet, if there is one by that day's end. It gets that one's deposit, and its fee unless that was
  waived. Through any day, these credits come to no more than the forfeited deposits and unwaived fees.
- Each amount on a statement's line is what these crates give for its days. With what was billed
  before, its total comes to all that's owed through its last day.
- No crate earns rent from two customers on one day, whatever is in dispute. This assumes that no
  customer ends a day short, which the database checks.

**What an open dispute does to a bill is proved too.**
- No day's rent is more than it will be after a settlement anywhere between the parties' quantities.
  The total can still be higher, since a dispute can change which crates are refunded or charged a fee.
- The crates counted as held fall short of the settled number by no more than are in dispute. The other
  party's claim about a transfer lowers them by no more than the most that was ever recorded for it.
  This assumes that a receiver claims no more than is recorded, which the database checks.
- Deposits are charged on exactly the lowest quantity given for an arrival. They're refunded or
  forfeited on the lowest given for a departure, or on fewer if by those numbers more left than came.

It's also proved that a giver's crates are checked before the receiver's terms, so that passing on
crates that you don't have tells you nothing of those terms. The checks themselves are only tested.

The proofs are about the books as they stand, so an issued statement can be out of date until the next
one corrects it. They don't cover a request that fails, as one does if an amount is too large for 64
bits or a history is read out of order.

**The database checks these on every write,** whichever route or program makes it.
- Each type's stock adds up to the crates owned, each place's is what its movements add up to, and no
  place ends a day with fewer than zero. This relies on the table `day_end`, which only its trigger
  may write to.
- A movement is never deleted, and only its quantity changes. Each arrival at a customer has terms.
- A statement begins on the day after the last one, adds up to its lines and never changes. Only the
  office records a transfer on a day that the giver was billed for.
- Only a party to a movement disputes it. Only the office settles a dispute, closes a count or waives a
  customer's loss, and it does each once.
- A count is only accepted if the books then equal it and no later one was accepted. It books no
  difference while it's stale, or while its day's balance is in dispute.

**Everything else is only tested.**
- Reading a history from the database is tested against a slow model that follows each crate. So are
  each arrival's terms, free days and order, a statement's days and earlier total, the stock, `/stays`,
  the collection list, the limits on claims and recoveries, and what counts and waivers do.
- Generated histories check that the collection list agrees with the proved matching, that honest
  counts never bill more crates than went missing, and that swapping crates lowers no rent where
  transfers get no free days.
- Each route is tried as each kind of caller. Other tests check that a customer's replies don't depend
  on another's prices, counts, disputes, notes, waivers or bills, except that both parties see a
  dispute over a transfer. Timing isn't tested. Ids show how many records there are, and a transfer
  shows whether an id is a customer's.
- Races and retries are tested in simulation, and races and floods on two real servers.

`stet prove --thorough` and `stet test --thorough --scripts` run all of this. The scripts in slow/ take
longer, and run like this: `DATA=$(mktemp -d) PORT=8090 PROGRAM=tmp/main kit/bin/with-database slow/floods.py`.

## Routes

Bodies are JSON, and money is in cents. *Crates* means `crate_type_id`, `quantity` and an optional
`day`, which defaults to today. The office may call every route, and the last column says who else
may. A customer only reaches their own records. Lists take `limit` and `after`, and return `items`
and `next`. NOTES.md has the finer rules.

Send an `Idempotency-Key` header to make a write safe to retry. **A key lasts only a day, so a retry
that comes later is recorded again.**

| Route | Takes | Also for |
|-|-|-|
| `GET`, `POST /accounts` | `name`, `role` (office, driver or customer), a customer's `customer_id` | |
| `POST`, `DELETE /accounts/:id/token` | Nothing. Replaces or revokes the bearer token | |
| `GET`, `POST /crate-types` | `name`, `value_cents` (the cost to replace one) | Everyone reads |
| `GET`, `POST /trucks`, `/customers` | `name` | Drivers read |
| `GET`, `POST /customers/:id/terms` | `crate_type_id`, `starts_on`, `free_days`, `daily_rent_cents`, `deposit_cents`, optional `transfer_free_days` and `loss_fee_cents` | Customer reads |
| `POST /depot/purchases`, `/depot/finds` | Crates | |
| `POST /depot/losses`, `/trucks/:id/losses`, `/customers/:id/losses` | Crates | |
| `POST /trucks/:id/loads`, `/trucks/:id/unloads` | Crates | Drivers |
| `POST /customers/:id/drops`, `/customers/:id/collections` | Crates, `truck_id` | Drivers |
| `POST /customers/:id/transfers` | Crates, `to_customer_id` | Customer |
| `POST /customers/:id/recoveries` | Crates that the customer lost, and that have turned up | Drivers |
| `POST /customers/:id/counts` | Crates that were there when the day ended, which may be 0 | Drivers, customer |
| `GET /counts` | `?status=open&customer_id=&contradicted=true`. Each has the books' balance as `recorded`, and `contradicted` | Its customer, its driver |
| `POST /counts/:id/acceptance`, `/counts/:id/rejection` | No body, or `{}`. Accepting records the difference as a loss or a recovery (see Counts) | |
| `GET /movements`, `/movements/:id` | `?place_id=&crate_type_id=` | Its customers, its driver |
| `GET`, `POST /movements/:id/corrections` | `quantity`, optional `note` | They read |
| `POST /movements/:id/waiver` | No body, or `{}`. Waives the whole fee of a loss at a customer, for good | |
| `POST /customers/:id/disputes` | `movement_id`, `quantity`, optional `note` | Customer |
| `GET /disputes` | `?status=open&customer_id=` | Customer, who also sees the other party's to a transfer, without notes |
| `POST /disputes/:id/settlement` | `quantity`, optional `note` | |
| `GET /stock` | Each type at the depot, on trucks, with customers and lost | |
| `GET /trucks/:id/crates` | | Drivers |
| `GET /customers/:id/crates` | | Customer |
| `GET /customers/:id/stays` | `?from=&through=`. Each return's match and its rent, on one page | Customer |
| `GET /customers/:id/next-statement` | `?through=`. A draft, which saves nothing | Customer |
| `GET`, `POST /customers/:id/statements` | `through`, a day that has ended | Customer reads |
| `GET /customers/:id/statements/:id` | | Customer |
| `GET /collection-list` | | |
| `GET /healthz` | | Anyone |

`transfer_free_days` is the free days of crates that another customer passes on, and is `free_days`
unless you set it. Two customers can avoid rent by swapping crates before those days run out.
**Setting it to 0 in both customers' terms stops such swapping.**

A statement's line adds `loss_fees_cents` to its total, and subtracts `waived_cents` and
`recovered_cents`. A crate's fee is that of the terms it arrived under, so new terms put none on crates
that are already out. Sending their old terms again with a fee does, and also bills their past losses.

## Counts

**A count describes the end of its day.** Movements have a day and no time, so the service can't tell
whether a count was taken before or after that day's drops, collections and transfers. It takes all
that were recorded before the count was sent as having come before it. So count after the day's last
movement, and send the count once that's recorded.

| If accepting gets | It's because | The office |
|-|-|-|
| `later_count` | A count of a later day has been accepted, or one sent later for the same day | Rejects it |
| `open_dispute` | That day's balance is in dispute | Settles the dispute, and accepts it again |
| `stale_count` | A drop, collection or transfer has been recorded for its day since it was sent | Rejects it, and has a new count sent for what was there when the day ended |
| `stale_count` | It would record a loss and a later day has one, or the same for a recovery | Rejects it if the later entry has dealt with those crates. To book them on the count's day instead, corrects that entry to 0 and accepts the count again |

A refused count stays open. One that agrees with the books is never stale.

A late entry, a correction or a settlement is still taken after a count was accepted, and can take the
same crates off twice. The customer's latest accepted count of that type then shows `contradicted`, for
as long as the books for its day differ from it. **Nothing is put right by itself, so look at
`GET /counts?contradicted=true` before issuing statements.** If the new entry explains the count's loss
or recovery, correct that movement, which `movement_id` names. If the entry is wrong, correct it. Or
accept a new count, which books the difference on its own day and leaves the earlier charges as they are.

## Running and upgrading

`stet build` writes tmp/main, which creates and migrates its own tables in `DATABASE_URL`. Any number of
copies can share a database. It listens on `HOST` and `PORT` (127.0.0.1:8080), and answers to the names
in `HOSTS`. Days begin and end in `TIME_ZONE`, such as Europe/Berlin, which is UTC by default.
`ADMIN_TOKEN` needs at least 16 bytes, and can only be revoked by changing it.

The first start on a database that has no `day_end` table yet reads every movement, which takes about
6 seconds for a million and holds up writes. With that many, stop the older build first. Stop these
older builds too:
- One from before loss fees and recoveries can't bill them.
- One from before waivers ignores them, and gets 500 if it accepts a count that should wait for a dispute.
- One from before stale counts gets 500 if it accepts one, or one whose recount was accepted. It also
  lets a driver hold up the other copies' writes.

## Limits

A movement or a count has at most 100,000 crates, and is dated from 2000 through today. A price or a
fee is at most 1,000,000 cents, and terms give at most 3,650 free days.

A driver, or a customer with all their accounts, may have six requests open on each copy, and any more
get 429 and change nothing. Three of them together can take all of a copy's connections to the
database, and each adds one write to the others' wait. The office isn't limited.

These times are from a machine with four cores.
- A statement, a draft and `/stays` read all of the customer's movements. That takes about 2 s for
  324,000, and 7 s and 600 MB for 1.3 million. At 2.6 million a statement can't be issued.
- Writes about one crate type take turns. One takes 5 to 60 ms, even for a customer with 324,000
  movements, or with crates from 15,000 drops. A waiver takes 10 ms, and needs no turn.
- A write takes longer the further back it's dated, which is 1 s over 9,800 days of entries. It takes
  0.3 s for a customer with 40,000 open disputes. With that many, accepting a count takes 1 s for a
  customer with 1.3 million movements.
- While one driver floods up to six copies with such backdated loads, 30 others' drops take under 1 s,
  and 1.7 s at worst. While a customer with 333,000 movements floods them with drafts, drops take
  0.02 s, and about 1 s at worst.
- The list of contradicted counts takes 0.1 s for 4,000 customers with 1.2 million accepted counts.
- A recovery, a correction that returns lost crates, and a customer's list of disputes each take 80 ms
  among 324,000 movements.
