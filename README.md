# Crates Out With Customers

An HTTP service on Postgres that tracks interchangeable returnable crates. It matches returns to the
oldest drops, charges rent after each contract's free days, refunds deposits, and leaves disputed
crates off the bill until the office settles them. NOTES.md has the finer rules and open questions.

## Running it

`stet build` writes tmp/main. It needs Postgres 14 or later, and creates its own tables. Any number
of copies can share a database.

    export ADMIN_TOKEN=$(openssl rand -hex 16)
    DATABASE_URL=postgres://… tmp/main     # or, on a development database:
    kit/bin/with-database tmp/main

It listens on `HOST` and `PORT` (127.0.0.1:8080), and answers to the names in `HOSTS`. Days begin
and end in `TIME_ZONE`, such as Europe/Berlin (UTC by default). `ADMIN_TOKEN` signs in as the office.

    api() { curl -s "127.0.0.1:8080$1" -H "Authorization: Bearer $ADMIN_TOKEN" \
      ${2:+-H} ${2:+content-type:application/json} ${2:+-d} ${2:+"$2"}; echo; }
    api /crate-types '{"name":"Bread tray","value_cents":600}'
    api /trucks '{"name":"Van"}'          # id 3, since the depot is place 1 and the losses are 2
    api /customers '{"name":"Cafe"}'      # id 4
    api /customers/4/terms '{"crate_type_id":1,"starts_on":"2026-01-01","free_days":7,"daily_rent_cents":10,"deposit_cents":300}'
    api /depot/purchases '{"crate_type_id":1,"quantity":100,"day":"2026-01-01"}'
    api /trucks/3/loads '{"crate_type_id":1,"quantity":40,"day":"2026-01-01"}'
    api /customers/4/drops '{"truck_id":3,"crate_type_id":1,"quantity":10,"day":"2026-01-01"}'
    api /customers/4/disputes '{"movement_id":3,"quantity":7}'
    api /customers/4/statements '{"through":"2026-01-31"}'   # 7 crates: 1680 rent, 2100 deposits
    api /disputes/1/settlement '{"quantity":9}'
    api /customers/4/next-statement                          # has a correction of 1080
    api /collection-list

## Routes

Bodies are JSON, and money is in cents. *Crates* means `crate_type_id`, `quantity` and an optional
`day`, which defaults to today. The office may call every route, and the last column says who else
may. A customer only reaches their own records. Lists take `limit` and `after`, and return `items`
and `next`. Send an `Idempotency-Key` header to make a write safe to retry.

| Route | Takes | Also for |
|-|-|-|
| `GET`, `POST /accounts` | `name`, `role` (office, driver or customer), a customer's `customer_id` | |
| `POST`, `DELETE /accounts/:id/token` | Nothing. Replaces or revokes the bearer token | |
| `GET`, `POST /crate-types` | `name`, `value_cents` (the cost to replace one) | Everyone reads |
| `GET`, `POST /trucks`, `/customers` | `name` | Drivers read |
| `GET`, `POST /customers/:id/terms` | `crate_type_id`, `starts_on`, `free_days`, `daily_rent_cents`, `deposit_cents` | Customer reads |
| `POST /depot/purchases`, `/depot/finds` | Crates | |
| `POST /depot/losses`, `/trucks/:id/losses`, `/customers/:id/losses` | Crates | |
| `POST /trucks/:id/loads`, `/trucks/:id/unloads` | Crates | Drivers |
| `POST /customers/:id/drops`, `/customers/:id/collections` | Crates, `truck_id` | Drivers |
| `POST /customers/:id/transfers` | Crates, `to_customer_id` | Customer |
| `GET /movements`, `/movements/:id` | `?place_id=&crate_type_id=` | Its customers, its driver |
| `GET`, `POST /movements/:id/corrections` | `quantity`, optional `note` | They read |
| `POST /customers/:id/disputes` | `movement_id`, `quantity`, optional `note` | Customer |
| `GET /disputes` | `?status=open&customer_id=` | Customer |
| `POST /disputes/:id/settlement` | `quantity`, optional `note` | |
| `GET /stock` | Each type at the depot, on trucks, with customers and lost | |
| `GET /trucks/:id/crates` | | Drivers |
| `GET /customers/:id/crates` | | Customer |
| `GET /customers/:id/stays` | `?from=&through=`. Each return's match and its rent, on one page | Customer |
| `GET /customers/:id/next-statement` | `?through=`. A draft, which saves nothing | Customer |
| `GET`, `POST /customers/:id/statements` | `through`, a day that has ended | Customer reads |
| `GET /customers/:id/statements/:id` | | Customer |
| `GET /collection-list` | | |
| `GET /healthz` | | Anyone |

## How sure it is

**Proved,** for any history of one customer and one crate type. A *stay* is some crates that came
together, and left together or are still there.
- Each crate on hand is in exactly one stay, and none leaves while an older one stays.
- A stay earns rent on exactly the days after its free days and before the day that it leaves.
- A customer pays a day's rent on no more crates than their recorded balance when that day ends,
  provided that balance is never negative. With the conservation below, that's why no crate earns
  rent from two customers on one day.
- Wherever between the parties' counts the disputes are settled, the customer did have as many crates
  as could earn rent on each day, and no more were left out than are in dispute.
- A statement's line, added to the total billed before it, comes to all the rent and deposits owed
  through its last day.

**Checked by the database on every write:** each type's counts add up to the crates bought, no
present count is negative, every arrival has terms, and an issued statement or a settled dispute
can't be edited.

**Only tested:** all the SQL, including reading a history and the earlier total; which terms a stay
gets; deposits during a dispute; that the counts agree with the movements and no past day is left
short; the collection list; who may do what; and races and retries. The tests compare the server with
a model that follows each crate, try the routes as each kind of caller, and race two real servers.
An amount too large for 64 bits fails its request.
