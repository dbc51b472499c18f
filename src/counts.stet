// A count says how many crates a customer really had when a day ended. It changes nothing until the
// office accepts it.
import json { Json }
import sql { Row }
import time { Date }
import server/db { Page, Tx }
import server/http { Created }
import server/row
import server/row_ids { Id }
import server/verbs { Verbs }
import ./access { AtCustomer, Counts, User }
import ./calendar
import ./crate_types
import ./units { Count, Day, Paging }

pub fn add_routes(edit router: http.Router<Text>) {
  router.change("POST /customers/:customer_id/counts", add_count)
  router.query("GET /counts", list_counts)
}

pub type Status = open | accepted | rejected
pub Status is Json, Row

// `recorded` is the customer's balance when `day` ended: by the books as they are while the count
// is open, and then as they were just before it was closed.
pub data CrateCount is Json, Row {
  id: Id<Counts>,
  customer_id: Int,
  crate_type_id: Int,
  day: Date,
  quantity: Count,
  recorded: Int,
  status: Status,
  counted_by: Int,
  counted_at: Moment,
  movement_id: Int?,
  closed_by: Int?,
  closed_at: Moment?,
}

data NewCount is Json { crate_type_id: Int, quantity: Count, day: Day? }

fn add_count(customer: AtCustomer, edit tx: Tx, new: NewCount) -> Created<CrateCount> {
  day = calendar.day_or_today(new.day)
  crate_types.check_exists(edit tx, new.crate_type_id)
  id = row.required(tx.execute_one<Int>("""
    insert into {access.counts_at(customer)} (customer_id, crate_type_id, day, quantity, counted_by)
    values ({customer.id}, {new.crate_type_id}, {day}, {new.quantity},
      {access.account_id(customer.user.by)})
    returning id
    """))
  Created(row.required(tx.find<CrateCount>(access.counts_seen_by(customer.user), id)))
}

data Filter is http.Query { status: Status?, customer_id: Int? }

fn list_counts(user: User, edit tx: Tx, filter: Filter, paging: Paging) -> Page<CrateCount> {
  var rows = access.counts_seen_by(user)
  if filter.status is some(status) { rows = rows.where("status = {status}") }
  if filter.customer_id is some(id) { rows = rows.where("customer_id = {id}") }
  tx.page<CrateCount>(rows, "id", paging.page())
}
