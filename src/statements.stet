// Statements. Each begins on the day after the customer's last one, and is final once it's issued.
import error
import format { Flat }
import json { Json }
import sql { Row }
import time { Date }
import server/db { Page, Tx }
import server/http { Created }
import server/row
import server/row_ids { Id }
import server/verbs { Verbs }
import ./access { ForCustomer, Office, Statements }
import ./billing { Charges, Period }
import ./calendar
import ./history { History }
import ./locks
import ./undisputed
import ./units { Day, Paging }
import ./matching

pub fn add_routes(edit router: http.Router<Text>) {
  router.with(history.route_limits(), group => {
    group.query("GET /customers/:customer_id/next-statement", preview)
    group.change("POST /customers/:customer_id/statements", issue)
  })

  router.query("GET /customers/:customer_id/statements", list_statements)
  router.query("GET /customers/:customer_id/statements/:id", show_statement)
}

// `held` is the undisputed crates that the customer had when the period ended. `disputed` is how
// many crates were in open disputes, and so were left off.
data Line is Json { crate_type_id: Int, held: Int, disputed: Int, charges: Flat<Charges> }
data Draft is Json { first_day: Date, last_day: Date, total_cents: Int, lines: List<Line> }

data Billed is Row { crate_type_id: Int, total_cents: Int }

fn draft(edit tx: Tx, customer: ForCustomer, last_day: Date) -> Draft {
  statements = access.statements_of(customer)
  next_day = tx.one<Date>("select last_day + 1 from {statements} order by first_day desc limit 1")
  if next_day is some(day) and last_day < day {
    fail error.conflict("That day is on a statement already.", code: "already_billed")
  }

  earlier = tx.all<Billed>("""
    select crate_type_id, sum(total_cents)::bigint as total_cents
    from {access.lines_of(customer)} group by crate_type_id
    """)
  billed = Map.of(earlier, each_type => (each_type.crate_type_id, each_type.total_cents))

  histories = history.through(edit tx, customer, last_day)
  first_day = next_day else first_movement_day(histories) else last_day
  period = Period { first: first_day.day_number(), last: last_day.day_number() }
  lines = histories.map(past => line_for(past, period, billed.get(past.crate_type_id) else 0))
  total_cents = lines.sum(line => line.charges.value.total_cents)
  Draft { first_day, last_day, total_cents, lines }
}

fn first_movement_day(histories: [History]) -> Date? {
  Date.from_day_number(try histories.map(past => past.entries[0].recorded.day).min())
}

fn line_for(past: History, period: Period, billed: Int) -> Line {
  claim result.crate_type_id == past.crate_type_id
  claim result.charges.value.are_right(undisputed.stays(past.entries), period, billed)
  claim result.disputed == past.entries.sum(entry => entry.most() - entry.fewest())
  claim result.held == undisputed.undisputed_on(past.entries, period.last)

  stays = undisputed.stays(past.entries)
  Line {
    crate_type_id: past.crate_type_id,
    held: matching.held(stays.for_rent, period.last),
    disputed: past.entries.sum(entry => entry.disputed()),
    charges: Flat(billing.charges(stays, period, billed)),
  }
}

data Preview is http.Query { through: Day? }

fn preview(customer: ForCustomer, edit tx: Tx, wanted: Preview) -> Draft {
  draft(edit tx, customer, calendar.day_or_today(wanted.through))
}

data Heading is Json, Row {
  id: Id<Statements>,
  customer_id: Int,
  first_day: Date,
  last_day: Date,
  total_cents: Int,
  issued_at: Moment,
}

data Statement is Json { heading: Flat<Heading>, lines: List<Line> }

data StoredLine is Row {
  statement_id: Int,
  crate_type_id: Int,
  held: Int,
  disputed: Int,
  charges: Charges,
}

data Issue is Json { through: Day }

fn issue(office: Office, edit tx: Tx, customer_id: Int, wanted: Issue) -> Created<Statement> {
  if wanted.through >= calendar.today() {
    fail error.bad_request("A statement only covers days that have ended.", code: "day_not_over")
  }

  customer = locks.lock_customer(office, edit tx, customer_id)
  new = draft(edit tx, customer, wanted.through)
  heading = row.required(tx.execute_one<Heading>("""
    insert into {access.statements_for(office)} (customer_id, first_day, last_day, total_cents)
    values ({customer.id}, {new.first_day}, {new.last_day}, {new.total_cents}) returning *
    """))

  _ = tx.insert_all(
    access.lines_for(office),
    new.lines.map(line => StoredLine {
      statement_id: heading.id.value,
      crate_type_id: line.crate_type_id,
      held: line.held,
      disputed: line.disputed,
      charges: line.charges.value,
    }),
  )
  Created(Statement { heading: Flat(heading), lines: new.lines })
}

fn list_statements(customer: ForCustomer, edit tx: Tx, paging: Paging) -> Page<Heading> {
  tx.page<Heading>(access.statements_of(customer), "id desc", paging.page())
}

fn show_statement(customer: ForCustomer, edit tx: Tx, id: Int) -> Statement {
  heading = error.found(tx.find<Heading>(access.statements_of(customer), id))
  stored = tx.all<StoredLine>(
    "select * from {access.lines_of(customer)} where statement_id = {id} order by crate_type_id"
  )
  lines = stored.map(line => Line {
    crate_type_id: line.crate_type_id,
    held: line.held,
    disputed: line.disputed,
    charges: Flat(line.charges),
  })

  Statement { heading: Flat(heading), lines }
}
