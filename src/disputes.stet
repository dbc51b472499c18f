// A customer disputes a movement's count, and the office settles it. The ledger keeps the recorded
// count until then.
import error
import json { Json }
import sql { Row }
import server/db { Page, Tx }
import server/http { Created }
import server/row
import server/row_ids { Id }
import server/verbs { Verbs }
import ./access { Disputes, ForCustomer, Office, User }
import ./ledger { Movement }
import ./lots
import ./units { Note, Paging, Quantity }

pub fn add_routes(edit router: http.Router<Text>) {
  router.change("POST /customers/:customer_id/disputes", open_dispute)
  router.query("GET /disputes", list_disputes)
  router.change("POST /disputes/:id/settlement", settle)
}

pub type Status = open | settled
pub Status is Json, Row

// `recorded_quantity` is the count that stood when the dispute was opened. The notes are none
// for another customer.
pub data Dispute is Json, Row {
  id: Id<Disputes>,
  movement_id: Int,
  customer_id: Int,
  status: Status,
  recorded_quantity: Int,
  claimed_quantity: Int,
  note: Text?,
  opened_at: Moment,
  settled_quantity: Int?,
  settlement_note: Text?,
  settled_by: Int?,
  settled_at: Moment?,
}

data NewDispute is Json { movement_id: Int, quantity: Quantity, note: Note = "" }

fn open_dispute(customer: ForCustomer, edit tx: Tx, new: NewDispute) -> Created<Dispute> {
  locked = ledger.lock_movement(edit tx, customer.user, new.movement_id)
  movement = locked.movement
  if movement.from_id != customer.id and movement.to_id != customer.id { fail error.not_found() }
  if new.quantity == movement.quantity {
    fail error.conflict("That's the count that is recorded.", code: "same_count")
  }

  disputes = access.disputes_of(customer)
  earlier = tx.all<Dispute>("select * from {disputes} where movement_id = {movement.id}")
  if earlier.any(dispute => dispute.status == :open) {
    fail error.conflict("That count is in dispute already.", code: "already_disputed")
  }

  // Otherwise a customer could keep crates off the bill forever, by asking again.
  if earlier.any(dispute => dispute.settled_quantity == movement.quantity) {
    fail error.conflict("A dispute was settled at that count.", code: "already_settled")
  }

  if new.quantity > movement.quantity {
    check_higher_count(edit tx, customer, movement, new.quantity)
  }

  opened = row.required(tx.execute_one<Dispute>("""
    insert into {disputes} (movement_id, customer_id, recorded_quantity, claimed_quantity, note)
    values ({movement.id}, {customer.id}, {movement.quantity}, {new.quantity}, {new.note})
    returning *
    """))
  lots.refresh_ends(edit tx, locked.held, movement)
  Created(opened)
}

// A higher count takes the extra crates off the giver's rent. So another customer may not claim
// one, and the giver can't claim more than they had. A drop comes from a truck and a recovery from
// the losses, which pay no rent.
fn check_higher_count(edit tx: Tx, customer: ForCustomer, movement: Movement, claimed: Quantity) {
  if movement.from_id == customer.id {
    kept = row.required(tx.one<Int>("""
      select quantity from {access.day_ends_of(customer)}
      where crate_type_id = {movement.crate_type_id} and day = {movement.day}
      """))
    if claimed > movement.quantity + kept {
      fail error.conflict("That's more than the customer had that day.", code: "not_enough_crates")
    }
  } else if movement.kind == :transfer {
    fail error.conflict(
      "The receiver of a transfer may only claim fewer than are recorded.",
      code: "more_than_recorded",
    )
  }
}

data Filter is http.Query { status: Status?, customer_id: Int? }

fn list_disputes(user: User, edit tx: Tx, filter: Filter, paging: Paging) -> Page<Dispute> {
  var rows = access.disputes_seen_by(user)
  if filter.status is some(status) { rows = rows.where("status = {status}") }
  if filter.customer_id is some(id) { rows = rows.where("customer_id = {id}") }
  tx.page<Dispute>(rows, "id", paging.page())
}

data Settlement is Json { quantity: Quantity, note: Note = "" }

// The settled count may be either side's, or any other. If the other party to a transfer has a
// dispute too, that stays open.
fn settle(office: Office, edit tx: Tx, id: Int, settlement: Settlement) -> Dispute {
  disputes = access.disputes_for(office)
  movement_id = error.found(tx.find<Dispute>(disputes, id)).movement_id
  locked = ledger.lock_movement(edit tx, access.as_user(office), movement_id)
  settled = tx.execute_one<Dispute>("""
    update {disputes}
    set status = 'settled', settled_quantity = {settlement.quantity},
      settlement_note = {settlement.note}, settled_by = {access.account_id(office.caller)},
      settled_at = now()
    where id = {id} and status = 'open' returning *
    """)
    else fail error.conflict("That dispute is settled already.", code: "already_settled")

  _ = ledger.correct(edit tx, office, locked, settlement.quantity, "Settled a dispute.")
  settled
}
