// The routes that record, correct or list movements of crates, and the one that waives a fee.
import error
import format { Flat }
import json { Json }
import sql { Row }
import time { Date }
import server/db { Page, Tx }
import server/http { Created }
import server/verbs { Verbs }
import ./access { Crew, ForCustomer, Office, User, as_user, crew_as_user }
import ./bodies
import ./calendar
import ./ledger { Kind, Movement, NewMovement }
import ./locks
import ./places { depot_id, lost_id }
import ./units { Day, Note, Paging, PositiveQuantity, Quantity }

pub fn add_routes(edit router: http.Router<Text>) {
  router.change("POST /depot/purchases", purchase)
  router.change("POST /depot/losses", lose_at_depot)
  router.change("POST /depot/finds", record_find)
  router.change("POST /trucks/:truck_id/loads", load)
  router.change("POST /trucks/:truck_id/unloads", unload)
  router.change("POST /trucks/:truck_id/losses", lose_from_truck)
  router.change("POST /customers/:customer_id/drops", drop_off)
  router.change("POST /customers/:customer_id/collections", collect)
  router.change("POST /customers/:customer_id/transfers", transfer)
  router.change("POST /customers/:customer_id/losses", lose_at_customer)
  router.change("POST /customers/:customer_id/recoveries", recover)
  router.query("GET /movements", list_movements)
  router.query("GET /movements/:id", show_movement)
  router.change("POST /movements/:id/corrections", correct)
  router.query("GET /movements/:id/corrections", list_corrections)
  router.change("POST /movements/:id/waiver", waive)
}

data Crates is Json { crate_type_id: Int, quantity: PositiveQuantity, day: Day? }

fn record(
  edit tx: Tx,
  user: User,
  kind: Kind,
  from_id: Int?,
  to_id: Int,
  crates: Crates,
  closed_through: Date? = none,
) -> Created<Movement> {
  new = NewMovement {
    kind,
    crate_type_id: crates.crate_type_id,
    day: calendar.day_or_today(crates.day),
    from_id,
    to_id,
    quantity: crates.quantity,
  }

  Created(ledger.record(edit tx, user, new, closed_through))
}

fn purchase(office: Office, edit tx: Tx, crates: Crates) -> Created<Movement> {
  record(edit tx, as_user(office), :purchase, none, depot_id, crates)
}

fn lose_at_depot(office: Office, edit tx: Tx, crates: Crates) -> Created<Movement> {
  record(edit tx, as_user(office), :loss, depot_id, lost_id, crates)
}

// Crates that were written off have turned up.
fn record_find(office: Office, edit tx: Tx, crates: Crates) -> Created<Movement> {
  record(edit tx, as_user(office), :find, lost_id, depot_id, crates)
}

fn load(crew: Crew, edit tx: Tx, truck_id: Int, crates: Crates) -> Created<Movement> {
  places.check_exists(edit tx, :truck, truck_id)
  record(edit tx, crew_as_user(crew), :load, depot_id, truck_id, crates)
}

fn unload(crew: Crew, edit tx: Tx, truck_id: Int, crates: Crates) -> Created<Movement> {
  places.check_exists(edit tx, :truck, truck_id)
  record(edit tx, crew_as_user(crew), :unload, truck_id, depot_id, crates)
}

fn lose_from_truck(
  office: Office,
  edit tx: Tx,
  truck_id: Int,
  crates: Crates,
) -> Created<Movement> {
  places.check_exists(edit tx, :truck, truck_id)
  record(edit tx, as_user(office), :loss, truck_id, lost_id, crates)
}

data Visit is Json { truck_id: Int, crates: Flat<Crates> }

fn drop_off(crew: Crew, edit tx: Tx, customer_id: Int, visit: Visit) -> Created<Movement> {
  places.check_exists(edit tx, :customer, customer_id)
  places.check_exists(edit tx, :truck, visit.truck_id)
  record(edit tx, crew_as_user(crew), :drop, visit.truck_id, customer_id, visit.crates.value)
}

fn collect(crew: Crew, edit tx: Tx, customer_id: Int, visit: Visit) -> Created<Movement> {
  places.check_exists(edit tx, :customer, customer_id)
  places.check_exists(edit tx, :truck, visit.truck_id)
  record(edit tx, crew_as_user(crew), :collection, customer_id, visit.truck_id, visit.crates.value)
}

data Transfer is Json { to_customer_id: Int, crates: Flat<Crates> }

fn transfer(giver: ForCustomer, edit tx: Tx, new: Transfer) -> Created<Movement> {
  if new.to_customer_id == giver.id {
    fail error.bad_request("A transfer has to be to another customer.")
  }

  places.check_exists(edit tx, :customer, new.to_customer_id)
  closed = locks.lock_closed_days(giver, edit tx)
  record(edit tx, giver.user, :transfer, giver.id, new.to_customer_id, new.crates.value, closed)
}

fn lose_at_customer(
  office: Office,
  edit tx: Tx,
  customer_id: Int,
  crates: Crates,
) -> Created<Movement> {
  places.check_exists(edit tx, :customer, customer_id)
  record(edit tx, as_user(office), :loss, customer_id, lost_id, crates)
}

// Crates that were written off have turned up with the customer.
fn recover(crew: Crew, edit tx: Tx, customer_id: Int, crates: Crates) -> Created<Movement> {
  places.check_exists(edit tx, :customer, customer_id)
  record(edit tx, crew_as_user(crew), :recovery, lost_id, customer_id, crates)
}

data Filter is http.Query { place_id: Int?, crate_type_id: Int? }

// The latest to be recorded comes first.
fn list_movements(user: User, edit tx: Tx, filter: Filter, paging: Paging) -> Page<Movement> {
  var rows = access.movements_seen_by(user)
  if filter.place_id is some(id) { rows = rows.where("(from_id = {id} or to_id = {id})") }
  if filter.crate_type_id is some(id) { rows = rows.where("crate_type_id = {id}") }
  tx.page<Movement>(access.with_waivers(rows), "id desc", paging.page())
}

fn show_movement(user: User, edit tx: Tx, id: Int) -> Movement { ledger.find(edit tx, user, id) }

data NewCorrection is Json { quantity: Quantity, note: Note = "" }

// A movement is never deleted. One that didn't happen is corrected to zero.
fn correct(office: Office, edit tx: Tx, id: Int, new: NewCorrection) -> Movement {
  locked = ledger.lock_movement(edit tx, as_user(office), id)
  ledger.correct(edit tx, office, locked, new.quantity, new.note)
}

data Correction is Json, Row {
  id: Int,
  old_quantity: Int,
  new_quantity: Int,
  note: Text,
  corrected_by: Int,
  corrected_at: Moment,
}

fn list_corrections(user: User, edit tx: Tx, id: Int, paging: Paging) -> Page<Correction> {
  movement = show_movement(user, edit tx, id)
  rows = access.corrections_seen_by(user).where("movement_id = {movement.id}")
  tx.page<Correction>(rows, "id", paging.page())
}

// This moves no crates, so it doesn't wait for the crate type's lock. If requests race, the table's
// key lets one through.
fn waive(office: Office, edit tx: Tx, id: Int, body: http.Body) -> Movement {
  bodies.check_empty(body)
  movement = ledger.find(edit tx, as_user(office), id)
  customer_id = tx.one<Int>(
    "select id from {access.place_kinds()} where id = {movement.from_id} and kind = 'customer'"
  )
  if movement.kind != :loss or customer_id is none {
    fail error.conflict("Only a loss at a customer has a fee.", code: "not_customer_loss")
  }

  _ = tx.execute_one<Int>("""
    insert into {access.waivers_for(office)} (movement_id, waived_by)
    values ({id}, {access.account_id(office.caller)})
    on conflict (movement_id) do nothing returning movement_id
    """)
    else fail error.conflict("That fee is waived already.", code: "already_waived")

  Movement { ..movement, fee_waived: true }
}
