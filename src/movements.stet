// The routes that record a movement of crates, and those that list them.
import json { Json }
import server/db { Page, Tx }
import server/http { Created }
import server/verbs { Verbs }
import ./access { Crew, Office, User }
import ./calendar
import ./ledger { Kind, Movement, NewMovement }
import ./places { depot_id, lost_id }
import ./units { Day, Paging, Quantity }

pub fn add_routes(edit router: http.Router<Text>) {
  router.change("POST /depot/purchases", purchase)
  router.change("POST /depot/losses", lose_at_depot)
  router.change("POST /depot/finds", find)
  router.change("POST /trucks/:truck_id/loads", load)
  router.change("POST /trucks/:truck_id/unloads", unload)
  router.change("POST /trucks/:truck_id/losses", lose_from_truck)
  router.query("GET /movements", list_movements)
}

data Crates is Json { crate_type_id: Int, quantity: Quantity, day: Day? }

fn record(
  edit tx: Tx,
  by: http.SignedIn<Text>,
  kind: Kind,
  from_id: Int?,
  to_id: Int,
  crates: Crates,
) -> Created<Movement> {
  Created(ledger.record(edit tx, NewMovement {
    kind,
    crate_type_id: crates.crate_type_id,
    day: calendar.day_or_today(crates.day),
    from_id,
    to_id,
    quantity: crates.quantity,
    recorded_by: access.account_id(by),
  }))
}

fn purchase(office: Office, edit tx: Tx, crates: Crates) -> Created<Movement> {
  record(edit tx, office.caller, :purchase, none, depot_id, crates)
}

fn lose_at_depot(office: Office, edit tx: Tx, crates: Crates) -> Created<Movement> {
  record(edit tx, office.caller, :loss, depot_id, lost_id, crates)
}

// Crates that were written off have turned up.
fn find(office: Office, edit tx: Tx, crates: Crates) -> Created<Movement> {
  record(edit tx, office.caller, :find, lost_id, depot_id, crates)
}

fn load(crew: Crew, edit tx: Tx, truck_id: Int, crates: Crates) -> Created<Movement> {
  places.check_exists(edit tx, :truck, truck_id)
  record(edit tx, crew.caller, :load, depot_id, truck_id, crates)
}

fn unload(crew: Crew, edit tx: Tx, truck_id: Int, crates: Crates) -> Created<Movement> {
  places.check_exists(edit tx, :truck, truck_id)
  record(edit tx, crew.caller, :unload, truck_id, depot_id, crates)
}

fn lose_from_truck(
  office: Office,
  edit tx: Tx,
  truck_id: Int,
  crates: Crates,
) -> Created<Movement> {
  places.check_exists(edit tx, :truck, truck_id)
  record(edit tx, office.caller, :loss, truck_id, lost_id, crates)
}

data Filter is http.Query { place_id: Int?, crate_type_id: Int? }

// The latest to be recorded comes first.
fn list_movements(user: User, edit tx: Tx, filter: Filter, paging: Paging) -> Page<Movement> {
  var rows = access.movements_seen_by(user)
  if filter.place_id is some(id) { rows = rows.where("(from_id = {id} or to_id = {id})") }
  if filter.crate_type_id is some(id) { rows = rows.where("crate_type_id = {id}") }
  tx.page<Movement>(rows, "id desc", paging.page())
}
