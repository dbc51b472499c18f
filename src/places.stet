// Everywhere that crates can be: the depot, each truck, each customer, and the recorded losses.
import error
import json { Json }
import sql { Row }
import server/db { Page, Tx }
import server/http { Created }
import server/row_ids { Id }
import server/verbs { Verbs }
import ./access { Crew, Office, Places }
import ./units { Name, Paging }

pub fn add_routes(edit router: http.Router<Text>) {
  router.read("GET /trucks", list_trucks)
  router.change("POST /trucks", add_truck)
  router.read("GET /customers", list_customers)
  router.change("POST /customers", add_customer)
}

pub type PlaceKind = depot | lost | truck | customer
pub PlaceKind is Row

// A migration adds these two.
pub const depot_id = 1
pub const lost_id = 2

// Fails with 404 unless `id` is a place of this kind.
pub fn check_exists(edit tx: Tx, kind: PlaceKind, id: Int) {
  if tx.one<Int>("select id from {access.place_kinds()} where id = {id} and kind = {kind}")
      is none {
    fail error.not_found("There's no such truck or customer.")
  }
}

data NewPlace is Json { name: Name }
data Place is Json, Row { id: Id<Places>, name: Text }

fn list_trucks(crew: Crew, paging: Paging) -> Page<Place> { list_places(crew, :truck, paging) }

fn list_customers(crew: Crew, paging: Paging) -> Page<Place> {
  list_places(crew, :customer, paging)
}

fn list_places(crew: Crew, kind: PlaceKind, paging: Paging) -> Page<Place> {
  db.page<Place>(access.places_seen_by(crew).where("kind = {kind}"), "id", paging.page())
}

fn add_truck(office: Office, edit tx: Tx, new: NewPlace) -> Created<Place> {
  add_place(office, edit tx, :truck, new.name)
}

fn add_customer(office: Office, edit tx: Tx, new: NewPlace) -> Created<Place> {
  add_place(office, edit tx, :customer, new.name)
}

fn add_place(office: Office, edit tx: Tx, kind: PlaceKind, name: Str) -> Created<Place> {
  Created(
    tx.execute_one<Place>("""
      insert into {access.places_for(office)} (kind, name) values ({kind}, {name})
      on conflict (kind, name) do nothing returning *
      """)
      else fail error.conflict("That name is taken.", code: "name_taken")
  )
}
