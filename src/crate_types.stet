// The kinds of crate and pallet. Those of one type are interchangeable.
import error
import json { Json }
import sql { Row }
import server/db { Page, Tx }
import server/http { Created, SignedIn }
import server/row_ids { Id }
import server/verbs { Verbs }
import ./access { CrateTypes, Office }
import ./units { Cents, Name, Paging }

pub fn add_routes(edit router: http.Router<Text>) {
  router.read("GET /crate-types", list_crate_types)
  router.change("POST /crate-types", add_crate_type)
}

pub fn check_exists(edit tx: Tx, id: Int) {
  _ = tx.one<Int>("select id from {access.crate_types()} where id = {id}")
    else fail error.not_found("There's no such crate type.")
}

// `value_cents` is what it costs to replace one.
data NewCrateType is Json { name: Name, value_cents: Cents }
data CrateType is Json, Row { id: Id<CrateTypes>, name: Text, value_cents: Int }

fn list_crate_types(_: SignedIn<Text>, paging: Paging) -> Page<CrateType> {
  db.page<CrateType>(access.crate_types(), "id", paging.page())
}

fn add_crate_type(office: Office, edit tx: Tx, new: NewCrateType) -> Created<CrateType> {
  Created(
    tx.execute_one<CrateType>("""
      insert into {access.crate_types_for(office)} (name, value_cents)
      values ({new.name}, {new.value_cents})
      on conflict (name) do nothing returning *
      """)
      else fail error.conflict("A crate type has that name already.", code: "name_taken")
  )
}
