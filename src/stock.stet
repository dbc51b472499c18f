// Where the crates are now, by the recorded counts.
import json { Json }
import sql { Row }
import server/db { Page, Tx }
import server/http
import server/verbs { Verbs }
import ./access { Crew, ForCustomer, Office }
import ./places
import ./units { Paging }

pub fn add_routes(edit router: http.Router<Text>) {
  router.read("GET /stock", list_stock)
  router.query("GET /trucks/:truck_id/crates", list_on_truck)
  router.query("GET /customers/:customer_id/crates", list_with_customer)
}

data Whereabouts is Json, Row {
  crate_type_id: Int,
  owned: Int,
  depot: Int,
  trucks: Int,
  customers: Int,
  lost: Int,
}

fn list_stock(office: Office, paging: Paging) -> Page<Whereabouts> {
  rows: sql.Rows<Whereabouts> = """
    select crate_type.id as crate_type_id, owned,
      coalesce(sum(quantity) filter (where kind = 'depot'), 0)::bigint as depot,
      coalesce(sum(quantity) filter (where kind = 'truck'), 0)::bigint as trucks,
      coalesce(sum(quantity) filter (where kind = 'customer'), 0)::bigint as customers,
      coalesce(sum(quantity) filter (where kind = 'lost'), 0)::bigint as lost
    from {access.crate_types()}
    left join {access.stock_for(office)} on stock.crate_type_id = crate_type.id
    left join {access.places_for(office)} on place.id = stock.place_id
    group by crate_type.id, owned
    """
  db.page<Whereabouts>(rows, "crate_type_id", paging.page())
}

data Held is Json, Row { crate_type_id: Int, quantity: Int }

fn list_on_truck(crew: Crew, edit tx: Tx, truck_id: Int, paging: Paging) -> Page<Held> {
  places.check_exists(edit tx, :truck, truck_id)
  rows = access.stock_seen_by(crew).where("place_id = {truck_id} and quantity > 0")
  tx.page<Held>(rows, "crate_type_id", paging.page())
}

fn list_with_customer(customer: ForCustomer, edit tx: Tx, paging: Paging) -> Page<Held> {
  tx.page<Held>(access.stock_of(customer).where("quantity > 0"), "crate_type_id", paging.page())
}
