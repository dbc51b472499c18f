// The customers most worth a collection trip: those who have kept the most valuable crates past
// their free days. Disputed crates may not be there, so they don't count.
import json { Json }
import sql { Row }
import server/db { Page }
import server/http
import server/verbs { Verbs }
import ./access { Office }
import ./calendar
import ./units { Paging }

pub fn add_routes(edit router: http.Router<Text>) {
  router.read("GET /collection-list", list_trips)
}

data Trip is Json, Row {
  customer_id: Int,
  name: Text,
  overdue_crates: Int,
  value_cents: Int,
  days_overdue: Int,  // of the crates that are longest overdue
}

fn list_trips(office: Office, paging: Paging) -> Page<Trip> {
  today = calendar.today()
  trips: sql.Rows<Trip> = """
    select customer_id, place.name, sum(quantity)::bigint as overdue_crates,
      sum(quantity * crate_type.value_cents)::bigint as value_cents,
      {today}::date - min(rent_starts_on) + 1 as days_overdue
    from {access.lots_for(office)}
    join {access.crate_types()} on crate_type.id = lot.crate_type_id
    join {access.places_for(office)} on place.id = lot.customer_id
    where rent_starts_on <= {today}
    group by customer_id, place.name
    """
  db.page<Trip>(trips, "value_cents desc, days_overdue desc, customer_id desc", paging.page())
}
