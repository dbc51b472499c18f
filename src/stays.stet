// Shows which drop each return was matched to, so that a statement's rent can be checked.
import error
import json { Json }
import time { Date }
import server/db { Tx }
import server/http
import server/verbs { Verbs }
import ./access { ForCustomer }
import ./billing { Period }
import ./calendar
import ./history
import ./matching { Stay }
import ./undisputed
import ./units { Day }

pub fn add_routes(edit router: http.Router<Text>) {
  router.with(history.route_limits(), group => {
    group.query("GET /customers/:customer_id/stays", list_stays)
  })
}

data Wanted is http.Query { from: Day, through: Day? }

// The rent is for the days that were asked about.
data StayView is Json {
  crate_type_id: Int,
  quantity: Int,
  arrival_id: Int,
  arrived_on: Date,
  departure_id: Int?,
  left_on: Date?,
  rent_days: Int,
  rent_cents: Int,
}

data StayList is Json { items: List<StayView> }

fn list_stays(customer: ForCustomer, edit tx: Tx, wanted: Wanted) -> StayList {
  last_day = calendar.day_or_today(wanted.through)
  if wanted.from > last_day { fail error.bad_request("The period ends before it begins.") }

  period = Period { first: wanted.from.day_number(), last: last_day.day_number() }
  items = history.through(edit tx, customer, last_day).flat_map(past => {
    undisputed.stays(past.entries).for_rent
      .filter(stay => not (stay.departure is some(left) and left.day < period.first))
      .map(stay => view(past.crate_type_id, stay, period))
  })

  StayList { items }
}

fn view(crate_type_id: Int, stay: Stay, period: Period) -> StayView {
  StayView {
    crate_type_id,
    quantity: stay.quantity,
    arrival_id: stay.arrival.movement_id,
    arrived_on: Date.from_day_number(stay.arrival.day),
    departure_id: stay.departure?.movement_id,
    left_on: stay.departure.map(left => Date.from_day_number(left.day)),
    rent_days: billing.rent_days(stay, period),
    rent_cents: billing.rent(stay, period),
  }
}
