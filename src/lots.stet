// Keeps a table of the undisputed crates that each customer still has, by the day they arrived, so
// that the collection list needn't go through everyone's history. Bills don't read it.
import sql { Row }
import time { Date }
import server/db { Tx }
import ./access
import ./billing
import ./history
import ./ledger { Movement, TypeLock }
import ./undisputed

data Lot is Row { customer_id: Int, crate_type_id: Int, rent_starts_on: Date, quantity: Int }

// Call this after any change to a customer's movements, disputes or terms.
pub fn refresh(edit tx: Tx, held: TypeLock, customer_id: Int) {
  crate_type_id = held.crate_type_id
  stays = undisputed.stays(history.of_type(edit tx, customer_id, crate_type_id)).for_rent
  lots = stays.filter(stay => stay.departure is none).map(stay => Lot {
    customer_id,
    crate_type_id,
    rent_starts_on: Date.from_day_number(billing.first_rent_day(stay)),
    quantity: stay.quantity,
  })

  tx.execute("""
    delete from {access.all_lots()}
    where customer_id = {customer_id} and crate_type_id = {crate_type_id}
    """)
  _ = tx.insert_all(access.all_lots(), lots)
}

// Refreshes whichever ends of a movement are customers.
pub fn refresh_ends(edit tx: Tx, held: TypeLock, movement: Movement) {
  customer_ids = tx.all<Int>("""
    select id from {access.place_kinds()}
    where (id = {movement.from_id} or id = {movement.to_id}) and kind = 'customer' order by id
    """)
  for id in customer_ids { refresh(edit tx, held, id) }
}
