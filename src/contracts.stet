// A customer's contract is a set of terms for each crate type, each with the day that it starts.
// Crates keep the terms of the day that they arrived.
import error
import json { Json }
import sql { Row }
import server/db { Page, Tx }
import server/http
import server/verbs { Verbs }
import ./access { ForCustomer, Office }
import ./locks
import ./lots
import ./places
import ./units { Cents, Day, FreeDays, Paging }

pub fn add_routes(edit router: http.Router<Text>) {
  router.query("GET /customers/:customer_id/terms", list_terms)
  router.change("POST /customers/:customer_id/terms", set_terms)
}

// `transfer_free_days` is for crates that another customer passes on, and may be left out.
data AgreedTerms is Row {
  crate_type_id: Int,
  starts_on: Day,
  free_days: FreeDays,
  transfer_free_days: FreeDays?,
  daily_rent_cents: Cents,
  deposit_cents: Cents,
  loss_fee_cents: Cents = 0,
}

AgreedTerms is Json { null_is_none = false }

fn AgreedTerms.in_full(self) -> AgreedTerms {
  AgreedTerms { ..self, transfer_free_days: @transfer_free_days else @free_days }
}

fn list_terms(customer: ForCustomer, edit tx: Tx, paging: Paging) -> Page<AgreedTerms> {
  page = tx.page<AgreedTerms>(access.terms_of(customer), "crate_type_id, starts_on", paging.page())
  Page { items: page.items.map(terms => terms.in_full()), next: page.next }
}

// This replaces any terms that start on the same day, which is how to mend a mistake.
fn set_terms(office: Office, edit tx: Tx, customer_id: Int, new: AgreedTerms) -> AgreedTerms {
  if new.transfer_free_days is some(days) and days > new.free_days {
    fail error.bad_request("transfer_free_days can't be more than free_days.")
  }

  places.check_exists(edit tx, :customer, customer_id)
  held = locks.lock_type(edit tx, access.as_user(office), new.crate_type_id)
  tx.execute("""
    insert into {access.terms_for(office)}
      (customer_id, crate_type_id, starts_on, free_days, transfer_free_days, daily_rent_cents,
        deposit_cents, loss_fee_cents)
    values ({customer_id}, {new.crate_type_id}, {new.starts_on}, {new.free_days},
      {new.transfer_free_days}, {new.daily_rent_cents}, {new.deposit_cents}, {new.loss_fee_cents})
    on conflict (customer_id, crate_type_id, starts_on) do update
    set free_days = excluded.free_days, transfer_free_days = excluded.transfer_free_days,
      daily_rent_cents = excluded.daily_rent_cents, deposit_cents = excluded.deposit_cents,
      loss_fee_cents = excluded.loss_fee_cents
    """)
  lots.refresh(edit tx, held, customer_id)
  new.in_full()
}
