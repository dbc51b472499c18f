// The tables, and the rules that the database itself enforces.
import server/db
import server/idempotency_sql

pub type Migrations {}

// At startup the server runs any of these that it hasn't run before. To change a table, add a step
// at the end, and never edit one that has run.
pub Migrations is db.Schema {
  steps = [
    // Another app has another id, so neither starts on the other's database.
    db.app_id("8c94f59d50ef9e82"),
    idempotency_sql.create_table,
    db.step(
      "create_crate_type",
      """
        create table crate_type (
          id bigserial primary key,
          name text not null unique,
          value_cents bigint not null check (value_cents >= 0))
        """,
    ),
    db.step(
      "create_place",
      """
        create table place (
          id bigserial primary key,
          kind text not null check (kind in ('depot', 'lost', 'truck', 'customer')),
          name text not null,
          unique (kind, name));
        insert into place (kind, name) values ('depot', 'Depot'), ('lost', 'Lost')
        """,
    ),
    db.step(
      "create_account",
      """
        create table account (
          id bigserial primary key,
          name text not null,
          role text not null check (role in ('customer', 'driver', 'office')),
          customer_id bigint references place,
          token_hash bytea unique,
          check ((role = 'customer') = (customer_id is not null)));
        insert into account (name, role) values ('admin', 'office')
        """,
    ),
  ]
}
