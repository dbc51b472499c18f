// Who is calling, and which rows they may reach. A statement takes each table from one of these
// functions, so a handler can't forget whose rows they are.

import error
import json { Json }
import keys
import sql { Row }
import time { Date }
import server/auth
import server/db { Tx }
import server/http { SignedIn }
import server/row
import server/row_ids
import server/tables
import server/verbs
import ./disputes { Dispute }
import ./ledger { Movement }

// ## Callers

// In order of rank, since the library knows a role by its number.
pub type Role = customer | driver | office
pub Role is Json, Row

pub type Office = verbs.HasRole<Text, 2>

// A driver, or the office.
pub type Crew = verbs.HasRole<Text, 1>

// Anyone who is signed in. Only a customer's account has a `customer_id`.
pub check User { pub readonly by: SignedIn<Text>, role: Role, customer_id: Int? }

data Standing is Row { id: Int, role: Role, customer_id: Int? }

pub User is verbs.Caller<Text> {
  checks = ["account"]
  fn admit(take by: SignedIn<Text>, _given: (), edit tx: Tx) -> User { user_of(by, edit tx) }
}

fn user_of(take by: SignedIn<Text>, edit tx: Tx) -> User {
  found = row.required(tx.find<Standing>(Accounts.rows(), account_id(by)))
  User { by, role: found.role, customer_id: found.customer_id }
}

// The office, or the customer that the path names.
pub check ForCustomer { pub readonly user: User, pub readonly id: Int }

data InPath { customer_id: Int }

pub ForCustomer is verbs.Caller<Text> {
  checks = ["office or that customer"]

  fn admit(take by: SignedIn<Text>, given: InPath, edit tx: Tx) -> ForCustomer {
    user = user_of(by, edit tx)
    if user.role == :driver { fail error.forbidden() }
    id = reach_customer(edit tx, user, given.customer_id)
    ForCustomer { user, id }
  }
}

// The same, or any driver.
pub check AtCustomer { pub readonly user: User, pub readonly id: Int }

pub AtCustomer is verbs.Caller<Text> {
  checks = ["office, driver or that customer"]

  fn admit(take by: SignedIn<Text>, given: InPath, edit tx: Tx) -> AtCustomer {
    user = user_of(by, edit tx)
    id = reach_customer(edit tx, user, given.customer_id)
    AtCustomer { user, id }
  }
}

// Fails with 404 if there's no such customer, or if the user is another.
fn reach_customer(edit tx: Tx, user: User, id: Int) -> Int {
  if user.role == :customer and user.customer_id != id { fail error.not_found() }
  error.found(tx.one<Int>("select id from {Places.rows()} where id = {id} and kind = 'customer'"))
}

// The office may act for any customer. This doesn't look whether there is one with that id.
pub fn for_customer(office: Office, id: Int) -> ForCustomer {
  ForCustomer { user: as_user(office), id }
}

pub fn ForCustomer.is_office(self) -> Bool { @user.role == :office }

// Names a driver, or a customer with all their accounts. It's none for the office.
pub fn User.sender(self) -> Text? {
  if @customer_id is some(id) { return "customer {id}" }
  if @role == :driver { "driver {account_id(@by)}" } else { none }
}

pub fn as_user(office: Office) -> User {
  User { by: office.caller, role: :office, customer_id: none }
}

pub fn crew_as_user(crew: Crew) -> User {
  role: Role = if crew.caller.role == Int(Role.office) { :office } else { :driver }
  User { by: crew.caller, role, customer_id: none }
}

pub fn account_id(by: SignedIn<Text>) -> Int {
  by.id.to_int() else panic("sign_in names an account by its number")
}

// The first account, which a migration adds.
const admin_id: Str = "1"

// A request holds one of the database's 16 connections until it ends. So a driver, or a customer
// with all their accounts, may only have this many requests open. A browser opens no more.
pub const calls_at_once = 6

// The office may have this many times as many, which is more than a server runs at once.
const office_size = 100

// The admin's token is a setting. Every other is stored, as its hash.
pub fn sign_in(request: http.SignInRequest, admin_token: keys.Key) -> auth.SignIn<Text> {
  proof = auth.verify_key("ADMIN_TOKEN", request.bearer(), admin_token) catch e {
    return auth.key_unavailable(e)
  }

  if proof is not none {
    return auth
      .by_proof_lookup(proof, _ => :found(copy admin_id, Int(Role.office)))
      .with_tenant_size(_ => office_size)
  }

  var found: Standing? = none
  signed_in = auth.by_hash(request.bearer(), hash => {
    owner = Accounts.whole().find_by_token<Standing>("token_hash", hash) else return :unknown
    found = owner
    :found("{owner.id}", Int(owner.role))
  })

  if found?.customer_id is some(id) { return signed_in.limit_by_tenant(_ => "customer {id}") }
  if found?.role == :office { signed_in.with_tenant_size(_ => office_size) } else { signed_in }
}

// ## Tables

pub type CrateTypes {}
CrateTypes is tables.Shared { name = "crate_type" }

pub CrateTypes is row_ids.Table {
  Key = Int
  fn column() -> row_ids.Column { CrateTypes.whole().ids_in("id") }
}

pub fn crate_types() -> sql.Rows<CrateTypes> { CrateTypes.rows().read_only() }

pub fn crate_types_for(_: Office) -> sql.Writable<CrateTypes, sql.Everyone> { CrateTypes.rows() }

pub type Places {}

Places is tables.Shared {
  name = "place"
  fixed = ["kind"]
}

pub Places is row_ids.Table {
  Key = Int
  fn column() -> row_ids.Column { Places.whole().ids_in("id") }
}

pub data PlaceKindRow is Row { id: Int, kind: Text }

// This leaves out the names, which customers mustn't see.
pub fn place_kinds() -> sql.Rows<PlaceKindRow> { "select id, kind from {Places.rows()}" }

pub fn places_seen_by(_: Crew) -> sql.Rows<Places> { Places.rows().read_only() }

pub fn places_for(_: Office) -> sql.Writable<Places, sql.Everyone> { Places.rows() }

pub type Accounts {}

Accounts is tables.Shared {
  name = "account"
  fixed = ["role", "customer_id"]
}

pub Accounts is row_ids.Table {
  Key = Int
  fn column() -> row_ids.Column { Accounts.whole().ids_in("id") }
}

pub fn accounts_for(_: Office) -> sql.Writable<Accounts, sql.Everyone> { Accounts.rows() }

pub type Stock {}
Stock is tables.Shared { name = "stock" }

pub fn stock_for(_: Office) -> sql.Rows<Stock> { Stock.rows().read_only() }

pub fn stock_seen_by(_: Crew) -> sql.Rows<Stock> { Stock.rows().read_only() }

pub fn stock_of(customer: ForCustomer) -> sql.Rows<Stock> {
  Stock.rows().where("place_id = {customer.id}").read_only()
}

pub type DayEnds {}
DayEnds is tables.Shared { name = "day_end" }

pub fn day_ends_of(customer: ForCustomer) -> sql.Rows<DayEnds> {
  DayEnds.rows().where("place_id = {customer.id}").read_only()
}

pub type AgreedTerms {}
AgreedTerms is tables.Shared { name = "terms" }

pub fn terms_for(_: Office) -> sql.Writable<AgreedTerms, sql.Everyone> { AgreedTerms.rows() }

pub fn terms_of(customer: ForCustomer) -> sql.Rows<AgreedTerms> {
  AgreedTerms.rows().where("customer_id = {customer.id}").read_only()
}

pub type Movements {}

Movements is tables.Shared {
  name = "movement"
  fixed = ["kind", "crate_type_id", "day", "from_id", "to_id"]
}

pub Movements is row_ids.Table {
  Key = Int
  fn column() -> row_ids.Column { Movements.whole().ids_in("id") }
}

// A customer sees those to or from them, and a driver sees those that they recorded.
pub fn movements_seen_by(user: User) -> sql.Rows<Movements> {
  rows = match user.role {
    :office => Movements.rows()
    :driver => Movements.rows().where("recorded_by = {account_id(user.by)}")
    :customer =>
      Movements.rows().where_any(["from_id = {user.customer_id}", "to_id = {user.customer_id}"])
  }

  rows.read_only()
}

pub type Waivers {}
Waivers is tables.Shared { name = "waiver" }

pub fn waivers_for(_: Office) -> sql.Writable<Waivers, sql.Everyone> { Waivers.rows() }

// Whoever sees a movement sees whether its fee was waived.
pub fn with_waivers(movements: sql.Rows<Movements>) -> sql.Rows<Movement> {
  """
    select movement.*, waiver.movement_id is not null as fee_waived
    from {movements} left join {Waivers.rows()} on waiver.movement_id = movement.id
    """
}

pub type Corrections {}
Corrections is tables.Shared { name = "correction" }

pub fn corrections_for(_: Office) -> sql.Writable<Corrections, sql.Everyone> { Corrections.rows() }

// Whoever sees a movement sees how its count has changed.
pub fn corrections_seen_by(user: User) -> sql.Rows<Corrections> {
  Corrections.rows()
    .where("movement_id in (select movement.id from {movements_seen_by(user)})")
    .read_only()
}

pub type Disputes {}

Disputes is tables.Shared {
  name = "dispute"
  fixed = ["movement_id", "customer_id"]
}

pub Disputes is row_ids.Table {
  Key = Int
  fn column() -> row_ids.Column { Disputes.whole().ids_in("id") }
}

pub fn disputes_for(_: Office) -> sql.Writable<Disputes, sql.Everyone> { Disputes.rows() }

pub fn disputes_of(customer: ForCustomer) -> sql.Writable<Disputes, sql.Everyone> {
  Disputes.rows().restrict_to("customer_id = {customer.id}")
}

// A customer sees their own, and the other party's to a transfer, but not the notes on those.
pub fn disputes_seen_by(user: User) -> sql.Rows<Dispute> {
  if user.role == :driver { fail error.forbidden() }
  if user.role == :office { return "select * from {Disputes.rows()}" }

  me = user.customer_id
  seen = Disputes.rows().where_any([
    "customer_id = {me}",
    "movement_id in (select movement.id from {movements_seen_by(user)} where kind = 'transfer')",
  ])
  """
    select id, movement_id, customer_id, status, recorded_quantity, claimed_quantity, opened_at,
      settled_quantity, settled_by, settled_at,
      case when customer_id = {me} then note end as note,
      case when customer_id = {me} then settlement_note end as settlement_note
    from {seen}
    """
}

pub type Counts {}

Counts is tables.Shared {
  name = "crate_count"
  fixed = ["customer_id", "crate_type_id", "day", "quantity", "counted_by"]
}

pub Counts is row_ids.Table {
  Key = Int
  fn column() -> row_ids.Column { Counts.whole().ids_in("id") }
}

pub fn counts_for(_: Office) -> sql.Writable<Counts, sql.Everyone> { Counts.rows() }

pub fn counts_at(customer: AtCustomer) -> sql.Writable<Counts, sql.Everyone> {
  Counts.rows()
    .restrict_to("customer_id = {customer.id} and counted_by = {account_id(customer.user.by)}")
}

// A customer sees those of their crates, and a driver sees those that they sent.
pub fn counts_seen_by(user: User) -> sql.Rows<Counts> {
  rows = match user.role {
    :office => Counts.rows()
    :driver => Counts.rows().where("counted_by = {account_id(user.by)}")
    :customer => Counts.rows().where("customer_id = {user.customer_id}")
  }

  rows.read_only()
}

pub type Lots {}
Lots is tables.Shared { name = "lot" }

pub fn lots_for(_: Office) -> sql.Rows<Lots> { Lots.rows().read_only() }

pub type Statements {}
Statements is tables.Shared { name = "statement" }

pub Statements is row_ids.Table {
  Key = Int
  fn column() -> row_ids.Column { Statements.whole().ids_in("id") }
}

pub fn statements_for(_: Office) -> sql.Writable<Statements, sql.Everyone> { Statements.rows() }

pub fn statements_of(customer: ForCustomer) -> sql.Rows<Statements> {
  Statements.rows().where("customer_id = {customer.id}").read_only()
}

pub type Lines {}
Lines is tables.Shared { name = "statement_line" }

pub fn lines_for(_: Office) -> sql.Writable<Lines, sql.Everyone> { Lines.rows() }

pub fn lines_of(customer: ForCustomer) -> sql.Rows<Lines> {
  Lines.rows()
    .where("statement_id in (select statement.id from {statements_of(customer)})")
    .read_only()
}

// ## Tables for the bookkeeping
// These have everyone's rows, and need no caller. package.stet says which modules may call them.

pub fn ledger_crate_types() -> sql.Writable<CrateTypes, sql.Everyone> { CrateTypes.rows() }

pub fn ledger_stock() -> sql.Writable<Stock, sql.Everyone> { Stock.rows() }

pub fn ledger_movements() -> sql.Writable<Movements, sql.Everyone> { Movements.rows() }

pub fn all_movements() -> sql.Rows<Movements> { Movements.rows().read_only() }

pub fn all_day_ends() -> sql.Rows<DayEnds> { DayEnds.rows().read_only() }

pub fn all_terms() -> sql.Rows<AgreedTerms> { AgreedTerms.rows().read_only() }

pub fn all_disputes() -> sql.Rows<Disputes> { Disputes.rows().read_only() }

pub fn all_lots() -> sql.Writable<Lots, sql.Everyone> { Lots.rows() }

// ## Rows for counts.stet
// Whoever sees a count sees how it compares with the books and with other counts.

// A driver may count at any customer, and so learns their balance.
pub fn day_ends_for_counts(user: User) -> sql.Rows<DayEnds> {
  rows = DayEnds.rows().read_only()
  if user.role == :customer { rows.where("place_id = {user.customer_id}") } else { rows }
}

// A place and a crate type.
pub data Holding is Row { place_id: Int, crate_type_id: Int }
pub data AcceptedCount is Row { id: Int, customer_id: Int, crate_type_id: Int, day: Date }

// These two have everyone's rows, and leave out the quantities.
pub fn holdings() -> sql.Rows<Holding> { "select place_id, crate_type_id from {Stock.rows()}" }

pub fn accepted_counts() -> sql.Rows<AcceptedCount> {
  "select id, customer_id, crate_type_id, day from {Counts.rows()} where status = 'accepted'"
}

// ## Rows for locks.stet
// Only writable rows can be locked, and that module gets none. These two return the id that they
// locked, or none if there's no such row.

pub fn lock_customer_row(edit tx: Tx, id: Int) -> Int? {
  tx.one<Int>(
    "select id from {Places.rows()} where id = {id} and kind = 'customer' for no key update"
  )
}

pub fn lock_crate_type_row(edit tx: Tx, id: Int) -> Int? {
  tx.one<Int>("select id from {CrateTypes.rows()} where id = {id} for no key update")
}

pub data DayEndKey is Row { place_id: Int, crate_type_id: Int, day: Date }

// This leaves out the quantities.
pub fn day_end_keys() -> sql.Rows<DayEndKey> {
  "select place_id, crate_type_id, day from {DayEnds.rows()}"
}
