// How the server starts: on its settings, and on a database that an older build left.
import sql
import server/db { Schema }
import server/scenarios { run_command, wait }
import server/test_db
import ./scenes { Shop, add_crate_type, amounts, booked, conflict, crates, office, settle, waive }

with main

test "a movement is dated today in the distributor's time zone" {
  test_db.run(main, database.Migrations.steps, settings: ["TIME_ZONE=Pacific/Auckland"], () => {
    _ = add_crate_type("Tray")
    wait(3h)  // It's now noon in UTC, and one in the morning in Auckland.
    bought = office().post("/depot/purchases", `{"crate_type_id":1,"quantity":5}`)
    expect bought.text_at("day") == "2027-03-02"
  })
}

test "the server doesn't start with a short token or an unknown time zone, and says which" {
  (token, zone, named) =
    each(("short", "UTC", "ADMIN_TOKEN"), (admin_token, "Mars/Olympus", "TIME_ZONE"))
  with Keys, KeyChecks = keys_with(token) {
    test_db.run(main, [], autostart: false, settings: ["TIME_ZONE={zone}"], () => {
      ended = run_command("")
      expect ended.exit_code == 2 and ended.stderr.contains(named)
    })
  }
}

// ## Upgrades

// How many of the migrations an older build had. New ones only go at the end, so these stay true.
table OldBuild              | migrations: Int {
  first_release             | 19  // through create_lot
  before_transfer_free_days | 33  // through line_comes_with_its_statement
  before_stale_counts       | 52  // through add_waived_to_line
}

// Starts the server on a database in which that build left these rows.
fn upgrade_from(build: OldBuild, old_rows: Sql, scene: fn()) {
  test_db.run(main, database.Migrations.steps[..build.migrations], inserts: [old_rows], scene)
}

test "terms from before transfers had their own free days give them a drop's" {
  old_rows: Sql = """
    insert into crate_type (name, value_cents) values ('Tray', 500);
    insert into place (kind, name) values ('customer', 'Cafe');
    insert into terms values (3, 1, '2027-01-01', 7, 10, 300)
    """
  upgrade_from(:before_transfer_free_days, old_rows, () => {
    expect office().get("/customers/3/terms").int_at("items.0.transfer_free_days") == 7
  })
}

test "a dispute from before claims had limits stays open, and is settled as usual" {
  old_rows: Sql = """
    insert into place (kind, name) values ('customer', 'Ann'), ('customer', 'Bo');
    with tray as (insert into crate_type (name, value_cents, owned) values ('Tray', 500, 50))
    insert into stock values (1, 1, 0), (3, 1, 49), (4, 1, 1);
    insert into terms values (3, 1, '2027-01-01', 7, 10, 300), (4, 1, '2027-01-01', 7, 10, 300);
    insert into movement (kind, crate_type_id, day, from_id, to_id, quantity, recorded_by)
    values ('purchase', 1, '2027-01-01', null, 1, 50, 1), ('drop', 1, '2027-01-01', 1, 3, 50, 1),
      ('transfer', 1, '2027-01-02', 3, 4, 1, 1);
    insert into dispute (movement_id, customer_id, recorded_quantity, claimed_quantity, note)
    values (3, 4, 1, 100000, '')
    """
  upgrade_from(:first_release, old_rows, () => {
    ann = Shop { id: 3, client: office() }
    expect ann.preview("2027-01-31").int_at("lines.0.disputed") == 99_999
    expect settle(1, 1).status() == 200
    expect ann.preview("2027-01-31").int_at("lines.0.rent_cents") == 11_760
  })
}

test "terms and statements from before fees, waivers and credits show none, and keep their amounts" {
  old_rows: Sql = """
    insert into place (kind, name) values ('customer', 'Ann');
    with tray as (insert into crate_type (name, value_cents, owned) values ('Tray', 700, 10))
    insert into stock values (1, 1, 0), (2, 1, 3), (3, 1, 7);
    insert into terms values (3, 1, '2026-01-01', 7, 10, 300);
    insert into movement (kind, crate_type_id, day, from_id, to_id, quantity, recorded_by)
    values ('purchase', 1, '2026-01-01', null, 1, 10, 1), ('drop', 1, '2026-01-01', 1, 3, 10, 1),
      ('loss', 1, '2026-01-20', 3, 2, 3, 1);
    insert into statement (customer_id, first_day, last_day, total_cents)
    values (3, '2026-01-01', '2026-01-31', 5040);
    insert into statement_line values (1, 1, 7, 204, 2040, 3000, 0, 900, 0, 5040)
    """
  upgrade_from(:first_release, old_rows, () => {
    ann = Shop { id: 3, client: office() }
    expect office().get("/customers/3/terms").int_at("items.0.loss_fee_cents") == 0
    fields = [
      "forfeited_cents", "loss_fees_cents", "waived_cents", "recovered_cents", "correction_cents",
      "total_cents",
    ]
    expect amounts(office().get("/customers/3/statements/1"), fields) == [900, 0, 0, 0, 0, 5040]
    expect amounts(ann.preview("2026-02-01"), fields) == [0, 0, 0, 0, 0, 70]
    expect office().get("/movements/3").json_at("fee_waived") == "false"
    expect waive(3).status() == 200
  })
}

test "a count that was open before the upgrade is stale if its day's drop was recorded after it" {
  old_rows: Sql = """
    insert into place (kind, name) values ('customer', 'Ann');
    insert into crate_type (name, value_cents) values ('Tray', 500);
    insert into terms values (3, 1, '2027-01-01', 7, 10, 300);
    with bought as (update crate_type set owned = 30),
      stocked as (insert into stock values (1, 1, 0), (3, 1, 30))
    insert into movement (kind, crate_type_id, day, from_id, to_id, quantity, recorded_by)
    values ('purchase', 1, '2027-01-01', null, 1, 30, 1), ('drop', 1, '2027-01-01', 1, 3, 10, 1),
      ('drop', 1, '2027-01-20', 1, 3, 20, 1);
    insert into crate_count (customer_id, crate_type_id, day, quantity, counted_by, counted_at)
    values (3, 1, '2027-01-20', 7, 1, now() - interval '1 minute'),
      (3, 1, '2027-01-20', 27, 1, now() + interval '1 minute')
    """
  upgrade_from(:before_stale_counts, old_rows, () => {
    expect conflict(office().post("/counts/1/acceptance", "")) == "stale_count"
    expect booked(office().post("/counts/2/acceptance", "")) == "loss of 3 on 2027-01-20"
  })
}

test "movements from before the database kept each day's end still count" {
  old_rows: Sql = """
    with tray as (insert into crate_type (name, value_cents, owned) values ('Tray', 500, 15))
    insert into stock values (1, 1, 7), (2, 1, 8);
    insert into movement (kind, crate_type_id, day, from_id, to_id, quantity, recorded_by)
    values ('loss', 1, '2027-01-10', 1, 2, 8, 1), ('purchase', 1, '2027-01-10', null, 1, 5, 1),
      ('purchase', 1, '2027-01-05', null, 1, 10, 1)
    """
  upgrade_from(:first_release, old_rows, () => {
    expect office().post("/depot/finds", crates(3, "2027-01-11")).status() == 201
    expect test_db.rows("select quantity from day_end order by place_id, day").flat_map(row => row)
      == ["10", "7", "10", "8", "5"]
  })
}
