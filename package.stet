stet 55 sha384:26ddffcae810c9e652173bd82c143449b901fbec22662ef3d37be99e9c436ea6b13803723d2f2c6d0cbd96cded67af8a

// All that this program may access. If its code needs more, stet check says what to add.
limits src/main.stet
  may listen on ($HOST or 127.0.0.1):($PORT or 8080)
  may connect to $DATABASE_URL

  // One file says which rows a statement can reach. Plain SQL can reach any.
  only src/access may use server/tables
  only src/ledger may use src/access.ledger_crate_types, src/access.ledger_stock, src/access.ledger_movements
  only src/history may use src/access.all_movements, src/access.all_disputes
  only src/history, src/ledger may use src/access.all_terms
  only src/lots may use src/access.all_day_ends, src/access.all_lots
  only src/locks may use src/access.lock_customer_row, src/access.lock_crate_type_row
  only src/locks may use src/access.for_customer, src/access.day_end_keys
  only src/counts may use src/access.day_ends_for_counts, src/access.holdings, src/access.accepted_counts

  // A whole history can be too long to read while other writes wait for a crate type's lock.
  only src/statements, src/stays may use src/history.through

  nobody may use db.unchecked
