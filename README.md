# Crates Out With Customers

An HTTP service on Postgres that tracks returnable crates. SPEC.md says what it's for.
