// Crate types, trucks, customers and accounts.
import server/scenarios { anonymous }
import /src/main { with_server }
import /src/scenes { add_driver, add_named, add_shop, office, quantity_body, with_token }

with main

test "the office adds crate types, each under its own name" {
  with_server(() => {
    pallet = `{"name":"Pallet","value_cents":1500}`
    expect anonymous().post("/crate-types", pallet).status() == 401
    expect office().post("/crate-types", pallet).status() == 201
    expect office().post("/crate-types", pallet).status() == 409
    expect office().post("/crate-types", `{"name":"Tray","value_cents":-1}`).status() == 400
    expect office().get("/crate-types").json_at("items")
      == `[{"id":1,"name":"Pallet","value_cents":1500}]`
  })
}

test "drivers see the trucks and the customers, and only the office adds them" {
  with_server(() => {
    (driver, ann) = (add_driver("dan"), add_shop("ann"))
    _ = add_named("/trucks", "Van")
    expect driver.get("/trucks").json_at("items") == `[{"id":4,"name":"Van"}]`
    expect driver.get("/customers").json_at("items") == `[{"id":3,"name":"ann"}]`
    expect ann.client.get("/customers").status() == 403
    expect driver.post("/trucks", `{"name":"Lorry"}`).status() == 403
    expect office().post("/trucks", `{"name":"Van"}`).status() == 409
  })
}

test "a customer's account belongs to a customer, and no other does" {
  with_server(() => {
    expect office().post("/accounts", `{"name":"x","role":"customer"}`).status() == 400
    tied_driver = `{"name":"x","role":"driver","customer_id":3}`
    expect office().post("/accounts", tied_driver).status() == 400
    at_depot = `{"name":"x","role":"customer","customer_id":1}`
    expect office().post("/accounts", at_depot).status() == 404
    expect office().get("/accounts").int_at("items.size") == 1
  })
}

test "only the office hands out tokens, and one ends when it's replaced or revoked" {
  with_server(() => {
    (dan, eve) = (add_driver("dan"), add_driver("eve"))
    expect dan.post("/accounts/3/token", "").status() == 403
    expect office().post("/accounts/2/token", "").status() == 201
    expect dan.get("/trucks").status() == 401 and eve.get("/trucks").status() == 200
    expect office().delete("/accounts/3/token").status() == 204
    expect eve.get("/trucks").status() == 401
  })
}

test "the routes for tokens ignore their body, and can't revoke ADMIN_TOKEN" {
  with_server(() => {
    id = office().post("/accounts", `{"name":"dan","role":"driver"}`).int_at("id")
    issued = office().post("/accounts/{id}/token", quantity_body(1))
    dan = with_token("dan", issued.text_at("token"))
    expect issued.status() == 201 and dan.get("/trucks").status() == 200
    expect office().call("DELETE", "/accounts/{id}/token", quantity_body(1)).status() == 204
    expect dan.get("/trucks").status() == 401

    expect office().delete("/accounts/1/token").status() == 204
    expect office().get("/accounts").status() == 200
  })
}
