// Statements, and the stays that show how their rent came about.
import tasks
import server/scenarios { kill, start }
import /src/main { with_server }
import /src/scenes { amounts, crates, office, set_terms, start_round, start_with_ten }

with main

test "a statement has rent past the free days, deposits and refunds" {
  with_server(() => {
    round = start_round()
    ann = round.ann
    _ = round.drop(ann, 10, "2027-01-01")
    set_terms(ann, "2027-01-10", free_days: 2, rent: 25, deposit: 400)
    _ = round.drop(ann, 5, "2027-01-20")
    _ = round.collect(ann, 12, "2027-01-25")
    _ = office().post("/customers/{ann.id}/losses", crates(1, "2027-01-30"))

    // The first 10 pay for the 8th to the 24th. The next pay from the 22nd: two of them for 3 days,
    // one for 8 and two for 10.
    issued = ann.bill("2027-01-31")
    expect issued.text_at("first_day") == "2027-01-01"
    expect issued.int_at("lines.0.held") == 2
    expect issued.int_at("lines.0.crate_days") == 170 + 34
    expect issued.int_at("lines.0.rent_cents") == 170 * 10 + 34 * 25
    expect issued.int_at("lines.0.deposits_cents") == 10 * 300 + 5 * 400
    expect issued.int_at("lines.0.refunds_cents") == 10 * 300 + 2 * 400
    expect issued.int_at("lines.0.forfeited_cents") == 400
    expect issued.int_at("total_cents") == 2550 + 5000 - 3800

    kill()
    start([])
    expect ann.client.get("/customers/{ann.id}/statements/1").body == issued.body
    expect round.bo.client.get("/customers/{round.bo.id}/statements/1").status() == 404
    expect ann.bill("2027-01-31").status() == 409 and ann.bill("2027-03-01").status() == 400
    by_driver = round.driver.post("/customers/{ann.id}/statements", `{"through":"2027-02-28"}`)
    expect by_driver.status() == 403
    expect ann.bill("2027-02-28").int_at("total_cents") == 2 * 28 * 25
  })
}

test "statements that are issued at once don't bill a day twice" {
  with_server(() => {
    round = start_round()
    _ = round.drop(round.ann, 1, "2027-01-01")
    days = ["2027-01-31", "2027-01-31", "2027-01-15"]
    _ = simulate(only: [], () => tasks.map_index(3, i => round.ann.bill(days[i]).status()))
    issued = office().get("/customers/{round.ann.id}/statements")
    totals =
      List.filled_by(issued.int_at("items.size"), i => issued.int_at("items.{i}.total_cents"))
    expect totals.sum() == 300 + 24 * 10
  })
}

test "a customer sees which drop each return was matched to" {
  with_server(() => {
    round = start_round()
    ann = round.ann
    first = round.drop(ann, 10, "2027-01-01").int_at("id")
    second = round.drop(ann, 5, "2027-01-20").int_at("id")
    _ = round.collect(ann, 1, "2027-01-21")
    collection = round.collect(ann, 11, "2027-02-03").int_at("id")

    stays = ann.client.get("/customers/{ann.id}/stays?from=2027-02-01&through=2027-02-28")
    expect stays.int_at("items.size") == 3
    expect [0, 1, 2].map(i => stays.int_at("items.{i}.arrival_id")) == [first, second, second]
    expect [0, 1].all(i => stays.int_at("items.{i}.departure_id") == collection)
    expect [0, 1, 2].map(i => stays.int_at("items.{i}.rent_cents")) == [9 * 20, 2 * 20, 3 * 280]
    expect ann.client.get("/customers/{ann.id}/stays?from=2027-03-02").status() == 400
  })
}

test "a day's departures stay in the order that they were recorded" {
  with_server(() => {
    round = start_round()
    ann = round.ann
    _ = round.drop(ann, 3, "2027-01-01")
    left = [
      round.collect(ann, 1, "2027-01-10"),
      ann.pass_to(round.bo, 1, "2027-01-10"),
      round.collect(ann, 1, "2027-01-10"),
    ]

    stays = ann.client.get("/customers/{ann.id}/stays?from=2027-01-01")
    for at, reply in left {
      expect stays.int_at("items.{at}.departure_id") == reply.int_at("id")
    }
  })
}

test "a day's recovery, transfer and drop leave in that order, each with its own free days" {
  with_server(() => {
    round = start_with_ten()
    (ann, bo) = (round.ann, round.bo)
    set_terms(ann, "2026-01-01", transfer_free_days: 2, loss_fee: 400)
    _ = round.drop(bo, 4, "2026-01-01")
    _ = ann.write_off(3, "2026-01-05")
    _ = round.collect(ann, 7, "2026-01-05")
    drop = round.drop(ann, 5, "2026-01-20").int_at("id")
    transfer = bo.pass_to(ann, 4, "2026-01-20").int_at("id")
    recovery = round.recover(ann, 3, "2026-01-20").int_at("id")
    _ = round.collect(ann, 5, "2026-01-25")

    stays = ann.client.get("/customers/{ann.id}/stays?from=2026-01-20&through=2026-01-31")
    expect List.filled_by(stays.int_at("items.size"), i => {
      ["quantity", "arrival_id", "rent_cents"].map(field => stays.int_at("items.{i}.{field}"))
    }) == [[3, recovery, 150], [2, transfer, 60], [2, transfer, 200], [5, drop, 250]]

    draft = ann.preview("2026-01-31")
    expect amounts(draft, ["held", "rent_cents", "deposits_cents", "refunds_cents"])
      == [7, 660, 6600, 3600]
    expect amounts(draft, ["loss_fees_cents", "recovered_cents", "total_cents"])
      == [1200, 2100, 2760]

    // The transfer's have been overdue from 22 January through today.
    trip = office().get("/collection-list")
    fields = ["customer_id", "overdue_crates", "days_overdue"]
    expect fields.map(field => trip.int_at("items.0.{field}")) == [ann.id, 7, 404]
  })
}
