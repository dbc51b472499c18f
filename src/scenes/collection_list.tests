// The customers most worth a collection trip.
import /src/main { with_server }
import /src/scenes {
  add_crate_type, crates, date, office, set_terms, settle, start_round, today, trips, with_field,
}

with main

test "the collection list ranks customers by the value of their overdue crates" {
  with_server(() => {
    round = start_round()
    (ann, bo) = (round.ann, round.bo)
    _ = round.drop(ann, 10, "2027-02-22")  // Today is the first day of rent for these.
    _ = round.drop(ann, 90, "2027-02-23")  // It's the last free day for these.
    drop = round.drop(bo, 12, "2027-01-01").int_at("id")
    expect trips() == [("bo", 6000), ("ann", 5000)]

    id = bo.dispute(drop, 9).int_at("id")
    expect trips() == [("ann", 5000), ("bo", 4500)]
    _ = settle(id, 12)
    expect trips() == [("bo", 6000), ("ann", 5000)]

    // In a tie, whoever has been overdue longer comes first.
    _ = round.collect(bo, 2, "2027-03-01")
    expect trips() == [("bo", 5000), ("ann", 5000)]
    expect office().get("/collection-list").int_at("items.1.days_overdue") == 1
    next = office().get("/collection-list?limit=1").text_at("next")
    expect office().get("/collection-list?after={next}").text_at("items.0.name") == "ann"

    _ = ann.pass_to(bo, 10, "2027-03-01")
    expect trips() == [("bo", 5000)]
    set_terms(ann, free_days: 6)
    expect trips() == [("ann", 45_000), ("bo", 5000)]
  })
}

test "a few pallets can be worth a trip more than many trays" {
  with_server(() => {
    (round, pallet) = (start_round(), add_crate_type("Pallet", value_cents: 4000))
    set_terms(round.bo, crate_type_id: pallet)
    pallets = crates(3, "2027-01-01", pallet)
    _ = office().post("/depot/purchases", pallets)
    _ = office().post("/trucks/{round.van}/loads", pallets)
    _ = office().post("/customers/{round.bo.id}/drops", with_field(pallets, "truck_id", round.van))
    _ = round.drop(round.bo, 1, "2027-01-01")
    _ = round.drop(round.ann, 20, "2027-01-01")
    expect trips() == [("bo", 12_500), ("ann", 10_000)]

    // Each type has its own line, and its own earlier total.
    expect round.bo.bill("2027-01-31").int_at("total_cents") == 4 * (300 + 24 * 10)
    february = round.bo.bill("2027-02-28")
    expect [0, 1].map(i => february.int_at("lines.{i}.total_cents")) == [280, 3 * 280]
  })
}

test "the collection list finds old crates behind many later drops" {
  with_server(() => {
    round = start_round()
    ann = round.ann
    _ = round.drop(ann, 5, "2027-01-01")
    set_terms(ann, "2027-01-02", free_days: 90)
    for n in 0..70 { _ = round.drop(ann, 1, date(1 + n % today)) }
    _ = round.collect(ann, 2, "2027-03-01")
    expect trips() == [("ann", 3 * 500)]
    expect office().get("/collection-list").int_at("items.0.days_overdue") == 53
  })
}

test "the collection list has a transfer's crates while the same day's drop is still free" {
  with_server(() => {
    round = start_round(value_cents: 600)
    (ann, bo) = (round.ann, round.bo)
    set_terms(bo, transfer_free_days: 0)
    _ = round.drop(ann, 4, "2027-03-01")
    drop = round.drop(bo, 5, "2027-03-01").int_at("id")
    transfer = ann.pass_to(bo, 4, "2027-03-01").int_at("id")
    expect trips() == [("bo", 2400)]
    expect office().get("/collection-list").int_at("items.0.overdue_crates") == 4

    // Each dispute is about its own movement's crates, and a collection takes the transfer's.
    expect bo.dispute(drop, 3).status() == 201 and trips() == [("bo", 2400)]
    expect bo.dispute(transfer, 3).status() == 201 and trips() == [("bo", 1800)]
    expect round.collect(bo, 2, "2027-03-01").status() == 201 and trips() == [("bo", 600)]
  })
}
