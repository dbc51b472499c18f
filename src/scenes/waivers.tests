// Loss fees that the office waives.
import tasks
import /src/main { with_server }
import /src/scenes {
  amounts, conflict, correct, crates, office, set_terms, settle, start_round_with_fees,
  start_with_ten, waive, whereabouts,
}

with main

const fee_fields: [Str] = ["loss_fees_cents", "waived_cents", "total_cents"]

test "a waiver shows on its own movement, stays through a correction and moves no crates" {
  with_server(() => {
    round = start_with_ten()
    (ann, loss) = (round.ann, round.lose_three())
    expect ann.write_off(1, "2026-01-20").json_at("fee_waived") == "false"
    before = ann.client.get("/movements/{loss}")
    expect before.json_at("fee_waived") == "false"

    waived = waive(loss)
    expect waived.status() == 200 and whereabouts() == [500, 490, 6, 4]
    expect waived.body == before.body.replace(`"fee_waived":false`, `"fee_waived":true`)
    expect ann.client.get("/movements/{loss}").body == waived.body
    list = ann.client.get("/movements")
    expect [0, 1, 2].map(i => list.json_at("items.{i}.fee_waived")) == ["false", "true", "false"]
    expect correct(loss, 0).json_at("fee_waived") == "true"
    expect conflict(waive(loss)) == "already_waived"
  })
}

test "only the office waives a fee, and only that of a loss at a customer" {
  with_server(() => {
    round = start_with_ten()
    (ann, loss) = (round.ann, round.lose_three())
    for client in [ann.client, round.bo.client, round.driver] {
      expect client.post("/movements/{loss}/waiver", "").status() == 403
    }

    one = crates(1, "2026-01-21")
    for other in [
      round.drop(ann, 1, "2026-01-21"),
      round.collect(ann, 1, "2026-01-21"),
      round.recover(ann, 1, "2026-01-21"),
      ann.pass_to(round.bo, 1, "2026-01-21"),
      office().post("/trucks/{round.van}/losses", one),
      office().post("/depot/losses", one),
      office().post("/depot/purchases", one),
    ] {
      expect conflict(waive(other.int_at("id"))) == "not_customer_loss"
    }

    expect waive(99).status() == 404
    expect not office().get("/movements").contains(`"fee_waived":true`)
  })
}

test "when clerks waive a fee at once, it's waived once" {
  with_server(() => {
    round = start_with_ten()
    loss = round.lose_three()
    replies = simulate(only: [], () => tasks.map_index(3, _ => waive(loss)))
    refused = replies.filter(reply => reply.status() != 200)
    expect refused.map(reply => conflict(reply)) == ["already_waived", "already_waived"]
    expect amounts(round.ann.preview("2026-01-31"), fee_fields) == [1200, 1200, 5040]
  })
}

test "a waived fee stays on the statement, and comes off its total on the day of the loss" {
  with_server(() => {
    round = start_with_ten()
    (ann, loss) = (round.ann, round.lose_three())
    expect amounts(ann.preview("2026-01-31"), fee_fields) == [1200, 0, 6240]
    expect waive(loss).status() == 200
    draft = ann.preview("2026-01-31")
    expect amounts(draft, ["held", "rent_cents", "deposits_cents", "forfeited_cents"])
      == [7, 2040, 3000, 900]
    expect amounts(draft, fee_fields) == [1200, 1200, 5040] and whereabouts() == [500, 490, 7, 3]
    expect ["2026-01-19", "2026-01-20"].map(day => ann.preview(day).int_at("lines.0.waived_cents"))
      == [0, 1200]
  })
}

test "a fee that's waived after it was billed is the next statement's correction, once" {
  with_server(() => {
    round = start_with_ten()
    (ann, loss) = (round.ann, round.lose_three(is_by_count: true))
    january = ann.bill("2026-01-31")
    expect amounts(january, fee_fields) == [1200, 0, 6240] and waive(loss).status() == 200
    expect ann.client.get("/customers/{ann.id}/statements/1").body == january.body

    fields = ["rent_cents", "waived_cents", "correction_cents", "total_cents"]
    expect amounts(ann.bill("2026-02-01"), fields) == [70, 0, -1200, -1130]
    expect amounts(ann.preview("2026-02-02"), fields) == [70, 0, 0, 70]
  })
}

test "a waiver is of its own loss's crates, each at the terms it arrived under" {
  with_server(() => {
    round = start_round_with_fees()
    ann = round.ann
    set_terms(ann, "2026-01-10", rent: 20, deposit: 100, loss_fee: 900)
    for day in ["2026-01-01", "2026-01-10"] { _ = round.drop(ann, 5, day) }
    _ = ann.write_off(3, "2026-01-20")
    _ = waive(ann.write_off(4, "2026-01-20").int_at("id"))
    draft = ann.preview("2026-01-31")
    expect amounts(draft, ["held", "rent_cents", "deposits_cents", "forfeited_cents"])
      == [3, 1620, 2000, 1700]
    expect amounts(draft, fee_fields) == [3800, 2600, 4820]
  })
}

test "a waiver follows its fee through a dispute, a settlement and a correction" {
  with_server(() => {
    round = start_with_ten()
    (ann, loss) = (round.ann, round.lose_three())
    _ = waive(loss)
    id = ann.dispute(loss, 1).int_at("id")
    draft = ann.preview("2026-01-31")
    expect draft.int_at("lines.0.disputed") == 2 and amounts(draft, fee_fields) == [400, 400, 5040]
    _ = settle(id, 2)
    expect amounts(ann.preview("2026-01-31"), fee_fields) == [800, 800, 5160]
    _ = correct(loss, 5)
    expect amounts(ann.preview("2026-01-31"), fee_fields) == [2000, 2000, 4800]
  })
}

test "a fee of 0 may be waived, and stays waived when the terms get one" {
  with_server(() => {
    round = start_with_ten()
    ann = round.ann
    set_terms(ann, "2026-01-01")
    expect waive(round.lose_three()).status() == 200
    expect amounts(ann.preview("2026-01-31"), fee_fields) == [0, 0, 5040]
    set_terms(ann, "2026-01-01", loss_fee: 400)
    expect amounts(ann.preview("2026-01-31"), fee_fields) == [1200, 1200, 5040]
  })
}

test "a recovered crate whose fee was waived earns back only its deposit" {
  with_server(() => {
    round = start_with_ten()
    (ann, loss) = (round.ann, round.lose_three())
    _ = waive(loss)
    _ = round.recover(ann, 3, "2026-01-25")
    _ = round.collect(ann, 10, "2026-01-25")

    // Every crate is back, so all that Ann owes is rent.
    draft = ann.preview("2026-01-31")
    expect amounts(draft, ["rent_cents", "recovered_cents"]) == [1550, 900]
    expect amounts(draft, fee_fields) == [1200, 1200, 1550]
  })
}

test "a fee that was credited on a recovery isn't given back again by a waiver" {
  with_server(() => {
    round = start_with_ten()
    (ann, loss) = (round.ann, round.lose_three())
    _ = round.recover(ann, 2, "2026-01-25")
    expect ann.bill("2026-01-31").int_at("lines.0.recovered_cents") == 2 * (400 + 300)
    _ = waive(loss)
    expect ann.preview("2026-02-01").int_at("lines.0.correction_cents") == -400
  })
}

test "a waived loss, a collection and another loss on one day are each billed in their own way" {
  with_server(() => {
    round = start_with_ten()
    ann = round.ann
    _ = waive(ann.write_off(2, "2026-01-20").int_at("id"))
    _ = round.collect(ann, 1, "2026-01-20")
    _ = ann.write_off(2, "2026-01-20")
    _ = round.recover(ann, 3, "2026-01-25")
    draft = ann.preview("2026-01-31")
    expect amounts(draft, ["held", "rent_cents", "deposits_cents"]) == [8, 2010, 3900]
    expect amounts(draft, ["refunds_cents", "forfeited_cents", "recovered_cents"])
      == [300, 1200, 1300]
    expect amounts(draft, fee_fields) == [1600, 800, 5110]
  })
}
