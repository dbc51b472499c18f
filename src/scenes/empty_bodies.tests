// Writes that take nothing.
import server/scenarios
import /src/main { with_server }
import /src/scenes {
  accept, booked, conflict, count_ids, office, quantity_body, start_with_ten, waive, with_field,
}

with main

test "a waiver, an acceptance or a rejection that names a quantity or a note is refused" {
  with_server(() => {
    round = start_with_ten()
    (ann, loss) = (round.ann, round.lose_three())
    expect office().post("/movements/{loss}/waiver", quantity_body(1)).status() == 400
    expect office().get("/movements/{loss}").json_at("fee_waived") == "false"
    expect ann.january_total() == 6240
    expect office().post("/movements/{loss}/waiver", "\{}").status() == 200
    expect ann.january_total() == 5040

    sent = round.count_at(ann, 2, "2026-01-25")
    expect office().post("/counts/1/acceptance", quantity_body(6)).status() == 400
    expect office().post("/counts/1/rejection", `{"note":"wrong"}`).status() == 400
    expect count_ids(office(), "?status=open") == [1]
    expect booked(accept(sent)) == "loss of 5 on 2026-01-25"
  })
}

// Everything that a waiver, an acceptance or a rejection could change.
fn counts_and_movements() -> List<Text> {
  ["/counts", "/movements"].map(path => copy office().get(path).body)
}

test "a write that takes nothing is refused with any body that says something, and only then" {
  with_server(() => {
    round = start_with_ten()
    loss = round.lose_three()
    _ = round.count_at(round.ann, 2, "2026-01-25")
    path = each("/movements/{loss}/waiver", "/counts/1/acceptance", "/counts/1/rejection")
    body_type: scenarios.BodyType = each(:json, :form, :text)

    before = counts_and_movements()
    for value in ["1", "null", "true", `""`, "[]", "\{}"] {
      for body in [
        "[{value}]",
        with_field("\{\"note\":{value}}", "quantity", 1),
        "\{\"\":{value}}",
        "\{}{value}",
        "quantity={value}",
      ] {
        expect office().post(path, body, body_type).status() == 400
        expect round.driver.post(path, body, body_type).status() == 403
      }

      if value != "\{}" { expect office().post(path, value, body_type).status() == 400 }
    }

    expect counts_and_movements() == before
    expect office().post(path, each("", "\{}", " \{ }\n"), body_type).status() == 200
    expect counts_and_movements() != before
  })
}

test "a body is refused before a write hears that it was done already, or has nothing to act on" {
  with_server(() => {
    round = start_with_ten()
    expect accept(round.count_at(round.ann, 10, "2026-01-20")).status() == 200
    loss = round.ann.write_off(1, "2026-01-25").int_at("id")
    expect waive(loss).status() == 200

    done = ["/counts/1/acceptance", "/counts/1/rejection", "/movements/{loss}/waiver"]
    missing = ["/counts/99/acceptance", "/movements/99/waiver"]
    for path in done { expect office().post(path, quantity_body(1)).status() == 400 }
    for path in missing { expect office().post(path, quantity_body(1)).status() == 400 }
    expect done.map(path => conflict(office().post(path, "\{}")))
      == ["already_closed", "already_closed", "already_waived"]
    for path in missing { expect office().post(path, "\{}").status() == 404 }
  })
}
