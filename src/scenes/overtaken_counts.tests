// Counts that the books have overtaken: stale ones, recounts and contradicted ones.
import random
import tasks
import server/scenarios { Reply }
import /src/main { with_server }
import /src/scenes {
  accept, amounts, booked, conflict, contradicted, correct, count_ids, office, reject, settle,
  start_with_ten, whereabouts,
}

with main

test "a count doesn't write off a drop that came after it, and a new count can be sent" {
  with_server(() => {
    round = start_with_ten()
    ann = round.ann
    sent = round.count_at(ann, 7, "2026-01-20")
    _ = round.drop(ann, 20, "2026-01-20")
    expect conflict(accept(sent)) == "stale_count" and count_ids(office(), "?status=open") == [1]

    expect booked(accept(round.count_at(ann, 27, "2026-01-20"))) == "loss of 3 on 2026-01-20"
    draft = ann.preview("2026-01-31")
    expect amounts(draft, ["held", "rent_cents", "deposits_cents"]) == [27, 3040, 9000]
    expect amounts(draft, ["loss_fees_cents", "total_cents"]) == [1200, 13_240]
  })
}

test "a collection on a count's day makes it stale, unless the books then agree with it" {
  with_server(() => {
    round = start_with_ten()
    sent = [10, 4].map(quantity => round.count_at(round.ann, quantity, "2026-01-20"))
    _ = round.collect(round.ann, 6, "2026-01-20")
    expect conflict(accept(sent[0])) == "stale_count"
    agreed = accept(sent[1])
    expect agreed.status() == 200 and not agreed.body.contains("movement_id")
  })
}

test "a late entry for an earlier day doesn't make a count stale" {
  with_server(() => {
    round = start_with_ten()
    sent = round.count_at(round.ann, 5, "2026-01-20")
    _ = round.collect(round.ann, 3, "2026-01-15")
    expect booked(accept(sent)) == "loss of 2 on 2026-01-20"
  })
}

test "correcting a drop of its own day doesn't make a count stale" {
  with_server(() => {
    round = start_with_ten()
    drop = round.drop(round.ann, 5, "2026-01-20").int_at("id")
    sent = round.count_at(round.ann, 12, "2026-01-20")
    expect correct(drop, 4).status() == 200
    accepted = accept(sent)
    expect accepted.int_at("recorded") == 14 and booked(accepted) == "loss of 2 on 2026-01-20"
  })
}

test "a count hears of a dispute before it's stale, and is stale before its movement is refused" {
  with_server(() => {
    round = start_with_ten()
    (ann, bo) = (round.ann, round.bo)
    sent = [ann, bo].map(shop => round.count_at(shop, 50, "2026-01-20"))
    transfer = ann.pass_to(bo, 4, "2026-01-20").int_at("id")
    id = bo.dispute(transfer, 0).int_at("id")
    for each_count in sent { expect conflict(accept(each_count)) == "open_dispute" }
    _ = settle(id, 0)
    for each_count in sent { expect conflict(accept(each_count)) == "stale_count" }
    expect reject(sent[0]).status() == 200
  })
}

test "a count doesn't write off crates that the office wrote off on a later day" {
  with_server(() => {
    round = start_with_ten()
    ann = round.ann
    sent = round.count_at(ann, 7, "2026-01-20")
    loss = ann.write_off(3, "2026-01-25").int_at("id")
    expect conflict(accept(sent)) == "stale_count" and ann.january_total() == 6390

    _ = correct(loss, 0)
    expect booked(accept(sent)) == "loss of 3 on 2026-01-20" and ann.january_total() == 6240
  })
}

test "a count doesn't recover crates that were recovered on a later day" {
  with_server(() => {
    round = start_with_ten()
    ann = round.ann
    for (quantity, day) in [(4, "2026-01-10"), (1, "2026-01-28")] {
      _ = ann.write_off(quantity, day)
    }

    recovery = round.recover(ann, 2, "2026-01-25").int_at("id")
    sent = round.count_at(ann, 8, "2026-01-20")
    expect conflict(accept(sent)) == "stale_count"

    _ = correct(recovery, 0)
    expect booked(accept(sent)) == "recovery of 2 on 2026-01-20"
  })
}

test "a mistaken count can't be accepted after its recount" {
  with_server(() => {
    round = start_with_ten()
    sent = [7, 10].map(quantity => round.count_at(round.ann, quantity, "2026-01-20"))
    expect accept(sent[1]).status() == 200
    expect conflict(accept(sent[0])) == "later_count" and round.ann.january_total() == 5400
  })
}

test "a recount that's accepted after the mistaken count undoes it" {
  with_server(() => {
    round = start_with_ten()
    sent = [7, 10].map(quantity => round.count_at(round.ann, quantity, "2026-01-20"))
    expect sent.map(each_count => booked(accept(each_count)))
      == ["loss of 3 on 2026-01-20", "recovery of 3 on 2026-01-20"]
    expect contradicted() == []
  })
}

test "a late collection contradicts an accepted count, until the office corrects its loss" {
  with_server(() => {
    round = start_with_ten()
    ann = round.ann
    accepted = accept(round.count_at(ann, 7, "2026-01-20"))
    expect accepted.json_at("contradicted") == "false"

    expect round.collect(ann, 3, "2026-01-15").status() == 201
    shown = office().get("/counts")
    expect shown.json_at("items.0.contradicted") == "true"
    expect shown.int_at("items.0.recorded") == 10
    expect contradicted() == [1] and ann.january_total() == 4830

    _ = correct(accepted.int_at("movement_id"), 0)
    expect contradicted() == [] and ann.january_total() == 3990
  })
}

test "a settlement contradicts an accepted count, until a later count is accepted" {
  with_server(() => {
    round = start_with_ten()
    ann = round.ann
    _ = accept(round.count_at(ann, 7, "2026-01-20"))
    id = ann.dispute(3, 7).int_at("id")
    expect contradicted() == []
    _ = settle(id, 7)
    expect contradicted() == [1]

    later = round.count_at(ann, 7, "2026-01-25")
    expect later.json_at("contradicted") == "false" and contradicted() == [1]
    expect booked(accept(later)) == "recovery of 3 on 2026-01-25" and contradicted() == []
  })
}

test "counts are listed by whether they're contradicted, with the other filters" {
  with_server(() => {
    round = start_with_ten()
    (ann, bo) = (round.ann, round.bo)
    _ = accept(round.count_at(ann, 10, "2026-01-20"))
    _ = accept(bo.count_own(0, "2026-01-20"))
    _ = round.count_at(ann, 3, "2026-01-21")
    _ = ann.pass_to(bo, 1, "2026-01-20")
    expect contradicted() == [1, 2] and count_ids(office(), "?contradicted=false") == [3]
    expect count_ids(office(), "?contradicted=true&customer_id={bo.id}") == [2]
    expect count_ids(office(), "?contradicted=true&status=open") == []
    for client in [ann.client, round.driver] {
      expect count_ids(client, "?contradicted=true") == [1]
    }

    next = office().get("/counts?contradicted=true&limit=1").text_at("next")
    expect count_ids(office(), "?contradicted=true&after={next}") == [2]
    expect office().get("/counts?contradicted=maybe").status() == 400
  })
}

test "when a day's counts are accepted at once, the books end at the last one that was sent" {
  with_server(() => {
    round = start_with_ten()
    sent = [7, 10, 8].map(quantity => round.count_at(round.ann, quantity, "2026-01-20"))
    first = each(0..3)
    _ = simulate(only: [], () => tasks.map_index(3, i => accept(sent[(first + i) % 3])))
    expect whereabouts() == [500, 490, 8, 2]
  })
}

fn lost() -> Int { whereabouts()[3] }

// This knows none of the rules for counts. It knows which crates really went missing.
test "honest counts never bill more crates than went missing, whenever they're accepted" {
  with_server(() => {
    round = start_with_ten()
    (ann, bo) = (round.ann, round.bo)
    _ = round.drop(bo, 200, "2026-01-01")
    var rng = random.new(each(0..12)), sent = List<Reply>(), there = 10, missing = 0
    for step in 0..100 {
      (day, few) = ("2026-01-{10 + step / 5}", 1 + rng.below(3))
      match rng.below(11) {
        0 => if round.drop(ann, few, day).status() == 201 { there += few }
        1 => if bo.pass_to(ann, few, day).status() == 201 { there += few }
        2 => if few <= there and round.collect(ann, few, day).status() == 201 { there -= few }
        3 => if there > 0 {
          there -= 1
          missing += 1
        }
        4 => if lost() < missing { _ = ann.write_off(missing - lost(), day) }
        5..=7 => sent.push(round.count_at(ann, there, day))
        else => if not sent.is_empty() {
          _ = accept(sent[max(sent.size - few, 0)])
          expect lost() <= missing
        }
      }
    }

    _ = accept(round.count_at(ann, there, "2026-01-31"))
    expect lost() == missing
  })
}
