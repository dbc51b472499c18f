// Drives the server and the model together. Each action is sent to the server, whose reply has to
// be the one that the model gives, and is then noted here.
import json
import random
import server/scenarios { Reply }
import ./model { Crate, Move, Offer, Place }
import ./scenes {
  Round, Shop, conflict, contradicted, crates, date, office, set_terms, settle, today, trips, waive,
  with_field,
}

pub data ModelDispute { move: Int, by: Place, claimed: Int, settled_at: Int? = none }

pub data ModelCount {
  customer: Place,
  crate_type: Int,
  day: Int,
  quantity: Int,
  moves_before: Int,  // how many had been recorded when it was sent
  status: Text = "open",
  recorded_at_closing: Int? = none,
}

// What the server should hold. A move's id is in `ids`, and so is a dispute's in `dispute_ids`.
pub data Books {
  round: Round,
  lorry: Int,
  offers: List<Offer> = [],
  moves: List<Move> = [],
  ids: List<Int> = [],
  disputes: List<ModelDispute> = [],
  dispute_ids: List<Int> = [],
  counts: List<ModelCount> = [],  // Their ids count up from 1.
  billed_through: Map<Place, Int> = Map(),
  billed: Map<(Place, Int), Int> = Map(),  // by customer and crate type
}

fn Books.shop(self, place: Place) -> Shop {
  if place == :ann { @round.ann } else { @round.bo }
}

fn Books.truck(self, place: Place) -> Int {
  if place == :van { @round.van } else { @lorry }
}

pub fn Books.offer(
  edit self,
  customer: Place,
  crate_type: Int,
  starts_on: Int,
  crate: Crate,
  transfer_free_days: Int? = none,
) {
  Crate { free_days_left, rent, deposit, loss_fee } = crate
  set_terms(
    @shop(customer),
    date(starts_on),
    free_days_left,
    rent,
    deposit,
    crate_type,
    transfer_free_days,
    loss_fee,
  )
  @offers.push(Offer { customer, crate_type, starts_on, crate, transfer_free_days })
}

// `is_by_office` only matters for a transfer.
fn Books.send(self, move: Move, is_by_office: Bool) -> Reply {
  body = crates(move.quantity, date(move.day), move.crate_type)
  (giver, receiver, driver) = (@shop(move.from), @shop(move.to), @round.driver)
  match (move.from, move.to) {
    (:supplier, _) => office().post("/depot/purchases", body)
    (:lost, :depot) => office().post("/depot/finds", body)
    (:lost, _) => driver.post("/customers/{receiver.id}/recoveries", body)
    (:depot, :lost) => office().post("/depot/losses", body)
    (:depot, _) => driver.post("/trucks/{@truck(move.to)}/loads", body)
    (_, :depot) => driver.post("/trucks/{@truck(move.from)}/unloads", body)
    (:van | :lorry, :lost) => office().post("/trucks/{@truck(move.from)}/losses", body)
    (:van | :lorry, _) =>
      driver.post("/customers/{receiver.id}/drops", with_field(body, "truck_id", @truck(move.from)))
    (_, :van | :lorry) => driver.post(
      "/customers/{giver.id}/collections",
      with_field(body, "truck_id", @truck(move.to)),
    )
    (_, :lost) => office().post("/customers/{giver.id}/losses", body)
    else => (if is_by_office { office() } else { giver.client }).post(
      "/customers/{giver.id}/transfers",
      with_field(body, "to_customer_id", receiver.id),
    )
  }
}

pub fn Books.record(edit self, move: Move, is_by_office: Bool = false) {
  reply = @send(move, is_by_office)
  if move.is_transfer()
      and not is_by_office
      and move.day <= (@billed_through.get(move.from) else 0) {
    expect conflict(reply) == "already_billed"
  } else if model.refusal(@moves + [move]) is some(code) {
    expect conflict(reply) == code
  } else if move.to is :ann | :bo and model.crate_for(@offers, move) is none {
    expect reply.status() == 409 and reply.text_at("code") == "no_terms"
  } else {
    expect reply.status() == 201
    @moves.push(move)
    @ids.push(reply.int_at("id"))
  }
}

// Changes a move's count if the books allow it, and checks the reply to a request for that.
pub fn Books.change_quantity(edit self, at: Int, quantity: Int, reply: Reply) {
  var changed = copy @moves
  changed[at].quantity = quantity
  if model.refusal(changed) is some(code) {
    expect conflict(reply) == code
  } else {
    expect reply.status() == 200
    @moves = changed
  }
}

pub fn Books.waive(edit self, at: Int) {
  move = @moves[at]
  reply = waive(@ids[at])
  if not (move.from is :ann | :bo and move.to == :lost) {
    expect conflict(reply) == "not_customer_loss"
  } else if move.is_waived {
    expect conflict(reply) == "already_waived"
  } else {
    expect reply.status() == 200
    @moves[at].is_waived = true
  }
}

pub fn Books.dispute(edit self, at: Int, by: Place, claimed: Int) {
  move = @moves[at]
  reply = @shop(by).dispute(@ids[at], claimed)
  if move.from != by and move.to != by {
    expect reply.status() == 404
  } else if @refusal(at, by, claimed) is some(code) {
    expect conflict(reply) == code
  } else {
    expect reply.status() == 201
    @disputes.push(ModelDispute { move: at, by, claimed })
    @dispute_ids.push(reply.int_at("id"))
  }
}

// Why a party to the move may not claim this count.
fn Books.refusal(self, at: Int, by: Place, claimed: Int) -> Text? {
  move = @moves[at]
  earlier = @disputes.filter(dispute => dispute.move == at and dispute.by == by)
  kept = model.balance(@moves, move.crate_type, by, move.day)
  if claimed == move.quantity { return "same_count" }
  if earlier.any(dispute => dispute.settled_at is none) { return "already_disputed" }
  if earlier.any(dispute => dispute.settled_at == move.quantity) { return "already_settled" }
  if move.is_transfer() and move.to == by and claimed > move.quantity {
    return "more_than_recorded"
  }

  if move.from == by and claimed > move.quantity + kept { return "not_enough_crates" }
  none
}

pub fn Books.settle(edit self, at: Int, quantity: Int) {
  reply = settle(@dispute_ids[at], quantity)
  if @disputes[at].settled_at is none {
    @change_quantity(@disputes[at].move, quantity, reply)
  } else {
    expect conflict(reply) == "already_settled"
  }

  if reply.status() == 200 { @disputes[at].settled_at = quantity }
}

fn Books.recorded(self, counted: ModelCount) -> Int {
  counted.recorded_at_closing
    else model.balance(@moves, counted.crate_type, counted.customer, counted.day)
}

// Sends a count that's near the books.
pub fn Books.send_count(
  edit self,
  edit rng: random.Rng,
  customer: Place,
  crate_type: Int,
  day: Int,
) {
  quantity = max(model.balance(@moves, crate_type, customer, day) - 2 + rng.below(5), 0)
  counted = ModelCount { customer, crate_type, day, quantity, moves_before: @moves.size }
  body = crates(quantity, date(day), crate_type)
  reply = @round.driver.post("/customers/{@shop(customer).id}/counts", body)
  expect reply.int_at("recorded") == @recorded(counted)
  @counts.push(counted)
}

pub fn Books.bears_on(self, dispute: ModelDispute, counted: ModelCount) -> Bool {
  move = @moves[dispute.move]
  move.crate_type == counted.crate_type
    and [move.from, move.to].has(counted.customer)
    and move.day <= counted.day
}

// `difference` is the loss or the recovery that accepting it would record.
fn Books.is_stale(self, counted: ModelCount, difference: Move) -> Bool {
  is_repeated = @moves.any(move => {
    (move.crate_type, move.from, move.to) == (difference.crate_type, difference.from, difference.to)
      and move.day > counted.day
      and move.quantity > 0
  })

  is_repeated or @moves[counted.moves_before..].any(move => {
    move.crate_type == counted.crate_type
      and move.day == counted.day
      and [move.from, move.to].has(counted.customer)
      and not [move.from, move.to].has(:lost)
  })
}

// Where in `counts` the latest accepted one of the same customer and type is.
fn Books.latest_accepted(self, counted: ModelCount) -> Int? {
  for day in reverse 1..today + 1 {
    found = @counts.find_last_where(other => {
      other.status == "accepted"
        and (other.customer, other.crate_type, other.day)
          == (counted.customer, counted.crate_type, day)
    })

    if found is not none { return found }
  }

  none
}

pub fn Books.close_count(edit self, at: Int, accepts: Bool) {
  counted = @counts[at]
  ModelCount { customer, crate_type, day, quantity, .. } = counted
  recorded = @recorded(counted)
  loss = Move { crate_type, from: customer, to: :lost, day, quantity: recorded - quantity }
  var difference = List<Move>()
  if accepts and quantity < recorded { difference.push(loss) }
  if accepts and quantity > recorded {
    difference.push(Move { ..loss, from: :lost, to: customer, quantity: quantity - recorded })
  }

  has_later = @latest_accepted(counted) is some(other) and (@counts[other].day, other) > (day, at)
  is_in_doubt = @disputes.any(dispute => dispute.settled_at is none and @bears_on(dispute, counted))
  reply = office().post("/counts/{at + 1}/{if accepts { "acceptance" } else { "rejection" }}", "")
  if counted.status != "open" {
    expect conflict(reply) == "already_closed"
  } else if accepts and has_later {
    expect conflict(reply) == "later_count"
  } else if not difference.is_empty() and is_in_doubt {
    expect conflict(reply) == "open_dispute"
  } else if not difference.is_empty() and @is_stale(counted, difference[0]) {
    expect conflict(reply) == "stale_count"
  } else if model.refusal(@moves + difference) is some(code) {
    expect conflict(reply) == code
  } else {
    expect reply.status() == 200 and reply.body.contains("movement_id") != difference.is_empty()
    @counts[at].status = if accepts { "accepted" } else { "rejected" }
    @counts[at].recorded_at_closing = recorded
    for move in difference {
      @moves.push(move)
      @ids.push(reply.int_at("movement_id"))
    }
  }
}

// The first day of the customer's next statement.
fn Books.first_day(self, customer: Place, last_day: Int) -> Int {
  if @billed_through.get(customer) is some(day) { return day + 1 }
  own = @moves.filter(move => move.from == customer or move.to == customer)
  min(own.map(move => move.day).min() else last_day, last_day)
}

// Each crate type that the customer has had by `last_day`, and what its next line should be.
fn Books.outcomes(self, customer: Place, last_day: Int) -> List<(Int, model.Outcome)> {
  var moves = copy @moves
  for dispute in @disputes {
    if dispute.settled_at is none { moves[dispute.move].claims.push(dispute.claimed) }
  }

  moves.retain(move => (move.from == customer or move.to == customer) and move.day <= last_day)
  [1, 2].filter_map(crate_type => {
    own = moves.filter(move => move.crate_type == crate_type)
    if own.is_empty() { return none }
    (crate_type, model.outcome(own, @offers, customer, @first_day(customer, last_day), last_day))
  })
}

// Compares all of a statement, or of its draft.
fn Books.check_statement(self, reply: Reply, customer: Place, last_day: Int) {
  expect reply.text_at("first_day") == date(@first_day(customer, last_day))
  expect reply.text_at("last_day") == date(last_day)

  outcomes = @outcomes(customer, last_day)
  expect reply.int_at("lines.size") == outcomes.size
  var total = 0
  for at, (crate_type, due) in outcomes {
    billed = @billed.get((customer, crate_type)) else 0
    total += due.owed() - billed
    line = json.object()
      .int("crate_type_id", crate_type)
      .int("held", due.held)
      .int("disputed", due.disputed)
      .int("crate_days", due.crate_days)
      .int("rent_cents", due.rent)
      .int("deposits_cents", due.deposits)
      .int("refunds_cents", due.refunds)
      .int("forfeited_cents", due.forfeited)
      .int("loss_fees_cents", due.loss_fees)
      .int("waived_cents", due.waived)
      .int("recovered_cents", due.recovered)
      .int("correction_cents", due.owed_before - billed)
      .int("total_cents", due.owed() - billed)
    expect reply.json_at("lines.{at}") == line.finish()
  }

  expect reply.int_at("total_cents") == total
}

pub fn Books.bill(edit self, customer: Place, days: Int) {
  last_day = (@billed_through.get(customer) else 0) + days
  if last_day >= today { return }
  shop = @shop(customer)
  issued = shop.bill(date(last_day))
  @check_statement(issued, customer, last_day)
  saved = shop.client.get("/customers/{shop.id}/statements/{issued.int_at("id")}")
  expect saved.body == issued.body

  for (crate_type, due) in @outcomes(customer, last_day) {
    @billed[(customer, crate_type)] = due.owed()
  }

  @billed_through[customer] = last_day
}

pub fn Books.compare_counts(self) {
  list = office().get("/counts?limit=100")
  expect list.int_at("items.size") == @counts.size
  var disagreeing = List<Int>()
  for at, counted in @counts {
    is_contradicted = @latest_accepted(counted) == at
      and counted.quantity
        != model.balance(@moves, counted.crate_type, counted.customer, counted.day)
    if is_contradicted { disagreeing.push(at + 1) }
    expect list.json_at("items.{at}.contradicted") == "{is_contradicted}"
    expect list.text_at("items.{at}.status") == counted.status
    expect list.int_at("items.{at}.recorded") == @recorded(counted)
  }

  expect contradicted() == disagreeing
}

pub fn Books.compare_stock(self) {
  stock = office().get("/stock")
  for at, crate_type in [1, 2] {
    held = Map.of(Place.all, place => (place, model.balance(@moves, crate_type, place, today)))
    expect ["depot", "trucks", "customers", "lost"].map(place => stock.int_at("items.{at}.{place}"))
      == [held[:depot], held[:van] + held[:lorry], held[:ann] + held[:bo], held[:lost]]
  }

  for place in [Place.van, :lorry, :ann, :bo] {
    path = if place is :ann | :bo {
      "/customers/{@shop(place).id}"
    } else {
      "/trucks/{@truck(place)}"
    }

    items = [1, 2].filter_map(crate_type => {
      quantity = model.balance(@moves, crate_type, place, today)
      if quantity == 0 { return none }
      json.object().int("crate_type_id", crate_type).int("quantity", quantity).finish()
    })

    expect office().get("{path}/crates").json_at("items") == "[{items.join(",")}]"
  }
}

pub fn Books.compare_bills(self) {
  listed = Map.of_pairs(trips())
  for customer in [Place.ann, :bo] {
    (shop, outcomes) = (@shop(customer), @outcomes(customer, today))
    @check_statement(shop.preview(date(today)), customer, today)
    expect (listed.get(customer.name) else 0)
      == outcomes.sum(((crate_type, due)) => due.overdue * if crate_type == 1 { 500 } else { 4000 })

    stays = shop.client.get("/customers/{shop.id}/stays?from={date(@first_day(customer, today))}")
    rents = List.filled_by(stays.int_at("items.size"), i => stays.int_at("items.{i}.rent_cents"))
    expect rents.sum() == outcomes.sum(((_, due)) => due.rent)
  }
}

// A customer sees every dispute over a movement of theirs, and the notes on just their own.
pub fn Books.compare_disputes(self) {
  for customer in [Place.ann, :bo] {
    list = @shop(customer).client.get("/disputes")
    var seen = 0
    for at, dispute in @disputes {
      move = @moves[dispute.move]
      if move.from != customer and move.to != customer { continue }
      expect list.int_at("items.{seen}.id") == @dispute_ids[at]
      expect list.json_at("items.{seen}").contains("note") == (dispute.by == customer)
      seen += 1
    }

    expect list.int_at("items.size") == seen
  }
}
