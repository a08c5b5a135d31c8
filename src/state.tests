// These tests break each rule in `State.rules` on purpose. The routes never do, so nothing else
// would notice if a rule were weakened.
import json
import ./exception { Decision, Plea }
import ./finding { Finding }
import ./item { Answers }
import ./offer { SpendDeal }
import ./order { Sale }
import ./returns { Wanted }
import ./scenes/helpers/orders { with_percent }
import ./scenes/helpers/terms { standard_policy }
import ./scenes/helpers/visits { faulty }

const socks_sale = """
  \{"delivered_on": "1970-01-01", "paid_cents": 2000, "lines": [
    \{"sku": "socks", "name": "Socks", "price_cents": 1000, "quantity": 2, "policy": "standard"}]}
  """

const at = Moment.epoch()

// Ann's order and one return.
data Rows { order: Order, returning: Return }

fn standard_terms() -> Map<Text, Policy> {
  Map.of_pairs([(Text("standard"), json.decode<Policy>(standard_policy))])
}

fn order_of(sale: Str) -> Order { Order(json.decode<Sale>(sale), [], standard_terms()) }

// Her return of one pair is ready to confirm, and has an exception pending.
fn ready(sale: Str = socks_sale) -> Rows {
  order = order_of(sale)
  var returning = Return.open(order, [Wanted { sku: "socks" }], "order:ann", at)
  returning.answer(0, Answers { reason: :faulty, condition: :used, packaging: :opened }, order, at)
  returning.plead(0, Plea { remedy: :credit, note: "Please" }, "order:ann", at)
  returning.answer(0, json.decode<Answers>(faulty), order, at)
  Rows { order, returning }
}

fn Rows.confirmed(take self) -> Rows {
  @returning.confirm("r", edit @order, "order:ann", at)
  self
}

fn Rows.received(take self) -> Rows {
  @returning.receive("r", edit @order, "agent:al", at)
  self
}

// Her faulty pair is found to be unwanted.
fn Rows.inspected(take self, by: Str = "agent:al", now: Moment = at) -> Rows {
  finding = Finding { item: 0, note: "Sound", reason: :poor_fit, condition: :unused }
  @returning.receive("r", edit @order, by, now, [finding])
  self
}

fn Rows.decided(take self, by: Str) -> Rows {
  @returning.items[0].exceptions[0].decision = Decision { is_approved: true, note: "Yes", by, at }
  self
}

fn Rows.save(self, edit state: State) {
  state.orders.put("ann", Private("ann", @order))
  state.returns.put(("ann", "r"), Private("ann", @returning))
}

// The name of the first rule that the edit breaks, or "" if it breaks none.
fn broken_by(user_id: Str, start: Rows, make_edit: fn(edit State)) -> Text {
  role = if user_id.starts_with("shop") { 2 } else if user_id.starts_with("agent") { 1 } else { 0 }
  var before = State {}
  start.save(edit before)
  var after = copy before, tx = saved_state.fake_tx(user_id, at, role)
  make_edit(edit after)
  saved_state.run_rules(before, after, edit tx)
  tx.broken_rule?.reason.text() else ""
}

fn broken(user_id: Str, start: Rows, end: Rows) -> Text {
  broken_by(user_id, start, state => end.save(edit state))
}

test "only the shop loads terms, orders and keys" {
  which = each(0..3)
  for (user_id, is_refused) in [("shop:till", false), ("agent:al", true)] {
    rule = broken_by(user_id, ready(), state => match which {
      0 => state.policies.put("new", Policy { rules: [] })
      1 => state.keys.put("ann", OrderKey { hash: "00" })
      else => state.orders.put("bo", Private("bo", ready().order))
    })

    expect rule.contains("only the shop") == is_refused
  }
}

test "a row stays with its order, and only its customer or staff change it" {
  expect broken("order:ann", ready(), ready().confirmed()) == ""
  expect broken("order:bo", ready(), ready().confirmed()).contains("stays with its order")
  expect broken_by("shop:till", ready(), state => state.returns.remove(("ann", "r")))
    .contains("stays with its order")
}

test "what was sold never changes" {
  later = Rows { ..ready(), order: order_of(socks_sale.replace("1970", "1971")) }
  expect broken("shop:till", ready(), later).contains("what was sold")
  expect broken("shop:till", ready(), ready(with_percent(socks_sale, "10")))
    .contains("what was sold")
}

test "the terms that an order was sold under never change" {
  sale = json.decode<Sale>(socks_sale)
  harsher = Order(sale, [], Map.of_pairs([(Text("standard"), Policy { rules: [] })]))
  expect broken("shop:till", ready(), Rows { ..ready(), order: harsher }).contains("nor its terms")

  // Both offers come to the same total, and differ only once something comes back.
  orders = [1000, 2000].map(threshold_cents => {
    deal = SpendDeal { threshold_cents, saving: :cents_off(500) }
    offer = Offer { title: "Spend", deal: :spend(deal) }
    Order(Sale { ..sale, paid_cents: 1500 }, [offer], standard_terms())
  })

  (was, now) = (Rows { ..ready(), order: orders[0] }, Rows { ..ready(), order: orders[1] })
  expect broken("shop:till", was, now).contains("nor its terms")
}

test "no more goods go back than were bought" {
  sent = ready().confirmed()
  (sale, shipment) = (sent.order.sale, sent.order.in_transit[0])
  expect is_within_quantities(sale, sent.order.ledger.returned, [shipment, shipment])
  expect not is_within_quantities(sale, sent.received().order.ledger.returned, [shipment, shipment])
}

test "only staff settle a return, and its amount goes on its order" {
  (sent, done) = (ready().confirmed(), ready().confirmed().received())
  expect broken("agent:al", sent, done) == ""
  expect broken("order:ann", sent, done).contains("only staff settle")
  expect broken("agent:al", sent, Rows { ..done, order: sent.order }).contains("add up")
  expect broken("agent:al", sent, Rows { ..sent, order: done.order }).contains("add up")
}

test "an order's fees are those of its returns" {
  sent = ready(with_percent(socks_sale, "10")).confirmed()
  var done = sent.inspected()
  expect done.order.ledger.fees == 100 and broken("agent:al", sent, done) == ""

  edit statement = done.returning.settlement else panic("it was received")
  statement.fee_cents = 0
  expect broken("agent:al", sent, done).contains("an order's fees")
}

test "an order has had back the goods of its received returns" {
  (sent, done) = (ready().confirmed(), ready().confirmed().received())
  var other = copy done
  edit item = other.returning.items[0]
  match each(0..4) {
    0 => item.quantity = 2
    1 => item.facts.reason = :changed_mind
    2 => item.remedy = :repair
    else => item.is_dropped = true
  }

  expect broken("agent:al", sent, other).contains("the goods of its received returns")
}

test "an order has had back the goods of its received returns, even if they were free" {
  sent = ready(socks_sale.replace("2000", "0").replace("1000", "0")).confirmed()
  done = sent.received()
  expect broken("agent:al", sent, done) == ""
  expect broken("agent:al", sent, Rows { ..done, order: sent.order }).contains("the goods of")
  expect broken("agent:al", sent, Rows { ..sent, order: done.order }).contains("the goods of")
}

test "the goods of an inspected return are those that were accepted, as they were found" {
  (sent, done) = (ready().confirmed(), ready().confirmed().inspected())
  expect broken("agent:al", sent, done) == ""

  var other = copy done
  edit inspection = other.returning.inspection else panic("it was inspected")
  edit verdict = inspection.verdicts[0]
  match each(0..4) {
    0 => verdict.outcome = :missing
    1 => verdict.outcome = :refused([])
    2 => verdict.finding.reason = none
    else => verdict.finding.remedy = :repair
  }

  expect broken("agent:al", sent, other).contains("the goods of its received returns")
}

// Her unused pair has an approval that keeps her discount, which was asked for when it was `used`.
fn better_than_told() -> Rows {
  order = order_of(with_percent(socks_sale, "10"))
  var returning = Return.open(order, [Wanted { sku: "socks" }], "order:ann", at)
  returning.answer(
    0,
    Answers { reason: :poor_fit, condition: :used, packaging: :opened },
    order,
    at,
  )
  returning.plead(
    0,
    Plea { remedy: :refund, keeps_discount: true, note: "Please" },
    "order:ann",
    at,
  )
  returning.answer(0, Answers { condition: :unused, remedy: :refund }, order, at)
  Rows { order, returning }
}

test "better goods keep an approval's discount, unless an earlier version packed them without it" {
  sent = better_than_told().decided("agent:al").confirmed()
  expect sent.received().order.ledger.fees == 0 and broken("agent:al", sent, sent.received()) == ""

  var older = better_than_told().confirmed().decided("agent:al")
  older.returning.was_packed_by_current_rule = false
  for (done, fee) in [(older.received(), 100), (older.inspected(), 0)] {
    expect done.order.ledger.fees == fee and broken("agent:al", older, done) == ""
  }
}

test "staff record findings in their own name, beside her answers" {
  sent = ready().confirmed()
  var reworded = sent.inspected()
  reworded.returning.items[0].facts.reason = :poor_fit
  expect broken("agent:al", sent, reworded).contains("beside her answers")
  expect broken("agent:al", sent, sent.inspected("agent:cy")).contains("staff record findings")
  expect broken("agent:al", sent, sent.inspected(now: at + 1h)).contains("staff record findings")
  expect broken("order:ann", sent, sent.inspected("order:ann")).contains("only staff settle")
}

test "a received return never changes" {
  done = ready().confirmed().received()
  expect broken("shop:till", done, ready().confirmed()).contains("never changes")
}

test "exceptions stay on record, and staff decide them in their own name" {
  var erased = ready()
  erased.returning.items[0].exceptions.clear()
  expect broken("agent:al", ready(), ready().decided("agent:al")) == ""
  expect broken("agent:al", ready(), ready().decided("agent:cy")).contains("on record")
  expect broken("order:ann", ready(), ready().decided("order:ann")).contains("on record")
  expect broken("agent:cy", ready().decided("agent:al"), ready().decided("agent:cy"))
    .contains("on record")
  expect broken("shop:till", ready(), erased).contains("on record")
}

test "a new exception has all three of its item's answers, though one on record needn't" {
  var unasked = ready(), partial = ready()
  unasked.returning.items[0].exceptions.clear()
  expect broken("order:ann", unasked, ready()) == ""

  edit told = partial.returning.items[0].exceptions[0].facts
  match each(0..3) {
    0 => told.reason = none
    1 => told.condition = none
    else => told.packaging = none
  }

  expect broken("shop:till", unasked, partial).contains("all three")
  partial.returning.items[0].facts = partial.returning.items[0].exceptions[0].facts
  expect broken("shop:till", unasked, partial).contains("all three")
  expect broken("agent:al", partial, partial.decided("agent:al")) == ""
}
