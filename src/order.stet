// An order, with its own copy of the terms that it was sold under, so later ones don't change it.
part proofs/order

import error
import json { Json }
import time
import server/store
import ./item { Item, Packed, are_packed_as, units_packed }
import ./ledger { Ledger, Parcel, is_balanced, is_settlement, same_goods_same_payout }
import ./money { Cents }
import ./names { Id }
import ./offer { Line, Offer, has_the_lines, has_the_offers, make_bill, was_bought }
import ./policy { Policy, Remedy }
import ./pricing { FeePercent, earns_its_offer, exact_cost }
import ./statement { Statement, adds_up, reports, settle_and_explain }
import ./tally { Goods, Tally, is_faultless, is_within_limit, units_in }
import ./till {
  is_cheapest_basket, kept_goods_cost_their_cheapest_basket, the_whole_order_earns_its_offer,
}

pub type Lines = List<Line> where 1 <= it.size <= 100
pub type OfferIds = List<Id> where it.size <= 100

// An order as the shop loads it.
pub data Sale {
  delivered_on: time.Date,
  paid_cents: Cents,
  lines: Lines,
  offers: OfferIds = [],
  restocking_percent: FeePercent = 0,
}

pub Sale is Json

// A confirmed return that hasn't arrived. It holds its units, so no other return can have them.
pub data Shipment { return_id: Text, items: List<Packed> }

pub type Order {
  pub readonly sale: Sale,
  pub readonly ledger: Ledger,
  pub readonly in_transit: List<Shipment> = [],  // in the order that they were confirmed
  policies: Map<Text, Policy>,
}
  claim @ledger.paid == @sale.paid_cents
  claim @ledger.restocking_percent == @sale.restocking_percent
  claim has_the_lines(@ledger.bill, @sale.lines)
  // No more of a line has come back, or is on its way, than was bought.
  claim every at, line in @sale.lines {
    @ledger.returned.of(at).gone + units_shipped(@in_transit, at) <= line.quantity
  }

spec fn units_shipped(shipments: [Shipment], line: Int) -> Int {
  shipments.sum(shipment => units_packed(shipment.items, line))
}

// These items can come back after the first `ahead` shipments.
pub spec fn Order.has_room_for(self, items: [Packed], ahead: Size) -> Bool {
  ahead <= @in_transit.size and every at, line in @sale.lines {
    @ledger.returned.of(at).gone + units_shipped(@in_transit[..ahead], at) + units_packed(items, at)
      <= line.quantity
  }
}

pub spec fn Order.units_free(self, line: Int) -> Int {
  if not (0 <= line < @sale.lines.size) { return 0 }
  @sale.lines[line].quantity - @ledger.returned.of(line).gone - units_shipped(@in_transit, line)
}

pub Order is store.Row

// `policies` has the policy of every line. Fails with 422 if the sale doesn't add up.
pub fn Order.new(take sale: Sale, offers: [Offer], take policies: Map<Text, Policy>) -> Order {
  require sale.lines.all(line => policies.has(line.policy))

  claim if succeeds {
    result.sale == old sale
      and has_the_offers(result.ledger.bill, result.sale.lines, offers)
      and earns_its_offer(result.ledger.bill)
      and is_balanced(result.ledger)
      and result.ledger.returned == Tally {}
      and result.in_transit.is_empty()
      and identical(result.policies, old policies)
  }

  if Set.of(sale.lines.map(line => line.sku)).size < sale.lines.size {
    fail error.new(422, "two lines have the same sku", code: "repeated_sku")
  }

  bill = make_bill(sale.lines, offers)
  proof the_whole_order_earns_its_offer(bill)
  due = bill.cost(Tally {})
  ledger = Ledger.open(bill, sale.paid_cents, sale.restocking_percent)
    else fail error.new(422, "the lines and offers come to {due} cents", code: "wrong_total")
  Order { sale, ledger, policies }
}

// While her unwanted returns are within the limit, what she keeps costs its cheapest basket,
// however large the order is.
pub proof fn she_pays_for_her_cheapest_basket(order: Order, returned: Tally) {
  require order.ledger.bill.spend is none or is_within_limit(returned)
  require is_faultless(returned), was_bought(returned, order.sale.lines)

  claim is_cheapest_basket(exact_cost(order.ledger.bill, returned), order.ledger.bill, returned)

  kept_goods_cost_their_cheapest_basket(order.ledger.bill, order.sale.lines, returned)
}

pub spec fn Order.terms_of(self, line: Size) -> Policy? {
  @policies.get((try @sale.lines.get(line)).policy)
}

pub fn Order.policy_for(self, line: Size) -> read Policy {
  claim @terms_of(line) == result

  @policies.get(@sale.lines[line].policy) else panic("an order has the policy of every line")
}

pub fn Order.has_policies_of(self, other: Order) -> Bool {
  claim if identical(@policies, other.policies) { result }

  @policies == other.policies
}

// The days since delivery, in UTC.
pub fn Order.age(self, now: Moment) -> Int {
  claim result == @age_at(now)

  time.days_between(@sale.delivered_on, time.date(now))
}

pub spec fn Order.age_at(self, now: Moment) -> Int {
  time.epoch_day(time.date_of(now)) - time.epoch_day(@sale.delivered_on)
}

// How many units of each line can still be sent back.
pub fn Order.units_left(self) -> List<Int> {
  claim result.size == @sale.lines.size and every at, left in result { left == @units_free(at) }

  var left =
    List.filled_by(@sale.lines.size, at => @sale.lines[at].quantity - @ledger.returned.of(at).gone)
  for shipment in @in_transit {
    spec before = left
    for packed, item in shipment.items {
      invariant every at, units in before {
        left[at] == units - units_packed(shipment.items[..packed], at)
      }

      left[item.line] -= item.quantity
    }
  }

  left
}

pub spec fn Order.differs_only_in_transit(self, other: Order) -> Bool {
  @sale == other.sale and @ledger == other.ledger and identical(@policies, other.policies)
}

pub fn Order.hold(edit self, take shipment: Shipment) {
  proved require @has_room_for(shipment.items, @in_transit.size)

  claim @differs_only_in_transit(old self)
  claim @in_transit == old @in_transit + [old shipment]

  @in_transit.push(shipment)
  if @units_left().any(left => left < 0) { panic("a return is ready only if its units are free") }
}

// Frees the units of a return that's in transit.
pub fn Order.release(edit self, return_id: Str) -> Shipment {
  @in_transit.remove(@place_in_transit(return_id))
}

// Records what's owed for the accepted part of a return that has arrived, and frees the rest.
pub fn Order.receive(edit self, return_id: Str, accepted: [Packed]) -> Statement {
  claim receives(old self, self, return_id, accepted, result)

  shipment = @release(return_id)
  if any line in 0..@sale.lines.size { units_of(accepted, line) > units_of(shipment.items, line) } {
    panic("no more is accepted than was sent")
  }

  // No more comes back than was bought, so the statement's entries add up.
  prove every at, line in @sale.lines {
    @ledger.returned.of(at).gone + units_packed(accepted, at) <= line.quantity
  } by {
    // What was accepted is part of the shipment, which was part of what was in transit.
    prove units_of(accepted, at) <= units_of(shipment.items, at)
    prove units_packed(shipment.items, at) <= units_shipped(old @in_transit, at)
  }

  proof goods_are_packed(accepted)
  settle_and_explain(edit @ledger, @sale.lines, parcel_of(accepted))
}

fn units_of(items: [Packed], line: Int) -> Int {
  claim result == units_packed(items, line)

  items.sum(item => if item.line == line { item.quantity } else { 0 })
}

// That one shipment is no longer in transit, and the statement is what `items` were settled for.
pub spec fn receives(
  before: Order,
  after: Order,
  return_id: Str,
  items: [Packed],
  statement: Statement,
) -> Bool {
  opaque

  at = before.in_transit.find_where(shipment => shipment.return_id == return_id) else return false
  after.sale == before.sale
    and identical(after.policies, before.policies)
    and after.in_transit == before.in_transit.without(at)
    and settles(before.ledger, after.ledger, items)
    and reports(statement, before.ledger, after.ledger)
    and adds_up(statement)
}

pub proof fn only_those_items_count(
  before: Order,
  after: Order,
  id: Str,
  items: [Packed],
  statement: Statement,
) {
  require receives(before, after, id, items, statement)

  claim every line: Size {
    after.ledger.returned.of(line).gone
      <= before.ledger.returned.of(line).gone + units_packed(items, line)
  }

  goods_are_packed(items)
}

// An order as it was before a return was received, what was settled, and how that left it.
pub spec data Receipt {
  before: Order,
  after: Order,
  id: Text,
  goods: List<Packed>,
  statement: Statement,
}

pub proof fn same_items_same_amount(items: [Item], one: Receipt, other: Receipt) {
  require one.before.ledger == other.before.ledger
  require are_packed_as(items, one.goods), are_packed_as(items, other.goods)
  require receives(one.before, one.after, one.id, one.goods, one.statement)
  require receives(other.before, other.after, other.id, other.goods, other.statement)

  claim one.statement.credit_cents == other.statement.credit_cents
  claim one.statement.refund_cents == other.statement.refund_cents
  claim one.statement.fee_cents == other.statement.fee_cents

  same_items_same_goods(items, one.goods, other.goods)
  same_goods_same_payout(
    one.before.ledger,
    one.after.ledger,
    other.after.ledger,
    goods_for(one.goods, :credit),
    goods_for(one.goods, :refund),
  )
}

pub fn Order.place_in_transit(self, return_id: Str) -> Size {
  @in_transit.find_where(shipment => shipment.return_id == return_id)
    else panic("a confirmed return is in transit")
}

pub fn Order.shipped(self, return_id: Str) -> List<Packed> {
  claim @shipment_of(return_id) is some(shipment) and result == shipment.items

  @in_transit[@place_in_transit(return_id)].items
}

pub spec fn Order.shipment_of(self, return_id: Str) -> Shipment? {
  @in_transit.get(try @in_transit.find_where(shipment => shipment.return_id == return_id))
}

// What these items would give if they were received now, in credit and refund together.
pub fn Order.due_for(self, items: [Packed]) -> Cents {
  claim @would_give(items, result)

  var ledger = copy @ledger
  ledger.settle(parcel_of(items)).total()
}

pub spec fn Order.would_give(self, items: [Packed], cents: Int) -> Bool {
  any after: Ledger {
    settles(@ledger, after, items)
      and cents == after.refunded + after.credited - @ledger.refunded - @ledger.credited
  }
}

// What these items will come to, if the first `ahead` shipments arrive before them. Nothing is owed
// until they arrive, so a return that's never sent can't raise what another one pays.
pub fn Order.quote(self, items: [Packed], ahead: Size) -> Statement {
  proved require @has_room_for(items, ahead)

  claim adds_up(result)

  // It's what receiving them would give, once the shipments ahead had been received.
  spec first = @in_transit[..ahead].flat_map(shipment => shipment.items)
  claim any between: Ledger {
    (if ahead == 0 { between == @ledger } else { settles(@ledger, between, first) })
      and any after: Ledger {
        settles(between, after, items) and reports(result, between, after)
      }
  }

  var ledger = copy @ledger
  earlier = @in_transit[..ahead].flat_map(shipment => shipment.items)

  // Even an empty parcel would make up what's owed from an earlier pricing rule.
  if ahead > 0 { _ = ledger.settle(parcel_of(earlier)) }
  proof shipments_add_up(@in_transit[..ahead])
  proof goods_are_packed(earlier)
  proof goods_are_packed(items)
  settle_and_explain(edit ledger, @sale.lines, parcel_of(items))
}

// She still has an item after a repair or an exchange, so those leave the price alone.
fn parcel_of(items: [Packed]) -> Parcel {
  claim result.for_credit == goods_for(items, :credit)
  claim result.for_refund == goods_for(items, :refund)

  var parcel = Parcel {}
  for item in items {
    goods = Goods { line: item.line, quantity: item.quantity, is_faulty: item.is_faulty }
    match item.remedy {
      :credit => parcel.for_credit.push(goods)
      :refund => parcel.for_refund.push(goods)
      :repair | :exchange => {}
    }
  }

  parcel
}

spec fn settles(before: Ledger, after: Ledger, items: [Packed]) -> Bool {
  is_settlement(before, after, goods_for(items, :credit), goods_for(items, :refund))
}

spec fn goods_for(items: [Packed], remedy: Remedy) -> [Goods] {
  items.filter(item => item.remedy == remedy).map(item => {
    Goods { line: item.line, quantity: item.quantity, is_faulty: item.is_faulty }
  })
}
