// An order, with its own copy of the terms that it was sold under, so later ones don't change it.
import error
import json { Json }
import time
import server/store
import ./ledger { Ledger }
import ./money { Cents }
import ./names { Id }
import ./offer { Line, Offer, make_bill }
import ./policy { Policy }
import ./tally { Tally }

pub type Lines = List<Line> where 1 <= it.size <= 100
pub type OfferIds = List<Id> where it.size <= 100

// An order as the shop loads it.
pub data Sale { delivered_on: time.Date, paid_cents: Cents, lines: Lines, offers: OfferIds = [] }
pub Sale is Json

pub type Order { pub readonly sale: Sale, pub readonly ledger: Ledger, policies: Map<Text, Policy> }
pub Order is store.Row

// `policies` has the policy of every line. Fails with 422 if the sale doesn't add up.
pub fn Order.new(take sale: Sale, offers: [Offer], take policies: Map<Text, Policy>) -> Order {
  require sale.lines.all(line => policies.has(line.policy))

  if Set.of(sale.lines.map(line => line.sku)).size < sale.lines.size {
    fail error.new(422, "two lines have the same sku", code: "repeated_sku")
  }

  bill = make_bill(sale.lines, offers)
  due = bill.cost(Tally {})
  ledger = Ledger.open(bill, sale.paid_cents)
    else fail error.new(422, "the lines and offers come to {due} cents", code: "wrong_total")
  Order { sale, ledger, policies }
}

pub fn Order.policy_for(self, line: Size) -> read Policy {
  @policies.get(@sale.lines[line].policy) else panic("an order has the policy of every line")
}

// The days since delivery, in UTC.
pub fn Order.age(self, now: Moment) -> Int { time.days_between(@sale.delivered_on, time.date(now)) }

// How many units of a line can still be sent back.
pub fn Order.units_left(self, line: Size) -> Int {
  @sale.lines[line].quantity - @ledger.returned.of(line).gone
}
