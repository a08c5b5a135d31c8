// An order as callers see it.
import json { Json }
import time
import ./order { Order }
import ./returns { Status }

data LineView { sku: Text, name: Text, price_cents: Int, quantity: Int, returned: Int }
data ReturnSummary { id: Text, status: Status }

pub data OrderView {
  id: Text,
  delivered_on: time.Date,
  lines: List<LineView>,
  offers: List<Text>,
  restocking_percent: Int,
  paid_cents: Int,
  refunded_cents: Int,
  credited_cents: Int,
  fees_cents: Int,
  returns: List<ReturnSummary>,
}

pub OrderView is Json

pub fn view_order(id: Str, order: Order, statuses: [(Text, Status)]) -> OrderView {
  lines = List.filled_by(order.sale.lines.size, at => {
    line = order.sale.lines[at]
    LineView {
      sku: line.sku,
      name: line.name,
      price_cents: line.price_cents,
      quantity: line.quantity,
      returned: order.ledger.returned.of(at).gone,
    }
  })

  OrderView {
    id,
    delivered_on: order.sale.delivered_on,
    lines,
    offers: order.sale.offers.map(offer => Text(offer)),
    restocking_percent: order.sale.restocking_percent,
    paid_cents: order.ledger.paid,
    refunded_cents: order.ledger.refunded,
    credited_cents: order.ledger.credited,
    fees_cents: order.ledger.fees,
    returns: statuses.map(row => ReturnSummary { id: row.0, status: row.1 }),
  }
}
