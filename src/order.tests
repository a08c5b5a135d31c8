import ./builders { outfit, overcharged_outfit }

test "her quote has what's still owed from an earlier return, as her receipt does" {
  delivered_on = time.date(Moment.epoch())
  sale = Sale { delivered_on, paid_cents: 14_350, lines: outfit(), restocking_percent: 10 }
  var order = Order { sale, ledger: overcharged_outfit(), policies: Map() }
  coat = Packed {
    line: 0,
    quantity: 1,
    remedy: :refund,
    replacement: none,
    has_packaging: false,
    is_faulty: false,
  }

  quoted = order.quote([coat], ahead: 0)
  expect quoted.credit_cents + quoted.refund_cents == 6440

  // Only the first return to arrive makes it up.
  order.hold(Shipment { return_id: "repair", items: [Packed { ..coat, remedy: :repair }] })
  expect order.quote([], ahead: 1).credit_cents == 0
  _ = order.release("repair")

  order.hold(Shipment { return_id: "coat", items: [coat] })
  expect order.receive("coat", [coat]) == quoted
}
