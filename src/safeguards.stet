// What no change may do to an order or a return, whichever route makes it. `State.rules` applies
// these. They read only what's stored, and call none of the code that makes the changes.
import ./exception { Exception }
import ./order { Order, Sale, Shipment }
import ./returns { Return }
import ./tally { Tally }

// No more of a line has come back, or is on its way, than was bought.
pub fn is_within_quantities(sale: Sale, returned: Tally, in_transit: [Shipment]) -> Bool {
  var units = List.filled_by(sale.lines.size, line => Int(returned.of(line).gone))
  for shipment in in_transit {
    for item in shipment.items { units[item.line] += item.quantity }
  }

  every at, line in sale.lines { units[at] <= line.quantity }
}

pub fn given_back(order: Order) -> Int { order.ledger.refunded + order.ledger.credited }

pub fn paid_out(returning: Return) -> Int {
  match returning.settlement {
    some(statement) => statement.refund_cents + statement.credit_cents
    none => 0
  }
}

pub fn is_closed(returning: Return) -> Bool { returning.status is :received | :canceled }

// Exceptions are only ever added and decided. `decider` is who may decide one in this change.
pub fn keeps_the_record(was: Return?, now: Return, decider: Text?) -> Bool {
  is_kept = was is not some(earlier) or every number, item in earlier.items {
    number < now.items.size and now.items[number].exceptions.size >= item.exceptions.size
  }

  is_kept and every number, item in now.items {
    every at, exception in item.exceptions {
      may_become(was?.items.get(number)?.exceptions.get(at), exception, decider)
    }
  }
}

fn may_become(was: Exception?, now: Exception, decider: Text?) -> Bool {
  if was == now { return true }
  (was is none or was == Exception { ..now, decision: none })
    and (now.decision is not some(decision) or decision.by == decider)
}
