// What no change may do to an order or a return, whichever route makes it. `State.rules` applies
// these. They read only what's stored, and those that run call none of the code that makes changes.
import ./exception { Exception }
import ./inspection { Verdict }
import ./interview { Facts }
import ./item { Item, is_priced_as_faulty }
import ./ledger { follows_the_price, is_balanced, spares_her_discounts }
import ./order { Order, Sale, Shipment }
import ./policy { Remedy }
import ./returns { Return, arrives, ships }
import ./tally { Tally }

// No more of a line has come back, or is on its way, than was bought.
pub fn is_within_quantities(sale: Sale, returned: Tally, in_transit: [Shipment]) -> Bool {
  var units = List.filled_by(sale.lines.size, line => Int(returned.of(line).gone))
  for shipment in in_transit {
    for item in shipment.items { units[item.line] += item.quantity }
  }

  every at, line in sale.lines { units[at] <= line.quantity }
}

// Counts the units of each line that received returns had for credit or a refund.
pub type Counted { gone: List<Int>, faulty: List<Int> }

pub fn Counted.new(order: Order) -> Counted {
  Counted {
    gone: List.filled(order.sale.lines.size, 0),
    faulty: List.filled(order.sale.lines.size, 0),
  }
}

pub fn Counted.add(edit self, returning: Return) {
  if returning.status is not :received { return }
  for Lot { units, item, facts, remedy } in lots_in(returning) {
    if remedy is not some(:credit | :refund) { continue }
    is_faulty = if returning.was_packed_by_current_rule {
      counts_as_faulty(item, facts, remedy)
    } else {
      once_counted_as_faulty(item, facts, remedy)
    }

    @gone[item.line] += units
    if is_faulty { @faulty[item.line] += units }
  }
}

pub fn Counted.matches(self, returned: Tally) -> Bool {
  every line in 0..@gone.size {
    returned.of(line).gone == @gone[line] and returned.of(line).faulty == @faulty[line]
  }
}

// Some of an item's units, with the answers that they count under.
data Lot { units: Int, item: read Item, facts: Facts, remedy: Remedy? }

fn lots_in(returning: Return) -> List<Lot> {
  var lots = List<Lot>()
  for item in returning.items {
    if not item.is_dropped {
      lots.push(Lot { units: item.quantity, item, facts: item.facts, remedy: item.remedy })
    }
  }

  // A finding's units are taken off what she declared, and count as found only if they're accepted.
  inspection = returning.inspection else return lots
  for Verdict { finding, outcome, .. } in inspection.verdicts {
    item = returning.items[finding.item]
    lots.push(Lot { units: -finding.quantity, item, facts: item.facts, remedy: item.remedy })
    if outcome is :accepted {
      (facts, remedy) = (finding.corrected(item.facts), finding.remedy else item.remedy)
      lots.push(Lot { units: finding.quantity, item, facts, remedy })
    }
  }

  lots
}

fn counts_as_faulty(item: Item, facts: Facts, remedy: Remedy?) -> Bool {
  claim result == is_priced_as_faulty(Item { ..item, facts, remedy })

  facts.reason?.is_fault == true or item.exceptions.any(it => keeps_discount(it, facts, remedy))
}

fn keeps_discount(exception: Exception, facts: Facts, remedy: Remedy?) -> Bool {
  exception.plea.keeps_discount and remedy is some(chosen) and exception.grants(chosen, facts)
}

// In an earlier version, an approval also lapsed if the goods were better than the agent was told.
// What that priced as unwanted stays so, or the recount would refuse every receipt on its order.
fn once_counted_as_faulty(item: Item, facts: Facts, remedy: Remedy?) -> Bool {
  facts.reason?.is_fault == true
    or item.exceptions.any(
      it => keeps_discount(it, facts, remedy) and is_just_as_told(facts, it.facts)
    )
}

fn is_just_as_told(facts: Facts, told: Facts) -> Bool {
  (told.condition is none or told.condition == facts.condition)
    and (told.packaging is none or told.packaging == facts.packaging)
}

pub fn has_same_terms(was: Order?, now: Order?) -> Bool {
  was is some(earlier)
    and now is some(order)
    and order.sale == earlier.sale
    and order.ledger.bill == earlier.ledger.bill
    and order.has_policies_of(earlier)
}

// An order starts with nothing given back, and its total moves only to what its kept goods call
// for.
pub spec fn is_priced_right(was: Order?, now: Order) -> Bool {
  earlier = was else return is_balanced(now.ledger) and now.ledger.returned.counts.is_empty()
  now.ledger == earlier.ledger
    or (follows_the_price(earlier.ledger, now.ledger) and spares_her_discounts(now.ledger))
}

// A return is confirmed only with remedies that are allowed that day, or on the day of its first
// request for an exception. It's received only by settling its shipment, or the goods that were
// accepted from it. Its items don't change in between.
pub spec fn moves_on(
  id: Str,
  was: Return?,
  now: Return,
  order_was: Order,
  order: Order,
  at: Moment,
) -> Bool {
  match now.status {
    :open | :canceled => order.ledger == order_was.ledger
    :confirmed => was is some(earlier)
      and earlier.status is :open
      and now.items == earlier.items
      and now.history.last()?.at == at
      and ships(now.items, id, order_was, order, now.age_at(order_was, at))
    :received => was is some(earlier)
      and earlier.status is :confirmed
      and now.items == earlier.items
      and arrives(id, earlier, now, order_was, order)
  }
}

pub fn given_back(order: Order) -> Int { order.ledger.refunded + order.ledger.credited }

pub fn paid_out(returning: Return) -> Int {
  match returning.settlement {
    some(statement) => statement.refund_cents + statement.credit_cents
    none => 0
  }
}

pub fn fee_on(returning: Return) -> Int { returning.settlement?.fee_cents else 0 }

pub fn is_closed(returning: Return) -> Bool { returning.status is :received | :canceled }

// Exceptions are only ever added and decided. `decider` is who may decide one in this change.
pub fn keeps_the_record(was: Return?, now: Return, decider: Text?) -> Bool {
  is_kept = was is not some(earlier) or every number, item in earlier.items {
    number < now.items.size and now.items[number].exceptions.size >= item.exceptions.size
  }

  is_kept and every number, item in now.items {
    every at, exception in item.exceptions {
      may_become(was?.items.get(number)?.exceptions.get(at), exception, decider)
    }
  }
}

fn may_become(was: Exception?, now: Exception, decider: Text?) -> Bool {
  if was == now { return true }
  (was is none or was == Exception { ..now, decision: none })
    and (now.decision is not some(decision) or decision.by == decider)
}

// An exception that's added has its item's reason, condition and packaging. Older ones may not.
pub fn shows_the_whole_picture(was: read Return?, now: Return) -> Bool {
  every number, item in now.items {
    every at, exception in item.exceptions {
      was?.items.get(number)?.exceptions.get(at) is not none
        or (exception.facts == item.facts
          and item.facts is Facts { reason: some(_), condition: some(_), packaging: some(_) })
    }
  }
}

// An inspection is only added as its return is received, and leaves her items as they were.
// `inspector` is who may make one in this change.
pub fn inspects_on_the_record(
  was: read Return?,
  now: Return,
  inspector: Text?,
  at: Moment,
) -> Bool {
  earlier = was else return now.inspection is none
  if now.inspection == earlier.inspection { return true }
  now.status is :received
    and now.items == earlier.items
    and (now.inspection is not some(made) or (made.by == inspector and made.at == at))
}
