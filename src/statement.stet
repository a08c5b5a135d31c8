// Explains a return's amount to the customer, in entries that add up to it.
part proofs/statement

import json { Json }
import ./bundle { Bundle, Part, kept_value, times_in, units_kept }
import ./ledger { Ledger, Parcel, follows_the_price, is_settlement }
import ./money { Cents, written }
import ./offer { Line, are_lines, has_the_lines, was_bought }
import ./pricing {
  Adjustment, Bill, charge_never_rises, cost_never_rises, discount, exact_cost, is_well_made,
  list_value, net_change,
}
import ./tally { Goods, Tally, has_added, units_in }

pub data Entry { cents: Int, text: Text }

pub data Statement {
  refund_cents: Cents,
  credit_cents: Cents,
  // The change in the order's restocking fee. A fault can lower that, so this may be negative.
  fee_cents: Int = 0,
  explanation: List<Entry>,
  // The goods that she keeps, at their list price and then after the offers that they still earn.
  kept_list_price_cents: Cents,
  kept_price_cents: Cents,
}

pub Statement is Json

// The statement's amounts are the ledger's.
pub spec fn reports(statement: Statement, before: Ledger, after: Ledger) -> Bool {
  statement.refund_cents == after.refunded - before.refunded
    and statement.credit_cents == after.credited - before.credited
    and statement.fee_cents == after.fees - before.fees
    and statement.kept_price_cents == after.paid - after.refunded - after.credited - after.fees
}

pub spec fn adds_up(statement: Statement) -> Bool {
  statement.explanation.sum(entry => entry.cents) == statement.refund_cents + statement.credit_cents
}

// Settles the parcel in `ledger`. For a quote, pass a copy.
pub fn settle_and_explain(edit ledger: Ledger, lines: [Line], parcel: Parcel) -> Statement {
  claim is_settlement(old ledger, ledger, parcel.for_credit, parcel.for_refund)
  claim reports(result, old ledger, ledger)
  claim if has_the_lines(ledger.bill, lines) and was_bought(ledger.returned, lines) {
    adds_up(result)
  }

  before = copy ledger
  payout = ledger.settle(parcel)

  var kept_list_price_cents = 0
  for at, line in lines {
    kept_list_price_cents += line.price_cents * (line.quantity - ledger.returned.of(at).gone)
  }

  Statement {
    refund_cents: payout.refund,
    credit_cents: payout.credit,
    fee_cents: ledger.fees - before.fees,
    explanation: explain(before, ledger, lines, parcel.goods()),
    kept_list_price_cents,
    kept_price_cents: ledger.kept_price(),
  }
}

// Explains the goods by today's rules, and then whatever evens out an earlier pricing rule.
fn explain(before: Ledger, after: Ledger, lines: [Line], goods: [Goods]) -> List<Entry> {
  proved require follows_the_price(before, after), has_added(after.returned, before.returned, goods)

  claim if has_the_lines(after.bill, lines) and was_bought(after.returned, lines) {
    result.sum(entry => entry.cents)
      == after.refunded + after.credited - before.refunded - before.credited
  }

  proof charge_never_rises(before.bill, before.returned, after.returned, before.restocking_percent)
  proof cost_never_rises(before.bill, before.returned, after.returned)

  // An earlier rule may have charged her something else for the returns before this one.
  fee_was_due = before.bill.fee(before.returned, before.restocking_percent)
  price_entries(before.bill, lines, before.returned, goods)
    + fee_entries(before, goods, fee_was_due, after.fees)
    + corrections(before, after, fee_was_due)
}

const own_share = "was these goods' own share of the discount"
const faults_share = "{own_share}, and what you keep holds on to its share"
const undone = "of the discount is undone, since what you keep doesn't earn it"
const added = "is added, since what you keep now saves more by this offer"

// The goods at their list price, and then the change in each offer.
fn price_entries(bill: Bill, lines: [Line], before: Tally, returning: [Goods]) -> List<Entry> {
  // They come to the fall in the price of what she keeps.
  claim every after: Tally {
    if has_added(after, before, returning)
        and is_well_made(bill)
        and has_the_lines(bill, lines)
        and was_bought(after, lines) {
      result.sum(entry => entry.cents) == exact_cost(bill, before) - exact_cost(bill, after)
    }
  } by {
    list_value_falls(bill, lines, before, after, returning)
  }

  var entries = returning.map(goods => {
    Line { name, price_cents, .. } = lines[goods.line]
    Entry {
      cents: goods.quantity * price_cents,
      text: "{goods.quantity} × {name} at {written(price_cents)}",
    }
  })

  changes = bill.adjustments(before, returning)
  for at, change in changes {
    invariant entries.sum(entry => entry.cents)
      == value_of(returning, lines) + net_change(changes[..at])

    entries.extend(offer_entries(change))
  }

  entries
}

fn offer_entries(change: Adjustment) -> List<Entry> {
  Adjustment { title, for_faults, for_the_rest, is_undone, still_saves } = change
  heading = "{title}: "
  why_less = if is_undone { undone } else { own_share }

  // One entry, or a saving that she never had could be added and then taken off again.
  if for_faults > 0 or for_the_rest > 0 {
    cents = for_faults + for_the_rest
    return entry_for(cents, if cents > 0 { added } else { why_less }, heading)
  }

  why_for_faults = if still_saves and not is_undone { faults_share } else { own_share }
  entry_for(for_faults, why_for_faults, heading) + entry_for(for_the_rest, why_less, heading)
}

const as_if_together = "your earlier unwanted goods, as if everything had come back together"

// The order's fee goes from `was` to `now` in two steps, since faulty goods count as coming first.
// They can change it only by changing what the earlier unwanted ones are worth.
fn fee_entries(before: Ledger, goods: [Goods], was: Int, now: Int) -> List<Entry> {
  claim result.sum(entry => entry.cents) == was - now

  percent = before.restocking_percent
  midway = before.bill.fee(before.returned.plus(goods.filter(it => it.is_faulty)), percent)
  how = if midway < was { "comes off" } else { "is added to" }
  entry_for(was - midway, "{how} the {percent}% restocking fee on {as_if_together}")
    + entry_for(midway - now, "is the {percent}% restocking fee on unwanted goods")
}

// An earlier pricing rule may have left her fees at something other than the percentage, or have
// given her too much or too little. These entries are for as much as this return evens out.
fn corrections(before: Ledger, after: Ledger, fee_was_due: Int) -> List<Entry> {
  (overcharged, overpaid) = (before.fees - fee_was_due, before.overpaid())

  // A ledger that was balanced stays so, which saves pricing the order once more to find that out.
  if overcharged == 0 and overpaid == 0 { return [] }
  fee_correction(overcharged, before.restocking_percent)
    + payout_correction(after.overpaid() - overpaid)
}

fn fee_correction(cents: Int, percent: Int) -> List<Entry> {
  (why, side) = if cents > 0 { ("still owed from", "more") } else { ("not taken off", "less") }
  entry_for(
    cents,
    "was {why} an earlier return, which bore {side} than the {percent}% restocking fee",
  )
}

fn payout_correction(cents: Int) -> List<Entry> {
  why = if cents > 0 { "still owed from" } else { "already given back in" }
  entry_for(cents, "was {why} an earlier return")
}

// The entry that adds `cents` to her amount, or takes them off if they're negative. There's none
// for 0.
fn entry_for(cents: Int, why: Str, heading: Str = "") -> List<Entry> {
  claim result.sum(entry => entry.cents) == cents

  if cents == 0 { return [] }
  [Entry { cents, text: "{heading}{written(cents.abs())} {why}" }]
}
