// Explains a return's amount to the customer, in entries that add up to it.
part proofs/statement

import json { Json }
import ./bundle { Bundle, Part, kept_value, times_in, units_kept }
import ./ledger { Ledger, Parcel, is_settlement }
import ./money { Cents, written }
import ./offer { Line, are_lines, has_the_lines, was_bought }
import ./pricing {
  Adjustment, Bill, charge_never_rises, cost_never_rises, discount, exact_cost,
  fee_is_never_negative, is_well_made, list_value, net_change,
}
import ./tally { Goods, Tally, has_added, units_in }

pub data Entry { cents: Int, text: Text }

pub data Statement {
  refund_cents: Cents,
  credit_cents: Cents,
  // The change in the order's restocking fee. A fault can lower that, so this may be negative.
  fee_cents: Int = 0,
  explanation: List<Entry>,
  // The goods that she keeps, at their list price and then after the offers that they still earn.
  kept_list_price_cents: Cents,
  kept_price_cents: Cents,
}

pub Statement is Json

// The statement's amounts are the ledger's.
pub spec fn reports(statement: Statement, before: Ledger, after: Ledger) -> Bool {
  statement.refund_cents == after.refunded - before.refunded
    and statement.credit_cents == after.credited - before.credited
    and statement.fee_cents == after.fees - before.fees
    and statement.kept_price_cents == after.paid - after.refunded - after.credited - after.fees
}

pub spec fn adds_up(statement: Statement) -> Bool {
  statement.explanation.sum(entry => entry.cents) == statement.refund_cents + statement.credit_cents
}

// Settles the parcel in `ledger`. For a quote, pass a copy.
pub fn settle_and_explain(edit ledger: Ledger, lines: [Line], parcel: Parcel) -> Statement {
  claim is_settlement(old ledger, ledger, parcel.for_credit, parcel.for_refund)
  claim reports(result, old ledger, ledger)
  claim if has_the_lines(ledger.bill, lines) and was_bought(ledger.returned, lines) {
    adds_up(result)
  }

  (goods, percent) = (parcel.goods(), ledger.restocking_percent)
  var explanation = explain(ledger.bill, lines, ledger.returned, goods)
  (overpaid, earlier_fees) = (ledger.overpaid(), ledger.fees)
  fee_before = ledger.bill.fee(ledger.returned, percent)
  fee_midway = ledger.bill.fee(ledger.returned.plus(goods.filter(it => it.is_faulty)), percent)
  payout = ledger.settle(parcel)
  explanation.extend(fee_on_earlier_goods(fee_midway - fee_before, percent))
  explanation.extend(fee_on_unwanted_goods(ledger.fees - fee_midway, percent))
  explanation.extend(fee_evened_out(fee_before - earlier_fees, percent))
  proof charge_never_rises(ledger.bill, old ledger.returned, ledger.returned, percent)
  proof cost_never_rises(ledger.bill, old ledger.returned, ledger.returned)
  if overpaid != 0 or earlier_fees != fee_before {
    explanation.extend(given_earlier(overpaid - ledger.overpaid()))
  }

  var kept_list_price_cents = 0
  for at, line in lines {
    kept_list_price_cents += line.price_cents * (line.quantity - ledger.returned.of(at).gone)
  }

  Statement {
    refund_cents: payout.refund,
    credit_cents: payout.credit,
    fee_cents: ledger.fees - earlier_fees,
    explanation,
    kept_list_price_cents,
    kept_price_cents: ledger.kept_price(),
  }
}

const own_share = "was these goods' own share of the discount"
const faults_share = "{own_share}, and what you keep holds on to its share"
const undone = "of the discount is undone, since what you keep doesn't earn it"
const added = "is added, since what you keep now saves more by this offer"

fn explain(bill: Bill, lines: [Line], before: Tally, returning: [Goods]) -> List<Entry> {
  // They come to the fall in the price of what she keeps.
  claim every after: Tally {
    if has_added(after, before, returning)
        and is_well_made(bill)
        and has_the_lines(bill, lines)
        and was_bought(after, lines) {
      result.sum(entry => entry.cents) == exact_cost(bill, before) - exact_cost(bill, after)
    }
  } by {
    list_value_falls(bill, lines, before, after, returning)
  }

  var entries = returning.map(goods => {
    Line { name, price_cents, .. } = lines[goods.line]
    Entry {
      cents: goods.quantity * price_cents,
      text: "{goods.quantity} × {name} at {written(price_cents)}",
    }
  })

  changes = bill.adjustments(before, returning)
  for at, change in changes {
    invariant entries.sum(entry => entry.cents)
      == value_of(returning, lines) + net_change(changes[..at])

    entries.extend(entries_for(change))
  }

  entries
}

fn entries_for(change: Adjustment) -> List<Entry> {
  Adjustment { title, for_faults, for_the_rest, is_undone, still_saves } = change
  why_less = if is_undone { undone } else { own_share }

  // One entry, or a saving that she never had could be added and then taken off again.
  if for_faults > 0 or for_the_rest > 0 {
    return adjustment(title, for_faults + for_the_rest, why_less)
  }

  why_for_faults = if still_saves and not is_undone { faults_share } else { own_share }
  adjustment(title, for_faults, why_for_faults) + adjustment(title, for_the_rest, why_less)
}

// The entry for a change in an offer's discount, if there was one.
fn adjustment(title: Str, cents: Int, why_less: Str) -> List<Entry> {
  if cents == 0 { return [] }
  why = if cents < 0 { why_less } else { added }
  [Entry { cents, text: "{title}: {written(cents.abs())} {why}" }]
}

// The entry for an amount that's taken off, unless it's 0.
fn deduction(cents: Int, why: Str) -> List<Entry> {
  claim result.sum(entry => entry.cents) == -cents

  if cents == 0 { return [] }
  [Entry { cents: -cents, text: "{written(cents.abs())} {why}" }]
}

const as_if_together = "your earlier unwanted goods, as if everything had come back together"

// Faulty goods can change the fee only by changing what the earlier unwanted ones are worth.
fn fee_on_earlier_goods(cents: Int, percent: Int) -> List<Entry> {
  how = if cents < 0 { "comes off" } else { "is added to" }
  deduction(cents, "{how} the {percent}% restocking fee on {as_if_together}")
}

fn fee_on_unwanted_goods(cents: Int, percent: Int) -> List<Entry> {
  deduction(cents, "is the {percent}% restocking fee on unwanted goods")
}

// An earlier pricing rule may have left the order's fees at something other than the percentage.
fn fee_evened_out(cents: Int, percent: Int) -> List<Entry> {
  (why, side) = if cents < 0 { ("still owed from", "more") } else { ("not taken off", "less") }
  deduction(
    cents,
    "was {why} an earlier return, which bore {side} than the {percent}% restocking fee",
  )
}

// The entry for the part of an overpayment that counts toward this return, if any does. Should an
// earlier pricing rule have underpaid her, `cents` is negative, and this return makes it up.
fn given_earlier(cents: Int) -> List<Entry> {
  why = if cents > 0 { "already given back in" } else { "still owed from" }
  deduction(cents, "was {why} an earlier return")
}
