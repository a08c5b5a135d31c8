// The money on one order. Only `settle` can add to what has been given back. The rest of what she
// paid is `held` by the shop, and is her fees and the `kept_price` of her goods.
part proofs/ledger

import server/store
import ./bundle { Bundle, Part, fault_value, times_in }
import ./money { Cents }
import ./offer { Line, are_lines, has_the_lines }
import ./pricing {
  Bill, FeePercent, charge_never_rises, cost_is_the_cheapest_basket, cost_never_rises, exact_charge,
  exact_cost, exact_faulty_value, exact_fee, faults_fill_bundles, faults_keep_the_discounts,
  faults_keep_the_offer_at_till, is_well_made, keeps_its_discounts, no_basket_is_cheaper,
  till_total,
}
import ./spend { Spend }
import ./tally {
  Count, Goods, Tally, covers, faults_of, finds_faults, has_added, has_one_more, is_within_limit,
}

pub type Ledger {
  pub readonly bill: Bill,
  pub readonly paid: Cents,
  pub readonly returned: Tally = Tally {},
  pub readonly refunded: Cents = 0,
  pub readonly credited: Cents = 0,
  pub readonly restocking_percent: FeePercent = 0,
  pub readonly fees: Cents = 0,
}
  claim @refunded <= @paid - @credited
  // allow(slow-guard): an order has at most 100 lines
  claim is_well_made(@bill)

pub Ledger is store.Row

// The goods in a return that are to be paid for.
pub data Parcel { for_credit: List<Goods> = [], for_refund: List<Goods> = [] }

pub fn Parcel.goods(self) -> List<Goods> { @for_credit + @for_refund }

pub data Payout { credit: Cents, refund: Cents }

pub fn Payout.total(self) -> Cents { @credit + @refund }

// What she's paying for the goods that she keeps.
pub fn Ledger.kept_price(self) -> Int { @paid - @refunded - @credited - @fees }

// What the shop should hold once `returned` has come back.
pub spec fn Ledger.due_at(self, returned: Tally) -> Int {
  exact_charge(@bill, returned, @restocking_percent)
}

// She has had back all that she paid, less her fees and the price of what she keeps.
pub spec fn is_balanced(ledger: Ledger) -> Bool {
  ledger.refunded + ledger.credited == ledger.paid - ledger.due_at(ledger.returned)
    and ledger.fees == exact_fee(ledger.bill, ledger.returned, ledger.restocking_percent)
}

// How much more than that she has had. Only a return that was settled under an earlier pricing rule
// can have left this above or below 0.
pub fn Ledger.overpaid(self) -> Int { @bill.cost(@returned) - @kept_price() }

// Returns none unless `paid` is what the bill comes to.
pub fn Ledger.open(take bill: Bill, paid: Cents, restocking_percent: FeePercent = 0) -> Ledger? {
  proved require is_well_made(bill)

  claim (result is not none) == (paid == exact_cost(old bill, Tally {}))
  claim if result is some(ledger) {
    is_balanced(ledger)
      and ledger.bill == old bill
      and ledger.paid == paid
      and ledger.restocking_percent == restocking_percent
      and ledger.returned == Tally {}
  }

  if bill.cost(Tally {}) == paid { Ledger { bill, paid, restocking_percent } } else { none }
}

// `after` is `before`, once just these goods have come back and been paid for.
pub spec fn is_settlement(
  before: Ledger,
  after: Ledger,
  for_credit: [Goods],
  for_refund: [Goods],
) -> Bool {
  has_added(after.returned, before.returned, for_credit + for_refund)
    and follows_the_price(before, after)
    and (is_balanced(after) or not is_balanced(before))
    and splits_fairly(before, after, for_credit, for_refund)
    and spares_her_discounts(after)
}

// However many of the faults so far are taken to have come last, they've cost the rest no discount.
pub spec fn spares_her_discounts(ledger: Ledger) -> Bool {
  opaque

  kept_price = ledger.paid - ledger.refunded - ledger.credited - ledger.fees
  every earlier: Tally {
    if finds_faults(ledger.returned, earlier) {
      keeps_its_discounts(kept_price, ledger.bill, earlier, ledger.returned)
    }
  }
}

// She has had back all but her fees and the price of what she keeps, unless she had already had
// more. Her fees are the percentage even then, so far as the shop still holds that much.
pub spec fn follows_the_price(before: Ledger, after: Ledger) -> Bool {
  after.bill == before.bill
    and after.paid == before.paid
    and after.restocking_percent == before.restocking_percent
    and after.refunded + after.credited
      == max(before.refunded + before.credited, after.paid - after.due_at(after.returned))
    and after.fees == min(
      exact_fee(after.bill, after.returned, after.restocking_percent),
      after.paid - after.refunded - after.credited,
    )
}

// The credit is what its goods would give by themselves, and the rest is a refund. So goods for
// credit never turn into cash, nor goods for a refund into credit.
spec fn splits_fairly(
  before: Ledger,
  after: Ledger,
  for_credit: [Goods],
  for_refund: [Goods],
) -> Bool {
  opaque

  (credit, refund) = (after.credited - before.credited, after.refunded - before.refunded)
  held = before.paid - before.refunded - before.credited
  refund >= 0
    and (refund == 0 or not for_refund.is_empty())
    and (credit == 0 or not for_credit.is_empty() or held > before.due_at(before.returned))
    and (any midway: Tally { has_added(midway, before.returned, for_credit) })
    and every midway: Tally {
      if has_added(midway, before.returned, for_credit) {
        credit == max(held - before.due_at(midway), 0)
      }
    }
}

// Takes the goods back, and returns what's owed for them. The goods for credit are priced first, so
// an offer that's undone comes out of credit before cash, as it would if she sent those first.
pub fn Ledger.settle(edit self, parcel: Parcel) -> Payout {
  claim is_settlement(old self, self, parcel.for_credit, parcel.for_refund)
  claim @credited == old @credited + result.credit and @refunded == old @refunded + result.refund

  after_credit = @returned.plus(parcel.for_credit)
  after_both = after_credit.plus(parcel.for_refund)
  midway = @bill.charge(after_credit, @restocking_percent).total()
  charge = @bill.charge(after_both, @restocking_percent)

  // More goods back never cost more, so neither part of the payout is cut off at 0 unless she was
  // overpaid.
  proof charge_never_rises(@bill, after_credit, after_both, @restocking_percent)
  proof charge_never_rises(@bill, @returned, after_credit, @restocking_percent)
  prove every other: Tally {
    if has_added(other, @returned, parcel.for_credit) { @due_at(other) == midway }
  } by {
    charge_never_rises(@bill, other, after_credit, @restocking_percent)
    charge_never_rises(@bill, after_credit, other, @restocking_percent)
  }

  // Working from the totals, and not from the goods, leaves no rounding to build up. If she was
  // overpaid, the shop may hold less than her goods cost, and she isn't billed for the difference.
  held = @paid - @refunded - @credited
  credit = max(held - midway, 0)
  payout = Payout { credit, refund: max(held - credit - charge.total(), 0) }
  @returned = after_both
  @credited += payout.credit
  @refunded += payout.refund
  @fees = min(charge.fee, held - payout.total())
  proof fair_after_faults(self)
  payout
}

// However the same goods came back, in one return or many and in any order, the total is the same.
pub proof fn same_goods_same_total(one: Ledger, other: Ledger) {
  require is_balanced(one), is_balanced(other), one.bill == other.bill, one.paid == other.paid
  require one.restocking_percent == other.restocking_percent
  require every line: Size { one.returned.of(line) == other.returned.of(line) }

  claim one.refunded + one.credited == other.refunded + other.credited and one.fees == other.fees

  cost_never_rises(one.bill, one.returned, other.returned)
  cost_never_rises(one.bill, other.returned, one.returned)
  charge_never_rises(one.bill, one.returned, other.returned, one.restocking_percent)
  charge_never_rises(one.bill, other.returned, one.returned, one.restocking_percent)
}

// The goods alone decide a settlement's credit, refund and fee, even if she had been overpaid.
pub proof fn same_goods_same_payout(
  before: Ledger,
  one: Ledger,
  other: Ledger,
  for_credit: [Goods],
  for_refund: [Goods],
) {
  require is_settlement(before, one, for_credit, for_refund)
  require is_settlement(before, other, for_credit, for_refund)

  claim one.credited == other.credited and one.refunded == other.refunded and one.fees == other.fees

  cost_never_rises(before.bill, one.returned, other.returned)
  cost_never_rises(before.bill, other.returned, one.returned)
  charge_never_rises(before.bill, one.returned, other.returned, before.restocking_percent)
  charge_never_rises(before.bill, other.returned, one.returned, before.restocking_percent)
}

// Her fees are the percentage of what her unwanted goods would give after all her faulty ones. So
// faults alone bear none, and with no faults they're the percentage of the whole fall in her price.
pub proof fn fees_are_the_percentage(ledger: Ledger) {
  require is_balanced(ledger)

  spec otherwise =
    exact_cost(ledger.bill, faults_of(ledger.returned)) - exact_cost(ledger.bill, ledger.returned)
  claim ledger.fees == otherwise * ledger.restocking_percent / 100
}

// With no percentage she gets all but the price of what she keeps, even after an overpayment.
pub proof fn no_percentage_no_fee(before: Ledger, after: Ledger) {
  require follows_the_price(before, after), before.restocking_percent == 0

  claim after.fees == 0
  claim after.refunded + after.credited
    == max(before.refunded + before.credited, after.paid - exact_cost(after.bill, after.returned))
}

// Had more of the same goods been called faulty, she'd have had no less.
pub proof fn faults_never_pay_less(unwanted: Ledger, faulty: Ledger) {
  require is_balanced(unwanted), is_balanced(faulty)
  require unwanted.bill == faulty.bill, unwanted.paid == faulty.paid
  require unwanted.restocking_percent == faulty.restocking_percent
  require every line: Size {
    faulty.returned.of(line).gone == unwanted.returned.of(line).gone
      and faulty.returned.of(line).faulty >= unwanted.returned.of(line).faulty
  }

  claim faulty.refunded + faulty.credited >= unwanted.refunded + unwanted.credited

  charge_never_rises(faulty.bill, unwanted.returned, faulty.returned, faulty.restocking_percent)
}

// Before any fee, one faulty unit gives her no more than its list price, or else no more than it
// would have as an unwanted one. So a fault can protect a discount, but can't earn one.
pub proof fn a_fault_earns_nothing(
  before: Ledger,
  faulty: Ledger,
  unwanted: Ledger,
  lines: [Line],
  line: Size,
) {
  require has_the_lines(before.bill, lines), line < lines.size
  require before.bill.spend is none or is_within_limit(faulty.returned)
  require before.refunded + before.credited >= before.paid - before.due_at(before.returned)
  require follows_the_price(before, faulty), follows_the_price(before, unwanted)
  require has_one_more(faulty.returned, before.returned, line, is_faulty: true)
  require has_one_more(unwanted.returned, before.returned, line, is_faulty: false)

  spec (bill, was) = (before.bill, before.returned)
  spec least =
    min(exact_cost(bill, was) - lines[line].price_cents, exact_cost(bill, unwanted.returned))
  claim exact_cost(bill, faulty.returned) >= least
  claim if before.restocking_percent == 0 {
    faulty.refunded + faulty.credited <= max(
      before.refunded + before.credited + lines[line].price_cents,
      unwanted.refunded + unwanted.credited,
    )
  }

  if bill.spend is some(offer) {
    cost_is_the_cheapest_basket(bill, offer, faulty.returned)
    prove every basket: Tally {
      if covers(faulty.returned, basket) { till_total(bill, offer, basket) >= least }
    } by {
      basket_gains_at_most_the_price(
        bill, offer, lines, line, was, faulty.returned, unwanted.returned, basket,
      )
    }
  } else {
    faults_fill_bundles(bill.bundles, was, faulty.returned)
    one_fault_is_worth_its_price(bill, lines, line, was, faulty.returned)
  }
}

proof fn fair_after_faults(ledger: Ledger) {
  spec kept_price = ledger.paid - ledger.refunded - ledger.credited - ledger.fees

  require kept_price <= exact_cost(ledger.bill, ledger.returned)

  claim spares_her_discounts(ledger)

  prove every earlier: Tally {
    if finds_faults(ledger.returned, earlier) {
      keeps_its_discounts(kept_price, ledger.bill, earlier, ledger.returned)
    }
  } by {
    faults_keep_the_discounts(kept_price, ledger.bill, earlier, ledger.returned)
  }
}
