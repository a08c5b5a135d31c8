// The money on one order. Only `settle` can add to what has been given back.
import server/store
import ./money { Cents }
import ./pricing { Bill, cost_never_rises, exact_cost }
import ./tally { Goods, Tally, faulty_units_in, units_in }

pub type Ledger {
  pub readonly bill: Bill,
  pub readonly paid: Cents,
  pub readonly returned: Tally = Tally {},
  pub readonly refunded: Cents = 0,
  pub readonly credited: Cents = 0,
}
  claim @refunded <= @paid - @credited

pub Ledger is store.Row

// The goods in a return that are to be paid for.
pub data Parcel { for_credit: List<Goods> = [], for_refund: List<Goods> = [] }

pub fn Parcel.goods(self) -> List<Goods> { @for_credit + @for_refund }

pub data Payout { credit: Cents, refund: Cents }

pub fn Payout.total(self) -> Cents { @credit + @refund }

// She has had back all that she paid, less the price of what she keeps.
pub spec fn is_balanced(ledger: Ledger) -> Bool {
  ledger.refunded + ledger.credited == ledger.paid - exact_cost(ledger.bill, ledger.returned)
}

// How much more than that she has had. Only a return that was settled under an earlier pricing rule
// can have overpaid her.
pub fn Ledger.overpaid(self) -> Int { @bill.cost(@returned) - (@paid - @refunded - @credited) }

// Returns none unless `paid` is what the bill comes to.
pub fn Ledger.open(take bill: Bill, paid: Cents) -> Ledger? {
  claim (result is not none) == (paid == exact_cost(old bill, Tally {}))
  claim if result is some(ledger) {
    is_balanced(ledger)
      and ledger.bill == old bill
      and ledger.paid == paid
      and ledger.returned == Tally {}
  }

  if bill.cost(Tally {}) == paid { Ledger { bill, paid } } else { none }
}

// Takes the goods back, and returns what's owed for them. The goods for credit are priced first, so
// an offer that's undone comes out of credit before cash, as it would if she sent those first.
pub fn Ledger.settle(edit self, parcel: Parcel) -> Payout {
  claim if is_balanced(old self) { is_balanced(self) }
  claim @refunded + @credited
    == max(old @refunded + old @credited, @paid - exact_cost(@bill, @returned))
  claim @bill == old @bill and @paid == old @paid
  claim @credited == old @credited + result.credit and @refunded == old @refunded + result.refund
  claim every line: Size {
    @returned.of(line).gone
        == (old @returned).of(line).gone
          + units_in(parcel.for_credit, line)
          + units_in(parcel.for_refund, line)
      and @returned.of(line).faulty
        == (old @returned).of(line).faulty
          + faulty_units_in(parcel.for_credit, line)
          + faulty_units_in(parcel.for_refund, line)
  }

  after_credit = @returned.plus(parcel.for_credit)
  after_both = after_credit.plus(parcel.for_refund)
  (midway, cost) = (@bill.cost(after_credit), @bill.cost(after_both))
  proof cost_never_rises(@bill, after_credit, after_both)

  // Working from the totals, and not from the goods, leaves no rounding to build up. If she was
  // overpaid, the shop may hold less than her goods cost, and she isn't billed for the difference.
  held = @paid - @refunded - @credited
  credit = max(held - midway, 0)
  payout = Payout { credit, refund: max(held - credit - cost, 0) }
  @returned = after_both
  @credited += payout.credit
  @refunded += payout.refund
  payout
}

// However the same goods came back, in one return or many and in any order, the total is the same.
pub proof fn same_goods_same_total(one: Ledger, other: Ledger) {
  require is_balanced(one), is_balanced(other), one.bill == other.bill, one.paid == other.paid
  require every line: Size { one.returned.of(line) == other.returned.of(line) }

  claim one.refunded + one.credited == other.refunded + other.credited

  cost_never_rises(one.bill, one.returned, other.returned)
  cost_never_rises(one.bill, other.returned, one.returned)
}
