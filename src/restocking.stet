// The restocking fee: a percentage of what the unwanted goods take off the price, once the faulty
// ones have come back. Like the price, it depends only on the tally, so it can't depend on how the
// goods were split into returns.
part of pricing

pub type FeePercent = Int where 0 <= it <= 100

// What the shop holds on to: the price of what she keeps, and the fee on all that has come back.
pub data Charge { price: Int, fee: Int }

pub fn Charge.total(self) -> Int { @price + @fee }

pub fn Bill.charge(self, returned: Tally, percent: FeePercent) -> Charge {
  claim result.price == exact_cost(self, returned)
  claim result.fee == exact_fee(self, returned, percent)
  claim if is_well_made(self) { result.fee >= 0 } by {
    cost_never_rises(self, faults_of(returned), returned)
  }

  price = @cost(returned)
  if percent == 0 { return Charge { price, fee: 0 } }

  // A fraction of a cent goes to her.
  Charge { price, fee: ((@cost(returned.faults()) - price) * percent).floor_div(100) }
}

pub fn Bill.fee(self, returned: Tally, percent: FeePercent) -> Int {
  if percent == 0 { 0 } else { @charge(returned, percent).fee }
}

// The same in exact arithmetic, for proofs.

pub spec fn exact_charge(bill: Bill, returned: Tally, percent: FeePercent) -> Int {
  exact_cost(bill, returned) + exact_fee(bill, returned, percent)
}

pub spec fn exact_fee(bill: Bill, returned: Tally, percent: FeePercent) -> Int {
  ((exact_cost(bill, faults_of(returned)) - exact_cost(bill, returned)) * percent).floor_div(100)
}
