// The restocking fee: a percentage of what the unwanted goods take off the price, once the faulty
// ones have come back. Like the price, it depends only on the tally, so it can't depend on how the
// goods were split into returns.
part of pricing

pub type FeePercent = Int where 0 <= it <= 100

// What the shop holds on to: the price of what she keeps, and the fee on all that has come back.
pub fn Bill.charge(self, returned: Tally, percent: FeePercent) -> Int {
  claim result == exact_charge(self, returned, percent)

  if percent == 0 { return @cost(returned) }

  // A basket may leave a faulty unit out, as if it were unwanted, so each has a fee of its own.
  if @spend is some(offer) and @is_searchable() {
    return @search(offer, returned, returned.counts.size, percent)
  }

  plus_fee(@cost(returned), @cost(returned.faults()), percent)
}

fn Bill.at_till_with_fee(self, offer: Spend, basket: Tally, percent: FeePercent) -> Int {
  claim result == till_charge(self, offer, basket, percent)

  price = @at_till(offer, basket)
  if percent == 0 { price } else { plus_fee(price, @at_till(offer, basket.faults()), percent) }
}

// The unwanted goods brought the price down from `was`. A fraction of a cent goes to her.
fn plus_fee(price: Int, was: Int, percent: FeePercent) -> Int {
  claim result == with_fee(price, was, percent)

  price + ((was - price) * percent).floor_div(100)
}

// The same in exact arithmetic, for proofs.

pub spec fn exact_charge(bill: Bill, returned: Tally, percent: FeePercent) -> Int {
  if bill.spend is some(offer) and bill.is_searchable() {
    basket = cheapest_basket(bill, offer, returned, returned.counts.size, percent)
    return till_charge(bill, offer, basket, percent)
  }

  with_fee(exact_cost(bill, returned), exact_cost(bill, faults_of(returned)), percent)
}

pub spec fn till_charge(bill: Bill, offer: Spend, basket: Tally, percent: FeePercent) -> Int {
  with_fee(till_total(bill, offer, basket), till_total(bill, offer, faults_of(basket)), percent)
}

pub spec fn with_fee(price: Int, was: Int, percent: FeePercent) -> Int {
  price + ((was - price) * percent).floor_div(100)
}

// The whole order reaches the threshold of any offer on its total.
pub spec fn earns_its_offer(bill: Bill) -> Bool {
  bill.spend is not some(offer) or earns_at_till(bill, offer, Tally {})
}
