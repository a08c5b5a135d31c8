part of pricing

// Even with the fee, sending more back never bills her, and calling a fault a change of mind never
// pays better.
pub proof fn charge_never_rises(bill: Bill, earlier: Tally, later: Tally, percent: FeePercent) {
  require covers(later, earlier)

  claim 0 <= exact_charge(bill, later, percent) <= exact_charge(bill, earlier, percent)

  fee_is_never_negative(bill, later, percent)
  cost_never_rises(bill, earlier, later)
  if bill.spend is some(offer) and bill.is_searchable() {
    spec was = cheapest_basket(bill, offer, earlier, earlier.counts.size, percent)
    cheapest_is_hers(bill, offer, earlier, earlier.counts.size, percent)
    none_is_cheaper(bill, offer, later, later.counts.size, was, percent)
  } else {
    cost_never_rises(bill, faults_of(earlier), faults_of(later))
    fee_follows(
      exact_cost(bill, later),
      exact_cost(bill, faults_of(later)),
      exact_cost(bill, earlier),
      exact_cost(bill, faults_of(earlier)),
      0,
      percent,
    )
  }
}

pub proof fn fee_is_never_negative(bill: Bill, returned: Tally, percent: FeePercent) {
  spec cost = exact_cost(bill, returned)
  claim exact_charge(bill, returned, percent) >= cost
  claim if percent == 0 { exact_charge(bill, returned, percent) == cost }

  if bill.spend is some(offer) and bill.is_searchable() {
    spec basket = cheapest_basket(bill, offer, returned, returned.counts.size, percent)
    cheapest_is_hers(bill, offer, returned, returned.counts.size, percent)
    none_is_cheaper(bill, offer, returned, returned.counts.size, basket, 0)
    none_is_cheaper(bill, offer, returned, returned.counts.size, faults_of(basket), 0)
    fee_follows(
      cost,
      cost,
      till_total(bill, offer, basket),
      till_total(bill, offer, faults_of(basket)),
      0,
      percent,
    )
  } else {
    cost_never_rises(bill, faults_of(returned), returned)
  }
}

// In an order that's searched, she's charged for one of her baskets, and none would come to less.
pub proof fn charge_is_the_cheapest_basket(
  bill: Bill,
  offer: Spend,
  returned: Tally,
  percent: FeePercent,
) {
  require bill.spend == offer, bill.is_searchable()

  spec charge = exact_charge(bill, returned, percent)
  claim any basket: Tally {
    covers(returned, basket) and charge == till_charge(bill, offer, basket, percent)
  }

  claim every basket: Tally {
    if covers(returned, basket) { charge <= till_charge(bill, offer, basket, percent) }
  } by {
    none_is_cheaper(bill, offer, returned, returned.counts.size, basket, percent)
  }

  cheapest_is_hers(bill, offer, returned, returned.counts.size, percent)
}

// If neither price is more than `gap` above the other one's, nor is the price with its fee.
pub proof fn fee_follows(
  price: Int,
  was: Int,
  other: Int,
  other_was: Int,
  gap: Int,
  percent: FeePercent,
) {
  require price <= other + gap, was <= other_was + gap

  claim with_fee(price, was, percent) <= with_fee(other, other_was, percent) + gap

  prove price * (100 - percent) <= (other + gap) * (100 - percent)
  prove was * percent <= (other_was + gap) * percent
}
