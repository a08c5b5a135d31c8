part of pricing

// Even with the fee, sending more back never bills her, and calling a fault a change of mind never
// pays better.
pub proof fn charge_never_rises(bill: Bill, earlier: Tally, later: Tally, percent: FeePercent) {
  require covers(later, earlier)

  claim 0 <= exact_charge(bill, later, percent) <= exact_charge(bill, earlier, percent)

  fee_is_never_negative(bill, later, percent)
  cost_never_rises(bill, earlier, later)
  if bill.spend is some(offer) and bill.is_searchable() {
    spec was = cheapest_basket(bill, offer, earlier, earlier.counts.size, percent)
    cheapest_is_hers(bill, offer, earlier, earlier.counts.size, percent)
    none_is_cheaper(bill, offer, later, later.counts.size, was, percent)
  } else {
    cost_never_rises(bill, faults_of(earlier), faults_of(later))
  }
}

pub proof fn fee_is_never_negative(bill: Bill, returned: Tally, percent: FeePercent) {
  spec cost = exact_cost(bill, returned)
  claim exact_charge(bill, returned, percent) >= cost
  claim if percent == 0 { exact_charge(bill, returned, percent) == cost }

  if bill.spend is some(offer) and bill.is_searchable() {
    spec basket = cheapest_basket(bill, offer, returned, returned.counts.size, percent)
    cheapest_is_hers(bill, offer, returned, returned.counts.size, percent)
    none_is_cheaper(bill, offer, returned, returned.counts.size, basket, 0)
    none_is_cheaper(bill, offer, returned, returned.counts.size, faults_of(basket), 0)
    fee_follows(
      cost,
      cost,
      till_total(bill, offer, basket),
      till_total(bill, offer, faults_of(basket)),
      0,
      percent,
    )
  } else {
    cost_never_rises(bill, faults_of(returned), returned)
  }
}

// In an order that's searched, she's charged for one of her baskets, and none would come to less.
pub proof fn charge_is_the_cheapest_basket(
  bill: Bill,
  offer: Spend,
  returned: Tally,
  percent: FeePercent,
) {
  require bill.spend == offer, bill.is_searchable()

  spec charge = exact_charge(bill, returned, percent)
  claim any basket: Tally {
    covers(returned, basket) and charge == till_charge(bill, offer, basket, percent)
  }

  claim every basket: Tally {
    if covers(returned, basket) { charge <= till_charge(bill, offer, basket, percent) }
  } by {
    none_is_cheaper(bill, offer, returned, returned.counts.size, basket, percent)
  }

  cheapest_is_hers(bill, offer, returned, returned.counts.size, percent)
}

// If neither price is more than `gap` above the other one's, nor is the price with its fee.
pub proof fn fee_follows(
  price: Int,
  was: Int,
  other: Int,
  other_was: Int,
  gap: Int,
  percent: FeePercent,
) {
  require price <= other + gap, was <= other_was + gap

  claim with_fee(price, was, percent) <= with_fee(other, other_was, percent) + gap
}

pub proof fn faults_alone_add_nothing(bill: Bill, returned: Tally, percent: FeePercent) {
  require earns_its_offer(bill), finds_faults(returned, Tally {})

  claim exact_charge(bill, returned, percent) == exact_cost(bill, returned)

  fee_is_never_negative(bill, returned, percent)
  cost_never_rises(bill, returned, faults_of(returned))
  if bill.spend is some(offer) and bill.is_searchable() {
    // No basket is cheaper than the one that leaves nothing out, and that has no fee.
    spec cheapest = cheapest_basket(bill, offer, returned, returned.counts.size, 0)
    cheapest_is_hers(bill, offer, returned, returned.counts.size, 0)
    prove every bundle in bill.bundles {
      bundle_at_till(bundle, returned) <= bundle_at_till(bundle, cheapest)
    } by {
      faults_fill_the_cheapest_sets(bundle, returned, cheapest)
    }

    faults_fill_bundles_at_till(bill.bundles, Tally {}, returned)
    prove 0 <= till_subtotal(bill, returned) <= till_subtotal(bill, cheapest)
    faults_keep_the_offer_at_till(bill, offer, Tally {}, returned)
    offer_price_grows(offer, till_subtotal(bill, returned), till_subtotal(bill, cheapest))
    faults_keep_the_offer_at_till(bill, offer, returned, faults_of(returned))
    none_is_cheaper(bill, offer, returned, returned.counts.size, returned, percent)
  }
}

pub proof fn unwanted_goods_add_their_fee(bill: Bill, returned: Tally, percent: FeePercent) {
  require is_faultless(returned)

  spec (cost, paid) = (exact_cost(bill, returned), exact_cost(bill, Tally {}))
  claim exact_charge(bill, returned, percent) == with_fee(cost, paid, percent)

  if bill.spend is some(offer) and bill.is_searchable() {
    spec cheapest = cheapest_basket(bill, offer, returned, returned.counts.size, 0)
    spec charged = cheapest_basket(bill, offer, returned, returned.counts.size, percent)
    cheapest_is_hers(bill, offer, returned, returned.counts.size, 0)
    none_is_cheaper(bill, offer, returned, returned.counts.size, cheapest, percent)
    none_is_cheaper(bill, offer, returned, returned.counts.size, charged, 0)
    faults_keep_the_offer_at_till(bill, offer, Tally {}, faults_of(cheapest))
    faults_keep_the_offer_at_till(bill, offer, faults_of(charged), Tally {})
    fee_follows(
      till_total(bill, offer, cheapest),
      till_total(bill, offer, faults_of(cheapest)),
      cost,
      paid,
      0,
      percent,
    )
    fee_follows(
      cost,
      paid,
      till_total(bill, offer, charged),
      till_total(bill, offer, faults_of(charged)),
      0,
      percent,
    )
  } else {
    cost_never_rises(bill, Tally {}, faults_of(returned))
    cost_never_rises(bill, faults_of(returned), Tally {})
  }
}
