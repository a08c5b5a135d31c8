part of pricing

proof fn costs_in_her_basket(bill: Bill, snapshot: Snapshot) {
  spec returned = snapshot.returned

  require if pays_the_till(bill, returned) {
    snapshot.basket == kept_alone(returned)
  } else {
    bill.spend is not none or snapshot.basket is none
  }

  claim if is_well_made(bill) and pays_the_till(bill, returned) {
    every bundle in bill.bundles {
      bundle_cost_at(bundle, snapshot) == bundle_at_till(bundle, kept_alone(returned))
    }
  }

  claim if is_well_made(bill) and bill.spend is none {
    exact_subtotal_at(bill, snapshot) == exact_cost(bill, returned)
  }

  if is_well_made(bill) and pays_the_till(bill, returned) {
    prove every bundle in bill.bundles {
      bundle_cost_at(bundle, snapshot) == bundle_at_till(bundle, kept_alone(returned))
    } by {
      kept_goods_alone_cost_the_tills_price(bundle, returned)
    }
  }
}

proof fn same_goods_same_discount(bill: Bill, one: Tally, other: Tally) {
  require is_well_made(bill), covers(one, other), covers(other, one)

  claim discount(bill, one) == discount(bill, other)

  cost_never_rises(bill, one, other)
  cost_never_rises(bill, other, one)
  prove every bundle in bill.bundles {
    kept_value(bundle.parts, one) == kept_value(bundle.parts, other)
  }
}
