// Splits her discount at one moment among the offers, by the basket that she's charged for.
part of pricing

// Her price at one moment: a subtotal, which has just the sets that she's charged for, less what
// the offer on the total takes off it.
data Breakdown { snapshot: Snapshot, subtotal: Int, spend_discount: Int }

fn Bill.breakdown(self, returned: Tally) -> Breakdown {
  claim result.snapshot.returned == returned
  claim result.spend_discount
    == exact_subtotal_at(self, result.snapshot) - exact_cost(self, returned)
  claim discount(self, returned) == set_discounts(self, result.snapshot) + result.spend_discount
  claim if is_well_made(self) and @spend is none { result.spend_discount == 0 }
  claim if is_well_made(self) and pays_the_till(self, returned) {
    every bundle in @bundles {
      set_discount(bundle, result.snapshot) == till_discount(bundle, returned)
    }
  }

  priced = @priced(returned)
  snapshot = Snapshot { returned, basket: @basket_to_explain(priced, returned) }
  proof costs_in_her_basket(self, snapshot)
  subtotal = @subtotal_at(snapshot)
  Breakdown { snapshot, subtotal, spend_discount: subtotal - priced.cost }
}

// Of the baskets that tie, an explanation goes by just the goods that she keeps, if that's one.
fn Bill.basket_to_explain(self, priced: Priced, returned: Tally) -> Tally? {
  proved require priced.cost == exact_cost(self, returned)

  claim result
    == if pays_the_till(self, returned) { some(kept_alone(returned)) } else { priced.basket }

  alone = @totaled(returned.alone())
  at_till = if @spend is some(offer) { alone.price(offer) } else { alone.subtotal }
  if priced.cost == at_till { alone.basket } else { priced.basket }
}

fn Bill.subtotal_at(self, snapshot: Snapshot) -> Int {
  claim result == exact_subtotal_at(self, snapshot)

  list_price(@singles, snapshot.returned) + @bundles.sum(bundle => bundle.cost_at(snapshot))
}

// What goods worth `subtotal` would save at the same rate.
fn Breakdown.share_for(self, subtotal: Int) -> Int {
  if @subtotal == 0 { return 0 }
  @spend_discount.mul_div(subtotal, @subtotal, :floor) else panic("a share fits")
}

fn bundle_discount(bundle: Bundle, snapshot: Snapshot) -> Int {
  claim result == set_discount(bundle, snapshot)

  list_price(bundle.parts, snapshot.returned) - bundle.cost_at(snapshot)
}

// The same in exact arithmetic, for proofs.

pub spec fn discount(bill: Bill, returned: Tally) -> Int {
  list_value(bill, returned) - exact_cost(bill, returned)
}

pub spec fn list_value(bill: Bill, returned: Tally) -> Int {
  kept_value(bill.singles, returned)
    + bill.bundles.sum(bundle => kept_value(bundle.parts, returned))
}

spec fn pays_the_till(bill: Bill, returned: Tally) -> Bool {
  exact_cost(bill, returned) == match bill.spend {
    some(offer) => till_total(bill, offer, kept_alone(returned))
    none => till_subtotal(bill, kept_alone(returned))
  }
}

spec fn till_discount(bundle: Bundle, returned: Tally) -> Int {
  kept_value(bundle.parts, returned) - bundle_at_till(bundle, kept_alone(returned))
}

spec fn set_discounts(bill: Bill, snapshot: Snapshot) -> Int {
  bill.bundles.sum(bundle => set_discount(bundle, snapshot))
}

spec fn set_discount(bundle: Bundle, snapshot: Snapshot) -> Int {
  kept_value(bundle.parts, snapshot.returned) - bundle_cost_at(bundle, snapshot)
}

spec fn exact_subtotal_at(bill: Bill, snapshot: Snapshot) -> Int {
  kept_value(bill.singles, snapshot.returned)
    + bill.bundles.sum(bundle => bundle_cost_at(bundle, snapshot))
}
