// How a return changes each offer's discount, and whether the goods that she keeps lose by it.
part of pricing

// The changes are in what the offer takes off the price of what she keeps. Taking the faulty goods
// first tells their share of it apart from the rest.
pub data Adjustment {
  title: Text,
  for_faults: Int,
  for_unwanted: Int,
  is_undone: Bool,
  still_saves: Bool,  // whether it takes anything off after the return
}

pub fn Bill.adjustments(self, before: Tally, returning: [Goods]) -> List<Adjustment> {
  // Together they're the whole change in her discount.
  claim every later: Tally {
    if is_well_made(self) and has_added(later, before, returning) {
      net_change(result) == discount(self, later) - discount(self, before)
    }
  }

  // Where she pays the till's price for just what she keeps, before and after, each bundle's is the
  // change in what it takes off there. So the offer on the total's is too.
  spec returned = before.plus(returning)
  claim if is_well_made(self) and pays_the_till(self, before) and pays_the_till(self, returned) {
    result.size >= @bundles.size and every at, bundle in @bundles {
      result[at].for_faults + result[at].for_unwanted == till_discount(bundle, returned) - till_discount(bundle, before)
    }
  }

  after_faults = before.plus(returning.filter(goods => goods.is_faulty))
  after = before.plus(returning)
  var adjustments = @bundles.map(bundle => {
    (midway, now) = (bundle_discount(bundle, after_faults), bundle_discount(bundle, after))
    Adjustment {
      title: bundle.title,
      for_faults: midway - bundle_discount(bundle, before),
      for_unwanted: now - midway,
      is_undone: bundle.is_undone(before, after),
      still_saves: now > 0,
    }
  })

  prove net_change(adjustments) == set_discounts(self, after) - set_discounts(self, before)

  proof discount_splits(self, before)
  proof discount_splits(self, after)
  if @spend is some(offer) {
    (was, midway, now) = (@saving(before), @saving(after_faults), @saving(after))

    // Goods that would earn the offer can still go without it, if a bundle's price is lower yet.
    stands = now.cents > 0 and @kept_goods_earn(offer, after)
    adjustments.push(Adjustment {
      title: offer.title,
      for_faults: midway.cents - was.cents,
      for_unwanted: now.cents - midway.cents,
      is_undone: not stands and now.cents < was.share_for(now.subtotal),
      still_saves: now.cents > 0,
    })
  }

  prove net_change(adjustments) == discount(self, after) - discount(self, before)
  prove every later: Tally {
    if is_well_made(self) and has_added(later, before, returning) {
      discount(self, later) == discount(self, after)
    }
  } by {
    same_goods_same_discount(self, later, after)
  }

  adjustments
}

pub spec fn net_change(adjustments: [Adjustment]) -> Int {
  adjustments.sum(change => change.for_faults + change.for_unwanted)
}

pub spec fn discount(bill: Bill, returned: Tally) -> Int {
  list_value(bill, returned) - exact_cost(bill, returned)
}

pub spec fn list_value(bill: Bill, returned: Tally) -> Int {
  kept_value(bill.singles, returned)
    + bill.bundles.sum(bundle => kept_value(bundle.parts, returned))
}

spec fn pays_the_till(bill: Bill, returned: Tally) -> Bool {
  exact_cost(bill, returned) == match bill.spend {
    some(offer) => till_total(bill, offer, kept_alone(returned))
    none => till_subtotal(bill, kept_alone(returned))
  }
}

spec fn till_discount(bundle: Bundle, returned: Tally) -> Int {
  kept_value(bundle.parts, returned) - bundle_at_till(bundle, kept_alone(returned))
}

spec fn set_discounts(bill: Bill, returned: Tally) -> Int {
  bill.bundles.sum(bundle => set_discount(bundle, returned))
}

spec fn set_discount(bundle: Bundle, returned: Tally) -> Int {
  kept_value(bundle.parts, returned) - bundle_cost(bundle, returned)
}

fn bundle_discount(bundle: Bundle, returned: Tally) -> Int {
  claim result == set_discount(bundle, returned)

  list_price(bundle.parts, returned) - bundle.cost(returned)
}

// What the offer on the total takes off a subtotal.
data Saved { cents: Int, subtotal: Int }

fn Bill.saving(self, returned: Tally) -> Saved {
  claim result.cents == exact_subtotal(self, returned) - exact_cost(self, returned)

  subtotal = @subtotal(returned)
  Saved { cents: subtotal - @cost(returned), subtotal }
}

// What goods worth `subtotal` would save at the same rate.
fn Saved.share_for(self, subtotal: Int) -> Int {
  if @subtotal == 0 { return 0 }
  @cents.mul_div(subtotal, @subtotal, :floor) else panic("a share fits")
}

// Whether they reach the threshold with nothing put back, either with the faulty goods or alone.
fn Bill.kept_goods_earn(self, offer: Spend, returned: Tally) -> Bool {
  alone = Tally { counts: returned.counts.map(count => Count { gone: count.gone }) }
  with_faults = if is_searchable(returned) {
    @reaches_threshold(offer, returned)
  } else {
    // as `bound` counts them
    @subtotal_at_till(returned) + @faulty_value(returned) >= offer.threshold
  }

  with_faults or @reaches_threshold(offer, alone)
}
