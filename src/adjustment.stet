// How a return changes each offer's discount, and whether the goods that she keeps lose by it.
part of pricing

// The changes are in what the offer takes off the price of what she keeps. Taking the faulty goods
// first, in the sets that they were in, tells their share of it apart from the rest.
pub data Adjustment {
  title: Text,
  for_faults: Int,
  for_the_rest: Int,
  is_undone: Bool,
  still_saves: Bool,  // whether it takes anything off after the return
}

pub fn Bill.adjustments(self, before: Tally, returning: [Goods]) -> List<Adjustment> {
  // Together they're the whole change in her discount.
  claim every later: Tally {
    if is_well_made(self) and has_added(later, before, returning) {
      net_change(result) == discount(self, later) - discount(self, before)
    }
  }

  // Where she pays the till's price for just what she keeps, before and after, each bundle's is the
  // change in what it takes off there. So the offer on the total's is too.
  spec returned = before.plus(returning)
  claim if is_well_made(self) and pays_the_till(self, before) and pays_the_till(self, returned) {
    result.size >= @bundles.size and every at, bundle in @bundles {
      result[at].for_faults + result[at].for_the_rest
        == till_discount(bundle, returned) - till_discount(bundle, before)
    }
  }

  after_faults = before.plus(returning.filter(goods => goods.is_faulty))
  after = before.plus(returning)
  (was, now) = (@saving(before), @saving(after))

  // Faults alone undo nothing. Her basket can still change, but only to one that ties with it.
  is_all_faults = after.counts.all(count => count.unwanted() == 0)
  basket_midway = if is_all_faults { now.charged.basket } else { was.charged.basket }
  var adjustments = @bundles.map(bundle => {
    midway = bundle_discount(bundle, basket_midway, after_faults)
    left = bundle_discount(bundle, now.charged.basket, after)
    Adjustment {
      title: bundle.title,
      for_faults: midway - bundle_discount(bundle, was.charged.basket, before),
      for_the_rest: left - midway,
      is_undone: not is_all_faults and bundle.is_undone(was.charged, now.charged),
      still_saves: left > 0,
    }
  })

  prove net_change(adjustments)
    == set_discounts(self, now.charged.basket, after)
      - set_discounts(self, was.charged.basket, before)

  proof discount_splits(self, was.charged.basket, before)
  proof discount_splits(self, now.charged.basket, after)
  if @spend is some(offer) {
    midway = @subtotal_with_sets_of(basket_midway, after_faults) - @cost(after_faults)

    // Goods that would earn the offer can still go without it, if a bundle's price is lower yet.
    stands = now.cents > 0 and @kept_goods_earn(offer, after)
    adjustments.push(Adjustment {
      title: offer.title,
      for_faults: midway - was.cents,
      for_the_rest: now.cents - midway,
      is_undone: not stands and now.cents < was.share_for(now.subtotal),
      still_saves: now.cents > 0,
    })
  }

  prove if is_well_made(self) {
    net_change(adjustments) == discount(self, after) - discount(self, before)
  }

  prove every later: Tally {
    if is_well_made(self) and has_added(later, before, returning) {
      discount(self, later) == discount(self, after)
    }
  } by {
    same_goods_same_discount(self, later, after)
  }

  adjustments
}

pub spec fn net_change(adjustments: [Adjustment]) -> Int {
  adjustments.sum(change => change.for_faults + change.for_the_rest)
}

pub spec fn discount(bill: Bill, returned: Tally) -> Int {
  list_value(bill, returned) - exact_cost(bill, returned)
}

pub spec fn list_value(bill: Bill, returned: Tally) -> Int {
  kept_value(bill.singles, returned)
    + bill.bundles.sum(bundle => kept_value(bundle.parts, returned))
}

spec fn pays_the_till(bill: Bill, returned: Tally) -> Bool {
  exact_cost(bill, returned) == match bill.spend {
    some(offer) => till_total(bill, offer, kept_alone(returned))
    none => till_subtotal(bill, kept_alone(returned))
  }
}

spec fn till_discount(bundle: Bundle, returned: Tally) -> Int {
  kept_value(bundle.parts, returned) - bundle_at_till(bundle, kept_alone(returned))
}

spec fn set_discounts(bill: Bill, basket: Tally, returned: Tally) -> Int {
  bill.bundles.sum(bundle => set_discount(bundle, basket, returned))
}

spec fn set_discount(bundle: Bundle, basket: Tally, returned: Tally) -> Int {
  kept_value(bundle.parts, returned) - bundle_cost_in(bundle, basket, returned)
}

spec fn subtotal_in(bill: Bill, basket: Tally, returned: Tally) -> Int {
  kept_value(bill.singles, returned)
    + bill.bundles.sum(bundle => bundle_cost_in(bundle, basket, returned))
}

fn bundle_discount(bundle: Bundle, basket: Tally, returned: Tally) -> Int {
  claim result == set_discount(bundle, basket, returned)

  list_price(bundle.parts, returned) - bundle.cost_in(basket, returned)
}

// What the offer on the total takes off her subtotal, which has just the sets that she's charged
// for.
data Saved { cents: Int, subtotal: Int, charged: Charged }

fn Bill.saving(self, returned: Tally) -> Saved {
  claim result.cents
    == subtotal_in(self, result.charged.basket, returned) - exact_cost(self, returned)
  claim if is_well_made(self) and @spend is none { result.cents == 0 }
  claim if is_well_made(self) and pays_the_till(self, returned) {
    every bundle in @bundles {
      set_discount(bundle, result.charged.basket, returned) == till_discount(bundle, returned)
    }
  }

  (basket, cost) = @basket_and_cost(returned)
  prove every bundle in @bundles {
    if is_as_bought(bundle) {
      bundle_cost_in(bundle, Tally {}, returned) == bundle_cost(bundle, returned)
        and bundle_cost_in(bundle, kept_alone(returned), returned)
          == bundle_at_till(bundle, kept_alone(returned))
    }
  } by {
    costs_in_baskets(bundle, returned)
  }

  prove if is_well_made(self) and @spend is none {
    subtotal_in(self, basket, returned) == exact_cost(self, returned)
  } by {
    if pays_the_till(self, returned) {
      prove every bundle in @bundles {
        bundle_cost_in(bundle, basket, returned) == bundle_at_till(bundle, basket)
      }
    } else {
      prove every bundle in @bundles {
        bundle_cost_in(bundle, basket, returned) == bundle_cost(bundle, returned)
      }
    }
  }

  subtotal = @subtotal_with_sets_of(basket, returned)
  Saved { cents: subtotal - cost, subtotal, charged: Charged { returned, basket } }
}

fn Bill.subtotal_with_sets_of(self, basket: Tally, returned: Tally) -> Int {
  claim result == subtotal_in(self, basket, returned)

  list_price(@singles, returned) + @bundles.sum(bundle => bundle.cost_in(basket, returned))
}

// The basket that she's charged for, and its price. Of those that tie, it's just the goods that she
// keeps. With no search she gives up no set, as in the whole order.
fn Bill.basket_and_cost(self, returned: Tally) -> (Tally, Int) {
  claim result.1 == exact_cost(self, returned)
  claim if pays_the_till(self, returned) {
    result.0 == kept_alone(returned)
  } else {
    @spend is not none or result.0 == Tally {}
  }

  (basket, cost) = if @spend is some(offer) and is_searchable(returned) {
    found = @cheapest(offer, returned)
    (found.basket, found.price(offer))
  } else {
    (Tally {}, @cost(returned))
  }

  alone = @totaled(returned.alone())
  at_till = if @spend is some(offer) { alone.price(offer) } else { alone.subtotal }
  (if cost == at_till { alone.basket } else { basket }, cost)
}

// What goods worth `subtotal` would save at the same rate.
fn Saved.share_for(self, subtotal: Int) -> Int {
  if @subtotal == 0 { return 0 }
  @cents.mul_div(subtotal, @subtotal, :floor) else panic("a share fits")
}

// Whether they reach the threshold with nothing put back, either with the faulty goods or alone.
fn Bill.kept_goods_earn(self, offer: Spend, returned: Tally) -> Bool {
  with_faults = if is_searchable(returned) {
    @reaches_threshold(offer, returned)
  } else {
    // as `bound` counts them
    @subtotal_at_till(returned) + @faulty_value(returned) >= offer.threshold
  }

  with_faults or @reaches_threshold(offer, returned.alone())
}
