// How a return changes each offer's discount, and whether the goods that she keeps lose by it.
part of pricing

// The changes are in what the offer takes off the price of what she keeps. Taking the faulty goods
// first, in the sets that they were in, tells their share of it apart from the rest.
pub data Adjustment {
  title: Text,
  for_faults: Int,
  for_the_rest: Int,
  is_undone: Bool,
  still_saves: Bool,  // whether it takes anything off after the return
}

pub fn Bill.adjustments(self, before: Tally, returning: [Goods]) -> List<Adjustment> {
  // Together they're the whole change in her discount.
  claim every later: Tally {
    if is_well_made(self) and has_added(later, before, returning) {
      net_change(result) == discount(self, later) - discount(self, before)
    }
  }

  // Where she pays the till's price for just what she keeps, before and after, each bundle's is the
  // change in what it takes off there. So the offer on the total's is too.
  spec returned = before.plus(returning)
  claim if is_well_made(self) and pays_the_till(self, before) and pays_the_till(self, returned) {
    result.size >= @bundles.size and every at, bundle in @bundles {
      result[at].for_faults + result[at].for_the_rest
        == till_discount(bundle, returned) - till_discount(bundle, before)
    }
  }

  after_faults = before.plus(returning.filter(goods => goods.is_faulty))
  after = before.plus(returning)
  (was, now) = (@breakdown(before), @breakdown(after))

  // Faults alone undo nothing. Her basket can still change, but only to one that ties with it.
  is_all_faults = after.counts.all(count => count.unwanted() == 0)
  basket = if is_all_faults { now.snapshot.basket } else { was.snapshot.basket }
  midway = Snapshot { returned: after_faults, basket }
  var adjustments = @bundles.map(bundle => {
    (between, left) = (bundle_discount(bundle, midway), bundle_discount(bundle, now.snapshot))
    Adjustment {
      title: bundle.title,
      for_faults: between - bundle_discount(bundle, was.snapshot),
      for_the_rest: left - between,
      is_undone: not is_all_faults and bundle.is_undone(was.snapshot, now.snapshot),
      still_saves: left > 0,
    }
  })

  prove net_change(adjustments)
    == set_discounts(self, now.snapshot) - set_discounts(self, was.snapshot)

  proof discount_splits(self, was.snapshot)
  proof discount_splits(self, now.snapshot)
  if @spend is some(offer) {
    between = @subtotal_at(midway) - @cost(after_faults)

    // Goods that would earn the offer can still go without it, if a bundle's price is lower yet.
    stands = now.spend_discount > 0 and @kept_goods_earn(offer, after)
    adjustments.push(Adjustment {
      title: offer.title,
      for_faults: between - was.spend_discount,
      for_the_rest: now.spend_discount - between,
      is_undone: not stands and now.spend_discount < was.share_for(now.subtotal),
      still_saves: now.spend_discount > 0,
    })
  }

  prove if is_well_made(self) {
    net_change(adjustments) == discount(self, after) - discount(self, before)
  }

  prove every later: Tally {
    if is_well_made(self) and has_added(later, before, returning) {
      discount(self, later) == discount(self, after)
    }
  } by {
    same_goods_same_discount(self, later, after)
  }

  adjustments
}

pub spec fn net_change(adjustments: [Adjustment]) -> Int {
  adjustments.sum(change => change.for_faults + change.for_the_rest)
}

pub spec fn discount(bill: Bill, returned: Tally) -> Int {
  list_value(bill, returned) - exact_cost(bill, returned)
}

pub spec fn list_value(bill: Bill, returned: Tally) -> Int {
  kept_value(bill.singles, returned)
    + bill.bundles.sum(bundle => kept_value(bundle.parts, returned))
}

spec fn pays_the_till(bill: Bill, returned: Tally) -> Bool {
  exact_cost(bill, returned) == match bill.spend {
    some(offer) => till_total(bill, offer, kept_alone(returned))
    none => till_subtotal(bill, kept_alone(returned))
  }
}

spec fn till_discount(bundle: Bundle, returned: Tally) -> Int {
  kept_value(bundle.parts, returned) - bundle_at_till(bundle, kept_alone(returned))
}

spec fn set_discounts(bill: Bill, snapshot: Snapshot) -> Int {
  bill.bundles.sum(bundle => set_discount(bundle, snapshot))
}

spec fn set_discount(bundle: Bundle, snapshot: Snapshot) -> Int {
  kept_value(bundle.parts, snapshot.returned) - bundle_cost_at(bundle, snapshot)
}

spec fn exact_subtotal_at(bill: Bill, snapshot: Snapshot) -> Int {
  kept_value(bill.singles, snapshot.returned)
    + bill.bundles.sum(bundle => bundle_cost_at(bundle, snapshot))
}

fn bundle_discount(bundle: Bundle, snapshot: Snapshot) -> Int {
  claim result == set_discount(bundle, snapshot)

  list_price(bundle.parts, snapshot.returned) - bundle.cost_at(snapshot)
}

// Her price at one moment: a subtotal, which has just the sets that she's charged for, less what
// the offer on the total takes off it.
data Breakdown { snapshot: Snapshot, subtotal: Int, spend_discount: Int }

fn Bill.breakdown(self, returned: Tally) -> Breakdown {
  claim result.snapshot.returned == returned
  claim result.spend_discount
    == exact_subtotal_at(self, result.snapshot) - exact_cost(self, returned)
  claim if is_well_made(self) and @spend is none { result.spend_discount == 0 }
  claim if is_well_made(self) and pays_the_till(self, returned) {
    every bundle in @bundles {
      set_discount(bundle, result.snapshot) == till_discount(bundle, returned)
    }
  }

  priced = @priced(returned)
  snapshot = Snapshot { returned, basket: @basket_to_explain(priced, returned) }
  proof costs_in_her_basket(self, snapshot)
  subtotal = @subtotal_at(snapshot)
  Breakdown { snapshot, subtotal, spend_discount: subtotal - priced.cost }
}

// If she pays the till's price for just the goods that she keeps, it's those, though others may
// tie.
fn Bill.basket_to_explain(self, priced: Priced, returned: Tally) -> Tally? {
  proved require priced.cost == exact_cost(self, returned)

  claim result
    == if pays_the_till(self, returned) { some(kept_alone(returned)) } else { priced.basket }

  alone = @totaled(returned.alone())
  at_till = if @spend is some(offer) { alone.price(offer) } else { alone.subtotal }
  if priced.cost == at_till { alone.basket } else { priced.basket }
}

fn Bill.subtotal_at(self, snapshot: Snapshot) -> Int {
  claim result == exact_subtotal_at(self, snapshot)

  list_price(@singles, snapshot.returned) + @bundles.sum(bundle => bundle.cost_at(snapshot))
}

// What goods worth `subtotal` would save at the same rate.
fn Breakdown.share_for(self, subtotal: Int) -> Int {
  if @subtotal == 0 { return 0 }
  @spend_discount.mul_div(subtotal, @subtotal, :floor) else panic("a share fits")
}

// Whether they reach the threshold with nothing put back, either with the faulty goods or alone. So
// unlike `bound`, this goes by the till's subtotal, which has no gaps that she pays for.
fn Bill.kept_goods_earn(self, offer: Spend, returned: Tally) -> Bool {
  with_faults = if is_searchable(returned) {
    @reaches_threshold(offer, returned)
  } else {
    @subtotal_at_till(returned) >= @needed_past_the_limit(offer, returned)
  }

  with_faults or @reaches_threshold(offer, returned.alone())
}
