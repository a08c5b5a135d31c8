// How a return changes each offer's discount, and whether the goods that she keeps lose by it.
part of pricing

// The changes are in what the offer takes off the price of what she keeps. Taking the faulty goods
// first, in the sets that they were in, tells their share of it apart from the rest.
pub data Adjustment {
  title: Text,
  for_faults: Int,
  for_the_rest: Int,
  is_undone: Bool,
  still_saves: Bool,  // whether it takes anything off after the return
}

pub fn Bill.adjustments(self, before: Tally, returning: [Goods]) -> List<Adjustment> {
  // Together they're the whole change in her discount.
  claim every later: Tally {
    if is_well_made(self) and has_added(later, before, returning) {
      net_change(result) == discount(self, later) - discount(self, before)
    }
  } by {
    if is_well_made(self) and has_added(later, before, returning) {
      same_goods_same_discount(self, later, before.plus(returning))
    }
  }

  // Where she pays the till's price for just what she keeps, before and after, each bundle's is the
  // change in what it takes off there. So the offer on the total's is too.
  spec returned = before.plus(returning)
  claim if is_well_made(self) and pays_the_till(self, before) and pays_the_till(self, returned) {
    result.size >= @bundles.size and every at, bundle in @bundles {
      result[at].for_faults + result[at].for_the_rest
        == till_discount(bundle, returned) - till_discount(bundle, before)
    }
  }

  stages = @stages(before, returning)
  var adjustments = @bundles.map(bundle => bundle_adjustment(bundle, stages))
  prove net_change(adjustments)
    == set_discounts(self, stages.now.snapshot) - set_discounts(self, stages.was.snapshot)

  if @spend is some(offer) { adjustments.push(@spend_adjustment(offer, stages)) }
  adjustments
}

// How things stand before a return, once its faulty goods have come back, and after all of it.
data Stages { was: Breakdown, midway: Snapshot, now: Breakdown, may_undo: Bool }

fn Bill.stages(self, before: Tally, returning: [Goods]) -> Stages {
  after = before.plus(returning)
  (was, now) = (@breakdown(before), @breakdown(after))

  // While only faults have come back, every change is their own share, and nothing is undone. Her
  // basket can still change, but only to one that ties with it.
  if after.counts.all(count => count.unwanted() == 0) {
    return Stages { was, midway: now.snapshot, now, may_undo: false }
  }

  after_faults = before.plus(returning.filter(goods => goods.is_faulty))
  Stages { was, midway: Snapshot { ..was.snapshot, returned: after_faults }, now, may_undo: true }
}

fn bundle_adjustment(bundle: Bundle, stages: Stages) -> Adjustment {
  (was, now) = (stages.was.snapshot, stages.now.snapshot)
  (midway, left) = (bundle_discount(bundle, stages.midway), bundle_discount(bundle, now))
  Adjustment {
    title: bundle.title,
    for_faults: midway - bundle_discount(bundle, was),
    for_the_rest: left - midway,
    is_undone: stages.may_undo and bundle.is_undone(was, now),
    still_saves: left > 0,
  }
}

fn Bill.spend_adjustment(self, offer: Spend, stages: Stages) -> Adjustment {
  Stages { was, now, may_undo, .. } = stages
  midway = @subtotal_at(stages.midway) - @cost(stages.midway.returned)

  // Goods that would earn the offer can still go without it, if a bundle's price is lower yet.
  stands = now.spend_discount > 0 and @kept_goods_earn(offer, now.snapshot.returned)
  Adjustment {
    title: offer.title,
    for_faults: midway - was.spend_discount,
    for_the_rest: now.spend_discount - midway,
    is_undone: may_undo and not stands and now.spend_discount < was.share_for(now.subtotal),
    still_saves: now.spend_discount > 0,
  }
}

// Whether they reach the threshold with nothing put back, either with the faulty goods or alone. So
// unlike `bound`, this goes by the till's subtotal, which has no gaps that she pays for.
fn Bill.kept_goods_earn(self, offer: Spend, returned: Tally) -> Bool {
  with_faults = if is_searchable(returned) {
    @reaches_threshold(offer, returned)
  } else {
    @subtotal_at_till(returned) >= @needed_past_the_limit(offer, returned)
  }

  with_faults or @reaches_threshold(offer, returned.alone())
}

pub spec fn net_change(adjustments: [Adjustment]) -> Int {
  adjustments.sum(change => change.for_faults + change.for_the_rest)
}
