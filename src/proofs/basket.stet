part of pricing

// Within the limit, what she keeps costs what the till would charge for one of her
// baskets, and none of them costs less.
pub proof fn cost_is_the_cheapest_basket(bill: Bill, offer: Spend, returned: Tally) {
  require bill.spend == offer, is_within_limit(returned)

  claim any basket: Tally {
    covers(returned, basket) and exact_cost(bill, returned) == till_total(bill, offer, basket)
  }

  claim every basket: Tally {
    if covers(returned, basket) {
      exact_cost(bill, returned) <= till_total(bill, offer, basket)
    }
  }

  cheapest_is_hers(bill, offer, returned, returned.counts.size)
  prove every basket: Tally {
    if covers(returned, basket) {
      exact_cost(bill, returned) <= till_total(bill, offer, basket)
    }
  } by {
    if covers(returned, basket) {
      none_is_cheaper(bill, offer, returned, returned.counts.size, basket)
    }
  }
}

// Every basket that she had before, she still has, even if she's now past the limit.
proof fn search_never_rises(bill: Bill, offer: Spend, earlier: Tally, later: Tally) {
  require is_well_made(bill), bill.spend == offer, is_within_limit(earlier), covers(later, earlier)

  claim 0 <= exact_cost(bill, later) <= exact_cost(bill, earlier)

  spec was = cheapest_basket(bill, offer, earlier, earlier.counts.size)
  spec now = cheapest_basket(bill, offer, later, later.counts.size)
  cheapest_is_hers(bill, offer, earlier, earlier.counts.size)
  no_basket_is_cheaper(bill, offer, later, was)
  faults_keep_the_offer_at_till(bill, offer, now, now)
  bound_never_rises(bill, offer, later, later)
}

proof fn cheapest_is_hers(bill: Bill, offer: Spend, returned: Tally, lines: Int) {
  claim covers(returned, cheapest_basket(bill, offer, returned, lines))
  decreases (max(lines, 0), 0)

  if 1 <= lines <= returned.counts.size {
    each_is_hers(bill, offer, returned, lines - 1, returned.counts[lines - 1].gone)
  }
}

proof fn each_is_hers(bill: Bill, offer: Spend, returned: Tally, line: Size, units: Units) {
  claim covers(returned, cheapest_up_to(bill, offer, returned, line, units))
  decreases (line, units + 1)

  cheapest_is_hers(bill, offer, left_out(returned, line, units), line)
  if units > 0 { each_is_hers(bill, offer, returned, line, units - 1) }
}

// The search reaches a basket that leaves out the same units as `basket`, with as many faults.
proof fn none_is_cheaper(bill: Bill, offer: Spend, returned: Tally, lines: Size, basket: Tally) {
  require covers(returned, basket), lines <= returned.counts.size
  require every line: Size {
    if line >= lines { returned.of(line).unwanted() == basket.of(line).unwanted() }
  }

  claim till_total(bill, offer, cheapest_basket(bill, offer, returned, lines))
    <= till_total(bill, offer, basket)

  if lines == 0 {
    faults_keep_the_offer_at_till(bill, offer, basket, returned)
  } else {
    spec last = lines - 1
    spec units = basket.of(last).unwanted()
    none_is_cheaper(bill, offer, left_out(returned, last, units), last, basket)
    each_is_tried(bill, offer, returned, last, returned.counts[last].gone, units)
  }
}

proof fn each_is_tried(
  bill: Bill,
  offer: Spend,
  basket: Tally,
  line: Size,
  most: Units,
  units: Units,
) {
  require units <= most

  spec best = cheapest_up_to(bill, offer, basket, line, most)
  spec tried = cheapest_basket(bill, offer, left_out(basket, line, units), line)
  claim till_total(bill, offer, best) <= till_total(bill, offer, tried)

  if units < most { each_is_tried(bill, offer, basket, line, most - 1, units) }
}

// If some of a basket's goods turn out to be faulty, it earns the offer just if it did. Its price
// falls by at most their list price, and never rises.
pub proof fn faults_keep_the_offer_at_till(bill: Bill, offer: Spend, earlier: Tally, later: Tally) {
  require finds_faults(later, earlier)

  claim earns_at_till(bill, offer, later) == earns_at_till(bill, offer, earlier)
  claim 0 <= till_total(bill, offer, later) <= till_total(bill, offer, earlier)
  claim till_total(bill, offer, later) + exact_faulty_value(bill, later)
    >= till_total(bill, offer, earlier) + exact_faulty_value(bill, earlier)

  faults_fill_bundles_at_till(bill.bundles, earlier, later)
  prove till_subtotal(bill, later) + exact_faulty_value(bill, later)
    >= till_subtotal(bill, earlier) + exact_faulty_value(bill, earlier)
  offer_price_grows(offer, till_subtotal(bill, later), till_subtotal(bill, earlier))
}

proof fn faults_fill_bundles_at_till(bundles: [Bundle], earlier: Tally, later: Tally) {
  require finds_faults(later, earlier)

  claim 0
    <= bundles.sum(bundle => bundle_at_till(bundle, later))
    <= bundles.sum(bundle => bundle_at_till(bundle, earlier))
  claim bundles.sum(bundle => bundle_at_till(bundle, later))
      + bundles.sum(bundle => fault_value(bundle.parts, later))
    >= bundles.sum(bundle => bundle_at_till(bundle, earlier))
      + bundles.sum(bundle => fault_value(bundle.parts, earlier))
  claim bundles.sum(bundle => sound_bundle_price(bundle, later))
    == bundles.sum(bundle => sound_bundle_price(bundle, earlier))

  if bundles.last() is some(last) {
    faults_fill_bundles_at_till(bundles[..bundles.size - 1], earlier, later)
    faults_fill_bundle_at_till(last, earlier, later)
  }
}

// Two baskets that differ in one line differ in price by just what the part around it does.
proof fn only_the_line_matters(bill: Bill, around: Bill, line: Size, one: Tally, other: Tally) {
  require is_around(around, bill, line), agree_but_for(one, other, line)

  claim till_subtotal(bill, one) - till_subtotal(bill, other)
    == till_subtotal(around, one) - till_subtotal(around, other)
  claim sound_subtotal(bill, one) - sound_subtotal(bill, other)
    == sound_subtotal(around, one) - sound_subtotal(around, other)

  other_singles_stay(bill.singles, line, one, other)
  other_bundles_stay(bill.bundles, line, one, other)
}

proof fn other_singles_stay(parts: [Part], line: Size, one: Tally, other: Tally) {
  require agree_but_for(one, other, line)

  spec around = parts.filter(part => part.line == line)
  claim kept_value(parts, one) - kept_value(parts, other)
    == kept_value(around, one) - kept_value(around, other)
  claim sound_value(parts, one) - sound_value(parts, other)
    == sound_value(around, one) - sound_value(around, other)

  if parts.size > 0 {
    other_singles_stay(parts[..parts.size - 1], line, one, other)
  }
}

proof fn other_bundles_stay(bundles: [Bundle], line: Size, one: Tally, other: Tally) {
  require agree_but_for(one, other, line)

  spec around = bundles_with(bundles, line)
  claim bundles.sum(it => bundle_at_till(it, one)) - bundles.sum(it => bundle_at_till(it, other))
    == around.sum(it => bundle_at_till(it, one)) - around.sum(it => bundle_at_till(it, other))
  claim bundles.sum(it => sound_bundle_price(it, one))
      - bundles.sum(it => sound_bundle_price(it, other))
    == around.sum(it => sound_bundle_price(it, one))
      - around.sum(it => sound_bundle_price(it, other))

  if bundles.last() is some(last) {
    other_bundles_stay(bundles[..bundles.size - 1], line, one, other)
    if not last.parts.any(part => part.line == line) { same_units_same_price(last, one, other) }
  }
}
