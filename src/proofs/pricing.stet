part of pricing

// Sending more back, or finding that more of it was faulty, never raises the price of the rest. So
// no return has a negative amount, and calling a fault a change of mind never pays better.
pub proof fn cost_never_rises(bill: Bill, earlier: Tally, later: Tally) {
  require is_well_made(bill), covers(later, earlier)

  claim 0 <= exact_cost(bill, later) <= exact_cost(bill, earlier)

  subtotal_never_rises(bill, earlier, later)
  if bill.spend is some(offer) {
    if is_within_limit(earlier) {
      search_never_rises(bill, offer, earlier, later)
    } else {
      fewer_goods_are_within_limit(earlier, later)
      bound_never_rises(bill, offer, earlier, later)
    }
  }
}

proof fn bound_never_rises(bill: Bill, offer: Spend, earlier: Tally, later: Tally) {
  require covers(later, earlier)

  claim 0 <= exact_bound(bill, offer, later) <= exact_bound(bill, offer, earlier)

  subtotal_never_rises(bill, earlier, later)
  offer_price_grows(offer, exact_subtotal(bill, later), exact_subtotal(bill, earlier))
  if earns(bill, offer, later) {
    top_up_is_no_cheaper(bill, offer, earlier, earlier.counts.size)
  } else if earns(bill, offer, earlier) {
    undoing_never_raises(bill, offer, earlier, later)
  } else {
    top_up_never_rises(bill, offer, earlier, later, earlier.counts.size)
  }
}

// Faulty goods never undo an offer on the total, past the limit.
pub proof fn faults_keep_the_offer(bill: Bill, offer: Spend, earlier: Tally, later: Tally) {
  require adds_only_faults(later, earlier), earns(bill, offer, earlier)

  claim earns(bill, offer, later)

  faults_fill_bundles(bill.bundles, earlier, later)
}

pub proof fn faults_fill_bundles(bundles: [Bundle], earlier: Tally, later: Tally) {
  require adds_only_faults(later, earlier)

  claim bundles.sum(bundle => bundle_cost(bundle, later))
      + bundles.sum(bundle => fault_value(bundle.parts, later))
    >= bundles.sum(bundle => bundle_cost(bundle, earlier))
      + bundles.sum(bundle => fault_value(bundle.parts, earlier))

  if bundles.last() is some(last) {
    faults_fill_bundles(bundles[..bundles.size - 1], earlier, later)
    faults_fill_bundle(last, earlier, later)
  }
}

proof fn subtotal_never_rises(bill: Bill, earlier: Tally, later: Tally) {
  require covers(later, earlier)

  claim 0 <= exact_subtotal(bill, later) <= exact_subtotal(bill, earlier)
  claim exact_faulty_value(bill, later) >= exact_faulty_value(bill, earlier)

  bundles_never_rise(bill.bundles, earlier, later)
}

proof fn bundles_never_rise(bundles: [Bundle], earlier: Tally, later: Tally) {
  require covers(later, earlier)

  claim 0
    <= bundles.sum(bundle => bundle_cost(bundle, later))
    <= bundles.sum(bundle => bundle_cost(bundle, earlier))
  claim bundles.sum(bundle => fault_value(bundle.parts, later))
    >= bundles.sum(bundle => fault_value(bundle.parts, earlier))

  if bundles.last() is some(last) {
    bundles_never_rise(bundles[..bundles.size - 1], earlier, later)
    bundle_never_rises(last, earlier, later)
  }
}

// Having lost the offer is never cheaper than still having it.
proof fn top_up_is_no_cheaper(bill: Bill, offer: Spend, returned: Tally, lines: Int) {
  require 0 <= lines <= returned.counts.size

  claim offer_price(offer, exact_subtotal(bill, returned))
    <= least_with_top_up(bill, offer, returned, lines)

  subtotal_never_rises(bill, returned, returned)
  if lines > 0 {
    top_up_is_no_cheaper(bill, offer, returned, lines - 1)
    subtotal_never_rises(bill, restored(returned, lines - 1), returned)
  }
}

proof fn least_is_least(bill: Bill, offer: Spend, returned: Tally, lines: Int, line: Size) {
  require 0 <= lines <= returned.counts.size

  claim least_with_top_up(bill, offer, returned, lines) <= exact_subtotal(bill, returned)
  claim if line < lines and returned.of(line).gone >= 1 {
    least_with_top_up(bill, offer, returned, lines)
      <= offer_price(offer, top_up(bill, offer, returned, line))
  }

  if lines > 0 { least_is_least(bill, offer, returned, lines - 1, line) }
}

// Only an unwanted unit can undo the offer, and putting that one back costs no more than before.
proof fn undoing_never_raises(bill: Bill, offer: Spend, earlier: Tally, later: Tally) {
  require covers(later, earlier), earns(bill, offer, earlier), not earns(bill, offer, later)

  claim least_with_top_up(bill, offer, later, later.counts.size)
    <= offer_price(offer, exact_subtotal(bill, earlier))

  spec lines = range_list(0, later.counts.size)
  if lines.first_where(at => later.of(at).unwanted() > earlier.of(at).unwanted()) is some(line) {
    subtotal_never_rises(bill, earlier, later)
    subtotal_never_rises(bill, earlier, restored(later, line))
    offer_price_grows(offer, top_up(bill, offer, later, line), exact_subtotal(bill, earlier))
    least_is_least(bill, offer, later, later.counts.size, line)
  } else {
    // With no more unwanted units on any line, the offer would still stand.
    faults_keep_the_offer(bill, offer, earlier, later)
  }
}

proof fn top_up_never_rises(bill: Bill, offer: Spend, earlier: Tally, later: Tally, lines: Int) {
  require covers(later, earlier), 0 <= lines <= earlier.counts.size

  claim least_with_top_up(bill, offer, later, later.counts.size)
    <= least_with_top_up(bill, offer, earlier, lines)

  subtotal_never_rises(bill, earlier, later)
  if lines > 0 {
    spec line = lines - 1
    top_up_never_rises(bill, offer, earlier, later, line)
    if earlier.of(line).gone >= 1 {
      subtotal_never_rises(bill, restored(earlier, line), restored(later, line))
      least_is_least(bill, offer, later, later.counts.size, line)
    }
  }
}
