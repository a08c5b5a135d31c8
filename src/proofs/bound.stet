part of pricing

// Even past the limit, she never pays more than the till would charge for any of her baskets.
pub proof fn no_basket_is_cheaper(bill: Bill, offer: Spend, returned: Tally, basket: Tally) {
  require is_well_made(bill), bill.spend == offer, covers(returned, basket)

  claim exact_cost(bill, returned) <= till_total(bill, offer, basket)

  if is_within_limit(returned) {
    none_is_cheaper(bill, offer, returned, returned.counts.size, basket)
  } else {
    bound_never_rises(bill, offer, basket, returned)
    bound_is_within_the_tills_price(bill, offer, basket)
  }
}

proof fn bound_is_within_the_tills_price(bill: Bill, offer: Spend, basket: Tally) {
  require is_well_made(bill)

  claim exact_bound(bill, offer, basket) <= till_total(bill, offer, basket)

  spec (subtotal, at_till) = (exact_subtotal(bill, basket), till_subtotal(bill, basket))
  subtotal_never_rises(bill, basket, basket)
  subtotals_compare(bill, basket)
  least_is_least(bill, offer, basket, basket.counts.size, 0)
  if earns_at_till(bill, offer, basket) and not earns(bill, offer, basket) {
    // Her goods reach the threshold only at the till, so the bound has her pay for a gap in a set.
    // Putting that unit back costs nothing, which makes it a top-up to just the threshold.
    spec bundle =
      bill.bundles.first_where(it => bundle_cost(it, basket) < bundle_at_till(it, basket))
    if bundle is some(cheaper) {
      a_cheaper_price_has_a_gap(cheaper, basket)
      if cheaper.parts.first_where(it => has_a_gap(it, standing(cheaper, basket), basket))
          is some(part) {
        putting_back_is_free(bill, cheaper, part, basket)
        least_is_least(bill, offer, basket, basket.counts.size, part.line)
        offer_price_grows(offer, top_up(bill, offer, basket, part.line), at_till)
      }
    }
  }
}

proof fn subtotals_compare(bill: Bill, basket: Tally) {
  require every bundle in bill.bundles { is_as_bought(bundle) }

  claim exact_subtotal(bill, basket) <= till_subtotal(bill, basket)
  claim sound_subtotal(bill, basket)
    <= till_subtotal(bill, basket) + exact_faulty_value(bill, basket)

  prove every bundle in bill.bundles {
    bundle_cost(bundle, basket) <= bundle_at_till(bundle, basket)
  } by {
    least_is_lowest(bundle, bundle.sets, filled_sets(bundle.parts, bundle.sets, basket), basket)
  }

  prove every bundle in bill.bundles {
    sound_bundle_price(bundle, basket)
      <= bundle_at_till(bundle, basket) + fault_value(bundle.parts, basket)
  } by {
    faults_make_up_the_sound_price(bundle, basket)
  }

  prove sound_value(bill.singles, basket)
    <= kept_value(bill.singles, basket) + fault_value(bill.singles, basket)
}

proof fn putting_back_is_free(bill: Bill, bundle: Bundle, part: Part, basket: Tally) {
  require bill.bundles.has(bundle), bundle.parts.has(part), times_billed(bill, part.line) == 1
  require has_a_gap(part, standing(bundle, basket), basket)

  claim exact_subtotal(bill, restored(basket, part.line)) <= exact_subtotal(bill, basket)

  bundles_take_it_free(bill.bundles, bundle, part, basket)
  prove times_in(bill.singles, part.line) == 0  // A line is billed once, and it's in the bundle.
}

proof fn bundles_take_it_free(bundles: [Bundle], bundle: Bundle, part: Part, basket: Tally) {
  spec times = bundles.sum(it => times_in(it.parts, part.line))

  require bundle.parts.has(part), has_a_gap(part, standing(bundle, basket), basket)
  require times == 0 or (times == 1 and bundles.has(bundle))

  claim bundles.sum(it => bundle_cost(it, restored(basket, part.line)))
    <= bundles.sum(it => bundle_cost(it, basket))

  if bundles.last() is some(last) {
    prove times_in(bundle.parts, part.line) >= 1
    bundles_take_it_free(bundles[..bundles.size - 1], bundle, part, basket)
    if times_in(last.parts, part.line) == 0 {
      other_lines_cost_nothing(last, restored(basket, part.line), basket)
    } else {
      filling_a_gap_is_free(last, part, basket)
    }
  }
}
