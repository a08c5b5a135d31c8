part of pricing

pub proof fn faults_keep_the_discounts(price: Int, bill: Bill, earlier: Tally, later: Tally) {
  require is_well_made(bill), finds_faults(later, earlier), price <= exact_cost(bill, later)

  claim keeps_its_discounts(price, bill, earlier, later)

  spec faults = Faults { earlier, later }
  spec was = exact_cost(bill, earlier)
  cost_never_rises(bill, earlier, later)
  subtotal_falls(bill, faults, earlier, later)
  subtotal_never_rises(bill, earlier, later)
  if bill.spend is some(offer) {
    fewer_goods_are_within_limit(earlier, later)
    if is_within_limit(earlier) {
      prove every basket: Tally {
        if covers(earlier, basket) and till_total(bill, offer, basket) == was {
          is_in_proportion(
            price,
            was,
            till_subtotal(bill, basket),
            faults.price_at_till(bill, basket),
          )
        }
      } by {
        basket_keeps_its_share(price, bill, offer, faults, basket)
      }
    } else if earns(bill, offer, earlier) {
      faults_keep_the_offer(bill, offer, earlier, later)
      offer_is_shared(
        price,
        offer,
        exact_subtotal(bill, later),
        exact_subtotal(bill, earlier),
        faults.price_in(bill, earlier),
      )
    } else if was == exact_subtotal(bill, earlier) {
      least_is_least(bill, offer, later, later.counts.size, 0)
      offer_price_grows(offer, exact_subtotal(bill, later), exact_subtotal(bill, later))
    } else {
      spec line = cheapest_top_up(bill, offer, earlier, earlier.counts.size)
      top_up_keeps_its_share(price, bill, offer, faults, line)
    }
  }
}

// `found` is `basket`, with the same units faulty.
spec fn Faults.turn(self, basket: Tally, found: Tally) -> Bool {
  finds_faults(@later, @earlier) and finds_faults(found, basket) and every line: Size {
    basket.of(line).gone <= @earlier.of(line).gone
      and found.of(line).gone - basket.of(line).gone
        == @later.of(line).gone - @earlier.of(line).gone
  }
}

spec fn Faults.added_to(self, basket: Tally) -> Tally {
  if not (finds_faults(@later, @earlier) and covers(@earlier, basket)) { return basket }
  Tally {
    counts: range_list(0, @later.counts.size).map(line => {
      more = @later.of(line).gone - @earlier.of(line).gone
      Count { gone: basket.of(line).gone + more, faulty: basket.of(line).faulty + more }
    }),
  }
}

proof fn basket_keeps_its_share(
  price: Int,
  bill: Bill,
  offer: Spend,
  faults: Faults,
  basket: Tally,
) {
  require is_well_made(bill), bill.spend == offer, price <= exact_cost(bill, faults.later)
  require finds_faults(faults.later, faults.earlier), covers(faults.earlier, basket)

  spec subtotal = till_subtotal(bill, basket)
  spec faulty = faults.price_at_till(bill, basket)
  claim is_in_proportion(price, till_total(bill, offer, basket), subtotal, faulty)

  spec found = faults.added_to(basket)
  no_basket_is_cheaper(bill, offer, faults.later, found)
  faults_keep_the_offer_at_till(bill, offer, basket, found)
  till_subtotal_falls(bill, faults, basket, found)
  if earns_at_till(bill, offer, basket) {
    offer_is_shared(price, offer, till_subtotal(bill, found), subtotal, faulty)
  }
}

// The line whose unit she's charged for putting back.
spec fn cheapest_top_up(bill: Bill, offer: Spend, returned: Tally, lines: Int) -> Int {
  spec least = least_with_top_up(bill, offer, returned, lines)
  claim least == exact_subtotal(bill, returned)
    or (0 <= result < returned.counts.size
      and returned.counts[result].gone >= 1
      and least == offer_price(offer, top_up(bill, offer, returned, result)))

  if not (1 <= lines <= returned.counts.size) { return 0 }
  is_cheaper = least_with_top_up(bill, offer, returned, lines)
    < least_with_top_up(bill, offer, returned, lines - 1)
  if is_cheaper { lines - 1 } else { cheapest_top_up(bill, offer, returned, lines - 1) }
}

proof fn top_up_keeps_its_share(price: Int, bill: Bill, offer: Spend, faults: Faults, line: Size) {
  require price <= exact_bound(bill, offer, faults.later)
  require finds_faults(faults.later, faults.earlier), faults.earlier.of(line).gone >= 1

  spec topped_up = top_up(bill, offer, faults.earlier, line)
  spec faulty = faults.price_in(bill, restored(faults.earlier, line))
  claim is_in_proportion(price, offer_price(offer, topped_up), topped_up, faulty)

  spec basket = restored(faults.earlier, line)
  spec found = restored(faults.later, line)
  spec lower = top_up(bill, offer, faults.later, line)
  subtotal_falls(bill, faults, basket, found)
  subtotal_never_rises(bill, found, faults.later)
  least_is_least(bill, offer, faults.later, faults.later.counts.size, line)
  offer_is_shared(price, offer, lower, topped_up, faulty)
}

proof fn offer_is_shared(price: Int, offer: Spend, low: Int, subtotal: Int, faulty: Int) {
  require faulty >= 0, 0 <= low <= subtotal - faulty, price <= offer_price(offer, low)

  claim is_in_proportion(price, offer_price(offer, subtotal), subtotal, faulty)

  offer_price_grows(offer, low, subtotal - faulty)
  fewer_goods_keep_the_rate(offer, subtotal - faulty, subtotal)
}

// The faulty goods still count toward the threshold for at least what they take off.
proof fn subtotal_falls(bill: Bill, faults: Faults, basket: Tally, found: Tally) {
  require faults.turn(basket, found)

  claim 0
    <= faults.price_in(bill, basket)
    <= exact_subtotal(bill, basket) - exact_subtotal(bill, found)
  claim faults.price_in(bill, basket)
    <= exact_faulty_value(bill, faults.later) - exact_faulty_value(bill, faults.earlier)

  parts_fall(bill.singles, 0, faults, basket, found)
  bundles_fall(bill.bundles, faults, basket, found)
}

proof fn bundles_fall(bundles: [Bundle], faults: Faults, basket: Tally, found: Tally) {
  require faults.turn(basket, found)

  spec faulty =
    bundles.sum(bundle => faults.price_with_sets(bundle, standing(bundle, basket), basket))
  claim 0
    <= faulty
    <= bundles.sum(bundle => bundle_cost(bundle, basket))
      - bundles.sum(bundle => bundle_cost(bundle, found))
  claim faulty
    <= bundles.sum(bundle => fault_value(bundle.parts, faults.later))
      - bundles.sum(bundle => fault_value(bundle.parts, faults.earlier))

  if bundles.last() is some(last) {
    bundles_fall(bundles[..bundles.size - 1], faults, basket, found)
    sets_fall(last, standing(last, basket), faults, basket, found)
    least_is_lowest(last, last.sets, standing(last, basket), found)
  }
}

proof fn till_subtotal_falls(bill: Bill, faults: Faults, basket: Tally, found: Tally) {
  require faults.turn(basket, found)

  claim 0
    <= faults.price_at_till(bill, basket)
    <= till_subtotal(bill, basket) - till_subtotal(bill, found)
  claim till_subtotal(bill, found) >= 0

  parts_fall(bill.singles, 0, faults, basket, found)
  faults_fill_bundles_at_till(bill.bundles, basket, found)
  bundles_fall_at_till(bill.bundles, faults, basket, found)
}

proof fn bundles_fall_at_till(bundles: [Bundle], faults: Faults, basket: Tally, found: Tally) {
  require faults.turn(basket, found)

  claim 0
    <= bundles.sum(
      bundle => faults.price_with_sets(
        bundle,
        filled_sets(bundle.parts, bundle.sets, basket),
        basket,
      )
    )
    <= bundles.sum(bundle => bundle_at_till(bundle, basket))
      - bundles.sum(bundle => bundle_at_till(bundle, found))

  if bundles.last() is some(last) {
    bundles_fall_at_till(bundles[..bundles.size - 1], faults, basket, found)
    sets_fall(last, filled_sets(last.parts, last.sets, basket), faults, basket, found)
  }
}

proof fn sets_fall(bundle: Bundle, sets: Int, faults: Faults, basket: Tally, found: Tally) {
  require faults.turn(basket, found), sets >= 0

  spec faulty = faults.price_with_sets(bundle, sets, basket)
  claim 0
    <= faulty
    <= exact_cost_with_sets(bundle, sets, basket) - exact_cost_with_sets(bundle, sets, found)
  claim faulty
    <= fault_value(bundle.parts, faults.later) - fault_value(bundle.parts, faults.earlier)

  parts_fall(bundle.parts, sets, faults, basket, found)
}

proof fn parts_fall(parts: [Part], sets: Int, faults: Faults, basket: Tally, found: Tally) {
  require faults.turn(basket, found), sets >= 0

  spec all = faults.list_price(parts)
  spec spares = faults.spares_price(parts, sets, basket)
  claim 0 <= spares <= all <= fault_value(parts, faults.later) - fault_value(parts, faults.earlier)
  claim 0 <= kept_value(parts, found) <= kept_value(parts, basket) - all
  claim value_outside(parts, sets, found) <= value_outside(parts, sets, basket) - spares
  claim 0 <= value_inside(parts, sets, found) <= value_inside(parts, sets, basket) - (all - spares)

  if parts.last() is some(part) {
    parts_fall(parts[..parts.size - 1], sets, faults, basket, found)
    spec units = faults.units(part)
    spec spare = faults.spares(part, sets, basket)
    prove 0
      <= spare
      <= units
      <= faults.later.of(part.line).faulty - faults.earlier.of(part.line).faulty
    prove 0 <= units_kept(part, found) <= units_kept(part, basket) - units
    prove units_outside(part, sets, found) <= units_outside(part, sets, basket) - spare
    prove 0 <= units_inside(part, sets, found) <= units_inside(part, sets, basket) - (units - spare)
  }
}
