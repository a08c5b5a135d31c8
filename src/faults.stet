// What it means for a fault not to cost her the discount on the rest, for claims.
//
// `later` is `earlier`, once some of the goods that she kept have turned out to be faulty. Anything
// may have come back before that, for any reason.
part of pricing

// `price` is no more than the rest's part of what she was being charged.
pub spec fn keeps_its_discounts(price: Int, bill: Bill, earlier: Tally, later: Tally) -> Bool {
  opaque

  was = exact_cost(bill, earlier)
  faults = Faults { earlier, later }
  offer = bill.spend else return price <= was - faults.price_in(bill, earlier)
  if price > was { return false }

  if is_within_limit(earlier) {
    return every basket: Tally {
      if covers(earlier, basket) and till_total(bill, offer, basket) == was {
        is_in_proportion(
          price,
          was,
          till_subtotal(bill, basket),
          faults.price_at_till(bill, basket),
        )
      }
    }
  }

  // Past the limit, she was being charged for her own goods, or else for those and a top-up.
  subtotal = exact_subtotal(bill, earlier)
  if earns(bill, offer, earlier) or was == subtotal {
    return is_in_proportion(price, was, subtotal, faults.price_in(bill, earlier))
  }

  any line in 0..earlier.counts.size {
    topped_up = top_up(bill, offer, earlier, line)
    offer_price(offer, topped_up) == was
      and is_in_proportion(price, was, topped_up, faults.price_in(bill, restored(earlier, line)))
  }
}

// Goods worth `subtotal` cost `was`, after an offer on the total. With `faulty` of that gone, the
// rest keeps its proportion of the saving, to within a cent.
spec fn is_in_proportion(price: Int, was: Int, subtotal: Int, faulty: Int) -> Bool {
  (price - 1) * subtotal <= was * (subtotal - faulty)
}

spec data Faults { earlier: Tally, later: Tally }

// What the faulty goods had cost her, before any offer on the total.
spec fn Faults.price_in(self, bill: Bill, basket: Tally) -> Int {
  @list_price(bill.singles)
    + bill.bundles.sum(bundle => @price_with_sets(bundle, standing(bundle, basket), basket))
}

spec fn Faults.price_at_till(self, bill: Bill, basket: Tally) -> Int {
  @list_price(bill.singles) + bill.bundles.sum(
    bundle => @price_with_sets(bundle, filled_sets(bundle.parts, bundle.sets, basket), basket)
  )
}

// The faulty units are the spares first, at their list price. The others cost their share of a set.
spec fn Faults.price_with_sets(self, bundle: Bundle, sets: Int, basket: Tally) -> Int {
  spares = @spares_price(bundle.parts, sets, basket)
  spares + share(@list_price(bundle.parts) - spares, bundle.set_price, bundle.set_value)
}

spec fn Faults.spares_price(self, parts: [Part], sets: Int, basket: Tally) -> Int {
  parts.sum(part => part.price * @spares(part, sets, basket))
}

spec fn Faults.spares(self, part: Part, sets: Int, basket: Tally) -> Int {
  min(@units(part), max(units_kept(part, basket) - sets * part.per_set, 0))
}

spec fn Faults.list_price(self, parts: [Part]) -> Int {
  parts.sum(part => part.price * @units(part))
}

spec fn Faults.units(self, part: Part) -> Int {
  units_kept(part, @earlier) - units_kept(part, @later)
}
