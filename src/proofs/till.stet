part of till

spec fn at_till(bill: Bill, basket: Tally) -> Int {
  offer = bill.spend else return till_subtotal(bill, basket)
  till_total(bill, offer, basket)
}

// A basket with no faults is priced just as the till prices it.
proof fn baskets_cost_the_tills_price(bill: Bill, basket: Tally) {
  require is_faultless(basket), every bundle in bill.bundles { is_as_bought(bundle) }

  claim till_price(bill, basket) == at_till(bill, basket)
  claim sound_subtotal(bill, basket) == after_sets(bill, basket)

  prove every bundle in bill.bundles {
    bundle_at_till(bundle, basket) == less_its_sets(bundle, basket)
      and sound_bundle_price(bundle, basket) == less_its_sets(bundle, basket)
  } by {
    bundle_is_the_tills(bundle, basket)
  }
}

proof fn bundle_is_the_tills(bundle: Bundle, basket: Tally) {
  require is_faultless(basket), is_as_bought(bundle)

  claim bundle_at_till(bundle, basket) == less_its_sets(bundle, basket)
  claim sound_bundle_price(bundle, basket) == less_its_sets(bundle, basket)

  spec sets = filled_sets(bundle.parts, bundle.sets, basket)
  filled_are_whole(bundle.parts, bundle.sets, basket)
  whole_sets_are(bundle.parts, basket, max_quantity, sets)
  sets_save(bundle, sets, basket)
}

proof fn sets_save(bundle: Bundle, sets: Int, basket: Tally) {
  require is_faultless(basket), is_as_bought(bundle), sets >= 0, fills(bundle.parts, basket, sets)

  claim exact_cost_with_sets(bundle, sets, basket)
    == kept_value(bundle.parts, basket) - sets * (bundle.set_value - bundle.set_price)

  filled_values(bundle.parts, sets, basket)
}

proof fn filled_values(parts: [Part], sets: Int, basket: Tally) {
  require is_faultless(basket), sets >= 0, fills(parts, basket, sets)

  claim value_inside(parts, sets, basket) == sets * parts.sum(part => part.price * part.per_set)
  claim value_outside(parts, sets, basket)
    == kept_value(parts, basket) - value_inside(parts, sets, basket)

  if parts.size > 0 { filled_values(parts[..parts.size - 1], sets, basket) }
}

proof fn filled_are_whole(parts: [Part], most: Units, basket: Tally) {
  require is_faultless(basket)

  claim fills(parts, basket, filled_sets(parts, most, basket))
  claim filled_sets(parts, most, basket) == most
    or not fills(parts, basket, filled_sets(parts, most, basket) + 1)

  if parts.size > 0 { filled_are_whole(parts[..parts.size - 1], most, basket) }
}

proof fn whole_sets_are(parts: [Part], basket: Tally, most: Int, sets: Int) {
  require 0 <= sets <= most, fills(parts, basket, sets), not fills(parts, basket, sets + 1)

  claim whole_sets(parts, basket, most) == sets

  if sets < most { whole_sets_are(parts, basket, most - 1, sets) }
}

// With no offer on the total there's no search, so these lemmas find her cheapest basket.

proof fn no_basket_beats_the_subtotal(bill: Bill, returned: Tally, basket: Tally) {
  require is_well_made(bill), covers(returned, basket), bill.spend is none

  claim exact_cost(bill, returned) <= till_subtotal(bill, basket)

  cost_never_rises(bill, basket, returned)
  prove every bundle in bill.bundles {
    bundle_cost(bundle, basket) <= bundle_at_till(bundle, basket)
  } by {
    least_is_lowest(bundle, bundle.sets, filled_sets(bundle.parts, bundle.sets, basket), basket)
  }
}

// It puts back a unit for each gap that she pays for.
spec fn with_gaps_filled(bill: Bill, returned: Tally) -> Tally {
  Tally {
    counts: range_list(0, returned.counts.size).map(line => {
      Count {
        gone: min(
          max(returned.counts[line].gone - gaps(bill.bundles, returned, line), 0),
          returned.counts[line].gone,
        ),
      }
    }),
  }
}

spec fn gaps(bundles: [Bundle], returned: Tally, line: Int) -> Int {
  bundles.sum(bundle => gaps_in(bundle.parts, standing(bundle, returned), returned, line))
}

spec fn gaps_in(parts: [Part], sets: Int, returned: Tally, line: Int) -> Int {
  parts.sum(part => if part.line == line { gap(part, sets, returned) } else { 0 })
}

spec fn gap(part: Part, sets: Int, returned: Tally) -> Int {
  max(sets * part.per_set - units_kept(part, returned), 0)
}

proof fn gaps_in_one_part(parts: [Part], sets: Int, returned: Tally, line: Int) {
  claim if times_in(parts, line) == 0 { gaps_in(parts, sets, returned, line) == 0 }
  claim every part in parts {
    if part.line == line {
      times_in(parts, line) >= 1
        and (times_in(parts, line) > 1
          or gaps_in(parts, sets, returned, line) == gap(part, sets, returned))
    }
  }

  if parts.size > 0 {
    gaps_in_one_part(parts[..parts.size - 1], sets, returned, line)
  }
}

proof fn gaps_in_one_bundle(bundles: [Bundle], returned: Tally, line: Int) {
  spec times = bundles.sum(bundle => times_in(bundle.parts, line))
  claim times >= 0 and (times > 0 or gaps(bundles, returned, line) == 0)
  claim every bundle in bundles {
    times_in(bundle.parts, line) <= times
      and (times_in(bundle.parts, line) < times
        or gaps(bundles, returned, line)
          == gaps_in(bundle.parts, standing(bundle, returned), returned, line))
  }

  if bundles.last() is some(last) {
    gaps_in_one_bundle(bundles[..bundles.size - 1], returned, line)
  }
}

proof fn filling_gaps_costs_the_same(bill: Bill, lines: [Line], returned: Tally) {
  require has_the_lines(bill, lines), every bundle in bill.bundles { is_as_bought(bundle) }
  require is_faultless(returned), was_bought(returned, lines), bill.spend is none

  spec filled = with_gaps_filled(bill, returned)
  claim covers(returned, filled) and till_subtotal(bill, filled) <= exact_cost(bill, returned)

  prove every part in bill.singles { units_kept(part, filled) == units_kept(part, returned) } by {
    gaps_in_one_bundle(bill.bundles, returned, part.line)
  }

  prove every bundle in bill.bundles {
    bundle_at_till(bundle, filled) <= bundle_cost(bundle, returned)
  } by {
    spec sets = standing(bundle, returned)
    prove every part in bundle.parts {
      units_kept(part, filled) == max(units_kept(part, returned), sets * part.per_set)
    } by {
      gaps_in_one_bundle(bill.bundles, returned, part.line)
      gaps_in_one_part(bundle.parts, sets, returned, part.line)
    }

    filled_bundle_costs_no_more(bundle, sets, returned, filled)
  }
}

proof fn filled_bundle_costs_no_more(bundle: Bundle, sets: Int, returned: Tally, filled: Tally) {
  require is_as_bought(bundle),
    is_faultless(returned),
    is_faultless(filled),
    0 <= sets <= bundle.sets
  require every part in bundle.parts {
    units_kept(part, filled) == max(units_kept(part, returned), sets * part.per_set)
  }

  claim bundle_at_till(bundle, filled) <= exact_cost_with_sets(bundle, sets, returned)

  spec whole = filled_sets(bundle.parts, bundle.sets, filled)
  filled_are_whole(bundle.parts, bundle.sets, filled)
  prove whole >= sets
  sets_save(bundle, whole, filled)
  sets_save(bundle, sets, filled)
  prove value_inside(bundle.parts, sets, filled) == value_inside(bundle.parts, sets, returned)
  prove value_outside(bundle.parts, sets, filled) == value_outside(bundle.parts, sets, returned)
}
