// What a shop's till charges, for claims. It knows nothing of returns, faults or gaps in sets. A
// basket is given by the units that it leaves out of the order.
part proofs/till

import ./bundle {
  Bundle, Part, bundle_at_till, bundle_cost, exact_cost_with_sets, filled_sets, is_as_bought,
  kept_value, least_is_lowest, sound_bundle_price, standing, times_in, units_kept, value_inside,
  value_outside,
}
import ./offer { Line, has_the_lines, was_bought }
import ./pricing {
  Bill, cost_is_the_cheapest_basket, cost_never_rises, earns_at_till, earns_its_offer, exact_cost,
  exact_subtotal, faults_keep_the_offer_at_till, is_well_made, sound_subtotal, till_subtotal,
  till_total,
}
import ./spend { Spend }
import ./tally {
  Count, Tally, Units, covers, finds_faults, is_faultless, is_within_limit, max_quantity,
}

pub spec fn till_price(bill: Bill, basket: Tally) -> Int {
  subtotal = after_sets(bill, basket)
  offer = bill.spend else return subtotal
  if subtotal < offer.threshold { return subtotal }
  match offer.saving {
    :cents_off(cents) => subtotal - cents
    :percent_off(percent) => subtotal - (subtotal * percent + 50) / 100
  }
}

spec fn after_sets(bill: Bill, basket: Tally) -> Int {
  kept_value(bill.singles, basket) + bill.bundles.sum(bundle => less_its_sets(bundle, basket))
}

// The list price, less the saving on each whole set.
spec fn less_its_sets(bundle: Bundle, basket: Tally) -> Int {
  kept_value(bundle.parts, basket)
    - whole_sets(bundle.parts, basket, max_quantity) * (bundle.set_value - bundle.set_price)
}

spec fn whole_sets(parts: [Part], basket: Tally, most: Int) -> Int {
  if most <= 0 { return 0 }
  if fills(parts, basket, most) { most } else { whole_sets(parts, basket, most - 1) }
}

spec fn fills(parts: [Part], basket: Tally, sets: Int) -> Bool {
  every part in parts { sets * part.per_set <= units_kept(part, basket) }
}

// The till would charge `price` for some basket from the order that holds what she keeps, and no
// less for any of them.
pub spec fn is_cheapest_basket(price: Int, bill: Bill, returned: Tally) -> Bool {
  (any basket: Tally {
    covers(returned, basket) and till_price(bill, basket) == price
  })
    and every basket: Tally {
      if covers(returned, basket) { till_price(bill, basket) >= price }
    }
}

pub proof fn kept_goods_cost_their_cheapest_basket(bill: Bill, lines: [Line], returned: Tally) {
  require has_the_lines(bill, lines), every bundle in bill.bundles { is_as_bought(bundle) }
  require bill.spend is none or is_within_limit(returned)
  require is_faultless(returned), was_bought(returned, lines)

  claim is_cheapest_basket(exact_cost(bill, returned), bill, returned)

  prove every basket: Tally {
    if covers(returned, basket) { till_price(bill, basket) == at_till(bill, basket) }
  } by {
    if covers(returned, basket) { baskets_cost_the_tills_price(bill, basket) }
  }

  if bill.spend is some(offer) {
    cost_is_the_cheapest_basket(bill, offer, returned)  // The search tries every basket.
  } else {
    prove every basket: Tally {
      if covers(returned, basket) { till_subtotal(bill, basket) >= exact_cost(bill, returned) }
    } by {
      if covers(returned, basket) { no_basket_beats_the_subtotal(bill, returned, basket) }
    }

    // The cheapest basket is the one that fills the gaps that she pays for.
    filling_gaps_costs_the_same(bill, lines, returned)
  }
}

// A basket with faulty units reaches a threshold just if it would at the till with them sound.
pub proof fn faults_count_as_sound_goods(bill: Bill, offer: Spend, sound: Tally, basket: Tally) {
  require every bundle in bill.bundles { is_as_bought(bundle) }
  require is_faultless(sound), finds_faults(basket, sound)

  claim earns_at_till(bill, offer, basket) == (after_sets(bill, sound) >= offer.threshold)

  faults_keep_the_offer_at_till(bill, offer, sound, basket)
  baskets_cost_the_tills_price(bill, sound)
}

pub proof fn the_whole_order_earns_its_offer(bill: Bill) {
  require every bundle in bill.bundles { is_as_bought(bundle) }
  require bill.spend is not some(offer) or exact_subtotal(bill, Tally {}) >= offer.threshold

  claim earns_its_offer(bill)

  prove every bundle in bill.bundles {
    bundle_cost(bundle, Tally {}) <= sound_bundle_price(bundle, Tally {})
  } by {
    bundle_is_the_tills(bundle, Tally {})
    least_is_lowest(bundle, bundle.sets, filled_sets(bundle.parts, bundle.sets, Tally {}), Tally {})
  }
}
