part of bundle

// Sending more back, or finding that more of it was faulty, never raises the price of the rest.
pub proof fn bundle_never_rises(bundle: Bundle, earlier: Tally, later: Tally) {
  require covers(later, earlier)

  claim 0 <= bundle_cost(bundle, later) <= bundle_cost(bundle, earlier)

  least_never_rises(bundle, bundle.sets, earlier, later)
}

proof fn least_never_rises(bundle: Bundle, sets: Int, earlier: Tally, later: Tally) {
  require covers(later, earlier), sets >= 0

  claim 0 <= least_cost(bundle, sets, later) <= least_cost(bundle, sets, earlier)

  if sets > 0 { least_never_rises(bundle, sets - 1, earlier, later) }
  values_never_rise(bundle.parts, sets, earlier, later)
}

proof fn values_never_rise(parts: [Part], sets: Int, earlier: Tally, later: Tally) {
  require covers(later, earlier), sets >= 0

  claim 0 <= value_outside(parts, sets, later) <= value_outside(parts, sets, earlier)
  claim 0 <= value_inside(parts, sets, later) <= value_inside(parts, sets, earlier)

  if parts.last() is some(part) {
    values_never_rise(parts[..parts.size - 1], sets, earlier, later)
  }
}

// A share of a larger amount is larger, by no more than the amount is.
proof fn share_grows(low: Int, high: Int, numerator: Int, denominator: Int) {
  require 0 <= low <= high, 0 <= numerator <= denominator, denominator >= 1

  claim 0 <= share(low, numerator, denominator) <= share(high, numerator, denominator)
  claim share(high, numerator, denominator) - share(low, numerator, denominator) <= high - low
}

proof fn lines_never_rise(parts: [Part], earlier: Tally, later: Tally) {
  require covers(later, earlier)

  claim 0 <= kept_value(parts, later) <= kept_value(parts, earlier)
  claim fault_value(parts, later) >= fault_value(parts, earlier)

  if parts.last() is some(part) { lines_never_rise(parts[..parts.size - 1], earlier, later) }
}

// A faulty unit takes no more off the price than its list price, which it still counts for.
pub proof fn faults_fill_bundle(bundle: Bundle, earlier: Tally, later: Tally) {
  require adds_only_faults(later, earlier)

  claim bundle_cost(bundle, later) + fault_value(bundle.parts, later)
    >= bundle_cost(bundle, earlier) + fault_value(bundle.parts, earlier)

  faults_fill_least(bundle, bundle.sets, earlier, later)
}

// The same at the till, where the rest also costs no more than it did.
pub proof fn faults_fill_bundle_at_till(bundle: Bundle, earlier: Tally, later: Tally) {
  require finds_faults(later, earlier)

  claim 0 <= bundle_at_till(bundle, later) <= bundle_at_till(bundle, earlier)
  claim bundle_at_till(bundle, later) + fault_value(bundle.parts, later)
    >= bundle_at_till(bundle, earlier) + fault_value(bundle.parts, earlier)
  claim sound_bundle_price(bundle, later) == sound_bundle_price(bundle, earlier)

  spec sets = filled_sets(bundle.parts, bundle.sets, earlier)
  faults_keep_the_sets(bundle.parts, bundle.sets, earlier, later)
  values_never_rise(bundle.parts, sets, earlier, later)
  faults_fill_places(bundle.parts, sets, earlier, later)
  share_grows(
    value_inside(bundle.parts, sets, later),
    value_inside(bundle.parts, sets, earlier),
    bundle.set_price,
    bundle.set_value,
  )
}

proof fn faults_keep_the_sets(parts: [Part], most_sets: Units, earlier: Tally, later: Tally) {
  require finds_faults(later, earlier)

  claim filled_sets(parts, most_sets, later) == filled_sets(parts, most_sets, earlier)

  if parts.size > 0 {
    faults_keep_the_sets(parts[..parts.size - 1], most_sets, earlier, later)
  }
}

proof fn faults_fill_least(bundle: Bundle, sets: Int, earlier: Tally, later: Tally) {
  require adds_only_faults(later, earlier), sets >= 0

  claim least_cost(bundle, sets, later) + fault_value(bundle.parts, later)
    >= least_cost(bundle, sets, earlier) + fault_value(bundle.parts, earlier)

  if sets > 0 { faults_fill_least(bundle, sets - 1, earlier, later) }
  faults_fill_places(bundle.parts, sets, earlier, later)
  share_grows(
    value_inside(bundle.parts, sets, later),
    value_inside(bundle.parts, sets, earlier),
    bundle.set_price,
    bundle.set_value,
  )
}

proof fn faults_fill_places(parts: [Part], sets: Int, earlier: Tally, later: Tally) {
  require adds_only_faults(later, earlier), sets >= 0

  claim value_outside(parts, sets, later)
      + value_inside(parts, sets, later)
      + fault_value(parts, later)
    >= value_outside(parts, sets, earlier)
      + value_inside(parts, sets, earlier)
      + fault_value(parts, earlier)

  if parts.last() is some(part) {
    faults_fill_places(parts[..parts.size - 1], sets, earlier, later)
    prove units_outside(part, sets, later)
        + units_inside(part, sets, later)
        + later.of(part.line).faulty
      >= units_outside(part, sets, earlier)
        + units_inside(part, sets, earlier)
        + earlier.of(part.line).faulty
  }
}

// If whole sets were bought, and only faulty units have come back, the rest costs no larger a share
// of its list price than the sets did.
pub proof fn faults_keep_the_rate(bundle: Bundle, returned: Tally) {
  require every part in bundle.parts {
    part.quantity == bundle.sets * part.per_set and returned.of(part.line).unwanted() == 0
  }

  claim bundle_cost(bundle, returned) * bundle.set_value
    <= kept_value(bundle.parts, returned) * bundle.set_price
  claim bundle_at_till(bundle, returned) * bundle.set_value
    <= kept_value(bundle.parts, returned) * bundle.set_price

  whole_sets_are_filled(bundle.parts, bundle.sets, returned)

  prove value_outside(bundle.parts, bundle.sets, returned) == 0
  prove value_inside(bundle.parts, bundle.sets, returned) == kept_value(bundle.parts, returned)

  lines_never_rise(bundle.parts, returned, returned)
}

proof fn whole_sets_are_filled(parts: [Part], sets: Units, returned: Tally) {
  require every part in parts {
    part.quantity == sets * part.per_set and returned.of(part.line).unwanted() == 0
  }

  claim filled_sets(parts, sets, returned) == sets

  if parts.size > 0 {
    whole_sets_are_filled(parts[..parts.size - 1], sets, returned)
  }
}

pub proof fn least_is_lowest(bundle: Bundle, most: Int, sets: Int, returned: Tally) {
  require 0 <= sets <= most

  claim least_cost(bundle, most, returned) <= exact_cost_with_sets(bundle, sets, returned)

  if sets < most { least_is_lowest(bundle, most - 1, sets, returned) }
}

// A bundle's price depends on its own lines alone.
pub proof fn same_units_same_price(bundle: Bundle, one: Tally, other: Tally) {
  require every part in bundle.parts { one.of(part.line) == other.of(part.line) }

  claim bundle_at_till(bundle, one) == bundle_at_till(bundle, other)
  claim sound_bundle_price(bundle, one) == sound_bundle_price(bundle, other)

  same_units_same_values(
    bundle.parts,
    bundle.sets,
    filled_sets(bundle.parts, bundle.sets, one),
    one,
    other,
  )
}

proof fn same_units_same_values(parts: [Part], most: Units, sets: Int, one: Tally, other: Tally) {
  require every part in parts { one.of(part.line) == other.of(part.line) }

  claim filled_sets(parts, most, one) == filled_sets(parts, most, other)
  claim sound_value(parts, one) == sound_value(parts, other)
  claim value_inside(parts, sets, one) == value_inside(parts, sets, other)
  claim value_outside(parts, sets, one) == value_outside(parts, sets, other)

  if parts.size > 0 {
    same_units_same_values(parts[..parts.size - 1], most, sets, one, other)
  }
}

pub proof fn other_lines_cost_nothing(bundle: Bundle, one: Tally, other: Tally) {
  require every part in bundle.parts { one.of(part.line) == other.of(part.line) }

  claim bundle_cost(bundle, one) <= bundle_cost(bundle, other)

  same_units_same_values(bundle.parts, bundle.sets, standing(bundle, other), one, other)
  least_is_lowest(bundle, bundle.sets, standing(bundle, other), one)
}

// An unwanted unit has left a place in these sets that nothing fills.
pub spec fn has_a_gap(part: Part, sets: Int, basket: Tally) -> Bool {
  part.quantity - basket.of(part.line).unwanted() < sets * part.per_set <= part.quantity
}

// Only by paying for a gap can she pay less than the till would charge.
pub proof fn a_cheaper_price_has_a_gap(bundle: Bundle, basket: Tally) {
  require is_as_bought(bundle), bundle_cost(bundle, basket) < bundle_at_till(bundle, basket)

  claim any part in bundle.parts { has_a_gap(part, standing(bundle, basket), basket) }

  spec (sets, filled) = (standing(bundle, basket), filled_sets(bundle.parts, bundle.sets, basket))
  if sets <= filled { filled_sets_are_cheapest(bundle, sets, basket) }
  only_filled_sets_lack_gaps(bundle.parts, bundle.sets, sets, basket)
}

spec fn are_filled(parts: [Part], sets: Int, basket: Tally) -> Bool {
  every part in parts {
    sets * part.per_set <= max(part.quantity - basket.of(part.line).unwanted(), 0)
  }
}

proof fn only_filled_sets_lack_gaps(parts: [Part], most: Units, sets: Int, basket: Tally) {
  require 0 <= sets <= most

  claim are_filled(parts, sets, basket) == (sets <= filled_sets(parts, most, basket))

  if parts.size > 0 {
    only_filled_sets_lack_gaps(parts[..parts.size - 1], most, sets, basket)
  }
}

pub proof fn filled_sets_are_cheapest(bundle: Bundle, fewer: Int, basket: Tally) {
  spec filled = filled_sets(bundle.parts, bundle.sets, basket)

  require 0 <= fewer <= filled

  claim bundle_at_till(bundle, basket) <= exact_cost_with_sets(bundle, fewer, basket)

  more_sets_hold_more(bundle.parts, fewer, filled, basket)
}

proof fn more_sets_hold_more(parts: [Part], fewer: Int, more: Int, basket: Tally) {
  require 0 <= fewer <= more, are_filled(parts, more, basket)

  claim 0 <= value_inside(parts, fewer, basket) <= value_inside(parts, more, basket)
  claim value_outside(parts, fewer, basket) + value_inside(parts, fewer, basket)
    == value_outside(parts, more, basket) + value_inside(parts, more, basket)

  if parts.last() is some(part) {
    more_sets_hold_more(parts[..parts.size - 1], fewer, more, basket)
    prove units_outside(part, fewer, basket) + units_inside(part, fewer, basket)
      == units_outside(part, more, basket) + units_inside(part, more, basket)
  }
}

pub proof fn filling_a_gap_is_free(bundle: Bundle, part: Part, basket: Tally) {
  require bundle.parts.has(part), times_in(bundle.parts, part.line) == 1
  require has_a_gap(part, standing(bundle, basket), basket)

  claim bundle_cost(bundle, restored(basket, part.line)) <= bundle_cost(bundle, basket)

  spec (sets, filled) = (standing(bundle, basket), restored(basket, part.line))
  prove every other in bundle.parts { other == part or other.line != part.line }
  prove every other in bundle.parts {
    units_inside(other, sets, filled) == units_inside(other, sets, basket)
      and units_outside(other, sets, filled) == units_outside(other, sets, basket)
  }

  prove value_inside(bundle.parts, sets, filled) == value_inside(bundle.parts, sets, basket)
  prove value_outside(bundle.parts, sets, filled) == value_outside(bundle.parts, sets, basket)
  least_is_lowest(bundle, bundle.sets, sets, filled)
}

// Faulty units count for no more than their list price.
pub proof fn faults_make_up_the_sound_price(bundle: Bundle, basket: Tally) {
  require is_as_bought(bundle)

  claim sound_bundle_price(bundle, basket)
    <= bundle_at_till(bundle, basket) + fault_value(bundle.parts, basket)

  spec sets = filled_sets(bundle.parts, bundle.sets, basket)
  spec inside = value_inside(bundle.parts, sets, basket)
  only_filled_sets_lack_gaps(bundle.parts, bundle.sets, sets, basket)
  sound_values_compare(bundle.parts, sets, basket)
  share_grows(inside, sets * bundle.set_value, bundle.set_price, bundle.set_value)
}

proof fn sound_values_compare(parts: [Part], sets: Int, basket: Tally) {
  require sets >= 0, are_filled(parts, sets, basket)

  claim 0
    <= value_inside(parts, sets, basket)
    <= sets * parts.sum(part => part.price * part.per_set)
  claim sound_value(parts, basket)
    <= value_outside(parts, sets, basket)
      + value_inside(parts, sets, basket)
      + fault_value(parts, basket)

  if parts.last() is some(part) {
    sound_values_compare(parts[..parts.size - 1], sets, basket)
    prove 0 <= units_inside(part, sets, basket) <= sets * part.per_set
    prove max(part.quantity - basket.of(part.line).unwanted(), 0)
      <= units_outside(part, sets, basket)
        + units_inside(part, sets, basket)
        + basket.of(part.line).faulty
  }
}

// In a basket of just the goods that she keeps, they cost what the till charges.
pub proof fn kept_goods_alone_cost_the_tills_price(bundle: Bundle, returned: Tally) {
  require is_as_bought(bundle)

  spec alone = kept_alone(returned)
  claim bundle_cost_at(bundle, Snapshot { returned, basket: alone })
    == bundle_at_till(bundle, alone)

  spec filled = filled_sets(bundle.parts, bundle.sets, alone)
  spec sets = cheapest_sets(bundle, filled, returned)
  faults_dont_matter_without_gaps(bundle, sets, returned)
  filled_sets_are_cheapest(bundle, sets, alone)
}

proof fn faults_dont_matter_without_gaps(bundle: Bundle, sets: Int, returned: Tally) {
  spec alone = kept_alone(returned)

  require 0 <= sets <= filled_sets(bundle.parts, bundle.sets, alone)

  claim exact_cost_with_sets(bundle, sets, returned) == exact_cost_with_sets(bundle, sets, alone)

  // Her own goods fill these sets, so they have no place for a faulty unit to take.
  only_filled_sets_lack_gaps(bundle.parts, bundle.sets, sets, alone)
  prove every part in bundle.parts {
    units_inside(part, sets, returned) == units_inside(part, sets, alone)
      and units_outside(part, sets, returned) == units_outside(part, sets, alone)
  }

  prove value_inside(bundle.parts, sets, returned) == value_inside(bundle.parts, sets, alone)
}
