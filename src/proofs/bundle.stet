part of bundle

// Sending more back, or finding that more of it was faulty, never raises the price of the rest.
pub proof fn bundle_never_rises(bundle: Bundle, earlier: Tally, later: Tally) {
  require covers(later, earlier)

  claim 0 <= bundle_cost(bundle, later) <= bundle_cost(bundle, earlier)

  least_never_rises(bundle, bundle.sets, earlier, later)
}

proof fn least_never_rises(bundle: Bundle, sets: Int, earlier: Tally, later: Tally) {
  require covers(later, earlier), sets >= 0

  claim 0 <= least_cost(bundle, sets, later) <= least_cost(bundle, sets, earlier)

  if sets > 0 { least_never_rises(bundle, sets - 1, earlier, later) }
  values_never_rise(bundle.parts, sets, earlier, later)
  share_grows(
    value_inside(bundle.parts, sets, later),
    value_inside(bundle.parts, sets, earlier),
    bundle.set_price,
    bundle.set_value,
  )
}

proof fn values_never_rise(parts: [Part], sets: Int, earlier: Tally, later: Tally) {
  require covers(later, earlier), sets >= 0

  claim 0 <= value_outside(parts, sets, later) <= value_outside(parts, sets, earlier)
  claim 0 <= value_inside(parts, sets, later) <= value_inside(parts, sets, earlier)

  if parts.last() is some(part) {
    values_never_rise(parts[..parts.size - 1], sets, earlier, later)
    prove 0 <= units_outside(part, sets, later) <= units_outside(part, sets, earlier)
    prove 0 <= units_inside(part, sets, later) <= units_inside(part, sets, earlier)
  }
}

// A share of a larger amount is larger, by no more than the amount is.
pub proof fn share_grows(low: Int, high: Int, numerator: Int, denominator: Int) {
  require 0 <= low <= high, 0 <= numerator <= denominator, denominator >= 1

  claim 0 <= share(low, numerator, denominator) <= share(high, numerator, denominator)
  claim share(high, numerator, denominator) - share(low, numerator, denominator) <= high - low
}
