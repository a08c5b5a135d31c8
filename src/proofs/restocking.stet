part of pricing

// Even with the fee, sending more back never bills her, and calling a fault a change of mind never
// pays better.
pub proof fn charge_never_rises(bill: Bill, earlier: Tally, later: Tally, percent: FeePercent) {
  require is_well_made(bill), covers(later, earlier)

  claim 0 <= exact_charge(bill, later, percent) <= exact_charge(bill, earlier, percent)

  // The charge is a weighted mean of these two prices, and neither rises.
  cost_never_rises(bill, earlier, later)
  cost_never_rises(bill, faults_of(earlier), faults_of(later))
}
